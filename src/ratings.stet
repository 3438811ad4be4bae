// Rates every guess for a small set of candidates, straight from the table's rows.
//
// Comparing two candidates' rows gives a bit for each guess that tells them apart. Those bits are
// added up in binary, with a row for each digit, so one instruction works on a whole tile.
import ./lexicon { Lexicon, Member }
import ./replies { Bits, Sheet, group_size, has_lane, no_bits, only_lane, tile_lanes }
import ./tallies { add_group, complement, highest, nonzero_words }

// Below this many comparisons of rows, waking the other cores costs more than it saves.
const min_parallel_comparisons = 1 << 14

// A guess's *score* is twice the pairs that it tells apart, plus 1 if it's a candidate. `digits`
// has the binary digits of one tile's scores, lowest first, and then those of the next tile.
pub type Ratings { digit_count: Size, digits: List<Bits> }

inline fn pair_count(candidates: [Member]) -> Int { candidates.size * (candidates.size - 1) / 2 }

pub fn Ratings.new(lexicon: Lexicon, sheet: Sheet, candidates: [Member]) -> Ratings {
  rows = sheet.rows(lexicon, candidates)
  digit_count = 1 + max(u64(pair_count(candidates)).bit_width(), 3)
  var digits = List.filled(sheet.tile_count() * digit_count, no_bits)
  comparisons = rows.size * candidates.size / 2
  if comparisons * (sheet.tile_count() - 1) < min_parallel_comparisons {
    rate_tiles(sheet, candidates, rows, 0, digit_count, edit digits)
  } else {
    digits.parallel_chunks(digit_count, (first, edit tile) => {
      rate_tiles(sheet, candidates, rows, first / digit_count, digit_count, edit tile)
    })
  }

  Ratings { digit_count, digits }
}

simd fn rate_tiles(
  sheet: Sheet,
  candidates: [Member],
  rows: [Size],
  first_tile: Size,
  digit_count: Size,
  edit digits: [Bits],
) {
  // Each group of candidates has an entry for each mark, and a last one for the guess being right.
  stride = candidates.size.round_up(group_size)
  marks = rows.size / stride + 1
  var replies = List<[Bits; group_size]>()
  replies.reserve(stride / group_size * marks)
  for index in 0..digits.size / digit_count {
    tile = sheet.tile(first_tile + index)
    var own = no_bits
    replies.clear()
    for first in 0..stride by group_size {
      var entry = [no_bits; group_size]
      for mark in 0..marks - 1 {
        group = rows[mark * stride + first..][..group_size]
        for j in 0..group_size { entry[j] = tile[group[j]] }
        replies.push(entry)
      }

      for j in 0..group_size {
        entry[j] = only_lane(
          sheet.lanes[candidates[min(first + j, candidates.size - 1)]],
          first_tile + index,
        )
        for w in 0..8 { own[w] |= entry[j][w] }
      }

      replies.push(entry)
    }

    edit scores = digits[index * digit_count..][..digit_count]
    scores[0] = own
    count_told_apart(replies, marks, candidates.size, edit scores[1..])
  }
}

inline fn count_told_apart(
  replies: [[Bits; group_size]],
  marks: Size,
  count: Size,
  edit digits: [Bits],
) {
  var ones = no_bits, twos = no_bits, fours = no_bits
  for group in 0..count.ceil_div(group_size) {
    others = replies[group * marks..][..marks]
    for at in group * group_size + 1..count {
      own = replies[at / group_size * marks..][..marks]
      var apart = [no_bits; group_size]
      for mark in 0..marks {
        bits = own[mark][at % group_size]
        for j in 0..group_size {
          for w in 0..8 { apart[j][w] |= bits[w] ^ others[mark][j][w] }
        }
      }

      if group == at / group_size { keep_first(at % group_size, edit apart) }
      add_group(edit ones, edit twos, edit fours, edit digits[3..], apart)
    }
  }

  digits[0] = ones
  digits[1] = twos
  digits[2] = fours
}

// Returns the ratings for a subset of the candidates. If it only lacks a few, taking their pairs
// away is much quicker than counting the rest.
pub simd fn Ratings.narrowed(
  self,
  lexicon: Lexicon,
  sheet: Sheet,
  candidates: [Member],
  subset: [Member],
) -> Ratings {
  // With the dropped candidates last, their pairs are those with any earlier one.
  var order = List.filled(candidates.size, Member(0)), kept: Size = 0
  for at, member in candidates {
    is_kept = subset.get(kept) == member
    order[if is_kept { kept } else { subset.size + at - kept }] = member
    kept += Int(is_kept)
  }

  rows = sheet.rows(lexicon, order)
  stride = order.size.round_up(group_size)
  var digits = copy @digits
  for index in 0..sheet.tile_count() {
    tile = sheet.tile(index)
    edit scores = digits[index * @digit_count..][..@digit_count]

    complement(edit scores[1..])
    var ones = scores[1], twos = scores[2], fours = scores[3]
    for at in subset.size..order.size {
      right = only_lane(sheet.lanes[order[at]], index)
      for w in 0..8 { scores[0][w] ^= right[w] }
      for first in 0..at by group_size {
        var apart = [no_bits; group_size]
        for j in 0..group_size {
          apart[j] = only_lane(sheet.lanes[order[min(first + j, at)]], index)
          for w in 0..8 { apart[j][w] |= right[w] }
        }

        var column: Size = 0
        while column < rows.size {
          bits = tile[rows[column + at]]
          group = rows[column + first..][..group_size]
          for j in 0..group_size {
            other = tile[group[j]]
            for w in 0..8 { apart[j][w] |= bits[w] ^ other[w] }
          }

          column += stride
        }

        keep_first(min(at - first, group_size), edit apart)
        add_group(edit ones, edit twos, edit fours, edit scores[4..], apart)
      }
    }

    scores[1] = ones
    scores[2] = twos
    scores[3] = fours
    complement(edit scores[1..])
  }

  Ratings { digit_count: @digit_count, digits }
}

// A candidate is only compared with earlier ones, so that each pair counts once.
inline fn keep_first(count: Size, edit apart: [Bits; group_size]) {
  kept = ones_then_zeros[group_size - count..][..group_size]
  for j in 0..group_size {
    for w in 0..8 { apart[j][w] &= kept[j] }
  }
}

const ones_then_zeros = List.filled(group_size, u64.max_value()) + List.filled(group_size, u64(0))

// Returns the most promising guess in these lanes, and how many pairs it confuses.
pub simd fn Ratings.best(
  self,
  sheet: Sheet,
  candidates: [Member],
  lanes: [Bits],
) -> (Member, Int)? {
  var top_score = 0, top_guess = Member(0)
  for index, offered in lanes {
    (score, leaders) = highest(@digits[index * @digit_count..][..@digit_count], offered)

    // Of two guesses that aren't candidates, the one in the earlier tile comes first.
    if score <= top_score - top_score % 2 { continue }
    guess = first_leader(sheet, candidates, leaders, index, score % 2 == 1)
    if score > top_score or guess < top_guess { (top_score, top_guess) = (score, guess) }
  }

  if top_score == 0 { none } else { (top_guess, pair_count(candidates) - top_score / 2) }
}

// A candidate may come later in the lesson than the first guess in its lane.
inline fn first_leader(
  sheet: Sheet,
  candidates: [Member],
  leaders: Bits,
  tile: Size,
  is_candidate: Bool,
) -> Member {
  if is_candidate {
    return candidates.first_where(guess => {
      lane = Size(sheet.lanes[guess])
      (lane / tile_lanes == tile) & has_lane([leaders], lane % tile_lanes)
    }) else panic("only a candidate's score is odd")
  }

  word = nonzero_words(leaders).trailing_zeros()
  sheet.guesses[tile * tile_lanes + 64 * word + leaders[word].trailing_zeros()]
}
