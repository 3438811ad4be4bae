// Rates every guess for a small set of candidates, straight from the table's rows.
//
// Comparing two candidates' rows gives a bit for each guess that tells them apart. Those bits are
// added up in binary, with a row for each digit, so one instruction works on a whole tile.
import ./lexicon { Lexicon, Member }
import ./replies { Bits, Sheet, has_lane, no_bits, only_lane, tile_lanes }

// One candidate is compared with this many others at a time, which keeps the results in registers.
const group_size = 8

// Below this many comparisons of rows, waking the other cores costs more than it saves.
const min_parallel_comparisons = 1 << 14

// A guess's *score* is twice the pairs that it tells apart, plus 1 if it's a candidate. `digits`
// has the binary digits of one tile's scores, lowest first, and then those of the next tile.
pub type Ratings { digit_count: Size, digits: List<Bits> }

inline fn pair_count(candidates: [Member]) -> Int { candidates.size * (candidates.size - 1) / 2 }

pub fn Ratings.new(lexicon: Lexicon, sheet: Sheet, candidates: [Member]) -> Ratings {
  rows = sheet.rows(lexicon, candidates)
  digit_count = 1 + max(u64(pair_count(candidates)).bit_width(), 3)
  var digits = List.filled(sheet.tile_count() * digit_count, no_bits)
  comparisons = rows.size * candidates.size / 2
  if comparisons * (sheet.tile_count() - 1) < min_parallel_comparisons {
    rate_tiles(sheet, candidates, rows, 0, digit_count, edit digits)
  } else {
    digits.parallel_chunks(digit_count, (first, edit tile) => {
      rate_tiles(sheet, candidates, rows, first / digit_count, digit_count, edit tile)
    })
  }

  Ratings { digit_count, digits }
}

simd fn rate_tiles(
  sheet: Sheet,
  candidates: [Member],
  rows: [Size],
  first_tile: Size,
  digit_count: Size,
  edit digits: [Bits],
) {
  // Each group of candidates has an entry for each mark, and a last one for the guess being right.
  marks = rows.size / candidates.size + 1
  var replies = List.filled(candidates.size.ceil_div(group_size) * marks, [no_bits; group_size])
  for index in 0..digits.size / digit_count {
    tile = sheet.tile(first_tile + index)
    var own = no_bits
    for at, secret in candidates {
      edit group = replies[at / group_size * marks..][..marks]
      for mark in 0..marks - 1 {
        group[mark][at % group_size] = tile[rows[mark * candidates.size + at]]
      }

      right = only_lane(sheet.lanes[secret], first_tile + index)
      group[marks - 1][at % group_size] = right
      for w in 0..8 { own[w] |= right[w] }
    }

    edit scores = digits[index * digit_count..][..digit_count]
    scores[0] = own
    count_told_apart(replies, marks, candidates.size, edit scores[1..])
  }
}

inline fn count_told_apart(
  replies: [[Bits; group_size]],
  marks: Size,
  count: Size,
  edit digits: [Bits],
) {
  var ones = no_bits, twos = no_bits, fours = no_bits
  for group in 0..count.ceil_div(group_size) {
    others = replies[group * marks..][..marks]
    for at in group * group_size + 1..count {
      own = replies[at / group_size * marks..][..marks]
      var apart = [no_bits; group_size]
      for mark in 0..marks {
        bits = own[mark][at % group_size]
        for j in 0..group_size {
          for w in 0..8 { apart[j][w] |= bits[w] ^ others[mark][j][w] }
        }
      }

      // Only earlier candidates count, so that each pair does once.
      if group == at / group_size {
        for j in 0..group_size {
          keep = is_earlier[at % group_size][j]
          for w in 0..8 { apart[j][w] &= keep }
        }
      }

      low = add_four(edit ones, edit twos, apart[0], apart[1], apart[2], apart[3])
      high = add_four(edit ones, edit twos, apart[4], apart[5], apart[6], apart[7])
      var carry = add_two(edit fours, low, high)
      for edit digit in digits[3..] {
        had = digit
        for w in 0..8 { digit[w] = had[w] ^ carry[w] }
        for w in 0..8 { carry[w] &= had[w] }
      }
    }
  }

  digits[0] = ones
  digits[1] = twos
  digits[2] = fours
}

const is_earlier: List<List<u64>> = List.filled_by(group_size, at => {
  List.filled_by(group_size, other => if other < at { u64.max_value() } else { 0 })
})

// Adds two bits to a digit in each lane, and returns the carries.
inline fn add_two(edit digit: Bits, a: Bits, b: Bits) -> Bits {
  var carry = no_bits
  for w in 0..8 { carry[w] = (digit[w] & a[w]) | ((digit[w] ^ a[w]) & b[w]) }
  for w in 0..8 { digit[w] = digit[w] ^ a[w] ^ b[w] }
  carry
}

inline fn add_four(edit ones: Bits, edit twos: Bits, a: Bits, b: Bits, c: Bits, d: Bits) -> Bits {
  first = add_two(edit ones, a, b)
  second = add_two(edit ones, c, d)
  add_two(edit twos, first, second)
}

// Returns the most promising guess in these lanes, and how many pairs it confuses.
pub simd fn Ratings.best(
  self,
  sheet: Sheet,
  candidates: [Member],
  lanes: [Bits],
) -> (Member, Int)? {
  var top_score = 0, top_guess = Member(0)
  for index, offered in lanes {
    // From the highest digit down, keep the lanes that have a 1, if any does.
    var leaders = offered, score = 0
    for digit in reverse @digits[index * @digit_count..][..@digit_count] {
      var any_one: u64 = 0
      for w in 0..8 { any_one |= leaders[w] & digit[w] }
      spared = if any_one == 0 { u64.max_value() } else { 0 }
      for w in 0..8 { leaders[w] &= digit[w] | spared }
      score = 2 * score + Int(any_one != 0)
    }

    if score == 0 or score < top_score { continue }
    guess = first_leader(sheet, candidates, leaders, index, score % 2 == 1)
    if score > top_score or guess < top_guess { (top_score, top_guess) = (score, guess) }
  }

  if top_score == 0 { none } else { (top_guess, pair_count(candidates) - top_score / 2) }
}

// A candidate may come later in the lesson than the first guess in its lane.
inline fn first_leader(
  sheet: Sheet,
  candidates: [Member],
  leaders: Bits,
  tile: Size,
  is_candidate: Bool,
) -> Member {
  if is_candidate {
    return candidates.first_where(guess => {
      lane = Size(sheet.lanes[guess])
      (lane / tile_lanes == tile) & has_lane([leaders], lane % tile_lanes)
    }) else panic("only a candidate's score is odd")
  }

  var words: u32 = 0
  for w in 0..8 {
    words |= if leaders[w] != 0 { u32(1) << w } else { 0 }
  }

  word = words.trailing_zeros()
  sheet.guesses[tile * tile_lanes + 64 * word + leaders[word].trailing_zeros()]
}
