// Rates every guess for a small set of candidates, straight from the table's rows.
//
// Comparing two candidates' rows gives a bit for each guess that tells them apart. Those bits are
// added up in binary, with a row for each digit, so one instruction works on a whole tile.
import ./answers { Answer, Member, confuses, leaves_whole, separates }
import ./lexicon { Lexicon, is_set, max_answers }
import ./replies {
  Bits, Sheet, add_lanes, bits_in, group_size, has_lane, is_on, is_on_in, is_sound_pick, keep_lanes,
  no_bits, only_lane, row_in, rows_differ, stride_of, tile_lanes,
}
import ./tallies {
  add_group, capacity, capacity_is_power, complement, count_on, highest, nonzero_words, number,
  tally, tally_is_number,
}

part proofs/pairs

// Below this many comparisons of rows, waking the other cores costs more than it saves.
const min_parallel_comparisons = 1 << 14

// A guess's *score* is twice the pairs that it tells apart, plus 1 if it's a candidate. `digits`
// has the binary digits of one tile's scores, lowest first, and then those of the next tile.
pub type Ratings { digit_count: Size, digits: List<Bits> }

// Every lane's score is its true one for these candidates.
pub spec fn Ratings.is_for(self, lexicon: Lexicon, sheet: Sheet, candidates: [Member]) -> Bool {
  opaque

  claim if result {
    sheet.is_for(lexicon, candidates) and is_set(candidates, lexicon.size())
  }

  sheet.is_for(lexicon, candidates)
    and is_set(candidates, lexicon.size())
    and has_room(@digit_count, candidates)
    and @digits.size == sheet.tile_count() * @digit_count
    and every index in 0..sheet.tile_count() {
      are_scores(run_of(@digits, @digit_count, index), lexicon, sheet, candidates, index)
    }
}

inline fn pair_count(candidates: [Member]) -> Int { candidates.size * (candidates.size - 1) / 2 }

pub fn Ratings.new(lexicon: Lexicon, sheet: Sheet, candidates: [Member]) -> Ratings {
  proved require sheet.is_for(lexicon, candidates) and is_set(candidates, lexicon.size())
  claim result.is_for(lexicon, sheet, candidates)

  rows = sheet.rows(lexicon, candidates)
  digit_count = digits_for(candidates)
  var digits = List.filled(sheet.tile_count() * digit_count, no_bits)
  comparisons = rows.size * candidates.size / 2
  if comparisons * (sheet.tile_count() - 1) < min_parallel_comparisons {
    rate_tiles(lexicon, sheet, candidates, rows, 0, digit_count, edit digits)
  } else {
    digits.parallel_chunks(digit_count, (first, edit tile) => {
      invariant digits.size == sheet.tile_count() * digit_count
      invariant every index in 0..sheet.tile_count() {
        if index * digit_count + digit_count <= first {
          are_scores(
            digits[index * digit_count..index * digit_count + digit_count],
            lexicon,
            sheet,
            candidates,
            index,
          )
        }
      }

      proof is_one_run(first, digit_count, sheet.tile_count())
      rate_tiles(lexicon, sheet, candidates, rows, first / digit_count, digit_count, edit tile)
    })
  }

  Ratings { digit_count, digits }
}

inline fn digits_for(candidates: [Member]) -> Size {
  require candidates.size <= max_answers
  claim has_room(result, candidates)

  pairs = pair_count(candidates)
  width = max(u64(pairs).bit_width(), 3)
  proof capacity_is_power(width)
  1 + width
}

simd fn rate_tiles(
  lexicon: Lexicon,
  sheet: Sheet,
  candidates: [Member],
  rows: [Size],
  first_tile: Size,
  digit_count: Size,
  edit digits: [Bits],
) {
  proved require sheet.is_for(lexicon, candidates)
    and is_set(candidates, lexicon.size())
    and sheet.are_rows(lexicon, candidates, rows)
  proved require has_room(digit_count, candidates)
    and first_tile + digits.size / digit_count <= sheet.tile_count()
  claim every index in 0..digits.size / digit_count {
    are_scores(run_of(digits, digit_count, index), lexicon, sheet, candidates, first_tile + index)
  }

  // Each group of candidates has an entry for each mark, and a last one for the guess being right.
  stride = candidates.size.round_up(group_size)
  marks = rows.size / stride + 1
  var replies = List<[Bits; group_size]>()
  replies.reserve(stride / group_size * marks)
  for index in 0..digits.size / digit_count {
    own = gather(sheet, candidates, rows, first_tile + index, marks, edit replies)
    proof entries_are_true(lexicon, sheet, candidates, rows, first_tile + index, marks, replies)
    edit scores = digits[index * digit_count..][..digit_count]
    scores[0] = own
    count_told_apart(
      lexicon,
      sheet,
      candidates,
      first_tile + index,
      replies,
      marks,
      edit scores[1..],
    )
    prove scores[0] == own and are_scores(scores, lexicon, sheet, candidates, first_tile + index)
  }
}

// Copies one tile of the candidates' rows to `replies`, and returns their own lanes.
inline fn gather(
  sheet: Sheet,
  candidates: [Member],
  rows: [Size],
  index: Size,
  marks: Size,
  edit replies: List<[Bits; group_size]>,
) -> Bits {
  proved require marks >= 1 and candidates.size > 0
  claim has_entries(
    sheet,
    candidates,
    rows,
    index,
    marks,
    replies,
    stride_of(candidates) / group_size,
  )
  claim every k in 0..tile_lanes {
    is_on(result, k) == is_own(sheet, candidates, index * tile_lanes + k)
  }

  stride = candidates.size.round_up(group_size)
  tile = sheet.tile(index)
  var own = no_bits
  replies.clear()
  for group in 0..stride / group_size {
    invariant replies.size == group * marks
      and has_entries(sheet, candidates, rows, index, marks, replies, group)

    first = group * group_size
    spec before = replies
    for mark in 0..marks - 1 {
      invariant replies.size == before.size + mark and before.is_prefix_of(replies)
      invariant every done in 0..mark {
        every j in 0..group_size {
          replies[before.size + done][j] == bits_in(tile, rows, stride, done, first + j)
        }
      }

      entry = look_up(tile, rows[mark * stride + first..][..group_size])
      replies.push(entry)
    }

    entry = own_lanes(sheet, candidates, first, candidates.size - 1, index)
    for j in 0..group_size {
      invariant every k in 0..tile_lanes {
        is_on(own, k) == any at in 0..min(first + j, candidates.size) {
          sheet.is_right(index * tile_lanes + k, candidates[at])
        }
      }

      add_lanes(edit own, entry[j])
    }

    replies.push(entry)
    proof adds_entries(sheet, candidates, rows, index, marks, before, replies, group)
  }

  own
}

inline fn look_up(tile: [Bits], group: [Size]) -> [Bits; group_size] {
  proved require group.size == group_size
  claim every j in 0..group_size { tile.get(group[j]) == result[j] }

  var entry = [no_bits; group_size]
  for j in 0..group_size { entry[j] = tile[group[j]] }
  entry
}

// The lanes in which a guess is right, for a group that's padded with the member at `last`.
inline fn own_lanes(
  sheet: Sheet,
  members: [Member],
  first: Size,
  last: Size,
  index: Size,
) -> [Bits; group_size] {
  proved require last < members.size
  claim every j in 0..group_size {
    every k in 0..tile_lanes {
      is_on(result[j], k) == sheet.is_right(index * tile_lanes + k, members[min(first + j, last)])
    }
  }

  var entry = [no_bits; group_size]
  for j in 0..group_size {
    entry[j] = only_lane(sheet.lanes[members[min(first + j, last)]], index)
  }

  entry
}

inline fn count_told_apart(
  lexicon: Lexicon,
  sheet: Sheet,
  candidates: [Member],
  index: Size,
  replies: [[Bits; group_size]],
  marks: Size,
  edit digits: [Bits],
) {
  proved require are_true_entries(lexicon, sheet, candidates, index, marks, replies)
  proved require has_room(digits.size + 1, candidates)
  claim every k in 0..tile_lanes {
    number(digits, k) == pairs_apart(lane_of(lexicon, sheet, index, k), candidates)
  }

  spec lanes = lanes_of(lexicon, sheet, index)
  count = candidates.size
  var ones = no_bits, twos = no_bits, fours = no_bits
  digits.fill(no_bits)
  proof tally_is_number(digits)
  prove every k in 0..tile_lanes { number(digits[3..], k) == 0 } by { is_zero(digits[3..], k) }
  for group in 0..count.ceil_div(group_size) {
    invariant every k in 0..tile_lanes {
      tally(ones, twos, fours, digits[3..], k)
        == pairs_so_far(lanes[k], candidates, group * group_size, 0)
    }

    first = group * group_size
    others = replies[group * marks..][..marks]
    prove every k in 0..tile_lanes {
      pairs_so_far(lanes[k], candidates, first, 0)
        == pairs_so_far(lanes[k], candidates, first, first + 1)
    } by {
      group_ends(lanes[k], candidates, first)
    }

    for at in first + 1..count {
      invariant every k in 0..tile_lanes {
        tally(ones, twos, fours, digits[3..], k) == pairs_so_far(lanes[k], candidates, first, at)
      }

      own = replies[at / group_size * marks..][..marks]
      var apart = compare_entries(own, at % group_size, others)
      proof compares_truly(lexicon, sheet, candidates, index, marks, replies, group, at, apart)
      if group == at / group_size { keep_first(at % group_size, edit apart) }
      prove every k in 0..tile_lanes {
        pairs_so_far(lanes[k], candidates, first, at) + count_on(apart, k)
            == pairs_so_far(lanes[k], candidates, first, at + 1)
          and pairs_so_far(lanes[k], candidates, first, at + 1) < capacity(digits.size)
      } by {
        counts_a_group(lanes[k], candidates, first, at, apart, k)
        adds_a_member(lanes[k], candidates, first, at)
      }

      add_group(edit ones, edit twos, edit fours, edit digits[3..], apart)
    }

    prove every k in 0..tile_lanes {
      tally(ones, twos, fours, digits[3..], k)
        == pairs_so_far(lanes[k], candidates, first + group_size, 0)
    } by {
      group_ends(lanes[k], candidates, first)
    }
  }

  prove every k in 0..tile_lanes {
    tally(ones, twos, fours, digits[3..], k) == pairs_apart(lanes[k], candidates)
  } by {
    group_ends(lanes[k], candidates, count.ceil_div(group_size) * group_size)
  }

  store(ones, twos, fours, edit digits)
}

inline fn store(ones: Bits, twos: Bits, fours: Bits, edit digits: [Bits]) {
  require digits.size >= 3
  claim every k in 0..tile_lanes {
    number(digits, k) == tally(ones, twos, fours, (old digits)[3..], k)
  }

  digits[0] = ones
  digits[1] = twos
  digits[2] = fours
}

// Returns the lanes in which one candidate's entries differ from each of a group's.
inline fn compare_entries(
  own: [[Bits; group_size]],
  place: Size,
  others: [[Bits; group_size]],
) -> [Bits; group_size] {
  proved require own.size == others.size and place < group_size
  claim every j in 0..group_size {
    every k in 0..tile_lanes {
      is_on(result[j], k)
        == any mark in 0..own.size { is_on(own[mark][place], k) != is_on(others[mark][j], k) }
    }
  }

  var apart = [no_bits; group_size]
  for mark in 0..own.size {
    invariant every j in 0..group_size {
      every k in 0..tile_lanes {
        is_on(apart[j], k)
          == any done in 0..mark { is_on(own[done][place], k) != is_on(others[done][j], k) }
      }
    }

    add_differences(edit apart, own[mark][place], others[mark])
  }

  apart
}

inline fn add_differences(edit apart: [Bits; group_size], bits: Bits, others: [Bits; group_size]) {
  claim every j in 0..group_size {
    every k in 0..tile_lanes {
      is_on(apart[j], k) == (is_on((old apart)[j], k) or is_on(bits, k) != is_on(others[j], k))
    }
  }

  for j in 0..group_size {
    invariant every i in 0..j {
      every k in 0..tile_lanes {
        is_on(apart[i], k) == (is_on((old apart)[i], k) or is_on(bits, k) != is_on(others[i], k))
      }
    }

    add_difference(edit apart[j], bits, others[j])
  }
}

inline fn add_difference(edit apart: Bits, a: Bits, b: Bits) {
  claim every k in 0..tile_lanes {
    is_on(apart, k) == (is_on(old apart, k) or is_on(a, k) != is_on(b, k))
  }

  for w in 0..8 { apart[w] |= a[w] ^ b[w] }
}

// Returns the ratings for a subset of the candidates. If it only lacks a few, taking their pairs
// away is much quicker than counting the rest.
pub simd fn Ratings.narrowed(
  self,
  lexicon: Lexicon,
  sheet: Sheet,
  candidates: [Member],
  subset: [Member],
) -> Ratings {
  proved require @is_for(lexicon, sheet, candidates)
    and is_set(subset, lexicon.size())
    and every member in subset { candidates.has(member) }
  claim result.is_for(lexicon, sheet, subset)

  // With the dropped candidates last, their pairs are those with any earlier one.
  order = subset_first(candidates, subset, lexicon.size())
  rows = sheet.rows(lexicon, order)
  var digits = copy @digits
  for index in 0..sheet.tile_count() {
    invariant every done in 0..index {
      are_scores(run_of(digits, @digit_count, done), lexicon, sheet, subset, done)
    }

    spec before = digits
    edit scores = digits[index * @digit_count..][..@digit_count]
    prove scores == run_of(before, @digit_count, index)
    proof order_is_ignored(scores, lexicon, sheet, candidates, order, index)
    drop_last(lexicon, sheet, order, subset.size, rows, index, edit scores)
  }

  prove has_room(@digit_count, subset)
  Ratings { digit_count: @digit_count, digits }
}

inline fn subset_first(candidates: [Member], subset: [Member], answer_count: Size) -> List<Member> {
  proved require is_set(candidates, answer_count)
    and is_set(subset, answer_count)
    and every member in subset { candidates.has(member) }
  claim is_permutation(result, candidates)
    and result.size == candidates.size
    and subset.size <= result.size
    and result[..subset.size] == subset
    and result.all_distinct(member => member)

  var order = List.filled(candidates.size, Member(0)), kept: Size = 0
  for at, member in candidates {
    invariant every i in kept..subset.size {
      any later in at..candidates.size { candidates[later] == subset[i] }
    }

    invariant order[..kept] == subset[..kept]
      and subset[..kept] == candidates[..at].filter(other => subset.has(other))
    invariant at == kept
      or order[subset.size..subset.size + at - kept]
        == candidates[..at].filter(other => not subset.has(other))

    is_kept = subset.get(kept) == member
    order[if is_kept { kept } else { subset.size + at - kept }] = member
    kept += Int(is_kept)
  }

  prove kept == subset.size
  prove order
    == candidates.filter(other => subset.has(other))
      + candidates.filter(other => not subset.has(other))
  proof permutation_partition(
    candidates,
    other => subset.has(other),
    other => not subset.has(other),
  )
  order
}

// Takes away one tile's scores for the members from `kept` on.
inline fn drop_last(
  lexicon: Lexicon,
  sheet: Sheet,
  order: [Member],
  kept: Size,
  rows: [Size],
  index: Size,
  edit scores: [Bits],
) {
  proved require sheet.is_for(lexicon, order)
    and order.all_distinct(member => member)
    and sheet.are_rows(lexicon, order, rows)
  proved require kept <= order.size
    and index < sheet.tile_count()
    and scores.size >= 4
    and are_scores(scores, lexicon, sheet, order, index)
  claim are_scores(scores, lexicon, sheet, order[..kept], index)

  spec lanes = lanes_of(lexicon, sheet, index)
  var own = scores[0]
  edit digits = scores[1..]
  complement(edit digits)
  proof tally_is_number(digits)
  var ones = copy digits[0], twos = copy digits[1], fours = copy digits[2]
  for at in kept..order.size {
    invariant every k in 0..tile_lanes {
      is_on(own, k) == any i in 0..order.size {
        (i < kept or i >= at) and sheet.is_right(index * tile_lanes + k, order[i])
      }
    }

    invariant every k in 0..tile_lanes {
      tally(ones, twos, fours, digits[3..], k)
        == capacity(digits.size) - 1 - pairs_left(lanes[k], order, kept, at)
    }

    right = only_lane(sheet.lanes[order[at]], index)
    prove every i in 0..order.size {
      (sheet.lanes[order[i]] == sheet.lanes[order[at]]) == (i == at)
    } by {
      sheet.lanes_differ(lexicon, order[i], order[at])
    }

    toggle(edit own, right)
    for group in 0..at.ceil_div(group_size) {
      invariant every k in 0..tile_lanes {
        tally(ones, twos, fours, digits[3..], k)
          == capacity(digits.size)
            - 1
            - pairs_left(lanes[k], order, kept, at)
            + earlier_apart(lanes[k], order, min(group * group_size, at), at)
      }

      first = group * group_size
      var apart = compare_rows(lexicon, sheet, order, rows, index, first, at, right)
      keep_first(min(at - first, group_size), edit apart)
      prove every k in 0..tile_lanes {
        earlier_apart(lanes[k], order, first, at) + count_on(apart, k)
            == earlier_apart(lanes[k], order, min(first + group_size, at), at)
          and earlier_apart(lanes[k], order, min(first + group_size, at), at)
            <= pairs_left(lanes[k], order, kept, at)
      } by {
        counts_a_group(lanes[k], order, first, at, apart, k)
        drops_a_member(lanes[k], order, kept, at, min(first + group_size, at))
      }

      add_group(edit ones, edit twos, edit fours, edit digits[3..], apart)
    }
  }

  store(ones, twos, fours, edit digits)
  complement(edit digits)
  prove every k in 0..tile_lanes { number(digits, k) == pairs_apart(lanes[k], order[..kept]) }

  scores[0] = own
}

inline fn toggle(edit bits: Bits, lanes: Bits) {
  claim every k in 0..tile_lanes { is_on(bits, k) == (is_on(old bits, k) != is_on(lanes, k)) }

  for w in 0..8 { bits[w] ^= lanes[w] }
}

// Returns the lanes that tell the member at `at` from each of a group. `right` is its own lane.
inline fn compare_rows(
  lexicon: Lexicon,
  sheet: Sheet,
  order: [Member],
  rows: [Size],
  index: Size,
  first: Size,
  at: Size,
  right: Bits,
) -> [Bits; group_size] {
  proved require order.all_distinct(member => member)
    and sheet.are_rows(lexicon, order, rows)
    and first < at < order.size
    and index < sheet.tile_count()
  proved require every k in 0..tile_lanes {
    is_on(right, k) == sheet.is_right(index * tile_lanes + k, order[at])
  }

  claim is_comparison(result, lexicon, sheet, order, index, first, at)

  tile = sheet.tile(index)
  stride = order.size.round_up(group_size)
  var apart = own_lanes(sheet, order, first, at, index)
  spec own = apart
  for j in 0..group_size {
    invariant every i in 0..j {
      every k in 0..tile_lanes { is_on(apart[i], k) == (is_on(own[i], k) or is_on(right, k)) }
    }

    add_lanes(edit apart[j], right)
  }

  var column: Size = 0
  spec var runs = 0
  while column < rows.size {
    invariant column == runs * stride and 0 <= runs <= rows.size / stride
    invariant every j in 0..group_size {
      every k in 0..tile_lanes {
        is_on(apart[j], k)
          == (is_on(own[j], k)
            or is_on(right, k)
            or rows_differ(tile, rows, stride, runs, first + j, at, k))
      }
    }

    bits = tile[rows[column + at]]
    others = look_up(tile, rows[column + first..][..group_size])
    prove bits == bits_in(tile, rows, stride, runs, at)
    prove every j in 0..group_size { others[j] == bits_in(tile, rows, stride, runs, first + j) }

    add_differences(edit apart, bits, others)
    column += stride
    spec runs += 1
  }

  prove runs == rows.size / stride and stride == stride_of(order)
  apart
}

// A candidate is only compared with earlier ones, so that each pair counts once.
inline fn keep_first(count: Size, edit apart: [Bits; group_size]) {
  proved require count <= group_size
  claim every j in 0..group_size {
    every k in 0..tile_lanes {
      is_on(apart[j], k) == (j < count and is_on((old apart)[j], k))
    }
  }

  kept = ones_then_zeros[group_size - count..][..group_size]
  for j in 0..group_size { keep_lanes(edit apart[j], [kept[j]; 8]) }
}

const ones_then_zeros = List.filled(group_size, u64.max_value()) + List.filled(group_size, u64(0))

// Returns the most promising guess in these lanes, and how many pairs it confuses.
pub simd fn Ratings.best(
  self,
  lexicon: Lexicon,
  sheet: Sheet,
  candidates: [Member],
  lanes: [Bits],
) -> (Member, Int)? {
  proved require @is_for(lexicon, sheet, candidates) and lanes.size == sheet.tile_count()
  claim is_sound_pick(result, lexicon, sheet, candidates, lanes)

  var top_score = 0, top_guess = Member(0)
  for index, offered in lanes {
    invariant 0 <= top_score and top_score / 2 <= all_pairs(candidates.size)
    invariant every done in 0..index {
      every k in 0..tile_lanes {
        if is_on(lanes[done], k) {
          2 * pairs_apart(lane_of(lexicon, sheet, done, k), candidates) <= top_score
        }
      }
    }

    scores = @digits[index * @digit_count..][..@digit_count]
    prove scores == run_of(@digits, @digit_count, index)
      and are_scores(scores, lexicon, sheet, candidates, index)

    (score, leaders) = highest(scores, offered)

    // Of two guesses that aren't candidates, the one in the earlier tile comes first.
    if score <= top_score - top_score % 2 { continue }
    guess = first_leader(sheet, candidates, leaders, index, score % 2 == 1)
    if score > top_score or guess < top_guess { (top_score, top_guess) = (score, guess) }
  }

  proof bounds_every_guess(lexicon, sheet, candidates, lanes, top_score)
  if top_score == 0 { none } else { (top_guess, pair_count(candidates) - top_score / 2) }
}

// A candidate may come later in the lesson than the first guess in its lane.
inline fn first_leader(
  sheet: Sheet,
  candidates: [Member],
  leaders: Bits,
  tile: Size,
  is_candidate: Bool,
) -> Member {
  if is_candidate {
    return candidates.first_where(guess => {
      lane = Size(sheet.lanes[guess])
      (lane / tile_lanes == tile) & has_lane([leaders], lane % tile_lanes)
    }) else panic("only a candidate's score is odd")
  }

  word = nonzero_words(leaders).trailing_zeros()
  sheet.guesses[tile * tile_lanes + 64 * word + leaders[word].trailing_zeros()]
}
