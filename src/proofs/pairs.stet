// Why each lane's score counts every pair that it tells apart, once.
part of ratings

// The guess that a lane stands for, or none in the padding of the last tile.
spec data Lane { answers: List<Answer>, guess: Member? }

spec fn lane_of(lexicon: Lexicon, sheet: Sheet, index: Int, k: Int) -> Lane {
  opaque

  claim every a: Member {
    every b: Member {
      is_apart(result, a, b) == sheet.tells_apart(lexicon, index * tile_lanes + k, a, b)
    }
  }

  Lane { answers: lexicon.answers, guess: sheet.guesses.get(index * tile_lanes + k) }
}

spec fn lanes_of(lexicon: Lexicon, sheet: Sheet, index: Int) -> [Lane] {
  opaque

  claim result.size == tile_lanes
    and every k in 0..tile_lanes { identical(result[k], lane_of(lexicon, sheet, index, k)) }

  range_list(0, tile_lanes).map(k => lane_of(lexicon, sheet, index, k))
}

spec fn is_apart(lane: Lane, a: Member, b: Member) -> Bool {
  lane.guess is some(guess) and not confuses(lane.answers, guess, a, b)
}

spec fn all_pairs(count: Int) -> Int {
  decreases count
  claim result >= 0 and (count < 0 or 2 * result == count * (count - 1))

  if count <= 0 { 0 } else { all_pairs(count - 1) + count - 1 }
}

// How many of the first `end` members are told apart from the one at `at`.
spec fn earlier_apart(lane: Lane, members: [Member], end: Int, at: Int) -> Int {
  decreases end
  claim 0 <= result <= max(end, 0)

  if not (0 < end <= at < members.size) { return 0 }
  earlier_apart(lane, members, end - 1, at) + Int(is_apart(lane, members[end - 1], members[at]))
}

spec fn pairs_apart(lane: Lane, members: [Member]) -> Int {
  opaque

  claim 0 <= result <= all_pairs(members.size)

  last = members.last() else return 0
  earlier = members[..members.size - 1]
  pairs_apart(lane, earlier) + earlier.count(other => is_apart(lane, other, last))
}

// The pairs whose earlier member is before `first`, or is in the group that starts there and has
// its later one before `done`.
spec fn pairs_so_far(lane: Lane, members: [Member], first: Int, done: Int) -> Int {
  opaque

  claim if first == 0 and done == 0 { result == 0 } by {
    starts_at_zero(lane, members, members.size)
  }

  pairs_before(lane, members, first, done, members.size)
}

spec fn pairs_before(lane: Lane, members: [Member], first: Int, done: Int, end: Int) -> Int {
  decreases end
  claim 0 <= result <= all_pairs(end)

  if end <= 0 { return 0 }
  at = end - 1
  pairs_before(lane, members, first, done, at)
    + earlier_apart(lane, members, min(at, if at < done { first + group_size } else { first }), at)
}

proof fn starts_at_zero(lane: Lane, members: [Member], end: Int) {
  claim pairs_before(lane, members, 0, 0, end) == 0
}

// The pairs that are left once those of the members from `kept` up to `done` are taken away.
spec fn pairs_left(lane: Lane, members: [Member], kept: Int, done: Int) -> Int {
  if not (0 <= kept <= done <= members.size) { return 0 }
  pairs_apart(lane, members)
    - pairs_apart(lane, members[..done])
    + pairs_apart(lane, members[..kept])
}

proof fn one_more(lane: Lane, members: [Member], at: Int) {
  require 0 <= at < members.size
  claim pairs_apart(lane, members[..at + 1])
    == pairs_apart(lane, members[..at]) + earlier_apart(lane, members, at, at)

  prove every end in 0..at + 1 {
    earlier_apart(lane, members, end, at)
      == members[..end].count(other => is_apart(lane, other, members[at]))
  }
}

proof fn group_ends(lane: Lane, members: [Member], first: Int) {
  require first >= 0
  claim pairs_so_far(lane, members, first, 0) == pairs_so_far(lane, members, first, first + 1)
  claim pairs_so_far(lane, members, first, members.size)
    == pairs_so_far(lane, members, first + group_size, 0)
  claim first < members.size or pairs_so_far(lane, members, first, 0) == pairs_apart(lane, members)

  if first >= members.size {
    prove every at in 0..members.size {
      pairs_apart(lane, members[..at + 1])
        == pairs_apart(lane, members[..at]) + earlier_apart(lane, members, at, at)
    } by {
      one_more(lane, members, at)
    }
  }
}

proof fn adds_a_member(lane: Lane, members: [Member], first: Int, at: Int) {
  require 0 <= first < at < members.size
  claim pairs_so_far(lane, members, first, at + 1)
    == pairs_so_far(lane, members, first, at)
      + earlier_apart(lane, members, min(first + group_size, at), at)
      - earlier_apart(lane, members, first, at)
  claim pairs_so_far(lane, members, first, at + 1) <= all_pairs(members.size)

  added = earlier_apart(lane, members, min(first + group_size, at), at)
    - earlier_apart(lane, members, first, at)
  prove every end in 0..members.size + 1 {
    pairs_before(lane, members, first, at + 1, end)
      == pairs_before(lane, members, first, at, end) + if end > at { added } else { 0 }
  }
}

proof fn drops_a_member(lane: Lane, members: [Member], kept: Int, at: Int, end: Int) {
  require 0 <= kept <= at < members.size, 0 <= end <= at
  claim pairs_left(lane, members, kept, at + 1)
    == pairs_left(lane, members, kept, at) - earlier_apart(lane, members, at, at)
  claim earlier_apart(lane, members, end, at) <= pairs_left(lane, members, kept, at)

  prove every i in 0..members.size {
    pairs_apart(lane, members[..i + 1])
      == pairs_apart(lane, members[..i]) + earlier_apart(lane, members, i, i)
  } by {
    one_more(lane, members, i)
  }

  prove every i in at + 1..members.size + 1 {
    pairs_apart(lane, members[..at + 1]) <= pairs_apart(lane, members[..i])
  }
}

proof fn counts_a_group(
  lane: Lane,
  members: [Member],
  first: Int,
  at: Int,
  apart: [Bits; group_size],
  k: Int,
) {
  require 0 <= first < at < members.size
  require every j in 0..group_size {
    is_on(apart[j], k) == (first + j < at and is_apart(lane, members[first + j], members[at]))
  }

  claim earlier_apart(lane, members, first, at) + count_on(apart, k)
    == earlier_apart(lane, members, min(first + group_size, at), at)

  prove every j in 0..group_size {
    earlier_apart(lane, members, min(first + j + 1, at), at)
      == earlier_apart(lane, members, min(first + j, at), at) + Int(is_on(apart[j], k))
  }
}

// Counting each pair from both ends shows that their order doesn't matter.
proof fn counts_both_ways(lane: Lane, members: [Member]) {
  claim 2 * pairs_apart(lane, members) == members.sum(a => members.count(b => is_apart(lane, b, a)))

  if members.last() is some(last) {
    earlier = members[..members.size - 1]
    counts_both_ways(lane, earlier)
    prove members == earlier + [last] and not is_apart(lane, last, last)
    prove every a in earlier {
      members.count(b => is_apart(lane, b, a))
        == earlier.count(b => is_apart(lane, b, a)) + Int(is_apart(lane, a, last))
    }

    prove earlier.sum(a => members.count(b => is_apart(lane, b, a)))
      == earlier.sum(a => earlier.count(b => is_apart(lane, b, a)))
        + earlier.count(a => is_apart(lane, a, last))
  }
}

proof fn order_is_ignored(
  scores: [Bits],
  lexicon: Lexicon,
  sheet: Sheet,
  candidates: [Member],
  order: [Member],
  index: Int,
) {
  require is_permutation(order, candidates), are_scores(scores, lexicon, sheet, candidates, index)
  claim are_scores(scores, lexicon, sheet, order, index)

  prove every k in 0..tile_lanes {
    pairs_apart(lane_of(lexicon, sheet, index, k), order)
      == pairs_apart(lane_of(lexicon, sheet, index, k), candidates)
  } by {
    lane = lane_of(lexicon, sheet, index, k)
    counts_both_ways(lane, order)
    sum_same(
      order,
      a => order.count(b => is_apart(lane, b, a)),
      a => candidates.count(b => is_apart(lane, b, a)),
    )
  }
}

proof fn all_or_none_apart(lane: Lane, members: [Member]) {
  claim if every j in 0..members.size {
    every i in 0..j { is_apart(lane, members[i], members[j]) }
  } {
    pairs_apart(lane, members) == all_pairs(members.size)
  }

  claim if pairs_apart(lane, members) == 0 {
    every j in 1..members.size { not is_apart(lane, members[0], members[j]) }
  }

  if members.size > 0 { all_or_none_apart(lane, members[..members.size - 1]) }
}

proof fn bounds_every_guess(
  lexicon: Lexicon,
  sheet: Sheet,
  candidates: [Member],
  lanes: [Bits],
  top_score: Int,
) {
  require sheet.is_for(lexicon, candidates), is_set(candidates, lexicon.size())
  require every index in 0..lanes.size {
    every k in 0..tile_lanes {
      if is_on(lanes[index], k) {
        2 * pairs_apart(lane_of(lexicon, sheet, index, k), candidates) <= top_score
      }
    }
  }

  claim every guess, lane in sheet.lanes {
    if is_on_in(lanes, lane) {
      (top_score / 2 >= all_pairs(candidates.size)
          or not separates(lexicon.answers, guess, candidates))
        and (top_score > 0 or leaves_whole(lexicon.answers, guess, candidates))
    }
  } by {
    own = lane_of(lexicon, sheet, lane / tile_lanes, lane % tile_lanes)
    prove every a in candidates {
      every b in candidates {
        is_apart(own, a, b) == not confuses(lexicon.answers, guess, a, b)
      }
    } by {
      sheet.lane_stands_for(lexicon, Member(guess), a, b)
    }

    all_or_none_apart(own, candidates)
  }
}

spec fn has_room(digit_count: Int, candidates: [Member]) -> Bool {
  4 <= digit_count <= 60 and all_pairs(candidates.size) < capacity(digit_count - 1)
}

spec fn is_own(sheet: Sheet, candidates: [Member], lane: Int) -> Bool {
  any member in candidates { sheet.is_right(lane, member) }
}

spec fn are_scores(
  scores: [Bits],
  lexicon: Lexicon,
  sheet: Sheet,
  candidates: [Member],
  index: Int,
) -> Bool {
  opaque

  scores.size > 0 and every k in 0..tile_lanes {
    is_on(scores[0], k) == is_own(sheet, candidates, index * tile_lanes + k)
      and number(scores[1..], k) == pairs_apart(lane_of(lexicon, sheet, index, k), candidates)
  }
}

spec fn run_of(digits: [Bits], run_size: Int, index: Int) -> [Bits] {
  start = index * run_size
  if 0 <= start <= start + run_size <= digits.size { digits[start..start + run_size] } else { [] }
}

proof fn is_one_run(first: Int, run_size: Int, runs: Int) {
  require run_size > 0, 0 <= first < runs * run_size, first % run_size == 0
  claim first / run_size * run_size == first
    and first / run_size < runs
    and first + run_size <= runs * run_size
  claim every index in 0..runs {
    if index * run_size + run_size <= first + run_size {
      index == first / run_size or index * run_size + run_size <= first
    }
  }
}

proof fn is_zero(digits: [Bits], lane: Int) {
  require every digit in digits { digit == no_bits }
  claim number(digits, lane) == 0

  if digits.size > 0 { is_zero(digits[1..], lane) }
}

spec fn entry_of(replies: [[Bits; group_size]], marks: Int, at: Int, mark: Int) -> Bits {
  opaque

  entry = replies.get(at / group_size * marks + mark) else return no_bits
  if at >= 0 { entry[at % group_size] } else { no_bits }
}

spec fn has_entries(
  sheet: Sheet,
  candidates: [Member],
  rows: [Size],
  index: Int,
  marks: Int,
  replies: [[Bits; group_size]],
  groups: Int,
) -> Bool {
  every at in 0..min(groups * group_size, candidates.size) {
    (every mark in 0..marks - 1 {
      entry_of(replies, marks, at, mark)
        == bits_in(sheet.tile_at(index), rows, stride_of(candidates), mark, at)
    })
      and every k in 0..tile_lanes {
        is_on(entry_of(replies, marks, at, marks - 1), k)
          == sheet.is_right(index * tile_lanes + k, candidates[at])
      }
  }
}

proof fn adds_entries(
  sheet: Sheet,
  candidates: [Member],
  rows: [Size],
  index: Int,
  marks: Int,
  before: [[Bits; group_size]],
  replies: [[Bits; group_size]],
  group: Int,
) {
  require marks >= 1,
    group >= 0,
    before.size == group * marks,
    replies.size == before.size + marks,
    before.is_prefix_of(replies)
  require has_entries(sheet, candidates, rows, index, marks, before, group)
  require every mark in 0..marks - 1 {
    every j in 0..group_size {
      replies[before.size + mark][j]
        == bits_in(sheet.tile_at(index), rows, stride_of(candidates), mark, group * group_size + j)
    }
  }

  require every j in 0..min(group_size, candidates.size - group * group_size) {
    every k in 0..tile_lanes {
      is_on(replies[before.size + marks - 1][j], k)
        == sheet.is_right(index * tile_lanes + k, candidates[group * group_size + j])
    }
  }

  claim has_entries(sheet, candidates, rows, index, marks, replies, group + 1)
}

spec fn are_true_entries(
  lexicon: Lexicon,
  sheet: Sheet,
  candidates: [Member],
  index: Int,
  marks: Int,
  replies: [[Bits; group_size]],
) -> Bool {
  opaque

  every at in 0..candidates.size {
    every i in 0..at {
      every k in 0..tile_lanes {
        sheet.tells_apart(lexicon, index * tile_lanes + k, candidates[i], candidates[at])
          == any mark in 0..marks {
            is_on(entry_of(replies, marks, i, mark), k)
              != is_on(entry_of(replies, marks, at, mark), k)
          }
      }
    }
  }
}

proof fn entries_are_true(
  lexicon: Lexicon,
  sheet: Sheet,
  candidates: [Member],
  rows: [Size],
  index: Int,
  marks: Int,
  replies: [[Bits; group_size]],
) {
  require sheet.is_for(lexicon, candidates),
    is_set(candidates, lexicon.size()),
    sheet.are_rows(lexicon, candidates, rows)
  require 0 <= index < sheet.tile_count(), marks == rows.size / stride_of(candidates) + 1
  require has_entries(
    sheet,
    candidates,
    rows,
    index,
    marks,
    replies,
    stride_of(candidates) / group_size,
  )
  claim are_true_entries(lexicon, sheet, candidates, index, marks, replies)

  prove every at in 0..candidates.size {
    every i in 0..at {
      every k in 0..tile_lanes {
        sheet.tells_apart(lexicon, index * tile_lanes + k, candidates[i], candidates[at])
          == any mark in 0..marks {
            is_on(entry_of(replies, marks, i, mark), k)
              != is_on(entry_of(replies, marks, at, mark), k)
          }
      }
    }
  } by {
    sheet.lanes_differ(lexicon, candidates[i], candidates[at])
    prove rows_differ(sheet.tile_at(index), rows, stride_of(candidates), marks - 1, i, at, k)
      == any mark in 0..marks - 1 {
        is_on(entry_of(replies, marks, i, mark), k) != is_on(entry_of(replies, marks, at, mark), k)
      }
  }
}

// Each row has the lanes that tell the member at `at` from an earlier one of the group at `first`.
spec fn is_comparison(
  apart: [Bits; group_size],
  lexicon: Lexicon,
  sheet: Sheet,
  members: [Member],
  index: Int,
  first: Int,
  at: Int,
) -> Bool {
  0 <= first < at < members.size and every j in 0..min(group_size, at - first) {
    every k in 0..tile_lanes {
      is_on(apart[j], k)
        == is_apart(lane_of(lexicon, sheet, index, k), members[first + j], members[at])
    }
  }
}

proof fn compares_truly(
  lexicon: Lexicon,
  sheet: Sheet,
  candidates: [Member],
  index: Int,
  marks: Size,
  replies: [[Bits; group_size]],
  group: Size,
  at: Size,
  apart: [Bits; group_size],
) {
  require are_true_entries(lexicon, sheet, candidates, index, marks, replies),
    group * group_size < at < candidates.size
  require at / group_size * marks + marks <= replies.size, group * marks + marks <= replies.size
  require every j in 0..group_size {
    every k in 0..tile_lanes {
      is_on(apart[j], k) == any mark in 0..marks {
        is_on(replies[at / group_size * marks..][..marks][mark][at % group_size], k)
          != is_on(replies[group * marks..][..marks][mark][j], k)
      }
    }
  }

  claim is_comparison(apart, lexicon, sheet, candidates, index, group * group_size, at)

  prove every mark in 0..marks {
    entry_of(replies, marks, at, mark)
      == replies[at / group_size * marks..][..marks][mark][at % group_size]
  }
}
