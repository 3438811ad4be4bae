// Why both sorts give one part for each wrong reply, and why a part's bitset lists its members.
part of splits

spec fn starts_part(replies: [u16], guess: Member, candidates: [Member], at: Int) -> Bool {
  0 <= at < min(replies.size, candidates.size)
    and candidates[at] != guess
    and every i in 0..at { replies[i] != replies[at] }
}

// The size of the part that starts at each candidate, or else 0.
spec fn part_sizes(replies: [u16], guess: Member, candidates: [Member]) -> List<Int> {
  opaque

  claim result.size == replies.size
  claim every at, size in result {
    size
      == if starts_part(replies, guess, candidates, at) {
        replies.count(reply => reply == replies[at])
      } else {
        0
      }
  }

  claim every at, size in result {
    0 <= size <= replies.size and (size > 0) == starts_part(replies, guess, candidates, at)
  }

  range_list(0, replies.size).map(at => if starts_part(replies, guess, candidates, at) {
    replies.count(reply => reply == replies[at])
  } else {
    0
  })
}

spec fn size_at(sizes: [Int], at: Int) -> Int { sizes.get(at) else 0 }

spec fn part_count(sizes: [Int]) -> Int { count_larger(sizes, 0) }

spec fn count_larger(sizes: [Int], size: Int) -> Int {
  range_list(0, sizes.size).count(at => size_at(sizes, at) > size)
}

spec fn count_sized(sizes: [Int], size: Int, end: Int) -> Int {
  range_list(0, end).count(at => size_at(sizes, at) == size)
}

spec fn is_ahead(sizes: [Int], a: Int, b: Int) -> Bool {
  size_at(sizes, a) > size_at(sizes, b) or size_at(sizes, a) == size_at(sizes, b) and a < b
}

spec fn rank(sizes: [Int], at: Int) -> Int {
  opaque

  range_list(0, sizes.size).count(other => is_ahead(sizes, other, at))
}

spec fn is_placed(parts: [Part], sizes: [Int], at: Int) -> Bool {
  0 <= rank(sizes, at) < parts.size
    and parts[rank(sizes, at)].first == at
    and parts[rank(sizes, at)].size == size_at(sizes, at)
}

spec fn are_in_order(parts: [Part], sizes: [Int]) -> Bool {
  parts.size == part_count(sizes)
    and every at, size in sizes { size <= 0 or is_placed(parts, sizes, at) }
}

spec fn key_of(sizes: [Int], at: Int) -> Int {
  if size_at(sizes, at) > 0 { 64 * size_at(sizes, at) + 63 - at } else { 0 }
}

proof fn counts_fewer(end: Int, f: fn(Int) -> Bool, g: fn(Int) -> Bool, extra: Int) {
  require every at in 0..end {
    if f(at) { g(at) }
  }

  decreases end
  claim range_list(0, end).count(f) + Int(0 <= extra < end and g(extra) and not f(extra))
    <= range_list(0, end).count(g)

  if end > 0 { counts_fewer(end - 1, f, g, extra) }
}

proof fn ranks_differ(sizes: [Int], at: Int) {
  require 0 <= at < sizes.size
  claim every other in 0..sizes.size { other == at or rank(sizes, other) != rank(sizes, at) } by {
    if not is_ahead(sizes, other, at) {
      counts_fewer(sizes.size, k => is_ahead(sizes, k, at), k => is_ahead(sizes, k, other), at)
    }
  }

  claim if sizes[at] > 0 { rank(sizes, at) < part_count(sizes) } by {
    counts_fewer(sizes.size, k => is_ahead(sizes, k, at), k => size_at(sizes, k) > 0, at)
  }
}

proof fn rank_in_two(sizes: [Int], at: Int) {
  require 0 <= at < sizes.size
  claim rank(sizes, at) == count_larger(sizes, sizes[at]) + count_sized(sizes, sizes[at], at)

  prove every end in 0..sizes.size + 1 {
    range_list(0, end).count(other => is_ahead(sizes, other, at))
      == range_list(0, end).count(other => size_at(sizes, other) > sizes[at])
        + count_sized(sizes, sizes[at], min(end, at))
  }
}

proof fn larger_ones(sizes: [Int], size: Int) {
  require every each in sizes { each >= 0 }
  claim count_larger(sizes, size - 1)
    == count_larger(sizes, size) + count_sized(sizes, size, sizes.size)
  claim count_larger(sizes, -1) == sizes.size
}

proof fn ones_are_counted(mask: u64, end: Int, f: fn(Int) -> Bool) {
  require 0 <= end <= 64, every k in 0..64 { has_bit(mask, k) == (k < end and f(k)) }
  decreases end
  claim mask.count_ones() == range_list(0, end).count(f)

  if end > 0 {
    rest = mask & ~(u64(1) <<% (end - 1))
    prove mask.count_ones() == rest.count_ones() + Int(has_bit(mask, end - 1)) by bits
    prove every k in 0..64 { has_bit(rest, k) == (has_bit(mask, k) and k != end - 1) } by bits
    ones_are_counted(rest, end - 1, f)
  }
}

proof fn counts_parts(mask: u64, sizes: [Int]) {
  require sizes.size <= 64, every k in 0..64 { has_bit(mask, k) == (key_of(sizes, k) != 0) }
  claim mask.count_ones() == part_count(sizes) <= sizes.size

  ones_are_counted(mask, sizes.size, at => size_at(sizes, at) > 0)
}

proof fn counts_ahead(mask: u64, sizes: [Int], at: Int) {
  require 0 <= at < sizes.size <= 64, sizes[at] > 0
  require every k in 0..64 { has_bit(mask, k) == (key_of(sizes, k) > key_of(sizes, at)) }
  claim mask.count_ones() == rank(sizes, at)

  ones_are_counted(mask, sizes.size, other => is_ahead(sizes, other, at))
}

spec fn widened(sizes: [u16]) -> List<Int> {
  opaque

  claim result.size == sizes.size and every at, size in sizes { result[at] == size }

  sizes.map(size => Int(size))
}

proof fn sizes_are_counted(replies: [u16], guess: Member, candidates: [Member], sizes: [u16]) {
  require replies.size == candidates.size,
    sizes.size == candidates.size,
    is_numbered_by_first(replies)
  require every k, size in sizes {
    size == if candidates[k] == guess { 0 } else { replies.count(reply => reply == k) }
  }

  claim widened(sizes) == part_sizes(replies, guess, candidates)
}

proof fn parts_are_branches(split: Split, answers: [Answer], guess: Member, candidates: [Member]) {
  require candidates.size <= split.replies.size,
    are_replies(split.replies[..candidates.size], answers, guess, candidates)
  require are_in_order(split.parts, part_sizes(split.replies[..candidates.size], guess, candidates))
  claim split.is_by(answers, guess, candidates)

  replies = split.replies[..candidates.size]
  sizes = part_sizes(replies, guess, candidates)
  prove every at in 0..candidates.size {
    starts_part(replies, guess, candidates, at) == starts_branch(answers, guess, candidates, at)
  }

  count_same(
    range_list(0, candidates.size),
    at => size_at(sizes, at) > 0,
    at => starts_branch(answers, guess, candidates, at),
  )
  starts = range_list(0, candidates.size).filter(at => size_at(sizes, at) > 0)
  prove starts.all_distinct(at => at)
  prove every at in starts { is_placed(split.parts, sizes, at) }
  pigeonhole_in_range(starts, at => rank(sizes, at), 0, split.parts.size)
  prove every k, part in split.parts {
    size_at(sizes, part.first) > 0 and part.size == size_at(sizes, part.first)
  } by {
    prove any at in starts { rank(sizes, at) == k }
  }
}

// The candidates from `start` up to `end` that give this reply.
spec fn giving_between(
  replies: [u16],
  reply: u16,
  candidates: [Member],
  start: Int,
  end: Int,
) -> List<Member> {
  decreases end

  if end <= max(start, 0) { return [] }
  earlier = giving_between(replies, reply, candidates, start, end - 1)
  if end <= candidates.size and replies.get(end - 1) == reply {
    earlier + [candidates[end - 1]]
  } else {
    earlier
  }
}

proof fn skips_others(
  replies: [u16],
  reply: u16,
  candidates: [Member],
  start: Int,
  from: Int,
  to: Int,
) {
  require 0 <= start <= from <= to <= replies.size, every i in from..to { replies[i] != reply }
  decreases to
  claim giving_between(replies, reply, candidates, start, to)
    == giving_between(replies, reply, candidates, start, from)

  if to > from {
    skips_others(replies, reply, candidates, start, from, to - 1)
  }
}

proof fn lists_the_part(
  split: Split,
  answers: [Answer],
  guess: Member,
  candidates: [Member],
  part: Part,
  members: [Member],
  end: Int,
) {
  claim if split.is_by(answers, guess, candidates)
      and split.parts.has(part)
      and members.size == part.size
      and 0 <= end <= candidates.size
      and members == giving_between(
        split.replies,
        split.replies[part.first],
        candidates,
        part.first / 64 * 64,
        end,
      ) {
    members == candidates.filter(secret => confuses(answers, guess, candidates[part.first], secret))
  } by {
    (first, replies) = (candidates[part.first], split.replies[..candidates.size])

    prove every at in 0..candidates.size + 1 {
      giving_between(split.replies, split.replies[part.first], candidates, part.first / 64 * 64, at)
        == candidates[..at].filter(secret => confuses(answers, guess, first, secret))
    }

    prove every at in 0..candidates.size + 1 {
      replies[..at].count(reply => reply == split.replies[part.first])
        == candidates[..at].count(secret => confuses(answers, guess, first, secret))
    }
  }
}
