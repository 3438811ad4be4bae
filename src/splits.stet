// Splits a set of candidates by their replies to one guess.
//
// Comparing the packed replies with one of them gives a bitset of the candidates in that part. A
// search usually gives up at the largest part, so a part's members are only listed on request.
import masks
import ./answers { Answer, Member, confuses }
import ./lexicon { Lexicon, are_replies, is_numbered_by_first, number_by_first }

part proofs/parts

// The bits of one word. More candidates than this are counted in a table.
const max_small_split = 64

// The candidates that give one wrong reply. `first` is a position in the list of candidates.
pub data Part { size: u16, first: u16 }

// `parts` has the largest first, and then the earliest. `replies` is padded to whole bitset words.
pub type Split { pub readonly parts: List<Part> = [], replies: List<u16> = [] }

// There's one part for each wrong reply, and it starts at the first candidate that gives it.
pub spec fn Split.is_by(self, answers: [Answer], guess: Member, candidates: [Member]) -> Bool {
  opaque

  claim if result {
    @parts.size == branch_count(answers, guess, candidates)
      and (every part in @parts { starts_branch(answers, guess, candidates, part.first) })
      and every at in 0..candidates.size {
        if starts_branch(answers, guess, candidates, at) {
          any part in @parts { part.first == at }
        }
      }
  }

  candidates.size <= @replies.size
    and are_replies(@replies[..candidates.size], answers, guess, candidates)
    and @parts.size == branch_count(answers, guess, candidates)
    and (every part in @parts {
      starts_branch(answers, guess, candidates, part.first)
        and part.size == @replies[..candidates.size].count(reply => reply == @replies[part.first])
    })
    and every at in 0..candidates.size {
      if starts_branch(answers, guess, candidates, at) {
        any part in @parts { part.first == at }
      }
    }
}

pub spec fn starts_branch(answers: [Answer], guess: Int, candidates: [Member], at: Int) -> Bool {
  0 <= at < candidates.size
    and candidates[at] != guess
    and every i in 0..at { not confuses(answers, guess, candidates[i], candidates[at]) }
}

pub spec fn branch_count(answers: [Answer], guess: Int, candidates: [Member]) -> Int {
  range_list(0, candidates.size).count(at => starts_branch(answers, guess, candidates, at))
}

pub fn Split.new(lexicon: Lexicon, guess: Member, candidates: [Member]) -> Split {
  claim result.is_by(lexicon.answers, guess, candidates)

  var split = Split {}
  split.redo(lexicon, guess, candidates)
  split
}

// Splits by another guess, in the same memory.
pub inline fn Split.redo(edit self, lexicon: Lexicon, guess: Member, candidates: [Member]) {
  claim @is_by(lexicon.answers, guess, candidates)

  @replies.grow_to(candidates.size.round_up(64), 0)
  is_numbered = lexicon.pack_replies(guess, candidates, edit @replies[..candidates.size])
  if candidates.size <= max_small_split {
    @compare_parts(guess, candidates)
  } else {
    edit replies = @replies[..candidates.size]
    if not is_numbered {
      _ = number_by_first(replies.map(reply => u64(reply)), edit replies)
    }

    @count_parts(guess, candidates)
  }

  proof parts_are_branches(self, lexicon.answers, guess, candidates)
}

// Returns 64 bits of the set of candidates that give this reply.
inline fn giving(replies: [u16], reply: u16, word: Size) -> u64 {
  claim 64 * word + 64 <= replies.size
    and every k in 0..64 { has_bit(result, k) == (replies[64 * word + k] == reply) }

  run = replies[64 * word..][..64]
  masks.bitmask_x64(k => run[k] == reply)
}

// This sorts by counting the parts that come before each one, which leaves no branch to predict.
simd fn Split.compare_parts(edit self, guess: Member, candidates: [Member]) {
  require 0 < candidates.size <= max_small_split <= @replies.size
  proved require every i, a in candidates {
    every j, b in candidates {
      if @replies[i] == @replies[j] or a == b {
        @replies[i] == @replies[j] and (a == guess) == (b == guess)
      }
    }
  }

  claim @replies == old @replies
  claim are_in_order(@parts, part_sizes(@replies[..candidates.size], guess, candidates))

  // A candidate's key is 64 times its part's size, and then higher the earlier the part starts.
  var replies = [u16(0); max_small_split], keys = [u16(0); max_small_split]
  var sizes = [u16(0); max_small_split], starts = [u16(0); max_small_split]
  for k in 0..max_small_split { replies[k] = @replies[k] }
  prove every k in 0..max_small_split { replies[k] == @replies[k] }
  spec real = @replies[..candidates.size]
  var right: u16 = max_small_split
  for at in reverse 0..candidates.size {
    invariant right == max_small_split
      or at <= right < candidates.size and candidates[right] == guess
    invariant every i in at..min(right, candidates.size) { candidates[i] != guess }
    invariant every k in 0..max_small_split {
      sizes[k] == 64 * real[at..].count(other => other == replies[k])
        and starts[k] < candidates.size
        and if sizes[k] > 0 {
          at <= starts[k]
            and real[starts[k]] == replies[k]
            and every i in at..Int(starts[k]) { real[i] != replies[k] }
        } else {
          every i in at..candidates.size { real[i] != replies[k] }
        }
    }

    reply = @replies[at]
    prove real[at..] == [reply] + real[at + 1..]
    right = if candidates[at] == guess { u16(at) } else { right }
    spec had_sizes = sizes
    spec had_starts = starts
    for k in 0..max_small_split {
      sizes[k] = if replies[k] == reply { sizes[k] +% 64 } else { sizes[k] }
    }

    for k in 0..max_small_split {
      starts[k] = if replies[k] == reply { u16(at) } else { starts[k] }
    }

    prove every k in 0..max_small_split { sizes[k] == had_sizes[k] + 64 * Int(replies[k] == reply) }
    prove every k in 0..max_small_split {
      starts[k] == if replies[k] == reply { at } else { Int(had_starts[k]) }
    }
  }

  // Only a part's first candidate keeps its key.
  spec true_sizes = part_sizes(real, guess, candidates)
  for k in 0..max_small_split {
    invariant every j in 0..k { keys[j] == key_of(true_sizes, j) }

    is_first = (starts[k] == u16(k)) & (u16(k) != right)
    prove is_first == starts_part(real, guess, candidates, k)
    prove if is_first { sizes[k] == 64 * true_sizes[k] and true_sizes[k] > 0 }
    prove if is_first { sizes[k] | u16(63 - k) == sizes[k] + 63 - k }
    keys[k] = if is_first { sizes[k] | u16(63 - k) } else { 0 }
  }

  @place_parts(keys, candidates.size, proof_only(true_sizes))
}

inline fn Split.place_parts(
  edit self,
  keys: [u16; max_small_split],
  count: Size,
  sizes: ProofOnly<List<Int>>,
) {
  proved require sizes.size == count <= max_small_split
    and every k in 0..max_small_split { keys[k] == key_of(sizes, k) }
  claim @replies == old @replies and are_in_order(@parts, sizes)

  @parts.grow_to(count, Part { size: 0, first: 0 })
  var firsts = masks.bitmask_x64(k => keys[k] != 0)
  proof counts_parts(firsts, sizes)
  @parts.truncate(firsts.count_ones())
  spec var from = 0
  while firsts != 0 {
    invariant @replies == old @replies and @parts.size == part_count(sizes) and 0 <= from <= 64
    invariant every k in 0..64 { has_bit(firsts, k) == (k >= from and keys[k] != 0) }
    invariant every k in 0..min(from, count) { sizes[k] <= 0 or is_placed(@parts, sizes, k) }

    first = masks.first_set_bit(firsts)
    firsts = masks.clear_first_set_bit(firsts)
    key = keys[first]
    ahead = masks.bitmask_x64(k => keys[k] > key)
    proof counts_ahead(ahead, sizes, first)
    proof ranks_differ(sizes, first)
    @parts[ahead.count_ones()] = Part { size: key / 64, first: u16(first) }
    spec from = first + 1
  }
}

// Each reply has to be numbered by its first candidate. This is a counting sort.
fn Split.count_parts(edit self, guess: Member, candidates: [Member]) {
  proved require candidates.size <= @replies.size
    and is_numbered_by_first(@replies[..candidates.size])
  proved require every i, a in candidates { (a == guess) == (candidates[@replies[i]] == guess) }
  claim @replies == old @replies
  claim are_in_order(@parts, part_sizes(@replies[..candidates.size], guess, candidates))

  spec real = @replies[..candidates.size]
  var sizes = List.filled(candidates.size, u16(0))
  for at, secret in candidates { sizes[@replies[at]] += u16(Int(secret != guess)) }

  proof sizes_are_counted(real, guess, candidates, sizes)
  @sort_parts(sizes)
}

inline fn Split.sort_parts(edit self, sizes: [u16]) {
  claim @replies == old @replies and are_in_order(@parts, widened(sizes))

  spec all = widened(sizes)
  var places = List.filled(Int(sizes.max() else 0) + 1, u32(0)), place: u32 = 0
  prove every size in sizes { size < places.size }
  spec limit = places.size
  for at, size in sizes {
    invariant places.size == limit
      and every k, counted in places { counted == count_sized(all, k, at) }

    places[size] += 1
  }

  count = sizes.size - places[0]
  proof larger_ones(all, 0)
  prove count == part_count(all)
  prove count_larger(all, limit - 1) == 0
  for size in reverse 0..places.size {
    invariant places.size == limit and place == count_larger(all, size - 1)
    invariant every k, counted in places {
      counted == if k >= size { count_larger(all, k) } else { count_sized(all, k, sizes.size) }
    }

    proof larger_ones(all, size)
    place += replace(edit places[size], place)
  }

  @parts.grow_to(sizes.size, Part { size: 0, first: 0 })
  for first, size in sizes {
    invariant @replies == old @replies and @parts.size >= sizes.size and places.size == limit
    invariant every k, counted in places {
      counted == count_larger(all, k) + count_sized(all, k, first)
    }

    invariant every k in 0..first { is_placed(@parts, all, k) }

    proof rank_in_two(all, first)
    proof ranks_differ(all, first)
    @parts[places[size]] = Part { size, first: u16(first) }
    places[size] += 1
  }

  prove every k in 0..sizes.size { sizes[k] == 0 or rank(all, k) < count } by {
    ranks_differ(all, k)
  }

  @parts.truncate(count)
}

pub simd fn Split.members(self, part: Part, candidates: [Member]) -> List<Member> {
  claim every answers: List<Answer> {
    every guess: Member {
      if @is_by(answers, guess, candidates) and @parts.has(part) {
        result
          == candidates.filter(secret => confuses(answers, guess, candidates[part.first], secret))
      }
    }
  }

  var members = List.filled(part.size, Member(0))
  reply = @replies[part.first]
  var word = Size(part.first) / 64, bits = giving(@replies, reply, word)
  spec start = 64 * word
  spec var next: Int = 64 * word
  for at in 0..members.size {
    invariant members.size == part.size
      and 64 * word + 64 <= @replies.size
      and start <= 64 * word <= next <= 64 * word + 64
    invariant next == start or next <= candidates.size
    invariant members[..at] == giving_between(@replies, reply, candidates, start, next)
    invariant every k in 0..64 {
      has_bit(bits, k) == (64 * word + k >= next and @replies[64 * word + k] == reply)
    }

    while bits == 0 {
      invariant every k in 0..64 {
        has_bit(bits, k) == (64 * word + k >= next and @replies[64 * word + k] == reply)
      }

      word += 1
      bits = giving(@replies, reply, word)
    }

    found = 64 * word + masks.first_set_bit(bits)

    proof skips_others(@replies, reply, candidates, start, next, found)
    members[at] = candidates[found]
    bits = masks.clear_first_set_bit(bits)
    spec next = found + 1
  }

  prove every answers: List<Answer> {
    every guess: Member {
      if @is_by(answers, guess, candidates) and @parts.has(part) {
        members
          == candidates.filter(secret => confuses(answers, guess, candidates[part.first], secret))
      }
    }
  } by {
    lists_the_part(self, answers, guess, candidates, part, members, next)
  }

  members
}
