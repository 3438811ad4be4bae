// Splits a set of candidates by their replies to one guess.
//
// Comparing the packed replies with one of them gives a bitset of the candidates in that part. A
// search usually gives up at the largest part, so a part's members are only listed on request.
import masks
import ./lexicon { Lexicon, Member, number_by_first }

// The bits of one word. More candidates than this are counted in a table.
const max_compared = 64

// The candidates that give one wrong reply. `first` is a position in the list of candidates.
pub data Part { size: u16, first: u16 }

// `parts` has the largest first, and then the earliest. `replies` is padded to whole bitset words.
pub type Split { pub readonly parts: List<Part> = [], replies: List<u16> = [] }

pub fn Split.new(lexicon: Lexicon, guess: Member, candidates: [Member]) -> Split {
  var split = Split {}
  split.redo(lexicon, guess, candidates)
  split
}

// Splits by another guess, in the same memory.
pub inline fn Split.redo(edit self, lexicon: Lexicon, guess: Member, candidates: [Member]) {
  @replies.grow_to(candidates.size.round_up(64), 0)
  is_numbered = lexicon.pack_replies(guess, candidates, edit @replies[..candidates.size])
  if candidates.size <= max_compared {
    @compare_parts(guess, candidates)
  } else {
    edit replies = @replies[..candidates.size]
    if not is_numbered {
      _ = number_by_first(replies.map(reply => u64(reply)), edit replies)
    }

    @count_parts(guess, candidates)
  }
}

// Returns 64 bits of the set of candidates that give this reply.
inline fn giving(replies: [u16], reply: u16, word: Size) -> u64 {
  lanes = replies[64 * word..][..64]
  masks.bitmask_x64(k => lanes[k] == reply)
}

// This sorts by counting the parts that come before each one, which leaves no branch to predict.
simd fn Split.compare_parts(edit self, guess: Member, candidates: [Member]) {
  require 0 < candidates.size <= max_compared <= @replies.size

  // A candidate's key is 64 times its part's size, and then higher the earlier the part starts.
  var replies = [u16(0); max_compared], keys = [u16(0); max_compared]
  var sizes = [u16(0); max_compared], starts = [u16(0); max_compared]
  for k in 0..max_compared { replies[k] = @replies[k] }
  var right: u16 = max_compared
  for at in reverse 0..candidates.size {
    reply = @replies[at]
    right = if candidates[at] == guess { u16(at) } else { right }
    for k in 0..max_compared {
      sizes[k] = if replies[k] == reply { sizes[k] +% 64 } else { sizes[k] }
    }

    for k in 0..max_compared {
      starts[k] = if replies[k] == reply { u16(at) } else { starts[k] }
    }
  }

  // Only a part's first candidate keeps its key.
  for k in 0..max_compared {
    is_first = (starts[k] == u16(k)) & (u16(k) != right)
    keys[k] = if is_first { sizes[k] | u16(63 - k) } else { 0 }
  }

  @parts.grow_to(candidates.size, Part { size: 0, first: 0 })
  var firsts = masks.bitmask_x64(k => keys[k] != 0)
  @parts.truncate(firsts.count_ones())
  while firsts != 0 {
    first = masks.first_set_bit(firsts)
    firsts = masks.clear_first_set_bit(firsts)
    key = keys[first]
    @parts[masks.bitmask_x64(k => keys[k] > key).count_ones()] = Part {
      size: key / 64,
      first: u16(first),
    }
  }
}

// Each reply has to be numbered by its first candidate. This is a counting sort.
fn Split.count_parts(edit self, guess: Member, candidates: [Member]) {
  var sizes = List.filled(candidates.size, u16(0))
  for at, secret in candidates { sizes[@replies[at]] += u16(Int(secret != guess)) }
  var places = List.filled(Int(sizes.max() else 0) + 1, u32(0)), place: u32 = 0
  for size in sizes { places[size] += 1 }
  part_count = sizes.size - places[0]
  for size in reverse 0..places.size { place += replace(edit places[size], place) }

  @parts.grow_to(sizes.size, Part { size: 0, first: 0 })
  for first, size in sizes {
    @parts[places[size]] = Part { size, first: u16(first) }
    places[size] += 1
  }

  @parts.truncate(part_count)
}

pub simd fn Split.members(self, part: Part, candidates: [Member]) -> List<Member> {
  var members = List.filled(part.size, Member(0))
  var word = Size(part.first) / 64, bits = giving(@replies, @replies[part.first], word)
  for edit member in members {
    while bits == 0 {
      word += 1
      bits = giving(@replies, @replies[part.first], word)
    }

    member = candidates[64 * word + bits.trailing_zeros()]
    bits = masks.clear_first_set_bit(bits)
  }

  members
}
