// Splits a set of candidates by their replies to one guess.
//
// Comparing the packed replies with one of them gives a bitset of the candidates in that part. A
// search usually gives up at the largest part, so a part's members are only listed on request.
import masks
import ./lexicon { Lexicon, Member, number_by_first }

// The bitsets take a pass for each part, so more candidates than this are counted in a table.
const max_compared = 512

// The candidates that give one wrong reply. `first` is a position in the list of candidates.
pub data Part { size: u16, first: u16 }

// `parts` has the largest first, and then the earliest. `replies` is padded to whole bitset words.
pub type Split { pub readonly parts: List<Part> = [], replies: List<u16> = [] }

pub fn Split.new(lexicon: Lexicon, guess: Member, candidates: [Member]) -> Split {
  var split = Split { replies: List.filled(candidates.size.round_up(64), u16(0)) }
  lexicon.pack_replies(guess, candidates, edit split.replies[..candidates.size])
  if candidates.size <= max_compared {
    split.compare_parts(guess, candidates)
  } else {
    split.count_parts(guess, candidates)
  }

  split
}

// Returns 64 bits of the set of candidates that give this reply.
inline fn giving(replies: [u16], reply: u16, word: Size) -> u64 {
  lanes = replies[64 * word..][..64]
  masks.bitmask_x64(k => lanes[k] == reply)
}

simd fn Split.compare_parts(edit self, guess: Member, candidates: [Member]) {
  require candidates.size <= max_compared

  words = candidates.size.ceil_div(64)
  var unplaced = [u64.max_value(); max_compared / 64]
  if candidates.size % 64 != 0 { unplaced[words - 1] = (u64(1) << (candidates.size % 64)) - 1 }
  @parts.reserve(candidates.size)
  for start in 0..words {
    while unplaced[start] != 0 {
      first = 64 * start + unplaced[start].trailing_zeros()
      var size = 0
      for word in start..words {
        bits = giving(@replies, @replies[first], word) & unplaced[word]
        unplaced[word] ^= bits
        size += bits.count_ones()
      }

      if candidates[first] != guess { @insert(Part { size: u16(size), first: u16(first) }) }
    }
  }
}

inline fn Split.insert(edit self, part: Part) {
  var at = @parts.size
  @parts.push(part)
  while at > 0 and @parts[at - 1].size < part.size {
    @parts[at] = @parts[at - 1]
    at -= 1
  }

  @parts[at] = part
}

fn Split.count_parts(edit self, guess: Member, candidates: [Member]) {
  edit replies = @replies[..candidates.size]
  _ = number_by_first(replies.map(reply => u64(reply)), edit replies)
  var sizes = List.filled(candidates.size, u16(0))
  for at, first in replies { sizes[first] += u16(Int(candidates[at] != guess)) }
  for first, size in sizes {
    if size > 1 { @parts.push(Part { size, first: u16(first) }) }
  }

  @parts.sort_by_int(part => -Int(part.size))
  for first, size in sizes {
    if size == 1 { @parts.push(Part { size, first: u16(first) }) }
  }
}

pub simd fn Split.members(self, part: Part, candidates: [Member]) -> List<Member> {
  var members = List.filled(part.size, Member(0))
  var word = Size(part.first) / 64, bits = giving(@replies, @replies[part.first], word)
  for edit member in members {
    while bits == 0 {
      word += 1
      bits = giving(@replies, @replies[part.first], word)
    }

    member = candidates[64 * word + bits.trailing_zeros()]
    bits = masks.clear_first_set_bit(bits)
  }

  members
}
