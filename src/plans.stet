// What the search proposes: the guesses that a tree is grown from.
import ./answers { Member }

// The first guess is kept apart from the choices after it. One that the teacher named may tell
// nothing, and then its branch needs another guess for the same candidates.
pub data Plan { first_guess: Member, choices: Choices }

pub data Choice { guess: Member, depth: Size }

// The best way that's known to find a secret among each set of candidates.
//
// A search looks up a few hundred thousand short lists, so they're kept end to end in `entries`,
// with an open hash table over them. An entry is the guess, the depth and the size, each of the
// last two less one so that it fits, and then the candidates.
pub type Choices {
  has_single: List<Bool>,  // A single candidate is its own guess, so it needs no entry.
  entries: List<u16> = [],
  entry_count: Size = 0,
  tags: List<u8> = List.filled(16, free),  // Most lookups miss, and only have to read these.
  positions: List<Size> = List.filled(16, Size(0)),
}

const header_size = 3

// A slot that's taken is tagged with the top of its entry's hash.
const free: u8 = 0

inline fn tag_of(code: u64) -> u8 { max(u8(code >> 56), 1) }

pub fn Choices.new(answer_count: Size) -> Choices {
  Choices { has_single: List.filled(answer_count, false) }
}

pub inline fn Choices.get(self, candidates: [Member]) -> Choice? {
  if candidates.size == 1 {
    return if @has_single[candidates[0]] { Choice { guess: candidates[0], depth: 1 } } else { none }
  }

  slot = @find(candidates, hash(candidates))
  if @tags[slot] == free { return none }
  at = @positions[slot]
  Choice { guess: @entries[at], depth: Size(@entries[at + 1]) + 1 }
}

pub inline fn Choices.put_single(edit self, candidate: Member) { @has_single[candidate] = true }

pub fn Choices.put(edit self, candidates: [Member], choice: Choice) {
  if candidates.size == 1 { return @put_single(candidates[0]) }
  if 2 * @entry_count >= @tags.size { @grow() }
  code = hash(candidates)
  slot = @find(candidates, code)
  if @tags[slot] == free {
    (@tags[slot], @positions[slot]) = (tag_of(code), @entries.size)
    @entry_count += 1
    @entries.extend([0, 0, u16(candidates.size - 1)])
    @entries.extend(candidates)
  }

  at = @positions[slot]
  @entries[at] = choice.guess
  @entries[at + 1] = u16(choice.depth - 1)
}

// Returns the candidates' slot, or the free one that they'd take.
inline fn Choices.find(self, candidates: [Member], code: u64) -> Size {
  var slot = Size((code >> 8) & u64(@tags.size - 1))
  while @tags[slot] != free {
    if @tags[slot] == tag_of(code) and @candidates_at(@positions[slot]) == candidates { break }
    slot = (slot + 1) & (@tags.size - 1)
  }

  slot
}

inline fn Choices.candidates_at(self, at: Size) -> [Member] {
  @entries[at + header_size..][..Int(@entries[at + 2]) + 1]
}

fn Choices.grow(edit self) {
  @tags = List.filled(2 * @tags.size, free)
  @positions = List.filled(@tags.size, Size(0))
  var at: Size = 0
  while at < @entries.size {
    code = hash(@candidates_at(at))
    slot = @find(@candidates_at(at), code)
    (@tags[slot], @positions[slot]) = (tag_of(code), at)
    at += header_size + @candidates_at(at).size
  }
}

inline fn hash(candidates: [Member]) -> u64 {
  var code: u64 = 1
  for member in candidates { code = (code +% u64(member)) *% 0x9e37_79b9_7f4a_7c15 }
  code ^ (code >> 32)
}
