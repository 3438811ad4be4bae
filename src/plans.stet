// The best way that's known to find a secret among each set of candidates.
import ./lexicon { Member }

pub data Choice { guess: Member, depth: Size }

// A search looks up a few hundred thousand short lists, so they're kept end to end in `entries`,
// with an open hash table over them. An entry is the guess, the depth and the size, each of the
// last two less one so that it fits, and then the candidates.
pub type Plan {
  has_single: List<Bool>,  // A single candidate is its own guess, so it needs no entry.
  entries: List<u16> = [],
  entry_count: Size = 0,
  slots: List<Slot> = List.filled(16, free),
}

const header_size = 3

// One more than an entry's position, and below that the top of its hash.
type Slot = u64

const free: Slot = 0
const tag_bits = 24

pub fn Plan.new(answer_count: Size) -> Plan {
  Plan { has_single: List.filled(answer_count, false) }
}

pub inline fn Plan.get(self, candidates: [Member]) -> Choice? {
  if candidates.size == 1 {
    return if @has_single[candidates[0]] { Choice { guess: candidates[0], depth: 1 } } else { none }
  }

  slot = @slots[@find(candidates, hash(candidates))]
  if slot == free { return none }
  Choice { guess: @entries[position(slot)], depth: Size(@entries[position(slot) + 1]) + 1 }
}

pub inline fn Plan.put_single(edit self, candidate: Member) { @has_single[candidate] = true }

pub fn Plan.put(edit self, candidates: [Member], choice: Choice) {
  if candidates.size == 1 { return @put_single(candidates[0]) }
  if 2 * @entry_count >= @slots.size { @grow() }
  code = hash(candidates)
  index = @find(candidates, code)
  if @slots[index] == free {
    @slots[index] = slot_for(@entries.size, code)
    @entry_count += 1
    @entries.extend([0, 0, u16(candidates.size - 1)])
    @entries.extend(candidates)
  }

  at = position(@slots[index])
  @entries[at] = choice.guess
  @entries[at + 1] = u16(choice.depth - 1)
}

// Returns the index of the candidates' slot, or of the free one that they'd take.
inline fn Plan.find(self, candidates: [Member], code: u64) -> Size {
  var index = Size((code >> 8) & u64(@slots.size - 1))
  while @slots[index] != free {
    slot = @slots[index]
    if slot % (1 << tag_bits) == code >> (64 - tag_bits)
        and @candidates_at(position(slot)) == candidates {
      break
    }

    index = (index + 1) & (@slots.size - 1)
  }

  index
}

inline fn Plan.candidates_at(self, at: Size) -> [Member] {
  @entries[at + header_size..][..Int(@entries[at + 2]) + 1]
}

fn Plan.grow(edit self) {
  @slots = List.filled(2 * @slots.size, free)
  var at: Size = 0
  while at < @entries.size {
    size = @candidates_at(at).size
    code = hash(@candidates_at(at))
    @slots[@find(@candidates_at(at), code)] = slot_for(at, code)
    at += header_size + size
  }
}

inline fn slot_for(at: Size, code: u64) -> Slot {
  (u64(at + 1) << tag_bits) | (code >> (64 - tag_bits))
}

inline fn position(slot: Slot) -> Size { Size((slot >> tag_bits) - 1) }

inline fn hash(candidates: [Member]) -> u64 {
  var code: u64 = 1
  for member in candidates { code = (code +% u64(member)) *% 0x9e37_79b9_7f4a_7c15 }
  code ^ (code >> 32)
}
