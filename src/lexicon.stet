// The answers' features, laid out so that comparing two vectors packs a reply into a small integer.
import masks
import ./answers { Answer }
import ./game { Feature, Sound, bits_per_sound }

// An answer's position in the list. A set of candidates lists its members in ascending order.
pub type Member = u16

pub const max_answers = 1 << 16

// Each mark of a reply has a *column*, which numbers the values that its feature takes at its
// position. A value that only one answer has there can't match another's, so it's `unmatched`, like
// a sound past the end of a word. That keeps the numbers within 16 bits.
pub type Value = u16

pub const unmatched: Value = 0

// The columns of five sounds. The last lane of an answer's first block is its own number, so the
// last bit of a packed reply says that the guess is right.
pub type Block = [Value; block_size]

pub const block_size = 16
pub const sounds_per_block = 5
pub const own_lane = 15

pub type Lexicon {
  pub readonly lengths: List<Size>,
  pub readonly value_counts: List<Size>,  // How many values each column has, with `unmatched`.
  pub readonly heads: List<Block>,        // Each answer's first block.
  tails: List<Block>,                     // An empty block, and then their later blocks.
  tail_starts: List<Size>,
}

// No two of the answers may have equal sounds.
pub fn Lexicon.new(answers: [Answer]) -> Lexicon {
  require answers.size <= max_answers

  lengths: List<Size> = answers.map(answer => answer.sounds.size)
  var tail_starts: List<Size> = [1]
  for at, length in lengths { tail_starts.push(tail_starts[at] + block_count(length) - 1) }
  var lexicon = Lexicon {
    value_counts: List.filled(block_count(lengths.max() else 0) * block_size, Size(1)),
    heads: List.filled(answers.size, [unmatched; block_size]),
    tails: List.filled(tail_starts[answers.size], [unmatched; block_size]),
    lengths,
    tail_starts,
  }

  for at, edit head in lexicon.heads { head[own_lane] = Member(at) }
  var longer = lexicon.everything(), position: Size = 0, values = List<Value>()
  while not longer.is_empty() {
    sounds = longer.map(member => answers[member].sounds[position])
    first = first_column(position)
    lexicon.fill_column(first, longer, sounds.map(sound => sound.manner), edit values)
    lexicon.fill_column(first + 1, longer, sounds.map(sound => sound.place), edit values)
    lexicon.fill_column(first + 2, longer, sounds.map(sound => sound.voicing), edit values)
    position += 1
    longer.retain(member => lexicon.lengths[member] > position)
  }

  lexicon
}

pub inline fn block_count(length: Size) -> Size { max(length.ceil_div(sounds_per_block), 1) }

pub inline fn first_column(position: Size) -> Size {
  position / sounds_per_block * block_size + position % sounds_per_block * bits_per_sound
}

// `values` is scratch space. It's indexed by feature, and is all `unmatched` between calls.
fn Lexicon.fill_column(
  edit self,
  column: Size,
  members: [Member],
  features: [Feature],
  edit values: List<Value>,
) {
  seen_once = Value.max_value()
  values.grow_to(Int(features.max() else 0) + 1, unmatched)
  for feature in features {
    if values[feature] == unmatched {
      values[feature] = seen_once
    } else if values[feature] == seen_once {
      values[feature] = Value(@value_counts[column])
      @value_counts[column] += 1
    }
  }

  (index, lane) = (column / block_size, column % block_size)
  for at, member in members {
    value = if values[features[at]] == seen_once { unmatched } else { values[features[at]] }
    if index == 0 {
      @heads[member][lane] = value
    } else {
      @tails[@tail_starts[member] + index - 1][lane] = value
    }
  }

  for feature in features { values[feature] = unmatched }
}

pub inline fn Lexicon.size(self) -> Size { @heads.size }

pub fn Lexicon.everything(self) -> List<Member> { List.filled_by(@size(), at => Member(at)) }

pub inline fn Lexicon.tail(self, member: Member) -> [Block] {
  @tails[@tail_starts[member]..@tail_starts[Int(member) + 1]]
}

pub inline fn Lexicon.block(self, member: Member, index: Size) -> Block {
  if index == 0 {
    @heads[member]
  } else {
    @tail(member).get(index - 1) else [unmatched; block_size]
  }
}

pub inline fn Lexicon.value(self, member: Member, column: Size) -> Value {
  if column < block_size { return @heads[member][column] }
  block = @tail(member).get(column / block_size - 1) else return unmatched
  block[column % block_size]
}

pub inline fn Lexicon.longest(self, members: [Member]) -> Size {
  var longest: Size = 0
  for member in members { longest = max(longest, @lengths[member]) }
  longest
}

// Returns a bit for each column of this block in which the members aren't all alike.
pub inline fn Lexicon.varying_lanes(self, members: [Member], index: Size) -> u16 {
  first = @block(members[0], index)
  var alike = u16.max_value()
  for member in members[1..] { alike &= equal_lanes(first, @block(member, index)) }
  ~(alike | (1 << own_lane))
}

// Returns a bit for each lane in which a guess can match, or in which it's right.
pub inline fn live_lanes(guess: Block) -> u16 {
  masks.bitmask_x16(k => guess[k] != unmatched) | (1 << own_lane)
}

pub inline fn equal_lanes(a: Block, b: Block) -> u16 { masks.bitmask_x16(k => a[k] == b[k]) }

// Packs each secret's reply into 16 bits. Two of them are equal just when the game's replies are
// and the guess is wrong for both. If the guess or every secret has at most five sounds, the bits
// are the marks themselves. Otherwise each is the position of the first secret that gives that
// reply, and this returns true.
pub simd fn Lexicon.pack_replies(
  self,
  guess: Member,
  secrets: [Member],
  edit replies: [u16],
) -> ignorable Bool {
  require replies.size == secrets.size

  head = @heads[guess]
  live = live_lanes(head)
  for at, secret in secrets { replies[at] = equal_lanes(head, @heads[secret]) & live }
  if @lengths[guess] <= sounds_per_block
      or secrets.all(secret => @lengths[secret] <= sounds_per_block) {
    return false
  }

  @add_tails(guess, secrets, edit replies)
  true
}

// Adds the marks of two more blocks at a time, and renumbers the replies so that they still fit.
simd fn Lexicon.add_tails(self, guess: Member, secrets: [Member], edit replies: [u16]) {
  require replies.size == secrets.size

  var wide = List.filled(secrets.size, u64(0))
  for index in 1..block_count(@lengths[guess]) by 2 {
    (first, second) = (@block(guess, index), @block(guess, index + 1))
    live = u64(live_lanes(first)) | (u64(live_lanes(second)) << block_size)
    var most_blocks: Int = 0
    for at, secret in secrets {
      // These don't branch on the secret's length, which would be hard to predict.
      (start, end) = (@tail_starts[secret] + index - 1, @tail_starts[Int(secret) + 1])
      marks = u64(equal_lanes(first, @tails[start * Int(start < end)]))
        | (u64(equal_lanes(second, @tails[(start + 1) * Int(start + 1 < end)])) << block_size)
      wide[at] = (u64(replies[at]) << 32) | (marks & live)
      most_blocks = max(most_blocks, end - start)
    }

    if number_by_first(wide, edit replies) == secrets.size or most_blocks <= 2 { return }
  }
}

// Numbers each key by the position where it first appears, and returns how many keys differ.
pub fn number_by_first(keys: [u64], edit numbers: [u16]) -> Size {
  require numbers.size == keys.size, 0 < keys.size <= max_answers

  // A slot of this hash table holds a position. The first key's is 0, which also stands for a free
  // slot, so that key is never stored.
  slot_bits = u64(keys.size).bit_width() + 2
  var slots = List.filled(1 << slot_bits, u16(0)), count: Size = 1
  for at, key in keys {
    var slot = Int((key *% 0x9e37_79b9_7f4a_7c15) >> (64 - slot_bits))
    while (slots[slot] != 0) & (keys[slots[slot]] != key) { slot = (slot + 1) & (slots.size - 1) }

    // Whether a key is new is hard to predict, so this doesn't branch on it.
    is_new = (slots[slot] == 0) & (key != keys[0])
    slots[slot] |= u16(at * Int(is_new))
    numbers[at] = slots[slot]
    count += Int(is_new)
  }

  count
}
