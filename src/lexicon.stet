// The answers' features, laid out so that comparing two vectors packs a reply into a small integer.
import masks
import ./answers { Answer, Member, all_sound_different, confuses, heard, sounds_of }
import ./game { Feature, Sound, bits_per_sound, marks_at }

part proofs/columns, proofs/packing

pub const max_answers = 1 << 16

// Each mark of a reply has a *column*, which numbers the values that its feature takes at its
// position. A value that only one answer has there can't match another's, so it's `unmatched`, like
// a sound past the end of a word. That keeps the numbers within 16 bits.
pub type Value = u16

pub const unmatched: Value = 0

// The columns of five sounds. The last column of an answer's first block is its own number, so the
// last bit of a packed reply says that the guess is right.
pub type Block = [Value; block_size]

pub const block_size = 16
pub const sounds_per_block = 5
pub const own_column = 15

pub type Lexicon {
  pub readonly lengths: List<Size>,
  pub readonly value_counts: List<Size>,  // How many values each column has, with `unmatched`.
  pub readonly heads: List<Block>,        // Each answer's first block.
  tails: List<Block>,                     // An empty block, and then their later blocks.
  tail_starts: List<Size>,
  pub readonly answers: ProofOnly<List<Answer>>,
}
  claim @lengths.size == @answers.size and @heads.size == @answers.size <= max_answers
  claim is_laid_out(@answers, @lengths, @heads, @tails, @tail_starts)
  claim has_true_values(@answers, @value_counts, @heads, @tails, @tail_starts)

// The lexicon while its columns are being filled.
type Draft {
  lengths: List<Size>,
  value_counts: List<Size>,
  heads: List<Block>,
  tails: List<Block>,
  tail_starts: List<Size>,
}

pub fn Lexicon.new(answers: [Answer]) -> Lexicon {
  require answers.size <= max_answers
  claim result.answers == answers

  var draft = Draft.new(answers)
  var longer = List.filled_by(answers.size, at => Member(at)), position: Size = 0
  var values = List<Value>()
  while not longer.is_empty() {
    invariant is_set(longer, answers.size)

    sounds = longer.map(member => answers[member].sounds[position])
    first = first_column(position)
    draft.fill_column(
      proof_only(answers),
      first,
      longer,
      sounds.map(sound => sound.manner),
      edit values,
    )
    draft.fill_column(
      proof_only(answers),
      first + 1,
      longer,
      sounds.map(sound => sound.place),
      edit values,
    )
    draft.fill_column(
      proof_only(answers),
      first + 2,
      longer,
      sounds.map(sound => sound.voicing),
      edit values,
    )
    position += 1
    proof skips_to_next_sound(draft, answers, position)
    prove every member in longer { draft.lengths[member] == answers[member].sounds.size }
    longer.retain(member => draft.lengths[member] > position)
  }

  proof ends_filled(draft, answers, position)
  Draft { lengths, value_counts, heads, tails, tail_starts } = take draft
  Lexicon { lengths, value_counts, heads, tails, tail_starts, answers: proof_only(answers) }
}

fn Draft.new(answers: [Answer]) -> Draft {
  claim result.is_filled_before(answers, 0)

  lengths: List<Size> = answers.map(answer => answer.sounds.size)
  var tail_starts: List<Size> = [1]
  for at, length in lengths {
    invariant tail_starts.size == at + 1 and tail_starts[0] == 1
    invariant every i in 0..at {
      tail_starts[i + 1] == tail_starts[i] + block_count(lengths[i]) - 1
    }

    invariant every j in 0..at + 1 {
      every i in 0..j { tail_starts[i] <= tail_starts[j] }
    }

    tail_starts.push(tail_starts[at] + block_count(length) - 1)
  }

  var heads = List.filled(answers.size, [unmatched; block_size])
  for at, edit head in heads { head[own_column] = Member(at) }

  Draft {
    value_counts: List.filled(block_count(lengths.max() else 0) * block_size, Size(1)),
    heads,
    tails: List.filled(tail_starts[answers.size], [unmatched; block_size]),
    lengths,
    tail_starts,
  }
}

// The members are answers, in ascending order.
pub spec fn is_set(members: [Member], answer_count: Int) -> Bool {
  (every member in members { member < answer_count }) and every j in 0..members.size {
    every i in 0..j { members[i] < members[j] }
  }
}

pub spec fn is_within(members: [Member], others: [Member]) -> Bool {
  every member in members { others.has(member) }
}

pub inline fn block_count(length: Size) -> Size { max(length.ceil_div(sounds_per_block), 1) }

pub inline fn first_column(position: Size) -> Size {
  position / sounds_per_block * block_size + position % sounds_per_block * bits_per_sound
}

// `values` is scratch space. It's indexed by feature, and is all `unmatched` between calls.
fn Draft.fill_column(
  edit self,
  answers: ProofOnly<List<Answer>>,
  column: Size,
  members: [Member],
  features: [Feature],
  edit values: List<Value>,
) {
  proved require @is_filled_before(answers, column) and column % block_size != own_column
  proved require every value in values { value == unmatched }
  proved require is_set(members, answers.size) and features.size == members.size
  proved require every at, member in members { feature_at(answers, member, column) == features[at] }
  proved require every member in 0..answers.size {
    feature_at(answers, member, column) is none or any other in members { other == member }
  }

  claim @is_filled_before(answers, column + 1)
  claim every value in values { value == unmatched }

  values.grow_to(Int(features.max() else 0) + 1, unmatched)
  count = number_repeated(features, edit values)
  @value_counts[column] = count
  spec before = self
  for at, member in members {
    invariant @is_laid_out(answers) and @value_counts == before.value_counts
    invariant every other: Size { other == column or @column(other) == before.column(other) }
    invariant every i in 0..at { @column(column)[members[i]] == numbered(values[features[i]]) }
    invariant every other in 0..answers.size {
      @column(column)[other] == unmatched or any i in 0..at { members[i] == other }
    }

    @put(answers, member, column, numbered(values[features[at]]))
  }

  prove is_numbered(@column(column), count, answers, column)
  for at, feature in features {
    invariant every other, value in values {
      value == unmatched or any i in at..features.size { features[i] == other }
    }

    values[feature] = unmatched
  }
}

pub const seen_once = Value.max_value()

inline fn numbered(value: Value) -> Value {
  if value == seen_once { unmatched } else { value }
}

// Gives each feature that's repeated its own number. Returns how many values there are then, with
// `unmatched`.
inline fn number_repeated(features: [Feature], edit values: [Value]) -> Size {
  proved require every value in values { value == unmatched }
  claim 1 <= result <= seen_once and has_numbers(features, features.size, values, result)

  var count: Size = 1
  for feature in features {
    if values[feature] == unmatched {
      values[feature] = seen_once
    } else if values[feature] == seen_once {
      if count == seen_once {
        panic("each value is shared, so there are at most half as many as answers")
      }

      values[feature] = Value(count)
      count += 1
    }
  }

  count
}

inline fn Draft.put(
  edit self,
  answers: ProofOnly<List<Answer>>,
  member: Member,
  column: Size,
  value: Value,
) {
  proved require @is_laid_out(answers) and feature_at(answers, member, column) is not none
  claim @is_laid_out(answers) and @value_counts == old @value_counts
  claim @column(column) == (old self).column(column).with_item_at(member, value)
  claim every other: Size {
    other == column or @column(other) == (old self).column(other)
  }

  (index, offset) = (column / block_size, column % block_size)
  if index == 0 {
    @heads[member][offset] = value
  } else {
    @tails[@tail_starts[member] + index - 1][offset] = value
  }
}

pub spec fn Lexicon.value_at(self, member: Int, column: Int) -> Value {
  opaque

  value_in(@heads, @tails, @tail_starts, member, column)
}

// Whether the secret gives the guess this column's mark.
pub spec fn Lexicon.has_mark(self, guess: Int, secret: Int, column: Int) -> Bool {
  column != own_column
    and @value_at(guess, column) != unmatched
    and @value_at(guess, column) == @value_at(secret, column)
}

pub spec fn Lexicon.same_marks(self, guess: Int, a: Int, b: Int) -> Bool {
  every column: Size { @has_mark(guess, a, column) == @has_mark(guess, b, column) }
}

pub spec fn Lexicon.is_block(self, block: Block, member: Int, index: Int) -> Bool {
  every offset in 0..block_size {
    block[offset] == @value_at(member, index * block_size + offset)
  }
}

pub spec fn Lexicon.varies(self, members: [Member], column: Int) -> Bool {
  any member in members { @value_at(member, column) != @value_at(members[0], column) }
}

// Comparing the values gives the game's own replies.
pub proof fn Lexicon.marks_are_replies(self, guess: Int, a: Int, b: Int) {
  require 0 <= guess < @size(), 0 <= a < @size(), 0 <= b < @size()
  claim confuses(@answers, guess, a, b)
    == ((a == guess) == (b == guess) and @same_marks(guess, a, b))

  if a != guess and b != guess {
    prove every column: Size {
      @has_mark(guess, a, column) == matches(@answers, guess, a, column)
        and @has_mark(guess, b, column) == matches(@answers, guess, b, column)
    }

    matches_are_replies(@answers, guess, a, b)
  }
}

pub inline fn Lexicon.size(self) -> Size { @heads.size }

pub fn Lexicon.everything(self) -> List<Member> {
  claim result.size == @size() and is_set(result, @size())
  claim every at in 0..@size() { result[at] == at }

  List.filled_by(@size(), at => Member(at))
}

pub inline fn Lexicon.tail(self, member: Member) -> [Block] {
  @tails[@tail_starts[member]..@tail_starts[Int(member) + 1]]
}

pub inline fn Lexicon.block(self, member: Member, index: Size) -> Block {
  claim @is_block(result, member, index)

  if index == 0 {
    @heads[member]
  } else {
    @tail(member).get(index - 1) else [unmatched; block_size]
  }
}

pub inline fn Lexicon.value(self, member: Member, column: Size) -> Value {
  claim result == @value_at(member, column)

  if column < block_size { return @heads[member][column] }
  block = @tail(member).get(column / block_size - 1) else return unmatched
  block[column % block_size]
}

pub inline fn Lexicon.longest(self, members: [Member]) -> Size {
  claim every member in members { member < @size() and @lengths[member] <= result }
  claim result == 0 or any member in members { @lengths[member] == result }

  var longest: Size = 0
  for member in members { longest = max(longest, @lengths[member]) }
  longest
}

// Returns a bit for each column of this block in which the members aren't all alike.
pub inline fn Lexicon.varying_columns(self, members: [Member], index: Size) -> u16 {
  claim members.size > 0 and every offset in 0..block_size {
    has_bit(result, offset)
      == (offset != own_column and @varies(members, index * block_size + offset))
  }

  first = @block(members[0], index)
  var alike = u16.max_value()
  for at, member in members[1..] {
    invariant every offset in 0..block_size {
      has_bit(alike, offset) == every i in 0..at + 1 {
        @value_at(members[i], index * block_size + offset) == first[offset]
      }
    }

    alike &= equal_columns(first, @block(member, index))
  }

  ~(alike | (1 << own_column))
}

// Returns a bit for each of the block's columns in which a guess can match, or in which it's right.
pub inline fn live_columns(guess: Block) -> u16 {
  masks.bitmask_x16(k => guess[k] != unmatched) | (1 << own_column)
}

pub inline fn equal_columns(a: Block, b: Block) -> u16 { masks.bitmask_x16(k => a[k] == b[k]) }

// Packs each secret's reply into 16 bits. Two of them are equal just when the game's replies are
// and the guess is wrong for both. If the guess or every secret has at most five sounds, the bits
// are the marks themselves. Otherwise each is the position of the first secret that gives that
// reply, and this returns true.
pub simd fn Lexicon.pack_replies(
  self,
  guess: Member,
  secrets: [Member],
  edit replies: [u16],
) -> ignorable Bool {
  require replies.size == secrets.size
  claim are_replies(replies, @answers, guess, secrets)
  claim if result { is_numbered_by_first(replies) }

  head = @heads[guess]
  live = live_columns(head)
  for at, secret in secrets { replies[at] = equal_columns(head, @heads[secret]) & live }

  proof heads_are_packed(self, guess, secrets, replies)
  if @lengths[guess] <= sounds_per_block
      or secrets.all(secret => @lengths[secret] <= sounds_per_block) {
    proof nothing_is_left(self, guess, secrets, replies, 1)
    return false
  }

  @add_tails(guess, secrets, edit replies)
  true
}

// Two of the numbers are equal just when the guess confuses their secrets.
pub spec fn are_replies(replies: [u16], answers: [Answer], guess: Int, secrets: [Member]) -> Bool {
  replies.size == secrets.size and every i, a in secrets {
    every j, b in secrets { (replies[i] == replies[j]) == confuses(answers, guess, a, b) }
  }
}

// Each number is the position where it first appears.
pub spec fn is_numbered_by_first(numbers: [u16]) -> Bool {
  every at, number in numbers { number <= at and numbers[number] == number }
}

// Adds the marks of two more blocks at a time, and renumbers the replies so that they still fit.
simd fn Lexicon.add_tails(self, guess: Member, secrets: [Member], edit replies: [u16]) {
  require replies.size == secrets.size
  proved require guess < @size() and every secret in secrets { secret < @size() }
  proved require @are_replies_before(replies, guess, secrets, 1)
  claim are_replies(replies, @answers, guess, secrets) and is_numbered_by_first(replies)

  var wide = List.filled(secrets.size, u64(0)), index: Size = 1
  loop {
    (first, second) = (@block(guess, index), @block(guess, index + 1))
    live = u64(live_columns(first)) | (u64(live_columns(second)) << block_size)
    var most_blocks: Int = 0
    for at, secret in secrets {
      invariant wide.size == secrets.size and every i in 0..at {
        wide[i] == joined(
          replies[i],
          packed_marks(first, @block_at(secrets[i], index)),
          packed_marks(second, @block_at(secrets[i], index + 1)),
        ) and block_count(@lengths[secrets[i]]) <= index + most_blocks
      }

      // These don't branch on the secret's length, which would be hard to predict.
      (start, end) = (@tail_starts[secret] + index - 1, @tail_starts[Int(secret) + 1])
      marks = u64(equal_columns(first, @tails[start * Int(start < end)]))
        | (u64(equal_columns(second, @tails[(start + 1) * Int(start + 1 < end)])) << block_size)
      prove @tails[start * Int(start < end)] == @block_at(secret, index)
      prove @tails[(start + 1) * Int(start + 1 < end)] == @block_at(secret, index + 1)
      wide[at] = (u64(replies[at]) << 32) | (marks & live)
      proof masked_together(
        replies[at],
        equal_columns(first, @block_at(secret, index)),
        equal_columns(second, @block_at(secret, index + 1)),
        live_columns(first),
        live_columns(second),
      )
      most_blocks = max(most_blocks, end - start)
    }

    proof tails_are_packed(self, guess, secrets, replies, wide, index, first, second)
    are_all_apart = number_by_first(wide, edit replies) == secrets.size
    index += 2
    if are_all_apart or most_blocks <= 2 or index >= block_count(@lengths[guess]) {
      proof nothing_is_left(self, guess, secrets, replies, index)
      return
    }
  }
}

// Numbers each key by the position where it first appears, and returns how many keys differ.
pub fn number_by_first(keys: [u64], edit numbers: [u16]) -> Size {
  require numbers.size == keys.size, 0 < keys.size <= max_answers
  claim is_numbered_by_first(numbers)
  claim every i, a in keys {
    every j, b in keys { (numbers[i] == numbers[j]) == (a == b) }
  }

  claim if result == keys.size {
    every at, number in numbers { number == at }
  }

  // A slot of this hash table holds a position. The first key's is 0, which also stands for a free
  // slot, so that key is never stored.
  slot_bits = u64(keys.size).bit_width() + 2
  var slots = List.filled(1 << slot_bits, u16(0)), count: Size = 1
  for at, key in keys {
    invariant every i in 0..at { is_first_of(keys, numbers[i], i) }
    invariant count <= max(at, 1)
      and if count == at {
        every i in 0..at { numbers[i] == i }
      }

    home = home_slot(key, slot_bits)
    var slot = home
    while (slots[slot] != 0) & (keys[slots[slot]] != key) {
      proof wraps_round(slot, slot_bits)
      slot = (slot + 1) & (slots.size - 1)
    }

    // Whether a key is new is hard to predict, so this doesn't branch on it.
    is_new = (slots[slot] == 0) & (key != keys[0])
    proof probe_ends(slots, slot_bits, keys, at, slot)
    spec before = slots
    slots[slot] |= u16(at * Int(is_new))
    prove slots == if is_new { before.with_item_at(slot, u16(at)) } else { before }
    numbers[at] = slots[slot]
    count += Int(is_new)
  }

  count
}

inline fn home_slot(key: u64, slot_bits: Int) -> Int {
  require 2 <= slot_bits <= 19
  claim 0 <= result < 1 << slot_bits

  Int((key *% 0x9e37_79b9_7f4a_7c15) >> (64 - slot_bits))
}
