// Why two packed replies are equal just when the game's replies are.
part of lexicon

// An answer has no values past its end, and each is below its column's count.
pub proof fn Lexicon.value_is_in_range(self, member: Int, column: Size) {
  require 0 <= member < @size()
  claim @lengths[member] == @answers[member].sounds.size
  claim if column == own_column {
    @value_at(member, column) == member
  } else {
    @value_at(member, column) < min(@value_counts.get(column) else 1, seen_once)
      and (@value_at(member, column) == unmatched
        or column % block_size != own_column and position_of(column) < @lengths[member])
  }
}

pub proof fn Lexicon.head_is_block(self, member: Int) {
  require 0 <= member < @size()
  claim @is_block(@heads[member], member, 0) and @heads[member][own_column] == member
}

spec fn Lexicon.block_at(self, member: Member, index: Int) -> Block {
  claim if index >= 1 { @is_block(result, member, index) }

  if member >= @size() or index < 1 { return [unmatched; block_size] }
  at = @tail_starts[member] + index - 1
  if at < @tail_starts[member + 1] { @tails[at] } else { @tails[0] }
}

spec fn packed_marks(guess: Block, secret: Block) -> u16 {
  opaque

  claim every offset in 0..block_size {
    has_bit(result, offset)
      == (guess[offset] == secret[offset] and (offset == own_column or guess[offset] != unmatched))
  }

  equal_columns(guess, secret) & live_columns(guess)
}

spec fn Lexicon.confuses_before(self, guess: Int, a: Int, b: Int, blocks: Int) -> Bool {
  (a == guess) == (b == guess) and every column in 0..blocks * block_size {
    @has_mark(guess, a, column) == @has_mark(guess, b, column)
  }
}

spec fn Lexicon.are_replies_before(
  self,
  replies: [u16],
  guess: Int,
  secrets: [Member],
  blocks: Int,
) -> Bool {
  replies.size == secrets.size and every i, a in secrets {
    every j, b in secrets {
      (replies[i] == replies[j]) == @confuses_before(guess, a, b, blocks)
    }
  }
}

proof fn block_is_packed(
  lexicon: Lexicon,
  guess: Member,
  a: Member,
  b: Member,
  index: Size,
  of_guess: Block,
  of_a: Block,
  of_b: Block,
) {
  require guess < lexicon.size(), a < lexicon.size(), b < lexicon.size(), index < 1 << 50
  require lexicon.is_block(of_guess, guess, index),
    lexicon.is_block(of_a, a, index),
    lexicon.is_block(of_b, b, index)
  claim (packed_marks(of_guess, of_a) == packed_marks(of_guess, of_b))
    == ((index > 0 or (a == guess) == (b == guess))
      and every column in index * block_size..(index + 1) * block_size {
        lexicon.has_mark(guess, a, column) == lexicon.has_mark(guess, b, column)
      })

  last = index * block_size + own_column
  lexicon.value_is_in_range(guess, last)
  lexicon.value_is_in_range(a, last)
  lexicon.value_is_in_range(b, last)
}

proof fn heads_are_packed(lexicon: Lexicon, guess: Member, secrets: [Member], replies: [u16]) {
  require guess < lexicon.size(), replies.size == secrets.size
  require every at, secret in secrets {
    secret < lexicon.size()
      and replies[at] == packed_marks(lexicon.heads[guess], lexicon.heads[secret])
  }

  claim lexicon.are_replies_before(replies, guess, secrets, 1)

  prove every i, a in secrets {
    every j, b in secrets {
      (replies[i] == replies[j]) == lexicon.confuses_before(guess, a, b, 1)
    }
  } by {
    block_is_packed(
      lexicon,
      guess,
      a,
      b,
      0,
      lexicon.heads[guess],
      lexicon.heads[a],
      lexicon.heads[b],
    )
  }
}

spec fn joined(earlier: u16, first: u16, second: u16) -> u64 {
  opaque

  (u64(earlier) <<% 32) | u64(first) | (u64(second) <<% block_size)
}

proof fn masked_together(earlier: u16, first: u16, second: u16, first_live: u16, second_live: u16) {
  claim joined(earlier, first & first_live, second & second_live)
    == (u64(earlier) <<% 32)
      | ((u64(first) | (u64(second) <<% block_size))
        & (u64(first_live) | (u64(second_live) <<% block_size)))
}

proof fn joined_apart(a: u16, b: u16, c: u16, x: u16, y: u16, z: u16) {
  claim (joined(a, b, c) == joined(x, y, z)) == (a == x and b == y and c == z)
}

proof fn tails_are_packed(
  lexicon: Lexicon,
  guess: Member,
  secrets: [Member],
  replies: [u16],
  wide: [u64],
  index: Size,
  first: Block,
  second: Block,
) {
  require guess < lexicon.size(), wide.size == secrets.size, 1 <= index < 1 << 49
  require lexicon.is_block(first, guess, index), lexicon.is_block(second, guess, index + 1)
  require lexicon.are_replies_before(replies, guess, secrets, index)
  require every at, secret in secrets {
    secret < lexicon.size()
      and wide[at] == joined(
        replies[at],
        packed_marks(first, lexicon.block_at(secret, index)),
        packed_marks(second, lexicon.block_at(secret, index + 1)),
      )
  }

  claim every i, a in secrets {
    every j, b in secrets {
      (wide[i] == wide[j]) == lexicon.confuses_before(guess, a, b, index + 2)
    }
  } by {
    (a1, a2) = (lexicon.block_at(a, index), lexicon.block_at(a, index + 1))
    (b1, b2) = (lexicon.block_at(b, index), lexicon.block_at(b, index + 1))
    joined_apart(
      replies[i],
      packed_marks(first, a1),
      packed_marks(second, a2),
      replies[j],
      packed_marks(first, b1),
      packed_marks(second, b2),
    )
    block_is_packed(lexicon, guess, a, b, index, first, a1, b1)
    block_is_packed(lexicon, guess, a, b, index + 1, second, a2, b2)
  }
}

// Later blocks add nothing once the guess has ended, or all of the secrets have, or no two of them
// are confused.
proof fn nothing_is_left(
  lexicon: Lexicon,
  guess: Member,
  secrets: [Member],
  replies: [u16],
  blocks: Size,
) {
  require guess < lexicon.size(),
    blocks < 1 << 50,
    every secret in secrets { secret < lexicon.size() }
  require lexicon.are_replies_before(replies, guess, secrets, blocks)
  require lexicon.lengths[guess] <= blocks * sounds_per_block
    or (every secret in secrets { lexicon.lengths[secret] <= blocks * sounds_per_block })
    or every at, reply in replies { reply == at }
  claim are_replies(replies, lexicon.answers, guess, secrets)

  prove every i, a in secrets {
    every j, b in secrets {
      (replies[i] == replies[j]) == confuses(lexicon.answers, guess, a, b)
    }
  } by {
    lexicon.marks_are_replies(guess, a, b)
  }
}

spec fn is_first_of(keys: [u64], first: Int, at: Int) -> Bool {
  0 <= first <= at < keys.size
    and keys[first] == keys[at]
    and every i in 0..first { keys[i] != keys[at] }
}

// How many slots a search passes on its way from one to another.
spec fn probes(start: Int, end: Int, slot_count: Int) -> Int {
  if end >= start { end - start } else { end + slot_count - start }
}

// Each slot that's taken has a key's first position, with no free slot on the way to it, and each
// of the first `done` keys has a slot.
spec fn holds_firsts(slots: [u16], slot_bits: Int, keys: [u64], done: Int) -> Bool {
  opaque

  2 <= slot_bits <= 19
    and 0 <= done <= keys.size
    and (every slot, held in slots {
      held == 0
        or held < done and is_first_of(keys, held, held) and every passed, other in slots {
          home = home_slot(keys[held], slot_bits)
          other != 0 or probes(home, passed, slots.size) > probes(home, slot, slots.size)
        }
    })
    and every i in 0..done {
      keys[i] == keys[0] or any held in slots { held != 0 and keys[held] == keys[i] }
    }
}

proof fn wraps_round(slot: Int, slot_bits: Int) {
  require 2 <= slot_bits <= 19, 0 <= slot < 1 << slot_bits
  claim (slot + 1) & ((1 << slot_bits) - 1) == if slot + 1 == 1 << slot_bits { 0 } else { slot + 1 }
}

proof fn probe_ends(slots: [u16], slot_bits: Int, keys: [u64], at: Int, slot: Int) {
  require 2 <= slot_bits <= 19,
    slots.size == 1 << slot_bits,
    0 <= slot < slots.size,
    0 <= at < keys.size <= max_answers
  require holds_firsts(slots, slot_bits, keys, at)
  require slots[slot] == 0 or keys[slots[slot]] == keys[at]
  require every passed, held in slots {
    home = home_slot(keys[at], slot_bits)
    if probes(home, passed, slots.size) < probes(home, slot, slots.size) {
      held != 0 and keys[held] != keys[at]
    }
  }

  claim if slots[slot] == 0 and keys[at] != keys[0] {
    is_first_of(keys, at, at)
      and holds_firsts(slots.with_item_at(slot, u16(at)), slot_bits, keys, at + 1)
  } else {
    is_first_of(keys, slots[slot], at) and holds_firsts(slots, slot_bits, keys, at + 1)
  }
}
