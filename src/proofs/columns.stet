// Why the lexicon's values match just where the answers' features do.
part of lexicon

pub spec fn position_of(column: Int) -> Int {
  column / block_size * sounds_per_block + column % block_size / bits_per_sound
}

// The feature that a column stands for, if the answer is that long.
pub spec fn feature_at(answers: [Answer], member: Int, column: Int) -> Feature? {
  if column < 0 or column % block_size == own_column { return none }
  sound = try sounds_of(answers, member).get(position_of(column))
  match column % block_size % bits_per_sound {
    0 => sound.manner
    1 => sound.place
    else => sound.voicing
  }
}

spec fn matches(answers: [Answer], guess: Int, secret: Int, column: Int) -> Bool {
  feature_at(answers, guess, column) is not none
    and feature_at(answers, guess, column) == feature_at(answers, secret, column)
}

spec fn value_in(
  heads: [Block],
  tails: [Block],
  starts: [Size],
  member: Int,
  column: Int,
) -> Value {
  if not (0 <= member < heads.size and member + 1 < starts.size and column >= 0) {
    return unmatched
  }

  if column < block_size { return heads[member][column] }
  at = starts[member] + column / block_size - 1
  if at < min(starts[member + 1], tails.size) { tails[at][column % block_size] } else { unmatched }
}

// Every answer's value in this column.
spec fn column_in(heads: [Block], tails: [Block], starts: [Size], column: Int) -> [Value] {
  opaque

  claim result.size == heads.size
  claim every member in 0..heads.size {
    result[member] == value_in(heads, tails, starts, member, column)
  }

  range_list(0, heads.size).map(member => value_in(heads, tails, starts, member, column))
}

spec fn is_laid_out(
  answers: [Answer],
  lengths: [Size],
  heads: [Block],
  tails: [Block],
  starts: [Size],
) -> Bool {
  opaque

  lengths.size == answers.size
    and heads.size == answers.size
    and starts.size == answers.size + 1
    and starts[0] == 1
    and starts[answers.size] == tails.size
    and (every j in 0..starts.size {
      every i in 0..j { starts[i] <= starts[j] }
    })
    and tails.size > 0
    and (every offset in 0..block_size { tails[0][offset] == unmatched })
    and every at in 0..answers.size {
      lengths[at] == answers[at].sounds.size
        and heads[at][own_column] == at
        and starts[at + 1] == starts[at] + block_count(lengths[at]) - 1
    }
}

// Two answers have the same value, other than `unmatched`, just when they have the same feature.
spec fn is_numbered(values: [Value], count: Int, answers: [Answer], column: Int) -> Bool {
  opaque

  every a, value in values {
    value < min(count, seen_once)
      and (value == unmatched or feature_at(answers, a, column) is not none)
      and every b, other in values {
        a == b or (value != unmatched and value == other) == matches(answers, a, b, column)
      }
  }
}

spec fn has_true_values(
  answers: [Answer],
  counts: [Size],
  heads: [Block],
  tails: [Block],
  starts: [Size],
) -> Bool {
  opaque

  (every count in counts { count >= 1 }) and every column: Size {
    column == own_column
      or is_numbered(
        column_in(heads, tails, starts, column),
        counts.get(column) else 1,
        answers,
        column,
      )
  }
}

// The first `done` features have been seen, and those seen twice have different numbers.
spec fn has_numbers(features: [Feature], done: Int, values: [Value], count: Int) -> Bool {
  0 <= done <= features.size
    and (every j in 0..done {
      features[j] < values.size and values[features[j]] != unmatched and every i in 0..j {
        features[i] != features[j] or values[features[j]] != seen_once
      }
    })
    and every a, value in values {
      (value == unmatched or any i in 0..done { features[i] == a })
        and (numbered(value) == unmatched
          or value < count and every b in 0..a { values[b] != value })
    }
}

spec fn Draft.column(self, column: Int) -> [Value] {
  column_in(@heads, @tails, @tail_starts, column)
}

spec fn Draft.is_laid_out(self, answers: [Answer]) -> Bool {
  @heads.size == answers.size
    and @lengths.size == answers.size
    and is_laid_out(answers, @lengths, @heads, @tails, @tail_starts)
}

spec fn Draft.is_filled_before(self, answers: [Answer], end: Int) -> Bool {
  @is_laid_out(answers) and (every count in @value_counts { count >= 1 }) and every column: Size {
    column == own_column
      or if column < end {
        is_numbered(@column(column), @value_counts.get(column) else 1, answers, column)
      } else {
        every value in @column(column) { value == unmatched }
      }
  }
}

proof fn columns_of_sound(answers: [Answer], position: Size) {
  require position <= 1 << 48
  claim first_column(position) % block_size <= own_column - bits_per_sound
  claim every bit in 0..bits_per_sound {
    position_of(first_column(position) + bit) == position
      and (first_column(position) + bit) % block_size % bits_per_sound == bit
  }

  claim every member in 0..answers.size {
    sound = answers[member].sounds.get(position)
    feature_at(answers, member, first_column(position)) == sound?.manner
      and feature_at(answers, member, first_column(position) + 1) == sound?.place
      and feature_at(answers, member, first_column(position) + 2) == sound?.voicing
  }
}

proof fn skips_to_next_sound(draft: Draft, answers: [Answer], position: Size) {
  require 1 <= position <= 1 << 48,
    draft.is_filled_before(answers, first_column(position - 1) + bits_per_sound)
  claim draft.is_filled_before(answers, first_column(position))
}

proof fn ends_filled(draft: Draft, answers: [Answer], position: Size) {
  require position <= 1 << 48, draft.is_filled_before(answers, first_column(position))
  require every member in 0..answers.size { answers[member].sounds.size <= position }
  claim has_true_values(answers, draft.value_counts, draft.heads, draft.tails, draft.tail_starts)
}

proof fn matches_are_replies(answers: [Answer], guess: Int, a: Int, b: Int) {
  claim (heard(answers, guess, a) == heard(answers, guess, b)) == every column: Size {
    matches(answers, guess, a, column) == matches(answers, guess, b, column)
  }

  sounds = sounds_of(answers, guess)
  if every column: Size {
    matches(answers, guess, a, column) == matches(answers, guess, b, column)
  } {
    prove every at in 0..sounds.size {
      marks_at(sounds, sounds_of(answers, a), at) == marks_at(sounds, sounds_of(answers, b), at)
    } by {
      columns_of_sound(answers, at)
    }
  }
}

// Answers that have the same feature have the same value.
pub proof fn Lexicon.same_feature(self, a: Int, b: Int, column: Size) {
  require 0 <= a < @size(), 0 <= b < @size(), column != own_column
  require feature_at(@answers, a, column) == feature_at(@answers, b, column)
  claim @value_at(a, column) == @value_at(b, column)
}
