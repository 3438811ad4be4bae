// Why a shared row and a shared lane have each guess's true reply to each secret.
part of replies

spec fn columns_before(position: Int) -> Int {
  position / sounds_per_block * block_size + position % sounds_per_block * bits_per_sound
}

// No two values share a row.
spec fn are_first_rows(lexicon: Lexicon, reach: Size, first_rows: [Size], row_count: Int) -> Bool {
  first_rows.size == min(lexicon.value_counts.size, columns_before(reach))
    and every j in 0..first_rows.size {
      first_rows[j] + lexicon.value_counts[j] <= row_count
        and every i in 0..j { first_rows[i] + lexicon.value_counts[i] <= first_rows[j] }
    }
}

// The row is for the guess's value in one of the columns before `end`.
spec fn sets_row(lexicon: Lexicon, first_rows: [Size], guess: Int, row: Int, end: Int) -> Bool {
  any column in 0..min(end, first_rows.size) {
    column % block_size != own_column
      and lexicon.value_at(guess, column) != unmatched
      and row == first_rows[column] + lexicon.value_at(guess, column)
  }
}

spec fn row_at(bits: [Bits], row_count: Int, tile: Int, row: Int) -> Bits {
  opaque

  bits.get(tile * row_count + row) else no_bits
}

// The first `done` lanes are filled in, and the rest are empty.
spec fn has_rows(
  lexicon: Lexicon,
  guesses: [Member],
  first_rows: [Size],
  row_count: Int,
  bits: [Bits],
  done: Int,
) -> Bool {
  opaque

  every tile in 0..guesses.size.ceil_div(tile_lanes) {
    every row in 0..row_count {
      every k in 0..tile_lanes {
        lane = tile * tile_lanes + k
        is_on(row_at(bits, row_count, tile, row), k)
          == (lane < min(done, guesses.size)
            and sets_row(lexicon, first_rows, guesses[lane], row, first_rows.size))
      }
    }
  }
}

proof fn starts_empty(
  lexicon: Lexicon,
  guesses: [Member],
  first_rows: [Size],
  row_count: Int,
  bits: [Bits],
) {
  require every row in bits { row == no_bits }
  claim has_rows(lexicon, guesses, first_rows, row_count, bits, 0)
}

proof fn adds_a_lane(
  lexicon: Lexicon,
  guesses: [Member],
  first_rows: [Size],
  row_count: Size,
  before: [Bits],
  bits: [Bits],
  lane: Int,
) {
  require 0 <= lane < guesses.size,
    bits.size == before.size,
    lane / tile_lanes * row_count + row_count <= bits.size
  require has_rows(lexicon, guesses, first_rows, row_count, before, lane)
  require every at in 0..bits.size {
    start = lane / tile_lanes * row_count
    if start <= at < start + row_count {
      every k in 0..tile_lanes {
        is_on(bits[at], k)
          == (is_on(before[at], k)
            or k == lane % tile_lanes
              and sets_row(lexicon, first_rows, guesses[lane], at - start, first_rows.size))
      }
    } else {
      bits[at] == before[at]
    }
  }

  claim has_rows(lexicon, guesses, first_rows, row_count, bits, lane + 1)

  prove every tile in 0..guesses.size.ceil_div(tile_lanes) {
    every row in 0..row_count {
      every k in 0..tile_lanes {
        is_on(row_at(bits, row_count, tile, row), k)
          == (is_on(row_at(before, row_count, tile, row), k)
            or tile * tile_lanes + k == lane
              and sets_row(lexicon, first_rows, guesses[lane], row, first_rows.size))
      }
    }
  }
}

spec fn Sheet.has_mark(self, lexicon: Lexicon, lane: Int, secret: Int, column: Int) -> Bool {
  0 <= lane < @guesses.size and lexicon.has_mark(@guesses[lane], secret, column)
}

// The row for a secret's value has the lanes of the guesses that get its mark.
proof fn row_is_true(sheet: Sheet, lexicon: Lexicon, index: Int, secret: Member, column: Size) {
  require sheet.is_of(lexicon), 0 <= index < sheet.tile_count(), secret < lexicon.size()
  require column < sheet.first_rows.size, column != own_column
  claim sheet.first_rows[column] + lexicon.value_at(secret, column) < sheet.tile_at(index).size
  claim every k in 0..tile_lanes {
    is_on(sheet.tile_at(index)[sheet.first_rows[column] + lexicon.value_at(secret, column)], k)
      == sheet.has_mark(lexicon, index * tile_lanes + k, secret, column)
  }

  lexicon.value_is_in_range(secret, column)
  row = sheet.first_rows[column] + lexicon.value_at(secret, column)
  prove sheet.tile_at(index)[row] == row_at(sheet.bits, sheet.row_count, index, row)
  prove every guess in sheet.guesses {
    sets_row(lexicon, sheet.first_rows, guess, row, sheet.first_rows.size)
      == lexicon.has_mark(guess, secret, column)
  } by {
    prove every other in 0..sheet.first_rows.size {
      other == own_column or lexicon.value_at(guess, other) < lexicon.value_counts[other]
    } by {
      lexicon.value_is_in_range(guess, other)
    }
  }
}

// Past the rows or the secret's end, there are no marks.
proof fn ends_in_time(sheet: Sheet, lexicon: Lexicon, secret: Member, column: Size) {
  require sheet.is_for(lexicon, [secret]), column != own_column
  claim lexicon.value_at(secret, column) == unmatched
    or column < sheet.first_rows.size
      and column % block_size != own_column
      and position_of(column) < lexicon.lengths[secret]

  lexicon.value_is_in_range(secret, column)
}

proof fn lane_has_same_marks(
  sheet: Sheet,
  lexicon: Lexicon,
  guess: Member,
  secret: Member,
  column: Size,
) {
  require sheet.is_for(lexicon, [secret]), guess < lexicon.size()
  claim lexicon.has_mark(guess, secret, column)
    == lexicon.has_mark(sheet.guesses[sheet.lanes[guess]], secret, column)

  first = sheet.guesses[sheet.lanes[guess]]
  lexicon.value_is_in_range(secret, column)
  if column != own_column and position_of(column) < sheet.reach {
    lexicon.same_feature(guess, first, column)
  }
}

// A guess that starts with the whole of a secret gets full marks from that one alone.
proof fn start_is_told_apart(answers: [Answer], reach: Size, guess: Int, a: Int, b: Int) {
  require all_sound_different(answers),
    0 <= guess < answers.size,
    0 <= a < answers.size,
    0 <= b < answers.size
  require answers[a].sounds.size <= reach,
    answers[b].sounds.size <= reach,
    start_alike(answers, reach, guess, a)
  claim confuses(answers, guess, a, b) == (a == b) and confuses(answers, guess, b, a) == (a == b)

  (guessed, first, second) = (answers[guess].sounds, answers[a].sounds, answers[b].sounds)
  if guess != a and heard(answers, guess, a) == heard(answers, guess, b) {
    prove every at in 0..reach { at < second.size and second[at] == first[at] }
  }
}

// A guess confuses two secrets just when its lane is right for neither, and has the same marks for
// both. So all of a lane's guesses confuse the same pairs.
pub proof fn Sheet.lane_is_true(self, lexicon: Lexicon, guess: Member, a: Member, b: Member) {
  require @is_for(lexicon, [a, b]), guess < lexicon.size()
  claim confuses(lexicon.answers, guess, a, b)
    == (a == b
      or @lanes[a] != @lanes[guess]
        and @lanes[b] != @lanes[guess]
        and lexicon.same_marks(@guesses[@lanes[guess]], a, b))

  lexicon.marks_are_replies(guess, a, b)
  first = @guesses[@lanes[guess]]
  if @lanes[a] == @lanes[guess] {
    prove start_alike(lexicon.answers, @reach, a, first)
    start_is_told_apart(lexicon.answers, @reach, guess, a, b)
  } else if @lanes[b] == @lanes[guess] {
    start_is_told_apart(lexicon.answers, @reach, guess, b, a)
  } else {
    prove every column: Size {
      lexicon.has_mark(guess, a, column) == lexicon.has_mark(first, a, column)
        and lexicon.has_mark(guess, b, column) == lexicon.has_mark(first, b, column)
    } by {
      lane_has_same_marks(self, lexicon, guess, a, column)
    }
  }
}

pub proof fn Sheet.lane_stands_for(self, lexicon: Lexicon, guess: Member, a: Member, b: Member) {
  require @is_for(lexicon, [a, b]), guess < lexicon.size()
  claim @tells_apart(lexicon, @lanes[guess], a, b) == not confuses(lexicon.answers, guess, a, b)

  @lane_is_true(lexicon, guess, a, b)
}

pub proof fn Sheet.lanes_differ(self, lexicon: Lexicon, a: Member, b: Member) {
  require @is_for(lexicon, [a, b])
  claim (@lanes[a] == @lanes[b]) == (a == b)

  prove if @lanes[a] == @lanes[b] { lexicon.answers[a].sounds == lexicon.answers[b].sounds }
}

proof fn apart_by_marks(sheet: Sheet, lexicon: Lexicon, lane: Int, a: Member, b: Member) {
  require sheet.is_for(lexicon, [a, b])
  claim sheet.tells_apart(lexicon, lane, a, b)
    == (a != b
      and (sheet.is_right(lane, a) or sheet.is_right(lane, b) or any column: Size {
        sheet.has_mark(lexicon, lane, a, column) != sheet.has_mark(lexicon, lane, b, column)
      }))

  if 0 <= lane < sheet.guesses.size { sheet.lane_is_true(lexicon, sheet.guesses[lane], a, b) }
}

spec fn gets_mark(tile: [Bits], first_rows: [Size], secret: Block, column: Int, lane: Int) -> Bool {
  0 <= column < min(first_rows.size, block_size)
    and first_rows[column] + secret[column] < tile.size
    and is_on(tile[first_rows[column] + secret[column]], lane)
}

spec fn gets_any_mark(
  tile: [Bits],
  first_rows: [Size],
  secret: Block,
  columns: u16,
  lane: Int,
) -> Bool {
  any column in 0..block_size {
    has_bit(columns, column) and gets_mark(tile, first_rows, secret, column, lane)
  }
}

// The secret gives a mark in one of this block's columns, where the secrets aren't all alike.
spec fn Sheet.has_telling_mark(
  self,
  lexicon: Lexicon,
  secrets: [Member],
  lane: Int,
  secret: Int,
  block: Int,
) -> Bool {
  opaque

  any column in 0..own_column {
    lexicon.varies(secrets, block * block_size + column)
      and @has_mark(lexicon, lane, secret, block * block_size + column)
  }
}

spec fn Sheet.is_telling_before(
  self,
  lexicon: Lexicon,
  secrets: [Member],
  lane: Int,
  blocks: Int,
) -> Bool {
  any secret in secrets {
    @is_right(lane, secret)
      or any block in 0..blocks { @has_telling_mark(lexicon, secrets, lane, secret, block) }
  }
}

proof fn marks_are_telling(
  sheet: Sheet,
  lexicon: Lexicon,
  secrets: [Member],
  index: Int,
  secret: Member,
  block: Size,
  values: Block,
  columns: u16,
) {
  require sheet.is_for(lexicon, [secret]),
    0 <= index < sheet.tile_count(),
    block * block_size <= sheet.first_rows.size
  require lexicon.is_block(values, secret, block)
  require every offset in 0..block_size {
    has_bit(columns, offset)
      == (offset != own_column and lexicon.varies(secrets, block * block_size + offset))
  }

  claim every k in 0..tile_lanes {
    gets_any_mark(sheet.tile_at(index), sheet.first_rows[block * block_size..], values, columns, k)
      == sheet.has_telling_mark(lexicon, secrets, index * tile_lanes + k, secret, block)
  } by {
    prove every column in 0..own_column {
      gets_mark(sheet.tile_at(index), sheet.first_rows[block * block_size..], values, column, k)
        == sheet.has_mark(lexicon, index * tile_lanes + k, secret, block * block_size + column)
    } by {
      ends_in_time(sheet, lexicon, secret, block * block_size + column)
      if block * block_size + column < sheet.first_rows.size {
        row_is_true(sheet, lexicon, index, secret, block * block_size + column)
      }
    }
  }
}

proof fn telling_is_dividing(
  sheet: Sheet,
  lexicon: Lexicon,
  secrets: [Member],
  lane: Int,
  blocks: Size,
) {
  require sheet.is_for(lexicon, secrets), secrets.size >= 2, secrets[0] != secrets[1]
  require every secret in secrets { lexicon.lengths[secret] <= blocks * sounds_per_block }
  claim sheet.is_telling_before(lexicon, secrets, lane, blocks)
    == sheet.divides(lexicon, lane, secrets)

  first = secrets[0]
  if sheet.divides(lexicon, lane, secrets) {
    prove every secret in secrets {
      if sheet.tells_apart(lexicon, lane, first, secret) {
        sheet.is_telling_before(lexicon, secrets, lane, blocks)
      }
    } by {
      apart_by_marks(sheet, lexicon, lane, first, secret)
      prove every column: Size {
        if sheet.has_mark(lexicon, lane, first, column)
            != sheet.has_mark(lexicon, lane, secret, column) {
          sheet.is_telling_before(lexicon, secrets, lane, blocks)
        }
      } by {
        ends_in_time(sheet, lexicon, first, column)
        ends_in_time(sheet, lexicon, secret, column)
        block = column / block_size
        prove sheet.has_telling_mark(lexicon, secrets, lane, first, block)
          or sheet.has_telling_mark(lexicon, secrets, lane, secret, block)
      }
    }
  } else {
    apart_by_marks(sheet, lexicon, lane, first, secrets[1])
    prove every secret in secrets {
      not sheet.is_right(lane, secret) and every column: Size {
        sheet.has_mark(lexicon, lane, first, column)
          == sheet.has_mark(lexicon, lane, secret, column)
      }
    } by {
      apart_by_marks(sheet, lexicon, lane, first, secret)
    }
  }
}

// Each run of the rows has the secrets' rows for one of these columns.
spec fn Sheet.has_runs(
  self,
  lexicon: Lexicon,
  secrets: [Member],
  rows: [Size],
  stride: Int,
  columns: [Int],
) -> Bool {
  every run, column in columns {
    0 <= column < @first_rows.size and column != own_column and every at, secret in secrets {
      row_in(rows, stride, run, at) == @first_rows[column] + lexicon.value_at(secret, column)
    }
  }
}

proof fn keeps_runs(
  sheet: Sheet,
  lexicon: Lexicon,
  secrets: [Member],
  before: [Size],
  rows: [Size],
  stride: Int,
  columns: [Int],
) {
  require secrets.size <= stride, columns.size * stride <= min(before.size, rows.size)
  require sheet.has_runs(lexicon, secrets, before, stride, columns),
    every at in 0..columns.size * stride { rows[at] == before[at] }
  claim sheet.has_runs(lexicon, secrets, rows, stride, columns)
}

proof fn runs_are_rows(
  sheet: Sheet,
  lexicon: Lexicon,
  secrets: [Member],
  rows: [Size],
  columns: [Int],
  blocks: Size,
) {
  require sheet.is_for(lexicon, secrets), rows.size == columns.size * stride_of(secrets)
  require sheet.has_runs(lexicon, secrets, rows, stride_of(secrets), columns)
  require every secret in secrets { lexicon.lengths[secret] <= blocks * sounds_per_block }
  require every column in 0..blocks * block_size {
    column % block_size == own_column or not lexicon.varies(secrets, column) or columns.has(column)
  }

  claim sheet.are_rows(lexicon, secrets, rows)

  stride = stride_of(secrets)
  prove every index in 0..sheet.tile_count() {
    every i, a in secrets {
      every j, b in secrets {
        every k in 0..tile_lanes {
          sheet.tells_apart(lexicon, index * tile_lanes + k, a, b)
            == (a != b
              and (sheet.is_right(index * tile_lanes + k, a)
                or sheet.is_right(index * tile_lanes + k, b)
                or rows_differ(sheet.tile_at(index), rows, stride, columns.size, i, j, k)))
        }
      }
    }
  } by {
    lane = index * tile_lanes + k
    apart_by_marks(sheet, lexicon, lane, a, b)
    prove every run, column in columns {
      is_on(bits_in(sheet.tile_at(index), rows, stride, run, i), k)
          == sheet.has_mark(lexicon, lane, a, column)
        and is_on(bits_in(sheet.tile_at(index), rows, stride, run, j), k)
          == sheet.has_mark(lexicon, lane, b, column)
    } by {
      row_is_true(sheet, lexicon, index, a, column)
      row_is_true(sheet, lexicon, index, b, column)
    }

    prove every column: Size {
      if sheet.has_mark(lexicon, lane, a, column) != sheet.has_mark(lexicon, lane, b, column) {
        columns.has(column)
      }
    } by {
      ends_in_time(sheet, lexicon, a, column)
      ends_in_time(sheet, lexicon, b, column)
    }
  }
}
