// The table of every guess's reply to every secret, with one bit for each mark.
//
// A *row* has one of a secret's marks for all of the guesses, a bit in each guess's *lane*. So a
// secret's rows spell its packed replies side by side, and a vector handles 512 guesses at once.
// Secrets that have the same value in a column share that row, which keeps the table small.
import parallel
import ./answers {
  Answer, Member, all_sound_different, confuses, heard, leaves_whole, separates, sounds_of,
}
import ./game { Sound, bits_per_sound, marks_at }
import ./lexicon {
  Block, Lexicon, block_count, block_size, feature_at, first_column, is_set, own_column,
  position_of, sounds_per_block, unmatched,
}

part proofs/lanes

// The bits of 512 lanes. A *tile* is one such run of lanes.
pub const tile_lanes = 512
pub type Bits = [u64; 8]

pub const no_bits: Bits = [u64(0); 8]

pub spec fn is_on(bits: Bits, lane: Int) -> Bool {
  0 <= lane < tile_lanes and has_bit(bits[lane / 64], lane % 64)
}

pub spec fn is_on_in(tiles: [Bits], lane: Int) -> Bool {
  0 <= lane < tiles.size * tile_lanes and is_on(tiles[lane / tile_lanes], lane % tile_lanes)
}

// Loops take the rows of this many secrets at a time, which is as many as stay in registers.
pub const group_size = 8

// A short secret's replies only depend on how each guess starts. So there are narrower sheets for
// secrets of up to this many sounds, in which guesses that start alike share a lane.
const short_reaches: [Size] = [2, 3]

// The last sheet reaches the end of every word.
pub type Table { pub readonly lexicon: Lexicon, sheets: List<Sheet> }
  claim every sheet in @sheets { sheet.is_of(@lexicon) }

pub type Sheet {
  pub readonly reach: Size,            // The longest secret that it's for.
  pub readonly guesses: List<Member>,  // The first guess in each lane, in ascending order.
  pub readonly lanes: List<u16>,       // Each guess's lane.
  first_rows: List<Size>,              // A column's rows start here, with one for each value.
  row_count: Size,
  bits: List<Bits>,  // Every row's first tile, and then every row's second, and so on.
}

// Every lane has guesses that start alike, and every row has just their true marks.
pub spec fn Sheet.is_of(self, lexicon: Lexicon) -> Bool {
  opaque

  claim if result { are_lanes(lexicon.answers, @reach, @guesses, @lanes) }

  all_sound_different(lexicon.answers)
    and are_lanes(lexicon.answers, @reach, @guesses, @lanes)
    and are_first_rows(lexicon, @reach, @first_rows, @row_count)
    and @bits.size == @guesses.size.ceil_div(tile_lanes) * @row_count
    and has_rows(lexicon, @guesses, @first_rows, @row_count, @bits, @guesses.size)
}

pub spec fn are_lanes(answers: [Answer], reach: Size, guesses: [Member], lanes: [u16]) -> Bool {
  lanes.size == answers.size
    and (every lane, guess in guesses { guess < answers.size and lanes[guess] == lane })
    and every guess, lane in lanes {
      lane < guesses.size and start_alike(answers, reach, guess, guesses[lane])
    }
}

pub spec fn start_alike(answers: [Answer], reach: Size, a: Int, b: Int) -> Bool {
  opaque

  sounds_of(answers, a).first_items(reach) == sounds_of(answers, b).first_items(reach)
}

// The sheet is true, and reaches the end of each of the secrets.
pub spec fn Sheet.is_for(self, lexicon: Lexicon, secrets: [Member]) -> Bool {
  @is_of(lexicon) and every secret in secrets {
    secret < lexicon.size() and lexicon.lengths[secret] <= @reach
  }
}

pub spec fn Sheet.tells_apart(self, lexicon: Lexicon, lane: Int, a: Int, b: Int) -> Bool {
  0 <= lane < @guesses.size and not confuses(lexicon.answers, @guesses[lane], a, b)
}

pub spec fn Sheet.is_right(self, lane: Int, secret: Int) -> Bool {
  0 <= secret < @lanes.size and @lanes[secret] == lane
}

// What a lower bound needs of the best guess in these lanes. If it confuses any candidates, so does
// every guess there, and if there's none, every guess there gets one reply from them all.
pub spec fn is_sound_pick(
  pick: (Member, Int)?,
  lexicon: Lexicon,
  sheet: Sheet,
  candidates: [Member],
  lanes: [Bits],
) -> Bool {
  every guess, lane in sheet.lanes {
    if is_on_in(lanes, lane) {
      match pick {
        some((_, confused_pairs)) =>
          confused_pairs == 0 or not separates(lexicon.answers, guess, candidates)
        none => leaves_whole(lexicon.answers, guess, candidates)
      }
    }
  }
}

pub fn Table.new(answers: [Answer]) -> Table {
  proved require all_sound_different(answers)
  claim result.lexicon.answers == answers

  lexicon = Lexicon.new(answers)
  longest = lexicon.lengths.max() else 0
  reaches = short_reaches.filter(reach => reach < longest) + [longest]
  sheets = parallel.map(reaches, reach => Sheet.new(answers, lexicon, reach, reach == longest))
  Table { lexicon, sheets }
}

pub inline fn Table.size(self) -> Size { @lexicon.size() }

// Returns the narrowest sheet for secrets of this length.
pub inline fn Table.sheet(self, length: Size) -> read Sheet {
  claim result.is_of(@lexicon) and result.reach >= length
  claim identical(result, @sheet_for(length) else result) and @sheet_for(length) is not none
  claim identical(@sheet_for(result.reach), @sheet_for(length))

  @sheets.first_where(sheet => sheet.reach >= length) else panic("no word is that long")
}

pub spec fn Table.sheet_for(self, length: Int) -> Sheet? {
  opaque

  @sheets[try @sheets.find_where(sheet => sheet.reach >= length)]
}

fn Sheet.new(answers: [Answer], lexicon: Lexicon, reach: Size, is_whole: Bool) -> Sheet {
  proved require lexicon.answers == answers and all_sound_different(answers)
  claim result.is_of(lexicon)

  (guesses, lanes) = if is_whole {
    (lexicon.everything(), lexicon.everything())
  } else {
    share_lanes(answers, reach)
  }

  (first_rows, row_count) = number_rows(lexicon, reach)
  var bits = List.filled(guesses.size.ceil_div(tile_lanes) * row_count, no_bits)
  proof starts_empty(lexicon, guesses, first_rows, row_count, bits)
  for lane, guess in guesses {
    spec before = bits
    start = lane / tile_lanes * row_count
    add_guess(lexicon, reach, first_rows, guess, lane % tile_lanes, edit bits[start..][..row_count])

    proof adds_a_lane(lexicon, guesses, first_rows, row_count, before, bits, lane)
  }

  Sheet { reach, guesses, lanes, first_rows, row_count, bits }
}

// Returns where each column's rows start, and how many rows there are.
fn number_rows(lexicon: Lexicon, reach: Size) -> (List<Size>, Size) {
  claim are_first_rows(lexicon, reach, result.0, result.1)

  var first_rows = List<Size>(), row_count: Size = 0
  for count in lexicon.value_counts.first_items(first_column(reach)) {
    first_rows.push(row_count)
    row_count += count
  }

  (first_rows, row_count)
}

// Turns on the guess's lane in the row of each of its values.
inline fn add_guess(
  lexicon: Lexicon,
  reach: Size,
  first_rows: [Size],
  guess: Member,
  lane: Size,
  edit tile: [Bits],
) {
  proved require lane < tile_lanes and first_rows.size <= columns_before(reach)
  claim every row in 0..tile.size {
    every k in 0..tile_lanes {
      is_on(tile[row], k)
        == (is_on((old tile)[row], k)
          or k == lane and sets_row(lexicon, first_rows, guess, row, first_rows.size))
    }
  }

  length = min(lexicon.lengths[guess], reach)
  for position in 0..length {
    for column in first_column(position)..first_column(position) + bits_per_sound {
      invariant every row in 0..tile.size {
        every k in 0..tile_lanes {
          is_on(tile[row], k)
            == (is_on((old tile)[row], k)
              or k == lane and sets_row(lexicon, first_rows, guess, row, column))
        }
      }

      value = lexicon.value(guess, column)
      turn_on(edit tile[first_rows[column] + value], lane, value != unmatched)
    }
  }

  prove every column in first_column(length)..first_rows.size {
    column % block_size == own_column or lexicon.value_at(guess, column) == unmatched
  } by {
    lexicon.value_is_in_range(guess, column)
  }
}

inline fn turn_on(edit bits: Bits, lane: Size, is_wanted: Bool) {
  proved require lane < tile_lanes
  claim every k in 0..tile_lanes {
    is_on(bits, k) == (is_on(old bits, k) or k == lane and is_wanted)
  }

  bits[lane / 64 % 8] |= u64(Int(is_wanted)) << (lane % 64)
}

// Returns the first guess in each lane, and each guess's lane.
fn share_lanes(answers: [Answer], reach: Size) -> (List<Member>, List<u16>) {
  claim are_lanes(answers, reach, result.0, result.1)

  var by_start = Map<[Sound], u16>(), guesses = List<Member>(), lanes = List<u16>()
  for guess, answer in answers {
    invariant every start, lane in by_start {
      lane < guesses.size and start == answers[guesses[lane]].sounds.first_items(reach)
    }

    lane = by_start.get_or_insert(answer.sounds.first_items(reach), u16(guesses.size))
    if lane == guesses.size { guesses.push(Member(guess)) }
    lanes.push(lane)
  }

  (guesses, lanes)
}

pub inline fn Sheet.tile_count(self) -> Size { @guesses.size.ceil_div(tile_lanes) }

// Returns that tile of every row.
pub inline fn Sheet.tile(self, index: Size) -> [Bits] {
  claim result == @tile_at(index)

  @bits[index * @row_count..][..@row_count]
}

pub spec fn Sheet.tile_at(self, index: Int) -> [Bits] {
  opaque

  start = index * @row_count
  if 0 <= start and start + @row_count <= @bits.size {
    @bits[start..start + @row_count]
  } else {
    []
  }
}

// Returns the secrets' rows, a column at a time, each padded to whole groups with an empty row. It
// leaves out the columns in which they're all alike, since those marks can't tell them apart.
pub simd fn Sheet.rows(self, lexicon: Lexicon, secrets: [Member]) -> List<Size> {
  require secrets.size > 0
  proved require @is_for(lexicon, secrets)
  claim @are_rows(lexicon, secrets, result)

  stride = secrets.size.round_up(group_size)
  var rows = List<Size>()
  spec var listed = List<Int>()
  blocks = @blocks_for(lexicon, secrets)
  for index in 0..blocks {
    invariant rows.size == listed.size * stride
      and @has_runs(lexicon, secrets, rows, stride, listed)
    invariant every column in 0..index * block_size {
      column % block_size == own_column or not lexicon.varies(secrets, column) or listed.has(column)
    }

    var columns = lexicon.varying_columns(secrets, index), start = rows.size
    spec shorter = rows
    rows.grow_by(columns.count_ones() * stride, 0)
    proof keeps_runs(self, lexicon, secrets, shorter, rows, stride, listed)
    while columns != 0 {
      invariant start == listed.size * stride and rows.size == start + columns.count_ones() * stride
      invariant @has_runs(lexicon, secrets, rows, stride, listed)
        and not has_bit(columns, own_column)
      invariant every column in 0..(index + 1) * block_size {
        column % block_size == own_column
          or not lexicon.varies(secrets, column)
          or listed.has(column)
          or has_bit(columns, column - index * block_size)
      }

      column = index * block_size + take_first(edit columns)
      spec before = rows
      fill_run(lexicon, secrets, column, @first_rows[column], edit rows[start..][..secrets.size])
      proof keeps_runs(self, lexicon, secrets, before, rows, stride, listed)
      prove every at, secret in secrets {
        row_in(rows, stride, listed.size, at)
          == @first_rows[column] + lexicon.value_at(secret, column)
      }

      spec listed = listed + [column]
      start += stride
    }
  }

  proof runs_are_rows(self, lexicon, secrets, rows, listed, blocks)
  rows
}

inline fn fill_run(
  lexicon: Lexicon,
  secrets: [Member],
  column: Size,
  first_row: Size,
  edit run: [Size],
) {
  proved require run.size == secrets.size
  claim every at, secret in secrets { run[at] == first_row + lexicon.value_at(secret, column) }

  if column < block_size {
    for at, secret in secrets { run[at] = first_row + lexicon.heads[secret][column] }
  } else {
    for at, secret in secrets { run[at] = first_row + lexicon.value(secret, column) }
  }
}

// A lane tells two of the secrets apart just when it's right for one, or their rows differ there.
pub spec fn Sheet.are_rows(self, lexicon: Lexicon, secrets: [Member], rows: [Size]) -> Bool {
  opaque

  stride = stride_of(secrets)
  rows.size == rows.size / stride * stride and every index in 0..@tile_count() {
    every i, a in secrets {
      every j, b in secrets {
        every k in 0..tile_lanes {
          lane = index * tile_lanes + k
          @tells_apart(lexicon, lane, a, b)
            == (a != b
              and (@is_right(lane, a)
                or @is_right(lane, b)
                or rows_differ(@tile_at(index), rows, stride, rows.size / stride, i, j, k)))
        }
      }
    }
  }
}

pub spec fn stride_of(secrets: [Member]) -> Int {
  max((secrets.size + group_size - 1) / group_size, 1) * group_size
}

pub spec fn rows_differ(
  tile: [Bits],
  rows: [Size],
  stride: Int,
  runs: Int,
  i: Int,
  j: Int,
  lane: Int,
) -> Bool {
  any run in 0..runs {
    is_on(bits_in(tile, rows, stride, run, i), lane)
      != is_on(bits_in(tile, rows, stride, run, j), lane)
  }
}

pub spec fn bits_in(tile: [Bits], rows: [Size], stride: Int, run: Int, at: Int) -> Bits {
  tile.get(row_in(rows, stride, run, at)) else no_bits
}

pub spec fn row_in(rows: [Size], stride: Int, run: Int, at: Int) -> Size {
  opaque

  rows.get(run * stride + at) else 0
}

inline fn Sheet.blocks_for(self, lexicon: Lexicon, secrets: [Member]) -> Size {
  claim result >= 1
    and if @is_for(lexicon, secrets) {
      every secret in secrets { lexicon.lengths[secret] <= result * sounds_per_block }
    }

  if @reach <= sounds_per_block { 1 } else { block_count(lexicon.longest(secrets)) }
}

pub inline fn has_lane(lanes: [Bits], lane: Size) -> Bool {
  claim result == is_on_in(lanes, lane)

  (lanes[lane / tile_lanes][lane / 64 % 8] >> (lane % 64)) & 1 == 1
}

// Returns the part of this tile in which a guess is right, if the secret is in that lane.
pub inline fn only_lane(lane: Size, tile: Size) -> Bits {
  claim every k in 0..tile_lanes { is_on(result, k) == (lane == tile * tile_lanes + k) }

  var bits = no_bits
  for w in 0..8 {
    bits[w] = if u64(lane / 64) == u64(8 * tile + w) { u64(1) << (lane % 64) } else { 0 }
  }

  bits
}

// Clears the lanes of the guesses that get the same reply from all of these secrets.
pub simd fn Sheet.keep_telling_apart(
  self,
  lexicon: Lexicon,
  secrets: [Member],
  edit lanes: [Bits],
) {
  require secrets.size >= 2
  proved require @is_for(lexicon, secrets)
    and is_set(secrets, lexicon.size())
    and lanes.size <= @tile_count()
  claim every lane in 0..lanes.size * tile_lanes {
    is_on_in(lanes, lane) == (is_on_in(old lanes, lane) and @divides(lexicon, lane, secrets))
  }

  // A mark that any of them gets in a column where they aren't alike is one that another doesn't.
  blocks = @blocks_for(lexicon, secrets)
  head_columns = lexicon.varying_columns(secrets, 0)
  for index in 0..lanes.size {
    tile = @tile(index)
    spec first = index * tile_lanes
    var telling = no_bits
    for at, secret in secrets {
      invariant every k in 0..tile_lanes {
        is_on(telling, k) == any i in 0..at {
          @is_right(first + k, secrets[i])
            or @has_telling_mark(lexicon, secrets, first + k, secrets[i], 0)
        }
      }

      add_lanes(edit telling, only_lane(@lanes[secret], index))
      proof marks_are_telling(
        self,
        lexicon,
        secrets,
        index,
        secret,
        0,
        lexicon.heads[secret],
        head_columns,
      )
      add_marks(tile, @first_rows, lexicon.heads[secret], head_columns, edit telling)
    }

    for block in 1..blocks {
      columns = lexicon.varying_columns(secrets, block)
      first_rows = @first_rows[block * block_size..]
      for at, secret in secrets {
        invariant every k in 0..tile_lanes {
          is_on(telling, k)
            == (@is_telling_before(lexicon, secrets, first + k, block) or any i in 0..at {
              @has_telling_mark(lexicon, secrets, first + k, secrets[i], block)
            })
        }

        values = lexicon.block(secret, block)
        proof marks_are_telling(self, lexicon, secrets, index, secret, block, values, columns)
        add_marks(tile, first_rows, values, columns, edit telling)
      }
    }

    prove every k in 0..tile_lanes {
      is_on(telling, k) == @divides(lexicon, first + k, secrets)
    } by {
      telling_is_dividing(self, lexicon, secrets, first + k, blocks)
    }

    keep_lanes(edit lanes[index], telling)
  }
}

// The lane's guesses don't get the same reply from all of the secrets.
pub spec fn Sheet.divides(self, lexicon: Lexicon, lane: Int, secrets: [Member]) -> Bool {
  opaque

  any secret in secrets { @tells_apart(lexicon, lane, secrets[0], secret) }
}

pub inline fn add_lanes(edit bits: Bits, more: Bits) {
  claim every k in 0..tile_lanes { is_on(bits, k) == (is_on(old bits, k) or is_on(more, k)) }

  for w in 0..8 { bits[w] |= more[w] }
}

pub inline fn keep_lanes(edit bits: Bits, kept: Bits) {
  claim every k in 0..tile_lanes { is_on(bits, k) == (is_on(old bits, k) and is_on(kept, k)) }

  for w in 0..8 { bits[w] &= kept[w] }
}

// Adds the lanes of the guesses that get any of these columns' marks from the secret.
inline fn add_marks(
  tile: [Bits],
  first_rows: [Size],
  secret: Block,
  columns: u16,
  edit lanes: Bits,
) {
  claim every k in 0..tile_lanes {
    is_on(lanes, k) == (is_on(old lanes, k) or gets_any_mark(tile, first_rows, secret, columns, k))
  }

  var left = columns
  spec var from = 0
  while left != 0 {
    invariant 0 <= from <= block_size and every column in 0..block_size {
      has_bit(left, column) == (column >= from and has_bit(columns, column))
    }

    invariant every k in 0..tile_lanes {
      is_on(lanes, k)
        == (is_on(old lanes, k) or any column in 0..from {
          has_bit(columns, column) and gets_mark(tile, first_rows, secret, column, k)
        })
    }

    column = take_first(edit left)
    add_lanes(edit lanes, tile[first_rows[column] + secret[column]])
    spec from = column + 1
  }
}

// Clears the lowest bit, and returns its position.
inline fn take_first(edit bits: u16) -> Size {
  proved require bits != 0
  claim result < block_size
    and has_bit(old bits, result)
    and bits.count_ones() == (old bits).count_ones() - 1
  claim every k in 0..block_size {
    has_bit(bits, k) == (has_bit(old bits, k) and k != result)
      and (k >= result or not has_bit(old bits, k))
  }

  first = bits.trailing_zeros()
  bits &= bits - 1
  first
}
