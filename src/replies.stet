// The table of every guess's reply to every secret, with one bit for each mark.
//
// A *row* has one of a secret's marks for all of the guesses, a bit in each guess's *lane*. So a
// secret's rows spell its packed replies side by side, and a vector handles 512 guesses at once.
// Secrets that have the same value in a column share that row, which keeps the table small.
import parallel
import ./answers { Answer }
import ./game { Sound, bits_per_sound }
import ./lexicon {
  Block, Lexicon, Member, block_count, block_size, first_column, sounds_per_block, unmatched,
}

// The bits of 512 lanes. A *tile* is one such run of lanes.
pub const tile_lanes = 512
pub type Bits = [u64; 8]

pub const no_bits: Bits = [u64(0); 8]

// Loops take the rows of this many secrets at a time, which is as many as stay in registers.
pub const group_size = 8

// A short secret's replies only depend on how each guess starts. So there are narrower sheets for
// secrets of up to this many sounds, in which guesses that start alike share a lane.
const short_reaches: [Size] = [2, 3]

// The last sheet reaches the end of every word.
pub type Table { pub readonly lexicon: Lexicon, sheets: List<Sheet> }

pub type Sheet {
  pub readonly reach: Size,            // The longest secret that it's for.
  pub readonly guesses: List<Member>,  // The first guess in each lane, in ascending order.
  pub readonly lanes: List<u16>,       // Each guess's lane.
  first_rows: List<Size>,              // A column's rows start here, with one for each value.
  row_count: Size,
  bits: List<Bits>,  // Every row's first tile, and then every row's second, and so on.
}

// No two of the answers may have equal sounds.
pub fn Table.new(answers: [Answer]) -> Table {
  lexicon = Lexicon.new(answers)
  longest = lexicon.lengths.max() else 0
  reaches = short_reaches.filter(reach => reach < longest) + [longest]
  sheets = parallel.map(reaches, reach => Sheet.new(answers, lexicon, reach, reach == longest))
  Table { lexicon, sheets }
}

pub inline fn Table.size(self) -> Size { @lexicon.size() }

// Returns the narrowest sheet for secrets of this length.
pub inline fn Table.sheet(self, length: Size) -> read Sheet {
  @sheets.first_where(sheet => sheet.reach >= length) else panic("no word is that long")
}

fn Sheet.new(answers: [Answer], lexicon: Lexicon, reach: Size, is_whole: Bool) -> Sheet {
  (guesses, lanes) = if is_whole {
    (lexicon.everything(), lexicon.everything())
  } else {
    share_lanes(answers, reach)
  }

  var first_rows = List<Size>(), row_count: Size = 0
  for count in lexicon.value_counts.first_items(first_column(reach)) {
    first_rows.push(row_count)
    row_count += count
  }

  var bits = List.filled(guesses.size.ceil_div(tile_lanes) * row_count, no_bits)
  for lane, guess in guesses {
    edit tile = bits[lane / tile_lanes * row_count..][..row_count]
    for position in 0..min(lexicon.lengths[guess], reach) {
      for column in first_column(position)..first_column(position) + bits_per_sound {
        value = lexicon.value(guess, column)
        tile[first_rows[column] + value][lane / 64 % 8] |= u64(Int(value != unmatched))
          << (lane % 64)
      }
    }
  }

  Sheet { reach, guesses, lanes, first_rows, row_count, bits }
}

// Returns the first guess in each lane, and each guess's lane.
fn share_lanes(answers: [Answer], reach: Size) -> (List<Member>, List<u16>) {
  var by_start = Map<[Sound], u16>(), guesses = List<Member>(), lanes = List<u16>()
  for guess, answer in answers {
    lane = by_start.get_or_insert(answer.sounds.first_items(reach), u16(guesses.size))
    if lane == guesses.size { guesses.push(Member(guess)) }
    lanes.push(lane)
  }

  (guesses, lanes)
}

pub inline fn Sheet.tile_count(self) -> Size { @guesses.size.ceil_div(tile_lanes) }

// Returns that tile of every row.
pub inline fn Sheet.tile(self, index: Size) -> [Bits] { @bits[index * @row_count..][..@row_count] }

// Returns the secrets' rows, a column at a time, each padded to whole groups with an empty row. It
// leaves out the columns in which they're all alike, since those marks can't tell them apart.
pub simd fn Sheet.rows(self, lexicon: Lexicon, secrets: [Member]) -> List<Size> {
  require secrets.size > 0

  stride = secrets.size.round_up(group_size)
  var rows = List<Size>()
  for index in 0..@blocks_for(lexicon, secrets) {
    var columns = lexicon.varying_lanes(secrets, index), start = rows.size
    rows.grow_by(columns.count_ones() * stride, 0)
    while columns != 0 {
      column = index * block_size + columns.trailing_zeros()
      columns &= columns - 1
      first_row = @first_rows[column]
      edit column_rows = rows[start..][..secrets.size]
      start += stride
      if column < block_size {
        for at, secret in secrets { column_rows[at] = first_row + lexicon.heads[secret][column] }
      } else {
        for at, secret in secrets { column_rows[at] = first_row + lexicon.value(secret, column) }
      }
    }
  }

  rows
}

inline fn Sheet.blocks_for(self, lexicon: Lexicon, secrets: [Member]) -> Size {
  if @reach <= sounds_per_block { 1 } else { block_count(lexicon.longest(secrets)) }
}

pub inline fn has_lane(lanes: [Bits], lane: Size) -> Bool {
  (lanes[lane / tile_lanes][lane / 64 % 8] >> (lane % 64)) & 1 == 1
}

// Returns the part of this tile in which a guess is right, if the secret is in that lane.
pub inline fn only_lane(lane: Size, tile: Size) -> Bits {
  var bits = no_bits
  for w in 0..8 {
    bits[w] = if u64(lane / 64) == u64(8 * tile + w) { u64(1) << (lane % 64) } else { 0 }
  }

  bits
}

// Clears the lanes of the guesses that get the same reply from all of these secrets.
pub simd fn Sheet.keep_telling_apart(
  self,
  lexicon: Lexicon,
  secrets: [Member],
  edit lanes: [Bits],
) {
  require secrets.size >= 2

  // A mark that any of them gets in a column where they aren't alike is one that another doesn't.
  blocks = @blocks_for(lexicon, secrets)
  head_columns = lexicon.varying_lanes(secrets, 0)
  for index, edit kept in lanes {
    tile = @tile(index)
    var telling = no_bits
    for secret in secrets {
      right = only_lane(@lanes[secret], index)
      for w in 0..8 { telling[w] |= right[w] }
      add_marks(tile, @first_rows, lexicon.heads[secret], head_columns, edit telling)
    }

    for block in 1..blocks {
      columns = lexicon.varying_lanes(secrets, block)
      first_rows = @first_rows[block * block_size..]
      for secret in secrets {
        add_marks(tile, first_rows, lexicon.block(secret, block), columns, edit telling)
      }
    }

    for w in 0..8 { kept[w] &= telling[w] }
  }
}

// Adds the lanes of the guesses that get any of these columns' marks from the secret.
inline fn add_marks(
  tile: [Bits],
  first_rows: [Size],
  secret: Block,
  columns: u16,
  edit lanes: Bits,
) {
  var left = columns
  while left != 0 {
    column = left.trailing_zeros()
    left &= left - 1
    row = tile[first_rows[column] + secret[column]]
    for w in 0..8 { lanes[w] |= row[w] }
  }
}
