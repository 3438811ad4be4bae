// The reply to every guess for every secret, packed into 16 bits however long the words are.
//
// A search only asks whether two secrets give one guess the same reply. So each guess numbers the
// replies that it can get, and the table holds those numbers.
import parallel
import ./answers { Answer }
import ./lexicon { Member, max_answers }
import ./game { Feature, Sound, bits_per_sound }

pub type Packed = u16

// The reply to a guess that's the secret. The others are numbered from 1, with no gaps.
pub const right: Packed = 0

// One secret's replies to 32 guesses in a row. They fill a cache line, and are compared as vectors.
pub const lane_count = 32
pub type Lanes = [Packed; lane_count]

// A tile has the Lanes of every secret, for one run of guesses. The last tile's spare lanes hold
// the same number for every secret, so they tell nothing apart.
pub type Table { pub readonly size: Size, pub readonly tiles: List<List<Lanes>> }

// No two of the answers may have equal sounds.
pub fn Table.new(answers: [Answer]) -> Table {
  require answers.size <= max_answers

  longest = answers.map(answer => answer.sounds.size).max() else 0
  columns = List.filled_by(longest, position => Column.new(answers, position))
  tiles = parallel.filled_by(answers.size.ceil_div(lane_count), index => {
    build_tile(answers, columns, index * lane_count)
  })

  Table { size: answers.size, tiles }
}

pub inline fn Table.reply(self, guess: Size, secret: Size) -> Packed {
  @tiles[guess / lane_count][secret][guess % lane_count]
}

pub fn Table.tells_any_apart(self, guess: Size, secrets: [Member]) -> Bool {
  first = @reply(guess, secrets.first() else return false)
  secrets[1..].any(secret => @reply(guess, secret) != first)
}

// Every secret's sound at one position, with a list for each feature so that loops vectorize.
// `mask` keeps the marks of a secret that has a sound there, and clears those of a shorter one.
type Column {
  voicing: List<Feature> = [],
  place: List<Feature> = [],
  manner: List<Feature> = [],
  mask: List<u8> = [],
}

fn Column.new(answers: [Answer], position: Size) -> Column {
  var column = Column {}
  for answer in answers {
    sound = answer.sounds.get(position) else Sound { voicing: 0, place: 0, manner: 0 }
    column.voicing.push(sound.voicing)
    column.place.push(sound.place)
    column.manner.push(sound.manner)
    column.mask.push(if position < answer.sounds.size { 0xff } else { 0 })
  }

  column
}

// Shifts the marks that a guessed sound gets from each secret into that secret's code.
simd fn Column.append_marks(self, guessed: Sound, edit codes: [u32]) {
  require @voicing.size == codes.size, @place.size == codes.size
  require @manner.size == codes.size, @mask.size == codes.size

  for i in 0..codes.size {
    secret = Sound { voicing: @voicing[i], place: @place[i], manner: @manner[i] }
    codes[i] = (codes[i] << bits_per_sound) | u32(game.compare(guessed, secret) & @mask[i])
  }
}

fn build_tile(answers: [Answer], columns: [Column], first_guess: Size) -> List<Lanes> {
  var tile = List.filled(answers.size, [right; lane_count])
  var codes = List.filled(answers.size, u32(0)), numbering = Numbering {}
  for lane, guess in answers[first_guess..].first_items(lane_count) {
    codes.fill(0)
    var code_limit = 1
    for position, sound in guess.sounds {
      // Renumbering partway through a long word keeps its codes small enough to index a list.
      if code_limit > max_answers { code_limit = numbering.renumber(edit codes, code_limit) }
      columns[position].append_marks(sound, edit codes)
      code_limit <<= bits_per_sound
    }

    // The guess itself is left out of the numbering, so its lane keeps `right`.
    own = first_guess + lane
    _ = codes.remove(own)
    _ = numbering.renumber(edit codes, code_limit)
    for at, code in codes { tile[at + Int(at >= own)][lane] = Packed(code + 1) }
    codes.push(0)
  }

  tile
}

// Scratch space. `numbers` is indexed by code, and is all `unseen` between calls.
type Numbering { numbers: List<u32> = [], seen: List<u32> = [] }

const unseen = u32.max_value()

// Replaces the codes by 0, 1, 2 and so on, keeping equal ones equal. Returns how many differ.
fn Numbering.renumber(edit self, edit codes: [u32], code_limit: Int) -> Int {
  @numbers.grow_to(code_limit, unseen)
  @seen.clear()
  for edit code in codes {
    if @numbers[code] == unseen {
      @numbers[code] = u32(@seen.size)
      @seen.push(code)
    }

    code = @numbers[code]
  }

  for code in @seen { @numbers[code] = unseen }
  @seen.size
}
