// Reads the teacher's file, which lists the sounds with their features, and then the words.
import unicode
import ./game { Feature, Sound }

part proofs/symbols

pub data Word { spelling: Text, sounds: List<Sound> }

pub type Problem =
  | not_utf8
  | control_character
  | no_heading
  | wrong_feature_count(symbol: Text)
  | repeated_sound(symbol: Text)
  | unknown_sound(symbol: Text)
  | no_sounds(spelling: Text)
  | repeated_word(spelling: Text)

pub data BadLine { number: Int, problem: Problem }

pub fn Problem.message(self) -> Text {
  match self {
    :not_utf8 => "the line isn't UTF-8"
    :control_character => "the line has a control character"
    :no_heading => "expected the heading [sounds]"
    :wrong_feature_count(symbol) =>
      "the sound \"{symbol}\" needs a voicing, a place and a manner, of one word each"
    :repeated_sound(symbol) => "the sound \"{symbol}\" is already listed"
    :unknown_sound(symbol) => "\"{symbol}\" isn't one of the sounds listed above"
    :no_sounds(spelling) => "the word \"{spelling}\" has no sounds"
    :repeated_word(spelling) =>
      "the word \"{spelling}\" is already listed; give each pronunciation its own name"
  }
}

type Section = sounds | words

type Parser {
  section: Section? = none,
  features: Map<Text, Feature> = Map(),
  sounds: Map<Text, Sound> = Map(),
  spellings: Set<Text> = Set(),
  words: List<Word> = [],
  recent: List<Recent> = List.filled(1 << recent_bits, Recent {}),
  scratch: List<Sound> = [],
}
  claim are_listed(@recent, @sounds)

// A symbol that has been looked up, with its bytes packed into a number.
data Recent { symbol: u64 = 0, sound: Sound = Sound { voicing: 0, place: 0, manner: 0 } }

const recent_bits = 9

pub fn parse(file: [u8]) -> List<Word> {
  var parser = Parser {}, number = 0
  text = with_line_feeds(file.strip_prefix("\u{feff}") else file)
  for line in text.split('\n') {
    number += 1
    if parser.section == :words and parser.read_plain_word(line) { continue }
    parser.read_line(line) catch problem { fail BadLine { number, problem } }
  }

  parser.words
}

// Spreadsheets and word processors end lines in these ways too.
const other_line_ends = ["\r\n", "\r", "\u{b}", "\u{c}", "\u{85}", "\u{2028}", "\u{2029}"]

fn with_line_feeds(file: [u8]) -> List<u8> {
  var text = copy file
  for end in other_line_ends {
    if text.contains(end) { text = text.replace(end, "\n") }
  }

  text
}

// Nearly every line is a new word in Latin letters, and symbols exactly as they were listed. That
// needs no normalizing. This reads such a line, and returns false for any other.
fn Parser.read_plain_word(edit self, line: [u8]) -> Bool {
  claim identical(@sounds, old @sounds)
    and identical(@features, old @features)
    and @section == old @section

  // A line that's refused leaves no trace, so the full way gives the answer that it would alone.
  claim result or @words == old @words and identical(@spellings, old @spellings)
  claim if result {
    @words.last() is some(word)
      and @words == old @words + [word]
      and is_spelled_by(word, line, @sounds)
      and not (old @spellings).has(word.spelling)
      and every spelling: Text {
        @spellings.has(spelling) == (spelling == word.spelling or (old @spellings).has(spelling))
      }
  }

  spelling_size: Size = line.find_where(byte => not is_plain[byte]) else return false
  if spelling_size == 0 or not is_blank(line[spelling_size]) { return false }
  spelling = line[..spelling_size].utf8() else return false
  if not read_symbols(line, spelling_size, @sounds, edit @recent, edit @scratch) { return false }
  if @scratch.is_empty() or not @spellings.add(spelling) { return false }
  @words.push(Word { spelling, sounds: copy @scratch })
  true
}

// The line has plain bytes that are the word's spelling, and then the symbols of just its sounds.
spec fn is_spelled_by(word: Word, line: [u8], listed: Map<Text, Sound>) -> Bool {
  end = word.spelling.size
  0 < end < line.size
    and word.spelling == line[..end]
    and (every byte in line[..end] { is_plain[byte] })
    and is_blank(line[end])
    and word.sounds.size > 0
    and are_sounds_of(word.sounds, symbols_from(line, end), listed)
}

// Returns false if any symbol from `from` on isn't listed exactly as it's written.
inline fn read_symbols(
  line: [u8],
  from: Size,
  listed: Map<Text, Sound>,
  edit recents: [Recent],
  edit sounds: List<Sound>,
) -> Bool {
  proved require are_listed(recents, listed)
  claim are_listed(recents, listed)
  claim if result { are_sounds_of(sounds, symbols_from(line, from), listed) }

  sounds.clear()
  var at = from
  spec var symbols = List<List<u8>>()
  while at < line.size {
    invariant are_listed(recents, listed) and are_sounds_of(sounds, symbols, listed)
    invariant symbols + symbols_from(line, at) == symbols_from(line, from)

    if is_blank(line[at]) {
      at += 1
      continue
    }

    // A leading 1 keeps the symbol's length. A long one loses it, and isn't remembered.
    start = at
    var packed: u64 = 1
    while at < line.size and not is_blank(line[at]) {
      invariant start <= at <= line.size and symbol_end(line, at) == symbol_end(line, start)
      invariant at - start >= 8 or packed == packed_symbol(line[start..at])

      packed = (packed <<% 8) | u64(line[at])
      at += 1
    }

    edit recent = recents[Size((packed *% 0x9e37_79b9_7f4a_7c15) >> (64 - recent_bits))]
    if recent.symbol != packed or at - start >= 8 {
      sound = listed.get(line[start..at].utf8() else return false) else return false
      recent = Recent { symbol: if at - start < 8 { packed } else { 0 }, sound }
    } else {
      prove every symbol, _ in listed {
        if packed_symbol(symbol) == packed { symbol == line[start..at] }
      } by {
        packs_apart(symbol, line[start..at])
      }
    }

    sounds.push(recent.sound)
    spec symbols = symbols + [line[start..at]]
  }

  true
}

inline fn is_blank(byte: u8) -> Bool { byte is ' ' | '\t' }

// The bytes of visible ASCII apart from #, and of the characters from U+00C0 to U+02FF. None of
// those is a space or a control character, or changes when it's normalized.
const is_plain = List.filled_by(256, byte => {
  (0x21 <= byte <= 0x7e and byte != '#') or 0x80 <= byte <= 0xbf or 0xc3 <= byte <= 0xcb
})

// Splits a line at its spaces, and drops any comment.
fn fields_of(line: [u8]) -> List<Text> {
  text = line.utf8() else fail Problem.not_utf8
  split_fields(text.cut('#').0) else fail Problem.control_character
}

// Returns none if there's a control character. An accented letter can be encoded in two ways that
// look the same, so the fields are normalized.
pub fn split_fields(text: Str) -> List<Text>? {
  fields = unicode.words(text).map(field => unicode.nfc(field))
  if fields.any(field => field.char_list().any(c => c.is_unsafe_to_print())) { return none }
  fields.filter(field => not visible(field).is_empty())
}

// Pasted text can hold soft hyphens and the like, so fields are compared by what they show.
pub fn visible(field: Str) -> Text {
  var shown = ""
  for c in field.chars {
    if not unicode.is_default_ignorable(c) { shown.push_char(c) }
  }

  unicode.nfc(shown)
}

fn Parser.read_line(edit self, line: [u8]) {
  typed = fields_of(line)
  fields = typed.map(visible)
  match fields {
    [] => {}
    ["[sounds]"] => @section = :sounds
    ["[words]"] => @section = :words
    [name, ..] => match @section else fail Problem.no_heading {
      :sounds => @add_sound(name, fields[1..])
      :words => @add_word(typed[0], fields[1..])  // Some scripts need their joiners.
    }
  }
}

fn Parser.add_sound(edit self, symbol: Str, features: [Text]) {
  [voicing, place, manner] = features else fail Problem.wrong_feature_count(symbol)
  if @sounds.has(symbol) { fail Problem.repeated_sound(symbol) }
  sound = Sound { voicing: @feature(voicing), place: @feature(place), manner: @feature(manner) }
  @sounds[symbol] = sound
}

fn Parser.feature(edit self, name: Str) -> Feature {
  unused = Feature(@features.size)
  @features.get_or_insert(unicode.name_key(name), unused)
}

fn Parser.add_word(edit self, spelling: Str, symbols: [Text]) {
  claim if succeeds {
    @words.last() is some(word)
      and @words == old @words + [word]
      and word.spelling == spelling
      and word.sounds.size == symbols.size
      and every at, sound in word.sounds { is_sound_of(sound, symbols[at], @sounds) }
  }

  if symbols.is_empty() { fail Problem.no_sounds(spelling) }
  if not @spellings.add(visible(spelling)) { fail Problem.repeated_word(spelling) }
  sounds = symbols.map(symbol => @sounds.get(symbol) else fail Problem.unknown_sound(symbol))
  @words.push(Word { spelling, sounds })
}
