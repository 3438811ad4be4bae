const header = "[sounds]\np voiceless bilabial stop\nb voiced bilabial stop\n[words]\n"

const p = Sound { voicing: 0, place: 1, manner: 2 }
const b = Sound { voicing: 3, place: 1, manner: 2 }

test "words come in order, with their sounds' features" {
  expect parse("{header}one p b\ntwo b")
    == [Word { spelling: "one", sounds: [p, b] }, Word { spelling: "two", sounds: [b] }]
}

test "comments, a byte-order mark, CR LF and any kind of space are accepted" {
  untidy = "\u{feff}# Week 1\r\n\r\n{header.replace("\n", "\r\n")}  one\u{a0}p\tb # easy\r\n"
  expect parse(untidy) == parse("{header}one p b")
}

test "a comment ends with its line, even if that's at a lone CR" {
  expect parse("{header}one p # easy\rtwo b\r") == parse("{header}one p\ntwo b")
}

// All that Unicode says must end a line.
const line_ends = ["\n", "\r\n", "\r", "\u{b}", "\u{c}", "\u{85}", "\u{2028}", "\u{2029}"]

test "each line is read and counted, however it ends" (picks: List<(u8, Bool)>) {
  var file = header.replace("\n", line_ends[picks.size % line_ends.size])
  for at, (end, has_comment) in picks {
    file.add("w{at} p b{if has_comment { " # b" } else { "" }}")
    file.add(line_ends[Int(end) % line_ends.size])
  }

  expect parse(file) == List.filled_by(picks.size, at => Word { spelling: "w{at}", sounds: [p, b] })

  _ = parse("{file}last") catch bad {
    expect bad == BadLine { number: 5 + picks.size, problem: :no_sounds("last") }
    return
  }

  panic("the mistake wasn't reported")
}

test "case matters in a symbol, but not in a feature" {
  expect parse("{header}[sounds]\nP Voiced BILABIAL stop\n[words]\none p P")[0].sounds == [p, b]
}

test "the two encodings of an accent are the same" {
  expect parse("[sounds]\n\u{e3} a b c\n[words]\nan a\u{303}")[0].sounds == [p]
}

test "a soft hyphen doesn't make a feature's value a different one" {
  expect parse("{header}[sounds]\nB voiced bi\u{ad}labial stop\n[words]\none B")[0].sounds == [b]
}

// Marks that change the direction of text don't show either, but they're refused.
fn invisible_chars() -> List<Text> {
  List
    .filled_by(0x11_0000, code => Char.of(u32(code)))
    .filter_map(c => c)
    .filter(c => unicode.is_default_ignorable(c) and not c.is_unsafe_to_print())
    .map(c => "{c}")
}

test "a lesson means what it shows, with any invisible character in any place" {
  set_time_limit(120s)
  shown = "{header}[sounds]\ne\u{301} voiced bilabial stop\n[words]\none p b\ntwo \u{e9}\n"
  places = unicode.char_indices(shown).map(((at, _)) => at) + [shown.size]
  for index, hidden in invisible_chars() {
    // The first few go in every place, and the thousands of others take turns.
    for at in if index < 40 { places[..] } else { places[index % places.size..][..1] } {
      words = parse(shown[..at] + hidden + shown[at..])
      expect words.map(word => word.sounds) == [[p, b], [b]]
      expect words.map(word => word.spelling.replace(hidden, "")) == ["one", "two"]
    }
  }
}

test "an invisible character doesn't hide a repeated symbol or spelling" {
  set_time_limit(120s)
  for hidden in invisible_chars() {
    expect parse("{header}[sounds]\np{hidden} a b c") fails BadLine { number: 6, .. }
    expect parse("{header}one p\no{hidden}ne b") fails BadLine { number: 6, .. }
    expect parse("{header}o{hidden}ne p\none b") fails BadLine { number: 6, .. }
  }
}

test "a spelling keeps its joiners, since they shape the letters beside them" {
  expect parse("{header}a\u{200c}b p")[0].spelling == "a\u{200c}b"
}

test "each mistake is reported with its line" {
  expect parse("\np a b c") fails BadLine { number: 2, problem: :no_heading }
  expect parse([0xff]) fails BadLine { number: 1, problem: :not_utf8 }
  expect parse("[sounds]\n" + each("p a b", "p a b c d")) fails BadLine {
    number: 2,
    problem: :wrong_feature_count("p"),
  }

  expect parse("[sounds]\np a b c\np a b c") fails BadLine {
    number: 3,
    problem: :repeated_sound("p"),
  }

  expect parse("{header}one pb") fails BadLine { number: 5, problem: :unknown_sound("pb") }
  expect parse("{header}one") fails BadLine { number: 5, problem: :no_sounds("one") }
  expect parse("{header}one p\none b") fails BadLine { number: 6, problem: :repeated_word("one") }
  expect parse("{header}\u{1b}[2J p") fails BadLine { number: 5, problem: :control_character }
}

test "a damaged file is read, or refused at one of its lines" (position: u8, new_byte: u8?) {
  var file = copy "{header}één p b # note\ntwo b\n".bytes
  at = Int(position) % file.size
  if new_byte is some(byte) { file[at] = byte } else { file.truncate(at) }
  words = parse(file) catch bad {
    expect 1 <= bad.number <= file.count(byte => byte == '\n') + 1
    return
  }

  expect words.all(word => word.spelling.size > 0 and word.sounds.size > 0)
}

// Reads every line the slow way.
fn plain_parse(file: [u8]) -> List<Word> {
  var parser = Parser {}
  text = with_line_feeds(file.strip_prefix("\u{feff}") else file)
  for at, line in text.split('\n').list() {
    parser.read_line(line) catch problem { fail BadLine { number: at + 1, problem } }
  }

  parser.words
}

fn expect_plain_parse(file: [u8]) {
  expected = plain_parse(file) catch bad {
    _ = parse(file) catch found {
      expect found == bad
      return
    }

    panic("the mistake wasn't reported")
  }

  expect parse(file) == expected
}

const pieces = [
  " p",
  " b",
  " p",
  " b",
  " ",
  "\t",
  "\r",
  "\nw",
  "\nx",
  "\n",
  "y",
  "#",
  "\u{e3}",
  "a\u{303}",
  " \u{e3}",
  " a\u{303}",
  "\u{a0}",
  "\u{0}",
  " eight-by",
  " 2eight-by",
  " ight-by",
  "\n[words]",
  "\n[sounds]",
]

test "the quick way to read a word agrees with the slow one" (picks: List<u8>) {
  var file = "[sounds]\n\u{e3} a b c\neight-by d e f\n2eight-by g h i\n{header}v p"
  for pick in picks { file.add(pieces[Int(pick) % pieces.size]) }
  expect_plain_parse(file)
}

test "the quick and slow ways agree on any two bytes in a spelling" {
  set_time_limit(120s)
  for first in 0..256 {
    seconds = if first is 0xc2..=0xcf { List.filled_by(66, at => 0x7f + at) } else { [0x61, 0x80] }
    for second in seconds {
      expect_plain_parse(concat([header, "a", [u8(first), u8(second)], " p"]))
    }
  }
}

test "the quick and slow ways agree on more symbols than are remembered" {
  var file = "[sounds]\n", words = "[words]\n"
  for at in 0..700 {
    file.add("s{at} v{at} p m\n")
    words.add("w{at} s{at} s{at / 2} s0\n")
  }

  expect_plain_parse(file + words)
}

fn parser_after(lines: Str) -> Parser {
  var parser = Parser {}
  for line in lines.lines() { parser.read_line(line) }
  parser
}

// Reads the line as `parse` does with one parser, and the slow way with the other. Returns whether
// the quick way took it.
fn expect_same_reading(edit quick: Parser, edit slow: Parser, line: [u8]) -> Bool {
  is_quick = quick.section == :words and quick.read_plain_word(line)
  expect (if is_quick { none } else { problem_with(edit quick, line) })
    == problem_with(edit slow, line)
  expect quick.words == slow.words and quick.spellings == slow.spellings
  expect quick.section == slow.section and quick.sounds == slow.sounds
  is_quick
}

fn problem_with(edit parser: Parser, line: [u8]) -> Problem? {
  parser.read_line(line) catch problem { return problem }
  none
}

// The next line is the first under [words] again, but the remembered symbols stay.
fn forget_words(edit parser: Parser) {
  (parser.section, parser.words, parser.spellings) = (:words, [], Set())
  parser.spellings.add("p")
}

test "the quick and slow ways agree on every line of up to five pieces, good or bad" {
  set_time_limit(120s)
  var quick = parser_after("[sounds]\n\u{e3} a b c\npb d e f\n{header}"), slow = copy quick
  parts: List<List<u8>> = [
    "p",
    "b",
    " ",
    "\t",
    "\r",
    "\u{c}",
    "#",
    "\u{e3}",
    "a\u{303}",
    "\u{a0}",
    "\u{0}",
    "[words]",
  ].map(part => copy part.bytes) + [[0xc3]]
  var lines: List<List<u8>> = [[]], quick_count = 0
  for _ in 0..5 {
    lines = lines.flat_map(line => parts.map(part => line + part))
    for line in lines {
      forget_words(edit quick)
      forget_words(edit slow)
      quick_count += Int(expect_same_reading(edit quick, edit slow, line))
    }
  }

  expect quick_count > 1000
}

test "the quick and slow ways agree on every character in a spelling, or between symbols" {
  set_time_limit(120s)
  var quick = parser_after(header), slow = copy quick, quick_count = 0
  for code in 0..0x11_0000 {
    c = Char.of(u32(code)) else continue
    for line in ["a{c} p", "{c}a p", "a p{c}b"] {
      forget_words(edit quick)
      forget_words(edit slow)
      quick_count += Int(expect_same_reading(edit quick, edit slow, line))
    }
  }

  // The quick way takes every spelling in visible ASCII or the later Latin letters.
  expect quick_count >= 2 * (93 + 0x300 - 0xc0)
}

// The quick way looks a symbol up as it's written, so a listed one has to read as itself.
test "a field with any character in it is the same when it's read again" {
  set_time_limit(120s)
  for code in 0..0x11_0000 {
    c = Char.of(u32(code)) else continue
    fields = fields_of("{c} a{c}\u{301}") catch _ { continue }
    expect fields_of(fields.join(" ")) == fields
    symbols = fields.map(visible)
    expect fields_of(symbols.join(" ")).map(visible) == symbols
  }
}

test "symbols that pack alike are kept apart, whichever is looked up first" {
  // These differ only in bytes that a packed symbol could lose, or are what a free entry holds.
  symbols = ["1234567", "01234567", "11234567", "001234567", "234567", "7"]
  var file = "[sounds]\n"
  for at, symbol in symbols { file.add("{symbol} v{at} p m\n") }
  uses = symbols.map(symbol => "{symbol}")
    + ["\u{1}1234567", "\u{0}7", "\u{0}".repeat(8), "\u{0}".repeat(9)]
  (first, second) = (uses[each(0..10)], uses[each(0..10)])
  expect_plain_parse("{file}[words]\none {first} {second}\ntwo {second} {first}")
}

const english: [u8] = embed "../lessons/english.txt"

test "no two sounds of the English lesson have the same features" {
  sounds = parser_after(english.utf8_lossy()).sounds.values()
  expect sounds.size == 40 and Set.of(sounds).size == sounds.size
}

test "each mistake has its own message" {
  problems: List<Problem> = [
    :not_utf8,
    :control_character,
    :no_heading,
    :wrong_feature_count("x"),
    :repeated_sound("x"),
    :unknown_sound("x"),
    :no_sounds("x"),
    :repeated_word("x"),
  ]
  expect Set.of(problems.map(problem => problem.message())).size == problems.size
  expect problems[3..].all(problem => problem.message().contains(`"x"`))
}

test "a name ends at its first space, even if the rest of it reads as a sound" {
  words = parse("{english.utf8_lossy()}plan b p l æ n b i\nplan-b p l æ n b i")
  expect words.last_items(2).map(word => (word.spelling, word.sounds.size))
    == [("plan", 7), ("plan-b", 6)]
}
