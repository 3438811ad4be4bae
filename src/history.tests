import ./answers { group }

const lesson_text = """
  [sounds]
  p voiceless bilabial stop
  s voiceless alveolar fricative
  i voiced front high
  [words]
  pea p i
  sea s i
  see s i
  \u{e9}e i
  pe\u{ad}ace p i s
  """

fn history_of(guesses: [Text], secret: Text?) -> History {
  parse(group(lesson.parse(lesson_text)), guesses, secret, none).history
}

fn start_of(typed: Text) -> Member? {
  parse(group(lesson.parse(lesson_text)), [], none, typed).start
}

fn parsed(guesses: [Text]) -> List<Turn> { history_of(guesses, none).turns }

fn refusal(guesses: [Text], secret: Text? = none) -> BadGuess? {
  _ = history_of(guesses, secret) catch BadGuess(bad) { return bad }
  none
}

test "turns come in order, and any of a group's spellings names it" {
  expect parsed(["see V.M .P.", "pea ... VPM", "sea ..M VP."]) == [
    Turn { guess: 1, reply: [0b101, 0b010] },
    Turn { guess: 0, reply: [0b000, 0b111] },
    Turn { guess: 1, reply: [0b001, 0b110] },
  ]
}

test "marks may be in either case, with any kind of space between their groups" {
  expect parsed([each("pea v.m vpm", "pea V.m vPM", " pea\tV.M \u{a0}VPM ")])
    == parsed(["pea V.M VPM"])
}

test "a word is found by what it shows, as in a lesson" {
  expect parsed([each("\u{e9}e ...", "e\u{301}e ...", "\u{e9}\u{200b}e .\u{ad}..")])[0].guess == 2
  expect parsed(["{each("peace", "pe\u{ad}ace", "pea\u{ad}ce")} ... ... ..."])[0].guess == 3
}

test "a group is just the three marks, each in its own place" {
  bytes = ".VPMvpmx\u{e}".bytes
  typed = [bytes[each(0..9)], bytes[each(0..9)], bytes[each(0..9)]]
  expect parse_marks(typed)
    == ["...", "..M", ".P.", ".PM", "V..", "V.M", "VP.", "VPM"]
      .find_where(shown => typed.equals_no_case_ascii(shown))
      .map(marks => Marks(marks))
}

test "the first faulty turn is refused, with its number" {
  cases: List<(Text, Problem)> = [
    ("", :no_word),
    ("dog V.M VPM", :unknown_word("dog")),
    ("Pea V.M VPM", :unknown_word("Pea")),
    ("pea# V.M VPM", :unknown_word("pea#")),
    ("\u{202e}pea V.M VPM", :control_character),
    ("pea", :no_reply),
    ("pea V.MVPM", :bad_marks("V.MVPM")),
    ("pea VM VPM", :bad_marks("VM")),
    ("pea V.M \u{2026}", :bad_marks("\u{2026}")),
    ("pea V.M VPM # easy", :bad_marks("#")),
    ("pea V.M", :wrong_group_count("pea", 2)),
    ("see V.M VPM ...", :wrong_group_count("see", 2)),
  ]
  for (typed, problem) in cases {
    expect refusal(["pea V.M VPM", typed, "cat"]) == BadGuess { number: 2, problem }
  }
}

test "with a secret, the replies are worked out, and full marks needn't be right" {
  expect history_of(["sea", "pea"], each("peace", " pe\u{200b}ace "))
    == History { turns: parsed(["sea V.. VPM", "pea VPM VPM"]) }
}

test "the secret or a sound-alike is right, and ends the game" {
  (secret, guess) = (each("sea", "see"), each("sea", "see"))
  expect history_of([guess], secret) == History { turns: [], right_guess: 1 }
  expect refusal(["pea", guess, each("pea", "sea", "dog")], secret)
    == BadGuess { number: 3, problem: :game_over }
}

test "a guess can't have both a reply and a secret, even if it's right" {
  expect refusal(["pea", each("pea V.. VPM", "sea VPM VPM")], "sea")
    == BadGuess { number: 2, problem: :reply_and_secret }
}

test "a secret has to be one of the words, and have a guess" {
  expect history_of(
    [each("pea", "dog")],
    each("", "Sea", "sea see", "sea / see"),
  ) fails BadSecret.unknown_word
  expect history_of(["pea"], "\u{202e}sea") fails BadSecret.control_character
  expect history_of([], "sea") fails BadSecret.no_guess
}

test "a start is found as a guess's word is, and has to be just that word" {
  typed = each("sea", "see", " see\u{a0}", "e\u{301}e", "peace", "\u{200b} pea\u{ad}ce")
  expect start_of(typed) == history_of([typed], "pea").turns[0].guess
  expect start_of(each("", "dog", "Pea", "pea#", "pea V.M VPM", "sea / see")) fails BadStart {
    problem: :unknown_word(_),
  }

  expect start_of("\u{202e}pea") fails BadStart { problem: :control_character }
}
