// These tests run the real main on a simulated machine.
import shlex
import server/scenarios { CommandResult, run_command }

const sounds = """
  [sounds]
  p voiceless bilabial stop
  b voiced bilabial stop
  t voiceless alveolar stop
  k voiceless velar stop
  s voiceless alveolar fricative
  æ voiced front open
  i voiced front close
  ɪ voiced front close
  [words]

  """

fn with_tool(scene: fn()) {
  scenarios.run(main, autostart: false, files: [("one.txt", "{sounds}pat p æ t")], scene)
}

test "homophones, and words whose sounds have the same features, are listed first" with scenarios {
  with_tool(() => {
    words = "beat b i t\npeak p i k\nbeet b i t\nbeats b i t s\nbit b ɪ t\npeek p i k"
    expect run_command("", input: sounds + words).stdout.lines()[..3] == [
      "No reply can tell these words apart, so each line counts as one secret:",
      "  beat / beet / bit",
      "  peak / peek",
    ]
  })
}

test "a file and standard input are read alike" with scenarios {
  with_tool(() => {
    expect run_command("one.txt").exit_code == 0
    expect run_command(each("", "-"), input: "{sounds}pat p æ t") == run_command("one.txt")
  })
}

fn refusal(exit_code: u8, message: Str) -> CommandResult {
  CommandResult { exit_code, stderr: "coach: {message}\n" }
}

test "a lesson that can't be used gets a message and no strategy" with scenarios {
  with_tool(() => {
    expect run_command("", input: "{sounds}thick θ ɪ k")
      == refusal(1, "line 11: \"θ\" isn't one of the sounds listed above")
    expect run_command("", input: each("", sounds))
      == refusal(1, "there are no words under a [words] heading")
    expect run_command("missing") == refusal(2, "\"missing\": no such file or folder")
  })
}

test "a whole report" with scenarios {
  with_tool(() => {
    words =
      "pat p æ t\nbat b æ t\ntat t æ t\ncat k æ t\npats p æ t s\nbeat b i t\nbit b ɪ t\nat æ t"
    expected = """
      No reply can tell these words apart, so each line counts as one secret:
        beat / bit

      Every secret is found within 3 guesses. The average over 7 secrets is 2.00.
      No strategy has a better worst case.

      A reply has three marks for each sound of the guess: V, P and M if its voicing,
      place and manner match the secret's sound in that position, and a dot if not.

      Start with pat  (7 left)
      ├─ VPM VPM VPM → pats
      ├─ V.M VPM VPM → tat  (2 left)
      │  └─ V.M VPM VPM → cat
      ├─ .PM VPM VPM → bat
      ├─ .PM VP. VPM → beat / bit
      └─ ... ... ... → at

      The hardest secrets take 3 guesses:
        cat: pat → tat → cat

      """
    expect run_command("", input: sounds + words) == CommandResult { stdout: expected }
  })
}

test "a search that's cut short doesn't claim to be the best" with scenarios {
  with_tool(() => {
    // "beat" gets three different replies, but no word sorts the four rhymes.
    input = "{sounds}[sounds]\nʔ voiceless glottal stop\n[words]\n"
      + "pat p æ t\ntat t æ t\ncat k æ t\nat ʔ æ t\nbeat b i t\neat i t"
    expect run_command("--effort 0", input: input).stdout.lines()[3]
      == "The search stopped before ruling out a worst case as low as 3. Try a higher --effort."
    expect run_command("", input: input).stdout.lines()[3] == "No strategy has a better worst case."
  })
}

const rhymes = "pea p i\nbee b i\ntea t i\nkey k i\nsea s i\nsee s i\n"

const legend = """
  A reply has three marks for each sound of the guess: V, P and M if its voicing,
  place and manner match the secret's sound in that position, and a dot if not.
  """

test "a game in progress gets its turns, what's left and how to go on" with scenarios {
  with_tool(() => {
    expected = """
      1. pea  V.M VPM  (2 left)

      Still possible:
        tea
        key

      Every secret is found within 2 more guesses. The average over 2 secrets is 1.50.
      No strategy has a better worst case.

      {legend}

      Go on with tea  (2 left)
      └─ V.M VPM → key

      The hardest secrets take 2 more guesses:
        key: tea → key

      """
    expect run_command("--guess 'pea V.M VPM'", input: sounds + rhymes)
      == CommandResult { stdout: expected }
  })
}

test "a wrong guess with full marks is ruled out" with scenarios {
  with_tool(() => {
    words = "[sounds]\nm voiced bilabial nasal\n[words]\n"
      + "bat b æ t\ncap k æ p\ncat k æ t\ncats k æ t s\nmat m æ t"
    expected = """
      1. bat  ..M VPM VPM  (2 left)
      2. cat  VPM VPM VPM  (1 left)

      Still possible:
        cats

      Every secret is found within 1 more guess. The average over 1 secret is 1.00.
      No strategy has a better worst case.

      {legend}

      Go on with cats

      The hardest secrets take 1 more guess:
        cats: cats

      """
    expect run_command("--guess 'bat ..M vpm vpm' --guess 'cat VPM VPM VPM'", input: sounds + words)
      == CommandResult { stdout: expected }
  })
}

test "when nothing fits, every turn is still printed" with scenarios {
  with_tool(() => {
    expect run_command("--guess 'see ... ...' --guess 'pea V.M VPM'", input: sounds + rhymes)
      == CommandResult {
        exit_code: 1,
        stdout: "1. sea / see  ... ...  (0 left)\n2. pea  V.M VPM  (0 left)\n\n"
          + "No word fits all of these replies.\n",
      }
  })
}

test "when nothing fits, the words that are one mark away are listed" with scenarios {
  with_tool(() => {
    expected = """
      1. bee  ..M VPM  (2 left)
      2. pea  V.. VPM  (0 left)

      No word fits all of these replies.
      These would fit if one mark were different:
        tea: guess 2 would get V.M VPM
        key: guess 2 would get V.M VPM
        sea / see: guess 1 would get ... VPM

      """
    expect run_command("--guess 'bee ..M VPM' --guess 'pea V.. VPM'", input: sounds + rhymes)
      == CommandResult { exit_code: 1, stdout: expected }
  })
}

test "the first faulty turn is refused, but a mistake in the lesson comes before it"
    with scenarios {
  with_tool(() => {
    arguments = "--guess 'pea {each("V.M VPM", "... ...")}' --guess 'tea V.M' --guess 'dog V.M VPM'"
    expect run_command(arguments, input: sounds + rhymes)
      == refusal(2, "guess 2: \"tea\" needs 2 groups of marks, one for each sound")
    expect run_command(arguments, input: "{sounds}pea")
      == refusal(1, "line 11: the word \"pea\" has no sounds")
  })
}

test "a right guess ends the game, and nothing follows it" with scenarios {
  with_tool(() => {
    expect run_command("--secret sea --guess pea --guess see", input: sounds + rhymes)
      == CommandResult { stdout: "1. pea  V.. VPM  (1 left)\n2. sea / see  (right)\n" }
    expect run_command("--secret -ee --guess -ee", input: "{sounds}-ee i")
      == CommandResult { stdout: "1. -ee  (right)\n" }
  })
}

test "the advice may be a word that's ruled out, and doesn't depend on the secret" with scenarios {
  with_tool(() => {
    input = sounds
      + "[sounds]\nz voiced alveolar fricative\ntʃ voiceless postalveolar affricate\n[words]\n"
      + "key k i\nseat s i t\ntea t i\nteach t i tʃ\ntease t i z"
    expected = """
      1. key  V.M VPM  (3 left)

      Still possible:
        tea
        teach
        tease

      Every secret is found within 2 more guesses. The average over 3 secrets is 2.00.
      No strategy has a better worst case.

      {legend}

      Go on with seat  (3 left, just for the clue)
      ├─ VP. VPM V.. → teach
      ├─ VP. VPM .P. → tease
      └─ VP. VPM ... → tea

      The hardest secrets take 2 more guesses:
        tea: seat → tea
        teach: seat → teach
        tease: seat → tease

      """
    expect run_command("--secret {each("tea", "teach", "tease")} --guess key", input: input)
      == CommandResult { stdout: expected }
    expect run_command("--guess 'key V.M VPM'", input: input) == CommandResult { stdout: expected }
  })
}

test "a game that doesn't suit its secret is refused" with scenarios {
  with_tool(() => {
    input = sounds + rhymes
    expect run_command("--secret key --guess pea --guess key --guess tea", input: input)
      == refusal(2, "guess 3: the game has already been won")
    expect run_command("--secret key --guess 'pea V.M VPM'", input: input)
      == refusal(2, "guess 1: expected just a word, since --secret gives the replies")
    expect run_command("--guess pea", input: input)
      == refusal(2, "guess 1: expected a reply after the word, since there's no --secret")
    expect run_command("--secret {each("Key", "kee")} --guess pea", input: input)
      == refusal(2, "--secret: it isn't one of the lesson's words")
    expect run_command("--secret key", input: input)
      == refusal(2, "--secret: it needs at least one --guess")
    expect run_command("--secret key", input: sounds)
      == refusal(1, "there are no words under a [words] heading")
  })
}

const rhyme_alikes = """
  No reply can tell these words apart, so each line counts as one secret:
    sea / see
  """

test "the tree starts with the named word" with scenarios {
  with_tool(() => {
    expected = """
      {rhyme_alikes}

      Every secret is found within 3 guesses. The average over 5 secrets is 2.00.
      No strategy has a better worst case.

      {legend}

      Start with tea  (5 left)
      ├─ VP. VPM → sea / see
      ├─ V.M VPM → pea  (2 left)
      │  └─ V.M VPM → key
      └─ ..M VPM → bee

      The hardest secrets take 3 guesses:
        key: tea → pea → key

      """
    expect run_command("--start tea", input: sounds + rhymes) == CommandResult { stdout: expected }
  })
}

test "either spelling of a sound-alike names the start" with scenarios {
  with_tool(() => {
    expected = """
      {rhyme_alikes}

      Every secret is found within 3 guesses. The average over 5 secrets is 2.00.
      No strategy has a better worst case.

      {legend}

      Start with sea / see  (5 left)
      ├─ VP. VPM → tea
      ├─ V.. VPM → pea  (2 left)
      │  └─ V.M VPM → key
      └─ ... VPM → bee

      The hardest secrets take 3 guesses:
        key: sea / see → pea → key

      """
    expect run_command("--start {each("sea", "see")}", input: sounds + rhymes)
      == CommandResult { stdout: expected }
  })
}

test "a game goes on with the named word, even if it's the later of two" with scenarios {
  with_tool(() => {
    expected = """
      1. pea  V.M VPM  (2 left)

      Still possible:
        tea
        key

      Every secret is found within 2 more guesses. The average over 2 secrets is 1.50.
      No strategy has a better worst case.

      {legend}

      Go on with key  (2 left)
      └─ V.M VPM → tea

      The hardest secrets take 2 more guesses:
        tea: key → tea

      """
    game = each("--guess 'pea V.M VPM'", "--secret key --guess pea", "--secret tea --guess pea")
    expect run_command("--start key {game}", input: sounds + rhymes)
      == CommandResult { stdout: expected }
  })
}

test "or is ruled out" with scenarios {
  with_tool(() => {
    input = sounds
      + "[sounds]\nz voiced alveolar fricative\ntʃ voiceless postalveolar affricate\n[words]\n"
      + "key k i\nseat s i t\ncease s i s\ntea t i\nteach t i tʃ\ntease t i z"
    expected = """
      1. key  V.M VPM  (3 left)

      Still possible:
        tea
        teach
        tease

      Every secret is found within 2 more guesses. The average over 3 secrets is 2.00.
      No strategy has a better worst case.

      {legend}

      Go on with cease  (3 left, just for the clue)
      ├─ VP. VPM V.. → teach
      ├─ VP. VPM .PM → tease
      └─ VP. VPM ... → tea

      The hardest secrets take 2 more guesses:
        tea: cease → tea
        teach: cease → teach
        tease: cease → tease

      """
    expect run_command("--start cease --secret tease --guess key", input: input)
      == CommandResult { stdout: expected }
  })
}

test "or was guessed before, and then the verdict doesn't say that nothing does better"
    with scenarios {
  with_tool(() => {
    expected = """
      1. pea  V.M VPM  (2 left)

      Still possible:
        tea
        key

      Every secret is found within 3 more guesses. The average over 2 secrets is 2.50.
      No strategy that starts with your word has a better worst case.

      {legend}

      Go on with pea  (2 left, just for the clue)
      └─ V.M VPM → tea  (2 left)
         └─ V.M VPM → key

      The hardest secrets take 3 more guesses:
        key: pea → tea → key

      """
    expect run_command("--start pea --guess 'pea V.M VPM'", input: sounds + rhymes)
      == CommandResult { stdout: expected }
  })
}

test "or only one secret is left" with scenarios {
  with_tool(() => {
    expected = """
      1. pea  .PM VPM  (1 left)

      Still possible:
        bee

      Every secret is found within 2 more guesses. The average over 1 secret is 2.00.
      No strategy that starts with your word has a better worst case.

      {legend}

      Go on with key  (1 left, just for the clue)
      └─ ..M VPM → bee

      The hardest secrets take 2 more guesses:
        bee: key → bee

      """
    (game, input) = ("--guess 'pea .PM VPM'", sounds + rhymes)
    expect run_command("--start key {game}", input: input) == CommandResult { stdout: expected }
    expect run_command("--start bee {game}", input: input) == run_command(game, input: input)
  })
}

test "the verdict after a named start says just as much as the search has shown" with scenarios {
  with_tool(() => {
    // The four rhymes have to be tried one by one, and "eat" gets the same reply from them all.
    input = "{sounds}[sounds]\nʔ voiceless glottal stop\n[words]\n"
      + "pat p æ t\ntat t æ t\ncat k æ t\nat ʔ æ t\nbeat b i t\neat i t"
    (arguments, verdict) = each(
      ("--start cat", "No strategy has a better worst case."),
      ("--start cat --effort 0", "No strategy that starts with your word has a better worst case."),
      ("--start eat", "No strategy that starts with your word has a better worst case."),
      (
        "--start eat --effort 0",
        "The search stopped before ruling out a worst case as low as 4. Try a higher --effort.",
      ),
    )
    expect run_command(arguments, input: input).stdout.lines()[3] == verdict
  })
}

test "a start changes nothing if the game is won or no word fits" with scenarios {
  with_tool(() => {
    input = sounds + rhymes
    expect run_command("--start bee --secret key --guess pea --guess key", input: input)
      == CommandResult { stdout: "1. pea  V.M VPM  (2 left)\n2. key  (right)\n" }

    no_fit = "--guess 'bee ..M VPM' --guess 'pea V.. VPM'"
    expect run_command("--start tea {no_fit}", input: input) == run_command(no_fit, input: input)
  })
}

test "a start that isn't one of the words is always refused, after any other mistake"
    with scenarios {
  with_tool(() => {
    input = sounds + rhymes
    game = each("", "--guess 'pea V.M VPM'", "--secret key --guess key", "--guess 'see ... ...'")
    expect run_command("--start dog {game}", input: input)
      == refusal(2, "--start: \"dog\" isn't one of the lesson's words")
    expect run_command("--start dog --guess 'pea V.M'", input: input)
      == refusal(2, "guess 1: \"pea\" needs 2 groups of marks, one for each sound")
    expect run_command("--start dog --secret key", input: input)
      == refusal(2, "--secret: it needs at least one --guess")
    expect run_command("--start dog", input: "{sounds}pea")
      == refusal(1, "line 11: the word \"pea\" has no sounds")
  })
}

fn repeat_refusal(option: Str) -> CommandResult {
  refusal(2, "{option} may only be given once (see --help)")
}

test "a second secret or start is refused, before a mistake in the lesson or a turn"
    with scenarios {
  with_tool(() => {
    (arguments, option) = each(
      ("--secret key --guess pea --secret tea --guess tea", "--secret"),
      ("--start tea --start key", "--start"),
      ("--start nonsense --start key", "--start"),
      ("--start tea --guess 'pea V.M' --start=tea", "--start"),
    )
    expect run_command(arguments, input: each(sounds + rhymes, "{sounds}pea"))
      == repeat_refusal(option)
  })
}

type OptionName = secret | start | guess | effort
data TypedOption { name: OptionName, pick: u8, is_joined: Bool }

fn TypedOption.text(self) -> Text {
  // A value that looks like an option isn't a use of it.
  words = ["key", "tea", "pea", "dog", "--secret", "--start=key"]
  value = if @name == :effort { "{@pick % 2}" } else { words[Int(@pick) % words.size] }
  "--{@name.name}{if @is_joined { "=" } else { " " }}{value}"
}

test "in any order or form, only --guess and --effort can be repeated" (options: List<TypedOption>)
    with scenarios {
  with_tool(() => {
    typed = options.first_items(6)
    (secrets, starts) = (uses_of(typed, :secret), uses_of(typed, :start))
    expected = if secrets.size > 1 {
      repeat_refusal("--secret")
    } else if starts.size > 1 {
      repeat_refusal("--start")
    } else {
      run_typed(secrets + starts + uses_of(typed, :guess) + uses_of(typed, :effort).last_items(1))
    }

    expect run_typed(typed) == expected
    expect expected.stderr.contains("once") == (secrets.size > 1 or starts.size > 1)
  })
}

fn uses_of(options: [TypedOption], name: OptionName) -> List<TypedOption> {
  options.filter(option => option.name == name)
}

fn run_typed(options: [TypedOption]) -> CommandResult {
  run_command(options.map(option => option.text()).join(" "), input: sounds + rhymes)
}

test "the help lists every option, and only says of --guess that it can be repeated"
    with scenarios {
  with_tool(() => {
    expected = """
      usage: coach [options] [FILE]
      Builds a guessing strategy for a word game whose clues compare speech sounds.
        FILE           the sounds and words, or else standard input
        --effort N     how hard to look for a shallower tree; 0 keeps the first (10 by default)
        --guess TURN   a wrong guess and its reply, as in "pea V.M VPM" (can be repeated)
        --secret WORD  work out the replies, so that each guess is just a word
        --start WORD   make this word the tree's first guess
        -h, --help

      """
    expect run_command("--help") == CommandResult { stdout: expected }
  })
}

test "an error about the secret is one of a few fixed lines, whatever was typed for it" (
  ending: Text,
  shape: [u8; 3],
) with scenarios {
  with_tool(() => {
    // No argument can hold a NUL.
    word = ["", "key", "sea ", "\u{202e}"][shape[0] % 4] + ending.replace("\u{0}", "")
    secret = if shape[1] % 2 == 0 {
      shlex.join(["--secret", word])
    } else {
      shlex.join(["--secret={word}"])
    }

    others = ["", "--guess pea", "--guess pea --start tea", "--guess pea {secret}"][shape[2] % 4]
    expect [
      "",
      "coach: --secret: it isn't one of the lesson's words\n",
      "coach: --secret: it has a control character\n",
      "coach: --secret: it needs at least one --guess\n",
      "coach: --secret may only be given once (see --help)\n",
    ].has(run_command("{secret} {others}", input: sounds + rhymes).stderr)
  })
}

// Twenty words that differ only in their vowel's place, and some others.
fn vowel_lesson(others: Str) -> Text {
  "[sounds]\nh voiceless glottal fricative\nb voiced bilabial stop\n"
    + "d voiced alveolar stop\nt voiceless alveolar stop\n"
    + for_each_vowel(n => "v{n} voiced place{n} vowel\n")
    + "[words]\n"
    + for_each_vowel(n => "w{n} h v{n} d\n")
    + others
}

fn for_each_vowel(line: fn(Int) -> Text) -> Text { List.filled_by(20, at => line(at + 1)).join("") }

fn numbered(prefix: Str, first: Int) -> List<Text> {
  List.filled_by(21 - first, at => "{prefix}{first + at}")
}

// The lines of a branch that tries these words in turn. The first line has no margin or reply.
fn one_by_one(words: [Text], margin: Str) -> Text {
  List
    .filled_by(words.size, at => {
      lead = if at == 0 { "" } else { "{margin}{"   ".repeat(at - 1)}└─ VPM V.M VPM → " }
      lead + words[at] + if at == words.size - 1 { "" } else { "  ({words.size - at} left)" }
    })
    .join("\n")
}

test "a lesson of vowels is known to need a guess for each, even with other words in it"
    with scenarios {
  with_tool(() => {
    (ws, bs) = (numbered("w", 2), numbered("b", 2))
    (others, arguments, average, tree, hardest) = each(
      (
        "bead b v1 d",
        "",
        "21 secrets is 10.10",
        "w1  (21 left)\n├─ VPM V.M VPM → {one_by_one(ws, "│  ")}\n└─ ... VPM VPM → bead",
        "w20: w1 → {ws.join(" → ")}",
      ),
      (
        "bead b v1 d",
        "--start bead",
        "21 secrets is 10.10",
        "bead  (21 left)\n├─ ... VPM VPM → w1\n└─ ... V.M VPM → {one_by_one(ws, "   ")}",
        "w20: bead → {ws.join(" → ")}",
      ),
      (
        for_each_vowel(n => "b{n} b v{n} t\n"),
        "",
        "40 secrets is 10.53",
        "w1  (40 left)\n├─ VPM V.M VPM → {one_by_one(ws, "│  ")}\n├─ ... VPM .PM → b1\n"
          + "└─ ... V.M .PM → {one_by_one(bs, "   ")}",
        "w20: w1 → {ws.join(" → ")}\n  b20: w1 → {bs.join(" → ")}",
      ),
    )
    expected = """
      Every word can be told apart from the others.

      Every secret is found within 20 guesses. The average over {average}.
      No strategy has a better worst case.

      {legend}

      Start with {tree}

      The hardest secrets take 20 guesses:
        {hardest}

      """
    expect run_command(arguments, input: vowel_lesson(others)) == CommandResult { stdout: expected }
  })
}

test "there, a start that costs a guess keeps its own verdict" with scenarios {
  with_tool(() => {
    left = numbered("w", 1).filter(word => word != "w5")
    expected = """
      1. w5  VPM V.M VPM  (19 left)

      Still possible:
        {left.join("\n  ")}

      Every secret is found within 20 more guesses. The average over 19 secrets is 11.00.
      No strategy that starts with your word has a better worst case.

      {legend}

      Go on with w5  (19 left, just for the clue)
      └─ VPM V.M VPM → {one_by_one(left, "   ")}

      The hardest secrets take 20 more guesses:
        w20: w5 → {left.join(" → ")}

      """
    expect run_command("--secret w20 --guess w5 --start w5", input: vowel_lesson("bead b v1 d"))
      == CommandResult { stdout: expected }
  })
}
