// A game in progress, with --guess and --secret.
import server/scenarios { CommandResult, run_command }
import ../main { legend, more_sounds, refusal, rhymes, sounds, with_tool }

test "a game in progress gets its turns, what's left and how to go on" with scenarios {
  with_tool(() => {
    expected = """
      1. pea  V.M VPM  (2 left)

      Still possible:
        tea
        key

      Every secret is found within 2 more guesses. The average over 2 secrets is 1.50.
      No strategy has a better worst case.

      {legend}

      Go on with tea  (2 left)
      └─ V.M VPM → key

      The hardest secrets take 2 more guesses:
        key: tea → key

      """
    expect run_command("--guess 'pea V.M VPM'", input: sounds + rhymes)
      == CommandResult { stdout: expected }
  })
}

test "a wrong guess with full marks is ruled out" with scenarios {
  with_tool(() => {
    words = "[sounds]\nm voiced bilabial nasal\n[words]\n"
      + "bat b æ t\ncap k æ p\ncat k æ t\ncats k æ t s\nmat m æ t"
    expected = """
      1. bat  ..M VPM VPM  (2 left)
      2. cat  VPM VPM VPM  (1 left)

      Still possible:
        cats

      Every secret is found within 1 more guess. The average over 1 secret is 1.00.
      No strategy has a better worst case.

      {legend}

      Go on with cats

      The hardest secrets take 1 more guess:
        cats: cats

      """
    expect run_command("--guess 'bat ..M vpm vpm' --guess 'cat VPM VPM VPM'", input: sounds + words)
      == CommandResult { stdout: expected }
  })
}

test "the advice may be a word that's ruled out, and doesn't depend on the secret" with scenarios {
  with_tool(() => {
    input = sounds + more_sounds + "key k i\nseat s i t\ntea t i\nteach t i tʃ\ntease t i z"
    expected = """
      1. key  V.M VPM  (3 left)

      Still possible:
        tea
        teach
        tease

      Every secret is found within 2 more guesses. The average over 3 secrets is 2.00.
      No strategy has a better worst case.

      {legend}

      Go on with seat  (3 left, just for the clue)
      ├─ VP. VPM V.. → teach
      ├─ VP. VPM .P. → tease
      └─ VP. VPM ... → tea

      The hardest secrets take 2 more guesses:
        tea: seat → tea
        teach: seat → teach
        tease: seat → tease

      """
    expect run_command("--secret {each("tea", "teach", "tease")} --guess key", input: input)
      == CommandResult { stdout: expected }
    expect run_command("--guess 'key V.M VPM'", input: input) == CommandResult { stdout: expected }
  })
}

test "a right guess ends the game, and nothing follows it" with scenarios {
  with_tool(() => {
    expect run_command("--secret sea --guess pea --guess see", input: sounds + rhymes)
      == CommandResult { stdout: "1. pea  V.. VPM  (1 left)\n2. sea / see  (right)\n" }
    expect run_command("--secret -ee --guess -ee", input: "{sounds}-ee i")
      == CommandResult { stdout: "1. -ee  (right)\n" }
  })
}

test "when nothing fits, every turn is still printed" with scenarios {
  with_tool(() => {
    expect run_command("--guess 'see ... ...' --guess 'pea V.M VPM'", input: sounds + rhymes)
      == CommandResult {
        exit_code: 1,
        stdout: "1. sea / see  ... ...  (0 left)\n2. pea  V.M VPM  (0 left)\n\n"
          + "No word fits all of these replies.\n",
      }
  })
}

test "when nothing fits, the words that are one mark away are listed" with scenarios {
  with_tool(() => {
    expected = """
      1. bee  ..M VPM  (2 left)
      2. pea  V.. VPM  (0 left)

      No word fits all of these replies.
      These would fit if one mark were different:
        tea: guess 2 would get V.M VPM
        key: guess 2 would get V.M VPM
        sea / see: guess 1 would get ... VPM

      """
    expect run_command("--guess 'bee ..M VPM' --guess 'pea V.. VPM'", input: sounds + rhymes)
      == CommandResult { exit_code: 1, stdout: expected }
  })
}

test "the first faulty turn is refused, but a mistake in the lesson comes before it"
    with scenarios {
  with_tool(() => {
    arguments = "--guess 'pea {each("V.M VPM", "... ...")}' --guess 'tea V.M' --guess 'dog V.M VPM'"
    expect run_command(arguments, input: sounds + rhymes)
      == refusal(2, "guess 2: \"tea\" needs 2 groups of marks, one for each sound")
    expect run_command(arguments, input: "{sounds}pea")
      == refusal(1, "line 11: the word \"pea\" has no sounds")
  })
}

test "a game that doesn't suit its secret is refused" with scenarios {
  with_tool(() => {
    input = sounds + rhymes
    expect run_command("--secret key --guess pea --guess key --guess tea", input: input)
      == refusal(2, "guess 3: the game has already been won")
    expect run_command("--secret key --guess 'pea V.M VPM'", input: input)
      == refusal(2, "guess 1: expected just a word, since --secret gives the replies")
    expect run_command("--guess pea", input: input)
      == refusal(2, "guess 1: expected a reply after the word, since there's no --secret")
    expect run_command("--secret {each("Key", "kee")} --guess pea", input: input)
      == refusal(2, "--secret: it isn't one of the lesson's words")
    expect run_command("--secret key", input: input)
      == refusal(2, "--secret: it needs at least one --guess")
    expect run_command("--secret key", input: sounds)
      == refusal(1, "there are no words under a [words] heading")
  })
}
