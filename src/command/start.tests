// Naming the tree's first guess, with --start.
import server/scenarios { CommandResult, run_command }
import ../main { hard_rhymes, legend, more_sounds, refusal, rhymes, sounds, with_tool }

const rhyme_alikes = """
  No reply can tell these words apart, so each line counts as one secret:
    sea / see
  """

test "the tree starts with the named word" with scenarios {
  with_tool(() => {
    expected = """
      {rhyme_alikes}

      Every secret is found within 3 guesses. The average over 5 secrets is 2.00.
      No strategy has a better worst case.

      {legend}

      Start with tea  (5 left)
      ├─ VP. VPM → sea / see
      ├─ V.M VPM → pea  (2 left)
      │  └─ V.M VPM → key
      └─ ..M VPM → bee

      The hardest secrets take 3 guesses:
        key: tea → pea → key

      """
    expect run_command("--start tea", input: sounds + rhymes) == CommandResult { stdout: expected }
  })
}

test "either spelling of a sound-alike names the start" with scenarios {
  with_tool(() => {
    expected = """
      {rhyme_alikes}

      Every secret is found within 3 guesses. The average over 5 secrets is 2.00.
      No strategy has a better worst case.

      {legend}

      Start with sea / see  (5 left)
      ├─ VP. VPM → tea
      ├─ V.. VPM → pea  (2 left)
      │  └─ V.M VPM → key
      └─ ... VPM → bee

      The hardest secrets take 3 guesses:
        key: sea / see → pea → key

      """
    expect run_command("--start {each("sea", "see")}", input: sounds + rhymes)
      == CommandResult { stdout: expected }
  })
}

test "a game goes on with the named word, even if it's the later of two" with scenarios {
  with_tool(() => {
    expected = """
      1. pea  V.M VPM  (2 left)

      Still possible:
        tea
        key

      Every secret is found within 2 more guesses. The average over 2 secrets is 1.50.
      No strategy has a better worst case.

      {legend}

      Go on with key  (2 left)
      └─ V.M VPM → tea

      The hardest secrets take 2 more guesses:
        tea: key → tea

      """
    game = each("--guess 'pea V.M VPM'", "--secret key --guess pea", "--secret tea --guess pea")
    expect run_command("--start key {game}", input: sounds + rhymes)
      == CommandResult { stdout: expected }
  })
}

test "a game goes on with the named word, even if it's ruled out" with scenarios {
  with_tool(() => {
    input =
      sounds + more_sounds + "key k i\nseat s i t\ncease s i s\ntea t i\nteach t i tʃ\ntease t i z"
    expected = """
      1. key  V.M VPM  (3 left)

      Still possible:
        tea
        teach
        tease

      Every secret is found within 2 more guesses. The average over 3 secrets is 2.00.
      No strategy has a better worst case.

      {legend}

      Go on with cease  (3 left, just for the clue)
      ├─ VP. VPM V.. → teach
      ├─ VP. VPM .PM → tease
      └─ VP. VPM ... → tea

      The hardest secrets take 2 more guesses:
        tea: cease → tea
        teach: cease → teach
        tease: cease → tease

      """
    expect run_command("--start cease --secret tease --guess key", input: input)
      == CommandResult { stdout: expected }
  })
}

test "a start that was guessed before is used, and the verdict is only for that start"
    with scenarios {
  with_tool(() => {
    expected = """
      1. pea  V.M VPM  (2 left)

      Still possible:
        tea
        key

      Every secret is found within 3 more guesses. The average over 2 secrets is 2.50.
      No strategy that starts with your word has a better worst case.

      {legend}

      Go on with pea  (2 left, just for the clue)
      └─ V.M VPM → tea  (2 left)
         └─ V.M VPM → key

      The hardest secrets take 3 more guesses:
        key: pea → tea → key

      """
    expect run_command("--start pea --guess 'pea V.M VPM'", input: sounds + rhymes)
      == CommandResult { stdout: expected }
  })
}

test "a start is used even if only one secret is left" with scenarios {
  with_tool(() => {
    expected = """
      1. pea  .PM VPM  (1 left)

      Still possible:
        bee

      Every secret is found within 2 more guesses. The average over 1 secret is 2.00.
      No strategy that starts with your word has a better worst case.

      {legend}

      Go on with key  (1 left, just for the clue)
      └─ ..M VPM → bee

      The hardest secrets take 2 more guesses:
        bee: key → bee

      """
    (game, input) = ("--guess 'pea .PM VPM'", sounds + rhymes)
    expect run_command("--start key {game}", input: input) == CommandResult { stdout: expected }
    expect run_command("--start bee {game}", input: input) == run_command(game, input: input)
  })
}

test "the verdict after a named start says just as much as the search has shown" with scenarios {
  with_tool(() => {
    input = sounds + hard_rhymes
    (arguments, verdict) = each(
      ("--start cat", "No strategy has a better worst case."),
      ("--start cat --effort 0", "No strategy that starts with your word has a better worst case."),
      ("--start eat", "No strategy that starts with your word has a better worst case."),
      (
        "--start eat --effort 0",
        "The search stopped before ruling out a worst case as low as 4. Try a higher --effort.",
      ),
    )
    expect run_command(arguments, input: input).stdout.lines()[3] == verdict
  })
}

test "a start changes nothing if the game is won or no word fits" with scenarios {
  with_tool(() => {
    input = sounds + rhymes
    expect run_command("--start bee --secret key --guess pea --guess key", input: input)
      == CommandResult { stdout: "1. pea  V.M VPM  (2 left)\n2. key  (right)\n" }

    no_fit = "--guess 'bee ..M VPM' --guess 'pea V.. VPM'"
    expect run_command("--start tea {no_fit}", input: input) == run_command(no_fit, input: input)
  })
}

test "a start that isn't one of the words is always refused, after any other mistake"
    with scenarios {
  with_tool(() => {
    input = sounds + rhymes
    game = each("", "--guess 'pea V.M VPM'", "--secret key --guess key", "--guess 'see ... ...'")
    expect run_command("--start dog {game}", input: input)
      == refusal(2, "--start: \"dog\" isn't one of the lesson's words")
    expect run_command("--start dog --guess 'pea V.M'", input: input)
      == refusal(2, "guess 1: \"pea\" needs 2 groups of marks, one for each sound")
    expect run_command("--start dog --secret key", input: input)
      == refusal(2, "--secret: it needs at least one --guess")
    expect run_command("--start dog", input: "{sounds}pea")
      == refusal(1, "line 11: the word \"pea\" has no sounds")
  })
}
