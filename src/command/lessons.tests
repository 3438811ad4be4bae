// Reading a lesson, and the report for a new game.
import server/scenarios { CommandResult, run_command }
import ../main { hard_rhymes, legend, refusal, sounds, with_tool }

test "a file and standard input are read alike" with scenarios {
  with_tool(() => {
    expect run_command("one.txt").exit_code == 0
    expect run_command(each("", "-"), input: "{sounds}pat p æ t") == run_command("one.txt")
  })
}

test "a lesson that can't be used gets a message and no strategy" with scenarios {
  with_tool(() => {
    expect run_command("", input: "{sounds}thick θ ɪ k")
      == refusal(1, "line 11: \"θ\" isn't one of the sounds listed above")
    expect run_command("", input: each("", sounds))
      == refusal(1, "there are no words under a [words] heading")
    expect run_command("missing") == refusal(2, "\"missing\": no such file or folder")
  })
}

test "the lesson's first mistake is reported ahead of those in the secret, a turn and the start"
    with scenarios {
  with_tool(() => {
    input = "{sounds}pea p i\nthee ð i\npea p i\n"
    expect run_command("--secret nite --guess dog --start dog", input: input)
      == refusal(1, "line 12: \"ð\" isn't one of the sounds listed above")
  })
}

test "homophones, and words whose sounds have the same features, are listed first" with scenarios {
  with_tool(() => {
    words = "beat b i t\npeak p i k\nbeet b i t\nbeats b i t s\nbit b ɪ t\npeek p i k"
    expect run_command("", input: sounds + words).stdout.lines()[..3] == [
      "No reply can tell these words apart, so each line counts as one secret:",
      "  beat / beet / bit",
      "  peak / peek",
    ]
  })
}

test "a new game's report has the sound-alikes, the summary, the tree and the hardest secrets"
    with scenarios {
  with_tool(() => {
    words =
      "pat p æ t\nbat b æ t\ntat t æ t\ncat k æ t\npats p æ t s\nbeat b i t\nbit b ɪ t\nat æ t"
    expected = """
      No reply can tell these words apart, so each line counts as one secret:
        beat / bit

      Every secret is found within 3 guesses. The average over 7 secrets is 2.00.
      No strategy has a better worst case.

      A reply has three marks for each sound of the guess: V, P and M if its voicing,
      place and manner match the secret's sound in that position, and a dot if not.

      Start with pat  (7 left)
      ├─ VPM VPM VPM → pats
      ├─ V.M VPM VPM → tat  (2 left)
      │  └─ V.M VPM VPM → cat
      ├─ .PM VPM VPM → bat
      ├─ .PM VP. VPM → beat / bit
      └─ ... ... ... → at

      The hardest secrets take 3 guesses:
        cat: pat → tat → cat

      """
    expect run_command("", input: sounds + words) == CommandResult { stdout: expected }
  })
}

test "a lesson of one word takes one guess" with scenarios {
  with_tool(() => {
    expected = """
      Every word can be told apart from the others.

      Every secret is found within 1 guess. The average over 1 secret is 1.00.
      No strategy has a better worst case.

      {legend}

      Start with pea

      The hardest secrets take 1 guess:
        pea: pea

      """
    expect run_command("", input: "{sounds}pea p i") == CommandResult { stdout: expected }
  })
}

test "a lesson may mix its line ends, repeat its headings and vary its features' case"
    with scenarios {
  with_tool(() => {
    input = "[sounds]\rp voiceless bilabial stop\r\ni voiced front high\n[words]\npea p i # easy\r"
      + "[sounds]\nb voiced BILABIAL Stop\nɪ Voiced front high\n[words]\nbee b i\npih p ɪ\n"
    expected = """
      No reply can tell these words apart, so each line counts as one secret:
        pea / pih

      Every secret is found within 2 guesses. The average over 2 secrets is 1.50.
      No strategy has a better worst case.

      {legend}

      Start with pea / pih  (2 left)
      └─ .PM VPM → bee

      The hardest secrets take 2 guesses:
        bee: pea / pih → bee

      """
    expect run_command("", input: input) == CommandResult { stdout: expected }
  })
}

test "a search that's cut short doesn't claim to be the best" with scenarios {
  with_tool(() => {
    input = sounds + hard_rhymes
    expect run_command("--effort 0", input: input).stdout.lines()[3]
      == "The search stopped before ruling out a worst case as low as 3. Try a higher --effort."
    expect run_command("", input: input).stdout.lines()[3] == "No strategy has a better worst case."
  })
}
