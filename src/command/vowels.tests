// A "heed, hid, head" lesson, whose words need a guess each.
import server/scenarios { CommandResult, run_command }
import ../main { legend, with_tool }

// Twenty words that differ only in their vowel's place, and some others.
fn vowel_lesson(others: Str) -> Text {
  "[sounds]\nh voiceless glottal fricative\nb voiced bilabial stop\n"
    + "d voiced alveolar stop\nt voiceless alveolar stop\n"
    + for_each_vowel(n => "v{n} voiced place{n} vowel\n")
    + "[words]\n"
    + for_each_vowel(n => "w{n} h v{n} d\n")
    + others
}

fn for_each_vowel(line: fn(Int) -> Text) -> Text { List.filled_by(20, at => line(at + 1)).join("") }

fn numbered(prefix: Str, first: Int) -> List<Text> {
  List.filled_by(21 - first, at => "{prefix}{first + at}")
}

// The lines of a branch that tries these words in turn. The first line has no margin or reply.
fn one_by_one(words: [Text], margin: Str) -> Text {
  List
    .filled_by(words.size, at => {
      lead = if at == 0 { "" } else { "{margin}{"   ".repeat(at - 1)}└─ VPM V.M VPM → " }
      lead + words[at] + if at == words.size - 1 { "" } else { "  ({words.size - at} left)" }
    })
    .join("\n")
}

test "a lesson of vowels is known to need a guess for each, even with other words in it"
    with scenarios {
  with_tool(() => {
    (ws, bs) = (numbered("w", 2), numbered("b", 2))
    (others, arguments, average, tree, hardest) = each(
      (
        "bead b v1 d",
        "",
        "21 secrets is 10.10",
        "w1  (21 left)\n├─ VPM V.M VPM → {one_by_one(ws, "│  ")}\n└─ ... VPM VPM → bead",
        "w20: w1 → {ws.join(" → ")}",
      ),
      (
        "bead b v1 d",
        "--start bead",
        "21 secrets is 10.10",
        "bead  (21 left)\n├─ ... VPM VPM → w1\n└─ ... V.M VPM → {one_by_one(ws, "   ")}",
        "w20: bead → {ws.join(" → ")}",
      ),
      (
        for_each_vowel(n => "b{n} b v{n} t\n"),
        "",
        "40 secrets is 10.53",
        "w1  (40 left)\n├─ VPM V.M VPM → {one_by_one(ws, "│  ")}\n├─ ... VPM .PM → b1\n"
          + "└─ ... V.M .PM → {one_by_one(bs, "   ")}",
        "w20: w1 → {ws.join(" → ")}\n  b20: w1 → {bs.join(" → ")}",
      ),
    )
    expected = """
      Every word can be told apart from the others.

      Every secret is found within 20 guesses. The average over {average}.
      No strategy has a better worst case.

      {legend}

      Start with {tree}

      The hardest secrets take 20 guesses:
        {hardest}

      """
    expect run_command(arguments, input: vowel_lesson(others)) == CommandResult { stdout: expected }
  })
}

test "in a lesson of vowels, a start that costs a guess keeps its own verdict" with scenarios {
  with_tool(() => {
    left = numbered("w", 1).filter(word => word != "w5")
    expected = """
      1. w5  VPM V.M VPM  (19 left)

      Still possible:
        {left.join("\n  ")}

      Every secret is found within 20 more guesses. The average over 19 secrets is 11.00.
      No strategy that starts with your word has a better worst case.

      {legend}

      Go on with w5  (19 left, just for the clue)
      └─ VPM V.M VPM → {one_by_one(left, "   ")}

      The hardest secrets take 20 more guesses:
        w20: w5 → {left.join(" → ")}

      """
    expect run_command("--secret w20 --guess w5 --start w5", input: vowel_lesson("bead b v1 d"))
      == CommandResult { stdout: expected }
  })
}
