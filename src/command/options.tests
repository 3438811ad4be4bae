// The command line itself: its help, repeated options, and keeping the secret out of errors.
import shlex
import server/scenarios { CommandResult, run_command }
import ../main { hard_rhymes, legend, refusal, rhymes, sounds, with_tool }

type OptionName = secret | start | guess | effort
data TypedOption { name: OptionName, pick: u8, is_joined: Bool }

fn TypedOption.text(self) -> Text {
  // A value that looks like an option isn't a use of it.
  words = ["key", "tea", "pea", "dog", "--secret", "--start=key"]
  value = if @name == :effort { "{@pick % 2}" } else { words[Int(@pick) % words.size] }
  "--{@name.name}{if @is_joined { "=" } else { " " }}{value}"
}

fn uses_of(options: [TypedOption], name: OptionName) -> List<TypedOption> {
  options.filter(option => option.name == name)
}

fn run_typed(options: [TypedOption]) -> CommandResult {
  run_command(options.map(option => option.text()).join(" "), input: sounds + rhymes)
}

fn repeat_refusal(option: Str) -> CommandResult {
  refusal(2, "{option} may only be given once (see --help)")
}

test "the help lists every option, and only says of --guess that it can be repeated"
    with scenarios {
  with_tool(() => {
    expected = """
      usage: coach [options] [FILE]
      Builds a guessing strategy for a word game whose clues compare speech sounds.
        FILE           the sounds and words, or else standard input
        --effort N     how hard to look for a shallower tree; 0 keeps the first (10 by default)
        --guess TURN   a wrong guess and its reply, as in "pea V.M VPM" (can be repeated)
        --secret WORD  work out the replies, so that each guess is just a word
        --start WORD   make this word the tree's first guess
        -h, --help

      """
    expect run_command("--help") == CommandResult { stdout: expected }
  })
}

test "a second secret or start is refused, before a mistake in the lesson or a turn"
    with scenarios {
  with_tool(() => {
    (arguments, option) = each(
      ("--secret key --guess pea --secret tea --guess tea", "--secret"),
      ("--start tea --start key", "--start"),
      ("--start nonsense --start key", "--start"),
      ("--start tea --guess 'pea V.M' --start=tea", "--start"),
    )
    expect run_command(arguments, input: each(sounds + rhymes, "{sounds}pea"))
      == repeat_refusal(option)
  })
}

test "of several efforts, the last counts" with scenarios {
  with_tool(() => {
    (arguments, verdict) = each(
      (
        "--effort 5 --effort 0",
        "The search stopped before ruling out a worst case as low as 3. Try a higher --effort.",
      ),
      ("--effort 0 --effort 5", "No strategy has a better worst case."),
    )
    expected = """
      Every word can be told apart from the others.

      Every secret is found within 4 guesses. The average over 6 secrets is 2.33.
      {verdict}

      {legend}

      Start with pat  (6 left)
      ├─ V.M VPM VPM → tat  (3 left)
      │  └─ V.M VPM VPM → cat  (2 left)
      │     └─ V.M VPM VPM → at
      ├─ .PM VP. VPM → beat
      └─ ... ... ... → eat

      The hardest secrets take 4 guesses:
        at: pat → tat → cat → at

      """
    expect run_command(arguments, input: sounds + hard_rhymes) == CommandResult { stdout: expected }
  })
}

test "a wrong effort is refused, even if a later one would replace it" with scenarios {
  with_tool(() => {
    (wrong, message) = each(
      ("--effort=-1", "--effort must be from 0 to 4294967295"),
      ("--effort much", "--effort has to be an integer"),
    )
    expect run_command("{wrong} --effort 0", input: sounds + rhymes)
      == refusal(2, "{message} (see --help)")
  })
}

test "in any order or form, only --guess and --effort can be repeated" (options: List<TypedOption>)
    with scenarios {
  with_tool(() => {
    typed = options.first_items(6)
    (secrets, starts) = (uses_of(typed, :secret), uses_of(typed, :start))
    expected = if secrets.size > 1 {
      repeat_refusal("--secret")
    } else if starts.size > 1 {
      repeat_refusal("--start")
    } else {
      run_typed(secrets + starts + uses_of(typed, :guess) + uses_of(typed, :effort).last_items(1))
    }

    expect run_typed(typed) == expected
    expect expected.stderr.contains("once") == (secrets.size > 1 or starts.size > 1)
  })
}

test "an error about the secret is one of a few fixed lines, whatever was typed for it" (
  ending: Text,
  shape: [u8; 3],
) with scenarios {
  with_tool(() => {
    // No argument can hold a NUL.
    word = ["", "key", "sea ", "\u{202e}"][shape[0] % 4] + ending.replace("\u{0}", "")
    secret = if shape[1] % 2 == 0 {
      shlex.join(["--secret", word])
    } else {
      shlex.join(["--secret={word}"])
    }

    others = ["", "--guess pea", "--guess pea --start tea", "--guess pea {secret}"][shape[2] % 4]
    expect [
      "",
      "coach: --secret: it isn't one of the lesson's words\n",
      "coach: --secret: it has a control character\n",
      "coach: --secret: it needs at least one --guess\n",
      "coach: --secret may only be given once (see --help)\n",
    ].has(run_command("{secret} {others}", input: sounds + rhymes).stderr)
  })
}

test "an option that's run together with its word is unknown, and is shown whole" with scenarios {
  with_tool(() => {
    expect run_command("--secret:nite --guess pea", input: sounds + rhymes)
      == refusal(2, "unknown option --secret:nite (see --help)")
  })
}
