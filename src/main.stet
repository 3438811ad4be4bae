// coach [--effort N] [--secret WORD] [--guess TURN]... [--start WORD] [FILE]
//
// Reads a lesson's sounds and words, and prints a strategy for guessing the secret word, from the
// start or after the guesses so far.
import cli
import io
import system
import ./answers { Answer, all_sound_different, group }
import ./history { BadGuess, BadSecret, History }
import ./lesson
import ./lexicon { Member, max_answers }
import ./outline
import ./progress
import ./report
import ./search
import ./tree { Tree }
import ./turns { Remaining, Turn, are_left, remaining }

const steps_per_effort = 1_000_000_000

// Builds a guessing strategy for a word game whose clues compare speech sounds.
data Options {
  file: cli.FileOrDash?,       // the sounds and words, or else standard input
  effort: u32 = 10,            // how hard to look for a shallower tree; 0 keeps the first
  guesses: List<cli.AnyText>,  // a wrong guess and its reply, as in "pea V.M VPM"
  secret: cli.AnyText?,        // work out the replies, so that each guess is just a word
  start: cli.AnyText?,         // make this word the tree's first guess
}

Options is cli.Cli {
  file as "FILE", guesses as "--guess TURN", secret as "--secret WORD", start as "--start WORD"
}

// The same command line, with every use of each option. A list in `Options` would make the help say
// that its option can be repeated, and cli's `reject_repeats` would refuse a second --effort too.
data Uses {
  file: Text?,
  effort: List<u32>,
  guess: List<cli.AnyText>,
  secret: List<cli.AnyText>,
  start: List<cli.AnyText>,
}

Uses is cli.Cli { file as "FILE" }

type Failure = bad_lesson(Text) | bad_game(Text) | read_failed(Text) | write_failed(Text)

fn read_options() -> Options {
  options = cli.read<Options>("coach")
  uses = cli.parse<Uses>("coach", Env.args().map(argument => argument[..]))
  if uses.secret.size > 1 { fail cli.invalid("coach", "--secret may only be given once") }
  if uses.start.size > 1 { fail cli.invalid("coach", "--start may only be given once") }
  options
}

fn read_answers(path: Path?) -> List<Answer> {
  claim if succeeds { all_sound_different(result) }

  file = io.reader_or_stdin(path).read_all() catch e { fail Failure.read_failed("{e}") }

  words = lesson.parse(file) catch line {
    fail Failure.bad_lesson("line {line.number}: {line.problem.message()}")
  }

  if words.is_empty() {
    fail Failure.bad_lesson("there are no words under a [words] heading")
  }

  answers = group(words)
  if answers.size > max_answers {
    fail Failure.bad_lesson("more than {max_answers.with_commas()} of the words sound different")
  }

  answers
}

fn read_history(answers: [Answer], options: Options) -> History {
  history.parse(
    answers,
    options.guesses.map(guess => guess.text()),
    options.secret?.text(),
  ) catch e {
    fail Failure.bad_game(match e {
      BadGuess(guess) => "guess {guess.number}: {guess.problem.message()}"
      BadSecret(secret) => "--secret: {secret.message}"
    })
  }
}

fn read_start(answers: [Answer], options: Options) -> Member? {
  typed = try options.start
  history.parse_start(answers, typed.text()) catch problem {
    fail Failure.bad_game("--start: {problem.message()}")
  }
}

// Returns the exit code.
fn run(options: Options) -> u8 {
  answers = read_answers(options.file?.path())
  History { turns, right_guess } = read_history(answers, options)
  start = read_start(answers, options)
  Remaining { secrets, counts } = remaining(answers, turns)
  print([progress.turn_lines(answers, turns, counts)])
  if right_guess is some(guess) {
    print([progress.right_line(answers, turns.size + 1, guess)])
    return 0
  }

  if secrets.is_empty() {
    print(["\n", progress.nothing_fits(answers, turns)])
    return 1
  }

  if turns.is_empty() {
    print([report.sound_alikes(answers), "\n"])
  } else {
    print(["\n", progress.still_possible(answers, secrets), "\n"])
  }

  advise(answers, turns, secrets, start, options.effort)
  0
}

// Prints the strategy for the secrets that the turns leave.
fn advise(answers: [Answer], turns: [Turn], secrets: [Member], start: Member?, effort: u32) {
  proved require all_sound_different(answers) and are_left(secrets, answers, turns)
  claim before outline.draw(drawn, _, _) { start is none or drawn.guess == start }

  outcome = search.run(answers, secrets, Int(effort) * steps_per_effort, start)
  tree = Tree.new(answers, outcome.plan, secrets)
  print([
    report.summary(tree, answers, turns),
    report.verdict(tree, answers, turns, outcome.bounds),
    "\n",
  ])
  print(outline.draw(tree, answers, turns))
  print(["\n", report.hardest_secrets(tree, answers, turns)])
}

fn print(pieces: [Text]) {
  io.with_stdout(add => {
    for piece in pieces { add(piece) }
  }) catch e {
    fail Failure.write_failed("the output is incomplete: {e}")
  }
}

fn main() -> u8 {
  options = read_options() catch e { return cli.report(e) }
  run(options) catch failure {
    match failure {
      :bad_lesson(message) => complain(1, message)
      :bad_game(message) | :read_failed(message) => complain(2, message)
      :write_failed(message) => complain(3, message)
    }
  }
}

fn complain(exit_code: u8, message: Str) -> u8 {
  io.report(exit_code, "coach: {system.unquoted_line(message)}")
}
