// coach [--effort N] [--secret WORD] [--guess TURN]... [--start WORD] [FILE]
//
// Reads a lesson's sounds and words, and prints a strategy for guessing the secret word, from the
// start or after the guesses so far.
import cli
import io
import system
import ./answers { Answer, Member, all_sound_different, group }
import ./history { BadGuess, BadSecret, BadStart, History, Request }
import ./lesson
import ./lexicon { max_answers }
import ./outline
import ./progress
import ./report
import ./search
import ./tree { Tree, is_whole }
import ./turns { Phase, Remaining, Turn, are_left, phase_after, remaining }

const default_effort: u32 = 10  // The help for --effort, below, gives this too.
const steps_per_effort = 1_000_000_000

// Every option. A `Number` or a `Word` is optional in `CommandLine`, and a list in `Uses`.
data Options<Number, Word> {
  // how hard to look for a shallower tree; 0 keeps the first (10 by default)
  effort: Number,
  guesses: List<cli.AnyText>,  // a wrong guess and its reply, as in "pea V.M VPM"
  secret: Word,                // work out the replies, so that each guess is just a word
  start: Word,                 // make this word the tree's first guess
}

Options<Number: cli.Cli, Word: cli.Cli> is cli.Cli {
  guesses as "--guess TURN", secret as "--secret WORD", start as "--start WORD"
}

// Builds a guessing strategy for a word game whose clues compare speech sounds.
data CommandLine {
  file: cli.FileOrDash?,  // the sounds and words, or else standard input
  options: Options<u32?, cli.AnyText?>,
}

CommandLine is cli.Cli { file as "FILE" }

// The same line, with every use of each option, so that a repeat is seen and each --effort is
// checked. Lists in `CommandLine` would make the help say that their options can be repeated, and
// cli's `reject_repeats` would refuse a second --effort too.
data Uses { file: Text?, options: Options<List<u32>, List<cli.AnyText>> }

Uses is cli.Cli { file as "FILE" }

type Failure = bad_lesson(Text) | bad_game(Text) | read_failed(Text) | write_failed(Text)

fn read_command_line() -> CommandLine {
  line = cli.read<CommandLine>("coach")
  uses = cli.parse<Uses>("coach", Env.args().map(argument => argument[..])).options
  if uses.secret.size > 1 { fail cli.invalid("coach", "--secret may only be given once") }
  if uses.start.size > 1 { fail cli.invalid("coach", "--start may only be given once") }
  line
}

fn read_answers(path: Path?) -> List<Answer> {
  claim if succeeds { all_sound_different(result) }

  file = io.reader_or_stdin(path).read_all() catch e { fail Failure.read_failed("{e}") }

  words = lesson.parse(file) catch line {
    fail Failure.bad_lesson("line {line.number}: {line.problem.message()}")
  }

  if words.is_empty() {
    fail Failure.bad_lesson("there are no words under a [words] heading")
  }

  answers = group(words)
  if answers.size > max_answers {
    fail Failure.bad_lesson("more than {max_answers.with_commas()} of the words sound different")
  }

  answers
}

fn read_request(answers: [Answer], line: CommandLine) -> Request {
  options = line.options
  guesses = options.guesses.map(guess => guess.text())
  history.parse(answers, guesses, options.secret?.text(), options.start?.text()) catch e {
    fail Failure.bad_game(match e {
      BadSecret(secret) => "--secret: {secret.message}"
      BadGuess(guess) => "guess {guess.number}: {guess.problem.message()}"
      BadStart(start) => "--start: {start.problem.message()}"
    })
  }
}

// Returns the exit code.
fn run(line: CommandLine) -> u8 {
  answers = read_answers(line.file?.path())
  Request { history: History { turns, right_guess }, start } = read_request(answers, line)
  Remaining { secrets, counts } = remaining(answers, turns)
  print([progress.turn_lines(answers, turns, counts)])
  if right_guess is some(guess) {
    print([progress.right_line(answers, turns.size + 1, guess)])
    return 0
  }

  if secrets.is_empty() {
    print(["\n", progress.nothing_fits(answers, turns)])
    return 1
  }

  if turns.is_empty() {
    print([report.sound_alikes(answers), "\n"])
  } else {
    print(["\n", progress.still_possible(answers, secrets), "\n"])
  }

  advise(answers, turns, secrets, start, line.options.effort else default_effort)
  0
}

// Prints the strategy for the secrets that the turns leave.
fn advise(answers: [Answer], turns: [Turn], secrets: [Member], start: Member?, effort: u32) {
  proved require all_sound_different(answers) and are_left(secrets, answers, turns)
  claim before outline.draw(drawn, _, _) { start is none or drawn.guess == start }

  // Each part is about a tree for just the secrets that are left, and is worded to suit the turns.
  claim before report.summary(shown, _, wording) { suits(turns, shown, answers, wording) }
  claim before report.verdict(shown, _, _) { is_whole(shown, answers, turns) }
  claim before outline.draw(shown, _, wording) { suits(turns, shown, answers, wording) }
  claim before report.hardest_secrets(shown, _, wording) { suits(turns, shown, answers, wording) }

  outcome = search.run(answers, secrets, Int(effort) * steps_per_effort, start)
  tree = Tree.new(answers, outcome.plan, secrets)
  phase = phase_after(turns)
  print([
    report.summary(tree, answers, phase),
    report.verdict(tree, outcome.bounds, proof_only(answers)),
    "\n",
  ])
  print(outline.draw(tree, answers, phase))
  print(["\n", report.hardest_secrets(tree, answers, phase)])
}

spec fn suits(turns: [Turn], tree: Tree, answers: [Answer], phase: Phase) -> Bool {
  is_whole(tree, answers, turns) and (phase == :new_game) == turns.is_empty()
}

fn print(pieces: [Text]) {
  io.with_stdout(add => {
    for piece in pieces { add(piece) }
  }) catch e {
    fail Failure.write_failed("the output is incomplete: {e}")
  }
}

fn main() -> u8 {
  line = read_command_line() catch e { return cli.report(e) }
  run(line) catch failure {
    match failure {
      :bad_lesson(message) => complain(1, message)
      :bad_game(message) | :read_failed(message) => complain(2, message)
      :write_failed(message) => complain(3, message)
    }
  }
}

fn complain(exit_code: u8, message: Str) -> u8 {
  io.report(exit_code, "coach: {system.unquoted_line(message)}")
}
