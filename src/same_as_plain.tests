// The search has to give the plain one's tree, bounds and count of steps.
import ./answers { Answer, Member }
import ./game { Sound }
import ./plain
import ./samples {
  all_of, ample_steps, crowded_answers, random_answers, random_members, vowel_answers,
}
import ./search { run }
import ./tree { Tree }

fn add_guesses(edit guesses: Map<List<Size>, Size>, tree: Tree) {
  guesses[tree.candidates.map(secret => Size(secret))] = tree.guess
  for branch in tree.branches { add_guesses(edit guesses, branch.tree) }
}

fn expect_plain_outcome(answers: [Answer], max_steps: Int) {
  expect_plain_outcome_among(answers, all_of(answers), max_steps)
}

fn expect_plain_outcome_among(
  answers: [Answer],
  secrets: [Member],
  max_steps: Int,
  start: Member? = none,
) {
  outcome = run(answers, secrets, max_steps, start)
  tree = Tree.new(answers, outcome.plan, secrets)
  var guesses = Map<List<Size>, Size>()
  if start is none { guesses[secrets.map(secret => Size(secret))] = tree.guess }
  for branch in tree.branches { add_guesses(edit guesses, branch.tree) }
  expect plain.run(
    answers,
    secrets.map(secret => Size(secret)),
    max_steps,
    start.map(named => Size(named)),
  )
    == plain.Outcome {
      guesses,
      lower_bound: outcome.bounds.overall,
      start_bound: outcome.bounds.for_start,
      steps_left: outcome.steps_left,
    }
}

test "the tree, the bound and the steps are the plain search's" (
  seed: u64,
  shape: [u8; 3],
  steps: u16?,
) {
  answers = random_answers(seed, 1 + shape[0] % 40, 1 + shape[1] % 7, max(shape[2], 1))
  expect_plain_outcome(answers, steps.map(few => Int(few)) else 1_000_000)
}

test "the search matches the plain one for crowded lists, which take a long search" {
  set_time_limit(120s)
  for seed in 0..12 {
    answers = random_answers(u64(seed), 30 + 10 * seed, 1 + seed % 3, u8(40 + 3 * seed))
    expect_plain_outcome(answers, 300_000)
  }
}

test "the search matches the plain one when a knot is too wide to compare, and is counted afresh" {
  stem = List.filled(each(500, 900), Sound { voicing: 0, place: 0, manner: 0 })
  answers =
    random_answers(3, 30, 1, 60).map(answer => Answer { ..answer, sounds: stem + answer.sounds })
  expect_plain_outcome(answers, ample_steps)
}

test "the search matches the plain one for lists that take several tiles, with short words or long" {
  set_time_limit(120s)
  (length, stem_count) = each((3, 20), (5, 12), (11, 12))
  answers = crowded_answers(1, 2600, length, stem_count)
  expect answers.size > 1024
  expect_plain_outcome(answers, 3_000_000)
}

test "the search matches the plain one when only some of the words can be the secret" (
  seed: u64,
  shape: [u8; 4],
  steps: u16?,
) {
  answers = random_answers(seed, 1 + shape[0] % 40, 1 + shape[1] % 7, max(shape[2], 1))
  secrets = random_members(seed, answers.size, 1 + shape[3] % 30)
  expect_plain_outcome_among(answers, secrets, steps.map(few => Int(few)) else 1_000_000)
}

test "the search matches the plain one after a named start" (
  seed: u64,
  shape: [u8; 5],
  steps: u16?,
) {
  answers = random_answers(seed, 1 + shape[0] % 40, 1 + shape[1] % 3, max(shape[2], 1))
  secrets = random_members(seed, answers.size, 1 + shape[3] % 40)
  start = Member(Int(shape[4]) % answers.size)
  expect_plain_outcome_among(answers, secrets, steps.map(few => Int(few)) else 1_000_000, start)
}

test "the search matches the plain one for lessons of vowels, with or without a start" (
  seed: u64,
  shape: [u8; 2],
  named: u8?,
  steps: u16?,
) {
  answers = vowel_answers(seed, 8 + shape[0] % 5)
  secrets = random_members(seed, answers.size, 48 - shape[1] % 40)
  start = named.map(pick => Member(Int(pick) % answers.size))
  expect_plain_outcome_among(answers, secrets, steps.map(few => Int(few)) else 300_000, start)
}
