import ./answers { Answer }
import ./game { Sound }
import ./plain
import ./samples {
  all_of, answers_of, crowded_answers, random_answers, random_members, true_turns, vowel_answers,
}
import ./tree { Tree }
import ./turns

const ample_steps = 1 << 40

// The model plays from the spec's words, with no table or bounds, and tries every guess.
fn clue(guess: [Sound], secret: [Sound]) -> List<(Bool, Bool, Bool)> {
  List.filled_by(guess.size, at => {
    (a, some(b)) = (guess[at], secret.get(at)) else return (false, false, false)
    (a.voicing == b.voicing, a.place == b.place, a.manner == b.manner)
  })
}

fn can_win(words: [List<Sound>], secrets: [List<Sound>], guesses: Int) -> Bool {
  if secrets.size <= guesses { return true }
  guesses > 1 and words.any(guess => {
    secrets
      .filter(secret => secret != guess)
      .group_by(secret => clue(guess, secret))
      .all((_, part) => can_win(words, part, guesses - 1))
  })
}

fn fewest_guesses(answers: [Answer]) -> Int {
  words = answers.map(answer => answer.sounds)
  var guesses = 1
  while not can_win(words, words, guesses) { guesses += 1 }
  guesses
}

// The same model, for longer lists. It numbers each guess's clues, and remembers its results.
type Player { clues: List<List<Int>>, results: Map<(List<Int>, Int), Bool> = Map() }

fn Player.can_win(edit self, secrets: [Int], guesses: Int) -> Bool {
  if secrets.size <= guesses { return true }
  if guesses == 1 { return false }
  key = (copy secrets, guesses)
  if @results.get(key) is some(known) { return known }
  var wins = false
  for guess in 0..@clues.size {
    parts = secrets.filter(secret => secret != guess).group_by(secret => @clues[guess][secret])
    wins = parts.values().sorted_by(part => -part.size).all(part => @can_win(part, guesses - 1))
    if wins { break }
  }

  @results[key] = wins
  wins
}

fn Player.new(answers: [Answer]) -> Player {
  clues = answers.map(guess => {
    var seen = Map<List<(Bool, Bool, Bool)>, Int>()
    answers.map(secret => {
      unused = seen.size
      seen.get_or_insert(clue(guess.sounds, secret.sounds), unused)
    })
  })

  Player { clues }
}

// Returns the search's lower bound, and the depth of its tree.
fn bounds(answers: [Answer], max_steps: Int) -> (Int, Int) {
  bounds_among(answers, all_of(answers), max_steps)
}

fn bounds_among(answers: [Answer], secrets: [Member], max_steps: Int) -> (Int, Int) {
  outcome = run(answers, secrets, max_steps)
  (outcome.bounds.overall, Tree.new(answers, outcome.plan, secrets).depth)
}

test "the search finds the model's depth, even where the greedy plan doesn't" {
  set_time_limit(120s)
  var improved = 0, refuted = 0
  for seed in 0..300 {
    answers = random_answers(u64(seed), 1 + seed % 29, 1 + seed % 2, u8(20 + seed % 61))
    fewest = fewest_guesses(answers)
    expect bounds(answers, ample_steps) == (fewest, fewest)

    (counted, greedy) = bounds(answers, 0)
    improved += Int(fewest < greedy)
    refuted += Int(counted < fewest)
  }

  // These show that the cases were hard enough to need the search.
  expect improved >= 5 and refuted >= 50
}

test "so it does for longer lists of crowded words, on both sides of each edge of a block" {
  set_time_limit(120s)
  var improved = 0, refuted = 0
  for seed, length in [1, 2, 3, 4, 5, 6, 9, 10, 11, 14, 15, 16, 20, 25] {
    for count in [40, 70, 110] {
      answers = crowded_answers(u64(seed), count, Size(length), 2 + seed % 3)
      (lower_bound, depth) = bounds(answers, ample_steps)
      var player = Player.new(answers)
      everything = List.filled_by(answers.size, at => at)
      expect lower_bound == depth
      expect player.can_win(everything, depth) and not player.can_win(everything, depth - 1)

      (counted, greedy) = bounds(answers, 0)
      improved += Int(depth < greedy)
      refuted += Int(counted < depth)
    }
  }

  expect improved >= 3 and refuted >= 10
}

test "so it does when only some of the words can be the secret, and the others give clues" {
  set_time_limit(120s)
  var improved = 0, refuted = 0, easier = 0
  for seed in 0..240 {
    answers = if seed % 2 == 0 {
      random_answers(u64(seed), 50, 1 + seed % 3, u8(20 + seed % 61))
    } else {
      crowded_answers(u64(seed), 50, 1 + seed % 7, 2)
    }

    secrets = random_members(u64(seed), answers.size, 1 + seed % 37)
    (lower_bound, depth) = bounds_among(answers, secrets, ample_steps)
    var player = Player.new(answers)
    left = secrets.map(secret => Int(secret))
    expect lower_bound == depth
    expect player.can_win(left, depth) and (depth == 1 or not player.can_win(left, depth - 1))

    (counted, greedy) = bounds_among(answers, secrets, 0)
    expect counted <= depth <= greedy
    improved += Int(depth < greedy)
    refuted += Int(counted < depth)
    easier += Int(depth < bounds(secrets.map(secret => answers[secret]), ample_steps).1)
  }

  expect improved >= 3 and refuted >= 20 and easier >= 10
}

fn Player.fewest_guesses(edit self, secrets: [Int]) -> Int {
  var guesses = 1
  while not @can_win(secrets, guesses) { guesses += 1 }
  guesses
}

fn Player.fewest_starting_with(edit self, start: Int, secrets: [Int]) -> Int {
  parts = secrets.filter(secret => secret != start).group_by(secret => @clues[start][secret])
  1 + (parts.values().map(part => @fewest_guesses(part)).max() else 0)
}

test "after a named start, the depth is the model's, and is only the bound if no start beats it" {
  set_time_limit(120s)
  var improved = 0, refuted = 0, beaten = 0, unbeaten = 0, wasted = 0
  for seed in 0..240 {
    answers = if seed % 2 == 0 {
      random_answers(u64(seed), 40, 1 + seed % 3, u8(20 + seed % 61))
    } else {
      crowded_answers(u64(seed), 40, 1 + seed % 7, 2)
    }

    secrets = random_members(u64(seed), answers.size, 1 + seed % 43)
    left = secrets.map(secret => Int(secret))
    var player = Player.new(answers)
    fewest = player.fewest_guesses(left)
    for start in random_members(u64(seed + 1), answers.size, 5) {
      best = player.fewest_starting_with(start, left)
      outcome = run(answers, secrets, ample_steps, start)
      tree = Tree.new(answers, outcome.plan, secrets)
      expect (tree.guess, tree.depth, outcome.bounds.for_start) == (start, best, best)
      expect outcome.bounds.overall <= fewest
        and (outcome.bounds.overall == best) == (fewest == best)

      first = run(answers, secrets, 0, start)
      improved += Int(best < Tree.new(answers, first.plan, secrets).depth)
      refuted += Int(first.bounds.for_start < best)
      beaten += Int(fewest < best)
      unbeaten += Int(first.bounds.overall < outcome.bounds.overall)
      wasted += Int(tree.branches.any(branch => branch.tree.candidates == secrets))
    }
  }

  expect [improved, refuted, beaten, unbeaten, wasted].all(count => count >= 10)
}

test "wherever the effort runs out after a named start, the plan is whole and both bounds are true" (
  seed: u64,
  pick: u8,
  steps: u16,
) {
  answers = random_answers(seed, 24, 1 + pick % 2, 40)
  (secrets, start) = (all_of(answers), Member(Int(pick) % answers.size))
  outcome = run(answers, secrets, steps, start)
  left = secrets.map(secret => Int(secret))
  var player = Player.new(answers)
  expect outcome.bounds.overall <= player.fewest_guesses(left)
  expect outcome.bounds.overall
    <= outcome.bounds.for_start
    <= player.fewest_starting_with(start, left)
    <= Tree.new(answers, outcome.plan, secrets).depth
}

test "a bound that's learned for every start counts for the named one, if the effort runs out" {
  var learned = 0
  for seed in 0..40 {
    answers = crowded_answers(u64(seed), 110, 1 + seed % 3, 2)
    secrets = all_of(answers)
    first = run(answers, secrets, 0, start: 0)
    needed = ample_steps - run(answers, secrets, ample_steps, start: 0).steps_left
    for tenths in 1..10 {
      outcome = run(answers, secrets, needed * tenths / 10, start: 0)
      expect outcome.bounds.overall <= outcome.bounds.for_start
      learned += Int(first.bounds.for_start < outcome.bounds.overall)
    }
  }

  expect learned >= 10
}

test "with two secrets, the earlier is guessed" (seed: u64) {
  answers = answers_of(List.filled_by(30, at => [u8(at % 7), u8(at)]))
  secrets = random_members(seed, answers.size, 2)
  expect run(answers, secrets, ample_steps).plan.first_guess == secrets[0]
}

test "wherever the effort runs out, the plan is whole and the bound is true" (
  seed: u64,
  steps: u16,
) {
  answers = random_answers(seed, 20, 2, 18)
  (lower_bound, depth) = bounds(answers, steps % 4096)
  expect lower_bound <= fewest_guesses(answers) <= depth <= bounds(answers, 0).1
}

test "the model can't solve a knot, but can without any one member" (seed: u64) {
  answers = random_answers(seed, 16, 1, 70)
  words = answers.map(answer => answer.sounds)
  table = Table.new(answers)
  everything = table.lexicon.everything()
  var search = Search {
    table,
    secrets: everything,
    opening: Ranking.new(table, everything),
    steps_left: ample_steps,
    lower_bound: 1,
    choices: Choices.new(table.size()),
  }

  for limit in [4, 3, 2] {
    :stuck(found) = search.solve(everything, limit) else continue
    secrets = search.learn(found, limit).map(member => words[member])
    expect not can_win(words, secrets, limit)
    expect secrets.all(spared => can_win(words, secrets.filter(other => other != spared), limit))
  }
}

test "words that all differ in the same way have to be tried one by one" {
  answers = answers_of(List.filled_by(6, at => [u8(16 * at)]))
  expect bounds(answers, 0) == (6, 6)
}

test "a hundredth of a unit of effort settles a lesson of vowels, after any turns and any start" (
  seed: u64,
  shape: [u8; 3],
  picks: List<u8>,
  named: u8?,
) {
  answers = vowel_answers(seed, 40 - shape[0] % 40)
  secret = Member(Int(shape[1]) % answers.size)
  secrets =
    turns.remaining(answers, true_turns(answers, secret, picks.first_items(shape[2] % 3))).secrets
  start = named.map(pick => Member(Int(pick) % answers.size))
  outcome = run(answers, secrets, 10_000_000, start)
  expect outcome.steps_left > 1_000_000
  expect outcome.bounds.for_start == Tree.new(answers, outcome.plan, secrets).depth
}

test "there, the depth and the bounds are the model's, on both sides of a family's least size" {
  set_time_limit(120s)
  var beaten = 0, harder = 0
  for seed in 0..24 {
    size = families.min_size - 1 + seed % 3
    answers = vowel_answers(u64(seed), size)
    (secrets, start) = (all_of(answers), Member(seed % answers.size))
    left = secrets.map(secret => Int(secret))
    var player = Player.new(answers)
    (fewest, best) = (player.fewest_guesses(left), player.fewest_starting_with(start, left))
    expect bounds(answers, ample_steps) == (fewest, fewest)

    outcome = run(answers, secrets, ample_steps, start)
    expect outcome.bounds.for_start == best and (outcome.bounds.overall == best) == (fewest == best)
    beaten += Int(fewest < best)
    harder += Int(size < fewest)
  }

  expect beaten > 0 and harder > 0
}

fn add_guesses(edit guesses: Map<List<Size>, Size>, tree: Tree) {
  guesses[tree.candidates.map(secret => Size(secret))] = tree.guess
  for branch in tree.branches { add_guesses(edit guesses, branch.tree) }
}

fn expect_plain_outcome(answers: [Answer], max_steps: Int) {
  expect_plain_outcome_among(answers, all_of(answers), max_steps)
}

fn expect_plain_outcome_among(
  answers: [Answer],
  secrets: [Member],
  max_steps: Int,
  start: Member? = none,
) {
  outcome = run(answers, secrets, max_steps, start)
  tree = Tree.new(answers, outcome.plan, secrets)
  var guesses = Map<List<Size>, Size>()
  if start is none { guesses[secrets.map(secret => Size(secret))] = tree.guess }
  for branch in tree.branches { add_guesses(edit guesses, branch.tree) }
  expect plain.run(
    answers,
    secrets.map(secret => Size(secret)),
    max_steps,
    start.map(named => Size(named)),
  )
    == plain.Outcome {
      guesses,
      lower_bound: outcome.bounds.overall,
      start_bound: outcome.bounds.for_start,
      steps_left: outcome.steps_left,
    }
}

test "the tree, the bound and the steps are the plain search's" (
  seed: u64,
  shape: [u8; 3],
  steps: u16?,
) {
  answers = random_answers(seed, 1 + shape[0] % 40, 1 + shape[1] % 7, max(shape[2], 1))
  expect_plain_outcome(answers, steps.map(few => Int(few)) else 1_000_000)
}

test "so they are for crowded lists, which take a long search" {
  set_time_limit(120s)
  for seed in 0..12 {
    answers = random_answers(u64(seed), 30 + 10 * seed, 1 + seed % 3, u8(40 + 3 * seed))
    expect_plain_outcome(answers, 300_000)
  }
}

test "so they are when a knot is too wide to compare, and is counted afresh as it's narrowed" {
  stem = List.filled(each(500, 900), Sound { voicing: 0, place: 0, manner: 0 })
  answers =
    random_answers(3, 30, 1, 60).map(answer => Answer { ..answer, sounds: stem + answer.sounds })
  expect_plain_outcome(answers, ample_steps)
}

test "so they are for lists that take several tiles, with short words or long" {
  set_time_limit(120s)
  (length, stem_count) = each((3, 20), (5, 12), (11, 12))
  answers = crowded_answers(1, 2600, length, stem_count)
  expect answers.size > 1024
  expect_plain_outcome(answers, 3_000_000)
}

test "so they are when only some of the words can be the secret" (
  seed: u64,
  shape: [u8; 4],
  steps: u16?,
) {
  answers = random_answers(seed, 1 + shape[0] % 40, 1 + shape[1] % 7, max(shape[2], 1))
  secrets = random_members(seed, answers.size, 1 + shape[3] % 30)
  expect_plain_outcome_among(answers, secrets, steps.map(few => Int(few)) else 1_000_000)
}

test "so they are after a named start" (seed: u64, shape: [u8; 5], steps: u16?) {
  answers = random_answers(seed, 1 + shape[0] % 40, 1 + shape[1] % 3, max(shape[2], 1))
  secrets = random_members(seed, answers.size, 1 + shape[3] % 40)
  start = Member(Int(shape[4]) % answers.size)
  expect_plain_outcome_among(answers, secrets, steps.map(few => Int(few)) else 1_000_000, start)
}

test "so they are for lessons of vowels, with or without a start" (
  seed: u64,
  shape: [u8; 2],
  named: u8?,
  steps: u16?,
) {
  answers = vowel_answers(seed, 8 + shape[0] % 5)
  secrets = random_members(seed, answers.size, 48 - shape[1] % 40)
  start = named.map(pick => Member(Int(pick) % answers.size))
  expect_plain_outcome_among(answers, secrets, steps.map(few => Int(few)) else 300_000, start)
}
