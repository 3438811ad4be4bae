// These compare the search with the model in exhaustive.tests: first with any first guess, then
// after a named start, and then on families. same_as_plain.tests compares it step for step.
import ./exhaustive { Player, can_win, fewest_guesses }
import ./samples {
  all_of, ample_steps, answers_of, crowded_answers, random_answers, random_members, true_turns,
  vowel_answers,
}
import ./tree { Tree }
import ./turns

// Returns the search's lower bound, and the depth of its tree.
fn bounds(answers: [Answer], max_steps: Int) -> (Int, Int) {
  bounds_among(answers, all_of(answers), max_steps)
}

fn bounds_among(answers: [Answer], secrets: [Member], max_steps: Int) -> (Int, Int) {
  outcome = run(answers, secrets, max_steps)
  (outcome.bounds.overall, Tree.new(answers, outcome.plan, secrets).depth)
}

test "the search finds the model's depth, even where the greedy plan doesn't" {
  set_time_limit(120s)
  var improved = 0, refuted = 0
  for seed in 0..300 {
    answers = random_answers(u64(seed), 1 + seed % 29, 1 + seed % 2, u8(20 + seed % 61))
    fewest = fewest_guesses(answers)
    expect bounds(answers, ample_steps) == (fewest, fewest)

    (counted, greedy) = bounds(answers, 0)
    improved += Int(fewest < greedy)
    refuted += Int(counted < fewest)
  }

  // These show that the cases were hard enough to need the search.
  expect improved >= 5 and refuted >= 50
}

test "the search finds the model's depth for crowded words, on both sides of each edge of a block" {
  set_time_limit(120s)
  var improved = 0, refuted = 0
  for seed, length in [1, 2, 3, 4, 5, 6, 9, 10, 11, 14, 15, 16, 20, 25] {
    for count in [40, 70, 110] {
      answers = crowded_answers(u64(seed), count, Size(length), 2 + seed % 3)
      (lower_bound, depth) = bounds(answers, ample_steps)
      var player = Player.new(answers)
      everything = List.filled_by(answers.size, at => at)
      expect lower_bound == depth
      expect player.can_win(everything, depth) and not player.can_win(everything, depth - 1)

      (counted, greedy) = bounds(answers, 0)
      improved += Int(depth < greedy)
      refuted += Int(counted < depth)
    }
  }

  expect improved >= 3 and refuted >= 10
}

test "the search finds the model's depth when some words can't be the secret, but give clues" {
  set_time_limit(120s)
  var improved = 0, refuted = 0, easier = 0
  for seed in 0..240 {
    answers = if seed % 2 == 0 {
      random_answers(u64(seed), 50, 1 + seed % 3, u8(20 + seed % 61))
    } else {
      crowded_answers(u64(seed), 50, 1 + seed % 7, 2)
    }

    secrets = random_members(u64(seed), answers.size, 1 + seed % 37)
    (lower_bound, depth) = bounds_among(answers, secrets, ample_steps)
    var player = Player.new(answers)
    left = secrets.map(secret => Int(secret))
    expect lower_bound == depth
    expect player.can_win(left, depth) and (depth == 1 or not player.can_win(left, depth - 1))

    (counted, greedy) = bounds_among(answers, secrets, 0)
    expect counted <= depth <= greedy
    improved += Int(depth < greedy)
    refuted += Int(counted < depth)
    easier += Int(depth < bounds(secrets.map(secret => answers[secret]), ample_steps).1)
  }

  expect improved >= 3 and refuted >= 20 and easier >= 10
}

test "wherever the effort runs out, the plan is whole and the bound is true" (
  seed: u64,
  steps: u16,
) {
  answers = random_answers(seed, 20, 2, 18)
  (lower_bound, depth) = bounds(answers, steps % 4096)
  expect lower_bound <= fewest_guesses(answers) <= depth <= bounds(answers, 0).1
}

test "with two secrets, the earlier is guessed" (seed: u64) {
  answers = answers_of(List.filled_by(30, at => [u8(at % 7), u8(at)]))
  secrets = random_members(seed, answers.size, 2)
  expect run(answers, secrets, ample_steps).plan.first_guess == secrets[0]
}

test "the model can't solve a knot, but can without any one member" (seed: u64) {
  answers = random_answers(seed, 16, 1, 70)
  words = answers.map(answer => answer.sounds)
  table = Table.new(answers)
  everything = table.lexicon.everything()
  var search = Search {
    table,
    secrets: everything,
    opening: Ranking.new(table, everything),
    steps_left: ample_steps,
    lower_bound: 1,
    choices: Choices.new(table.size()),
  }

  for limit in [4, 3, 2] {
    :stuck(found) = search.solve(everything, limit) else continue
    secrets = search.learn(found, limit).map(member => words[member])
    expect not can_win(words, secrets, limit)
    expect secrets.all(spared => can_win(words, secrets.filter(other => other != spared), limit))
  }
}

test "after a named start, the depth is the model's, and is only the bound if no start beats it" {
  set_time_limit(120s)
  var improved = 0, refuted = 0, beaten = 0, unbeaten = 0, wasted = 0
  for seed in 0..240 {
    answers = if seed % 2 == 0 {
      random_answers(u64(seed), 40, 1 + seed % 3, u8(20 + seed % 61))
    } else {
      crowded_answers(u64(seed), 40, 1 + seed % 7, 2)
    }

    secrets = random_members(u64(seed), answers.size, 1 + seed % 43)
    left = secrets.map(secret => Int(secret))
    var player = Player.new(answers)
    fewest = player.fewest_guesses(left)
    for start in random_members(u64(seed + 1), answers.size, 5) {
      best = player.fewest_starting_with(start, left)
      outcome = run(answers, secrets, ample_steps, start)
      tree = Tree.new(answers, outcome.plan, secrets)
      expect (tree.guess, tree.depth, outcome.bounds.for_start) == (start, best, best)
      expect outcome.bounds.overall <= fewest
        and (outcome.bounds.overall == best) == (fewest == best)

      first = run(answers, secrets, 0, start)
      improved += Int(best < Tree.new(answers, first.plan, secrets).depth)
      refuted += Int(first.bounds.for_start < best)
      beaten += Int(fewest < best)
      unbeaten += Int(first.bounds.overall < outcome.bounds.overall)
      wasted += Int(tree.branches.any(branch => branch.tree.candidates == secrets))
    }
  }

  expect [improved, refuted, beaten, unbeaten, wasted].all(count => count >= 10)
}

test "wherever the effort runs out after a named start, the plan is whole and both bounds are true" (
  seed: u64,
  pick: u8,
  steps: u16,
) {
  answers = random_answers(seed, 24, 1 + pick % 2, 40)
  (secrets, start) = (all_of(answers), Member(Int(pick) % answers.size))
  outcome = run(answers, secrets, steps, start)
  left = secrets.map(secret => Int(secret))
  var player = Player.new(answers)
  expect outcome.bounds.overall <= player.fewest_guesses(left)
  expect outcome.bounds.overall
    <= outcome.bounds.for_start
    <= player.fewest_starting_with(start, left)
    <= Tree.new(answers, outcome.plan, secrets).depth
}

test "a bound that's learned for every start counts for the named one, if the effort runs out" {
  var learned = 0
  for seed in 0..40 {
    answers = crowded_answers(u64(seed), 110, 1 + seed % 3, 2)
    secrets = all_of(answers)
    first = run(answers, secrets, 0, start: 0)
    needed = ample_steps - run(answers, secrets, ample_steps, start: 0).steps_left
    for tenths in 1..10 {
      outcome = run(answers, secrets, needed * tenths / 10, start: 0)
      expect outcome.bounds.overall <= outcome.bounds.for_start
      learned += Int(first.bounds.for_start < outcome.bounds.overall)
    }
  }

  expect learned >= 10
}

test "words that all differ in the same way have to be tried one by one" {
  answers = answers_of(List.filled_by(6, at => [u8(16 * at)]))
  expect bounds(answers, 0) == (6, 6)
}

test "a hundredth of a unit of effort settles a lesson of vowels, after any turns and any start" (
  seed: u64,
  shape: [u8; 3],
  picks: List<u8>,
  named: u8?,
) {
  answers = vowel_answers(seed, 40 - shape[0] % 40)
  secret = Member(Int(shape[1]) % answers.size)
  secrets =
    turns.remaining(answers, true_turns(answers, secret, picks.first_items(shape[2] % 3))).secrets
  start = named.map(pick => Member(Int(pick) % answers.size))
  outcome = run(answers, secrets, 10_000_000, start)
  expect outcome.steps_left > 1_000_000
  expect outcome.bounds.for_start == Tree.new(answers, outcome.plan, secrets).depth
}

test "for vowels, the depth and the bounds are the model's, on both sides of a family's least size" {
  set_time_limit(120s)
  var beaten = 0, harder = 0
  for seed in 0..24 {
    size = families.min_size - 1 + seed % 3
    answers = vowel_answers(u64(seed), size)
    (secrets, start) = (all_of(answers), Member(seed % answers.size))
    left = secrets.map(secret => Int(secret))
    var player = Player.new(answers)
    (fewest, best) = (player.fewest_guesses(left), player.fewest_starting_with(start, left))
    expect bounds(answers, ample_steps) == (fewest, fewest)

    outcome = run(answers, secrets, ample_steps, start)
    expect outcome.bounds.for_start == best and (outcome.bounds.overall == best) == (fewest == best)
    beaten += Int(fewest < best)
    harder += Int(size < fewest)
  }

  expect beaten > 0 and harder > 0
}
