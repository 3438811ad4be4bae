import ./samples { answers_of, plan_of, random_tree }

fn name(answer: Answer) -> Text { ([answer.spelling] + answer.alikes).join(" / ") }

test "the total and the hardest secrets are those of playing every game" (seed: u64, longest: u8) {
  (answers, tree) = random_tree(seed, longest)
  games =
    tree.candidates.map(secret => tree.play(answers, secret).map(guess => name(answers[guess])))
  expect total_guesses(tree, answers) == games.sum(game => game.size)
  expect hardest_secrets(tree, answers, :new_game).lines()[1..].map(line => "{line}")
    == games
      .filter(game => game.size == tree.depth)
      .map(game => "  {game[game.size - 1]}: {game.join(" → ")}")
}

test "after a turn, the guesses and the secrets are counted from now" {
  answers = answers_of([[0], [2], [4], [3]])
  tree = Tree.new(answers, plan_of(1), [1, 2])
  expect summary(tree, answers, :in_progress)
    == "Every secret is found within 2 more guesses. The average over 2 secrets is 1.50.\n"
  expect hardest_secrets(tree, answers, :in_progress)
    == "The hardest secrets take 2 more guesses:\n  w2: w1 → w2\n"
}
