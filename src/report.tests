import ./samples { random_tree }

fn name(answer: Answer) -> Text { ([answer.spelling] + answer.alikes).join(" / ") }

test "the total and the hardest secrets are those of playing every game" (seed: u64, longest: u8) {
  (answers, tree) = random_tree(seed, longest)
  games =
    tree.candidates.map(secret => tree.play(answers, secret).map(guess => name(answers[guess])))
  expect total_guesses(tree, answers) == games.sum(game => game.size)
  expect hardest_secrets(tree, answers).lines()[1..].map(line => "{line}")
    == games
      .filter(game => game.size == tree.depth)
      .map(game => "  {game[game.size - 1]}: {game.join(" → ")}")
}
