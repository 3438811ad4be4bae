import ./replies { Table }
import ./samples { random_answers }
import ./search

fn random_tree(seed: u64, longest: u8) -> (List<Answer>, Tree) {
  answers = random_answers(seed, 30, 1 + longest % 50, 1 + longest % 5)
  tree = Tree.new(answers, search.run(Table.new(answers), 0).plan)
  (answers, tree)
}

fn name(answer: Answer) -> Text { ([answer.spelling] + answer.alikes).join(" / ") }

test "the total and the hardest secrets are those of playing every game" (seed: u64, longest: u8) {
  (answers, tree) = random_tree(seed, longest)
  games =
    tree.candidates.map(secret => tree.play(answers, secret).map(guess => name(answers[guess])))
  expect total_guesses(tree, answers) == games.sum(game => game.size)
  expect hardest_secrets(tree, answers).lines()[1..].map(line => "{line}")
    == games
      .filter(game => game.size == tree.depth)
      .map(game => "  {game[game.size - 1]}: {game.join(" → ")}")
}

test "branches are in the order of their replies, however long" (seed: u64, longest: u8) {
  (_, tree) = random_tree(seed, longest)
  replies = tree.branches.map(branch => branch.reply)
  expect by_reply(tree.branches).map(at => replies[at]) == replies.sorted().reversed()
}
