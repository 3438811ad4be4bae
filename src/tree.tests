import ./samples { answers_of, plan_of, random_tree }

// Sounds 2 and 4 differ from sound 0 only in place, and sound 1 only in voicing.
fn four_answers() -> List<Answer> { answers_of([[0], [1], [2], [4]]) }

test "candidates that give the same reply share a branch" {
  tree = Tree.new(four_answers(), plan_of(0, [([1], 1), ([2, 3], 3), ([2], 2)]), [0, 1, 2, 3])
  expect tree.branches.map(branch => branch.reply) == [[0b101], [0b011]]
  expect tree.branches.map(branch => branch.tree.candidates) == [[2, 3], [1]]
  expect tree.depth == 3
  expect tree.play(four_answers(), 0) == [0]
  expect tree.play(four_answers(), 2) == [0, 3, 2]
}

test "a guess that has been ruled out keeps every candidate" {
  answers = answers_of([[0], [2], [4], [3]])
  plan = plan_of(0, [([1, 2], 3), ([1], 1), ([2], 2), ([3], 3)])
  secret: Member = each(1, 2)
  expect Tree.new(answers, plan, [0, 1, 2, 3]).play(answers, secret) == [0, 3, secret]
}

test "the depth is that of the longest game, whatever depths the plan gives" {
  plan = plan_of(0, [([1], 1), ([2, 3], each(2, 3)), ([2], 2), ([3], 3)])
  tree = Tree.new(four_answers(), plan, [0, 1, 2, 3])
  expect tree.candidates.map(secret => tree.play(four_answers(), secret).size).max() == tree.depth
  expect tree.branches.map(branch => branch.tree.depth) == [2, 1]
}

test "branches are in the order of their replies, however long" (seed: u64, longest: u8) {
  (_, tree) = random_tree(seed, longest)
  replies = tree.branches.map(branch => branch.reply)
  expect replies == replies.sorted().reversed()
}

test "the first guess comes before the plan's choices, even one for the same candidates" {
  answers = answers_of([[0], [2], [4]])
  expect Tree.new(answers, plan_of(2, [([1, 2], 1)]), [1, 2]).play(answers, 1) == [2, 1]
  expect Tree.new(answers, plan_of(0, [([1, 2], 1)]), [1, 2]).play(answers, 2) == [0, 1, 2]
}
