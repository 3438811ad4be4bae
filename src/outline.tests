import ./samples { answers_of, plan_of }

test "a guess that can't be the secret is marked, and a margin shows what's still to come" {
  answers = answers_of([[0], [2], [4], [3]])
  plan = plan_of(0, [([1, 2], 3)])
  expect draw(Tree.new(answers, plan, [0, 1, 2, 3]), answers, :new_game).join("").lines()[3..] == [
    "Start with w0  (4 left)",
    "├─ V.M → w3  (2 left, just for the clue)",
    "│  ├─ .PM → w1",
    "│  └─ ..M → w2",
    "└─ ..M → w3",
  ]
}

test "after a turn, the tree goes on with the secrets that are left" {
  answers = answers_of([[0], [2], [4], [3]])
  expect draw(Tree.new(answers, plan_of(1), [1, 2]), answers, :in_progress).join("").lines()[3..]
    == ["Go on with w1  (2 left)", "└─ V.M → w2"]
}

test "a lone secret is only counted if the guess is another word" {
  answers = answers_of([[0], [2], [3]])
  expect draw(Tree.new(answers, plan_of(1), [1]), answers, :in_progress).join("").lines()[3..]
    == ["Go on with w1"]
  expect draw(Tree.new(answers, plan_of(2), [1]), answers, :in_progress).join("").lines()[3..]
    == ["Go on with w2  (1 left, just for the clue)", "└─ .PM → w1"]
}
