import ./plans { Choice, Plan }
import ./samples { answers_of }

test "a guess that can't be the secret is marked, and a margin shows what's still to come" {
  answers = answers_of([[0], [2], [4], [3]])
  var plan = Plan.new(4)
  plan.put([0, 1, 2, 3], Choice { guess: 0, depth: 3 })
  plan.put([1, 2], Choice { guess: 3, depth: 2 })
  expect draw(Tree.new(answers, plan, [0, 1, 2, 3]), answers, []).join("").lines()[3..] == [
    "Start with w0  (4 left)",
    "├─ V.M → w3  (2 left, just for the clue)",
    "│  ├─ .PM → w1",
    "│  └─ ..M → w2",
    "└─ ..M → w3",
  ]
}

test "after a turn, the tree goes on with the secrets that are left" {
  answers = answers_of([[0], [2], [4], [3]])
  var plan = Plan.new(4)
  plan.put([1, 2], Choice { guess: 1, depth: 2 })
  turns = [Turn { guess: 0, reply: [0b101] }]
  expect draw(Tree.new(answers, plan, [1, 2]), answers, turns).join("").lines()[3..]
    == ["Go on with w1  (2 left)", "└─ V.M → w2"]
}

test "a lone secret is only counted if the guess is another word" {
  answers = answers_of([[0], [2], [3]])
  turns = [Turn { guess: 0, reply: [0b101] }]
  expect draw(Tree.new(answers, Plan.new(3), [1], start: 1), answers, turns).join("").lines()[3..]
    == ["Go on with w1"]
  expect draw(Tree.new(answers, Plan.new(3), [1], start: 2), answers, turns).join("").lines()[3..]
    == ["Go on with w2  (1 left, just for the clue)", "└─ .PM → w1"]
}
