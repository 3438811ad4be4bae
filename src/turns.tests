import ./samples { answers_of, random_answers, true_turns }

test "with no turns, every answer is left" {
  expect remaining(answers_of([[0], [1], [2]]), []) == Remaining { secrets: [0, 1, 2], counts: [] }
}

test "full marks rule out the guess, but not a longer word that starts with it" {
  answers = answers_of([[0, 1], [0, 1, 2], [0], [0, 2]])
  expect remaining(answers, [Turn { guess: 0, reply: [0b111, 0b111] }]).secrets == [1]
}

test "a guess that's repeated leaves the same secrets, or none if its reply changes" {
  answers = answers_of([[0], [1], [2], [4]])
  turn = Turn { guess: 0, reply: [0b101] }
  expect remaining(answers, [turn, turn]) == Remaining { secrets: [2, 3], counts: [2, 2] }
  expect remaining(answers, [turn, Turn { guess: 0, reply: [0b011] }, turn])
    == Remaining { secrets: [], counts: [2, 0, 0] }
}

test "true replies never drop the real secret" (seed: u64, pick: u8, guesses: List<u8>) {
  answers = random_answers(seed, 40, 3, 20)
  secret = Member(Int(pick) % answers.size)
  expect remaining(answers, true_turns(answers, secret, guesses)).secrets.has(secret)
}
