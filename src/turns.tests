import ./samples { all_of, answers_of, random_answers, true_turns }

test "with no turns, every answer is left" {
  expect remaining(answers_of([[0], [1], [2]]), []) == Remaining { secrets: [0, 1, 2], counts: [] }
}

test "full marks rule out the guess, but not a longer word that starts with it" {
  answers = answers_of([[0, 1], [0, 1, 2], [0], [0, 2]])
  expect remaining(answers, [Turn { guess: 0, reply: [0b111, 0b111] }]).secrets == [1]
}

test "a guess that's repeated leaves the same secrets, or none if its reply changes" {
  answers = answers_of([[0], [1], [2], [4]])
  turn = Turn { guess: 0, reply: [0b101] }
  expect remaining(answers, [turn, turn]) == Remaining { secrets: [2, 3], counts: [2, 2] }
  expect remaining(answers, [turn, Turn { guess: 0, reply: [0b011] }, turn])
    == Remaining { secrets: [], counts: [2, 0, 0] }
}

test "true replies never drop the real secret" (seed: u64, pick: u8, guesses: List<u8>) {
  answers = random_answers(seed, 40, 3, 20)
  secret = Member(Int(pick) % answers.size)
  expect remaining(answers, true_turns(answers, secret, guesses)).secrets.has(secret)
}

test "a word that was guessed isn't suggested, before or after the mistaken turn" {
  answers = answers_of([[0], [1]])
  (mistaken, own) = (Turn { guess: 0, reply: [0b111] }, Turn { guess: 1, reply: [0b111] })
  expect mistaken_turn(answers, [mistaken], 1) == 0
  expect mistaken_turn(
    answers,
    if each(true, false) { [own, mistaken] } else { [mistaken, own] },
    1,
  ) is none
  expect mistaken_turn(answers, [Turn { guess: 1, reply: [0b011] }], 1) is none
}

test "two marks are too many, in one group, one reply or two turns" {
  answers = answers_of([[0, 0], [1, 1]])
  slip = Turn { guess: 0, reply: [0b011, 0b001] }
  expect mistaken_turn(answers, [slip], 1) == 0
  expect mistaken_turn(answers, [slip, slip], 1) is none
  expect mistaken_turn(answers, [Turn { guess: 0, reply: [0b011, 0b000] }], 1) is none
  expect mistaken_turn(answers, [Turn { guess: 0, reply: [0b001, 0b001] }], 1) is none
}

test "a turn is mistaken just when changing one of its marks leaves the secret" (
  seed: u64,
  pick: u8,
  guesses: [u8; 3],
  slip: u8,
) {
  answers = random_answers(seed, 25, 2, 20)
  var turns = true_turns(answers, Member(Int(pick) % answers.size), guesses)
  if turns.is_empty() { return }
  turns[Int(slip) % turns.size].reply[0] ^= slip / 32

  var expected = Map<Member, Int>()
  for at, turn in turns {
    for mark in 0..3 * turn.reply.size {
      var changed = copy turns
      changed[at].reply[mark / 3] ^= u8(1) << (mark % 3)
      for secret in remaining(answers, changed).secrets { expected[secret] = at }
    }
  }

  for secret in all_of(answers) {
    expect mistaken_turn(answers, turns, secret) == expected.get(secret)
  }
}
