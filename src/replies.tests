import ./samples { answers_of, random_answers }

// The plain version numbers a guess's replies by looking through those that it has seen.
fn expect_plain_replies(answers: [Answer]) {
  table = Table.new(answers)
  for guess in 0..answers.size {
    var seen = List<game.Reply>()
    for secret in 0..answers.size {
      if secret == guess {
        expect table.reply(guess, secret) == right
        continue
      }

      reply = game.reply(answers[guess].sounds, answers[secret].sounds)
      seen.push_unique(reply)
      expect seen.find(reply) == Int(table.reply(guess, secret)) - 1
    }
  }
}

test "the table agrees with the rule" (seed: u64) {
  expect_plain_replies(random_answers(seed, 12, 8, 6))
}

test "the table agrees with the rule on both sides of a tile's edge" {
  expect_plain_replies(random_answers(1, 120, 4, 18)[..each(0, 1, 31, 32, 33, 65)])
}

test "long words are told apart by one sound, wherever it is" {
  expect_plain_replies(
    answers_of(List.filled_by(41, odd => List.filled_by(40, at => u8(Int(at == odd)))))
  )
}

test "a longer secret that starts with the guess isn't right" {
  table = Table.new(answers_of([[1, 2], [1, 2, 3]]))
  expect table.reply(0, 0) == right and table.reply(0, 1) != right
}
