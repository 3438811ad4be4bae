import ./game
import ./samples { answers_of, random_answers }

// Reads a reply down the guess's lane.
fn Sheet.reply(self, lexicon: Lexicon, guess: Member, secret: Member) -> game.Reply {
  lane = Size(@lanes[guess])
  List.filled_by(lexicon.lengths[guess], position => {
    if position >= @reach { return 0 }
    var marks: u8 = 0
    for bit in 0..bits_per_sound {
      column = first_column(position) + bit
      row = @tile(lane / tile_lanes)[@first_rows[column] + lexicon.value(secret, column)]
      marks |= u8(Int(has_lane([row], lane % tile_lanes))) << bit
    }

    game.Marks(marks)
  })
}

fn expect_plain_replies(answers: [Answer], secrets: [Member]) {
  table = Table.new(answers)
  for sheet in table.sheets {
    for secret in secrets.filter(secret => answers[secret].sounds.size <= sheet.reach) {
      for guess in table.lexicon.everything().filter(guess => guess != secret) {
        expect sheet.reply(table.lexicon, guess, secret)
          == game.reply(answers[guess].sounds, answers[secret].sounds)
      }
    }
  }
}

fn expect_all_plain_replies(answers: [Answer]) {
  expect_plain_replies(answers, List.filled_by(answers.size, at => Member(at)))
}

test "every sheet agrees with the rule" (seed: u64, sound_count: u8) {
  expect_all_plain_replies(random_answers(seed, 12, 8, max(sound_count, 1)))
}

test "the table agrees with the rule on both sides of a tile's edge" {
  answers = random_answers(1, 900, 4, 40)[..each(511, 512, 513)]
  expect_plain_replies(answers, [0, 1, 2, 3, 4, 5, 510])
}

test "the table tells long words apart by one sound, wherever it is" {
  expect_all_plain_replies(
    answers_of(List.filled_by(41, odd => List.filled_by(40, at => u8(Int(at == odd)))))
  )
}

test "in the table, a longer secret that starts with the guess isn't right" {
  table = Table.new(answers_of([[1, 2], [1, 2, 3]]))
  var lanes = [[u64.max_value(); 8]]
  table.sheet(3).keep_telling_apart(table.lexicon, [0, 1], edit lanes)
  expect has_lane(lanes, 0)
}
