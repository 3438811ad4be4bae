// The wrong guesses of a game in progress, and the secrets that they leave.
import ./answers { Answer, heard, reply }
import ./game { Reply }
import ./lexicon { Member, is_set, max_answers }

// A wrong guess, and what the students say that they were told.
pub data Turn { guess: Member, reply: Reply }

// `counts` has how many secrets were left after each turn.
pub data Remaining { secrets: List<Member>, counts: List<Size> }

// The secret wasn't guessed, and would have given every reply.
pub spec fn fits(answers: [Answer], turns: [Turn], secret: Int) -> Bool {
  every turn in turns {
    secret != turn.guess and heard(answers, turn.guess, secret) == turn.reply
  }
}

// These are just the answers that fit, in the lesson's order.
pub spec fn are_left(secrets: [Member], answers: [Answer], turns: [Turn]) -> Bool {
  is_set(secrets, answers.size) and every secret: Member {
    secrets.has(secret) == (secret < answers.size and fits(answers, turns, secret))
  }
}

pub fn remaining(answers: [Answer], turns: [Turn]) -> Remaining {
  require answers.size <= max_answers
  claim are_left(result.secrets, answers, turns)
  claim result.counts.size == turns.size

  var secrets = List.filled_by(answers.size, at => Member(at)), counts = List<Size>()
  for turn in turns {
    secrets.retain(
      secret => secret != turn.guess and reply(answers, turn.guess, secret) == turn.reply
    )
    counts.push(secrets.size)
  }

  Remaining { secrets, counts }
}
