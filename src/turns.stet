// The wrong guesses of a game in progress, and the secrets that they leave.
import ./answers { Answer, heard, reply }
import ./game { Marks, Reply }
import ./lexicon { Member, is_set, max_answers }

// A wrong guess, and what the students say that they were told.
pub data Turn { guess: Member, reply: Reply }

// `counts` has how many secrets were left after each turn.
pub data Remaining { secrets: List<Member>, counts: List<Size> }

// The secret wasn't guessed, and would have given every reply.
pub spec fn fits(answers: [Answer], turns: [Turn], secret: Int) -> Bool {
  every turn in turns {
    secret != turn.guess and heard(answers, turn.guess, secret) == turn.reply
  }
}

// These are just the answers that fit, in the lesson's order.
pub spec fn are_left(secrets: [Member], answers: [Answer], turns: [Turn]) -> Bool {
  is_set(secrets, answers.size) and every secret: Member {
    secrets.has(secret) == (secret < answers.size and fits(answers, turns, secret))
  }
}

pub fn remaining(answers: [Answer], turns: [Turn]) -> Remaining {
  require answers.size <= max_answers
  claim are_left(result.secrets, answers, turns)
  claim result.counts.size == turns.size

  var secrets = List.filled_by(answers.size, at => Member(at)), counts = List<Size>()
  for turn in turns {
    secrets.retain(secret => turn.allows(answers, secret))
    counts.push(secrets.size)
  }

  Remaining { secrets, counts }
}

fn Turn.allows(self, answers: [Answer], secret: Member) -> Bool {
  secret != @guess and reply(answers, @guess, secret) == @reply
}

// Returns the position of the turn in which changing one mark would make the secret fit.
pub fn mistaken_turn(answers: [Answer], turns: [Turn], secret: Member) -> Int? {
  at = try turns.find_where(turn => not turn.allows(answers, secret))
  would_fit = secret != turns[at].guess
    and is_one_mark_off(turns[at].reply, reply(answers, turns[at].guess, secret))
    and turns[at + 1..].all(turn => turn.allows(answers, secret))
  if would_fit { at } else { none }
}

fn is_one_mark_off(given: [Marks], truth: [Marks]) -> Bool {
  require given.size == truth.size

  var count = 0
  for at, marks in given { count += (marks ^ truth[at]).count_ones() }
  count == 1
}
