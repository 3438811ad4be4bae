// The wrong guesses of a game in progress, and the secrets that they leave.
import ./answers { Answer, Member, heard, reply }
import ./game { Marks, Reply, manner_mark, place_mark, voicing_mark }
import ./lexicon { is_set, max_answers }

// A wrong guess, and what the students say that they were told.
pub data Turn { guess: Member, reply: Reply }

// The advice is worded differently once there has been a turn.
pub type Phase = new_game | in_progress

pub fn phase_after(turns: [Turn]) -> Phase {
  if turns.is_empty() { :new_game } else { :in_progress }
}

// `counts` has how many secrets were left after each turn.
pub data Remaining { secrets: List<Member>, counts: List<Size> }

// The secret wasn't guessed, and would have given every reply.
pub spec fn fits(answers: [Answer], turns: [Turn], secret: Int) -> Bool {
  every turn in turns {
    secret != turn.guess and heard(answers, turn.guess, secret) == turn.reply
  }
}

// These are just the answers that fit, in the lesson's order.
pub spec fn are_left(secrets: [Member], answers: [Answer], turns: [Turn]) -> Bool {
  is_set(secrets, answers.size) and every secret: Member {
    secrets.has(secret) == (secret < answers.size and fits(answers, turns, secret))
  }
}

pub spec fn count_left(answers: [Answer], turns: [Turn]) -> Int {
  range_list(0, answers.size).count(secret => fits(answers, turns, secret))
}

pub fn remaining(answers: [Answer], turns: [Turn]) -> Remaining {
  require answers.size <= max_answers
  claim are_left(result.secrets, answers, turns)
  claim result.counts.size == turns.size
    and every at, count in result.counts { count == count_left(answers, turns[..at + 1]) }

  var secrets = List.filled_by(answers.size, at => Member(at)), counts = List<Size>()
  for at, turn in turns {
    invariant counts.size == at
      and every i, count in counts { count == count_left(answers, turns[..i + 1]) }

    secrets.retain(secret => turn.allows(answers, secret))
    proof size_is_count(secrets, answers, turns[..at + 1], answers.size)
    counts.push(secrets.size)
  }

  Remaining { secrets, counts }
}

proof fn size_is_count(secrets: [Member], answers: [Answer], turns: [Turn], end: Int) {
  require 0 <= end <= max_answers, is_set(secrets, end)
  require every secret: Member {
    secrets.has(secret) == (secret < end and fits(answers, turns, secret))
  }

  decreases end
  claim secrets.size == range_list(0, end).count(secret => fits(answers, turns, secret))

  if end == 0 { return }
  if fits(answers, turns, end - 1) {
    size_is_count(secrets[..secrets.size - 1], answers, turns, end - 1)
  } else {
    size_is_count(secrets, answers, turns, end - 1)
  }
}

fn Turn.allows(self, answers: [Answer], secret: Member) -> Bool {
  claim result == (secret != @guess and heard(answers, @guess, secret) == @reply)

  secret != @guess and reply(answers, @guess, secret) == @reply
}

// The secret wasn't guessed, and would have given every reply but for one mark of this turn's.
pub spec fn nearly_fits(answers: [Answer], turns: [Turn], secret: Int, mistaken: Int) -> Bool {
  0 <= mistaken < turns.size and every at, turn in turns {
    truth = heard(answers, turn.guess, secret)
    secret != turn.guess
      and if at == mistaken { differ_in_one_mark(turn.reply, truth) } else { turn.reply == truth }
  }
}

pub spec fn differ_in_one_mark(a: [Marks], b: [Marks]) -> Bool {
  a.size == b.size and any at in 0..a.size {
    (a[at] ^ b[at] == voicing_mark or a[at] ^ b[at] == place_mark or a[at] ^ b[at] == manner_mark)
      and every other in 0..a.size { other == at or a[other] == b[other] }
  }
}

// Returns the position of the turn in which changing one mark would make the secret fit.
pub fn mistaken_turn(answers: [Answer], turns: [Turn], secret: Member) -> Int? {
  claim if result is some(at) { nearly_fits(answers, turns, secret, at) }
  claim every at in 0..turns.size {
    if nearly_fits(answers, turns, secret, at) { result == at }
  }

  at = try turns.find_where(turn => not turn.allows(answers, secret))
  would_fit = secret != turns[at].guess
    and is_one_mark_off(turns[at].reply, reply(answers, turns[at].guess, secret))
    and turns[at + 1..].all(turn => turn.allows(answers, secret))
  if would_fit { at } else { none }
}

fn is_one_mark_off(given: [Marks], truth: [Marks]) -> Bool {
  require given.size == truth.size
  claim result == differ_in_one_mark(given, truth)

  var count = 0
  for at, marks in given {
    invariant count >= 0 and (count == 0) == every i in 0..at { given[i] == truth[i] }

    count += (marks ^ truth[at]).count_ones()
  }

  count == 1
}
