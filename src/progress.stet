// Writes what the teacher reads about the game so far, ahead of the advice.
import ./answers { Answer, Member, name_of, reply }
import ./outline { reply_text }
import ./turns { Turn, mistaken_turn }

// `counts` has how many secrets each turn leaves.
pub fn turn_lines(answers: [Answer], turns: [Turn], counts: [Size]) -> Text {
  var text = ""
  for at, turn in turns {
    text.add("{at + 1}. ")
    answers[turn.guess].add_name(edit text)
    text.add("  {reply_text(turn.reply)}  ({counts[at]} left)\n")
  }

  text
}

pub fn right_line(answers: [Answer], number: Int, guess: Member) -> Text {
  var text = "{number}. "
  answers[guess].add_name(edit text)
  text + "  (right)\n"
}

const possible_heading = "Still possible:\n"

pub fn still_possible(answers: [Answer], secrets: [Member]) -> Text {
  claim result == possible_heading + secrets.flat_map(secret => possible_line(answers, secret))

  var text: Text = possible_heading
  for secret in secrets {
    text.add("  ")
    answers[secret].add_name(edit text)
    text.push('\n')
  }

  text
}

spec fn possible_line(answers: [Answer], secret: Member) -> List<u8> {
  "  ".bytes + name_of(answers, secret) + "\n".bytes
}

const no_fit = "No word fits all of these replies.\n"
const near_misses_heading = "These would fit if one mark were different:\n"

pub fn nothing_fits(answers: [Answer], turns: [Turn]) -> Text {
  var lines = ""
  for secret, answer in answers {
    at = mistaken_turn(answers, turns, Member(secret)) else continue
    truth = reply(answers, turns[at].guess, Member(secret))
    lines.add("  ")
    answer.add_name(edit lines)
    lines.add(": guess {at + 1} would get {reply_text(truth)}\n")
  }

  if lines.is_empty() { no_fit } else { no_fit + near_misses_heading + lines }
}
