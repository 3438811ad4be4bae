// Writes what the teacher reads about the game so far, ahead of the advice.
import ./answers { Answer }
import ./lexicon { Member }
import ./outline { reply_text }
import ./turns { Turn }

// `counts` has how many secrets each turn leaves.
pub fn turn_lines(answers: [Answer], turns: [Turn], counts: [Size]) -> Text {
  var text = ""
  for at, turn in turns {
    text.add("{at + 1}. ")
    answers[turn.guess].add_name(edit text)
    text.add("  {reply_text(turn.reply)}  ({counts[at]} left)\n")
  }

  text
}

pub fn right_line(answers: [Answer], number: Int, guess: Member) -> Text {
  var text = "{number}. "
  answers[guess].add_name(edit text)
  text + "  (right)\n"
}

pub fn still_possible(answers: [Answer], secrets: [Member]) -> Text {
  var text = "Still possible:\n"
  for secret in secrets {
    text.add("  ")
    answers[secret].add_name(edit text)
    text.push('\n')
  }

  text
}

pub const nothing_fits = "No word fits all of these replies.\n"
