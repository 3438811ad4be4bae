// Reads the game so far, as the teacher gives it on the command line.
import ./answers { Answer }
import ./game { Marks, manner_mark, place_mark, voicing_mark }
import ./lesson { split_fields, visible }
import ./lexicon { Member }
import ./turns { Turn }

pub type Problem =
  | control_character
  | no_word
  | unknown_word(Text)
  | no_reply
  | bad_marks(Text)
  | wrong_group_count(spelling: Text, sound_count: Size)

// Turns are numbered from 1.
pub data BadGuess { number: Int, problem: Problem }

pub fn Problem.message(self) -> Text {
  match self {
    :control_character => "it has a control character"
    :no_word => "expected a word"
    :unknown_word(spelling) => "\"{spelling}\" isn't one of the lesson's words"
    :no_reply => "expected a reply after the word"
    :bad_marks(group) =>
      "\"{group}\" isn't a group of marks, which is V or a dot, P or a dot, and M or a dot"
    :wrong_group_count(spelling, sound_count) =>
      "\"{spelling}\" needs {sound_count.with_noun("group")} of marks, one for each sound"
  }
}

pub fn parse(answers: [Answer], guesses: [Text]) -> List<Turn> {
  if guesses.is_empty() { return [] }  // Indexing the spellings takes time.
  members = by_spelling(answers)
  var turns = List<Turn>()
  for at, typed in guesses {
    turn = parse_turn(answers, members, typed) catch problem {
      fail BadGuess { number: at + 1, problem }
    }

    turns.push(turn)
  }

  turns
}

fn by_spelling(answers: [Answer]) -> Map<Text, Member> {
  var members = Map<Text, Member>()
  for member, answer in answers {
    members[visible(answer.spelling)] = Member(member)
    for alike in answer.alikes { members[visible(alike)] = Member(member) }
  }

  members
}

fn parse_turn(answers: [Answer], members: Map<Text, Member>, typed: Str) -> Turn {
  fields = (split_fields(typed) else fail Problem.control_character).map(visible)
  spelling = fields.first() else fail Problem.no_word
  guess = members.get(spelling) else fail Problem.unknown_word(spelling)
  if fields.size == 1 { fail Problem.no_reply }
  reply = fields[1..].map(group => parse_marks(group) else fail Problem.bad_marks(group))
  sound_count = answers[guess].sounds.size
  if reply.size != sound_count { fail Problem.wrong_group_count(spelling, sound_count) }
  Turn { guess, reply }
}

fn parse_marks(group: [u8]) -> Marks? {
  [voicing, place, manner] = group else return none
  (try parse_mark(voicing, 'v', voicing_mark))
    | (try parse_mark(place, 'p', place_mark))
    | (try parse_mark(manner, 'm', manner_mark))
}

fn parse_mark(typed: u8, letter: u8, mark: Marks) -> Marks? {
  if typed == '.' { 0 } else if typed.lower_ascii() == letter { mark } else { none }
}
