// Reads the game so far and the word to try next, as the teacher gives them on the command line.
import ./answers { Answer, Member, reply }
import ./game { Marks, manner_mark, place_mark, voicing_mark }
import ./lesson { split_fields, visible }
import ./turns { Turn, fits }

// `start` is the word to try next.
pub data Request { history: History, start: Member? = none }

// The secret is left out unless it has been guessed, so nothing that's made from this can give it
// away.
pub data History { turns: List<Turn>, right_guess: Member? = none }

pub type Problem =
  | control_character
  | no_word
  | unknown_word(Text)
  | no_reply
  | reply_and_secret
  | bad_marks(Text)
  | wrong_group_count(spelling: Text, sound_count: Size)
  | game_over

// Turns are numbered from 1.
pub data BadGuess { number: Int, problem: Problem }

pub data BadStart { problem: Problem }

// The class may be watching, so these hold nothing of what was typed.
pub table BadSecret | message: Text {
  control_character | "it {has_control_character}"
  unknown_word      | "it {is_unknown}"
  no_guess          | "it needs at least one --guess"
}

const has_control_character = "has a control character"
const is_unknown = "isn't one of the lesson's words"

pub fn Problem.message(self) -> Text {
  match self {
    :control_character => "it {has_control_character}"
    :no_word => "expected a word"
    :unknown_word(spelling) => "\"{spelling}\" {is_unknown}"
    :no_reply => "expected a reply after the word, since there's no --secret"
    :reply_and_secret => "expected just a word, since --secret gives the replies"
    :bad_marks(group) =>
      "\"{group}\" isn't a group of marks, which is V or a dot, P or a dot, and M or a dot"
    :wrong_group_count(spelling, sound_count) =>
      "\"{spelling}\" needs {sound_count.with_noun("group")} of marks, one for each sound"
    :game_over => "the game has already been won"
  }
}

pub fn parse(answers: [Answer], guesses: [Text], secret: Text?, start: Text?) -> Request {
  if guesses.is_empty() {
    if secret is not none { fail BadSecret.no_guess }

    // With no word to look up, a large lesson needn't be indexed.
    if start is none { return Request { history: History { turns: [] } } }
  }

  members = by_spelling(answers)
  hidden = secret.map(typed => parse_secret(members, typed))
  history = parse_guesses(answers, members, guesses, hidden)
  Request { history, start: start.map(typed => parse_start(members, typed)) }
}

fn by_spelling(answers: [Answer]) -> Map<Text, Member> {
  var members = Map<Text, Member>()
  for member, answer in answers {
    members[visible(answer.spelling)] = Member(member)
    for alike in answer.alikes { members[visible(alike)] = Member(member) }
  }

  members
}

// Returns none if there's a control character.
fn fields_of(typed: Str) -> List<Text>? { (try split_fields(typed)).map(visible) }

fn parse_secret(members: Map<Text, Member>, typed: Str) -> Member {
  fields = fields_of(typed) else fail BadSecret.control_character
  members.get(fields.join(" ")) else fail BadSecret.unknown_word
}

fn parse_start(members: Map<Text, Member>, typed: Str) -> Member {
  fields = fields_of(typed) else fail BadStart { problem: :control_character }
  spelling = fields.join(" ")
  members.get(spelling) else fail BadStart { problem: :unknown_word(spelling) }
}

fn parse_guesses(
  answers: [Answer],
  members: Map<Text, Member>,
  guesses: [Text],
  secret: Member?,
) -> History {
  // The real secret is never dropped, and the history only holds it once it has been guessed.
  claim if succeeds and secret is some(hidden) { fits(answers, result.turns, hidden) }
  claim if succeeds {
    match result.right_guess {
      some(guess) => guess == secret and result.turns.size == guesses.size - 1
      none => result.turns.size == guesses.size
    }
  }

  var history = History { turns: [] }
  for at, typed in guesses {
    if history.right_guess is not none { fail BadGuess { number: at + 1, problem: :game_over } }
    turn = parse_turn(answers, members, typed, secret) catch problem {
      fail BadGuess { number: at + 1, problem }
    }

    if turn.guess == secret { history.right_guess = turn.guess } else { history.turns.push(turn) }
  }

  history
}

fn parse_turn(answers: [Answer], members: Map<Text, Member>, typed: Str, secret: Member?) -> Turn {
  fields = fields_of(typed) else fail Problem.control_character
  spelling = fields.first() else fail Problem.no_word
  guess = members.get(spelling) else fail Problem.unknown_word(spelling)
  groups = fields[1..]
  if secret is some(hidden) {
    if not groups.is_empty() { fail Problem.reply_and_secret }
    return Turn { guess, reply: reply(answers, guess, hidden) }
  }

  if groups.is_empty() { fail Problem.no_reply }
  marks = groups.map(group => parse_marks(group) else fail Problem.bad_marks(group))
  sound_count = answers[guess].sounds.size
  if marks.size != sound_count { fail Problem.wrong_group_count(spelling, sound_count) }
  Turn { guess, reply: marks }
}

fn parse_marks(group: [u8]) -> Marks? {
  [voicing, place, manner] = group else return none
  (try parse_mark(voicing, 'v', voicing_mark))
    | (try parse_mark(place, 'p', place_mark))
    | (try parse_mark(manner, 'm', manner_mark))
}

fn parse_mark(typed: u8, letter: u8, mark: Marks) -> Marks? {
  if typed == '.' { 0 } else if typed.lower_ascii() == letter { mark } else { none }
}
