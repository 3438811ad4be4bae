// The rules of the game: what a student is told about a guess.

// One value of a feature, such as "bilabial". Only its equality with another matters.
pub type Feature = u32

pub data Sound { voicing: Feature, place: Feature, manner: Feature }

// The features in which two sounds match, as one bit each.
pub type Marks = u8 where it < 1 << bits_per_sound

pub const bits_per_sound = 3
pub const voicing_mark: u8 = 0b100
pub const place_mark: u8 = 0b010
pub const manner_mark: u8 = 0b001

// The marks for each sound of a guess. A right guess ends the game, which a reply alone doesn't
// show: "cat" gets full marks when the secret is "cats".
pub type Reply = List<Marks>

pub inline fn compare(guessed: Sound, secret: Sound) -> Marks {
  claim marks_are_true(result, guessed, secret)

  (if guessed.voicing == secret.voicing { voicing_mark } else { 0 })
    | (if guessed.place == secret.place { place_mark } else { 0 })
    | (if guessed.manner == secret.manner { manner_mark } else { 0 })
}

pub fn reply(guess: [Sound], secret: [Sound]) -> Reply {
  claim result == true_reply(guess, secret)
  claim result.size == guess.size
  claim every at, marks in result {
    if at < secret.size { marks_are_true(marks, guess[at], secret[at]) } else { marks == 0 }
  }

  List.filled_by(guess.size, at => if at < secret.size {
    compare(guess[at], secret[at])
  } else {
    0
  })
}

// What `reply` returns, for the claims of other modules.
pub spec fn true_reply(guess: [Sound], secret: [Sound]) -> [Marks] {
  claim result.size == guess.size
  claim every at in 0..guess.size { result[at] == marks_at(guess, secret, at) }

  range_list(0, guess.size).map(at => marks_at(guess, secret, at))
}

pub spec fn marks_at(guess: [Sound], secret: [Sound], at: Int) -> Marks {
  if 0 <= at < min(guess.size, secret.size) { compare(guess[at], secret[at]) } else { 0 }
}

pub spec fn marks_are_true(marks: Marks, guessed: Sound, secret: Sound) -> Bool {
  (marks & voicing_mark != 0) == (guessed.voicing == secret.voicing)
    and (marks & place_mark != 0) == (guessed.place == secret.place)
    and (marks & manner_mark != 0) == (guessed.manner == secret.manner)
}

// Words whose sounds differ at all are told apart by the reply to one of the two. So the words
// that no reply tells apart are just those with equal sounds.
pub proof fn different_words_are_told_apart(a: [Sound], b: [Sound]) {
  claim if reply(a, a) == reply(a, b) and reply(b, a) == reply(b, b) { a == b }
}
