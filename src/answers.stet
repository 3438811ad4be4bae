// Gathers the words that no reply can tell apart. The rest of the program treats each group as one
// answer, and names it by its position in the list.
import ./game { Marks, Reply, Sound, true_reply }
import ./lesson { Word }

// `spelling` is the first word's, and `alikes` has those of the rest.
pub data Answer { sounds: List<Sound>, spelling: Text, alikes: List<Text> = [] }

// An answer's position in the list. A set of candidates lists its members in ascending order.
pub type Member = u16

// The answers are in the order of their first words.
pub fn group(take words: List<Word>) -> List<Answer> {
  claim every word in old words {
    any answer in result { answer.sounds == word.sounds }
  }

  claim every answer in result {
    [answer.spelling] + answer.alikes
      == (old words).filter(word => word.sounds == answer.sounds).map(word => word.spelling)
  }

  claim all_sound_different(result)

  firsts = find_firsts(words)
  spec all = words
  var answers = List<Answer>(), places = List<Int>()
  answers.reserve(words.size)
  for at, word in take words {
    invariant places.size == at and answers.size <= at
    invariant every i in 0..at {
      0 <= places[i] < answers.size and answers[places[i]].sounds == all[i].sounds
    }

    invariant every answer in answers {
      [answer.spelling] + answer.alikes
        == all[..at].filter(other => other.sounds == answer.sounds).map(other => other.spelling)
    }

    invariant every j in 0..answers.size {
      every i in 0..j { answers[i].sounds != answers[j].sounds }
    }

    place = if firsts[at] < at { places[firsts[at]] } else { answers.size }
    places.push(place)
    if place < answers.size {
      answers[place].alikes.push(word.spelling)
    } else {
      answers.push(Answer { sounds: word.sounds, spelling: word.spelling })
    }
  }

  answers
}

// Returns the position of the first word that has each one's sounds.
fn find_firsts(words: [Word]) -> List<Int> {
  claim result.size == words.size
  claim every at in 0..words.size { is_first_like(words, result[at], at) }

  var seen = Map<[Sound], Int>(), firsts = List<Int>()
  seen.reserve(words.size)
  for at, word in words {
    invariant firsts.size == at
    invariant every i in 0..at {
      is_first_like(words, firsts[i], i) and seen.get(words[i].sounds[..]) == firsts[i]
    }

    invariant every sounds, first in seen { 0 <= first < at and words[first].sounds == sounds }

    firsts.push(seen.get_or_insert(word.sounds[..], at))
  }

  firsts
}

spec fn is_first_like(words: [Word], first: Int, at: Int) -> Bool {
  0 <= first <= at < words.size
    and words[first].sounds == words[at].sounds
    and every i in 0..first { words[i].sounds != words[at].sounds }
}

pub spec fn all_sound_different(answers: [Answer]) -> Bool {
  every j in 0..answers.size {
    every i in 0..j { answers[i].sounds != answers[j].sounds }
  }
}

pub spec fn sounds_of(answers: [Answer], member: Int) -> [Sound] {
  if 0 <= member < answers.size { answers[member].sounds } else { [] }
}

// What a student is told about a wrong guess.
pub spec fn heard(answers: [Answer], guess: Int, secret: Int) -> [Marks] {
  opaque

  true_reply(sounds_of(answers, guess), sounds_of(answers, secret))
}

pub fn reply(answers: [Answer], guess: Member, secret: Member) -> Reply {
  claim result == heard(answers, guess, secret)
  claim result.size == answers[guess].sounds.size
  claim every at, marks in result {
    match answers[secret].sounds.get(at) {
      some(hidden) => game.marks_are_true(marks, answers[guess].sounds[at], hidden)
      none => marks == 0
    }
  }

  game.reply(answers[guess].sounds, answers[secret].sounds)
}

// After this guess, a student can't tell which of the two is the secret.
pub spec fn confuses(answers: [Answer], guess: Int, a: Int, b: Int) -> Bool {
  opaque

  (a == guess) == (b == guess) and heard(answers, guess, a) == heard(answers, guess, b)
}

// The guess leaves each of the secrets by itself, so that one more guess is enough.
pub spec fn separates(answers: [Answer], guess: Int, secrets: [Member]) -> Bool {
  every a in secrets {
    every b in secrets { a == b or not confuses(answers, guess, a, b) }
  }
}

// The guess gets the same reply from all of the secrets.
pub spec fn leaves_whole(answers: [Answer], guess: Int, secrets: [Member]) -> Bool {
  every secret in secrets { confuses(answers, guess, secrets[0], secret) }
}

pub spec fn Answer.name(self) -> [u8] {
  @spelling.bytes + @alikes.flat_map(alike => " / ".bytes + alike.bytes)
}

pub spec fn name_of(answers: [Answer], member: Int) -> [u8] {
  if 0 <= member < answers.size { answers[member].name() } else { [] }
}

pub fn Answer.add_name(self, edit text: Text) {
  claim text == old text + @name()

  text.add(@spelling)
  for alike in @alikes { text.add(" / {alike}") }
}
