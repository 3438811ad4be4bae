// Why no guess singles out more than one word of a family.
part of families

spec fn value_of(sound: Sound, feature: Trait) -> Int {
  match feature {
    :voicing => sound.voicing
    :place => sound.place
    :manner => sound.manner
  }
}

spec fn agree_elsewhere(a: [Sound], b: [Sound], at: Int, feature: Trait) -> Bool {
  0 <= at < a.size == b.size
    and (every i in 0..a.size { i == at or a[i] == b[i] })
    and (feature == :voicing or a[at].voicing == b[at].voicing)
    and (feature == :place or a[at].place == b[at].place)
    and (feature == :manner or a[at].manner == b[at].manner)
}

// The only member that a guess can single out is the one whose value it has.
proof fn are_a_family(answers: [Answer], members: [Member], at: Size, feature: Trait) {
  require all_sound_different(answers), is_set(members, answers.size)
  require every a in members {
    every b in members {
      agree_elsewhere(answers[a].sounds, answers[b].sounds, at, feature)
    }
  }

  claim is_family(answers, members)

  prove every guess in 0..answers.size { singles_out_one(answers, guess, members) } by {
    spec odd = members.first_where(member => matches(answers, guess, member, at, feature)) else 0
    prove every a in members { a == odd or not matches(answers, guess, a, at, feature) } by {
      prove if matches(answers, guess, a, at, feature) { answers[a].sounds == answers[odd].sounds }
    }

    prove every a in members {
      every b in members { a == odd or b == odd or confuses(answers, guess, a, b) }
    } by {
      if a != odd and b != odd { are_confused(answers, guess, a, b, at, feature) }
    }

    prove are_alike_but(answers, guess, members, odd)
  }
}

spec fn matches(answers: [Answer], guess: Int, secret: Int, at: Int, feature: Trait) -> Bool {
  sounds_of(answers, guess).get(at) is some(guessed)
    and sounds_of(answers, secret).get(at) is some(hidden)
    and value_of(guessed, feature) == value_of(hidden, feature)
}

proof fn are_confused(answers: [Answer], guess: Int, a: Int, b: Int, at: Int, feature: Trait) {
  require agree_elsewhere(sounds_of(answers, a), sounds_of(answers, b), at, feature)
  require not matches(answers, guess, a, at, feature), not matches(answers, guess, b, at, feature)
  claim confuses(answers, guess, a, b)
}
