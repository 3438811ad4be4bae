import ./samples { random_members }

test "the choices are remembered as a map would remember them" (puts: List<(u8, u8, u8)>) {
  var choices = Choices.new(8), model = Map<List<Member>, Choice>()
  for (seed, guess, depth) in puts {
    candidates = random_members(u64(seed), 8, 1 + seed % 8)
    expect choices.get(candidates) == model.get(candidates)
    choice = match candidates {
      [only] => Choice { guess: only, depth: 1 }
      else => Choice { guess, depth: 2 + Size(depth) }
    }

    choices.put(candidates, choice)
    model[candidates] = choice
  }

  expect model.all((candidates, choice) => choices.get(candidates) == choice)
}

test "the largest set and the deepest choice fit, and last as the table grows" {
  everything = List.filled_by(1 << 16, at => Member(at))
  var choices = Choices.new(everything.size)
  choices.put(everything, Choice { guess: 65535, depth: 1 << 16 })
  for at in 0..100 {
    choices.put(everything[at..at + 2], Choice { guess: Member(at), depth: 2 })
  }

  expect choices.get(everything) == Choice { guess: 65535, depth: 1 << 16 }
  expect choices.get(everything[1..]) is none
  for at in 0..100 {
    expect choices.get(everything[at..at + 2])?.guess == Member(at)
  }
}
