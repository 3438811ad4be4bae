import ./samples { random_members }

test "a plan remembers what a map does" (puts: List<(u8, u8, u8)>) {
  var plan = Plan.new(8), model = Map<List<Member>, Choice>()
  for (seed, guess, depth) in puts {
    candidates = random_members(u64(seed), 8, 1 + seed % 8)
    expect plan.get(candidates) == model.get(candidates)
    choice = match candidates {
      [only] => Choice { guess: only, depth: 1 }
      else => Choice { guess, depth: 2 + Size(depth) }
    }

    plan.put(candidates, choice)
    model[candidates] = choice
  }

  expect model.all((candidates, choice) => plan.get(candidates) == choice)
}

test "the largest set and the deepest choice fit, and last as the table grows" {
  everything = List.filled_by(1 << 16, at => Member(at))
  var plan = Plan.new(everything.size)
  plan.put(everything, Choice { guess: 65535, depth: 1 << 16 })
  for at in 0..100 {
    plan.put(everything[at..at + 2], Choice { guess: Member(at), depth: 2 })
  }

  expect plan.get(everything) == Choice { guess: 65535, depth: 1 << 16 }
  expect plan.get(everything[1..]) is none
  for at in 0..100 { expect plan.get(everything[at..at + 2])?.guess == Member(at) }
}
