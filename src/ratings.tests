import ./samples { random_answers }

fn plain_rating(table: Table, guess: Member, candidates: [Member]) -> Rating {
  sizes = candidates.group_by(secret => table.reply(guess, secret)).map((_, part) => part.size)
  Rating {
    confused_pairs: u32(sizes.sum(size => size * (size - 1) / 2)),
    largest_part: u32(sizes.max() else 0),
    branch_count: u32(sizes.size - Int(candidates.has(guess))),
  }
}

fn expect_plain_results(table: Table, candidates: [Member]) {
  guesses = List.filled_by(table.size, guess => Member(guess))
  expected = guesses.map(guess => plain_rating(table, guess, candidates))
  expect rate(table, candidates) == expected

  separators = (candidates + guesses).filter(guess => expected[guess].confused_pairs == 0)
  expect find_separator(table, candidates) == separators.first().map(guess => Size(guess))
}

test "a few candidates are rated as the plain version rates them" (seed: u64, picks: List<u8>) {
  table = Table.new(random_answers(seed, 45, 3, 18))
  expect_plain_results(table, Set.of(picks.map(pick => Member(Int(pick) % table.size))).keys())
}

test "so are many, on both sides of the switch to counting and across several jobs" {
  table = Table.new(random_answers(1, 600, 3, 18))
  count = each(max_pairwise, max_pairwise + 1, table.size)
  expect_plain_results(table, List.filled_by(count, secret => Member(secret)))
}

expect max_pairwise * (max_pairwise - 1) / 2 <= u16.max_value()
