import ./answers { Answer }
import ./game
import ./samples { answers_of, random_answers, random_members }

fn expect_plain_split(answers: [Answer], lexicon: Lexicon, guess: Member, candidates: [Member]) {
  expected = candidates
    .filter(secret => secret != guess)
    .group_by(secret => game.reply(answers[guess].sounds, answers[secret].sounds))
  split = Split.new(lexicon, guess, candidates)
  expect split.parts.map(part => split.members(part, candidates))
    == expected.values().sorted_by(part => -part.size)
}

fn expect_plain_splits(answers: [Answer]) {
  lexicon = Lexicon.new(answers)
  for guess in lexicon.everything() {
    expect_plain_split(answers, lexicon, guess, lexicon.everything())
  }
}

test "a split is the other candidates, grouped by reply" (seed: u64, shape: [u8; 3], pick: u8) {
  answers = random_answers(seed, 100, 1 + shape[0] % 25, max(shape[1], 1))
  candidates = random_members(seed, answers.size, 1 + shape[2] % 100)
  expect_plain_split(answers, Lexicon.new(answers), Member(Int(pick) % answers.size), candidates)
}

test "a split is right at the edge of a bitset's word, and on both sides of the switch to counting" {
  answers = random_answers(1, 1200, 7, 6)
  lexicon = Lexicon.new(answers)
  for count in [63, max_small_split, max_small_split + 1, 128, 512, 513, answers.size] {
    for guess in 0..10 {
      expect_plain_split(answers, lexicon, Member(70 * guess), lexicon.everything()[..count])
    }
  }
}

test "a split tells long words apart by one sound, wherever it is" {
  expect_plain_splits(
    answers_of(List.filled_by(41, odd => List.filled_by(40, at => u8(Int(at == odd)))))
  )
}

test "in a split, a longer secret that starts with the guess isn't right" {
  expect_plain_splits(answers_of(List.filled_by(23, size => List.filled(size + 1, u8(1)))))
}

test "features that only one word has match no other's" {
  expect_plain_splits(answers_of([[0, 14], [2, 28], [4, 42], [6]]))
}
