import random
import ./answers { Answer }
import ./plain
import ./samples { answers_of, crowded_answers, random_answers, random_members }

fn expect_plain_ranking(answers: [Answer], candidates: [Member], seed: u64) {
  if candidates.size < 2 { return }
  (table, replies) = (Table.new(answers), plain.Replies.new(answers))
  secrets = candidates.map(member => Size(member))
  expect raised_bound(table, candidates, 1, 1) == replies.counting_bound(secrets)

  expect_plain_order(Ranking.new(table, candidates), table, replies, candidates, seed)

  subset = random_members(seed, candidates.size, max(candidates.size - 1 - Int(seed % 3), 0))
    .map(at => candidates[at])
  if subset.size >= 2 {
    expect_plain_order(
      Ranking.new(table, candidates).narrowed(table, candidates, subset),
      table,
      replies,
      subset,
      seed,
    )
  }
}

// Takes the best guess and then withdraws some, as a search does, until none is left.
fn expect_plain_order(
  take ranking: Ranking,
  table: Table,
  replies: plain.Replies,
  candidates: [Member],
  seed: u64,
) {
  secrets = candidates.map(member => Size(member))
  var expected = replies.ranked(secrets), rng = random.new(seed)
  while expected.first() is some(guess) {
    confused_pairs = replies.rate(guess, secrets).confused_pairs
    expect ranking.best(table, candidates) == Pick { guess: Member(guess), confused_pairs }

    parts = replies.split(guess, secrets).filter(part => part.size >= 2)
    knot = rng.choice(parts) else secrets.filter(_ => rng.below(2) == 0)
    if knot.size < 2 { return }
    ranking.require_dividing(table, candidates, knot.map(secret => Member(secret)))
    expected.retain(other => replies.tells_any_apart(other, knot))
    if parts.is_empty() { return }
  }

  expect ranking.best(table, candidates) is none
}

test "guesses are offered in the plain order" (seed: u64, shape: [u8; 4]) {
  answers = random_answers(seed, 45, 1 + shape[0] % 12, max(shape[1], 1))
  short = random_members(seed, answers.size, shape[2] % 45)
    .filter(member => answers[member].sounds.size <= 1 + shape[3] % 12)
  expect_plain_ranking(answers, short, seed)
}

test "the order is the plain one for many candidates, across several tiles and jobs" {
  set_time_limit(120s)
  answers = random_answers(1, 640, 7, 30)
  expect answers.size > 512
  expect_plain_ranking(
    answers,
    random_members(2, answers.size, each(9, max_compared, max_compared + 1, answers.size)),
    3,
  )
}

test "a candidate that others start with is told apart from them" {
  answers = answers_of([[1, 1, 2], [1], [1, 1], [1, 1, 1], [1, 1, 1, 1, 1, 1, 1]])
  expect_plain_ranking(answers, random_members(u64(each(0..10)), 5, each(2..=5)), 1)
}

test "the order is the plain one when every word is long, and the cheap stages say nothing" {
  set_time_limit(120s)
  var rng = random.new(1)
  answers = answers_of(List.filled_by(330, _ => List.filled_by(8, _ => u8(2 * rng.below(3)))))
  expect_plain_ranking(answers, random_members(1, answers.size, answers.size), 1)
}

test "the order is the plain one on both sides of each limit on a set's size and its words' length" {
  set_time_limit(120s)
  answers = random_answers(2, 2000, 12, 60)
  (table, replies) = (Table.new(answers), plain.Replies.new(answers))
  expect table.sheet(3).tile_count() > 2
  for longest in [2, 3, 4, 5, 6, 10, 11] {
    short = table.lexicon.everything().filter(member => answers[member].sounds.size <= longest)
    most = max_compared_sounds / longest
    for count in [
      3,
      8,
      9,
      max_tried,
      max_tried + 1,
      max_compared_widely,
      max_compared_widely + 1,
      min(most, max_compared),
      min(most, max_compared) + 1,
    ] {
      candidates = random_members(u64(count), short.size, count).map(at => short[at])
      expect_plain_first(Ranking.new(table, candidates), table, replies, candidates)
    }
  }
}

// A ranking that starts with a guess that tells all of the candidates apart has no other to offer.
fn expect_plain_first(
  take ranking: Ranking,
  table: Table,
  replies: plain.Replies,
  candidates: [Member],
) {
  if replies.separator(candidates.map(member => Size(member))) is some(guess) {
    expect ranking.best(table, candidates) == Pick { guess: Member(guess), confused_pairs: 0 }
  } else {
    expect_plain_order(ranking, table, replies, candidates, 1)
  }
}

test "the order is the plain one for a crowded set on a wide table, as it's narrowed one by one" {
  set_time_limit(120s)
  answers = crowded_answers(3, 2600, each(2, 5, 10), 20)
  (table, replies) = (Table.new(answers), plain.Replies.new(answers))
  var candidates = replies.split(0, replies.guesses())[0].first_items(20).map(at => Member(at))
  var ranking = Ranking.new(table, candidates)
  while candidates.size > 2 {
    var others = copy candidates
    others.remove(candidates.size / 3)
    ranking = ranking.narrowed(table, candidates, others)
    candidates = others
    expect_plain_first(ranking, table, replies, candidates)
  }
}

test "of two candidates that tie, the earlier wins even if its lane is in a later tile" {
  // The first word shares its lane with the last, and over a tile of others start differently.
  var words: List<List<u8>> = [[4, 1, 1]]
  for at in 0..700 { words.push([u8(100 + at % 30), u8(100 + at / 30), 0]) }
  words.append([[0, 1], [2, 1], [4, 1]])
  answers = answers_of(words)
  candidates: List<Member> = [701, 702, 703]
  expect_plain_ranking(answers, candidates, 1)
  expect most_promising(Table.new(answers), candidates).guess == 701
}
