// Offers the guesses for a set of candidates, with the most promising first. That's the one that
// leaves the fewest pairs of candidates in the same part, then a candidate, since it might be
// right, and then the first in the lesson.
import parallel
import ./crowds { Crowd }
import ./lexicon { Member }
import ./replies { Bits, Sheet, Table }
import ./splits { Split }

pub data Pick { guess: Member, confused_pairs: Int }

pub type Ranking {
  table: read Table,
  sheet: read Sheet,
  lanes: List<Bits>,  // The guesses that are still on offer.
  crowd: Crowd,
}

pub fn Ranking.new(table: Table, candidates: [Member]) -> Ranking {
  require candidates.size >= 2

  sheet = table.sheet(table.lexicon.longest(candidates))
  var lanes = List.filled(sheet.tile_count(), [u64.max_value(); 8])
  sheet.keep_telling_apart(table.lexicon, candidates, edit lanes)
  Ranking { table, sheet, lanes, crowd: Crowd.new(table, sheet, candidates) }
}

pub fn Ranking.best(edit self) -> Pick? {
  (guess, confused_pairs) = try @crowd.best(@table.lexicon, @sheet, @lanes)
  Pick { guess, confused_pairs }
}

pub fn most_promising(table: Table, candidates: [Member]) -> Pick {
  if candidates.size <= 2 { return Pick { guess: candidates[0], confused_pairs: 0 } }
  var ranking = Ranking.new(table, candidates)
  ranking.best() else panic("a candidate tells itself from the others")
}

// Withdraws every guess that gets the same reply from all of these candidates.
pub fn Ranking.require_dividing(edit self, knot: [Member]) {
  @sheet.keep_telling_apart(@table.lexicon, knot, edit @lanes)
}

// Returns the larger of `known` and a bound on the guesses that the candidates need. `branch_count`
// is that of any one guess, which is nearly always enough to show that `known` is the larger.
pub fn raised_bound(table: Table, candidates: [Member], branch_count: Size, known: Int) -> Int {
  if counting_bound(candidates.size, branch_count) <= known { return known }
  widest = parallel.reduce(
    table.lexicon.everything(),
    0,
    (most, guess) => max(most, Split.new(table.lexicon, guess, candidates).parts.size),
    (a, b) => max(a, b),
  )

  max(known, counting_bound(candidates.size, widest))
}

// A guess finds one secret, and leads to at most `widest` branches. So d guesses can find at most
// 1 + widest + … + widest^(d - 1) secrets. This returns the least d for which that's enough.
fn counting_bound(candidate_count: Size, widest: Int) -> Int {
  require widest > 0

  var guesses = 1, findable = 1
  while findable < candidate_count {
    findable = 1 + widest * findable
    guesses += 1
  }

  guesses
}
