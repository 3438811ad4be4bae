// Offers the guesses for a set of candidates, with the most promising first. That's the one that
// leaves the fewest pairs of candidates in the same part, then a candidate, since it might be
// right, and then the first in the lesson.
import parallel
import ./crowds { Crowd, shared_length }
import ./lexicon { Member }
import ./ratings { Ratings }
import ./replies { Bits, Sheet, Table }
import ./splits { Split }

pub data Pick { guess: Member, confused_pairs: Int }

// Comparing every pair is quicker than counting replies, for up to this many candidates, and this
// many sounds in all.
const max_compared = 256
const max_compared_sounds = 2560

// Counting starts from a narrow sheet, so it wins sooner where the candidates need a much wider
// one.
const max_compared_widely = 96

// Up to this many candidates are first tried by themselves, if the table has many lanes for them.
const max_tried = 64

pub type Ranking {
  reach: Size,  // This picks the sheet.
  method: Method,
  lanes: List<Bits> = [],  // The guesses that are still on offer.
}

// No guess beats the first candidate that tells them all apart.
type Method = separator(Member) | compared(Ratings) | counted(Box<Crowd>)

pub fn Ranking.new(table: Table, candidates: [Member]) -> Ranking {
  require candidates.size > 0

  longest = table.lexicon.longest(candidates)
  sheet = table.sheet(longest)
  if own_separator(table, sheet, candidates) is some(guess) {
    return Ranking { reach: sheet.reach, method: :separator(guess) }
  }

  method: Method = if is_quicker_to_compare(table, sheet, candidates.size, longest) {
    :compared(Ratings.new(table.lexicon, sheet, candidates))
  } else {
    :counted(Box.of(Crowd.new(table, sheet, candidates)))
  }

  Ranking { reach: sheet.reach, method, lanes: every_lane(sheet) }
}

fn is_quicker_to_compare(table: Table, sheet: Sheet, count: Size, longest: Size) -> Bool {
  if count * longest > max_compared_sounds { return false }
  if count <= max_compared_widely { return true }
  count <= max_compared
    and sheet.tile_count() <= 2 * table.sheet(min(longest, shared_length)).tile_count()
}

// Returns a fresh ranking for a subset of its candidates.
pub fn Ranking.narrowed(self, table: Table, candidates: [Member], subset: [Member]) -> Ranking {
  if subset.size <= 2 { return Ranking.new(table, subset) }
  :compared(ratings) = @method else return Ranking.new(table, subset)
  sheet = table.sheet(@reach)
  method: Method = :compared(ratings.narrowed(table.lexicon, sheet, candidates, subset))
  Ranking { reach: @reach, method, lanes: every_lane(sheet) }
}

fn every_lane(sheet: Sheet) -> List<Bits> { List.filled(sheet.tile_count(), [u64.max_value(); 8]) }

fn own_separator(table: Table, sheet: Sheet, candidates: [Member]) -> Member? {
  if candidates.size <= 2 { return candidates[0] }
  if sheet.tile_count() <= 2 or candidates.size > max_tried { return none }
  candidates.first_where(guess => {
    Split.new(table.lexicon, guess, candidates).parts.size == candidates.size - 1
  })
}

// There's always a guess to offer until some have been withdrawn.
pub fn Ranking.best(edit self, table: Table, candidates: [Member]) -> Pick? {
  sheet = table.sheet(@reach)
  (guess, confused_pairs) = try match edit @method {
    :separator(guess) => some((guess, 0))
    :compared(ratings) => ratings.best(table.lexicon, sheet, candidates, @lanes)
    :counted(crowd) => crowd.best(table.lexicon, sheet, candidates, @lanes)
  }

  Pick { guess, confused_pairs }
}

pub fn most_promising(table: Table, candidates: [Member]) -> Pick {
  var ranking = Ranking.new(table, candidates)
  ranking.best(table, candidates) else panic("no guess has been withdrawn")
}

// Withdraws every guess that gets the same reply from all of these candidates.
pub fn Ranking.require_dividing(edit self, table: Table, knot: [Member]) {
  table.sheet(@reach).keep_telling_apart(table.lexicon, knot, edit @lanes)
}

// Returns the larger of `known` and a bound on the guesses that the candidates need. `branch_count`
// is that of any one guess, which is nearly always enough to show that `known` is the larger.
pub fn raised_bound(table: Table, candidates: [Member], branch_count: Size, known: Int) -> Int {
  var widest: Int = branch_count, tried: Size = 0
  while tried < table.size() and counting_bound(candidates.size, widest) > known {
    batch = min(max(tried, 4), table.size() - tried)
    widths = parallel.filled_by(
      batch,
      at => Split.new(table.lexicon, Member(tried + at), candidates).parts.size,
    )
    for width in widths { widest = max(widest, width) }
    tried += batch
  }

  max(known, counting_bound(candidates.size, widest))
}

// A guess finds one secret, and leads to at most `widest` branches. So d guesses can find at most
// 1 + widest + … + widest^(d - 1) secrets. This returns the least d for which that's enough.
fn counting_bound(candidate_count: Size, widest: Int) -> Int {
  require widest > 0

  var guesses = 1, findable = 1
  while findable < candidate_count {
    findable = 1 + widest * findable
    guesses += 1
  }

  guesses
}
