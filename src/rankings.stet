// Offers the guesses for a set of candidates, with the most promising first. That's the one that
// leaves the fewest pairs of candidates in the same part, then a candidate, since it might be
// right, and then the first in the lesson.
import parallel
import ./answers { Member, confuses, leaves_whole, separates }
import ./crowds { Crowd, shared_length }
import ./lexicon { is_set }
import ./ratings { Ratings }
import ./replies { Bits, Sheet, Table, is_on_in }
import ./splits { Split, branch_count }
import ./strategies { is_knot, most_found, too_many_to_find }

pub data Pick { guess: Member, confused_pairs: Int }

// Comparing every pair is quicker than counting replies, for up to this many candidates, and this
// many sounds in all.
const max_compared = 256
const max_compared_sounds = 2560

// Counting starts from a narrow sheet, so it wins sooner where the candidates need a much wider
// one.
const max_compared_widely = 96

// Up to this many candidates are first tried by themselves, if the table has many lanes for them.
const max_tried = 64

pub type Ranking {
  reach: Size,  // This picks the sheet.
  method: Method,
  lanes: List<Bits> = [],  // The guesses that are still on offer.
}

// No guess beats the first candidate that tells them all apart.
type Method = separator(Member) | compared(Ratings) | counted(Box<Crowd>)

// Its ratings or bounds are true of these candidates.
pub spec fn Ranking.is_for(self, table: Table, candidates: [Member]) -> Bool {
  opaque

  claim if result { is_set(candidates, table.size()) }

  sheet = table.sheet_for(@reach) else return false
  lexicon = table.lexicon
  is_set(candidates, table.size()) and sheet.is_for(lexicon, candidates) and match @method {
    :separator(_) => @lanes.size == 0
    :compared(ratings) =>
      @lanes.size == sheet.tile_count() and ratings.is_for(lexicon, sheet, candidates)
    :counted(crowd) =>
      @lanes.size == sheet.tile_count() and crowd.is_for(lexicon, sheet, candidates, @lanes)
  }
}

pub spec fn Ranking.offers(self, table: Table, guess: Int) -> Bool {
  opaque

  @method is :separator(_)
    or table.sheet_for(@reach) is some(sheet)
      and sheet.lanes.get(guess) is some(lane)
      and is_on_in(@lanes, lane)
}

// No guess has been withdrawn.
pub spec fn Ranking.is_fresh(self, table: Table, candidates: [Member]) -> Bool {
  @is_for(table, candidates) and every guess in 0..table.size() { @offers(table, guess) }
}

pub fn Ranking.new(table: Table, candidates: [Member]) -> Ranking {
  require candidates.size > 0
  proved require is_set(candidates, table.size())
  claim result.is_fresh(table, candidates)

  longest = table.lexicon.longest(candidates)
  sheet = table.sheet(longest)
  if own_separator(table, sheet, candidates) is some(guess) {
    return Ranking { reach: sheet.reach, method: :separator(guess) }
  }

  method: Method = if is_quicker_to_compare(table, sheet, candidates.size, longest) {
    :compared(Ratings.new(table.lexicon, sheet, candidates))
  } else {
    :counted(Box.of(Crowd.new(table, sheet, candidates)))
  }

  Ranking { reach: sheet.reach, method, lanes: every_lane(sheet) }
}

fn is_quicker_to_compare(table: Table, sheet: Sheet, count: Size, longest: Size) -> Bool {
  if is_always_compared(count, longest) { return true }
  count * longest <= max_compared_sounds
    and count <= max_compared
    and sheet.tile_count() <= 2 * table.sheet(min(longest, shared_length)).tile_count()
}

fn is_always_compared(count: Size, longest: Size) -> Bool {
  count <= max_compared_widely and count * longest <= max_compared_sounds
}

// What a search is charged for ranking these candidates. Counting takes about a step for each guess
// and each of their sounds, and comparing a few of them takes less.
pub fn steps_to_rank(table: Table, candidates: [Member]) -> Int {
  sounds = candidates.sum(member => table.lexicon.lengths[member])
  table.size() * (sounds * min(candidates.size, max_compared) / max_compared)
}

// And for narrowing their ranking. That's cheap if they're compared, but a crowd is counted afresh.
pub fn steps_to_narrow(table: Table, candidates: [Member]) -> Int {
  is_compared = is_always_compared(candidates.size, table.lexicon.longest(candidates))
  if is_compared { 0 } else { steps_to_rank(table, candidates) }
}

// Returns a fresh ranking for a subset of its candidates.
pub fn Ranking.narrowed(self, table: Table, candidates: [Member], subset: [Member]) -> Ranking {
  proved require @is_for(table, candidates)
    and is_set(subset, table.size())
    and every member in subset { candidates.has(member) }
  claim result.is_fresh(table, subset)

  if subset.size <= 2 { return Ranking.new(table, subset) }
  :compared(ratings) = @method else return Ranking.new(table, subset)
  sheet = table.sheet(@reach)
  method: Method = :compared(ratings.narrowed(table.lexicon, sheet, candidates, subset))
  Ranking { reach: @reach, method, lanes: every_lane(sheet) }
}

fn every_lane(sheet: Sheet) -> List<Bits> {
  claim result.size == sheet.tile_count()
    and every lane in 0..sheet.guesses.size { is_on_in(result, lane) }

  List.filled(sheet.tile_count(), [u64.max_value(); 8])
}

fn own_separator(table: Table, sheet: Sheet, candidates: [Member]) -> Member? {
  if candidates.size <= 2 { return candidates[0] }
  if sheet.tile_count() <= 2 or candidates.size > max_tried { return none }
  candidates.first_where(guess => {
    Split.new(table.lexicon, guess, candidates).parts.size == candidates.size - 1
  })
}

// There's always a guess to offer until some have been withdrawn.
pub fn Ranking.best(edit self, table: Table, candidates: [Member]) -> Pick? {
  proved require @is_for(table, candidates)
  claim @is_for(table, candidates)
    and every guess in 0..table.size() { @offers(table, guess) == (old self).offers(table, guess) }

  // If the best guess confuses a pair, so does every guess on offer. If there's no best, none of
  // them tells any candidates apart.
  claim every guess in 0..table.size() {
    if @offers(table, guess) {
      match result {
        some(pick) =>
          pick.confused_pairs == 0 or not separates(table.lexicon.answers, guess, candidates)
        none => leaves_whole(table.lexicon.answers, guess, candidates)
      }
    }
  }

  sheet = table.sheet(@reach)
  (guess, confused_pairs) = try match edit @method {
    :separator(guess) => some((guess, 0))
    :compared(ratings) => ratings.best(table.lexicon, sheet, candidates, @lanes)
    :counted(crowd) => crowd.best(table.lexicon, sheet, candidates, @lanes)
  }

  Pick { guess, confused_pairs }
}

pub fn most_promising(table: Table, candidates: [Member]) -> Pick {
  proved require is_set(candidates, table.size())
  claim result.confused_pairs == 0
    or every guess in 0..table.size() { not separates(table.lexicon.answers, guess, candidates) }

  var ranking = Ranking.new(table, candidates)
  ranking.best(table, candidates) else panic("no guess has been withdrawn")
}

// Withdraws every guess that gets the same reply from all of these candidates.
pub fn Ranking.require_dividing(edit self, table: Table, candidates: [Member], knot: [Member]) {
  proved require @is_for(table, candidates)
    and is_set(knot, table.size())
    and every member in knot { candidates.has(member) }
  claim @is_for(table, candidates)
  claim every guess in 0..table.size() {
    if (old self).offers(table, guess) {
      @offers(table, guess) or leaves_whole(table.lexicon.answers, guess, knot)
    }
  }

  sheet = table.sheet(@reach)
  sheet.keep_telling_apart(table.lexicon, knot, edit @lanes)
  prove every guess, lane in sheet.lanes {
    sheet.divides(table.lexicon, lane, knot) or leaves_whole(table.lexicon.answers, guess, knot)
  } by {
    prove every member in knot {
      sheet.tells_apart(table.lexicon, lane, knot[0], member)
        == not confuses(table.lexicon.answers, guess, knot[0], member)
    } by {
      sheet.lane_stands_for(table.lexicon, Member(guess), knot[0], member)
    }
  }
}

// Returns the larger of `known` and a bound on the guesses that the candidates need. `some_width`
// is any one guess's number of branches, which is nearly always enough to show that `known` is
// larger.
pub fn raised_bound(table: Table, candidates: [Member], some_width: Size, known: Int) -> Int {
  proved require is_set(candidates, table.size()) and known >= 1
  claim result == known or result > known and is_knot(table.lexicon.answers, candidates, result - 1)

  var widest: Int = some_width, tried: Size = 0
  while tried < table.size() and counting_bound(candidates.size, widest) > known {
    // The bound is only true once `widest` covers every guess.
    invariant every guess in 0..tried {
      branch_count(table.lexicon.answers, guess, candidates) <= widest
    }

    batch = min(max(tried, 4), table.size() - tried)
    widths = parallel.filled_by(
      batch,
      at => Split.new(table.lexicon, Member(tried + at), candidates).parts.size,
    )
    prove every at in 0..batch {
      widths[at] == branch_count(table.lexicon.answers, tried + at, candidates)
    }

    widest = max(widest, widths.max() else 0)
    tried += batch
  }

  bound = counting_bound(candidates.size, widest)
  if bound <= known { return known }
  proof too_many_to_find(table.lexicon.answers, candidates, widest, bound - 1)
  bound
}

// A guess finds one secret, and leads to at most `widest` branches. So d guesses can find at most
// 1 + widest + … + widest^(d - 1) secrets. This returns the least d for which that's enough.
fn counting_bound(candidate_count: Size, widest: Int) -> Int {
  require widest > 0
  claim result == 1 or most_found(widest, result - 1) < candidate_count

  var guesses = 1, findable = 1
  while findable < candidate_count {
    findable = 1 + widest * findable
    guesses += 1
  }

  guesses
}
