// Looks for the plan with the fewest guesses in the worst case.
//
// It starts from a greedy plan, and asks for one that's a guess shallower until that's shown to be
// impossible, or its effort runs out.
//
// Any word may be guessed at any turn, so a set of candidates needs at least as many guesses as any
// subset of it does. A *knot* for some limit is a set that can't be solved within it, such as a few
// rhymes whose first sounds differ only in place. One small knot rules out every set that holds it,
// and every guess that leaves it whole, which is most of the pruning.
import ./greedy
import ./knots { Knot, Knots }
import ./lexicon { Member }
import ./plans { Choice, Plan }
import ./rankings { Ranking, most_promising, raised_bound }
import ./replies { Table }
import ./splits { Split }

// No plan at all finds every secret in fewer guesses than `lower_bound`.
pub data Outcome { plan: Plan, lower_bound: Int, steps_left: Int }

type Verdict = solved(depth: Int) | stuck(Knot)

type OutOfSteps {}

// What's charged for looking up a set of candidates, however small the table is.
const steps_per_set = 500

type Search {
  table: read Table,
  opening: Ranking,  // The ranking for all of the answers, which is by far the dearest to make.
  steps_left: Int,
  lower_bound: Int,
  plan: Plan,
  knots: Knots = Knots.new(),
}

// `max_steps` limits the work after the greedy plan is made. A step is a fixed measure of work, as
// if each reply were looked up by itself. It isn't a time, so every machine finds the same plan.
pub fn run(table: Table, max_steps: Int) -> Outcome {
  require table.size() > 0

  everything = table.lexicon.everything()
  var opening = Ranking.new(table, everything)
  first =
    greedy.plan(table, opening.best(table, everything) else panic("no guess has been withdrawn"))
  var depth: Int = first.depth
  var search = Search {
    table,
    opening,
    steps_left: max_steps,
    lower_bound: first.lower_bound,
    plan: first.plan,
  }

  while search.lower_bound < depth {
    verdict = search.solve(everything, depth - 1) catch OutOfSteps(_) { break }
    match verdict {
      :solved(shallower) => depth = shallower
      :stuck(_) => search.raise_bound(depth)
    }
  }

  Outcome { plan: search.plan, lower_bound: search.lower_bound, steps_left: search.steps_left }
}

// Notes that some of the candidates need this many guesses.
fn Search.raise_bound(edit self, guesses: Int) { @lower_bound = max(@lower_bound, guesses) }

// Looks for a plan that finds each of the candidates within `limit` guesses.
fn Search.solve(edit self, candidates: [Member], limit: Int) -> Verdict {
  if @recall(candidates, limit) is some(verdict) { return verdict }
  ranking = if candidates.size == @table.size() {
    @opening
  } else {
    Ranking.new(@table, candidates)
  }

  @work_out(ranking, candidates, limit)
}

// Returns the verdict if the plan or a known knot already gives it.
inline fn Search.recall(edit self, candidates: [Member], limit: Int) -> Verdict? {
  if @plan.get(candidates) is some(known) and known.depth <= limit { return :solved(known.depth) }
  :stuck(try @known_knot(candidates, limit))
}

fn Search.work_out(edit self, take ranking: Ranking, candidates: [Member], limit: Int) -> Verdict {
  require limit >= 2

  @spend(@table.size())
  first = ranking.best(@table, candidates) else panic("no guess has been withdrawn")
  if first.confused_pairs == 0 { return :solved(@choose_separator(first.guess, candidates)) }
  if limit > 2 { return @try_guesses(ranking, first.guess, candidates, limit) }

  // A few members are usually enough for a knot, and halving gets near that quickly.
  var count = candidates.size
  while not @is_separable(candidates[..count / 2]) { count /= 2 }
  :stuck(copy candidates[..count])
}

// The guess leaves each of the others by itself. Returns the depth.
fn Search.choose_separator(edit self, guess: Member, candidates: [Member]) -> Int {
  for other in candidates {
    if other != guess { @plan.put_single(other) }
  }

  depth = min(candidates.size, 2)
  @plan.put(candidates, Choice { guess, depth })
  depth
}

// Two guesses are enough just when the first can tell all the candidates apart.
fn Search.is_separable(edit self, candidates: [Member]) -> Bool {
  @spend(@table.size())
  most_promising(@table, candidates).confused_pairs == 0
}

// Tries the ranking's guesses in turn. `first` is its best.
fn Search.try_guesses(
  edit self,
  take ranking: Ranking,
  first: Member,
  candidates: [Member],
  limit: Int,
) -> Verdict {
  @spend(candidates.size * @table.size())
  var guess = first, split = Split.new(@table.lexicon, guess, candidates)
  if raised_bound(@table, candidates, split.parts.size, limit) > limit { return :stuck(candidates) }

  // If every guess leaves some knot whole, those knots together make one for this limit.
  var tangle = Knot()
  loop {
    verdict = @try_guess(guess, split, candidates, limit)
    :stuck(knot) = verdict else return verdict
    tangle.extend(knot)
    ranking.require_dividing(@table, knot)
    guess = ranking.best(@table, candidates)?.guess else break
    split.redo(@table.lexicon, guess, candidates)
  }

  tangle.sort()
  tangle.dedup()
  :stuck(tangle)
}

// If the guess won't do, the knot is one for `limit - 1` that it leaves whole.
fn Search.try_guess(
  edit self,
  guess: Member,
  split: Split,
  candidates: [Member],
  limit: Int,
) -> Verdict {
  @spend(@table.size())
  var depth = 2
  for part in split.parts {  // The largest is the likeliest to be too hard.
    if part.size == 1 and @plan.get(candidates[part.first..][..1]) is not none { continue }
    match @solve(split.members(part, candidates), limit - 1) {
      :solved(below) => depth = max(depth, 1 + below)
      :stuck(knot) => return :stuck(@learn(knot, limit - 1))
    }
  }

  @plan.put(candidates, Choice { guess, depth })
  :solved(depth)
}

// Drops each member that the knot can do without, so that it turns up in more sets, and keeps it.
fn Search.learn(edit self, found: Knot, limit: Int) -> Knot {
  if @known_knot(found, limit) is some(known) { return known }
  @raise_bound(limit + 1)
  var knot = found, ranking = Ranking.new(@table, found)
  for member in found {
    var others = copy knot
    _ = others.remove(knot.find(member) else continue)
    verdict =
      @recall(others, limit) else @work_out(ranking.narrowed(@table, knot, others), others, limit)
    if verdict is :stuck(smaller) {
      ranking = ranking.narrowed(@table, knot, smaller)
      knot = smaller
    }
  }

  @knots.add(limit, knot)
  knot
}

fn Search.known_knot(edit self, candidates: [Member], limit: Int) -> Knot? {
  var steps = steps_per_set
  knot = @knots.find_inside(limit, candidates, edit steps)
  @spend(steps)
  knot
}

fn Search.spend(edit self, steps: Int) {
  if steps > @steps_left { fail OutOfSteps {} }
  @steps_left -= steps
}
