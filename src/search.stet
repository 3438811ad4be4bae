// Looks for the plan with the fewest guesses in the worst case.
//
// It starts from a greedy plan, and asks for one that's a guess shallower until that's shown to be
// impossible, or its effort runs out.
//
// Any word may be guessed at any turn, so a set of candidates needs at least as many guesses as any
// subset of it does. A *knot* for some limit is a set that can't be solved within it, such as a few
// rhymes whose first sounds differ only in place. One small knot rules out every set that holds it,
// and every guess that leaves it whole, which is most of the pruning.
import bitset { BitSet }
import ./knots { Knot, Knots }
import ./ratings { Rating, find_separator, rate }
import ./replies { Table }
import ./tree { Plan }

// No plan at all finds every secret in fewer guesses than `lower_bound`.
pub data Outcome { plan: Plan, lower_bound: Int, steps_left: Int }

// The best way that's known to find one of a set of candidates.
data Choice { guess: Size, depth: Int }

type Verdict = solved(depth: Int) | stuck(Knot)

type OutOfSteps {}

// Roughly what it costs to build a set of candidates and look it up, however small the table is.
const steps_per_set = 500

type Search {
  table: read Table,
  steps_left: Int,
  lower_bound: Int = 1,
  choices: Map<List<u64>, Choice> = Map(),  // The key is a set of candidates.
  knots: Map<Int, Knots> = Map(),           // The key is a limit.
}

// `max_steps` limits the work after the greedy plan is made. A step is about as much work as
// looking up one reply. It isn't a time, so every machine finds the same plan.
pub fn run(table: Table, max_steps: Int) -> Outcome {
  require table.size > 0

  everything = BitSet.new().complement(table.size)
  var search = Search { table, steps_left: max_steps }
  var depth = search.choose_greedily(everything)
  while search.lower_bound < depth {
    verdict = search.solve(everything, depth - 1) catch OutOfSteps(_) { break }
    match verdict {
      :solved(shallower) => depth = shallower
      :stuck(_) => search.raise_bound(depth)
    }
  }

  var plan: Plan = Map()
  for key, choice in search.choices { plan[key] = choice.guess }
  Outcome { plan, lower_bound: search.lower_bound, steps_left: search.steps_left }
}

// Notes that some of the candidates need this many guesses.
fn Search.raise_bound(edit self, guesses: Int) { @lower_bound = max(@lower_bound, guesses) }

// Makes the most promising guess at every turn, and returns the depth.
fn Search.choose_greedily(edit self, candidates: BitSet) -> Int {
  guess = @most_promising(candidates)
  var depth = 1
  for part in @table.split(guess, candidates) { depth = max(depth, 1 + @choose_greedily(part)) }
  @choices[candidates.key()] = Choice { guess, depth }
  depth
}

fn Search.most_promising(edit self, candidates: BitSet) -> Size {
  members = candidates.list()
  @raise_bound(min(members.size, 2))
  if find_separator(@table, members) is some(guess) { return guess }
  ratings = rate(@table, members)
  @raise_bound(counting_bound(members.size, ratings))
  ranked(ratings, candidates)[0]
}

// Looks for a plan that finds each of the candidates within `limit` guesses.
fn Search.solve(edit self, candidates: BitSet, limit: Int) -> Verdict {
  require limit >= 2

  if @choices.get(candidates.key()) is some(known) and known.depth <= limit {
    return :solved(known.depth)
  }

  if @known_knot(candidates, limit) is some(knot) { return :stuck(knot) }
  members = candidates.list()
  if @is_separable(members) { return :solved(@choose_greedily(candidates)) }
  if limit > 2 { return @try_guesses(candidates, limit) }

  // A few members are usually enough for a knot, and halving gets near that quickly.
  var count = members.size
  while not @is_separable(members[..count / 2]) { count /= 2 }
  :stuck(members[..count])
}

// Two guesses are enough just when the first can tell all the candidates apart.
fn Search.is_separable(edit self, members: [Size]) -> Bool {
  @spend(@table.size)
  find_separator(@table, members) is not none
}

fn Search.try_guesses(edit self, candidates: BitSet, limit: Int) -> Verdict {
  members = candidates.list()
  @spend(members.size * @table.size)
  ratings = rate(@table, members)
  if counting_bound(members.size, ratings) > limit { return :stuck(members) }

  // If every guess leaves some knot whole, those knots together make one for this limit.
  var guesses = ranked(ratings, candidates), tangle = BitSet.new()
  while guesses.first() is some(guess) {
    verdict = @try_guess(guess, candidates, limit)
    :stuck(knot) = verdict else return verdict
    for member in knot { tangle.add(member) }
    guesses.retain(other => @table.tells_any_apart(other, knot))
  }

  :stuck(tangle.list())
}

// If the guess won't do, the knot is one for `limit - 1` that it leaves whole.
fn Search.try_guess(edit self, guess: Size, candidates: BitSet, limit: Int) -> Verdict {
  @spend(@table.size)
  var parts = @table.split(guess, candidates), depth = 1
  parts.sort_by_int(part => -part.count())  // The largest is the likeliest to be too hard.
  for part in parts {
    match @solve(part, limit - 1) {
      :solved(below) => depth = max(depth, 1 + below)
      :stuck(knot) => return :stuck(@learn(knot, limit - 1))
    }
  }

  @choices[candidates.key()] = Choice { guess, depth }
  :solved(depth)
}

// Drops each member that the knot can do without, so that it turns up in more sets, and keeps it.
fn Search.learn(edit self, found: Knot, limit: Int) -> Knot {
  if @known_knot(BitSet.of(found), limit) is some(known) { return known }
  @raise_bound(limit + 1)
  var knot = found
  for member in found {
    if not knot.has(member) { continue }
    others = BitSet.of(knot.filter(other => other != member))
    if @solve(others, limit) is :stuck(smaller) { knot = smaller }
  }

  @knots.get_or_insert(limit, Knots.new()).add(knot)
  knot
}

fn Search.known_knot(edit self, candidates: BitSet, limit: Int) -> Knot? {
  var steps = steps_per_set
  knot = @knots.get_or_insert(limit, Knots.new()).find_inside(candidates, edit steps)
  @spend(steps)
  knot
}

fn Search.spend(edit self, steps: Int) {
  if steps > @steps_left { fail OutOfSteps {} }
  @steps_left -= steps
}

// A guess finds one secret, and leads to at most `widest` branches. So d guesses can find at most
// 1 + widest + … + widest^(d - 1) secrets. This returns the least d for which that's enough.
fn counting_bound(candidate_count: Size, ratings: [Rating]) -> Int {
  widest: Int = ratings.map(rating => rating.branch_count).max() else panic("there's a guess")
  var guesses = 1, findable = 1
  while findable < candidate_count {
    findable = 1 + widest * findable
    guesses += 1
  }

  guesses
}

// Returns the guesses that tell any of the candidates apart, with the most promising first.
fn ranked(ratings: [Rating], candidates: BitSet) -> List<Size> {
  count = candidates.count()
  var guesses = List.filled_by(ratings.size, guess => Size(guess))
  guesses.retain(guess => ratings[guess].largest_part < count)

  // A candidate wins a tie, since it might be right.
  guesses.sort_by_int(guess => 2 * Int(ratings[guess].confused_pairs) - Int(candidates.has(guess)))
  guesses
}
