// Looks for the plan with the fewest guesses in the worst case.
//
// It starts from a greedy plan, and asks for one that's a guess shallower until that's shown to be
// impossible, or its effort runs out.
import bitset { BitSet }
import ./ratings { Rating, find_separator, rate }
import ./replies { Table }
import ./tree { Plan }

// No plan at all finds every secret in fewer guesses than `lower_bound`.
pub data Outcome { plan: Plan, lower_bound: Int }

// The best way that's known to find one of a set of candidates.
data Choice { guess: Size, depth: Int }

type OutOfEffort {}

// Both maps are keyed by a set of candidates.
type Search {
  table: read Table,
  effort_left: Int,
  choices: Map<List<u64>, Choice> = Map(),
  lower_bounds: Map<List<u64>, Int> = Map(),
}

// `effort` limits how many replies are looked up after the greedy plan is made. It isn't a time, so
// every machine finds the same plan.
pub fn run(table: Table, effort: Int) -> Outcome {
  require table.size > 0

  everything = BitSet.new().complement(table.size)
  var search = Search { table, effort_left: effort }
  var depth = search.choose_greedily(everything)
  var lower_bound = counting_bound(table.size, rate(table, everything.list()))
  while lower_bound < depth {
    found = search.solve(everything, depth - 1) catch OutOfEffort(_) { break }
    if found is some(shallower) { depth = shallower } else { lower_bound = depth }
  }

  var plan: Plan = Map()
  for key, choice in search.choices { plan[key] = choice.guess }
  Outcome { plan, lower_bound }
}

// Makes the most promising guess at every turn, and returns the depth.
fn Search.choose_greedily(edit self, candidates: BitSet) -> Int {
  members = candidates.list()
  guess = find_separator(@table, members) else ranked(rate(@table, members), candidates)[0]
  var depth = 1
  for part in @table.split(guess, candidates) { depth = max(depth, 1 + @choose_greedily(part)) }
  @choices[candidates.key()] = Choice { guess, depth }
  depth
}

// Returns the depth of a plan that's within the limit, or none if there's no such plan.
fn Search.solve(edit self, candidates: BitSet, limit: Int) -> Int? {
  if @choices.get(candidates.key()) is some(known) and known.depth <= limit { return known.depth }
  if @lower_bounds.get(candidates.key()) is some(bound) and bound > limit { return none }
  members = candidates.list()
  if limit < min(members.size, 2) { return none }

  @spend(members.size)
  if find_separator(@table, members) is not none { return @choose_greedily(candidates) }
  if limit == 2 { return none }

  ratings = rate(@table, members)
  if counting_bound(members.size, ratings) <= limit {
    for guess in ranked(ratings, candidates) {
      if @try_guess(guess, candidates, limit) is some(depth) { return depth }
    }
  }

  @lower_bounds[candidates.key()] = limit + 1
  none
}

// The largest part is the likeliest to be too hard, so it goes first.
fn Search.try_guess(edit self, guess: Size, candidates: BitSet, limit: Int) -> Int? {
  var parts = @table.split(guess, candidates), depth = 1
  parts.sort_by_int(part => -part.count())
  for part in parts { depth = max(depth, 1 + (try @solve(part, limit - 1))) }
  @choices[candidates.key()] = Choice { guess, depth }
  depth
}

// Pays for trying every guess on this many candidates.
fn Search.spend(edit self, candidate_count: Size) {
  @effort_left -= candidate_count * @table.size
  if @effort_left < 0 { fail OutOfEffort {} }
}

// A guess finds one secret, and leads to at most `widest` branches. So d guesses can find at most
// 1 + widest + … + widest^(d - 1) secrets. This returns the least d for which that's enough.
fn counting_bound(candidate_count: Size, ratings: [Rating]) -> Int {
  widest: Int = ratings.map(rating => rating.branch_count).max() else panic("there's a guess")
  var guesses = 1, findable = 1
  while findable < candidate_count {
    findable = 1 + widest * findable
    guesses += 1
  }

  guesses
}

// Returns the guesses that tell any of the candidates apart, with the most promising first.
fn ranked(ratings: [Rating], candidates: BitSet) -> List<Size> {
  count = candidates.count()
  var guesses = List.filled_by(ratings.size, guess => Size(guess))
  guesses.retain(guess => ratings[guess].largest_part < count)

  // A candidate wins a tie, since it might be right.
  guesses.sort_by_int(guess => 2 * Int(ratings[guess].confused_pairs) - Int(candidates.has(guess)))
  guesses
}
