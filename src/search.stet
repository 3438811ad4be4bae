// Looks for the plan with the fewest guesses in the worst case.
//
// It begins with a greedy plan, and asks for one that's a guess shallower until that's shown to be
// impossible, or its effort runs out.
//
// Any word may be guessed at any turn, so a set of candidates needs at least as many guesses as any
// subset of it does. A *knot* for some limit is a set that can't be solved within it, such as a few
// rhymes whose first sounds differ only in place. One small knot rules out every set that holds it,
// and every guess that leaves it whole, which is most of the pruning. Knots are learned as guesses
// fail. They also come from *families*, such as "heed", "hid" and "head", which are found
// beforehand: any part of one that's larger than the limit is a knot.
//
// The teacher may name a *start*. Then only the plans that begin with it count, and any effort
// that's left goes to finding out whether another first guess would do better.
import ./answers { Answer, Member, all_sound_different, leaves_whole, separates }
import ./families { is_family }
import ./greedy
import ./knots { Knot, Knots }
import ./lexicon { is_set, is_within }
import ./plans { Choice, Choices, Plan }
import ./rankings { Ranking, most_promising, raised_bound, steps_to_narrow, steps_to_rank }
import ./replies { Table }
import ./splits { Split }
import ./strategies {
  branch_rules_out, inseparable_needs_three, is_knot, is_ruled_out, knot_has_two, knot_is_a_bound,
  knot_spreads, needs, no_guess_is_left, whole_knot_rules_out,
}

pub data Outcome { plan: Plan, bounds: LowerBounds, steps_left: Int }

// No strategy at all finds every secret in fewer guesses than `overall`. None that begins with the
// named start does in fewer than `for_start`. With no start, the two are equal.
pub data LowerBounds { overall: Int, for_start: Int }

pub spec fn LowerBounds.are_true(
  self,
  answers: [Answer],
  secrets: [Member],
  start: Member?,
) -> Bool {
  needs(answers, secrets, @overall) and match start {
    some(named) => is_ruled_out(answers, named, secrets, @for_start - 1)
    none => @for_start == @overall
  }
}

// What came of looking for a plan for some candidates, within a limit.
type Attempt = solved(depth: Int) | stuck(Knot)

type OutOfSteps {}

// What's charged for looking up a set of candidates, however small the table is.
const steps_per_set = 500

type Search {
  table: read Table,
  secrets: [Member],
  opening: Ranking,  // The ranking for all of the secrets, which is by far the dearest to make.
  steps_left: Int,
  lower_bound: Int,
  choices: Choices,
  knots: Knots = Knots.new(),
  families: List<List<Member>> = [],  // These hold more knots than could be learned one at a time.
}
  claim every family in @families { is_family(@table.lexicon.answers, family) }
  claim @opening.is_fresh(@table, @secrets)
  claim needs(@table.lexicon.answers, @secrets, @lower_bound)
  claim every method { @lower_bound >= old @lower_bound }
  claim every (limit, knot) in @knots.added {
    is_set(knot, @table.size()) and is_knot(@table.lexicon.answers, knot, limit)
  }

// If the search is stuck, it's on some of the candidates that truly can't be solved within the
// limit.
spec fn is_true(attempt: Attempt, answers: [Answer], candidates: [Member], limit: Int) -> Bool {
  :stuck(knot) = attempt else return true
  is_knot_in(knot, answers, candidates, limit)
}

spec fn is_knot_in(knot: [Member], answers: [Answer], candidates: [Member], limit: Int) -> Bool {
  is_set(knot, answers.size)
    and is_knot(answers, knot, limit)
    and every member in knot { candidates.has(member) }
}

// Any of the answers may be guessed, whether or not it's one of the secrets. If `start` names
// one, the plan begins with it.
//
// `max_steps` limits the work after the greedy plan is made. A step is a fixed measure of work,
// about that of comparing two sounds. It isn't a time, so every machine finds the same plan.
pub fn run(answers: [Answer], secrets: [Member], max_steps: Int, start: Member? = none) -> Outcome {
  require secrets.size > 0
  proved require all_sound_different(answers) and is_set(secrets, answers.size)
  claim start is none or result.plan.first_guess == start
  claim result.bounds.are_true(answers, secrets, start)

  table = Table.new(answers)
  var opening = Ranking.new(table, secrets)
  pick = opening.best(table, secrets) else panic("no guess has been withdrawn")
  first = greedy.plan(table, secrets, start else pick.guess, pick)
  var search = Search {
    table,
    secrets,
    opening,
    steps_left: max_steps,
    lower_bound: first.lower_bound,
    choices: first.choices,
    // No family is larger than a plan's depth, so most lists needn't be looked through.
    families: if first.depth >= families.min_size { families.find(answers, secrets) } else { [] },
  }

  bounds = search.improve(start, first.depth)

  // There's only a choice for all of the secrets if the search has beaten the greedy plan.
  first_guess = start else search.choices.get(secrets)?.guess else pick.guess
  plan = Plan { first_guess, choices: search.choices }
  Outcome { plan, bounds, steps_left: search.steps_left }
}

// Asks for shallower plans until there's none, or the steps run out.
fn Search.improve(edit self, start: Member?, greedy_depth: Int) -> LowerBounds {
  proved require if start is some(named) {
    sure_depth = min(greedy_depth, greedy.max_sure_depth)
    is_ruled_out(@table.lexicon.answers, named, @secrets, sure_depth - 1)
  }

  claim result.are_true(@table.lexicon.answers, @secrets, start)

  var depth = greedy_depth
  var start_bound = if start is none { @lower_bound } else { min(depth, greedy.max_sure_depth) }
  {
    while max(start_bound, @lower_bound) < depth {
      match @solve_secrets(start, depth - 1) {
        :solved(shallower) => depth = shallower
        :stuck(_) => start_bound = depth
      }
    }

    // The plan is done, but if its start was named, another first guess might still do better.
    if @lower_bound < depth { _ = @solve_secrets(none, depth - 1) }
  } catch OutOfSteps(_) {}

  LowerBounds { overall: @lower_bound, for_start: max(start_bound, @lower_bound) }
}

// Looks for a whole plan within the limit that begins with `start`, or else with any guess.
fn Search.solve_secrets(edit self, start: Member?, limit: Int) -> Attempt {
  proved require start is none or limit >= 2
  claim if succeeds and result is :stuck(_) {
    match start {
      some(named) => is_ruled_out(@table.lexicon.answers, named, @secrets, limit)
      none => @lower_bound > limit
    }
  }

  some(named) = start else {
    attempt = @solve(@secrets, limit)
    if attempt is :stuck(knot) { @raise_bound(knot, limit) }
    return attempt
  }

  attempt = @solve_branches(named, Split.new(@table.lexicon, named, @secrets), @secrets, limit)
  if attempt is :stuck(knot) {
    proof branch_rules_out(@table.lexicon.answers, named, knot, @secrets, limit)
  }

  attempt
}

fn Search.raise_bound(edit self, knot: [Member], limit: Int) {
  proved require is_within(knot, @secrets) and is_knot(@table.lexicon.answers, knot, limit)

  proof knot_is_a_bound(@table.lexicon.answers, knot, limit, @secrets)
  @lower_bound = max(@lower_bound, limit + 1)
}

// Looks for a plan that finds each of the candidates within `limit` guesses.
fn Search.solve(edit self, candidates: [Member], limit: Int) -> Attempt {
  proved require is_set(candidates, @table.size()) and is_within(candidates, @secrets)
  claim if succeeds { is_true(result, @table.lexicon.answers, candidates, limit) }

  if @recall(candidates, limit) is some(attempt) {
    // A learned knot has raised the bound already, but a family's hasn't.
    if attempt is :stuck(knot) { @raise_bound(knot, limit) }
    return attempt
  }

  ranking = if candidates == @secrets {
    @opening
  } else {
    @spend(steps_to_rank(@table, candidates))
    Ranking.new(@table, candidates)
  }

  @work_out(ranking, candidates, limit)
}

// Returns none unless a choice or a known knot already settles it.
inline fn Search.recall(edit self, candidates: [Member], limit: Int) -> Attempt? {
  claim if succeeds and result is some(attempt) {
    is_true(attempt, @table.lexicon.answers, candidates, limit)
  }

  if @choices.get(candidates) is some(known) and known.depth <= limit {
    return :solved(known.depth)
  }

  :stuck(try @known_knot(candidates, limit))
}

fn Search.work_out(edit self, take ranking: Ranking, candidates: [Member], limit: Int) -> Attempt {
  require limit >= 2
  proved require ranking.is_fresh(@table, candidates) and is_within(candidates, @secrets)
  claim if succeeds { is_true(result, @table.lexicon.answers, candidates, limit) }

  @spend(@table.size())
  first = ranking.best(@table, candidates) else panic("no guess has been withdrawn")
  if first.confused_pairs == 0 { return :solved(@choose_separator(first.guess, candidates)) }
  if limit > 2 { return @try_guesses(ranking, first.guess, candidates, limit) }

  // A few members are usually enough for a knot, and halving gets near that quickly.
  var count = candidates.size
  while not @is_separable(candidates[..count / 2]) {
    invariant count <= candidates.size and every guess in 0..@table.size() {
      not separates(@table.lexicon.answers, guess, candidates[..count])
    }

    count /= 2
  }

  proof inseparable_needs_three(@table.lexicon.answers, candidates[..count])
  :stuck(copy candidates[..count])
}

// The guess leaves each of the others by itself. Returns the depth.
fn Search.choose_separator(edit self, guess: Member, candidates: [Member]) -> Int {
  for other in candidates {
    if other != guess { @choices.put_single(other) }
  }

  depth = min(candidates.size, 2)
  @choices.put(candidates, Choice { guess, depth })
  depth
}

// Two guesses are enough just when the first can tell all the candidates apart.
fn Search.is_separable(edit self, candidates: [Member]) -> Bool {
  proved require is_set(candidates, @table.size())
  claim if succeeds and not result {
    every guess in 0..@table.size() { not separates(@table.lexicon.answers, guess, candidates) }
  }

  @spend(@table.size() + steps_to_rank(@table, candidates))
  most_promising(@table, candidates).confused_pairs == 0
}

// Tries the ranking's guesses in turn. `first` is its best.
fn Search.try_guesses(
  edit self,
  take ranking: Ranking,
  first: Member,
  candidates: [Member],
  limit: Int,
) -> Attempt {
  proved require limit >= 2
    and ranking.is_fresh(@table, candidates)
    and is_within(candidates, @secrets)
  claim if succeeds { is_true(result, @table.lexicon.answers, candidates, limit) }

  spec answers = @table.lexicon.answers
  @spend(candidates.size * @table.size())
  var guess = first, split = Split.new(@table.lexicon, guess, candidates)
  bound = raised_bound(@table, candidates, split.parts.size, limit)
  if bound > limit {
    proof knot_spreads(answers, candidates, bound - 1, candidates, limit)
    return :stuck(candidates)
  }

  // If every guess leaves some knot whole, those knots together make one for this limit.
  var tangle = Knot()
  loop {
    invariant split.is_by(answers, guess, candidates) and ranking.is_for(@table, candidates)
    invariant every member in tangle { candidates.has(member) }
    invariant every other in 0..answers.size {
      ranking.offers(@table, other) or is_ruled_out(answers, other, tangle, limit)
    }

    attempt = @try_guess(guess, split, candidates, limit)
    :stuck(knot) = attempt else return attempt
    proof tangles(answers, candidates, tangle, knot, limit)
    tangle.extend(knot)
    ranking.require_dividing(@table, candidates, knot)
    guess = ranking.best(@table, candidates)?.guess else {
      proof no_guess_is_left(answers, tangle, limit)
      return :stuck(as_set(tangle))
    }

    split.redo(@table.lexicon, guess, candidates)
  }
}

// Adding a knot to the tangle rules out the guesses that leave it whole, as well as those before.
proof fn tangles(
  answers: [Answer],
  candidates: [Member],
  tangle: [Member],
  knot: [Member],
  limit: Int,
) {
  require limit >= 2, is_knot_in(knot, answers, candidates, limit - 1)
  claim knot.size > 0
  claim every guess in 0..answers.size {
    if is_ruled_out(answers, guess, tangle, limit)
        or leaves_whole(answers, guess, knot)
        or leaves_whole(answers, guess, candidates) {
      is_ruled_out(answers, guess, tangle + knot, limit)
    }
  } by {
    if not is_ruled_out(answers, guess, tangle, limit) {
      whole_knot_rules_out(answers, guess, knot, limit)
    }
  }

  knot_has_two(answers, knot, limit - 1)
}

fn as_set(take members: List<Member>) -> Knot {
  claim every j in 0..result.size {
    every i in 0..j { result[i] < result[j] }
  }

  claim (every member in result { (old members).has(member) })
    and every member in old members { result.has(member) }

  members.sort()
  members.dedup()
  members
}

// If the guess won't do, the knot is one for `limit - 1` that it leaves whole.
fn Search.try_guess(
  edit self,
  guess: Member,
  split: Split,
  candidates: [Member],
  limit: Int,
) -> Attempt {
  proved require is_set(candidates, @table.size())
    and is_within(candidates, @secrets)
    and split.is_by(@table.lexicon.answers, guess, candidates)
  claim if succeeds {
    is_true(result, @table.lexicon.answers, candidates, limit - 1)
  }

  @spend(@table.size())
  match @solve_branches(guess, split, candidates, limit) {
    :solved(depth) => {
      @choices.put(candidates, Choice { guess, depth })
      :solved(depth)
    }
    :stuck(knot) => :stuck(@learn(knot, limit - 1))
  }
}

// Looks for a plan for each of the guess's branches. `limit` and the depth count the guess too.
inline fn Search.solve_branches(
  edit self,
  guess: Member,
  split: Split,
  candidates: [Member],
  limit: Int,
) -> Attempt {
  proved require is_set(candidates, @table.size())
    and is_within(candidates, @secrets)
    and split.is_by(@table.lexicon.answers, guess, candidates)
  claim if succeeds and result is :stuck(knot) {
    is_knot_in(knot, @table.lexicon.answers, candidates, limit - 1)
      and leaves_whole(@table.lexicon.answers, guess, knot)
  }

  var depth = 2
  for part in split.parts {  // The largest is the likeliest to be too hard.
    if part.size == 1 and @choices.get(candidates[part.first..][..1]) is not none { continue }
    match @solve(split.members(part, candidates), limit - 1) {
      :solved(below) => depth = max(depth, 1 + below)
      :stuck(knot) => return :stuck(knot)
    }
  }

  :solved(depth)
}

// Drops each member that the knot can do without, so that it turns up in more sets, and keeps it.
fn Search.learn(edit self, found: Knot, limit: Int) -> Knot {
  proved require is_knot_in(found, @table.lexicon.answers, @secrets, limit)
  claim if succeeds { is_knot_in(result, @table.lexicon.answers, found, limit) }

  recalled = @known_knot(found, limit)
  @raise_bound(found, limit)
  if recalled is some(known) { return known }
  @spend(steps_to_rank(@table, found))
  var knot = found, ranking = Ranking.new(@table, found)
  for member in found {
    // A member is only dropped once the rest are shown to be a knot without it.
    invariant is_knot_in(knot, @table.lexicon.answers, found, limit)

    var others = copy knot
    _ = others.remove(knot.find(member) else continue)
    @spend(steps_to_narrow(@table, knot))
    attempt =
      @recall(others, limit) else @work_out(ranking.narrowed(@table, knot, others), others, limit)
    if attempt is :stuck(smaller) {
      ranking = ranking.narrowed(@table, knot, smaller)
      knot = smaller
    }
  }

  @knots.add(limit, knot)
  knot
}

// Looks among the candidates for part of a family, or else for a knot that was learned.
fn Search.known_knot(edit self, candidates: [Member], limit: Int) -> Knot? {
  claim if succeeds and result is some(knot) {
    is_knot_in(knot, @table.lexicon.answers, candidates, limit)
  }

  var steps = steps_per_set
  knot = families.knot_inside(@table.lexicon.answers, @families, candidates, limit, edit steps)
    else @knots.find_inside(limit, candidates, edit steps)
  @spend(steps)
  knot
}

fn Search.spend(edit self, steps: Int) {
  if steps > @steps_left { fail OutOfSteps {} }
  @steps_left -= steps
}
