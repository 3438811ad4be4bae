// The first plan, which makes the most promising guess at every turn.
import parallel
import ./answers { separates }
import ./lexicon { Member, is_set }
import ./plans { Choice, Plan }
import ./rankings { Pick, most_promising, raised_bound }
import ./replies { Table }
import ./splits { Part, Split }
import ./strategies {
  inseparable_needs_three, knot_is_a_bound, needs, one_secret_needs_a_guess, two_secrets_need_two,
}

// No plan at all finds every secret in fewer guesses than `lower_bound`.
pub data Greedy { plan: Plan, depth: Size, lower_bound: Int }

// The choices for one branch of the first guess, apart from those for single candidates.
type Branch { lower_bound: Int, choices: List<(List<Member>, Choice)> = [] }

// `pick` is the most promising first guess.
pub fn plan(table: Table, pick: Pick) -> Greedy {
  proved require table.size() > 0
  proved require pick.confused_pairs == 0 or every guess in 0..table.size() {
    not separates(table.lexicon.answers, guess, table.lexicon.everything())
  }

  claim needs(table.lexicon.answers, result.lower_bound)

  everything = table.lexicon.everything()
  split = Split.new(table.lexicon, pick.guess, everything)
  first_bound = opening_bound(table, everything, pick, split.parts.size)
  crowded = split.parts[..split.parts.partition_point(part => part.size > 1)]
  branches = parallel.map(
    crowded,
    part => plan_branch(table, split, pick.guess, part, everything, first_bound),
  )

  var lower_bound = first_bound
  var plan = Plan.new(everything.size), depth: Size = min(everything.size, 2)
  var is_single = List.filled(everything.size, true)
  for (below, branch) in branches {
    depth = max(depth, 1 + below)
    lower_bound = max(lower_bound, branch.lower_bound)
    for (candidates, choice) in branch.choices {
      plan.put(candidates, choice)
      if candidates.has(choice.guess) { is_single[choice.guess] = false }
    }
  }

  // A candidate ends up in a branch by itself, unless it's guessed before then.
  for member in everything {
    if is_single[member] and member != pick.guess { plan.put_single(member) }
  }

  plan.put(everything, Choice { guess: pick.guess, depth })
  Greedy { plan, depth, lower_bound }
}

fn opening_bound(table: Table, everything: [Member], pick: Pick, branch_count: Size) -> Int {
  proved require everything.size > 0 and is_set(everything, table.size())
  proved require pick.confused_pairs == 0
    or every guess in 0..table.size() { not separates(table.lexicon.answers, guess, everything) }
  claim result >= 1 and needs(table.lexicon.answers, result)

  spec answers = table.lexicon.answers
  if everything.size == 1 {
    proof one_secret_needs_a_guess(answers, everything)
    return 1
  }

  if pick.confused_pairs == 0 {
    proof two_secrets_need_two(answers, everything[0], everything[1])
    return 2
  }

  proof inseparable_needs_three(answers, everything)
  bound = raised_bound(table, everything, branch_count, 3)
  bound
}

// Returns the depth too.
fn plan_branch(
  table: Table,
  split: Split,
  guess: Member,
  part: Part,
  everything: [Member],
  lower_bound: Int,
) -> (Size, Branch) {
  proved require is_set(everything, table.size())
    and split.is_by(table.lexicon.answers, guess, everything)
    and split.parts.has(part)
  proved require lower_bound >= 1 and needs(table.lexicon.answers, lower_bound)
  claim needs(table.lexicon.answers, result.1.lower_bound)

  var branch = Branch { lower_bound }
  (branch.choose(table, split.members(part, everything)), branch)
}

// Returns the depth.
fn Branch.choose(edit self, table: Table, take candidates: List<Member>) -> Size {
  proved require is_set(candidates, table.size())
    and @lower_bound >= 1
    and needs(table.lexicon.answers, @lower_bound)
  claim @lower_bound >= 1 and needs(table.lexicon.answers, @lower_bound)

  pick = most_promising(table, candidates)
  var depth: Size = 2
  if pick.confused_pairs > 0 {
    split = Split.new(table.lexicon, pick.guess, candidates)
    @lower_bound = raised_bound(table, candidates, split.parts.size, @lower_bound)
    prove needs(table.lexicon.answers, @lower_bound) by {
      if @lower_bound != old @lower_bound {
        knot_is_a_bound(table.lexicon.answers, candidates, @lower_bound - 1)
      }
    }

    for part in split.parts {
      invariant @lower_bound >= 1 and needs(table.lexicon.answers, @lower_bound)

      if part.size > 1 {
        depth = max(depth, 1 + @choose(table, split.members(part, candidates)))
      }
    }
  }

  @choices.push((candidates, Choice { guess: pick.guess, depth }))
  depth
}
