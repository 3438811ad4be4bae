// The first plan, which makes the most promising guess at every turn after its first.
import parallel
import ./answers { Member, separates }
import ./lexicon { is_set, is_within }
import ./plans { Choice, Choices }
import ./rankings { Pick, most_promising, raised_bound }
import ./replies { Table }
import ./splits { Part, Split }
import ./strategies {
  branch_rules_out, inseparable_needs_three, is_knot, is_ruled_out, knot_is_a_bound, needs,
  one_secret_needs_a_guess, two_secrets_need_two,
}

// No plan at all finds all of the secrets in fewer guesses than `lower_bound`.
pub data Greedy { choices: Choices, depth: Size, lower_bound: Int }

// The choices for one branch of the first guess, apart from those for single candidates.
type BranchChoices { lower_bound: Int, choices: List<(List<Member>, Choice)> = [] }

// A greedy plan never misses a way to finish in two guesses. So up to this depth, no plan with the
// same first guess is shallower.
pub const max_sure_depth = 4

// The plan begins with `guess`. That needn't be the most promising one, `pick`, which is only used
// for the lower bound.
pub fn plan(table: Table, secrets: [Member], guess: Member, pick: Pick) -> Greedy {
  proved require secrets.size > 0 and is_set(secrets, table.size())
  proved require pick.confused_pairs == 0
    or every other in 0..table.size() { not separates(table.lexicon.answers, other, secrets) }

  claim needs(table.lexicon.answers, secrets, result.lower_bound)
  claim is_ruled_out(table.lexicon.answers, guess, secrets, min(result.depth, max_sure_depth) - 1)

  split = Split.new(table.lexicon, guess, secrets)
  first_bound = opening_bound(table, secrets, pick, split.parts.size)
  crowded = split.parts[..split.parts.partition_point(part => part.size > 1)]
  branches =
    parallel.map(crowded, part => plan_branch(table, split, guess, part, secrets, first_bound))

  var lower_bound = first_bound
  var choices = Choices.new(table.size()), depth: Size = if split.parts.is_empty() { 1 } else { 2 }
  var is_single = List.filled(table.size(), true)
  for (below, branch) in branches {
    // The deepest branch so far is what rules out a shallower plan.
    invariant is_ruled_out(table.lexicon.answers, guess, secrets, min(depth, max_sure_depth) - 1)

    depth = max(depth, 1 + below)
    lower_bound = max(lower_bound, branch.lower_bound)
    for (candidates, choice) in branch.choices {
      choices.put(candidates, choice)
      if candidates.has(choice.guess) { is_single[choice.guess] = false }
    }
  }

  // A candidate ends up in a branch by itself, unless it's guessed before then.
  for member in secrets {
    if is_single[member] and member != guess { choices.put_single(member) }
  }

  Greedy { choices, depth, lower_bound }
}

fn opening_bound(table: Table, secrets: [Member], pick: Pick, branch_count: Size) -> Int {
  proved require secrets.size > 0 and is_set(secrets, table.size())
  proved require pick.confused_pairs == 0
    or every guess in 0..table.size() { not separates(table.lexicon.answers, guess, secrets) }
  claim result >= 1 and needs(table.lexicon.answers, secrets, result)

  spec answers = table.lexicon.answers
  if secrets.size == 1 {
    proof one_secret_needs_a_guess(answers, secrets)
    return 1
  }

  if pick.confused_pairs == 0 {
    proof two_secrets_need_two(answers, secrets[0], secrets[1])
    return 2
  }

  proof inseparable_needs_three(answers, secrets)
  raised_bound(table, secrets, branch_count, 3)
}

// Returns the depth too.
fn plan_branch(
  table: Table,
  split: Split,
  guess: Member,
  part: Part,
  secrets: [Member],
  lower_bound: Int,
) -> (Size, BranchChoices) {
  proved require is_set(secrets, table.size())
    and split.is_by(table.lexicon.answers, guess, secrets)
    and split.parts.has(part)
  proved require lower_bound >= 1 and needs(table.lexicon.answers, secrets, lower_bound)
  claim needs(table.lexicon.answers, secrets, result.1.lower_bound)
  claim result.0 < 2 or is_ruled_out(table.lexicon.answers, guess, secrets, min(result.0, 3))

  var branch = BranchChoices { lower_bound }
  spec members = split.members(part, secrets)
  depth = branch.choose(table, proof_only(secrets), split.members(part, secrets))
  prove depth < 2 or is_ruled_out(table.lexicon.answers, guess, secrets, min(depth, 3)) by {
    if depth >= 2 {
      branch_rules_out(table.lexicon.answers, guess, members, secrets, min(depth, 3))
    }
  }

  (depth, branch)
}

// Returns the depth.
fn BranchChoices.choose(
  edit self,
  table: Table,
  secrets: ProofOnly<List<Member>>,
  take candidates: List<Member>,
) -> Size {
  proved require is_set(candidates, table.size())
    and is_within(candidates, secrets)
    and @lower_bound >= 1
    and needs(table.lexicon.answers, secrets, @lower_bound)
  claim @lower_bound >= 1 and needs(table.lexicon.answers, secrets, @lower_bound)
  claim result < 2 or is_knot(table.lexicon.answers, old candidates, min(result, 3) - 1)

  pick = most_promising(table, candidates)
  var depth: Size = min(candidates.size, 2)
  if pick.confused_pairs > 0 {
    proof inseparable_needs_three(table.lexicon.answers, candidates)
    split = Split.new(table.lexicon, pick.guess, candidates)
    @lower_bound = raised_bound(table, candidates, split.parts.size, @lower_bound)
    prove needs(table.lexicon.answers, secrets, @lower_bound) by {
      if @lower_bound != old @lower_bound {
        knot_is_a_bound(table.lexicon.answers, candidates, @lower_bound - 1, secrets)
      }
    }

    for part in split.parts {
      invariant @lower_bound >= 1 and needs(table.lexicon.answers, secrets, @lower_bound)

      if part.size > 1 {
        depth = max(depth, 1 + @choose(table, secrets, split.members(part, candidates)))
      }
    }
  }

  @choices.push((candidates, Choice { guess: pick.guess, depth }))
  depth
}
