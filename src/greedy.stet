// The first plan, which makes the most promising guess at every turn.
import parallel
import ./lexicon { Member }
import ./plans { Choice, Plan }
import ./rankings { Pick, most_promising, raised_bound }
import ./replies { Table }
import ./splits { Split }

// No plan at all finds every secret in fewer guesses than `lower_bound`.
pub data Greedy { plan: Plan, depth: Size, lower_bound: Int }

// The choices for one branch of the first guess, apart from those for single candidates.
type Branch { lower_bound: Int, choices: List<(List<Member>, Choice)> = [] }

// `pick` is the most promising first guess.
pub fn plan(table: Table, pick: Pick) -> Greedy {
  everything = table.lexicon.everything()
  split = Split.new(table.lexicon, pick.guess, everything)

  // Each guess is a candidate here, so one that confuses a pair has too few branches for two turns.
  var lower_bound = if pick.confused_pairs == 0 {
    min(everything.size, 2)
  } else {
    raised_bound(table, everything, split.parts.size, 3)
  }

  crowded = split.parts[..split.parts.partition_point(part => part.size > 1)]
  branches = parallel.map(crowded, part => {
    var branch = Branch { lower_bound }
    (branch.choose(table, split.members(part, everything)), branch)
  })

  var plan = Plan.new(everything.size), depth: Size = min(everything.size, 2)
  var is_single = List.filled(everything.size, true)
  for (below, branch) in branches {
    depth = max(depth, 1 + below)
    lower_bound = max(lower_bound, branch.lower_bound)
    for (candidates, choice) in branch.choices {
      plan.put(candidates, choice)
      if candidates.has(choice.guess) { is_single[choice.guess] = false }
    }
  }

  // A candidate ends up in a branch by itself, unless it's guessed before then.
  for member in everything {
    if is_single[member] and member != pick.guess { plan.put_single(member) }
  }

  plan.put(everything, Choice { guess: pick.guess, depth })
  Greedy { plan, depth, lower_bound }
}

// Returns the depth.
fn Branch.choose(edit self, table: Table, take candidates: List<Member>) -> Size {
  pick = most_promising(table, candidates)
  var depth: Size = 2
  if pick.confused_pairs > 0 {
    split = Split.new(table.lexicon, pick.guess, candidates)
    @lower_bound = raised_bound(table, candidates, split.parts.size, @lower_bound)
    for part in split.parts {
      if part.size > 1 {
        depth = max(depth, 1 + @choose(table, split.members(part, candidates)))
      }
    }
  }

  @choices.push((candidates, Choice { guess: pick.guess, depth }))
  depth
}
