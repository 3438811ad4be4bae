// The decision tree that gets printed. A search only proposes its guesses. The branches come from
// the rules of the game and not from the packed table, so the claims here hold for any plan.
import parallel
import ./answers { Answer }
import ./game { Reply }
import ./lexicon { Member, max_answers }
import ./plans { Plan }

// `depth` is the most guesses that any candidate takes, counting this one.
pub data Tree { candidates: List<Member>, guess: Member, depth: Int, branches: List<Branch> }

pub data Branch { reply: Reply, tree: Tree }

pub fn Tree.new(answers: [Answer], plan: Plan) -> Tree {
  require answers.size <= max_answers
  claim is_exact(result, answers)
  claim result.candidates.size == answers.size
  claim every secret in 0..answers.size { result.candidates[secret] == secret }

  grow(answers, plan, List.filled_by(answers.size, secret => Member(secret)))
}

fn grow(answers: [Answer], plan: Plan, candidates: [Member]) -> Tree {
  claim is_exact(result, answers) and result.candidates == candidates

  if candidates.size == 1 {
    return Tree { candidates, guess: candidates[0], depth: 1, branches: [] }
  }

  guess = planned_guess(plan, candidates)
  remaining = candidates.filter(secret => secret != guess)
  parts = remaining.group_by(secret => reply(answers, guess, secret)).into_list()
  prove every part in parts {
    part.1.size > 0
      and part.1 == remaining.filter(secret => reply(answers, guess, secret) == part.0)
  }

  prove every secret in remaining {
    any part in parts { part.0 == reply(answers, guess, secret) }
  }

  prove every j in 0..parts.size {
    every i in 0..j { parts[i].0 != parts[j].0 }
  }

  branches =
    parallel.map(parts, ((heard, part)) => Branch { reply: heard, tree: grow(answers, plan, part) })
  prove every at in 0..parts.size {
    branches[at].reply == parts[at].0
      and branches[at].tree.candidates == parts[at].1
      and is_exact(branches[at].tree, answers)
  }

  var depth = 1
  for at, branch in branches {
    invariant depth >= 1 and every i in 0..at { branches[i].tree.depth < depth }

    depth = max(depth, branch.tree.depth + 1)
  }

  tree = Tree { candidates, guess, depth, branches }
  prove every secret in remaining {
    any branch in tree.branches { branch.reply == reply(answers, guess, secret) }
  }

  prove divides_exactly(tree, answers)
  tree
}

fn planned_guess(plan: Plan, candidates: [Member]) -> Member {
  plan.get(candidates)?.guess else panic("the plan covers every branch")
}

// Follows the tree as a student would, and returns the guesses that were made.
pub fn Tree.play(self, answers: [Answer], secret: Member) -> List<Member> {
  proved require is_exact(self, answers) and @candidates.has(secret)
  claim result.last() == secret and result.size <= @depth

  if @guess == secret { return [@guess] }
  heard = reply(answers, @guess, secret)
  prove @branches.any(branch => branch.reply == heard)  // So a student is never left stuck.
  branch = @branches.first_where(branch => branch.reply == heard) else panic("the tree is exact")
  [@guess] + branch.tree.play(answers, secret)
}

// The code and the claims here both rely on this, so it has claims of its own.
fn reply(answers: [Answer], guess: Member, secret: Member) -> Reply {
  claim result.size == answers[guess].sounds.size
  claim every at, marks in result {
    match answers[secret].sounds.get(at) {
      some(hidden) => game.marks_are_true(marks, answers[guess].sounds[at], hidden)
      none => marks == 0
    }
  }

  game.reply(answers[guess].sounds, answers[secret].sounds)
}

pub spec fn is_exact(tree: Tree, answers: [Answer]) -> Bool {
  divides_exactly(tree, answers) and tree.depth >= 1 and every branch in tree.branches {
    branch.tree.depth < tree.depth and is_exact(branch.tree, answers)
  }
}

// Each candidate but the guess has a branch for its reply, no reply has two branches, and a branch
// has just the candidates that give its reply.
pub spec fn divides_exactly(tree: Tree, answers: [Answer]) -> Bool {
  remaining = tree.candidates.filter(secret => secret != tree.guess)
  (every secret in remaining {
    any branch in tree.branches { branch.reply == reply(answers, tree.guess, secret) }
  })
    and (every j in 0..tree.branches.size {
      every i in 0..j { tree.branches[i].reply != tree.branches[j].reply }
    })
    and every branch in tree.branches {
      branch.tree.candidates.size > 0
        and branch.tree.candidates
          == remaining.filter(secret => reply(answers, tree.guess, secret) == branch.reply)
    }
}
