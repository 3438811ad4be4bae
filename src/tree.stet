// The decision tree that gets printed. A search only proposes its guesses. The branches come from
// the rules of the game and not from the packed table, so the claims here hold for any plan.
import parallel
import ./answers { Answer, Member, heard, reply }
import ./game { Reply, bits_per_sound }
import ./plans { Choices, Plan }
import ./turns { Turn, are_left }

part proofs/play

// `depth` is the most guesses that any candidate takes, counting this one. The branches
// have the highest reply first.
pub data Tree { candidates: List<Member>, guess: Member, depth: Int, branches: List<Branch> }

pub data Branch { reply: Reply, tree: Tree }

pub fn Tree.new(answers: [Answer], plan: Plan, secrets: [Member]) -> Tree {
  require plan.first_guess < answers.size
  proved require secrets.size > 0 and every secret in secrets { secret < answers.size }
  claim is_exact(result, answers) and result.candidates == secrets
  claim result.guess == plan.first_guess

  grow(answers, plan.choices, secrets, plan.first_guess)
}

fn grow(answers: [Answer], choices: Choices, candidates: [Member], guess: Member) -> Tree {
  proved require guess < answers.size
  proved require candidates.size > 0 and every secret in candidates { secret < answers.size }
  claim is_exact(result, answers) and result.candidates == candidates and result.guess == guess

  if candidates == [guess] { return Tree { candidates, guess, depth: 1, branches: [] } }
  remaining = candidates.filter(secret => secret != guess)
  parts = divide(answers, guess, remaining)
  prove every part in parts {
    part.1.size > 0 and every secret in part.1 { secret < answers.size }
  }

  branches = parallel.map(parts, ((told, part)) => Branch {
    reply: told,
    tree: grow(answers, choices, part, chosen_guess(answers, choices, part)),
  })

  prove every at in 0..parts.size {
    branches[at].reply == parts[at].0
      and branches[at].tree.candidates == parts[at].1
      and is_exact(branches[at].tree, answers)
  }

  var depth = 1
  for at, branch in branches {
    invariant depth >= 1 and every i in 0..at { branches[i].tree.depth < depth }
    invariant depth == 1 or any i in 0..at { branches[i].tree.depth == depth - 1 }

    depth = max(depth, branch.tree.depth + 1)
  }

  Tree { candidates, guess, depth, branches }
}

// Returns each reply that the secrets give, with those that give it.
fn divide(answers: [Answer], guess: Member, secrets: [Member]) -> List<(Reply, List<Member>)> {
  claim every part in result {
    part.1.size > 0 and part.1 == secrets.filter(secret => heard(answers, guess, secret) == part.0)
  }

  claim every secret in secrets {
    any part in result { part.0 == heard(answers, guess, secret) }
  }

  claim every j in 0..result.size {
    every i in 0..j { result[i].0 != result[j].0 }
  }

  var parts = secrets.group_by(secret => reply(answers, guess, secret)).into_list()
  prove every secret in secrets {
    reply(answers, guess, secret) == heard(answers, guess, secret)
  }

  prove every part in parts {
    part.1 == secrets.filter(secret => heard(answers, guess, secret) == part.0)
  } by {
    prove part.1 == secrets.filter(secret => reply(answers, guess, secret) == part.0)
  }

  sort_by_reply(edit parts)
  parts
}

// The marks of this many sounds fit in an Int, which is much quicker to sort by.
const max_packed_sounds = 21

// Puts the highest reply first. The replies are all of one length.
fn sort_by_reply(edit parts: [(Reply, List<Member>)]) {
  claim is_permutation(parts, old parts)

  for start in reverse 0..(parts.first()?.0.size else 0).ceil_div(max_packed_sounds) {
    parts.sort_by_int(((told, _)) => {
      var packed = 0
      for marks in told[start * max_packed_sounds..].first_items(max_packed_sounds) {
        packed = (packed << bits_per_sound) | Int(marks)
      }

      -packed
    })
  }
}

fn chosen_guess(answers: [Answer], choices: Choices, candidates: [Member]) -> Member {
  proved require every secret in candidates { secret < answers.size }
  claim result < answers.size

  if candidates.size == 1 { return candidates[0] }
  guess = choices.get(candidates)?.guess else panic("the plan covers every branch")
  if guess >= answers.size { panic("only the teacher's words are guessed") }
  guess
}

// The guesses of a student who follows any tree at all. They stop at a reply that has no branch.
pub spec fn guesses_made(tree: Tree, answers: [Answer], secret: Member) -> [Member] {
  claim result.size >= 1

  told = heard(answers, tree.guess, secret)
  if tree.guess == secret { return [tree.guess] }
  at = tree.branches.find_where(branch => branch.reply == told) else return [tree.guess]
  [tree.guess] + guesses_made(tree.branches[at].tree, answers, secret)
}

// The stated depth is the true one. No secret takes more guesses, and some secret takes that many.
pub proof fn depth_is_true(tree: Tree, answers: [Answer]) {
  require is_exact(tree, answers)
  claim every secret in tree.candidates {
    guesses_made(tree, answers, secret).last() == secret
      and guesses_made(tree, answers, secret).size <= tree.depth
  }

  claim any secret in tree.candidates { guesses_made(tree, answers, secret).size == tree.depth }

  prove every secret in tree.candidates {
    guesses_made(tree, answers, secret).last() == secret
      and guesses_made(tree, answers, secret).size <= tree.depth
  } by {
    if secret != tree.guess
        and tree.branches.find_where(branch => branch.reply == heard(answers, tree.guess, secret))
          is some(at) {
      goes_down(tree, answers, at)
      depth_is_true(tree.branches[at].tree, answers)
    }
  }

  if tree.branches.find_where(branch => branch.tree.depth == tree.depth - 1) is some(at) {
    goes_down(tree, answers, at)
    depth_is_true(tree.branches[at].tree, answers)
  }
}

// A branch has just the candidates whose games go on in it.
pub proof fn goes_down(tree: Tree, answers: [Answer], at: Int) {
  require is_exact(tree, answers), 0 <= at < tree.branches.size
  claim is_exact(tree.branches[at].tree, answers)
  claim every secret: Member {
    tree.branches[at].tree.candidates.has(secret)
      == (tree.candidates.has(secret)
        and secret != tree.guess
        and heard(answers, tree.guess, secret) == tree.branches[at].reply)
  }

  claim every secret in tree.branches[at].tree.candidates {
    guesses_made(tree, answers, secret)
      == [tree.guess] + guesses_made(tree.branches[at].tree, answers, secret)
  }
}

// The tree is exact, and its candidates are the secrets that the turns leave, in order. With no
// turns, that's all of the answers.
pub spec fn is_whole(tree: Tree, answers: [Answer], turns: [Turn]) -> Bool {
  is_exact(tree, answers) and are_left(tree.candidates, answers, turns)
}

// Every guess is one of the answers and divides its candidates exactly, and every depth is one more
// than the deepest branch's.
pub spec fn is_exact(tree: Tree, answers: [Answer]) -> Bool {
  tree.guess < answers.size
    and tree.candidates.size > 0
    and divides_exactly(tree, answers)
    and (tree.depth == 1 or any branch in tree.branches { branch.tree.depth == tree.depth - 1 })
    and tree.depth >= 1
    and every branch in tree.branches {
      branch.tree.depth < tree.depth and is_exact(branch.tree, answers)
    }
}

// Each candidate but the guess has a branch for its reply, no reply has two branches, and a branch
// has just the candidates that give its reply.
pub spec fn divides_exactly(tree: Tree, answers: [Answer]) -> Bool {
  remaining = tree.candidates.filter(secret => secret != tree.guess)
  (every secret in remaining {
    any branch in tree.branches { branch.reply == heard(answers, tree.guess, secret) }
  })
    and (every j in 0..tree.branches.size {
      every i in 0..j { tree.branches[i].reply != tree.branches[j].reply }
    })
    and every branch in tree.branches {
      branch.tree.candidates.size > 0
        and branch.tree.candidates
          == remaining.filter(secret => heard(answers, tree.guess, secret) == branch.reply)
    }
}
