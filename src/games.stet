// Sums up the games that a tree leads to. Playing each of them would be slow, since a guess may
// have thousands of branches, so these walk the tree once, and are proved to give the same answers.
import ./answers { Answer, Member, heard }
import ./lexicon { is_set }
import ./tree { Tree, depth_is_true, goes_down, guesses_made, is_exact }

// Each guess is made once for each of its candidates.
pub fn total_guesses(tree: Tree, answers: [Answer]) -> Int {
  proved require is_exact(tree, answers)
  claim result == total_played(tree, answers)

  var total: Int = tree.candidates.size
  for at, branch in tree.branches {
    invariant total
      == tree.candidates.size + tree.branches[..at].sum(done => total_played(done.tree, answers))

    total += total_guesses(branch.tree, answers)
  }

  proof branches_add_up(tree, answers, tree.branches.size)
  total
}

pub spec fn total_played(tree: Tree, answers: [Answer]) -> Int {
  tree.candidates.sum(secret => guesses_made(tree, answers, secret).size)
}

// The guesses after the first, if the secret's game goes on in one of the first `count` branches.
spec fn later_guesses(tree: Tree, answers: [Answer], count: Int, secret: Member) -> Int {
  if any at in 0..min(count, tree.branches.size) {
    tree.branches[at].reply == heard(answers, tree.guess, secret)
  } {
    guesses_made(tree, answers, secret).size - 1
  } else {
    0
  }
}

proof fn branches_add_up(tree: Tree, answers: [Answer], count: Int) {
  require is_exact(tree, answers), 0 <= count <= tree.branches.size
  decreases count
  claim tree.branches[..count].sum(branch => total_played(branch.tree, answers))
    == tree.candidates.sum(secret => later_guesses(tree, answers, count, secret))

  if count > 0 {
    branches_add_up(tree, answers, count - 1)
    goes_down(tree, answers, count - 1)
    branch = tree.branches[count - 1]
    others = tree.candidates.filter(secret => secret != tree.guess)
    filter_sum(
      others,
      secret => heard(answers, tree.guess, secret) == branch.reply,
      secret => guesses_made(branch.tree, answers, secret).size,
    )
    prove total_played(branch.tree, answers)
      == others.sum(secret => if heard(answers, tree.guess, secret) == branch.reply {
        guesses_made(branch.tree, answers, secret).size
      } else {
        0
      })

    prove total_played(branch.tree, answers)
      == tree.candidates.sum(
        secret => if secret != tree.guess and heard(answers, tree.guess, secret) == branch.reply {
          guesses_made(branch.tree, answers, secret).size
        } else {
          0
        }
      )
    prove every secret in tree.candidates {
      later_guesses(tree, answers, count, secret)
        == later_guesses(tree, answers, count - 1, secret)
          + if secret != tree.guess and heard(answers, tree.guess, secret) == branch.reply {
            guesses_made(branch.tree, answers, secret).size
          } else {
            0
          }
    }
  }
}

// Returns the guesses of each game that lasts the tree's whole depth, in the order of the secrets.
pub fn hardest_games(tree: Tree, answers: [Answer]) -> List<List<Member>> {
  proved require is_exact(tree, answers) and is_set(tree.candidates, answers.size)
  claim result == tree.candidates
    .filter(secret => is_hardest(tree, answers, secret))
    .map(secret => guesses_made(tree, answers, secret))

  var by_secret = List.filled(answers.size, List<Member>()), earlier = List<Member>()
  note_hardest(edit by_secret, tree, answers, edit earlier)
  prove every secret in tree.candidates {
    by_secret[secret]
      == if is_hardest(tree, answers, secret) { guesses_made(tree, answers, secret) } else { [] }
  }

  hardest = tree.candidates.filter(secret => not by_secret[secret].is_empty())
  hardest.map(secret => by_secret[secret])
}

pub spec fn is_hardest(tree: Tree, answers: [Answer], secret: Member) -> Bool {
  guesses_made(tree, answers, secret).size == tree.depth
}

// `earlier` has the guesses that lead to this tree.
fn note_hardest(
  edit by_secret: List<List<Member>>,
  tree: Tree,
  answers: [Answer],
  edit earlier: List<Member>,
) {
  proved require is_exact(tree, answers)
  claim earlier == old earlier and by_secret.size == (old by_secret).size
  claim every secret: Member {
    if secret < by_secret.size {
      by_secret[secret]
        == if tree.candidates.has(secret) and is_hardest(tree, answers, secret) {
          earlier + guesses_made(tree, answers, secret)
        } else {
          (old by_secret)[secret]
        }
    }
  }

  if tree.branches.is_empty() {
    by_secret[tree.guess] = earlier + [tree.guess]
    return
  }

  earlier.push(tree.guess)
  prove tree.depth > 1
  for at, branch in tree.branches {
    invariant earlier == old earlier + [tree.guess] and by_secret.size == (old by_secret).size
    invariant every secret: Member {
      if secret < by_secret.size {
        by_secret[secret]
          == if is_hardest(tree, answers, secret)
              and any i in 0..at { tree.branches[i].tree.candidates.has(secret) } {
                old earlier + guesses_made(tree, answers, secret)
              } else {
                (old by_secret)[secret]
              }
      }
    }

    proof goes_down(tree, answers, at)
    proof depth_is_true(branch.tree, answers)
    if branch.tree.depth == tree.depth - 1 {
      note_hardest(edit by_secret, branch.tree, answers, edit earlier)
    }
  }

  prove every secret in tree.candidates {
    secret == tree.guess
      or any i in 0..tree.branches.size { tree.branches[i].tree.candidates.has(secret) }
  }

  earlier.truncate(earlier.size - 1)
}
