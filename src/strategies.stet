// What no strategy can do, and why. These are the reasons that the search relies on when it says
// that a tree can't be beaten. A *strategy* is any tree at all, however it was made.
import ./answers { Answer, Member, confuses, heard, leaves_whole, separates }
import ./lexicon { is_set, is_within }
import ./splits { branch_count, starts_branch }
import ./tree { Tree, goes_down, guesses_made, is_exact }

// A student who follows the strategy guesses only the teacher's words, and is right within `limit`.
pub spec fn finds(strategy: Tree, answers: [Answer], secret: Member, limit: Int) -> Bool {
  opaque

  guesses = guesses_made(strategy, answers, secret)
  guesses.last() == secret
    and guesses.size <= limit
    and every guess in guesses { guess < answers.size }
}

// Every strategy takes at least this many guesses for one of the secrets.
pub spec fn needs(answers: [Answer], secrets: [Member], guesses: Int) -> Bool {
  opaque

  every strategy: Tree {
    any secret in secrets { not finds(strategy, answers, secret, guesses - 1) }
  }
}

// No strategy finds all of these secrets within the limit.
pub spec fn is_knot(answers: [Answer], secrets: [Member], limit: Int) -> Bool {
  opaque

  every strategy: Tree {
    any secret in secrets { not finds(strategy, answers, secret, limit) }
  }
}

// Nor does any that starts with this guess.
pub spec fn is_ruled_out(answers: [Answer], guess: Int, secrets: [Member], limit: Int) -> Bool {
  opaque

  every strategy: Tree {
    strategy.guess != guess or any secret in secrets { not finds(strategy, answers, secret, limit) }
  }
}

// The printed tree is a strategy like any other, so a true bound is never above its depth.
pub proof fn bound_is_within_depth(tree: Tree, answers: [Answer], bound: Int) {
  require is_exact(tree, answers), needs(answers, tree.candidates, bound)
  claim bound <= tree.depth

  prove every secret in tree.candidates { finds(tree, answers, secret, tree.depth) } by {
    exact_tree_finds(tree, answers, secret)
  }
}

proof fn exact_tree_finds(tree: Tree, answers: [Answer], secret: Member) {
  require is_exact(tree, answers), tree.candidates.has(secret)
  claim finds(tree, answers, secret, tree.depth)

  if secret != tree.guess and branch_for(tree, answers, secret) is some(at) {
    goes_down(tree, answers, at)
    exact_tree_finds(tree.branches[at].tree, answers, secret)
  }
}

spec fn branch_for(strategy: Tree, answers: [Answer], secret: Member) -> Int? {
  told = heard(answers, strategy.guess, secret)
  strategy.branches.find_where(branch => branch.reply == told)
}

proof fn first_turn(strategy: Tree, answers: [Answer], secret: Member, limit: Int) {
  claim finds(strategy, answers, secret, limit)
    == (limit >= 1
      and strategy.guess < answers.size
      and (secret == strategy.guess
        or branch_for(strategy, answers, secret) is some(at)
          and finds(strategy.branches[at].tree, answers, secret, limit - 1)))
}

pub proof fn knot_is_a_bound(answers: [Answer], knot: [Member], limit: Int, secrets: [Member]) {
  require is_knot(answers, knot, limit), is_within(knot, secrets)
  claim needs(answers, secrets, limit + 1)
}

// A set that holds a knot is one too, and so it is for any lower limit.
pub proof fn knot_spreads(
  answers: [Answer],
  knot: [Member],
  limit: Int,
  secrets: [Member],
  lower: Int,
) {
  require is_knot(answers, knot, limit),
    lower <= limit,
    every member in knot { secrets.has(member) }
  claim is_knot(answers, secrets, lower)
}

proof fn stays_ruled_out(
  answers: [Answer],
  guess: Int,
  knot: [Member],
  secrets: [Member],
  limit: Int,
) {
  require is_ruled_out(answers, guess, knot, limit), every member in knot { secrets.has(member) }
  claim is_ruled_out(answers, guess, secrets, limit)
}

pub proof fn one_secret_needs_a_guess(answers: [Answer], secrets: [Member]) {
  require secrets.size > 0
  claim is_knot(answers, secrets, 0)

  prove every strategy: Tree { not finds(strategy, answers, secrets[0], 0) }
}

pub proof fn two_secrets_need_two(answers: [Answer], a: Member, b: Member) {
  require a != b
  claim is_knot(answers, [a, b], 1)

  prove every strategy: Tree {
    not finds(strategy, answers, a, 1) or not finds(strategy, answers, b, 1)
  }
}

pub proof fn knot_has_two(answers: [Answer], knot: [Member], limit: Int) {
  require is_knot(answers, knot, limit), limit >= 1, every member in knot { member < answers.size }
  claim knot.size > 0 and any member in knot { member != knot[0] }

  strategy = Tree { candidates: [], guess: knot.first() else 0, depth: 1, branches: [] }
  prove any member in knot { not finds(strategy, answers, member, limit) }
  prove finds(strategy, answers, knot[0], limit)
}

// A guess that leaves a knot whole is a guess wasted.
pub proof fn whole_knot_rules_out(answers: [Answer], guess: Int, knot: [Member], limit: Int) {
  require is_knot(answers, knot, limit - 1),
    limit >= 2,
    leaves_whole(answers, guess, knot),
    every member in knot { member < answers.size }
  claim is_ruled_out(answers, guess, knot, limit)

  knot_has_two(answers, knot, limit - 1)
  prove every strategy: Tree {
    if strategy.guess == guess {
      any secret in knot { not finds(strategy, answers, secret, limit) }
    }
  } by {
    prove every secret in knot {
      secret != guess
        and branch_for(strategy, answers, secret) == branch_for(strategy, answers, knot[0])
    }

    if branch_for(strategy, answers, knot[0]) is some(at) {
      prove every secret in knot {
        if finds(strategy, answers, secret, limit) {
          finds(strategy.branches[at].tree, answers, secret, limit - 1)
        }
      } by {
        first_turn(strategy, answers, secret, limit)
      }
    } else {
      first_turn(strategy, answers, knot[0], limit)
    }
  }
}

// So a knot in one of a guess's branches rules that guess out for all of the secrets.
pub proof fn branch_rules_out(
  answers: [Answer],
  guess: Int,
  knot: [Member],
  secrets: [Member],
  limit: Int,
) {
  require is_knot(answers, knot, limit - 1), limit >= 2, leaves_whole(answers, guess, knot)
  require is_set(secrets, answers.size), is_within(knot, secrets)
  claim is_ruled_out(answers, guess, secrets, limit)

  whole_knot_rules_out(answers, guess, knot, limit)
}

pub proof fn no_guess_is_left(answers: [Answer], secrets: [Member], limit: Int) {
  require secrets.size > 0,
    every guess in 0..answers.size { is_ruled_out(answers, guess, secrets, limit) }
  claim is_knot(answers, secrets, limit)

  prove every strategy: Tree {
    any secret in secrets { not finds(strategy, answers, secret, limit) }
  } by {
    first_turn(strategy, answers, secrets[0], limit)
    if strategy.guess < answers.size { prove is_ruled_out(answers, strategy.guess, secrets, limit) }
  }
}

// Two guesses are only enough if the first tells all of the secrets apart.
pub proof fn inseparable_needs_three(answers: [Answer], secrets: [Member]) {
  require answers.size > 0, every member in secrets { member < answers.size }
  require every guess in 0..answers.size { not separates(answers, guess, secrets) }
  claim is_knot(answers, secrets, 2)

  prove not separates(answers, 0, secrets)
  prove every guess in 0..answers.size { is_ruled_out(answers, guess, secrets, 2) } by {
    prove every a in secrets {
      every b in secrets {
        if a != b and confuses(answers, guess, a, b) { is_ruled_out(answers, guess, secrets, 2) }
      }
    } by {
      two_secrets_need_two(answers, a, b)
      whole_knot_rules_out(answers, guess, [a, b], 2)
      stays_ruled_out(answers, guess, [a, b], secrets, 2)
    }
  }

  no_guess_is_left(answers, secrets, 2)
}

// All of the secrets but one, at most, give this guess the same reply.
pub spec fn singles_out_one(answers: [Answer], guess: Int, secrets: [Member]) -> Bool {
  any odd: Member { are_alike_but(answers, guess, secrets, odd) }
}

pub spec fn are_alike_but(answers: [Answer], guess: Int, secrets: [Member], odd: Member) -> Bool {
  every a in secrets {
    every b in secrets { a == odd or b == odd or confuses(answers, guess, a, b) }
  }
}

// Secrets that can only be tried one by one need a guess each.
pub proof fn one_by_one_is_knot(answers: [Answer], secrets: [Member], limit: Int) {
  require is_set(secrets, answers.size), 0 <= limit < secrets.size
  require every guess in 0..answers.size { singles_out_one(answers, guess, secrets) }
  decreases limit
  claim is_knot(answers, secrets, limit)

  if limit <= 1 {
    one_secret_needs_a_guess(answers, secrets)
    if limit == 1 { two_secrets_need_two(answers, secrets[0], secrets[1]) }
    return
  }

  prove every guess in 0..answers.size { is_ruled_out(answers, guess, secrets, limit) } by {
    prove every odd: Member {
      if are_alike_but(answers, guess, secrets, odd) {
        is_ruled_out(answers, guess, secrets, limit)
      }
    } by {
      spec rest = secrets.filter(secret => secret != odd)
      one_by_one_is_knot(answers, rest, limit - 1)
      branch_rules_out(answers, guess, rest, secrets, limit)
    }
  }

  no_guess_is_left(answers, secrets, limit)
}

// A guess finds one secret, and leads to at most `widest` branches.
pub spec fn most_found(widest: Int, limit: Int) -> Int {
  claim widest < 0 or result >= 0

  if limit <= 0 { 0 } else { 1 + widest * most_found(widest, limit - 1) }
}

pub proof fn too_many_to_find(answers: [Answer], secrets: [Member], widest: Int, limit: Int) {
  require is_set(secrets, answers.size), widest >= 0, secrets.size > most_found(widest, limit)
  require every guess in 0..answers.size { branch_count(answers, guess, secrets) <= widest }
  claim is_knot(answers, secrets, limit)

  prove every strategy: Tree {
    any secret in secrets { not finds(strategy, answers, secret, limit) }
  } by {
    few_are_found(strategy, answers, secrets, widest, limit)
  }
}

proof fn few_are_found(
  strategy: Tree,
  answers: [Answer],
  secrets: [Member],
  widest: Int,
  limit: Int,
) {
  require is_set(secrets, answers.size), widest >= 0
  require every guess in 0..answers.size { branch_count(answers, guess, secrets) <= widest }
  decreases max(limit, 0)
  claim secrets.count(secret => finds(strategy, answers, secret, limit))
    <= most_found(widest, limit)

  if limit < 1 or strategy.guess >= answers.size {
    prove every secret in secrets { not finds(strategy, answers, secret, limit) } by {
      first_turn(strategy, answers, secret, limit)
    }
  } else {
    most = most_found(widest, limit - 1)
    prove every at in 0..strategy.branches.size {
      secrets.count(secret => finds(strategy.branches[at].tree, answers, secret, limit - 1)) <= most
    } by {
      few_are_found(strategy.branches[at].tree, answers, secrets, widest, limit - 1)
    }

    found_by_branch(strategy, answers, secrets, limit, most, secrets.size)
    prove every secret in secrets {
      is_found_early(strategy, answers, secrets, limit, secrets.size, secret)
        == finds(strategy, answers, secret, limit)
    }

    prove branch_count(answers, strategy.guess, secrets) * most <= widest * most
  }
}

// The secret is found, and is the first guess or gives the reply of one of the first `end` secrets.
spec fn is_found_early(
  strategy: Tree,
  answers: [Answer],
  secrets: [Member],
  limit: Int,
  end: Int,
  secret: Member,
) -> Bool {
  finds(strategy, answers, secret, limit)
    and (secret == strategy.guess or any at in 0..min(end, secrets.size) {
      confuses(answers, strategy.guess, secrets[at], secret)
    })
}

proof fn found_by_branch(
  strategy: Tree,
  answers: [Answer],
  secrets: [Member],
  limit: Int,
  most: Int,
  end: Int,
) {
  require is_set(secrets, answers.size), most >= 0, 0 <= end <= secrets.size
  require every at in 0..strategy.branches.size {
    secrets.count(secret => finds(strategy.branches[at].tree, answers, secret, limit - 1)) <= most
  }

  decreases end
  claim secrets.count(secret => is_found_early(strategy, answers, secrets, limit, end, secret))
    <= 1
      + range_list(0, end).count(at => starts_branch(answers, strategy.guess, secrets, at)) * most

  if end == 0 {
    prove secrets.count(secret => secret == strategy.guess) <= 1
    return
  }

  found_by_branch(strategy, answers, secrets, limit, most, end - 1)
  last = secrets[end - 1]
  if starts_branch(answers, strategy.guess, secrets, end - 1)
      and branch_for(strategy, answers, last) is some(at) {
    below = strategy.branches[at].tree
    prove every secret in secrets {
      if is_found_early(strategy, answers, secrets, limit, end, secret) {
        is_found_early(strategy, answers, secrets, limit, end - 1, secret)
          or finds(below, answers, secret, limit - 1)
      }
    } by {
      first_turn(strategy, answers, secret, limit)
    }

    prove secrets.count(secret => is_found_early(strategy, answers, secrets, limit, end, secret))
      <= secrets.count(secret => is_found_early(strategy, answers, secrets, limit, end - 1, secret))
        + secrets.count(secret => finds(below, answers, secret, limit - 1))
  } else {
    prove every secret in secrets {
      is_found_early(strategy, answers, secrets, limit, end, secret)
        == is_found_early(strategy, answers, secrets, limit, end - 1, secret)
    } by {
      first_turn(strategy, answers, secret, limit)
    }
  }
}
