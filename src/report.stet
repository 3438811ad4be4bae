// Writes what the teacher reads, apart from the tree itself.
import ./answers { Answer, Member, name_of }
import ./lexicon { is_set }
import ./games { hardest_games, is_hardest, total_guesses }
import ./search { LowerBounds }
import ./strategies { is_ruled_out, needs }
import ./tree { Tree, guesses_made, is_exact }
import ./turns { Phase }

const all_distinct = "Every word can be told apart from the others.\n"
const alikes_heading = "No reply can tell these words apart, so each line counts as one secret:\n"

pub fn sound_alikes(answers: [Answer]) -> Text {
  claim if answers.all(answer => answer.alikes.is_empty()) {
    result == all_distinct
  } else {
    result == alikes_heading + answers.flat_map(alikes_line)
  }

  if answers.all(answer => answer.alikes.is_empty()) { return all_distinct }
  var text: Text = alikes_heading
  for at, answer in answers {
    invariant text == alikes_heading + answers[..at].flat_map(alikes_line)

    if answer.alikes.is_empty() { continue }
    text.add("  ")
    answer.add_name(edit text)
    text.push('\n')
  }

  text
}

spec fn alikes_line(answer: Answer) -> List<u8> {
  if answer.alikes.is_empty() { [] } else { "  ".bytes + answer.name() + "\n".bytes }
}

pub fn summary(tree: Tree, answers: [Answer], phase: Phase) -> Text {
  proved require is_exact(tree, answers)
  claim any total: Int {
    total == tree.candidates.sum(secret => guesses_made(tree, answers, secret).size)
      and result == summary_text(tree.depth, total, tree.candidates.size, phase)
  }

  summary_text(tree.depth, total_guesses(tree, answers), tree.candidates.size, phase)
}

fn summary_text(depth: Int, total: Int, secret_count: Size, phase: Phase) -> Text {
  average = F64(total) / F64(secret_count)
  "Every secret is found within {guess_count(depth, phase)}. "
    + "The average over {secret_count.with_noun("secret", "secrets")} is {average.to_fixed(2)}.\n"
}

fn guess_count(count: Int, phase: Phase) -> Text {
  match phase {
    :new_game => count.with_noun("guess", "guesses")
    :in_progress => count.with_noun("more guess", "more guesses")
  }
}

const unbeatable = "No strategy has a better worst case.\n"
const best_for_start = "No strategy that starts with your word has a better worst case.\n"

// The two bounds only differ if the teacher named the tree's first guess.
pub fn verdict(tree: Tree, bounds: LowerBounds, answers: ProofOnly<List<Answer>>) -> Text {
  require bounds.overall <= tree.depth, bounds.for_start <= tree.depth
  proved require is_exact(tree, answers) and bounds.are_true(answers, tree.candidates, tree.guess)
  claim if result == unbeatable { needs(answers, tree.candidates, tree.depth) }
  claim (result == unbeatable) == (bounds.overall == tree.depth)
  claim if result == best_for_start {
    is_ruled_out(answers, tree.guess, tree.candidates, tree.depth - 1)
  }

  claim (result == best_for_start)
    == (bounds.overall < tree.depth and bounds.for_start == tree.depth)

  if bounds.overall == tree.depth { return unbeatable }
  if bounds.for_start == tree.depth { return best_for_start }
  "The search stopped before ruling out a worst case as low as {bounds.for_start}. "
    + "Try a higher --effort.\n"
}

pub fn hardest_secrets(tree: Tree, answers: [Answer], phase: Phase) -> Text {
  proved require is_exact(tree, answers) and is_set(tree.candidates, answers.size)
  claim result
    == hardest_heading(tree.depth, phase)
      + tree.candidates
        .filter(secret => is_hardest(tree, answers, secret))
        .map(secret => guesses_made(tree, answers, secret))
        .flat_map(guesses => game_line(guesses, answers))

  games = hardest_games(tree, answers)
  var text = hardest_heading(tree.depth, phase)
  for at, guesses in games {
    invariant text
      == hardest_heading(tree.depth, phase) + games[..at].flat_map(done => game_line(done, answers))

    add_game(edit text, guesses, answers)
  }

  text
}

fn hardest_heading(depth: Int, phase: Phase) -> Text {
  "The hardest secrets take {guess_count(depth, phase)}:\n"
}

// The secret, which is the last guess, and then all of the guesses.
spec fn game_line(guesses: [Member], answers: [Answer]) -> List<u8> {
  secret = guesses.last() else return []
  "  ".bytes
    + name_of(answers, secret)
    + ": ".bytes
    + name_of(answers, guesses[0])
    + guesses[1..].flat_map(guess => " → ".bytes + name_of(answers, guess))
    + "\n".bytes
}

fn add_game(edit text: Text, guesses: [Member], answers: [Answer]) {
  claim text == old text + game_line(guesses, answers)

  text.add("  ")
  answers[guesses[guesses.size - 1]].add_name(edit text)
  text.add(": ")
  answers[guesses[0]].add_name(edit text)
  spec start = text
  for at, guess in guesses[1..] {
    invariant text
      == start + guesses[1..][..at].flat_map(done => " → ".bytes + name_of(answers, done))

    text.add(" → ")
    answers[guess].add_name(edit text)
  }

  text.push('\n')
}
