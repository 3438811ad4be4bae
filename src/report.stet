// Writes what the teacher reads.
import ./answers { Answer }
import ./game { Marks, manner_mark, place_mark, voicing_mark }
import ./tree { Tree, is_exact }

const legend = """
  A reply has three marks for each sound of the guess: V, P and M if its voicing,
  place and manner match the secret's sound in that position, and a dot if not.

  """

pub fn sound_alikes(answers: [Answer]) -> Text {
  groups = answers.filter(answer => answer.words.size > 1)
  if groups.is_empty() { return "Every word can be told apart from the others.\n" }
  var text = "No reply can tell these words apart, so each line counts as one secret:\n"
  for group in groups { text.add("  {group.name()}\n") }
  text
}

pub fn summary(tree: Tree, answers: [Answer]) -> Text {
  proved require is_exact(tree, answers)

  secrets = tree.candidates
  average = F64(secrets.sum(secret => tree.play(answers, secret).size)) / F64(secrets.size)
  "Every secret is found within {tree.depth.with_noun("guess", "guesses")}. "
    + "The average over {secrets.size.with_noun("secret", "secrets")} is {average.to_fixed(2)}.\n"
}

pub fn verdict(depth: Int, lower_bound: Int) -> Text {
  require lower_bound <= depth

  if lower_bound == depth { return "No strategy has a better worst case.\n" }
  "The search stopped before ruling out a worst case as low as {lower_bound}. Try a higher --effort.\n"
}

pub fn outline(tree: Tree, answers: [Answer]) -> Text {
  var text = "{legend}\nStart with "
  add_tree(edit text, tree, answers, "")
  text
}

// Finishes the current line with the tree's guess, and draws its branches below, after `margin`.
fn add_tree(edit text: Text, tree: Tree, answers: [Answer], margin: Str) {
  text.add(answers[tree.guess].name())
  if tree.candidates.size > 1 {
    caveat = if tree.candidates.has(tree.guess) { "" } else { ", just for the clue" }
    text.add("  ({tree.candidates.size} left{caveat})")
  }

  text.push('\n')
  order = List.filled_by(tree.branches.size, at => at).sorted_by(at => tree.branches[at].reply[..])
  for rank, at in reverse order {
    branch = tree.branches[at]
    (fork, below) = if rank == 0 { ("└─ ", "   ") } else { ("├─ ", "│  ") }
    text.add("{margin}{fork}{branch.reply.map(marks_text).join(" ")} → ")
    add_tree(edit text, branch.tree, answers, margin + below)
  }
}

fn marks_text(marks: Marks) -> Text {
  var text = ""
  text.push(if marks & voicing_mark != 0 { 'V' } else { '.' })
  text.push(if marks & place_mark != 0 { 'P' } else { '.' })
  text.push(if marks & manner_mark != 0 { 'M' } else { '.' })
  text
}

pub fn hardest_secrets(tree: Tree, answers: [Answer]) -> Text {
  proved require is_exact(tree, answers)

  var text = "The hardest secrets take {tree.depth.with_noun("guess", "guesses")}:\n"
  for secret in tree.candidates {
    guesses = tree.play(answers, secret)
    if guesses.size < tree.depth { continue }
    text.add(
      "  {answers[secret].name()}: {guesses.map(guess => answers[guess].name()).join(" → ")}\n"
    )
  }

  text
}
