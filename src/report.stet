// Writes what the teacher reads.
import parallel
import ./answers { Answer, name_of }
import ./game { Marks, bits_per_sound, manner_mark, place_mark, voicing_mark }
import ./lexicon { Member }
import ./games { hardest_games, is_hardest, total_guesses }
import ./tree { Branch, Tree, guesses_made, is_whole }

const legend = """
  A reply has three marks for each sound of the guess: V, P and M if its voicing,
  place and manner match the secret's sound in that position, and a dot if not.

  """

const all_distinct = "Every word can be told apart from the others.\n"
const alikes_heading = "No reply can tell these words apart, so each line counts as one secret:\n"

pub fn sound_alikes(answers: [Answer]) -> Text {
  claim if answers.all(answer => answer.alikes.is_empty()) {
    result == all_distinct
  } else {
    result == alikes_heading + answers.flat_map(alikes_line)
  }

  if answers.all(answer => answer.alikes.is_empty()) { return all_distinct }
  var text: Text = alikes_heading
  for at, answer in answers {
    invariant text == alikes_heading + answers[..at].flat_map(alikes_line)

    if answer.alikes.is_empty() { continue }
    text.add("  ")
    answer.add_name(edit text)
    text.push('\n')
  }

  text
}

spec fn alikes_line(answer: Answer) -> List<u8> {
  if answer.alikes.is_empty() { [] } else { "  ".bytes + answer.name() + "\n".bytes }
}

pub fn summary(tree: Tree, answers: [Answer]) -> Text {
  proved require is_whole(tree, answers)
  claim any total: Int {
    total == tree.candidates.sum(secret => guesses_made(tree, answers, secret).size)
      and result == summary_text(tree.depth, total, answers.size)
  }

  summary_text(tree.depth, total_guesses(tree, answers), answers.size)
}

fn summary_text(depth: Int, total: Int, secret_count: Size) -> Text {
  average = F64(total) / F64(secret_count)
  "Every secret is found within {depth.with_noun("guess", "guesses")}. "
    + "The average over {secret_count.with_noun("secret", "secrets")} is {average.to_fixed(2)}.\n"
}

pub fn verdict(depth: Int, lower_bound: Int) -> Text {
  require lower_bound <= depth

  if lower_bound == depth { return "No strategy has a better worst case.\n" }
  "The search stopped before ruling out a worst case as low as {lower_bound}. Try a higher --effort.\n"
}

// A job draws this many of the first guess's branches.
const branches_per_job = 256

// Returns the text in pieces.
pub fn outline(tree: Tree, answers: [Answer]) -> List<Text> {
  var top = "{legend}\nStart with "
  add_guess(edit top, tree, answers)
  order = by_reply(tree.branches)
  var pieces = parallel.filled_by(order.size.ceil_div(branches_per_job), job => {
    var text = "", margin = ""
    for rank in job * branches_per_job..min((job + 1) * branches_per_job, order.size) {
      add_branch(
        edit text,
        tree.branches[order[rank]],
        rank == order.size - 1,
        answers,
        edit margin,
      )
    }

    text
  })

  pieces.insert(0, top)
  pieces
}

// Finishes the current line.
fn add_guess(edit text: Text, tree: Tree, answers: [Answer]) {
  answers[tree.guess].add_name(edit text)
  if tree.candidates.size > 1 {
    caveat = if tree.candidates.has(tree.guess) { "" } else { ", just for the clue" }
    text.add("  ({tree.candidates.size} left{caveat})")
  }

  text.push('\n')
}

// Draws the branch and all that's below it, with each line starting after `margin`.
fn add_branch(
  edit text: Text,
  branch: Branch,
  is_last: Bool,
  answers: [Answer],
  edit margin: Text,
) {
  text.add(margin)
  text.add(if is_last { "└─ " } else { "├─ " })
  for marks in branch.reply { text.add(marks_texts[marks]) }
  text.add("→ ")
  add_guess(edit text, branch.tree, answers)

  below = branch.tree.branches
  if below.is_empty() { return }
  margin_size = margin.size
  margin.add(if is_last { "   " } else { "│  " })
  for rank, at in by_reply(below) {
    add_branch(edit text, below[at], rank == below.size - 1, answers, edit margin)
  }

  margin.truncate(margin_size)
}

// The marks of this many sounds fit in an Int, which is much quicker to sort by.
const max_packed_sounds = 21

// Returns the branches' positions, with the highest reply first. The replies are all of one length.
fn by_reply(branches: [Branch]) -> List<Int> {
  var order = List.filled_by(branches.size, at => at)
  for start in reverse 0..(branches.first()?.reply.size else 0).ceil_div(max_packed_sounds) {
    order.sort_by_int(at => {
      var packed = 0
      for marks in branches[at].reply[start * max_packed_sounds..].first_items(max_packed_sounds) {
        packed = (packed << bits_per_sound) | Int(marks)
      }

      -packed
    })
  }

  order
}

const marks_texts = List.filled_by(1 << bits_per_sound, marks => "{marks_text(Marks(marks))} ")

fn marks_text(marks: Marks) -> Text {
  var text = ""
  text.push(if marks & voicing_mark != 0 { 'V' } else { '.' })
  text.push(if marks & place_mark != 0 { 'P' } else { '.' })
  text.push(if marks & manner_mark != 0 { 'M' } else { '.' })
  text
}

pub fn hardest_secrets(tree: Tree, answers: [Answer]) -> Text {
  proved require is_whole(tree, answers)
  claim result
    == hardest_heading(tree.depth)
      + tree.candidates
        .filter(secret => is_hardest(tree, answers, secret))
        .map(secret => guesses_made(tree, answers, secret))
        .flat_map(guesses => game_line(guesses, answers))

  games = hardest_games(tree, answers)
  var text = hardest_heading(tree.depth)
  for at, guesses in games {
    invariant text
      == hardest_heading(tree.depth) + games[..at].flat_map(done => game_line(done, answers))

    add_game(edit text, guesses, answers)
  }

  text
}

fn hardest_heading(depth: Int) -> Text {
  "The hardest secrets take {depth.with_noun("guess", "guesses")}:\n"
}

// The secret, which is the last guess, and then all of the guesses.
spec fn game_line(guesses: [Member], answers: [Answer]) -> List<u8> {
  secret = guesses.last() else return []
  "  ".bytes
    + name_of(answers, secret)
    + ": ".bytes
    + name_of(answers, guesses[0])
    + guesses[1..].flat_map(guess => " → ".bytes + name_of(answers, guess))
    + "\n".bytes
}

fn add_game(edit text: Text, guesses: [Member], answers: [Answer]) {
  claim text == old text + game_line(guesses, answers)

  text.add("  ")
  answers[guesses[guesses.size - 1]].add_name(edit text)
  text.add(": ")
  answers[guesses[0]].add_name(edit text)
  spec start = text
  for at, guess in guesses[1..] {
    invariant text
      == start + guesses[1..][..at].flat_map(done => " → ".bytes + name_of(answers, done))

    text.add(" → ")
    answers[guess].add_name(edit text)
  }

  text.push('\n')
}
