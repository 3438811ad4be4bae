// Draws the tree, with a line for each guess.
import parallel
import ./answers { Answer, name_of }
import ./game { Marks, manner_mark, place_mark, voicing_mark }
import ./tree { Branch, Tree, is_exact }
import ./turns { Phase }

const legend = """
  A reply has three marks for each sound of the guess: V, P and M if its voicing,
  place and manner match the secret's sound in that position, and a dot if not.

  """

// A job draws this many of the first guess's branches.
const branches_per_job = 256

// Returns the text in pieces.
pub fn draw(tree: Tree, answers: [Answer], phase: Phase) -> List<Text> {
  proved require is_exact(tree, answers)
  claim result.flat_map(piece => piece.bytes)
    == "{legend}\n{first_words(phase)} "
      + guess_line(tree, answers)
      + branch_lines(tree, answers, [], tree.branches.size)

  var top = "{legend}\n{first_words(phase)} "
  add_guess(edit top, tree, answers)
  count = tree.branches.size
  var pieces = parallel.filled_by(count.ceil_div(branches_per_job), job => {
    draw_branches(tree, answers, job * branches_per_job, min((job + 1) * branches_per_job, count))
  })

  prove every job in 0..pieces.size + 1 {
    pieces[..job].flat_map(piece => piece.bytes)
      == branch_lines(tree, answers, [], min(job * branches_per_job, count))
  }

  pieces.insert(0, top)
  pieces
}

table first_words(phase: Phase) -> Str {
  :new_game    => "Start with"
  :in_progress => "Go on with"
}

// The lines of the first `count` branches, each followed by those below it.
spec fn branch_lines(tree: Tree, answers: [Answer], margin: [u8], count: Int) -> [u8] {
  if not (0 < count <= tree.branches.size) { return [] }
  branch = tree.branches[count - 1]
  is_last = count == tree.branches.size
  branch_lines(tree, answers, margin, count - 1)
    + branch_line(branch, is_last, answers, margin)
    + branch_lines(branch.tree, answers, margin + indent(is_last), branch.tree.branches.size)
}

spec fn branch_line(branch: Branch, is_last: Bool, answers: [Answer], margin: [u8]) -> [u8] {
  margin
    + (if is_last { "└─ " } else { "├─ " })
    + branch.reply.flat_map(shown_marks)
    + "→ "
    + guess_line(branch.tree, answers)
}

spec fn shown_marks(marks: Marks) -> List<u8> {
  [
    if marks & voicing_mark != 0 { 'V' } else { '.' },
    if marks & place_mark != 0 { 'P' } else { '.' },
    if marks & manner_mark != 0 { 'M' } else { '.' },
    ' ',
  ]
}

spec fn guess_line(tree: Tree, answers: [Answer]) -> [u8] {
  caveat = if tree.candidates.has(tree.guess) { "" } else { ", just for the clue" }
  name_of(answers, tree.guess)
    + if tree.candidates != [tree.guess] {
      "  ({tree.candidates.size} left{caveat})\n"
    } else {
      "\n"
    }
}

inline fn indent(is_last: Bool) -> Str {
  if is_last { "   " } else { "│  " }
}

// Draws a run of the first guess's branches.
fn draw_branches(tree: Tree, answers: [Answer], start: Int, end: Int) -> Text {
  proved require 0 <= start <= end
  claim branch_lines(tree, answers, [], start) + result == branch_lines(tree, answers, [], end)

  var text = "", margin = ""
  for at in start..end {
    add_branch(edit text, tree.branches[at], at == tree.branches.size - 1, answers, edit margin)
  }

  text
}

// Finishes the current line.
fn add_guess(edit text: Text, tree: Tree, answers: [Answer]) {
  claim text == old text + guess_line(tree, answers)

  answers[tree.guess].add_name(edit text)
  if tree.candidates.size > 1 or tree.candidates[0] != tree.guess {
    caveat = if tree.candidates.has(tree.guess) { "" } else { ", just for the clue" }
    text.add("  ({tree.candidates.size} left{caveat})")
  }

  text.push('\n')
}

// Draws the branch and all that's below it, with each line starting after `margin`.
fn add_branch(
  edit text: Text,
  branch: Branch,
  is_last: Bool,
  answers: [Answer],
  edit margin: Text,
) {
  claim margin == old margin
  claim text
    == old text
      + branch_line(branch, is_last, answers, margin)
      + branch_lines(branch.tree, answers, margin + indent(is_last), branch.tree.branches.size)

  text.add(margin)
  text.add(if is_last { "└─ " } else { "├─ " })
  add_reply(edit text, branch.reply)
  text.add("→ ")
  add_guess(edit text, branch.tree, answers)

  below = branch.tree.branches
  if below.is_empty() { return }
  margin_size = margin.size
  margin.add(indent(is_last))
  spec start = text
  for at, next in below {
    invariant margin == old margin + indent(is_last)
    invariant text == start + branch_lines(branch.tree, answers, margin, at)

    add_branch(edit text, next, at == below.size - 1, answers, edit margin)
  }

  margin.truncate(margin_size)
}

// The marks as the tree shows them.
pub fn reply_text(reply: [Marks]) -> Text {
  var text = ""
  add_reply(edit text, reply)
  _ = text.pop()  // The last group needs no space after it.
  text
}

inline fn add_reply(edit text: Text, reply: [Marks]) {
  claim text == old text + reply.flat_map(shown_marks)

  for marks in reply { text.add(marks_text(marks)) }
}

table marks_text(marks: Marks) -> Str {
  0b000 => "... "
  0b001 => "..M "
  0b010 => ".P. "
  0b011 => ".PM "
  0b100 => "V.. "
  0b101 => "V.M "
  0b110 => "VP. "
  else  => "VPM "
}
