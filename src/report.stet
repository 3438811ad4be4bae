// Writes what the teacher reads.
import ./answers { Answer }

pub fn sound_alikes(answers: [Answer]) -> Text {
  groups = answers.filter(answer => answer.words.size > 1)
  if groups.is_empty() { return "Every word can be told apart from the others.\n" }
  var text = "No reply can tell these words apart, so each line counts as one secret:\n"
  for group in groups { text.add("  {group.name()}\n") }
  text
}
