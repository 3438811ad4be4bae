// Gathers the words that no reply can tell apart. The rest of the program treats each group as one
// answer, and names it by its position in the list.
import ./game { Sound }
import ./lesson { Word }

pub data Answer { sounds: List<Sound>, words: List<Word> }

// The answers are in the order of their first words.
pub fn group(words: [Word]) -> List<Answer> {
  claim every word in words {
    any answer in result { answer.sounds == word.sounds }
  }

  claim every answer in result {
    answer.words.size > 0 and answer.words == words.filter(word => word.sounds == answer.sounds)
  }

  claim every j in 0..result.size {
    every i in 0..j { result[i].sounds != result[j].sounds }
  }

  words.group_by(word => word.sounds).map((sounds, alike) => Answer { sounds, words: alike })
}

pub fn Answer.add_name(self, edit text: Text) {
  for at, word in @words {
    if at > 0 { text.add(" / ") }
    text.add(word.spelling)
  }
}
