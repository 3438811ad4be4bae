// Gathers the words that no reply can tell apart. The rest of the program treats each group as one
// answer, and names it by its position in the list.
import ./game { Sound }
import ./lesson { Word }

// `spelling` is the first word's, and `alikes` has those of the rest.
pub data Answer { sounds: List<Sound>, spelling: Text, alikes: List<Text> = [] }

// The answers are in the order of their first words.
pub fn group(take words: List<Word>) -> List<Answer> {
  tested claim every word in old words {
    any answer in result { answer.sounds == word.sounds }
  }

  tested claim every answer in result {
    [answer.spelling] + answer.alikes
      == (old words).filter(word => word.sounds == answer.sounds).map(word => word.spelling)
  }

  tested claim every j in 0..result.size {
    every i in 0..j { result[i].sounds != result[j].sounds }
  }

  numbers = number_by_sounds(words)
  var answers = List<Answer>(), at: Size = 0
  answers.reserve(words.size)
  for word in take words {
    if numbers[at] < answers.size {
      answers[numbers[at]].alikes.push(word.spelling)
    } else {
      answers.push(Answer { sounds: word.sounds, spelling: word.spelling })
    }

    at += 1
  }

  answers
}

// Numbers the different lists of sounds from 0, as they first appear.
fn number_by_sounds(words: [Word]) -> List<Int> {
  var seen = Map<[Sound], Int>(), numbers = List<Int>()
  seen.reserve(words.size)
  for word in words {
    unused = seen.size
    numbers.push(seen.get_or_insert(word.sounds[..], unused))
  }

  numbers
}

pub fn Answer.add_name(self, edit text: Text) {
  text.add(@spelling)
  for alike in @alikes { text.add(" / {alike}") }
}
