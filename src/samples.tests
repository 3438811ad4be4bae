// Answers for other modules' tests.
import random
import ./answers { Answer, group }
import ./game { Sound }
import ./lesson { Word }

pub fn answers_of(words: [List<u8>]) -> List<Answer> {
  group(List.filled_by(words.size, i => Word { spelling: "w{i}", sounds: words[i].map(sound) }))
}

fn sound(number: u8) -> Sound {
  Sound { voicing: number % 2, place: number / 2 % 7, manner: number / 14 }
}

// Returns at most `count` answers, since words may come out alike.
pub fn random_answers(seed: u64, count: Size, longest: Int, sound_count: u8) -> List<Answer> {
  var rng = random.new(seed)
  answers_of(List.filled_by(count, _ => {
    List.filled_by(1 + rng.below(longest), _ => u8(rng.below(sound_count)))
  }))
}
