import ./plain
import ./samples { random_members, vowel_answers }

test "the families are those that comparing every pair finds" (seed: u64, shape: [u8; 3]) {
  answers = if shape[0] % 2 == 0 {
    vowel_answers(seed, 8 + shape[1] % 8)
  } else {
    grid_answers(8 + shape[1] % 3)
  }

  secrets = random_members(seed, answers.size, max(answers.size - shape[2] % 20, 0))
  expect find(answers, secrets).map(family => family.map(member => Size(member)))
    == plain.families(answers, secrets.map(secret => Size(secret)))
}

// Each word is in two families, one for its first sound's place and one for its last's manner.
fn grid_answers(side: Size) -> List<Answer> {
  List.filled_by(side * side, at => {
    first = Sound { voicing: 0, place: u32(at / side), manner: 0 }
    last = Sound { voicing: 0, place: 0, manner: u32(at % side) }
    Answer { sounds: [first, last], spelling: "w{at}" }
  })
}
