// Answers, plans and trees for other modules' tests.
import random
import ./answers { Answer, Member, group, reply }
import ./game { Sound }
import ./lesson { Word }
import ./plans { Choice, Choices, Plan }
import ./search
import ./tree { Tree }
import ./turns { Turn }

// No search in a test needs more.
pub const ample_steps = 1 << 40

pub fn answers_of(words: [List<u8>]) -> List<Answer> {
  group(List.filled_by(words.size, i => Word { spelling: "w{i}", sounds: words[i].map(sound) }))
}

fn sound(number: u8) -> Sound {
  Sound { voicing: number % 2, place: number / 2 % 7, manner: number / 14 }
}

// Returns at most `count` answers, since words may come out alike.
pub fn random_answers(seed: u64, count: Size, longest: Int, sound_count: u8) -> List<Answer> {
  var rng = random.new(seed)
  answers_of(List.filled_by(count, _ => {
    List.filled_by(1 + rng.below(longest), _ => u8(rng.below(sound_count)))
  }))
}

// Returns up to `count` answers that crowd together, as rhymes do. Each is one of a few stems of
// about this length, with one sound changed.
pub fn crowded_answers(seed: u64, count: Size, length: Size, stem_count: Size) -> List<Answer> {
  var rng = random.new(seed)
  stems =
    List.filled_by(stem_count, _ => List.filled_by(length + rng.below(2), _ => u8(rng.below(70))))
  answers_of(List.filled_by(count, _ => {
    var word = stems[rng.below(stem_count)]
    word[max(word.size - 1 - 5 * rng.below(2), 0)] = u8(rng.below(70))
    word
  }))
}

// Returns a set of `size` words that differ only in one feature of one sound, as "heed", "hid" and
// "head" do, and all or some of up to three more such sets. They're shuffled.
pub fn vowel_answers(seed: u64, size: Size) -> List<Answer> {
  var rng = random.new(seed), words = List<Word>()
  varied = rng.below(3)
  for set in 0..1 + rng.below(4) {
    var sounds = List.filled_by(1 + rng.below(4), _ => sound(u8(rng.below(4))))
    at = rng.below(sounds.size)
    for vowel in 0..if set == 0 or rng.below(2) == 0 { size } else { rng.below(size) } {
      var values = [u32(9); 3]
      values[varied] = u32(10 + vowel)
      sounds[at] = Sound { voicing: values[0], place: values[1], manner: values[2] }
      words.push(Word { spelling: "w{words.size}", sounds })
    }
  }

  rng.shuffle(edit words)
  group(words)
}

pub fn all_of(answers: [Answer]) -> List<Member> { List.filled_by(answers.size, at => Member(at)) }

// Returns `count` of the first `size` answers, or all of them if there are fewer.
pub fn random_members(seed: u64, size: Size, count: Size) -> List<Member> {
  var rng = random.new(seed), members = List.filled_by(size, at => Member(at))
  rng.shuffle(edit members)
  members.first_items(count).sorted()
}

// Each number picks a guess, which is skipped if it's right.
pub fn true_turns(answers: [Answer], secret: Member, picks: [u8]) -> List<Turn> {
  picks
    .map(pick => Member(Int(pick) % answers.size))
    .filter(guess => guess != secret)
    .map(guess => Turn { guess, reply: reply(answers, guess, secret) })
}

// `later` has the guess for each set of candidates after the first guess.
pub fn plan_of(first_guess: Member, later: [(List<Member>, Member)] = []) -> Plan {
  var choices = Choices.new(4)
  for (candidates, guess) in later {
    choices.put(candidates, Choice { guess, depth: candidates.size })
  }

  Plan { first_guess, choices }
}

pub fn random_tree(seed: u64, longest: u8) -> (List<Answer>, Tree) {
  answers = random_answers(seed, 30, 1 + longest % 50, 1 + longest % 5)
  secrets = all_of(answers)
  tree = Tree.new(answers, search.run(answers, secrets, 0).plan, secrets)
  (answers, tree)
}
