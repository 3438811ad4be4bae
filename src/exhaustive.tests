// A model of the best play, for the search's tests. It plays from the spec's words, with no table
// or bounds, and tries every guess.
import ./answers { Answer }
import ./game { Sound }

fn clue(guess: [Sound], secret: [Sound]) -> List<(Bool, Bool, Bool)> {
  List.filled_by(guess.size, at => {
    (a, some(b)) = (guess[at], secret.get(at)) else return (false, false, false)
    (a.voicing == b.voicing, a.place == b.place, a.manner == b.manner)
  })
}

pub fn can_win(words: [List<Sound>], secrets: [List<Sound>], guesses: Int) -> Bool {
  if secrets.size <= guesses { return true }
  guesses > 1 and words.any(guess => {
    secrets
      .filter(secret => secret != guess)
      .group_by(secret => clue(guess, secret))
      .all((_, part) => can_win(words, part, guesses - 1))
  })
}

pub fn fewest_guesses(answers: [Answer]) -> Int {
  words = answers.map(answer => answer.sounds)
  var guesses = 1
  while not can_win(words, words, guesses) { guesses += 1 }
  guesses
}

// The same model, for longer lists. It numbers each guess's clues, and remembers its results.
pub type Player { clues: List<List<Int>>, results: Map<(List<Int>, Int), Bool> = Map() }

pub fn Player.new(answers: [Answer]) -> Player {
  clues = answers.map(guess => {
    var seen = Map<List<(Bool, Bool, Bool)>, Int>()
    answers.map(secret => {
      unused = seen.size
      seen.get_or_insert(clue(guess.sounds, secret.sounds), unused)
    })
  })

  Player { clues }
}

pub fn Player.can_win(edit self, secrets: [Int], guesses: Int) -> Bool {
  if secrets.size <= guesses { return true }
  if guesses == 1 { return false }
  key = (copy secrets, guesses)
  if @results.get(key) is some(known) { return known }
  var wins = false
  for guess in 0..@clues.size {
    parts = secrets.filter(secret => secret != guess).group_by(secret => @clues[guess][secret])
    wins = parts.values().sorted_by(part => -part.size).all(part => @can_win(part, guesses - 1))
    if wins { break }
  }

  @results[key] = wins
  wins
}

pub fn Player.fewest_guesses(edit self, secrets: [Int]) -> Int {
  var guesses = 1
  while not @can_win(secrets, guesses) { guesses += 1 }
  guesses
}

pub fn Player.fewest_starting_with(edit self, start: Int, secrets: [Int]) -> Int {
  parts = secrets.filter(secret => secret != start).group_by(secret => @clues[start][secret])
  1 + (parts.values().map(part => @fewest_guesses(part)).max() else 0)
}
