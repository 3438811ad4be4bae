// Chooses the guesses of a shallow decision tree.
import bitset { BitSet }
import ./ratings { Rating, find_separator, rate }
import ./replies { Table }
import ./tree { Plan }

pub fn run(table: Table) -> Plan {
  require table.size > 0

  var plan: Plan = Map()
  choose_greedily(table, BitSet.new().complement(table.size), edit plan)
  plan
}

fn choose_greedily(table: Table, candidates: BitSet, edit plan: Plan) {
  members = candidates.list()
  guess = find_separator(table, members) else ranked(rate(table, members), candidates)[0]
  plan[candidates.key()] = guess
  for part in table.split(guess, candidates) { choose_greedily(table, part, edit plan) }
}

// Returns the guesses that tell any of the candidates apart, with the most promising first.
fn ranked(ratings: [Rating], candidates: BitSet) -> List<Size> {
  count = candidates.count()
  var guesses = List.filled_by(ratings.size, guess => Size(guess))
  guesses.retain(guess => ratings[guess].largest_part < count)

  // A candidate wins a tie, since it might be right.
  guesses.sort_by_int(guess => 2 * Int(ratings[guess].confused_pairs) - Int(candidates.has(guess)))
  guesses
}
