import ./plain
import ./samples { random_members }

fn set_of(bits: u8) -> Knot {
  List.filled_by(8, at => Member(at)).filter(at => (bits >> at) & 1 == 1)
}

test "a knot is found just when a plain list has one" (added: List<u8>, candidates: u8) {
  sets = added.filter(bits => bits != 0)
  var knots = Knots.new(), steps = 0
  for bits in sets { knots.add(2, set_of(bits)) }
  inside = sets.filter(bits => bits & candidates == bits).map(set_of)
  match knots.find_inside(2, set_of(candidates), edit steps) {
    some(knot) => expect inside.has(knot)
    none => expect inside.is_empty()
  }

  expect knots.find_inside(each(1, 3), set_of(candidates), edit steps) is none
}

test "the knot and the steps are the plain trie's, even where nodes have many edges" {
  var knots = Knots.new(), trie = plain.Trie.new()
  size = each(25, 150, 600)
  for seed in 0..400 {
    knot = random_members(u64(seed), size, 2 + seed % 3)
    knots.add(2, knot)
    trie.add(knot.map(member => Size(member)))

    candidates = random_members(
      u64(1000 + seed),
      size,
      if seed % 50 == 0 { max_scanned + 1 } else { seed % 20 },
    )
    var steps = 0, plain_steps = 0
    found = knots.find_inside(2, candidates, edit steps)
    expected = trie.find_inside(candidates.map(member => Size(member)), edit plain_steps)
    expect found.map(members => members.map(member => Size(member))) == expected
    expect steps == plain_steps
  }
}
