fn set_of(bits: u8) -> BitSet { BitSet.of_words([u64(bits)]) }

test "a knot is found just when a plain list has one" (added: List<u8>, candidates: u8) {
  var knots = Knots.new(), steps = 0
  for bits in added { knots.add(set_of(bits).list()) }
  inside = added.filter(bits => bits & candidates == bits).map(bits => set_of(bits).list())
  match knots.find_inside(set_of(candidates), edit steps) {
    some(knot) => expect inside.has(knot)
    none => expect inside.is_empty()
  }
}
