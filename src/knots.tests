fn set_of(bits: u8) -> Knot {
  List.filled_by(8, at => Member(at)).filter(at => (bits >> at) & 1 == 1)
}

test "a knot is found just when a plain list has one" (added: List<u8>, candidates: u8) {
  var knots = Knots.new(8), steps = 0
  for bits in added { knots.add(set_of(bits)) }
  inside = added.filter(bits => bits & candidates == bits).map(set_of)
  match knots.find_inside(set_of(candidates), edit steps) {
    some(knot) => expect inside.has(knot)
    none => expect inside.is_empty()
  }
}
