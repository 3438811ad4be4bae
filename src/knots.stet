// Small sets of candidates, stored so that it's quick to find one that lies inside a larger set.
import bitset { BitSet }

// The members, in ascending order.
pub type Knot = List<Size>

// A trie, in which each knot is a path. One missing member rules out all the knots below it.
pub type Knots { ends_knot: Bool = false, edges: List<Edge> = [] }

type Edge { member: Size, rest: Knots }

pub fn Knots.new() -> Knots { Knots {} }

pub fn Knots.add(edit self, knot: [Size]) {
  member = knot.first() else {
    @ends_knot = true
    return
  }

  at = @edges.find_where(edge => edge.member == member) else @edges.size
  if at == @edges.size { @edges.push(Edge { member, rest: Knots {} }) }
  @edges[at].rest.add(knot[1..])
}

// Returns a knot whose members are all candidates, and adds the work that it took to `steps`.
pub fn Knots.find_inside(self, candidates: BitSet, edit steps: Int) -> Knot? {
  if @ends_knot { return Knot() }
  steps += @edges.size
  for edge in @edges {
    if candidates.has(edge.member) and edge.rest.find_inside(candidates, edit steps) is some(rest) {
      return [edge.member] + rest
    }
  }

  none
}
