// Small sets of candidates, stored so that it's quick to find one that lies inside a larger set.
import ./lexicon { Member }

// The members, in ascending order.
pub type Knot = List<Member>

// A trie, in which each knot is a path. One missing member rules out all the knots below it.
pub type Knots {
  nodes: List<Node> = [Node {}],
  is_candidate: List<Bool>,  // This is all false between searches.
}

type Node { ends_knot: Bool = false, edges: List<Edge> = [] }

type Edge { member: Member, node: Size }

pub fn Knots.new(answer_count: Size) -> Knots {
  Knots { is_candidate: List.filled(answer_count, false) }
}

pub fn Knots.add(edit self, knot: [Member]) {
  var node: Size = 0
  for member in knot {
    if @nodes[node].edges.first_where(edge => edge.member == member) is some(edge) {
      node = edge.node
    } else {
      @nodes[node].edges.push(Edge { member, node: @nodes.size })
      node = @nodes.size
      @nodes.push(Node {})
    }
  }

  @nodes[node].ends_knot = true
}

// Returns a knot whose members are all candidates, and adds the work that it took to `steps`.
pub fn Knots.find_inside(edit self, candidates: [Member], edit steps: Int) -> Knot? {
  for member in candidates { @is_candidate[member] = true }
  knot = @find_below(0, 0, edit steps)
  for member in candidates { @is_candidate[member] = false }
  knot
}

fn Knots.find_below(self, node: Size, depth: Size, edit steps: Int) -> Knot? {
  if @nodes[node].ends_knot { return List.filled(depth, Member(0)) }
  steps += @nodes[node].edges.size
  for edge in @nodes[node].edges {
    if not @is_candidate[edge.member] { continue }
    var knot = @find_below(edge.node, depth + 1, edit steps) else continue
    knot[depth] = edge.member
    return knot
  }

  none
}
