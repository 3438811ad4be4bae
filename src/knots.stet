// Small sets of candidates, stored so that it's quick to find one that lies inside a larger set.
import masks
import ./lexicon { Member, max_answers }

// The members, in ascending order.
pub type Knot = List<Member>

// A trie for each limit, in which each knot is a path. One missing member rules out all the knots
// below it. A node's edges are tried in the order in which they were added.
pub type Knots {
  roots: List<Root> = [],
  nodes: List<Node> = [],
  is_candidate: List<u8> = List.filled(max_answers, u8(0)),  // This is all 0 between searches.
  root_edges: List<u64> = [],  // This bitset is empty between searches.
}

// A root has far more edges than a set has members, so its edges are looked up by member.
type Root {
  ranks: List<u32> = [],  // One more than the position of a member's edge, or 0 if it has none.
  edges: List<(Member, u32)> = [],
}

const node_edges = 8

// A node fills a cache line. If it has more edges than fit, `more` holds the rest, and
// `edge_count` counts those too.
type Node {
  members: [Member; node_edges] = [Member(0); node_edges],
  children: [u32; node_edges] = [u32(0); node_edges],
  edge_count: u32 = 0,
  more: u32 = 0,
  ends_knot: Bool = false,
}

pub fn Knots.new() -> Knots { Knots {} }

pub fn Knots.add(edit self, limit: Size, knot: [Member]) {
  require knot.size > 0

  @roots.grow_to(limit + 1, Root {})
  edit root = @roots[limit]
  root.ranks.grow_to(Int(knot[0]) + 1, 0)
  if root.ranks[knot[0]] == 0 {
    root.edges.push((knot[0], u32(@nodes.size)))
    root.ranks[knot[0]] = u32(root.edges.size)
    @nodes.push(Node {})
    @root_edges.grow_to(root.edges.size / 64 + 1, 0)
  }

  var node = root.edges[root.ranks[knot[0]] - 1].1
  for member in knot[1..] { node = @child(node, member) else @add_edge(node, member) }
  @nodes[node].ends_knot = true
}

fn Knots.child(self, parent: u32, member: Member) -> u32? {
  var node = parent
  loop {
    Node { members, children, edge_count, more, .. } = @nodes[node]
    if members.first_items(edge_count).find(member) is some(at) { return children[at] }
    if edge_count <= node_edges { return none }
    node = more
  }
}

// Returns the new child.
fn Knots.add_edge(edit self, parent: u32, member: Member) -> u32 {
  var node = parent
  while @nodes[node].edge_count >= node_edges {
    if @nodes[node].edge_count == node_edges { @nodes[node].more = @new_node() }
    @nodes[node].edge_count += 1
    node = @nodes[node].more
  }

  child = @new_node()
  edit last = @nodes[node]
  last.members[last.edge_count] = member
  last.children[last.edge_count] = child
  last.edge_count += 1
  child
}

fn Knots.new_node(edit self) -> u32 {
  @nodes.push(Node {})
  u32(@nodes.size - 1)
}

// Returns a knot whose members are all candidates. It adds a step for each edge of the nodes that
// it reaches.
pub fn Knots.find_inside(edit self, limit: Size, candidates: [Member], edit steps: Int) -> Knot? {
  root = @roots.get(limit) else return none
  steps += root.edges.size
  for member in candidates {
    @is_candidate[member] = 1
    rank = root.ranks.get(member) else 0
    @root_edges[rank / 64] |= u64(1) << (rank % 64)
  }

  @root_edges[0] &= ~u64(1)
  var found: Knot? = none
  for word in 0..root.edges.size / 64 + 1 {
    var ranks = replace(edit @root_edges[word], 0)
    while ranks != 0 and found is none {
      (member, child) = root.edges[64 * word + masks.first_set_bit(ranks) - 1]
      ranks = masks.clear_first_set_bit(ranks)
      found = @find_below(child, 1, edit steps)
      if edit found is some(knot) { knot[0] = member }
    }
  }

  for member in candidates { @is_candidate[member] = 0 }
  found
}

// The knot's first `depth` members are left for the callers to fill in.
fn Knots.find_below(self, parent: u32, depth: Size, edit steps: Int) -> Knot? {
  if @nodes[parent].ends_knot { return List.filled(depth, Member(0)) }
  steps += @nodes[parent].edge_count
  is_candidate = @is_candidate[..max_answers]
  var at = parent
  loop {
    node = @nodes[at]
    var edges: u64 = 0
    for k in 0..node_edges { edges |= u64(is_candidate[node.members[k]]) << k }
    edges &= (u64(1) << min(node.edge_count, node_edges)) - 1
    while edges != 0 {
      k = masks.first_set_bit(edges)
      edges = masks.clear_first_set_bit(edges)
      var knot = @find_below(node.children[k], depth + 1, edit steps) else continue
      knot[depth] = node.members[k]
      return knot
    }

    if node.edge_count <= node_edges { return none }
    at = node.more
  }
}
