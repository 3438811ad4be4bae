// Small sets of candidates, stored so that it's quick to find one that lies inside a larger set.
import masks
import ./lexicon { Member }

// The members, in ascending order.
pub type Knot = List<Member>

// A trie for each limit, in which each knot is a path. One missing member rules out all the knots
// below it. An edge is a position in `members` and `children`.
pub type Knots {
  roots: List<Node> = [],
  members: List<Member> = List.filled(edges_at_once, Member(0)),  // This has a vector to spare.
  children: List<Node> = [],
  path: List<Visit> = [],  // Scratch space.
}

// A node's edges are side by side, in the order in which they were added and are tried. They have
// room up to the next power of two. A child with no edges ends a knot.
data Node { start: u32 = 0, edge_count: u32 = 0 }

// This many edges are compared with a candidate at once.
const edges_at_once = 32

// With more candidates than this, it's quicker to search them for each edge.
const max_compared = 256

pub fn Knots.new() -> Knots { Knots {} }

pub fn Knots.add(edit self, limit: Size, knot: [Member]) {
  require knot.size > 0

  @roots.grow_to(limit + 1, Node {})
  root = @with_path(@roots[limit], knot)
  @roots[limit] = root
}

// Returns what the node becomes when the path is added below it.
fn Knots.with_path(edit self, node: Node, path: [Member]) -> Node {
  member = path.first() else return Node {}
  if @members[node.start..][..node.edge_count].find(member) is some(at) {
    // A knot that's on the way is always found first.
    if @children[node.start + at].edge_count > 0 {
      child = @with_path(@children[node.start + at], path[1..])
      @children[node.start + at] = child
    }

    return node
  }

  start = if node.edge_count == 0 or node.edge_count.is_power_of_two() {
    @make_room(node)
  } else {
    node.start
  }

  child = @with_path(Node {}, path[1..])
  @members[start + node.edge_count] = member
  @children[start + node.edge_count] = child
  Node { start, edge_count: node.edge_count + 1 }
}

// Copies a full node's edges to the end, with room for as many again, and returns where they start.
fn Knots.make_room(edit self, node: Node) -> u32 {
  start = @children.size
  room = max(2 * node.edge_count, 1)
  @members.grow_by(room, 0)
  @children.grow_by(room, Node {})
  for at in 0..Int(node.edge_count) {
    @members[start + at] = @members[node.start + at]
    @children[start + at] = @children[node.start + at]
  }

  u32(start)
}

// Returns a knot whose members are all candidates. It adds a step for each edge of the nodes that
// it reaches.
pub simd fn Knots.find_inside(
  edit self,
  limit: Size,
  candidates: [Member],
  edit steps: Int,
) -> Knot? {
  root = try @roots.get(limit)
  @path.grow_to(candidates.size, Visit { start: 0, end: 0, untried: 0 })
  var visit = @visit(root.start, Size(root.start) + root.edge_count, candidates)
  var depth: Size = 0, edge_count: Int = root.edge_count
  loop {
    if visit.untried != 0 {
      child = @children[visit.edge()]
      @path[depth] = visit
      if child.edge_count == 0 { break }
      edge_count += child.edge_count
      below = @visit(child.start, Size(child.start) + child.edge_count, candidates)
      if (below.untried != 0) | (child.edge_count > edges_at_once) {
        (visit, depth) = (below, depth + 1)
        continue
      }
    } else if visit.start + edges_at_once < visit.end {
      visit = @visit(visit.start + edges_at_once, visit.end, candidates)
      continue
    } else if depth > 0 {
      depth -= 1
      visit = @path[depth]
    } else {
      steps += edge_count
      return none
    }

    visit.untried = masks.clear_first_set_bit(visit.untried)
  }

  steps += edge_count
  @path[..depth + 1].map(step => @members[step.edge()])
}

// A node's edges from `start` on. `untried` has a bit for each of the next few that leads to a
// candidate.
data Visit { start: Size, end: Size, untried: u64 }

inline fn Visit.edge(self) -> Size { @start + masks.first_set_bit(@untried) }

inline fn Knots.visit(self, start: Size, end: Size, candidates: [Member]) -> Visit {
  real = (u64(1) << min(end - start, edges_at_once)) - 1
  Visit { start, end, untried: u64(among(@members[start..][..edges_at_once], candidates)) & real }
}

// Returns a bit for each of the members that's a candidate.
inline fn among(members: [Member], candidates: [Member]) -> u32 {
  require members.size == edges_at_once

  var found: u32 = 0
  if candidates.size > max_compared {
    for k, member in members {
      at = candidates.partition_point(candidate => candidate < member)
      found |= u32(Int(candidates.get(at) == member)) << k
    }

    return found
  }

  var least = [u16.max_value(); edges_at_once]
  for candidate in candidates {
    for k in 0..edges_at_once { least[k] = min(least[k], members[k] ^ candidate) }
  }

  masks.bitmask_x32(k => least[k] == 0)
}
