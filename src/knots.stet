// Small sets of candidates, stored so that it's quick to find one that lies inside a larger set.
import masks
import ./answers { Member }

part proofs/trie

// The members, in ascending order.
pub type Knot = List<Member>

// A trie for each limit, in which each knot is a path. One missing member rules out all the knots
// below it. An edge is a position in `members` and `children`.
pub type Knots {
  roots: List<Node> = [],
  members: List<Member> = List.filled(edges_at_once, Member(0)),  // This has a vector to spare.
  children: List<Node> = [],
  path: List<Visit> = [],  // Scratch space.
  // Each knot, after its limit.
  pub readonly added: ProofOnly<List<(Size, Knot)>> = proof_only([]),
  slots: ProofOnly<List<Slot>> = proof_only([]),
}
  claim @slots.size == @children.size and @members.size == @children.size + edges_at_once
  claim every limit, root in @roots { is_node(@slots, root, limit, []) }
  claim every edge in 0..@slots.size {
    leads_on(@slots, @slots[edge], @members[edge], @children[edge], @added)
  }

// A node's edges are side by side, in the order in which they were added and are tried. They have
// room up to the next power of two. A child with no edges ends a knot.
data Node { start: u32 = 0, edge_count: u32 = 0 }

// This many edges are compared with a candidate at once.
const edges_at_once = 32

// With more candidates than this, it's quicker to search them for each edge.
const max_scanned = 256

pub fn Knots.new() -> Knots {
  claim result.added.size == 0

  Knots {}
}

pub fn Knots.add(edit self, limit: Size, knot: [Member]) {
  require knot.size > 0
  claim @added == old @added + [(limit, knot)]

  @roots.grow_to(limit + 1, Node {})
  @added = proof_only(@added + [(limit, knot)])
  root = @with_path(@roots[limit], knot, limit, proof_only([]))
  @roots[limit] = root
}

// Returns what the node becomes when the path is added below it. `above` leads to the node.
fn Knots.with_path(
  edit self,
  node: Node,
  path: [Member],
  limit: Size,
  above: ProofOnly<Knot>,
) -> Node {
  proved require is_node(@slots, node, limit, above) and @added.has((limit, above + path))
  claim is_node(@slots, result, limit, above) and (result.edge_count == 0) == (path.size == 0)
  claim @added == old @added and @roots == old @roots and only_grew(@slots, old @slots)
  claim every edge, slot in old @slots {
    slot.above.size >= above.size or @members[edge] == (old @members)[edge]
  }

  member = path.first() else return Node {}
  if @members[node.start..][..node.edge_count].find(member) is some(at) {
    // A knot that's on the way is always found first.
    if @children[node.start + at].edge_count > 0 {
      child = @with_path(@children[node.start + at], path[1..], limit, proof_only(above + [member]))
      @children[node.start + at] = child
    }

    return node
  }

  start = if node.edge_count == 0 or node.edge_count.is_power_of_two() {
    @make_room(node, limit, above)
  } else {
    node.start
  }

  child = @with_path(Node {}, path[1..], limit, proof_only(above + [member]))
  @fill(Int(start) + node.edge_count, member, child)
  Node { start, edge_count: node.edge_count + 1 }
}

inline fn Knots.fill(edit self, edge: Size, member: Member, child: Node) {
  proved require edge < @slots.size
    and leads_on(@slots, Slot { ..@slots[edge], is_filled: true }, member, child, @added)
  claim @slots == (old @slots).with_item_at(edge, Slot { ..(old @slots)[edge], is_filled: true })
  claim @members == (old @members).with_item_at(edge, member)
    and @added == old @added
    and @roots == old @roots

  @members[edge] = member
  @children[edge] = child
  @slots = proof_only(@slots.with_item_at(edge, Slot { ..@slots[edge], is_filled: true }))
}

// Copies a full node's edges to the end, with room for as many again, and returns where they start.
fn Knots.make_room(edit self, node: Node, limit: Size, above: ProofOnly<Knot>) -> u32 {
  proved require is_node(@slots, node, limit, above)
    and (node.edge_count == 0 or node.edge_count.is_power_of_two())
  claim has_room(@slots, result, node.edge_count, limit, above)
    and node.edge_count < @slots[result].room
  claim @added == old @added and @roots == old @roots and only_grew(@slots, old @slots)
  claim (old @members)[..old @slots.size].is_prefix_of(@members)

  start = @children.size
  room = max(2 * node.edge_count, 1)
  prove room.is_power_of_two()
  @members.grow_by(room, 0)
  @children.grow_by(room, Node {})
  @slots =
    proof_only(@slots + range_list(0, room).map(_ => Slot { limit, above, room, is_filled: false }))
  for at in 0..Int(node.edge_count) {
    invariant @slots.size == start + room
      and @children.size == start + room
      and @members.size == start + room + edges_at_once
    invariant @added == old @added and @roots == old @roots and only_grew(@slots, old @slots)
    invariant every edge in 0..@slots.size {
      leads_on(@slots, @slots[edge], @members[edge], @children[edge], @added)
    }

    invariant has_room(@slots, start, at, limit, above) and @slots[start].room == room

    @fill(start + at, @members[node.start + at], @children[node.start + at])
  }

  u32(start)
}

// Returns a knot whose members are all candidates. It adds a step for each edge of the nodes that
// it reaches.
pub simd fn Knots.find_inside(
  edit self,
  limit: Size,
  candidates: [Member],
  edit steps: Int,
) -> Knot? {
  claim @added == old @added
  claim if result is some(knot) {
    @added.has((limit, knot)) and every member in knot { candidates.has(member) }
  }

  root = try @roots.get(limit)
  @path.grow_to(candidates.size, Visit { start: 0, end: 0, untried: 0 })
  var visit = @visit(root.start, Size(root.start) + root.edge_count, candidates)
  var depth: Size = 0, edge_count: Int = root.edge_count
  spec var above = List<Member>()
  loop {
    invariant above.size == depth <= @path.size
      and is_visit(@slots, @members, visit, limit, above, candidates)
    invariant every level, member in above {
      is_visit(@slots, @members, @path[level], limit, above[..level], candidates)
        and leads_to(@members, @path[level], member)
        and candidates.has(member)
    }

    if visit.untried != 0 {
      child = @children[visit.edge()]
      @path[depth] = visit
      spec path = above + [@members[visit.edge()]]
      prove leads_on(@slots, @slots[visit.edge()], @members[visit.edge()], child, @added)
        and candidates.has(@members[visit.edge()])
      if child.edge_count == 0 {
        steps += edge_count
        knot = @path[..depth + 1].map(step => @members[step.edge()])
        return knot
      }

      edge_count += child.edge_count
      below = @visit(child.start, Size(child.start) + child.edge_count, candidates)
      if (below.untried != 0) | (child.edge_count > edges_at_once) {
        (visit, depth) = (below, depth + 1)
        spec above = path
        continue
      }
    } else if visit.start + edges_at_once < visit.end {
      visit = @visit(visit.start + edges_at_once, visit.end, candidates)
      continue
    } else if depth > 0 {
      depth -= 1
      visit = @path[depth]
      spec above = above[..depth]
    } else {
      steps += edge_count
      return none
    }

    visit.untried = masks.clear_first_set_bit(visit.untried)
  }
}

// A node's edges from `start` on. `untried` has a bit for each of the next few that leads to a
// candidate.
data Visit { start: Size, end: Size, untried: u64 }

inline fn Visit.edge(self) -> Size { @start + masks.first_set_bit(@untried) }

inline fn Knots.visit(self, start: Size, end: Size, candidates: [Member]) -> Visit {
  claim result.start == start and result.end == end and are_candidates(@members, result, candidates)

  real = (u64(1) << min(end - start, edges_at_once)) - 1
  Visit { start, end, untried: u64(among(@members[start..][..edges_at_once], candidates)) & real }
}

// Returns a bit for each of the members that's a candidate.
inline fn among(members: [Member], candidates: [Member]) -> u32 {
  require members.size == edges_at_once
  claim every k, member in members {
    if has_bit(result, k) { candidates.has(member) }
  }

  var found: u32 = 0
  if candidates.size > max_scanned {
    for k, member in members {
      at = candidates.partition_point(candidate => candidate < member)
      found |= u32(Int(candidates.get(at) == member)) << k
    }

    return found
  }

  var least = [u16.max_value(); edges_at_once]
  for candidate in candidates {
    invariant every k in 0..edges_at_once { least[k] != 0 or candidates.has(members[k]) }

    for k in 0..edges_at_once { least[k] = min(least[k], members[k] ^ candidate) }
  }

  masks.bitmask_x32(k => least[k] == 0)
}
