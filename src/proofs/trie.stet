// Why every path through the trie is a knot that was added for its limit.
part of knots

// What an edge's position is kept for: a node that `above` leads to, which has `room` positions.
spec data Slot { limit: Size, above: Knot, room: u32, is_filled: Bool }

spec fn has_room(slots: [Slot], start: Int, edge_count: Int, limit: Int, above: [Member]) -> Bool {
  0 <= start < slots.size
    and slots[start].room.is_power_of_two()
    and edge_count <= slots[start].room <= slots.size - start
    and every edge in start..start + slots[start].room {
      slots[edge].limit == limit
        and slots[edge].above == above
        and (slots[edge].is_filled or edge >= start + edge_count)
    }
}

spec fn is_node(slots: [Slot], node: Node, limit: Int, above: [Member]) -> Bool {
  node.edge_count == 0 or has_room(slots, node.start, node.edge_count, limit, above)
}

spec fn leads_on(
  slots: [Slot],
  slot: Slot,
  member: Member,
  child: Node,
  added: [(Size, Knot)],
) -> Bool {
  not slot.is_filled
    or is_node(slots, child, slot.limit, slot.above + [member])
      and (child.edge_count > 0 or added.has((slot.limit, slot.above + [member])))
}

spec fn only_grew(slots: [Slot], before: [Slot]) -> Bool {
  slots.size >= before.size and every edge, slot in before {
    slots[edge].limit == slot.limit
      and slots[edge].above == slot.above
      and slots[edge].room == slot.room
      and (slots[edge].is_filled or not slot.is_filled)
  }
}

spec fn are_candidates(members: [Member], visit: Visit, candidates: [Member]) -> Bool {
  every k in 0..64 {
    if has_bit(visit.untried, k) {
      visit.start + k < min(visit.end, members.size) and candidates.has(members[visit.start + k])
    }
  }
}

spec fn is_visit(
  slots: [Slot],
  members: [Member],
  visit: Visit,
  limit: Size,
  above: [Member],
  candidates: [Member],
) -> Bool {
  are_candidates(members, visit, candidates) and every edge in visit.start..visit.end {
    edge < slots.size
      and slots[edge].is_filled
      and slots[edge].limit == limit
      and slots[edge].above == above
  }
}

spec fn leads_to(members: [Member], visit: Visit, member: Member) -> Bool {
  visit.untried != 0 and members.get(visit.start + masks.first_set_bit(visit.untried)) == member
}
