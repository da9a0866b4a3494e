// Why a search that dies out shows a refusal. None of this is compiled.
part of pins

// ## Trails

// A route to the child that leaves it its room could come by this parent.
spec fn is_useful(nodes: [Node], parent: Int, child: Int, room: Int) -> Bool {
  leads(nodes, parent, child) and nodes[parent].depth <= above(room)
}

spec fn above(room: Int) -> Int {
  if room == unreached { room } else { max(room - 1, -2) }
}

// The node has been found with that much room. It's read by the turn, or else it's among the first
// `end` in the queue.
spec fn is_found(trail: Trail, node: Size, room: Int, turn: Int, end: Int) -> Bool {
  trail.steps.get(node) is some(step)
    and step.room >= room
    and step.turn < end <= trail.queue.size
    and (step.turn <= turn or trail.queue[step.turn] == node)
}

spec fn has_found_parents(nodes: [Node], trail: Trail, node: Size, step: Step, end: Int) -> Bool {
  node != top and every parent: Size {
    if is_useful(nodes, parent, node, step.room) {
      is_found(trail, parent, above(step.room), step.turn, end)
    }
  }
}

spec fn is_in_order(trail: Trail, size: Int) -> Bool {
  0 < trail.ends.size
    and 0 < trail.queue.size
    and (every j, end in trail.ends {
      j <= end <= trail.queue.size and 0 < end and every i in 0..j { trail.ends[i] <= end }
    })
    and (every at, node in trail.queue { trail.steps.get(node) is some(step) and step.turn == at })
    and every node, step in trail.steps { node < size and step.turn < trail.queue.size }
}

// Every plan leaves the first node its room, and each finished turn has found all the useful
// parents.
spec fn is_trail(nodes: [Node], trail: Trail) -> Bool {
  is_in_order(trail, nodes.size)
    and has_its_room(nodes, trail.queue[0], trail.steps[trail.queue[0]].room)
    and every node, step in trail.steps {
      if step.turn + 1 < trail.ends.size {
        has_found_parents(nodes, trail, node, step, trail.ends[step.turn + 1])
      }
    }
}

spec fn has_its_room(nodes: [Node], node: Int, room: Int) -> Bool {
  0 <= node < nodes.size
    and (room == unreached or (room == nodes[node].deepest and room < nodes.size - 1))
}

// Each node that's read after this turn begins one of its own.
spec fn are_queued_after(trail: Trail, turn: Int) -> Bool {
  every node, step in trail.steps { step.turn <= turn or trail.queue.get(step.turn) == node }
}

// The nodes of the unfinished turn are waiting, or have had their parents read.
spec fn is_midway(nodes: [Node], trail: Trail, waiting: [Size]) -> Bool {
  turn = trail.ends.size - 1
  turn < trail.queue.size
    and are_queued_after(trail, turn)
    and are_waiting(trail, waiting)
    and every node, step in trail.steps {
      step.turn != turn
        or lists(waiting, node)
        or has_found_parents(nodes, trail, node, step, trail.queue.size)
    }
}

spec fn are_waiting(trail: Trail, waiting: [Size]) -> Bool {
  every node in waiting {
    node != top and trail.steps.get(node) is some(step) and step.turn == trail.ends.size - 1
  }
}

// Each new node is read in a later turn, or else is waiting.
spec fn adds_steps(before: Trail, after: Trail, waiting: [Size]) -> Bool {
  after.ends == before.ends
    and before.queue.size <= after.queue.size
    and (every at, node in before.queue { after.queue[at] == node })
    and (every node, step in before.steps { after.steps.get(node) == step })
    and every node, step in after.steps {
      before.steps.has(node) or step.turn >= before.ends.size or lists(waiting, node)
    }
}

proof fn stays_a_trail(nodes: [Node], before: Trail, after: Trail, waiting: [Size]) {
  require is_trail(nodes, before), is_in_order(after, nodes.size)
  require adds_steps(before, after, waiting), are_waiting(after, waiting)
  claim is_trail(nodes, after)
}

proof fn stays_midway(
  nodes: [Node],
  before: Trail,
  after: Trail,
  waited: [Size],
  waiting: [Size],
  node: Size,
) {
  require is_midway(nodes, before, waited), waited.last() == node
  require adds_steps(before, after, waiting), are_waiting(after, waiting)
  require are_queued_after(after, after.ends.size - 1)
  require every at in 0..waited.size - 1 { lists(waiting, waited[at]) }
  require has_found_parents(nodes, after, node, before.steps[node], after.queue.size)
  claim is_midway(nodes, after, waiting)
}

proof fn turn_is_finished(nodes: [Node], before: Trail, after: Trail) {
  require is_trail(nodes, before), is_midway(nodes, before, [])
  require identical(after.steps, before.steps), after.queue == before.queue
  require after.ends == before.ends + [before.queue.size]
  claim is_trail(nodes, after), are_queued_after(after, after.ends.size - 2)
}

spec fn has_narrowed(before: [Node], after: [Node]) -> Bool {
  same_room(before, after) and is_no_shallower(before, after) and every at, node in before {
    node.pinned_to is none or after[at].pinned_to == node.pinned_to
  }
}

// ## Searches

// The node was searched with that much room before the turn, or is in `rooms` with it.
spec fn is_covered(trail: Trail, turn: Int, rooms: Map<Size, Room>, node: Size, room: Int) -> Bool {
  (trail.steps.get(node) is some(step) and step.turn < turn and step.room >= room)
    or (rooms.get(node) is some(found) and found >= room)
}

spec fn only_grows(before: Map<Size, Room>, after: Map<Size, Room>, size: Int) -> Bool {
  before.size <= after.size
    and (every at in 0..before.size {
      after.key_at(at) == before.key_at(at) and after.value_at(at) == before.value_at(at)
    })
    and (every node, room in before { after.get(node) == room })
    and every node, _ in after { node < size }
}

spec fn has_frontier(trail: Trail, turn: Int, end: Int, rooms: Map<Size, Room>) -> Bool {
  0 <= turn and end <= trail.queue.size and every at in turn..end {
    trail.steps.get(trail.queue[at]) is some(step) and rooms.get(trail.queue[at]) == step.room
  }
}

// The parent is too deep to leave the child its room, or else is covered.
spec fn is_dealt_with(
  pins: Pins,
  draft: Draft,
  trail: Trail,
  turn: Int,
  rooms: Map<Size, Room>,
  parent: Size,
  room: Int,
) -> Bool {
  (room != unreached and drafted_depth(pins.nodes, draft.spots, parent) > room)
    or is_covered(trail, turn, rooms, parent, room)
}

// The link would be open with the draft and the given link pinned.
spec fn stays_open(pins: Pins, draft: Draft, link: Link, parent: Int, child: Int) -> Bool {
  leads(pins.nodes, parent, child)
    and child < draft.spots.size
    and if child == link.node {
      parent == link.parent
    } else if draft.spots[child] is some(spot) {
      parent == spot.parent
    }
}

// The first `end` nodes in `rooms` have had their parents dealt with.
spec fn is_searched(
  pins: Pins,
  draft: Draft,
  link: Link,
  trail: Trail,
  turn: Int,
  rooms: Map<Size, Room>,
  end: Int,
) -> Bool {
  end <= rooms.size and every at in 0..end {
    rooms.key_at(at) != top and every parent: Size {
      if stays_open(pins, draft, link, parent, rooms.key_at(at)) {
        is_dealt_with(pins, draft, trail, turn, rooms, parent, above(rooms.value_at(at)))
      }
    }
  }
}

proof fn one_more_searched(
  pins: Pins,
  draft: Draft,
  link: Link,
  trail: Trail,
  turn: Int,
  before: Map<Size, Room>,
  after: Map<Size, Room>,
  at: Int,
) {
  require 0 <= at < before.size, is_searched(pins, draft, link, trail, turn, before, at)
  require only_grows(before, after, pins.nodes.size), before.key_at(at) != top
  require every parent: Size {
    if stays_open(pins, draft, link, parent, before.key_at(at)) {
      is_dealt_with(pins, draft, trail, turn, after, parent, above(before.value_at(at)))
    }
  }

  claim is_searched(pins, draft, link, trail, turn, after, at + 1)
}

spec fn has_died_out(
  pins: Pins,
  draft: Draft,
  link: Link,
  trail: Trail,
  turn: Int,
  rooms: Map<Size, Room>,
) -> Bool {
  pins.is_ready()
    and draft.is_for(pins)
    and is_trail(pins.nodes, trail)
    and 0 <= turn < trail.ends.size
    and has_frontier(trail, turn, trail.ends[turn], rooms)
    and is_searched(pins, draft, link, trail, turn, rooms, rooms.size)
}

// If a plan left a covered node its room, it would do the same for that node's parent, and so on up
// to the top, which isn't covered.
proof fn has_no_room(
  pins: Pins,
  draft: Draft,
  link: Link,
  trail: Trail,
  turn: Int,
  rooms: Map<Size, Room>,
  plan: Plan,
  node: Size,
  room: Int,
) {
  require has_died_out(pins, draft, link, trail, turn, rooms)
  require follows(plan, pins.nodes), keeps(plan, draft.links), plan.has(link)
  require node < pins.nodes.size, is_covered(trail, turn, rooms, node, room)
  decreases plan.depths[node] + 1
  claim room < unreached and room < plan.depths[node]

  prove node != top

  parent = Size(plan.parents[node])
  no_plan_beats_draft(pins, draft, plan, parent)
  prove stays_open(pins, draft, link, parent, node)
  if is_covered(trail, turn, rooms, parent, above(room)) {
    has_no_room(pins, draft, link, trail, turn, rooms, plan, parent, above(room))
  }
}

proof fn dying_out_is_hopeless(
  pins: Pins,
  draft: Draft,
  link: Link,
  trail: Trail,
  turn: Int,
  rooms: Map<Size, Room>,
) {
  require has_died_out(pins, draft, link, trail, turn, rooms)
  claim is_hopeless(pins.nodes, draft.links, link)

  first = trail.queue[0]
  prove every plan: Plan {
    if is_allowed(plan, pins.nodes) and keeps(plan, draft.links) { not plan.has(link) }
  } by {
    if plan.has(link) {
      has_no_room(pins, draft, link, trail, turn, rooms, plan, first, trail.steps[first].room)
    }
  }
}
