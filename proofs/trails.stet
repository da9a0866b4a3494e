// Why a search that dies out shows a refusal. None of this is compiled.
part of pins

// ## Trails

// A route to the child that keeps it within its bound could come by this parent.
spec fn is_useful(nodes: [Vertex], parent: Int, child: Int, bound: Int) -> Bool {
  leads(nodes, parent, child) and nodes[parent].depth <= above(bound)
}

spec fn above(bound: Int) -> Int {
  if bound == any_depth { bound } else { max(bound - 1, -2) }
}

// The node has been found with at least that bound. It's read by the turn, or else it's among the
// first `end` in the queue.
spec fn is_found(trail: Trail, node: Size, bound: Int, turn: Int, end: Int) -> Bool {
  trail.steps.get(node) is some(step)
    and step.bound >= bound
    and step.turn < end <= trail.queue.size
    and (step.turn <= turn or trail.queue[step.turn] == node)
}

spec fn has_found_parents(nodes: [Vertex], trail: Trail, node: Size, step: Step, end: Int) -> Bool {
  node != top and every parent: Size {
    if is_useful(nodes, parent, node, step.bound) {
      is_found(trail, parent, above(step.bound), step.turn, end)
    }
  }
}

spec fn is_in_order(trail: Trail, size: Int) -> Bool {
  0 < trail.ends.size
    and 0 < trail.queue.size
    and (every j, end in trail.ends {
      j <= end <= trail.queue.size and 0 < end and every i in 0..j { trail.ends[i] <= end }
    })
    and (every at, node in trail.queue { trail.steps.get(node) is some(step) and step.turn == at })
    and every node, step in trail.steps { node < size and step.turn < trail.queue.size }
}

// Every plan keeps the first node within its bound, and each finished turn has found all the useful
// parents.
spec fn is_trail(nodes: [Vertex], trail: Trail) -> Bool {
  is_in_order(trail, nodes.size)
    and is_own_bound(nodes, trail.queue[0], trail.steps[trail.queue[0]].bound)
    and every node, step in trail.steps {
      if step.turn + 1 < trail.ends.size {
        has_found_parents(nodes, trail, node, step, trail.ends[step.turn + 1])
      }
    }
}

spec fn is_own_bound(nodes: [Vertex], node: Int, bound: Int) -> Bool {
  0 <= node < nodes.size
    and (bound == any_depth or (bound == nodes[node].deepest and bound < nodes.size - 1))
}

// Each node that's read after this turn begins one of its own.
spec fn are_queued_after(trail: Trail, turn: Int) -> Bool {
  every node, step in trail.steps { step.turn <= turn or trail.queue.get(step.turn) == node }
}

// The nodes of the unfinished turn are waiting, or have had their parents read.
spec fn is_midway(nodes: [Vertex], trail: Trail, waiting: [Size]) -> Bool {
  turn = trail.ends.size - 1
  turn < trail.queue.size
    and are_queued_after(trail, turn)
    and are_waiting(trail, waiting)
    and every node, step in trail.steps {
      step.turn != turn
        or lists(waiting, node)
        or has_found_parents(nodes, trail, node, step, trail.queue.size)
    }
}

spec fn are_waiting(trail: Trail, waiting: [Size]) -> Bool {
  every node in waiting {
    node != top and trail.steps.get(node) is some(step) and step.turn == trail.ends.size - 1
  }
}

// Each new node is read in a later turn, or else is waiting.
spec fn adds_steps(before: Trail, after: Trail, waiting: [Size]) -> Bool {
  after.ends == before.ends
    and before.queue.size <= after.queue.size
    and (every at, node in before.queue { after.queue[at] == node })
    and (every node, step in before.steps { after.steps.get(node) == step })
    and every node, step in after.steps {
      before.steps.has(node) or step.turn >= before.ends.size or lists(waiting, node)
    }
}

proof fn stays_a_trail(nodes: [Vertex], before: Trail, after: Trail, waiting: [Size]) {
  require is_trail(nodes, before), is_in_order(after, nodes.size)
  require adds_steps(before, after, waiting), are_waiting(after, waiting)
  claim is_trail(nodes, after)
}

proof fn stays_midway(
  nodes: [Vertex],
  before: Trail,
  after: Trail,
  waited: [Size],
  waiting: [Size],
  node: Size,
) {
  require is_midway(nodes, before, waited), waited.last() == node
  require adds_steps(before, after, waiting), are_waiting(after, waiting)
  require are_queued_after(after, after.ends.size - 1)
  require every at in 0..waited.size - 1 { lists(waiting, waited[at]) }
  require has_found_parents(nodes, after, node, before.steps[node], after.queue.size)
  claim is_midway(nodes, after, waiting)
}

proof fn turn_is_finished(nodes: [Vertex], before: Trail, after: Trail) {
  require is_trail(nodes, before), is_midway(nodes, before, [])
  require identical(after.steps, before.steps), after.queue == before.queue
  require after.ends == before.ends + [before.queue.size]
  claim is_trail(nodes, after), are_queued_after(after, after.ends.size - 2)
}

spec fn has_narrowed(before: [Vertex], after: [Vertex]) -> Bool {
  same_limits(before, after) and is_no_shallower(before, after) and every at, node in before {
    node.pinned_to is none or after[at].pinned_to == node.pinned_to
  }
}

// ## Searches

// The node was searched with at least that bound before the turn, or is in `bounds` with it.
spec fn is_covered(
  trail: Trail,
  turn: Int,
  bounds: Map<Size, DepthBound>,
  node: Size,
  bound: Int,
) -> Bool {
  (trail.steps.get(node) is some(step) and step.turn < turn and step.bound >= bound)
    or (bounds.get(node) is some(found) and found >= bound)
}

spec fn only_grows(before: Map<Size, DepthBound>, after: Map<Size, DepthBound>, size: Int) -> Bool {
  before.size <= after.size
    and (every at in 0..before.size {
      after.key_at(at) == before.key_at(at) and after.value_at(at) == before.value_at(at)
    })
    and (every node, bound in before { after.get(node) == bound })
    and every node, _ in after { node < size }
}

spec fn has_frontier(trail: Trail, turn: Int, end: Int, bounds: Map<Size, DepthBound>) -> Bool {
  0 <= turn and end <= trail.queue.size and every at in turn..end {
    trail.steps.get(trail.queue[at]) is some(step) and bounds.get(trail.queue[at]) == step.bound
  }
}

// The parent is too deep to keep the child within its bound, or else is covered.
spec fn is_dealt_with(
  pins: Pins,
  draft: Draft,
  trail: Trail,
  turn: Int,
  bounds: Map<Size, DepthBound>,
  parent: Size,
  bound: Int,
) -> Bool {
  (bound != any_depth and drafted_depth(pins.nodes, draft.spots, parent) > bound)
    or is_covered(trail, turn, bounds, parent, bound)
}

// The link would be open with the draft and the given link pinned.
spec fn stays_open(pins: Pins, draft: Draft, link: Link, parent: Int, child: Int) -> Bool {
  leads(pins.nodes, parent, child)
    and child < draft.spots.size
    and if child == link.node {
      parent == link.parent
    } else if draft.spots[child] is some(spot) {
      parent == spot.parent
    }
}

// The first `end` nodes in `bounds` have had their parents dealt with.
spec fn is_searched(
  pins: Pins,
  draft: Draft,
  link: Link,
  trail: Trail,
  turn: Int,
  bounds: Map<Size, DepthBound>,
  end: Int,
) -> Bool {
  end <= bounds.size and every at in 0..end {
    bounds.key_at(at) != top and every parent: Size {
      if stays_open(pins, draft, link, parent, bounds.key_at(at)) {
        is_dealt_with(pins, draft, trail, turn, bounds, parent, above(bounds.value_at(at)))
      }
    }
  }
}

proof fn one_more_searched(
  pins: Pins,
  draft: Draft,
  link: Link,
  trail: Trail,
  turn: Int,
  before: Map<Size, DepthBound>,
  after: Map<Size, DepthBound>,
  at: Int,
) {
  require 0 <= at < before.size, is_searched(pins, draft, link, trail, turn, before, at)
  require only_grows(before, after, pins.nodes.size), before.key_at(at) != top
  require every parent: Size {
    if stays_open(pins, draft, link, parent, before.key_at(at)) {
      is_dealt_with(pins, draft, trail, turn, after, parent, above(before.value_at(at)))
    }
  }

  claim is_searched(pins, draft, link, trail, turn, after, at + 1)
}

spec fn has_died_out(
  pins: Pins,
  draft: Draft,
  link: Link,
  trail: Trail,
  turn: Int,
  bounds: Map<Size, DepthBound>,
) -> Bool {
  pins.is_ready()
    and draft.is_for(pins)
    and is_trail(pins.nodes, trail)
    and 0 <= turn < trail.ends.size
    and has_frontier(trail, turn, trail.ends[turn], bounds)
    and is_searched(pins, draft, link, trail, turn, bounds, bounds.size)
}

// If a plan kept a covered node within its bound, it would do the same for that node's parent, and
// so on up to the top, which isn't covered.
proof fn exceeds_bound(
  pins: Pins,
  draft: Draft,
  link: Link,
  trail: Trail,
  turn: Int,
  bounds: Map<Size, DepthBound>,
  plan: Plan,
  node: Size,
  bound: Int,
) {
  require has_died_out(pins, draft, link, trail, turn, bounds)
  require follows(plan, pins.nodes), keeps(plan, draft.links), plan.has(link)
  require node < pins.nodes.size, is_covered(trail, turn, bounds, node, bound)
  decreases plan.depths[node] + 1
  claim bound < any_depth and bound < plan.depths[node]

  prove node != top

  parent = Size(plan.parents[node])
  no_plan_beats_draft(pins, draft, plan, parent)
  prove stays_open(pins, draft, link, parent, node)
  if is_covered(trail, turn, bounds, parent, above(bound)) {
    exceeds_bound(pins, draft, link, trail, turn, bounds, plan, parent, above(bound))
  }
}

proof fn dying_out_is_hopeless(
  pins: Pins,
  draft: Draft,
  link: Link,
  trail: Trail,
  turn: Int,
  bounds: Map<Size, DepthBound>,
) {
  require has_died_out(pins, draft, link, trail, turn, bounds)
  claim is_hopeless(pins.nodes, draft.links, link)

  first = trail.queue[0]
  prove every plan: Plan {
    if is_allowed(plan, pins.nodes) and keeps(plan, draft.links) { not plan.has(link) }
  } by {
    if plan.has(link) {
      exceeds_bound(pins, draft, link, trail, turn, bounds, plan, first, trail.steps[first].bound)
    }
  }
}
