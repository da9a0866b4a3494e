// Shows that a pin would be refused, by searching back from a node for a route to the top. Such a
// search is kept as a trail, so that a later one can start just short of the pin that it's about.
part of pins

// The bound of a node that only has to be reached somehow. It's greater than any node's depth.
const any_depth = 1 << 60

// The deepest that a node can be, and still be of use to the node that a search started from.
type DepthBound = Int where -2 <= it <= any_depth

// Space for this many nodes is set aside at once, since most searches find fewer.
const usual_search = 512

fn bound_above(bound: DepthBound) -> DepthBound {
  if bound == any_depth { bound } else { max(bound - 1, -2) }
}

// The node's parents are read in this turn. Turn t begins with the node at `queue[t]`.
data Step { bound: DepthBound, turn: Size }

// A breadth-first search back along the open links, which may have stopped early. Before turn t,
// the nodes that were waiting were `queue[t..ends[t]]`, so every useful route to the first node
// passes through one of those. Pins only close links and deepen nodes, so that stays true.
type Trail { steps: Map<Size, Step>, queue: List<Size>, ends: List<Size> }

fn Trail.new(node: Size, bound: DepthBound) -> Trail {
  claim result.queue == [node], result.ends == [1], result.steps.size == 1
  claim result.steps.get(node) == Step { bound, turn: 0 }
  claim every other, _ in result.steps { other == node }

  Trail { steps: Map.of_pairs([(node, Step { bound, turn: 0 })]), queue: [node], ends: [1] }
}

// A limit of as many levels as there are nodes is no limit.
fn Pins.bound_of(self, node: Size) -> DepthBound {
  proved require @is_ready(), node < @nodes.size
  claim is_own_bound(@nodes, node, result)

  if @nodes[node].deepest < @nodes.size - 1 { @nodes[node].deepest } else { any_depth }
}

// Takes turns until the top is next, or `effort` has been spent.
fn Trail.extend(edit self, pins: Pins, effort: Size) {
  proved require pins.is_ready(), is_trail(pins.nodes, self), are_queued_after(self, @ends.size - 2)
  claim is_trail(pins.nodes, self)

  var left: Int = effort
  while @queue.get(@ends.size - 1) is some(first) and first != top {
    decreases left

    left -= 1
    if left < 0 or not @take_turn(pins, first, edit left) { return }
  }
}

// Returns false if it had to stop.
fn Trail.take_turn(edit self, pins: Pins, first: Size, edit left: Int) -> Bool {
  proved require pins.is_ready(), is_trail(pins.nodes, self), are_queued_after(self, @ends.size - 2)
  proved require @queue.get(@ends.size - 1) == first, first != top, left >= 0
  claim is_trail(pins.nodes, self)
  claim if result {
    are_queued_after(self, @ends.size - 2) and 0 <= left <= old left
  }

  var waiting: List<Size> = [first]
  while waiting.last() is some(node) {
    invariant is_trail(pins.nodes, self),
      is_midway(pins.nodes, self, waiting),
      0 <= left <= old left
    decreases left

    spec (before, waited) = (self, waiting)
    _ = waiting.pop()
    left -= pins.nodes[node].cost()
    if left < 0 { return false }
    is_done = @add_parents(pins, node, edit waiting)
    proof stays_a_trail(pins.nodes, before, self, waiting)
    if not is_done { return false }
    proof stays_midway(pins.nodes, before, self, waited, waiting, node)
  }

  spec before = self
  @ends.push(@queue.size)
  proof turn_is_finished(pins.nodes, before, self)
  true
}

// Returns false if a parent was found earlier with a tighter bound, which going by breadth avoids.
fn Trail.add_parents(edit self, pins: Pins, node: Size, edit waiting: List<Size>) -> Bool {
  proved require pins.is_ready(), is_in_order(self, pins.nodes.size), @ends.size <= @queue.size
  proved require are_queued_after(self, @ends.size - 1), are_waiting(self, waiting)
  proved require are_waiting(self, [node])
  claim is_in_order(self, pins.nodes.size), adds_steps(old self, self, waiting)
  claim are_queued_after(self, @ends.size - 1), are_waiting(self, waiting)
  claim every each in old waiting { lists(waiting, each) }
  claim if result {
    has_found_parents(pins.nodes, self, node, (old @steps)[node], @queue.size)
  }

  bound = bound_above(@steps[node].bound)
  turn = @ends.size - 1
  for done, parent in pins.nodes[node].parents {
    invariant is_in_order(self, pins.nodes.size), adds_steps(old self, self, waiting)
    invariant are_queued_after(self, turn), are_waiting(self, waiting)
    invariant every each in old waiting { lists(waiting, each) }
    invariant every i in 0..done {
      if is_useful(pins.nodes, pins.nodes[node].parents[i], node, (old @steps)[node].bound) {
        is_found(self, pins.nodes[node].parents[i], bound, turn, @queue.size)
      }
    }

    depth = pins.nodes[parent].depth
    if not pins.is_open(parent, node) or depth > bound { continue }
    if @steps.get(parent) is some(step) {
      if step.bound < bound { return false }
    } else if bound == any_depth and depth > pins.nodes[@queue[turn]].depth {
      // With no limit the order doesn't matter, so all that's deeper is searched in this same turn.
      // A long side branch would otherwise stay in the queue, and keep later searches alive.
      @steps[parent] = Step { bound, turn }
      waiting.push(parent)
    } else {
      @steps[parent] = Step { bound, turn: @queue.size }
      @queue.push(parent)
    }
  }

  true
}

// Returns the turn from which it takes about `effort` to get to the node's.
fn Trail.turn_before(self, pins: Pins, node: Size, effort: Size) -> Size? {
  proved require is_in_order(self, pins.nodes.size)
  claim if result is some(turn) { turn < @ends.size }

  var turn = min((try @steps.get(node)).turn, @ends.size - 1), left: Int = effort
  while turn > 0 and left > 0 {
    turn -= 1
    left -= pins.nodes[@queue[turn]].cost()
  }

  turn
}

// Takes up the search from a turn, as if the draft and the link were pinned. Returns true if it
// runs out of nodes without reaching the top, having spent no more than `effort`.
fn Trail.dies_out(self, turn: Size, pins: Pins, draft: Draft, link: Link, effort: Size) -> Bool {
  proved require pins.is_ready(), draft.is_for(pins), is_trail(pins.nodes, self), turn < @ends.size
  proved require link.parent < pins.nodes.size
  claim if result { is_hopeless(pins.nodes, draft.links, link) }

  var left = effort - (@ends[turn] - turn)
  if left < 0 { return false }

  var bounds = Map<Size, DepthBound>(), done: Size = 0
  bounds.reserve(min(effort, usual_search))
  for at in turn..@ends[turn] {
    invariant has_frontier(self, turn, at, bounds),
      every node, _ in bounds { node < pins.nodes.size }

    bounds[@queue[at]] = @steps[@queue[at]].bound
  }

  while done < bounds.size {
    invariant has_frontier(self, turn, @ends[turn], bounds), left >= 0
    invariant is_searched(pins, draft, link, self, turn, bounds, done)
    invariant every node, _ in bounds { node < pins.nodes.size }
    decreases left

    node = bounds.key_at(done)
    bound = bound_above(bounds.value_at(done))
    only = draft.parent_of(pins, link, node)
    left -= if only is none { pins.nodes[node].cost() } else { visit_cost }
    if node == top or left < 0 { return false }

    spec before = bounds
    goes_on = if only is some(parent) {
      @go_on(turn, pins, draft, [parent], bound, edit bounds)
    } else {
      @go_on(turn, pins, draft, pins.nodes[node].parents, bound, edit bounds)
    }

    if not goes_on { return false }
    proof one_more_searched(pins, draft, link, self, turn, before, bounds, done)
    done += 1
  }

  proof dying_out_is_hopeless(pins, draft, link, self, turn, bounds)
  true
}

// Adds each parent to `bounds`, unless it's too deep or was searched before the turn. Returns false
// if one is there already with a tighter bound, which going by breadth avoids.
fn Trail.go_on(
  self,
  turn: Size,
  pins: Pins,
  draft: Draft,
  parents: [Size],
  bound: DepthBound,
  edit bounds: Map<Size, DepthBound>,
) -> Bool {
  proved require pins.is_ready(),
    draft.is_for(pins),
    every node, _ in bounds { node < pins.nodes.size }
  proved require every parent in parents { parent < pins.nodes.size }
  claim only_grows(old bounds, bounds, pins.nodes.size)
  claim if result {
    every parent in parents {
      is_dealt_with(pins, draft, self, turn, bounds, parent, bound)
    }
  }

  for parent in parents {
    invariant only_grows(old bounds, bounds, pins.nodes.size)

    if bound != any_depth and draft.depth_of(pins, parent) > bound { continue }
    if @steps.get(parent) is some(step) and step.turn < turn and step.bound >= bound { continue }
    if bounds.get_or_insert(parent, bound) < bound { return false }
  }

  true
}
