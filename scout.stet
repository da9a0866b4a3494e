// Foresees refusals, which a trial only finds by moving all that's below the pin. Many are for the
// sake of the same far node, so a costly one leaves a trail back from that node, for later links to
// be checked against. Whatever is missed here, a trial still catches.
part of pins

// The fewest links that a search is worth starting for.
const least_effort = 16

// A node's older trails are seldom of use.
const trails_per_node = 2

type Scout {
  trails: List<Trail> = [],

  // The positions in `trails` of those that each node is on, oldest first.
  trails_through: Map<Size, List<Size>> = Map(),

  // The number of nodes on all the trails.
  kept: Size = 0,

  // How many links a search may read, from a link's own node and along a trail. Every link pays for
  // those, so each is only raised when that would have saved a trial.
  own_effort: Size = 0,
  trail_effort: Size = 0,

  // What all the trials have cost, what learning from them has, and what a trial would that moved
  // every node.
  spent: Cost = 0,
  studied: Cost = 0,
  full_cost: Cost,

  has_seen_refusal: Bool = false,
}

fn Scout.new(pins: Pins) -> Scout {
  claim result.is_for(pins)

  var full_cost: Cost = 0
  for node in pins.nodes { full_cost = add_costs(full_cost, 1 + node.parents.size) }
  Scout { full_cost }
}

// Returns true only if pinning the link along with the draft would be refused.
fn Scout.rules_out(self, pins: Pins, draft: Draft, link: Link) -> Bool {
  proved require pins.is_ready(), @is_for(pins), draft.is_for(pins), pins.knows(link)
  claim if result { is_hopeless(pins.nodes, draft.links, link) }

  node = pins.nodes[link.node]
  if node.pinned_to is not none or node.parents.size == 1 { return false }
  pins.loses_own_node(draft, link, @own_effort)
    or @trails_rule_out(pins, draft, link, @trail_effort)
}

// This needs no trail. It finds short loops of preferences, whose trials may still move a lot.
fn Pins.loses_own_node(self, draft: Draft, link: Link, effort: Size) -> Bool {
  proved require @is_ready(), draft.is_for(self), @knows(link)
  claim if result { is_hopeless(@nodes, draft.links, link) }

  effort > 0 and Trail.new(link.node, @bound_of(link.node)).dies_out(0, self, draft, link, effort)
}

// The search starts some way before the link, since other pins near it may have made the trail
// stale.
fn Scout.trails_rule_out(self, pins: Pins, draft: Draft, link: Link, effort: Size) -> Bool {
  proved require pins.is_ready(), @is_for(pins), draft.is_for(pins), pins.knows(link)
  claim if result { is_hopeless(pins.nodes, draft.links, link) }

  if effort == 0 { return false }
  numbers = @trails_through.get(link.node) else return false
  for number in reverse numbers.last_items(trails_per_node) {
    trail = @trails[number]
    turn = trail.turn_before(pins, link.node, effort / 2) else continue
    if trail.dies_out(turn, pins, draft, link, effort) { return true }
  }

  false
}

fn Scout.note_cost(edit self, trial: Trial) { @spent = add_costs(@spent, trial.cost) }

// Prepares to foresee more refusals like this one, of a draft that has just the one link.
fn Scout.learn(edit self, pins: Pins, draft: Draft, trial: Trial) {
  proved require pins.is_ready(), @is_for(pins), draft.is_for(pins), trial.is_about(pins)
  claim @is_for(pins)

  lost = trial.lost else return
  [link] = draft.links else return

  // A lone refusal is no sign of more.
  if not replace(edit @has_seen_refusal, true) or not @can_afford_to_learn() { return }

  // If more effort would do, a new trail would only crowd out a good one. That's so even if the
  // effort can't be afforded yet.
  affordable = @affordable_effort()
  var effort: Size = least_effort
  while effort / 8 <= affordable and effort / 2 <= trial.cost {
    decreases max(trial.cost * 2 + 2 - effort, 0)

    @studied = add_costs(@studied, effort)
    if effort > @trail_effort and @trails_rule_out(pins, draft, link, effort) {
      if effort <= affordable { @trail_effort = effort }
      return
    }

    if effort > @own_effort and pins.loses_own_node(draft, link, effort) {
      if effort <= affordable { @own_effort = effort }
      return
    }

    effort *= 2
  }

  // A cheap refusal's trail would crowd out better ones too.
  if trial.cost / 4 <= max(@trail_effort, least_effort) { return }
  var trail =
    Trail.new(lost.node, if lost.is_cut_off { any_depth } else { pins.bound_of(lost.node) })
  trail.extend(pins, trial.cost * 3)
  @studied = add_costs(@studied, trial.cost * 3)
  @keep(trail, pins)
}

// Searching for every link with this effort would cost about as much as the trials have.
fn Scout.affordable_effort(self) -> Int { @spent / max(@full_cost, 1) * 8 }

// In some structures nothing can be foreseen, so if the trials go on, learning dwindles to a small
// part of their cost.
fn Scout.can_afford_to_learn(self) -> Bool {
  @affordable_effort() >= least_effort * 2
    and @studied <= min(@spent, @full_cost * 32) + @spent / 16
}

fn Scout.keep(edit self, take trail: Trail, pins: Pins) {
  proved require @is_for(pins), is_trail(pins.nodes, trail)
  claim @is_for(pins)

  // This keeps memory linear.
  if @kept / 8 > pins.nodes.size {
    @trails.clear()
    @trails_through.clear()
    @kept = 0
  }

  // A node that never had its own turn may be in a side branch, so it keeps the trails that it has.
  for node, step in trail.steps {
    invariant are_below(@trails_through, @trails.size + 1)

    edit numbers = @trails_through.get_or_insert(node, [])
    if numbers.size < trails_per_node or trail.queue[step.turn] == node {
      numbers.push(@trails.size)
    }
  }

  @kept = add_costs(@kept, trail.steps.size)
  @trails.push(trail)
}

// The claims above are written in terms of these definitions, which are never compiled.

spec fn Scout.is_for(self, pins: Pins) -> Bool {
  are_below(@trails_through, @trails.size)
    and every trail in @trails { is_trail(pins.nodes, trail) }
}

proof fn scout_outlasts_pins(scout: Scout, before: Pins, after: Pins) {
  require scout.is_for(before), after.has_narrowed_from(before)
  claim scout.is_for(after)
}

spec fn are_below(numbers: Map<Size, List<Size>>, end: Int) -> Bool {
  every _, listed in numbers {
    every number in listed { number < end }
  }
}
