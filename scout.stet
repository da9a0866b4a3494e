// Foresees refusals, which a trial only finds by moving all that's below the pin. Many are for the
// sake of the same far node, so a costly one leaves a trail back from that node, for later links to
// be checked against. Whatever is missed here, a trial still catches.
//
// Only `rules_out` bears on an answer, and it's proved right whatever the efforts and trails are.
// So the factors here and in budget.stet only affect time. They were tuned by timing, and a change
// to one is checked by the scripts in test/ and slow/.
part of pins

// The least effort that a search is worth starting for.
const least_effort = 16

// A search spends one of this many parts of its effort on the trail before the link, since other
// pins near the link may have made the trail stale.
const lead_in_parts = 2

// Learning tries efforts of up to this many times what's affordable. If one of those would do, a
// new trail would only crowd out a good one, which can be used once the budget has grown.
const most_effort_per_affordable = 8

// An effort of more than this many times a trial's cost wouldn't save anything.
const most_effort_per_trial = 2

// A refusal only leaves a trail if its trial cost more than this many searches along one. A cheap
// refusal's trail would crowd out better ones.
const least_searches_per_trial = 4

// A trail is laid with this many times its trial's cost, so that it goes on past the nodes that
// the trial moved, to links that are yet to be tried.
const trail_length_per_trial = 3

// A node's older trails are seldom of use.
const trails_per_node = 2

// All the trails are dropped once they have more steps than this for each node in the structure,
// which keeps memory linear.
const most_steps_per_node = 8

type Scout {
  trails: List<Trail> = [],

  // The positions in `trails` of those that each node is on, oldest first.
  trails_through: Map<Size, List<Size>> = Map(),

  // The number of nodes on all the trails.
  kept: Size = 0,

  // What a search may cost, from a link's own node and along a trail. Every link pays for those, so
  // each is only raised when that would have saved a trial.
  own_effort: Size = 0,
  trail_effort: Size = 0,

  budget: Budget,
  has_seen_refusal: Bool = false,
}

fn Scout.new(pins: Pins) -> Scout {
  claim result.is_for(pins)

  var pass: Cost = 0
  for node in pins.nodes { pass = add_costs(pass, node.cost()) }
  Scout { budget: Budget.new(pass) }
}

// Returns true only if pinning the link along with the draft would be refused.
fn Scout.rules_out(self, pins: Pins, draft: Draft, link: Link) -> Bool {
  proved require pins.is_ready(), @is_for(pins), draft.is_for(pins), pins.knows(link)
  claim if result { is_hopeless(pins.nodes, draft.links, link) }

  node = pins.nodes[link.node]
  if node.pinned_to is not none or node.parents.size == 1 { return false }
  pins.loses_own_node(draft, link, @own_effort)
    or @trails_rule_out(pins, draft, link, @trail_effort)
}

// This needs no trail. It finds short loops of preferences, whose trials may still move a lot.
fn Pins.loses_own_node(self, draft: Draft, link: Link, effort: Size) -> Bool {
  proved require @is_ready(), draft.is_for(self), @knows(link)
  claim if result { is_hopeless(@nodes, draft.links, link) }

  effort > 0 and Trail.new(link.node, @bound_of(link.node)).dies_out(0, self, draft, link, effort)
}

// Takes up the newest trails through the link's node, from some way before it.
fn Scout.trails_rule_out(self, pins: Pins, draft: Draft, link: Link, effort: Size) -> Bool {
  proved require pins.is_ready(), @is_for(pins), draft.is_for(pins), pins.knows(link)
  claim if result { is_hopeless(pins.nodes, draft.links, link) }

  if effort == 0 { return false }
  numbers = @trails_through.get(link.node) else return false
  for number in reverse numbers.last_items(trails_per_node) {
    trail = @trails[number]
    turn = trail.turn_before(pins, link.node, effort / lead_in_parts) else continue
    if trail.dies_out(turn, pins, draft, link, effort) { return true }
  }

  false
}

fn Scout.note_cost(edit self, trial: Trial) { @budget.note_trial(trial.cost) }

// Prepares to foresee more refusals like this one, of a draft that has just the one link.
fn Scout.learn(edit self, pins: Pins, draft: Draft, trial: Trial) {
  proved require pins.is_ready(), @is_for(pins), draft.is_for(pins), trial.is_about(pins)
  claim @is_for(pins)

  lost = trial.lost else return
  [link] = draft.links else return
  if not @decides_to_learn() { return }
  if not @raise_effort(pins, draft, link, trial.cost) { @lay_trail(pins, lost, trial.cost) }
}

// The first refusal is only noted, since one alone is no sign of more.
fn Scout.decides_to_learn(edit self) -> Bool {
  replace(edit @has_seen_refusal, true) and @budget.can_afford_to_learn()
}

// Doubles the effort until a search would have foreseen the link's refusal, and gives that kind of
// search that effort from now on, if it's affordable. Returns whether it found one, even if not.
fn Scout.raise_effort(edit self, pins: Pins, draft: Draft, link: Link, trial_cost: Cost) -> Bool {
  proved require pins.is_ready(), @is_for(pins), draft.is_for(pins), pins.knows(link)
  claim @is_for(pins)

  affordable = @budget.affordable_effort()
  var effort: Size = least_effort
  while effort / most_effort_per_affordable <= affordable
      and effort / most_effort_per_trial <= trial_cost {
    decreases max((trial_cost + 1) * most_effort_per_trial - effort, 0)

    @budget.note_learning(effort)
    if effort > @trail_effort and @trails_rule_out(pins, draft, link, effort) {
      if effort <= affordable { @trail_effort = effort }
      return true
    }

    if effort > @own_effort and pins.loses_own_node(draft, link, effort) {
      if effort <= affordable { @own_effort = effort }
      return true
    }

    effort *= 2
  }

  false
}

// Searches back from the node that a trial lost, and keeps the search, unless the trial was cheap.
fn Scout.lay_trail(edit self, pins: Pins, lost: Loss, trial_cost: Cost) {
  proved require pins.is_ready(), @is_for(pins), lost.node < pins.nodes.size
  claim @is_for(pins)

  if trial_cost / least_searches_per_trial <= max(@trail_effort, least_effort) { return }
  bound = if lost.is_cut_off { any_depth } else { pins.bound_of(lost.node) }
  effort = trial_cost * trail_length_per_trial
  var trail = Trail.new(lost.node, bound)
  trail.extend(pins, effort)
  @budget.note_learning(effort)
  @keep(trail, pins)
}

fn Scout.keep(edit self, take trail: Trail, pins: Pins) {
  proved require @is_for(pins), is_trail(pins.nodes, trail)
  claim @is_for(pins)

  if @kept / most_steps_per_node > pins.nodes.size {
    @trails.clear()
    @trails_through.clear()
    @kept = 0
  }

  // A node that never had its own turn may be in a side branch, so it keeps the trails that it has.
  for node, step in trail.steps {
    invariant are_below(@trails_through, @trails.size + 1)

    edit numbers = @trails_through.get_or_insert(node, [])
    if numbers.size < trails_per_node or trail.queue[step.turn] == node {
      numbers.push(@trails.size)
    }
  }

  @kept = add_costs(@kept, trail.steps.size)
  @trails.push(trail)
}

// The claims above are written in terms of these definitions, which are never compiled.

spec fn Scout.is_for(self, pins: Pins) -> Bool {
  are_below(@trails_through, @trails.size)
    and every trail in @trails { is_trail(pins.nodes, trail) }
}

proof fn scout_outlasts_pins(scout: Scout, before: Pins, after: Pins) {
  require scout.is_for(before), after.has_narrowed_from(before)
  claim scout.is_for(after)
}

spec fn are_below(numbers: Map<Size, List<Size>>, end: Int) -> Bool {
  every _, listed in numbers {
    every number in listed { number < end }
  }
}
