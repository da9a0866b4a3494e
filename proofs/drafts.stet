// What a draft says about any plan that keeps it. None of this is compiled.
part of pins

// The plan only uses open links, and puts no node too deep.
spec fn is_allowed(plan: Plan, nodes: [Vertex]) -> Bool {
  follows(plan, nodes) and keeps_limits(plan, nodes)
}

spec fn keeps(plan: Plan, links: [Link]) -> Bool {
  every link in links { plan.has(link) }
}

spec fn drafted_depth(nodes: [Vertex], spots: [Spot?], node: Int) -> Int {
  if not 0 <= node < min(nodes.size, spots.size) { return 0 }
  if spots[node] is some(spot) { spot.depth } else { nodes[node].depth }
}

// The spots are those of the links, and there are no others.
spec fn are_spots_of(spots: [Spot?], links: [Link]) -> Bool {
  are_for_different_nodes(links)
    and (every link in links {
      link.node < spots.size and spots[link.node] is some(spot) and spot.parent == link.parent
    })
    and every node, spot in spots { spot is none or pins_before(links, links.size, node) }
}

// No spot is more than a level below its parent.
spec fn are_tight_spots(nodes: [Vertex], spots: [Spot?]) -> Bool {
  spots.size == nodes.size and every node, each in spots {
    if each is some(spot) {
      leads(nodes, spot.parent, node)
        and node != top
        and nodes[node].depth <= spot.depth <= nodes.size
        and spot.depth <= drafted_depth(nodes, spots, spot.parent) + 1
    }
  }
}

// No plan that keeps the draft has a node above its drafted depth.
proof fn no_plan_beats_draft(pins: Pins, draft: Draft, plan: Plan, node: Int) {
  require pins.is_ready(), draft.is_for(pins), follows(plan, pins.nodes), keeps(plan, draft.links)
  require 0 <= node < pins.nodes.size
  decreases plan.depths[node] + 1
  claim pins.nodes[node].depth <= drafted_depth(pins.nodes, draft.spots, node) <= plan.depths[node]

  no_plan_is_shallower(pins.nodes, plan, node)
  if node != top { no_plan_beats_draft(pins, draft, plan, plan.parents[node]) }
}

// No plan has the link along with the drafted ones.
spec fn is_hopeless(nodes: [Vertex], drafted: [Link], link: Link) -> Bool {
  every plan: Plan {
    not (is_allowed(plan, nodes) and keeps(plan, drafted) and plan.has(link))
  }
}
