// What a draft says about any plan that keeps it. None of this is compiled.
part of pins

// The plan only uses open links, and puts no node too deep.
spec fn is_allowed(plan: Plan, nodes: [Vertex]) -> Bool {
  follows(plan, nodes) and keeps_limits(plan, nodes)
}

spec fn keeps(plan: Plan, links: [Link]) -> Bool {
  every link in links { plan.has(link) }
}

spec fn drafted_depth(nodes: [Vertex], spots: [Spot?], node: Int) -> Int {
  if not 0 <= node < min(nodes.size, spots.size) { return 0 }
  if spots[node] is some(spot) { spot.depth } else { nodes[node].depth }
}

// The spots are those of the links, and there are no others.
spec fn are_spots_of(spots: [Spot?], links: [Link]) -> Bool {
  are_for_different_nodes(links)
    and (every link in links {
      link.node < spots.size and spots[link.node] is some(spot) and spot.parent == link.parent
    })
    and every node, spot in spots { spot is none or pins_before(links, links.size, node) }
}

// No spot is more than a level below its parent.
spec fn are_tight_spots(nodes: [Vertex], spots: [Spot?]) -> Bool {
  spots.size == nodes.size and every node, each in spots {
    if each is some(spot) {
      leads(nodes, spot.parent, node)
        and node != top
        and nodes[node].depth <= spot.depth <= nodes.size
        and spot.depth <= drafted_depth(nodes, spots, spot.parent) + 1
    }
  }
}

// No plan that keeps the draft has a node above its drafted depth.
proof fn no_plan_beats_draft(pins: Pins, draft: Draft, plan: Plan, node: Int) {
  require pins.is_ready(), draft.is_for(pins), follows(plan, pins.nodes), keeps(plan, draft.links)
  require 0 <= node < pins.nodes.size
  decreases plan.depths[node] + 1
  claim pins.nodes[node].depth <= drafted_depth(pins.nodes, draft.spots, node) <= plan.depths[node]

  no_plan_is_shallower(pins.nodes, plan, node)
  if node != top { no_plan_beats_draft(pins, draft, plan, plan.parents[node]) }
}

// ## Pinning links in order

// The link is drafted, or else no plan has it along with the earlier ones that are.
spec fn is_sifted(nodes: [Vertex], drafted: [Link], links: [Link], at: Int) -> Bool {
  0 <= at < links.size
    and (is_among(drafted, drafted.size, links[at]) or every plan: Plan {
      if is_allowed(plan, nodes) and plan.has(links[at]) {
        any i in 0..at {
          is_among(drafted, drafted.size, links[i]) and not plan.has(links[i])
        }
      }
    })
}

// The link is one of the first `end`.
spec fn is_among(links: [Link], end: Int, link: Link) -> Bool {
  any i, each in links { i < end and each == link }
}

spec fn are_sifted(nodes: [Vertex], drafted: [Link], links: [Link], end: Int) -> Bool {
  (every link in drafted { is_among(links, end, link) })
    and every at in 0..end { is_sifted(nodes, drafted, links, at) }
}

proof fn one_more_sifted(nodes: [Vertex], before: [Link], after: [Link], links: [Link], at: Int) {
  require 0 <= at < links.size, are_sifted(nodes, before, links, at)
  require after == before + [links[at]]
    or (after == before and is_hopeless(nodes, before, links[at]))
  claim are_sifted(nodes, after, links, at + 1)
}

// No plan has the link along with the drafted ones.
spec fn is_hopeless(nodes: [Vertex], drafted: [Link], link: Link) -> Bool {
  every plan: Plan {
    not (is_allowed(plan, nodes) and keeps(plan, drafted) and plan.has(link))
  }
}
