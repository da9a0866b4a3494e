// Gathers pins, to try them all at once.
part of pins

// Each link's node is tied to its parent, but nothing has moved yet. `spots` has an item for every
// node, so a draft is cleared and used again.
pub type Draft { pub readonly links: List<Link>, spots: List<Spot?> }

// The node would be at least this deep. That's exact if all the nodes above it were pinned or
// drafted first.
data Spot { parent: Size, depth: Int }

fn Draft.new(pins: Pins) -> Draft {
  claim result.is_empty_for(pins)

  Draft { links: [], spots: List<Spot?>.filled(pins.nodes.size, none) }
}

fn Draft.add(edit self, pins: Pins, link: Link) {
  proved require pins.is_ready(), @is_for(pins), pins.opens(link.parent, link.node)
  proved require not @holds(link.node)
  claim @is_for(pins), @links == old @links + [link]

  depth = min(@depth_of(pins, link.parent) + 1, pins.nodes.size)
  @spots[link.node] = Spot { parent: link.parent, depth }
  @links.push(link)
}

fn Draft.clear(edit self) {
  proved require @is_whole()
  claim @links.size == 0, @spots.size == old @spots.size, every spot in @spots { spot is none }

  for link in @links { @spots[link.node] = none }
  @links.clear()
}

internal fn Draft.has(self, node: Size) -> Bool {
  proved require @is_whole(), node < @spots.size
  claim result == @holds(node)

  @spots[node] is not none
}

internal fn Draft.depth_of(self, pins: Pins, node: Size) -> Int {
  proved require pins.is_ready(), @is_for(pins), node < pins.nodes.size
  claim result == drafted_depth(pins.nodes, @spots, node), -1 <= result <= pins.nodes.size

  @spots[node]?.depth else pins.nodes[node].depth
}

// The only parent that the node could have, if the draft and the link were pinned.
fn Draft.parent_of(self, pins: Pins, link: Link, node: Size) -> Size? {
  proved require node < @spots.size and node < pins.nodes.size

  if node == link.node { return link.parent }
  pins.nodes[node].pinned_to else @spots[node]?.parent
}

// Pins all of the draft or none of it. It may have links that are pinned already.
fn Pins.try_draft(edit self, draft: Draft) -> Trial {
  proved require @is_ready(), draft.is_for(self)
  claim @is_ready(), @has_narrowed_from(old self), result.is_about(self)
  claim result.lost is none or draft.links.size > 0
  claim if result.lost is none {
    adds_pins(old @nodes, @nodes, draft.links)
  } else {
    same_depths(old @nodes, @nodes) and are_impossible(old @nodes, draft.links)
  }

  // Most drafts have no such links, and needn't be copied.
  if draft.links.all(link => @nodes[link.node].pinned_to is none) { return @try_pin(draft.links) }
  @try_pin(draft.links.filter(link => @nodes[link.node].pinned_to is none))
}

// Other modules' claims are written in terms of these definitions, which are never compiled.

spec fn Draft.is_whole(self) -> Bool { are_spots_of(@spots, @links) }

// Each link is open, and no drafted depth is too great.
pub spec fn Draft.is_for(self, pins: Pins) -> Bool {
  @is_whole() and are_tight_spots(pins.nodes, @spots)
}

pub spec fn Draft.is_empty_for(self, pins: Pins) -> Bool {
  @links.size == 0 and @spots.size == pins.nodes.size and every spot in @spots { spot is none }
}

pub spec fn Draft.holds(self, node: Int) -> Bool { pins_before(@links, @links.size, node) }
