// Gathers pins, to try them all at once.
part of pins

// Each link's node is tied to its parent, but nothing has moved yet. `spots` has an item for every
// node, so a draft is cleared and used again.
pub type Draft { pub readonly links: List<Link>, spots: List<Spot?> }

// The node would be at least this deep. That's exact if all the nodes above it were pinned or
// drafted first.
data Spot { parent: Size, depth: Int }

pub fn Draft.new(pins: Pins) -> Draft {
  Draft { links: [], spots: List<Spot?>.filled(pins.nodes.size, none) }
}

// The link must be open, and its node not in the draft yet.
internal fn Draft.add(edit self, pins: Pins, link: Link) {
  depth = min(@depth_of(pins, link.parent) + 1, pins.nodes.size)
  @spots[link.node] = Spot { parent: link.parent, depth }
  @links.push(link)
}

internal fn Draft.clear(edit self) {
  for link in @links { @spots[link.node] = none }
  @links.clear()
}

internal fn Draft.has(self, node: Size) -> Bool { @spots[node] is not none }

internal fn Draft.depth_of(self, pins: Pins, node: Size) -> Int {
  @spots[node]?.depth else pins.nodes[node].depth
}

// The only parent that the node could have, if the draft and the link were pinned.
fn Draft.parent_of(self, pins: Pins, link: Link, node: Size) -> Size? {
  if node == link.node { return link.parent }
  pins.nodes[node].pinned_to else @spots[node]?.parent
}

// Pins all of the draft or none of it.
internal fn Pins.try_draft(edit self, draft: Draft) -> Trial {
  @try_pin(draft.links.filter(link => @nodes[link.node].pinned_to is none))
}
