// Gathers pins, to try them all at once.
part of pins

// Each node is tied to the parent in its spot, but nothing has moved yet.
pub type Draft { pub readonly spots: Map<Size, Spot> = Map() }

// The node would be at least this deep. That's exact if all the nodes above it were pinned or
// drafted first.
pub data Spot { parent: Size, depth: Int }

pub fn Draft.new() -> Draft { Draft {} }

// The link must be open, and its node not in the draft yet.
internal fn Draft.add(edit self, pins: Pins, link: Link) {
  depth = min(@depth_of(pins, link.parent) + 1, pins.nodes.size)
  @spots[link.node] = Spot { parent: link.parent, depth }
}

internal fn Draft.depth_of(self, pins: Pins, node: Size) -> Int {
  @spots.get(node)?.depth else pins.nodes[node].depth
}

// The only parent that the node could have, if the draft and the link were pinned.
fn Draft.parent_of(self, pins: Pins, link: Link, node: Size) -> Size? {
  if node == link.node { return link.parent }
  pins.nodes[node].pinned_to else @spots.get(node)?.parent
}

// Pins all of the draft or none of it.
internal fn Pins.try_draft(edit self, draft: Draft) -> Trial {
  var links = List<Link>()
  for node, spot in draft.spots {
    if @nodes[node].pinned_to is none { links.push(Link { parent: spot.parent, node }) }
  }

  @try_pin(links)
}
