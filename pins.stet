// Ties nodes to parents, refusing any tie that would leave some node without a place in the
// outline.
//
// A pinned node can only be reached by the link from its parent, and any other node by all of its
// links. This keeps each node's least depth along those open links. A new pin only recomputes the
// depths that relied on a link that it closes, as in Ramalingam and Reps's shortest path algorithm.
import ./structure { Link, Structure, top }

// The depth of a node that no open link has reached yet.
const unreached = 1 << 60

type Node {
  // These list each link once, however often the caller gave it.
  children: List<Size> = [],
  parents: List<Size> = [],

  pinned_to: Size? = none,
  depth: Int = unreached,

  // If the node were any deeper than this, something would be hidden.
  deepest: Int,

  // The number of open links to this node from the level above it. Its depth holds while any is
  // left.
  supports: Int = 0,
}

pub type Pins { nodes: List<Node> }

// A node and its depth.
data Level { node: Size, depth: Int }

pub fn Pins.new(structure: Structure) -> Pins {
  var nodes =
    List.filled_by(structure.children.size, node => Node { deepest: structure.deepest(node) })
  nodes[top].depth = -1

  // Nodes are numbered breadth first, so the first link to each is on a shortest path.
  for parent, children in structure.children {
    depth = nodes[parent].depth + 1
    for child in children {
      if nodes[child].parents.last() == parent { continue }
      nodes[parent].children.push(child)
      edit node = nodes[child]
      node.parents.push(parent)
      node.depth = min(node.depth, depth)
      if node.depth == depth { node.supports += 1 }
    }
  }

  Pins { nodes }
}

// Pins each link's node under its parent, unless that and the pins before it would leave some node
// without a place. The links must be in the structure, and lead to different nodes that aren't
// pinned.
pub fn Pins.pin_in_order(edit self, links: [Link]) {
  // Pinning many at once saves moving the same nodes again for each, but one refusal wastes the
  // whole batch. So a batch doubles after a success, and halves after a failure.
  var rest = links, batch_size = links.size
  while not rest.is_empty() {
    batch = rest.first_items(batch_size)
    if @try_pin(batch) {
      rest = rest[batch.size..]
      batch_size = batch.size * 2
    } else if batch.size == 1 {
      rest = rest[1..]
    } else {
      batch_size = batch.size / 2
    }
  }
}

// Pins an open link's node under its parent if every node still has a place afterward, and returns
// whether it did. The parent and its ancestors must be pinned already, so that its depth is final.
pub fn Pins.try_settle(edit self, link: Link) -> Bool {
  depth = @nodes[link.parent].depth + 1
  if depth > @nodes[link.node].deepest { return false }
  if @try_pin([link]) { return true }

  // No other parent at this depth could do better, so there's no need to try them.
  @nodes[link.node].deepest = depth - 1
  false
}

// Pins all of the links or none of them.
fn Pins.try_pin(edit self, links: [Link]) -> Bool {
  var unsupported = List<Size>()
  for link in links {
    @nodes[link.node].pinned_to = link.parent
    is_supported = @is_support(link.parent, link.node)
    @nodes[link.node].supports = if is_supported { 1 } else { 0 }
    if not is_supported { unsupported.push(link.node) }
  }

  detached = @detach(unsupported)
  @reattach(detached)
  if detached.all(each => @nodes[each.node].depth <= @nodes[each.node].deepest) {
    @restore_supports(detached)
    return true
  }

  for link in links { @nodes[link.node].pinned_to = none }
  for each in detached { @nodes[each.node].depth = each.depth }
  @restore_supports(detached)
  for link in links { @recount_supports(link.node) }
  false
}

// Marks as unreached the given nodes, which have no support left, and all that then lose theirs.
// Returns them all with the depths that they had.
fn Pins.detach(edit self, unsupported: [Size]) -> List<Level> {
  var detached = List<Level>(), waiting = copy unsupported
  while waiting.pop() is some(node) {
    for at in 0..@nodes[node].children.size {
      child = @nodes[node].children[at]
      if not @is_support(node, child) { continue }
      @nodes[child].supports -= 1
      if @nodes[child].supports == 0 { waiting.push(child) }
    }

    detached.push(Level { node, depth: @nodes[node].depth })
    @nodes[node].depth = unreached
  }

  detached
}

// Gives each detached node its least depth along the open links, if it can still be reached.
fn Pins.reattach(edit self, detached: [Level]) {
  var offers = Heap<Level>()
  for each in detached {
    var best = unreached
    for parent in @nodes[each.node].parents {
      if @is_open(parent, each.node) { best = min(best, @nodes[parent].depth + 1) }
    }

    if best < unreached {
      offers.push(Level { node: each.node, depth: best }, is_shallower)
    }
  }

  while offers.pop(is_shallower) is some(offer) {
    if @nodes[offer.node].depth != unreached { continue }
    @nodes[offer.node].depth = offer.depth
    for child in @nodes[offer.node].children {
      if @nodes[child].depth == unreached and @is_open(offer.node, child) {
        offers.push(Level { node: child, depth: offer.depth + 1 }, is_shallower)
      }
    }
  }
}

fn is_shallower(a: Level, b: Level) -> Bool { a.depth < b.depth }

// Counts the support that the detached nodes give and get at the depths that they now have.
fn Pins.restore_supports(edit self, detached: [Level]) {
  for each in detached {
    for at in 0..@nodes[each.node].children.size {
      child = @nodes[each.node].children[at]
      if @is_support(each.node, child) { @nodes[child].supports += 1 }
    }
  }

  for each in detached { @recount_supports(each.node) }
}

fn Pins.recount_supports(edit self, node: Size) {
  @nodes[node].supports = @nodes[node].parents.count(parent => @is_support(parent, node))
}

pub fn Pins.has_link(self, link: Link) -> Bool { @nodes[link.node].parents.has(link.parent) }

pub fn Pins.is_open(self, parent: Size, child: Size) -> Bool {
  @nodes[child].pinned_to is none or @nodes[child].pinned_to == parent
}

fn Pins.is_support(self, parent: Size, child: Size) -> Bool {
  @nodes[parent].depth + 1 == @nodes[child].depth and @is_open(parent, child)
}
