// Ties nodes to parents, refusing any tie that would leave some node without a place in the
// outline.
//
// A pinned node can only be reached by the link from its parent, and any other node by all of its
// links. This keeps each node's least depth along those open links. A new pin only recomputes the
// depths that relied on a link that it closes, as in Ramalingam and Reps's shortest path algorithm.
//
// ## How the parts fit together
// homes.stet pins the preferred links (in_order.stet), and then any roots that are kept at the top.
// If the outline would then pass the depth limit, it pins first appearances too (appearances.stet).
// Those files choose which links to try, and in what order. The answer is always what it would be
// if each link had a trial of its own, which is `try_pin` here.
//
// But one trial can move most of the structure. So a Batcher (batches.stet) saves trials, by these
// steps:
// 1. The Pace (pace.stet) says how many links to take.
// 2. The Scout (scout.stet) leaves out each that it can show would be refused, by a short search.
// 3. The rest are gathered in a Draft (drafts.stet), and have one trial together.
// 4. If that's refused, the same links are tried in halves, until a refused link is alone.
// 5. The scout learns from that link, as far as its Budget (budget.stet) allows. It searches harder
//    from then on, or keeps a Trail (trails.stet) for later searches to start from.
//
// The order of the links and the trials decide the answer. Drafts and the searches along trails
// only save time, but a mistake in them could refuse a good link, so they're proved never to. The
// pace, the budget, the scout's efforts and its choice of trails can't change an answer at all.

part batches, drafts, in_order, scout, trails
part proofs/drafts, proofs/in_order, proofs/pins, proofs/trails

import ./budget { Budget, Cost, add_costs }
import ./pace { Pace }
import ./structure { Link, Plan, Structure, are_for_different_nodes, lists, top }

// The depth of a node that no open link has reached yet.
const unreached = 1 << 60

// What the pins know about one of the structure's numbered nodes.
type Vertex {
  // These list each link once, however often the caller gave it.
  children: List<Size> = [],
  parents: List<Size> = [],

  pinned_to: Size? = none,
  depth: Int = unreached,

  // If the node were any deeper than this, something would be hidden.
  deepest: Int,

  // The number of open links to this node from the level above it. Its depth holds while any is
  // left.
  supports: Int = 0,
}

// The cost of looking at a node, apart from its links.
const visit_cost = 1

// The unit of every trial's cost and every search's effort. They have to count alike, since the
// scout weighs one against the other, and a search has to get back past its own lead-in.
inline fn Vertex.cost(self) -> Int { visit_cost + @parents.size }

pub type Pins { nodes: List<Vertex> }

// A node and its depth.
data Level { node: Size, depth: Int }

// What came of trying some pins. `cost` is that of the nodes that it moved. If the pins were
// refused, `lost` is the deepest node that they'd have left without a place.
data Trial { cost: Size, lost: Loss? }

// A node that isn't cut off from the top would just be too deep.
data Loss { node: Size, is_cut_off: Bool }

pub fn Pins.new(structure: Structure) -> Pins {
  claim result.is_ready(), result.is_for(structure), result.has_limits_of(structure)
  claim every node in 0..structure.children.size { result.pin(node) is none }

  var nodes =
    List.filled_by(structure.children.size, node => Vertex { deepest: structure.deepest(node) })
  nodes[top].depth = -1

  // Nodes are numbered breadth first, so the first link to each is on a shortest path.
  for parent, children in structure.children {
    invariant has_links_before(nodes, structure, parent, 0), is_measured(nodes, structure)

    for at, child in children {
      invariant has_links_before(nodes, structure, parent, at), is_measured(nodes, structure)

      spec before = nodes
      add_link(edit nodes, parent, child)
      proof one_more_link(before, nodes, structure, parent, at)
      proof stays_measured(before, nodes, structure, parent, at)
    }

    proof next_parent(nodes, structure, parent)
  }

  proof has_all_links(nodes, structure)
  proof starts_settled(nodes, structure)
  Pins { nodes }
}

inline fn add_link(edit nodes: List<Vertex>, parent: Size, child: Size) {
  proved require parent < nodes.size and child < nodes.size
  claim adds_link(old nodes, nodes, parent, child)

  if nodes[child].parents.last() == parent { return }
  depth = nodes[parent].depth + 1
  nodes[parent].children.push(child)
  edit node = nodes[child]
  node.parents.push(parent)
  node.depth = min(node.depth, depth)
  if node.depth == depth { node.supports += 1 }
}

// Pins each root that isn't pinned yet under the top. That moves no node, so it's never refused.
internal fn Pins.pin_roots(edit self) {
  proved require @is_ready()
  claim @is_ready(), same_limits(old @nodes, @nodes)
  claim every node in 0..@nodes.size {
    was = (old self).pin(node)
    @pin(node) == if was is none and (old self).opens(top, node) { top } else { was }
  }

  roots = @nodes[top].children.filter(root => @nodes[root].pinned_to is none)
  _ = @try_pin(roots.map(node => Link { parent: top, node }))
}

// Pins all of the links or none of them.
fn Pins.try_pin(edit self, links: [Link]) -> Trial {
  proved require @is_ready(), are_open(@nodes, links)
  proved require are_unpinned(@nodes, links) or move_nothing(@nodes, links)
  claim @is_ready(), same_limits(old @nodes, @nodes)
  claim if result.lost is none {
    adds_pins(old @nodes, @nodes, links) and is_no_shallower(old @nodes, @nodes)
  }

  claim result.lost is none
    or (same_depths(old @nodes, @nodes) and are_impossible(old @nodes, links))
  claim result.lost is none or not move_nothing(old @nodes, links)
  claim result.is_about(self)

  spec start = @nodes
  unsupported = @pin_all(links)
  spec pinned = @nodes
  if unsupported.is_empty() {
    proof nothing_moves(start, pinned, links)
    return Trial { cost: 0, lost: none }
  }

  detached = @detach(unsupported)
  spec parted = @nodes
  proof rest_is_rooted(start, pinned, parted, detached)
  @reattach(detached)
  spec moved = @nodes
  proof depths_are_least(start, pinned, parted, moved, links, detached)
  trial = @judge(detached)
  if trial.lost is none {
    @restore_supports(detached)
    proof success_is_settled(start, parted, moved, @nodes, links, detached)
    return trial
  }

  proof refusal_is_forced(start, parted, moved, links, detached)
  @unpin_all(links, detached)
  spec unpinned = @nodes
  proof unpinning_undoes(start, parted, moved, unpinned, links, detached)
  @restore_supports(detached)
  proof refusal_keeps_counts(start, parted, moved, unpinned, @nodes, links, detached)
  for done, link in links {
    invariant same_depths(start, @nodes)
    invariant every at, node in @nodes {
      node.supports == start[at].supports or pins_from(links, done, at)
    }

    proof stays_linked(start, @nodes)
    proof same_count(start, @nodes, link.node)
    @recount_supports(link.node)
  }

  proof stays_ready(start, @nodes)
  trial
}

// Looks at where the detached nodes ended up.
fn Pins.judge(self, moved: [Level]) -> Trial {
  proved require every each in moved { each.node < @nodes.size }
  claim result.is_about(self)
  claim (result.lost is none)
    == every each in moved { @nodes[each.node].depth <= @nodes[each.node].deepest }

  var cost: Size = 0, lost: Loss? = none, lost_depth = 0
  for each in moved {
    node = @nodes[each.node]
    cost = add_costs(cost, node.cost())
    if node.depth > node.deepest and (lost is none or each.depth > lost_depth) {
      lost = Loss { node: each.node, is_cut_off: node.depth == unreached }
      lost_depth = each.depth
    }
  }

  Trial { cost, lost }
}

// Returns the nodes that this leaves with no support.
fn Pins.pin_all(edit self, links: [Link]) -> List<Size> {
  proved require @is_ready(), are_open(@nodes, links)
  claim adds_pins(old @nodes, @nodes, links), same_levels(old @nodes, @nodes)
  claim is_linked(@nodes), is_counted(@nodes), are_unsupported(@nodes, result)
  claim if move_nothing(old @nodes, links) { result.size == 0 }

  var unsupported = List<Size>()
  for done, link in links {
    spec listed = unsupported
    @nodes[link.node].pinned_to = link.parent
    is_supported = @is_support(link.parent, link.node)
    @nodes[link.node].supports = if is_supported { 1 } else { 0 }
    if not is_supported { unsupported.push(link.node) }
    proof one_more_listed(old @nodes, links, done, listed, unsupported)
  }

  proof pins_are_counted(old @nodes, @nodes, links, unsupported)
  unsupported
}

// Takes the pins out again, and gives the detached nodes the depths that they had.
fn Pins.unpin_all(edit self, links: [Link], detached: [Level]) {
  proved require are_different_nodes(detached, @nodes.size),
    every link in links { link.node < @nodes.size }
  claim unpins(old @nodes, @nodes, links, links.size, detached, detached.size)

  for done, link in links {
    // The links so far are unpinned, and no depth has been put back yet.
    invariant unpins(old @nodes, @nodes, links, done, detached, 0)

    @nodes[link.node].pinned_to = none
  }

  for each in detached { @nodes[each.node].depth = each.depth }
}

// Marks as unreached the given nodes, which have no support left, and all that then lose theirs.
// Returns them all with the depths that they had.
fn Pins.detach(edit self, unsupported: [Size]) -> List<Level> {
  proved require is_linked(@nodes), is_counted(@nodes), are_unsupported(@nodes, unsupported)
  proved require every node in @nodes { -1 <= node.depth < @nodes.size }
  claim same_pins(old @nodes, @nodes), is_counted(@nodes), are_unsupported(@nodes, [])
  claim are_detached(old @nodes, @nodes, result), if unsupported.size == 0 { result.size == 0 }

  var detached = List<Level>(), waiting = copy unsupported
  while waiting.last() is some(node) {
    invariant if unsupported.size == 0 { waiting.size == 0 and detached.size == 0 }
    decreases @nodes.size - unreached_count(@nodes)

    spec before = @nodes
    detached.push(Level { node, depth: @nodes[node].depth })
    @detach_last(edit waiting)
    proof move_is_counted(before, @nodes, node, unreached)
  }

  detached
}

// Detaches the last node that's waiting, and puts in its place those that only it supported.
inline fn Pins.detach_last(edit self, edit waiting: List<Size>) {
  proved require is_linked(@nodes), is_counted(@nodes), are_in_range(@nodes)
  proved require are_unsupported(@nodes, waiting), waiting.size > 0
  claim moves(old @nodes, @nodes, (old waiting)[old waiting.size - 1], unreached)
  claim is_counted(@nodes), are_unsupported(@nodes, waiting)

  node = waiting.remove(waiting.size - 1)
  spec before = @nodes
  prove every child in 0..before.size {
    if supports(before, node, child) { before[child].supports > 0 }
  }

  for at in 0..@nodes[node].children.size {
    invariant every child, each in @nodes {
      each.supports
        == before[child].supports
          - Int(lists_before(before[node].children, at, child) and is_above(before, node, child))
    }

    child = @nodes[node].children[at]
    if not @is_support(node, child) { continue }
    @nodes[child].supports -= 1
    if @nodes[child].supports == 0 { waiting.push(child) }
  }

  @nodes[node].depth = unreached
  proof stays_counted_without(before, @nodes, node)
}

// Gives each detached node its least depth along the open links, if it can still be reached.
fn Pins.reattach(edit self, detached: [Level]) {
  proved require is_linked(@nodes),
    are_in_range(@nodes),
    is_rooted(@nodes),
    are_unreached(@nodes, detached)
  claim only_reattaches(old @nodes, @nodes), are_in_range(@nodes), is_rooted(@nodes)
  claim is_tight_where_detached(old @nodes, @nodes), has_every_offer(@nodes, [])

  var offers = @first_offers(detached)
  spec var floor = 0
  spec var pending = offers.items()
  while take_shallowest(edit offers) is some(offer) {
    invariant pending == offers.items(), is_heap(offers.items(), is_shallower)
    invariant are_offers(@nodes, offers.items(), floor), has_every_offer(@nodes, offers.items())

    // Offers are taken shallowest first, so a node that's reattached can't do better later.
    invariant is_tight_where_detached(old @nodes, @nodes), is_done_to(old @nodes, @nodes, floor)
    decreases (unreached_count(@nodes), offers.size)

    spec before = @nodes
    spec rest = offers.items()
    if @nodes[offer.node].depth == unreached {
      @nodes[offer.node].depth = offer.depth
      proof move_is_counted(before, @nodes, offer.node, offer.depth)
      proof offer_is_rooted(before, @nodes, pending, rest, offer, floor)
      proof offer_is_tight(old @nodes, before, @nodes, pending, offer, floor)
      @offer_children(offer, edit offers)
      proof offers_stay_complete(before, @nodes, pending, rest, offers.items(), offer)
      spec floor = offer.depth
    }

    spec pending = offers.items()
  }
}

// Offers each detached node a place under the shallowest of its parents.
fn Pins.first_offers(self, detached: [Level]) -> Heap<Level> {
  proved require is_linked(@nodes), are_in_range(@nodes), are_unreached(@nodes, detached)
  claim is_heap(result.items(), is_shallower)
  claim are_offers(@nodes, result.items(), 0), has_every_offer(@nodes, result.items())

  var offers = Heap<Level>()
  for done, each in detached {
    invariant every i in 0..done {
      every parent in 0..@nodes.size {
        is_offered(@nodes, offers.items(), parent, detached[i].node)
      }
    }

    best = @least_depth(each.node)
    if best < unreached {
      add_offer(edit offers, Level { node: each.node, depth: best })
    }
  }

  offers
}

inline fn Pins.least_depth(self, node: Size) -> Int {
  proved require is_linked(@nodes), are_in_range(@nodes), node < @nodes.size
  claim result >= 0, if result < unreached { has_parent_at(@nodes, node, result - 1) }
  claim every parent in 0..@nodes.size {
    if leads(@nodes, parent, node) { result <= @nodes[parent].depth + 1 }
  }

  var best = unreached
  for parent in @nodes[node].parents {
    if @is_open(parent, node) { best = min(best, @nodes[parent].depth + 1) }
  }

  best
}

inline fn Pins.offer_children(self, parent: Level, edit offers: Heap<Level>) {
  proved require is_linked(@nodes), parent.node < @nodes.size, 0 <= parent.depth < @nodes.size
  proved require @nodes[parent.node].depth == parent.depth
  proved require is_heap(offers.items(), is_shallower),
    are_offers(@nodes, offers.items(), parent.depth)
  claim is_heap(offers.items(), is_shallower), are_offers(@nodes, offers.items(), parent.depth)
  claim every offer in (old offers).items() { holds(offers.items(), offer) }
  claim every child in 0..@nodes.size { is_offered(@nodes, offers.items(), parent.node, child) }

  for done, child in @nodes[parent.node].children {
    invariant every i in 0..done {
      is_offered(@nodes, offers.items(), parent.node, @nodes[parent.node].children[i])
    }

    if @nodes[child].depth == unreached and @is_open(parent.node, child) {
      add_offer(edit offers, Level { node: child, depth: parent.depth + 1 })
    }
  }
}

inline fn add_offer(edit offers: Heap<Level>, offer: Level) {
  proved require is_heap(offers.items(), is_shallower)
  claim is_heap(offers.items(), is_shallower),
    has_one_more(offers.items(), (old offers).items(), offer)

  offers.push(offer, is_shallower)
}

inline fn take_shallowest(edit offers: Heap<Level>) -> Level? {
  proved require is_heap(offers.items(), is_shallower)
  claim is_heap(offers.items(), is_shallower)
  claim if result is some(offer) {
    has_one_more((old offers).items(), offers.items(), offer)
      and every other in (old offers).items() { offer.depth <= other.depth }
  } else {
    (old offers).items().size == 0
  }

  offers.pop(is_shallower)
}

fn is_shallower(a: Level, b: Level) -> Bool { a.depth < b.depth }

// Counts the support that the detached nodes give and get at the depths that they now have.
fn Pins.restore_supports(edit self, detached: [Level]) {
  proved require is_linked(@nodes), are_in_range(@nodes), are_different_nodes(detached, @nodes.size)
  proved require every node in @nodes { 0 <= node.supports <= node.parents.size }
  claim restores(old @nodes, @nodes, detached)

  spec before = @nodes
  for done, each in detached {
    invariant every at, node in @nodes {
      node.supports == before[at].supports + count_from(before, at, detached, done)
    }

    prove every at in 0..before.size {
      count_from(before, at, detached, done + 1)
        == count_from(before, at, detached, done) + Int(supports(before, each.node, at))
    } by {
      count_from_one_more(before, at, detached, done)
    }

    @give_support(each.node)
  }

  for done, each in detached {
    invariant every at, node in @nodes {
      node.supports
        == if names(detached, done, at) {
          support_count(before, at)
        } else {
          before[at].supports + count_from(before, at, detached, detached.size)
        }
    }

    @recount_supports(each.node)
  }
}

inline fn Pins.give_support(edit self, parent: Size) {
  proved require is_linked(@nodes), are_in_range(@nodes), parent < @nodes.size
  proved require every node in @nodes { node.supports < unreached }
  claim same_depths(old @nodes, @nodes)
  claim every at, node in @nodes {
    node.supports == (old @nodes)[at].supports + Int(supports(old @nodes, parent, at))
  }

  spec before = @nodes
  for at in 0..@nodes[parent].children.size {
    invariant every child, each in @nodes {
      each.supports
        == before[child].supports + Int(
          lists_before(before[parent].children, at, child) and is_above(before, parent, child)
        )
    }

    child = @nodes[parent].children[at]
    if @is_support(parent, child) { @nodes[child].supports += 1 }
  }
}

fn Pins.recount_supports(edit self, node: Size) {
  proved require is_linked(@nodes), are_in_range(@nodes), node < @nodes.size
  claim same_depths(old @nodes, @nodes)
  claim every at, each in @nodes {
    each.supports
      == if at == node { support_count(old @nodes, at) } else { (old @nodes)[at].supports }
  }

  @nodes[node].supports = @nodes[node].parents.count(parent => @is_support(parent, node))
}

pub fn Pins.has_link(self, link: Link) -> Bool {
  claim result == @knows(link)

  @nodes[link.node].parents.has(link.parent)
}

pub fn Pins.is_open(self, parent: Size, child: Size) -> Bool {
  @nodes[child].pinned_to is none or @nodes[child].pinned_to == parent
}

pub fn Pins.is_support(self, parent: Size, child: Size) -> Bool {
  @nodes[parent].depth + 1 == @nodes[child].depth and @is_open(parent, child)
}

// Other modules' claims are written in terms of these definitions, which are never compiled.

// Each node is at its least depth along the open links, and isn't too deep there.
pub spec fn Pins.is_ready(self) -> Bool { is_linked(@nodes) and is_settled(@nodes) }

pub spec fn Pins.is_for(self, structure: Structure) -> Bool {
  are_links_of(@nodes, structure)
    and every at, node in @nodes { node.deepest <= structure.deepest(at) }
}

pub spec fn Pins.has_limits_of(self, structure: Structure) -> Bool {
  @nodes.size == structure.children.size
    and every at, node in @nodes { node.deepest == structure.deepest(at) }
}

pub spec fn Pins.pin(self, node: Int) -> Size? {
  if 0 <= node < @nodes.size { @nodes[node].pinned_to } else { none }
}

pub spec fn Pins.depth(self, node: Int) -> Int {
  if 0 <= node < @nodes.size { @nodes[node].depth } else { 0 }
}

pub spec fn Pins.knows(self, link: Link) -> Bool {
  link.node < @nodes.size and lists(@nodes[link.node].parents, link.parent)
}

pub spec fn Pins.opens(self, parent: Int, child: Int) -> Bool { leads(@nodes, parent, child) }

pub spec fn Pins.has_narrowed_from(self, before: Pins) -> Bool {
  has_narrowed(before.nodes, @nodes)
}

spec fn Trial.is_about(self, pins: Pins) -> Bool {
  @cost <= Size.max_items() and if @lost is some(lost) { lost.node < pins.nodes.size }
}

// A parent on the level above the node, whose link to it is open.
pub spec fn Pins.supporter(self, structure: Structure, node: Int) -> Int {
  opaque

  require @is_ready(), @is_for(structure), 0 < node < structure.children.size
  claim 0 <= result < structure.children.size and lists(structure.children[result], node)
  claim @opens(result, node), 0 <= @depth(node), @depth(node) == @depth(result) + 1

  parent_at(@nodes, node, @nodes[node].depth - 1)
}
