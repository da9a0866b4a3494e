// Why the depths and counts in pins.stet stay right. None of this is compiled.
part of pins

// ## Links

spec fn are_distinct(numbers: [Size]) -> Bool {
  every j in 0..numbers.size {
    every i in 0..j { numbers[i] != numbers[j] }
  }
}

spec fn lists_before(numbers: [Size], end: Int, number: Int) -> Bool {
  any i, each in numbers { i < end and each == number }
}

// Each link is listed once at each of its ends.
spec fn is_linked(nodes: [Vertex]) -> Bool {
  0 < nodes.size <= Size.max_items()
    and (every node in nodes {
      are_distinct(node.children)
        and are_distinct(node.parents)
        and (every child in node.children { 0 < child < nodes.size })
        and every parent in node.parents { parent < nodes.size }
    })
    and every parent in 0..nodes.size {
      every child in 0..nodes.size {
        lists(nodes[parent].children, child) == lists(nodes[child].parents, parent)
      }
    }
}

spec fn are_links_of(nodes: [Vertex], structure: Structure) -> Bool {
  nodes.size == structure.children.size and every parent in 0..nodes.size {
    every child in 0..nodes.size {
      lists(nodes[child].parents, parent) == lists(structure.children[parent], child)
    }
  }
}

spec fn admits(node: Vertex, parent: Int) -> Bool {
  node.pinned_to is none or node.pinned_to == parent
}

// There's an open link from the parent to the child.
spec fn leads(nodes: [Vertex], parent: Int, child: Int) -> Bool {
  0 <= parent < nodes.size
    and 0 <= child < nodes.size
    and lists(nodes[child].parents, parent)
    and admits(nodes[child], parent)
}

spec fn same_links(a: [Vertex], b: [Vertex]) -> Bool {
  a.size == b.size and every at in 0..a.size {
    a[at].children == b[at].children and a[at].parents == b[at].parents
  }
}

spec fn same_pins(a: [Vertex], b: [Vertex]) -> Bool {
  same_links(a, b) and every at in 0..a.size {
    a[at].pinned_to == b[at].pinned_to and a[at].deepest == b[at].deepest
  }
}

spec fn same_depths(a: [Vertex], b: [Vertex]) -> Bool {
  same_pins(a, b) and every at in 0..a.size { a[at].depth == b[at].depth }
}

spec fn moves(a: [Vertex], b: [Vertex], node: Int, depth: Int) -> Bool {
  same_pins(a, b) and every at in 0..a.size {
    b[at].depth == if at == node { depth } else { a[at].depth }
  }
}

proof fn stays_linked(a: [Vertex], b: [Vertex]) {
  require is_linked(a), same_links(a, b)
  claim is_linked(b)
}

// ## Depths

spec fn are_in_range(nodes: [Vertex]) -> Bool {
  every node in nodes { -1 <= node.depth < nodes.size or node.depth == unreached }
}

spec fn has_parent_at(nodes: [Vertex], node: Int, depth: Int) -> Bool {
  any parent in 0..nodes.size { leads(nodes, parent, node) and nodes[parent].depth == depth }
}

// No depth is too small: open links lead down to each node that has one, a level at a time.
spec fn is_rooted(nodes: [Vertex]) -> Bool {
  nodes.size > 0 and nodes[top].depth == -1 and every at in 1..nodes.size {
    nodes[at].depth >= 0
      and (nodes[at].depth == unreached or has_parent_at(nodes, at, nodes[at].depth - 1))
  }
}

// No depth is too great: no open link skips a level.
spec fn is_tight(nodes: [Vertex]) -> Bool {
  every parent in 0..nodes.size {
    every child in 0..nodes.size {
      if leads(nodes, parent, child) { nodes[child].depth <= nodes[parent].depth + 1 }
    }
  }
}

// What holds between one pin and the next.
spec fn is_settled(nodes: [Vertex]) -> Bool {
  is_rooted(nodes) and is_tight(nodes) and is_counted(nodes) and every node in nodes {
    -1 <= node.depth < nodes.size and node.depth <= node.deepest < unreached
  }
}

spec fn parent_at(nodes: [Vertex], node: Int, depth: Int) -> Int {
  opaque

  require has_parent_at(nodes, node, depth)
  claim leads(nodes, result, node) and nodes[result].depth == depth

  range_list(0, nodes.size)
      .find_where(parent => leads(nodes, parent, node) and nodes[parent].depth == depth)
    else 0
}

spec fn count_above(nodes: [Vertex], depth: Int) -> Int { nodes.count(node => node.depth < depth) }

// Each level takes a node, so there can't be more levels than nodes.
proof fn depth_is_bounded(nodes: [Vertex], node: Int) {
  require is_rooted(nodes), 0 <= node < nodes.size, nodes[node].depth < unreached
  decreases nodes[node].depth + 1
  claim nodes[node].depth + 2 <= count_above(nodes, nodes[node].depth + 1) <= nodes.size

  depth = nodes[node].depth
  if node != top { depth_is_bounded(nodes, parent_at(nodes, node, depth - 1)) }
}

spec fn unreached_count(nodes: [Vertex]) -> Int {
  opaque

  claim 0 <= result <= nodes.size

  range_list(0, nodes.size).count(at => nodes[at].depth == unreached)
}

proof fn move_is_counted(before: [Vertex], after: [Vertex], node: Int, depth: Int) {
  require moves(before, after, node, depth), 0 <= node < before.size
  claim unreached_count(after) - Int(depth == unreached)
    == unreached_count(before) - Int(before[node].depth == unreached)

  count_differs_at(
    range_list(0, before.size),
    node,
    at => before[at].depth == unreached,
    at => after[at].depth == unreached,
  )
}

// ## Counts

// A link from the parent to the child would be open, and would come from the level above it.
spec fn is_above(nodes: [Vertex], parent: Int, child: Int) -> Bool {
  0 <= parent < nodes.size
    and 0 <= child < nodes.size
    and nodes[parent].depth + 1 == nodes[child].depth
    and admits(nodes[child], parent)
}

spec fn supports(nodes: [Vertex], parent: Int, child: Int) -> Bool {
  is_above(nodes, parent, child) and lists(nodes[child].parents, parent)
}

spec fn support_count(nodes: [Vertex], node: Int) -> Int {
  opaque

  require 0 <= node < nodes.size
  claim 0 <= result <= nodes[node].parents.size

  nodes[node].parents.count(parent => is_above(nodes, parent, node))
}

spec fn is_counted(nodes: [Vertex]) -> Bool {
  every at, node in nodes { node.supports == support_count(nodes, at) }
}

proof fn count_differs_on(numbers: [Size], number: Size, f: fn(Size) -> Bool, g: fn(Size) -> Bool) {
  require are_distinct(numbers), every each in numbers { each == number or f(each) == g(each) }
  claim numbers.count(f) - numbers.count(g)
    == if lists(numbers, number) { Int(f(number)) - Int(g(number)) } else { 0 }
}

proof fn same_count(a: [Vertex], b: [Vertex], node: Int) {
  require same_links(a, b), 0 <= node < a.size
  require every parent in a[node].parents { is_above(a, parent, node) == is_above(b, parent, node) }
  claim support_count(a, node) == support_count(b, node)
}

proof fn count_is_positive(nodes: [Vertex], node: Int) {
  require 0 <= node < nodes.size
  claim (support_count(nodes, node) > 0) == has_parent_at(nodes, node, nodes[node].depth - 1)
}

// The node is among the first `end` of the levels.
spec fn names(levels: [Level], end: Int, node: Int) -> Bool {
  any i, level in levels { i < end and level.node == node }
}

spec fn are_different_nodes(levels: [Level], size: Int) -> Bool {
  every j, level in levels {
    0 < level.node < size and every i in 0..j { levels[i].node != level.node }
  }
}

// The support that a node gets from the first `end` of the levels.
spec fn count_from(nodes: [Vertex], node: Int, levels: [Level], end: Int) -> Int {
  opaque

  require 0 <= node < nodes.size
  claim 0 <= result <= nodes[node].parents.size, if end == 0 { result == 0 }

  nodes[node].parents.count(parent => names(levels, end, parent) and is_above(nodes, parent, node))
}

proof fn count_from_one_more(nodes: [Vertex], node: Int, levels: [Level], end: Int) {
  require is_linked(nodes),
    are_different_nodes(levels, nodes.size),
    0 <= node < nodes.size,
    0 <= end < levels.size
  claim count_from(nodes, node, levels, end + 1)
    == count_from(nodes, node, levels, end) + Int(supports(nodes, levels[end].node, node))
}

spec fn restores(before: [Vertex], after: [Vertex], detached: [Level]) -> Bool {
  same_depths(before, after) and every at, node in after {
    node.supports
      == if names(detached, detached.size, at) {
        support_count(before, at)
      } else {
        before[at].supports + count_from(before, at, detached, detached.size)
      }
  }
}

// ## Detaching

spec fn is_unsupported(nodes: [Vertex], node: Int) -> Bool {
  0 < node < nodes.size and nodes[node].supports == 0 and nodes[node].depth != unreached
}

spec fn are_unsupported(nodes: [Vertex], numbers: [Size]) -> Bool {
  are_distinct(numbers)
    and (every node in numbers { is_unsupported(nodes, node) })
    and every node in 0..nodes.size {
      if is_unsupported(nodes, node) { lists(numbers, node) }
    }
}

spec fn are_unreached(nodes: [Vertex], levels: [Level]) -> Bool {
  are_different_nodes(levels, nodes.size)
    and (every level in levels { nodes[level.node].depth == unreached })
    and every at, node in nodes {
      if node.depth == unreached { names(levels, levels.size, at) }
    }
}

// Only these nodes have lost their depths, and each is listed with the one that it had.
spec fn are_detached(before: [Vertex], after: [Vertex], levels: [Level]) -> Bool {
  before.size == after.size
    and are_unreached(after, levels)
    and (every level in levels { before[level.node].depth == level.depth })
    and every at, node in after { node.depth == unreached or node.depth == before[at].depth }
}

proof fn stays_counted_without(before: [Vertex], after: [Vertex], node: Size) {
  require is_linked(before), is_counted(before), are_in_range(before), is_unsupported(before, node)
  require moves(before, after, node, unreached)
  require every at, each in after {
    each.supports == before[at].supports - Int(supports(before, node, at))
  }

  claim is_counted(after)

  prove every at, each in after {
    if at != node { each.supports == support_count(after, at) }
  } by {
    count_differs_on(
      before[at].parents,
      node,
      parent => is_above(before, parent, at),
      parent => is_above(after, parent, at),
    )
  }
}

// ## Reattaching, which is Dijkstra's search among the detached nodes

spec fn only_reattaches(start: [Vertex], now: [Vertex]) -> Bool {
  same_pins(start, now) and every at, node in start {
    now[at].supports == node.supports and (node.depth == unreached or now[at].depth == node.depth)
  }
}

spec fn is_tight_where_detached(start: [Vertex], now: [Vertex]) -> Bool {
  start.size == now.size and every parent in 0..now.size {
    every child in 0..now.size {
      if leads(now, parent, child)
          and start[child].depth == unreached
          and now[child].depth != unreached {
        now[child].depth <= now[parent].depth + 1
      }
    }
  }
}

// No node has been reattached any deeper than this.
spec fn is_done_to(start: [Vertex], now: [Vertex], depth: Int) -> Bool {
  start.size == now.size
    and every at, node in now { node.depth == start[at].depth or node.depth <= depth }
}

spec fn holds(offers: [Level], offer: Level) -> Bool {
  any each in offers { each == offer }
}

spec fn has_one_more(more: [Level], fewer: [Level], offer: Level) -> Bool {
  more.size == fewer.size + 1
    and holds(more, offer)
    and (every each in fewer { holds(more, each) })
    and every each in more { each == offer or holds(fewer, each) }
}

spec fn are_offers(nodes: [Vertex], offers: [Level], floor: Int) -> Bool {
  floor >= 0 and every offer in offers {
    offer.depth >= floor
      and offer.node < nodes.size
      and has_parent_at(nodes, offer.node, offer.depth - 1)
      and offer.depth <= nodes.size
  }
}

// If this link could reattach its child, there's an offer that's at least as good.
spec fn is_offered(nodes: [Vertex], offers: [Level], parent: Int, child: Int) -> Bool {
  if leads(nodes, parent, child)
      and nodes[parent].depth != unreached
      and nodes[child].depth == unreached {
    any offer in offers {
      offer.node == child and offer.depth <= nodes[parent].depth + 1
    }
  }
}

spec fn has_every_offer(nodes: [Vertex], offers: [Level]) -> Bool {
  every parent in 0..nodes.size {
    every child in 0..nodes.size { is_offered(nodes, offers, parent, child) }
  }
}

proof fn offer_is_rooted(
  before: [Vertex],
  after: [Vertex],
  offers: [Level],
  rest: [Level],
  offer: Level,
  floor: Int,
) {
  require is_rooted(before), are_in_range(before), before.size <= Size.max_items()
  require are_offers(before, offers, floor), has_one_more(offers, rest, offer)
  require every other in offers { offer.depth <= other.depth }
  require before[offer.node].depth == unreached, moves(before, after, offer.node, offer.depth)
  claim is_rooted(after), are_in_range(after), are_offers(after, rest, offer.depth)

  depth_is_bounded(after, offer.node)
}

proof fn offer_is_tight(
  start: [Vertex],
  before: [Vertex],
  after: [Vertex],
  offers: [Level],
  offer: Level,
  floor: Int,
) {
  require is_tight_where_detached(start, before), is_done_to(start, before, floor)
  require has_every_offer(before, offers), floor <= offer.depth < unreached
  require every other in offers { offer.depth <= other.depth }
  require offer.node < before.size,
    before[offer.node].depth == unreached,
    moves(before, after, offer.node, offer.depth)
  claim is_tight_where_detached(start, after), is_done_to(start, after, offer.depth)
}

proof fn offers_stay_complete(
  before: [Vertex],
  after: [Vertex],
  offers: [Level],
  rest: [Level],
  next: [Level],
  offer: Level,
) {
  require has_every_offer(before, offers),
    moves(before, after, offer.node, offer.depth),
    offer.depth < unreached
  require every each in offers { each == offer or holds(rest, each) }
  require every each in rest { holds(next, each) }
  require every child in 0..after.size { is_offered(after, next, offer.node, child) }
  claim has_every_offer(after, next)
}

// ## The start, before anything is pinned

spec fn adds_link(before: [Vertex], after: [Vertex], parent: Size, child: Size) -> Bool {
  parent < before.size and child < before.size and after.size == before.size and {
    is_new = before[child].parents.last() != parent
    depth = before[parent].depth + 1
    every at, node in after {
      was = before[at]
      node.pinned_to == was.pinned_to
        and node.deepest == was.deepest
        and node.children
          == (if is_new and at == parent { was.children + [child] } else { was.children })
        and if is_new and at == child {
          node.parents == was.parents + [parent]
            and node.depth == min(was.depth, depth)
            and node.supports == was.supports + Int(node.depth == depth)
        } else {
          node.parents == was.parents and node.depth == was.depth and node.supports == was.supports
        }
    }
  }
}

// The nodes have the links of the parents before `last`, and the first `end` of its own.
spec fn has_links_before(nodes: [Vertex], structure: Structure, last: Int, end: Int) -> Bool {
  nodes.size == structure.children.size
    and is_linked(nodes)
    and (every node in nodes {
      every i, parent in node.parents {
        parent < last or (parent == last and i == node.parents.size - 1)
      }
    })
    and every parent in 0..nodes.size {
      every child in 0..nodes.size {
        lists(nodes[child].parents, parent)
          == if parent == last {
            lists_before(structure.children[parent], end, child)
          } else {
            parent < last and lists(structure.children[parent], child)
          }
      }
    }
}

spec fn nearer_count(structure: Structure, parents: [Size], distance: Int) -> Int {
  parents.count(parent => structure.distances.get(parent) == distance - 1)
}

// Each node that has a link so far is at its distance from the roots.
spec fn is_measured(nodes: [Vertex], structure: Structure) -> Bool {
  nodes.size == structure.children.size and every at, node in nodes {
    node.pinned_to is none
      and node.deepest == structure.deepest(at)
      and node.depth
        == (if at == top or node.parents.size > 0 { structure.distances[at] } else { unreached })
      and node.supports == nearer_count(structure, node.parents, structure.distances[at])
  }
}

proof fn one_more_link(
  before: [Vertex],
  after: [Vertex],
  structure: Structure,
  parent: Size,
  at: Int,
) {
  require has_links_before(before, structure, parent, at),
    parent < before.size,
    0 <= at < structure.children[parent].size
  require adds_link(before, after, parent, structure.children[parent][at])
  claim has_links_before(after, structure, parent, at + 1)
}

proof fn stays_measured(
  before: [Vertex],
  after: [Vertex],
  structure: Structure,
  parent: Size,
  at: Int,
) {
  require has_links_before(before, structure, parent, at),
    parent < before.size,
    0 <= at < structure.children[parent].size
  require is_measured(before, structure),
    adds_link(before, after, parent, structure.children[parent][at])
  claim is_measured(after, structure)

  child = structure.children[parent][at]
  if parent != top {
    prove lists(before[parent].parents, structure.finder(parent))
  }

  prove structure.finder(child) >= parent or lists(before[child].parents, structure.finder(child))
}

proof fn next_parent(nodes: [Vertex], structure: Structure, parent: Size) {
  require parent < structure.children.size,
    has_links_before(nodes, structure, parent, structure.children[parent].size)
  claim has_links_before(nodes, structure, parent + 1, 0)
}

proof fn has_all_links(nodes: [Vertex], structure: Structure) {
  require has_links_before(nodes, structure, nodes.size, 0)
  claim are_links_of(nodes, structure), is_linked(nodes)
}

proof fn starts_settled(nodes: [Vertex], structure: Structure) {
  require are_links_of(nodes, structure), is_measured(nodes, structure)
  claim is_settled(nodes)

  prove every at, node in nodes { node.depth == structure.distances[at] }
}

// ## Trying some pins

spec fn same_limits(a: [Vertex], b: [Vertex]) -> Bool {
  same_links(a, b) and every at in 0..a.size { a[at].deepest == b[at].deepest }
}

spec fn same_levels(a: [Vertex], b: [Vertex]) -> Bool {
  a.size == b.size and every at in 0..a.size { a[at].depth == b[at].depth }
}

spec fn is_no_shallower(before: [Vertex], after: [Vertex]) -> Bool {
  before.size == after.size and every at in 0..before.size { before[at].depth <= after[at].depth }
}

spec fn are_open(nodes: [Vertex], links: [Link]) -> Bool {
  are_for_different_nodes(links) and every link in links { leads(nodes, link.parent, link.node) }
}

spec fn are_unpinned(nodes: [Vertex], links: [Link]) -> Bool {
  every link in links {
    link.node < nodes.size and nodes[link.node].pinned_to is none
  }
}

spec fn move_nothing(nodes: [Vertex], links: [Link]) -> Bool {
  every link in links { is_above(nodes, link.parent, link.node) }
}

spec fn pins_before(links: [Link], end: Int, node: Int) -> Bool {
  any i, link in links { i < end and link.node == node }
}

spec fn pins_from(links: [Link], start: Int, node: Int) -> Bool {
  any i, link in links { i >= start and link.node == node }
}

spec fn adds_pins(before: [Vertex], after: [Vertex], links: [Link]) -> Bool {
  same_limits(before, after)
    and (every link in links {
      link.node < after.size and after[link.node].pinned_to == link.parent
    })
    and every at, node in after {
      node.pinned_to == before[at].pinned_to or pins_before(links, links.size, at)
    }
}

spec fn has_pinned_to(start: [Vertex], now: [Vertex], links: [Link], end: Int) -> Bool {
  same_limits(start, now)
    and same_levels(start, now)
    and (every i, link in links {
      if i < end {
        link.node < now.size
          and now[link.node].pinned_to == link.parent
          and now[link.node].supports == Int(is_above(start, link.parent, link.node))
      }
    })
    and every at, node in now {
      (node.pinned_to == start[at].pinned_to and node.supports == start[at].supports)
        or pins_before(links, end, at)
    }
}

spec fn lists_unsupported(start: [Vertex], links: [Link], end: Int, listed: [Size]) -> Bool {
  are_distinct(listed)
    and (every node in listed { pins_before(links, end, node) })
    and every i, link in links {
      if i < end {
        lists(listed, link.node) != is_above(start, link.parent, link.node)
      }
    }
}

spec fn unpins(
  before: [Vertex],
  after: [Vertex],
  links: [Link],
  links_end: Int,
  levels: [Level],
  levels_end: Int,
) -> Bool {
  same_limits(before, after)
    and (every i, level in levels {
      if i < levels_end {
        level.node < after.size and after[level.node].depth == level.depth
      }
    })
    and every at, node in after {
      node.supports == before[at].supports
        and (node.depth == before[at].depth or names(levels, levels_end, at))
        and if pins_before(links, links_end, at) {
          node.pinned_to is none
        } else {
          node.pinned_to == before[at].pinned_to
        }
    }
}

// The plan only uses open links.
spec fn follows(plan: Plan, nodes: [Vertex]) -> Bool {
  plan.is_tree(nodes.size) and every at in 1..nodes.size { leads(nodes, plan.parents[at], at) }
}

// A node is never too deep if it may be as deep as there are nodes.
spec fn keeps_limits(plan: Plan, nodes: [Vertex]) -> Bool {
  plan.depths.size == nodes.size
    and every at in 1..nodes.size { min(plan.depths[at], nodes.size - 1) <= nodes[at].deepest }
}

// No plan has all of these links along with the pins so far.
spec fn are_impossible(nodes: [Vertex], links: [Link]) -> Bool {
  every plan: Plan {
    not (follows(plan, nodes)
      and keeps_limits(plan, nodes)
      and every link in links { plan.has(link) })
  }
}

// The links were pinned at `start`, some nodes were detached to give `parted`, and those were
// reattached to give `moved`.
spec fn is_trial(
  start: [Vertex],
  parted: [Vertex],
  moved: [Vertex],
  links: [Link],
  detached: [Level],
) -> Bool {
  is_linked(start)
    and is_settled(start)
    and are_open(start, links)
    and adds_pins(start, moved, links)
    and are_detached(start, parted, detached)
    and is_counted(parted)
    and are_in_range(parted)
    and only_reattaches(parted, moved)
    and is_linked(moved)
    and are_in_range(moved)
    and is_rooted(moved)
    and is_tight(moved)
    and is_no_shallower(start, moved)
}

proof fn stays_ready(a: [Vertex], b: [Vertex]) {
  require is_linked(a), is_settled(a), same_links(a, b), same_levels(a, b)
  require every at, node in b {
    node.pinned_to == a[at].pinned_to
      and node.supports == a[at].supports
      and node.depth <= node.deepest < unreached
  }

  claim is_linked(b), is_settled(b)

  prove every at in 0..a.size { support_count(a, at) == support_count(b, at) } by {
    same_count(a, b, at)
  }
}

proof fn one_more_listed(start: [Vertex], links: [Link], at: Int, before: [Size], after: [Size]) {
  require are_for_different_nodes(links),
    lists_unsupported(start, links, at, before),
    0 <= at < links.size
  require after
    == if is_above(start, links[at].parent, links[at].node) {
      before
    } else {
      before + [links[at].node]
    }

  claim lists_unsupported(start, links, at + 1, after)
}

proof fn pins_are_counted(start: [Vertex], now: [Vertex], links: [Link], listed: [Size]) {
  require is_linked(start), is_settled(start), are_open(start, links)
  require has_pinned_to(start, now, links, links.size),
    lists_unsupported(start, links, links.size, listed)
  claim is_linked(now), is_counted(now), are_unsupported(now, listed)

  stays_linked(start, now)
  prove every at, node in now { node.supports == support_count(now, at) } by {
    if links.first_where(link => link.node == at) is some(link) { pinned_count(now, link) }
  }

  prove every link in links {
    lists(start[link.parent].children, link.node) and link.node > 0
  }
}

proof fn pinned_count(nodes: [Vertex], link: Link) {
  require is_linked(nodes),
    leads(nodes, link.parent, link.node),
    nodes[link.node].pinned_to == link.parent
  claim support_count(nodes, link.node) == Int(is_above(nodes, link.parent, link.node))
}

proof fn rest_is_rooted(start: [Vertex], pinned: [Vertex], parted: [Vertex], detached: [Level]) {
  require is_settled(start),
    same_levels(start, pinned),
    is_linked(pinned),
    same_pins(pinned, parted)
  require is_counted(parted), are_unsupported(parted, []), are_detached(pinned, parted, detached)
  claim is_linked(parted), are_in_range(parted), is_rooted(parted)

  prove every at in 1..parted.size {
    parted[at].depth == unreached or has_parent_at(parted, at, parted[at].depth - 1)
  } by {
    count_is_positive(parted, at)
  }
}

proof fn nothing_moves(start: [Vertex], pinned: [Vertex], links: [Link]) {
  require is_settled(start), are_open(start, links), adds_pins(start, pinned, links)
  require same_levels(start, pinned),
    is_linked(pinned),
    is_counted(pinned),
    are_unsupported(pinned, [])
  claim is_settled(pinned)

  rest_is_rooted(start, pinned, pinned, [])
}

// Closing links can't bring a node nearer to the top.
proof fn only_sinks(start: [Vertex], moved: [Vertex], links: [Link], node: Int) {
  require is_tight(start),
    are_in_range(start),
    are_open(start, links),
    adds_pins(start, moved, links),
    is_rooted(moved)
  require start[top].depth == -1, 0 <= node < start.size <= Size.max_items()
  decreases moved[node].depth + 1
  claim start[node].depth <= moved[node].depth

  if node != top and moved[node].depth != unreached {
    parent = parent_at(moved, node, moved[node].depth - 1)
    only_sinks(start, moved, links, parent)
  }
}

proof fn depths_are_least(
  start: [Vertex],
  pinned: [Vertex],
  parted: [Vertex],
  moved: [Vertex],
  links: [Link],
  detached: [Level],
) {
  require is_linked(start), is_settled(start), are_open(start, links)
  require adds_pins(start, pinned, links), same_levels(start, pinned), same_pins(pinned, parted)
  require are_detached(pinned, parted, detached), is_counted(parted), are_in_range(parted)
  require only_reattaches(parted, moved), are_in_range(moved), is_rooted(moved)
  require is_tight_where_detached(parted, moved), has_every_offer(moved, [])
  claim is_trial(start, parted, moved, links, detached)

  prove adds_pins(start, moved, links)
  prove every at in 0..start.size { start[at].depth <= moved[at].depth } by {
    only_sinks(start, moved, links, at)
  }
}

// A node that stayed gets its support from others that stayed, and from those that were detached.
proof fn supports_add_up(parted: [Vertex], now: [Vertex], detached: [Level], node: Int) {
  require is_linked(now),
    same_links(parted, now),
    are_unreached(parted, detached),
    are_in_range(parted)
  require every at, each in parted { each.depth == unreached or now[at].depth == each.depth }
  require 0 <= node < now.size,
    parted[node].depth != unreached,
    parted[node].pinned_to == now[node].pinned_to
  claim support_count(now, node)
    == support_count(parted, node) + count_from(now, node, detached, detached.size)
}

proof fn success_is_settled(
  start: [Vertex],
  parted: [Vertex],
  moved: [Vertex],
  end: [Vertex],
  links: [Link],
  detached: [Level],
) {
  require is_trial(start, parted, moved, links, detached), restores(moved, end, detached)
  require every each in detached { moved[each.node].depth <= moved[each.node].deepest }
  claim is_linked(end), is_settled(end), adds_pins(start, end, links), is_no_shallower(start, end)

  stays_linked(moved, end)
  prove every at, node in end { node.supports == support_count(end, at) } by {
    same_count(moved, end, at)
    if not names(detached, detached.size, at) { supports_add_up(parted, moved, detached, at) }
  }
}

// No plan that follows the open links has a node above its least depth.
proof fn no_plan_is_shallower(nodes: [Vertex], plan: Plan, node: Int) {
  require is_tight(nodes),
    are_in_range(nodes),
    follows(plan, nodes),
    nodes[top].depth == -1,
    0 <= node < nodes.size <= Size.max_items()
  decreases plan.depths[node] + 1
  claim nodes[node].depth <= plan.depths[node], nodes[node].depth < nodes.size

  if node != top { no_plan_is_shallower(nodes, plan, plan.parents[node]) }
}

proof fn refusal_is_forced(
  start: [Vertex],
  parted: [Vertex],
  moved: [Vertex],
  links: [Link],
  detached: [Level],
) {
  require is_trial(start, parted, moved, links, detached)
  require any each in detached { moved[each.node].depth > moved[each.node].deepest }
  claim are_impossible(start, links)

  if detached.first_where(each => moved[each.node].depth > moved[each.node].deepest) is some(sunk) {
    prove every plan: Plan {
      not (follows(plan, start)
        and keeps_limits(plan, start)
        and every link in links { plan.has(link) })
    } by {
      no_plan_is_shallower(moved, plan, sunk.node)
    }
  }
}

proof fn unpinning_undoes(
  start: [Vertex],
  parted: [Vertex],
  moved: [Vertex],
  unpinned: [Vertex],
  links: [Link],
  detached: [Level],
) {
  require is_trial(start, parted, moved, links, detached), are_unpinned(start, links)
  require unpins(moved, unpinned, links, links.size, detached, detached.size)
  claim same_depths(start, unpinned), is_linked(unpinned), are_in_range(unpinned)
}

proof fn refusal_keeps_counts(
  start: [Vertex],
  parted: [Vertex],
  moved: [Vertex],
  unpinned: [Vertex],
  end: [Vertex],
  links: [Link],
  detached: [Level],
) {
  require is_trial(start, parted, moved, links, detached),
    same_depths(start, unpinned),
    is_linked(unpinned)
  require every at, node in unpinned { node.supports == moved[at].supports }
  require restores(unpinned, end, detached)
  claim same_depths(start, end),
    every at, node in end {
      node.supports == start[at].supports or pins_from(links, 0, at)
    }

  prove every at, node in end {
    node.supports == start[at].supports or pins_from(links, 0, at)
  } by {
    same_count(start, unpinned, at)
    if not names(detached, detached.size, at) { supports_add_up(parted, unpinned, detached, at) }
  }
}
