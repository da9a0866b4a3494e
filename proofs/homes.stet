// Why homes.stet finds a parent for every node. None of this is compiled.
part of homes

spec fn is_placed(parents: [Size?], node: Int) -> Bool {
  0 <= node < parents.size and (node == top or parents[node] is not none)
}

spec fn placed_count(parents: [Size?]) -> Int { parents.count(parent => parent is not none) }

spec fn keeps_pins(parents: [Size?], pins: Pins) -> Bool {
  every node, parent in parents {
    node == top or pins.pin(node) is none or pins.pin(node) == parent
  }
}

// The link is on one of the shortest routes that the pins leave to the child.
spec fn is_on_the_way(pins: Pins, parent: Int, child: Int) -> Bool {
  pins.opens(parent, child) and pins.depth(child) == pins.depth(parent) + 1
}

spec fn has_placed_children(
  structure: Structure,
  parents: [Size?],
  pins: Pins,
  parent: Int,
) -> Bool {
  if is_placed(parents, parent) and parent < structure.children.size {
    every child in structure.children[parent] {
      is_placed(parents, child) or not is_on_the_way(pins, parent, child)
    }
  }
}

// The pins always leave a route to each node, and a search that has ended has followed it.
proof fn is_reached(structure: Structure, parents: [Size?], pins: Pins, node: Int) {
  require pins.is_ready(),
    pins.is_for(structure),
    parents.size == structure.children.size,
    0 <= node < parents.size
  require every parent in 0..parents.size { has_placed_children(structure, parents, pins, parent) }
  decreases max(pins.depth(node) + 1, 0)
  claim is_placed(parents, node)

  if node != top {
    parent = pins.supporter(structure, node)
    is_reached(structure, parents, pins, parent)
  }
}

proof fn depths_give_a_plan(structure: Structure, parents: [Size?], depths: [Int]) {
  require parents.size == structure.children.size, depths.size == parents.size, depths[top] == -1
  require every node in 1..parents.size {
    parents[node] is some(parent)
      and parent < parents.size
      and lists(structure.children[parent], node)
      and 0 <= depths[node]
      and depths[parent] < depths[node]
      and structure.fits_at(node, depths[node])
  }

  claim structure.allows_parents(parents)

  plan = Plan { parents: parents.map(parent => Int(parent else top)), depths }
  prove structure.allows(plan) and plan.gives(parents)
}

// ## By depth

spec fn are_supports(structure: Structure, parents: [Size?], pins: Pins) -> Bool {
  parents.size == structure.children.size and every node in 1..parents.size {
    if parents[node] is some(parent) {
      pins.opens(parent, node) and pins.depth(node) == pins.depth(parent) + 1
    }
  }
}

proof fn supports_give_a_plan(structure: Structure, parents: [Size?], pins: Pins) {
  require pins.is_ready(), pins.is_for(structure), are_supports(structure, parents, pins)
  require every node in 0..parents.size { is_placed(parents, node) }
  claim structure.allows_parents(parents)

  depths_give_a_plan(structure, parents, range_list(0, parents.size).map(node => pins.depth(node)))
}

// ## By first appearance

// Each node that's placed is deeper than its parent, and each level above it has taken a node.
spec fn are_nested(structure: Structure, parents: [Size?], depths: [Int]) -> Bool {
  parents.size == structure.children.size
    and depths.size == parents.size
    and depths[top] == -1
    and every node in 1..parents.size {
      if parents[node] is some(parent) {
        is_placed(parents, parent)
          and lists(structure.children[parent], node)
          and depths[parent] < depths[node]
          and 0 <= depths[node] < placed_count(parents)
      }
    }
}

spec fn agree_with_pins(parents: [Size?], pins: Pins) -> Bool {
  every node, parent in parents {
    parent is none or pins.pin(node) == parent or pins.pin(node) is none
  }
}

// Each link from a placed node is waiting, unless it can't be its node's home.
spec fn are_waiting(structure: Structure, parents: [Size?], pins: Pins, waiting: [Link]) -> Bool {
  (every link in waiting { is_placed(parents, link.parent) and structure.has_link(link) })
    and every parent, children in structure.children {
      if is_placed(parents, parent) {
        every child in children {
          is_placed(parents, child)
            or not pins.opens(parent, child)
            or holds_link(waiting, parent, child)
        }
      }
    }
}

proof fn passes_over(structure: Structure, parents: [Size?], pins: Pins, waiting: [Link]) {
  require are_waiting(structure, parents, pins, waiting)
  require waiting.last() is some(link)
    and (is_placed(parents, link.node) or not pins.opens(link.parent, link.node))
  claim are_waiting(structure, parents, pins, waiting[..waiting.size - 1])
}

proof fn goes_down(
  structure: Structure,
  parents: [Size?],
  pins: Pins,
  waiting: [Link],
  next: [Link],
) {
  require are_waiting(structure, parents, pins, waiting)
  require waiting.size > 0, parents.size == structure.children.size

  spec link = waiting[waiting.size - 1]

  require adds_links(waiting[..waiting.size - 1], next, structure, link.node, 0)

  claim are_waiting(structure, parents.with_item_at(link.node, link.parent), pins, next)
}

proof fn stays_nested(structure: Structure, parents: [Size?], depths: [Int], link: Link) {
  require are_nested(structure, parents, depths), structure.has_link(link)
  require is_placed(parents, link.parent), not is_placed(parents, link.node)

  spec next = parents.with_item_at(link.node, link.parent)
  claim placed_count(next) == placed_count(parents) + 1
  claim are_nested(structure, next, depths.with_item_at(link.node, depths[link.parent] + 1))
}

// ## Preferences

// Any two of `some_links` are in `all` too, in the same order.
spec fn is_in_order_of(some_links: [Link], all: [Link]) -> Bool {
  every j, link in some_links {
    any at, same in all {
      same == link and every i in 0..j {
        any earlier in 0..at { all[earlier] == some_links[i] }
      }
    }
  }
}

proof fn filter_keeps_order(links: [Link], is_kept: fn(Link) -> Bool) {
  require are_for_different_nodes(links)
  claim is_in_order_of(links.filter(is_kept), links), are_for_different_nodes(links.filter(is_kept))

  if links.last() is some(last) {
    rest = links[..links.size - 1]
    filter_keeps_order(rest, is_kept)
    prove links.filter(is_kept)
      == if is_kept(last) { rest.filter(is_kept) + [last] } else { rest.filter(is_kept) }
  }
}

proof fn preference_is_decided(
  structure: Structure,
  before: Pins,
  after: Pins,
  parents: [Size?],
  preferred: [Link],
  possible: [Link],
  at: Int,
) {
  require before.is_for(structure),
    before.has_limits_of(structure),
    after.has_decided(before, possible)
  require every node in 0..structure.children.size { before.pin(node) is none }
  require parents.size == structure.children.size, keeps_pins(parents, after)
  require are_for_different_nodes(preferred),
    is_in_order_of(possible, preferred),
    0 <= at < preferred.size
  require every link in possible { structure.has_link(link) }
  require if structure.has_link(preferred[at]) {
    any link in possible { link == preferred[at] }
  }

  claim is_honored_or_outranked(structure, parents, preferred, at)

  if not uses_link(parents, preferred[at])
      and possible.find_where(link => link == preferred[at]) is some(position) {
    prove every plan: Plan {
      if structure.allows(plan) and plan.has(preferred[at]) {
        any i in 0..position {
          uses_link(parents, possible[i]) and not plan.has(possible[i])
        }
      }
    }
  }
}
