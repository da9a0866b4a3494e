// Chooses the parent that each node is expanded under.

part proofs/homes

import ./appearances { pin_first_appearances }
import ./pins { Pins }
import ./structure {
  Link, Plan, Structure, adds_links, are_for_different_nodes, holds_link, lists, push_links, top,
}

pub type Placement = first_appearance | shallowest

// `parents` has each node's parent, or none for the top. `missing_links` are the preferred links
// that the structure doesn't have.
pub data Choice { parents: List<Size?>, missing_links: Set<Link> }

// The `preferred` links come first, in their order, and no two of them may lead to the same node.
// Then `roots_at_top` puts the remaining roots under the top, and the placement decides the rest.
internal fn choose(
  structure: Structure,
  placement: Placement,
  preferred: [Link],
  roots_at_top: Bool,
) -> Choice {
  proved require are_for_different_nodes(preferred)
  proved require every link in preferred { link.node < structure.children.size }
  claim structure.allows_parents(result.parents)
  claim every at in 0..preferred.size {
    is_honored_or_outranked(structure, result.parents, preferred, at)
  }

  claim every link in preferred { result.missing_links.has(link) != structure.has_link(link) }
  claim if roots_at_top { puts_roots_under_top(structure, result.parents, preferred) }

  var pins = Pins.new(structure)
  spec unpinned = pins
  missing_links = Set.of(preferred.filter(link => not pins.has_link(link)))
  possible = preferred.filter(link => not missing_links.has(link))
  prove every link in preferred { missing_links.has(link) != structure.has_link(link) }
  proof filter_keeps_order(preferred, link => not missing_links.has(link))
  pins.pin_in_order(possible)
  spec pinned = pins
  if roots_at_top { pins.pin_roots() }
  prove pins.is_for(structure)
  parents = match placement {
    :first_appearance => by_first_appearance(structure, pins)
    :shallowest => by_depth(structure, pins)
  }

  prove every at in 0..preferred.size {
    is_honored_or_outranked(structure, parents, preferred, at)
  } by {
    preference_is_decided(structure, unpinned, pinned, parents, preferred, possible, at)
  }

  Choice { parents, missing_links }
}

// An appearance is passed over if a home there would push anything past the depth limit.
fn by_first_appearance(structure: Structure, take pins: Pins) -> List<Size?> {
  proved require pins.is_ready(), pins.is_for(structure)
  claim structure.allows_parents(result), keeps_pins(result, pins)

  // Heeding the limit costs more, so that's only done if the outline doesn't fit without it.
  if first_places(structure, pins) is some(places) {
    proof depths_give_a_plan(structure, places.parents, places.depths)
    return places.parents
  }

  // This pins every node, which leaves by_depth just one parent to find for each.
  pin_first_appearances(structure, edit pins)
  by_depth(structure, pins)
}

// Each node's parent, and the depth of its home there.
data Places { parents: List<Size?>, depths: List<Int> }

// Reads the links in order, and places each node by the first that's open. Returns none if one is
// too deep there.
fn first_places(structure: Structure, pins: Pins) -> Places? {
  proved require pins.is_ready(), pins.is_for(structure)
  claim if result is some(places) {
    keeps_pins(places.parents, pins)
      and are_nested(structure, places.parents, places.depths)
      and every node in 0..places.parents.size {
        is_placed(places.parents, node) and structure.fits_at(node, places.depths[node])
      }
  }

  var parents = List<Size?>.filled(structure.children.size, none)
  var depths = List.filled(structure.children.size, -1)

  // The links that are still to be read, with the next one last.
  var waiting = List<Link>()
  push_links(edit waiting, structure, top)
  while waiting.last() is some(link) {
    invariant are_nested(structure, parents, depths), agree_with_pins(parents, pins)
    invariant are_waiting(structure, parents, pins, waiting)
    invariant every node, depth in depths { structure.fits_at(node, depth) }
    decreases (parents.size - placed_count(parents), waiting.size)

    spec (parents_before, waiting_before) = (parents, waiting)
    _ = waiting.pop()
    if parents[link.node] is not none or not pins.is_open(link.parent, link.node) {
      proof passes_over(structure, parents, pins, waiting_before)
      continue
    }

    if depths[link.parent] >= structure.deepest(link.node) { return none }
    proof stays_nested(structure, parents, depths, link)
    parents[link.node] = link.parent
    depths[link.node] = depths[link.parent] + 1
    push_links(edit waiting, structure, link.node)
    proof goes_down(structure, parents_before, pins, waiting_before, waiting)
  }

  prove every node in 0..parents.size { is_placed(parents, node) } by {
    is_reached(structure, parents, pins, node)
  }

  Places { parents, depths }
}

// A level is searched in reading order, so the first of several equally shallow appearances wins.
fn by_depth(structure: Structure, pins: Pins) -> List<Size?> {
  proved require pins.is_ready(), pins.is_for(structure)
  claim structure.allows_parents(result), keeps_pins(result, pins)

  var parents = List<Size?>.filled(structure.children.size, none), waiting = Deque<Size>()
  waiting.push_back(top)
  while waiting.pop_front() is some(parent) {
    invariant every node in waiting.items() { is_placed(parents, node) }
    invariant every node in 0..parents.size {
      lists(waiting.items(), node) or has_placed_children(structure, parents, pins, node)
    }

    decreases parents.size - placed_count(parents) + waiting.size

    spec (parents_before, waiting_before) = (parents, waiting.items())
    for done, node in structure.children[parent] {
      invariant every each in 0..parents.size {
        if is_placed(parents_before, each) {
          is_placed(parents, each)
        } else {
          lists(waiting.items(), each) == is_placed(parents, each)
        }
      }

      invariant every each in waiting_before { lists(waiting.items(), each) }
      invariant every i in 0..done {
        is_placed(parents, structure.children[parent][i])
          or not is_on_the_way(pins, parent, structure.children[parent][i])
      }

      invariant waiting.size - placed_count(parents)
        == waiting_before.size - placed_count(parents_before)

      if parents[node] is not none or not pins.is_support(parent, node) { continue }
      parents[node] = parent
      waiting.push_back(node)
    }
  }

  prove every node in 0..parents.size { is_placed(parents, node) } by {
    is_reached(structure, parents, pins, node)
  }

  proof supports_give_a_plan(structure, parents, pins)
  parents
}

// The preferred link is used, or else any plan that uses it loses an earlier one that is.
pub spec fn is_honored_or_outranked(
  structure: Structure,
  parents: [Size?],
  preferred: [Link],
  at: Int,
) -> Bool {
  0 <= at < preferred.size
    and (uses_link(parents, preferred[at]) or every plan: Plan {
      if structure.allows(plan) and plan.has(preferred[at]) {
        any i in 0..at {
          uses_link(parents, preferred[i]) and not plan.has(preferred[i])
        }
      }
    })
}

// Each root is under the top, unless it's under its preferred parent.
pub spec fn puts_roots_under_top(
  structure: Structure,
  parents: [Size?],
  preferred: [Link],
) -> Bool {
  every root in structure.children[top] {
    uses_link(parents, Link { parent: top, node: root })
      or any link in preferred { link.node == root and uses_link(parents, link) }
  }
}

pub spec fn uses_link(parents: [Size?], link: Link) -> Bool {
  link.node < parents.size and parents[link.node] == link.parent
}
