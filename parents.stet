// Looks up each node's parents, to turn a structure upside down.

part proofs/parents

import ./reach {
  Route, has_a_route, is_route_to, route_goes_on, are_parents, is_among, is_child, is_reachable,
  is_within, leads_down_within, times_in,
}
import ./structure {
  Explored, Structure, distance_is_enough, finds_what_is_reachable, nothing_near_is_missed, top,
}

// `numbers` has each node's parents, nearest to the roots first, with one entry for each link.
pub type Parents<Node: Key + Owned> {
  pub readonly explored: Explored<Node>,
  numbers: List<List<Size>>,
}
  claim are_reversed(@explored.structure, @numbers, @numbers.size, 0)

pub fn Parents.new(take explored: Explored<Node>) -> Parents<Node> {
  claim identical(result.explored, explored)

  numbers = reversed_links(explored.structure)
  Parents { explored, numbers }
}

pub fn Parents.of<Node: Key + Copy + Owned>(self, node: Node) -> List<Node> {
  claim never panics
  claim terminates

  number = @explored.number(node) else return []
  @numbers[number].map(parent => @explored.node(parent))
}

fn reversed_links(structure: Structure) -> List<List<Size>> {
  claim are_reversed(structure, result, result.size, 0)

  var parents = List.filled(structure.children.size, List<Size>())
  for parent in top + 1..structure.children.size {
    invariant are_reversed(structure, parents, parent, 0)

    for done, child in structure.children[parent] {
      spec before = parents
      parents[child].push(parent)
      proof one_more_link(structure, before, parents, parent, done)
    }
  }

  parents
}
