// Why parents.stet lists the true parents, and what that says about routes. None of this is
// compiled.
part of parents

// `parents` has the links of the nodes before `last`, and the first `end` of its own.
spec fn are_reversed(structure: Structure, parents: [List<Size>], last: Int, end: Int) -> Bool {
  parents.size == structure.children.size and every node, listed in parents {
    (every j, parent in listed {
      top < parent < parents.size and parent <= last and every i in 0..j { listed[i] <= parent }
    })
      and every parent in 1..parents.size {
        children = structure.children[parent]
        number_count(listed, parent)
          == if parent < last {
            number_count(children, node)
          } else if parent == last and 0 <= end <= children.size {
            number_count(children[..end], node)
          } else {
            0
          }
      }
  }
}

spec fn number_count(numbers: [Size], number: Int) -> Int { numbers.count(each => each == number) }

proof fn one_more_link(
  structure: Structure,
  before: [List<Size>],
  after: [List<Size>],
  parent: Size,
  at: Int,
) {
  require are_reversed(structure, before, parent, at),
    top < parent < before.size,
    0 <= at < structure.children[parent].size

  spec children = structure.children[parent]

  require after.size == before.size,
    every node, listed in before {
      after[node] == if node == children[at] { listed + [parent] } else { listed }
    }

  claim are_reversed(structure, after, parent, at + 1)
}

proof fn counts_agree<Node: Key + Owned>(
  explored: Explored<Node>,
  nodes: [Node],
  numbers: [Size],
  node: Node,
) {
  require nodes.size == numbers.size,
    every i, each in nodes { top < numbers[i] and explored.number_of(each) == numbers[i] }
  decreases nodes.size
  claim times_in(node, nodes) == number_count(numbers, explored.number_of(node))

  if nodes.size > 0 {
    counts_agree(explored, nodes[..nodes.size - 1], numbers[..nodes.size - 1], node)
  }
}

proof fn lists_true_parents<Node: Key + Copy + Owned, E>(
  parents: Parents<Node>,
  node: Node,
  roots: [Node],
  children: fn(Node) -> List<Node> fails E,
) {
  spec explored = parents.explored

  require explored.stands_for(roots, children),
    explored.structure.depth_limit is none,
    explored.structure.is_only_cut_off(),
    is_reachable(node, roots, children)

  claim are_parents(parents.of(node), node, roots, children)

  finds_what_is_reachable(explored, node, roots, children)
  listed = parents.of(node)
  numbers = parents.numbers[explored.number_of(node)]
  prove every parent: Node {
    if is_reachable(parent, roots, children) {
      children(parent) returns found and times_in(parent, listed) == times_in(node, found)
    } else {
      not is_among(parent, listed)
    }
  } by {
    counts_agree(explored, listed, numbers, parent)
    if explored.nodes.has(parent) and children(parent) returns all {
      counts_agree(explored, all, explored.structure.children[explored.number_of(parent)], node)
    }
  }

  prove every j in 0..listed.size {
    every i in 0..j {
      every links: Size {
        if is_within(listed[j], links, roots, children) {
          is_within(listed[i], links, roots, children)
        }
      }
    }
  } by {
    nothing_near_is_missed(explored, listed[j], links, roots, children)
    distance_is_enough(explored, listed[i], links, roots, children)
  }

  unfold are_parents(listed, node, roots, children)
}

pub proof fn lists_all_true_parents<Node: Key + Copy + Owned, E>(
  parents: Parents<Node>,
  roots: [Node],
  children: fn(Node) -> List<Node> fails E,
) {
  spec explored = parents.explored

  require explored.stands_for(roots, children),
    explored.structure.depth_limit is none,
    explored.structure.is_only_cut_off()

  claim every node: Node {
    if is_reachable(node, roots, children) { are_parents(parents.of(node), node, roots, children) }
  } by {
    lists_true_parents(parents, node, roots, children)
  }
}

pub proof fn lists_each_parent<Node: Owned, E>(
  listed: [Node],
  node: Node,
  parent: Node,
  roots: [Node],
  children: fn(Node) -> List<Node> fails E,
) {
  require are_parents(listed, node, roots, children)
  claim is_among(parent, listed)
    == (is_reachable(parent, roots, children) and is_child(node, parent, children))

  unfold are_parents(listed, node, roots, children)
}

// A route up from the target is a route down to it, backward.
pub proof fn upward_routes_match<Node: Copy + Owned, E>(
  node: Node,
  target: Node,
  links: Int,
  roots: [Node],
  children: fn(Node) -> List<Node> fails E,
  parents_of: fn(Node) -> List<Node> fails E,
) {
  require is_reachable(target, roots, children)
  require every each: Node {
    if is_reachable(each, roots, children) {
      parents_of(each) returns listed and are_parents(listed, each, roots, children)
    }
  }

  claim is_within(node, links, [target], parents_of)
    == leads_down_within(node, target, links, roots, children)

  // The upturned links are the reachable links, turned around.
  prove every child: Node {
    every parent: Node { is_mirrored(child, parent, roots, children, parents_of) }
  } by {
    if is_reachable(child, roots, children) and parents_of(child) returns above {
      lists_each_parent(above, child, parent, roots, children)
    }
  }

  prove every route: Route<Node> {
    if is_route_to(route, node, [target], parents_of) and route.nodes.size <= links + 1 {
      leads_down_within(node, target, links, roots, children)
    }
  } by {
    prove every i in 0..route.nodes.size { is_reachable(route.nodes[i], roots, children) }
    has_a_route(Route { nodes: route.nodes.reversed() }, target, links, [node], children)
  }

  prove every route: Route<Node> {
    if is_route_to(route, target, [node], children)
        and route.nodes.size <= links + 1
        and is_reachable(node, roots, children) {
      is_within(node, links, [target], parents_of)
    }
  } by {
    prove every i in 1..route.nodes.size {
      if is_reachable(route.nodes[i - 1], roots, children) {
        is_reachable(route.nodes[i], roots, children)
      }
    } by {
      route_goes_on(route.nodes[i], route.nodes[i - 1], 0, roots, children)
    }

    prove every i in 0..route.nodes.size { is_reachable(route.nodes[i], roots, children) }

    // Each link can be followed backward. Without this, the search is long and doesn't always
    // succeed.
    prove every i in 1..route.nodes.size {
      is_child(route.nodes[i - 1], route.nodes[i], parents_of)
    }

    has_a_route(Route { nodes: route.nodes.reversed() }, node, links, [target], parents_of)
  }

  unfold is_within(node, links, [target], parents_of)
  unfold is_within(target, links, [node], children)
}

spec fn is_mirrored<Node: Owned, E>(
  child: Node,
  parent: Node,
  roots: [Node],
  children: fn(Node) -> List<Node> fails E,
  parents_of: fn(Node) -> List<Node> fails E,
) -> Bool {
  if is_reachable(child, roots, children) {
    is_child(parent, child, parents_of)
      == (is_reachable(parent, roots, children) and is_child(child, parent, children))
  }
}
