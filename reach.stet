// The words that claims use for the caller's own structure. None of this is compiled.

pub spec fn is_among<Node: Owned>(node: Node, nodes: [Node]) -> Bool {
  any each in nodes { identical(each, node) }
}

pub spec fn is_child<Node: Owned, E>(
  node: Node,
  parent: Node,
  children: fn(Node) -> List<Node> fails E,
) -> Bool {
  opaque

  children(parent) returns found and is_among(node, found)
}

pub spec data Route<Node: Owned> { nodes: List<Node> }

// It starts at one of the roots, and follows links to the node.
pub spec fn is_route_to<Node: Owned, E>(
  route: Route<Node>,
  node: Node,
  roots: [Node],
  children: fn(Node) -> List<Node> fails E,
) -> Bool {
  nodes = route.nodes
  nodes.size > 0
    and is_among(nodes[0], roots)
    and identical(nodes[nodes.size - 1], node)
    and every i in 1..nodes.size { is_child(nodes[i], nodes[i - 1], children) }
}

pub spec fn is_reachable<Node: Owned, E>(
  node: Node,
  roots: [Node],
  children: fn(Node) -> List<Node> fails E,
) -> Bool {
  opaque

  any route: Route<Node> { is_route_to(route, node, roots, children) }
}

// Whether at most this many links lead from a root to the node.
pub spec fn is_within<Node: Owned, E>(
  node: Node,
  links: Int,
  roots: [Node],
  children: fn(Node) -> List<Node> fails E,
) -> Bool {
  opaque

  any route: Route<Node> {
    is_route_to(route, node, roots, children) and route.nodes.size <= links + 1
  }
}

// Whether the roots lead to the node, and at most this many links lead on from it to the target.
pub spec fn leads_down_within<Node: Owned, E>(
  node: Node,
  target: Node,
  links: Int,
  roots: [Node],
  children: fn(Node) -> List<Node> fails E,
) -> Bool {
  is_reachable(node, roots, children) and is_within(target, links, [node], children)
}

pub spec fn times_in<Node: Owned>(node: Node, nodes: [Node]) -> Int {
  nodes.count(each => identical(each, node))
}

// `listed` has each reachable parent of the node once for each link, nearest to the roots first.
pub spec fn are_parents<Node: Owned, E>(
  listed: [Node],
  node: Node,
  roots: [Node],
  children: fn(Node) -> List<Node> fails E,
) -> Bool {
  opaque

  (every parent: Node {
    if is_reachable(parent, roots, children) {
      children(parent) returns found and times_in(parent, listed) == times_in(node, found)
    } else {
      not is_among(parent, listed)
    }
  })
    and every j in 0..listed.size {
      every i in 0..j {
        every links: Size {
          if is_within(listed[j], links, roots, children) {
            is_within(listed[i], links, roots, children)
          }
        }
      }
    }
}

pub proof fn has_a_route<Node: Owned, E>(
  route: Route<Node>,
  node: Node,
  links: Int,
  roots: [Node],
  children: fn(Node) -> List<Node> fails E,
) {
  require is_route_to(route, node, roots, children), route.nodes.size <= links + 1
  claim is_within(node, links, roots, children), is_reachable(node, roots, children)
}

pub proof fn route_goes_on<Node: Owned, E>(
  node: Node,
  parent: Node,
  links: Int,
  roots: [Node],
  children: fn(Node) -> List<Node> fails E,
) {
  require is_child(node, parent, children)
  claim if is_within(parent, links - 1, roots, children) { is_within(node, links, roots, children) }
  claim if is_reachable(parent, roots, children) { is_reachable(node, roots, children) }

  prove every route: Route<Node> {
    if is_route_to(route, parent, roots, children) {
      is_reachable(node, roots, children)
        and is_within(node, max(links, route.nodes.size), roots, children)
    }
  } by {
    has_a_route(
      Route { nodes: route.nodes + [node] },
      node,
      max(links, route.nodes.size),
      roots,
      children,
    )
  }
}
