// Why the distances in structure.stet are the caller's own. None of this is compiled.
part of structure

proof fn one_more_node(links: [List<Size>], distances: [Int], children: [Size], size: Int) {
  require are_distances(links, distances), 0 < links.size < distances.size <= size
  require every distance in distances { distance <= distances[links.size] + 1 }
  require every child in children { 0 < child < size }
  require every node in distances.size..size { lists(children, node) }
  claim are_distances(links + [children], extended(distances, size, distances[links.size] + 1))
}

pub proof fn distance_is_enough<Node: Key + Owned, E>(
  explored: Explored<Node>,
  node: Node,
  links: Int,
  roots: [Node],
  children: fn(Node) -> List<Node> fails E,
) {
  require explored.stands_for(roots, children), explored.has_within(node, links)
  decreases max(links + 1, 0)
  claim is_within(node, links, roots, children), is_reachable(node, roots, children)

  structure = explored.structure
  number = (explored.nodes.position(node) else 0) + 1
  parent = structure.finder(number)
  if parent != top {
    distance_is_enough(explored, explored.nodes.key_at(parent - 1), links - 1, roots, children)
    route_goes_on(node, explored.nodes.key_at(parent - 1), links, roots, children)
  } else {
    has_a_route(Route { nodes: [node] }, node, links, roots, children)
  }
}

pub proof fn nothing_near_is_missed<Node: Key + Owned, E>(
  explored: Explored<Node>,
  node: Node,
  links: Int,
  roots: [Node],
  children: fn(Node) -> List<Node> fails E,
) {
  require explored.stands_for(roots, children), is_within(node, links, roots, children)
  require explored.structure.is_only_cut_off()
  require if explored.structure.depth_limit is some(limit) { links <= limit }
  claim explored.has_within(node, links)

  prove every route: Route<Node> {
    if is_route_to(route, node, roots, children) and route.nodes.size <= links + 1 {
      explored.has_within(node, links)
    }
  } by {
    route_is_found(explored, route, node, route.nodes.size - 1, roots, children)
  }
}

proof fn route_is_found<Node: Key + Owned, E>(
  explored: Explored<Node>,
  route: Route<Node>,
  node: Node,
  at: Int,
  roots: [Node],
  children: fn(Node) -> List<Node> fails E,
) {
  require explored.stands_for(roots, children),
    is_route_to(route, node, roots, children),
    0 <= at < route.nodes.size
  require explored.structure.is_only_cut_off()
  require if explored.structure.depth_limit is some(limit) { at <= limit }
  decreases at
  claim explored.has_within(route.nodes[at], at)

  if at > 0 {
    route_is_found(explored, route, node, at - 1, roots, children)
    child_is_found(explored, route.nodes[at], route.nodes[at - 1], roots, children)
  }
}

proof fn child_is_found<Node: Key + Owned, E>(
  explored: Explored<Node>,
  node: Node,
  parent: Node,
  roots: [Node],
  children: fn(Node) -> List<Node> fails E,
) {
  spec number = explored.number_of(parent)

  require explored.stands_for(roots, children), is_child(node, parent, children)
  require number != top, not explored.structure.is_closed(number)

  claim lists(explored.structure.children[number], explored.number_of(node))
}

pub proof fn finds_what_is_reachable<Node: Key + Owned, E>(
  explored: Explored<Node>,
  node: Node,
  roots: [Node],
  children: fn(Node) -> List<Node> fails E,
) {
  require explored.stands_for(roots, children), explored.structure.depth_limit is none
  require explored.structure.is_only_cut_off()
  claim is_reachable(node, roots, children) == explored.nodes.has(node)

  if explored.nodes.has(node) {
    distance_is_enough(explored, node, explored.nodes.size, roots, children)
  }

  prove every route: Route<Node> {
    if is_route_to(route, node, roots, children) { explored.nodes.has(node) }
  } by {
    route_is_found(explored, route, node, route.nodes.size - 1, roots, children)
  }
}
