// The words that claims use for the caller's own structure. None of this is compiled.

pub spec fn is_among<Node: Owned>(node: Node, nodes: [Node]) -> Bool {
  any each in nodes { identical(each, node) }
}

pub spec fn is_child<Node: Owned, E>(
  node: Node,
  parent: Node,
  children: fn(Node) -> List<Node> fails E,
) -> Bool {
  children(parent) returns found and is_among(node, found)
}

// Whether at most this many links lead from a root to the node.
pub spec fn is_within<Node: Owned, E>(
  node: Node,
  links: Int,
  roots: [Node],
  children: fn(Node) -> List<Node> fails E,
) -> Bool {
  decreases max(links + 1, 0)

  links >= 0
    and (is_among(node, roots) or any parent: Node {
      is_within(parent, links - 1, roots, children) and is_child(node, parent, children)
    })
}
