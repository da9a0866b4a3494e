// Turns the caller's preferred parents into links, and reports those that weren't honored.
part of outlines

// Leaves out a preference if either of its nodes wasn't found.
fn preferred_links<Node: Key + Copy + Owned>(
  explored: Explored<Node>,
  preferred_parents: Map<Node, Node>,
) -> List<Link> {
  claim are_for_different_nodes(result)
  claim are_preferred_links(explored, preferred_parents, preferred_parents.size, result)

  var links = List<Link>()
  for rank in 0..preferred_parents.size {
    invariant are_preferred_links(explored, preferred_parents, rank, links)

    if explored.link(preferred_parents.value_at(rank), preferred_parents.key_at(rank))
        is some(link) {
      prove rank_of(explored, preferred_parents, link) == rank
      links.push(link)
    }
  }

  links
}

fn overruled_of<Node: Key + Copy + Owned>(
  explored: Explored<Node>,
  choice: homes.Choice,
  preferred_parents: Map<Node, Node>,
) -> List<Overruled<Node>> {
  preferred_parents.filter_map((node, parent) => {
    Overruled { node, parent, reason: try reason_against(explored, choice, node, parent) }
  })
}

// Returns none if the preference was honored.
fn reason_against<Node: Key + Owned>(
  explored: Explored<Node>,
  choice: homes.Choice,
  node: Node,
  parent: Node,
) -> Reason? {
  number = explored.number(node) else return :no_home
  if explored.structure.is_cut_off[number] { return :no_home }
  link = explored.link(parent, node) else return :no_link
  if choice.parents[number] == link.parent { return none }
  if choice.missing_links.has(link) { :no_link } else { :would_cut_off }
}

// The claims above are written in terms of these definitions, which are never compiled.

// The position in the map of the preference for this link's node.
spec fn rank_of<Node: Key + Owned>(
  explored: Explored<Node>,
  preferred_parents: Map<Node, Node>,
  link: Link,
) -> Int {
  if not 0 < link.node <= explored.nodes.size { return -1 }
  preferred_parents.position(explored.nodes.key_at(link.node - 1)) else -1
}

// The links stand for the first `end` preferences, in order.
spec fn are_preferred_links<Node: Key + Owned>(
  explored: Explored<Node>,
  preferred_parents: Map<Node, Node>,
  end: Int,
  links: [Link],
) -> Bool {
  end <= preferred_parents.size
    and (every j, link in links {
      rank = rank_of(explored, preferred_parents, link)
      0 <= rank < end
        and link.parent != top
        and link.parent == explored.number_of(preferred_parents.value_at(rank))
        and every i in 0..j { rank_of(explored, preferred_parents, links[i]) < rank }
    })
    and every rank in 0..end {
      if explored.number_of(preferred_parents.key_at(rank)) != top
          and explored.number_of(preferred_parents.value_at(rank)) != top {
        any link in links { rank_of(explored, preferred_parents, link) == rank }
      }
    }
}
