// Turns the caller's preferred parents into links, and reports those that weren't honored.
part of outlines

// Leaves out a preference if either of its nodes wasn't found.
fn preferred_links<Node: Key + Copy + Owned>(
  explored: Explored<Node>,
  preferred_parents: Map<Node, Node>,
) -> List<Link> {
  claim are_for_different_nodes(result)
  claim are_preferred_links(explored, preferred_parents, preferred_parents.size, result)

  var links = List<Link>()
  for rank in 0..preferred_parents.size {
    invariant are_preferred_links(explored, preferred_parents, rank, links)

    if explored.link(preferred_parents.value_at(rank), preferred_parents.key_at(rank))
        is some(link) {
      links.push(link)
    }
  }

  links
}

fn overruled_of<Node: Key + Copy + Owned>(
  explored: Explored<Node>,
  choice: homes.Choice,
  preferred_parents: Map<Node, Node>,
) -> List<Overruled<Node>> {
  proved require choice.parents.size == explored.structure.children.size
  claim lists_reasons(explored, choice, preferred_parents, preferred_parents.size, result)

  var overruled = List<Overruled<Node>>()
  for rank in 0..preferred_parents.size {
    node = preferred_parents.key_at(rank)
    parent = preferred_parents.value_at(rank)
    reason = reason_against(explored, choice, node, parent) else continue
    overruled.push(Overruled { node, parent, reason })
  }

  overruled
}

// Returns none if the preference was honored.
fn reason_against<Node: Key + Owned>(
  explored: Explored<Node>,
  choice: homes.Choice,
  node: Node,
  parent: Node,
) -> Reason? {
  number = explored.number(node) else return :no_home
  if explored.structure.is_closed(number) { return :no_home }
  link = explored.link(parent, node) else return :no_link
  if choice.parents[number] == link.parent { return none }
  if choice.missing_links.has(link) { :no_link } else { :would_cut_off }
}

// The claims above are written in terms of these definitions, which are never compiled.

// The position in the map of the preference for this link's node.
spec fn rank_of<Node: Key + Owned>(
  explored: Explored<Node>,
  preferred_parents: Map<Node, Node>,
  link: Link,
) -> Int {
  if not 0 < link.node <= explored.nodes.size { return -1 }
  preferred_parents.position(explored.nodes.key_at(link.node - 1)) else -1
}

// The links stand for the first `end` preferences, in order.
spec fn are_preferred_links<Node: Key + Owned>(
  explored: Explored<Node>,
  preferred_parents: Map<Node, Node>,
  end: Int,
  links: [Link],
) -> Bool {
  end <= preferred_parents.size
    and (every j, link in links {
      rank = rank_of(explored, preferred_parents, link)
      0 <= rank < end
        and link.parent != top
        and link.parent == explored.number_of(preferred_parents.value_at(rank))
        and every i in 0..j { rank_of(explored, preferred_parents, links[i]) < rank }
    })
    and every rank in 0..end {
      if explored.number_of(preferred_parents.key_at(rank)) != top
          and explored.number_of(preferred_parents.value_at(rank)) != top {
        any link in links { rank_of(explored, preferred_parents, link) == rank }
      }
    }
}

spec fn lists_reasons<Node: Key + Owned>(
  explored: Explored<Node>,
  choice: homes.Choice,
  preferred: Map<Node, Node>,
  end: Int,
  overruled: [Overruled<Node>],
) -> Bool {
  end <= preferred.size
    and choice.parents.size == explored.structure.children.size
    and (every each in overruled {
      preferred.position(each.node) is some(rank)
        and identical(preferred.value_at(rank), each.parent)
        and reason_against(explored, choice, each.node, each.parent) == each.reason
    })
    and every rank in 0..end {
      reason_against(explored, choice, preferred.key_at(rank), preferred.value_at(rank)) is none
        or any each in overruled { identical(each.node, preferred.key_at(rank)) }
    }
}
