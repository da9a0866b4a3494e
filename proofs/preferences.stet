// Carries what `homes.choose` claims of numbered links over to the caller's preferences. None of
// this is compiled.
part of outlines

spec fn number_above<Node: Key + Owned>(
  explored: Explored<Node>,
  lines: [Line<Node>],
  line: Line<Node>,
) -> Int {
  if line.parent is some(at) and at < lines.size { explored.number_of(lines[at].node) } else { top }
}

spec fn shows_link<Node: Key + Owned>(
  explored: Explored<Node>,
  lines: [Line<Node>],
  parent: Int,
  node: Int,
) -> Bool {
  any line in lines {
    explored.number_of(line.node) == node and number_above(explored, lines, line) == parent
  }
}

spec fn shows_only_links<Node: Key + Owned>(explored: Explored<Node>, lines: [Line<Node>]) -> Bool {
  every line in lines {
    explored.number_of(line.node) > 0
      and lists(
        explored.structure.children[number_above(explored, lines, line)],
        explored.number_of(line.node),
      )
  }
}

spec fn shows_every_link<Node: Key + Owned>(explored: Explored<Node>, lines: [Line<Node>]) -> Bool {
  opaque

  every parent, children in explored.structure.children {
    every child in children { shows_link(explored, lines, parent, child) }
  }
}

spec fn has_homes_under<Node: Key + Owned>(
  explored: Explored<Node>,
  lines: [Line<Node>],
  parents: [Size?],
) -> Bool {
  parents.size == explored.structure.children.size and every line in lines {
    if line.kind is :home {
      parents[explored.number_of(line.node)] == number_above(explored, lines, line)
    }
  }
}

spec fn expands_all<Node: Key + Owned>(explored: Explored<Node>, lines: [Line<Node>]) -> Bool {
  every at in 0..explored.nodes.size {
    is_expanded(lines, explored.nodes.key_at(at)) != explored.structure.is_closed(at + 1)
  }
}

proof fn links_are_shown<Node: Key + Owned>(
  explored: Explored<Node>,
  lines: [Line<Node>],
  roots: [Size],
) {
  require is_outline_of(explored, lines),
    shows_every_node(explored, lines),
    lists_roots(lines, roots)
  require shows_numbers(explored, lines, roots, explored.structure.children[top])
  claim shows_only_links(explored, lines),
    shows_every_link(explored, lines),
    expands_all(explored, lines)

  prove expands_all(explored, lines)
  prove every at, line in lines {
    lists(
      explored.structure.children[number_above(explored, lines, line)],
      explored.number_of(line.node),
    )
  } by {
    if line.parent is some(parent) { line_shows_a_link(explored, lines, parent, at) }
  }

  prove every parent, children in explored.structure.children {
    every i, child in children { shows_link(explored, lines, parent, child) }
  } by {
    if parent == top {
      prove explored.number_of(lines[roots[i]].node) == child
    } else {
      home = place_of(lines, explored.nodes.key_at(parent - 1))
      prove lines[home].kind is :home and explored.number_of(lines[home].node) == parent
      below = lines[lines[home].children[i]]
      prove explored.number_of(below.node) == child and below.parent == home
    }
  }
}

// The index of a node's home, or of any of its lines if it has none.
spec fn place_of<Node: Owned>(lines: [Line<Node>], node: Node) -> Int {
  opaque

  claim if is_shown(lines, node) {
    0 <= result < lines.size and identical(lines[result].node, node)
  }

  claim if is_expanded(lines, node) { 0 <= result < lines.size and lines[result].kind is :home }

  if lines.find_where(line => line.kind is :home and identical(line.node, node)) is some(home) {
    return home
  }

  lines.find_where(line => identical(line.node, node)) else 0
}

proof fn same_links_are_shown<Node: Key + Owned>(
  explored: Explored<Node>,
  lines: [Line<Node>],
  other: [Line<Node>],
) {
  require shows_only_links(explored, lines),
    shows_every_link(explored, lines),
    has_links_of(other, lines),
    has_links_of(lines, other)
  claim shows_only_links(explored, other), shows_every_link(explored, other)
}

proof fn link_is_shown<Node: Key + Owned>(
  explored: Explored<Node>,
  lines: [Line<Node>],
  parent: Int,
  child: Int,
) {
  require shows_every_link(explored, lines),
    0 <= parent < explored.structure.children.size,
    lists(explored.structure.children[parent], child)
  claim shows_link(explored, lines, parent, child)
}

spec fn is_arrangement<Node: Key + Owned>(explored: Explored<Node>, lines: [Line<Node>]) -> Bool {
  is_tree(lines)
    and has_one_home_each(lines)
    and shows_only_links(explored, lines)
    and shows_every_link(explored, lines)
    and every line in lines { fits(line.depth, explored.structure.depth_limit) }
}

spec fn line_of<Node: Key + Owned>(
  explored: Explored<Node>,
  lines: [Line<Node>],
  node: Int,
) -> Int {
  if 0 < node <= explored.nodes.size {
    place_of(lines, explored.nodes.key_at(node - 1))
  } else {
    -1
  }
}

// Where these lines put each node. One that's closed has no home, so it stays under its parent in
// `parents`.
spec fn plan_of<Node: Key + Owned>(
  explored: Explored<Node>,
  lines: [Line<Node>],
  parents: [Size?],
) -> Plan {
  require parents.size == explored.structure.children.size

  Plan {
    parents: range_list(0, parents.size)
      .map(node => planned_parent(explored, lines, parents, node)),
    depths: range_list(0, parents.size).map(node => planned_depth(explored, lines, node)),
  }
}

spec fn planned_parent<Node: Key + Owned>(
  explored: Explored<Node>,
  lines: [Line<Node>],
  parents: [Size?],
  node: Int,
) -> Int {
  if 0 <= node < explored.structure.states.size
      and explored.structure.is_closed(node)
      and 0 <= node < parents.size {
    return parents[node] else top
  }

  if lines.get(line_of(explored, lines, node)) is some(line) {
    number_above(explored, lines, line)
  } else {
    top
  }
}

spec fn planned_depth<Node: Key + Owned>(
  explored: Explored<Node>,
  lines: [Line<Node>],
  node: Int,
) -> Int {
  if 0 <= node < explored.structure.states.size and explored.structure.is_closed(node) {
    return explored.structure.depth_limit else lines.size
  }

  if lines.get(line_of(explored, lines, node)) is some(line) { line.depth } else { -1 }
}

proof fn planned_node_fits<Node: Key + Owned>(
  explored: Explored<Node>,
  lines: [Line<Node>],
  node: Int,
) {
  require is_arrangement(explored, lines), 0 <= node < explored.structure.children.size
  claim explored.structure.fits_at(node, planned_depth(explored, lines, node))

  if node != top and explored.structure.children[node].first() is some(child) {
    link_is_shown(explored, lines, node, child)
    prove is_expanded(lines, explored.nodes.key_at(node - 1))
  }
}

spec fn is_planned_well<Node: Key + Owned>(
  explored: Explored<Node>,
  lines: [Line<Node>],
  parents: [Size?],
  node: Int,
) -> Bool {
  parent = planned_parent(explored, lines, parents, node)
  depth = planned_depth(explored, lines, node)
  0 <= parent < explored.structure.children.size
    and lists(explored.structure.children[parent], node)
    and 0 <= depth
    and planned_depth(explored, lines, parent) < depth
    and explored.structure.fits_at(node, depth)
}

proof fn is_no_deeper_than_its_index<Node: Owned>(lines: [Line<Node>], at: Int) {
  require is_tree(lines), 0 <= at < lines.size
  decreases at
  claim lines[at].depth <= at

  if lines[at].parent is some(parent) { is_no_deeper_than_its_index(lines, parent) }
}

proof fn node_is_planned_well<Node: Key + Owned>(
  explored: Explored<Node>,
  lines: [Line<Node>],
  parents: [Size?],
  node: Int,
) {
  require is_arrangement(explored, lines),
    explored.structure.allows_parents(parents),
    0 < node < parents.size
  claim is_planned_well(explored, lines, parents, node)

  planned_node_fits(explored, lines, node)
  prove every at, line in lines { line.depth <= at } by { is_no_deeper_than_its_index(lines, at) }
  if not explored.structure.is_closed(node) {
    link_is_shown(explored, lines, explored.structure.finder(node), node)
  }
}

proof fn arrangement_is_a_plan<Node: Key + Owned>(
  explored: Explored<Node>,
  lines: [Line<Node>],
  parents: [Size?],
) {
  require is_arrangement(explored, lines), explored.structure.allows_parents(parents)
  claim explored.structure.allows(plan_of(explored, lines, parents))

  prove every node in 1..parents.size { is_planned_well(explored, lines, parents, node) } by {
    node_is_planned_well(explored, lines, parents, node)
  }
}

proof fn plan_has_what_is_honored<Node: Key + Owned>(
  explored: Explored<Node>,
  lines: [Line<Node>],
  parents: [Size?],
  link: Link,
  node: Node,
  parent: Node,
) {
  require has_one_home_each(lines), parents.size == explored.structure.children.size
  require 0 < link.node,
    link.node == explored.number_of(node),
    link.parent == explored.number_of(parent)
  claim if honors(lines, node, parent) and not explored.structure.is_closed(link.node) {
    plan_of(explored, lines, parents).has(link)
  }
}

proof fn chosen_link_is_honored<Node: Key + Owned>(
  explored: Explored<Node>,
  lines: [Line<Node>],
  parents: [Size?],
  node: Node,
  parent: Node,
) {
  require shows_only_links(explored, lines),
    expands_all(explored, lines),
    has_homes_under(explored, lines, parents)

  spec number = explored.number_of(node)
  claim is_expanded(lines, node) == (number != top and not explored.structure.is_closed(number))
  claim honors(lines, node, parent)
    == (is_expanded(lines, node)
      and explored.number_of(parent) != top
      and parents[number] == explored.number_of(parent))
}

proof fn preference_was_outranked<Node: Key + Owned>(
  explored: Explored<Node>,
  lines: [Line<Node>],
  other: [Line<Node>],
  parents: [Size?],
  preferred: Map<Node, Node>,
  links: [Link],
  rank: Int,
) {
  require shows_only_links(explored, lines),
    expands_all(explored, lines),
    has_homes_under(explored, lines, parents)
  require are_preferred_links(explored, preferred, preferred.size, links)
  require every at in 0..links.size {
    homes.is_honored_or_outranked(explored.structure, parents, links, at)
  }

  spec plan = plan_of(explored, other, parents)

  require has_one_home_each(other),
    shows_only_links(explored, other),
    explored.structure.allows(plan)
  require does_better(other, lines, preferred, rank), is_expanded(lines, preferred.key_at(rank))

  claim any earlier in 0..rank { does_better(lines, other, preferred, earlier) }

  (node, parent) = (preferred.key_at(rank), preferred.value_at(rank))
  chosen_link_is_honored(explored, lines, parents, node, parent)
  prove explored.number_of(parent) != top
  if links.find_where(link => rank_of(explored, preferred, link) == rank) is some(at) {
    plan_has_what_is_honored(explored, other, parents, links[at], node, parent)
    prove homes.is_honored_or_outranked(explored.structure, parents, links, at)
    prove any i in 0..at {
      homes.uses_link(parents, links[i]) and not plan.has(links[i])
    }

    prove every i in 0..at {
      if homes.uses_link(parents, links[i]) and not plan.has(links[i]) {
        does_better(lines, other, preferred, rank_of(explored, preferred, links[i]))
      }
    } by {
      earlier = rank_of(explored, preferred, links[i])
      chosen_link_is_honored(
        explored,
        lines,
        parents,
        preferred.key_at(earlier),
        preferred.value_at(earlier),
      )
      plan_has_what_is_honored(
        explored,
        other,
        parents,
        links[i],
        preferred.key_at(earlier),
        preferred.value_at(earlier),
      )
    }
  }
}

proof fn preferences_are_honored<Node: Key + Owned>(
  explored: Explored<Node>,
  lines: [Line<Node>],
  parents: [Size?],
  preferred: Map<Node, Node>,
  links: [Link],
) {
  require shows_only_links(explored, lines),
    shows_every_link(explored, lines),
    expands_all(explored, lines)
  require has_homes_under(explored, lines, parents), explored.structure.allows_parents(parents)
  require are_preferred_links(explored, preferred, preferred.size, links)
  require every at in 0..links.size {
    homes.is_honored_or_outranked(explored.structure, parents, links, at)
  }

  claim honors_all_it_can(lines, preferred, explored.structure.depth_limit)

  prove every other: List<Line<Node>> {
    every rank in 0..preferred.size {
      if is_rearrangement(other, lines, explored.structure.depth_limit)
          and is_expanded(lines, preferred.key_at(rank))
          and does_better(other, lines, preferred, rank) {
        any earlier in 0..rank { does_better(lines, other, preferred, earlier) }
      }
    }
  } by {
    same_links_are_shown(explored, lines, other)
    arrangement_is_a_plan(explored, other, parents)
    preference_was_outranked(explored, lines, other, parents, preferred, links, rank)
  }
}

proof fn reason_is_true<Node: Key + Owned>(
  explored: Explored<Node>,
  lines: [Line<Node>],
  choice: homes.Choice,
  node: Node,
  parent: Node,
) {
  require shows_only_links(explored, lines),
    shows_every_link(explored, lines),
    expands_all(explored, lines),
    has_homes_under(explored, lines, choice.parents)
  require if explored.link(parent, node) is some(link) {
    choice.missing_links.has(link) != explored.structure.has_link(link)
  }

  claim reason_against(explored, choice, node, parent) == true_reason(lines, node, parent)
}

proof fn reasons_are_true<Node: Key + Owned>(
  explored: Explored<Node>,
  lines: [Line<Node>],
  choice: homes.Choice,
  preferred: Map<Node, Node>,
  links: [Link],
  overruled: [Overruled<Node>],
) {
  require shows_only_links(explored, lines),
    shows_every_link(explored, lines),
    expands_all(explored, lines),
    has_homes_under(explored, lines, choice.parents)
  require are_preferred_links(explored, preferred, preferred.size, links)
  require every link in links {
    choice.missing_links.has(link) != explored.structure.has_link(link)
  }

  require lists_reasons(explored, choice, preferred, preferred.size, overruled)
  claim reports(overruled, lines, preferred)

  prove every rank in 0..preferred.size {
    reason_against(explored, choice, preferred.key_at(rank), preferred.value_at(rank))
      == true_reason(lines, preferred.key_at(rank), preferred.value_at(rank))
  } by {
    reason_is_true(explored, lines, choice, preferred.key_at(rank), preferred.value_at(rank))
  }
}

proof fn roots_are_kept<Node: Key + Owned>(
  explored: Explored<Node>,
  layout: Layout,
  lines: [Line<Node>],
  parents: [Size?],
  preferred: Map<Node, Node>,
  links: [Link],
) {
  require shows_only_links(explored, lines),
    expands_all(explored, lines),
    has_homes_under(explored, lines, parents)
  require pointers_lead_home(lines), is_tree(lines)
  require layout.rows.size == lines.size + 1, layout.rows[0].node == top
  require layout.has_earliest_homes(parents)
  require every i, line in lines { shows_row(explored, layout, line, i + 1) }
  require are_preferred_links(explored, preferred, preferred.size, links)
  require homes.puts_roots_under_top(explored.structure, parents, links)
  claim keeps_roots_at_top(lines, preferred)
}
