// Carries what's known of the numbered structure over to the outline's lines. None of this is
// compiled.
part of outlines

proof fn is_on_a_line<Node: Key + Owned>(
  explored: Explored<Node>,
  lines: [Line<Node>],
  roots: [Size],
  number: Int,
) {
  require shows_numbers(explored, lines, roots, explored.structure.children[top])
  require is_outline_of(explored, lines), 0 < number <= explored.nodes.size
  decreases number
  claim is_shown(lines, explored.nodes.key_at(number - 1))

  parent = explored.structure.finder(number)
  if parent != top {
    is_on_a_line(explored, lines, roots, parent)
    prove any line in lines {
      line.kind is :home and explored.number_of(line.node) == parent
    }
  }
}

proof fn roots_are_listed<Node: Key + Owned>(
  explored: Explored<Node>,
  layout: Layout,
  lines: [Line<Node>],
  roots: [Size],
) {
  require layout.is_part_of(explored.structure), layout.has_every_link(explored.structure)
  require lines.size == layout.rows.size - 1
  require every i, line in lines { shows_row(explored, layout, line, i + 1) }
  require roots.size == layout.rows[0].children.size
  require every i, root in roots { root + 1 == layout.rows[0].children[i] }
  claim lists_roots(lines, roots)
  claim shows_numbers(explored, lines, roots, explored.structure.children[top])
}

proof fn lines_form_a_tree<Node: Key + Owned>(
  explored: Explored<Node>,
  layout: Layout,
  lines: [Line<Node>],
) {
  require layout.is_part_of(explored.structure), lines.size == layout.rows.size - 1
  require every i, line in lines { shows_row(explored, layout, line, i + 1) }
  claim is_tree(lines)
}

proof fn line_is_no_nearer<Node: Key + Owned>(
  explored: Explored<Node>,
  lines: [Line<Node>],
  at: Int,
) {
  require is_tree(lines), shows_only_links(explored, lines), 0 <= at < lines.size
  decreases at
  claim explored.has_within(lines[at].node, lines[at].depth)

  if lines[at].parent is some(parent) { line_is_no_nearer(explored, lines, parent) }
}

internal proof fn show_the_same<Node: Key + Owned>(
  explored: Explored<Node>,
  a: [Line<Node>],
  b: [Line<Node>],
) {
  require shows_just(explored, a), shows_just(explored, b)
  claim differ_only_in_homes(a, b)
}

// ## Closed nodes

proof fn shown_distance_is_right<Node: Key + Owned>(
  explored: Explored<Node>,
  lines: [Line<Node>],
  node: Node,
  links: Int,
) {
  require is_tree(lines), shows_only_links(explored, lines), shows_every_link(explored, lines)
  decreases max(links + 1, 0)
  claim is_shown_within(lines, node, links) == explored.has_within(node, links)

  if links < 0 { return }
  prove every line in lines {
    is_shown_within(lines, line.node, links - 1) == explored.has_within(line.node, links - 1)
  } by {
    shown_distance_is_right(explored, lines, line.node, links - 1)
  }

  // The link that the search found the node by is shown, and is on a shortest route.
  number = explored.number_of(node)
  if number != top {
    link_is_shown(explored, lines, explored.structure.finder(number), number)
  }
}

proof fn kinds_are_right<Node: Key + Owned>(
  explored: Explored<Node>,
  lines: [Line<Node>],
  collapsed: Set<Node>,
) {
  require is_tree(lines), shows_only_links(explored, lines), shows_every_link(explored, lines)
  require shows_structure(explored, lines), explored.has_right_states(collapsed)
  claim closes_by_the_rules(lines, collapsed, explored.structure.depth_limit)

  if explored.structure.depth_limit is some(limit) {
    prove every line in lines {
      is_shown_within(lines, line.node, limit - 1) == explored.has_within(line.node, limit - 1)
    } by {
      shown_distance_is_right(explored, lines, line.node, limit - 1)
    }
  }
}

// ## Loops

spec fn is_outline_of<Node: Key + Owned>(explored: Explored<Node>, lines: [Line<Node>]) -> Bool {
  shows_structure(explored, lines)
    and has_one_home_each(lines)
    and pointers_lead_home(lines)
    and is_tree(lines)
}

spec fn label_of<Node: Key + Owned>(
  explored: Explored<Node>,
  labels: [Size],
  line: Line<Node>,
) -> Int {
  labels.get(explored.number_of(line.node)) else 0
}

proof fn line_shows_a_link<Node: Key + Owned>(
  explored: Explored<Node>,
  lines: [Line<Node>],
  parent: Int,
  at: Int,
) {
  require is_outline_of(explored, lines), 0 <= at < lines.size, lines[at].parent == parent
  claim lists(
    explored.structure.children[explored.number_of(lines[parent].node)],
    explored.number_of(lines[at].node),
  )
}

proof fn walk_never_rises<Node: Key + Owned>(
  explored: Explored<Node>,
  lines: [Line<Node>],
  labels: [Size],
  from: Int,
  to: Int,
  steps: Int,
) {
  require is_outline_of(explored, lines), are_loop_labels(explored.structure, labels)
  require 0 <= from < lines.size, 0 <= to < lines.size, walks_within(lines, from, to, steps)
  decreases max(steps + 1, 0)
  claim label_of(explored, labels, lines[to]) <= label_of(explored, labels, lines[from])

  prove every at, line in lines {
    if steps_to(line, to) and walks_within(lines, from, at, steps - 1) {
      label_of(explored, labels, lines[to]) <= label_of(explored, labels, lines[from])
    }
  } by {
    walk_never_rises(explored, lines, labels, from, at, steps - 1)
    if lines[to].parent == at { line_shows_a_link(explored, lines, at, to) }
  }
}

proof fn has_a_walk<Node: Owned>(lines: [Line<Node>], from: Int, to: Int, steps: Steps) {
  require walks_within(lines, from, to, steps.count)
  claim can_walk(lines, from, to)
}

proof fn walks_on<Node: Owned>(lines: [Line<Node>], from: Int, at: Int, to: Int) {
  require can_walk(lines, from, at), 0 <= at < lines.size, steps_to(lines[at], to)
  claim can_walk(lines, from, to)

  prove every steps: Steps {
    if walks_within(lines, from, at, steps.count) { can_walk(lines, from, to) }
  } by {
    has_a_walk(lines, from, to, Steps { count: steps.count + 1 })
  }
}

spec fn walks_to_home<Node: Key + Owned>(
  explored: Explored<Node>,
  lines: [Line<Node>],
  from: Int,
  node: Int,
) -> Bool {
  any at, line in lines {
    line.kind is :home and explored.number_of(line.node) == node and can_walk(lines, from, at)
  }
}

proof fn route_can_be_walked<Node: Key + Owned>(
  explored: Explored<Node>,
  lines: [Line<Node>],
  from: Int,
  node: Int,
  links: Int,
) {
  require is_outline_of(explored, lines), 0 <= from < lines.size, lines[from].kind is :home

  spec start = explored.number_of(lines[from].node)

  require leads_within(explored.structure, start, node, links),
    explored.structure.states.get(node) == :expanded
  decreases max(links + 1, 0)

  claim walks_to_home(explored, lines, from, node)

  has_a_walk(lines, from, from, Steps { count: 0 })
  prove every parent, children in explored.structure.children {
    if lists(children, node) and leads_within(explored.structure, start, parent, links - 1) {
      walks_to_home(explored, lines, from, node)
    }
  } by {
    route_can_be_walked(explored, lines, from, parent, links - 1)
    prove every at, line in lines {
      if line.kind is :home
          and explored.number_of(line.node) == parent
          and can_walk(lines, from, at) {
        walks_to_home(explored, lines, from, node)
      }
    } by {
      if children.find_where(child => child == node) is some(i) {
        below = line.children[i]
        walks_on(lines, from, at, below)
        if lines[below].kind is :repeat(home) | :loop(home) { walks_on(lines, from, below, home) }
      }
    }
  }
}

spec fn shares_parent_label<Node: Key + Owned>(
  explored: Explored<Node>,
  lines: [Line<Node>],
  labels: [Size],
  line: Line<Node>,
) -> Bool {
  line.parent is some(parent)
    and parent < lines.size
    and label_of(explored, labels, lines[parent]) == label_of(explored, labels, line)
}

proof fn label_tells_a_loop<Node: Key + Owned>(
  explored: Explored<Node>,
  lines: [Line<Node>],
  labels: [Size],
  at: Int,
  home: Int,
) {
  require is_outline_of(explored, lines),
    are_loop_labels(explored.structure, labels),
    0 <= at < lines.size
  require lines[at].kind is :repeat(target) | :loop(target) and target == home

  spec is_loop = shares_parent_label(explored, lines, labels, lines[at])
  claim can_walk(lines, home, at) == is_loop

  if is_loop and lines[at].parent is some(parent) {
    (from, to) = (explored.number_of(lines[home].node), explored.number_of(lines[parent].node))
    prove leads_to(explored.structure, from, to)
    prove every steps: Steps {
      if leads_within(explored.structure, from, to, steps.count) {
        walks_to_home(explored, lines, home, to)
      }
    } by {
      route_can_be_walked(explored, lines, home, to, steps.count)
    }

    prove walks_to_home(explored, lines, home, to)

    walks_on(lines, home, parent, at)
  } else {
    prove every steps: Steps { not walks_within(lines, home, at, steps.count) } by {
      if lines[at].parent is some(parent) {
        walk_never_rises(explored, lines, labels, home, parent, steps.count - 1)
      }
    }
  }
}

proof fn loops_are_marked<Node: Key + Owned>(
  explored: Explored<Node>,
  layout: Layout,
  lines: [Line<Node>],
  labels: [Size],
) {
  require is_outline_of(explored, lines), are_loop_labels(explored.structure, labels)
  require layout.rows.size == lines.size + 1, layout.rows[0].node == top
  require every i, line in lines {
    shows_row(explored, layout, line, i + 1) and is_marked_by(layout, labels, line, i + 1)
  }

  claim marks_loops(lines)

  prove every at, line in lines {
    if line.kind is :repeat(home) | :loop(home) {
      can_walk(lines, home, at) == (line.kind is :loop(_))
    }
  } by {
    if line.kind is :repeat(target) | :loop(target) {
      label_tells_a_loop(explored, lines, labels, at, target)
    }
  }
}

spec fn is_marked_by<Node: Owned>(
  layout: Layout,
  labels: [Size],
  line: Line<Node>,
  at: Int,
) -> Bool {
  if line.kind is :repeat(_) | :loop(_) {
    layout.rows.get(at) is some(row)
      and row.parent is some(parent)
      and layout.rows.get(parent) is some(above)
      and (line.kind is :loop(_)) == (labels.get(above.node) == labels.get(row.node))
  }
}

// ## Upside down

proof fn is_upturned<Node: Key + Copy + Owned, E>(
  upward: Explored<Node>,
  lines: [Line<Node>],
  target: Node,
  depth_limit: Size?,
  roots: [Node],
  children: fn(Node) -> List<Node> fails E,
  parents_of: fn(Node) -> List<Node> fails E,
) {
  require depth_limit == upward.structure.depth_limit
  require is_reachable(target, roots, children), upward.stands_for([target], parents_of)
  require every each: Node {
    if is_reachable(each, roots, children) {
      parents_of(each) returns listed and are_parents(listed, each, roots, children)
    }
  }

  require is_tree(lines),
    shows_structure(upward, lines),
    shows_every_node(upward, lines),
    shows_only_links(upward, lines)
  require every line in lines { fits(line.depth, depth_limit) }

  claim shows_parents(lines, roots, children)
  claim every line in lines {
    leads_down_within(line.node, target, line.depth, roots, children)
  }

  claim if upward.structure.is_only_cut_off() {
    shows_what_leads_to(lines, target, depth_limit, roots, children)
  }

  prove every node: Node {
    every links: Size {
      if upward.structure.is_only_cut_off()
          and leads_down_within(node, target, links, roots, children)
          and fits(links, depth_limit) {
        upward.has_within(node, links) and is_shown(lines, node)
      }
    }
  } by {
    upward_routes_match(node, target, links, roots, children, parents_of)
    nothing_near_is_missed(upward, node, links, [target], parents_of)
  }

  prove every at, line in lines {
    leads_down_within(line.node, target, line.depth, roots, children)
  } by {
    line_is_no_nearer(upward, lines, at)
    distance_is_enough(upward, line.node, line.depth, [target], parents_of)
  }

  prove every line in lines {
    if line.kind is :cut_off {
      any parent: Node {
        is_reachable(parent, roots, children) and is_child(line.node, parent, children)
      }
    }
  } by {
    if parents_of(line.node) returns above {
      lists_each_parent(above, line.node, above[0], roots, children)
    }
  }

  prove every line in lines {
    parents_of(line.node) returns listed
      and counts_hidden(line, listed.size)
      and if line.kind is :home { shows(lines, line.children, listed) }
  }
}
