// The definitions that the package's claims are written in. None of this is compiled.
part of outlines

spec fn has_one_home_each<Node: Owned>(lines: [Line<Node>]) -> Bool {
  every i, line in lines {
    every j in 0..i {
      if line.kind is :home and lines[j].kind is :home { not identical(line.node, lines[j].node) }
    }
  }
}

spec fn pointers_lead_home<Node: Owned>(lines: [Line<Node>]) -> Bool {
  every line in lines {
    match line.kind {
      :repeat(home) | :loop(home) =>
        home < lines.size and lines[home].kind is :home and identical(lines[home].node, line.node)
      :home | :collapsed | :cut_off | :no_room => true
    }
  }
}

// A pointer is marked as a loop exactly when a reader who follows it can get back to it.
spec fn marks_loops<Node: Owned>(lines: [Line<Node>]) -> Bool {
  opaque

  every at, line in lines {
    match line.kind {
      :repeat(home) => not can_walk(lines, home, at)
      :loop(home) => can_walk(lines, home, at)
      :home | :collapsed | :cut_off | :no_room => true
    }
  }
}

spec fn can_walk<Node: Owned>(lines: [Line<Node>], from: Int, to: Int) -> Bool {
  any steps: Steps { walks_within(lines, from, to, steps.count) }
}

spec fn walks_within<Node: Owned>(lines: [Line<Node>], from: Int, to: Int, steps: Int) -> Bool {
  decreases max(steps + 1, 0)

  steps >= 0
    and (from == to or any at, line in lines {
      steps_to(line, to) and walks_within(lines, from, at, steps - 1)
    })
}

// A reader goes down from a line to one that's under it, or from a pointer to its home.
spec fn steps_to<Node: Owned>(line: Line<Node>, to: Int) -> Bool {
  (any child in line.children { child == to })
    or (line.kind is :repeat(home) | :loop(home) and home == to)
}

// Each line is a root's, or is listed once by its parent, which is a home one level above it.
spec fn is_tree<Node: Owned>(lines: [Line<Node>]) -> Bool {
  every at, line in lines {
    (if line.parent is some(parent) {
      parent < at
        and lines[parent].kind is :home
        and lines[parent].children.has(at)
        and line.depth == lines[parent].depth + 1
    } else {
      line.depth == 0
    })
      and every i, child in line.children {
        child < lines.size
          and lines[child].parent == at
          and (i == 0 or line.children[i - 1] < child)
      }
  }
}

// The lines at `indexes` show exactly these nodes, in order.
spec fn shows<Node: Owned>(lines: [Line<Node>], indexes: [Size], nodes: [Node]) -> Bool {
  indexes.size == nodes.size
    and every i, at in indexes { at < lines.size and identical(lines[at].node, nodes[i]) }
}

// `roots` has each line that has no parent, once.
spec fn lists_roots<Node: Owned>(lines: [Line<Node>], roots: [Size]) -> Bool {
  (every at, line in lines {
    if line.parent is none { roots.has(at) }
  })
    and every i, at in roots {
      at < lines.size and lines[at].parent is none and (i == 0 or roots[i - 1] < at)
    }
}

spec fn fits(amount: Int, limit: Size?) -> Bool {
  if limit is some(most) { amount <= most }
}

spec fn is_shown<Node: Owned>(lines: [Line<Node>], node: Node) -> Bool {
  any line in lines { identical(line.node, node) }
}

spec fn is_expanded<Node: Owned>(lines: [Line<Node>], node: Node) -> Bool {
  any line in lines { line.kind is :home and identical(line.node, node) }
}

spec fn is_closed(kind: Kind) -> Bool { kind is :collapsed | :cut_off | :no_room }

// All the lines of a closed node are of the same kind, so it has no home and nothing points to it.
spec fn closed_lines_agree<Node: Owned>(lines: [Line<Node>]) -> Bool {
  opaque

  every line in lines {
    every other in lines {
      if is_closed(line.kind) and identical(line.node, other.node) { other.kind == line.kind }
    }
  }
}

// A closed line hides all of its node's links, of which there must be some. No other hides any.
spec fn counts_hidden<Node: Owned>(line: Line<Node>, links: Int) -> Bool {
  if is_closed(line.kind) { links > 0 and line.hidden == links } else { line.hidden == 0 }
}

// A node with children is collapsed if it's in the set, or else cut off if it's at the depth limit.
spec fn closes_by_the_rules<Node: Key + Owned>(
  lines: [Line<Node>],
  collapsed: Set<Node>,
  depth_limit: Size?,
) -> Bool {
  opaque

  every line in lines {
    is_collapsed = collapsed.has(line.node)
    is_at_limit = depth_limit is some(limit) and not is_shown_within(lines, line.node, limit - 1)
    match line.kind {
      :home => line.children.size == 0 or not (is_collapsed or is_at_limit)
      :repeat(_) | :loop(_) => true
      :collapsed => is_collapsed
      :cut_off => is_at_limit and not is_collapsed
      :no_room => not (is_collapsed or is_at_limit)
    }
  }
}

// Only the roots' lines can pass the limit, and a node has no room only if its links would.
spec fn keeps_line_limit<Node: Owned>(
  lines: [Line<Node>],
  roots: [Size],
  line_limit: Size?,
) -> Bool {
  (fits(lines.size, line_limit) or lines.size == roots.size) and every line in lines {
    if line.kind is :no_room { not fits(lines.size + line.hidden, line_limit) }
  }
}

// Whether at most this many shown links lead from a root to the node. Only expanded nodes show any.
spec fn is_shown_within<Node: Owned>(lines: [Line<Node>], node: Node, links: Int) -> Bool {
  decreases max(links + 1, 0)

  links >= 0 and any line in lines {
    identical(line.node, node)
      and if line.parent is some(at) {
        at < lines.size and is_shown_within(lines, lines[at].node, links - 1)
      }
  }
}

spec fn is_under<Node: Owned>(lines: [Line<Node>], line: Line<Node>, parent: Node) -> Bool {
  line.parent is some(at) and at < lines.size and identical(lines[at].node, parent)
}

spec fn honors<Node: Owned>(lines: [Line<Node>], node: Node, parent: Node) -> Bool {
  any line in lines {
    line.kind is :home and identical(line.node, node) and is_under(lines, line, parent)
  }
}

// A root's own line is only a pointer if it leads to an earlier top-level line, or if the root is
// under its preferred parent.
spec fn keeps_roots_at_top<Node: Key + Owned>(
  lines: [Line<Node>],
  preferred: Map<Node, Node>,
) -> Bool {
  opaque

  every at, line in lines {
    if line.parent is none and line.kind is :repeat(home) | :loop(home) {
      (home < at and lines[home].parent is none)
        or (preferred.get(line.node) is some(parent) and honors(lines, line.node, parent))
    }
  }
}

// If a node's home isn't under its preferred parent, then any other arrangement that puts it there
// gives up an earlier preference that this one honors.
spec fn honors_all_it_can<Node: Key + Owned>(
  lines: [Line<Node>],
  preferred: Map<Node, Node>,
  depth_limit: Size?,
) -> Bool {
  opaque

  every other: List<Line<Node>> {
    every rank in 0..preferred.size {
      if is_rearrangement(other, lines, depth_limit)
          and is_expanded(lines, preferred.key_at(rank))
          and does_better(other, lines, preferred, rank) {
        any earlier in 0..rank { does_better(lines, other, preferred, earlier) }
      }
    }
  }
}

// `a` honors the preference at this position in the map, and `b` doesn't.
spec fn does_better<Node: Key + Owned>(
  a: [Line<Node>],
  b: [Line<Node>],
  preferred: Map<Node, Node>,
  rank: Int,
) -> Bool {
  0 <= rank < preferred.size
    and honors(a, preferred.key_at(rank), preferred.value_at(rank))
    and not honors(b, preferred.key_at(rank), preferred.value_at(rank))
}

// `other` shows the same roots and links within the limit, so it has cut nothing off.
spec fn is_rearrangement<Node: Owned>(
  other: [Line<Node>],
  lines: [Line<Node>],
  depth_limit: Size?,
) -> Bool {
  is_tree(other)
    and has_one_home_each(other)
    and has_links_of(other, lines)
    and has_links_of(lines, other)
    and every line in other { fits(line.depth, depth_limit) }
}

// Both have the same nodes and links on as many lines, and close the same nodes in the same way.
internal spec fn differ_only_in_homes<Node: Owned>(a: [Line<Node>], b: [Line<Node>]) -> Bool {
  a.size == b.size and has_links_of(a, b) and has_links_of(b, a) and every line in a {
    every other in b {
      if identical(line.node, other.node) and (is_closed(line.kind) or is_closed(other.kind)) {
        line.kind == other.kind and line.hidden == other.hidden
      }
    }
  }
}

spec fn has_links_of<Node: Owned>(lines: [Line<Node>], other: [Line<Node>]) -> Bool {
  opaque

  every wanted in other {
    any line in lines { is_same_link(lines, line, other, wanted) }
  }
}

spec fn is_same_link<Node: Owned>(
  lines: [Line<Node>],
  line: Line<Node>,
  other: [Line<Node>],
  wanted: Line<Node>,
) -> Bool {
  identical(line.node, wanted.node)
    and if wanted.parent is some(at) {
      at < other.size and is_under(lines, line, other[at].node)
    } else {
      line.parent is none
    }
}

// `overruled` has just the preferences that weren't honored, each with its reason.
spec fn reports<Node: Key + Owned>(
  overruled: [Overruled<Node>],
  lines: [Line<Node>],
  preferred: Map<Node, Node>,
) -> Bool {
  opaque

  (every each in overruled {
    preferred.get(each.node) is some(parent)
      and identical(parent, each.parent)
      and true_reason(lines, each.node, parent) == each.reason
  })
    and every rank in 0..preferred.size {
      honors(lines, preferred.key_at(rank), preferred.value_at(rank))
        or any each in overruled { identical(each.node, preferred.key_at(rank)) }
    }
}

spec fn true_reason<Node: Owned>(lines: [Line<Node>], node: Node, parent: Node) -> Reason? {
  if honors(lines, node, parent) { return none }
  if not is_expanded(lines, node) { return :no_home }
  is_linked = any line in lines { identical(line.node, node) and is_under(lines, line, parent) }
  if is_linked { :would_cut_off } else { :no_link }
}

spec fn shows_parents<Node: Owned, E>(
  lines: [Line<Node>],
  roots: [Node],
  children: fn(Node) -> List<Node> fails E,
) -> Bool {
  opaque

  every line in lines {
    any listed: List<Node> {
      are_parents(listed, line.node, roots, children)
        and counts_hidden(line, listed.size)
        and if line.kind is :home { shows(lines, line.children, listed) }
    }
  }
}

// A node is only cut off if it has a parent, and is as far as the limit from the target.
spec fn shows_what_leads_to<Node: Owned, E>(
  lines: [Line<Node>],
  target: Node,
  depth_limit: Size?,
  roots: [Node],
  children: fn(Node) -> List<Node> fails E,
) -> Bool {
  opaque

  (every node: Node {
    every links: Size {
      if leads_down_within(node, target, links, roots, children) and fits(links, depth_limit) {
        is_shown(lines, node)
      }
    }
  })
    and every line in lines {
      if line.kind is :cut_off {
        depth_limit is some(limit)
          and not leads_down_within(line.node, target, limit - 1, roots, children)
          and any parent: Node {
            is_reachable(parent, roots, children) and is_child(line.node, parent, children)
          }
      }
    }
}
