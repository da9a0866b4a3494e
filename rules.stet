// The definitions that the package's claims are written in. None of this is compiled.
part of outlines

spec fn has_one_home_each<Node: Owned>(lines: [Line<Node>]) -> Bool {
  every i, line in lines {
    every j in 0..i {
      if line.kind is :home and lines[j].kind is :home { not identical(line.node, lines[j].node) }
    }
  }
}

spec fn pointers_lead_home<Node: Owned>(lines: [Line<Node>]) -> Bool {
  every line in lines {
    match line.kind {
      :repeat(home) | :loop(home) =>
        home < lines.size and lines[home].kind is :home and identical(lines[home].node, line.node)
      :home | :cut_off => true
    }
  }
}

// A pointer is marked as a loop exactly when a reader who follows it can get back to it.
spec fn marks_loops<Node: Owned>(lines: [Line<Node>]) -> Bool {
  opaque

  every at, line in lines {
    match line.kind {
      :repeat(home) => not can_walk(lines, home, at)
      :loop(home) => can_walk(lines, home, at)
      :home | :cut_off => true
    }
  }
}

spec fn can_walk<Node: Owned>(lines: [Line<Node>], from: Int, to: Int) -> Bool {
  any steps: Steps { walks_within(lines, from, to, steps.count) }
}

spec fn walks_within<Node: Owned>(lines: [Line<Node>], from: Int, to: Int, steps: Int) -> Bool {
  decreases max(steps + 1, 0)

  steps >= 0
    and (from == to or any at, line in lines {
      steps_to(line, to) and walks_within(lines, from, at, steps - 1)
    })
}

// A reader goes down from a line to one that's under it, or from a pointer to its home.
spec fn steps_to<Node: Owned>(line: Line<Node>, to: Int) -> Bool {
  (any child in line.children { child == to })
    or (line.kind is :repeat(home) | :loop(home) and home == to)
}

// Each line is a root's, or is listed once by its parent, which is a home one level above it.
spec fn is_tree<Node: Owned>(lines: [Line<Node>]) -> Bool {
  every at, line in lines {
    (if line.parent is some(parent) {
      parent < at
        and lines[parent].kind is :home
        and lines[parent].children.has(at)
        and line.depth == lines[parent].depth + 1
    } else {
      line.depth == 0
    })
      and every i, child in line.children {
        child < lines.size
          and lines[child].parent == at
          and (i == 0 or line.children[i - 1] < child)
      }
  }
}

// The lines at `indexes` show exactly these nodes, in order.
spec fn shows<Node: Owned>(lines: [Line<Node>], indexes: [Size], nodes: [Node]) -> Bool {
  indexes.size == nodes.size
    and every i, at in indexes { at < lines.size and identical(lines[at].node, nodes[i]) }
}

// `roots` has each line that has no parent, once.
spec fn lists_roots<Node: Owned>(lines: [Line<Node>], roots: [Size]) -> Bool {
  (every at, line in lines {
    if line.parent is none { roots.has(at) }
  })
    and every i, at in roots {
      at < lines.size and lines[at].parent is none and (i == 0 or roots[i - 1] < at)
    }
}

spec fn fits(depth: Int, depth_limit: Size?) -> Bool {
  if depth_limit is some(limit) { depth <= limit }
}

spec fn is_shown<Node: Owned>(lines: [Line<Node>], node: Node) -> Bool {
  any line in lines { identical(line.node, node) }
}
