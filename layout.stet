// Puts a structure's links in reading order, once each node's parent has been chosen.

part proofs/layout

import ./structure { Plan, Structure, link_count, top }

// One appearance of a node. `parent` and `children` are positions in the list of rows.
pub data Row { node: Size, depth: Int, parent: Size?, children: List<Size> = [] }

// Row 0 is the top, at depth -1. `homes` gives the row where each node is expanded.
pub data Layout { rows: List<Row>, homes: List<Size?> }

// Each node's home is its first appearance under the node that `parents` gives for it. A node
// that's closed has no home.
internal fn lay_out(structure: Structure, parents: [Size?]) -> Layout {
  proved require structure.allows_parents(parents)
  claim result.is_part_of(structure)
  claim result.has_every_link(structure)
  claim result.has_every_home(structure), result.is_within_limit(structure)
  claim result.follows(parents), result.has_earliest_homes(parents)
  claim result.rows.size == 1 + link_count(structure.children)

  var rows: List<Row> = [Row { node: top, depth: -1, parent: none }]
  var homes = List<Size?>.filled(structure.children.size, none)
  homes[top] = 0

  // How many of each node's links have rows.
  spec var counts = range_list(0, homes.size).map(_ => 0)

  // The homes that enclose the next row, outermost first.
  var open: List<Size> = [0]
  while open.last() is some(at) {
    invariant are_homes(structure, rows, homes) and homes[top] == 0
    invariant are_links(structure, rows, homes)
    invariant are_listed(rows), are_under(parents, rows, homes)
    invariant miss_no_home(structure, parents, rows, homes), are_earliest(parents, rows, homes)
    invariant every level, home in open {
      home < rows.size and homes[rows[home].node] == home and rows[home].depth + 1 == level
    }

    invariant every i, row in rows {
      if homes[row.node] == i and not is_complete(structure, row) { open.get(row.depth + 1) == i }
    }

    invariant are_counts(rows, homes, counts), rows.size == 1 + counts.sum()
    decreases (homes.count(home => home is none), open.size, links_left(structure, rows, open))

    parent = rows[at].node
    node = structure.children[parent].get(rows[at].children.size) else {
      _ = open.pop()
      continue
    }

    next = rows.size
    spec counts = counts.with_item_at(parent, counts[parent] + 1)
    rows[at].children.push(next)
    rows.push(Row { node, depth: rows[at].depth + 1, parent: at })
    if homes[node] is none and parents[node] == parent and not structure.is_closed(node) {
      homes[node] = next
      open.push(next)
    }
  }

  layout = Layout { rows, homes }
  prove every plan: Plan {
    if structure.allows(plan) and plan.gives(parents) {
      layout.has_every_home(structure) and layout.is_within_limit(structure)
    }
  } by {
    plan_is_carried_out(structure, parents, layout, plan)
  }

  proof all_links_are_counted(structure.children, counts)
  layout
}

// The claims above are written in terms of these definitions, which are never compiled.

pub spec fn Layout.has_every_link(self, structure: Structure) -> Bool {
  every at, row in @rows {
    row.node < @homes.size and if @homes[row.node] == at { is_complete(structure, row) }
  }
}

pub spec fn Layout.has_every_home(self, structure: Structure) -> Bool {
  every node, home in @homes {
    home is not none or (node < structure.states.size and structure.is_closed(node))
  }
}

pub spec fn Layout.is_within_limit(self, structure: Structure) -> Bool {
  if structure.depth_limit is some(limit) {
    every row in @rows { row.depth <= limit }
  }
}

pub spec fn Layout.follows(self, parents: [Size?]) -> Bool { are_under(parents, @rows, @homes) }

pub spec fn Layout.has_earliest_homes(self, parents: [Size?]) -> Bool {
  are_earliest(parents, @rows, @homes)
}

pub spec fn Layout.is_part_of(self, structure: Structure) -> Bool {
  @rows.size > 0
    and @rows[0].node == top
    and @rows[0].depth == -1
    and are_homes(structure, @rows, @homes)
    and @homes[top] == 0
    and are_links(structure, @rows, @homes)
    and are_listed(@rows)
}

// Each home is a row of its own node, which isn't closed.
spec fn are_homes(structure: Structure, rows: [Row], homes: [Size?]) -> Bool {
  homes.size == structure.children.size
    and homes.size > 0
    and (every row in rows { row.node < homes.size })
    and every node, home in homes {
      if home is some(at) {
        at < rows.size
          and rows[at].node == node
          and (node == top or structure.states.get(node) == :expanded)
      }
    }
}

// Only a home has rows under it, and they show the first of its node's links, in order.
spec fn are_links(structure: Structure, rows: [Row], homes: [Size?]) -> Bool {
  every at, row in rows {
    row.node < homes.size
      and row.node < structure.children.size
      and row.children.size <= structure.children[row.node].size
      and (homes[row.node] == at or row.children.size == 0)
      and every i, child in row.children {
        at < child < rows.size
          and rows[child].parent == at
          and rows[child].depth == row.depth + 1
          and rows[child].node == structure.children[row.node][i]
          and (i == 0 or row.children[i - 1] < child)
      }
  }
}

// Every row but the top's is among its parent's children.
spec fn are_listed(rows: [Row]) -> Bool {
  every at in 1..rows.size {
    0 <= rows[at].depth < at
      and rows[at].parent is some(parent)
      and parent < at
      and rows[parent].children.has(at)
  }
}

spec fn are_counts(rows: [Row], homes: [Size?], counts: [Int]) -> Bool {
  counts.size == homes.size and every node, home in homes {
    if home is some(at) {
      at < rows.size and counts[node] == rows[at].children.size
    } else {
      counts[node] == 0
    }
  }
}

spec fn is_complete(structure: Structure, row: Row) -> Bool {
  row.node < structure.children.size and row.children.size == structure.children[row.node].size
}

// The number of links that the innermost open home has yet to show.
spec fn links_left(structure: Structure, rows: [Row], open: [Size]) -> Int {
  at = open.last() else return 0
  row = rows.get(at) else return 0
  links = structure.children.get(row.node) else return 0
  links.size - row.children.size
}

spec fn is_under_its_parent(parents: [Size?], rows: [Row], row: Row) -> Bool {
  row.node < parents.size
    and row.parent is some(at)
    and at < rows.size
    and parents[row.node] == rows[at].node
}

spec fn are_under(parents: [Size?], rows: [Row], homes: [Size?]) -> Bool {
  every at in 1..rows.size {
    rows[at].node < homes.size
      and if homes[rows[at].node] == at { is_under_its_parent(parents, rows, rows[at]) }
  }
}

// Of a node's rows under its parent, none comes before its home.
spec fn are_earliest(parents: [Size?], rows: [Row], homes: [Size?]) -> Bool {
  every at, row in rows {
    row.node < homes.size
      and if is_under_its_parent(parents, rows, row) and homes[row.node] is some(home) {
        home <= at
      }
  }
}

spec fn miss_no_home(structure: Structure, parents: [Size?], rows: [Row], homes: [Size?]) -> Bool {
  homes.size == structure.children.size and every row in rows {
    row.node < homes.size
      and if is_under_its_parent(parents, rows, row) {
        homes[row.node] is not none or structure.is_closed(row.node)
      }
  }
}
