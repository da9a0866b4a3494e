// Puts a structure's links in reading order, once each node's parent has been chosen.
import ./structure { Structure, top }

// One appearance of a node. `parent` and `children` are positions in the list of rows.
pub data Row { node: Size, depth: Int, parent: Size?, children: List<Size> = [] }

// Row 0 is the top, at depth -1. `homes` gives the row where each node is expanded.
pub data Layout { rows: List<Row>, homes: List<Size?> }

// Each node's home is its first appearance under the node that `parents` gives for it. A node
// that's cut off has no home.
pub fn lay_out(structure: Structure, parents: [Size?]) -> Layout {
  var rows: List<Row> = [Row { node: top, depth: -1, parent: none }]
  var homes = List<Size?>.filled(structure.children.size, none)
  homes[top] = 0

  // The homes that enclose the next row, outermost first.
  var open: List<Size> = [0]
  while open.last() is some(at) {
    parent = rows[at].node
    node = structure.children[parent].get(rows[at].children.size) else {
      _ = open.pop()
      continue
    }

    next = rows.size
    rows[at].children.push(next)
    rows.push(Row { node, depth: rows[at].depth + 1, parent: at })
    if homes[node] is none and parents[node] == parent and not structure.is_cut_off[node] {
      homes[node] = next
      open.push(next)
    }
  }

  Layout { rows, homes }
}
