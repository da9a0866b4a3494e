// Turns a layout's rows, which hold numbers, into lines that hold the caller's nodes.
part of outlines

fn lines_of<Node: Key + Copy + Owned>(
  explored: Explored<Node>,
  layout: Layout,
) -> List<Line<Node>> {
  proved require layout.is_part_of(explored.structure)
  proved require layout.has_every_link(explored.structure),
    layout.has_every_home(explored.structure)
  claim has_one_home_each(result), pointers_lead_home(result), is_tree(result), marks_loops(result)
  claim result.size == layout.rows.size - 1
  claim every i, line in result { shows_row(explored, layout, line, i + 1) }
  claim shows_structure(explored, result)

  labels = loop_labels(explored.structure)

  var lines = List<Line<Node>>()
  for at in 1..layout.rows.size {
    invariant lines.size == at - 1
    invariant every i, line in lines { shows_row(explored, layout, line, i + 1) }
    invariant every i, line in lines { is_marked_by(layout, labels, line, i + 1) }

    row = layout.rows[at]
    prove row.parent is some(above)
      and layout.rows[above].children.has(at)
      and row.node != top
      and row.depth >= 0
    lines.push(Line {
      node: explored.node(row.node),
      kind: match explored.structure.states[row.node] {
        :expanded => kind_of(layout, labels, at)
        :collapsed => :collapsed
        :cut_off => :cut_off
        :no_room => :no_room
      },
      depth: row.depth,
      parent: if row.parent is some(parent) and parent > 0 { parent - 1 } else { none },
      children: line_indexes(row.children),
      hidden: explored.structure.hidden[row.node],
    })
  }

  // Equal nodes have the same number, and a number has one home.
  prove every i, line in lines {
    explored.nodes.position(line.node) == layout.rows[i + 1].node - 1
  }

  proof lines_form_a_tree(explored, layout, lines)
  proof loops_are_marked(explored, layout, lines, labels)
  lines
}

// The top's row isn't shown, so each line's index is one less than its row's.
fn line_indexes(rows: [Size]) -> List<Size> {
  proved require every row in rows { row > 0 }

  rows.map(row => Size(row - 1))
}

fn kind_of(layout: Layout, labels: [Size], at: Size) -> Kind {
  proved require layout.rows.get(at) is some(row)
    and layout.homes.get(row.node) is some(home)
    and home is not none
  proved require labels.size == layout.homes.size and layout.homes[layout.rows[at].node] != 0
  proved require layout.rows[at].parent is some(parent)
    and parent < at
    and layout.rows[parent].node < labels.size

  row = layout.rows[at]
  home = layout.homes[row.node] else panic("every node was given a home")
  if home == at { return :home }

  is_loop = row.parent is some(parent) and labels[layout.rows[parent].node] == labels[row.node]
  if is_loop { :loop(home - 1) } else { :repeat(home - 1) }
}

fn index_homes<Node: Key + Copy + Owned>(lines: [Line<Node>]) -> Map<Node, Size> {
  claim indexes_homes(result, lines)

  var indexes = Map<Node, Size>()
  for at, line in lines {
    if line.kind is :home { indexes[line.node] = at }
  }

  indexes
}

// The claims above are written in terms of these definitions, which are never compiled.

// Each entry is a node's home, and every home has an entry.
spec fn indexes_homes<Node: Key + Owned>(indexes: Map<Node, Size>, lines: [Line<Node>]) -> Bool {
  (every node, at in indexes {
    at < lines.size and lines[at].kind is :home and identical(lines[at].node, node)
  })
    and every line in lines {
      if line.kind is :home { indexes.has(line.node) }
    }
}

spec fn state_of(kind: Kind) -> State {
  match kind {
    :home | :repeat(_) | :loop(_) => :expanded
    :collapsed => :collapsed
    :cut_off => :cut_off
    :no_room => :no_room
  }
}

spec fn shows_row<Node: Key + Owned>(
  explored: Explored<Node>,
  layout: Layout,
  line: Line<Node>,
  at: Int,
) -> Bool {
  0 < at < layout.rows.size and {
    row = layout.rows[at]
    0 < row.node <= explored.nodes.size
      and identical(line.node, explored.nodes.key_at(row.node - 1))
      and line.depth == row.depth
      and line.hidden == explored.structure.hidden[row.node]
      and (if line.parent is some(parent) { row.parent == parent + 1 } else { row.parent == 0 })
      and line.children.size == row.children.size
      and (every i, child in line.children { child + 1 == row.children[i] })
      and state_of(line.kind) == explored.structure.states[row.node]
      and row.node < layout.homes.size
      and match line.kind {
        :home => layout.homes[row.node] == at
        :repeat(home) | :loop(home) => layout.homes[row.node] == home + 1 and home + 1 != at
        :collapsed | :cut_off | :no_room => layout.homes[row.node] is none
      }
  }
}

spec fn shows_numbers<Node: Key + Owned>(
  explored: Explored<Node>,
  lines: [Line<Node>],
  indexes: [Size],
  numbers: [Size],
) -> Bool {
  indexes.size == numbers.size and every i, at in indexes {
    at < lines.size
      and 0 < numbers[i] <= explored.nodes.size
      and identical(lines[at].node, explored.nodes.key_at(numbers[i] - 1))
  }
}

// Each line is of a node that was found, and each home has that node's links under it.
spec fn shows_structure<Node: Key + Owned>(explored: Explored<Node>, lines: [Line<Node>]) -> Bool {
  every line in lines {
    number = explored.number_of(line.node)
    0 < number < explored.structure.children.size
      and state_of(line.kind) == explored.structure.states[number]
      and line.hidden == explored.structure.hidden[number]
      and if line.kind is :home {
        shows_numbers(explored, lines, line.children, explored.structure.children[number])
      }
  }
}

// The lines show all that was found and nothing else, wherever the homes are.
spec fn shows_just<Node: Key + Owned>(explored: Explored<Node>, lines: [Line<Node>]) -> Bool {
  opaque

  lines.size == link_count(explored.structure.children)
    and is_tree(lines)
    and shows_structure(explored, lines)
    and shows_only_links(explored, lines)
    and shows_every_link(explored, lines)
}

spec fn shows_every_node<Node: Key + Owned>(explored: Explored<Node>, lines: [Line<Node>]) -> Bool {
  every at in 0..explored.nodes.size { is_shown(lines, explored.nodes.key_at(at)) }
}
