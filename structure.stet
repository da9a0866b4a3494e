// The caller's nodes and links, with each node replaced by a number.
import graph { Graph }

// Node 0 stands above the outline, and its children are the roots. That makes listing a root just
// one more link. The caller's nodes are numbered from 1, nearest to the roots first.
pub const top = 0

pub data Link { parent: Size, node: Size }

// It only has the nodes within the depth limit. One that's at the limit is cut off if it has
// children, and those aren't listed.
pub data Structure { children: List<List<Size>>, is_cut_off: List<Bool>, depth_limit: Size? }

// Whether some choice of homes might go past the depth limit.
pub fn Structure.is_limit_in_reach(self) -> Bool {
  @depth_limit is some(limit) and limit < @children.size
}

// The greatest depth at which a node and its children can be shown.
pub fn Structure.deepest(self, node: Size) -> Int {
  limit = @depth_limit else @children.size
  if @children[node].is_empty() { limit } else { limit - 1 }
}

// Labels the nodes so that two get the same label if each leads to the other. A link is part of a
// loop exactly when both its ends have the same label.
pub fn Structure.loop_labels(self) -> List<u32> {
  links = Graph.of(@children, (edges, children) => {
    for child in children { edges.add(child) }
  })

  links.strongly_connected_components().labels
}

pub data Explored<Node: Key + Owned> { structure: Structure, nodes: Set<Node> }

pub fn Explored.node(self, number: Size) -> read Node { @nodes.key_at(number - 1) }

pub fn Explored.number(self, node: Node) -> Size? { (try @nodes.position(node)) + 1 }

// Returns none if either node wasn't found. There may be no such link even if both were.
pub fn Explored.link(self, parent: Node, node: Node) -> Link? {
  Link { parent: try @number(parent), node: try @number(node) }
}

// Each node's parents, nearest to the roots first, with one entry for each link. A root that
// nothing leads to is left out.
pub fn Explored.parents<Node: Key + Copy + Owned>(self) -> Map<Node, List<Node>> {
  var parents = Map<Node, List<Node>>()
  for parent in top + 1..@structure.children.size {
    for child in @structure.children[parent] {
      parents.get_or_insert(@node(child), []).push(@node(parent))
    }
  }

  parents
}

// Searches breadth first from the roots, and calls `children` once for each node that it finds.
pub fn explore<Node: Key + Copy + Owned, E>(
  roots: [Node],
  children: fn(Node) -> List<Node> fails E,
  depth_limit: Size?,
) -> Explored<Node> fails E {
  claim if succeeds {
    result.structure.children.size == result.nodes.size + 1
      and result.structure.is_cut_off.size == result.nodes.size + 1
      and are_numbers(result.nodes, result.structure.children[top], roots)
  }

  claim if succeeds {
    every at in 1..result.structure.children.size {
      if result.structure.is_cut_off[at] {
        depth_limit is not none
      } else {
        are_numbers(
          result.nodes,
          result.structure.children[at],
          children(result.nodes.key_at(at - 1)),
        )
      }
    }
  }

  var nodes = Set<Node>(), links = List<List<Size>>(), is_cut_off: List<Bool> = [false]
  links.push(number_all(edit nodes, roots))

  // The depth that's being read, and the number of its last node.
  var depth = 0, level_end = nodes.size
  while links.size <= nodes.size {
    invariant 1 <= links.size <= nodes.size + 1 and is_cut_off.size == links.size
    invariant are_numbers(nodes, links[top], roots)
    invariant every at in 1..links.size {
      if is_cut_off[at] {
        depth_limit is not none
      } else {
        are_numbers(nodes, links[at], children(nodes.key_at(at - 1)))
      }
    }

    if links.size > level_end {
      depth += 1
      level_end = nodes.size
    }

    found = children(nodes.key_at(links.size - 1))
    is_at_limit = depth_limit == depth
    is_cut_off.push(is_at_limit and not found.is_empty())
    links.push(if is_at_limit { [] } else { number_all(edit nodes, found) })
  }

  Explored { structure: Structure { children: links, is_cut_off, depth_limit }, nodes }
}

// Returns the numbers of the nodes in `found`, giving the next free number to each that's new.
fn number_all<Node: Key + Copy + Owned>(edit nodes: Set<Node>, found: [Node]) -> List<Size> {
  claim are_numbers(nodes, result, found), has_only_grown(old nodes, nodes)

  var numbers = List<Size>()
  for node in found {
    if nodes.position(node) is some(position) {
      numbers.push(position + 1)
    } else {
      nodes.add(node)
      numbers.push(nodes.size)
    }
  }

  numbers
}

// The claims above are written in terms of these definitions, which are never compiled.

spec fn are_numbers<Node: Key + Owned>(nodes: Set<Node>, numbers: [Size], found: [Node]) -> Bool {
  numbers.size == found.size and every i, number in numbers {
    0 < number <= nodes.size and identical(nodes.key_at(number - 1), found[i])
  }
}

spec fn has_only_grown<Node: Key + Owned>(before: Set<Node>, after: Set<Node>) -> Bool {
  before.size <= after.size
    and every i in 0..before.size { identical(before.key_at(i), after.key_at(i)) }
}
