// The caller's nodes and links, with each node replaced by a number.

part proofs/structure

import ./reach { Route, has_a_route, is_route_to, route_goes_on, is_child, is_reachable, is_within }

// Node 0 stands above the outline, and its children are the roots. That makes listing a root just
// one more link. The caller's nodes are numbered from 1, nearest to the roots first.
pub const top = 0

pub data Link { parent: Size, node: Size }

// A node that isn't expanded is closed. One that has no children counts as expanded.
pub type State = expanded | collapsed | cut_off | no_room

// It only has the nodes that are shown. A closed node's children are counted in `hidden`, and
// aren't listed. `distances` has the least number of listed links from a root to each node.
pub type Structure {
  pub readonly children: List<List<Size>>,
  pub readonly states: List<State>,
  pub readonly hidden: List<Size>,
  pub readonly depth_limit: Size?,
  pub readonly distances: ProofOnly<List<Int>>,
}
  claim 0 < @children.size and @states.size == @children.size and @hidden.size == @children.size
  claim @distances.size == @children.size and @distances[top] == -1 and @states[top] is :expanded
  claim are_distances(@children, @distances)
  claim every node in 0..@children.size {
    (if @depth_limit is some(limit) { @distances[node] <= limit })
      and if @depth_limit == @distances[node] or @states[node] is not :expanded {
        @children[node].size == 0
      }
  }
  claim every node, state in @states {
    if state is :cut_off { @depth_limit == @distances[node] }
  }

pub fn Structure.is_closed(self, node: Int) -> Bool { @states[node] is not :expanded }

// The greatest depth at which a node and its children can be shown.
pub fn Structure.deepest(self, node: Size) -> Int {
  proved require node < @children.size

  limit = @depth_limit else @children.size
  if @children[node].is_empty() { limit } else { limit - 1 }
}

// Adds the parent's links to a stack, so that they come off it in reading order.
internal inline fn push_links(edit waiting: List<Link>, structure: Structure, parent: Size) {
  proved require parent < structure.children.size
  claim adds_links(old waiting, waiting, structure, parent, 0)

  for node in reverse structure.children[parent] { waiting.push(Link { parent, node }) }
}

pub type Explored<Node: Key + Owned> {
  pub readonly structure: Structure,
  pub readonly nodes: Set<Node>,
}
  claim @structure.children.size == @nodes.size + 1

pub fn Explored.node(self, number: Size) -> read Node { @nodes.key_at(number - 1) }

pub fn Explored.number(self, node: Node) -> Size? { (try @nodes.position(node)) + 1 }

// Returns none if either node wasn't found. There may be no such link even if both were.
pub fn Explored.link(self, parent: Node, node: Node) -> Link? {
  Link { parent: try @number(parent), node: try @number(node) }
}

// Decides what's shown. It searches breadth first from the roots, through the nodes that it
// expands, and calls `children` once for each node that it finds.
pub fn explore<Node: Key + Copy + Owned, E>(
  roots: [Node],
  children: fn(Node) -> List<Node> fails E,
  depth_limit: Size? = none,
  collapsed: Set<Node> = Set(),
  line_limit: Size? = none,
) -> Explored<Node> fails E {
  claim if succeeds { result.structure.depth_limit == depth_limit }
  claim if succeeds {
    result.stands_for(roots, children) and result.has_right_states(collapsed)
  }

  claim if succeeds { result.structure.fits_in(line_limit) }
  claim if succeeds and collapsed.is_empty() and line_limit is none {
    result.structure.is_only_cut_off()
  }

  var nodes = Set<Node>(), links = List<List<Size>>()
  var states: List<State> = [:expanded], hidden: List<Size> = [0]
  links.push(number_all(edit nodes, roots))

  // The number of lines that may still be added. It's negative if the roots alone pass the limit.
  var room: Int? = line_limit.map(limit => limit - roots.size)

  // The depth that's being read, and the number of its last node.
  var depth = 0, level_end = nodes.size
  spec var distances = extended([-1], nodes.size + 1, 0)
  while links.size <= nodes.size {
    invariant states.size == links.size and hidden.size == links.size

    // Each node that has been read has the caller's own links.
    invariant every at in 1..links.size {
      are_children(nodes, at, links[at], states[at], hidden[at], children)
    }

    invariant distances.size == nodes.size + 1 and distances[top] == -1 and states[top] is :expanded
    invariant 0 <= depth < links.size <= level_end + 1 and level_end <= nodes.size
    invariant every at, distance in distances {
      (if depth_limit is some(limit) { distance <= limit })
        and if at > level_end {
          distance == depth + 1
        } else if at >= links.size {
          distance == depth
        } else {
          -1 <= distance <= depth
        }
    }

    invariant if line_limit is some(limit) {
      room is some(left) and left == limit - link_count(links)
    } else {
      room is none
    }

    // The room only shrinks, so links that didn't fit never will.
    invariant every at, state in states {
      if state is :no_room { room is some(left) and left < hidden[at] }
    }

    if links.size > level_end {
      depth += 1
      level_end = nodes.size
    }

    node = nodes.key_at(links.size - 1)
    found = children(node)
    links_fit = if room is some(left) { found.size <= left } else { true }
    state = state_for(found.size, collapsed.has(node), depth_limit == depth, links_fit)
    states.push(state)
    hidden.push(if state is :expanded { 0 } else { found.size })
    numbers: List<Size> = if state is :expanded { number_all(edit nodes, found) } else { [] }
    proof one_more_node(links, distances, numbers, nodes.size + 1)
    spec distances = extended(distances, nodes.size + 1, depth + 1)
    if room is some(left) { room = left - numbers.size }
    links.push(numbers)
  }

  Explored {
    structure: Structure {
      children: links,
      states,
      hidden,
      depth_limit,
      distances: proof_only(distances),
    },
    nodes,
  }
}

table state_for(
  links: Size,
  is_collapsed: Bool,
  is_at_depth_limit: Bool,
  links_fit: Bool,
) -> State {
  0 | _    | _    | _     => :expanded
  _ | true | _    | _     => :collapsed
  _ | _    | true | _     => :cut_off
  _ | _    | _    | false => :no_room
  _ | _    | _    | _     => :expanded
}

// Returns the numbers of the nodes in `found`, giving the next free number to each that's new.
fn number_all<Node: Key + Copy + Owned>(edit nodes: Set<Node>, found: [Node]) -> List<Size> {
  claim are_numbers(nodes, result, found), has_only_grown(old nodes, nodes)
  claim every number in old nodes.size + 1..nodes.size + 1 { lists(result, number) }

  var numbers = List<Size>()
  for node in found {
    if nodes.position(node) is some(position) {
      numbers.push(position + 1)
    } else {
      nodes.add(node)
      numbers.push(nodes.size)
    }
  }

  numbers
}

// The claims above are written in terms of these definitions, which are never compiled.

spec fn are_numbers<Node: Key + Owned>(nodes: Set<Node>, numbers: [Size], found: [Node]) -> Bool {
  numbers.size == found.size and every i, number in numbers {
    0 < number <= nodes.size and identical(nodes.key_at(number - 1), found[i])
  }
}

spec fn has_only_grown<Node: Key + Owned>(before: Set<Node>, after: Set<Node>) -> Bool {
  before.size <= after.size
    and every i in 0..before.size { identical(before.key_at(i), after.key_at(i)) }
}

// The nodes are in order of distance, no link skips a level, and each node is one level below some
// parent. `links` may only cover the first of the nodes.
spec fn are_distances(links: [List<Size>], distances: [Int]) -> Bool {
  links.size <= distances.size
    and (every j in 0..distances.size {
      every i in 0..j { distances[i] <= distances[j] }
    })
    and (every parent, children in links {
      every child in children {
        0 < child < distances.size and distances[child] <= distances[parent] + 1
      }
    })
    and every node in 1..distances.size {
      0 <= distances[node] < node and is_found(links, distances, node)
    }
}

pub spec fn lists(numbers: [Size], number: Int) -> Bool {
  any each in numbers { each == number }
}

spec fn is_found(links: [List<Size>], distances: [Int], node: Int) -> Bool {
  require links.size <= distances.size and 0 <= node < distances.size

  any parent in 0..links.size {
    lists(links[parent], node) and distances[parent] + 1 == distances[node]
  }
}

spec fn extended(distances: [Int], size: Int, distance: Int) -> [Int] {
  opaque

  require distances.size <= size
  claim result.size == size
  claim every at in 0..size {
    result[at] == if at < distances.size { distances[at] } else { distance }
  }

  range_list(0, size).map(at => distances.get(at) else distance)
}

// The numbered links are the caller's own.
pub spec fn Explored.stands_for<Node: Key + Owned, E>(
  self,
  roots: [Node],
  children: fn(Node) -> List<Node> fails E,
) -> Bool {
  are_numbers(@nodes, @structure.children[top], roots) and every at in 1..@structure.children.size {
    are_children(
      @nodes,
      at,
      @structure.children[at],
      @structure.states[at],
      @structure.hidden[at],
      children,
    )
  }
}

spec fn are_children<Node: Key + Owned, E>(
  nodes: Set<Node>,
  parent: Int,
  numbers: [Size],
  state: State,
  hidden: Size,
  children: fn(Node) -> List<Node> fails E,
) -> Bool {
  0 < parent <= nodes.size
    and children(nodes.key_at(parent - 1)) returns found
    and if state is :expanded {
      are_numbers(nodes, numbers, found) and hidden == 0
    } else {
      found.size > 0 and hidden == found.size
    }
}

pub spec fn Explored.has_right_states(self, collapsed: Set<Node>) -> Bool {
  every at in 1..@structure.children.size {
    is_right_state(
      @structure.states[at],
      @structure.children[at],
      collapsed.has(@nodes.key_at(at - 1)),
      @structure.depth_limit == @structure.distances[at],
    )
  }
}

spec fn is_right_state(
  state: State,
  listed: [Size],
  is_collapsed: Bool,
  is_at_limit: Bool,
) -> Bool {
  match state {
    :expanded => listed.size == 0 or not (is_collapsed or is_at_limit)
    :collapsed => is_collapsed
    :cut_off => is_at_limit and not is_collapsed
    :no_room => not (is_collapsed or is_at_limit)
  }
}

pub spec fn link_count(links: [List<Size>]) -> Int { links.sum(children => children.size) }

// Only the roots' links can pass the limit, and those of a node that has no room would.
pub spec fn Structure.fits_in(self, line_limit: Size?) -> Bool {
  total = link_count(@children)
  (if line_limit is some(limit) { total <= limit or total == @children[top].size })
    and every node, state in @states {
      if state is :no_room { line_limit is some(limit) and total + @hidden[node] > limit }
    }
}

// Nothing but the depth limit has closed a node.
pub spec fn Structure.is_only_cut_off(self) -> Bool {
  every state in @states { state is :expanded | :cut_off }
}

pub spec fn Explored.has_within(self, node: Node, links: Int) -> Bool {
  @nodes.position(node) is some(at) and @structure.distances[at + 1] <= links
}

// A parent that's one level nearer to the roots.
pub spec fn Structure.finder(self, node: Int) -> Int {
  opaque

  require 0 < node < @children.size
  claim 0 <= result < node and lists(@children[result], node)
  claim @distances[result] + 1 == @distances[node]

  range_list(0, @children.size).find_where(
    parent => lists(@children[parent], node) and @distances[parent] + 1 == @distances[node]
  ) else 0
}

// The top stands in for a node that wasn't found.
pub spec fn Explored.number_of(self, node: Node) -> Int { (@nodes.position(node) else -1) + 1 }

// One way to give each node a parent, with the depth that it would then have.
pub spec data Plan { parents: List<Int>, depths: List<Int> }

pub spec fn Plan.has(self, link: Link) -> Bool {
  0 < link.node < @parents.size and @parents[link.node] == link.parent
}

// Each node is deeper than its parent, so none is cut off from the top.
pub spec fn Plan.is_tree(self, size: Int) -> Bool {
  @parents.size == size
    and @depths.size == size
    and size > 0
    and @depths[top] == -1
    and every node in 1..size {
      0 <= @parents[node] < size and 0 <= @depths[node] and @depths[@parents[node]] < @depths[node]
    }
}

// The plan only uses the structure's links, and keeps every node within the limit.
pub spec fn Structure.allows(self, plan: Plan) -> Bool {
  plan.is_tree(@children.size) and every node in 1..@children.size {
    lists(@children[plan.parents[node]], node) and @fits_at(node, plan.depths[node])
  }
}

pub spec fn Structure.fits_at(self, node: Int, depth: Int) -> Bool {
  0 <= node < @children.size
    and if @depth_limit is some(limit) {
      depth < limit or (depth == limit and @children[node].size == 0)
    }
}

pub spec fn are_for_different_nodes(links: [Link]) -> Bool {
  every j in 0..links.size {
    every i in 0..j { links[i].node != links[j].node }
  }
}

// Every node but the top has a parent, and together they make a plan that's allowed.
pub spec fn Structure.allows_parents(self, parents: [Size?]) -> Bool {
  parents.size == @children.size and any plan: Plan { @allows(plan) and plan.gives(parents) }
}

pub spec fn Plan.gives(self, parents: [Size?]) -> Bool {
  parents.size == @parents.size
    and every node in 1..parents.size { parents[node] == @parents[node] }
}

pub spec fn Structure.has_link(self, link: Link) -> Bool {
  link.parent < @children.size and lists(@children[link.parent], link.node)
}

pub spec fn holds_link(links: [Link], parent: Int, node: Int) -> Bool {
  any link in links { link.parent == parent and link.node == node }
}

// The parent's links from `start` on have been added.
pub spec fn adds_links(
  before: [Link],
  after: [Link],
  structure: Structure,
  parent: Size,
  start: Int,
) -> Bool {
  parent < structure.children.size
    and before.size <= after.size
    and (every i, link in after {
      if i < before.size {
        link == before[i]
      } else {
        link.parent == parent and structure.has_link(link)
      }
    })
    and every i, child in structure.children[parent] {
      i < start or holds_link(after, parent, child)
    }
}
