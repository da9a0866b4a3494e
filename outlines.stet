// Unfolds a structure with shared nodes and loops into a finite outline. Each node is expanded in
// one place, its home, and its other appearances point there.
//
// A good node is small, like an id or a name, and doesn't hold its links. It's hashed, compared and
// copied whole for each link to it, so README.md's promises about time, memory and stack are only
// for such nodes. Its section Records shows how to outline larger ones by their ids.

pub module

part drawing, lines, preferences, rules, proofs/lines, proofs/preferences

import ./homes
import ./layout { Layout, lay_out }
import ./loops { Steps, are_loop_labels, leads_to, leads_within, loop_labels }
import ./parents { Parents, lists_all_true_parents, lists_each_parent, upward_routes_match }
import ./reach { are_parents, is_child, is_reachable, is_within, leads_down_within }
import ./structure {
  Explored, Plan, Link, State, are_for_different_nodes, distance_is_enough, explore,
  finds_what_is_reachable, link_count, lists, nothing_near_is_missed, top,
}

// Where a node is expanded: at its `:first_appearance` in reading order, or at its `:shallowest`.
pub type Placement = homes.Placement

// What a line does with its node. A pointer holds the index of the node's home in `lines`. The
// kinds after those are closed: the node has children but no home, and all its lines are alike.
pub type Kind =
  | home          // The node is expanded here.
  | repeat(Size)  // A pointer that can't lead back to this line.
  | loop(Size)    // A pointer that can.
  | collapsed     // The caller collapsed the node.
  | cut_off       // The node is as far from the roots as the depth limit.
  | no_room       // A line for each of the node's links would have passed the line limit.

// One appearance of a node. A root's line has depth 0 and no parent. `parent` and `children` are
// indexes in the outline's `lines`. On a closed line, `hidden` is the number of links that its node
// has. On any other it's 0.
pub data Line<Node: Owned> {
  node: Node,
  kind: Kind,
  depth: Size,
  parent: Size?,
  children: List<Size>,
  hidden: Size = 0,
}

// A preference that wasn't honored.
pub data Overruled<Node: Owned> { node: Node, parent: Node, reason: Reason }

// The first that applies is given. `:no_link` only means that the link is really absent when the
// parent has a home, since a parent that's closed or hidden shows none of its links.
pub type Reason =
  | no_home        // The node isn't in the outline, or is closed.
  | no_link        // The outline has no link from that parent to the node.
  | would_cut_off  // Some node would have been out of reach of the roots, or past the depth limit.

// `lines` is in reading order, so each line comes just before those that are nested in it.
// `roots` has the index of each root's line. `overruled` is in the order that the preferences were
// given.
pub type Outline<Node: Key + Owned> {
  pub readonly lines: List<Line<Node>>,
  pub readonly roots: List<Size>,
  pub readonly overruled: List<Overruled<Node>>,
  home_indexes: Map<Node, Size>,
}
  claim has_one_home_each(@lines)
  claim pointers_lead_home(@lines)
  claim closed_lines_agree(@lines)
  claim marks_loops(@lines)
  claim is_tree(@lines)
  claim lists_roots(@lines, @roots)
  claim indexes_homes(@home_indexes, @lines)

pub Outline is Equal

// Returns the outline of all that the roots lead to. It calls `children` once for each node that's
// shown, and for no other, and fails only if that does. A node should be small, like an id or a
// name, and not hold its links.
//
// With a `depth_limit`, it shows only nodes within that many links of a root, and every home is
// high enough for them all to fit. Nothing farther is explored, so the structure may be endless.
//
// `preferred_parents` maps a node to the parent that it should be expanded under. That's honored
// unless it would cut a node off from the roots, or push one past the depth limit. Where
// preferences conflict, the one that's earlier in the map wins.
//
// A node in `collapsed` is closed if it has children. What only closed nodes lead to isn't shown,
// and a route through one doesn't count toward a node's distance from the roots.
//
// With a `line_limit`, nodes are taken nearest to the roots first, and each is expanded if a line
// for each of its links still fits. Only the roots' own lines can pass it. The structure may be
// endless.
//
// With `roots_at_top`, a root that's expanded has its home on its first top-level line, unless it
// has a preferred parent that's honored. That only moves homes, and doesn't change what's shown.
pub fn unfold<Node: Key + Copy + Owned, E>(
  roots: [Node],
  children: fn(Node) -> List<Node> fails E,
  placement: Placement = :first_appearance,
  depth_limit: Size? = none,
  preferred_parents: Map<Node, Node> = Map(),
  collapsed: Set<Node> = Set(),
  line_limit: Size? = none,
  roots_at_top: Bool = false,
) -> Outline<Node> fails E {
  // Every root has a line, and under each home is a line for each of its node's children.
  claim if succeeds { shows(result.lines, result.roots, roots) }
  claim if succeeds {
    every line in result.lines {
      if line.kind is :home { shows(result.lines, line.children, children(line.node)) }
    }
  }

  // A node is only closed if the options call for it, and its lines then count its children.
  claim if succeeds { closes_by_the_rules(result.lines, collapsed, depth_limit) }
  claim if succeeds { keeps_line_limit(result.lines, result.roots, line_limit) }
  claim if succeeds {
    every line in result.lines { counts_hidden(line, children(line.node).size) }
  }

  claim if succeeds and depth_limit is none {
    every line in result.lines { line.kind is not :cut_off }
  }

  // It only shows nodes within the depth limit, and no line is past it.
  claim if succeeds {
    every line in result.lines {
      fits(line.depth, depth_limit) and is_within(line.node, line.depth, roots, children)
    }
  }

  // If nothing else can close a node, it shows all of those.
  claim if succeeds and collapsed.is_empty() and line_limit is none {
    every node: Node {
      every links: Size {
        if is_within(node, links, roots, children) and fits(links, depth_limit) {
          is_shown(result.lines, node)
        }
      }
    }
  }

  // Then every node that's short of the limit is expanded.
  claim if succeeds and collapsed.is_empty() and line_limit is none {
    every node: Node {
      every links: Size {
        if is_within(node, links, roots, children) and fits(links + 1, depth_limit) {
          is_expanded(result.lines, node)
        }
      }
    }
  }

  // And a node is only cut off if it has children, and is as far as the limit from every root.
  claim if succeeds and collapsed.is_empty() and line_limit is none and depth_limit is some(limit) {
    every line in result.lines {
      if line.kind is :cut_off {
        children(line.node).size > 0 and not is_within(line.node, limit - 1, roots, children)
      }
    }
  }

  // A preference is honored unless no outline could honor it along with the earlier ones that are,
  // and each that isn't is reported.
  claim if succeeds {
    honors_all_it_can(result.lines, preferred_parents, depth_limit)
  }

  claim if succeeds { reports(result.overruled, result.lines, preferred_parents) }

  // If the roots are kept at the top, only its own preference can take one's home from there.
  claim if succeeds and roots_at_top { keeps_roots_at_top(result.lines, preferred_parents) }

  // What's shown is settled by the search, before any home is placed.
  claim if succeeds {
    explore(roots, children, depth_limit, collapsed, line_limit) returns found
      and shows_just(found, result.lines)
  }

  explored = explore(roots, children, depth_limit, collapsed, line_limit)
  outline = outline_of(explored, placement, preferred_parents, roots_at_top)
  proof kinds_are_right(explored, outline.lines, collapsed)
  prove every node: Node {
    every links: Size {
      if explored.structure.is_only_cut_off()
          and is_within(node, links, roots, children)
          and fits(links, depth_limit) {
        explored.has_within(node, links)
      }
    }
  } by {
    nothing_near_is_missed(explored, node, links, roots, children)
  }

  prove every at, line in outline.lines { is_within(line.node, line.depth, roots, children) } by {
    line_is_no_nearer(explored, outline.lines, at)
    distance_is_enough(explored, line.node, line.depth, roots, children)
  }

  outline
}

// Places the homes and writes the lines.
fn outline_of<Node: Key + Copy + Owned>(
  explored: Explored<Node>,
  placement: Placement,
  preferred_parents: Map<Node, Node>,
  roots_at_top: Bool,
) -> Outline<Node> {
  claim never panics
  claim terminates
  claim shows_numbers(explored, result.lines, result.roots, explored.structure.children[top])
  claim shows_structure(explored, result.lines), shows_every_node(explored, result.lines)
  claim every line in result.lines { fits(line.depth, explored.structure.depth_limit) }
  claim shows_only_links(explored, result.lines), shows_every_link(explored, result.lines)
  claim expands_all(explored, result.lines)
  claim result.lines.size == link_count(explored.structure.children)
  claim honors_all_it_can(result.lines, preferred_parents, explored.structure.depth_limit)
  claim reports(result.overruled, result.lines, preferred_parents)
  claim if roots_at_top { keeps_roots_at_top(result.lines, preferred_parents) }

  preferred = preferred_links(explored, preferred_parents)
  choice = homes.choose(explored.structure, placement, preferred, roots_at_top)
  layout = lay_out(explored.structure, choice.parents)
  lines = lines_of(explored, layout)
  roots = line_indexes(layout.rows[0].children)
  overruled = overruled_of(explored, choice, preferred_parents)
  proof {
    roots_are_listed(explored, layout, lines, roots)
    prove every at in 0..explored.nodes.size { is_shown(lines, explored.nodes.key_at(at)) } by {
      is_on_a_line(explored, lines, roots, at + 1)
    }

    links_are_shown(explored, lines, roots)
    preferences_are_honored(explored, lines, choice.parents, preferred_parents, preferred)
    reasons_are_true(explored, lines, choice, preferred_parents, preferred, overruled)
    if roots_at_top {
      roots_are_kept(explored, layout, lines, choice.parents, preferred_parents, preferred)
    }
  }

  home_indexes = index_homes(lines)
  Outline { lines, roots, overruled, home_indexes }
}

// Returns the outline of all that leads from the roots to `target`, or none if they don't reach it.
// The target is its only root, and under each node are that node's parents, nearest to the roots
// first.
//
// A node should be small, as for `unfold`. The options are as they are there too, and apply to the
// outline that's returned. So depth counts from the target, a preferred parent is one of the node's
// children, and a closed line counts its node's links from parents. The whole structure is explored
// whatever the options are, so it can't be endless.
pub fn upside_down<Node: Key + Copy + Owned, E>(
  target: Node,
  roots: [Node],
  children: fn(Node) -> List<Node> fails E,
  placement: Placement = :first_appearance,
  depth_limit: Size? = none,
  preferred_parents: Map<Node, Node> = Map(),
  collapsed: Set<Node> = Set(),
  line_limit: Size? = none,
) -> Outline<Node>? fails E {
  claim if succeeds {
    (result is not none) == is_reachable(target, roots, children)
  }

  // The target is the only root, and under each home are its node's parents, in order. A closed
  // line counts them.
  claim if succeeds and result is some(outline) {
    shows(outline.lines, outline.roots, [target]) and shows_parents(outline.lines, roots, children)
  }

  // Nodes are closed as they are by `unfold`.
  claim if succeeds and result is some(outline) {
    closes_by_the_rules(outline.lines, collapsed, depth_limit)
      and keeps_line_limit(outline.lines, outline.roots, line_limit)
  }

  // It only shows what leads to the target within the depth limit.
  claim if succeeds and result is some(outline) {
    every line in outline.lines {
      fits(line.depth, depth_limit)
        and leads_down_within(line.node, target, line.depth, roots, children)
    }
  }

  // If nothing else can close a node, it shows all of that.
  claim if succeeds and collapsed.is_empty() and line_limit is none and result is some(outline) {
    shows_what_leads_to(outline.lines, target, depth_limit, roots, children)
  }

  // Preferences are honored and reported as they are by `unfold`.
  claim if succeeds and result is some(outline) {
    honors_all_it_can(outline.lines, preferred_parents, depth_limit)
      and reports(outline.overruled, outline.lines, preferred_parents)
  }

  explored = explore(roots, children)
  proof finds_what_is_reachable(explored, target, roots, children)
  if explored.number(target) is none { return none }
  parents = Parents.new(explored)
  upward = explore([target], node => parents.of(node), depth_limit, collapsed, line_limit)
  outline = outline_of(upward, placement, preferred_parents, roots_at_top: false)
  proof {
    // This has to be a lemma. A `prove` here is reported as not proved whenever one of the
    // project's programs, such as a script, never calls `upside_down` and so doesn't build it.
    lists_all_true_parents(parents, roots, children)
    kinds_are_right(upward, outline.lines, collapsed)
    is_upturned(
      upward,
      outline.lines,
      target,
      depth_limit,
      roots,
      children,
      node => parents.of(node),
    )
  }

  outline
}

// Returns the index of the line where a node is expanded, or none if it's closed or not shown.
pub fn Outline.home_of(self, node: Node) -> Size? {
  claim if result is some(at) {
    at < @lines.size and @lines[at].kind is :home and identical(@lines[at].node, node)
  } else {
    not is_expanded(@lines, node)
  }

  try @home_indexes.get(node)
}
