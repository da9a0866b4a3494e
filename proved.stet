// This file is only here for its proofs, and the package's users can't import it.
import ./outlines { Outline, Placement, differ_only_in_homes, show_the_same, unfold, upside_down }
import ./structure { explore }

// Whatever route is taken from a root, every node on it is expanded. This also has the package's
// claims proved for nodes that are Texts.
pub fn unfold_along(
  route: [Text],
  roots: [Text],
  links: Map<Text, List<Text>>,
  placement: Placement,
  preferred_parents: Map<Text, Text>,
) -> Outline<Text> {
  proved require route.size > 0 and roots.has(route[0])
  proved require every i in 1..route.size {
    links.get(route[i - 1]) is some(next) and next.has(route[i])
  }

  claim every i in 0..route.size { is_expanded(result, route[i]) }

  outline = unfold(roots, node => links.get(node) else [], placement, none, preferred_parents)
  prove every line in outline.lines { is_expanded(outline, line.node) }

  // A home has a line for each child, so each node on the route brings in the next.
  prove every i in 1..route.size {
    if is_expanded(outline, route[i - 1]) { is_expanded(outline, route[i]) }
  }

  prove every i in 0..route.size { is_expanded(outline, route[i]) }
  outline
}

spec fn is_expanded(outline: Outline<Text>, node: Text) -> Bool {
  any line in outline.lines { line.kind is :home and line.node == node }
}

pub data Unknown { node: Text }

// Neither call panics, whatever the links and the options are. This also has their claims proved
// for a child function that can fail.
pub fn either_way(
  target: Text?,
  roots: [Text],
  links: Map<Text, List<Text>>,
  placement: Placement,
  depth_limit: Size?,
  preferred: Map<Text, Text>,
  collapsed: Set<Text>,
  line_limit: Size?,
  roots_at_top: Bool,
) -> Outline<Text>? {
  claim never panics

  if target is some(chosen) {
    upside_down(
      chosen,
      roots,
      node => children_in(links, node),
      placement,
      depth_limit,
      preferred,
      collapsed,
      line_limit,
    )
  } else {
    unfold(
      roots,
      node => children_in(links, node),
      placement,
      depth_limit,
      preferred,
      collapsed,
      line_limit,
      roots_at_top,
    )
  }
}

fn children_in(links: Map<Text, List<Text>>, node: Text) -> List<Text> {
  links.get(node) else fail Unknown { node }
}

// Whatever the links and the other options are, keeping the roots at the top only moves homes.
pub proof fn roots_at_top_only_moves_homes(
  roots: [Text],
  links: Map<Text, List<Text>>,
  placement: Placement,
  depth_limit: Size?,
  preferred: Map<Text, Text>,
  collapsed: Set<Text>,
  line_limit: Size?,
) {
  spec on = unfold(
    roots,
    node => links.get(node) else [],
    placement,
    depth_limit,
    preferred,
    collapsed,
    line_limit,
    roots_at_top: true,
  )
  spec off = unfold(
    roots,
    node => links.get(node) else [],
    placement,
    depth_limit,
    preferred,
    collapsed,
    line_limit,
    roots_at_top: false,
  )
  claim differ_only_in_homes(on.lines, off.lines)

  explored = explore(roots, node => links.get(node) else [], depth_limit, collapsed, line_limit)
  show_the_same(explored, on.lines, off.lines)
}

// Looking up a line's node gives the same home as following the line. This also has the claim of
// `home_of` proved for Texts.
pub fn home_of_line(outline: Outline<Text>, at: Size) -> Size? {
  require at < outline.lines.size
  claim match outline.lines[at].kind {
    :home => result == at
    :repeat(home) | :loop(home) => result == home
    :collapsed | :cut_off | :no_room => true
  }

  outline.home_of(outline.lines[at].node)
}
