// The rules in NOTES.md and README.md, checked on generated structures.
import outlines { Outline, Overruled, Reason, unfold }
import ./worlds { World, worlds }

fn home_lines(outline: Outline<Int>, node: Int) -> List<Size> {
  List
    .filled_by(outline.lines.size, at => Size(at))
    .filter(at => outline.lines[at].node == node and outline.lines[at].kind is :home)
}

test "every shown node that isn't closed is expanded once, and no other is" (seed: u64) {
  for world in worlds(seed) {
    outline = world.outline()
    expanded = world.expanded()
    for node in 0..world.children.size {
      expect home_lines(outline, node).size == if expanded.has(node) { 1 } else { 0 }
    }
  }
}

test "every link appears once, in order, under its parent's home" (seed: u64) {
  for world in worlds(seed) {
    outline = world.outline()
    lines = outline.lines
    expect outline.roots.map(at => lines[at].node) == world.roots
    for line in lines {
      links: List<Int> = if line.kind is :home { world.children[line.node] } else { [] }
      expect line.children.map(at => lines[at].node) == links
    }
  }
}

// Returns the lines in reading order, checking each one's parent and depth on the way.
fn read_down(outline: Outline<Int>, indexes: [Size], parent: Size?, depth: Int) -> List<Size> {
  var order = List<Size>()
  for at in indexes {
    line = outline.lines[at]
    expect line.parent == parent and line.depth == depth
    order.push(at)
    order.extend(read_down(outline, line.children, at, depth + 1))
  }

  order
}

test "the lines form a tree, in reading order" (seed: u64) {
  for world in worlds(seed) {
    outline = world.outline()
    order = read_down(outline, outline.roots, none, 0)
    expect order == List.filled_by(outline.lines.size, at => Size(at))
  }
}

test "a pointer leads to its node's home, and is a loop exactly when it leads back" (seed: u64) {
  for world in worlds(seed) {
    outline = world.outline()
    for line in outline.lines {
      :repeat(home) | :loop(home) = line.kind else continue
      expect home_lines(outline, line.node) == [home]
      leads_back = line.parent is some(at) and world.leads(line.node, outline.lines[at].node)
      expect (line.kind is :loop(_)) == leads_back
    }
  }
}

// Whether a reader can get from one line to another, by going down and by following pointers.
fn can_walk(outline: Outline<Int>, from: Size, to: Size) -> Bool {
  var seen = Set<Size>(), waiting: List<Size> = [from]
  while waiting.pop() is some(at) {
    if seen.has(at) { continue }
    seen.add(at)
    waiting.extend(outline.lines[at].children)
    if outline.lines[at].kind is :repeat(home) | :loop(home) { waiting.push(home) }
  }

  seen.has(to)
}

test "a reader can come back to a loop's line, and never to a repeat's" (seed: u64) {
  for world in worlds(seed) {
    outline = world.outline()
    for at, line in outline.lines {
      :repeat(home) | :loop(home) = line.kind else continue
      expect (line.kind is :loop(_)) == can_walk(outline, home, at)
    }
  }
}

test "the limit hides just what's too far from the roots, and a line says so" (seed: u64) {
  for world in worlds(seed) {
    lines = world.outline().lines
    limit = world.depth_limit else world.children.size
    near = world.shown_distances(world.roots).filter((_, distance) => distance <= limit)
    expect Set.of(lines.map(line => line.node)) == Set.of(near.keys())
    for line in lines {
      expect line.depth <= limit
      is_too_far = not world.fits_at(line.node, near[line.node])
      expect (line.kind is :cut_off) == (is_too_far and not world.collapsed.has(line.node))
    }
  }
}

test "all the lines of a closed node say why it's closed, and count its links" (seed: u64) {
  for world in worlds(seed) {
    shown = world.shown()
    for line in world.outline().lines {
      if shown[line.node] is :home {
        expect line.kind is :home | :repeat(_) | :loop(_) and line.hidden == 0
      } else {
        expect line.kind == shown[line.node] and line.hidden == world.children[line.node].size
      }
    }
  }
}

test "children are asked for once for each shown node, and for no other" (seed: u64) {
  for world in worlds(seed) {
    var asked = List<Int>()
    _ = unfold(
      world.roots,
      node => {
        asked.push(node)
        world.children[node]
      },
      world.placement,
      world.depth_limit,
      world.preferred,
      world.collapsed,
      world.line_limit,
      world.roots_at_top,
    )

    expect asked == world.shown().keys()
  }
}

test "a limit that the outline fits in changes nothing" (seed: u64) {
  for world in worlds(seed) {
    unlimited = World { ..world, depth_limit: none }.outline()
    depth_limit = unlimited.lines.map(line => line.depth).max()
    limited = World { ..world, depth_limit }.outline()

    // Being cut off comes before having no room, so a node at the limit gets that reason instead.
    distances = World { ..world, depth_limit: none }.shown_distances(world.roots)
    var expected = copy unlimited.lines
    for edit line in expected {
      if line.kind is :no_room and depth_limit == distances[line.node] { line.kind = :cut_off }
    }

    expect limited.lines == expected and limited.overruled == unlimited.overruled
    expect (limited == unlimited) == (expected == unlimited.lines)
  }
}

test "only roots pass the line limit, and a node with no room really wouldn't fit" (seed: u64) {
  for world in worlds(seed) {
    limit = world.line_limit else continue
    lines = world.outline().lines
    expect lines.size <= limit or lines.all(line => line.parent is none)
    for line in lines {
      if line.kind is :no_room { expect lines.size + world.children[line.node].size > limit }
    }
  }
}

test "a line limit that the outline just fits in changes nothing" (seed: u64) {
  for world in worlds(seed) {
    unlimited = World { ..world, line_limit: none }.outline()
    expect World { ..world, line_limit: unlimited.lines.size }.outline() == unlimited
  }
}

test "a preferred parent is honored unless that would cut a node off" (seed: u64) {
  for world in worlds(seed) {
    outline = world.outline()
    honored = world.honored()
    for node, parent in world.preferred {
      home = outline.home_of(node) else continue
      is_under_parent = outline.lines[home].parent is some(at) and outline.lines[at].node == parent
      expect is_under_parent == honored.has(node)
    }
  }
}

test "the drawn worlds include high limits that overrule preferences" {
  var count = 0
  for seed in 0..40 {
    for world in worlds(u64(seed)) {
      if (world.depth_limit else 0) <= 12 { continue }
      unlimited = World { ..world, depth_limit: none }
      if world.expanded() == unlimited.expanded() and world.honored() != unlimited.honored() {
        count += 1
      }
    }
  }

  expect count >= 5
}

test "each preference that isn't honored is reported, with its reason" (seed: u64) {
  for world in worlds(seed) {
    honored = world.honored()
    expanded = world.expanded()
    var expected = List<Overruled<Int>>()
    for node, parent in world.preferred {
      if honored.has(node) { continue }
      reason: Reason = if not expanded.has(node) {
        :no_home
      } else if expanded.has(parent) and world.children[parent].has(node) {
        :would_cut_off
      } else {
        :no_link
      }

      expected.push(Overruled { node, parent, reason })
    }

    expect world.outline().overruled == expected
  }
}

test "a kept root's home is its first top-level line, unless it's where it prefers" (seed: u64) {
  for world in worlds(seed).filter(world => world.roots_at_top) {
    outline = world.outline()
    (expanded, honored) = (world.expanded(), world.honored())
    for root in world.roots.filter(root => expanded.has(root) and not honored.has(root)) {
      expect outline.home_of(root) == world.roots.find(root).map(at => outline.roots[at])
    }
  }
}

// Describes each line by its link and by how it's closed, if it is, in an order that doesn't depend
// on where the homes are.
fn what_is_shown(outline: Outline<Int>) -> List<Text> {
  described = outline.lines.map(line => {
    parent = if line.parent is some(at) { "{outline.lines[at].node}" } else { "top" }
    state = if line.kind is :home | :repeat(_) | :loop(_) { "open" } else { "{line.kind}" }
    "{parent}>{line.node} {state} {line.hidden}"
  })

  described.sorted()
}

test "keeping the roots at the top only moves homes" (seed: u64) {
  for world in worlds(seed) {
    on = World { ..world, roots_at_top: true }.outline()
    off = World { ..world, roots_at_top: false }.outline()
    expect what_is_shown(on) == what_is_shown(off) and on.overruled == off.overruled

    // Every root is at its shallowest on its own line already.
    if world.placement is :shallowest { expect on == off }
  }
}

test "the drawn worlds include kept roots that move, and some that follow a preference" {
  var moved = 0, preferring = 0
  for seed in 0..10 {
    for world in worlds(u64(seed)).filter(world => world.roots_at_top) {
      if world.outline() != World { ..world, roots_at_top: false }.outline() { moved += 1 }
      if world.roots.any(root => world.honored().has(root)) { preferring += 1 }
    }
  }

  expect moved >= 50 and preferring >= 50
}

test "any other home is the first, or first shallowest, appearance that hides nothing" (seed: u64) {
  for world in worlds(seed) {
    lines = world.outline().lines
    var parents = world.settled(), placed = Set<Int>()
    least_depths = world.depths_under(parents)
    for line in lines {
      if line.kind is :collapsed | :cut_off | :no_room { continue }
      var proposed = copy parents
      proposed[line.node] = line.parent.map(at => lines[at].node)
      is_open = not parents.has(line.node) or parents[line.node] == proposed[line.node]
      is_home = is_open and not placed.has(line.node) and match world.placement {
        :first_appearance => world.allows(proposed)
        :shallowest => line.depth == least_depths[line.node]
      }

      expect (line.kind is :home) == is_home
      if is_home {
        parents = proposed
        placed.add(line.node)
      }
    }
  }
}
