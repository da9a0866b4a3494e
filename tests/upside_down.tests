import outlines { Outline, Overruled, Placement, upside_down }
import random
import ./helpers { children_in, drawing_of, sketch, wishes_in }
import ./worlds { World, preferences, worlds }

fn leading_to(
  target: Char,
  links: Str,
  placement: Placement = :first_appearance,
  depth_limit: Size? = none,
  wishes: Str = "",
) -> Text? {
  outline = upside_down(
    target,
    ['a'],
    node => children_in(links, node),
    placement,
    depth_limit,
    wishes_in(wishes),
  )
  sketch(try outline)
}

test "every route to the target is shown, and nothing else" {
  expect leading_to('d', "a>bcx b>d c>d d>e z>d") == "d(b(a) c(=a))"
}

test "a root leads to itself, and an unreachable node has no outline" {
  expect leading_to('a', "a>b") == "a"
  expect leading_to('z', "a>b z>a") is none
}

test "what leads back to the target is shown as a loop" {
  expect leading_to('b', "a>b b>c c>b") == "b(a c(^b))"
}

test "parents are listed nearest to the roots first, and once for each link" {
  expect leading_to('t', "a>zyt z>b b>t y>tt", :shallowest) == "t(a y(=a) =y b(z(=a)))"
}

test "the child function is called once for each reachable node, whatever the target and limit" {
  var asked = List<Char>()
  limits: List<Size?> = [none, 0, 1]
  _ = upside_down(each('a', 'c', 'x'), ['a', 'a'], node => {
    asked.push(node)
    children_in("a>bc b>ca c>cd d>e x>a", node)
  }, depth_limit: each(limits))

  expect asked == ['a', 'b', 'c', 'd', 'e']
}

data Unreadable { node: Char }

test "the child function's failure ends the call, even once the target has been found" {
  var asked = List<Char>()
  expect upside_down(each('a', 'b', 'x'), ['a'], node => {
    asked.push(node)
    if node == 'c' { fail Unreadable { node } }
    children_in("a>bcd", node)
  }) fails Unreadable { node: 'c' }

  expect asked == ['a', 'b', 'c']
}

test "the options apply to the upturned outline" {
  links = "a>bc b>cd c>d"
  expect leading_to('d', links) == "d(b(a) c(=a =b))"
  expect leading_to('d', links, depth_limit: 1) == "d(b+ c+)"
  expect leading_to('d', links, wishes: "c>b") == "d(=b c(a b(=a)))"
  expect leading_to('d', "a>bc b>d c>e e>bd", :shallowest) == "d(b(a =e) e(c(=a)))"
}

fn wishing_above_t(collapsed: Set<Char> = Set(), line_limit: Size? = none) -> Outline<Char> {
  upside_down(
    't',
    ['a'],
    node => children_in("a>bc b>t c>tb", node),
    depth_limit: 2,
    preferred_parents: wishes_in("c>a b>t b>c"),
    collapsed: collapsed,
    line_limit: line_limit,
  ) else panic("a leads to t")
}

test "a preference is judged by the upturned links, and by the depth below the target" {
  outline = wishing_above_t()
  expect outline.overruled == [
    Overruled { node: 't', parent: 'b', reason: :no_link },
    Overruled { node: 'c', parent: 'b', reason: :would_cut_off },
  ]

  expect drawing_of(outline) == [
    "1  t",
    "2  ├─ b",
    "3  │  ├─ a (repeat, see line 6)",
    "4  │  └─ c (repeat, see line 5)",
    "5  └─ c",
    "6     └─ a",
  ]
}

test "the target itself can be closed" {
  expect drawing_of(wishing_above_t(collapsed: Set.of(['t']))) == ["1  t (collapsed, 2 hidden)"]
  expect drawing_of(wishing_above_t(line_limit: 0)) == ["1  t (no room, 2 hidden)"]
}

test "all that leads to the target is expanded once, with each of its links" (seed: u64) {
  for limited in worlds(seed) {
    world = World { ..limited, depth_limit: none, collapsed: Set(), line_limit: none }
    target = world.children.size / 2
    leaders = world.expanded().filter(node => world.leads(node, target))
    outline = upside_down(target, world.roots, node => world.children[node], world.placement) else {
      expect leaders.is_empty()
      continue
    }

    lines = outline.lines
    expect lines.filter(line => line.parent is none).map(line => line.node) == [target]
    expect lines.filter(line => line.kind is :home).map(line => line.node).sorted()
      == leaders.sorted()

    shown = lines.filter_map(line => (line.node, lines[try line.parent].node))
    links = leaders.flat_map(
      node => world.children[node].filter(child => leaders.has(child)).map(child => (node, child))
    )
    expect shown.sorted() == links.sorted()
  }
}

// rules.tests checks `unfold` against the rules, so this carries them all over.
test "with any options, it's the outline of the reversed links" (seed: u64) {
  var rng = random.new(seed)
  for world in worlds(seed) {
    target = rng.below(world.children.size)
    parents = world.parents()
    preferred = preferences(edit rng, parents)
    var asked = List<Int>()
    found = upside_down(
      target,
      world.roots,
      node => {
        asked.push(node)
        world.children[node]
      },
      world.placement,
      world.depth_limit,
      preferred,
      world.collapsed,
      world.line_limit,
    )

    expect asked == world.nearest_first()
    expect (found is not none) == asked.has(target)

    outline = found else continue
    expected = World { ..world, roots: [target], children: parents, preferred }.outline()
    expect outline.lines == expected.lines
    expect outline.roots == expected.roots and outline.overruled == expected.overruled
  }
}
