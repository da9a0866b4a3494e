import outlines { Overruled, Placement, unfold }
import ./helpers { children_in, drawing_of, sketch, unfold_letters, wishes_in }

// Each test that uses this has the same answer for both placements.
fn preferring(roots: Str, links: Str, wishes: Str, depth_limit: Size? = none) -> Text {
  sketch(unfold_letters(roots, links, each(Placement.all), depth_limit, wishes))
}

test "a node is expanded under its preferred parent" {
  expect preferring("a", "a>cb b>c c>d", "b>c") == "a(=c b(c(d)))"
}

test "a root can have a preferred parent" {
  expect preferring("ab", "a>c b>a", "b>a") == "=a b(a(c))"
}

test "a node isn't put under itself, or under what only it leads to" {
  expect preferring("a", "a>b b>bc c>b", each("b>b", "c>b")) == "a(b(^b c(^b)))"
}

test "a preferred parent moves out from under its child if it has another way in" {
  expect preferring("a", "a>bc b>p c>d d>p p>b", "p>b") == "a(=b c(d(p(b(^p)))))"
}

test "of two preferences that conflict, the earlier wins" {
  expect preferring("a", "a>bc b>c c>b", "c>b b>c") == "a(=b c(b(^c)))"
  expect preferring("a", "a>bc b>c c>b", "b>c c>b") == "a(b(c(^b)) =c)"
}

test "a preference that only waits on a conflict is still honored" {
  expect preferring("a", "a>xb b>c c>bx", "c>x c>b") == "a(=x b(c(^b x)))"
}

test "a parent that's unreachable, or doesn't have the node as a child, is passed over" {
  expect preferring("a", "a>bc z>c", each("z>c", "b>c", "a>z")) == "a(b c)"
}

test "a preference gives way to the depth limit only when something would be hidden" {
  links = "a>cb b>x x>c c>d d>e"
  expect preferring("a", links, "x>c", 5) == "a(=c b(x(c(d(e)))))"
  expect preferring("a", links, "x>c", 4) == "a(c(d(e)) b(x(=c)))"
  expect preferring("a", links, "x>c", 2) == "a(c(d+) b(x+))"
}

test "the outline says which preferences were overruled, and why" {
  outline = unfold_letters("a", "a>bd b>c c>bd", wishes: "a>z c>d d>c c>b")
  expect outline.overruled == [
    Overruled { node: 'z', parent: 'a', reason: :no_home },
    Overruled { node: 'c', parent: 'd', reason: :no_link },
    Overruled { node: 'b', parent: 'c', reason: :would_cut_off },
  ]
}

test "preferences rank in the Map's order, which retain keeps and swap_remove changes" {
  links = "0>12 1>23 2>1"
  var retained = wishes_in("0>9 1>2 2>1"), swapped = wishes_in("0>9 1>2 2>1")
  retained.retain((node, _) => node != '9')
  swapped.swap_remove('9')

  in_order = unfold(['0'], node => children_in(links, node), preferred_parents: retained)
  expect sketch(in_order) == "0(1(2(^1) 3) =2)"
  expect in_order.overruled == [Overruled { node: '1', parent: '2', reason: :would_cut_off }]

  reordered = unfold(['0'], node => children_in(links, node), preferred_parents: swapped)
  expect reordered.overruled == [Overruled { node: '2', parent: '1', reason: :would_cut_off }]
  expect drawing_of(reordered) == [
    "1  0",
    "2  ├─ 1 (repeat, see line 4)",
    "3  └─ 2",
    "4     └─ 1",
    "5        ├─ 2 (loop, see line 3)",
    "6        └─ 3",
  ]
}
