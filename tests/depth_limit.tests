import outlines { Placement, unfold }
import /test/support/shapes { history }
import ./helpers { sketch, unfold_letters }

fn limited(links: Str, depth_limit: Size, placement: Placement = :first_appearance) -> Text {
  sketch(unfold_letters("a", links, placement, depth_limit))
}

test "a limit of 0 shows just the roots" {
  expect limited("a>b", 0, each(Placement.all)) == "a+"
  expect limited("", 0, each(Placement.all)) == "a"
}

test "a node whose children are hidden is never pointed to, but a leaf can be" {
  expect limited("a>bc b>de c>de d>f", 2, each(Placement.all)) == "a(b(d+ e) c(d+ =e))"
}

test "a line that's cut off counts its node's own links, and a child listed twice counts twice" {
  outline = unfold_letters("a", "a>bcb b>dda d>ef", depth_limit: 1)
  expect outline.lines.map(line => line.hidden) == [0, 3, 0, 3]
}

test "a home moves up if its children wouldn't fit" {
  expect limited("a>bc b>c c>d", 3) == "a(b(c(d)) =c)"
  expect limited("a>bc b>c c>d", 2) == "a(b(=c) c(d))"
}

test "a home moves up if something further down wouldn't fit" {
  expect limited("a>bc b>c c>d d>e", 3) == "a(b(=c) c(d(e)))"
}

test "a home stays if what's below it can go elsewhere" {
  expect limited("a>bcx b>c c>d d>e x>d", 3) == "a(b(c(=d)) =c x(d(e)))"
}

test "the largest limit changes nothing" {
  expect limited("a>bc b>c c>a", 1 << 56) == "a(b(c(^a)) ^c)"
}

test "an endless structure is only explored as far as the limit" {
  var asked = List<Int>()
  outline = unfold([1], node => {
    asked.push(node)
    [node * 2, node * 2 + 1]
  }, depth_limit: 2)

  expect asked == [1, 2, 3, 4, 5, 6, 7] and outline.lines.size == 7
}

fn neighbors(cell: (Int, Int)) -> List<(Int, Int)> {
  (x, y) = cell
  [(x + 1, y), (x, y + 1), (x - 1, y), (x, y - 1)]
}

test "an endless grid has loops back to its root, and is cut off all around" {
  lines = unfold([(0, 0)], neighbors, depth_limit: 2).lines
  expect lines.size == 21 and lines.count(line => line.kind is :home) == 5
  for number in [5, 11, 13, 19] { expect lines[number - 1].kind == :loop(0) }
  expect lines.count(line => line.kind is :cut_off and line.hidden == 4) == 12
}

test "a long history isn't slowed by a limit that it fits in" {
  size = 100_000
  outline = unfold([0], commit => history(commit, size), depth_limit: size - 1)
  expect outline.lines == unfold([0], commit => history(commit, size)).lines
}
