import outlines { Outline, Overruled, Placement, unfold }
import ./helpers { children_in, drawing_of, sketch, unfold_letters }

const diamond = "a>bc b>d c>d d>e"

fn kept(
  roots: Str,
  links: Str,
  placement: Placement = :first_appearance,
  depth_limit: Size? = none,
  wishes: Str = "",
) -> Outline<Char> {
  unfold_letters(roots, links, placement, depth_limit, wishes, roots_at_top: true)
}

test "a root is expanded on its own line, and an earlier appearance points there" {
  expect drawing_of(kept("ab", diamond)) == [
    "1  a",
    "2  ├─ b (repeat, see line 6)",
    "3  └─ c",
    "4     └─ d",
    "5        └─ e",
    "6  b",
    "7  └─ d (repeat, see line 4)",
  ]
}

test "the option is off by default, and a root is then expanded where it first appears" {
  off = unfold_letters("ab", diamond, roots_at_top: false)
  expect unfold(['a', 'b'], node => children_in(diamond, node)) == off
  expect drawing_of(off) == [
    "1  a",
    "2  ├─ b",
    "3  │  └─ d",
    "4  │     └─ e",
    "5  └─ c",
    "6     └─ d (repeat, see line 3)",
    "7  b (repeat, see line 2)",
  ]
}

test "a root that's listed twice is expanded on the first of its lines" {
  expect drawing_of(kept("add", diamond)) == [
    "1  a",
    "2  ├─ b",
    "3  │  └─ d (repeat, see line 6)",
    "4  └─ c",
    "5     └─ d (repeat, see line 6)",
    "6  d",
    "7  └─ e",
    "8  d (repeat, see line 6)",
  ]
}

test "roots that lead to each other are loops both ways" {
  expect drawing_of(kept("ab", "a>b b>ac"))
    == ["1  a", "2  └─ b (loop, see line 3)", "3  b", "4  ├─ a (loop, see line 1)", "5  └─ c"]
}

test "the other nodes stay at their first appearance" {
  expect drawing_of(kept("ad", "a>bc b>c c>d d>e")) == [
    "1  a",
    "2  ├─ b",
    "3  │  └─ c",
    "4  │     └─ d (repeat, see line 6)",
    "5  └─ c (repeat, see line 3)",
    "6  d",
    "7  └─ e",
  ]
}

test "the other nodes can be at their shallowest" {
  expect drawing_of(kept("ad", "a>bc b>c c>d d>e", :shallowest)) == [
    "1  a",
    "2  ├─ b",
    "3  │  └─ c (repeat, see line 4)",
    "4  └─ c",
    "5     └─ d (repeat, see line 6)",
    "6  d",
    "7  └─ e",
  ]
}

test "a depth limit doesn't move a home that fits once its root is at the top" {
  expect drawing_of(kept("ab", "a>b b>cd c>d d>e", depth_limit: 3)) == [
    "1  a",
    "2  └─ b (repeat, see line 3)",
    "3  b",
    "4  ├─ c",
    "5  │  └─ d",
    "6  │     └─ e",
    "7  └─ d (repeat, see line 5)",
  ]
}

test "a depth limit moves up a home that only sank because its root is at the top" {
  links = "a>bc b>e c>d d>e e>f"
  expect sketch(kept("ab", links)) == "a(=b c(d(e(f)))) b(=e)"
  expect sketch(kept("ab", links, depth_limit: 3)) == "a(=b c(d(=e))) b(e(f))"
}

test "a root that's closed stays closed" {
  outline = unfold(
    ['a', 'b', 'c'],
    node => children_in(diamond, node),
    collapsed: Set.of(['b']),
    line_limit: 6,
    roots_at_top: true,
  )
  expect drawing_of(outline) == [
    "1  a",
    "2  ├─ b (collapsed, 1 hidden)",
    "3  └─ c (repeat, see line 5)",
    "4  b (collapsed, 1 hidden)",
    "5  c",
    "6  └─ d (no room, 1 hidden)",
  ]
}

test "there may be no roots, or roots with no children, or a depth limit of 0" {
  expect sketch(kept("", "a>b")) == ""
  expect sketch(kept("ab", "a>ab")) == "a(^a =b) b"
  expect sketch(kept("abb", "a>b", depth_limit: 0)) == "a+ b =b"
}

test "a root's preferred parent is still honored, and the other roots stay at the top" {
  outline = kept("abc", "a>bc b>d c>e", each(Placement.all), wishes: "a>b")
  expect sketch(outline) == "a(b(d) =c) =b c(e)" and outline.overruled.is_empty()
}

test "a root whose preference is overruled stays at the top" {
  placement = each(Placement.all)
  too_deep = kept("ab", "a>bc b>d c>b d>e", placement, 3, "c>b")
  expect sketch(too_deep) == "a(=b c(=b)) b(d(e))"
  expect too_deep.overruled == [Overruled { node: 'b', parent: 'c', reason: :would_cut_off }]

  unlinked = kept("ab", "a>bc", placement, wishes: "c>b")
  expect sketch(unlinked) == "a(=b c) b"
  expect unlinked.overruled == [Overruled { node: 'b', parent: 'c', reason: :no_link }]
}
