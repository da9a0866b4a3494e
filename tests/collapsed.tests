import outlines { Overruled, Placement, unfold, upside_down }
import ./helpers { children_in, drawing_of, needs, sketch }

const shop: List<Text> = ["shop"]

test "a collapsed node hides what only it leads to, and the preferences that need it" {
  outline = unfold(
    shop,
    name => needs(name),
    preferred_parents: Map<Text, Text>.of_pairs([("log", "web"), ("web", "shop")]),
    collapsed: Set<Text>.of(["web", "clock", "mail"]),
  )
  expect drawing_of(outline) == [
    "1  shop",
    "2  ├─ web (collapsed, 3 hidden)",
    "3  └─ db",
    "4     └─ log",
    "5        └─ clock",
  ]

  expect outline.home_of("web") is none
  expect outline.overruled == [
    Overruled<Text> { node: "log", parent: "web", reason: :no_link },
    Overruled<Text> { node: "web", parent: "shop", reason: :no_home },
  ]
}

test "every appearance of a collapsed node is closed, even a root's" {
  outline = unfold(
    ['a', 'c'],
    node => children_in("a>cb b>c c>d", node),
    each(Placement.all),
    collapsed: Set.of(['c']),
  )
  expect sketch(outline) == "a(c* b(c*)) c*"
}

test "a route through a collapsed node doesn't count toward the depth limit" {
  outline = unfold(
    ['a'],
    node => children_in("a>bc b>e c>d d>e e>f", node),
    depth_limit: 3,
    collapsed: Set.of(['b']),
  )
  expect drawing_of(outline) == [
    "1  a",
    "2  ├─ b (collapsed, 1 hidden)",
    "3  └─ c",
    "4     └─ d",
    "5        └─ e (cut off, 1 hidden)",
  ]
}

test "a pointer is a repeat if its loop runs through a collapsed node" {
  outline = unfold(
    ['a'],
    node => children_in("a>bc b>c c>d d>bb", node),
    :shallowest,
    collapsed: Set.of(['d']),
  )
  expect drawing_of(outline) == [
    "1  a",
    "2  ├─ b",
    "3  │  └─ c (repeat, see line 4)",
    "4  └─ c",
    "5     └─ d (collapsed, 2 hidden)",
  ]
}

test "upside down, the roots reach through a collapsed node, and it counts its parents" {
  target: Text = "clock"
  outline = upside_down(target, shop, name => needs(name), collapsed: Set<Text>.of(["web", "db"]))
    else panic("shop leads to clock")
  expect drawing_of(outline) == [
    "1  clock",
    "2  └─ log",
    "3     ├─ web (collapsed, 1 hidden)",
    "4     └─ db (collapsed, 1 hidden)",
  ]
}
