import outlines { Outline, Overruled, Placement, unfold }
import ./helpers { children_in, sketch }

fn uses_of(name: Str) -> List<Text> {
  match name {
    "shop" => ["web", "db"]
    "web" | "db" => ["log"]
    "log" => ["clock"]
    else => []
  }
}

fn drawn_shop(roots: List<Text>, roots_at_top: Bool = true) -> Text {
  unfold(roots, name => uses_of(name), roots_at_top: roots_at_top).draw(name => name)
}

// `wishes` is written as links are, so "b>c" prefers b as the parent of c.
fn kept(
  roots: Str,
  links: Str,
  placement: Placement = :first_appearance,
  depth_limit: Size? = none,
  wishes: Str = "",
) -> Outline<Char> {
  unfold(
    roots.char_list(),
    node => children_in(links, node),
    placement,
    depth_limit,
    Map.of(wishes.words().list(), wish => (Char(wish[2]), Char(wish[0]))),
    roots_at_top: true,
  )
}

fn drawn(outline: Outline<Char>) -> Text { outline.draw(node => "{node}") }

test "a root is expanded on its own line, and an earlier appearance points there" {
  expect drawn_shop(["shop", "web"]).lines() == [
    "1  shop",
    "2  ├─ web (repeat, see line 6)",
    "3  └─ db",
    "4     └─ log",
    "5        └─ clock",
    "6  web",
    "7  └─ log (repeat, see line 4)",
  ]
}

test "the option is off by default, and a root is then expanded where it first appears" {
  roots: List<Text> = ["shop", "web"]
  expect unfold(roots, name => uses_of(name)).draw(name => name) == drawn_shop(roots, false)
  expect drawn_shop(roots, false).lines() == [
    "1  shop",
    "2  ├─ web",
    "3  │  └─ log",
    "4  │     └─ clock",
    "5  └─ db",
    "6     └─ log (repeat, see line 3)",
    "7  web (repeat, see line 2)",
  ]
}

test "a root that's listed twice is expanded on the first of its lines" {
  expect drawn_shop(["shop", "log", "log"]).lines() == [
    "1  shop",
    "2  ├─ web",
    "3  │  └─ log (repeat, see line 6)",
    "4  └─ db",
    "5     └─ log (repeat, see line 6)",
    "6  log",
    "7  └─ clock",
    "8  log (repeat, see line 6)",
  ]
}

test "roots that lead to each other are loops both ways" {
  expect drawn(kept("ab", "a>b b>ac")).lines()
    == ["1  a", "2  └─ b (loop, see line 3)", "3  b", "4  ├─ a (loop, see line 1)", "5  └─ c"]
}

test "the other nodes stay at their first appearance" {
  expect drawn(kept("ad", "a>bc b>c c>d d>e")).lines() == [
    "1  a",
    "2  ├─ b",
    "3  │  └─ c",
    "4  │     └─ d (repeat, see line 6)",
    "5  └─ c (repeat, see line 3)",
    "6  d",
    "7  └─ e",
  ]
}

test "the other nodes can be at their shallowest" {
  expect drawn(kept("ad", "a>bc b>c c>d d>e", :shallowest)).lines() == [
    "1  a",
    "2  ├─ b",
    "3  │  └─ c (repeat, see line 4)",
    "4  └─ c",
    "5     └─ d (repeat, see line 6)",
    "6  d",
    "7  └─ e",
  ]
}

test "a depth limit doesn't move a home that fits once its root is at the top" {
  expect drawn(kept("ab", "a>b b>cd c>d d>e", depth_limit: 3)).lines() == [
    "1  a",
    "2  └─ b (repeat, see line 3)",
    "3  b",
    "4  ├─ c",
    "5  │  └─ d",
    "6  │     └─ e",
    "7  └─ d (repeat, see line 5)",
  ]
}

test "a depth limit moves up a home that only sank because its root is at the top" {
  links = "a>bc b>e c>d d>e e>f"
  expect sketch(kept("ab", links)) == "a(=b c(d(e(f)))) b(=e)"
  expect sketch(kept("ab", links, depth_limit: 3)) == "a(=b c(d(=e))) b(e(f))"
}

test "a root that's closed stays closed" {
  roots: List<Text> = ["shop", "web", "db"]
  collapsed = Set<Text>.of(["web"])
  outline =
    unfold(roots, name => uses_of(name), collapsed: collapsed, line_limit: 6, roots_at_top: true)
  expect outline.draw(name => name).lines() == [
    "1  shop",
    "2  ├─ web (collapsed, 1 hidden)",
    "3  └─ db (repeat, see line 5)",
    "4  web (collapsed, 1 hidden)",
    "5  db",
    "6  └─ log (no room, 1 hidden)",
  ]
}

test "there may be no roots, or roots with no children, or no room below them" {
  expect sketch(kept("", "a>b")) == ""
  expect sketch(kept("ab", "a>ab")) == "a(^a =b) b"
  expect sketch(kept("abb", "a>b", depth_limit: 0)) == "a+ b =b"
}

test "a root's preferred parent is still honored, and the other roots stay at the top" {
  outline = kept("abc", "a>bc b>d c>e", each(Placement.all), wishes: "a>b")
  expect sketch(outline) == "a(b(d) =c) =b c(e)" and outline.overruled.is_empty()
}

test "a root whose preference is overruled stays at the top" {
  placement = each(Placement.all)
  too_deep = kept("ab", "a>bc b>d c>b d>e", placement, 3, "c>b")
  expect sketch(too_deep) == "a(=b c(=b)) b(d(e))"
  expect too_deep.overruled == [Overruled { node: 'b', parent: 'c', reason: :would_cut_off }]

  unlinked = kept("ab", "a>bc", placement, wishes: "c>b")
  expect sketch(unlinked) == "a(=b c) b"
  expect unlinked.overruled == [Overruled { node: 'b', parent: 'c', reason: :no_link }]
}
