import outlines { Outline, Placement, unfold, upside_down }
import ./helpers { children_in, drawing_of, needs, sketch }

fn shop_within(roots: List<Text>, line_limit: Size?) -> Outline<Text> {
  unfold(roots, name => needs(name), line_limit: line_limit)
}

test "a later node may fit when an earlier one has no room" {
  expect drawing_of(shop_within(["shop"], 5))
    == ["1  shop", "2  ├─ web (no room, 3 hidden)", "3  └─ db", "4     └─ log", "5        └─ clock"]
}

test "a node with no room is closed wherever it appears" {
  expect drawing_of(shop_within(["shop"], 7)) == [
    "1  shop",
    "2  ├─ web",
    "3  │  ├─ log (no room, 1 hidden)",
    "4  │  ├─ auth",
    "5  │  └─ shop (loop, see line 1)",
    "6  └─ db",
    "7     └─ log (no room, 1 hidden)",
  ]
}

test "a line limit that's high enough changes nothing" {
  expect shop_within(["shop"], each(8, 1 << 56)) == shop_within(["shop"], none)
}

test "every root gets its line, even past the limit" {
  expect shop_within([], 0).draw(name => name) == ""
  expect drawing_of(shop_within(["shop", "clock", "clock"], 0))
    == ["1  shop (no room, 2 hidden)", "2  clock", "3  clock (repeat, see line 2)"]
}

test "collapsed comes before cut off, and cut off before no room" {
  roots: List<Text> = ["shop"]
  collapsed = Set<Text>.of(["web"])
  outline = unfold(roots, name => needs(name), depth_limit: 1, collapsed: collapsed, line_limit: 3)
  expect drawing_of(outline)
    == ["1  shop", "2  ├─ web (collapsed, 3 hidden)", "3  └─ db (cut off, 1 hidden)"]
}

test "a line limit alone makes an endless structure usable" {
  var asked = List<Int>()
  outline = unfold([1], node => {
    asked.push(node)
    [node * 2, node * 2 + 1]
  }, line_limit: 6)

  expect asked == [1, 2, 3, 4, 5]
  expect drawing_of(outline) == [
    "1  1",
    "2  ├─ 2",
    "3  │  ├─ 4 (no room, 2 hidden)",
    "4  │  └─ 5 (no room, 2 hidden)",
    "5  └─ 3 (no room, 2 hidden)",
  ]
}

test "upside down, the line limit doesn't change what the roots reach" {
  links = "a>b b>c c>de d>ee e>t"
  outline = upside_down(
    't',
    ['a'],
    node => children_in(links, node),
    each(Placement.all),
    line_limit: 4,
  ) else panic("a leads to t")
  expect sketch(outline) == "t(e~)" and outline.lines[1].hidden == 3
}
