import outlines { unfold }
import ./helpers { children_in }

test "a drawing has branches, and numbers that its pointers refer to" {
  outline = unfold(['a', 'x', 'c'], node => children_in("a>bd b>ce c>a d>ef x>d", node))
  expect outline.draw(node => "{node}").lines() == [
    " 1  a",
    " 2  ├─ b",
    " 3  │  ├─ c",
    " 4  │  │  └─ a (loop, see line 1)",
    " 5  │  └─ e",
    " 6  └─ d",
    " 7     ├─ e (repeat, see line 5)",
    " 8     └─ f",
    " 9  x",
    "10  └─ d (repeat, see line 6)",
    "11  c (repeat, see line 3)",
  ]
}

test "a drawing says what's cut off" {
  outline = unfold([1], node => [node + 1], depth_limit: 1)
  expect outline.draw(node => "n{node}") == "1  n1\n2  └─ n2 (cut off, 1 hidden)\n"
}

test "an empty outline draws nothing" {
  expect unfold(List<Int>(), _ => []).draw(node => "{node}") == ""
}

test "a label can't forge a line or control the terminal" {
  drawing = unfold([1], _ => []).draw(_ => "café\n2  \u{1b}[2J")
  expect drawing == "1  café\\u000a2  \\u001b[2J\n"
}

test "a label is drawn as it is, even if it's empty or looks like a remark or an escape" {
  labels = ["a", "", "a (loop, see line 1)", `\u000a`]
  outline = unfold([0], node => if node == 0 { [1, 2, 3] } else { [] })
  expect outline.draw(node => labels[node]).lines()
    == ["1  a", "2  ├─ ", "3  ├─ a (loop, see line 1)", `4  └─ \u000a`]
}

test "the marks of direction are drawn as they are, but not an override or an isolate" {
  marks = "\u{200e}\u{200f}\u{61c}"
  drawing = unfold([1], _ => []).draw(_ => "a{marks}\u{202e}\u{2066}\u{2028}\nb")
  expect drawing == "1  a{marks}\\u202e\\u2066\\u2028\\u000ab\n"
}

// The characters that README.md lists as escaped.
fn is_listed(code: Int) -> Bool {
  code is 0..=0x1f | 0x7f..=0x9f | 0x2028..=0x202e | 0x2066..=0x2069 | 0x10fe80..=0x10feff
}

test "of all the characters there are, just the listed ones are escaped" {
  outline = unfold([1], _ => [])
  var wrong = List<Text>()
  for code in 0..=0x10ffff {
    char = Char.of(u32(code)) else continue
    shown = if is_listed(code) { "\\u{code.hex(4)}" } else { "{char}" }
    if outline.draw(_ => "{char}") != "1  {shown}\n" { wrong.push(code.hex(4)) }
  }

  expect wrong == []
}
