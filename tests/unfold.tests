import outlines { Line, Placement, unfold }
import ./helpers { children_in, sketch, unfold_letters }

fn unfolded(roots: Str, links: Str, placement: Placement = :first_appearance) -> Text {
  sketch(unfold_letters(roots, links, placement))
}

test "a shared node is expanded where it first appears" {
  expect unfolded("a", "a>bc b>c c>d") == "a(b(c(d)) =c)"
}

test "a line knows its place, and a pointer its home" {
  outline = unfold([1], node => if node == 1 { [2, 2] } else { [] })
  expect outline.lines == [
    Line { node: 1, kind: :home, depth: 0, parent: none, children: [1, 2] },
    Line { node: 2, kind: :home, depth: 1, parent: 0, children: [] },
    Line { node: 2, kind: :repeat(1), depth: 1, parent: 0, children: [] },
  ]
}

test "a root that has already appeared is a pointer" {
  expect unfolded("aba", "a>b b>c") == "a(b(c)) =b =a"
}

test "the shallowest home can come after its pointers" {
  expect unfolded("a", "a>bc b>c c>d", :shallowest) == "a(b(=c) c(d))"
  expect unfolded("ab", "a>b b>c", :shallowest) == "a(=b) b(c)"
}

test "the first of two equally shallow appearances is the home" {
  expect unfolded("a", "a>cb b>d c>d", :shallowest) == "a(c(d) b(=d))"
}

test "a pointer to an enclosing line is a loop" {
  expect unfolded("a", "a>a", each(Placement.all)) == "a(^a)"
  expect unfolded("a", "a>b b>c c>ab", each(Placement.all)) == "a(b(c(^a ^b)))"
}

test "a loop between siblings is marked" {
  expect unfolded("a", "a>bc b>c c>b", :shallowest) == "a(b(^c) c(^b))"
}

test "a pointer into a loop from outside it is a repeat" {
  expect unfolded("a", "a>bc b>c c>b") == "a(b(c(^b)) =c)"
}

test "no roots make an empty outline" { expect unfolded("", "a>b") == "" }

test "the child function is called once for each reachable node" {
  var asked = List<Char>()
  _ = unfold(['a', 'a'], node => {
    asked.push(node)
    children_in("a>bc b>ca c>c x>a", node)
  })

  expect asked == ['a', 'b', 'c']
}

data Missing { name: Text }

test "the child function's failure reaches the caller" {
  roots: List<Text> = ["app"]
  expect unfold(roots, name => if name == "app" {
    ["gone"]
  } else {
    fail Missing { name }
  }) fails Missing { name: "gone" }
}
