import outlines { unfold }
import ./helpers { unfold_letters }

test "home_of finds the home, and not an earlier pointer" {
  outline = unfold_letters("a", "a>bc b>c c>d d>e", :shallowest, 2)
  expect outline.home_of('c') == 3
  expect outline.home_of('d') is none and outline.home_of('e') is none
}

test "looking up every node's home doesn't take a search for each" {
  size = 200_000
  outline = unfold([0], node => [(node + 1) % size])
  for node in 0..size { expect outline.home_of(node) == node }
}
