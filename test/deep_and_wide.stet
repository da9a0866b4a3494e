// For checks of fixed structures that are as deep or as wide as their size allows, with any
// options. They catch recursion that runs out of stack, and work that grows with a node's width or
// depth.
import outlines { Outline, Placement, unfold, upside_down }
import ./support/checks { Problem, confirm, depth_of }

const size = 200_000

fn verify(name: Str, outline: Outline<Int>, lines: Int, depth: Int, overruled: Int = 0) {
  confirm(name, outline.lines.count(line => line.kind is :home) == size)
  confirm(name, outline.lines.size == lines and depth_of(outline) == depth)
  confirm(name, outline.overruled.size == overruled)
}

fn verify_closed(name: Str, outline: Outline<Int>, lines: Int, hidden: Int) {
  confirm(name, outline.lines.size == lines and outline.lines.sum(line => line.hidden) == hidden)
}

fn ring(node: Int) -> List<Int> { [(node + 1) % size] }

// Node 0 leads to all the others, and each of those to the next.
fn fan(node: Int) -> List<Int> {
  if node == 0 {
    List.filled_by(size - 1, at => at + 1)
  } else if node < size - 1 {
    [node + 1]
  } else {
    []
  }
}

// A binary tree in which every node also leads to the last, as packages do to a standard library.
fn hub(node: Int) -> List<Int> {
  [node * 2 + 1, node * 2 + 2, size - 1].filter(child => child < size and child != node)
}

// Node 0 leads to all the others, and each of those to node 1, which is just as wide.
fn hourglass(node: Int) -> List<Int> {
  if node <= 1 { List.filled_by(size, at => at + 2) } else { [1] }
}

fn verify_closing(placement: Placement) {
  verify_closed(
    "endless chain",
    unfold([0], node => [node + 1], placement, line_limit: size),
    size,
    1,
  )

  tree = unfold([1], node => [node * 2, node * 2 + 1], placement, line_limit: size)
  verify_closed("endless tree", tree, size - 1, size)

  collapsed = Set.of(List.filled_by(size, at => at + 1))
  verify_closed("collapsed fan", unfold([0], fan, placement, collapsed: collapsed), size, size - 2)

  // Node 1 is a line short of fitting, and its links mustn't be read again for each appearance.
  waist = unfold([0], hourglass, placement, line_limit: size * 3)
  verify_closed("hourglass", waist, size * 2 + 1, size * size)

  upturned = upside_down(0, [0], ring, placement, line_limit: size)
    else fail Problem.wrong_answer("limited ring")
  verify_closed("limited ring", upturned, size, 1)
}

// Every node is a root, so nothing is expanded below the top.
fn verify_kept_roots(placement: Placement) {
  roots = List.filled_by(size, at => at)
  verify("ring of roots", unfold(roots, ring, placement, roots_at_top: true), size * 2, 1)
  verify("fan of roots", unfold(roots, fan, placement, 1, roots_at_top: true), size * 3 - 3, 1)

  // The node that all the others lead to is listed as a root again and again.
  repeated = roots + List.filled(size, size - 1)
  verify("hub of roots", unfold(repeated, hub, placement, roots_at_top: true), size * 4 - 2, 1)
}

fn main() {
  // Each node prefers the one before it. The last comes first, so each moves all that came before.
  var chain = Map<Int, Int>()
  for node in reverse 1..size { chain[node] = node - 1 }

  for placement in Placement.all {
    verify("ring", unfold([0], ring, placement), size + 1, size)
    upturned = upside_down(0, [0], ring, placement) else fail Problem.wrong_answer("upturned ring")
    verify("upturned ring", upturned, size + 1, size)
    verify("chained fan", unfold([0], fan, placement, none, chain), size * 2 - 2, size - 1)

    // One preference in ten has to give way, apart from node 1's.
    verify("limited fan", unfold([0], fan, placement, 11, chain), size * 2 - 2, 11, size / 10 - 1)
    verify("hub", unfold([0], hub, placement, 18), size * 2 - 1, 18)
    verify_closing(placement)
    verify_kept_roots(placement)
  }
}
