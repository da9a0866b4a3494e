// For checks of large structures in which a depth limit moves many homes, and there are no
// preferences. In the fixed structures, it checks every home.
import outlines { Outline, unfold }
import ./support/checks { confirm, in_time, parent_of }
import ./support/shapes { history }
import ./support/sweeps { quick_size, sweep_depth_limits }

const size = 100_000

// Each call needs less than a fifth of this.
const time_limit = 5s

// The roots are -1 and -2. If both are kept at the top, the history first appears at depth 3.
fn under_two_roots(node: Int) -> List<Int> {
  match node {
    -1 => [-2, -3]
    -2 | -4 => [0]
    -3 => [-4]
    else => history(node, size)
  }
}

// A plain chain, in which each node of the first half also leads to the second half.
fn shared_tail(node: Int) -> List<Int> {
  links: List<Int> = if node < size / 2 { [node + 1, size / 2] } else { [node + 1] }
  links.filter(child => child < size)
}

// `step` says how far back each node's parent ought to be.
fn verify(name: Text, outline: Outline<Int>, lines: Int, step: fn(Int) -> Int) {
  confirm(name, outline.lines.size == lines and outline.lines.all(line => line.hidden == 0))
  for node in 1..size { confirm(name, parent_of(outline, node) == node - step(node)) }
}

fn verify_fixed_structures() {
  one = in_time(
    "one moves",
    time_limit,
    () => unfold([0], node => history(node, size), depth_limit: 99_998),
  )
  verify("one moves", one, 149_999, node => if node == 99_998 { 2 } else { 1 })

  half = in_time(
    "half move",
    time_limit,
    () => unfold([0], node => history(node, size), depth_limit: 50_000),
  )
  verify("half move", half, 149_999, node => if node % 2 == 0 { 2 } else { 1 })

  kept = in_time(
    "kept roots",
    time_limit,
    () => unfold([-1, -2], under_two_roots, depth_limit: 100_001, roots_at_top: true),
  )
  verify("kept roots", kept, 150_005, node => if node == 99_998 { 2 } else { 1 })
  confirm("kept roots", parent_of(kept, 0) == -4)

  // The second half is refused a home under every node of the first but the root.
  tail = in_time("shared tail", time_limit, () => unfold([0], shared_tail, depth_limit: 50_000))
  verify("shared tail", tail, 150_000, node => if node == size / 2 { node } else { 1 })
}

fn main() {
  verify_fixed_structures()
  sweep_depth_limits(quick_size)
}
