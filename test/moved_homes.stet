// For checks of large structures in which a depth limit moves many homes, and there are no
// preferences. In the fixed structures, it checks every home.
import outlines { unfold }
import ./support/checks { in_time, verify_homes }
import ./support/shapes { history, two_way_chain }
import ./support/sweeps { quick_size, sweep_depth_limits }

const size = 100_000

// Each call needs less than a fifth of this.
const time_limit = 5s

// The roots are -1 and -2. If both are kept at the top, the history first appears at depth 3.
fn under_two_roots(node: Int) -> List<Int> {
  match node {
    -1 => [-2, -3]
    -2 | -4 => [0]
    -3 => [-4]
    else => history(node, size)
  }
}

// A plain chain, in which each node of the first half also leads to the second half.
fn shared_tail(node: Int) -> List<Int> {
  links: List<Int> = if node < size / 2 { [node + 1, size / 2] } else { [node + 1] }
  links.filter(child => child < size)
}

fn verify_history() {
  one = in_time("one moves", time_limit, () => {
    unfold([0], node => history(node, size), depth_limit: 99_998)
  })

  verify_homes("one moves", one, size, 149_999, node => match node {
    0 => none
    99_998 => node - 2
    else => node - 1
  })

  half = in_time("half move", time_limit, () => {
    unfold([0], node => history(node, size), depth_limit: 50_000)
  })

  verify_homes("half move", half, size, 149_999, node => {
    if node == 0 { none } else if node % 2 == 0 { node - 2 } else { node - 1 }
  })
}

fn verify_kept_roots() {
  outline = in_time("kept roots", time_limit, () => {
    unfold([-1, -2], under_two_roots, depth_limit: 100_001, roots_at_top: true)
  })

  verify_homes("kept roots", outline, size, 150_005, node => match node {
    0 => -4
    99_998 => node - 2
    else => node - 1
  })
}

// The second half is refused a home under every node of the first but the root.
fn verify_shared_tail() {
  outline = in_time("shared tail", time_limit, () => unfold([0], shared_tail, depth_limit: 50_000))
  verify_homes("shared tail", outline, size, 150_000, node => {
    if node == 0 { none } else if node == size / 2 { 0 } else { node - 1 }
  })
}

// The first root takes all that the limit allows, and leaves the rest to the one at the far end.
fn verify_both_ends() {
  outline = in_time("both ends", time_limit, () => {
    unfold([0, size - 1], node => two_way_chain(node, size), depth_limit: 60_000)
  })

  verify_homes("both ends", outline, size, 200_000, node => match node {
    0 | 99_999 => none
    1..=59_999 => node - 1
    else => node + 1
  })
}

fn main() {
  verify_history()
  verify_kept_roots()
  verify_shared_tail()
  verify_both_ends()
  sweep_depth_limits(quick_size)
}
