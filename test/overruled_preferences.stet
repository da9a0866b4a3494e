// For checks of large structures in which many preferences can't be honored. In the fixed
// structures, it checks every home and every preference that's overruled.
import outlines { Outline, Overruled, Placement, unfold }
import ./support/checks { confirm, depth_of, in_time, verify_homes }
import ./support/shapes { history, two_way_chain }
import ./support/sweeps { quick_size, sweep_preferences }

const size = 100_000

// Each call needs less than a fifth of this.
const time_limit = 5s

// Just these nodes' preferences are overruled, in this order.
fn verify_overruled(name: Str, outline: Outline<Int>, preferred: Map<Int, Int>, nodes: [Int]) {
  expected = nodes.map(node => Overruled { node, parent: preferred[node], reason: :would_cut_off })
  confirm(name, outline.overruled == expected)
}

// Each node prefers the next, which can only be reached through it.
fn verify_chain(placement: Placement) {
  name = "chain, {placement}"
  nodes = List.filled_by(size - 1, node => node)
  preferred = Map.of(nodes, node => (node, node + 1))
  outline = in_time(name, time_limit, () => {
    unfold([0], node => two_way_chain(node, size), placement, preferred_parents: preferred)
  })

  verify_homes(name, outline, size, 199_999, node => if node > 0 { node - 1 } else { none })
  verify_overruled(name, outline, preferred, nodes)
}

// Each of `nodes` prefers the one before it, and the limit only allows three quarters of that. The
// `losers` have to go under the one before that.
fn verify_history(name: Str, nodes: [Int], losers: [Int]) {
  preferred = Map.of(nodes, node => (node, node - 1))
  outline = limited_history(name, preferred)
  is_loser = Set.of(losers)
  verify_homes(name, outline, size, 149_999, node => {
    if node == 0 { none } else if is_loser.has(node) { node - 2 } else { node - 1 }
  })

  verify_overruled(name, outline, preferred, losers)
  confirm(name, depth_of(outline) == 75_000)

  var honored = copy preferred
  honored.retain((node, _) => not is_loser.has(node))
  again = limited_history("{name}, without the overruled", honored)
  confirm(name, again.lines == outline.lines and again.overruled.is_empty())
}

fn limited_history(name: Str, preferred: Map<Int, Int>) -> Outline<Int> {
  in_time(name, time_limit, () => {
    unfold([0], node => history(node, size), depth_limit: 75_000, preferred_parents: preferred)
  })
}

fn main() {
  for placement in Placement.all { verify_chain(placement) }

  nodes = List.filled_by(size - 1, at => at + 1)
  verify_history("first to last", nodes, List.filled_by(24_999, at => 50_002 + at * 2))
  verify_history("last to first", nodes.reversed(), List.filled_by(24_999, at => 49_998 - at * 2))
  sweep_preferences(quick_size)
}
