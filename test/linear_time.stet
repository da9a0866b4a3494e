// For checks that a call takes linear time when no home has to move and no preferences conflict.
// It draws deep structures with many routes to each node.
import outlines { Outline, Placement, unfold, upside_down }
import random
import ./support/checks { Problem, confirm, depth_of, in_time }
import ./support/shapes { Shape, draw_links }

const size = 100_000

// Each call needs less than a tenth of this.
const time_limit = 5s

data Sample { children: List<List<Int>>, preferred: Map<Int, Int> }

// `:kept_roots` makes one node in a hundred a root, and keeps those at the top.
type View = one_root | kept_roots | upturned

data Case { seed: u64, placement: Placement, view: View }

// A node's preferred parent, if it has one, is an earlier node, so no two preferences conflict.
fn draw_sample(seed: u64) -> Sample {
  var rng = random.new(seed), preferred = Map<Int, Int>()
  shape = Shape { span: 2 + rng.below(4), has_loops: seed % 2 == 1 }
  children = draw_links(edit rng, size, shape)
  has_preferences = seed % 4 >= 2
  for node, links in children {
    if has_preferences and rng.below(20) == 0 and links.max() is some(child) and child > node {
      preferred[child] = node
    }
  }

  Sample { children, preferred }
}

fn unfolded(sample: Sample, case: Case, depth_limit: Size?) -> Outline<Int> {
  if case.view is not :upturned {
    roots_at_top = case.view is :kept_roots
    return unfold(
      List.filled_by(if roots_at_top { size / 100 } else { 1 }, at => at * 100),
      node => sample.children[node],
      case.placement,
      depth_limit,
      sample.preferred,
      roots_at_top: roots_at_top,
    )
  }

  preferred = Map.of_pairs(sample.preferred.map((node, parent) => (parent, node)))
  upside_down(size - 1, [0], node => sample.children[node], case.placement, depth_limit, preferred)
    else fail Problem.wrong_answer("{case}")
}

fn finds_every_home(outline: Outline<Int>) -> Bool {
  for at, line in outline.lines {
    home = if line.kind is :repeat(to) | :loop(to) { to } else { at }
    if outline.home_of(line.node) != home or outline.home_of(line.node + size) is not none {
      return false
    }
  }

  true
}

fn verify(sample: Sample, case: Case) {
  name = "{case}"
  unlimited = in_time(name, time_limit, () => unfolded(sample, case, none))
  confirm(name, in_time(name, time_limit, () => finds_every_home(unlimited)))

  // No home has to move for a limit that's just as deep as the outline.
  depth = depth_of(unlimited)
  limited = in_time(name, time_limit, () => unfolded(sample, case, depth))
  confirm(name, limited == unlimited)
}

fn main() {
  for seed in 0..8 {
    sample = draw_sample(u64(seed))
    for placement in Placement.all {
      for view in View.all { verify(sample, Case { seed: u64(seed), placement, view }) }
    }
  }
}
