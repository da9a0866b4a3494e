// Draws deep structures with many routes to each node, and checks that work which ought to be
// linear is. Each call has 5 seconds of CPU time, and needs less than a twentieth of that.
import outlines { Outline, Placement, unfold, upside_down }
import random
import tasks

const size = 100_000

data Shape { children: List<List<Int>>, preferred: Map<Int, Int> }

// `:kept_roots` makes one node in a hundred a root, and keeps those at the top.
type View = one_root | kept_roots | upturned

data Case { seed: u64, placement: Placement, view: View }

type Problem = too_slow(Case) | wrong_answer(Case)

// Each node leads to the next, and to some others nearby. Its preferred parent, if it has one, is
// an earlier node, so no two preferences conflict.
fn draw_shape(seed: u64) -> Shape {
  var rng = random.new(seed), children = List<List<Int>>(), preferred = Map<Int, Int>()
  span = 2 + rng.below(4)
  has_loops = seed % 2 == 1
  has_preferences = seed % 4 >= 2
  for node in 0..size {
    var links: List<Int> = [node + 1, node + 1 + rng.below(span)]
    if has_preferences and rng.below(20) == 0 { preferred[links[1]] = node }
    if has_loops { links.push(node - rng.below(span)) }
    rng.shuffle(edit links)
    children.push(links.filter(child => 0 <= child < size))
  }

  Shape { children, preferred }
}

fn unfolded(shape: Shape, case: Case, depth_limit: Size?) -> Outline<Int> {
  if case.view is not :upturned {
    roots_at_top = case.view is :kept_roots
    return unfold(
      List.filled_by(if roots_at_top { size / 100 } else { 1 }, at => at * 100),
      node => shape.children[node],
      case.placement,
      depth_limit,
      shape.preferred,
      roots_at_top: roots_at_top,
    )
  }

  preferred = Map.of_pairs(shape.preferred.map((node, parent) => (parent, node)))
  upside_down(size - 1, [0], node => shape.children[node], case.placement, depth_limit, preferred)
    else fail Problem.wrong_answer(case)
}

fn in_time<R: Copy + Owned>(case: Case, work: concurrent fn() -> R fails Problem) -> R {
  tasks.isolated(limits: tasks.Limits { cpu: :total(5s) }, f: work) catch tasks.StopReport(_) {
    fail Problem.too_slow(case)
  }
}

fn finds_every_home(outline: Outline<Int>) -> Bool {
  for at, line in outline.lines {
    home = if line.kind is :repeat(to) | :loop(to) { to } else { at }
    if outline.home_of(line.node) != home or outline.home_of(line.node + size) is not none {
      return false
    }
  }

  true
}

fn verify(shape: Shape, case: Case) {
  unlimited = in_time(case, () => unfolded(shape, case, none))
  if not in_time(case, () => finds_every_home(unlimited)) { fail Problem.wrong_answer(case) }

  // No home has to move for a limit that's just as deep as the outline.
  depth = unlimited.lines.map(line => line.depth).max()
  limited = in_time(case, () => unfolded(shape, case, depth))
  if limited != unlimited { fail Problem.wrong_answer(case) }
}

fn main() {
  for seed in 0..8 {
    shape = draw_shape(u64(seed))
    for placement in Placement.all {
      for view in View.all { verify(shape, Case { seed: u64(seed), placement, view }) }
    }
  }
}
