// Deep, narrow structures of any size, like the histories of projects. The root is node 0.
import random

// Each node leads to the next, and each even one to the one after that too, as if every other
// commit merged a branch of one commit.
pub fn history(node: Int, size: Int) -> List<Int> {
  links: List<Int> = if node % 2 == 0 { [node + 1, node + 2] } else { [node + 1] }
  links.filter(child => child < size)
}

// Each node leads to the one before it, and then to the next.
pub fn two_way_chain(node: Int, size: Int) -> List<Int> {
  [node - 1, node + 1].filter(child => 0 <= child < size)
}

// The nodes are split into runs, in which each leads to the next and to others nearby. A `:single`
// run is the whole structure. Otherwise the runs all start at the root, or each forks into two.
pub type Branching = single | side_by_side | forking

// A link goes up to `span` nodes ahead. With `has_loops`, each node also has a short link back.
pub data Shape { branching: Branching = :single, runs: Int = 1, span: Int, has_loops: Bool }

pub fn draw_shape(edit rng: random.Rng, branching: Branching) -> Shape {
  runs = if branching is :single { 1 } else { 3 + rng.below(5) }
  Shape { branching, runs, span: 2 + rng.below(3), has_loops: rng.below(2) == 0 }
}

pub fn draw_links(edit rng: random.Rng, size: Int, shape: Shape) -> List<List<Int>> {
  Shape { branching, runs, span, has_loops } = shape
  length = size.ceil_div(runs)

  List.filled_by(size, node => {
    run = node / length
    var links: List<Int> = [node + 1, node + 1 + rng.below(span)]
    if has_loops { links.push(node - rng.below(span)) }
    links.retain(child => child >= 0 and child / length == run)
    if branching is :side_by_side and node == 0 {
      links.extend(List.filled_by(runs - 1, other => (other + 1) * length))
    } else if branching is :forking and (node + 1) % length == 0 {
      links.extend([(run * 2 + 1) * length, (run * 2 + 2) * length])
    }

    rng.shuffle(edit links)
    links.filter(child => child < size)
  })
}

pub type Order = downward | upward | shuffled

// Each node prefers one of its parents, at random.
pub fn draw_preferences(edit rng: random.Rng, links: [List<Int>], order: Order) -> Map<Int, Int> {
  var parents = List.filled(links.size, List<Int>()), pairs = List<(Int, Int)>()
  for parent, children in links {
    for child in children { parents[child].push(parent) }
  }

  for node, listed in parents {
    if rng.choice(listed) is some(parent) { pairs.push((node, parent)) }
  }

  match order {
    :downward => {}
    :upward => pairs.reverse()
    :shuffled => rng.shuffle(edit pairs)
  }

  Map.of_pairs(pairs)
}
