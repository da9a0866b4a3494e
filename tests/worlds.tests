// Small structures for generated tests, and slow, plain answers to questions about them.
import outlines { Outline, Placement, unfold }
import random

// A node is an index in `children`.
pub data World { roots: List<Int>, children: List<List<Int>>, placement: Placement }

// Returns the same 100 worlds for the same seed. Most links go to one of the next few nodes, which
// makes for deep outlines with many routes to each node.
pub fn worlds(seed: u64) -> List<World> {
  var rng = random.new(seed), all = List<World>()
  for _ in 0..100 {
    size = 1 + rng.below(12)
    var children = List.filled(size, List<Int>())
    for node in 0..size {
      for _ in 0..rng.below(5) {
        children[node].push((node + 1 + rng.below(if rng.below(4) == 0 { size } else { 3 })) % size)
      }
    }

    var roots: List<Int> = [0]
    for _ in 0..rng.below(3) { roots.push(rng.below(size)) }
    all.push(World { roots, children, placement: Placement.all[rng.below(2)] })
  }

  all
}

pub fn World.outline(self) -> Outline<Int> { unfold(@roots, node => @children[node], @placement) }

// Returns each node's least depth below `starts`, along the links that pass `may_follow`. A start's
// link has no parent.
pub fn World.distances(self, starts: [Int], may_follow: fn(Int?, Int) -> Bool) -> Map<Int, Int> {
  var distances = Map<Int, Int>(), level = starts.filter(start => may_follow(none, start))
  for depth in 0..@children.size {
    var next = List<Int>()
    for node in level {
      if distances.has(node) { continue }
      distances[node] = depth
      next.extend(@children[node].filter(child => may_follow(node, child)))
    }

    level = next
  }

  distances
}

pub fn World.leads(self, from: Int, to: Int) -> Bool { @distances([from], (_, _) => true).has(to) }
