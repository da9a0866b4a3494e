// Small structures for generated tests, and slow, plain answers to questions about them.
import outlines { Kind, Outline, Placement, unfold }
import random

// A node is an index in `children`.
pub data World {
  roots: List<Int>,
  children: List<List<Int>>,
  placement: Placement,
  depth_limit: Size?,
  preferred: Map<Int, Int>,
  collapsed: Set<Int> = Set(),
  line_limit: Size? = none,
  roots_at_top: Bool = false,
}

// One node in `leaf_odds` has no children, and one link in `far_odds` may go anywhere.
table Scale | min_size: Int | max_size: Int | max_limit: Int | leaf_odds: Int | far_odds: Int {
  small     | 1             | 12            | 6              | 5              | 4
  large     | 30            | 80            | 30             | 16             | 24
}

// Returns the same worlds for the same seed: 100 small ones, and one that's large enough for long
// chains of preferences to conflict, and for a high limit to matter. Then each comes again with
// some of its nodes closed, and once more, either way, with more roots that are kept at the top.
pub fn worlds(seed: u64) -> List<World> {
  var rng = random.new(seed), all = List<World>()
  for _ in 0..100 { all.push(draw_world(edit rng, :small)) }
  all.push(draw_world(edit rng, :large))
  closed = all.map(world => with_closed_nodes(edit rng, world))
  kept = List.filled_by(all.size, at => {
    with_roots_at_top(edit rng, if rng.below(2) == 0 { all[at] } else { closed[at] })
  })

  all + closed + kept
}

fn with_roots_at_top(edit rng: random.Rng, world: World) -> World {
  size = world.children.size
  var roots = copy world.roots
  for _ in 0..rng.below(3 + size / 10) { roots.push(rng.below(size)) }
  World { ..world, roots, roots_at_top: true }
}

fn with_closed_nodes(edit rng: random.Rng, world: World) -> World {
  size = world.children.size
  var collapsed = Set<Int>()
  for _ in 0..rng.below(3 + size / 10) { collapsed.add(rng.below(size)) }
  line_limit: Size? = if rng.below(3) == 0 { none } else { rng.below(size * 2 + 2) }
  World { ..world, collapsed, line_limit }
}

// Most links go to one of the next few nodes, which makes for deep outlines with many routes to
// each node.
fn draw_world(edit rng: random.Rng, scale: Scale) -> World {
  size = scale.min_size + rng.below(scale.max_size - scale.min_size + 1)
  var children = List.filled(size, List<Int>())
  for node in 0..size {
    if rng.below(scale.leaf_odds) == 0 { continue }
    for _ in 0..1 + rng.below(4) {
      span = if rng.below(scale.far_odds) == 0 { size } else { 3 }
      children[node].push((node + 1 + rng.below(span)) % size)
    }
  }

  var roots: List<Int> = [0]
  for _ in 0..rng.below(3) { roots.push(rng.below(size)) }
  depth_limit: Size? = if rng.below(3) == 0 { none } else { rng.below(scale.max_limit + 1) }
  preferred = preferences(edit rng, children)
  World { roots, children, placement: Placement.all[rng.below(2)], depth_limit, preferred }
}

// A third of the worlds have no preferences. In the rest, a few name a parent that has no such
// child.
pub fn preferences(edit rng: random.Rng, children: [List<Int>]) -> Map<Int, Int> {
  var preferred = Map<Int, Int>()
  for _ in 0..rng.below(3) * children.size {
    parent = rng.below(children.size)
    node = rng.choice(children[parent]) else rng.below(children.size)
    preferred[node] = parent
  }

  preferred
}

pub fn World.outline(self) -> Outline<Int> {
  unfold(
    @roots,
    node => @children[node],
    @placement,
    @depth_limit,
    @preferred,
    @collapsed,
    @line_limit,
    @roots_at_top,
  )
}

// Returns each node's least depth below `starts`, along the links that pass `may_follow`. A start's
// link has no parent.
pub fn World.distances(self, starts: [Int], may_follow: fn(Int?, Int) -> Bool) -> Map<Int, Int> {
  var distances = Map<Int, Int>(), level = starts.filter(start => may_follow(none, start))
  for depth in 0..@children.size {
    var next = List<Int>()
    for node in level {
      if distances.has(node) { continue }
      distances[node] = depth
      next.extend(@children[node].filter(child => may_follow(node, child)))
    }

    level = next
  }

  distances
}

// Whether a node and its children are within the depth limit when it's at this depth.
pub fn World.fits_at(self, node: Int, depth: Int) -> Bool {
  limit = @depth_limit else return true
  depth < limit or (depth == limit and @children[node].is_empty())
}

// The nodes that ought to be shown, in the order that they're decided. Each is closed, or has a
// home.
pub fn World.shown(self) -> Map<Int, Kind> {
  var kinds = Map<Int, Kind>(), level = copy @roots, total = @roots.size
  for depth in 0..@children.size {
    var next = List<Int>()
    for node in level {
      if kinds.has(node) { continue }
      links = @children[node]
      kinds[node] = if links.is_empty() {
        :home
      } else if @collapsed.has(node) {
        :collapsed
      } else if @depth_limit == depth {
        :cut_off
      } else if @line_limit is some(limit) and total + links.size > limit {
        :no_room
      } else {
        total += links.size
        next.extend(links)
        :home
      }
    }

    level = next
  }

  kinds
}

// The nodes that ought to have homes.
pub fn World.expanded(self) -> List<Int> { @shown().filter((_, kind) => kind is :home).keys() }

// Each node's least depth below `starts`, along the links that ought to be shown.
pub fn World.shown_distances(self, starts: [Int]) -> Map<Int, Int> {
  expanded = @expanded()
  @distances(starts, (parent, _) => shows_links_of(parent, expanded))
}

fn shows_links_of(parent: Int?, expanded: [Int]) -> Bool { expanded.has(parent else return true) }

// Whether the links that ought to be shown lead from one node to another.
pub fn World.leads(self, from: Int, to: Int) -> Bool { @shown_distances([from]).has(to) }

// Each node's depth if those in `parents` can only be reached from the parent given there.
pub fn World.depths_under(self, parents: Map<Int, Int?>) -> Map<Int, Int> {
  expanded = @expanded()
  @distances(@roots, (parent, node) => {
    shows_links_of(parent, expanded) and (not parents.has(node) or parents[node] == parent)
  })
}

// Whether every node can still have a home, if those in `parents` have theirs as given there.
pub fn World.allows(self, parents: Map<Int, Int?>) -> Bool {
  depths = @depths_under(parents)
  @expanded().all(node => depths.get(node) is some(depth) and @fits_at(node, depth))
}

// The preferences that ought to be honored: each in turn, if every node can still have a home.
pub fn World.honored(self) -> Map<Int, Int?> {
  expanded = @expanded()
  var parents = Map<Int, Int?>()
  for node, parent in @preferred {
    if not expanded.has(node) { continue }
    parents[node] = parent
    if not @allows(parents) { parents.swap_remove(node) }
  }

  parents
}

// The parents that are settled before the placement has a say. A root that's kept at the top has
// none.
pub fn World.settled(self) -> Map<Int, Int?> {
  var parents = @honored()
  for root in @roots {
    if @roots_at_top and not parents.has(root) { parents[root] = none }
  }

  parents
}

// The nodes that the roots lead to, whatever is closed. Nearer ones come first, and ties are in
// the order of the links that lead to them.
pub fn World.nearest_first(self) -> List<Int> {
  var found = List<Int>()
  for root in @roots { found.push_unique(root) }
  for at in 0..@children.size {
    parent = found.get(at) else break
    for child in @children[parent] { found.push_unique(child) }
  }

  found
}

// Each node's parents, once for each link, as they ought to be listed upside down.
pub fn World.parents(self) -> List<List<Int>> {
  links = @nearest_first().flat_map(parent => @children[parent].map(child => (parent, child)))
  List.filled_by(@children.size, node => links.filter(link => link.1 == node).map(link => link.0))
}
