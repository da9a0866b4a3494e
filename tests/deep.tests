// Compares every home with a plain model, on structures that are deep enough for one home to move
// hundreds of others. Those in worlds.tests are too small for that.
import outlines { unfold }
import random
import /test/support/shapes { Branching, Order, draw_links, draw_preferences, draw_shape }

const size = 500

// No node is too far from the root for the limit. A node in `parents` has its home there.
data Model { links: List<List<Int>>, depth_limit: Size?, parents: List<Int?> }

fn Model.has_a_place_for_all(self) -> Bool {
  var depths = List<Int?>.filled(size, none), found: List<Int> = [0]
  depths[0] = 0
  for at in 0..size {
    node = found.get(at) else return false
    depth = depths[node] else return false
    for child in @links[node] {
      if @depth_limit == depth { return false }
      if depths[child] is none and (@parents[child] else node) == node {
        depths[child] = depth + 1
        found.push(child)
      }
    }
  }

  true
}

fn Model.try_to_place(edit self, node: Int, parent: Int) -> Bool {
  if node == 0 or @parents[node] is not none { return node != 0 and @parents[node] == parent }
  @parents[node] = parent
  if @has_a_place_for_all() { return true }
  @parents[node] = none
  false
}

fn Model.place_first_appearances(edit self, parent: Int, edit expanded: Set<Int>) {
  expanded.add(parent)
  for node in copy @links[parent] {
    if not expanded.has(node) and @try_to_place(node, parent) {
      @place_first_appearances(node, edit expanded)
    }
  }
}

fn draw_model(edit rng: random.Rng, branching: Branching) -> Model {
  shape = draw_shape(edit rng, branching)
  links = draw_links(edit rng, size, shape)
  lines = unfold([0], node => links[node], :shallowest).lines
  least = lines.map(line => line.depth).max() else 0
  spare = if rng.below(2) == 0 { 0 } else { rng.below(least / 4) }
  Model { links, depth_limit: least + spare, parents: List<Int?>.filled(size, none) }
}

fn verify(take model: Model, preferred: Map<Int, Int> = Map()) {
  outline = unfold([0], node => model.links[node], :first_appearance, model.depth_limit, preferred)
  var overruled = List<Int>()
  for node, parent in preferred {
    if not model.try_to_place(node, parent) { overruled.push(node) }
  }

  expect outline.overruled.map(each => each.node) == overruled
  var expanded = Set<Int>()
  model.place_first_appearances(0, edit expanded)
  expect model.parents == List.filled_by(size, node => {
    outline.lines[try outline.home_of(node)].parent.map(at => outline.lines[at].node)
  })
}

test "in a deep structure, each home is the first appearance that hides nothing" (seed: u64) {
  var rng = random.new(seed)
  verify(draw_model(edit rng, Branching.all[rng.below(3)]))
}

test "in a deep structure, each preference is honored unless it would hide a node" (seed: u64) {
  var rng = random.new(seed)
  var model = draw_model(edit rng, Branching.all[rng.below(3)])
  if rng.below(2) == 0 { model.depth_limit = none }
  preferred = draw_preferences(edit rng, model.links, Order.all[rng.below(3)])
  verify(model, preferred)
}
