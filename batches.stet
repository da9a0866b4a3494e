// Tries links in batches, for a caller that chooses which links come next. For each batch, it calls
// `start`, then `offer` for each link, and then `try_batch`.
part of pins

pub type Batcher { pace: Pace, pub readonly draft: Draft, scout: Scout }

pub type Outcome =
  | pinned     // All of the draft is pinned, and the rest of the batch couldn't have been.
  | refused    // The batch had just one link, which can't be pinned.
  | undecided  // Some link in it can't be pinned. Offer them again, in the smaller batches to come.

pub fn Batcher.new(pins: Pins, first_batch: Size) -> Batcher {
  claim result.is_for(pins)

  Batcher { pace: Pace.new(first_batch), draft: Draft.new(pins), scout: Scout.new(pins) }
}

// The most links that the next batch should have.
pub fn Batcher.batch_size(self) -> Size { @pace.batch_size() }

internal fn Batcher.start(edit self, pins: Pins) {
  proved require @is_for(pins)
  claim @is_for(pins), @draft.is_empty_for(pins), @batch_size() == (old self).batch_size()

  @draft.clear()
}

// Adds the link to the draft, unless the scout can tell that it would be refused.
internal fn Batcher.offer(edit self, pins: Pins, link: Link) -> Bool {
  proved require pins.is_ready(), @is_for(pins), @draft.is_for(pins)
  proved require pins.opens(link.parent, link.node), not @draft.holds(link.node)
  claim @is_for(pins), @draft.is_for(pins)
  claim if result {
    @draft.links == old @draft.links + [link]
  } else {
    @draft.links == old @draft.links and is_hopeless(pins.nodes, @draft.links, link)
  }

  if @scout.rules_out(pins, @draft, link) { return false }
  @draft.add(pins, link)
  true
}

// Pins all of the draft or none of it. `size` counts the batch's links, including any that weren't
// drafted. The draft can still be read afterward, until the next batch starts.
internal fn Batcher.try_batch(edit self, edit pins: Pins, size: Size) -> Outcome {
  proved require pins.is_ready(), @is_for(pins), @draft.is_for(pins)
  proved require size > 0 or @draft.links.size == 0
  claim pins.is_ready(), pins.has_narrowed_from(old pins), @is_for(pins)
  claim identical(@draft, old @draft)
  claim if result is :pinned {
    adds_pins(old pins.nodes, pins.nodes, @draft.links)
  } else {
    same_depths(old pins.nodes, pins.nodes) and are_impossible(old pins.nodes, @draft.links)
  }

  claim if result is :refused { size == 1 and @draft.links.size > 0 and @draft.is_for(pins) }
  claim if result is :undecided { @batch_size() < size }

  trial = pins.try_draft(@draft)

  // Pins only close links and deepen nodes, so the trails stay true.
  proof scout_outlasts_pins(@scout, old pins, pins)
  @scout.note_cost(trial)
  if trial.lost is none {
    @pace.note_success(size, trial.cost)
    return :pinned
  }

  @pace.note_failure(size)
  if size > 1 { return :undecided }
  @scout.learn(pins, @draft, trial)
  :refused
}

// Other modules' claims are written in terms of this definition, which is never compiled.

pub spec fn Batcher.is_for(self, pins: Pins) -> Bool {
  @draft.is_whole() and @draft.spots.size == pins.nodes.size and @scout.is_for(pins)
}
