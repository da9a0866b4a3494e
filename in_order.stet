// Pins the preferred links, each unless those before it rule it out.
part of pins

// Pins each link's node under its parent, unless that and the pins before it would leave some node
// without a place. The links must be in the structure, and lead to different nodes that aren't
// pinned.
internal fn Pins.pin_in_order(edit self, links: [Link]) {
  proved require @is_ready(), are_for_different_nodes(links)
  proved require every link in links { @knows(link) and @pin(link.node) is none }
  claim @is_ready(), @has_decided(old self, links)
  claim has_pinned_only(old @nodes, @nodes, links, links.size)

  if links.is_empty() { return }
  var done: Size = 0, batcher = Batcher.new(self, links.size)
  while done < links.size {
    invariant same_limits(old @nodes, @nodes), has_pinned_only(old @nodes, @nodes, links, done)

    // Each link so far is pinned, or can't be because of those before it.
    invariant every at in 0..done { is_decided(old @nodes, @nodes, links, at) }
    decreases (links.size - done, batcher.batch_size())

    batch = links[done..].first_items(batcher.batch_size())
    batcher.start(self)
    batcher.offer_in_order(self, batch)
    spec (before, drafted) = (@nodes, batcher.draft.links)
    outcome = batcher.try_batch(edit self, batch.size)
    proof {
      if outcome is :pinned {
        batch_is_decided(old @nodes, before, @nodes, links, done, batch, drafted)
      } else {
        refusal_is_decided(old @nodes, before, @nodes, links, done, batch, drafted)
      }
    }

    if outcome is not :undecided { done += batch.size }
  }
}

fn Batcher.offer_in_order(edit self, pins: Pins, links: [Link]) {
  proved require pins.is_ready(), @is_for(pins), @draft.is_empty_for(pins)
  proved require are_open(pins.nodes, links)
  claim @is_for(pins), @draft.is_for(pins), are_sifted(pins.nodes, @draft.links, links, links.size)

  for done, link in links {
    invariant @is_for(pins), @draft.is_for(pins), are_sifted(pins.nodes, @draft.links, links, done)

    spec before = @draft.links
    _ = @offer(pins, link)
    proof one_more_sifted(pins.nodes, before, @draft.links, links, done)
  }
}

// Other modules' claims are written in terms of this definition, which is never compiled.

pub spec fn Pins.has_decided(self, before: Pins, links: [Link]) -> Bool {
  same_limits(before.nodes, @nodes)
    and every at in 0..links.size { is_decided(before.nodes, @nodes, links, at) }
}
