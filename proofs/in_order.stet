// Why in_order.stet only leaves out a link that no plan could have. None of this is compiled.
part of pins

// ## Drafting a batch

// The link is drafted, or else no plan has it along with the earlier ones that are.
spec fn is_sifted(nodes: [Vertex], drafted: [Link], links: [Link], at: Int) -> Bool {
  0 <= at < links.size
    and (is_among(drafted, drafted.size, links[at]) or every plan: Plan {
      if is_allowed(plan, nodes) and plan.has(links[at]) {
        any i in 0..at {
          is_among(drafted, drafted.size, links[i]) and not plan.has(links[i])
        }
      }
    })
}

// The link is one of the first `end`.
spec fn is_among(links: [Link], end: Int, link: Link) -> Bool {
  any i, each in links { i < end and each == link }
}

spec fn are_sifted(nodes: [Vertex], drafted: [Link], links: [Link], end: Int) -> Bool {
  (every link in drafted { is_among(links, end, link) })
    and every at in 0..end { is_sifted(nodes, drafted, links, at) }
}

proof fn one_more_sifted(nodes: [Vertex], before: [Link], after: [Link], links: [Link], at: Int) {
  require 0 <= at < links.size, are_sifted(nodes, before, links, at)
  require after == before + [links[at]]
    or (after == before and is_hopeless(nodes, before, links[at]))
  claim are_sifted(nodes, after, links, at + 1)
}

// ## Trying a batch

// The link is pinned, or else no plan has it along with the earlier ones that are.
spec fn is_decided(start: [Vertex], now: [Vertex], links: [Link], at: Int) -> Bool {
  0 <= at < links.size
    and (is_pinned(now, links[at]) or every plan: Plan {
      if follows(plan, start) and keeps_limits(plan, start) and plan.has(links[at]) {
        any i in 0..at { is_pinned(now, links[i]) and not plan.has(links[i]) }
      }
    })
}

spec fn is_pinned(nodes: [Vertex], link: Link) -> Bool {
  link.node < nodes.size and nodes[link.node].pinned_to == link.parent
}

spec fn has_pinned_only(start: [Vertex], now: [Vertex], links: [Link], end: Int) -> Bool {
  start.size == now.size and every at, node in now {
    node.pinned_to == start[at].pinned_to or any i, link in links {
      i < end and link.node == at and node.pinned_to == link.parent
    }
  }
}

spec fn is_batch(links: [Link], done: Int, batch: [Link]) -> Bool {
  0 <= done and done + batch.size <= links.size and batch == links[done..done + batch.size]
}

proof fn batch_is_decided(
  start: [Vertex],
  before: [Vertex],
  after: [Vertex],
  links: [Link],
  done: Int,
  batch: [Link],
  drafted: [Link],
) {
  require are_for_different_nodes(links), is_batch(links, done, batch), same_limits(start, before)
  require are_sifted(before, drafted, batch, batch.size), adds_pins(before, after, drafted)
  require has_pinned_only(start, before, links, done),
    every at in 0..done { is_decided(start, before, links, at) }
  claim has_pinned_only(start, after, links, done + batch.size)
  claim every at in 0..done + batch.size { is_decided(start, after, links, at) }
}

proof fn refusal_is_decided(
  start: [Vertex],
  before: [Vertex],
  after: [Vertex],
  links: [Link],
  done: Int,
  batch: [Link],
  drafted: [Link],
) {
  require are_sifted(before, drafted, batch, batch.size)
  require is_batch(links, done, batch),
    same_limits(start, before),
    same_pins(before, after),
    are_impossible(before, drafted)
  require has_pinned_only(start, before, links, done),
    every at in 0..done { is_decided(start, before, links, at) }
  claim has_pinned_only(start, after, links, done),
    every at in 0..done { is_decided(start, after, links, at) }
  claim if batch.size == 1 {
    is_decided(start, after, links, done) and has_pinned_only(start, after, links, done + 1)
  }
}
