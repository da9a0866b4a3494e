// Draws deep structures, and times the calls in which many homes can't go where they first would.
// Each call has 10 seconds of CPU time, and the slowest needs about a fifth of that.
import outlines { Outline, Placement, unfold, upside_down }
import random
import ./support/checks { confirm, depth_of, in_time }
import ./support/shapes { Branching, Order, draw_links, draw_preferences, draw_shape }

const size = 100_000
const time_limit = 10s

data Case { seed: u64, branching: Branching, depth_limit: Size?, order: Order? = none }

fn least_depth(links: [List<Int>]) -> Size {
  depth_of(unfold([0], node => links[node], :shallowest))
}

// Wherever the homes are, there are as many lines as when they're shallowest, and all of them fit.
fn verify(case: Case, outline: concurrent fn(Placement) -> Outline<Int>) {
  first = in_time("{case}", time_limit, () => outline(:first_appearance))
  shallowest = in_time("{case}", time_limit, () => outline(:shallowest))
  confirm("{case}", first.lines.size == shallowest.lines.size)
  confirm("{case}", depth_of(first) <= (case.depth_limit else size))
}

// One limit cuts the structure short, one just fits it, and one leaves some room to spare.
fn verify_depth_limits(seed: u64, branching: Branching, links: [List<Int>]) {
  least = least_depth(links)
  for depth_limit in [least * 3 / 4, least, least * 11 / 10] {
    case = Case { seed, branching, depth_limit }
    verify(case, placement => unfold([0], node => links[node], placement, depth_limit))
  }

  roots = List.filled_by(4, at => at * size / 4)
  short = Case { seed, branching, depth_limit: least / 4 }
  verify(short, placement => {
    unfold(roots, node => links[node], placement, short.depth_limit, roots_at_top: true)
  })

  verify(short, placement => {
    upside_down(size - 1, [0], node => links[node], placement, short.depth_limit)
      else panic("the root leads to every node")
  })
}

// With loops, many preferences would cut a node off, and with a limit many would push one past it.
fn verify_preferences(case: Case, links: [List<Int>], preferred: Map<Int, Int>) {
  outline = in_time("{case}", time_limit, () => {
    unfold([0], node => links[node], :first_appearance, case.depth_limit, preferred)
  })

  honored = outline.lines.count(line => {
    line.kind is :home
      and line.parent is some(at)
      and preferred[line.node] == outline.lines[at].node
  })

  confirm("{case}", honored + outline.overruled.size == preferred.size)
  confirm("{case}", outline.lines.size == 1 + links.sum(children => children.size))
  confirm("{case}", depth_of(outline) <= (case.depth_limit else size))
}

fn main() {
  for seed in 0..2 {
    var rng = random.new(u64(seed))
    for branching in Branching.all {
      shape = draw_shape(edit rng, branching)
      links = draw_links(edit rng, size, shape)
      verify_depth_limits(u64(seed), branching, links)

      order = Order.all[(seed + Int(branching)) % 3]
      preferred = draw_preferences(edit rng, links, order)
      least = least_depth(links)
      for depth_limit in [none, Size.of(least * 11 / 10)] {
        verify_preferences(
          Case { seed: u64(seed), branching, depth_limit, order },
          links,
          preferred,
        )
      }
    }
  }
}
