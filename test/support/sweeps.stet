// Times the calls in which many homes can't go where they first would, on random deep structures.
// At 100,000 nodes, the slowest takes from a fifth of the time limit to all of it, by the machine.
// So that size is in slow/, and the scripts in test/ use `quick_size`.
import outlines { Outline, Placement, unfold, upside_down }
import random
import ./checks { confirm, depth_of, in_time }
import ./shapes { Branching, Order, draw_links, draw_preferences, draw_shape }

pub const quick_size = 40_000
const time_limit = 10s

// `least_depth` is the lowest limit that hides nothing.
data Sample { name: Text, links: List<List<Int>>, preferred: Map<Int, Int>, least_depth: Size }

fn draw_samples(size: Int) -> List<Sample> {
  var samples = List<Sample>()
  for seed in 0..2 {
    var rng = random.new(u64(seed))
    for branching in Branching.all {
      shape = draw_shape(edit rng, branching)
      links = draw_links(edit rng, size, shape)
      preferred = draw_preferences(edit rng, links, Order.all[(seed + Int(branching)) % 3])
      least_depth = depth_of(unfold([0], node => links[node], :shallowest))
      samples.push(Sample { name: "seed {seed}, {branching}", links, preferred, least_depth })
    }
  }

  samples
}

pub fn sweep_depth_limits(size: Int) {
  for sample in draw_samples(size) {
    Sample { name, links, least_depth, .. } = sample

    // One limit cuts the structure short, one just fits it, and one leaves some depth to spare.
    for limit in [least_depth * 3 / 4, least_depth, least_depth * 11 / 10] {
      verify_limit("{name}, limit {limit}", limit, placement => {
        unfold([0], node => links[node], placement, limit)
      })
    }

    roots = List.filled_by(4, at => at * size / 4)
    short = least_depth / 4
    verify_limit("{name}, kept roots", short, placement => {
      unfold(roots, node => links[node], placement, short, roots_at_top: true)
    })

    verify_limit("{name}, upturned", short, placement => {
      upside_down(size - 1, [0], node => links[node], placement, short)
        else panic("the root leads to every node")
    })
  }
}

// Wherever the homes are, there are as many lines as when they're shallowest, and all of them fit.
fn verify_limit(name: Str, depth_limit: Size, outline: concurrent fn(Placement) -> Outline<Int>) {
  first = in_time(name, time_limit, () => outline(:first_appearance))
  shallowest = in_time(name, time_limit, () => outline(:shallowest))
  confirm(name, first.lines.size == shallowest.lines.size and depth_of(first) <= depth_limit)
}

// With loops, many preferences would cut a node off, and with a limit many would push one past it.
pub fn sweep_preferences(size: Int) {
  for sample in draw_samples(size) {
    verify_preferences("{sample.name}, preferences", sample, none)
    limit = sample.least_depth * 11 / 10
    verify_preferences("{sample.name}, preferences, limit {limit}", sample, limit)
  }
}

fn verify_preferences(name: Str, sample: Sample, depth_limit: Size?) {
  Sample { links, preferred, .. } = sample
  outline = in_time(name, time_limit, () => {
    unfold([0], node => links[node], :first_appearance, depth_limit, preferred)
  })

  honored = outline.lines.count(line => {
    line.kind is :home
      and line.parent is some(at)
      and preferred[line.node] == outline.lines[at].node
  })

  confirm(name, honored + outline.overruled.size == preferred.size)
  confirm(name, outline.lines.size == 1 + links.sum(children => children.size))
  confirm(name, depth_of(outline) <= (depth_limit else links.size))
}
