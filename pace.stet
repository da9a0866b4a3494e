// Chooses how many links to try at once. A trial of many costs about as much as a trial of one if
// each would move the same nodes, but one refusal wastes the whole batch.

type Count = Int where 1 <= it <= Size.max_items()

// A batch only grows while its trial costs more than this for each link. Below that, the batches
// that a refusal would waste cost more than the others save.
const fair_cost = 128

pub type Pace {
  // The size of a batch when no refusal is being looked for.
  usual: Count,

  // The number of links from here that are known to include a refusal, or 0.
  suspects: Size = 0,

  since_refusal: Size = 0,
}

pub fn Pace.new(first_batch: Size) -> Pace { Pace { usual: within_range(first_batch) } }

pub fn Pace.batch_size(self) -> Count {
  if @suspects > 0 { within_range(@suspects / 2) } else { @usual }
}

pub fn Pace.note_success(edit self, links: Size, cost: Size) {
  if @suspects == 0 and cost / fair_cost >= @usual { @usual = within_range(@usual * 2) }
  @suspects = max(@suspects - links, 0)
  @since_refusal = within_range(@since_refusal + links)
}

// Several links are searched by halves. One alone is the refusal, and the next is expected to be
// about as far off.
pub fn Pace.note_failure(edit self, links: Size) {
  claim if links > 1 { @batch_size() < links }

  if links > 1 { @suspects = links } else { self = Pace.new(min(@usual, @since_refusal) / 2) }
}

fn within_range(links: Int) -> Count { links.clamp(1, Size.max_items()) }
