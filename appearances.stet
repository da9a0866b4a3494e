// Pins each node at the first of its appearances that pushes nothing past the depth limit.

import ./pins { Batcher, Draft, Pins }
import ./structure { Link, Structure, push_links, top }

type Reader {
  // The links that are still to be read, with the next one last.
  waiting: List<Link>,

  has_home: List<Bool>,

  // Each node is passed over if it appears any deeper than this.
  deepest: List<Int>,
}

// What reading `size` more links would do, if none of their pins is refused. It would leave the
// first `unread` of the links that are waiting, and add those in `found`.
data Batch { size: Size = 0, unread: Size = 0, found: List<Link> = [] }

// A pin can move all that's below its node, so links are read in batches, and pinned together.
internal fn pin_first_appearances(structure: Structure, edit pins: Pins) {
  proved require pins.is_ready(), pins.is_for(structure)
  claim pins.is_ready(), pins.is_for(structure), pins.has_narrowed_from(old pins)

  var reader = Reader {
    waiting: [],
    has_home: List.filled(structure.children.size, false),
    deepest: List.filled_by(structure.children.size, node => structure.deepest(node)),
  }

  push_links(edit reader.waiting, structure, top)
  var batch = Batch {}, batcher = Batcher.new(pins, 1)
  while reader.waiting.size > 0 {
    // A trial only adds pins, so none that was made before is lost.
    invariant pins.is_ready(), pins.is_for(structure), pins.has_narrowed_from(old pins)
    decreases (unplaced_count(reader.has_home), reader.waiting.size, batcher.batch_size())

    batcher.start(pins)
    batch.read(reader, structure, pins, edit batcher)
    match batcher.try_batch(edit pins, batch.size) {
      :pinned => reader.accept(batch, batcher.draft)
      :refused => reader.refuse(batch, batcher.draft, pins)
      :undecided => {}
    }
  }
}

// Reads on from where the reader is, and offers each link that could be its node's home.
fn Batch.read(edit self, reader: Reader, structure: Structure, pins: Pins, edit batcher: Batcher) {
  proved require pins.is_ready(), pins.is_for(structure)
  proved require batcher.is_for(pins), batcher.draft.is_empty_for(pins)
  proved require reader.is_for(structure), reader.waiting.size > 0
  claim batcher.is_for(pins), batcher.draft.is_for(pins), @size <= (old batcher).batch_size()
  claim are_links(structure, @found), @is_read_from(reader, batcher.draft)
  claim @unread < reader.waiting.size

  most = batcher.batch_size()
  @size = 0
  @unread = reader.waiting.size
  @found.clear()
  while @size < most and @unread + @found.size > 0 {
    invariant are_links(structure, @found), @is_read_from(reader, batcher.draft)
    decreases (most - @size, @unread)

    link = @found.pop() else {
      @unread -= 1
      reader.waiting[@unread]
    }

    if not reader.has_home[link.node]
        and batcher.draft.depth_of(pins, link.parent) < reader.deepest[link.node]
        and pins.is_open(link.parent, link.node)
        and not batcher.draft.has(link.node)
        and batcher.offer(pins, link) {
      push_links(edit @found, structure, link.node)
    }

    // The links that are passed over before the first pin don't depend on it, so they don't count.
    if batcher.draft.links.size > 0 { @size += 1 }
  }
}

fn Reader.accept(edit self, batch: Batch, draft: Draft) {
  proved require batch.is_read_from(self, draft)
  claim @has_home.size == old @has_home.size,
    @waiting == (old @waiting)[..batch.unread] + batch.found
  claim unplaced_count(@has_home) + min(draft.links.size, 1) <= unplaced_count(old @has_home)

  for done, link in draft.links {
    invariant @has_home.size == old @has_home.size, done > 0 or @has_home == old @has_home

    @has_home[link.node] = true
  }

  @waiting.truncate(batch.unread)
  @waiting.extend(batch.found)
}

// Passes over a batch's only link. No other parent at that depth could do better.
fn Reader.refuse(edit self, batch: Batch, draft: Draft, pins: Pins) {
  proved require pins.is_ready(), draft.is_for(pins), batch.is_read_from(self, draft)
  claim @deepest.size == old @deepest.size, @waiting == (old @waiting)[..batch.unread]
  claim @has_home == old @has_home

  if draft.links.first() is some(link) { @deepest[link.node] = draft.depth_of(pins, link.parent) }

  @waiting.truncate(batch.unread)
}

// The claims above are written in terms of these definitions, which are never compiled.

spec fn are_links(structure: Structure, links: [Link]) -> Bool {
  every link in links { structure.has_link(link) }
}

spec fn Reader.is_for(self, structure: Structure) -> Bool {
  are_links(structure, @waiting)
    and @has_home.size == structure.children.size
    and @deepest.size == structure.children.size
}

spec fn unplaced_count(has_home: [Bool]) -> Int { has_home.count(is_placed => not is_placed) }

// Only nodes that have no home yet are drafted, and only their links are found.
spec fn Batch.is_read_from(self, reader: Reader, draft: Draft) -> Bool {
  @unread + min(@size, 1) <= reader.waiting.size
    and (@found.size == 0 or draft.links.size > 0)
    and (@size > 0) == (draft.links.size > 0)
    and every link in draft.links {
      link.node < min(reader.has_home.size, reader.deepest.size) and not reader.has_home[link.node]
    }
}
