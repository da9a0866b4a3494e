// Pins each node at the first of its appearances that pushes nothing past the depth limit.

import ./pace { Pace }
import ./pins { Draft, Pins, Scout }
import ./structure { Link, Structure, top }

type Reader {
  // The links that are still to be read, with the next one last.
  waiting: List<Link>,

  // Each node is passed over if it appears any deeper than this, which is -1 once it has its home.
  deepest: List<Int>,
}

// What reading `size` more links would do, if no pin in the draft is refused. It would leave the
// first `unread` of the links that are waiting, and add those in `found`.
data Batch { draft: Draft, size: Size = 0, unread: Size = 0, found: List<Link> = [] }

// A pin can move all that's below its node, so links are read in batches, and pinned together.
internal fn pin_first_appearances(structure: Structure, edit pins: Pins) {
  var reader = Reader {
    waiting: [],
    deepest: List.filled_by(structure.children.size, node => structure.deepest(node)),
  }

  push_links(edit reader.waiting, structure, top)
  var pace = Pace.new(1)
  var batch = Batch { draft: Draft.new(pins) }, scout = Scout.new(pins)
  while reader.waiting.size > 0 {
    batch.read(reader, structure, pins, scout, pace.batch_size())
    trial = pins.try_draft(batch.draft)
    scout.note_cost(trial)
    if trial.lost is none {
      pace.note_success(batch.size, trial.cost)
      reader.accept(batch)
    } else {
      pace.note_failure(batch.size)
      if batch.size == 1 {
        scout.learn(pins, batch.draft, trial)
        reader.refuse(batch, pins)
      }
    }

    batch.draft.clear()
  }
}

fn Batch.read(
  edit self,
  reader: Reader,
  structure: Structure,
  pins: Pins,
  scout: Scout,
  most: Size,
) {
  @size = 0
  @unread = reader.waiting.size
  @found.clear()
  while @size < most and @unread + @found.size > 0 {
    @size += 1
    link = @found.pop() else {
      @unread -= 1
      reader.waiting[@unread]
    }

    if @draft.depth_of(pins, link.parent) < reader.deepest[link.node]
        and pins.is_open(link.parent, link.node)
        and not @draft.has(link.node)
        and not scout.rules_out(pins, @draft, link) {
      @draft.add(pins, link)
      push_links(edit @found, structure, link.node)
    }
  }
}

fn Reader.accept(edit self, batch: Batch) {
  for link in batch.draft.links { @deepest[link.node] = -1 }
  @waiting.truncate(batch.unread)
  @waiting.extend(batch.found)
}

// Passes over a batch's only link. No other parent at that depth could do better.
fn Reader.refuse(edit self, batch: Batch, pins: Pins) {
  for link in batch.draft.links {
    @deepest[link.node] = batch.draft.depth_of(pins, link.parent)
  }

  @waiting.truncate(batch.unread)
}

fn push_links(edit waiting: List<Link>, structure: Structure, parent: Size) {
  for node in reverse structure.children[parent] { waiting.push(Link { parent, node }) }
}
