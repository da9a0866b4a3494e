// Pins each node at the first of its appearances that pushes nothing past the depth limit.

import ./pace { Pace }
import ./pins { Draft, Pins, Scout, scout_outlasts_pins }
import ./structure { Link, Structure, top }

type Reader {
  // The links that are still to be read, with the next one last.
  waiting: List<Link>,

  has_home: List<Bool>,

  // Each node is passed over if it appears any deeper than this.
  deepest: List<Int>,
}

// What reading `size` more links would do, if no pin in the draft is refused. It would leave the
// first `unread` of the links that are waiting, and add those in `found`.
data Batch { draft: Draft, size: Size = 0, unread: Size = 0, found: List<Link> = [] }

// A pin can move all that's below its node, so links are read in batches, and pinned together.
internal fn pin_first_appearances(structure: Structure, edit pins: Pins) {
  proved require pins.is_ready(), pins.is_for(structure)
  claim pins.is_ready(), pins.is_for(structure), pins.has_narrowed_from(old pins)

  var reader = Reader {
    waiting: [],
    has_home: List.filled(structure.children.size, false),
    deepest: List.filled_by(structure.children.size, node => structure.deepest(node)),
  }

  push_links(edit reader.waiting, structure, top)
  var pace = Pace.new(1)
  var batch = Batch { draft: Draft.new(pins) }, scout = Scout.new(pins)
  while reader.waiting.size > 0 {
    invariant pins.is_ready(), pins.is_for(structure), pins.has_narrowed_from(old pins)
    invariant reader.is_for(structure)
    invariant batch.draft.is_empty_for(pins), scout.is_for(pins)
    decreases (unplaced_count(reader.has_home), reader.waiting.size, pace.batch_size())

    spec before = pins
    batch.read(reader, structure, pins, scout, pace.batch_size())
    trial = pins.try_draft(batch.draft)
    proof scout_outlasts_pins(scout, before, pins)
    scout.note_cost(trial)
    if trial.lost is none {
      pace.note_success(batch.size, trial.cost)
      reader.accept(batch)
    } else {
      pace.note_failure(batch.size)
      if batch.size == 1 {
        scout.learn(pins, batch.draft, trial)
        reader.refuse(batch, pins)
      }
    }

    batch.draft.clear()
  }
}

fn Batch.read(
  edit self,
  reader: Reader,
  structure: Structure,
  pins: Pins,
  scout: Scout,
  most: Size,
) {
  proved require pins.is_ready(),
    pins.is_for(structure),
    scout.is_for(pins),
    @draft.is_empty_for(pins)
  proved require reader.is_for(structure)
  proved require reader.waiting.size > 0, most > 0
  claim @draft.is_for(pins), are_links(structure, @found), @is_read_from(reader), @size <= most
  claim @unread < reader.waiting.size

  @size = 0
  @unread = reader.waiting.size
  @found.clear()
  while @size < most and @unread + @found.size > 0 {
    invariant @draft.is_for(pins),
      are_links(structure, @found),
      @is_read_from(reader),
      @size <= most
    decreases (most - @size, @unread)

    link = @found.pop() else {
      @unread -= 1
      reader.waiting[@unread]
    }

    if not reader.has_home[link.node]
        and @draft.depth_of(pins, link.parent) < reader.deepest[link.node]
        and pins.is_open(link.parent, link.node)
        and not @draft.has(link.node)
        and not scout.rules_out(pins, @draft, link) {
      @draft.add(pins, link)
      push_links(edit @found, structure, link.node)
    }

    // The links that are passed over before the first pin don't depend on it, so they don't count.
    if @draft.links.size > 0 { @size += 1 }
  }
}

fn Reader.accept(edit self, batch: Batch) {
  proved require batch.is_read_from(self)
  claim @has_home.size == old @has_home.size,
    @waiting == (old @waiting)[..batch.unread] + batch.found
  claim unplaced_count(@has_home) + min(batch.draft.links.size, 1) <= unplaced_count(old @has_home)

  for done, link in batch.draft.links {
    invariant @has_home.size == old @has_home.size, done > 0 or @has_home == old @has_home

    @has_home[link.node] = true
  }

  @waiting.truncate(batch.unread)
  @waiting.extend(batch.found)
}

// Passes over a batch's only link. No other parent at that depth could do better.
fn Reader.refuse(edit self, batch: Batch, pins: Pins) {
  proved require pins.is_ready(), batch.draft.is_for(pins), batch.is_read_from(self)
  claim @deepest.size == old @deepest.size, @waiting == (old @waiting)[..batch.unread]
  claim @has_home == old @has_home

  if batch.draft.links.first() is some(link) {
    @deepest[link.node] = batch.draft.depth_of(pins, link.parent)
  }

  @waiting.truncate(batch.unread)
}

fn push_links(edit waiting: List<Link>, structure: Structure, parent: Size) {
  proved require parent < structure.children.size, are_links(structure, waiting)
  claim are_links(structure, waiting)

  for node in reverse structure.children[parent] { waiting.push(Link { parent, node }) }
}

// The claims above are written in terms of these definitions, which are never compiled.

spec fn are_links(structure: Structure, links: [Link]) -> Bool {
  every link in links { structure.has_link(link) }
}

spec fn Reader.is_for(self, structure: Structure) -> Bool {
  are_links(structure, @waiting)
    and @has_home.size == structure.children.size
    and @deepest.size == structure.children.size
}

spec fn unplaced_count(has_home: [Bool]) -> Int { has_home.count(is_placed => not is_placed) }

// Only nodes that have no home yet are drafted, and only their links are found.
spec fn Batch.is_read_from(self, reader: Reader) -> Bool {
  @unread + min(@size, 1) <= reader.waiting.size
    and (@found.size == 0 or @draft.links.size > 0)
    and (@size > 0) == (@draft.links.size > 0)
    and every link in @draft.links {
      link.node < min(reader.has_home.size, reader.deepest.size) and not reader.has_home[link.node]
    }
}
