// Shows that a pin would be refused, by searching back from a node for a route to the top. Such a
// search is kept as a trail, so that a later one can start just short of the pin that it's about.
part of pins

// The deepest that a node can be, and still be of use to the node that a search started from. It's
// `unreached` if any depth will do.
type Room = Int where -2 <= it <= unreached

fn room_above(room: Room) -> Room {
  if room == unreached { room } else { max(room - 1, -2) }
}

// The node's parents are read in this turn. Turn t begins with the node at `queue[t]`.
data Step { room: Room, turn: Size }

// A breadth-first search back along the open links, which may have stopped early. Before turn t,
// the nodes that were waiting were `queue[t..ends[t]]`, so every useful route to the first node
// passes through one of those. Pins only close links and deepen nodes, so that stays true.
type Trail { steps: Map<Size, Step>, queue: List<Size>, ends: List<Size> }

fn Trail.new(node: Size, room: Room) -> Trail {
  Trail { steps: Map.of_pairs([(node, Step { room, turn: 0 })]), queue: [node], ends: [1] }
}

// A limit of as many levels as there are nodes is no limit.
fn Pins.room_of(self, node: Size) -> Room {
  if @nodes[node].deepest < @nodes.size - 1 { @nodes[node].deepest } else { unreached }
}

// Takes turns until the top is next, or `effort` links have been read.
fn Trail.extend(edit self, pins: Pins, effort: Size) {
  var left: Int = effort
  while @queue.get(@ends.size - 1) is some(first) and first != top {
    var waiting: List<Size> = [first]
    while waiting.pop() is some(node) {
      left -= 1 + pins.nodes[node].parents.size
      if left < 0 or not @add_parents(pins, node, edit waiting) { return }
    }

    @ends.push(@queue.size)
  }
}

// Returns false if a parent was found earlier with less room, which going by breadth avoids.
fn Trail.add_parents(edit self, pins: Pins, node: Size, edit waiting: List<Size>) -> Bool {
  room = room_above(@steps[node].room)
  turn = @ends.size - 1
  for parent in pins.nodes[node].parents {
    depth = pins.nodes[parent].depth
    if not pins.is_open(parent, node) or depth > room { continue }
    if @steps.get(parent) is some(step) {
      if step.room < room { return false }
    } else if room == unreached and depth > pins.nodes[@queue[turn]].depth {
      // With no limit the order doesn't matter, so all that's deeper is searched in this same turn.
      // A long side branch would otherwise stay in the queue, and keep later searches alive.
      @steps[parent] = Step { room, turn }
      waiting.push(parent)
    } else {
      @steps[parent] = Step { room, turn: @queue.size }
      @queue.push(parent)
    }
  }

  true
}

// Returns the turn that's about `effort` links before the node's.
fn Trail.turn_before(self, pins: Pins, node: Size, effort: Size) -> Size? {
  var turn = min((try @steps.get(node)).turn, @ends.size - 1), left: Int = effort
  while turn > 0 and left > 0 {
    turn -= 1
    left -= pins.nodes[@queue[turn]].parents.size
  }

  turn
}

// Takes up the search from a turn, as if the draft and the link were pinned. Returns true if it
// runs out of nodes without reaching the top, having read no more than `effort` links.
fn Trail.dies_out(self, turn: Size, pins: Pins, draft: Draft, link: Link, effort: Size) -> Bool {
  var left = effort - (@ends[turn] - turn)
  if left < 0 { return false }

  var rooms = Map<Size, Room>(), done: Size = 0
  rooms.reserve(effort)
  for node in @queue[turn..@ends[turn]] { rooms[node] = @steps[node].room }
  while done < rooms.size {
    node = rooms.key_at(done)
    room = room_above(rooms.value_at(done))
    if node == top { return false }
    if draft.parent_of(pins, link, node) is some(parent) {
      left -= 1
      if left < 0 or not @go_on(turn, pins, draft, parent, room, edit rooms) { return false }
    } else {
      left -= pins.nodes[node].parents.size
      if left < 0 { return false }
      for parent in pins.nodes[node].parents {
        if not @go_on(turn, pins, draft, parent, room, edit rooms) { return false }
      }
    }

    done += 1
  }

  true
}

// Adds a parent to `rooms`, unless it's too deep or was searched before the turn. Returns false if
// it's there already with less room.
inline fn Trail.go_on(
  self,
  turn: Size,
  pins: Pins,
  draft: Draft,
  parent: Size,
  room: Room,
  edit rooms: Map<Size, Room>,
) -> Bool {
  if room != unreached and draft.depth_of(pins, parent) > room { return true }
  if @steps.get(parent) is some(step) and step.turn < turn and step.room >= room { return true }
  rooms.get_or_insert(parent, room) >= room
}
