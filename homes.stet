// Chooses the parent that each node is expanded under.
import ./pins { Pins }
import ./structure { Link, Structure, top }

pub type Placement = first_appearance | shallowest

// `parents` has each node's parent, or none for the top. `missing_links` are the preferred links
// that the structure doesn't have.
pub data Choice { parents: List<Size?>, missing_links: Set<Link> }

// The `preferred` links come first, in their order, and the placement decides the rest. No two of
// them may lead to the same node.
pub fn choose(structure: Structure, placement: Placement, preferred: [Link]) -> Choice {
  var pins = Pins.new(structure)
  missing_links = Set.of(preferred.filter(link => not pins.has_link(link)))
  pins.pin_in_order(preferred.filter(link => not missing_links.has(link)))
  parents = match placement {
    :first_appearance => by_first_appearance(structure, pins)
    :shallowest => by_depth(structure, pins)
  }

  Choice { parents, missing_links }
}

// An appearance is passed over if a home there would push anything past the depth limit.
fn by_first_appearance(structure: Structure, take pins: Pins) -> List<Size?> {
  var parents = List<Size?>.filled(structure.children.size, none)

  // The links that are still to be read, with the next one last.
  var waiting = structure.children[top].reversed().map(node => Link { parent: top, node })
  while waiting.pop() is some(link) {
    if parents[link.node] is not none or not pins.is_open(link.parent, link.node) { continue }
    if structure.is_limit_in_reach() and not pins.try_settle(link) { continue }
    parents[link.node] = link.parent
    for node in reverse structure.children[link.node] {
      waiting.push(Link { parent: link.node, node })
    }
  }

  parents
}

// A level is searched in reading order, so the first of several equally shallow appearances wins.
fn by_depth(structure: Structure, pins: Pins) -> List<Size?> {
  var parents = List<Size?>.filled(structure.children.size, none), waiting = Deque<Size>()
  waiting.push_back(top)
  while waiting.pop_front() is some(parent) {
    for node in structure.children[parent] {
      if parents[node] is not none or not pins.is_open(parent, node) { continue }
      parents[node] = parent
      waiting.push_back(node)
    }
  }

  parents
}
