// Chooses the parent that each node is expanded under.
import ./pins { Pins }
import ./structure { Structure, top }

pub type Placement = first_appearance | shallowest

// Returns each node's parent, or none for the top.
pub fn choose_parents(structure: Structure, placement: Placement) -> List<Size?> {
  match placement {
    :first_appearance => by_first_appearance(structure)
    :shallowest => by_depth(structure)
  }
}

// An appearance is passed over if a home there would push anything past the depth limit.
fn by_first_appearance(structure: Structure) -> List<Size?> {
  var pins = Pins.new(structure)
  var parents = List<Size?>.filled(structure.children.size, none)

  // The links that are still to be read, with the next one last.
  var waiting = structure.children[top].reversed().map(root => (Size(top), root))
  while waiting.pop() is some((parent, node)) {
    if parents[node] is not none { continue }
    if structure.is_limit_in_reach() and not pins.try_settle(node, parent) { continue }
    parents[node] = parent
    for child in reverse structure.children[node] { waiting.push((node, child)) }
  }

  parents
}

// A level is searched in reading order, so the first of several equally shallow appearances wins.
fn by_depth(structure: Structure) -> List<Size?> {
  var parents = List<Size?>.filled(structure.children.size, none), waiting = Deque<Size>()
  waiting.push_back(top)
  while waiting.pop_front() is some(parent) {
    for node in structure.children[parent] {
      if parents[node] is not none { continue }
      parents[node] = parent
      waiting.push_back(node)
    }
  }

  parents
}
