// Chooses the parent that each node is expanded under.
import ./structure { Structure, top }

// Returns each node's parent, or none for the top.
pub fn by_first_appearance(structure: Structure) -> List<Size?> {
  var parents = List<Size?>.filled(structure.children.size, none)

  // The links that are still to be read, with the next one last.
  var waiting = structure.children[top].reversed().map(root => (Size(top), root))
  while waiting.pop() is some((parent, node)) {
    if parents[node] is not none { continue }
    parents[node] = parent
    for child in reverse structure.children[node] { waiting.push((node, child)) }
  }

  parents
}
