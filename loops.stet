// Finds the groups of nodes that lead to each other, by Gabow's path-based search. The package
// `graph` can find them too, but it claims nothing about its answer, so no proof could use it.

part proofs/loops

import ./structure { Structure, lists, top }

// An open node has been entered, but its group may still grow. It holds its position in `open`.
type Mark = unseen | open(Size) | labeled(Size)

// A link that hasn't been followed yet. `from` is its parent's position in `open`.
data Lead { from: Size, node: Size }

type Search {
  marks: List<Mark>,

  // In the order that they were entered. Each leads to all those after it.
  open: List<Size> = [],

  // These positions split `open` into groups whose nodes are known to lead to each other.
  starts: List<Size> = [],

  waiting: List<Lead> = [],
  next_label: Size = 0,
}

// Labels the nodes so that two get the same label if each leads to the other. A link is part of a
// loop exactly when both its ends have the same label.
pub fn loop_labels(structure: Structure) -> List<Size> {
  claim are_loop_labels(structure, result)

  var search = Search { marks: List.filled(structure.children.size, Mark.unseen) }
  search.enter(structure, top)
  proof begins_well(structure, search)
  while search.starts.last() is some(start) {
    invariant search.is_valid(structure), search.marks[top] is not :unseen
    decreases (search.unseen_count(), search.waiting.size + search.starts.size)

    if search.waiting.last() is some(lead) and lead.from >= start {
      search.follow(structure)
    } else {
      spec before = search
      search.label_last_group()
      proof labeling_is_valid(structure, before, search)
    }
  }

  prove every node, mark in search.marks { mark is :labeled(_) } by {
    ends_labeled(structure, search, node)
  }

  search.marks.map(mark => if mark is :labeled(label) {
    label
  } else {
    panic("the top leads to every node")
  })
}

// Follows the last link that's waiting, which is from the last group.
inline fn Search.follow(edit self, structure: Structure) {
  proved require @is_valid(structure), @can_follow()
  claim @is_valid(structure), @marks[top] == (old @marks)[top]
  claim @unseen_count() < (old self).unseen_count()
    or (@marks == old @marks
      and @waiting.size < old @waiting.size
      and @starts.size <= old @starts.size)

  lead = @waiting.remove(@waiting.size - 1)
  match @marks[lead.node] {
    :unseen => {
      @enter(structure, lead.node)
      proof entering_is_valid(structure, old self, self)
    }
    :open(position) => {
      // The link closes a loop, which joins all the groups on it.
      while @starts.last() is some(start) and start > position { _ = @starts.pop() }

      proof joining_is_valid(structure, old self, self, position)
    }
    :labeled(_) => {}
  }
}

fn Search.enter(edit self, structure: Structure, node: Size) {
  proved require node < @marks.size and @marks.size == structure.children.size
  claim enters(structure, old self, self, node, old @waiting.size)

  from = @open.size
  @marks[node] = :open(from)
  @open.push(node)
  @starts.push(from)
  for child in structure.children[node] { @waiting.push(Lead { from, node: child }) }
}

fn Search.label_last_group(edit self) {
  proved require @is_in_order(), @starts.size > 0
  claim labels_last_group(old self, self)

  start = @starts.remove(@starts.size - 1)
  for position in start..@open.size { @marks[@open[position]] = :labeled(@next_label) }

  @open.truncate(start)
  @next_label += 1
}

// The claims above are written in terms of these definitions, which are never compiled.

// No link leads to a higher label, and nodes with the same label lead to each other.
pub spec fn are_loop_labels(structure: Structure, labels: [Size]) -> Bool {
  labels.size == structure.children.size
    and (every parent, children in structure.children {
      every child in children { labels[child] <= labels[parent] }
    })
    and every a in 0..labels.size {
      every b in 0..labels.size {
        if labels[a] == labels[b] { leads_to(structure, a, b) }
      }
    }
}

pub spec data Steps { count: Int }

pub spec fn leads_to(structure: Structure, from: Int, to: Int) -> Bool {
  opaque

  any steps: Steps { leads_within(structure, from, to, steps.count) }
}

pub spec fn leads_within(structure: Structure, from: Int, to: Int, links: Int) -> Bool {
  decreases max(links + 1, 0)

  links >= 0
    and (from == to or any parent, children in structure.children {
      lists(children, to) and leads_within(structure, from, parent, links - 1)
    })
}
