// Why the search in loops.stet finds every loop, and no others. None of this is compiled.
part of loops

spec fn Search.is_valid(self, structure: Structure) -> Bool {
  @marks.size == structure.children.size
    and @is_in_order()
    and @covers_links(structure)
    and @has_real_groups(structure)
}

spec fn Search.unseen_count(self) -> Int { @marks.count(mark => mark is :unseen) }

// The lists agree with each other.
spec fn Search.is_in_order(self) -> Bool {
  @next_label + @starts.size + @unseen_count() <= @marks.size
    and (every position, node in @open {
      node < @marks.size and @marks[node] is :open(at) and at == position
    })
    and (every node, mark in @marks {
      match mark {
        :unseen => true
        :open(position) => position < @open.size and @open[position] == node
        :labeled(label) => label < @next_label
      }
    })
    and (@open.size == 0 or (@starts.size > 0 and @starts[0] == 0))
    and (every j, start in @starts {
      start < @open.size and every i in 0..j { @starts[i] < start }
    })
    and every j, lead in @waiting {
      lead.from < @open.size
        and lead.node < @marks.size
        and every i in 0..j { @waiting[i].from <= lead.from }
    }
}

// The open node at `to` is in the same group as the one at `from`, or in a later one.
spec fn is_ahead(starts: [Size], from: Int, to: Int) -> Bool {
  every start in starts { not to < start <= from }
}

spec fn is_waiting(waiting: [Lead], from: Int, node: Int) -> Bool {
  any lead in waiting { lead.from == from and lead.node == node }
}

// No link that has been followed goes back to an earlier group, or up to a higher label.
spec fn Search.covers(self, parent: Int, child: Int) -> Bool {
  0 <= parent < @marks.size and 0 <= child < @marks.size and match @marks[parent] {
    :unseen => true
    :open(from) => @marks[child] is :labeled(_)
      or is_waiting(@waiting, from, child)
      or (@marks[child] is :open(to) and is_ahead(@starts, from, to))
    :labeled(label) => @marks[child] is :labeled(lower) and lower <= label
  }
}

spec fn Search.covers_links(self, structure: Structure) -> Bool {
  (every parent, children in structure.children {
    every child in children { @covers(parent, child) }
  })
    and every lead in @waiting {
      lead.from < @open.size
        and @open[lead.from] < structure.children.size
        and lists(structure.children[@open[lead.from]], lead.node)
    }
}

spec fn Search.has_real_groups(self, structure: Structure) -> Bool {
  (every from, a in @open {
    every to, b in @open {
      if is_ahead(@starts, from, to) { leads_to(structure, a, b) }
    }
  })
    and every a, mark in @marks {
      every b, other in @marks {
        if mark is :labeled(label) and other is :labeled(same) and label == same {
          leads_to(structure, a, b)
        }
      }
    }
}

// ## What each step does

spec fn Search.can_follow(self) -> Bool {
  @waiting.size > 0
    and @starts.size > 0
    and @waiting[@waiting.size - 1].from >= @starts[@starts.size - 1]
}

// The first `kept` leads stay, and one for each of the children follows them.
spec fn adds_leads(before: [Lead], kept: Int, after: [Lead], from: Int, children: [Size]) -> Bool {
  0 <= kept <= before.size
    and after.size == kept + children.size
    and (every i, lead in after {
      if i < kept {
        lead == before[i]
      } else {
        lead.from == from and lead.node == children[i - kept]
      }
    })
}

spec fn enters(structure: Structure, before: Search, after: Search, node: Size, kept: Int) -> Bool {
  node < before.marks.size
    and node < structure.children.size
    and after.marks == before.marks.with_item_at(node, :open(before.open.size))
    and after.open == before.open + [node]
    and after.starts == before.starts + [Size(before.open.size)]
    and after.next_label == before.next_label
    and adds_leads(before.waiting, kept, after.waiting, before.open.size, structure.children[node])
}

spec fn are_joined_from(before: [Size], after: [Size], position: Int) -> Bool {
  after.size <= before.size and every i, start in before {
    if i < after.size { after[i] == start } else { start > position }
  }
}

spec fn drops_lead(before: Search, after: Search) -> Bool {
  before.can_follow()
    and after.waiting == before.waiting[..before.waiting.size - 1]
    and after.marks == before.marks
    and after.open == before.open
    and after.next_label == before.next_label
}

spec fn are_labeled(before: [Mark], after: [Mark], start: Int, end: Int, label: Size) -> Bool {
  before.size == after.size and every node, mark in before {
    after[node]
      == if mark is :open(position) and start <= position < end { :labeled(label) } else { mark }
  }
}

spec fn labels_last_group(before: Search, after: Search) -> Bool {
  before.starts.last() is some(start)
    and start <= before.open.size
    and after.starts == before.starts[..before.starts.size - 1]
    and after.open == before.open[..start]
    and after.waiting == before.waiting
    and after.next_label == before.next_label + 1
    and are_labeled(before.marks, after.marks, start, before.open.size, before.next_label)
}

// ## Routes

proof fn leads_to_itself(structure: Structure, node: Int) { claim leads_to(structure, node, node) }

proof fn has_a_route(structure: Structure, from: Int, to: Int, steps: Steps) {
  require leads_within(structure, from, to, steps.count)
  claim leads_to(structure, from, to)
}

proof fn leads_on(structure: Structure, from: Int, parent: Int, child: Int) {
  require leads_to(structure, from, parent),
    0 <= parent < structure.children.size,
    lists(structure.children[parent], child)
  claim leads_to(structure, from, child)

  prove every steps: Steps {
    if leads_within(structure, from, parent, steps.count) { leads_to(structure, from, child) }
  } by {
    has_a_route(structure, from, child, Steps { count: steps.count + 1 })
  }
}

proof fn leads_on_within(structure: Structure, a: Int, b: Int, c: Int, links: Int) {
  require leads_to(structure, a, b), leads_within(structure, b, c, links)
  decreases max(links + 1, 0)
  claim leads_to(structure, a, c)

  prove every parent, children in structure.children {
    if lists(children, c) and leads_within(structure, b, parent, links - 1) {
      leads_to(structure, a, c)
    }
  } by {
    leads_on_within(structure, a, b, parent, links - 1)
    leads_on(structure, a, parent, c)
  }
}

proof fn leads_through(structure: Structure, a: Int, b: Int, c: Int) {
  require leads_to(structure, a, b), leads_to(structure, b, c)
  claim leads_to(structure, a, c)

  prove every steps: Steps {
    if leads_within(structure, b, c, steps.count) { leads_to(structure, a, c) }
  } by {
    leads_on_within(structure, a, b, c, steps.count)
  }
}

// ## Each step keeps the search valid

proof fn begins_well(structure: Structure, search: Search) {
  require search.marks.size == structure.children.size,
    search.open == [0],
    search.starts == [0],
    search.next_label == 0
  require every node, mark in search.marks {
    mark == if node == top { :open(0) } else { :unseen }
  }

  require adds_leads([], 0, search.waiting, 0, structure.children[top])
  claim search.is_valid(structure)

  prove search.marks[top] is not :unseen
}

proof fn entering_is_valid(structure: Structure, before: Search, after: Search) {
  require before.is_valid(structure), before.can_follow()

  spec lead = before.waiting[before.waiting.size - 1]

  require before.marks[lead.node] is :unseen,
    enters(structure, before, after, lead.node, before.waiting.size - 1)

  claim after.is_valid(structure), after.unseen_count() < before.unseen_count()

  prove after.is_in_order()
  prove every i, child in structure.children[lead.node] {
    after.waiting[before.waiting.size - 1 + i].node == child
      and is_waiting(after.waiting, before.open.size, child)
  }

  prove after.covers_links(structure)
  leads_to_itself(structure, lead.node)
  prove every from, node in before.open { leads_to(structure, node, lead.node) } by {
    prove is_ahead(before.starts, from, lead.from)
    leads_on(structure, node, before.open[lead.from], lead.node)
  }
}

proof fn joining_is_valid(structure: Structure, before: Search, after: Search, position: Size) {
  require before.is_valid(structure), drops_lead(before, after)

  spec lead = before.waiting[before.waiting.size - 1]

  require before.marks[lead.node] == :open(position),
    are_joined_from(before.starts, after.starts, position)
  require if after.starts.last() is some(start) { start <= position }

  claim after.is_valid(structure)

  prove after.is_in_order()
  prove every from, a in after.open {
    every to, b in after.open {
      if is_ahead(after.starts, from, to) { leads_to(structure, a, b) }
    }
  } by {
    leads_on(structure, a, before.open[lead.from], lead.node)
    prove is_ahead(before.starts, position, to)
    leads_through(structure, a, before.open[position], b)
  }
}

proof fn labeling_is_valid(structure: Structure, before: Search, after: Search) {
  require before.is_valid(structure), labels_last_group(before, after), not before.can_follow()
  claim after.is_valid(structure), after.unseen_count() == before.unseen_count()

  prove every from in after.open.size..before.open.size {
    every to in after.open.size..before.open.size {
      is_ahead(before.starts, from, to) and leads_to(structure, before.open[from], before.open[to])
    }
  }
}

proof fn ends_labeled(structure: Structure, search: Search, node: Int) {
  require search.is_valid(structure),
    search.starts.size == 0,
    search.marks[top] is not :unseen,
    0 <= node < search.marks.size
  decreases node
  claim search.marks[node] is :labeled(_)

  if node != top { ends_labeled(structure, search, structure.finder(node)) }
}
