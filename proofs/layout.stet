// Why layout.stet gives every node the home that was planned. None of this is compiled.
part of layout

proof fn home_is_as_planned(
  structure: Structure,
  parents: [Size?],
  layout: Layout,
  plan: Plan,
  node: Int,
) {
  require layout.is_part_of(structure), layout.has_every_link(structure), layout.follows(parents)
  require miss_no_home(structure, parents, layout.rows, layout.homes)
  require structure.allows(plan),
    plan.gives(parents),
    0 <= node < parents.size,
    not structure.is_closed(node)
  decreases plan.depths[node] + 1
  claim layout.homes[node] is some(home) and layout.rows[home].depth <= plan.depths[node]

  if node == top { return }
  parent = plan.parents[node]
  home_is_as_planned(structure, parents, layout, plan, parent)
}

proof fn plan_is_carried_out(structure: Structure, parents: [Size?], layout: Layout, plan: Plan) {
  require layout.is_part_of(structure), layout.has_every_link(structure), layout.follows(parents)
  require miss_no_home(structure, parents, layout.rows, layout.homes)
  require structure.allows(plan), plan.gives(parents)
  claim layout.has_every_home(structure), layout.is_within_limit(structure)

  prove every node in 0..parents.size {
    if not structure.is_closed(node) {
      layout.homes[node] is some(home) and layout.rows[home].depth <= plan.depths[node]
    }
  } by {
    home_is_as_planned(structure, parents, layout, plan, node)
  }
}

proof fn all_links_are_counted(links: [List<Size>], counts: [Int]) {
  require counts.size == links.size, every node, count in counts { count == links[node].size }
  decreases links.size
  claim counts.sum() == link_count(links)

  if links.size > 0 {
    all_links_are_counted(links[..links.size - 1], counts[..links.size - 1])
  }
}
