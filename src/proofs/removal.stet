// Why removing joints leaves the others where they were.

part of removal

// `kept` is what's left of `done`. A node that follows has the same ancestors in both, unless one
// of them was removed.
spec fn is_pruned(kept: [Node], done: [Node], names: [List<u8>]) -> Bool {
  opaque

  is_tree(kept)
    and joints(kept) == joints_except(done, names)
    and identical(joint_lineages(kept, []), joint_lineages(done, names))
    and every depth in 0..=next_depth_limit(done) {
      if has_none_of(ancestors(done, depth), names) {
        depth <= next_depth_limit(kept)
          and identical(ancestors(kept, depth), ancestors(done, depth))
      }
    }
}

// A node that follows `done` has no removed ancestor, unless it's deeper than `removed_depth`.
spec fn is_clear_to(removed_depth: Size?, done: [Node], names: [List<u8>]) -> Bool {
  opaque

  every depth in 0..=next_depth_limit(done) {
    (removed_depth is some(limit) and depth > limit) or has_none_of(ancestors(done, depth), names)
  }
}

spec fn can_keep(done: [Node], node: Node, names: [List<u8>]) -> Bool {
  not has_name_in(node, names) and has_none_of(ancestors(done, node.depth), names)
}

proof fn clearing(removed_depth: Size?, kept: [Node], done: [Node], node: Node, names: [List<u8>]) {
  spec is_inside = removed_depth is some(depth) and node.depth > depth

  require is_pruned(kept, done, names), is_clear_to(removed_depth, done, names)
  require node.depth <= next_depth_limit(done)

  claim if is_inside { is_clear_to(removed_depth, done + [node], names) }
  claim if not is_inside {
    has_none_of(ancestors(done, node.depth), names)
      and node.depth <= next_depth_limit(kept)
      and is_clear_to(node.depth, done + [node], names)
  }

  claim if can_keep(done, node, names) { is_clear_to(none, done + [node], names) }

  less_deep_is_clear(done, node.depth, names)
}

// A node has all the ancestors that a less deep one would have in its place.
proof fn less_deep_is_clear(nodes: [Node], depth: Int, names: [List<u8>]) {
  claim every less in 0..=depth {
    if has_none_of(ancestors(nodes, depth), names) { has_none_of(ancestors(nodes, less), names) }
  }

  if nodes.last() is some(last) {
    less_deep_is_clear(nodes[..nodes.size - 1], min(depth, last.depth), names)
  }
}

proof fn skipping(kept: [Node], done: [Node], node: Node, names: [List<u8>]) {
  require is_pruned(kept, done, names), node.depth <= next_depth_limit(done)

  claim if node.name is none or has_name_in(node, names) { is_pruned(kept, done + [node], names) }

  one_more(done, node)
}

proof fn keeping(kept: [Node], done: [Node], node: Node, names: [List<u8>]) {
  require is_pruned(kept, done, names), node.depth <= next_depth_limit(done)

  claim if can_keep(done, node, names) { is_pruned(kept + [node], done + [node], names) }

  one_more(done, node)
  one_more(kept, node)
}

// A new End Site is nobody's ancestor.
proof fn keeping_after_an_end(
  kept: [Node],
  done: [Node],
  end: Node,
  node: Node,
  names: [List<u8>],
) {
  require is_pruned(kept, done, names), node.depth <= next_depth_limit(done)
  require end.name is none, end.depth <= next_depth_limit(kept)

  claim if can_keep(done, node, names) and node.depth < end.depth {
    is_pruned(kept + [end] + [node], done + [node], names)
  }

  one_more(done, node)
  one_more(kept, end)
  one_more(kept + [end], node)
}

proof fn lineages_need_no_end_sites(nodes: [Node]) {
  require is_tree(nodes)

  claim is_pruned(nodes.filter(node => node.name is not none), nodes, [])

  if nodes.last() is some(last) {
    done = nodes[..nodes.size - 1]
    lineages_need_no_end_sites(done)
    skipping(done.filter(node => node.name is not none), done, last, [])
    keeping(done.filter(node => node.name is not none), done, last, [])
  }
}

proof fn joints_need_no_end_sites(nodes: [Node]) {
  claim joints(nodes.filter(node => node.name is not none)) == joints(nodes)

  if nodes.size > 0 { joints_need_no_end_sites(nodes[..nodes.size - 1]) }
}
