// Terms for claims about where a node is. Its *lineage* is the nodes from its root down to itself,
// with their offsets and all their values, and nothing else has any bearing on its place.

import ./animation { Node, is_tree, next_depth_limit }

// The nodes that are above one of this depth, if it follows `nodes`. The root comes first.
pub spec fn ancestors(nodes: [Node], depth: Int) -> [Node] {
  decreases nodes.size
  claim if depth <= 0 { result.is_empty() }

  last = nodes.last() else return []
  earlier = nodes[..nodes.size - 1]
  if last.depth < depth {
    ancestors(earlier, last.depth) + [last]
  } else {
    ancestors(earlier, depth)
  }
}

pub spec fn lineage(nodes: [Node], index: Int) -> [Node] {
  require 0 <= index < nodes.size

  ancestors(nodes[..index], nodes[index].depth) + [nodes[index]]
}

// The lineage of each joint, in order, apart from the joints that have one of these names.
pub spec fn joint_lineages(nodes: [Node], names: [List<u8>]) -> [[Node]] {
  decreases nodes.size

  last = nodes.last() else return []
  earlier = joint_lineages(nodes[..nodes.size - 1], names)
  is_listed = last.name is some(name) and not names.has(name)
  if is_listed { earlier + [lineage(nodes, nodes.size - 1)] } else { earlier }
}

// How each of those terms changes when a node is added.
pub proof fn one_more(nodes: [Node], node: Node) {
  spec more = nodes + [node]

  claim is_tree(more) == (is_tree(nodes) and node.depth <= next_depth_limit(nodes))
  claim identical(lineage(more, nodes.size), ancestors(nodes, node.depth) + [node])
  claim every depth: Size {
    identical(
      ancestors(more, depth),
      if node.depth < depth { lineage(more, nodes.size) } else { ancestors(nodes, depth) },
    )
  }
}
