// The lists of rotation orders that a client accepts, and what they mean for each joint.

import ./animation { Node }
import ./axes { Axis }
import ./problems { Problem, no_joint_named }
import ./rotations { RotationOrder }

pub type OrderEntry =
  // One order, in the target's axes.
  | order(RotationOrder)
  // The joint's order in the source, with each axis carried to where the new up axis puts it.
  | keep
  // All six orders, alphabetically.
  | any

// The orders that a client accepts, best first. Repeats are harmless.
pub type OrderList = List<OrderEntry> where not it.is_empty()

// A list that replaces the general one for every joint with exactly this name.
pub data JointOrders { name: List<u8>, orders: OrderList }

// All the lists that a client gave: the general one, and those that joints have of their own.
pub data OrderLists { general: read OrderList, own: [JointOrders] }

// Returns the problem with the first name that no joint has, if there is one. A misspelled name
// would otherwise deliver that joint in an order that the client may not accept.
pub fn unknown_joint(nodes: [Node], own: [JointOrders]) -> Problem? {
  claim (result is none) == names_only_joints(own, nodes)
  claim if result is some(problem) { problem.cause is :unknown_joint }

  unknown = try own.first_where(entry => not nodes.any(node => node.name == entry.name))
  no_joint_named(unknown.name)
}

// Returns the last list that was given for a joint's name, or else the general one.
pub fn OrderLists.for_joint(self, node: Node) -> read OrderList {
  claim if every entry in @own { node.name != entry.name } { result == @general }
  claim every at, entry in @own {
    if node.name == entry.name and every later in @own[at + 1..] { node.name != later.name } {
      result == entry.orders
    }
  }

  if @own.last_where(entry => node.name == entry.name) is some(last) {
    last.orders
  } else {
    @general
  }
}

// Returns the orders that a list stands for. The node has to be in the target's axes already.
pub fn orders_for(node: Node, list: OrderList) -> List<RotationOrder> {
  claim result == spelled_out(list, node) and not result.is_empty()

  var orders = List<RotationOrder>()
  for entry in list {
    match entry {
      :order(order) => orders.push(order)
      :keep => orders.push(own_order(node))
      :any => orders.extend(RotationOrder.all)
    }
  }

  orders
}

// Returns the order of a node's rotation channels, followed by any other axes, alphabetically.
fn own_order(node: Node) -> RotationOrder {
  claim comes_before(result.first, result.middle, node)
  claim comes_before(result.middle, result.last, node)

  (x, y, z) = (rank_of(:x, node), rank_of(:y, node), rank_of(:z, node))
  if x < y and x < z {
    return if y < z { :xyz } else { :xzy }
  }

  if y < z {
    return if x < z { :yxz } else { :yzx }
  }

  if x < y { :zxy } else { :zyx }
}

fn rank_of(axis: Axis, node: Node) -> Int {
  node.channels.find_where(channel => channel.motion is :rotation and channel.axis == axis)
    else (node.channels.size + Int(axis))
}

// The terms of the claims. They share `own_order` with the code above, and it has its own claims.

pub spec fn names_only_joints(own: [JointOrders], nodes: [Node]) -> Bool {
  every entry in own {
    any node in nodes { node.name == entry.name }
  }
}

pub spec fn spelled_out(list: [OrderEntry], node: Node) -> [RotationOrder] {
  last = list.last() else return []
  earlier = spelled_out(list[..list.size - 1], node)
  match last {
    :order(order) => earlier + [order]
    :keep => earlier + [own_order(node)]
    :any => earlier + [:xyz, :xzy, :yxz, :yzx, :zxy, :zyx]
  }
}

// Whether a node rotates about `a` before it ever does about `b`, or about neither and `a` is the
// earlier letter.
spec fn comes_before(a: Axis, b: Axis, node: Node) -> Bool {
  first = node.channels.first_where(it => it.motion is :rotation and (it.axis == a or it.axis == b))
  if first is some(channel) { channel.axis == a } else { a is :x or b is :z }
}
