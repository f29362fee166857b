import ./reader { read_bvh }

// Returns a joint whose channels are written as "Zr Xp".
fn joint(channels: Str) -> Node {
  names = channels.replace("r", "rotation").replace("p", "position")
  tree = "HIERARCHY ROOT a \{ OFFSET 0 0 0 CHANNELS {channels.words().count()} {names} }"
  read_bvh("{tree} MOTION Frames: 0 Frame Time: 1").nodes[0]
}

fn meaning(list: OrderList, channels: Str) -> Text {
  orders_for(joint(channels), list).map(order => order.name).join(",")
}

test meaning {
  [:any], "Zr Xr Yr"                       => "xyz,xzy,yxz,yzx,zxy,zyx"
  [:order(:zyx), :order(:xyz)], "Zr Xr Yr" => "zyx,xyz"
  [:order(:yzx), :keep, :any], "Zr Xr Yr"  => "yzx,zxy,xyz,xzy,yxz,yzx,zxy,zyx"

  // The axes that a joint lacks come last, alphabetically, and its positions don't count.
  [:keep], "Xr"                            => "xyz"
  [:keep], "Yr"                            => "yxz"
  [:keep], "Zr"                            => "zxy"
  [:keep], "Zp Yr Xp"                      => "yxz"
}

test "`keep` is the order of a joint's three channels, or the one that begins with its two" {
  order = each(RotationOrder.all)
  axes = [order.first, order.middle, order.last]
  channels = axes[..each(2, 3)].map(axis => "{axis.name}r").join(" ")
  expect meaning([:keep], channels) == order.name
}
