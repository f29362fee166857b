import ./reader { read_bvh }
import ./samples { hips }

fn meaning(list: OrderList, channels: Str) -> Text {
  joint = read_bvh(hips("", channels: channels)).nodes[0]
  orders_for(joint, list).map(order => order.name).join(",")
}

test meaning {
  [:any], "Zr Xr Yr"                       => "xyz,xzy,yxz,yzx,zxy,zyx"
  [:order(:zyx), :order(:xyz)], "Zr Xr Yr" => "zyx,xyz"
  [:order(:yzx), :keep, :any], "Zr Xr Yr"  => "yzx,zxy,xyz,xzy,yxz,yzx,zxy,zyx"

  // The axes that a joint lacks come last, alphabetically, and its positions don't count.
  [:keep], "Xr"                            => "xyz"
  [:keep], "Yr"                            => "yxz"
  [:keep], "Zr"                            => "zxy"
  [:keep], "Zp Yr Xp"                      => "yxz"
}

test "`keep` is the order of a joint's three channels, or the one that begins with its two" {
  order = each(RotationOrder.all)
  axes = [order.first, order.middle, order.last]
  channels = axes[..each(2, 3)].map(axis => "{axis.name}r").join(" ")
  expect meaning([:keep], channels) == order.name
}
