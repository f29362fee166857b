import ./problems { Problem }
import ./reader { read_bvh }
import ./samples { hips }

fn order_chosen(rows: Str, orders: [RotationOrder]) -> RotationOrder {
  animation = read_bvh(hips(rows))
  choose_order(animation.nodes[0], animation.frame_count, orders, Precision { margin: :wide }).order
}

test order_chosen {
  // This only swings in XYZ.
  "0 0 89; 1 0 90", [:xyz]                                      => :xyz
  "0 0 89; 1 0 90", [:xyz, :xyz]                                => :xyz
  "0 0 89; 1 0 90", [:xyz, :xyz, :zxy, :xzy, :zxy]              => :zxy

  // Each order swings once, XYZ by 90 degrees and ZXY by 20.
  "0 0 89; 1 0 90; 0 0 0; 0 89 0; 20 89 -20", [:xyz, :zxy]      => :xyz
  "0 0 89; 1 0 90; 0 0 0; 0 89 0; 20 89 -20", [:zxy, :xyz]      => :zxy

  // XYZ would pass a billion degrees, so even an order that swings is better.
  "1e9 0 0; 1e9 10 10; 1e9 89 0; 999999980 89 20", [:xyz, :zxy] => :zxy
  "1e9 0 0; 1e9 10 10; 1e9 89 0; 999999980 89 20", [:zxy, :xyz] => :zxy
}

test "if every order would pass a billion degrees, the first one's problem is reported" {
  rows = "1e9 0 0; 1e9 10 10; -70 0 0"
  expect order_chosen(rows, [:xyz, :zxy]) fails Problem { cause: :too_large, frame: some(2), .. }
  expect order_chosen(rows, [:zxy, :xyz]) fails Problem { cause: :too_large, frame: some(3), .. }
}
