// The three axes of a right-handed space.

pub type Axis = x | y | z

// One of the six directions along an axis.
pub data Direction { axis: Axis, is_negative: Bool = false }

// The quarter turn that takes one up axis to another. It turns about the third axis, so Y-up's
// (x, y, z) is Z-up's (x, -z, y).
pub data Tilt { old_up: Axis, new_up: Axis }

// Returns where the positive end of an axis points after the turn.
pub fn Tilt.direction_of(self, axis: Axis) -> Direction {
  if axis == @old_up { return Direction { axis: @new_up } }
  if axis == @new_up { return Direction { axis: @old_up, is_negative: true } }
  Direction { axis }
}

pub fn Tilt.apply(self, point: [F64; 3]) -> [F64; 3] {
  // Each coordinate goes where its axis does.
  claim every axis: Axis {
    direction = @direction_of(axis)
    value = point[Int(axis)]
    identical(result[Int(direction.axis)], if direction.is_negative { -value } else { value })
  }

  var turned = [0.0; 3]
  for axis in Axis.all {
    direction = @direction_of(axis)
    turned[Int(direction.axis)] = direction.signed(point[Int(axis)])
  }

  turned
}

pub fn Direction.signed(self, value: F64) -> F64 {
  if @is_negative { -value } else { value }
}

// Up stays up.
claim every tilt: Tilt {
  tilt.direction_of(tilt.old_up) == Direction { axis: tilt.new_up }
}

// Nothing is mirrored: the turned X crossed with the turned Y is still the turned Z.
claim every tilt: Tilt {
  is_cross_product(tilt.direction_of(:x), tilt.direction_of(:y), tilt.direction_of(:z))
}

spec fn is_cross_product(a: Direction, b: Direction, c: Direction) -> Bool {
  along(c, :x) == along(a, :y) * along(b, :z) - along(a, :z) * along(b, :y)
    and along(c, :y) == along(a, :z) * along(b, :x) - along(a, :x) * along(b, :z)
    and along(c, :z) == along(a, :x) * along(b, :y) - along(a, :y) * along(b, :x)
}

spec fn along(direction: Direction, axis: Axis) -> Int {
  if direction.axis != axis { 0 } else if direction.is_negative { -1 } else { 1 }
}
