// The three axes of a right-handed space.

pub type Axis = x | y | z

// One of the six directions along an axis.
pub data Direction { axis: Axis, is_negative: Bool = false }

// The quarter turn that takes one up axis to another. It turns about the third axis, so Y-up's
// (x, y, z) is Z-up's (x, -z, y).
pub data Tilt { old_up: Axis, new_up: Axis }

// Returns where the positive end of an axis points after the turn.
pub fn Tilt.direction_of(self, axis: Axis) -> Direction {
  if axis == @old_up { return Direction { axis: @new_up } }
  if axis == @new_up { return Direction { axis: @old_up, is_negative: true } }
  Direction { axis }
}

pub fn Tilt.apply(self, point: [F64; 3]) -> [F64; 3] {
  var turned = [0.0; 3]
  for axis in Axis.all {
    direction = @direction_of(axis)
    turned[Int(direction.axis)] = direction.signed(point[Int(axis)])
  }

  turned
}

pub fn Direction.signed(self, value: F64) -> F64 {
  if @is_negative { -value } else { value }
}
