// Rotations as matrices, and the way back from a matrix to angles. BVH's matrices act on column
// vectors, and a joint's is the product of its channels' in the order that they're listed.

import ./angles { Angles, Lock, Solutions, axes_are_opposed, is_complete, per_degree }
import ./axes { Axis }

// The order of a joint's rotation channels, so `zxy` is "Zrotation Xrotation Yrotation".
pub table RotationOrder | first: Axis | middle: Axis | last: Axis {
  xyz                   | :x          | :y           | :z
  xzy                   | :x          | :z           | :y
  yxz                   | :y          | :x           | :z
  yzx                   | :y          | :z           | :x
  zxy                   | :z          | :x           | :y
  zyx                   | :z          | :y           | :x
}

pub fn RotationOrder.is_cyclic(self) -> Bool { Int(@middle) == (Int(@first) + 1) % 3 }

pub spec fn is_cyclic_order(order: RotationOrder) -> Bool { order is :xyz | :yzx | :zxy }

// How near a right angle a middle angle has to be to count as gimbal lock, and so to be written as
// that right angle. Within the wide margin, of 0.0002 degrees, the other two angles would otherwise
// follow the rounding in a file with four decimals, and swing at random.
pub table LockMargin | millionths: Int {
  wide               | 200
  zero               | 0
}

pub data Matrix { rows: [[F64; 3]; 3] }

pub fn Matrix.identity() -> Matrix {
  Matrix { rows: [[1.0, 0.0, 0.0], [0.0, 1.0, 0.0], [0.0, 0.0, 1.0]] }
}

// Multiplies this matrix, on the right, by a rotation about one axis.
pub fn Matrix.turn(edit self, axis: Axis, degrees: F64) {
  // Taking off the whole turns first is exact, which converting a large angle to radians isn't.
  radians = (degrees - 360.0 * (degrees / 360.0).round()).to_radians()
  (sin, cos) = (radians.sin(), radians.cos())
  (u, v) = ((Int(axis) + 1) % 3, (Int(axis) + 2) % 3)
  for edit row in @rows {
    (row[u], row[v]) = (row[u] * cos + row[v] * sin, row[v] * cos - row[u] * sin)
  }
}

// Returns the angle, from 0 to 180 degrees, of the single rotation that takes this one to `other`.
pub fn Matrix.degrees_to(self, other: Matrix) -> F64 {
  var between = [[0.0; 3]; 3]
  for i, a in other.rows {
    for j, b in @rows { between[i][j] = a[0] * b[0] + a[1] * b[1] + a[2] * b[2] }
  }

  // The cosine alone would lose half of a small angle's digits.
  x = between[2][1] - between[1][2]
  y = between[0][2] - between[2][0]
  z = between[1][0] - between[0][1]
  twice_sin = (x * x + y * y + z * z).sqrt()
  twice_cos = between[0][0] + between[1][1] + between[2][2] - 1.0
  twice_sin.atan2(twice_cos).to_degrees()
}

// Returns the angles that give this rotation in `order`.
pub fn Matrix.solutions(self, order: RotationOrder, margin: LockMargin) -> Solutions {
  claim is_complete(result, is_cyclic_order(order)) and result.is_in_range()

  (i, j, k) = (Int(order.first), Int(order.middle), Int(order.last))
  is_cyclic = order.is_cyclic()
  sign = if is_cyclic { 1.0 } else { -1.0 }

  sin_middle = sign * @rows[i][k]
  cos_middle = (@rows[i][i] * @rows[i][i] + @rows[i][j] * @rows[i][j]).sqrt()
  middle = angle_of(sin_middle, cos_middle)
  if middle.abs() >= 90 * per_degree - margin.millionths {
    is_up = middle > 0
    total = angle_of(sign * @rows[k][j], @rows[j][j])
    return :locked(Lock { is_up, is_opposed: axes_are_opposed(is_up, is_cyclic), total })
  }

  :regular(Angles {
    first: angle_of(-sign * @rows[j][k], @rows[k][k]),
    middle,
    last: angle_of(-sign * @rows[i][j], @rows[i][i]),
  })
}

// The prover can't follow the trigonometry, so it's only tested that this never panics.
pub fn angle_of(sin: F64, cos: F64) -> Int {
  claim result.abs() <= 180_000_000

  angle = (sin.atan2(cos).to_degrees() * F64(per_degree)).round()
  angle.to_int(-180 * per_degree, 180 * per_degree)
    else panic("an arctangent is within half a turn")
}
