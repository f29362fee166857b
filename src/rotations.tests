import ./angles { nearest }
import ./animation { Number }
import ./millionths { from_millionths, to_millionths }
import ./samples { Value }

fn matrix_of(order: RotationOrder, degrees: [F64; 3]) -> Matrix {
  var matrix = Matrix.identity()
  for i, axis in [order.first, order.middle, order.last] { matrix.turn(axis, degrees[i]) }
  matrix
}

fn degrees_of(angles: Angles) -> [F64; 3] {
  [from_millionths(angles.first), from_millionths(angles.middle), from_millionths(angles.last)]
}

fn is_near(a: Matrix, b: Matrix, tolerance: F64) -> Bool {
  [0, 1, 2].all(i => [0, 1, 2].all(j => (a.rows[i][j] - b.rows[i][j]).abs() <= tolerance))
}

test "a positive turn about Z takes X to Y" {
  quarter = Matrix { rows: [[0.0, -1.0, 0.0], [1.0, 0.0, 0.0], [0.0, 0.0, 1.0]] }
  expect is_near(matrix_of(:zxy, [each(90.0, -270.0, 900_000_090.0), 0.0, 0.0]), quarter, 1e-15)
}

test "the angle between two rotations is that of the turn between them" (
  values: [Value; 3],
  axis: Axis,
  turn: Value,
) {
  start = matrix_of(:zxy, [values[0].number(), values[1].number(), values[2].number()])
  var end = copy start
  end.turn(axis, turn.number())
  short_way = ((turn.number() + 180.0).floor_mod(360.0) - 180.0).abs()
  expect start.degrees_to(end).is_near(short_way, 1e-12)
}

test "an order's name lists its axes" {
  order = each(RotationOrder.all)
  expect order.name == "{order.first.name}{order.middle.name}{order.last.name}"
}

test "the chosen angles give the same rotation" (
  source: RotationOrder,
  target: RotationOrder,
  margin: LockMargin,
  values: [Value; 3],
  previous: [i32; 3],
) {
  matrix = matrix_of(source, [values[0].number(), values[1].number(), values[2].number()])
  before = Angles { first: previous[0], middle: previous[1], last: previous[2] }
  chosen = nearest(matrix.solutions(target, margin), before)
  expect is_near(matrix_of(target, degrees_of(chosen)), matrix, 4e-6)
}

test "angles are found again at gimbal lock, and on either side of its margin" {
  order = each(RotationOrder.all)
  pole = each(90.0, -90.0)
  miss = each(0.0, 0.00019, -0.00019, 0.0002, -0.0002, 0.00021, -0.00021, 30.0, -30.0)
  original = [25.0, pole + miss, -140.0]
  previous = Angles { first: 25_000_000, middle: to_millionths(pole), last: -140_000_000 }

  found = degrees_of(nearest(matrix_of(order, original).solutions(order, :wide), previous))
  middle = if miss.abs() <= 0.0002 { pole } else { (pole + miss).round_to(6) }
  expect found == [25.0, middle, -140.0]
}

// No proof reaches the panic in `angle_of`, so these try the angles that are likeliest to.
test "any angles that a take can hold have solutions" (
  source: RotationOrder,
  target: RotationOrder,
  margin: LockMargin,
  degrees: [Number; 3],
) {
  matrix = matrix_of(source, [degrees[0], degrees[1], degrees[2]])
  chosen = nearest(matrix.solutions(target, margin), Angles { first: 0, middle: 0, last: 0 })
  expect is_near(matrix_of(target, degrees_of(chosen)), matrix, 4e-6)
}

test "the most extreme angles have solutions" {
  extremes = [0.0, -0.0, 5e-324, 90.0, -90.0, 180.0, -180.0, 179.99999999999997, 1e9, -1e9]
  (target, margin) = (each(RotationOrder.all), each(LockMargin.all))
  for first in extremes {
    for middle in extremes {
      for last in extremes {
        matrix = matrix_of(:zxy, [first, middle, last])
        chosen = nearest(matrix.solutions(target, margin), Angles { first: 0, middle: 0, last: 0 })
        expect is_near(matrix_of(target, degrees_of(chosen)), matrix, 4e-6)
      }
    }
  }
}
