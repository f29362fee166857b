fn degrees(first: Int, middle: Int, last: Int) -> Angles {
  Angles { first: first * per_degree, middle: middle * per_degree, last: last * per_degree }
}

test "an angle carries on past 180 degrees, and past whole turns" {
  expect nearest(:regular(degrees(-179, 0, 179)), degrees(179, 0, -179)) == degrees(181, 0, -181)
  expect nearest(:regular(degrees(5, 5, 5)), degrees(720, -360, 0)) == degrees(725, -355, 5)
}

test "the middle angle carries on past 90 degrees, and the others don't flip" {
  expect nearest(:regular(degrees(-170, 88, -160)), degrees(10, 88, 20)) == degrees(10, 92, 20)
}

test "in gimbal lock, the first and the last angles share the change" {
  total = 40 * per_degree
  expect nearest(:locked(Lock { is_up: true, is_opposed: false, total }), degrees(10, 89, 380))
    == degrees(15, 90, 385)
  expect nearest(:locked(Lock { is_up: false, is_opposed: true, total }), degrees(50, 269, 20))
    == degrees(55, 270, 15)
}

test "when both ways round are as near, the angle goes down" {
  expect nearest(:regular(degrees(180, 0, 0)), degrees(0, 0, 0)) == degrees(-180, 0, 0)
}
