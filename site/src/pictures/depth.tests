import ../rules/geometry { Frame }

fn patch(x: F64, y: F64, width: F64, length: F64) -> Rectangle {
  Rectangle { frame: Frame { origin: Point { x, y } }, width, length }
}

test "a far car is painted after the long hedge that it's parked in front of" {
  (car, hedge) = (patch(8.0, 25.0, 2.0, 4.0), patch(10.0, 0.0, 1.0, 80.0))
  expect painting_order([car, hedge], Point {}) == [1, 0]
  expect painting_order([car, hedge], Point { x: 14.0, y: 25.0 }) == [0, 1]
}

test "things that overlap are all painted, once each" {
  outlines = [patch(0.0, 5.0, 3.0, 3.0), patch(0.0, 6.0, 3.0, 3.0), patch(0.0, 20.0, 3.0, 3.0)]
  expect painting_order(outlines, Point {}) == [2, 1, 0]
}
