fn rectangle(x: F64, y: F64, degrees: F64, width: F64, length: F64) -> Rectangle {
  Rectangle {
    frame: Frame { origin: Point { x, y }, heading: degrees.to_radians() },
    width,
    length,
  }
}

test "behind something that faces right is to the left, and its right is down" {
  frame = Frame { origin: Point { x: 10.0, y: 20.0 }, heading: (90.0).to_radians() }
  point = frame.to_world(Point { x: 1.0, y: 3.0 })
  expect (point - Point { x: 7.0, y: 21.0 }).length() < 1e-9
  expect (frame.to_local(point) - Point { x: 1.0, y: 3.0 }).length() < 1e-9
}

test "rectangles that cross touch, though neither has a corner in the other" {
  expect rectangle(0.0, 0.0, 0.0, 1.0, 10.0).touches(rectangle(0.0, 0.0, 90.0, 1.0, 10.0))
}

test "a diamond beside a square's corner touches it only when it's close enough" {
  square = rectangle(0.0, 0.0, 0.0, 2.0, 2.0)
  expect square.touches(rectangle(1.7, 1.7, 45.0, 2.0, 2.0))
  expect not square.touches(rectangle(1.72, 1.72, 45.0, 2.0, 2.0))
}

test "a rectangle is enclosed only if all of its corners are" {
  box = rectangle(0.0, 0.0, 0.0, 4.0, 2.0)
  expect box.encloses(rectangle(0.4, 0.0, 0.0, 3.0, 1.0))
  expect not box.encloses(rectangle(0.6, 0.0, 0.0, 3.0, 1.0))
  expect not box.encloses(rectangle(0.0, 0.0, 30.0, 3.0, 1.0))
}

// The odd fractions keep a corner from landing exactly on an edge, where rounding would decide.
fn scattered(numbers: [u8; 5], nudge: F64) -> Rectangle {
  [x, y, turn, width, length] = numbers.map(n => F64(n) + nudge)[..] else panic("there are five")
  rectangle(x / 31.0, y / 29.0, turn * 7.0, 0.3 + width / 53.0, 0.3 + length / 19.0)
}

fn is_left_of(from: Point, to: Point, point: Point) -> Bool {
  (to.x - from.x) * (point.y - from.y) < (to.y - from.y) * (point.x - from.x)
}

fn edges_cross(first: Rectangle, second: Rectangle) -> Bool {
  (ours, theirs) = (first.corners(), second.corners())
  for i in 0..4 {
    for j in 0..4 {
      (a, b, c, d) = (ours[i], ours[(i + 1) % 4], theirs[j], theirs[(j + 1) % 4])
      if is_left_of(a, b, c) != is_left_of(a, b, d) and is_left_of(c, d, a) != is_left_of(c, d, b) {
        return true
      }
    }
  }

  false
}

test "a rectangle's bounds just hold its corners" (numbers: [u8; 5]) {
  box = scattered(numbers, 0.137)
  var corners = Bounds { left: 99.0, right: -99.0, top: 99.0, bottom: -99.0 }
  for corner in box.corners() {
    corners = Bounds {
      left: min(corners.left, corner.x),
      right: max(corners.right, corner.x),
      top: min(corners.top, corner.y),
      bottom: max(corners.bottom, corner.y),
    }
  }

  bounds = box.bounds()
  expect bounds.left.is_near(corners.left, 1e-9) and bounds.right.is_near(corners.right, 1e-9)
  expect bounds.top.is_near(corners.top, 1e-9) and bounds.bottom.is_near(corners.bottom, 1e-9)
}

test "rectangles touch when their edges cross or one is in the other" (a: [u8; 5], b: [u8; 5]) {
  (first, second) = (scattered(a, 0.137), scattered(b, 0.771))
  is_nested = first.has(second.frame.origin) or second.has(first.frame.origin)
  expect first.touches(second) == (is_nested or edges_cross(first, second))
}
