const level = Camera { frame: Frame {}, height: 2.0, tilt: 0.0, zoom: 100.0 }

test "a point on the ground ahead and to the right is low and right, or left in a mirror" {
  spot = Spot { x: 3.0, y: -10.0 }
  expect level.lens().project([spot]) == [Point { x: 30.0, y: 20.0 }]
  expect Camera { ..level, is_mirror: true }.lens().project([spot]) == [Point { x: -30.0, y: 20.0 }]
}

test "a camera that's tilted by 45 degrees is centered as far ahead as it's high" {
  tilted = Camera { ..level, tilt: (45.0).to_radians() }
  expect tilted.lens().project([Spot { y: -2.0 }])[0].length() < 1e-9
}

test "what's behind the camera is cut off, and doesn't flip into the sky" {
  expect level.lens().project([Spot { y: 5.0 }]).is_empty()
  points =
    level.lens().project([Spot { y: -10.0 }, Spot { x: 1.0, y: 5.0 }, Spot { x: -1.0, y: 5.0 }])
  expect points.size == 3 and points.all(point => point.y >= 20.0)
}

test "a model is seen in the same place from its own frame" {
  frame = Frame { origin: Point { x: 2.0, y: -9.0 }, heading: 0.7 }
  corner = Point { x: 1.0, y: 2.0 }
  direct = level.lens().project([raised(frame.to_world(corner), 1.0)])
  local = level.within(frame).lens().project([raised(corner, 1.0)])
  expect (direct[0] - local[0]).length() < 1e-9
}
