import ./choice { Steering }

fn bent(degrees: F64) -> Pose { Pose { truck: degrees.to_radians() } }

test "a straight rig with a straight wheel goes straight back for 15 meters" {
  end = path(Pose {}, Choice(:straight, 1))[last_step]
  expect (end.hitch - Point { y: 15.0 }).length() < 1e-9 and end.bend_degrees() == 0.0
  expect (end.tail().frame.origin - Point { y: 25.0 }).length() < 1e-9
}

test "steering right sends the tail to the driver's left" {
  end = path(Pose {}, Choice(:half_right, 3))[1000]
  expect end.tail().frame.origin.x < -1.0 and end.bend_degrees() < -10.0
}

test "steering toward the trailer takes a bend out" {
  start = bent(10.0)
  expect start.truck_frame().to_local(start.tail().frame.origin).x > 0.0
  expect path(start, Choice(:full_right, 2))[200].bend_degrees().abs() < 1.0
}

// With a straight wheel the equations can be solved: tan(bend / 2) grows by e in each 7.5 meters.
test "a bend that's left alone grows as the exact solution does" {
  degrees = each(-20.0, 3.0, 12.0)
  exact = 2.0 * ((degrees.to_radians() / 2.0).tan() * (2.0).exp()).atan()
  end = path(bent(degrees), Choice(:straight, 1))[1500]
  expect end.bend_degrees().is_near(exact.to_degrees(), 0.01)
}

test "the truck follows a circle until the mark, and then a straight line" {
  poses = path(Pose {}, Choice(:full_right, 4))
  radius = 3.7 / (20.0).to_radians().tan()
  expect (poses[400].hitch - Point { x: radius }).length().is_near(radius, 0.001)
  expect poses[400].truck.is_near(-4.0 / radius, 1e-9)
  expect poses[399].truck != poses[400].truck and poses[1500].truck == poses[400].truck
}

test "the trailer's wheels never slide sideways" (choice: Choice) {
  poses = path(bent(15.0), choice)
  for step in 0..last_step {
    axle = poses[step].trailer_frame().shifted(0.0, 7.5)
    next = poses[step + 1].trailer_frame().shifted(0.0, 7.5)
    expect axle.to_local(next.origin).x.abs() < 0.0001
  }
}

test "a mirrored start and steering give exactly the mirrored path" (choice: Choice, degrees: i8) {
  start = bent(F64(degrees) / 4.0)
  expect path(start.mirrored(), choice.mirrored()) == path(start, choice).map(it => it.mirrored())
}

test "a bend of 60 degrees either way is a jackknife" {
  expect bent(60.1).is_jackknifed() and bent(-60.1).is_jackknifed()
  expect not bent(59.9).is_jackknifed() and not bent(-59.9).is_jackknifed()
}
