import ./geometry { Frame, Point }

fn patch(x: F64, y: F64, width: F64, length: F64) -> Rectangle {
  Rectangle { frame: Frame { origin: Point { x, y } }, width, length }
}

// The tail starts from 9.5 to 10.5 meters down, and this target begins at 18.555. That's between
// two steps, so that rounding doesn't decide when the tail is in.
pub fn straight_yard(obstacles: List<Obstacle> = []) -> Yard {
  Yard { start: Pose {}, target: patch(0.0, 20.055, 4.0, 3.0), obstacles }
}

pub fn cone_at(x: F64, y: F64) -> Obstacle {
  Obstacle { thing: :cone, outline: patch(x, y, 0.5, 0.5) }
}

const straight_back = Choice(:straight, 1)

test "a roll stops as soon as the whole tail is in the target" {
  roll = straight_yard().roll(straight_back)
  expect roll.ending == :reached and roll.last_step() == 906
}

test "a cone is hit by the trailer's corner, and missed from two centimeters further out" {
  roll = straight_yard(obstacles: [cone_at(1.49, 15.005)]).roll(straight_back)
  expect roll.ending == :collided(:cone) and roll.last_step() == 426
  expect straight_yard(obstacles: [cone_at(1.51, 15.0)]).roll(straight_back).passes()
}

test "the cab swings out, and can hit something too" {
  yard = straight_yard(obstacles: [cone_at(-2.0, -2.0)])
  roll = yard.roll(Choice(:full_right, 8))
  expect roll.ending == :collided(:cone)
  expect not yard.obstacles[0].outline.touches(roll.end().trailer_outline())
}

test "in a sharp bend, the trailer's front corner sticks out beside the truck and can hit" {
  start = Pose { truck: (50.0).to_radians() }
  cone = cone_at(-1.45, -1.2)
  roll = Yard { ..straight_yard(obstacles: [cone]), start }.roll(straight_back)
  expect roll.ending == :collided(:cone) and roll.last_step() == 0
  expect not cone.outline.touches(start.truck_outline())
}

test "hitting something on the very step that reaches the target isn't a pass" {
  roll = straight_yard(obstacles: [cone_at(0.0, 19.805)]).roll(straight_back)
  expect roll.ending == :collided(:cone) and roll.last_step() == 906
}

test "a full turn that's held jackknifes" {
  roll = straight_yard().roll(Choice(:full_left, 8))
  expect roll.ending == :jackknifed and 60.0 <= roll.end().bend_degrees() < 60.2
}

test "the thing that's named is the one that's hit, and a hit comes before a jackknife" {
  car = Obstacle { ..cone_at(0.0, 10.0), thing: :car }
  yard = straight_yard(obstacles: [cone_at(9.0, 10.0), car, cone_at(-9.0, 10.0)])
  folded = Yard { ..yard, start: Pose { truck: each(0.0, 1.2) } }
  expect folded.roll(straight_back).ending == :collided(:car)
}

test "a roll that meets nothing ends after 15 meters as a miss" {
  roll = straight_yard().roll(Choice(:quarter_left, 4))
  expect roll.ending == :missed and roll.last_step() == 1500
}

test "a pose between two steps lies between them, and one past the end is the end" {
  roll = straight_yard().roll(straight_back)
  expect roll.pose_at(122.25).hitch.y.is_near(1.2225, 1e-9)
  expect roll.pose_at(906.5) == roll.end()
}
