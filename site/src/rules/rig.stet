// The truck and its trailer, and how they move. The tires never slip, which is close to true at a
// walking pace. Lengths are in meters and angles in radians.
import math { pi }
import ./choice { Choice }
import ./geometry { Frame, Point, Rectangle }

pub const width = 2.5

// The hitch is over the truck's rear axle, and these are all measured from it.
pub const wheelbase = 3.7
pub const truck_front = 4.9
pub const truck_back = 0.8
pub const trailer_front = 1.0
pub const trailer_axle = 7.5
pub const trailer_back = 10.5

// The tail is the last, striped part of the trailer, which has to get into the target.
pub const tail_length = 1.0

pub const jackknife_degrees = 60.0
const wheel_degrees_per_turn = 20.0

// The rig moves in equal steps, so that a path never depends on a clock or a frame rate. It's
// judged at each of them, so anything that lasts for less than a step can go unseen.
pub const steps_per_meter = 100
pub const last_step = 1500

// `truck` and `trailer` are headings.
pub data Pose { hitch: Point = Point {}, truck: F64 = 0.0, trailer: F64 = 0.0 }

pub fn Pose.truck_frame(self) -> Frame { Frame { origin: @hitch, heading: @truck } }
pub fn Pose.trailer_frame(self) -> Frame { Frame { origin: @hitch, heading: @trailer } }

// This is positive when the trailer sticks out on the driver's right.
pub fn Pose.bend_degrees(self) -> F64 { (@truck - @trailer) * 180.0 / pi }

pub fn Pose.rounded_bend(self) -> F64 { @bend_degrees().round() }

pub fn Pose.is_jackknifed(self) -> Bool { @bend_degrees().abs() >= jackknife_degrees }

pub fn Pose.truck_outline(self) -> Rectangle { section(@truck_frame(), -truck_front, truck_back) }

pub fn Pose.trailer_outline(self) -> Rectangle {
  section(@trailer_frame(), -trailer_front, trailer_back)
}

pub fn Pose.tail(self) -> Rectangle {
  section(@trailer_frame(), trailer_back - tail_length, trailer_back)
}

pub fn Pose.truck_section(self, from: F64, to: F64) -> Rectangle {
  section(@truck_frame(), from, to)
}

// The part of the rig that lies between two distances behind the hitch.
fn section(frame: Frame, from: F64, to: F64) -> Rectangle {
  Rectangle { frame: frame.shifted(0.0, (from + to) / 2.0), width, length: to - from }
}

pub fn Pose.mirrored(self) -> Pose {
  Pose { hitch: @truck_frame().mirrored().origin, truck: -@truck, trailer: -@trailer }
}

pub fn wheel_degrees(turns: F64) -> F64 { turns * wheel_degrees_per_turn }

// How far the steering wheel is turned as the rig sets off from this step.
pub fn turns_at(choice: Choice, step: Int) -> F64 {
  if step < choice.mark * steps_per_meter { choice.steering.turns } else { 0.0 }
}

// One step backward. Each part moves by the way that it points halfway through the step.
fn Pose.reversed(self, turns: F64) -> Pose {
  distance = -1.0 / F64(steps_per_meter)
  truck_turn = distance * wheel_degrees(turns).to_radians().tan() / wheelbase
  truck_halfway = @truck + truck_turn / 2.0
  trailer_halfway = @trailer + distance / 2.0 * (@truck - @trailer).sin() / trailer_axle
  Pose {
    hitch: @hitch + Frame { heading: truck_halfway }.forward() * distance,
    truck: @truck + truck_turn,
    trailer: @trailer + distance * (truck_halfway - trailer_halfway).sin() / trailer_axle,
  }
}

// Where the rig is after a number of steps. Nothing but the start and the steering comes into it.
pub spec fn pose_after(start: Pose, choice: Choice, steps: Int) -> Pose {
  if steps <= 0 { return start }
  pose_after(start, choice, steps - 1).reversed(turns_at(choice, steps - 1))
}

// The pose at every step of a roll, as if nothing were in the way.
pub fn path(start: Pose, choice: Choice) -> List<Pose> {
  claim result.size == last_step + 1
  claim every step in 0..=last_step { identical(result[step], pose_after(start, choice, step)) }

  var poses: List<Pose> = [start]
  for step in 0..last_step { poses.push(poses[step].reversed(turns_at(choice, step))) }
  poses
}
