// A rig moves smoothly, and the judge only looks at it step by step. The claims speak of those same
// steps, so these tests check that nothing that lasts a centimeter can fall between two of them.
import math { pi }
import ./aim { lines_up }
import ./choice { Choice, offered }
import ./geometry { Frame, Point, Rectangle }
import ./layout { Layout }
import ./lining_up { second_situation }
import ./rig { Pose, steps_per_meter }
import ./yard { Ending, Obstacle, Roll, Yard }
import ./situation

type Millimeters = Int where 500 <= it <= 5000

const far_away = Rectangle { frame: Frame { origin: Point { y: 99.0 } }, width: 4.0, length: 3.0 }

// Whether a roll stops at this distance or in the centimeter after it, give or take 0.2 mm.
fn stops_at(roll: Roll, meters: F64) -> Bool {
  -0.0002 <= F64(roll.last_step()) / F64(steps_per_meter) - meters <= 0.0102
}

test "a tail that's in the target for 11 mm passes, wherever that happens" (at: Millimeters) {
  meters = F64(at) / 1000.0

  // The tail is 1 m long, and its middle starts 10 m behind the hitch.
  frame = Frame { origin: Point { y: 10.0 + meters + 0.0055 } }
  target = Rectangle { frame, width: 4.0, length: 1.011 }
  roll = Yard { start: Pose {}, target, obstacles: [] }.roll(Choice(:straight, 1))
  expect roll.passes() and stops_at(roll, meters)
}

test "a post that the cab brushes for 12 mm is hit, wherever that happens" (at: Millimeters) {
  // At a full turn the hitch follows a circle. The cab's outer corner sweeps over this post from
  // 8.3 mm before the drawn distance until 3.6 mm after it.
  (meters, radius) = (F64(at) / 1000.0, 3.7 / (20.0).to_radians().tan())
  truck = Frame { origin: Point { x: radius }, heading: -meters / radius }.shifted(-radius, 0.0)
  post = Rectangle { frame: truck.shifted(-1.25 + 0.004, -4.9 + 0.004), width: 0.0, length: 0.0 }
  obstacles: List<Obstacle> = [Obstacle { thing: :cone, outline: post }]
  roll = Yard { start: Pose {}, target: far_away, obstacles }.roll(Choice(:full_right, 8))
  expect roll.ending == :collided(:cone) and stops_at(roll, meters - 0.0083)
}

test "a jackknife is found within a centimeter, wherever it happens" (at: Millimeters) {
  // With a straight wheel, tan(bend / 2) grows by e in each 7.5 meters.
  meters = F64(at) / 1000.0
  start = Pose { truck: 2.0 * ((30.0).to_radians().tan() / (meters / 7.5).exp()).atan() }
  roll = Yard { start, target: far_away, obstacles: [] }.roll(Choice(:straight, 1))
  expect roll.ending == :jackknifed and stops_at(roll, meters)
}

test "every roll in the drill ends as it would if it were watched all the way" {
  set_time_limit(120s)
  layout = each(Layout.all)
  yard = layout.yard(each(layout.bends))
  for choice in offered() {
    (ending, meters, _) = watch(yard, choice)
    roll = yard.roll(choice)
    expect (choice, roll.ending) == (choice, ending)
    expect stops_at(roll, meters)
  }
}

fn is_in_line(ending: Ending, pose: Pose) -> Bool {
  ending == :reached and (pose.truck - pose.trailer).abs() * 180.0 / pi < 10.5
}

// Of the 10,878 second steers, these are the only ones that judging by the centimeter changes. Each
// has its yard, its starting bend, the first roll and the second steer.
const too_brief_to_see: List<Text> = [
  "cone_box 11 quarter_right 1 half_right 5",
  "trailer_park -4 half_left 4 quarter_left 4",
  "far_bay 2 half_right 4 quarter_right 7",
  "far_bay 2 half_right 4 quarter_right 8",
  "far_bay -7 quarter_left 3 full_right 1",
  "far_bay -7 quarter_right 1 quarter_left 2",
]

const bent_in_the_last_centimeter: List<Text> = [
  "dock 13 quarter_right 7 full_right 2",
  "lane 3 quarter_left 2 quarter_right 3",
]

test "every offer, and all but eight second steers, are as if the rig were watched all the way" {
  set_time_limit(120s)
  layout = each(Layout.all)
  degrees = each(layout.bends)
  yard = layout.yard(degrees)
  before = situation.checked(yard) else panic("there's no answer")
  for first in offered() {
    watched = watch_second_steers(yard, first, offered())
    given = second_situation(before, first)
    expect (first, given is not none) == (first, watched.any(it => is_in_line(it.0, it.2)))
    second = given else continue
    for i, roll in second.rolls {
      (ending, meters, end) = watched[i]
      name = "{layout.name} {degrees} {first.steering.name} {first.mark} "
        + "{roll.choice.steering.name} {roll.choice.mark}"
      if too_brief_to_see.has(name) {
        // The tail has left the target again a centimeter after it got in.
        later = backed(end, rig.turns_at(roll.choice, (meters * 100.0).to_int_clamped()), 0.01)
        expect ending == :reached and not roll.passes()
        expect overhang(tail_of(later), slab(yard.target)) > 0.0
        continue
      }

      expect (name, roll.ending) == (name, ending) and stops_at(roll, meters)
      if bent_in_the_last_centimeter.has(name) {
        expect 10.48 < end.bend_degrees().abs() < 10.5 and not lines_up(roll)
      } else {
        expect (name, lines_up(roll)) == (name, is_in_line(ending, end))
      }
    }
  }
}

test "with gentle steering, every answer and offer is as if the rig were watched all the way" {
  set_time_limit(120s)
  layout = each(Layout.all)
  yard = layout.yard(each(layout.bends))
  choices = offered().filter(choice => choice.steering.turns.abs() <= 0.5)
  answers = choices.filter(choice => watch(yard, choice).0 == :reached)
  before = situation.checked(yard, range: :gentle)
  expect (before?.answers() else []) == answers
  gentle = before else return
  for first in choices {
    watched = watch_second_steers(yard, first, choices)
    is_offered = second_situation(gentle, first) is not none
    expect (first, is_offered) == (first, watched.any(it => is_in_line(it.0, it.2)))
  }
}

// There are none after a straight wheel, a roll that ends by its mark, or one that lines up.
fn watch_second_steers(yard: Yard, first: Choice, seconds: [Choice]) -> List<(Ending, F64, Pose)> {
  (ending, meters, end) = watch(yard, first)
  if first.steering == :straight or meters <= F64(first.mark) or is_in_line(ending, end) {
    return []
  }

  var start = yard.start
  for _ in 0..first.mark * 20 { start = backed(start, first.steering.turns, 0.05) }
  seconds.map(second => watch(Yard { ..yard, start }, second))
}

test "a post is hit from a millimeter inside any edge of the rig, and not from one outside" {
  truck = each(-0.6, 0.3, 1.2)
  pose = Pose { hitch: Point { x: 3.0, y: 5.0 }, truck, trailer: 0.3 }
  parts = [truck_of(pose), trailer_of(pose)]
  for place in parts.flat_map(part => part.rim(-0.001) + part.rim(0.001)) {
    post = Rectangle { frame: Frame { origin: place }, width: 0.0, length: 0.0 }
    is_under = parts.any(part => gap(part, slab(post)) <= 0.0)
    expect (place, Obstacle { thing: :cone, outline: post }.is_hit_by(pose)) == (place, is_under)
  }
}

// A model of a roll that has no fixed step. It measures how near the rig is to each way of ending,
// and moves by half of that, down to 0.1 mm. No part of the rig goes twice as fast as the hitch.
fn watch(yard: Yard, choice: Choice) -> (Ending, F64, Pose) {
  target = slab(yard.target)
  obstacles = yard.obstacles.map(it => (it.thing, slab(it.outline)))
  var pose = yard.start, meters = 0.0
  loop {
    (truck, trailer) = (truck_of(pose), trailer_of(pose))
    var room = 0.1
    for (thing, obstacle) in obstacles {
      room = min(room, min(gap(obstacle, truck), gap(obstacle, trailer)))
      if room <= 0.0 { return (:collided(thing), meters, pose) }
    }

    room = min(room, pi / 3.0 - (pose.truck - pose.trailer).abs())
    if room <= 0.0 { return (:jackknifed, meters, pose) }
    room = min(room, overhang(tail_of(pose), target))
    if room <= 0.0 { return (:reached, meters, pose) }
    if meters >= 15.0 { return (:missed, meters, pose) }

    is_held = meters < F64(choice.mark)
    next = min(meters + max(room / 2.0, 0.0001), if is_held { F64(choice.mark) } else { 15.0 })
    pose = backed(pose, if is_held { choice.steering.turns } else { 0.0 }, next - meters)
    meters = next
  }
}

// The equations of motion, by the fourth-order Runge-Kutta method. A tail can enter the target at
// such a shallow angle that a rougher one is a millimeter out.
fn backed(pose: Pose, turns: F64, meters: F64) -> Pose {
  truck = pose.truck - meters * (turns * 20.0).to_radians().tan() / 3.7
  halfway = (pose.truck + truck) / 2.0
  first = (pose.trailer - pose.truck).sin() * meters / 7.5
  second = (pose.trailer + first / 2.0 - halfway).sin() * meters / 7.5
  third = (pose.trailer + second / 2.0 - halfway).sin() * meters / 7.5
  fourth = (pose.trailer + third - truck).sin() * meters / 7.5
  ahead = facing(pose.truck) + facing(halfway) * 4.0 + facing(truck)
  Pose {
    hitch: pose.hitch - ahead * (meters / 6.0),
    truck,
    trailer: pose.trailer + (first + 2.0 * second + 2.0 * third + fourth) / 6.0,
  }
}

// A rectangle, with its two directions worked out.
data Slab { center: Point, across: Point, along: Point, width: F64, length: F64 }

fn facing(heading: F64) -> Point { Point { x: heading.sin(), y: -heading.cos() } }

fn slab(box: Rectangle) -> Slab {
  (across, along) = (facing(box.frame.heading + pi / 2.0), facing(box.frame.heading))
  Slab { center: box.frame.origin, across, along, width: box.width, length: box.length }
}

// The model has its own figures for the rig. If it took them from rig.stet, a slip there would be
// in both.
fn truck_of(pose: Pose) -> Slab { rig_part(pose.hitch, pose.truck, 4.9, -0.8) }
fn trailer_of(pose: Pose) -> Slab { rig_part(pose.hitch, pose.trailer, 1.0, -10.5) }
fn tail_of(pose: Pose) -> Slab { rig_part(pose.hitch, pose.trailer, -9.5, -10.5) }

// `front` and `back` are meters ahead of the hitch.
fn rig_part(hitch: Point, heading: F64, front: F64, back: F64) -> Slab {
  (across, along) = (facing(heading + pi / 2.0), facing(heading))
  center = hitch + along * ((front + back) / 2.0)
  Slab { center, across, along, width: 2.5, length: front - back }
}

// Points all the way around it, corners included, that lie this far outside.
fn Slab.rim(self, margin: F64) -> List<Point> {
  (across, along) = (@across * (@width / 2.0 + margin), @along * (@length / 2.0 + margin))
  var points = List<Point>()
  for tenths in -10..=10 {
    for side in [-1.0, 1.0] {
      points.push(@center + across * side + along * (F64(tenths) / 10.0))
      points.push(@center + along * side + across * (F64(tenths) / 10.0))
    }
  }

  points
}

// How far it sticks out from its center in a direction.
fn Slab.extent(self, direction: Point) -> F64 {
  (@across.dot(direction).abs() * @width + @along.dot(direction).abs() * @length) / 2.0
}

// The two are at least this far apart, and touch if it isn't positive.
fn gap(a: Slab, b: Slab) -> F64 {
  var widest = -1.0
  for direction in [a.across, a.along, b.across, b.along] {
    apart = (a.center - b.center).dot(direction).abs()
    widest = max(widest, apart - a.extent(direction) - b.extent(direction))
    if widest > 0.1 { break }
  }

  widest
}

// How far the tail sticks out of the target.
fn overhang(tail: Slab, target: Slab) -> F64 {
  offset = tail.center - target.center
  max(
    offset.dot(target.across).abs() + tail.extent(target.across) - target.width / 2.0,
    offset.dot(target.along).abs() + tail.extent(target.along) - target.length / 2.0,
  )
}
