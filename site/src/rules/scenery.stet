// What stands in a yard. All of it is solid, so nothing that's drawn can be driven through.
import math { pi }
import ./geometry { Frame, Rectangle }
import ./yard { Obstacle, Thing }

pub type Setting = cones | bay | dock | gateway | trailers | workshop | lane

// The hedges are this far to each side of the start.
pub const yard_half_width = 17.0

pub fn obstacles(setting: Setting, target: Frame) -> List<Obstacle> {
  around_target(setting, target) + surroundings()
}

// Each place is given as meters to the right of the target's center, and then meters beyond it.
fn around_target(setting: Setting, target: Frame) -> List<Obstacle> {
  match setting {
    :cones => [(-2.4, -1.3), (2.4, -1.3), (-2.4, 1.5), (2.4, 1.5)].map(
      ((right, back)) => cone(target.shifted(right, back))
    )
    :bay => [-8.7, -6.0, -3.3, 3.3, 6.0, 11.4].map(right => car(target.shifted(right, -0.6)))
      + [block(:hedge, target.shifted(1.0, 2.8), 24.0, 1.2)]
    :dock => [
      block(:building, target.shifted(0.0, 5.2), 20.0, 7.0),
      parked_trailer(target.shifted(-5.4, -4.0)),
      cone(target.shifted(2.5, -1.0)),
      cone(target.shifted(2.6, -3.4)),
      car(target.shifted(7.0, -1.2)),
    ]
    :gateway => [-7.5, 7.5].map(right => block(:wall, target.shifted(right, -2.6), 10.0, 0.5))
      + [-5.6, 6.0, 8.7].map(right => car(target.shifted(right, 1.2)))
    :trailers => [-7.4, -3.8, 3.8].map(right => parked_trailer(target.shifted(right, -3.2)))
      + [block(:wall, target.shifted(0.0, 2.7), 22.0, 0.5)]
    :workshop => [
      block(:building, target.shifted(-5.8, 0.0), 6.0, 8.0),
      block(:wall, target.shifted(2.0, 2.7), 9.0, 0.5),
      cone(target.shifted(2.5, -1.3)),
      car(target.shifted(5.0, -0.4)),
    ]
    :lane => [-3.0, 3.0].map(right => block(:hedge, target.shifted(right, 1.0), 1.2, 11.0))
  }
}

// Cars wait to be loaded along both hedges, and there are sheds at the far end.
fn surroundings() -> List<Obstacle> {
  yard = Frame {}
  [0, 1, 2, 4, 5, 6].map(bay => waiting_car(-1.0, bay))
    + [0, 2, 3, 4, 5].map(bay => waiting_car(1.0, bay))
    + [-1.0, 1.0].map(side => block(:hedge, yard.shifted(side * yard_half_width, 10.0), 1.4, 64.0))
    + [block(:building, yard.shifted(-8.0, 46.5), 20.0, 8.0)]
    + [block(:building, yard.shifted(11.0, 47.0), 13.0, 8.0)]
}

fn waiting_car(side: F64, bay: Int) -> Obstacle {
  place = Frame {}.shifted(side * (yard_half_width - 3.6), F64(bay) * 2.7 - 5.0)
  car(Frame { ..place, heading: -side * pi / 2.0 })
}

fn cone(frame: Frame) -> Obstacle { block(:cone, frame, 0.5, 0.5) }
fn car(frame: Frame) -> Obstacle { block(:car, frame, 1.8, 4.3) }
fn parked_trailer(frame: Frame) -> Obstacle { block(:parked_trailer, frame, 2.5, 10.0) }

fn block(thing: Thing, frame: Frame, width: F64, length: F64) -> Obstacle {
  Obstacle { thing, outline: Rectangle { frame, width, length } }
}
