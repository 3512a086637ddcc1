// The yards that the drill draws on. Each trailer starts with its hitch at the origin, pointing up.
import json { Json }
import ./geometry { Frame, Point, Rectangle }
import ./rig { Pose }
import ./scenery { Setting }
import ./yard { Yard }

const target_width = 3.8
const target_depth = 2.6

// `across`, `back` and `angle` place the target. `bends` are the degrees that the rig may start
// with, and they're chosen so that the same yard can call for steering either way. At
// `whole_turn_bend`, which is one of them, nothing less than a whole turn passes.
pub table Layout | title: Str | setting: Setting | across: F64 | back: F64 | angle: F64
    | bends: [Int; 3] | whole_turn_bend: Int {
  cone_box     | "The cone box"         | :cones    | 1.9  | 20.0 | -18.0 | [0, 11, -7]  | -7
  car_bay      | "Between two cars"     | :bay      | 1.2  | 20.4 | -7.0  | [10, 1, 18]  | 18
  dock         | "The loading dock"     | :dock     | 2.5  | 19.9 | -14.0 | [5, 22, 13]  | 22
  gateway      | "The gateway"          | :gateway  | 2.8  | 19.9 | -24.0 | [1, 11, 23]  | 23
  trailer_park | "Between two trailers" | :trailers | 0.8  | 20.6 | -4.0  | [16, 4, -4]  | 16
  far_bay      | "The far bay"          | :bay      | -1.6 | 20.5 | 16.0  | [2, -7, -20] | -20
  workshop     | "Beside the workshop"  | :workshop | 3.5  | 19.3 | -29.0 | [8, 25, 17]  | 25
  lane         | "The hedged lane"      | :lane     | 1.6  | 20.4 | -12.0 | [20, 3, 11]  | 20
}

pub Layout is Json

// A different bend turns the truck about the hitch, and leaves everything else where it was.
pub fn Layout.yard(self, bend_degrees: Int) -> Yard {
  frame = Frame { origin: Point { x: @across, y: @back }, heading: @angle.to_radians() }
  Yard {
    start: Pose { truck: F64(bend_degrees).to_radians() },
    target: Rectangle { frame, width: target_width, length: target_depth },
    obstacles: scenery.obstacles(@setting, frame),
  }
}
