// The rig and the scenery in three dimensions. Each is built in its own frame, where y is backward.
import ../rules/geometry { Point }
import ../rules/rig
import ../rules/yard { Obstacle }
import ./paint { Color, car_color, rgb }
import ./solids { Solid, block, both_sides, centered, middle_width, wheel }

const yellow = rgb(250, 186, 22)
const orange = rgb(255, 115, 38)
const red = rgb(224, 52, 43)
const white = rgb(250, 246, 235)
const rubber = rgb(22, 24, 28)
const iron = rgb(52, 58, 66)
const steel = rgb(150, 159, 170)
const glass = rgb(34, 50, 68)

pub const cab_back = -2.6

pub const cab: List<Solid> = [
  block(centered(rig.width), (-rig.truck_front, cab_back), (0.5, 1.9), yellow),
  block(centered(rig.width), (-rig.truck_front, cab_back), (1.9, 2.8), glass, taper: Point {
    y: 0.12,
  }),
  block(centered(rig.width), (-4.78, -2.72), (2.8, 3.1), yellow, taper: Point { x: 0.2, y: 0.2 }),
  block(centered(1.1), (-4.3, -4.1), (3.1, 3.25), orange),
]

pub const chassis: List<Solid> = both_sides(0.9, 1.22).map(x => wheel(x, 0.0, 0.0, 0.48, rubber))
  + both_sides(0.9, 1.22).map(x => block(x, (-2.4, -1.1), (0.35, 0.9), steel))
  + both_sides(0.9, 1.22).map(x => block(x, (0.6, rig.truck_back), (0.3, 0.9), steel))
  + [block(centered(1.6), (cab_back, rig.truck_back), (0.4, 0.95), iron)]

pub const trailer: List<Solid> = deck(1.1, 2) + deck(2.65, 0) + trailer_frame()

// One floor of the transporter, with two cars on it.
fn deck(floor: F64, first_color: Int) -> List<Solid> {
  var solids: List<Solid> = []
  solids.push(block(centered(2.2), (-rig.trailer_front, tail_start), (floor - 0.1, floor), steel))
  solids.extend(car(1.4, floor, car_color(first_color)))
  solids.extend(car(6.1, floor, car_color(first_color + 1)))
  solids
}

const tail_start = rig.trailer_back - rig.tail_length

fn trailer_frame() -> List<Solid> {
  var solids = List<Solid>()
  for x in both_sides(1.1, rig.width / 2.0) {
    for y in [-0.5, 0.5] {
      solids.push(wheel(x, rig.trailer_axle + y, 0.0, 0.45, rubber))
    }

    for z in [(0.9, 1.15), (2.5, 2.72)] {
      solids.push(block(x, (-rig.trailer_front, tail_start), z, yellow))
    }

    for y in [-1.0, 2.4, 5.8, 9.3] { solids.push(block(x, (y, y + 0.2), (1.15, 2.5), yellow)) }
  }

  for stripe in 0..5 {
    z = 0.5 + 0.44 * F64(stripe)
    color = if stripe % 2 == 0 { red } else { white }
    solids.push(block(centered(rig.width), (tail_start, rig.trailer_back), (z, z + 0.44), color))
  }

  solids
}

// `y` is where the middle of the car is.
fn car(y: F64, floor: F64, color: Color) -> List<Solid> {
  var solids: List<Solid> = [
    block(
      centered(middle_width),
      (y - 2.15, y + 2.15),
      (floor + 0.2, floor + 0.82),
      color,
      taper: Point { x: 0.03, y: 0.1 },
    ),
    block(
      centered(1.66),
      (y - 1.0, y + 1.8),
      (floor + 0.82, floor + 1.32),
      glass,
      top: color,
      taper: Point { x: 0.18, y: 0.55 },
    ),
  ]

  for x in both_sides(middle_width / 2.0, 0.9) {
    for axle in [-1.35, 1.3] {
      solids.push(wheel(x, y + axle, floor, 0.33, rubber).ends_only())
    }
  }

  solids
}

// `number` picks a car's color.
pub fn scenery(obstacle: Obstacle, number: Int) -> List<Solid> {
  (x, y) = (centered(obstacle.outline.width), centered(obstacle.outline.length))
  match obstacle.thing {
    :car => car(0.0, 0.0, car_color(number))
    :cone => [cone_band(0, orange), cone_band(1, white), cone_band(2, orange)]
    :parked_trailer => [
      block(centered(2.0), (y.0 + 1.0, y.1 - 1.0), (0.0, 0.9), rubber),
      block(x, y, (0.9, 3.6), rgb(213, 218, 224)),
    ]
    :wall => [block(x, y, (0.0, 1.1), rgb(185, 172, 152))]
    :hedge => [block(x, y, (0.0, 1.4), rgb(61, 111, 67), taper: Point { x: 0.2, y: 0.2 })]
    :building => [
      block(x, y, (0.0, 1.2), rgb(150, 104, 86)),
      block(x, y, (1.2, 3.2), rgb(205, 210, 214)),
      block(x, y, (3.2, 3.8), glass),
      block(x, y, (3.8, 4.3), rgb(205, 210, 214)),
      block(x, y, (4.3, 5.3), rgb(127, 147, 166), taper: Point { x: 0.8, y: y.1 - 0.1 }),
    ]
  }
}

fn cone_band(band: Int, color: Color) -> Solid {
  (span, z) = (centered(0.5 - 0.15 * F64(band)), 0.3 * F64(band))
  block(span, span, (z, z + 0.3), color, taper: Point { x: 0.075, y: 0.075 })
}
