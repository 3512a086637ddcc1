import ../rules/card { Card }
import ../rules/layout { Layout }

fn is_inside(polygon: [Point], point: Point) -> Bool {
  var crossings = 0
  for i, from in polygon {
    to = polygon[(i + 1) % polygon.size]
    if (from.y > point.y) == (to.y > point.y) { continue }
    if point.x < from.x + (point.y - from.y) / (to.y - from.y) * (to.x - from.x) { crossings += 1 }
  }

  crossings % 2 == 1
}

// Of nine points across the middle of the target, those that are in the picture and not painted
// over.
fn sightings(yard: Yard, camera: Camera, reach: Point) -> List<Point> {
  polygons = Scene(yard).paint(yard.start, camera, reach)
  spots =
    List.filled_by(9, i => raised(yard.target.frame.shifted(0.4 * F64(i - 4), 0.0).origin, 0.6))
  spots.flat_map(spot => camera.lens().project([spot])).filter(point => {
    top = polygons.last_where(polygon => is_inside(polygon.points, point))
    point.x.abs() < reach.x and point.y.abs() < reach.y and top?.opacity == glow_opacity
  })
}

fn each_yard() -> Yard {
  Card {
    layout: each(Layout.all),
    bend: each(0..3),
    is_mirrored: each(false, true),
  }.situation().yard
}

fn target_offset(yard: Yard) -> F64 {
  yard.start.truck_frame().to_local(yard.target.frame.origin).x
}

test "from over the cab, the whole target is in sight, with the driver's right on the left" {
  yard = each_yard()
  points = sightings(yard, over_cab(yard.start), over_cab_reach)
  expect points.size == 9
  expect points[4].x * target_offset(yard) < 0.0
}

test "at least half of the target shows in the mirrors" {
  yard = each_yard()
  cameras = [door_mirror(yard.start, -1.0), door_mirror(yard.start, 1.0)]
  expect cameras.sum(camera => sightings(yard, camera, mirror_reach).size) >= 5
}

test "in either mirror, what's further to the driver's right is further right" {
  side = each(-1.0, 1.0)
  points =
    door_mirror(Pose {}, side).lens().project([Spot { x: -1.0, y: 20.0 }, Spot { x: 1.0, y: 20.0 }])
  expect points[0].x < points[1].x
}

// From so far overhead there's no perspective to speak of, and the picture's units are meters.
fn from_overhead(yard: Yard, pose: Pose) -> List<Polygon> {
  camera = Camera { frame: Frame {}, height: 1e6, tilt: pi / 2.0, zoom: 1e6 }
  flat = ground(camera.lens())
  Scene(yard).paint(pose, camera, Point { x: 99.0, y: 99.0 }).filter(it => not flat.has(it))
}

fn grown(outline: Rectangle, by: F64) -> Rectangle {
  Rectangle { ..outline, width: outline.width + by * 2.0, length: outline.length + by * 2.0 }
}

// Whether the polygons cover the outline, to within 3 cm of its edges.
fn fill(polygons: [Polygon], outline: Rectangle) -> Bool {
  inner = grown(outline, -0.03)
  near = polygons.filter(polygon => not outline.is_clear_of(polygon.points))
  for across in -5..=5 {
    for along in -10..=10 {
      local = Point { x: inner.width * F64(across) / 10.0, y: inner.length * F64(along) / 20.0 }
      point = outline.frame.to_world(local)
      if not near.any(polygon => is_inside(polygon.points, point)) { return false }
    }
  }

  true
}

// Whether each polygon lies in one of the outlines, to within 3 cm.
fn stay_in(polygons: [Polygon], outlines: [Rectangle]) -> Bool {
  outers = outlines.map(outline => grown(outline, 0.03))
  polygons.all(polygon => outers.any(outer => polygon.points.all(point => outer.has(point))))
}

test "in perspective, everything stands on just the ground that it's judged by" {
  yard = each_yard()
  pose = Pose { hitch: Point { x: 0.7, y: 1.1 }, truck: 0.7, trailer: -0.3 }
  polygons = from_overhead(yard, pose)
  solid = polygons.filter(polygon => polygon.opacity == 1.0)
  outlines = yard.obstacles.map(it => it.outline) + [pose.trailer_outline()]
  for outline in outlines { expect fill(solid, outline) }

  // Behind the cab, the chassis is narrower than the truck's outline.
  expect fill(solid, pose.truck_section(-4.9, -2.6))
  expect fill(solid, Rectangle { ..pose.truck_outline(), width: 1.6 })
  expect stay_in(solid, outlines + [pose.truck_outline()])

  for opacity in [glow_opacity, 0.6] {
    green = polygons.filter(polygon => polygon.opacity == opacity)
    expect fill(green, yard.target) and stay_in(green, [yard.target])
  }
}

test "in perspective, the red of the stripes is on just the tail that has to get in" {
  pose = Pose { truck: 0.7, trailer: -0.3 }
  yard = Yard { ..Card { layout: :cone_box }.situation().yard, obstacles: [] }
  red = from_overhead(yard, pose).filter(it => it.color.red > 200 and it.color.green < 60)
  expect fill(red, pose.tail()) and stay_in(red, [pose.tail()])
}
