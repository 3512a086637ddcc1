import ../rules/card { Card }
import ../rules/layout { Layout }

fn is_inside(polygon: [Point], point: Point) -> Bool {
  var crossings = 0
  for i, from in polygon {
    to = polygon[(i + 1) % polygon.size]
    if (from.y > point.y) == (to.y > point.y) { continue }
    if point.x < from.x + (point.y - from.y) / (to.y - from.y) * (to.x - from.x) { crossings += 1 }
  }

  crossings % 2 == 1
}

// Of nine points across the middle of the target, those that are in the picture and not painted
// over.
fn sightings(yard: Yard, camera: Camera, reach: Point) -> List<Point> {
  polygons = Scene(yard).paint(yard.start, camera, reach)
  spots =
    List.filled_by(9, i => raised(yard.target.frame.shifted(0.4 * F64(i - 4), 0.0).origin, 0.6))
  spots.flat_map(spot => camera.lens().project([spot])).filter(point => {
    top = polygons.last_where(polygon => is_inside(polygon.points, point))
    point.x.abs() < reach.x and point.y.abs() < reach.y and top?.opacity == glow_opacity
  })
}

fn each_yard() -> Yard {
  Card {
    layout: each(Layout.all),
    bend: each(0..3),
    is_mirrored: each(false, true),
  }.situation().yard
}

fn target_offset(yard: Yard) -> F64 {
  yard.start.truck_frame().to_local(yard.target.frame.origin).x
}

test "from over the cab, the whole target is in sight, with the driver's right on the left" {
  yard = each_yard()
  points = sightings(yard, over_cab(yard.start), over_cab_reach)
  expect points.size == 9
  expect points[4].x * target_offset(yard) < 0.0
}

test "at least half of the target shows in the mirrors" {
  yard = each_yard()
  cameras = [door_mirror(yard.start, -1.0), door_mirror(yard.start, 1.0)]
  expect cameras.sum(camera => sightings(yard, camera, mirror_reach).size) >= 5
}

test "in either mirror, what's further to the driver's right is further right" {
  side = each(-1.0, 1.0)
  points =
    door_mirror(Pose {}, side).lens().project([Spot { x: -1.0, y: 20.0 }, Spot { x: 1.0, y: 20.0 }])
  expect points[0].x < points[1].x
}
