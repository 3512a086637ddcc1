// Paints the yard in perspective, as a list of polygons from back to front.
import math { pi }
import ../rules/geometry { Frame, Point, Rectangle }
import ../rules/rig { Pose }
import ../rules/scenery { yard_half_width }
import ../rules/yard { Yard }
import ./camera { Camera, Lens, Spot, raised }
import ./depth { painting_order }
import ./models
import ./paint { Color, rgb }
import ./solids { Solid, block, centered }

// The view over the cab always shows this much to each side of its center, and above and below.
pub const over_cab_reach = Point { x: 600.0, y: 580.0 }

// This looks back along the truck from above its nose, so the driver's right is on the left.
pub fn over_cab(pose: Pose) -> Camera {
  origin = pose.truck_frame().shifted(0.0, -11.5).origin
  Camera {
    frame: Frame { origin, heading: pose.truck + pi },
    height: 15.5,
    tilt: 0.71,
    zoom: 1200.0,
  }
}

pub const mirror_reach = Point { x: 300.0, y: 420.0 }

// `side` is -1 for the left door and 1 for the right. A mirror is aimed outward, so that it just
// catches the side of the truck.
pub fn door_mirror(pose: Pose, side: F64) -> Camera {
  origin = pose.truck_frame().shifted(side * 1.7, -4.5).origin
  frame = Frame { origin, heading: pose.truck + pi - side * 0.2 }
  Camera { frame, height: 2.45, tilt: 0.12, zoom: 720.0, is_mirror: true }
}

pub data Polygon { points: List<Point>, color: Color, opacity: F64 = 1.0 }

// Something that stands on the ground. Its solids are in `frame`.
data Model { outline: Rectangle, frame: Frame, solids: Frozen<List<Solid>>, opacity: F64 = 1.0 }

// The part of a picture that stays still, which is built once for each yard.
pub type Scene { target: Rectangle, models: List<Model> }

const target_color = rgb(79, 227, 147)
const glow_opacity = 0.5

pub fn Scene.new(yard: Yard) -> Scene {
  var standing = List<Model>()
  for number, obstacle in yard.obstacles {
    solids = Frozen.of(models.scenery(obstacle, number))
    standing.push(Model { outline: obstacle.outline, frame: obstacle.outline.frame, solids })
  }

  // Paint on the ground is too flat to see from a cab, so the target glows above it.
  target = yard.target
  glow = block(centered(target.width), centered(target.length), (0.0, 1.2), target_color)
  standing.push(Model {
    outline: target,
    frame: target.frame,
    solids: Frozen.of([glow]),
    opacity: glow_opacity,
  })

  Scene { target, models: standing }
}

// Polygons that lie wholly beyond `reach` are left out, which keeps the frame rate up.
pub fn Scene.paint(self, pose: Pose, camera: Camera, reach: Point) -> List<Polygon> {
  cab = pose.truck_section(-rig.truck_front, models.cab_back)
  all = @models + [
    Model {
      outline: pose.trailer_outline(),
      frame: pose.trailer_frame(),
      solids: Frozen.of(models.trailer),
    },
    Model { outline: cab, frame: pose.truck_frame(), solids: Frozen.of(models.cab) },
  ]

  var polygons = ground(camera.lens())
  polygons.push(patch(camera.lens(), @target, target_color, opacity: 0.6))
  for model in all {
    if model.opacity == 1.0 { polygons.push(shadow(camera.lens(), model.outline)) }
  }

  // The chassis is under the trailer, and too low to hide anything else.
  add_solids(edit polygons, models.chassis, camera, pose.truck_frame(), 1.0)
  for i in painting_order(all.map(model => model.outline), camera.frame.origin) {
    add_solids(edit polygons, all[i].solids, camera, all[i].frame, all[i].opacity)
  }

  picture = strip(0.0, 0.0, reach.x * 2.0, reach.y * 2.0)
  polygons.retain(polygon => not picture.is_clear_of(polygon.points))
  polygons
}

fn ground(lens: Lens) -> List<Polygon> {
  (width, joint) = (yard_half_width * 2.0, rgb(86, 93, 103))
  var polygons: List<Polygon> = [
    patch(lens, strip(0.0, 0.0, 900.0, 900.0), rgb(104, 142, 88)),
    patch(lens, strip(0.0, 10.0, width, 80.0), rgb(101, 108, 119)),
  ]

  for x in -16..=16 by 4 {
    polygons.push(patch(lens, strip(F64(x), 10.0, 0.08, 80.0), joint))
  }

  for y in -12..=40 by 4 {
    polygons.push(patch(lens, strip(0.0, F64(y), width, 0.1), joint))
  }

  polygons
}

fn strip(x: F64, y: F64, width: F64, length: F64) -> Rectangle {
  Rectangle { frame: Frame { origin: Point { x, y } }, width, length }
}

fn patch(lens: Lens, area: Rectangle, color: Color, opacity: F64 = 1.0) -> Polygon {
  Polygon { points: lens.project(area.corners().map(it => raised(it, 0.0))), color, opacity }
}

fn shadow(lens: Lens, outline: Rectangle) -> Polygon {
  spread = Rectangle { ..outline, width: outline.width + 0.3, length: outline.length + 0.3 }
  patch(lens, spread, rgb(16, 20, 26), opacity: 0.35)
}

fn add_solids(
  edit polygons: List<Polygon>,
  solids: [Solid],
  camera: Camera,
  frame: Frame,
  opacity: F64,
) {
  lens = camera.within(frame).lens()
  sun = raised(Frame { heading: frame.heading }.to_local(Point { x: 0.3, y: -0.45 }), 0.84)
  var order = List.filled_by(solids.size, i => (solids[i].depth_key(lens.eye), i))
  order.sort()
  for (_, i) in reverse order {
    for face in solids[i].faces {
      if face.outward.dot(lens.eye - face.corners[0]) <= 0.0 { continue }
      color = face.color.scaled(0.78 + 0.27 * face.outward.dot(sun))
      polygons.push(Polygon { points: lens.project(face.corners), color, opacity })
    }
  }
}
