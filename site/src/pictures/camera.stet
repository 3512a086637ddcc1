// Turns points in the yard into points in a picture, with perspective.
import ../rules/geometry { Frame, Point }

// A point on the ground, and a height above it.
pub data Spot { x: F64 = 0.0, y: F64 = 0.0, z: F64 = 0.0 }
pub Spot is vector

pub fn Spot.dot(self, other: Spot) -> F64 { @x * other.x + @y * other.y + @z * other.z }

pub fn Spot.cross(self, other: Spot) -> Spot {
  Spot {
    x: @y * other.z - @z * other.y,
    y: @z * other.x - @x * other.z,
    z: @x * other.y - @y * other.x,
  }
}

pub fn raised(point: Point, z: F64) -> Spot { Spot { x: point.x, y: point.y, z } }

// Nothing nearer than this many meters is drawn.
const nearest_depth = 0.2

// `tilt` is downward, in radians. Something a meter wide and a meter away is `zoom` units wide in
// the picture, whose center is at 0, 0.
pub data Camera { frame: Frame, height: F64, tilt: F64, zoom: F64, is_mirror: Bool = false }

// The same camera in another frame's coordinates, which saves moving every point of a model.
pub fn Camera.within(self, frame: Frame) -> Camera {
  origin = frame.to_local(@frame.origin)
  Camera { ..self, frame: Frame { origin, heading: @frame.heading - frame.heading } }
}

// A camera with its trigonometry done.
pub type Lens { pub readonly eye: Spot, across: Spot, down: Spot, ahead: Spot }

pub fn Camera.lens(self) -> Lens {
  (level, up) = (raised(@frame.forward(), 0.0), Spot { z: 1.0 })
  Lens {
    eye: raised(@frame.origin, @height),
    across: raised(@frame.rightward(), 0.0) * (if @is_mirror { -@zoom } else { @zoom }),
    down: (level * @tilt.sin() + up * @tilt.cos()) * -@zoom,
    ahead: level * @tilt.cos() - up * @tilt.sin(),
  }
}

// A polygon's corners in the picture. Any part of it that's behind the camera is cut off.
pub fn Lens.project(self, polygon: [Spot]) -> List<Point> {
  var points = List<Point>()
  var previous = @seen(polygon.last() else return points)
  for corner in polygon {
    current = @seen(corner)
    if (previous.z < nearest_depth) != (current.z < nearest_depth) {
      part = (nearest_depth - previous.z) / (current.z - previous.z)
      points.push(flattened(previous + (current - previous) * part))
    }

    if current.z >= nearest_depth { points.push(flattened(current)) }
    previous = current
  }

  points
}

// In the result, z is the depth.
fn Lens.seen(self, spot: Spot) -> Spot {
  offset = spot - @eye
  Spot { x: offset.dot(@across), y: offset.dot(@down), z: offset.dot(@ahead) }
}

fn flattened(seen: Spot) -> Point { Point { x: seen.x / seen.z, y: seen.y / seen.z } }
