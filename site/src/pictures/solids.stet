// The simple shapes that the models in the cab's views are built from.
import math { tau }
import ../rules/geometry { Point }
import ./camera { Spot, raised }
import ./paint { Color }

pub data Face { corners: List<Spot>, outward: Spot, color: Color }

// `low` and `high` are opposite corners of the box around it.
pub data Solid { faces: List<Face>, low: Spot, high: Spot }

// From one number to another, along one axis.
pub type Span = (F64, F64)

// Joins two polygons that have the same number of corners.
fn loft(base: List<Spot>, cap: List<Spot>, sides: Color, ends: Color) -> Solid {
  all = base + cap
  center = middle(all)
  var faces: List<Face> = [face(base, center, ends), face(cap, center, ends)]
  for i in 0..base.size {
    next = (i + 1) % base.size
    faces.push(face([base[i], base[next], cap[next], cap[i]], center, sides))
  }

  var low = center, high = center
  for spot in all {
    low = Spot { x: min(low.x, spot.x), y: min(low.y, spot.y), z: min(low.z, spot.z) }
    high = Spot { x: max(high.x, spot.x), y: max(high.y, spot.y), z: max(high.z, spot.z) }
  }

  Solid { faces, low, high }
}

fn middle(spots: [Spot]) -> Spot {
  var total = Spot {}
  for spot in spots { total = total + spot }
  total / F64(spots.size)
}

fn face(corners: List<Spot>, center: Spot, color: Color) -> Face {
  normal = (corners[1] - corners[0]).cross(corners[2] - corners[0])
  length = normal.dot(normal).sqrt()
  Face { corners, outward: normal / length.copysign(normal.dot(corners[0] - center)), color }
}

fn level(x: Span, y: Span, z: F64) -> List<Spot> {
  [(x.0, y.0), (x.1, y.0), (x.1, y.1), (x.0, y.1)].map(it => raised(Point { x: it.0, y: it.1 }, z))
}

// A block whose top is drawn in from its sides by `taper.x`, and from its ends by `taper.y`.
pub fn block(
  x: Span,
  y: Span,
  z: Span,
  color: Color,
  top: Color? = none,
  taper: Point = Point {},
) -> Solid {
  cap = level((x.0 + taper.x, x.1 - taper.x), (y.0 + taper.y, y.1 - taper.y), z.1)
  loft(level(x, y, z.0), cap, color, top else color)
}

// A wheel that stands at the height `floor`.
pub fn wheel(x: Span, y: F64, floor: F64, radius: F64, color: Color) -> Solid {
  rim = List.filled_by(10, i => {
    angle = tau * F64(i) / 10.0
    Spot { y: y + radius * angle.sin(), z: floor + radius * (1.0 - angle.cos()) }
  })

  loft(rim.map(it => Spot { ..it, x: x.0 }), rim.map(it => Spot { ..it, x: x.1 }), color, color)
}

// Just the two flat sides, which is all that shows of a wheel that's tucked under a car.
pub fn Solid.ends_only(self) -> Solid { Solid { ..self, faces: @faces[..2] } }

pub fn centered(size: F64) -> Span { (-size / 2.0, size / 2.0) }

// The same span on the left and on the right.
pub fn both_sides(from: F64, to: F64) -> [Span; 2] { [(-to, -from), (from, to)] }

// Every model has a middle this wide, with thin slices such as wheels and rails to each side.
pub const middle_width = 1.76

// Solids with larger keys are painted first. That's right for a model that's cut into slices from
// side to side, then each slice into layers, and then each layer along its length.
pub fn Solid.depth_key(self, eye: Spot) -> (F64, F64, F64) {
  is_at_side = @low.x >= middle_width / 2.0 or @high.x <= -middle_width / 2.0
  slice = if is_at_side { (@low.x, @high.x) } else { centered(middle_width) }
  (gap(eye.x, slice), gap(eye.z, (@low.z, @high.z)), gap(eye.y, (@low.y, @high.y)))
}

fn gap(from: F64, span: Span) -> F64 { max(0.0, max(span.0 - from, from - span.1)) }
