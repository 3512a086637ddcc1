// Shapes on the ground, in meters. As on a screen, x goes right and y goes down. A heading is in
// radians, clockwise from straight up.

pub data Point { x: F64 = 0.0, y: F64 = 0.0 }
pub Point is vector

pub fn Point.dot(self, other: Point) -> F64 { @x * other.x + @y * other.y }
pub fn Point.length(self) -> F64 { @dot(self).sqrt() }
fn Point.turned_right(self) -> Point { Point { x: -@y, y: @x } }

// A place and the way that something there faces.
pub data Frame { origin: Point = Point {}, heading: F64 = 0.0 }

pub fn Frame.forward(self) -> Point { Point { x: @heading.sin(), y: -@heading.cos() } }
pub fn Frame.rightward(self) -> Point { @forward().turned_right() }

// A frame's own coordinates are those of a drawing that faces up, so x is to its right and y is
// behind it.
pub fn Frame.to_world(self, local: Point) -> Point {
  forward = @forward()
  @origin + forward.turned_right() * local.x - forward * local.y
}

pub fn Frame.to_local(self, point: Point) -> Point {
  (offset, forward) = (point - @origin, @forward())
  Point { x: offset.dot(forward.turned_right()), y: -offset.dot(forward) }
}

pub fn Frame.shifted(self, right: F64, back: F64) -> Frame {
  Frame { origin: @to_world(Point { x: right, y: back }), heading: @heading }
}

pub fn Frame.mirrored(self) -> Frame {
  Frame { origin: Point { x: -@origin.x, y: @origin.y }, heading: -@heading }
}

// A rectangle that's centered on its frame, with its length along the heading.
pub data Rectangle { frame: Frame, width: F64, length: F64 }

pub fn Rectangle.mirrored(self) -> Rectangle { Rectangle { ..self, frame: @frame.mirrored() } }

// The corners go clockwise from the front left.
pub fn Rectangle.corners(self) -> [Point; 4] {
  forward = @frame.forward()
  (across, along) = (forward.turned_right() * (@width / 2.0), forward * (@length / 2.0))
  (front, back) = (@frame.origin + along, @frame.origin - along)
  [front - across, front + across, back + across, back - across]
}

pub fn Rectangle.has(self, point: Point) -> Bool {
  local = @frame.to_local(point)
  local.x.abs() <= @width / 2.0 and local.y.abs() <= @length / 2.0
}

pub fn Rectangle.encloses(self, other: Rectangle) -> Bool {
  other.corners().all(corner => @has(corner))
}

// The upright box around a shape. Most things are far apart, and their boxes show that cheaply.
pub data Bounds { left: F64, right: F64, top: F64, bottom: F64 }

pub fn Bounds.is_apart_from(self, other: Bounds) -> Bool {
  @right < other.left or other.right < @left or @bottom < other.top or other.bottom < @top
}

pub fn Rectangle.bounds(self) -> Bounds {
  (center, along) = (@frame.origin, @frame.forward())
  x = (along.y.abs() * @width + along.x.abs() * @length) / 2.0
  y = (along.x.abs() * @width + along.y.abs() * @length) / 2.0
  Bounds { left: center.x - x, right: center.x + x, top: center.y - y, bottom: center.y + y }
}

// Two rectangles are apart exactly when one lies wholly beyond a side of the other.
pub fn Rectangle.touches(self, other: Rectangle) -> Bool {
  if @bounds().is_apart_from(other.bounds()) { return false }
  not @is_clear_of(other.corners()) and not other.is_clear_of(@corners())
}

// Whether all of the points lie beyond the same side.
pub fn Rectangle.is_clear_of(self, points: [Point]) -> Bool {
  locals = points.map(point => @frame.to_local(point))
  locals.all(point => point.x < -@width / 2.0)
    or locals.all(point => point.x > @width / 2.0)
    or locals.all(point => point.y < -@length / 2.0)
    or locals.all(point => point.y > @length / 2.0)
}
