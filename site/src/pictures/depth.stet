// Works out which things stand in front of which, so that a picture can be painted back to front.
import ../rules/geometry { Point, Rectangle }

type Side { outward: Point, offset: F64 }

fn Side.has_outside(self, point: Point) -> Bool { point.dot(@outward) > @offset }

type Footprint { number: Int, corners: [Point; 4], sides: [Side; 4] }

fn footprint(number: Int, outline: Rectangle) -> Footprint {
  (right, forward, corners) =
    (outline.frame.rightward(), outline.frame.forward(), outline.corners())
  sides = [
    Side { outward: forward, offset: corners[0].dot(forward) },
    Side { outward: right, offset: corners[1].dot(right) },
    Side { outward: forward * -1.0, offset: -corners[2].dot(forward) },
    Side { outward: right * -1.0, offset: -corners[3].dot(right) },
  ]

  Footprint { number, corners, sides }
}

fn Footprint.is_outside(self, side: Side) -> Bool {
  @corners.all(corner => side.has_outside(corner))
}

// If a line runs between two things, the one on the far side of it can't hide the other.
fn Footprint.may_hide(self, other: Footprint, eye: Point) -> Bool {
  not @sides.any(side => side.has_outside(eye) and other.is_outside(side))
    and not other.sides.any(side => not side.has_outside(eye) and @is_outside(side))
}

// The outlines' positions, from back to front. Distance alone won't do, since the middle of a long
// hedge can be nearer than a car that's parked in front of it.
pub fn painting_order(outlines: [Rectangle], eye: Point) -> List<Int> {
  var waiting = List.filled_by(outlines.size, i => footprint(i, outlines[i]))
  waiting.sort_by(it => -(outlines[it.number].frame.origin - eye).length())
  var order = List<Int>()
  while not waiting.is_empty() {
    hides_nothing = waiting.find_where(it => {
      not waiting.any(other => other.number != it.number and it.may_hide(other, eye))
    })

    // Things that overlap may each hide the other, and then the farthest goes first.
    order.push(waiting.remove(hides_nothing else 0).number)
  }

  order
}
