// The yard as it looks from the cab's end of the rig.
import ../rules/geometry { Point }
import ../rules/rig { Pose }
import ../rules/yard { Yard }
import ./camera { Camera }
import ./scene { Scene, over_cab, over_cab_reach }

pub view OverCab(yard: Yard, pose: Pose) {
  <svg class="over-cab" viewBox={view_box(over_cab_reach)} aria-hidden="true">
    <Picture yard={yard} pose={pose} camera={over_cab(pose)}/>
  </svg>
  <p class="hand left">"← Your right"</p>
  <p class="hand right">"Your left →"</p>
}

fn view_box(reach: Point) -> Text { "{-reach.x} {-reach.y} {reach.x * 2.0} {reach.y * 2.0}" }

view Picture(yard: Yard, pose: Pose, camera: Camera) {
  live still = Scene(yard)

  for i, polygon in @still.paint(pose, camera) key i {
    <polygon
      points={polygon.points.map(it => "{it.x.round_to(1)},{it.y.round_to(1)}").join(" ")}
      fill="rgb({polygon.color.red} {polygon.color.green} {polygon.color.blue} / {polygon.opacity})"
    />
  }
}
