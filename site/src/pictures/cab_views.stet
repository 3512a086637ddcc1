// The yard as it looks from the cab's end of the rig.
import ../rules/geometry { Point }
import ../rules/rig { Pose }
import ../rules/yard { Yard }
import ./camera { Camera }
import ./scene { Scene, door_mirror, mirror_reach, over_cab, over_cab_reach }

pub view OverCab(yard: Yard, pose: Pose) {
  <svg class="over-cab" viewBox={view_box(over_cab_reach)} aria-hidden="true">
    // A wide or tall stage shows more than the viewBox.
    <Picture yard={yard} pose={pose} camera={over_cab(pose)} reach={over_cab_reach * 4.0}/>
  </svg>
}

pub view Mirrors(yard: Yard, pose: Pose) {
  <svg class="mirrors" viewBox="-720 -520 1440 1100" aria-hidden="true">
    <defs>
      <linearGradient id="sky" x2="0" y2="1">
        <stop stop-color="#6fa9dc"/>
        <stop offset="0.4" stop-color="#dcebf5"/>
      </linearGradient>
    </defs>
    <Mirror yard={yard} pose={pose} side={-1.0}/>
    <Mirror yard={yard} pose={pose} side={1.0}/>
  </svg>
}

view Mirror(yard: Yard, pose: Pose, side: F64) {
  (x, y) = (mirror_reach.x, mirror_reach.y)

  <g class="mirror" transform="translate({side * 360.0} 0)">
    <path class="arm" d="M {side * -x} -260 H {side * -360.0} M {side * -x} 260 H {side * -360.0}"/>
    <svg x={-x} y={-y} width={x * 2.0} height={y * 2.0} viewBox={view_box(mirror_reach)}>
      <rect x={-x} y={-y} width={x * 2.0} height={y * 2.0} fill="url(#sky)"/>
      <Picture yard={yard} pose={pose} camera={door_mirror(pose, side)} reach={mirror_reach}/>
    </svg>
    <rect
      class="housing"
      x={-x - 14.0}
      y={-y - 14.0}
      width={x * 2.0 + 28.0}
      height={y * 2.0 + 28.0}
      rx="54"
    />
    <text y={70.0 - y}>
      if side < 0.0 { "Left mirror" } else { "Right mirror" }
    </text>
  </g>
}

fn view_box(reach: Point) -> Text { "{-reach.x} {-reach.y} {reach.x * 2.0} {reach.y * 2.0}" }

view Picture(yard: Yard, pose: Pose, camera: Camera, reach: Point) {
  live still = Scene(yard)

  for i, polygon in @still.paint(pose, camera, reach) key i {
    <polygon
      points={polygon.points.map(it => "{it.x.round_to(1)},{it.y.round_to(1)}").join(" ")}
      fill="rgb({polygon.color.red} {polygon.color.green} {polygon.color.blue} / {polygon.opacity})"
    />
  }
}
