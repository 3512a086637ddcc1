// The yard from above, with the cab at the top so that the driver's left is on the left.
import ../rules/rig { Pose }
import ../rules/scenery { yard_half_width }
import ../rules/yard { Yard }
import ./sprites { Outline, Rig, Scenery, placement }

// The viewBox is the part that always shows, and a wider or taller stage shows more around it. The
// truck never reaches its top. The ground is drawn under the rig and the overlay above it, both in
// meters.
pub view Plan(yard: Yard, pose: Pose, turns: F64, ground: view(), overlay: view()) {
  <svg class="plan" viewBox="-9 {(overrun(pose) - 5.2).round_to(2)} 18 30.2" aria-hidden="true">
    <rect class="grass" x="-200" y="-200" width="400" height="400"/>
    <rect class="asphalt" x={-yard_half_width} y="-200" width={yard_half_width * 2.0} height="400"/>
    <path class="joints" d={joints()}/>
    <Outline class="target" of={yard.target}/>
    <text class="target-word" y="5" transform="{placement(yard.target.frame)} scale(0.05)">
      "TARGET"
    </text>
    ground()
    for i, obstacle in yard.obstacles key i { <Scenery obstacle={obstacle} number={i}/> }
    <Rig pose={pose} turns={turns}/>
    overlay()
  </svg>
}

// A second steer that misses can run on past the bottom edge, and the picture then follows it.
fn overrun(pose: Pose) -> F64 { max(pose.tail().frame.origin.y - 24.85, 0.0) }

// The joints between the yard's slabs, which give the eye something to judge distance by.
fn joints() -> Text {
  var path = ""
  for x in -16..=16 by 4 { path.add("M {x} -40 V 60 ") }
  for y in -40..=60 by 4 { path.add("M {-yard_half_width} {y} H {yard_half_width} ") }
  path
}
