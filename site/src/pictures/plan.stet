// The yard from above, with the cab at the top so that the driver's left is on the left.
import ../rules/rig { Pose }
import ../rules/scenery { yard_half_width }
import ../rules/yard { Yard }
import ./sprites { Outline, Rig, Scenery, placement }

// The part of the yard that always shows, in meters from where the hitch starts. A wider or taller
// stage shows more around it. The viewpoint tabs end just above its top, by the headroom in
// stage.css, so they only stay clear of the rig if no truck or ring ever reaches `view_top`.
const view_top = -5.2
const view_bottom = 25.0
const view_width = 18.0

// No first roll takes the middle of the tail this far. A second steer that misses can, and the
// picture then follows it.
const furthest_tail = view_bottom - 0.15

// The ground is drawn under the rig and the overlay above it, both in meters.
pub view Plan(yard: Yard, pose: Pose, turns: F64, ground: view(), overlay: view()) {
  <svg class="plan" viewBox={view_box(pose)} aria-hidden="true">
    <rect class="grass" x="-200" y="-200" width="400" height="400"/>
    <rect class="asphalt" x={-yard_half_width} y="-200" width={yard_half_width * 2.0} height="400"/>
    <path class="joints" d={joints()}/>
    <Outline class="target" of={yard.target}/>
    <text class="target-word" y="5" transform="{placement(yard.target.frame)} scale(0.05)">
      "TARGET"
    </text>
    ground()
    for i, obstacle in yard.obstacles key i { <Scenery obstacle={obstacle} number={i}/> }
    <Rig pose={pose} turns={turns}/>
    overlay()
  </svg>
}

fn view_box(pose: Pose) -> Text {
  top = (view_top + overrun(pose)).round_to(2)
  "{-view_width / 2.0} {top} {view_width} {view_bottom - view_top}"
}

fn overrun(pose: Pose) -> F64 { max(pose.tail().frame.origin.y - furthest_tail, 0.0) }

// The joints between the yard's slabs, which give the eye something to judge distance by.
fn joints() -> Text {
  var path = ""
  for x in -16..=16 by 4 { path.add("M {x} -40 V 60 ") }
  for y in -40..=60 by 4 { path.add("M {-yard_half_width} {y} H {yard_half_width} ") }
  path
}
