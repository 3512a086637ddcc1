// What's added to the view from above: a ruler before a roll, and the comparison after it.
import ../rules/choice { Choice, last_mark }
import ../rules/geometry { Point, Rectangle }
import ../rules/rig { Pose, steps_per_meter }
import ../rules/situation { Situation }
import ../rules/yard { Roll, Yard }
import ./sprites { Outline }

pub fn point_list(points: [Point]) -> Text {
  points.map(point => "{point.x.to_fixed(2)},{point.y.to_fixed(2)}").join(" ")
}

// Marks each meter beside the front wheel's way, on the outside of the bend where there's room. It
// says nothing of where the trailer will go.
pub view Ruler(start: Pose, choice: Choice) {
  live path = rig.path(start, choice)
  live side = if start.bend_degrees() > 0.0 { -1.0 } else { 1.0 }

  for meter in 0..=last_mark {
    at = @path[meter * steps_per_meter].truck_frame().shifted(@side * 2.9, -rig.wheelbase).origin
    is_steering = choice.steering != :straight
    <g
      class="meter"
      class.held={is_steering and meter <= choice.mark}
      class.mark={is_steering and meter == choice.mark}
      transform="translate({at.x.to_fixed(2)} {at.y.to_fixed(2)}) scale(0.05)"
    >
      <circle r="9"/>
      <text y="4">"{meter}"</text>
    </g>
  }
}

// Where every choice takes the tail.
pub view Fan(situation: Situation) {
  <g class="fan">
    for roll in situation.rolls key roll.choice { <Track roll={roll}/> }
  </g>
}

pub view BoldTrack(roll: Roll) { <g class="bold"><Track roll={roll}/></g> }

// Where a roll leaves the trailer.
pub view Ghost(roll: Roll) {
  <g class="ghost" class.passes={roll.passes()}>
    <Outline of={roll.end().trailer_outline()} rx="0.15"/>
  </g>
}

view Track(roll: Roll) {
  live points = List.filled_by(
    roll.last_tenth() + 1,
    tenth => roll.path[roll.step_at(tenth)].tail().frame.origin,
  )
  live end = roll.end().tail().frame.origin

  <g class="track" class.passes={roll.passes()}>
    <polyline points={point_list(@points)}/>
    <circle cx={@end.x} cy={@end.y} r="0.12"/>
  </g>
}

// Rings whatever was hit, or the hitch after a jackknife.
pub view Harm(yard: Yard, roll: Roll) {
  if roll.ending == :jackknifed {
    <circle class="harm" cx={roll.end().hitch.x} cy={roll.end().hitch.y} r="2.2"/>
  }
  for i, obstacle in yard.obstacles key i {
    if not obstacle.is_hit_by(roll.end()) { continue }
    outline = obstacle.outline
    <g class="harm">
      <Outline
        of={Rectangle { ..outline, width: outline.width + 0.7, length: outline.length + 0.7 }}
        rx="0.6"
      />
    </g>
  }
}
