// Things as they look from above, in meters. Each is drawn facing up, and then put in its place.
import ../rules/geometry { Frame, Rectangle }
import ../rules/rig { Pose }
import ../rules/yard { Obstacle }
import ./paint { Color, car_color }

pub fn placement(frame: Frame) -> Text {
  (x, y, degrees) = (frame.origin.x, frame.origin.y, frame.heading.to_degrees())
  "translate({x.to_fixed(3)} {y.to_fixed(3)}) rotate({degrees.to_fixed(2)})"
}

pub view Outline(of: Rectangle, ...rect) {
  <rect
    transform={placement(of.frame)}
    x={-of.width / 2.0}
    y={-of.length / 2.0}
    width={of.width}
    height={of.length}
    ...
  />
}

// `turns` is how far the steering wheel is turned.
pub view Rig(pose: Pose, turns: F64) {
  <g class="shadow" transform="translate(0.3 0.35)">
    <Outline of={pose.truck_outline()} rx="0.4"/>
    <Outline of={pose.trailer_outline()} rx="0.2"/>
  </g>
  <g class="truck" transform={placement(pose.truck_frame())}><Truck turns={turns}/></g>
  <g class="trailer" transform={placement(pose.trailer_frame())}><Trailer/></g>
}

// The mudguards behind the wheels show the rear corners, which can hit things in a sharp bend.
view Truck(turns: F64) {
  <rect class="chassis" x="-0.55" y="-3" width="1.1" height="3.8"/>
  for side in [-1, 1] {
    <g transform="scale({side} 1)">
      <rect class="tire" x="0.62" y="-0.55" width="0.63" height="1.1" rx="0.12"/>
      <rect class="steel" x="0.55" y="0.6" width="0.7" height="0.2"/>
      <rect class="steel" x="0.58" y="-2.3" width="0.55" height="1.2" rx="0.2"/>
      <rect class="tire" x="1.2" y="-4.55" width="0.42" height="0.14" rx="0.06"/>
    </g>
    <g
      class="front-wheel"
      transform="translate({F64(side) * 1.14} {-rig.wheelbase}) rotate({rig.wheel_degrees(turns)})"
    >
      <rect class="tire" x="-0.2" y="-0.62" width="0.4" height="1.24" rx="0.12"/>
    </g>
  }
  <path
    class="cab"
    d="M -1.25 -4.3 q 0 -0.6 0.6 -0.6 h 1.3 q 0.6 0 0.6 0.6 l -0.17 0.1 v 1.1 l 0.17 0.1 v 0.5 h -2.5 v -0.5 l 0.17 -0.1 v -1.1 z"
  />
  <path
    class="glass"
    d="M -0.98 -4.15 q 0 -0.55 0.5 -0.55 h 0.96 q 0.5 0 0.5 0.55 q -0.98 -0.25 -1.96 0 z"
  />
  <rect class="cab-roof" x="-0.82" y="-4" width="1.64" height="1.3" rx="0.2"/>
  <rect class="beacon" x="-0.55" y="-3.85" width="1.1" height="0.2" rx="0.1"/>
}

view Trailer() {
  <rect class="deck" x="-1.25" y="-1" width="2.5" height="11.5" rx="0.15"/>
  <path class="treads" d="M -0.7 -0.9 V 9.5 M 0.7 -0.9 V 9.5"/>
  <path class="rails" d="M -1.17 -0.95 V 9.5 M 1.17 -0.95 V 9.5"/>
  <g transform="translate(0 1.4)"><Car color={car_color(0)}/></g>
  <g transform="translate(0 6.1)"><Car color={car_color(1)}/></g>
  <rect class="tail" x="-1.25" y="9.5" width="2.5" height="1"/>
  <path
    class="tail-stripes"
    d="M -1.25 9.5 h 0.35 l 0.9 0.9 l 0.9 -0.9 h 0.35 l -1 1 h -0.5 z M -0.5 9.5 h 1 l -0.5 0.5 z M -1.25 9.95 l 0.55 0.55 h -0.55 z M 1.25 9.95 l -0.55 0.55 h 0.55 z"
  />
}

// It's judged to its corners, so rounder ones would leave a gap in the picture of a hit.
view Car(color: Color) {
  <rect
    class="car"
    x="-0.9"
    y="-2.15"
    width="1.8"
    height="4.3"
    rx="0.15"
    fill="rgb({color.red} {color.green} {color.blue})"
  />
  <path class="glass" d="M -0.76 -0.8 q 0.76 -0.45 1.52 0 v 2.4 q -0.76 0.35 -1.52 0 z"/>
  <rect
    x="-0.64"
    y="-0.3"
    width="1.28"
    height="1.6"
    rx="0.16"
    fill="rgb({color.red} {color.green} {color.blue})"
  />
  <path class="lamps" d="M -0.72 -1.85 l 0.3 -0.16 M 0.72 -1.85 l -0.3 -0.16"/>
}

// `number` picks a car's color.
pub view Scenery(obstacle: Obstacle, number: Int) {
  live across = obstacle.outline.width / 2.0
  live along = obstacle.outline.length / 2.0

  <g class="shadow" transform="translate(0.16 0.2)"><Outline of={obstacle.outline} rx="0.4"/></g>
  if obstacle.thing != :car {
    <Outline of={obstacle.outline} class="is-{obstacle.thing.name}" rx="0.1"/>
  }
  <g class="obstacle" transform={placement(obstacle.outline.frame)}>
    match obstacle.thing {
      :car => <Car color={car_color(number)}/>
      :cone => <circle class="cone-band" r="0.13"/>
      :parked_trailer => <path class="ribs" d="M 0 {0.4 - @along} V {@along}" stroke-width="2.2"/>
      :building => {
        <path class="ribs" d="M {0.3 - @across} 0 H {@across}" stroke-width={@along * 2.0 - 0.4}/>
        <path class="ridge" d="M {-@across} 0 H {@across}"/>
      }
      :hedge => <path
        class="leaves"
        d={
          if @across > @along {
            "M {0.5 - @across} 0 H {@across - 0.5}"
          } else {
            "M 0 {0.5 - @along} V {@along - 0.5}"
          }
        }
      />
      :wall => {}
    }
  </g>
}
