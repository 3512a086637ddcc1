// How the page puts the rules' values into words.
import ./rules/aim { Aim, final_bend }
import ./rules/card { Twist, Viewpoint }
import ./rules/choice { Choice, Steering }
import ./rules/diagnosis { Diagnosis, Fault }
import ./rules/drill { Attempt }
import ./rules/findings { WrongWay, wrong_ways }
import ./rules/results { Result }
import ./rules/rig { Pose, steps_per_meter }
import ./rules/yard { Ending, Roll, Thing, Yard }

pub table amount(steering: Steering) -> Str {
  :straight                       => "0"
  :quarter_left or :quarter_right => "¼"
  :half_left or :half_right       => "½"
  :full_left or :full_right       => "1"
}

pub fn side(is_right: Bool) -> Str {
  if is_right { "right" } else { "left" }
}

pub fn steering_name(steering: Steering) -> Text {
  if steering == :straight { return "Straight" }
  "{amount(steering)} turn {side(steering.notch > 0)}"
}

pub fn short_steering_name(steering: Steering) -> Text {
  if steering == :straight { return "0" }
  "{amount(steering)} {if steering.notch > 0 { "R" } else { "L" }}"
}

pub fn choice_name(choice: Choice) -> Text {
  if choice.steering == :straight { return "Straight all the way" }
  "{steering_name(choice.steering)} for {choice.mark} m"
}

pub fn distance(steps: F64) -> Text { "{(steps / F64(steps_per_meter)).to_fixed(1)} m" }

pub fn bend(degrees: F64) -> Text {
  if degrees.abs() < 0.5 { "0°" } else { "{degrees.abs().to_fixed(0)}° {side(degrees > 0.0)}" }
}

// What the picture shows at the start, for someone who can't see it.
pub fn description(yard: Yard) -> Text {
  offset = yard.start.tail().frame.to_local(yard.target.frame.origin)
  "The trailer starts with a bend of {bend(yard.start.bend_degrees())}. The target is "
    + "{offset.y.to_fixed(0)} m behind its tail, and {offset.x.abs().to_fixed(1)} m to the {side(offset.x > 0.0)}."
}

pub table fault_name(fault: Fault) -> Str {
  :wrong_way  => "Wrong way"
  :too_much   => "Too much"
  :too_late   => "Too late"
  :too_little => "Too little"
  :too_early  => "Too early"
}

pub fn result_name(result: Result) -> Str {
  match result {
    :passed => "Passed"
    :lined_up(_) => "Lined up"
    :still_bent(_) => "Passed, still bent"
    :mistake(fault) => fault_name(fault)
  }
}

pub fn result_in_log(result: Result) -> Text {
  match result {
    :lined_up(degrees) | :still_bent(degrees) => "{result_name(result)} at {degrees}°"
    :passed | :mistake(_) => result_name(result)
  }
}

// The map gives each choice's ending, but tells a second steer's two kinds of pass apart.
pub fn result_in_map(ending: Ending, result: Result?) -> Text {
  if result is some(it) and it is :lined_up(_) | :still_bent(_) { return result_name(it) }
  ending_name(ending)
}

pub fn explanation(start: Pose, choice: Choice, found: Diagnosis, aim: Aim = :pass) -> Text {
  cure = found.other_cure else return mistake(start, choice, found, aim)
  also = if cure.steering == choice.steering {
    "Your steering also works if you straighten at {cure.mark} m."
  } else {
    "Your timing also works with {steering_name(cure.steering)}."
  }

  "{mistake(start, choice, found, aim)} {also}"
}

fn mistake(start: Pose, choice: Choice, found: Diagnosis, aim: Aim) -> Text {
  meters = (choice.mark - found.fix.mark).abs()
  match found.fault {
    :wrong_way => wrong_way(start, choice.steering, aim)
    :too_much if found.fix.steering == :straight => "The trailer was already on its way in."
    :too_much => "The direction was good, but that was more wheel than the trailer needed."
    :too_little if choice.steering == :straight => "The trailer won't get there by itself."
    :too_little => "The direction was good, but the trailer needed more wheel."
    :too_late => "The steering was good, but you straightened {meters} m too late."
    :too_early => "The steering was good, but you straightened {meters} m too early."
  }
}

fn wrong_way(start: Pose, steering: Steering, aim: Aim) -> Text {
  is_right = steering.notch > 0
  is_bent_that_way = if is_right {
    start.rounded_bend() <= -1.0
  } else {
    start.rounded_bend() >= 1.0
  }

  "In reverse, steering {side(is_right)} sends the tail to your {side(not is_right)}. "
    + (if is_bent_that_way { "The bend was already taking it that way. " } else { "" })
    + "No turn to the {side(is_right)} {if aim == :pass { "works here" } else { "lines it up" }}."
}

pub fn offer_to_watch(fix: Choice, aim: Aim) -> Text {
  "Watch what {if aim == :pass { "works" } else { "lines it up" }}: {choice_name(fix)}"
}

pub fn answer_count(answers: Int, choices: Int, aim: Aim) -> Text {
  "{answers} of {choices} choices {if aim == :pass { "pass" } else { "line up" }}."
}

pub table habit(fault: Fault) -> Str {
  :wrong_way  => "You tend to steer the wrong way."
  :too_much   => "You tend to steer too much."
  :too_late   => "You tend to straighten too late."
  :too_little => "You tend to steer too little."
  :too_early  => "You tend to straighten too early."
}

// What the driver of these rolls is told to do about a habit.
pub fn coaching(fault: Fault, attempts: [Attempt]) -> List<Text> {
  match fault {
    :wrong_way => wrong_ways(attempts).map(wrong_way_coaching)
    :too_much => [
      "A bend grows by itself in reverse, so start with one step less than feels right.",
    ]
    :too_late => [
      "The trailer goes on swinging after you straighten. Do it before things look right.",
    ]
    :too_little => ["The bigger the bend, the more wheel it takes just to stop it growing."]
    :too_early => [
      "The trailer is slow to answer. Hold the wheel until you've seen the bend change.",
    ]
  }
}

fn wrong_way_coaching(way: WrongWay) -> Text {
  match way {
    :away => "Hold the bottom of the wheel, and move your hand the way you want the tail to go."
    :toward => "You send the tail toward the target when the bend is already taking it there. "
      + "To take some bend out, steer toward the side that the trailer is on."
  }
}

pub table viewpoint_name(viewpoint: Viewpoint) -> Str {
  :above   => "From above"
  :cab     => "Over the cab"
  :mirrors => "In the mirrors"
}

pub table twist_name(twist: Twist) -> Str {
  :mirrored    => "mirrored"
  :new_bend    => "with a different bend"
  :harder_view => "from a harder viewpoint"
}

table thing_name(thing: Thing) -> Str {
  :car            => "a car"
  :cone           => "a cone"
  :parked_trailer => "a parked trailer"
  :wall           => "a wall"
  :building       => "a building"
  :hedge          => "a hedge"
}

pub fn ending_name(ending: Ending) -> Text {
  match ending {
    :reached => "Reached the target"
    :collided(thing) => "Hit {thing_name(thing)}"
    :jackknifed => "Jackknifed"
    :missed => "Missed the target"
  }
}

pub fn summary(roll: Roll, aim: Aim) -> Text {
  "{choice_name(roll.choice)}. {outcome(roll, aim: aim)}."
}

fn outcome(roll: Roll, aim: Aim = :pass) -> Text {
  if roll.ending == :missed { return ending_name(roll.ending) }
  text = "{ending_name(roll.ending)} after {distance(F64(roll.last_step()))}"
  if aim == :line_up and roll.passes() {
    "{text}, with a bend of {final_bend(roll)}°"
  } else {
    text
  }
}
