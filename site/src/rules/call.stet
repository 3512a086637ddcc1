// Straightening on the driver's call. The rig sets off as if she'd chosen the last mark, and her
// call then picks the next one, so a called roll is always one of the offered choices.
import ./choice { Choice, Mark, Steering, last_mark }
import ./rig { Pose, pose_after, steps_per_meter }
import ./yard { Ending, Yard, ends_at }

pub fn mark_after(step: Size) -> Mark {
  claim result == last_mark or step <= result * steps_per_meter
  claim result == 1 or step > (result - 1) * steps_per_meter

  step.ceil_div(steps_per_meter).clamp(1, last_mark)
}

// A call never changes the part of the roll that she has already watched.
pub proof fn keeps_the_past(start: Pose, steering: Steering, call: Size, step: Size) {
  require step <= call

  claim identical(
    pose_after(start, Choice(steering, mark_after(call)), step),
    pose_after(start, Choice(steering, last_mark), step),
  )

  if step > 0 { keeps_the_past(start, steering, call, step - 1) }
}

// A roll that she never called counts as the first mark at or after its end, and that choice ends
// at the same place and in the same way.
pub proof fn ends_alike(
  yard: Yard,
  steering: Steering,
  stop: Size,
  seen: Ending,
  other: Int,
  ending: Ending,
) {
  require ends_at(yard, Choice(steering, last_mark), stop, seen)
  require ends_at(yard, Choice(steering, mark_after(stop)), other, ending)

  claim other == stop and ends_at(yard, Choice(steering, last_mark), stop, ending)

  keeps_the_past(yard.start, steering, stop, min(stop, other))
}

expect [0, 100, 101, 700, 701, 1500].map(step => mark_after(step)) == [1, 1, 2, 7, 8, 8]
