// The second steer, which goes on from the first roll's mark and tries to arrive in line.
import ./aim { lines_up, lines_up_in }
import ./choice { Choice }
import ./rig { pose_after, steps_per_meter }
import ./situation { Situation }
import ./yard { Yard, goes_on }

// The same yard, with the rig where the first roll had it at her mark.
pub spec fn yard_at_mark(yard: Yard, first: Choice) -> Yard {
  Yard { ..yard, start: pose_after(yard.start, first, first.mark * 100) }
}

// She turned the wheel, nothing had stopped the rig by her mark, and it didn't line up, but some
// second steer does.
pub spec fn can_be_lined_up(yard: Yard, first: Choice) -> Bool {
  first.steering != :straight
    and (every step in 0..=first.mark * 100 { goes_on(yard, pose_after(yard.start, first, step)) })
    and not lines_up_in(yard, first)
    and any second: Choice { lines_up_in(yard_at_mark(yard, first), second) }
}

// The situation for a second steer, or none if this first roll isn't offered one.
pub fn second_situation(before: Situation, first: Choice) -> Situation? {
  claim (result is not none) == can_be_lined_up(before.yard, first)
  claim if result is some(it) {
    it.aim == :line_up and identical(it.yard, yard_at_mark(before.yard, first))
  }

  // She's never set a second steer that has crashed or arrived before she can turn the wheel.
  claim if result is some(it) { goes_on(it.yard, it.yard.start) }

  roll = before.roll(first)
  at_mark = first.mark * steps_per_meter
  if first.steering == :straight or roll.last_step() <= at_mark or lines_up(roll) { return none }
  situation.checked(Yard { ..before.yard, start: roll.path[at_mark] }, aim: :line_up)
}
