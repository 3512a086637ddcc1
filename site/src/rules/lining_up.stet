// The second steer, which goes on from the first roll's mark and tries to arrive in line.
import json { Json }
import ./aim { final_bend, lines_up, lines_up_in, most_bend_in_line }
import ./choice { Choice, SteeringRange }
import ./diagnosis { Fault, diagnose }
import ./rig { pose_after, steps_per_meter }
import ./situation { Situation }
import ./yard { Yard, goes_on, succeeds_in }

// The same yard, with the rig where the first roll had it at her mark.
pub spec fn yard_at_mark(yard: Yard, first: Choice) -> Yard {
  Yard { ..yard, start: pose_after(yard.start, first, first.mark * 100) }
}

// She turned the wheel, nothing had stopped the rig by her mark, and it didn't line up, but some
// second steer that's offered does.
pub spec fn can_be_lined_up(yard: Yard, first: Choice, range: SteeringRange) -> Bool {
  first.steering != :straight
    and (every step in 0..=first.mark * 100 { goes_on(yard, pose_after(yard.start, first, step)) })
    and not lines_up_in(yard, first)
    and any second: Choice {
      range.allows(second.steering) and lines_up_in(yard_at_mark(yard, first), second)
    }
}

// The situation for a second steer, or none if this first roll isn't offered one.
pub fn second_situation(before: Situation, first: Choice) -> Situation? {
  require before.range.allows(first.steering)

  claim (result is not none) == can_be_lined_up(before.yard, first, before.range)
  claim if result is some(it) {
    it.aim == :line_up
      and it.range == before.range
      and identical(it.yard, yard_at_mark(before.yard, first))
  }

  // She's never set a second steer that has crashed or arrived before she can turn the wheel.
  claim if result is some(it) { goes_on(it.yard, it.yard.start) }

  roll = before.roll(first)
  at_mark = first.mark * steps_per_meter
  if first.steering == :straight or roll.last_step() <= at_mark or lines_up(roll) { return none }
  situation.checked(
    Yard { ..before.yard, start: roll.path[at_mark] },
    aim: :line_up,
    range: before.range,
  )
}

// These are whole degrees, to either side.
type SlightBend = Int where 0 <= it <= most_bend_in_line
type WideBend = Int where it > most_bend_in_line

pub type Verdict = lined_up(SlightBend) | still_bent(WideBend) | mistake(Fault)
pub Verdict is Json

pub data SecondSteer { choice: Choice, verdict: Verdict }
pub SecondSteer is Json

pub fn judge(second: Situation, choice: Choice) -> Verdict {
  proved require second.aim == :line_up
  require second.range.allows(choice.steering)

  claim (result is :lined_up(_)) == lines_up_in(second.yard, choice)

  // A pass is never a mistake, however bent it is, and anything else is one.
  claim (result is :mistake(_)) == not succeeds_in(second.yard, choice)
  claim match result {
    :lined_up(bend) => bend == final_bend(second.roll(choice))
    :still_bent(bend) => bend == final_bend(second.roll(choice))
    :mistake(fault) => diagnose(choice, second.answers())?.fault == fault
  }

  roll = second.roll(choice)
  found = diagnose(choice, second.answers()) else return :lined_up(final_bend(roll))
  if roll.passes() { :still_bent(final_bend(roll)) } else { :mistake(found.fault) }
}
