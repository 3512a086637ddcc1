// What a roll sets out to do, which is also how the whole page tells its two kinds apart. A first
// roll only has to pass, and a second steer has to line up.
import ./choice { Choice }
import ./rig { last_step, pose_after }
import ./yard { Roll, Yard, ends_at, succeeds_in }

pub type Aim = pass | line_up

pub const most_bend_in_line = 10

// How many whole degrees the rig is bent, to either side, where the roll ends.
pub fn final_bend(roll: Roll) -> Int {
  roll.end().rounded_bend().abs().to_int() else panic("a bend is a number")
}

pub fn lines_up(roll: Roll) -> Bool {
  roll.passes() and roll.end().rounded_bend().abs() <= F64(most_bend_in_line)
}

// It lines up if it passes, and its bend on arrival, rounded to whole degrees, is 10° or less.
pub spec fn lines_up_in(yard: Yard, choice: Choice) -> Bool {
  any stop in 0..=last_step {
    ends_at(yard, choice, stop, :reached)
      and -10.0 <= pose_after(yard.start, choice, stop).bend_degrees().round() <= 10.0
  }
}

// A choice only ends in one place, so its roll's end decides whether it lines up.
pub proof fn is_decided_at_end(yard: Yard, roll: Roll) {
  require ends_at(yard, roll.choice, roll.last_step(), roll.ending)
  require identical(roll.end(), pose_after(yard.start, roll.choice, roll.last_step()))

  claim lines_up(roll) == lines_up_in(yard, roll.choice)
}

pub fn Aim.is_met_by(self, roll: Roll) -> Bool {
  if self == :pass { roll.passes() } else { lines_up(roll) }
}

pub spec fn is_met_in(yard: Yard, aim: Aim, choice: Choice) -> Bool {
  if aim == :pass { succeeds_in(yard, choice) } else { lines_up_in(yard, choice) }
}
