// What a roll sets out to do. A first roll only has to pass, and a second steer has to line up.
import ./choice { Choice }
import ./rig { last_step, pose_after }
import ./yard { Roll, Yard, ends_at, succeeds_in }

pub type Aim = pass | line_up

pub const most_bend_in_line = 10

// How many whole degrees the rig is bent, to either side, where the roll ends.
pub fn final_bend(roll: Roll) -> Int { roll.end().rounded_bend().abs() }

pub fn lines_up(roll: Roll) -> Bool { roll.passes() and final_bend(roll) <= most_bend_in_line }

// The ticket's rule: it passes, and its bend on arrival, rounded to whole degrees, is 10° or less.
pub spec fn lines_up_in(yard: Yard, choice: Choice) -> Bool {
  any stop in 0..=last_step {
    ends_at(yard, choice, stop, :reached)
      and -10 <= pose_after(yard.start, choice, stop).rounded_bend() <= 10
  }
}

pub fn Aim.is_met_by(self, roll: Roll) -> Bool {
  if self == :pass { roll.passes() } else { lines_up(roll) }
}

pub spec fn is_met_in(yard: Yard, aim: Aim, choice: Choice) -> Bool {
  if aim == :pass { succeeds_in(yard, choice) } else { lines_up_in(yard, choice) }
}
