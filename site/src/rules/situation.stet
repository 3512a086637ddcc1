// A yard that has been checked to have an answer, along with how every choice turns out in it.
import ./choice { Choice, offered }
import ./rig { pose_after }
import ./yard { Roll, Yard, ends_at, succeeds_in }

// Only this file can make one, so the page can't show a yard that hasn't been checked.
pub type Situation { pub readonly yard: Yard, pub readonly rolls: List<Roll> }
  claim any roll in @rolls { roll.passes() }
  claim every roll in @rolls { roll.passes() == succeeds_in(@yard, roll.choice) }
  claim every roll in @rolls { is_rolled_in(@yard, roll) }
  claim every choice: Choice {
    any roll in @rolls { roll.choice == choice }
  }

// The roll has its own choice's path and ending.
spec fn is_rolled_in(yard: Yard, roll: Roll) -> Bool {
  ends_at(yard, roll.choice, roll.last_step(), roll.ending)
    and every step, pose in roll.path { identical(pose, pose_after(yard.start, roll.choice, step)) }
}

pub fn checked(yard: Yard) -> Situation? {
  claim (result is not none) == any choice: Choice { succeeds_in(yard, choice) }
  claim if result is some(situation) { identical(situation.yard, yard) }

  rolls = offered().map(choice => yard.roll(choice))
  if not rolls.any(roll => roll.passes()) { return none }
  Situation { yard, rolls }
}

pub fn Situation.roll(self, choice: Choice) -> read Roll {
  claim result.choice == choice and result.passes() == succeeds_in(@yard, choice)
  claim is_rolled_in(@yard, result)

  @rolls.first_where(roll => roll.choice == choice) else panic("every choice has been rolled")
}

// The choices that pass.
pub fn Situation.answers(self) -> List<Choice> {
  claim result.size > 0
  claim every choice: Choice { result.has(choice) == succeeds_in(@yard, choice) }

  @rolls.filter(roll => roll.passes()).map(roll => roll.choice)
}
