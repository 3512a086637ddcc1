// A yard that has been checked to have an answer, along with how every choice turns out in it.
import ./choice { Choice, offered }
import ./yard { Roll, Yard, succeeds_in }

// Only this file can make one, so the page can't show a yard that hasn't been checked.
pub type Situation { pub readonly yard: Yard, pub readonly rolls: List<Roll> }
  claim any roll in @rolls { roll.passes() }
  claim every roll in @rolls { roll.passes() == succeeds_in(@yard, roll.choice) }
  claim every choice: Choice {
    any roll in @rolls { roll.choice == choice }
  }

pub fn checked(yard: Yard) -> Situation? {
  claim (result is not none) == any choice: Choice { succeeds_in(yard, choice) }
  claim if result is some(situation) { identical(situation.yard, yard) }

  rolls = offered().map(choice => yard.roll(choice))
  if not rolls.any(roll => roll.passes()) { return none }
  Situation { yard, rolls }
}

pub fn Situation.roll(self, choice: Choice) -> read Roll {
  claim result.choice == choice and result.passes() == succeeds_in(@yard, choice)

  @rolls.first_where(roll => roll.choice == choice) else panic("every choice has been rolled")
}

// The choices that pass.
pub fn Situation.answers(self) -> List<Choice> {
  claim result.size > 0
  claim every choice: Choice { result.has(choice) == succeeds_in(@yard, choice) }

  @rolls.filter(roll => roll.passes()).map(roll => roll.choice)
}
