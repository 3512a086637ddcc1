// A yard that has been checked to have an answer, along with how each offered choice turns out in
// it.
import ./aim { Aim, is_decided_at_end, is_met_in, lines_up, lines_up_in }
import ./choice { Choice, SteeringRange, offered }
import ./diagnosis { diagnose }
import ./rig { pose_after }
import ./yard { Roll, Yard, ends_at, succeeds_in }

// Only this file can make one, so the page can't show a yard that hasn't been checked.
pub type Situation {
  pub readonly yard: Yard,
  pub readonly aim: Aim,
  pub readonly range: SteeringRange,
  pub readonly rolls: List<Roll>,
}
  claim any roll in @rolls { roll.passes() and @aim.is_met_by(roll) }
  claim every roll in @rolls { roll.passes() == succeeds_in(@yard, roll.choice) }
  claim every roll in @rolls { lines_up(roll) == lines_up_in(@yard, roll.choice) }
  claim every roll in @rolls { is_rolled_in(@yard, roll) }
  claim every roll in @rolls { identical(roll, @yard.roll(roll.choice)) }
  claim every choice: Choice {
    @range.allows(choice.steering) == any roll in @rolls { roll.choice == choice }
  }

// The roll has its own choice's path and ending.
spec fn is_rolled_in(yard: Yard, roll: Roll) -> Bool {
  ends_at(yard, roll.choice, roll.last_step(), roll.ending)
    and every step, pose in roll.path { identical(pose, pose_after(yard.start, roll.choice, step)) }
}

pub fn checked(yard: Yard, aim: Aim = :pass, range: SteeringRange = :full) -> Situation? {
  claim (result is not none) == any choice: Choice {
    range.allows(choice.steering) and is_met_in(yard, aim, choice)
  }

  claim if result is some(it) {
    identical(it.yard, yard) and it.aim == aim and it.range == range
  }

  rolls = offered(range: range).map(choice => yard.roll(choice))
  prove every roll in rolls { lines_up(roll) == lines_up_in(yard, roll.choice) } by {
    is_decided_at_end(yard, roll)
  }

  if not rolls.any(roll => aim.is_met_by(roll)) { return none }
  Situation { yard, aim, range, rolls }
}

pub fn Situation.roll(self, choice: Choice) -> read Roll {
  require @range.allows(choice.steering)

  claim result.choice == choice and result.passes() == succeeds_in(@yard, choice)
  claim lines_up(result) == lines_up_in(@yard, choice)
  claim is_rolled_in(@yard, result)

  @rolls.first_where(roll => roll.choice == choice)
    else panic("every offered choice has been rolled")
}

// The offered choices that meet the aim.
pub fn Situation.answers(self) -> List<Choice> {
  claim result.size > 0
  claim every choice: Choice {
    result.has(choice) == (@range.allows(choice.steering) and is_met_in(@yard, @aim, choice))
  }

  @rolls.filter(roll => @aim.is_met_by(roll)).map(roll => roll.choice)
}

// The steps that are offered have no bearing on a choice's path or its ending.
pub proof fn rolls_alike(one: Situation, other: Situation, choice: Choice) {
  require identical(one.yard, other.yard)
  require one.range.allows(choice.steering) and other.range.allows(choice.steering)

  claim identical(one.roll(choice), other.roll(choice))
}

// With gentle steering, nothing that's drawn, mapped or suggested goes past half a turn.
pub proof fn stays_gentle(situation: Situation, hers: Choice) {
  require situation.range == :gentle

  claim every roll in situation.rolls { -0.5 <= roll.choice.steering.turns <= 0.5 }
  claim if diagnose(hers, situation.answers()) is some(found) {
    -0.5 <= found.fix.steering.turns <= 0.5
      and if found.other_cure is some(cure) { -0.5 <= cure.steering.turns <= 0.5 }
  }
}
