// How a steer came out, in one shape for a first roll and a second steer. The save has a fault for
// one and a verdict for the other, and the page names both from this.
import ./choice { Choice }
import ./diagnosis { Fault, diagnose }
import ./lining_up { Verdict, judge }
import ./situation { Situation }
import ./yard { succeeds_in }

// Only a first roll is just `passed`. A second steer that passes has its bend, in whole degrees.
pub type Result = passed | lined_up(Int) | still_bent(Int) | mistake(Fault)

pub fn Result.of_first_roll(fault: Fault?) -> Result {
  if fault is some(it) { :mistake(it) } else { :passed }
}

pub fn Result.of_second_steer(verdict: Verdict) -> Result {
  match verdict {
    :lined_up(bend) => :lined_up(bend)
    :still_bent(bend) => :still_bent(bend)
    :mistake(fault) => :mistake(fault)
  }
}

pub fn result_in(situation: Situation, choice: Choice) -> Result {
  require situation.range.allows(choice.steering)

  claim (result is :mistake(_)) == not succeeds_in(situation.yard, choice)

  match situation.aim {
    :pass => Result.of_first_roll(diagnose(choice, situation.answers())?.fault)
    :line_up => Result.of_second_steer(judge(situation, choice))
  }
}
