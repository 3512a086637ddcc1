// What a run of attempts says about the driver.
import ./diagnosis { Fault }
import ./drill { Attempt }

// One mistake is a slip, and it takes this many of a kind to make a habit.
const fewest_for_habit = 2

pub fn times(attempts: [Attempt], fault: Fault) -> Int {
  attempts.count(attempt => attempt.fault == fault)
}

// The mistake that she makes most often, or all of those that tie for it.
pub fn habits(attempts: [Attempt]) -> List<Fault> {
  claim every fault: Fault {
    result.has(fault)
      == (times(attempts, fault) >= 2
        and every other: Fault { times(attempts, other) <= times(attempts, fault) })
  }

  // Nobody is told that they have a habit of a mistake that they never made.
  claim every fault in result {
    any attempt in attempts { attempt.fault == fault }
  }

  Fault.all.filter(fault => {
    count = times(attempts, fault)
    count >= fewest_for_habit and Fault.all.all(other => times(attempts, other) <= count)
  })
}

pub data Score { passed: Int, total: Int }

pub fn score(attempts: [Attempt]) -> Score {
  Score { passed: attempts.count(attempt => attempt.passes()), total: attempts.size }
}

pub data LiningUp { lined_up: Int, total: Int }

// An offer that was ignored or skipped isn't counted.
pub fn lining_up(attempts: [Attempt]) -> LiningUp {
  LiningUp {
    lined_up: attempts.count(attempt => attempt.second?.verdict is some(:lined_up(_))),
    total: attempts.count(attempt => attempt.second is not none),
  }
}

// Every attempt is counted once, as a pass or as one kind of mistake.
pub proof fn all_add_up(attempts: [Attempt]) {
  claim score(attempts).total
    == score(attempts).passed
      + times(attempts, :wrong_way)
      + times(attempts, :too_much)
      + times(attempts, :too_late)
      + times(attempts, :too_little)
      + times(attempts, :too_early)

  if attempts.size > 0 { all_add_up(attempts[1..]) }
}
