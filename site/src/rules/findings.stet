// What a run of attempts says about the driver.
import ./diagnosis { Fault }
import ./drill { Attempt }

// One mistake is a slip, and it takes this many of a kind to make a habit.
const fewest_for_habit = 2

pub fn times(attempts: [Attempt], fault: Fault) -> Int {
  attempts.count(attempt => attempt.fault == fault)
}

// The mistake that she makes most often, or all of those that tie for it.
pub fn habits(attempts: [Attempt]) -> List<Fault> {
  claim every fault: Fault {
    result.has(fault)
      == (times(attempts, fault) >= 2
        and every other: Fault { times(attempts, other) <= times(attempts, fault) })
  }

  // Nobody is told that they have a habit of a mistake that they never made.
  claim every fault in result {
    any attempt in attempts { attempt.fault == fault }
  }

  Fault.all.filter(fault => {
    count = times(attempts, fault)
    count >= fewest_for_habit and Fault.all.all(other => times(attempts, other) <= count)
  })
}

// A roll can go the wrong way by sending the tail away from the target's side, or by sending it
// toward that side when the bend is already doing so. Each needs its own coaching.
pub type WrongWay = away | toward

// The kind that she goes in for most, or both on a tie.
pub fn wrong_ways(attempts: [Attempt]) -> List<WrongWay> {
  spec toward = attempts.count(it => it.fault == :wrong_way and turns_toward_target(it) > 0.0)
  spec away = attempts.count(it => it.fault == :wrong_way and turns_toward_target(it) < 0.0)
  claim if away > toward { result == [:away] }
  claim if toward > away { result == [:toward] }
  claim if toward == away { result == [:away, :toward] }

  // Nobody is coached only for a kind of mistake that she never made.
  claim if result == [:away] {
    any it in attempts { it.fault == :wrong_way and turns_toward_target(it) < 0.0 }
  }

  claim if result == [:toward] {
    any it in attempts { it.fault == :wrong_way and turns_toward_target(it) > 0.0 }
  }

  lead = times_wrong(attempts, :away) - times_wrong(attempts, :toward)
  if lead > 0 { [:away] } else if lead < 0 { [:toward] } else { [:away, :toward] }
}

fn times_wrong(attempts: [Attempt], way: WrongWay) -> Int {
  attempts.count(attempt => attempt.fault == :wrong_way and way_of(attempt) == way)
}

fn way_of(attempt: Attempt) -> WrongWay? {
  notch = attempt.choice.steering.notch
  if notch == 0 { return none }
  if (notch < 0) == attempt.card.is_target_on_right() { :toward } else { :away }
}

// In reverse, a turn to the left sends the tail to her right.
spec fn turns_toward_target(attempt: Attempt) -> F64 {
  turns = attempt.choice.steering.turns
  if attempt.card.is_target_on_right() { -turns } else { turns }
}

pub data Score { passed: Int, total: Int }

pub fn score(attempts: [Attempt]) -> Score {
  Score { passed: attempts.count(attempt => attempt.passes()), total: attempts.size }
}

pub data LiningUp { lined_up: Int, total: Int }

// An offer that was ignored or skipped isn't counted.
pub fn lining_up(attempts: [Attempt]) -> LiningUp {
  LiningUp {
    lined_up: attempts.count(attempt => attempt.second?.verdict is some(:lined_up(_))),
    total: attempts.count(attempt => attempt.second is not none),
  }
}

// Every attempt is counted once, as a pass or as one kind of mistake.
pub proof fn all_add_up(attempts: [Attempt]) {
  claim score(attempts).total
    == score(attempts).passed
      + times(attempts, :wrong_way)
      + times(attempts, :too_much)
      + times(attempts, :too_late)
      + times(attempts, :too_little)
      + times(attempts, :too_early)

  if attempts.size > 0 { all_add_up(attempts[1..]) }
}
