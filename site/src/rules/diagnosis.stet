// Names what was wrong with a choice, by comparing it with the choices that pass.
import json { Json }
import ./choice { Choice }

pub type Fault = wrong_way | too_much | too_late | too_little | too_early
pub Fault is Json

// `fix` is the answer that the driver should compare her choice with. One roll can't always tell
// the amount of steering from its timing, so `other_cure` is an answer that keeps the one that's
// blamed.
pub data Diagnosis { fault: Fault, fix: Choice, other_cure: Choice? = none }

// Returns none for a choice that passes.
pub fn diagnose(choice: Choice, answers: [Choice]) -> Diagnosis? {
  require answers.size > 0

  claim (result is none) == answers.has(choice)
  claim if result is some(it) { answers.has(it.fix) }

  // She's told that she went the wrong way when, and only when, her way can't work and the other
  // can.
  claim if result is some(it) {
    (it.fault == :wrong_way)
      == ((every answer in answers { answer.steering.notch * choice.steering.notch <= 0 })
        and (any answer in answers { answer.steering.notch * choice.steering.notch < 0 }))
  }

  claim if result is some(it) { is_cured(choice, it.fault, it.fix) }

  // If her own steering passes with a mark that's within 2 m of hers, it's put down to timing.
  claim if result is some(it) {
    every answer in answers {
      if answer.steering == choice.steering and (answer.mark - choice.mark).abs() <= 2 {
        it.fault is :too_late | :too_early
      }
    }
  }

  // Unless she went the wrong way, no answer that's on her side or straight is nearer than the fix.
  claim if result is some(it) and it.fault != :wrong_way {
    every answer in answers {
      answer.steering.notch * choice.steering.notch < 0
        or half_meters_apart(choice, it.fix) <= half_meters_apart(choice, answer)
    }
  }

  // If she did, no answer on the other side is nearer to the mirror image of her choice.
  claim if result is some(it) and it.fault == :wrong_way {
    every answer in answers {
      answer.steering.notch * choice.steering.notch >= 0
        or half_meters_apart(choice.mirrored(), it.fix)
          <= half_meters_apart(choice.mirrored(), answer)
    }
  }

  // She's never told that a choice also works when it fails, is her own or steers another way.
  claim if result is some(it) and it.other_cure is some(cure) {
    answers.has(cure) and cure != choice and cure.steering.notch * choice.steering.notch > 0
  }

  // There's another cure whenever an answer is one, and it's the best of them.
  claim if result is some(it) {
    if it.other_cure is some(cure) {
      is_other_cure(choice, it.fault, cure) and every answer in answers {
        if is_other_cure(choice, it.fault, answer) { is_as_near(choice, cure, answer) }
      }
    } else {
      every answer in answers { not is_other_cure(choice, it.fault, answer) }
    }
  }

  if answers.has(choice) { return none }
  opposite = answers.filter(answer => are_opposite(answer, choice))
  if not opposite.is_empty() and not answers.any(answer => are_same_way(answer, choice)) {
    return Diagnosis { fault: :wrong_way, fix: nearest(choice.mirrored(), opposite) }
  }

  fix = nearest(choice, answers.filter(answer => not are_opposite(answer, choice)))
  cures = if fix.steering == choice.steering {
    answers.filter(answer => answer.mark == choice.mark and are_same_way(answer, choice))
  } else {
    answers.filter(answer => answer.steering == choice.steering)
  }

  other_cure = if cures.is_empty() { none } else { some(nearest(choice, cures)) }
  Diagnosis { fault: difference(choice, fix), fix, other_cure }
}

// The advice never contradicts the finding: the fix differs from her choice in the way that's
// named.
spec fn is_cured(choice: Choice, fault: Fault, fix: Choice) -> Bool {
  (hers, better) = (choice.steering.turns, fix.steering.turns)
  match fault {
    :wrong_way => hers < 0.0 < better or better < 0.0 < hers
    :too_much => hers < better <= 0.0 or 0.0 <= better < hers
    :too_little => better < hers <= 0.0 or 0.0 <= hers < better
    :too_late => fix.steering == choice.steering and fix.mark < choice.mark
    :too_early => fix.steering == choice.steering and fix.mark > choice.mark
  }
}

spec fn is_other_cure(choice: Choice, fault: Fault, cure: Choice) -> Bool {
  match fault {
    :wrong_way => false
    :too_much | :too_little => cure.steering == choice.steering
    :too_late | :too_early =>
      cure.mark == choice.mark and cure.steering.notch * choice.steering.notch > 0
  }
}

// A tie goes to the earlier mark, or to the smaller turn.
spec fn is_as_near(choice: Choice, cure: Choice, rival: Choice) -> Bool {
  wins(choice.mark, cure.mark, rival.mark)
    and wins(choice.steering.notch.abs(), cure.steering.notch.abs(), rival.steering.notch.abs())
}

spec fn wins(hers: Int, given: Int, rival: Int) -> Bool {
  (given - hers).abs() < (rival - hers).abs()
    or ((given - hers).abs() == (rival - hers).abs() and given <= rival)
}

spec fn half_meters_apart(a: Choice, b: Choice) -> Int {
  5 * (a.steering.notch - b.steering.notch).abs() + 2 * (a.mark - b.mark).abs()
}

fn are_opposite(a: Choice, b: Choice) -> Bool { a.steering.notch * b.steering.notch < 0 }
fn are_same_way(a: Choice, b: Choice) -> Bool { a.steering.notch * b.steering.notch > 0 }

fn difference(choice: Choice, fix: Choice) -> Fault {
  if fix.steering == choice.steering {
    if fix.mark < choice.mark { :too_late } else { :too_early }
  } else {
    if fix.steering.notch.abs() < choice.steering.notch.abs() { :too_much } else { :too_little }
  }
}

// Less wheel and an earlier mark can often mend the same roll. One step of the wheel counts as two
// and a half meters, so being up to two meters out is put down to timing.
fn nearest(choice: Choice, answers: [Choice]) -> Choice {
  require answers.size > 0
  claim answers.has(result)
  claim every answer in answers {
    half_meters_apart(choice, result) <= half_meters_apart(choice, answer)
  }

  answers.min_by(answer => {
    steps = (answer.steering.notch - choice.steering.notch).abs()
    (steps * 5 + (answer.mark - choice.mark).abs() * 2, answer.steering.notch.abs(), answer.mark)
  }) else panic("there's an answer")
}
