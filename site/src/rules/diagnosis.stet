// Names what was wrong with a choice, by comparing it with the choices that pass.
import json { Json }
import ./choice { Choice }

pub type Fault = wrong_way | too_much | too_late | too_little | too_early
pub Fault is Json

// `fix` is the answer that the driver should compare her choice with.
pub data Diagnosis { fault: Fault, fix: Choice }

// Returns none for a choice that passes.
pub fn diagnose(choice: Choice, answers: [Choice]) -> Diagnosis? {
  require answers.size > 0

  claim (result is none) == answers.has(choice)
  claim if result is some(it) { answers.has(it.fix) }

  // She's told that she went the wrong way when, and only when, her way can't work and the other
  // can.
  claim if result is some(it) {
    (it.fault == :wrong_way)
      == ((every answer in answers { answer.steering.notch * choice.steering.notch <= 0 })
        and (any answer in answers { answer.steering.notch * choice.steering.notch < 0 }))
  }

  claim if result is some(it) { is_cured(choice, it.fault, it.fix) }

  // If her own steering passes with a mark that's within 2 m of hers, it's put down to timing.
  claim if result is some(it) {
    every answer in answers {
      if answer.steering == choice.steering and (answer.mark - choice.mark).abs() <= 2 {
        it.fault is :too_late | :too_early
      }
    }
  }

  // Unless she went the wrong way, no answer that's on her side or straight is nearer than the fix.
  claim if result is some(it) and it.fault != :wrong_way {
    every answer in answers {
      answer.steering.notch * choice.steering.notch < 0
        or half_meters_apart(choice, it.fix) <= half_meters_apart(choice, answer)
    }
  }

  // If she did, no answer on the other side is nearer to the mirror image of her choice.
  claim if result is some(it) and it.fault == :wrong_way {
    every answer in answers {
      answer.steering.notch * choice.steering.notch >= 0
        or half_meters_apart(choice.mirrored(), it.fix)
          <= half_meters_apart(choice.mirrored(), answer)
    }
  }

  if answers.has(choice) { return none }
  opposite = answers.filter(answer => are_opposite(answer, choice))
  if not opposite.is_empty() and not answers.any(answer => are_same_way(answer, choice)) {
    return Diagnosis { fault: :wrong_way, fix: nearest(choice.mirrored(), opposite) }
  }

  fix = nearest(choice, answers.filter(answer => not are_opposite(answer, choice)))
  Diagnosis { fault: difference(choice, fix), fix }
}

// The advice never contradicts the finding: the fix differs from her choice in the way that's
// named.
spec fn is_cured(choice: Choice, fault: Fault, fix: Choice) -> Bool {
  (hers, better) = (choice.steering.turns, fix.steering.turns)
  match fault {
    :wrong_way => hers < 0.0 < better or better < 0.0 < hers
    :too_much => hers < better <= 0.0 or 0.0 <= better < hers
    :too_little => better < hers <= 0.0 or 0.0 <= hers < better
    :too_late => fix.steering == choice.steering and fix.mark < choice.mark
    :too_early => fix.steering == choice.steering and fix.mark > choice.mark
  }
}

spec fn half_meters_apart(a: Choice, b: Choice) -> Int {
  5 * (a.steering.notch - b.steering.notch).abs() + 2 * (a.mark - b.mark).abs()
}

fn are_opposite(a: Choice, b: Choice) -> Bool { a.steering.notch * b.steering.notch < 0 }
fn are_same_way(a: Choice, b: Choice) -> Bool { a.steering.notch * b.steering.notch > 0 }

fn difference(choice: Choice, fix: Choice) -> Fault {
  if fix.steering == choice.steering {
    if fix.mark < choice.mark { :too_late } else { :too_early }
  } else {
    if fix.steering.notch.abs() < choice.steering.notch.abs() { :too_much } else { :too_little }
  }
}

// Less wheel and an earlier mark can often mend the same roll. One step of the wheel counts as two
// and a half meters, so being up to two meters out is put down to timing.
fn nearest(choice: Choice, answers: [Choice]) -> Choice {
  require answers.size > 0
  claim answers.has(result)
  claim every answer in answers {
    half_meters_apart(choice, result) <= half_meters_apart(choice, answer)
  }

  answers.min_by(answer => {
    steps = (answer.steering.notch - choice.steering.notch).abs()
    (steps * 5 + (answer.mark - choice.mark).abs() * 2, answer.steering.notch.abs(), answer.mark)
  }) else panic("there's an answer")
}
