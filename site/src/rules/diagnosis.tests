import ./choice { offered }
import ./card { cards_and_ranges }
import ./rig { Pose }

const answers = [
  Choice(:quarter_right, 7),
  Choice(:half_right, 3),
  Choice(:half_right, 4),
  Choice(:full_right, 1),
]

fn found(fault: Fault, fix: Choice, other_cure: Choice? = none) -> Diagnosis? {
  Diagnosis { fault, fix, other_cure }
}

test "each fault is named, with the nearest answer" {
  expect diagnose(Choice(:half_right, 4), answers) is none
  expect diagnose(Choice(:half_left, 4), answers) == found(:wrong_way, Choice(:half_right, 4))
  expect diagnose(Choice(:full_right, 4), answers)
    == found(:too_much, Choice(:half_right, 4), other_cure: Choice(:full_right, 1))
  expect diagnose(Choice(:half_right, 6), answers) == found(:too_late, Choice(:half_right, 4))
  expect diagnose(Choice(:half_right, 2), answers) == found(:too_early, Choice(:half_right, 3))
  expect diagnose(Choice(:quarter_right, 3), answers)
    == found(:too_little, Choice(:half_right, 3), other_cure: Choice(:quarter_right, 7))
}

test "two meters out is timing, and three is the wheel" {
  expect diagnose(Choice(:full_right, 3), answers)
    == found(:too_late, Choice(:full_right, 1), other_cure: Choice(:half_right, 3))
  expect diagnose(Choice(:half_right, 7), answers)
    == found(:too_much, Choice(:quarter_right, 7), other_cure: Choice(:half_right, 4))
}

test "not steering is too little, and never the wrong way" {
  expect diagnose(Choice(:straight, 1), answers)?.fault == :too_little
}

test "steering is too much when only a straight wheel passes" {
  straight = Choice(:straight, 1)
  expect diagnose(Choice(:half_left, 3), [straight]) == found(:too_much, straight)
}

// How far a choice has swung the trailer after 9 meters, compared with not steering.
fn push(start: Pose, choice: Choice) -> F64 {
  steered = rig.path(start, choice)[900]
  unsteered = rig.path(start, Choice(:straight, 1))[900]
  steered.trailer - unsteered.trailer
}

test "in every situation, the finding agrees with what the trailer really did" {
  (card, range) = each(cards_and_ranges())
  yard = card.yard()
  passing = card.situation(range: range).answers()
  for choice in offered(range: range) {
    diagnosis = diagnose(choice, passing) else continue
    (hers, needed) = (push(yard.start, choice), push(yard.start, diagnosis.fix))
    match diagnosis.fault {
      :wrong_way => expect hers * needed < 0.0
      :too_much | :too_late => expect hers.abs() > needed.abs()
      :too_little | :too_early => expect hers.abs() < needed.abs()
    }
  }
}

test "a mirrored mistake gets the same finding" (choice: Choice, passing: List<Choice>) {
  if passing.is_empty() { return }
  mirrored = diagnose(choice.mirrored(), passing.map(it => it.mirrored()).reversed())
  expect mirrored?.fault == diagnose(choice, passing)?.fault
}

test "a tie for the other cure goes to the earlier mark, or to the smaller turn" {
  hers = Choice(:half_left, 4)
  (early, late, less) = (Choice(:half_left, 1), Choice(:half_left, 7), Choice(:quarter_left, 4))
  expect diagnose(hers, [late, early, less]) == found(:too_much, less, other_cure: early)

  (more, sooner) = (Choice(:full_left, 4), Choice(:half_left, 3))
  expect diagnose(hers, [more, sooner, less]) == found(:too_late, sooner, other_cure: less)
}

test "neither a straight wheel nor a turn to the other side is a cure for her timing" {
  later = Choice(:quarter_left, 2)
  passing = [later, Choice(:straight, 1), Choice(:quarter_right, 1)]
  expect diagnose(Choice(:quarter_left, 1), passing) == found(:too_early, later)
}
