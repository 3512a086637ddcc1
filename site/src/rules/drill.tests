// An attempt at the card that's due. Its choice doesn't matter to the drill.
fn attempt_at(drill: Drill, fault: Fault?) -> Attempt {
  ending: Ending = if fault is none { :reached } else { :missed }
  Attempt { turn: drill.turn, card: drill.current, choice: Choice(:straight, 1), ending, fault }
}

pub fn drill_after(faults: [Fault?]) -> Drill {
  var drill = Drill()
  for fault in faults { expect drill.record(attempt_at(drill, fault)) }
  drill
}

test "a mishandled situation comes back after two others, and doesn't displace a new one" {
  drill = drill_after([:wrong_way, none, none, none, none])
  layouts = drill.attempts.map(attempt => attempt.card.layout)
  expect layouts == [:cone_box, :car_bay, :dock, :cone_box, :gateway]
  expect drill.attempts[3].card.is_mirrored != drill.attempts[0].card.is_mirrored
}

test "every mishandled situation comes back three turns later, and no other does" (
  faults: List<Fault?>,
) {
  attempts = drill_after(faults).attempts
  for i in 3..attempts.size {
    (before, card) = (attempts[i - 3], attempts[i].card)
    expect (card.twist is none) == before.passes()
    if not before.passes() { expect card.layout == before.card.layout }
  }
}

test "an attempt that's recorded twice counts once" {
  var drill = Drill()
  attempt = attempt_at(drill, :too_late)
  expect drill.record(attempt) and not drill.record(attempt)
  expect drill.attempts == [attempt]
}

test "only the latest hundred attempts are kept, and rounds still line up" {
  drill = drill_after(List.filled(123, Fault.too_much).map(fault => some(fault)))
  expect drill.attempts.size == 100 and drill.attempts[0].turn == 23
  expect drill.round(12).map(attempt => attempt.turn) == [120, 121, 122]
  expect drill.round(11).size == 10
}

test "a save that has more than a hundred attempts is cut to the latest at the next roll" {
  full = drill_after(List.filled(100, Fault.too_much).map(fault => some(fault)))
  var drill = Drill { ..full, attempts: full.attempts[..5] + full.attempts }
  attempt = attempt_at(drill, none)
  expect drill.record(attempt)
  expect drill.attempts == full.attempts[1..] + [attempt]
}

test "a drill reads back as it was saved" (faults: List<Fault?>) {
  drill = drill_after(faults)
  expect from_saved(json.encode(drill)) == drill
}

const lined_up = SecondSteer { choice: Choice(:half_right, 5), verdict: :lined_up(9) }

test "a second steer is saved with its own roll, just once, and changes nothing else" {
  before = drill_after([:too_late, none, none])
  at = each(0..3)
  first = before.attempts[at]
  var drill = copy before
  expect drill.record_second(Continuation { first, second: lined_up }, 0)
  var attempts = before.attempts
  attempts[at].second = lined_up
  expect drill == Drill { ..before, attempts }

  again = SecondSteer { ..lined_up, verdict: :still_bent(13) }
  for roll in [first, attempts[at]] {
    expect not drill.record_second(Continuation { first: roll, second: again }, 0)
  }

  expect drill == Drill { ..before, attempts } and from_saved(json.encode(drill)) == drill
}

test "a second steer is dropped with its roll, and can't be saved once that has gone" {
  var drill = drill_after(List.filled(100, some(Fault.too_much)))
  (oldest, next) = (drill.attempts[0], drill.attempts[1])
  expect drill.record_second(Continuation { first: oldest, second: lined_up }, 0)
  for _ in 0..2 { expect drill.record(attempt_at(drill, none)) }
  expect not drill.record_second(Continuation { first: next, second: lined_up }, 0)
  expect drill.attempts.all(attempt => attempt.second is none)
}

test "after she starts over, the very same roll doesn't get the earlier one's second steer" {
  var drill = drill_after([none])
  first = drill.attempts[0]
  drill.start_over()
  expect drill == Drill { ..Drill(), restarts: 1 } and drill.record(first)
  expect not drill.record_second(Continuation { first, second: lined_up }, 0)
  expect drill.record_second(Continuation { first, second: lined_up }, 1)
}

test "a save is damaged if a second steer's bend belies its verdict, or its restarts are too high" {
  var drill = drill_after([none])
  expect drill.record_second(Continuation { first: drill.attempts[0], second: lined_up }, 0)
  (sound, damaged) = each(
    (`"lined_up":9`, `"lined_up":11`),
    (`"lined_up":9`, `"still_bent":10`),
    (`"mark":5`, `"mark":9`),
    (`"restarts":0`, `"restarts":1000000001`),
  )
  expect from_saved(json.encode(drill).replace(sound, damaged)) is none
}

test "a gentle roll at a stand-in bend answers the card that's due, and that bend comes back" {
  before = drill_after([none, none, none, none])
  due = attempt_at(before, :wrong_way)
  gentle = Attempt { ..due, card: Card { ..due.card, bend: 1 } }
  expect (due.card.bend_degrees(), gentle.card.bend_degrees()) == (16, 4)

  var drill = copy before
  expect not drill.record(gentle) and not drill.record(due, range: :gentle)
  expect drill.record(gentle, range: :gentle) and not drill.record(due)
  expect drill.attempts == before.attempts + [gentle]
  expect (drill.later.bend, drill.later.twist) == (1, some(:mirrored))
}
