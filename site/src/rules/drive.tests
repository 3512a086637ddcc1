import ./drill { drill_after }
import ./lining_up { second_situation }

fn rolling(steering: Steering, mark: Mark?) -> Drive {
  var drive = Drive()
  drive.steer(steering)
  drive.plan(mark)
  expect drive.start(Drill())
  drive
}

test "the attempt is at the card that she set off on, though the drill has moved on since" {
  var drive = rolling(:half_right, 3)
  card = Drill().current
  expect drive.deal(drill_after([none, none])) == Deal { turn: 0, card }
  attempt = drive.finish(card.situation()) else panic("it was rolling")
  expect (attempt.turn, attempt.card, attempt.choice) == (0, card, Choice(:half_right, 3))
  expect attempt.fault == :wrong_way
}

test "a roll is finished once, and looking at another choice leaves hers as it was" {
  var drive = rolling(:half_left, 3)
  situation = Drill().current.situation()
  expect drive.finish(situation)?.ending == :reached
  drive.compare(Choice(:full_right, 8))
  expect drive.shown() == Choice(:full_right, 8) and drive.choice() == Choice(:half_left, 3)
  expect drive.finish(situation) is none
}

test "only her first call counts, and the next card keeps nothing but her plan" {
  var drive = rolling(:half_left, none)
  drive.straighten(120)
  drive.straighten(450)
  expect drive.choice() == Choice(:half_left, 2)
  drive.clear(:full)
  expect drive == Drive { planned_mark: none }
}

test "a second steer continues her own first roll, is finished once, and leaves her plan alone" {
  var drive = rolling(:half_left, 4)
  before = Drill().current.situation()
  expect drive.finish_second(before) is none
  first = drive.finish(before) else panic("it was rolling")
  drive.compare(Choice(:quarter_left, 8))
  drive.line_up()
  expect drive.deal(drill_after([none])) == Deal { turn: 0, card: first.card }
  expect not drive.start(Drill())

  // She never calls, and the rig arrives after 5.7 m.
  second = second_situation(before, first.choice) else panic("it's offered")
  drive.steer(:half_right)
  drive.plan(none)
  expect drive.start(drill_after([none])) and drive.finish(second) is none
  steer = drive.finish_second(second) else panic("it was rolling")
  expect (steer.first, steer.second.choice) == (first, Choice(:half_right, 6))
  expect steer.second.verdict is :lined_up(_) and drive.finish_second(second) is none
  drive.clear(:full)
  expect drive == Drive { planned_mark: 4 }
}

test "gentle steering drops a whole turn that she had picked, and nothing else" {
  (picked, kept) = each<(Steering, Steering?)>(
    (:full_left, none),
    (:full_right, none),
    (:half_left, some(:half_left)),
  )
  var drive = Drive()
  drive.steer(picked)
  drive.plan(2)
  drive.set_range(:gentle)
  drive.steer(:full_right)
  expect drive == Drive { range: :gentle, steering: kept, planned_mark: 2 }
  drive.set_range(:full)
  expect drive == Drive { steering: kept, planned_mark: 2 }
}

test "a roll keeps its steps until the next card, and can't be compared with one outside them" {
  var drive = Drive(range: :gentle)
  drive.steer(:half_left)
  expect drive.start(Drill())
  drive.set_range(:full)
  expect drive.finish(Drill().current.situation(range: :gentle))?.ending == :reached
  drive.set_range(:full)
  drive.compare(Choice(:full_left, 1))
  expect drive.shown() == Choice(:half_left, 4)
  drive.line_up()
  drive.set_range(:full)
  expect drive.range == :gentle
  drive.clear(:full)
  expect drive == Drive()
}

test "the card has its stand-in bend only while gentle steering is on" {
  drill = drill_after([none, none, none, none])
  var drive = Drive(range: :gentle)
  expect drive.deal(drill) == Deal { turn: 4, card: Card { ..drill.current, bend: 1 } }
  drive.set_range(:full)
  expect drive.deal(drill) == Deal { turn: 4, card: drill.current }
}
