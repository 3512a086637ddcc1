import ./card { Card }
import ./layout { Layout }
import ./rig { Pose }
import ./yard { Roll }

test "a pass lines up if its bend rounds to 10° or less, on either side, and nothing else does" {
  (degrees, is_in_line) = each((0.0, true), (10.49, true), (10.51, false), (31.0, false))
  end = Pose { truck: (degrees * each(-1.0, 1.0)).to_radians() }
  roll = Roll { choice: Choice(:straight, 1), path: [Pose {}, end], ending: :reached }
  expect lines_up(roll) == is_in_line
  expect not lines_up(Roll { ..roll, ending: each(:missed, :collided(:cone)) })
}

test "a second steer starts where the first roll was at its mark, and counts its meters from there" {
  before = Card { layout: :cone_box }.situation()
  first = before.roll(Choice(:half_left, 4))
  expect first.passes() and final_bend(first) == 31
  second = second_situation(before, first.choice) else panic("it's offered")
  expect second.yard == Yard { ..before.yard, start: first.path[400] }
  expect second.yard.start.rounded_bend() == 14.0
  expect second.answers().size == 5 and second.rolls.count(roll => roll.passes()) == 5 + 16
  expect second.roll(Choice(:straight, 1)).path == first.path[400..]
}

test "there's no second steer after a straight wheel, when none lines up, or when she has lined up" {
  (card, choice, bend) = each<(Card, Choice, Int?)>(
    (Card { layout: :cone_box }, Choice(:straight, 1), none),
    (Card { layout: :cone_box }, Choice(:quarter_left, 5), some(20)),
    (Card { layout: :trailer_park, bend: 1 }, Choice(:quarter_right, 1), some(10)),
  )
  before = card.situation()
  roll = before.roll(choice)
  expect (if roll.passes() { some(final_bend(roll)) } else { none }) == bend
  expect second_situation(before, choice) is none
}

test "over the 24 unmirrored situations, 28 of 127 passes line up, and 222 rolls get the offer" {
  set_time_limit(120s)
  var passes = List<Bool>(), offers = List<Fault?>()
  for layout in Layout.all {
    for bend in 0..3 {
      before = Card { layout, bend }.situation()
      for roll in before.rolls {
        if roll.passes() { passes.push(lines_up(roll)) }
        if second_situation(before, roll.choice) is none { continue }
        offers.push(diagnose(roll.choice, before.answers())?.fault)
      }
    }
  }

  expect (passes.size, passes.count(it => it)) == (127, 28)
  expect (offers.size, offers.count(it => it is none)) == (222, 45)
  expect Fault.all.map(fault => "{fault.name} {offers.count(it => it == fault)}")
    == ["wrong_way 54", "too_much 8", "too_late 34", "too_little 44", "too_early 37"]
}

test "a second steer is judged against the choices that line up, but a pass is no mistake" {
  before = Card { layout: :cone_box }.situation()
  second = second_situation(before, Choice(:half_left, 4)) else panic("it's offered")
  expect judge(second, Choice(:half_right, 5)) == :lined_up(9)
  expect judge(second, Choice(:half_right, 4)) == :still_bent(13)
  expect judge(second, Choice(:full_right, 3)) == :mistake(:too_late)
  expect judge(second, Choice(:full_right, 5)) == :mistake(:too_much)
  expect judge(second, Choice(:half_left, 2)) == :mistake(:wrong_way)
}

test "with gentle steering, a second steer is only offered if half a turn or less lines it up" {
  yard = Layout.cone_box.yard(0)
  full = situation.checked(yard) else panic("it has an answer")
  gentle = situation.checked(yard, range: :gentle) else panic("it has a gentle answer")
  late = Choice(:half_left, 5)
  with_whole_turns = second_situation(full, late) else panic("it's offered")
  expect with_whole_turns.answers().all(answer => answer.steering == :full_right)
  expect second_situation(gentle, late) is none

  second = second_situation(gentle, Choice(:half_left, 4)) else panic("it's offered")
  expect second.rolls.size == 33 and second.answers().size == 4
  expect diagnose(Choice(:half_left, 2), second.answers())?.fix == Choice(:half_right, 5)
}
