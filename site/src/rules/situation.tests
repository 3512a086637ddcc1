import ./layout { Layout }
import ./yard { cone_at, straight_yard }

test "a yard whose target is blocked isn't a situation" {
  expect checked(straight_yard(obstacles: [cone_at(0.0, 18.0)])) is none
}

test "every choice that gets there is an answer, and not just the best one" {
  situation = checked(straight_yard()) else panic("straight back gets there")

  // These were worked out separately, with steps fifty times as fine.
  rights = [Choice(:quarter_right, 1), Choice(:quarter_right, 2), Choice(:half_right, 1)]
  lefts = [Choice(:half_left, 1), Choice(:quarter_left, 1), Choice(:quarter_left, 2)]
  expect situation.answers() == lefts[..] + [Choice(:straight, 1)] + rights
  expect situation.roll(Choice(:full_left, 8)).ending == :jackknifed
}

test "with gentle steering, a yard that needs a whole turn isn't a situation" {
  yard = Layout.cone_box.yard(-7)
  expect checked(yard)?.answers() == [Choice(:full_left, 3), Choice(:full_left, 4)]
  expect checked(yard, range: :gentle) is none
}

test "gentle steering leaves out the whole turns, and every other roll is the same" {
  yard = Layout.cone_box.yard(0)
  full = checked(yard) else panic("it has an answer")
  gentle = checked(yard, range: :gentle) else panic("it has a gentle answer")
  expect gentle.rolls == full.rolls[8..41]
  expect (full.answers().size, gentle.answers().size) == (8, 7)
}
