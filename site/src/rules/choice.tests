test "six turns of the wheel at eight marks, and a straight wheel, make 49 different choices" {
  expect offered().size == 49 and Set.of(offered()).size == 49
}

test "whatever can be chosen is offered" {
  expect offered().has(Choice(each(Steering.all), each(1..=8)))
}

test "gentle steering has five steps, and 33 choices with no whole turn among them" {
  expect SteeringRange.gentle.steps().map(it => it.turns) == [-0.5, -0.25, 0.0, 0.25, 0.5]
  expect SteeringRange.full.steps() == Steering.all
  gentle = offered(range: :gentle)
  expect gentle.size == 33
  expect gentle == offered().filter(it => it.steering is not :full_left | :full_right)
}
