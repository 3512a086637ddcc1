test "six turns of the wheel at eight marks, and a straight wheel, make 49 different choices" {
  expect offered().size == 49 and Set.of(offered()).size == 49
}

test "whatever can be chosen is offered" {
  expect offered().has(Choice(each(Steering.all), each(1..=8)))
}
