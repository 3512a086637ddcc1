import ./drill { drill_after }

fn habits_after(faults: [Fault?]) -> List<Fault> { habits(drill_after(faults).attempts) }

test "a habit is the commonest mistake, once it has been made twice" {
  expect habits_after([]) == []
  expect habits_after([:wrong_way, none, :too_late]) == []
  expect habits_after([:too_much, :too_late, :too_late, :too_much, :too_late]) == [:too_late]
}

test "mistakes that tie are all named" {
  expect habits_after([:too_late, :wrong_way, :too_late, :wrong_way]) == [:wrong_way, :too_late]
}
