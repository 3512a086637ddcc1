test "every card has a situation, with the bend and the side that it says" {
  card = Card { layout: each(Layout.all), bend: each(0..3), is_mirrored: each(false, true) }
  yard = card.situation().yard
  side = if card.is_mirrored { -1.0 } else { 1.0 }
  expect yard.start.bend_degrees().is_near(side * F64(card.bend_degrees()), 1e-9)
  expect yard.target.frame.origin.x == side * card.layout.across
}

test "127 choices pass in all, and a mirrored situation has the same ones mirrored" {
  var total = 0
  for layout in Layout.all {
    for bend in 0..3 {
      answers = Card { layout, bend }.situation().answers()
      mirrored = Card { layout, bend, is_mirrored: true }.situation().answers()
      expect Set.of(mirrored) == Set.of(answers.map(answer => answer.mirrored()))
      total += answers.size
    }
  }

  expect total == 127
}

test "what passed with one bend never passes with the next" {
  card = Card { layout: each(Layout.all), bend: each(0..3) }
  before = card.situation().answers()
  expect not card.returned(:too_much).situation().answers().any(answer => before.has(answer))
}

test "the twist suits the fault" {
  card = Card { layout: :dock }
  expect card.returned(:wrong_way) == Card { ..card, is_mirrored: true, twist: :mirrored }
  expect card.returned(:too_much) == Card { ..card, bend: 1, twist: :new_bend }
  expect card.returned(:too_late) == Card { ..card, viewpoint: :cab, twist: :harder_view }
  expect Card { ..card, viewpoint: :cab }.returned(:too_early).viewpoint == :mirrors
  expect Card { ..card, viewpoint: :mirrors }.returned(:too_late).twist == :new_bend
}

test "too little is treated as too much is, and too early as too late, on any card" (card: Card) {
  expect card.returned(:too_little) == card.returned(:too_much)
  expect card.returned(:too_early) == card.returned(:too_late)
}

test "24 new cards cover every layout at every bend, on both sides" {
  cards = List.filled_by(24, number => fresh(number))
  expect Set.of(cards.map(card => (card.layout, card.bend))).size == 24
  expect 8 <= cards.count(card => card.is_mirrored) <= 16
}

test "new cards start from above, and bring in the cab and then the mirrors" {
  viewpoints = List.filled_by(8, number => fresh(number).viewpoint)
  expect viewpoints == [:above, :above, :above, :cab, :above, :mirrors, :above, :cab]
}

test "with gentle steering every card is set with an answer, and is only changed if it had none" {
  card = Card { layout: each(Layout.all), bend: each(0..3), is_mirrored: each(false, true) }
  has_gentle_answer = card.situation().answers().any(it => it.steering.turns.abs() <= 0.5)
  suited = card.suited_to(:gentle)
  expect (suited == card) == has_gentle_answer and card.suited_to(:full) == card
  expect 4 <= suited.situation(range: :gentle).answers().size <= 9
}

test "a card that's back with a different bend gets the third, if the next needs a whole turn" {
  again = Card { layout: :cone_box, bend: 1 }.returned(:too_much)
  expect again.bend_degrees() == -7
  expect again.suited_to(:gentle) == Card { layout: :cone_box, bend: 0, twist: :new_bend }
}

// The 24 unmirrored situations, and then the 16 of them that gentle steering sets.
pub fn cards_and_ranges() -> List<(Card, SteeringRange)> {
  cards = Layout.all.flat_map(layout => [0, 1, 2].map(bend => Card { layout, bend }))
  SteeringRange.all.flat_map(range => cards.filter(it => it.suits(range)).map(it => (it, range)))
}

expect cards_and_ranges().size == 24 + 16
