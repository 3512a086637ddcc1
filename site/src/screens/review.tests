import test_tabs { BrowserTab, css, open_tab, wait }
import ../driving {
  Pointer, open_at, placement_of, roll, start_over, start_roll, take_offer, text_of,
}
import ../measuring { out_of_sight, page_problems, panel_frame, problems_at_any_size }
import ../rules/card { Card, Twist }
import ../rules/choice { offered }

with test_tabs

test "each mistake is named and explained, with a choice that works" {
  set_time_limit(120s)
  (steering, mark, fault, advice, fix) = each(
    (
      "½ turn right",
      3,
      "Wrong way",
      "steering right sends the tail to your left",
      "½ turn left for 3 m",
    ),
    ("1 turn left", 4, "Too much", "more wheel than the trailer needed", "½ turn left for 4 m"),
    ("½ turn left", 6, "Too late", "straightened 2 m too late", "½ turn left for 4 m"),
    ("¼ turn left", 2, "Too little", "needed more wheel", "½ turn left for 2 m"),
    ("¼ turn left", 4, "Too early", "straightened 1 m too early", "¼ turn left for 5 m"),
  )
  tab = open_tab("/")
  roll(tab, steering, mark)
  expect text_of(tab, ".verdict h3") == fault and tab.has_text(css(".advice"), advice)
  tab.click("Watch what works: {fix}")
  wait(1s)
  expect text_of(tab, "#reversed") == "2.0 m"
  wait(6s)
  expect text_of(tab, ".showing").starts_with("{fix}. Reached the target")
  expect text_of(tab, ".verdict h3") == fault
}

test "the wrong way says when the bend was already taking the tail that way" {
  set_time_limit(120s)
  right = "In reverse, steering right sends the tail to your left. No turn to the right works here."
  (card, steering, advice) = each(
    (
      Card { layout: :car_bay },
      "½ turn left",
      "In reverse, steering left sends the tail to your right. "
        + "The bend was already taking it that way. No turn to the left works here.",
    ),
    (Card { layout: :cone_box }, "½ turn right", right),
    (Card { layout: :car_bay, bend: 1 }, "½ turn right", right),
  )
  tab = open_at(card)
  roll(tab, steering, 3)
  expect text_of(tab, ".verdict h3") == "Wrong way"
  expect text_of(tab, ".advice") == "{advice} It will come back mirrored."
}

test "where the other cure works too, it's added, and the finding, fix and twist stand" {
  set_time_limit(120s)
  (is_mirrored, steering, mark, fault, fix, ending) = each(
    (
      false,
      "½ turn left",
      7,
      "Too much",
      "¼ turn left for 7 m",
      "Your steering also works if you straighten at 4 m. It will come back with a different bend.",
    ),
    (
      false,
      "¼ turn left",
      2,
      "Too little",
      "½ turn left for 2 m",
      "Your steering also works if you straighten at 5 m. It will come back with a different bend.",
    ),
    (
      true,
      "½ turn right",
      1,
      "Too early",
      "½ turn right for 2 m",
      "Your timing also works with 1 turn right. It will come back from a harder viewpoint.",
    ),
  )
  tab = open_at(Card { layout: :cone_box, is_mirrored })
  roll(tab, steering, mark)
  expect text_of(tab, ".verdict h3") == fault and text_of(tab, ".fix") == "Watch what works: {fix}"
  expect text_of(tab, ".advice").cut_text(". ").1 == ending

  // It's still about her roll while she looks at another.
  tab.press("left")
  expect text_of(tab, ".advice").cut_text(". ").1 == ending
}

test "nothing is added after a pass or the wrong way, or where no other cure works" {
  set_time_limit(120s)
  (card, steering, mark, verdict) = each(
    (Card { layout: :cone_box }, "½ turn left", 4, "Passed"),
    (Card { layout: :cone_box }, "Straight", 1, "Too little"),
    (Card { layout: :cone_box }, "½ turn right", 3, "Wrong way"),
    (Card { layout: :car_bay }, "½ turn right", 7, "Too late"),
  )
  tab = open_at(card)
  roll(tab, steering, mark)
  expect text_of(tab, ".verdict h3") == verdict and not tab.has_text(css(".panel"), "also works")
}

test "a miss runs the whole 15 m, rings nothing and is named like any other mistake" {
  tab = open_at(Card { layout: :gateway, bend: 1 })
  expect text_of(tab, "#bend") == "11° right"
  roll(tab, "½ turn right", 3)
  expect text_of(tab, ".verdict h3") == "Too late"
  expect text_of(tab, ".verdict p") == "½ turn right for 3 m. Missed the target."
  expect text_of(tab, "#reversed") == "15.0 m" and tab.count(css(".harm")) == 0
  expect text_of(tab, ".fix") == "Watch what works: ½ turn right for 2 m"
  tab.click("Findings")
  expect text_of(tab, "tbody td").ends_with(" | Missed the target | Too late")
}

// What the panel says above the map, in order.
fn review_of(tab: BrowserTab) -> List<Text> {
  tab.texts(css(".verdict > *, .advice, .fix, .panel .alert"))
}

test "a first roll that wasn't counted says so last, and promises no return or second steer" {
  (tab, other) = (open_tab("/"), open_tab("/"))
  start_roll(tab, "½ turn left", 5)
  roll(other, "½ turn left", 3)
  tab.click("Skip to the end")
  expect review_of(tab) == [
    "Too late",
    "½ turn left for 5 m. Hit a cone after 12.5 m.",
    "The steering was good, but you straightened 1 m too late. "
      + "Your timing also works with ¼ turn left.",
    "Watch what works: ½ turn left for 4 m",
    "This roll wasn't counted, since the drill has moved on in another tab.",
  ]
  expect not tab.is_visible("Line it up")
}

test "a second steer that wasn't counted says so before its explanation" {
  set_time_limit(120s)
  (tab, other) = (open_tab("/"), open_tab("/"))
  take_offer(tab)
  start_over(other)
  roll(tab, "1 turn right", 3)
  expect review_of(tab) == [
    "Too late",
    "1 turn right for 3 m. Hit a cone after 7.4 m.",
    "This second steer wasn't counted, since its roll is no longer saved.",
    "The steering was good, but you straightened 1 m too late.",
    "Watch what lines it up: 1 turn right for 2 m",
  ]
}

test "the map and the tracks show which choices pass, and only after the roll" {
  tab = open_tab("/")
  expect tab.count(css(".track")) == 0 and tab.count(css(".cell")) == 0
  roll(tab, "1 turn right", 8)
  expect tab.has_text(css(".panel"), "8 of 49 choices pass.")
  expect tab.count(css(".cell")) == 49 and tab.count(css(".cell.passes")) == 8
  expect tab.count(css(".fan .track")) == 49 and tab.count(css(".fan .passes")) == 8
  expect tab.name_of(css(".hers")) == "1 turn right for 8 m: Jackknifed (yours)"
  expect tab.count(css("circle.harm")) == 1
}

test "each cell has its own choice's ending, in words, in color and by the legend's symbol" {
  card = Card { layout: :cone_box }
  tab = open_at(card)
  roll(tab, "1 turn right", 8)
  for choice in offered() {
    ending = card.yard().roll(choice).ending
    cell = `.cell[aria-label^="` + "{words.choice_name(choice)}: {words.ending_name(ending)}" + `"]`
    expect tab.count(css(cell)) == 1
    expect (tab.count(css("{cell}.passes")) == 1) == (ending == :reached)
    if tab.count(css("{cell}.hers")) == 1 { continue }
    meaning = match ending {
      :reached => "Passes"
      :collided(_) => "Hits"
      :jackknifed => "Jackknifes"
      :missed => "Misses"
    }

    place = tab.texts(css(".legend li")).find(meaning) else panic("it isn't in the legend")
    expect symbol(tab, cell) == symbol(tab, ".legend li:nth-child({place + 1})")
  }

  expect Set.of([1, 2, 3, 4].map(n => symbol(tab, ".legend li:nth-child({n})"))).size == 4
}

test "a second steer's map tells the choices that line up from the other passes, by more than color" {
  set_time_limit(120s)
  tab = open_tab("/")
  take_offer(tab)
  roll(tab, "½ turn right", 4)
  expect tab.is_visible("5 of 49 choices line up. Pick one to compare.")
  (lined_up, bent) =
    (`.cell[aria-label$=": Lined up"]`, `.cell[aria-label*=": Passed, still bent"]`)
  expect tab.count(css(lined_up)) == 5 and tab.count(css("{lined_up}.passes:not(.bent)")) == 5
  expect tab.count(css(bent)) == 16 and tab.count(css("{bent}.passes.bent")) == 16
  expect tab.count(css(".cell.passes")) == 21 and tab.count(css(".cell")) == 49
  expect tab.name_of(css(".hers")) == "½ turn right for 4 m: Passed, still bent (yours)"

  expect text_of(tab, ".legend li") == "Lines up | Passes | Hits | Jackknifes | Misses"
  symbols = [1, 2, 3, 4, 5].map(n => symbol(tab, ".legend li:nth-child({n})"))
  expect Set.of(symbols).size == 5
  expect tab.count(css(lined_up + ` path[d="` + symbols[0] + `"]`)) == 5
  expect tab.count(css(bent + ` path[d="` + symbols[1] + `"]`)) == 15

  expect text_of(tab, ".key li") == "Your roll | ½ turn right for 5 m | The other choices"
  tab.press("down")
  expect text_of(tab, ".showing")
    == "½ turn right for 5 m. Reached the target after 5.7 m, with a bend of 9°."
}

fn symbol(tab: BrowserTab, selector: Str) -> Text {
  tab.attribute(css("{selector} path:first-of-type"), "d") else panic("it has no symbol")
}

test "picking another choice shows where it ends, with hers in outline, and doesn't count" {
  tab = open_tab("/")
  roll(tab, "1 turn right", 8)
  saved = tab.stored(:local, "drill")
  expect text_of(tab, ".key li") == "Your roll | ¼ turn left for 8 m | The other choices"
  tab.click("½ turn left for 3 m: Reached the target")
  expect placement_of(tab, ".trailer") == "translate(-1.179 9.691) rotate(-16.32)"
  track = tab.attribute(css(".bold polyline"), "points") else panic("there's no track")
  expect track.starts_with("0.00,10.00 ") and track.ends_with(" 1.63,19.29")
  expect text_of(tab, ".key li") == "½ turn left for 3 m | Your roll | The other choices"
  expect tab.count(css(".ghost rect")) == 1 and tab.count(css(".ghost.passes")) == 0
  expect tab.count(css(".harm")) == 0
  tab.click("Replay")
  wait(6s)
  expect tab.stored(:local, "drill") == saved
}

test "a replay can be paused and scrubbed, and doesn't run on into the next situation" {
  tab = open_tab("/")
  roll(tab, "½ turn left", 3)
  tab.click("Replay")
  wait(1s)
  tab.click("Pause")
  wait(1s)
  expect text_of(tab, "#reversed") == "2.0 m"
  tab.type("Point in the roll", "55")
  expect text_of(tab, "#reversed") == "5.5 m"
  tab.click("Replay")
  tab.click("Next situation")
  wait(1s)
  expect text_of(tab, "#reversed") == "0.0 m" and text_of(tab, "#bend") == "10° right"
}

test "the slider and the track go by tenths of a meter, and still reach the very end of a roll" {
  tab = open_at(Card { layout: :car_bay, bend: 1 })
  roll(tab, "¼ turn left", 7)
  end = placement_of(tab, ".trailer")

  // This roll ends after 10.31 m, which is just into its 104th tenth.
  expect tab.value("Point in the roll") == "104"
  expect tab.attribute("Point in the roll", "max") == "104"
  track = tab.attribute(css(".bold polyline"), "points") else panic("there's no track")
  expect track.split(' ').list().size == 105
  tab.type("Point in the roll", "103")
  expect placement_of(tab, ".trailer") != end
  tab.type("Point in the roll", "104")
  expect placement_of(tab, ".trailer") == end
}

test "the ruler picks out the mark" {
  tab = open_tab("/")
  tab.click("¼ turn left")
  tab.click("6 m")
  expect text_of(tab, ".meter.mark") == "6"
}

test "the ruler's numbers are meters reversed, counted from beside the front wheel" {
  tab = open_tab("/")
  tab.click("Straight")
  for (meter, y) in [(0, "-3.70"), (3, "-0.70"), (8, "4.30")] {
    expect tab.attribute(css(".meter", text: "{meter}"), "transform")
      == "translate(2.90 {y}) scale(0.05)"
  }
}

test "a cell sits under its steering and beside its mark" {
  tab = open_tab("/")
  roll(tab, "½ turn right", 6)
  cell = tab.bounding_box(css(".hers"))
  column = tab.bounding_box(css(".label", text: "½ R"))
  row = tab.bounding_box(css(".label", text: "6 m"))
  expect cell.x < column.x + column.width / 2.0 < cell.x + cell.width
  expect cell.y < row.y + row.height / 2.0 < cell.y + cell.height
}

test "the cone that was hit is ringed, and the twist that's promised is the one that comes" {
  tab = open_tab("/")
  roll(tab, "½ turn left", 6)
  expect text_of(tab, ".advice .muted") == "It will come back from a harder viewpoint."

  // This is the near cone on the right, 2.4 m across from the target's center and 1.3 m before it.
  expect placement_of(tab, ".harm rect") == "translate(3.781 18.022) rotate(-18.00)"
  for _ in 0..2 {
    tab.click("Next situation")
    roll(tab, "1 turn left", 8)
  }

  tab.click("Next situation")
  expect text_of(tab, ".returned") == "Back again, from a harder viewpoint"
}

// The tail stays inside for 3 to 6 cm in each of these.
test "a roll passes however briefly its tail is in the target, and doesn't come back" {
  (card, steering, mark, distance, passing) = each(
    (Card { layout: :car_bay }, "½ turn right", 6, "9.8 m", 6),
    (Card { layout: :car_bay, bend: 1 }, "¼ turn left", 7, "10.3 m", 9),
    (Card { layout: :gateway }, "½ turn left", 6, "11.2 m", 5),
    (Card { layout: :lane, bend: 1 }, "¼ turn left", 4, "10.3 m", 6),
  )
  tab = open_at(card)
  roll(tab, steering, mark)
  expect text_of(tab, ".verdict h3") == "Passed"
  expect text_of(tab, ".verdict p")
    == "{steering} for {mark} m. Reached the target after {distance}."
  expect tab.is_visible("{passing} of 49 choices pass. Pick one to compare.")
  expect tab.count(css(".cell.passes")) == passing
  expect tab.name_of(css(".progress")) == "Round 1: 1 of 1 passed"
  expect tab.stored(:local, "drill") is some(saved) and not saved.contains("twist")
}

test "a choice that's only briefly in the target is offered as what works" {
  tab = open_at(Card { layout: :car_bay })
  roll(tab, "½ turn right", 7)
  expect text_of(tab, ".verdict p") == "½ turn right for 7 m. Hit a car after 11.8 m."
  expect text_of(tab, ".verdict h3") == "Too late"
  expect tab.has_text(css(".advice"), "straightened 1 m too late")
  expect text_of(tab, ".fix") == "Watch what works: ½ turn right for 6 m"
}

test "at any common size, the longest explanation can be read without scrolling" {
  set_time_limit(120s)

  // These have the longest heading and verdict above them too.
  (bend, twist, steering, mark, advice) = each(
    (
      1,
      Twist.harder_view,
      "½ turn right",
      7,
      "more wheel than the trailer needed. Your steering also works",
    ),
    (
      0,
      Twist.mirrored,
      "¼ turn left",
      1,
      "that way. No turn to the left works here. It will come back with a different bend.",
    ),
  )
  tab = open_at(Card { layout: :trailer_park, bend, twist }, pointer: each(Pointer.all))
  roll(tab, steering, mark)
  expect tab.has_text(css(".advice"), advice)
  expect problems_at_any_size(tab, _ => {
    page_problems(tab) + out_of_sight(tab, panel_frame(tab), [css(".advice")])
  }) == []

  tab.resize(1280, 720)
  expect out_of_sight(tab, panel_frame(tab), [css(".showing")]) == []
}
