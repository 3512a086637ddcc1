import test_tabs { BrowserTab, css, open_tab, role, wait }
import ./driving {
  Pointer, open_at, placement_of, press_all, roll, start_called_roll, start_roll, take_offer,
  text_of,
}
import ./measuring {
  covering, out_of_sight, page_problems, panel_frame, problem_if, problems_at_any_size, stage_frame,
}
import ./rules/card { Card, Twist }

with test_tabs

fn rig_of(tab: BrowserTab) -> (Text, Text) {
  (placement_of(tab, ".truck"), placement_of(tab, ".trailer"))
}

test "a second steer goes back to her own mark, whatever she was comparing, and can be called" {
  set_time_limit(120s)
  tab = open_tab("/")
  roll(tab, "½ turn left", 4)
  expect text_of(tab, ".verdict h3") == "Passed" and text_of(tab, "#bend") == "31° right"
  tab.type("Point in the roll", "40")
  at_her_mark = rig_of(tab)
  tab.click("¼ turn left for 8 m: Reached the target")
  tab.click("Replay")
  tab.press("l")
  wait(1s)
  expect rig_of(tab) == at_her_mark
  expect text_of(tab, "#reversed") == "0.0 m" and text_of(tab, "#bend") == "14° right"
  expect tab.count(css(".track, .ghost rect, .cell, .key, .verdict, .playback")) == 0
  expect text_of(tab, ".aim")
    == "Second steer. The aim is to arrive in line, with a bend of 10° or less."
  expect text_of(tab, ".place") == "Situation 1 of 10" and tab.is_visible("Turn the wheel first")

  start_called_roll(tab, "½ turn right")
  wait(2050ms)
  expect text_of(tab, "#reversed") == "4.1 m" and not tab.is_visible("Skip it")
  tab.click("Straighten at 5 m")
  wait(2s)
  expect text_of(tab, ".verdict h3") == "Lined up"
  expect text_of(tab, ".verdict p")
    == "½ turn right for 5 m. Reached the target after 5.7 m, with a bend of 9°."
  expect tab.is_visible("5 of 49 choices line up. Pick one to compare.")
  expect tab.count(css(".advice, .fix, .alert")) == 0 and not tab.is_visible("Line it up")
  tab.press("l")
  expect text_of(tab, ".verdict h3") == "Lined up"
}

test "a second steer that doesn't line up is named and explained, and the first roll still passed" {
  set_time_limit(120s)
  (steering, mark, verdict, outcome, advice, fix) = each(
    (
      "½ turn right",
      4,
      "Passed, still bent",
      "Reached the target after 5.7 m, with a bend of 13°",
      "",
      "½ turn right for 5 m",
    ),
    (
      "1 turn right",
      3,
      "Too late",
      "Hit a cone after 7.4 m",
      "The steering was good, but you straightened 1 m too late.",
      "1 turn right for 2 m",
    ),
    (
      "1 turn right",
      5,
      "Too much",
      "Hit a cone after 6.2 m",
      "The direction was good, but that was more wheel than the trailer needed. "
        + "Your steering also works if you straighten at 2 m.",
      "½ turn right for 5 m",
    ),
    (
      "½ turn left",
      2,
      "Wrong way",
      "Hit a cone after 7.0 m",
      "In reverse, steering left sends the tail to your right. "
        + "The bend was already taking it that way. No turn to the left lines it up.",
      "1 turn right for 2 m",
    ),
  )
  tab = open_tab("/")
  tab.set_frame_rate(10)
  take_offer(tab)
  roll(tab, steering, mark)
  expect text_of(tab, ".verdict h3") == verdict and text_of(tab, ".advice") == advice
  expect text_of(tab, ".verdict p") == "{steering} for {mark} m. {outcome}."
  expect not tab.is_visible("Line it up")

  saved = tab.stored(:local, "drill")
  tab.click("Watch what lines it up: {fix}")
  wait(1s)
  expect text_of(tab, "#reversed") == "2.0 m"
  wait(3s)
  expect text_of(tab, ".showing").starts_with("{fix}. Reached the target")
  expect text_of(tab, ".showing").ends_with("with a bend of {text_of(tab, "#bend").cut(' ').0}.")
  expect text_of(tab, ".verdict h3") == verdict and tab.stored(:local, "drill") == saved

  tab.click("Findings")
  expect text_of(tab, ".score") == "1 of 1 passed" and text_of(tab, ".habit") == "No mistakes."
  expect text_of(tab, ".figure").starts_with("0 | 0 | 0 | 0 | 0 | 1 of 1")
}

test "a failed roll can be lined up, at just over 10°, and it still comes back" {
  set_time_limit(120s)
  tab = open_at(Card { layout: :cone_box, is_mirrored: true })
  roll(tab, "½ turn right", 5)
  expect text_of(tab, ".verdict h3") == "Too late" and tab.has_text(css(".verdict"), "Hit a cone")
  tab.click("Line it up")
  expect text_of(tab, "#bend") == "19° left"
  roll(tab, "1 turn left", 3)
  expect text_of(tab, ".verdict h3") == "Lined up"
  expect text_of(tab, ".verdict p").ends_with("with a bend of 10°.")
  expect tab.name_of(css(".progress")) == "Round 1: 0 of 1 passed"
  for _ in 0..2 {
    tab.click("Next situation")
    expect text_of(tab, ".returned") == ""
    roll(tab, "½ turn right", 3)
  }

  tab.click("Next situation")
  expect text_of(tab, ".returned") == "Back again, from a harder viewpoint"
  tab.click("Findings")
  expect text_of(tab, "tbody .badge").starts_with("Too late")
}

test "there's no offer, and L does nothing, after a straight wheel, with no answer, or when in line" {
  set_time_limit(120s)
  (card, steering, mark, verdict) = each(
    (Card { layout: :cone_box }, "Straight", 1, "Too little"),
    (Card { layout: :cone_box }, "¼ turn left", 5, "Passed"),
    (Card { layout: :trailer_park, bend: 1 }, "¼ turn right", 1, "Passed"),
  )
  tab = open_at(card)
  roll(tab, steering, mark)
  expect text_of(tab, ".verdict h3") == verdict and not tab.is_visible("Line it up")
  tab.focus(css(".hers"))
  before = tab.screen()
  tab.press("l")
  expect tab.screen() == before and tab.is_focused(css(".hers"))
}

test "there's no offer until the roll is over, or for a roll that wasn't counted" {
  (first, second) = (open_tab("/"), open_tab("/"))
  start_roll(second, "½ turn left", 4)
  second.press("l")
  expect second.is_visible("Skip to the end") and not second.is_visible("Line it up")
  roll(first, "½ turn left", 4)
  second.click("Skip to the end")
  second.press("l")
  expect first.is_visible("Line it up") and not second.is_visible("Line it up")
  expect text_of(second, ".verdict h3") == "Passed"
}

test "skipping it saves nothing, and goes on just as ignoring the offer does" {
  set_time_limit(120s)
  turn = each(0, 9)
  tab = open_at(Card { layout: :cone_box }, turn: turn)
  roll(tab, "½ turn left", 4)
  saved = tab.stored(:local, "drill")
  tab.click(if turn == 9 { "Finish the round" } else { "Next situation" })
  after_ignoring = tab.screen()
  tab.close()

  other = open_at(Card { layout: :cone_box }, turn: turn)
  take_offer(other)
  other.click("1 turn right")
  other.click("7 m")
  other.click("In the mirrors")
  other.click("Skip it")
  expect other.screen() == after_ignoring and other.stored(:local, "drill") == saved
  expect other.count(role(:dialog)) == (if turn == 9 { 1 } else { 0 })
  expect text_of(other, `.steps [aria-pressed="true"]`) == "4 m"
}

test "it starts in the situation's viewpoint, which she may change, and Space still drives" {
  set_time_limit(120s)
  tab = open_at(Card { layout: :cone_box, viewpoint: :mirrors })
  roll(tab, "½ turn left", 4)
  wait(2s)
  expect tab.count(css(".plan")) == 1
  tab.click("Line it up")
  wait(2s)
  expect tab.count(css(".mirrors")) == 1 and tab.count(css("#bend")) == 0
  tab.click("½ turn right")
  tab.click("From above")
  expect tab.count(css(".plan")) == 1 and tab.count(css(".track")) == 0
  tab.press("space")
  tab.click("Over the cab")
  expect tab.count(css(".over-cab")) == 1
  tab.press("space")
  expect text_of(tab, ".verdict h3") == "Passed, still bent"
  tab.click("Next situation")
  expect tab.count(css(".mirrors")) == 1 and not tab.is_visible("From above")
}

test "a second steer's comparison turns to the view from above, unless she has picked a viewpoint" {
  set_time_limit(120s)
  (has_picked, as_it_ends, delay, afterward) =
    each((false, ".mirrors", 1200ms, ".plan"), (true, ".over-cab", 3s, ".over-cab"))
  tab = open_at(Card { layout: :cone_box, viewpoint: :mirrors })
  take_offer(tab)
  if has_picked { tab.click("Over the cab") }
  roll(tab, "½ turn right", 6)
  expect text_of(tab, ".verdict h3") == "Lined up"
  expect text_of(tab, ".verdict p")
    == "½ turn right for 6 m. Reached the target after 5.7 m, with a bend of 7°."
  expect tab.count(css(as_it_ends)) == 1
  wait(delay)
  expect tab.count(css(afterward)) == 1
}

test "a second steer can be taken or skipped from the keyboard" {
  set_time_limit(120s)
  tab = open_tab("/")
  press_all(tab, "left left space space l right right down space space")
  expect text_of(tab, ".verdict h3") == "Lined up"
  press_all(tab, "space right right up space space shift+tab enter")
  expect text_of(tab, ".place") == "Situation 2 of 10" and tab.is_visible("Skip it")
  press_all(tab, "shift+tab space")
  expect text_of(tab, ".place") == "Situation 3 of 10" and tab.is_focused(css("#go"))
}

test "a second steer can be taken by touch" {
  set_time_limit(120s)
  tab = open_tab("/")
  tab.resize(375, 667)
  roll(tab, "½ turn left", 4)
  for target in [
    "Line it up", "Over the cab", "½ turn right", "5 m", "Roll back", "Skip to the end",
  ] {
    tab.tap(target)
  }

  expect text_of(tab, ".verdict h3") == "Lined up" and tab.count(css(".over-cab")) == 1
}

test "a double click or a held key on the offer doesn't go on to skip it" {
  tab = open_tab("/")
  roll(tab, "½ turn left", 4)
  if each(true, false) {
    tab.double_click("Line it up")
  } else {
    tab.focus("Line it up")
    tab.key_down("enter")
    tab.key_repeat("enter")
  }

  expect tab.is_visible("Skip it")
}

test "a click that was meant to skip to the end doesn't take the offer that appears under it" {
  tab = open_tab("/")
  start_roll(tab, "½ turn left", 4)
  wait(5s)
  tab.click("Line it up")
  expect text_of(tab, ".verdict h3") == "Passed"
  wait(600ms)
  tab.click("Line it up")
  expect tab.is_visible("Skip it")
}

test "a miss has 15 m from the new start, and the picture follows it to the end" {
  set_time_limit(120s)
  tab = open_at(Card { layout: :gateway, bend: 2 })
  tab.resize(1280, 720)
  roll(tab, "1 turn right", 4)
  tab.click("Line it up")
  expect tab.attribute(css(".plan"), "viewBox") == "-9 -5.2 18 30.2"
  roll(tab, "1 turn right", 2)
  expect text_of(tab, ".verdict p") == "1 turn right for 2 m. Missed the target."
  expect text_of(tab, "#reversed") == "15.0 m"
  expect out_of_sight(tab, stage_frame(tab), [css(".trailer")]) == []
}

test "at any common size, the offer, a second steer's controls and its explanation are in sight" {
  set_time_limit(120s)

  // This has the longest heading, the longest label on the main button and the longest
  // explanations.
  (twist, next) = each((Twist.mirrored, "with a different bend"), (Twist.harder_view, "mirrored"))
  tab = open_at(Card { layout: :trailer_park, bend: 1, twist }, turn: 9, pointer: each(Pointer.all))
  roll(tab, "1 turn left", 1)
  expect text_of(tab, ".advice")
    .ends_with("that way. No turn to the left works here. It will come back {next}.")
  expect problems_showing(tab, [css(".advice")], "Line it up") == []
  tab.click("Line it up")
  expect problems_showing(
    tab,
    [css(".aim"), "Straight", "8 m", "I'll call it as it rolls"],
    "Skip it",
  ) == []
  roll(tab, "1 turn left", 1)
  expect text_of(tab, ".advice").ends_with("that way. No turn to the left lines it up.")
  expect problems_showing(tab, [css(".advice"), css(".fix")], "Finish the round") == []
}

// `button` is one of those under the panel.
fn problems_showing(tab: BrowserTab, targets: [Text], button: Text) -> List<Text> {
  buttons = [button, css("#go")]
  problems_at_any_size(tab, screen => {
    page_problems(tab)
      + covering(tab, ".viewpoints", ".truck")
      + out_of_sight(tab, panel_frame(tab), targets)
      + out_of_sight(tab, screen, buttons)
      + problem_if(buttons.any(it => tab.overflows_horizontally(it)), "cuts off a button's words")
  })
}
