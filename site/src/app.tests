import test_tabs { BrowserTab, css, open_tab, wait }
import ./driving { Pointer, open_at, open_on, open_with, placement_of, roll, start_roll, text_of }
import ./measuring {
  covering, out_of_sight, page_problems, panel_frame, problem_if, problems_at_any_size,
  resize_screen,
}
import ./rules/card { Card, Twist }
import ./rules/layout { Layout }

with test_tabs

test "the first situation is drawn from above" {
  tab = open_tab("/")
  expect placement_of(tab, ".trailer") == "translate(0.000 0.000) rotate(0.00)"
  expect placement_of(tab, ".target") == "translate(1.900 20.000) rotate(-18.00)"
  expect tab.count(css(".is-cone")) == 4
}

// The distances and angles in these tests were worked out apart from the page's own code.
test "a good choice rolls the trailer into the target" {
  tab = open_tab("/")
  start_roll(tab, "½ turn left", 3)
  wait(1s)
  expect text_of(tab, "#reversed") == "2.0 m" and text_of(tab, "#bend") == "6° right"
  expect placement_of(tab, ".front-wheel:last-of-type") == "translate(1.14 -3.7) rotate(-10)"
  wait(1s)
  expect placement_of(tab, ".front-wheel:last-of-type") == "translate(1.14 -3.7) rotate(0)"
  wait(4s)
  expect text_of(tab, ".verdict h3") == "Passed"
  expect text_of(tab, ".verdict p") == "½ turn left for 3 m. Reached the target after 9.8 m."
  expect placement_of(tab, ".trailer") == "translate(-1.179 9.691) rotate(-16.32)"
  expect placement_of(tab, ".truck") == "translate(-1.179 9.691) rotate(8.19)"
}

test "a roll ends in the same place at any frame rate, and when it's skipped" {
  set_time_limit(120s)
  skipped = open_tab("/", browser: "other")
  roll(skipped, "1 turn right", 5)
  tab = open_tab("/")
  tab.set_frame_rate(each(11, 60, 144))
  start_roll(tab, "1 turn right", 5)
  wait(8s)
  expect placement_of(tab, ".trailer") == placement_of(skipped, ".trailer")
  expect text_of(tab, ".verdict") == text_of(skipped, ".verdict")
}

test "nothing rolls until the wheel has been turned, and the choice is fixed once it does" {
  tab = open_tab("/")
  tab.press_in("Turn the wheel first", "enter")
  wait(1s)
  expect text_of(tab, "#reversed") == "0.0 m"
  start_roll(tab, "½ turn left", 3)
  expect tab.is_disabled("1 turn right") and tab.is_disabled("8 m")
}

test "a straight wheel has no mark to choose" {
  tab = open_tab("/")
  tab.click("Straight")
  expect tab.is_disabled("3 m")
  tab.click("Roll back")
  wait(8s)
  expect text_of(tab, ".verdict h3") == "Too little"
}

test "a double click or a held key presses the main button just once" {
  tab = open_tab("/")
  tab.click("½ turn left")
  tab.double_click("Roll back")
  expect tab.is_visible("Skip to the end")
  tab.key_down("enter")
  tab.key_repeat("enter")
  expect tab.is_visible("Next situation")
}

test "steering the wrong way brings the situation back mirrored, even after a reload" {
  tab = open_tab("/")
  roll(tab, "½ turn right", 4)
  expect text_of(tab, ".verdict h3") == "Wrong way"
  tab.reload()
  expect text_of(tab, ".place") == "Situation 2 of 10"
  roll(tab, "½ turn right", 4)
  tab.click("Next situation")
  roll(tab, "¼ turn right", 2)
  tab.click("Next situation")
  expect text_of(tab, ".place") == "Situation 4 of 10 Back again, mirrored"
  expect placement_of(tab, ".target") == "translate(-1.900 20.000) rotate(18.00)"
  roll(tab, "½ turn right", 4)
  expect text_of(tab, ".verdict h3") == "Passed"
}

test "a reload in the middle of a roll sets the same situation again" {
  tab = open_tab("/")
  start_roll(tab, "½ turn left", 3)
  wait(1s)
  tab.reload()
  expect text_of(tab, ".place") == "Situation 1 of 10" and text_of(tab, "#reversed") == "0.0 m"
}

test "when two tabs roll the same situation, only the first to finish counts" {
  (first, second, idle) = (open_tab("/"), open_tab("/"), open_tab("/"))
  idle.click("1 turn left")
  start_roll(second, "½ turn right", 4)
  roll(first, "½ turn left", 3)
  wait(8s)
  expect text_of(second, "h2") == "The cone box"
  expect second.count(css(".alert")) == 1 and first.count(css(".alert")) == 0
  second.click("Next situation")
  expect text_of(second, ".place") == "Situation 2 of 10"
  expect text_of(idle, "h2") == "Between two cars" and idle.is_visible("Turn the wheel first")
}

test "the drill goes on when nothing can be saved" {
  tab = open_tab("/")
  tab.set_storage_full(true)
  for _ in 0..2 {
    roll(tab, "½ turn left", 3)
    tab.click("Next situation")
  }

  expect text_of(tab, ".place") == "Situation 3 of 10"
}

test "a damaged save starts a new drill" {
  tab = open_tab("/")
  roll(tab, "½ turn left", 3)
  saved = tab.stored(:local, "drill") else panic("nothing was saved")
  tab.store(:local, "drill", saved.replace(`"bend":0`, `"bend":7`))
  tab.reload()
  expect text_of(tab, ".place") == "Situation 1 of 10"
}

test "clicking and typing at random never breaks the page" {
  set_time_limit(120s)
  tab = open_tab("/")
  tab.set_frame_rate(10)
  if each(false, true) { tab.press("g") }
  tab.run_random_steps(120)
}

test "a phone shows the picture and every control at once, and nothing is cut off at the side" {
  tab = open_tab("/")
  screen = resize_screen(tab, 375, 740)
  tab.click("½ turn left")
  (call, go) = (tab.bounding_box("I'll call it as it rolls"), tab.bounding_box("Roll back"))
  expect call.y + call.height <= go.y and out_of_sight(tab, screen, ["Roll back"]) == []
  expect not tab.overflows_horizontally(css("html"))
  roll(tab, "1 turn right", 8)
  expect not tab.overflows_horizontally(css("html"))
}

test "on a phone, the picture stays in sight while she picks from the bottom of the map" {
  tab = open_tab("/")
  tab.resize(375, 740)
  roll(tab, "½ turn left", 3)
  tab.click("1 turn right for 8 m: Jackknifed")
  expect tab.bounding_box(css(".stage")).y > 0.0
  tab.click("Next situation")
  expect tab.bounding_box(css("h2")).y > tab.bounding_box(css(".stage")).height
}

test "on a phone that's held sideways, the slider doesn't cover the target" {
  tab = open_tab("/")
  tab.resize(844, 390)
  roll(tab, "½ turn left", 3)
  expect covering(tab, ".playback", ".target") == []
}

test "on a narrow phone, Help isn't pushed off the side" {
  tab = open_tab("/")
  expect out_of_sight(tab, resize_screen(tab, 320, 568), ["Help"]) == []
}

test "at any common size, the page fits, the wheel's buttons show and nothing covers the target" {
  set_time_limit(120s)

  // These targets are the furthest to each side, and the furthest back.
  (layout, is_mirrored) =
    each((Layout.workshop, false), (Layout.workshop, true), (Layout.far_bay, true))
  tab = open_at(Card { layout, is_mirrored }, pointer: each(Pointer.all))
  expect problems_at_any_size(tab, _ => {
    page_problems(tab) + out_of_sight(tab, panel_frame(tab), ["Straight"])
  }) == []

  roll(tab, "½ turn left", 3)
  expect problems_at_any_size(tab, _ => page_problems(tab)) == []
}

test "at any common size, the longest explanation can be read without scrolling" {
  set_time_limit(120s)

  // These have the longest heading and verdict above them too.
  (bend, twist, steering, mark, advice) = each(
    (
      1,
      Twist.harder_view,
      "½ turn right",
      7,
      "more wheel than the trailer needed. Your steering also works",
    ),
    (
      0,
      Twist.mirrored,
      "¼ turn left",
      1,
      "that way. No turn to the left works here. It will come back with a different bend.",
    ),
  )
  tab = open_at(Card { layout: :trailer_park, bend, twist }, pointer: each(Pointer.all))
  roll(tab, steering, mark)
  expect tab.has_text(css(".advice"), advice)
  expect problems_at_any_size(tab, _ => {
    page_problems(tab) + out_of_sight(tab, panel_frame(tab), [css(".advice")])
  }) == []

  tab.resize(1280, 720)
  expect out_of_sight(tab, panel_frame(tab), [css(".showing")]) == []
}

test "at any common size, the offer, a second steer's controls and its explanation are in sight" {
  set_time_limit(120s)

  // This has the longest heading, the longest label on the main button and the longest
  // explanations.
  (twist, next) = each((Twist.mirrored, "with a different bend"), (Twist.harder_view, "mirrored"))
  tab = open_at(Card { layout: :trailer_park, bend: 1, twist }, turn: 9, pointer: each(Pointer.all))
  roll(tab, "1 turn left", 1)
  expect text_of(tab, ".advice")
    .ends_with("that way. No turn to the left works here. It will come back {next}.")
  expect problems_showing(tab, [css(".advice")], "Line it up") == []
  tab.click("Line it up")
  expect problems_showing(
    tab,
    [css(".aim"), "Straight", "8 m", "I'll call it as it rolls"],
    "Skip it",
  ) == []
  roll(tab, "1 turn left", 1)
  expect text_of(tab, ".advice").ends_with("that way. No turn to the left lines it up.")
  expect problems_showing(tab, [css(".advice"), css(".fix")], "Finish the round") == []
}

// `button` is one of those under the panel.
fn problems_showing(tab: BrowserTab, targets: [Text], button: Text) -> List<Text> {
  buttons = [button, css("#go")]
  problems_at_any_size(tab, screen => {
    page_problems(tab)
      + covering(tab, ".viewpoints", ".truck")
      + out_of_sight(tab, panel_frame(tab), targets)
      + out_of_sight(tab, screen, buttons)
      + problem_if(buttons.any(it => tab.overflows_horizontally(it)), "cuts off a button's words")
  })
}

test "at any common size, the notice of a lost save is in sight and covers nothing" {
  set_time_limit(120s)
  tab = open_with("not a drill", pointer: each(Pointer.all))
  expect problems_at_any_size(tab, _ => {
    page_problems(tab)
      + out_of_sight(tab, panel_frame(tab), [css(".lost-save"), "Straight"])
      + covering(tab, ".lost-save", ".stage, button")
  }) == []

  tab.resize(375, 740)
  expect out_of_sight(tab, panel_frame(tab), ["I'll call it as it rolls"]) == []
}

test "at any common size, the gentle steering switch is in sight, covers nothing and takes a tap" {
  set_time_limit(120s)
  pointer = each(Pointer.all)
  tab = match each(0..3) {
    0 => open_on(pointer)
    1 => open_at(Card { layout: :trailer_park, bend: 1, twist: :harder_view }, pointer: pointer)
    else => open_with("not a drill", pointer: pointer)
  }

  expect problems_at_any_size(tab, _ => {
    problems = covering(tab, ".gentle", "legend, .task, .lost-save, hgroup, .stage, button")
      + out_of_sight(tab, panel_frame(tab), [css(".gentle")])
      + problem_if(tab.bounding_box(css(".gentle")).height < 24.0, "has a low switch")
    was_on = tab.is_checked("Gentle steering")
    tab.tap(css(".gentle"))
    problems + problem_if(tab.is_checked("Gentle steering") == was_on, "loses the tap")
  }) == []
}

test "the drawn wheel and the picture's key give way on a phone, and then the task's sentence" {
  set_time_limit(120s)
  has_returned = each(false, true)
  tab = open_at(Card { layout: :cone_box, twist: if has_returned { :mirrored } else { none } })
  showing = [
    ((1280, 720), true, true),
    ((768, 1024), true, true),
    ((360, 640), not has_returned, false),
    ((320, 568), not has_returned, false),
    ((844, 390), not has_returned, false),
    ((568, 320), false, false),
  ]
  for (size, has_task, is_roomy) in showing {
    tab.resize(size.0, size.1)
    expect (size, tab.is_visible(css(".task")), tab.is_visible(css(".wheel")))
      == (size, has_task, is_roomy)
  }

  roll(tab, "½ turn left", 3)
  for (size, _, is_roomy) in showing {
    tab.resize(size.0, size.1)
    expect (size, tab.is_visible(css(".key"))) == (size, is_roomy)
  }
}
