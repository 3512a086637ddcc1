import test_tabs { BrowserTab, css, open_tab }
import ./driving {
  Pointer, five_steps, open_at, open_on, open_with, press_all, roll, seven_steps, start_roll,
  stored_drill, take_offer, text_of, wheel_of,
}
import ./measuring { covering, out_of_sight, panel_frame, problem_if, problems_at_any_size }
import ./rules/card { Card }
import ./rules/choice { Choice }
import ./rules/drill { Drill }
import ./words

with test_tabs

const switch = "Gentle steering"

// Whether a whole turn is named anywhere, in the text or in a label.
fn shows_whole_turn(tab: BrowserTab) -> Bool {
  tab.count(css(`[aria-label*="1 turn"]`)) > 0
    or ["1 turn", "1 L", "1 R"].any(name => tab.has_text(css("main"), name))
}

test "the switch starts off, with seven steps and 49 choices" {
  tab = open_tab("/")
  expect not tab.is_checked(switch) and wheel_of(tab) == seven_steps and shows_whole_turn(tab)
  roll(tab, "½ turn left", 4)
  expect text_of(tab, ".verdict p") == "½ turn left for 4 m. Reached the target after 9.9 m."
  expect tab.is_visible("8 of 49 choices pass. Pick one to compare.")
}

test "G leaves five steps and 33 choices, and the arrows stop at half a turn" {
  set_time_limit(120s)
  tab = open_tab("/")
  tab.press("g")
  expect tab.is_checked(switch) and wheel_of(tab) == five_steps and not shows_whole_turn(tab)
  press_all(tab, "right right right right")
  expect tab.attribute("½ turn right", "aria-pressed") == "true"
  press_all(tab, "left left left left left left space space")
  expect text_of(tab, ".verdict p") == "½ turn left for 4 m. Reached the target after 9.9 m."
  expect tab.is_visible("7 of 33 choices pass. Pick one to compare.")
  expect tab.count(css(".cell")) == 33 and tab.count(css(".cell.passes")) == 7
  expect tab.count(css(".fan .track")) == 33 and tab.count(css(".fan .passes")) == 7

  press_all(tab, "left left")
  expect text_of(tab, ".showing") == "" and not shows_whole_turn(tab)
  press_all(tab, "right right right right right right")
  expect text_of(tab, ".showing").starts_with("½ turn right for 4 m.")
  expect not shows_whole_turn(tab)
}

test "four presses of the left arrow leave a gentle wheel at half a turn" {
  tab = open_tab("/")
  press_all(tab, "g left left left left")
  expect tab.attribute("½ turn left", "aria-pressed") == "true"
}

test "a whole turn is only named as the other cure while the switch is off" {
  (is_on, cure) = each((true, ""), (false, "Your timing also works with 1 turn left. "))
  tab = open_tab("/")
  if is_on { tab.click(switch) }
  roll(tab, "½ turn left", 1)
  expect text_of(tab, ".verdict p") == "½ turn left for 1 m. Hit a cone after 8.6 m."
  expect text_of(tab, ".verdict h3") == "Too early"
  expect text_of(tab, ".fix") == "Watch what works: ½ turn left for 2 m"
  expect text_of(tab, ".advice")
    == "The steering was good, but you straightened 1 m too early. "
      + "{cure}It will come back from a harder viewpoint."
}

test "a gentle second steer has five steps, and is explained from its 33 choices" {
  set_time_limit(120s)
  tab = open_tab("/")
  tab.click(switch)
  take_offer(tab)
  expect wheel_of(tab) == five_steps
  roll(tab, "½ turn left", 2)
  expect text_of(tab, ".verdict p") == "½ turn left for 2 m. Hit a cone after 7.0 m."
  expect text_of(tab, ".verdict h3") == "Wrong way"
  expect text_of(tab, ".fix") == "Watch what lines it up: ½ turn right for 5 m"
  expect tab.is_visible("4 of 33 choices line up. Pick one to compare.")
  expect tab.count(css(".cell.passes.bent")) == 15 and tab.count(css(".fan .track")) == 33
  expect not shows_whole_turn(tab)
}

test "a second steer that needs a whole turn is only offered while the switch is off" {
  is_on = each(true, false)
  tab = open_tab("/")
  if is_on { tab.click(switch) }
  roll(tab, "½ turn left", 5)
  expect tab.is_visible("Line it up") != is_on
  tab.press("l")
  expect tab.is_visible("Skip it") != is_on
}

test "switching it on drops a whole turn, keeps any other pick and the mark, and spends no turn" {
  (steering, pressed, button) =
    each(("1 turn left", "2 m", "Turn the wheel first"), ("½ turn left", "½ | 2 m", "Roll back"))
  tab = open_tab("/")
  for target in [steering, "2 m", switch] { tab.click(target) }
  expect text_of(tab, `.steps [aria-pressed="true"]`) == pressed and text_of(tab, "#go") == button

  // Switching it off doesn't bring a dropped turn back.
  tab.click(switch)
  expect text_of(tab, `.steps [aria-pressed="true"]`) == pressed and wheel_of(tab) == seven_steps
  expect text_of(tab, ".place") == "Situation 1 of 10" and tab.stored(:local, "drill") is none
  tab.click("Findings")
  expect tab.count(css(".empty")) == 1 and tab.count(css(".score")) == 0
}

test "G does nothing while the rig rolls, while she compares or during a second steer" {
  set_time_limit(120s)
  is_on = each(false, true)
  tab = open_tab("/")
  if is_on { tab.press("g") }
  start_roll(tab, "½ turn left", 4)
  expect tab.is_disabled(switch)
  for target in ["Skip to the end", "Line it up", "½ turn right", "Roll back", "Skip to the end"] {
    expect_g_does_nothing(tab)
    tab.click(target)
  }

  tab.focus(css(".hers"))
  expect_g_does_nothing(tab)
  expect tab.is_focused(css(".hers"))
  tab.click("Next situation")
  expect tab.is_checked(switch) == is_on
}

fn expect_g_does_nothing(tab: BrowserTab) {
  before = (tab.screen(), tab.stored(:local, "gentle"))
  tab.press("g")
  expect (tab.screen(), tab.stored(:local, "gentle")) == before
}

test "a held G switches once, and Space on the switch works it and doesn't roll" {
  tab = open_tab("/")
  tab.press("left")
  tab.key_down("g")
  tab.key_repeat("g")
  tab.key_up("g")
  expect tab.is_checked(switch)
  tab.press_in(switch, "space")
  expect not tab.is_checked(switch) and tab.is_focused(switch) and tab.is_visible("Roll back")
}

test "the switch is reached by Tab, just before the wheel" {
  tab = open_tab("/")
  tab.press_in("Help", "tab")
  expect tab.is_focused(switch)
  tab.press("tab")
  expect tab.is_focused("1 turn left")
}

test "each click on the switch or its words works it, and then Space rolls" {
  set_time_limit(120s)
  tab = open_tab("/")
  tab.resize(1280, 720)
  tab.press("left")
  width = tab.bounding_box(css(".gentle")).width
  tab.point_at(css(".gentle"), each(10.0, width - 10.0), 16.0)
  for wheel in [five_steps, seven_steps, five_steps] {
    tab.pointer_down()
    tab.pointer_up()
    expect wheel_of(tab) == wheel
  }

  tab.press("space")
  expect tab.is_checked(switch) and tab.is_visible("Skip to the end")
}

test "at any common size, the gentle steering switch is in sight, covers nothing and takes a tap" {
  set_time_limit(120s)
  pointer = each(Pointer.all)
  tab = match each(0..3) {
    0 => open_on(pointer)
    1 => open_at(Card { layout: :trailer_park, bend: 1, twist: :harder_view }, pointer: pointer)
    else => open_with("not a drill", pointer: pointer)
  }

  expect problems_at_any_size(tab, _ => {
    problems = covering(tab, ".gentle", "legend, .task, .lost-save, hgroup, .stage, button")
      + out_of_sight(tab, panel_frame(tab), [css(".gentle")])
      + problem_if(tab.bounding_box(css(".gentle")).height < 24.0, "has a low switch")
    was_on = tab.is_checked("Gentle steering")
    tab.tap(css(".gentle"))
    problems + problem_if(tab.is_checked("Gentle steering") == was_on, "loses the tap")
  }) == []
}

test "a situation that needs a whole turn has another bend while the switch is on" {
  set_time_limit(120s)
  tab = open_at(Card { layout: :cone_box, bend: 2 })
  expect text_of(tab, "#bend") == "7° left"
  tab.press("g")
  expect text_of(tab, "#bend") == "0°" and text_of(tab, "h2") == "The cone box"
  tab.press("g")
  expect text_of(tab, "#bend") == "7° left"
  tab.press("g")
  roll(tab, "½ turn left", 4)
  expect text_of(tab, ".verdict p") == "½ turn left for 4 m. Reached the target after 9.9 m."
  expect tab.name_of(css(".progress")) == "Round 1: 1 of 1 passed" and tab.count(css(".alert")) == 0
}

test "a gentle cell sits under its steering, and the five columns fill the map" {
  tab = open_tab("/")
  tab.press("g")
  roll(tab, "½ turn right", 6)
  (cell, map) = (tab.bounding_box(css(".hers")), tab.bounding_box(css(".map")))
  column = tab.bounding_box(css(".label", text: "½ R"))
  expect cell.x < column.x + column.width / 2.0 < cell.x + cell.width
  expect (cell.x + cell.width).is_near(map.x + map.width, 1.0) and cell.width > map.width / 6.0
}

test "two gentle rounds all have an answer, are all counted and never show a whole turn" {
  set_time_limit(120s)
  tab = open_tab("/")
  tab.press("g")
  var drill = Drill(), stand_ins = 0
  for turn in 0..20 {
    if not drill.current.suits(:gentle) { stand_ins += 1 }

    // She passes every other situation, and holds half a turn far too long in the rest.
    situation = drill.current.suited_to(:gentle).situation(range: :gentle)
    choice = if turn % 2 == 0 { situation.answers()[0] } else { Choice(:half_right, 8) }
    roll(tab, words.steering_name(choice.steering), choice.mark)
    expect tab.is_visible("{situation.answers().size} of 33 choices pass. Pick one to compare.")
    expect not shows_whole_turn(tab)
    drill = stored_drill(tab)
    expect drill.turn == turn + 1
    tab.press("space")
    if turn % 10 == 9 { tab.click("Keep practicing") }
  }

  expect stand_ins > 0
  expect drill.attempts.count(it => it.passes()) == 10
}
