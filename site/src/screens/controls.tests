import test_tabs { BoundingBox, BrowserTab, css, open_tab, wait }
import ../driving {
  Pointer, open_at, open_on, placement_of, roll, seven_steps, start_called_roll, start_roll,
  text_of, wheel_of,
}
import ../measuring { out_of_sight, panel_frame, problem_if, problems_at_any_size, resize_screen }
import ../rules/card { Card, Twist }
import ../words { between }

with test_tabs

test "nothing rolls until the wheel has been turned, and the choice is fixed once it does" {
  tab = open_tab("/")
  tab.press_in("Turn the wheel first", "enter")
  wait(1s)
  expect text_of(tab, "#reversed") == "0.0 m"
  start_roll(tab, "½ turn left", 3)
  expect tab.is_disabled("1 turn right") and tab.is_disabled("8 m")
}

test "a straight wheel has no mark to choose" {
  tab = open_tab("/")
  tab.click("Straight")
  expect tab.is_disabled("3 m")
  tab.click("Roll back")
  wait(8s)
  expect text_of(tab, ".verdict h3") == "Too little"
}

test "a call straightens at the next meter, and ends just as that choice does when it's planned" {
  tab = open_tab("/")
  start_called_roll(tab, "½ turn left")
  wait(1200ms)
  tab.click("Straighten at 3 m")
  expect text_of(tab, ".meter.mark") == "3"
  wait(5s)
  expect text_of(tab, ".verdict p") == "½ turn left for 3 m. Reached the target after 9.8 m."
  expect placement_of(tab, ".trailer") == "translate(-1.179 9.691) rotate(-16.32)"
}

test "a called roll that's watched stops while its tail is briefly in the target" {
  tab = open_at(Card { layout: :car_bay, is_mirrored: true })
  start_called_roll(tab, "½ turn left")
  wait(2750ms)
  expect text_of(tab, "#reversed") == "5.5 m"
  tab.click("Straighten at 6 m")
  wait(5s)
  expect text_of(tab, ".verdict p") == "½ turn left for 6 m. Reached the target after 9.8 m."
  expect placement_of(tab, ".trailer") == "translate(-0.239 9.803) rotate(1.60)"
}

test "without a call the wheel straightens at the last mark, and an earlier call is forgotten" {
  tab = open_at(Card { layout: :cone_box })
  start_called_roll(tab, "¼ turn left")
  tab.click("Straighten at 1 m")
  tab.click("Skip to the end")
  expect text_of(tab, ".verdict p").starts_with("¼ turn left for 1 m.")
  tab.click("Next situation")
  tab.click("¼ turn left")
  tab.click("Roll back")
  wait(3900ms)
  expect tab.is_visible("Straighten at 8 m")
  wait(200ms)
  expect text_of(tab, "#go") == "Skip to the end"
  wait(3s)
  expect text_of(tab, ".verdict p").starts_with("¼ turn left for 8 m. Reached")
}

test "a jackknife before any call counts only the meters that she held the wheel for" {
  tab = open_at(Card { layout: :workshop, bend: 1 })
  start_called_roll(tab, "1 turn left")
  wait(3s)
  expect text_of(tab, ".verdict p") == "1 turn left for 4 m. Jackknifed after 3.3 m."
}

test "a straight wheel needs no call" {
  tab = open_tab("/")
  tab.click("I'll call it as it rolls")
  tab.click("Straight")
  tab.click("Roll back")
  expect tab.is_visible("Skip to the end")
}

test "the buttons that steer left are on the left, over the words that say so" {
  tab = open_tab("/")
  left = tab.bounding_box(css(".ends span", text: "Turns left"))
  right = tab.bounding_box(css(".ends span", text: "Turns right"))
  middle = tab.bounding_box("Straight").x
  expect left.x < middle and tab.bounding_box("¼ turn left").x < middle
  expect right.x > middle and tab.bounding_box("¼ turn right").x > middle
  expect wheel_of(tab) == seven_steps
}

test "the wheel is drawn turned counterclockwise for left, until it's straightened" {
  tab = open_tab("/")
  start_roll(tab, "¼ turn left", 1)
  expect tab.attribute(css(".spinning"), "style") == "rotate: -90deg;"
  wait(1s)
  expect tab.attribute(css(".spinning"), "style") == "rotate: 0deg;"
}

test "at 4.1 m the button says that a call will straighten at 5 m, and it does" {
  tab = open_tab("/")
  start_called_roll(tab, "½ turn left")
  wait(2050ms)
  expect text_of(tab, "#reversed") == "4.1 m"
  expect text_of(tab, "#go") == "Straighten at 5 m"
  tab.click("Straighten at 5 m")
  tab.click("Skip to the end")
  expect text_of(tab, ".verdict p").starts_with("½ turn left for 5 m. Hit a cone")
  expect text_of(tab, ".verdict h3") == "Too late"
  expect text_of(tab, ".fix") == "Watch what works: ½ turn left for 4 m"
  expect tab.has_text(css(".advice"), "Your timing also works with ¼ turn left.")
}

test "on each side of every mark, the wheel straightens just where the button said it would" {
  set_time_limit(120s)
  mark = each(1..=8)
  tab = open_tab("/")
  tab.set_frame_rate(10)
  start_called_roll(tab, "¼ turn left")

  // The rig does 20 cm in each frame, so she calls 80 cm or 20 cm before the mark.
  lead = each(400ms, 100ms)
  wait(500ms * mark - lead)
  expect text_of(tab, "#go") == "Straighten at {mark} m"
  tab.press("space")
  wait(lead - 100ms)
  expect text_of(tab, "#reversed") == "{mark - 1}.8 m" and front_wheel_degrees(tab) == "-5"
  wait(200ms)
  expect text_of(tab, "#reversed") == "{mark}.2 m" and front_wheel_degrees(tab) == "0"
  tab.click("Skip to the end")
  expect text_of(tab, ".verdict p").starts_with("¼ turn left for {mark} m.")
}

fn front_wheel_degrees(tab: BrowserTab) -> Text {
  between(placement_of(tab, ".front-wheel:last-of-type"), "rotate(", ")")
}

// The steps, the marks, the call button, any switch and the buttons under them all have to show.
fn hidden_controls(tab: BrowserTab, screen: BoundingBox) -> List<Text> {
  out_of_sight(tab, panel_frame(tab), [css("fieldset button, .gentle")])
    + out_of_sight(tab, screen, [css(".panel button")])
}

test "on a small touch screen held sideways, every control is in sight for both steers" {
  set_time_limit(120s)
  tab = open_on(:touch)
  screen = resize_screen(tab, 568, 320)
  expect tab.texts(css("fieldset button")).size == 7 + 8 + 1 and tab.is_visible("Gentle steering")
  expect hidden_controls(tab, screen) == []
  roll(tab, "½ turn left", 4)
  tab.tap("Line it up")
  expect tab.texts(css("fieldset button")).size == 7 + 8 + 1 and tab.is_visible("Skip it")
  expect hidden_controls(tab, screen) == []
}

test "at any common size, she can choose without scrolling, and no button is under 28 pixels high" {
  set_time_limit(120s)

  // This has the longest heading, and the longest twist can follow it.
  twist = each<Twist?>(none, some(:harder_view))
  card = Card { layout: :trailer_park, bend: 1, twist }
  tab = open_at(card, turn: 9, pointer: each(Pointer.all))
  expect problems_at_any_size(tab, screen => cramped_controls(tab, screen)) == []
  roll(tab, "1 turn left", 1)
  tab.click("Line it up")
  expect problems_at_any_size(tab, screen => cramped_controls(tab, screen)) == []
}

fn cramped_controls(tab: BrowserTab, screen: BoundingBox) -> List<Text> {
  buttons = tab.bounding_boxes(css("fieldset button, #go"))
  expect buttons.size == 7 + 8 + 1 + 1
  hidden_controls(tab, screen)
    + problem_if(buttons.any(box => box.height < 28.0), "has a low button")
}
