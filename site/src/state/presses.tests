import test_tabs { BrowserTab, css, open_tab, wait }
import ../driving { choose_to_call, open_at, press_all, start_called_roll, text_of }
import ../rules/card { Card }

with test_tabs

test "a double click or a held key presses the main button just once" {
  tab = open_tab("/")
  tab.click("½ turn left")
  tab.double_click("Roll back")
  expect tab.is_visible("Skip to the end")
  tab.key_down("enter")
  tab.key_repeat("enter")
  expect tab.is_visible("Next situation")
}

test "a call that comes just too late for a jackknife doesn't dismiss the result" {
  tab = open_at(Card { layout: :workshop, bend: 1 })
  start_called_roll(tab, "1 turn left")
  wait(1900ms)
  tab.press("space")
  expect text_of(tab, ".verdict h3") == "Wrong way"
  wait(1s)
  tab.press("space")
  expect text_of(tab, ".place") == "Situation 2 of 10"
}

test "a call at 3.8 m passes, though the key only comes up after 4 m" {
  tab = open_tab("/")
  start_called_roll(tab, "½ turn left")
  wait(150ms)
  expect text_of(tab, "#reversed") == "0.3 m" and text_of(tab, "#go") == "Straighten at 1 m"
  wait(1750ms)
  expect text_of(tab, "#reversed") == "3.8 m" and text_of(tab, "#go") == "Straighten at 4 m"
  tab.key_down("space")
  wait(150ms)
  tab.key_up("space")
  wait(5s)
  expect text_of(tab, ".verdict p").starts_with("½ turn left for 4 m. Reached the target")
  expect not tab.has_text(css(".panel"), "also works")
}

type Press = space | enter | space_with_no_focus | mouse | finger

fn press_for(tab: BrowserTab, press: Press, time: Duration) {
  key = if press == :enter { "enter" } else { "space" }
  if press == :space_with_no_focus { tab.click(css("h1")) }
  match press {
    :mouse => {
      tab.hover(css("#go"))
      tab.pointer_down()
    }
    :finger => tab.finger_down(css("#go"), 20.0, 20.0)
    else => tab.key_down(key)
  }

  wait(time)
  match press {
    :mouse => tab.pointer_up()
    :finger => tab.finger_up()
    else => {
      if time > 500ms { tab.key_repeat(key) }
      tab.key_up(key)
    }
  }
}

test "a click that begins at 0.3 m straightens at 1 m, though it only ends after that" {
  tab = open_tab("/")
  choose_to_call(tab, "1 turn left")
  tab.press("space")
  wait(150ms)
  expect text_of(tab, "#go") == "Straighten at 1 m"
  press_for(tab, :mouse, 400ms)
  tab.click("Skip to the end")
  expect text_of(tab, ".verdict p").starts_with("1 turn left for 1 m. Reached the target")
}

test "however she calls, it counts from the start of her press, and its end does nothing" {
  set_time_limit(120s)
  press = each(Press.all)

  // The rig does 2 m a second, so the first three begin in the half meter that's allowed for a
  // double click, and all but the first go on past the next mark.
  (delay, length, mark) =
    each((100ms, 100ms, 1), (200ms, 400ms, 1), (0ms, 1200ms, 1), (400ms, 200ms, 1), (1400ms, 1s, 3))
  tab = open_tab("/")
  tab.set_frame_rate(10)
  start_called_roll(tab, "½ turn left")
  wait(delay)
  expect text_of(tab, "#go") == "Straighten at {mark} m"
  press_for(tab, press, length)
  expect text_of(tab, ".meter.mark") == "{mark}" and text_of(tab, "#go") == "Skip to the end"

  // Her next press is a new one.
  press_for(tab, press, 100ms)
  expect text_of(tab, ".verdict p").starts_with("½ turn left for {mark} m.")
}

test "a double click on Roll back isn't a call, and nor is the mouse's other button" {
  tab = open_tab("/")
  choose_to_call(tab, "½ turn left")
  tab.double_click("Roll back")
  wait(1200ms)
  tab.right_click("Straighten at 3 m")
  expect text_of(tab, "#go") == "Straighten at 3 m"
}

test "a finger that's still down when a roll is skipped doesn't call the next one" {
  set_time_limit(120s)
  tab = open_tab("/")
  tab.set_frame_rate(10)
  start_called_roll(tab, "½ turn left")
  tab.finger_down(css("#go"), 20.0, 20.0)
  press_all(tab, "enter enter enter")
  tab.cancel_touch()
  tab.press("right")
  tab.press("enter")
  wait(700ms)
  expect text_of(tab, ".place") == "Situation 2 of 10"
  expect text_of(tab, "#go") == "Straighten at 2 m"
}
