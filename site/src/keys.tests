import random
import test_tabs { BrowserTab, css, open_tab, role, wait }
import ./driving { choose_to_call, open_at, press_all, roll, text_of }
import ./rules/card { Card }
import ./rules/choice { Choice, SteeringRange }
import ./words

with test_tabs

test "a situation can be driven, compared and left from the keyboard" {
  tab = open_tab("/")
  press_all(tab, "left left up space space")
  expect text_of(tab, ".verdict p") == "½ turn left for 3 m. Reached the target after 9.8 m."
  press_all(tab, "left down")
  expect text_of(tab, ".showing").starts_with("1 turn left for 4 m.")
  tab.press("r")
  wait(1s)
  expect text_of(tab, "#reversed") == "2.0 m"
  press_all(tab, "space space")
  expect text_of(tab, ".place") == "Situation 2 of 10" and tab.is_visible("Turn the wheel first")
}

test "the arrows stop at the ends, and do nothing once the rig is rolling" {
  tab = open_tab("/")
  press_all(tab, "right right right right down down down down down space left up c f space")
  expect text_of(tab, ".verdict p").starts_with("1 turn right for 8 m.")
  expect tab.count(role(:dialog)) == 0
}

test "after C, the arrows go on from 8 m, and her mark carries over until a reload" {
  picked = `fieldset:last-of-type [aria-pressed="true"]`
  tab = open_tab("/")
  press_all(tab, "left c up")
  expect text_of(tab, picked) == "7 m"
  press_all(tab, "c down")
  expect text_of(tab, picked) == "8 m"
  press_all(tab, "space space")
  expect text_of(tab, ".verdict p") == "¼ turn left for 8 m. Reached the target after 9.8 m."
  tab.press("space")
  expect text_of(tab, ".place") == "Situation 2 of 10" and text_of(tab, picked) == "8 m"
  tab.reload()
  expect text_of(tab, ".place") == "Situation 2 of 10" and text_of(tab, picked) == "4 m"
}

test "after choosing with the pointer, Space rolls and then straightens" {
  tab = open_tab("/")
  choose_to_call(tab, "½ turn left")
  tab.press("space")
  wait(700ms)
  press_all(tab, "space space")
  expect text_of(tab, ".verdict p").starts_with("½ turn left for 2 m.")
}

test "Space works after a click on the picture, and on a control it presses that control" {
  tab = open_tab("/")
  tab.press_in("¼ turn left", "space")
  expect tab.is_visible("Roll back")
  tab.click(css(".viewpoint"))
  tab.press("space")
  expect tab.is_visible("Skip to the end")
}

test "the viewpoint tabs keep their arrow keys" {
  tab = open_tab("/")
  roll(tab, "½ turn left", 3)
  tab.press_in("From above", "right")
  expect tab.count(css(".over-cab")) == 1 and text_of(tab, ".showing") == ""
}

test "the help lists the keys, which are off while it's open" {
  tab = open_tab("/")
  press_all(tab, "? left")
  expect tab.has_text(role(:dialog), "Steer further left")
  tab.press("escape")
  expect tab.is_visible("Turn the wheel first")
}

test "Space that's held to finish the round doesn't close the findings as well" {
  tab = open_at(Card { layout: :cone_box }, turn: 9)
  roll(tab, "½ turn left", 3)
  tab.click(css("h1"))
  tab.key_down("space")
  tab.key_repeat("space")
  tab.key_up("space")
  expect tab.count(role(:dialog)) == 1
}

test "a key that's held does just what a tap does, at each step of a situation" {
  set_time_limit(120s)
  (key, is_focused) = each(("space", false), ("space", true), ("enter", true))
  tab = open_at(Card { layout: :cone_box }, turn: 9)
  tab.set_frame_rate(10)
  press_all(tab, "left c")
  for label in [
    "Straighten at 2 m",
    "Skip to the end",
    "Finish the round",
    "Turn the wheel first",
  ] {
    if not is_focused { tab.click(css("h1")) }
    hold(tab, key)
    expect text_of(tab, "#go") == label
  }

  expect tab.count(role(:dialog)) == 1
  hold(tab, key)
  expect tab.count(role(:dialog)) == 0
}

fn hold(tab: BrowserTab, key: Str) {
  tab.key_down(key)
  for _ in 0..2 { tab.key_repeat(key) }
  tab.key_up(key)
  wait(600ms)
}

test "the arrows still compare choices after she has clicked the picture of her roll" {
  tab = open_tab("/")
  roll(tab, "½ turn left", 3)
  tab.click(css(".plan"))
  tab.press("down")
  expect text_of(tab, ".showing").starts_with("½ turn left for 4 m.")
}

test "after a roll, a key works wherever the focus is, unless a control there has a use for it" {
  set_time_limit(120s)
  (place, keeps_arrows, keeps_space) = each(
    (".plan", false, false),
    (".key", false, false),
    (".instruments", false, false),
    (".verdict", false, false),
    ("h1", false, false),
    (".playback button", false, true),
    (".hers", false, true),
    (".playback input", true, true),
    (".viewpoints :first-child", true, true),
  )
  tab = open_tab("/")
  roll(tab, "½ turn left", 3)
  tab.click(css(place))
  tab.press("left")
  expect (text_of(tab, ".showing") == "") == keeps_arrows
  tab.click(css(place))
  tab.press("space")
  expect (text_of(tab, ".place") == "Situation 1 of 10") == keeps_space
}

test "the arrows keep her mark as they cross the straight wheel" {
  tab = open_tab("/")
  roll(tab, "¼ turn left", 6)
  for key in ["right", "down", "up"] {
    tab.press(key)
    expect text_of(tab, ".showing").starts_with("Straight all the way.")
  }

  tab.press("right")
  expect text_of(tab, ".showing") == "¼ turn right for 6 m. Hit a cone after 8.8 m."
  press_all(tab, "left left")
  expect text_of(tab, ".showing") == "" and tab.attribute(css(".hers"), "aria-pressed") == "true"
}

test "after a straight roll, the arrows start at 1 m, whatever mark she had planned" {
  tab = open_tab("/")
  tab.click("6 m")
  roll(tab, "Straight", 1)
  press_all(tab, "down left")
  expect text_of(tab, ".showing").starts_with("¼ turn left for 1 m.")
}

test "up and down leave a replay of the straight wheel running" {
  tab = open_tab("/")
  roll(tab, "Straight", 1)
  tab.press("r")
  wait(1s)
  press_all(tab, "down up")
  expect text_of(tab, "#reversed") == "2.0 m" and tab.is_visible("Pause")
}

test "however she moves about a map, an arrow leaves the straight wheel at the last turned mark" {
  set_time_limit(120s)
  range = each(SteeringRange.all)
  tab = open_tab("/")
  if range == :gentle { tab.press("g") }
  roll(tab, "½ turn left", 4)
  wander(tab, range, Choice(:half_left, 4))

  // Neither a second steer nor the next situation takes its place from the map before.
  for (button, hers) in [
    ("Line it up", Choice(:straight, 1)),
    ("Next situation", Choice(:quarter_right, 7)),
  ] {
    pick(tab, Choice(:half_left, 5))
    pick(tab, Choice(:straight, 1))
    tab.click(button)
    roll(tab, words.steering_name(hers.steering), hers.mark)
    wander(tab, range, hers)
  }
}

fn pick(tab: BrowserTab, choice: Choice) {
  tab.click(css(`.cell[aria-label^="` + words.choice_name(choice) + `"]`))
}

// Presses arrows and picks cells at random, and works out what should show from all that has.
fn wander(tab: BrowserTab, range: SteeringRange, hers: Choice) {
  var rng = random.new(hers.mark), seen: List<Choice> = [hers]
  wheel = range.steps()
  for move in 0..40 {
    now = seen[seen.size - 1]
    mark = seen.last_where(it => it.steering != :straight)?.mark else 1
    place = wheel.find(now.steering) else panic("it's offered")

    // She starts by going left, and often heads for the middle.
    inward = if now.steering.notch < 0 { "right" } else { "left" }
    keys = ["left", "right", "up", "down", inward, inward, "a cell"]
    key = if move == 0 { "left" } else { keys[rng.below(keys.size)] }
    next = match key {
      "left" => Choice(wheel[max(place - 1, 0)], mark)
      "right" => Choice(wheel[min(place + 1, wheel.size - 1)], mark)
      "up" => Choice(now.steering, max(mark - 1, 1))
      "down" => Choice(now.steering, min(mark + 1, 8))
      else => Choice(wheel[rng.below(wheel.size)], rng.below(8) + 1)
    }

    if key == "a cell" { pick(tab, next) } else { tab.press(key) }
    expect tab.name_of(css(`.cell[aria-pressed="true"]`)).cut(':').0 == words.choice_name(next)
    seen.push(next)
  }
}
