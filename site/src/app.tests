// The drill from end to end. Anything narrower is tested beside its own subject.
import test_tabs { css, open_tab, wait }
import ./driving { placement_of, roll, start_roll, text_of }

with test_tabs

test "the first situation is drawn from above" {
  tab = open_tab("/")
  expect placement_of(tab, ".trailer") == "translate(0.000 0.000) rotate(0.00)"
  expect placement_of(tab, ".target") == "translate(1.900 20.000) rotate(-18.00)"
  expect tab.count(css(".is-cone")) == 4
}

test "the first situation goes as README.md shows it" {
  set_time_limit(120s)
  tab = open_tab("/")
  tab.set_frame_rate(10)
  expect text_of(tab, "h2") == "The cone box"
  tab.click("½ turn left")
  tab.click("Roll back")
  wait(6s)
  expect text_of(tab, ".verdict > *")
    == "Passed | ½ turn left for 4 m. Reached the target after 9.9 m."
  expect text_of(tab, "#bend") == "31° right"
  tab.click("1 turn right for 8 m: Jackknifed")
  tab.click("Line it up")
  start_roll(tab, "½ turn right", 5)
  wait(4s)
  expect text_of(tab, ".verdict > *")
    == "Lined up | ½ turn right for 5 m. Reached the target after 5.7 m, with a bend of 9°."
  tab.click("Next situation")
  expect text_of(tab, ".place") == "Situation 2 of 10"
}

// The distances and angles in these tests were worked out apart from the page's own code.
test "a good choice rolls the trailer into the target" {
  tab = open_tab("/")
  start_roll(tab, "½ turn left", 3)
  wait(1s)
  expect text_of(tab, "#reversed") == "2.0 m" and text_of(tab, "#bend") == "6° right"
  expect placement_of(tab, ".front-wheel:last-of-type") == "translate(1.14 -3.7) rotate(-10)"
  wait(1s)
  expect placement_of(tab, ".front-wheel:last-of-type") == "translate(1.14 -3.7) rotate(0)"
  wait(4s)
  expect text_of(tab, ".verdict h3") == "Passed"
  expect text_of(tab, ".verdict p") == "½ turn left for 3 m. Reached the target after 9.8 m."
  expect placement_of(tab, ".trailer") == "translate(-1.179 9.691) rotate(-16.32)"
  expect placement_of(tab, ".truck") == "translate(-1.179 9.691) rotate(8.19)"
}

test "a roll ends in the same place at any frame rate, and when it's skipped" {
  set_time_limit(120s)
  skipped = open_tab("/", browser: "other")
  roll(skipped, "1 turn right", 5)
  tab = open_tab("/")
  tab.set_frame_rate(each(11, 60, 144))
  start_roll(tab, "1 turn right", 5)
  wait(8s)
  expect placement_of(tab, ".trailer") == placement_of(skipped, ".trailer")
  expect text_of(tab, ".verdict") == text_of(skipped, ".verdict")
}

test "steering the wrong way brings the situation back mirrored, even after a reload" {
  tab = open_tab("/")
  roll(tab, "½ turn right", 4)
  expect text_of(tab, ".verdict h3") == "Wrong way"
  tab.reload()
  expect text_of(tab, ".place") == "Situation 2 of 10"
  roll(tab, "½ turn right", 4)
  tab.click("Next situation")
  roll(tab, "¼ turn right", 2)
  tab.click("Next situation")
  expect text_of(tab, ".place") == "Situation 4 of 10 Back again, mirrored"
  expect placement_of(tab, ".target") == "translate(-1.900 20.000) rotate(18.00)"
  roll(tab, "½ turn right", 4)
  expect text_of(tab, ".verdict h3") == "Passed"
}

test "clicking and typing at random never breaks the page" {
  set_time_limit(120s)
  tab = open_tab("/")
  tab.set_frame_rate(10)
  if each(false, true) { tab.press("g") }
  tab.run_random_steps(120)
}
