import test_tabs { BrowserTab, css, open_tab, role, wait }
import ../driving { open_at, roll, start_roll, take_offer, text_of }
import ../rules/card { Card }

with test_tabs

// A driver who steers the wrong way three times and straightens late once.
fn play_a_round(tab: BrowserTab) {
  rolls = [
    ("½ turn right", 3),  // The cone box, the wrong way.
    ("½ turn right", 7),  // Between two cars, too late.
    ("¼ turn right", 2),  // The dock, mirrored.
    ("½ turn left", 3),   // The cone box again, mirrored, and the wrong way again.
    ("½ turn right", 4),  // Between two cars again, over the cab.
    ("½ turn left", 4),   // The gateway, over the cab.
    ("½ turn left", 3),   // The cone box again, with another bend.
    ("1 turn left", 3),   // Between two trailers, mirrored.
    ("½ turn right", 4),  // The far bay, mirrored, in the mirrors, the wrong way.
    ("¼ turn left", 2),   // The workshop.
  ]

  for i, (steering, mark) in rolls {
    roll(tab, steering, mark)
    tab.click(if i == 9 { "Finish the round" } else { "Next situation" })
  }
}

fn figures(tab: BrowserTab) -> Text { text_of(tab, ".figure") }

test "a round ends with its findings, and the next round is counted apart" {
  set_time_limit(120s)
  tab = open_tab("/")
  play_a_round(tab)
  expect text_of(tab, ".score") == "6 of 10 passed"
  expect text_of(tab, ".habit") == "You tend to steer the wrong way."
  expect text_of(tab, ".habit + p").starts_with("Hold the bottom of the wheel, and move your hand")
  expect figures(tab) == "3 | 0 | 1 | 0 | 0 | 4 of 7 | 2 of 2 | 0 of 1 | 3 of 4 | 3 of 6"
  expect tab.attribute(css(".charts section:first-child .bar:first-of-type .fill"), "style")
    == "width: 75%;"
  expect text_of(tab, "tbody .badge")
    .starts_with("Wrong way | Too late | Passed | Wrong way | Passed")

  tab.click("Keep practicing")
  expect text_of(tab, ".place").starts_with("Situation 1 of 10")
  expect tab.name_of(css(".progress")) == "Round 2: 0 of 0 passed"
  roll(tab, "1 turn right", 4)
  tab.click("Findings")
  expect text_of(tab, ".score") == "1 of 1 passed" and text_of(tab, ".habit") == "No mistakes."
  tab.click("Last 11 rolls")
  expect text_of(tab, ".score") == "7 of 11 passed"
}

const wheel_coaching =
  "Hold the bottom of the wheel, and move your hand the way you want the tail to go."

const bend_coaching =
  "You send the tail toward the target when the bend is already taking it there. "
    + "To take some bend out, steer toward the side that the trailer is on."

fn habits_shown(tab: BrowserTab) -> List<Text> { tab.texts(css(".habit, .habit ~ p")) }

// Half a turn for 3 m in every situation, which sends the tail toward the target or away from it.
fn play_one_way(tab: BrowserTab, is_toward: Bool, rolls: Int = 10) {
  for turn in 0..rolls {
    is_on_right = tab.has_text(css(".stage"), "m to the right.")
    roll(tab, if is_on_right == is_toward { "½ turn left" } else { "½ turn right" }, 3)
    tab.click(if turn == 9 { "Finish the round" } else { "Next situation" })
  }
}

fn wrong_way_rolls(tab: BrowserTab) -> List<Int> {
  verdicts = tab.texts(css("tbody .badge"))
  List.filled_by(verdicts.size, i => i + 1).filter(number => verdicts[number - 1] == "Wrong way")
}

test "a driver who always sends the tail toward the target is coached about the bend" {
  set_time_limit(120s)
  tab = open_tab("/")
  play_one_way(tab, true)
  expect wrong_way_rolls(tab) == [2, 5, 7, 10] and text_of(tab, ".score") == "2 of 10 passed"
  expect habits_shown(tab) == [
    "You tend to steer the wrong way.",
    bend_coaching,
    "You tend to straighten too late.",
    "The trailer goes on swinging after you straighten. Do it before things look right.",
  ]
}

test "a driver who always sends the tail away from the target is coached about the wheel" {
  set_time_limit(120s)
  tab = open_tab("/")
  play_one_way(tab, false)
  expect wrong_way_rolls(tab) == [1, 3, 4, 5, 6, 8]
  expect habits_shown(tab) == ["You tend to steer the wrong way.", wheel_coaching]
}

test "a tie between the two wrong ways gets both coachings under one heading, until it's broken" {
  set_time_limit(120s)
  heading = "You tend to steer the wrong way."
  tab = open_tab("/")
  roll(tab, "½ turn right", 3)
  tab.click("Next situation")
  roll(tab, "½ turn left", 3)
  for _ in 0..2 {
    tab.click("Findings")
    expect habits_shown(tab) == [heading, wheel_coaching, bend_coaching]
    expect figures(tab).starts_with("2 | 0 | 0 | 0 | 0")
    tab.reload()
  }

  roll(tab, "½ turn left", 3)
  tab.click("Findings")
  expect habits_shown(tab) == [heading, wheel_coaching]
}

test "sending the tail away from the target is coached as that, even if the bend was doing so too" {
  set_time_limit(120s)
  tab = open_at(Card { layout: :cone_box, bend: 2 })
  expect text_of(tab, "#bend") == "7° left" and tab.has_text(css(".stage"), "m to the right.")
  for _ in 0..2 {
    roll(tab, "½ turn right", 3)
    expect tab.has_text(css(".advice"), "The bend was already taking it that way.")
    tab.click("Next situation")
  }

  tab.click("Findings")
  expect habits_shown(tab) == ["You tend to steer the wrong way.", wheel_coaching]
}

test "the coaching goes by the rolls in view" {
  set_time_limit(120s)
  tab = open_tab("/")
  play_one_way(tab, false)
  tab.click("Keep practicing")
  play_one_way(tab, true, rolls: 4)
  tab.click("Findings")
  expect habits_shown(tab)[1] == bend_coaching
  tab.click("Last 14 rolls")
  expect habits_shown(tab) == ["You tend to steer the wrong way.", wheel_coaching]
}

test "steering too much is found and coached, and the log has its badges and sorts by yard" {
  set_time_limit(120s)
  tab = open_tab("/")
  for (steering, mark) in [("1 turn left", 4), ("1 turn right", 4), ("¼ turn right", 2)] {
    roll(tab, steering, mark)
    tab.click("Next situation")
  }

  tab.click("Findings")
  expect text_of(tab, ".score") == "1 of 3 passed"
  expect habits_shown(tab) == [
    "You tend to steer too much.",
    "A bend grows by itself in reverse, so start with one step less than feels right.",
  ]
  expect text_of(tab, "tbody .badge.danger") == "Too much | Too much"
  expect text_of(tab, "tbody .badge.success") == "Passed"
  tab.click("Yard")
  expect text_of(tab, "td:first-child") == "Between two cars | The cone box | The loading dock"
  tab.click("Yard")
  expect text_of(tab, "td:first-child") == "The loading dock | The cone box | Between two cars"
}

test "straightening too early is found and coached" {
  tab = open_tab("/")
  roll(tab, "½ turn left", 1)
  tab.click("Next situation")
  roll(tab, "½ turn right", 2)
  tab.click("Findings")
  expect text_of(tab, ".score") == "0 of 2 passed"
  expect habits_shown(tab) == [
    "You tend to straighten too early.",
    "The trailer is slow to answer. Hold the wheel until you've seen the bend change.",
  ]
}

test "one mistake isn't called a habit, and its roll is in the log" {
  tab = open_tab("/")
  tab.click("Findings")
  expect tab.has_text(css(".empty"), "After a few rolls")
  tab.press("escape")
  roll(tab, "1 turn right", 8)
  expect tab.count(css(".progress .failed")) == 1 and tab.count(css(".progress .passed")) == 0
  tab.click("Findings")
  expect text_of(tab, ".habit") == "No habit shows yet."
  expect figures(tab) == "1 | 0 | 0 | 0 | 0 | 0 of 1 | not tried | not tried | not tried | 0 of 1"
  expect text_of(tab, "tbody td")
    == "The cone box | From above | 1 turn right for 8 m | Jackknifed | Wrong way"
}

type Leaving = finished | skipped | reloaded_while_choosing | reloaded_while_rolling

test "the findings and the log have the second steers that ended, even after a reload" {
  set_time_limit(120s)
  leaving = each(Leaving.all)
  tab = open_tab("/")
  take_offer(tab)
  roll(tab, "½ turn right", 5)
  tab.click("Next situation")
  roll(tab, "½ turn right", 3)
  tab.click("Line it up")
  match leaving {
    :finished => roll(tab, "Straight", 1)
    :skipped => tab.click("Skip it")
    :reloaded_while_choosing => tab.click("Straight")
    :reloaded_while_rolling => {
      start_roll(tab, "Straight", 1)
      wait(200ms)
    }
  }

  tab.reload()
  expect text_of(tab, ".place") == "Situation 3 of 10" and not tab.is_visible("Skip it")
  tab.click("Findings")
  (count, second) = if leaving == :finished {
    ("1 of 2", "Straight all the way | Passed, still bent at 12°")
  } else {
    ("1 of 1", " | ")
  }

  expect text_of(tab, ".score") == "2 of 2 passed"
  expect text_of(tab, ".seconds") == "Second steers: {count} lined up"
  expect text_of(tab, "tbody td")
    == "The cone box | From above | ½ turn left for 4 m | Reached the target | Passed | "
      + "½ turn right for 5 m | Lined up at 9° | "
      + "Between two cars | From above | ½ turn right for 3 m | Reached the target | Passed | {second}"
}

test "a second steer after the tenth roll comes before the findings, and counts in that round" {
  set_time_limit(120s)
  tab = open_at(Card { layout: :cone_box }, turn: 9)
  take_offer(tab)
  roll(tab, "1 turn right", 3)
  expect tab.count(role(:dialog)) == 0 and text_of(tab, ".place") == "Situation 10 of 10"
  tab.click("Finish the round")
  expect text_of(tab, ".seconds") == "Second steers: 0 of 1 lined up"
  expect text_of(tab, "tbody td").ends_with("Passed | 1 turn right for 3 m | Too late")

  tab.click("Keep practicing")
  roll(tab, "½ turn left", 4)
  tab.click("Findings")
  expect text_of(tab, ".seconds") == "Second steers: none tried" and tab.count(css("tbody td")) == 5
  tab.click("Last 2 rolls")
  expect text_of(tab, ".seconds") == "Second steers: 0 of 1 lined up"
  expect tab.count(css("tbody td")) == 2 * 7
}

test "the log's columns for a second steer aren't cut off" {
  set_time_limit(120s)
  tab = open_tab("/")
  take_offer(tab)
  roll(tab, "½ turn right", 4)
  tab.click("Findings")
  for (width, height) in [(1280, 720), (768, 1024), (320, 568)] {
    tab.resize(width, height)
    (dialog, last) = (
      tab.bounding_box(css(".report")),
      tab.bounding_box(css("td", text: "Passed, still bent at 13°")),
    )
    expect last.x + last.width <= dialog.x + dialog.width
    for text in ["½ turn left for 4 m", "½ turn right for 4 m", "Passed, still bent at 13°"] {
      expect not tab.overflows_horizontally(css("td", text: text))
    }
  }
}

test "starting over asks first" {
  tab = open_tab("/")
  roll(tab, "½ turn left", 3)
  tab.click("Findings")
  tab.click("Start over")
  tab.click("Cancel")
  expect text_of(tab, ".score") == "1 of 1 passed"
  tab.click("Start over")
  tab.click("Erase them")
  tab.click("Keep practicing")
  expect tab.is_visible("Turn the wheel first")
  tab.reload()
  expect text_of(tab, ".place") == "Situation 1 of 10"
}
