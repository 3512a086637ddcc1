// The claims say what's handed over to be saved. These tests read back what was, and compare it
// with what she pressed and what the screen told her.
import json
import test_tabs { BrowserTab, css, open_tab, wait }
import ./driving {
  Pointer, five_steps, open_at, open_with, press_all, roll, seven_steps, start_called_roll,
  start_over, start_roll, stored_drill, take_offer, text_of, wheel_of, written_save,
}
import ./measuring { covering, out_of_sight, page_problems, panel_frame, problems_at_any_size }
import ./rules/card { Card }
import ./rules/choice { Choice }
import ./rules/diagnosis { Fault }
import ./rules/drill { Attempt, Drill, drill_after }
import ./rules/lining_up { SecondSteer }
import ./rules/yard { Ending }
import ./words

with test_tabs

type Key = left | right | up | down | c | r
type Keys = List<Key> where it.size <= 4

// She presses some keys while the rig rolls, and some more once it has stopped.
data Go { choice: Choice, while_rolling: Keys, afterward: Keys }
type Goes = List<Go> where 1 <= it.size <= 2

test "each roll adds just itself to the save, whatever else she presses" (goes: Goes) {
  tab = open_tab("/")
  tab.set_frame_rate(10)
  for go in goes {
    before = stored_drill(tab)
    expect text_of(tab, "h2") == before.current.layout.title
    start_roll(tab, words.steering_name(go.choice.steering), go.choice.mark)
    for key in go.while_rolling { tab.press(key.name) }
    wait(200ms)
    expect stored_drill(tab) == before

    tab.click("Skip to the end")
    after = stored_drill(tab)
    attempt = after.attempts.last() else panic("nothing was saved")
    expect after.attempts == before.attempts + [attempt]
    expect (attempt.turn, attempt.card, attempt.choice) == (before.turn, before.current, go.choice)
    expect attempt.ending == attempt.card.yard().roll(go.choice).ending

    for key in go.afterward { tab.press(key.name) }
    wait(200ms)
    expect stored_drill(tab) == after
    expect text_of(tab, ".verdict h3") == (attempt.fault.map(words.fault_name) else "Passed")
    expect text_of(tab, ".verdict p")
      .starts_with("{words.choice_name(go.choice)}. {words.ending_name(attempt.ending)}")
    tab.click("Next situation")
  }
}

test "late in a drill, and once the save is full, a roll is recorded and nothing else changes" {
  set_time_limit(120s)
  var drill = drill_after(List.filled(each(12, 99, 100), some(Fault.too_much)))
  tab = open_tab("/")
  tab.store(:local, "drill", json.encode(drill))
  roll(tab, "½ turn left", 3)
  saved = stored_drill(tab)
  expect drill.record(saved.attempts.last() else panic("nothing was saved"))
  expect saved == drill
}

test "a roll that's called, or never called, is saved with the mark that it comes to" {
  // The call comes after 1.4 m. With none, the rig jackknifes after 6.8 m.
  (calls, mark) = each((true, 2), (false, 7))
  tab = open_tab("/")
  start_called_roll(tab, "1 turn right")
  wait(700ms)
  if calls { tab.click("Straighten at 2 m") }
  wait(8s)
  expect stored_drill(tab).attempts.map(it => it.choice) == [Choice(:full_right, mark)]
  expect text_of(tab, ".verdict p").starts_with("1 turn right for {mark} m.")
}

test "watching what works to its end, from any viewpoint, doesn't turn a mistake into a pass" {
  tab = open_tab("/")
  tab.set_frame_rate(4)
  start_roll(tab, "½ turn right", 3)
  wait(20s)
  saved = stored_drill(tab)
  expect saved.attempts.map(it => it.fault) == [some(Fault.wrong_way)]
  tab.click(each("From above", "In the mirrors"))
  tab.click(css(".fix"))
  wait(20s)
  expect text_of(tab, "#reversed") == "9.8 m"
  expect stored_drill(tab) == saved and tab.count(css(".alert")) == 0
}

test "a reload in the middle of a roll sets the same situation again" {
  tab = open_tab("/")
  start_roll(tab, "½ turn left", 3)
  wait(1s)
  tab.reload()
  expect text_of(tab, ".place") == "Situation 1 of 10" and text_of(tab, "#reversed") == "0.0 m"
}

test "the drill goes on when nothing can be saved" {
  tab = open_tab("/")
  tab.set_storage_full(true)
  for _ in 0..2 {
    roll(tab, "½ turn left", 3)
    tab.click("Next situation")
  }

  expect text_of(tab, ".place") == "Situation 3 of 10"
}

test "when two tabs roll the same situation, only the first to finish counts" {
  (first, second, idle) = (open_tab("/"), open_tab("/"), open_tab("/"))
  idle.click("1 turn left")
  start_roll(second, "½ turn right", 4)
  roll(first, "½ turn left", 3)
  wait(8s)
  expect text_of(second, "h2") == "The cone box"
  expect second.count(css(".alert")) == 1 and first.count(css(".alert")) == 0
  second.click("Next situation")
  expect text_of(second, ".place") == "Situation 2 of 10"
  expect text_of(idle, "h2") == "Between two cars" and idle.is_visible("Turn the wheel first")
}

test "of three tabs that roll at once, the save has the roll that ended first, and only that" {
  tabs = [open_tab("/"), open_tab("/"), open_tab("/")]
  start_roll(tabs[0], "½ turn left", 3)
  start_roll(tabs[1], "1 turn right", 8)
  start_roll(tabs[2], "¼ turn left", 2)
  wait(9s)
  expect stored_drill(tabs[0]).attempts.map(it => (it.choice, it.ending))
    == [(Choice(:full_right, 8), Ending.jackknifed)]
  expect tabs.map(tab => tab.count(css(".alert"))) == [1, 0, 1]
}

const lined_up = SecondSteer { choice: Choice(:half_right, 5), verdict: :lined_up(9) }
const not_counted = "This second steer wasn't counted, since its roll is no longer saved."

fn stored_seconds(tab: BrowserTab) -> List<SecondSteer?> {
  stored_drill(tab).attempts.map(it => it.second)
}

test "a second steer adds just itself to the save, once it ends, whatever else she presses" {
  set_time_limit(120s)
  tab = open_tab("/")
  tab.set_frame_rate(4)
  roll(tab, "½ turn left", 4)
  before = stored_drill(tab)
  tab.click("Line it up")
  (steering, mark, expected) = each(
    ("½ turn right", 5, lined_up),
    (
      "½ turn left",
      2,
      SecondSteer { choice: Choice(:half_left, 2), verdict: :mistake(:wrong_way) },
    ),
  )
  start_roll(tab, steering, mark)
  press_all(tab, "left down c l r")
  wait(1s)
  expect stored_drill(tab) == before

  wait(10s)
  after = stored_drill(tab)
  expect after.attempts == [Attempt { ..before.attempts[0], second: expected }]
  expect json.encode(after).replace(`,"second":` + json.encode(expected), "") == json.encode(before)
  press_all(tab, "left down c l r")
  wait(10s)
  expect stored_drill(tab) == after and not tab.is_visible(not_counted)
}

test "a second steer is saved with its own roll, though another tab has rolled the next" {
  (tab, other) = (open_tab("/"), open_tab("/"))
  take_offer(tab)
  tab.click("½ turn right")
  roll(other, "½ turn right", 3)
  expect text_of(tab, "h2") == "The cone box" and tab.is_visible("Roll back")
  roll(tab, "½ turn right", 5)
  expect text_of(tab, ".verdict h3") == "Lined up" and not tab.is_visible(not_counted)
  expect stored_seconds(tab) == [some(lined_up), none]
  tab.click("Next situation")
  expect text_of(tab, ".place") == "Situation 3 of 10"
}

test "second steers that roll at once in two tabs are each saved with their own roll" {
  set_time_limit(120s)
  (tab, other) = (open_tab("/"), open_tab("/"))
  take_offer(tab)
  roll(other, "½ turn right", 3)
  other.click("Line it up")
  start_roll(tab, "½ turn right", 5)
  start_roll(other, "Straight", 1)
  wait(5s)
  still_bent = SecondSteer { choice: Choice(:straight, 1), verdict: :still_bent(12) }
  expect stored_seconds(tab) == [some(lined_up), some(still_bent)]
}

test "a second steer isn't counted once another tab has started over, even with the same roll" {
  set_time_limit(120s)
  (tab, other) = (open_tab("/"), open_tab("/"))
  take_offer(tab)
  start_over(other)
  mark = each(3, 4)
  roll(other, "½ turn left", mark)
  roll(tab, "½ turn right", 5)
  expect text_of(tab, ".verdict h3") == "Lined up" and tab.is_visible(not_counted)
  expect stored_drill(tab).attempts.map(it => (it.choice.mark, it.second is none)) == [(mark, true)]

  // The new roll still has its own try.
  other.click("Line it up")
  roll(other, "½ turn right", 5)
  expect stored_seconds(tab)[0] is not none and not other.is_visible(not_counted)
}

test "a second steer goes by what's saved, though this tab hasn't heard that another started over" {
  tab = open_tab("/")
  var restarted = Drill()
  restarted.start_over()
  is_before_roll = each(true, false)
  if is_before_roll {
    tab.store(:local, "drill", json.encode(restarted), is_heard: false)
  }

  take_offer(tab)
  if not is_before_roll {
    expect restarted.record(stored_drill(tab).attempts[0])
    tab.store(:local, "drill", json.encode(restarted), is_heard: false)
  }

  roll(tab, "½ turn right", 5)
  expect stored_seconds(tab) == [if is_before_roll { some(lined_up) } else { none }]
  expect tab.is_visible(not_counted) != is_before_roll
}

test "starting over in the middle of a second steer sets the first situation afresh" {
  set_time_limit(120s)
  tab = open_tab("/")
  take_offer(tab)
  start_over(tab)
  expect text_of(tab, "#bend") == "0°" and not tab.is_visible("Skip it")
  take_offer(tab)
  roll(tab, "½ turn right", 5)
  expect stored_seconds(tab) == [some(lined_up)]
}

test "a second steer that there's no room for is saved along with the next roll that fits" {
  tab = open_tab("/")
  tab.set_storage_full(true)
  take_offer(tab)
  roll(tab, "½ turn right", 5)
  expect stored_seconds(tab) == [] and not tab.is_visible(not_counted)
  tab.set_storage_full(false)
  tab.click("Next situation")
  roll(tab, "½ turn right", 3)
  expect stored_seconds(tab) == [some(lined_up), none]
}

test "a saved roll keeps the verdict that it was given, though that choice would pass today" {
  card = `{"layout":"car_bay","bend":0,"is_mirrored":false,"viewpoint":"above"}`
  failed = `{"turn":0,"card":CARD,"choice":{"steering":"half_right","mark":6},`
    + `"ending":{"collided":"hedge"},"fault":"too_late"}`
  tab = open_with(written_save(card, 1, attempts: [failed]))
  roll(tab, "½ turn right", 6)
  tab.click("Findings")
  expect text_of(tab, ".score") == "1 of 2 passed"
  expect text_of(tab, "tbody td")
    == "Between two cars | From above | ½ turn right for 6 m | Hit a hedge | Too late | "
      + "Between two cars | From above | ½ turn right for 6 m | Reached the target | Passed"
}

test "a save from before there were second steers opens with all its rolls, and has none" {
  card = `{"layout":"cone_box","bend":0,"is_mirrored":false,"viewpoint":"above"}`
  passed = `{"turn":0,"card":CARD,"choice":{"steering":"half_left","mark":4},"ending":"reached"}`
  failed = `{"turn":1,"card":CARD,"choice":{"steering":"half_left","mark":5},`
    + `"ending":{"collided":"cone"},"fault":"too_late"}`
  tab = open_with(written_save(card, 2, new_cards: 4, attempts: [passed, failed]))
  expect text_of(tab, ".place") == "Situation 3 of 10" and not tab.is_visible("Line it up")
  tab.click("Findings")
  expect text_of(tab, ".score") == "1 of 2 passed"
  expect text_of(tab, ".seconds") == "Second steers: none tried"
  expect text_of(tab, "tbody .badge") == "Passed | Too late"
}

test "a save whose turn can't go any higher starts a new drill" {
  tab = open_at(Card { layout: :dock }, turn: 1 << 56)
  roll(tab, "½ turn left", 3)
  expect stored_drill(tab).attempts.map(it => (it.turn, it.card)) == [(0, Drill().current)]
}

test "whatever happens to a number in the save, her next rolls are judged and saved" {
  set_time_limit(120s)
  passed = `{"turn":0,"card":CARD,"choice":{"steering":"half_left","mark":2},"ending":"reached"}`
  sound = written_save(`{"layout":"dock","bend":0}`, 1, new_cards: 4, attempts: [passed])
  (field, number) = each((`"turn":`, 1), (`"new_cards":`, 4), (`"turn":`, 0), (`"mark":`, 2))
  damage = each(-1, 1 << 56, (1 << 56) - 1)
  expect json.try_decode<Drill>(sound) is not none
  tab = open_tab("/")
  tab.store(:local, "drill", sound.replace("{field}{number}", "{field}{damage}"))

  // She passes, so that new cards are counted too.
  for _ in 0..2 {
    fix = answer_to(text_of(tab, "h2"))
    roll(tab, words.steering_name(fix.steering), fix.mark)
    expect text_of(tab, ".verdict h3") == "Passed" and tab.count(css(".alert")) == 0
    tab.click("Next situation")
  }

  expect stored_drill(tab).attempts.size >= 2
}

table answer_to(title: Str) -> Choice {
  "The cone box"     => Choice(:half_left, 3)
  "Between two cars" => Choice(:half_right, 3)
  else               => Choice(:half_left, 1)
}

const notice = "Your saved rolls couldn't be read, so a new drill has started."

test "she's told of a save that can't be read, until a roll is saved" {
  tab = open_with("not a drill")
  expect tab.is_visible(notice) and text_of(tab, ".place") == "Situation 1 of 10"
  expect tab.is_focused(css("#go"))
  start_roll(tab, "½ turn left", 3)
  expect tab.is_visible(notice)
  tab.reload()
  other = open_tab("/")
  expect tab.is_visible(notice) and other.is_visible(notice)

  roll(tab, "½ turn left", 3)
  expect text_of(tab, ".verdict h3") == "Passed"
  expect not tab.is_visible(notice) and not other.is_visible(notice)
  tab.reload()
  expect not tab.is_visible(notice) and tab.name_of(css(".progress")) == "Round 1: 1 of 1 passed"
}

test "each kind of damage gets the notice" {
  sound = json.encode(drill_after([none, :too_late]))
  tab = open_with(
    each(
      "",
      "null",
      sound.first_bytes(sound.size - 1),
      sound.replace(`"bend":0`, `"bend":7`),
      sound.replace(`"turn":2`, `"turn":1000000001`),
    )
  )
  expect tab.is_visible(notice) and text_of(tab, ".place") == "Situation 1 of 10"
}

test "a first visit and a sound save get no notice" {
  expect not open_tab("/").is_visible(notice)
  for drill in [Drill(), drill_after([none, :too_late])] {
    expect not open_with(json.encode(drill)).is_visible(notice)
  }
}

test "starting over clears the notice for good, even when the storage is full" {
  set_time_limit(120s)
  tab = open_with("not a drill")
  (is_full, has_rolled) = each((false, false), (true, false), (true, true))
  tab.set_storage_full(is_full)
  if has_rolled { roll(tab, "½ turn left", 3) }
  start_over(tab)
  expect not tab.is_visible(notice) and text_of(tab, ".place") == "Situation 1 of 10"
  tab.reload()
  expect not tab.is_visible(notice)
}

test "the notice stays after a roll that couldn't be saved" {
  tab = open_with("not a drill")
  tab.set_storage_full(true)
  roll(tab, "½ turn left", 3)
  expect tab.is_visible(notice)
  tab.set_storage_full(false)
  tab.click("Next situation")
  roll(tab, "½ turn left", 3)
  expect not tab.is_visible(notice)
}

test "a page that's open when the save is damaged keeps her drill, and doesn't say it's lost" {
  drill = drill_after([none, :too_late])
  tab = open_with(json.encode(drill))
  tab.store(:local, "drill", "not a drill", is_heard: each(true, false))
  expect not tab.is_visible(notice) and text_of(tab, ".place") == "Situation 3 of 10"
  roll(tab, "½ turn left", 3)
  expect not tab.is_visible(notice) and stored_drill(tab).attempts[..2] == drill.attempts
}

test "a damaged save starts a new drill" {
  tab = open_tab("/")
  roll(tab, "½ turn left", 3)
  saved = tab.stored(:local, "drill") else panic("nothing was saved")
  tab.store(:local, "drill", saved.replace(`"bend":0`, `"bend":7`))
  tab.reload()
  expect text_of(tab, ".place") == "Situation 1 of 10"
}

test "at any common size, the notice of a lost save is in sight and covers nothing" {
  set_time_limit(120s)
  tab = open_with("not a drill", pointer: each(Pointer.all))
  expect problems_at_any_size(tab, _ => {
    page_problems(tab)
      + out_of_sight(tab, panel_frame(tab), [css(".lost-save"), "Straight"])
      + covering(tab, ".lost-save", ".stage, button")
  }) == []

  tab.resize(375, 740)
  expect out_of_sight(tab, panel_frame(tab), ["I'll call it as it rolls"]) == []
}

test "gentle steering leaves her rolls alone, and outlasts a reload and starting over" {
  set_time_limit(120s)
  tab = open_tab("/")
  roll(tab, "1 turn left", 1)
  tab.click("Next situation")
  saved = tab.stored(:local, "drill")
  tab.click("Gentle steering")
  tab.reload()
  expect tab.is_checked("Gentle steering") and wheel_of(tab) == five_steps
  expect text_of(tab, ".place") == "Situation 2 of 10" and tab.stored(:local, "drill") == saved
  tab.click("Findings")
  expect tab.has_text(css("tbody"), "1 turn left for 1 m")
    and text_of(tab, "tbody .badge") == "Passed"
  tab.click("Keep practicing")

  start_over(tab)
  expect text_of(tab, ".place") == "Situation 1 of 10" and wheel_of(tab) == five_steps
  tab.reload()
  expect tab.is_checked("Gentle steering")
}

test "gentle steering is off with an older save, or when its own can't be read" {
  tab = open_with(json.encode(drill_after([none, :too_late])))
  tab.store(:local, "gentle", each<Str?>(none, some("maybe")))
  tab.reload()
  expect not tab.is_checked("Gentle steering") and wheel_of(tab) == seven_steps
  expect text_of(tab, ".place") == "Situation 3 of 10" and not tab.is_visible(notice)
}

test "gentle steering works with a damaged drill or a full storage, and the notice stays" {
  tab = open_with("not a drill")
  tab.set_storage_full(each(false, true))
  tab.press("g")
  expect tab.is_visible(notice) and wheel_of(tab) == five_steps
  roll(tab, "½ turn left", 4)
  tab.click("Next situation")
  expect wheel_of(tab) == five_steps
}

test "a tab that's choosing a first roll follows the switch at once, and drops only a whole turn" {
  (tab, half, whole) = (open_tab("/"), open_tab("/"), open_tab("/"))
  half.click("½ turn left")
  whole.click("1 turn left")
  tab.press("g")
  expect [tab, half, whole].all(
    it => it.is_checked("Gentle steering") and wheel_of(it) == five_steps
  )
  expect half.is_visible("Roll back") and whole.is_visible("Turn the wheel first")
  whole.press("g")
  expect [tab, half, whole].all(it => wheel_of(it) == seven_steps)
}

test "a whole turn that has set off is counted, though another tab switches to gentle steering" {
  (tab, other) = (open_tab("/"), open_tab("/"))
  start_roll(tab, "1 turn left", 1)
  wait(1s)
  other.press("g")
  expect wheel_of(tab) == seven_steps
  wait(5s)
  expect text_of(tab, ".verdict h3") == "Passed" and tab.count(css(".alert")) == 0
  expect tab.is_visible("8 of 49 choices pass. Pick one to compare.")
  expect stored_drill(tab).attempts.map(it => it.choice) == [Choice(:full_left, 1)]
  tab.click("Next situation")
  expect text_of(tab, ".place") == "Situation 2 of 10" and wheel_of(tab) == five_steps
}

test "a second steer keeps its roll's steps, whenever another tab works the switch" {
  set_time_limit(120s)
  (was_on, count, next_wheel) = each((true, "4 of 33", seven_steps), (false, "5 of 49", five_steps))
  (tab, other) = (open_tab("/"), open_tab("/"))
  if was_on { tab.press("g") }
  roll(tab, "½ turn left", 4)
  switches_before = each("Line it up", "½ turn right", "Next situation")
  for target in ["Line it up", "½ turn right", "5 m", "Roll back", "Skip to the end"] {
    if target == switches_before { other.press("g") }
    tab.click(target)
  }

  if switches_before == "Next situation" { other.press("g") }
  expect tab.is_visible("{count} choices line up. Pick one to compare.")
  expect stored_seconds(tab) == [some(lined_up)]
  tab.click("Next situation")
  expect wheel_of(tab) == next_wheel
}

test "two tabs that roll one card at once, at its own bend and its stand-in, count once" {
  set_time_limit(120s)
  full = open_at(Card { layout: :cone_box, bend: 2 })
  gentle = open_tab("/")
  start_roll(full, "1 turn left", 3)
  gentle.press("g")
  start_roll(gentle, "½ turn left", 4)
  (first, second, bend) = each((full, gentle, 2), (gentle, full, 0))
  for tab in [first, second] { tab.click("Skip to the end") }
  expect [first, second].map(it => it.count(css(".alert"))) == [0, 1]
  expect [first, second].all(it => text_of(it, ".verdict h3") == "Passed")
  expect stored_drill(full).attempts.map(it => (it.card.bend, it.passes())) == [(bend, true)]
}
