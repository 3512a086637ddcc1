// How the page tests open the page, drive the rig and read back what shows.
import json
import test_tabs { BrowserTab, css, open_blank_tab }
import ./rules/card { Card }
import ./rules/drill { Drill, from_saved }

// What she points with. The page's controls are taller on a touch screen.
pub type Pointer = mouse | touch

pub fn open_on(pointer: Pointer) -> BrowserTab {
  tab = open_blank_tab()
  if pointer == :touch { tab.add_touch_screen() }
  tab.visit("/")
  tab
}

// A save that's written out by hand, so that a change to the format can't change it too. The card
// fills the line of those that are waiting, and takes the place of CARD in each attempt.
pub fn written_save(card: Str, turn: Int, new_cards: Int = 3, attempts: [Str] = []) -> Text {
  `{"turn":TURN,"current":CARD,"next":CARD,"later":CARD,"new_cards":NEW,"attempts":[ATTEMPTS]}`
    .replace("TURN", "{turn}")
    .replace("NEW", "{new_cards}")
    .replace("ATTEMPTS", attempts.join(","))
    .replace("CARD", card)
}

// Opens the page on a saved drill in which this card is due.
pub fn open_at(card: Card, turn: Int = 0, pointer: Pointer = :mouse) -> BrowserTab {
  tab = open_on(pointer)
  tab.store(:local, "drill", written_save(json.encode(card), turn))
  tab
}

// Loads the page with this text as its save.
pub fn open_with(saved: Str, pointer: Pointer = :mouse) -> BrowserTab {
  tab = open_on(pointer)
  tab.store(:local, "drill", saved)
  tab.reload()
  tab
}

pub fn stored_drill(tab: BrowserTab) -> Drill {
  text = tab.stored(:local, "drill") else return Drill()
  from_saved(text) else panic("the save can't be read")
}

pub fn text_of(tab: BrowserTab, selector: Str) -> Text { tab.texts(css(selector)).join(" | ") }

pub fn placement_of(tab: BrowserTab, selector: Str) -> Text {
  tab.attribute(css(selector), "transform") else panic("it has no transform")
}

pub fn start_roll(tab: BrowserTab, steering: Str, mark: Int) {
  tab.click(steering)
  if steering != "Straight" { tab.click("{mark} m") }
  tab.click("Roll back")
}

pub fn roll(tab: BrowserTab, steering: Str, mark: Int) {
  start_roll(tab, steering, mark)
  tab.click("Skip to the end")
}

pub fn choose_to_call(tab: BrowserTab, steering: Str) {
  tab.click(steering)
  tab.click("I'll call it as it rolls")
}

pub fn start_called_roll(tab: BrowserTab, steering: Str) {
  choose_to_call(tab, steering)
  tab.click("Roll back")
}

// The second steer that most tests try follows this pass in the cone box, which arrives bent 31°.
pub fn take_offer(tab: BrowserTab) {
  roll(tab, "½ turn left", 4)
  tab.click("Line it up")
}

pub fn start_over(tab: BrowserTab) {
  for button in ["Findings", "Start over", "Erase them", "Keep practicing"] { tab.click(button) }
}

pub const five_steps = "½ | ¼ | 0 | ¼ | ½"
pub const seven_steps = "1 | ½ | ¼ | 0 | ¼ | ½ | 1"

pub fn wheel_of(tab: BrowserTab) -> Text { text_of(tab, "fieldset:first-of-type button") }

pub fn press_all(tab: BrowserTab, keys: Str) {
  for key in keys.split(' ') { tab.press(key) }
}
