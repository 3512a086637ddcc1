// What the page tests have in common.
import test_tabs { BrowserTab, css }

pub fn text_of(tab: BrowserTab, selector: Str) -> Text { tab.texts(css(selector)).join(" | ") }

pub fn placement_of(tab: BrowserTab, selector: Str) -> Text {
  tab.attribute(css(selector), "transform") else panic("it has no transform")
}

pub fn start_roll(tab: BrowserTab, steering: Str, mark: Int) {
  tab.click(steering)
  tab.click("{mark} m")
  tab.click("Roll back")
}

pub fn roll(tab: BrowserTab, steering: Str, mark: Int) {
  start_roll(tab, steering, mark)
  tab.click("Skip to the end")
}
