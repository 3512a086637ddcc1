// How the page as a whole fits a screen. The layout of each part is tested with that part.
import test_tabs { css, open_tab }
import ./driving { Pointer, open_at, roll }
import ./measuring { out_of_sight, page_problems, panel_frame, problems_at_any_size, resize_screen }
import ./rules/card { Card }
import ./rules/layout { Layout }

with test_tabs

test "a phone shows the picture and every control at once, and nothing is cut off at the side" {
  tab = open_tab("/")
  screen = resize_screen(tab, 375, 740)
  tab.click("½ turn left")
  (call, go) = (tab.bounding_box("I'll call it as it rolls"), tab.bounding_box("Roll back"))
  expect call.y + call.height <= go.y and out_of_sight(tab, screen, ["Roll back"]) == []
  expect not tab.overflows_horizontally(css("html"))
  roll(tab, "1 turn right", 8)
  expect not tab.overflows_horizontally(css("html"))
}

test "on a phone, the picture stays in sight while she picks from the bottom of the map" {
  tab = open_tab("/")
  tab.resize(375, 740)
  roll(tab, "½ turn left", 3)
  tab.click("1 turn right for 8 m: Jackknifed")
  expect tab.bounding_box(css(".stage")).y > 0.0
  tab.click("Next situation")
  expect tab.bounding_box(css("h2")).y > tab.bounding_box(css(".stage")).height
}

test "on a narrow phone, Help isn't pushed off the side" {
  tab = open_tab("/")
  expect out_of_sight(tab, resize_screen(tab, 320, 568), ["Help"]) == []
}

test "at any common size, the page fits, the wheel's buttons show and nothing covers the target" {
  set_time_limit(120s)

  // These targets are the furthest to each side, and the furthest back.
  (layout, is_mirrored) =
    each((Layout.workshop, false), (Layout.workshop, true), (Layout.far_bay, true))
  tab = open_at(Card { layout, is_mirrored }, pointer: each(Pointer.all))
  expect problems_at_any_size(tab, _ => {
    page_problems(tab) + out_of_sight(tab, panel_frame(tab), ["Straight"])
  }) == []

  roll(tab, "½ turn left", 3)
  expect problems_at_any_size(tab, _ => page_problems(tab)) == []
}

test "the drawn wheel and the picture's key give way on a phone, and then the task's sentence" {
  set_time_limit(120s)
  has_returned = each(false, true)
  tab = open_at(Card { layout: :cone_box, twist: if has_returned { :mirrored } else { none } })
  showing = [
    ((1280, 720), true, true),
    ((768, 1024), true, true),
    ((360, 640), not has_returned, false),
    ((320, 568), not has_returned, false),
    ((844, 390), not has_returned, false),
    ((568, 320), false, false),
  ]
  for (size, has_task, is_roomy) in showing {
    tab.resize(size.0, size.1)
    expect (size, tab.is_visible(css(".task")), tab.is_visible(css(".wheel")))
      == (size, has_task, is_roomy)
  }

  roll(tab, "½ turn left", 3)
  for (size, _, is_roomy) in showing {
    tab.resize(size.0, size.1)
    expect (size, tab.is_visible(css(".key"))) == (size, is_roomy)
  }
}
