import test_tabs { BoundingBox, BrowserTab, css, open_tab, wait }
import ../driving { Pointer, open_at, open_on, roll, start_roll, text_of }
import ../measuring {
  covering, out_of_sight, problem_if, problems_at_any_size, stage_frame, stage_labels,
}
import ../pictures/scene { Polygon, Scene, door_mirror, mirror_reach, over_cab, over_cab_reach }
import ../rules/card { Card, Viewpoint }
import ../rules/choice { Choice }

with test_tabs

fn pictures(tab: BrowserTab) -> List<Str> {
  [".plan", ".over-cab", ".mirrors"].filter(selector => tab.count(css(selector)) == 1)
}

test "a situation that she straightened late in comes back from over the cab" {
  tab = open_tab("/")
  for _ in 0..3 {
    roll(tab, "½ turn left", 6)
    tab.click("Next situation")
  }

  expect text_of(tab, ".returned") == "Back again, from a harder viewpoint"
  expect pictures(tab) == [".over-cab"] and text_of(tab, ".viewpoint") == "Over the cab"
}

test "the mirrors are all that she has until the roll ends, and then it's shown from above" {
  tab = open_at(Card { layout: :cone_box, viewpoint: :mirrors })
  start_roll(tab, "½ turn left", 3)
  expect pictures(tab) == [".mirrors"]
  expect tab.count(css("#bend")) == 0 and not tab.is_visible("From above")
  tab.click("Skip to the end")
  expect pictures(tab) == [".mirrors"] and text_of(tab, ".verdict h3") == "Passed"
  wait(1100ms)
  expect pictures(tab) == [".plan"] and text_of(tab, "#bend") == "25° right"
  expect tab.is_visible("From above")
}

test "a viewpoint that she picks stays, but not into the next situation" {
  tab = open_at(Card { layout: :cone_box, viewpoint: :mirrors })
  roll(tab, "½ turn left", 3)
  tab.click("Over the cab")
  wait(2s)
  expect pictures(tab) == [".over-cab"]
  tab.click("Next situation")
  expect pictures(tab) == [".mirrors"]
}

test "moving on at once doesn't give away the next situation from above" {
  tab = open_at(Card { layout: :cone_box, viewpoint: :mirrors })
  roll(tab, "½ turn left", 3)
  tab.click("Next situation")
  wait(2s)
  expect pictures(tab) == [".mirrors"]
}

test "the start is described in words" {
  tab = open_at(Card { layout: :car_bay, is_mirrored: true })
  expect tab.has_text(
    css(".stage"),
    "The trailer starts with a bend of 10° left. The target is 10 m behind its tail, and 1.2 m to the left.",
  )
}

test "a target on the driver's right shows in the right-hand mirror" {
  tab = open_at(Card { layout: :car_bay, bend: 2, viewpoint: :mirrors })
  tab.resize(1280, 800)
  glows = tab.bounding_boxes(css(`.mirror:last-of-type polygon[fill$="/ 0.5)"]`))
  glass = tab.bounding_box(css(".mirror:last-of-type .housing"))
  expect glass.x > tab.bounding_box(css(".mirror:first-of-type .housing")).x
  expect text_of(tab, ".mirror text") == "Left mirror | Right mirror"
  expect glows.size > 0 and glows.all(glow => glow.overlaps(glass))
}

// The widest face of the target's glow, which is the only thing that's drawn half clear.
fn glow(tab: BrowserTab, picture: Str) -> BoundingBox {
  faces = tab.bounding_boxes(css(picture + ` polygon[fill$="/ 0.5)"]`))
  faces.max_by(face => face.width.round().to_int_clamped()) else panic("the target isn't drawn")
}

test "over the cab, a target on her right is on the side that's marked as her right" {
  tab = open_at(Card { layout: :car_bay, bend: 2, viewpoint: :cab })
  tab.resize(1280, 800)
  middle = tab.bounding_box(css(".stage")).width / 2.0
  expect glow(tab, ".over-cab").x < middle
  expect tab.bounding_box(css(".hand", text: "← Your right")).x < middle
  expect tab.bounding_box(css(".hand", text: "Your left →")).x > middle
}

test "from the cab, the target comes closer as the rig rolls" {
  (viewpoint, picture) =
    each((Viewpoint.cab, ".over-cab"), (Viewpoint.mirrors, ".mirror:last-of-type"))
  tab = open_at(Card { layout: :cone_box, viewpoint })
  before = glow(tab, picture)
  roll(tab, "½ turn left", 3)
  expect glow(tab, picture).width > before.width * 1.15
}

// Every tenth polygon is read back, and has to be within the page's rounding.
fn expect_painted(tab: BrowserTab, picture: Str, polygons: [Polygon]) {
  expect tab.count(css("{picture} polygon")) == polygons.size
  for i in 0..polygons.size by 10 {
    points = tab.attribute(css("{picture} polygon:nth-of-type({i + 1})"), "points") else ""
    drawn = points.replace(",", " ").words().list().filter_map(word => word.to_float())
    painted = polygons[i].points.flat_map(point => [point.x, point.y])
    expect drawn.size == painted.size
    for at, number in drawn { expect number.is_near(painted[at], 0.051) }
  }
}

test "the views from the cab show her own yard, with the rig where the judge stopped it" {
  card = Card { layout: :dock, is_mirrored: true, viewpoint: :cab }
  situation = card.situation()
  (scene, end) = (Scene(situation.yard), situation.roll(Choice(:half_right, 2)).end())
  tab = open_at(card)
  roll(tab, "½ turn right", 2)
  expect_painted(tab, ".over-cab", scene.paint(end, over_cab(end), over_cab_reach * 4.0))
  tab.click("In the mirrors")
  for (picture, side) in [(".mirror:first-of-type", -1.0), (".mirror:last-of-type", 1.0)] {
    expect_painted(tab, picture, scene.paint(end, door_mirror(end, side), mirror_reach))
  }
}

test "over the cab, switching to gentle steering redraws the rig at its stand-in bend" {
  tab = open_at(Card { layout: :dock, bend: 1, viewpoint: :cab })
  tab.press("g")
  yard = Card { layout: :dock, bend: 2 }.yard()
  polygons = Scene(yard).paint(yard.start, over_cab(yard.start), over_cab_reach * 4.0)
  expect_painted(tab, ".over-cab", polygons)
}

test "on a phone that's held sideways, the slider doesn't cover the target" {
  tab = open_tab("/")
  tab.resize(844, 390)
  roll(tab, "½ turn left", 3)
  expect covering(tab, ".playback", ".target") == []
}

test "on a small touch screen, the tabs hide nothing of a jackknife or its replay" {
  set_time_limit(120s)
  (width, height) = each((320, 568), (360, 640), (568, 320))
  tab = open_at(Card { layout: :workshop, bend: 1 }, pointer: :touch)
  tab.resize(width, height)
  roll(tab, "1 turn left", 4)
  expect text_of(tab, ".verdict p") == "1 turn left for 4 m. Jackknifed after 3.3 m."
  expect covering(tab, ".viewpoints", ".harm") == []
  for tenth in 0..=33 by 3 {
    tab.type("Point in the roll", "{tenth}")
    expect covering(tab, ".viewpoints", ".truck, .trailer") == []
    expect covering(tab, ".viewpoints, .dashboard > *", ".target") == []
  }
}

test "on a small touch screen, nothing covers her right or her left at the gateway" {
  set_time_limit(120s)
  (width, height) = each((320, 568), (360, 640), (568, 320))
  tab = open_on(:touch)
  tab.resize(width, height)
  tab.set_frame_rate(10)
  for _ in 0..3 {
    roll(tab, "½ turn left", 3)
    tab.click("Next situation")
  }

  expect text_of(tab, "h2") == "The gateway" and text_of(tab, ".viewpoint") == "Over the cab"
  expect covering(tab, stage_labels, ".hand") == []
  start_roll(tab, "½ turn left", 3)
  wait(1s)
  expect covering(tab, stage_labels, ".hand") == []
  tab.click("Skip to the end")
  wait(1100ms)
  tab.click("Over the cab")
  expect covering(tab, stage_labels, ".hand") == []
}

test "at any common size, her right and left are marked over the cab, and no two labels overlap" {
  set_time_limit(120s)
  tab = open_at(Card { layout: :cone_box, viewpoint: :cab }, pointer: each(Pointer.all))
  expect problems_at_any_size(tab, _ => crowded_labels(tab)) == []

  // This has the widest readout, with two digits in each figure.
  roll(tab, "½ turn left", 5)
  tab.click("Over the cab")
  expect text_of(tab, "#reversed").size == "10.0 m".size
  expect text_of(tab, "#bend").size == "10° right".size
  expect problems_at_any_size(tab, _ => crowded_labels(tab)) == []
  tab.click("Line it up")
  expect problems_at_any_size(tab, _ => crowded_labels(tab)) == []
}

fn crowded_labels(tab: BrowserTab) -> List<Text> {
  expect text_of(tab, ".hand") == "← Your right | Your left →"
  labels = tab.bounding_boxes(css(".stage :is(.hand, {stage_labels})"))
  is_crowded = labels.any(label => labels.count(other => other.overlaps(label)) > 1)
  problem_if(is_crowded, "has labels that overlap")
    + out_of_sight(tab, stage_frame(tab), [css(".hand")])
}
