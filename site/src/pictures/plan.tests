// She decides by the picture, so these measure what the browser draws against what's judged.
import test_tabs { BrowserTab, css }
import ../driving { Pointer, open_at, roll }
import ../measuring { problem_if, problems_at_any_size }
import ../rules/card { Card }
import ../rules/choice { Choice }
import ../rules/geometry { Bounds, Point, Rectangle }
import ../rules/layout { Layout }
import ../rules/lining_up { second_situation }
import ../rules/yard { Roll, Thing }
import ./models

with test_tabs

// The upright box around each match, in the yard's meters. The asphalt is 34 m wide, and its middle
// is the origin.
fn drawn(tab: BrowserTab, selector: Str) -> List<Bounds> {
  ground = tab.bounding_box(css(".asphalt"))
  (x, y) = (ground.x + ground.width / 2.0, ground.y + ground.height / 2.0)
  pixels = ground.width / 34.0
  tab.bounding_boxes(css(selector)).map(box => Bounds {
    left: (box.x - x) / pixels,
    right: (box.x + box.width - x) / pixels,
    top: (box.y - y) / pixels,
    bottom: (box.y + box.height - y) / pixels,
  })
}

// Each match has to be within a centimeter of its outline.
fn expect_drawn(tab: BrowserTab, selector: Str, outlines: [Rectangle]) {
  boxes = drawn(tab, selector)
  expect (selector, boxes.size) == (selector, outlines.size)
  for i, box in boxes {
    judged = outlines[i].bounds()
    across = max((box.left - judged.left).abs(), (box.right - judged.right).abs())
    down = max((box.top - judged.top).abs(), (box.bottom - judged.bottom).abs())
    expect (selector, max(across, down)) < (selector, 0.01)
  }
}

fn expect_rig_at(tab: BrowserTab, pose: Pose) {
  for selector in [".trailer", ".deck"] { expect_drawn(tab, selector, [pose.trailer_outline()]) }
  for selector in [".tail", ".tail-stripes"] { expect_drawn(tab, selector, [pose.tail()]) }

  // The door mirrors stick out by 37 cm, and the chassis is narrower than the cab. layout.tests
  // shows that neither decides whether a choice passes.
  expect_drawn(tab, ".truck", [Rectangle { ..pose.truck_outline(), width: 3.24 }])
  expect_drawn(tab, ".cab", [pose.truck_section(-4.9, -2.5)])
  expect_drawn(tab, ".chassis", [Rectangle { ..pose.truck_section(-3.0, 0.8), width: 1.1 }])
}

test "the rig is drawn as it's judged, at the start, at the end and for another choice" {
  set_time_limit(120s)
  card = each(Card { layout: :cone_box }, Card { layout: :dock, bend: 1, is_mirrored: true })
  situation = card.situation()
  tab = open_at(card)
  expect_rig_at(tab, situation.yard.start)

  roll(tab, "1 turn left", 2)
  hers = situation.roll(Choice(:full_left, 2))
  expect_rig_at(tab, hers.end())

  tab.click(css(`.cell[aria-label^="½ turn right for 5 m"]`))
  expect_rig_at(tab, situation.roll(Choice(:half_right, 5)).end())
  expect_drawn(tab, ".ghost rect", [hers.end().trailer_outline()])
}

test "the target is in sight, and it and every obstacle are drawn as they're judged" {
  set_time_limit(120s)
  layout = each(Layout.all)
  card = Card { layout, is_mirrored: Int(layout) % 2 == 1 }
  yard = card.situation().yard
  tab = open_at(card)
  expect_drawn(tab, ".target", [yard.target])
  stage = drawn(tab, ".stage")[0]
  for box in drawn(tab, ".plan :is(.target, .truck, .trailer)") {
    expect stage.left < box.left and box.right < stage.right
    expect stage.top < box.top and box.bottom < stage.bottom
  }

  for thing in Thing.all {
    selector = if thing == :car { ".obstacle .car" } else { ".is-{thing.name}" }
    outlines = yard.obstacles.filter(it => it.thing == thing).map(it => it.outline)
    expect tab.count(css(selector)) == outlines.size
    if not outlines.is_empty() { expect_drawn(tab, selector, outlines) }
  }
}

// The next two tests show that the tabs never cover the rig or a ring. One keeps those below this
// line, which is in meters and moves with the picture, and the other keeps the tabs above it.
const clear_line = -5.2

test "no first roll or second steer takes the rig or its ring above the clear line" {
  set_time_limit(120s)

  // A mirror image reaches just as high.
  first = Card { layout: each(Layout.all), bend: each(0..3) }.situation()
  seconds = first.rolls.filter_map(it => second_situation(first, it.choice))
  for situation in [first] + seconds {
    for shown in situation.rolls {
      for tenth in 0..=shown.last_tenth() {
        pose = shown.path[shown.step_at(tenth)]
        truck = Rectangle { ..pose.truck_outline(), width: 3.24 }
        top = min(truck.bounds().top, pose.trailer_outline().bounds().top)
        expect top - overrun(pose) > clear_line
      }

      // A ring reaches less than 2.5 m from the hitch, or from the thing that was hit.
      end = shown.end()
      hit = situation.yard.obstacles.filter(it => it.is_hit_by(end))
      for top in hit.map(it => it.outline.bounds().top) + [end.hitch.y] {
        expect top - 2.5 - overrun(end) > clear_line
      }
    }
  }
}

test "at any common size, the tabs stay above the clear line, in a comparison and a second steer" {
  set_time_limit(120s)
  tab = open_at(Card { layout: :cone_box }, pointer: each(Pointer.all))
  for stage in ["comparing", "choosing again", "comparing again"] {
    if stage == "choosing again" { tab.click("Line it up") } else { roll(tab, "½ turn left", 4) }
    expect problems_at_any_size(tab, _ => {
      problem_if(drawn(tab, ".viewpoints")[0].bottom > clear_line, "has the tabs too low, {stage}")
    }) == []
  }
}

// Corners are judged square. One that's rounded by 15 cm falls about 6 cm short of that.
test "no corner of the trailer, the target or an obstacle is rounded by more than 15 cm" {
  tab = open_at(Card { layout: :dock })
  shapes = `.plan :is(.deck, .tail, .target, .car, [class^="is-"])`
  slight = `:not([rx]), [rx="0.1"], [rx="0.15"]`
  expect tab.count(css(shapes)) == 25
  expect tab.count(css("{shapes}:not({slight}), {shapes}[ry]")) == 0
}

// The truck's rectangular parts, measured where its hitch is at the origin and it faces up.
fn truck_from_above() -> List<Bounds> { drawn(open_at(Card { layout: :cone_box }), ".truck rect") }

// Whether the trailer or one of the truck's parts comes within 4 cm of the outline.
fn seems_to_touch(pose: Pose, truck: [Bounds], outline: Rectangle) -> Bool {
  near = Rectangle { ..outline, width: outline.width + 0.08, length: outline.length + 0.08 }
  near.touches(pose.trailer_outline()) or truck.any(part => near.touches(placed(part, pose)))
}

fn placed(part: Bounds, pose: Pose) -> Rectangle {
  middle = Point { x: part.left + part.right, y: part.top + part.bottom } / 2.0
  Rectangle {
    frame: pose.truck_frame().shifted(middle.x, middle.y),
    width: part.right - part.left,
    length: part.bottom - part.top,
  }
}

test "when the back of the truck hits the dock's parked trailer, the picture shows it touching" {
  yard = Card { layout: :dock }.yard()
  hers = yard.roll(Choice(:quarter_left, 6))
  expect hers.ending == :collided(:parked_trailer)
  parked = yard.obstacles.first_where(it => it.thing == :parked_trailer) else panic("there's one")
  expect seems_to_touch(hers.end(), truck_from_above(), parked.outline)
}

fn truck_in_perspective() -> List<Bounds> {
  (models.cab + models.chassis).map(it => Bounds {
    left: it.low.x,
    right: it.high.x,
    top: it.low.y,
    bottom: it.high.y,
  })
}

test "every hit in the drill is drawn touching, and the truck is never drawn through anything" {
  set_time_limit(120s)
  trucks = [truck_from_above(), truck_in_perspective()]
  var misleading = List<(Layout, Int, Choice)>()
  for layout in Layout.all {
    for bend in 0..3 {
      situation = Card { layout, bend }.situation()
      for hers in situation.rolls {
        if trucks.all(truck => is_drawn_truly(situation.yard, hers, truck)) { continue }
        misleading.push((layout, bend, hers.choice))
      }
    }
  }

  expect misleading == []
}

fn is_drawn_truly(yard: Yard, hers: Roll, truck: [Bounds]) -> Bool {
  for tenth in 0..hers.last_tenth() {
    pose = hers.path[hers.step_at(tenth)]
    around = Rectangle { ..pose.truck_outline(), width: 4.0 }
    for it in yard.obstacles.filter(it => it.outline.touches(around)) {
      if truck.any(part => it.outline.touches(placed(part, pose))) { return false }
    }
  }

  :collided(thing) = hers.ending else return true
  yard.obstacles.any(it => it.thing == thing and seems_to_touch(hers.end(), truck, it.outline))
}
