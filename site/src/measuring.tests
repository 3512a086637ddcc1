// What the tests of layout have in common.
import test_tabs { BoundingBox, BrowserTab, css }

fn common_sizes() -> List<(Int, Int)> {
  upright = [(320, 568), (360, 640), (360, 800), (375, 667), (390, 844), (600, 960), (768, 1024)]
  upright + upright.map(size => (size.1, size.0)) + [(800, 600), (932, 430), (1366, 650)]
}

// Resizes the window, and returns the box that it shows.
pub fn resize_screen(tab: BrowserTab, width: Int, height: Int) -> BoundingBox {
  tab.resize(width, height)
  BoundingBox { x: 0.0, y: 0.0, width: F64(width), height: F64(height) }
}

// Gives `find` the screen at each common size, and lists its problems as "320x568 is too wide".
pub fn problems_at_any_size(tab: BrowserTab, find: fn(BoundingBox) -> List<Text>) -> List<Text> {
  common_sizes().flat_map(((width, height)) => {
    find(resize_screen(tab, width, height)).map(problem => "{width}x{height} {problem}")
  })
}

pub fn problem_if(is_so: Bool, problem: Str) -> List<Text> {
  if is_so { [problem] } else { [] }
}

// Something is in sight if all four edges of each match are inside the frame that would clip it.
pub fn out_of_sight(tab: BrowserTab, frame: BoundingBox, targets: [Text]) -> List<Text> {
  targets
    .filter(target => not tab.bounding_boxes(target).all(box => is_within(box, frame)))
    .map(target => "cuts off {target}")
}

fn is_within(box: BoundingBox, outer: BoundingBox) -> Bool {
  outer.x <= box.x
    and box.x + box.width <= outer.x + outer.width
    and outer.y <= box.y
    and box.y + box.height <= outer.y + outer.height
}

// The part of the panel that scrolls.
pub fn panel_frame(tab: BrowserTab) -> BoundingBox { tab.bounding_box(css(".content")) }

pub fn stage_frame(tab: BrowserTab) -> BoundingBox { tab.bounding_box(css(".stage")) }

// It's a problem if any match of the first selector overlaps one of the second's.
pub fn covering(tab: BrowserTab, over: Str, under: Str) -> List<Text> {
  hidden = tab.bounding_boxes(css(under))
  is_covered = tab.bounding_boxes(css(over)).any(cover => hidden.any(box => cover.overlaps(box)))
  problem_if(is_covered, "has {over} over {under}")
}

pub const stage_labels = ".dashboard > *, .viewpoint, .viewpoints, .key"

// What must never happen while the yard is seen from above, whatever the panel shows.
pub fn page_problems(tab: BrowserTab) -> List<Text> {
  problem_if(tab.overflows_horizontally(css("html")), "is too wide")
    + covering(tab, stage_labels, ".target")
}
