import test_tabs { css, open_tab }

with test_tabs

test "the first situation is drawn from above" {
  tab = open_tab("/")
  expect tab.attribute(css(".trailer"), "transform") == "translate(0.000 0.000) rotate(0.00)"
  expect tab.attribute(css(".target"), "transform") == "translate(1.900 20.000) rotate(-18.00)"
  expect tab.count(css(".is-cone")) == 6
}
