import test_tabs { BrowserTab, TestColor, css, wait }
import ./gestures { loom, open_loom, open_red_box, pixel_of, start_from }

with test_tabs

fn figures(tab: BrowserTab) -> List<Text> { tab.texts(css("output, #joins")) }

test "the figures follow the limit" {
  // Each of the box's two sides is a seam of ten rows.
  tab = open_red_box()
  expect figures(tab) == ["4 rows", "4 hooks, longest slit 4 rows"]
  tab.type("Slit limit", "9")
  expect figures(tab) == ["9 rows", "2 hooks, longest slit 5 rows"]
  tab.type("Slit limit", "10")
  expect figures(tab) == ["10 rows", "0 hooks, longest slit 10 rows"]
  tab.type("Slit limit", "0")
  expect figures(tab) == ["0 rows", "20 hooks, no slits"]
}

// Whether the gap on the left of the box has a slit's mark in this row.
fn is_marked(tab: BrowserTab, row: Int) -> Bool {
  ((left, y), (right, _)) = (pixel_of(tab, 9, row), pixel_of(tab, 10, row))
  tab.color_at(loom(), (left + right) / 2.0, y) == TestColor { r: 143, g: 240, b: 255, a: 255 }
}

test "slits are marked for a moment when the limit changes, and for as long as Mark is on" {
  tab = open_red_box()
  tab.type("Slit limit", "9")
  expect [19, 20, 24, 29, 30].map(row => is_marked(tab, row)) == [false, true, false, true, false]
  wait(3s)
  expect not is_marked(tab, 20)
  tab.click("Mark")
  wait(3s)
  expect is_marked(tab, 20)
}
