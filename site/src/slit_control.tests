import test_tabs { BrowserTab, TestColor, css, wait }
import ./gestures { color_near, open_painting, open_red_box, rows_by_box, shows_red }
import ./weaving/sketches { red_box }

with test_tabs

fn figures(tab: BrowserTab) -> List<Text> { tab.texts(css("output, #joins")) }

test "the figures follow the limit" {
  // Each of the box's two sides is a seam of ten rows.
  tab = open_red_box()
  expect figures(tab) == ["4 rows", "4 hooks, longest slit 4 rows"]
  tab.type("Slit limit", "9")
  expect figures(tab) == ["9 rows", "2 hooks, longest slit 5 rows"]
  tab.type("Slit limit", "10")
  expect figures(tab) == ["10 rows", "0 hooks, longest slit 10 rows"]
  tab.type("Slit limit", "0")
  expect figures(tab) == ["0 rows", "20 hooks, no slits"]
}

// Whether a gap has a slit's mark in this row. A gap has the number of the warp on its left, so
// the box is between gaps 10 and 15.
fn is_marked(tab: BrowserTab, row: Int, gap: Int = 10) -> Bool {
  color_near(tab, gap, row, right: 6.0) == TestColor { r: 143, g: 240, b: 255, a: 255 }
}

test "slits are marked for a moment when the limit changes, and for as long as Mark is on" {
  tab = open_red_box()
  tab.type("Slit limit", "9")
  expect [20, 21, 25, 30, 31].map(row => is_marked(tab, row)) == [false, true, false, true, false]
  wait(3s)
  expect not is_marked(tab, 21)
  tab.click("Mark")
  wait(3s)
  expect is_marked(tab, 21)
}

// The rows in which a gap has a white ring around it.
fn ringed_rows(tab: BrowserTab, gap: Int, among: [Int] = rows_by_box) -> List<Int> {
  white = TestColor { r: 255, g: 255, b: 255, a: 255 }
  among.filter(row => [-3.0, 15.0].all(it => color_near(tab, gap, row, right: it) == white))
}

test "Mark shows each hook and slit, and no place beside one or across the loom from it" {
  set_time_limit(120s)
  tab = open_red_box()
  expect ringed_rows(tab, 10) == []
  tab.click("Mark")
  for gap in [10, 15] { expect ringed_rows(tab, gap) == [23, 28] }
  for gap in [9, 11, 14, 16, 49, 54] { expect ringed_rows(tab, gap) == [] }

  tab.type("Slit limit", "9")
  expect ringed_rows(tab, 10) == [25]
  tab.type("Slit limit", "10")
  expect ringed_rows(tab, 10) == []
  expect rows_by_box.filter(row => not is_marked(tab, row)) == [20, 31]
  expect [9, 10, 11, 14, 15, 16, 49, 54].filter(gap => is_marked(tab, 25, gap: gap)) == [10, 15]
}

// The rows in which the box's red yarn reaches across the gap on its right.
fn hooked_rows(tab: BrowserTab, among: [Int] = rows_by_box) -> List<Int> {
  among.filter(row => shows_red(tab, 16, row, right: -3.0))
}

test "the back's hooks move when the limit changes, and only a seam has holes" {
  set_time_limit(120s)
  tab = open_red_box()
  tab.hover("Mark")
  expect hooked_rows(tab) == [23, 28]
  tab.type("Slit limit", "9")
  wait(3s)
  expect hooked_rows(tab) == [25]

  // The turns hide most of a slit on this side, but not its top row.
  holed = [9, 10, 11, 54].filter(gap => gestures.is_hole(color_near(tab, gap, 30, right: 6.0)))
  expect holed == [10]
}

test "the figures are measured after hooks slide out of a hem" {
  set_time_limit(120s)
  tab = open_painting(red_box(rows: (1, 10)))
  expect figures(tab) == ["4 rows", "4 hooks, longest slit 4 rows"]
  tab.type("Slit limit", "3")
  gestures.save_elsewhere(tab, red_box(rows: (1, 8)))
  expect figures(tab) == ["3 rows", "4 hooks, longest slit 3 rows"]

  // Centered, this seam's one hook would leave two rows open on each side.
  tab.type("Slit limit", "4")
  gestures.save_elsewhere(tab, red_box(rows: (1, 5)))
  expect figures(tab) == ["4 rows", "2 hooks, longest slit 3 rows"]
}

test "the loom and Mark show hooks where they've slid to" {
  set_time_limit(120s)
  tab = open_painting(red_box(rows: (63, 72)))
  top_rows = List.filled_by(11, index => 62 + index)
  expect hooked_rows(tab, among: top_rows) == [64, 69]
  tab.click("Mark")
  for gap in [10, 15] { expect ringed_rows(tab, gap, among: top_rows) == [64, 69] }
}
