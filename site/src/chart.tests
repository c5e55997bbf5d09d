import test_tabs { BrowserTab, css }
import ./weaving/bobbins
import ./weaving/cartoon { Cartoon }
import ./gestures
import ./weaving/patterns { Pattern }
import ./weaving/sketches { dye_at, numbered_where, red_at, red_box, slant }
import ./weaving/tapestry

with test_tabs

fn printing(painted: Cartoon) -> BrowserTab {
  tab = gestures.weave_along(painted)
  tab.set_printing(true)
  tab
}

// The x, y and shape of each mark in a path. A square is 10 wide, and the chart is 720 high.
fn marks(tab: BrowserTab, selector: Str) -> List<(Int, Int, Text)> {
  path = tab.attribute(css(selector), "d") else panic("that's no path")
  path.split('M').list().filter_map(mark => {
    words = mark.words().list()
    [x, y, ..] = words else return none
    (try x.to_int(), try y.to_int(), words[2..].join(" "))
  })
}

fn shape_in_key(tab: BrowserTab, kind: Str) -> Text { marks(tab, ".key {kind}")[0].2 }

test "read by its key, the chart gives each crossing, hook and wrap of the back" {
  set_time_limit(120s)
  painted = Pattern.lighthouse.painted()
  (tab, woven) = (printing(painted), tapestry.weave(painted, 4))
  (hook, wrap) = (shape_in_key(tab, ".hooks"), shape_in_key(tab, ".wraps"))
  expect marks(tab, ".squares .hooks")
    == woven.hooks().map(it => (10 + 10 * it.gap, 715 - 10 * it.row, copy hook))
  expect marks(tab, ".squares .wraps")
    == bobbins.wraps(woven.bobbins).map(it => (5 + 10 * it.left, 715 - 10 * it.row, copy wrap))

  var shapes = Set.of([hook, wrap])
  for dye in Dye.all {
    shape = shape_in_key(tab, "[data-dye={dye.name}]")
    dyed = numbered_where((warp, row) => dye_at(painted, warp, row) == dye)
    expect marks(tab, ".squares [data-dye={dye.name}]")
      == dyed.map(((warp, row)) => (10 * warp - 5, 725 - 10 * row, copy shape))
    shapes.add(shape)
  }

  expect shapes.size == 14

  // Only the tower is red, and it's on the right.
  expect marks(tab, ".squares [data-dye=madder]").all(mark => mark.0 > 320)
}

test "warps are numbered from the left, and rows from the bottom" {
  set_time_limit(120s)
  tab = printing(red_at(slant))
  expect tab.texts(css(".key li")) == ["Undyed", "Madder red", "Hook", "Wrap"]
  expect marks(tab, ".squares .wraps").size == 3
  cloth = tab.bounding_box(css(".outlines"))
  size = cloth.width / 64.0
  warps = tab.bounding_boxes(css(".warp-number")).map(it => it.x + it.width / 2.0 - cloth.x)
  rows = tab.bounding_boxes(css(".row-number"))
    .map(it => cloth.y + cloth.height - it.y - it.height / 2.0)
  for (kind, distances, count) in [("warp", warps, 28), ("row", rows, 32)] {
    numbers = tab.texts(css(".{kind}-number"))
    expect numbers.size == count and numbers == distances.map(it => (it / size).ceil().to_fixed(0))
  }
}

test "the chart has hooks where they've slid to, in rows 64 and 69" {
  set_time_limit(120s)
  tab = printing(red_box(rows: (63, 72)))
  expect marks(tab, ".squares .hooks").map(mark => (mark.0, mark.1))
    == [(100, 85), (100, 35), (150, 85), (150, 35)]
}
