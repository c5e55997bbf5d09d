import test_tabs { BrowserTab, wait }
import ./weaving/cartoon { Cartoon, Crossing }
import ./gestures {
  color_near, drag, dye_shown, is_reddish, is_shadowed_wall, loom, open_loom, open_red_box,
  pixel_of, point,
}

with test_tabs

test "cutting down shows the mirror image, and turning it over shows the back again" {
  tab = open_red_box()
  tab.click("Cut it down")
  expect tab.name_of(loom()) == "The front of the tapestry, hanging up"

  // Warps 10 to 14 of the back are 49 to 53 of the front.
  edges = [(48, 24), (49, 25), (53, 25), (54, 24), (51, 19), (50, 20), (51, 29), (50, 30)]
  expect edges.map(((warp, row)) => dye_shown(tab, warp, row) == :madder)
    == [false, true, true, false, false, true, true, false]
  expect dye_shown(tab, 12, 24) == :undyed

  tab.click("Turn it over")
  expect tab.name_of(loom()) == "The back of the tapestry, hanging up"
  expect (dye_shown(tab, 12, 24), dye_shown(tab, 51, 25)) == (:madder, :undyed)
}

// Whether there's a hole in this row of the front, on the right of the box.
fn gapes(tab: BrowserTab, row: Int) -> Bool {
  ((left, y), (right, _)) = (pixel_of(tab, 53, row), pixel_of(tab, 54, row))
  is_shadowed_wall(tab.color_at(loom(), (left + right) / 2.0, y))
}

test "a slit shows on the front, until a lower limit hooks it shut" {
  tab = open_red_box()
  tab.type("Slit limit", "10")
  tab.click("Cut it down")
  expect gapes(tab, 24)
  tab.click("Back to the loom")
  tab.type("Slit limit", "9")
  tab.click("Cut it down")
  expect not gapes(tab, 24) and gapes(tab, 27)
}

test "the work can't be painted until it's back on the loom" {
  tab = open_loom()
  tab.click("Cut it down")
  drag(tab, [(18, 26)])
  tab.click("Back to the loom")
  expect tab.is_disabled("Undo") and tab.is_focused("Cut it down")
  drag(tab, [(18, 26)])
  tab.click("Cut it down")
  expect dye_shown(tab, 45, 27) == :madder
}

test "cutting can begin in the middle of weaving, be called off, and begin again" {
  set_time_limit(120s)
  tab = open_loom(is_still: false)
  tab.click("Cut it down")
  wait(1s)
  tab.click("Back to the loom")
  expect not gestures.is_bare(tab, 10, 70)
  tab.click("Cut it down")
  wait(2s)
  expect dye_shown(tab, 18, 26) == :weld
  wait(2s)
  expect (dye_shown(tab, 16, 30), dye_shown(tab, 46, 26)) == (:madder, :weld)
}

test "a double click cuts the work down, and doesn't put it back" {
  tab = open_loom()
  tab.double_click("Cut it down")
  expect tab.name_of(loom()) == "The front of the tapestry, hanging up"
}

// Whether bright red yarn hides a warp for the height of a row. Yarn that's under one is darker.
fn is_covered(tab: BrowserTab, warp: Int, row: Int) -> Bool {
  seen = [-3.0, 0.0, 3.0].map(down => color_near(tab, warp, row, down: down))
  seen.all(is_reddish) and seen[1].r > 150
}

test "a dot covers its warp on both sides, wherever it is, and whether or not it's picked" {
  set_time_limit(120s)

  // These would go over and under, in rows that run each way, and the last two are in corners.
  dots = [(10, 20), (21, 20), (30, 41), (41, 41), (0, 0), (0, 71)]
  var painted = Cartoon()
  painted.paint(dots.map(((warp, row)) => Crossing { warp, row }), :madder)
  tab = gestures.open_painting(painted)
  expect dots.filter(((warp, row)) => not is_covered(tab, warp, row)) == []
  for button in ["Cut it down", "Trace Madder red"] {
    tab.click(button)
    expect dots.filter(((warp, row)) => not is_covered(tab, 63 - warp, row)) == []
  }

  tab.click("Turn it over")
  expect dots.filter(((warp, row)) => not is_covered(tab, warp, row)) == []
}

test "dots at warps 11 and 22 look equally full on the front" {
  set_time_limit(120s)
  [first, second] = [11, 22].map(warp => {
    tab = gestures.open_red((warp, warp), (21, 21))
    tab.click("Cut it down")
    offsets = [-4.0, -2.0, 0.0, 2.0, 4.0]
    offsets.flat_map(
      right => offsets.map(
        down => is_reddish(color_near(tab, 64 - warp, 20, right: right, down: down))
      )
    )
  }) else panic("there are two")

  expect first == second and not first.has(false)
}

test "a line of one warp shows between two slits of 24 rows, which show the wall" {
  set_time_limit(120s)
  tab = gestures.open_red((41, 41), (11, 34))
  tab.type("Slit limit", "24")
  tab.click("Cut it down")
  for right in [-6.0, 6.0] {
    expect is_shadowed_wall(color_near(tab, 23, 22, right: right))
  }

  for row in 10..34 {
    expect [-3.0, 0.0, 3.0].all(right => is_reddish(color_near(tab, 23, row, right: right)))
  }
}

test "where no turn hides it, a slit on the back shows the wall too, until it's back on the loom" {
  tab = open_red_box()
  for button in ["Cut it down", "Turn it over"] { tab.click(button) }

  // This tip is narrower than a pixel, so the red wool tints the wall.
  tip = color_near(tab, 9, 29, right: 6.0)
  expect [tip.r, tip.g, tip.b].all(channel => 110 <= channel <= 190)
  tab.click("Back to the loom")
  expect gestures.is_hole(color_near(tab, 9, 29, right: 6.0))
}

// Reads across the middle of the stage, and says of each place that has cloth whether it's red.
fn reds_across(tab: BrowserTab) -> List<Bool> {
  seen = List.filled_by(16, step => color_near(tab, 1 + 4 * step, 36, right: 6.0))
  seen.filter(it => it.a == 255).map(is_reddish)
}

test "while the cloth turns, each side is the right way round" {
  set_time_limit(120s)
  tab = gestures.open_red((1, 32), (1, 72), is_still: false)
  tab.click("Cut it down")

  // The cutting takes 2.2 seconds, and the turn 1.2 more.
  wait(2.6s)
  early = reds_across(tab)
  wait(0.4s)
  late = reds_across(tab)
  for seen in [early, late] { expect seen.size < 16 and seen.has(true) and seen.has(false) }
  expect early == early.sorted().reversed() and late == late.sorted()
}

test "on the hanging work, a seam closes just where its hooks have slid to" {
  tab = gestures.open_red((11, 15), (1, 10))
  tab.click("Cut it down")

  // Rows 4 and 9 are hooked. A slit is thinnest at its tips, so this looks toward their middles.
  gapes = [(1, 0.0), (2, 3.0), (3, 0.0), (5, 0.0), (7, 3.0), (8, 0.0)].map(
    ((row, down)) => is_shadowed_wall(color_near(tab, 53, row, right: 6.0, down: down))
  )
  expect gapes == [true, true, false, true, true, false]
}
