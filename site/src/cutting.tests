import test_tabs { BrowserTab, wait }
import ./gestures {
  color_near, drag, dye_shown, is_reddish, is_shadowed_wall, loom, open_loom, open_painting,
  open_red_box, pixel_of,
}
import ./weaving/sketches { red_at, red_box }

with test_tabs

test "cutting down shows the mirror image, and turning it over shows the back again" {
  tab = open_red_box()
  tab.click("Cut it down")
  expect tab.name_of(loom()) == "The front of the tapestry, hanging up"

  // Warps 11 to 15 of the back are 50 to 54 of the front.
  edges = [(49, 25), (50, 26), (54, 26), (55, 25), (52, 20), (51, 21), (52, 30), (51, 31)]
  expect edges.map(((warp, row)) => dye_shown(tab, warp, row) == :madder)
    == [false, true, true, false, false, true, true, false]
  expect dye_shown(tab, 13, 25) == :undyed

  tab.click("Turn it over")
  expect tab.name_of(loom()) == "The back of the tapestry, hanging up"
  expect (dye_shown(tab, 13, 25), dye_shown(tab, 52, 26)) == (:madder, :undyed)
}

// Whether there's a hole in this row of the front, on the right of the box.
fn gapes(tab: BrowserTab, row: Int) -> Bool {
  ((left, y), (right, _)) = (pixel_of(tab, 54, row), pixel_of(tab, 55, row))
  is_shadowed_wall(tab.color_at(loom(), (left + right) / 2.0, y))
}

test "a slit shows on the front, until a lower limit hooks it shut" {
  tab = open_red_box()
  tab.type("Slit limit", "10")
  tab.click("Cut it down")
  expect gapes(tab, 25)
  tab.click("Back to the loom")
  tab.type("Slit limit", "9")
  tab.click("Cut it down")
  expect not gapes(tab, 25) and gapes(tab, 28)
}

test "the work can't be painted until it's back on the loom" {
  tab = open_loom()
  tab.click("Cut it down")
  drag(tab, [(19, 27)])
  tab.click("Back to the loom")
  expect tab.is_disabled("Undo") and tab.is_focused("Cut it down")
  drag(tab, [(19, 27)])
  tab.click("Cut it down")
  expect dye_shown(tab, 46, 28) == :madder
}

test "cutting can begin in the middle of weaving, be called off, and begin again" {
  set_time_limit(120s)
  tab = open_loom(is_still: false)
  tab.click("Cut it down")
  wait(1s)
  tab.click("Back to the loom")
  expect not gestures.is_bare(tab, 11, 71)
  tab.click("Cut it down")
  wait(2s)
  expect dye_shown(tab, 19, 27) == :weld
  wait(2s)
  expect (dye_shown(tab, 17, 31), dye_shown(tab, 47, 27)) == (:madder, :weld)
}

// Whether bright red yarn hides a warp for the height of a row. Yarn that's under one is darker.
fn is_covered(tab: BrowserTab, warp: Int, row: Int) -> Bool {
  seen = [-3.0, 0.0, 3.0].map(down => color_near(tab, warp, row, down: down))
  seen.all(is_reddish) and seen[1].r > 150
}

test "a dot covers its warp on both sides, wherever it is, and whether or not it's picked" {
  set_time_limit(120s)

  // These would go over and under, in rows that run each way, and the last two are in corners.
  dots = [(11, 21), (22, 21), (31, 42), (42, 42), (1, 1), (1, 72)]
  tab = open_painting(red_at(dots))
  expect dots.filter(((warp, row)) => not is_covered(tab, warp, row)) == []
  for button in ["Cut it down", "Trace Madder red"] {
    tab.click(button)
    expect dots.filter(((warp, row)) => not is_covered(tab, 65 - warp, row)) == []
  }

  tab.click("Turn it over")
  expect dots.filter(((warp, row)) => not is_covered(tab, warp, row)) == []
}

test "dots at warps 11 and 22 look equally full on the front" {
  set_time_limit(120s)
  [first, second] = [11, 22].map(warp => {
    tab = open_painting(red_at([(warp, 21)]))
    tab.click("Cut it down")
    offsets = [-4.0, -2.0, 0.0, 2.0, 4.0]
    offsets.flat_map(
      right => offsets.map(
        down => is_reddish(color_near(tab, 65 - warp, 21, right: right, down: down))
      )
    )
  }) else panic("there are two")

  expect first == second and not first.has(false)
}

test "a line of one warp shows between two slits of 24 rows, which show the wall" {
  set_time_limit(120s)
  tab = open_painting(red_box(warps: (41, 41), rows: (11, 34)))
  tab.type("Slit limit", "24")
  tab.click("Cut it down")
  for right in [-6.0, 6.0] {
    expect is_shadowed_wall(color_near(tab, 24, 23, right: right))
  }

  for row in 11..=34 {
    expect [-3.0, 0.0, 3.0].all(right => is_reddish(color_near(tab, 24, row, right: right)))
  }
}

test "where no turn hides it, a slit on the back shows the wall too, until it's back on the loom" {
  tab = open_red_box()
  for button in ["Cut it down", "Turn it over"] { tab.click(button) }

  // This tip is narrower than a pixel, so the red wool tints the wall.
  tip = color_near(tab, 10, 30, right: 6.0)
  expect [tip.r, tip.g, tip.b].all(channel => 110 <= channel <= 190)
  tab.click("Back to the loom")
  expect gestures.is_hole(color_near(tab, 10, 30, right: 6.0))
}

// Reads across the middle of the stage, and says of each place that has cloth whether it's red.
fn reds_across(tab: BrowserTab) -> List<Bool> {
  seen = List.filled_by(16, step => color_near(tab, 2 + 4 * step, 37, right: 6.0))
  seen.filter(it => it.a == 255).map(is_reddish)
}

test "while the cloth turns, each side is the right way round" {
  set_time_limit(120s)
  tab = open_painting(red_box(warps: (1, 32), rows: (1, 72)), is_still: false)
  tab.click("Cut it down")

  // The cutting takes 2.2 seconds, and the turn 1.2 more.
  wait(2.6s)
  early = reds_across(tab)
  wait(0.4s)
  late = reds_across(tab)
  for seen in [early, late] { expect seen.size < 16 and seen.has(true) and seen.has(false) }
  expect early == early.sorted().reversed() and late == late.sorted()
}

test "on the hanging work, a seam closes just where its hooks have slid to" {
  tab = open_painting(red_box(rows: (1, 10)))
  tab.click("Cut it down")

  // Rows 4 and 9 are hooked. A slit is thinnest at its tips, so this looks toward their middles.
  gapes = [(2, 0.0), (3, 3.0), (4, 0.0), (6, 0.0), (8, 3.0), (9, 0.0)].map(
    ((row, down)) => is_shadowed_wall(color_near(tab, 54, row, right: 6.0, down: down))
  )
  expect gapes == [true, true, false, true, true, false]
}
