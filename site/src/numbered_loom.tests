// What the canvas shows in Weave along.
import test_tabs { BrowserTab, TestColor, css }
import ./gestures {
  color_near, dye_shown, enter_row, is_bare, is_reddish, loom, open_red_box, rows_by_box,
  save_elsewhere, shows_red, weave_along,
}
import ./weaving/patterns { Pattern }
import ./weaving/sketches { red_at, red_box, sketch, slant }

with test_tabs

test "Weave along shows the back, woven up through my row, with bare warps over faint paint above" {
  set_time_limit(120s)
  tab = open_red_box()
  for button in ["Cut it down", "Weave along"] { tab.click(button) }
  enter_row(tab, "25")
  expect tab.name_of(loom()) == "The back of the tapestry, woven up through row 25"
  rows = List.filled_by(72, index => index + 1)
  expect rows.filter(row => not is_bare(tab, 14 - row % 2, row)) == rows[..25]
  expect rows[..25].filter(row => dye_shown(tab, 14 - row % 2, row) == :madder) == rows[20..25]

  // Hooks, turns and tails would show at the box's edges, where the paint is perfectly flat.
  (red, ground) = (color_near(tab, 13, 28, right: 6.0), color_near(tab, 41, 61, right: 6.0))
  expect is_reddish(red) and red.r < 100 and not is_reddish(ground) and ground.r < 120
  for row in 26..=30 {
    edges = [(10, 4.0), (11, -4.0), (15, 4.0), (16, -4.0)]
    expect edges.map(((warp, right)) => color_near(tab, warp, row, right: right))
      == [ground, red, red, ground]
  }

  expect shows_red(tab, 16, 23, right: -3.0)
  tab.click("Back to the loom")
  expect rows.all(row => not is_bare(tab, 14 - row % 2, row))
}

test "a wrap isn't drawn until its row is reached" {
  tab = weave_along(red_at(slant), row: 22)
  expect shows_red(tab, 12, 22) and is_bare(tab, 13, 23)
}

fn is_gold(tab: BrowserTab, row: Int, right: F64, down: F64 = 0.0) -> Bool {
  color_near(tab, 1, row, right: right, down: down) == TestColor { r: 255, g: 200, b: 69, a: 255 }
}

test "an arrow marks my row, and points the way that it runs" {
  set_time_limit(120s)
  tab = weave_along(sketch([]), row: 25)
  for (row, is_wide_on_left) in [(25, true), (26, false)] {
    expect rows_by_box.filter(it => is_gold(tab, it, -16.0)) == [row]
    expect [-20.0, -12.0].map(right => is_gold(tab, row, right, down: 4.0))
      == [is_wide_on_left, not is_wide_on_left]
    tab.click("Next row")
  }
}

fn step_button(number: Int) -> Text { css(".steps li:nth-child({number}) button") }

// The warps of a row that show red or undyed wool in its own color, and not faded.
fn lit_warps(tab: BrowserTab, row: Int) -> List<Int> {
  List.filled_by(20, index => index + 1).filter(warp => {
    seen = color_near(tab, warp, row, right: -3.0)
    2 * seen.r > 5 * seen.g or seen.g > 185
  })
}

test "picking a step lights just its pass, until it's picked again or I move" {
  set_time_limit(120s)
  tab = weave_along(red_box(), row: 25)
  step = step_button(2)
  whole = lit_warps(tab, 25)
  tab.click(step)
  expect lit_warps(tab, 25) == [11, 12, 13, 14, 15] and whole.has(5) and whole.has(19)
  expect lit_warps(tab, 24) == [] and lit_warps(tab, 26) == []
  tab.click(step)
  expect lit_warps(tab, 25) == whole
  for button in [step, "Next row", "Previous row"] { tab.click(button) }
  expect lit_warps(tab, 25) == whole and tab.attribute(step, "aria-pressed") == "false"
}

test "a picked wrap covers its warp, and is let go when another tab paints it out" {
  tab = weave_along(sketch([".r"]))
  tab.click(step_button(2))
  expect shows_red(tab, 2, 1) and dye_shown(tab, 5, 1) != :undyed
  save_elsewhere(tab, sketch([]))
  expect not shows_red(tab, 2, 1) and dye_shown(tab, 5, 1) == :undyed
}

// Wood at each corner, a warp that's bare below the cloth, and the shadow of the bottom beam.
fn frame_colors(tab: BrowserTab) -> List<TestColor> {
  scale = tab.bounding_box(loom()).width / 900.0
  [(31.0, 37.0), (869.0, 37.0), (31.0, 690.0), (869.0, 723.0), (312.0, 698.0), (56.0, 701.0)].map(
    ((x, y)) => tab.color_at(loom(), x * scale, y * scale)
  )
}

// The middle of each crossing of a row, just beside its warp.
fn row_colors(tab: BrowserTab, row: Int) -> List<TestColor> {
  List.filled_by(64, index => color_near(tab, index + 1, row, right: -3.0))
}

fn hue(seen: TestColor) -> Int { 60 * (seen.g - seen.b) / (seen.r - seen.b) }

test "a picked step stands out, while the frame stays as it is and the sun stays yellow" {
  set_time_limit(120s)
  tab = weave_along(Pattern.lighthouse.painted(), row: 34)
  tab.resize(each(1280, 390), 800)
  (frame, whole) = (frame_colors(tab), row_colors(tab, 34))
  expect frame[..4].all(wood => wood.a == 255 and wood.r > wood.b + 50)
  tab.click(step_button(2))
  expect frame_colors(tab) == frame

  picked = row_colors(tab, 34)
  warps = List.filled_by(64, index => index + 1)
  unfaded = warps.filter(warp => picked[warp - 1].r > whole[warp - 1].r - 10)
  expect unfaded == [45, 46, 47, 48, 49, 50, 51]

  // Weld has a hue of 43 degrees, and onion of 27. Gray would have as much blue as red.
  (sun, sky) = (color_near(tab, 19, 29, right: -3.0), color_near(tab, 35, 29, right: -3.0))
  expect 40 <= hue(sun) <= 46 and 24 <= hue(sky) <= 30
  expect [sun, sky].all(seen => seen.r > 160 and seen.r > 2 * seen.b)
}
