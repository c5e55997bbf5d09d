import test_tabs { BrowserTab, TestColor, css, wait }
import ./weaving/dyes { Dye }
import ./gestures {
  color_near, drag, dye_shown, is_bare, is_reddish, loom, open_loom, pixel_of, point,
  saved_painting, shows_red,
}
import ./weaving/patterns { Pattern }
import ./weaving/sketches { red_at, red_box, sketch, slant }

with test_tabs

test "a fine brush paints the chosen yarn on just the crossings that it touches" {
  tab = open_loom()
  tab.click("Weld yellow")
  tab.click("Fine")
  drag(tab, [(5, 3), (11, 3)])
  expect [3, 5, 11, 13].map(warp => dye_shown(tab, warp, 3)) == [:indigo, :weld, :weld, :indigo]
  expect [2, 4].map(row => dye_shown(tab, 8, row)) == [:indigo, :indigo]
}

test "a box shows while it's dragged, and is one step to undo and redo" {
  tab = open_loom()
  tab.click("Box")
  expect tab.is_disabled("Broad") and tab.is_disabled("Undo")
  point(tab, 3, 23)
  tab.pointer_down()
  point(tab, 31, 41)
  expect dye_shown(tab, 19, 27) == :madder
  point(tab, 9, 31)
  tab.pointer_up()
  expect (dye_shown(tab, 5, 27), dye_shown(tab, 19, 27)) == (:madder, :weld)

  tab.click("Undo")
  expect dye_shown(tab, 5, 27) == :onion and tab.is_disabled("Undo")
  tab.click("Redo")
  expect dye_shown(tab, 5, 27) == :madder and tab.is_disabled("Redo")
}

test "a press on the frame paints nothing, and leaves nothing to undo" {
  tab = open_loom()
  drag(tab, [(31, 79)])
  expect tab.is_disabled("Undo")
}

test "a second finger doesn't disturb a stroke" {
  tab = open_loom()
  ((x, y), (other_x, other_y)) = (pixel_of(tab, 5, 27), pixel_of(tab, 19, 27))
  tab.finger_down(loom(), x, y)
  tab.finger_down(loom(), other_x, other_y, finger: 2)
  tab.finger_move(loom(), other_x + 20.0, other_y, finger: 2)
  tab.finger_up(finger: 2)
  expect tab.is_disabled("Undo")
  tab.finger_up()
  expect (dye_shown(tab, 5, 27), dye_shown(tab, 19, 27)) == (:madder, :weld)
}

test "an interrupted touch is wiped away, and the next stroke works" {
  tab = open_loom()
  (x, y) = pixel_of(tab, 19, 27)
  tab.finger_down(loom(), x, y)
  tab.cancel_touch()
  expect dye_shown(tab, 19, 27) == :weld and tab.is_disabled("Undo")
  drag(tab, [(19, 27)])
  expect dye_shown(tab, 19, 27) == :madder
}

test "the page weaves its picture from the bottom up, and a stroke once it's lifted" {
  set_time_limit(120s)
  tab = open_loom(is_still: false)
  wait(3s)
  expect not is_bare(tab, 19, 3) and is_bare(tab, 11, 71)

  point(tab, 19, 27)
  tab.pointer_down()
  wait(5s)
  expect is_bare(tab, 19, 27) and not is_bare(tab, 11, 71)
  tab.pointer_up()
  expect is_bare(tab, 20, 26) and not is_bare(tab, 23, 27)
  wait(1s)
  expect not is_bare(tab, 20, 26) and dye_shown(tab, 19, 27) == :madder
}

test "the back shows yarn going over and under, a hook across the gap, and a loose tail" {
  tab = gestures.open_red_box()
  expect [12, 13, 14].map(warp => shows_red(tab, warp, 25)) == [false, true, false]
  expect [12, 13, 14].map(warp => shows_red(tab, warp, 26)) == [true, false, true]
  expect shows_red(tab, 16, 23, right: -3.0) and not shows_red(tab, 16, 25, right: -3.0)

  // The yarn begins at the box's bottom left corner, so no tail hangs from its bottom right.
  offsets = List.filled_by(12, step => F64(step) - 10.0)
  expect offsets.any(offset => shows_red(tab, 11, 21, right: offset, down: 16.0))
  expect not offsets.any(offset => shows_red(tab, 16, 21, right: offset, down: 16.0))
}

// This blends a light fiber with a dark one, since a light fiber of black wool can pass for brown.
fn blended_dye(tab: BrowserTab, warp: Int, row: Int) -> Dye {
  seen = [-2.0, -3.0].map(it => gestures.color_near(tab, warp, row, right: it))
  gestures.nearest_dye(TestColor {
    r: seen.sum(it => it.r) / 2,
    g: seen.sum(it => it.g) / 2,
    b: seen.sum(it => it.b) / 2,
  })
}

test "each dye shows its own color as paint, on the back and on the front" {
  set_time_limit(120s)
  stripes = Dye.all.map(dye => "{dye.letter}".repeat(5)).join("")
  tab = gestures.open_painting(sketch(List.filled(72, stripes[..])), is_still: false)

  // Dye n has warp 5n + 3 in the middle of its stripe. These rows have its yarn on top.
  numbers = Dye.all.map(dye => Int(dye))
  expect is_bare(tab, 3, 61)
  expect numbers.map(n => blended_dye(tab, 5 * n + 3, 61 + n % 2)) == Dye.all
  tab.set_reduced_motion(true)
  tab.click("Cut it down")
  expect numbers.map(n => blended_dye(tab, 62 - 5 * n, 62 + n % 2)) == Dye.all
  tab.click("Back to the loom")
  expect not is_bare(tab, 3, 61)
  expect numbers.map(n => blended_dye(tab, 5 * n + 3, 61 + n % 2)) == Dye.all
}

fn is_above_box(tab: BrowserTab, dye: Dye) -> Bool {
  [62, 64].any(row => List.filled_by(44, step => dye_shown(tab, 11 + step, row)).has(dye))
}

test "the moving bobbin carries the color that it's weaving" {
  set_time_limit(120s)
  dye = each(Dye.madder, Dye.indigo)
  tab = gestures.open_painting(sketch([]), is_still: false)
  wait(8s)
  for button in ["Box", dye.label] { tab.click(button) }
  drag(tab, [(11, 21), (50, 60)])
  tab.hover("Mark")

  // The box takes 4.2 seconds. Near the end, the bobbin's yarn is above it, over undyed cloth.
  wait(3.8s)
  expect not is_bare(tab, 31, 51) and (is_bare(tab, 12, 60) or is_bare(tab, 50, 60))
  expect is_above_box(tab, dye)
  wait(2s)
  expect not is_above_box(tab, dye)
}

test "Weave along shows the back, woven up through my row, with bare warps over faint paint above" {
  set_time_limit(120s)
  tab = gestures.open_red_box()
  for button in ["Cut it down", "Weave along"] { tab.click(button) }
  gestures.enter_row(tab, "25")
  expect tab.name_of(loom()) == "The back of the tapestry, woven up through row 25"
  rows = List.filled_by(72, index => index + 1)
  expect rows.filter(row => not is_bare(tab, 14 - row % 2, row)) == rows[..25]
  expect rows[..25].filter(row => dye_shown(tab, 14 - row % 2, row) == :madder) == rows[20..25]

  // Hooks, turns and tails would show at the box's edges, where the paint is perfectly flat.
  (red, ground) = (color_near(tab, 13, 28, right: 6.0), color_near(tab, 41, 61, right: 6.0))
  expect is_reddish(red) and red.r < 100 and not is_reddish(ground) and ground.r < 120
  for row in 26..=30 {
    edges = [(10, 4.0), (11, -4.0), (15, 4.0), (16, -4.0)]
    expect edges.map(((warp, right)) => color_near(tab, warp, row, right: right))
      == [ground, red, red, ground]
  }

  expect shows_red(tab, 16, 23, right: -3.0)
  tab.click("Back to the loom")
  expect rows.all(row => not is_bare(tab, 14 - row % 2, row))
}

test "a wrap isn't drawn until its row is reached" {
  tab = gestures.weave_along(red_at(slant), row: 22)
  expect shows_red(tab, 12, 22) and is_bare(tab, 13, 23)
}

fn is_gold(tab: BrowserTab, row: Int, right: F64, down: F64 = 0.0) -> Bool {
  color_near(tab, 1, row, right: right, down: down) == TestColor { r: 255, g: 200, b: 69, a: 255 }
}

test "an arrow marks my row, and points the way that it runs" {
  set_time_limit(120s)
  tab = gestures.weave_along(sketch([]), row: 25)
  for (row, is_wide_on_left) in [(25, true), (26, false)] {
    expect gestures.rows_by_box.filter(it => is_gold(tab, it, -16.0)) == [row]
    expect [-20.0, -12.0].map(right => is_gold(tab, row, right, down: 4.0))
      == [is_wide_on_left, not is_wide_on_left]
    tab.click("Next row")
  }
}

fn step_button(number: Int) -> Text { css(".steps li:nth-child({number}) button") }

// The warps of a row that show red or undyed wool in its own color, and not faded.
fn lit_warps(tab: BrowserTab, row: Int) -> List<Int> {
  List.filled_by(20, index => index + 1).filter(warp => {
    seen = color_near(tab, warp, row, right: -3.0)
    2 * seen.r > 5 * seen.g or seen.g > 185
  })
}

test "picking a step lights just its pass, until it's picked again or I move" {
  set_time_limit(120s)
  tab = gestures.weave_along(sketches.red_box(), row: 25)
  step = step_button(2)
  whole = lit_warps(tab, 25)
  tab.click(step)
  expect lit_warps(tab, 25) == [11, 12, 13, 14, 15] and whole.has(5) and whole.has(19)
  expect lit_warps(tab, 24) == [] and lit_warps(tab, 26) == []
  tab.click(step)
  expect lit_warps(tab, 25) == whole
  for button in [step, "Next row", "Previous row"] { tab.click(button) }
  expect lit_warps(tab, 25) == whole and tab.attribute(step, "aria-pressed") == "false"
}

test "a picked wrap covers its warp, and is let go when another tab paints it out" {
  tab = gestures.weave_along(sketch([".r"]))
  tab.click(step_button(2))
  expect shows_red(tab, 2, 1) and dye_shown(tab, 5, 1) != :undyed
  gestures.save_elsewhere(tab, sketch([]))
  expect not shows_red(tab, 2, 1) and dye_shown(tab, 5, 1) == :undyed
}

// Wood at each corner, a warp that's bare below the cloth, and the shadow of the bottom beam.
fn frame_colors(tab: BrowserTab) -> List<TestColor> {
  scale = tab.bounding_box(loom()).width / 900.0
  [(31.0, 37.0), (869.0, 37.0), (31.0, 690.0), (869.0, 723.0), (312.0, 698.0), (56.0, 701.0)].map(
    ((x, y)) => tab.color_at(loom(), x * scale, y * scale)
  )
}

// The middle of each crossing of a row, just beside its warp.
fn row_colors(tab: BrowserTab, row: Int) -> List<TestColor> {
  List.filled_by(64, index => color_near(tab, index + 1, row, right: -3.0))
}

fn hue(seen: TestColor) -> Int { 60 * (seen.g - seen.b) / (seen.r - seen.b) }

test "a picked step stands out, while the frame stays as it is and the sun stays yellow" {
  set_time_limit(120s)
  tab = gestures.weave_along(Pattern.lighthouse.painted(), row: 34)
  tab.resize(each(1280, 390), 800)
  (frame, whole) = (frame_colors(tab), row_colors(tab, 34))
  expect frame[..4].all(wood => wood.a == 255 and wood.r > wood.b + 50)
  tab.click(step_button(2))
  expect frame_colors(tab) == frame

  picked = row_colors(tab, 34)
  warps = List.filled_by(64, index => index + 1)
  unfaded = warps.filter(warp => picked[warp - 1].r > whole[warp - 1].r - 10)
  expect unfaded == [45, 46, 47, 48, 49, 50, 51]

  // Weld has a hue of 43 degrees, and onion of 27. Gray would have as much blue as red.
  (sun, sky) = (color_near(tab, 19, 29, right: -3.0), color_near(tab, 35, 29, right: -3.0))
  expect 40 <= hue(sun) <= 46 and 24 <= hue(sky) <= 30
  expect [sun, sky].all(seen => seen.r > 160 and seen.r > 2 * seen.b)
}
