import test_tabs { BrowserTab, TestColor }
import ./weaving/dyes { Dye }
import ./gestures { color_near, is_bare, nearest_dye, open_painting, open_red_box, shows_red }
import ./weaving/sketches { sketch }

with test_tabs

test "the back shows yarn going over and under, a hook across the gap, and a loose tail" {
  tab = open_red_box()
  expect [12, 13, 14].map(warp => shows_red(tab, warp, 25)) == [false, true, false]
  expect [12, 13, 14].map(warp => shows_red(tab, warp, 26)) == [true, false, true]
  expect shows_red(tab, 16, 23, right: -3.0) and not shows_red(tab, 16, 25, right: -3.0)

  // The yarn begins at the box's bottom left corner, so no tail hangs from its bottom right.
  offsets = List.filled_by(12, step => F64(step) - 10.0)
  expect offsets.any(offset => shows_red(tab, 11, 21, right: offset, down: 16.0))
  expect not offsets.any(offset => shows_red(tab, 16, 21, right: offset, down: 16.0))
}

// This blends a light fiber with a dark one, since a light fiber of black wool can pass for brown.
fn blended_dye(tab: BrowserTab, warp: Int, row: Int) -> Dye {
  seen = [-2.0, -3.0].map(it => color_near(tab, warp, row, right: it))
  nearest_dye(TestColor {
    r: seen.sum(it => it.r) / 2,
    g: seen.sum(it => it.g) / 2,
    b: seen.sum(it => it.b) / 2,
  })
}

test "each dye shows its own color as paint, on the back and on the front" {
  set_time_limit(120s)
  stripes = Dye.all.map(dye => "{dye.letter}".repeat(5)).join("")
  tab = open_painting(sketch(List.filled(72, stripes[..])), is_still: false)

  // Dye n has warp 5n + 3 in the middle of its stripe. These rows have its yarn on top.
  numbers = Dye.all.map(dye => Int(dye))
  expect is_bare(tab, 3, 61)
  expect numbers.map(n => blended_dye(tab, 5 * n + 3, 61 + n % 2)) == Dye.all
  tab.set_reduced_motion(true)
  tab.click("Cut it down")
  expect numbers.map(n => blended_dye(tab, 62 - 5 * n, 62 + n % 2)) == Dye.all
  tab.click("Back to the loom")
  expect not is_bare(tab, 3, 61)
  expect numbers.map(n => blended_dye(tab, 5 * n + 3, 61 + n % 2)) == Dye.all
}
