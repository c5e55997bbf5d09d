// Ways for page tests to use the loom, and to read what its canvas shows. Warps and rows count from
// 1, as they do on the page. Their positions are worked out here and not taken from drawing/layout,
// so that a mistake there can't cancel itself out.
import test_tabs { BrowserTab, TestColor, css, open_blank_tab }
import ./weaving/cartoon { Cartoon }
import ./weaving/dyes { Dye }
import ./weaving/letters
import ./weaving/sketches { box_rows, box_warps }
import ./weaving/strokes { Width }

pub fn loom() -> Text { css("#stage") }

// With reduced motion, strokes are woven at once.
pub fn open_loom(is_still: Bool = true) -> BrowserTab {
  tab = open_blank_tab()
  tab.set_reduced_motion(is_still)
  tab.set_frame_rate(5)
  tab.visit("/")
  tab
}

pub fn open_painting(painted: Cartoon, is_still: Bool = true) -> BrowserTab {
  tab = open_loom(is_still: is_still)
  save_elsewhere(tab, painted)
  tab
}

// Saves a painting as another tab would.
pub fn save_elsewhere(tab: BrowserTab, painted: Cartoon, is_heard: Bool = true) {
  tab.store(:unsent, "painting", "\"{letters.write(painted)}\"", is_heard: is_heard)
}

pub fn saved_painting(tab: BrowserTab) -> Cartoon {
  saved = tab.stored(:unsent, "painting") else panic("no painting is saved")
  letters.read(saved.replace("\"", "")) else panic("the saved painting can't be read")
}

pub fn start_from(tab: BrowserTab, pattern: Str) {
  tab.click("Start from")
  tab.click(pattern)
}

// Paints the usual red box on plain cloth by hand, which leaves Box picked and two changes to undo.
pub fn open_red_box() -> BrowserTab {
  tab = open_loom()
  start_from(tab, "Plain cloth")
  tab.click("Box")
  drag(tab, [(box_warps.0, box_rows.0), (box_warps.1, box_rows.1)])
  tab
}

// Opens Weave along, and goes to a row.
pub fn weave_along(painted: Cartoon, row: Int = 1) -> BrowserTab {
  tab = open_painting(painted)
  tab.click("Weave along")
  if row != 1 { enter_row(tab, "{row}") }
  tab
}

pub fn enter_row(tab: BrowserTab, typed: Str) {
  tab.type("Row", typed)
  tab.press("enter")
}

pub fn heading(tab: BrowserTab) -> Text { tab.texts(css("#row-heading"))[0] }

pub fn steps(tab: BrowserTab) -> List<Text> { tab.texts(css(".steps li")) }

// The middle of a crossing, in pixels from the canvas's corner.
pub fn pixel_of(tab: BrowserTab, warp: Int, row: Int) -> (F64, F64) {
  scale = tab.bounding_box(loom()).width / 900.0
  (F64(60 + 12 * warp) * scale, F64(672 - 8 * row) * scale)
}

// The color some way right of and below a crossing's middle. Warps are 12 apart, and rows 8.
pub fn color_near(
  tab: BrowserTab,
  warp: Int,
  row: Int,
  right: F64 = 0.0,
  down: F64 = 0.0,
) -> TestColor {
  scale = tab.bounding_box(loom()).width / 900.0
  tab.color_at(loom(), (F64(60 + 12 * warp) + right) * scale, (F64(672 - 8 * row) + down) * scale)
}

// The rows of the red box, and one more below and above it.
pub const rows_by_box = List.filled_by(12, index => 20 + index)

pub fn point(tab: BrowserTab, warp: Int, row: Int) {
  (x, y) = pixel_of(tab, warp, row)
  tab.point_at(loom(), x, y)
}

// Drags through some (warp, row) points.
pub fn drag(tab: BrowserTab, path: [(Int, Int)]) {
  for index, (warp, row) in path {
    point(tab, warp, row)
    if index == 0 { tab.pointer_down() }
  }

  tab.pointer_up()
}

// On the loom, a slit is nearly black, even at its tips, where it's blended with the wool.
pub fn is_hole(seen: TestColor) -> Bool { max(seen.r, seen.b) < 40 }

// Whether this is the wall's color, (235, 227, 214), in a shadow that leaves it far from black.
pub fn is_shadowed_wall(seen: TestColor) -> Bool {
  110 <= seen.r <= 190
    and (seen.g - seen.r * 227 / 235).abs() <= 3
    and (seen.b - seen.r * 214 / 235).abs() <= 3
}

// This is true of madder in any light, and never of undyed wool, linen, wood or the wall.
pub fn is_reddish(seen: TestColor) -> Bool { seen.r > 2 * seen.g }

// Whether red yarn shows near a crossing. Whatever isn't red has to be pale, as linen and undyed
// wool are, so that a hole can't pass for either.
pub fn shows_red(tab: BrowserTab, warp: Int, row: Int, right: F64 = 0.0, down: F64 = 0.0) -> Bool {
  seen = color_near(tab, warp, row, right: right, down: down)
  is_pale = seen.g >= 90
  expect is_reddish(seen) != is_pale
  is_reddish(seen)
}

pub fn nearest_dye(seen: TestColor, among: [Dye] = Dye.all) -> Dye {
  among.min_by(
    dye => (seen.r - dye.red).pow(2) + (seen.g - dye.green).pow(2) + (seen.b - dye.blue).pow(2)
  ) else panic("there are dyes")
}

// This looks just beside the warp, which is in front of wet paint. Yarn shows its true color
// wherever `warp + row` is even, since it's on top there.
pub fn dye_shown(tab: BrowserTab, warp: Int, row: Int) -> Dye {
  (x, y) = pixel_of(tab, warp, row)
  nearest_dye(tab.color_at(loom(), x - 2.0, y))
}

// Whether the warp shows at a crossing where yarn would cover it.
pub fn is_bare(tab: BrowserTab, warp: Int, row: Int) -> Bool {
  require (warp + row) % 2 == 0

  (x, y) = pixel_of(tab, warp, row)
  tab.color_at(loom(), x, y) == TestColor { r: 217, g: 203, b: 168, a: 255 }
}

// Whether the tool's white ring is around a crossing. A millimeter is two units, and no wool has
// this much blue in it.
pub fn is_outlined(tab: BrowserTab, warp: Int, row: Int, width: Width) -> Bool {
  reach = 2.0 * width.radius
  [(reach, 0.0), (-reach, 0.0), (0.0, reach), (0.0, -reach)].all(
    ((right, down)) => color_near(tab, warp, row, right: right, down: down).b > 230
  )
}
