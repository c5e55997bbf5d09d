import test_tabs { BrowserTab, css }
import ./gestures { drag, dye_shown, open_loom, open_painting, open_red_box, start_from }
import ./weaving/sketches { red_at, red_box, sketch, slant }

with test_tabs

fn lines(tab: BrowserTab) -> List<Text> { tab.texts(css("tbody tr:has(button)")) }

// In millimeters, with 7 for a crossing, 4 for a turn, 6 for a hook and 100 for two tails:
// 1. The ground below, to the left of and above the box: 4,068 * 7 + 71 * 4 + 2 * 6 + 100 = 28,872.
// 2. The box: 50 * 7 + 9 * 4 + 4 * 6 + 100 = 510.
// 3. The ground to its right: 490 * 7 + 9 * 4 + 2 * 6 + 100 = 3,578.
test "a red box takes three bobbins, whose lengths add up" {
  tab = open_red_box()
  tab.click("Cut it down")
  expect tab.texts(css(".totals div")) == ["Yarn 32.97 m", "Bobbins 3", "Hooks 4"]
  expect tab.has_text(css(".panel"), "would measure 38 × 29 cm.")
  expect lines(tab) == ["Undyed 2 32.46 m", "Madder red 1 0.51 m"]
  tab.click("By bobbin")
  expect lines(tab)
    == ["1 Undyed 1–72 28.88 m", "2 Madder red 21–30 0.51 m", "3 Undyed 21–30 3.58 m"]
  expect not tab.overflows_horizontally(css(".scroller"))
}

test "the list is of the latest work" {
  tab = open_loom()
  tab.click("Cut it down")
  tab.click("Trace Indigo")
  tab.click("Back to the loom")
  start_from(tab, "Plain cloth")
  tab.click("Cut it down")
  expect lines(tab) == ["Undyed 1 32.64 m"] and dye_shown(tab, 31, 31) == :undyed
}

// Whether the front shows its true colors at a crossing of each of the box's three bobbins.
fn lit_bobbins(tab: BrowserTab) -> List<Bool> {
  [
    dye_shown(tab, 61, 25) == :undyed,
    dye_shown(tab, 53, 25) == :madder,
    dye_shown(tab, 21, 25) == :undyed,
  ]
}

test "picking a line dims every other yarn, until it's picked again" {
  tab = open_red_box()
  tab.click("Cut it down")
  tab.click("Trace Undyed")
  expect lit_bobbins(tab) == [true, false, true]
  tab.click("Trace Undyed")
  expect lit_bobbins(tab) == [true, true, true]
  tab.click("By bobbin")
  tab.click("Trace Undyed, bobbin 3")
  expect lit_bobbins(tab) == [false, false, true]
  tab.click("Turn it over")
  expect dye_shown(tab, 61, 25) == :undyed and dye_shown(tab, 5, 25) != :undyed
}

test "a picked yarn is let go when another tab paints it out" {
  tab = open_loom()
  tab.click("Cut it down")
  tab.click("Trace Indigo")
  tab.store(:unsent, "painting", "\"{".".repeat(4608)}\"")
  expect lines(tab) == ["Undyed 1 32.64 m"] and dye_shown(tab, 31, 31) == :undyed
}

// The red yarn takes 64 * 7 + 100 = 548 mm, and the ground's two take 1,000 and 31,284.
test "a stripe of one row is listed with just that row, and parts the ground in two" {
  tab = open_painting(sketch(["r".repeat(64), ".", "."]))
  tab.click("Cut it down")
  tab.click("By bobbin")
  expect lines(tab) == ["1 Undyed 1–2 1.00 m", "2 Madder red 3 0.55 m", "3 Undyed 4–72 31.29 m"]
}

// Cuts the work down at a limit, and reads its totals and then its bobbins.
fn figures_at(tab: BrowserTab, limit: Int) -> List<Text> {
  tab.type("Slit limit", "{limit}")
  tab.click("Cut it down")
  tab.click("By bobbin")
  figures = tab.texts(css(".totals div")) + lines(tab)
  tab.click("Back to the loom")
  figures
}

test "a dot is listed with the yarn for its wrap, and for a hook on each side" {
  set_time_limit(120s)
  tab = open_painting(red_at([(11, 21)]))
  expect figures_at(tab, 4) == [
    "Yarn 32.86 m",
    "Bobbins 3",
    "Hooks 0",
    "1 Undyed 1–21 9.21 m",
    "2 Madder red 21 0.12 m",
    "3 Undyed 21–72 23.53 m",
  ]
  expect figures_at(tab, 0) == [
    "Yarn 32.88 m",
    "Bobbins 3",
    "Hooks 2",
    "1 Undyed 1–21 9.22 m",
    "2 Madder red 21 0.13 m",
    "3 Undyed 21–72 23.53 m",
  ]
}

test "a thin slanting line takes yarn for each of its wraps" {
  tab = open_painting(red_at(slant))
  tab.click("Cut it down")
  expect lines(tab)[1] == "Madder red 1 0.18 m"
  expect tab.texts(css(".totals div"))[0] == "Yarn 32.93 m"
  gestures.save_elsewhere(tab, red_at(slant + [(13, 24)]))
  expect lines(tab)[1] == "Madder red 1 0.16 m"
}

test "both halves of the cloth take yarn for each hook between them" {
  set_time_limit(120s)
  tab = open_painting(red_box(warps: (1, 32), rows: (1, 72)))
  for (limit, hooks, half, whole) in [
    (4, 14, "16.60", "33.20"), (0, 72, "16.95", "33.90"), (24, 2, "16.53", "33.06"),
  ] {
    expect figures_at(tab, limit) == [
      "Yarn {whole} m",
      "Bobbins 2",
      "Hooks {hooks}",
      "1 Madder red 1–72 {half} m",
      "2 Undyed 1–72 {half} m",
    ]
  }
}

test "the lighthouse takes more yarn the more hooks it has" {
  set_time_limit(120s)
  tab = open_loom()
  expect figures_at(tab, 4)[..3] == ["Yarn 42.15 m", "Bobbins 71", "Hooks 17"]
  expect figures_at(tab, 0)[..3] == ["Yarn 45.25 m", "Bobbins 71", "Hooks 267"]
  expect figures_at(tab, 24)[..3] == ["Yarn 41.97 m", "Bobbins 71", "Hooks 0"]
}

test "hooks that slide out of a hem still take their yarn" {
  set_time_limit(120s)
  (top, yarn, hooks) = each((10, "32.97", 4), (70, "33.74", 28))
  expect figures_at(open_painting(red_box(rows: (1, top))), 4)[..3]
    == ["Yarn {yarn} m", "Bobbins 3", "Hooks {hooks}"]
}

fn printed_lines(tab: BrowserTab) -> List<Text> {
  tab.click("Weave along")
  tab.set_printing(true)
  tab.texts(css(".supplies tbody tr"))
}

test "colors are listed longest first, and sorting the list doesn't sort the print" {
  set_time_limit(120s)
  tab = open_loom()
  start_from(tab, "Kilim")
  tab.click("Cut it down")
  expect tab.texts(css(".totals div")) == ["Yarn 43.27 m", "Bobbins 31", "Hooks 0"]
  longest_first: List<Text> = [
    "Madder red 8 15.03 m",
    "Undyed 4 7.20 m",
    "Saxon teal 6 5.13 m",
    "Weld yellow 5 5.02 m",
    "Indigo 2 4.36 m",
    "Onion orange 2 3.67 m",
    "Oak gall black 4 2.86 m",
  ]
  expect lines(tab) == longest_first
  tab.click(css("th button", text: "Yarn"))
  expect lines(tab) == longest_first.sorted()
  expect printed_lines(tab) == longest_first
}

test "colors of the same length keep the shelf's order, in the list and in the print" {
  set_time_limit(120s)
  tab = open_painting(sketch([]))
  tab.click("Box")
  drag(tab, [(1, 1), (32, 72)])
  tab.click("Cut it down")
  expect lines(tab) == ["Undyed 1 16.60 m", "Madder red 1 16.60 m"]
  expect printed_lines(tab) == ["Undyed 1 16.60 m", "Madder red 1 16.60 m"]
}

test "a picked line is let go when the other list is shown" {
  set_time_limit(120s)
  tab = open_loom()
  start_from(tab, "Kilim")
  picked = css("tbody [aria-pressed=true]")
  for button in ["Cut it down", "Trace Madder red"] { tab.click(button) }
  expect tab.count(picked) == 1
  for button in ["By bobbin", "By color"] { tab.click(button) }
  expect tab.count(picked) == 0 and lines(tab).size == 7
}
