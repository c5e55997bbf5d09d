import test_tabs { css }
import ./weaving/cartoon { Cartoon }
import ./gestures { weave_along }
import ./weaving/patterns { Pattern }
import ./weaving/sketches { red_box }

with test_tabs

test "the lighthouse's print has every row and step, whatever my place is, and no controls" {
  set_time_limit(120s)
  place = each(1, 40)
  tab = weave_along(Pattern.lighthouse.painted(), row: place)
  on_screen = gestures.steps(tab)
  expect not tab.is_visible(css(".printout"))
  tab.click("Print the pattern")
  tab.set_printing(true)
  expect tab.texts(css(".supplies p")) == [
    "Slit limit: 4 rows.",
    "Yarn: 42.15 m in all.",
    "At most 9 bobbins in one row.",
    "Warp: 64 lengths of 0.79 m, 50.56 m in all.",
  ]
  expect tab.texts(css(".supplies tbody tr")).size == 12
  expect tab.texts(css(".all-rows h3"))
    == List.filled_by(72, row => "Row {row + 1}, going {["right", "left"][row % 2]}")

  printed = tab.texts(css(".all-rows li"))
  kinds = ["Bobbin", "Start with", "Carry it", "Hook it", "Wrap warp", "It ends here."]
  expect kinds.map(kind => printed.count(it => it.contains(kind))) == [339, 71, 113, 17, 6, 71]
  expect tab.texts(css(".all-rows div:nth-of-type({place}) li")) == on_screen
  expect tab.is_visible(css(".printout")) and not tab.is_visible(css("button, input, canvas, h1"))
}

test "the print follows the painting and the limit, and doesn't answer a notice" {
  set_time_limit(120s)
  tab = weave_along(Cartoon(), row: 26)
  tab.set_printing(true)
  expect tab.is_visible("At most 1 bobbin in one row.")
  gestures.save_elsewhere(tab, red_box())
  expect tab.texts(css(".supplies tbody tr")) == ["Undyed 2 32.46 m", "Madder red 1 0.51 m"]
  tab.store(:unsent, "slit_limit", "1")
  expect tab.is_visible("Slit limit: 1 row.") and not tab.is_visible("Carry on")
  expect tab.texts(css(".all-rows li")).count(step => step.contains("Hook it")) == 10
  tab.set_printing(false)
  tab.click("Print the pattern")
  expect tab.is_visible("Carry on")
}
