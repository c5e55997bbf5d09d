import test_tabs
import ./gestures { drag, enter_row, heading, loom, open_red_box, saved_painting }
import ./weaving/sketches { red_box }

with test_tabs

test "no drag or key in Weave along changes the painting, and Undo's keys don't move my place" {
  set_time_limit(120s)
  tab = open_red_box()
  for button in ["Mirror", "Undo"] { tab.click(button) }
  if each(false, true) { tab.click("Cut it down") }
  tab.click("Weave along")
  enter_row(tab, "25")
  tab.press("ctrl+z")
  drag(tab, [(30, 10), (40, 40)])
  for key in ["ctrl+shift+z", "space", "shift+right", "space", "ctrl+z"] {
    tab.press_in(loom(), key)
    expect saved_painting(tab) == red_box() and tab.value("Row") == "25"
  }

  for button in ["Back to the loom", "Undo"] { tab.click(button) }
  expect saved_painting(tab) == cartoon.Cartoon()
  tab.click("Weave along")
  expect heading(tab) == "Row 25, going right"
}

test "the arrows don't move my place from the other screens, and nor does a double click" {
  set_time_limit(120s)
  tab = open_red_box()
  if each(false, true) { tab.resize(390, 800) }
  tab.press("up")
  tab.press_in(loom(), "up")
  tab.click("Cut it down")
  tab.press("up")
  tab.double_click("Weave along")
  expect heading(tab) == "Row 1, going right"
  tab.double_click("Back to the loom")
  expect tab.is_visible("Cut it down")
}
