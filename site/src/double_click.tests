// test/double_clicks.mjs goes on to try each tool, and a button that goes as soon as it's pressed.
import test_tabs { BrowserTab, css, wait }
import ./gestures { drag, heading, loom, open_loom, open_red_box, saved_painting, start_from }
import ./weaving/sketches { red_box, sketch }

with test_tabs

test "a double click is one press, on each button whose second press would undo or repeat it" {
  set_time_limit(120s)
  tab = open_red_box()
  box = saved_painting(tab)
  tab.double_click("Mirror")
  expect saved_painting(tab) == box.mirrored()

  for button in ["Cut it down", "Turn it over", "Save a picture", "Trace Madder red"] {
    tab.double_click(button)
  }

  expect tab.name_of(loom()) == "The back of the tapestry, hanging up"
  expect tab.attribute("Trace Madder red", "aria-pressed") == "true"
  wait(2s)
  expect tab.downloads().size == 1

  for button in ["Weave along", css(".step")] { tab.double_click(button) }
  expect tab.attribute(css(".step"), "aria-pressed") == "true"
}

test "every quick click counts on the buttons that step through changes or rows" {
  set_time_limit(120s)
  tab = open_red_box()
  tab.double_click("Undo")
  expect tab.is_disabled("Undo")
  tab.double_click("Redo")
  expect tab.is_disabled("Redo")

  tab.click("Weave along")
  for (button, row) in [("Next row", "3"), ("Previous row", "1")] {
    tab.double_click(button)
    expect tab.value("Row") == row
  }
}

test "a double click cuts the work down, and doesn't put it back" {
  tab = open_loom()
  tab.double_click("Cut it down")
  expect tab.name_of(loom()) == "The front of the tapestry, hanging up"
}

test "a double click on Weave along doesn't move my place, and one on Back to the loom stays there" {
  set_time_limit(120s)
  tab = open_red_box()
  if each(false, true) { tab.resize(390, 800) }
  tab.click("Cut it down")
  tab.double_click("Weave along")
  expect heading(tab) == "Row 1, going right"
  tab.double_click("Back to the loom")
  expect tab.is_visible("Cut it down")
}

// Two boxes, of which the second has been undone.
fn open_with_redo() -> BrowserTab {
  tab = open_red_box()
  drag(tab, [(41, 51), (45, 60)])
  tab.click("Undo")
  tab
}

test "a double click on Keep mine or the help's Close paints nothing, and leaves Redo alone" {
  set_time_limit(120s)
  tab = open_with_redo()
  tab.click(each("Brush", "Fill"))
  if each(true, false) {
    start_from(tab, "Kilim")
    tab.double_click("Keep mine")
  } else {
    tab.resize(1440, 900)
    tab.click("How it works")
    tab.double_click("Close")
  }

  expect saved_painting(tab) == red_box()
  tab.click("Redo")
  expect saved_painting(tab) == red_box(warps: (41, 45), rows: (51, 60), over: red_box())
}

test "a double click on Replace it paints nothing, and is one step to undo" {
  set_time_limit(120s)
  tab = open_with_redo()
  tab.click("Brush")
  start_from(tab, "Plain cloth")
  tab.double_click("Replace it")
  expect saved_painting(tab) == sketch([])
  tab.click("Undo")
  expect saved_painting(tab) == red_box()
}
