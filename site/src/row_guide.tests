import test_tabs { BrowserTab, css }
import ./weaving/cartoon { Cartoon }
import ./gestures { enter_row, heading, loom, steps, weave_along }
import ./weaving/patterns { Pattern }

with test_tabs

test "plain cloth starts its one bobbin in row 1, and ends it in row 72" {
  set_time_limit(120s)
  tab = weave_along(Cartoon())
  expect heading(tab) == "Row 1, going right" and tab.is_disabled("Previous row")
  expect steps(tab) == ["Bobbin 1, Undyed. Start with 32.64 m. Weave warps 1 to 64, starting over."]
  enter_row(tab, "72")
  expect steps(tab) == ["Bobbin 1, Undyed. Weave warps 64 to 1, starting over. It ends here."]
  expect tab.is_disabled("Next row")
  for typed in ["0", "73", "2.5", "", "-3", "1e1", "7a", "99999999999999999999"] {
    enter_row(tab, typed)
    expect heading(tab) == "Row 72, going left" and tab.value("Row") == "72"
  }

  tab.reload()
  expect tab.is_visible("Cut it down")
  tab.click("Weave along")
  expect heading(tab) == "Row 72, going left"
}

test "the buttons and the arrows move one row, and stop at each end" {
  set_time_limit(120s)
  tab = weave_along(Cartoon())
  for (key, row) in [("down", "1"), ("up", "2"), ("up", "3"), ("left", "3"), ("down", "2")] {
    tab.press(key)
    expect tab.value("Row") == row
  }

  for (target, row) in [(loom(), "3"), ("Row", "4")] {
    tab.press_in(target, "up")
    expect tab.value("Row") == row
  }

  tab.click("Previous row")
  expect heading(tab) == "Row 3, going right"

  // The arrows go on working once the button that has the focus is disabled.
  enter_row(tab, "71")
  tab.click("Next row")
  for (key, row) in [("up", "72"), ("down", "71")] {
    tab.press(key)
    expect tab.value("Row") == row
  }
}

fn shows_step(tab: BrowserTab, index: Int) -> Bool {
  (list, step) = (tab.bounding_box(css(".steps")), tab.bounding_boxes(css(".steps li"))[index])
  bottom = min(list.y + list.height, tab.bounding_box(css(".main-steps")).y)

  // Scrolling stops at a whole pixel.
  step.y > list.y - 1.0 and step.y + step.height < bottom + 1.0
}

test "Next row stays put, in view with the loom and the first step, and the steps scroll" {
  set_time_limit(120s)
  (width, height) = each((390, 800), (1366, 640))
  tab = gestures.open_painting(Pattern.kilim.painted())
  tab.resize(width, height)
  for button in ["Mark", "Weave along"] { tab.click(button) }
  (next, stage) = (tab.bounding_box("Next row"), tab.bounding_box(loom()))
  for box in [next, stage] { expect box.y >= 0.0 and box.y + box.height <= F64(height) }
  expect not next.overlaps(stage) and not tab.overflows_horizontally(css("html"))
  for _ in 1..11 {
    tab.click("Next row")
    expect tab.bounding_box("Next row") == next and shows_step(tab, 0)
  }

  expect steps(tab).size == 15
  for index in 0..15 {
    if not shows_step(tab, index) { tab.scroll_by(css(".steps"), 0.0, 100.0) }
    expect shows_step(tab, index)
  }

  expect (tab.bounding_box("Next row"), tab.bounding_box(loom())) == (next, stage)
  tab.click("Next row")
  expect shows_step(tab, 0)
}

test "the Row field takes a number with spaces around it, or zeros before it" {
  tab = weave_along(Cartoon())
  enter_row(tab, " 12 ")
  expect heading(tab) == "Row 12, going left"
  enter_row(tab, "007")
  expect heading(tab) == "Row 7, going right" and tab.value("Row") == "7"
}
