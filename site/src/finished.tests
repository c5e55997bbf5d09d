import test_tabs { becomes_true }
import ./gestures { open_loom }

test "the saved picture is of the whole front, whatever is showing" with test_tabs {
  set_time_limit(120s)
  tab = open_loom()
  tab.click("Cut it down")
  tab.click("Save a picture")
  expect becomes_true(10s, () => tab.downloads().size == 1)
  tab.click("Turn it over")
  tab.click("Trace Indigo")
  tab.click("Save a picture")
  expect becomes_true(10s, () => tab.downloads().size == 2)

  [first, second] = tab.downloads() else panic("there are two")
  expect first.name == "tapestry.png" and first == second

  // This is where a PNG file keeps its width and height.
  expect first.body.be32(16) == 1800 and first.body.be32(20) == 1520
}
