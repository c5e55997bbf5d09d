import test_tabs
import ./gestures { dye_shown, open_loom, start_from }

with test_tabs

test "starting from another picture can be undone" {
  tab = open_loom()
  start_from(tab, "Plain cloth")
  start_from(tab, "Plain cloth")
  expect dye_shown(tab, 18, 26) == :undyed
  tab.click("Undo")
  expect dye_shown(tab, 18, 26) == :weld and tab.is_disabled("Undo")
}

test "Mirror moves the sun to the other side" {
  tab = open_loom()
  tab.click("Mirror")
  expect (dye_shown(tab, 16, 30), dye_shown(tab, 46, 26)) == (:madder, :weld)
}
