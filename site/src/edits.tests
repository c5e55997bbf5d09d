import test_tabs
import ./gestures { dye_shown, open_loom }

with test_tabs

test "Mirror moves the sun to the other side" {
  tab = open_loom()
  tab.click("Mirror")
  expect (dye_shown(tab, 17, 31), dye_shown(tab, 47, 27)) == (:madder, :weld)
}
