// hand.tests has one device disturb another, and test/missed_release.mjs leaves out a release.
import test_tabs
import ./gestures { drag, dye_shown, loom, open_loom, pixel_of, point }

with test_tabs

test "a fine brush paints the chosen yarn on just the crossings that it touches" {
  tab = open_loom()
  tab.click("Weld yellow")
  tab.click("Fine")
  drag(tab, [(5, 3), (11, 3)])
  expect [3, 5, 11, 13].map(warp => dye_shown(tab, warp, 3)) == [:indigo, :weld, :weld, :indigo]
  expect [2, 4].map(row => dye_shown(tab, 8, row)) == [:indigo, :indigo]
}

test "a box shows while it's dragged, and is one step to undo and redo" {
  tab = open_loom()
  tab.click("Box")
  expect tab.is_disabled("Broad") and tab.is_disabled("Undo")
  point(tab, 3, 23)
  tab.pointer_down()
  point(tab, 31, 41)
  expect dye_shown(tab, 19, 27) == :madder
  point(tab, 9, 31)
  tab.pointer_up()
  expect (dye_shown(tab, 5, 27), dye_shown(tab, 19, 27)) == (:madder, :weld)

  tab.click("Undo")
  expect dye_shown(tab, 5, 27) == :onion and tab.is_disabled("Undo")
  tab.click("Redo")
  expect dye_shown(tab, 5, 27) == :madder and tab.is_disabled("Redo")
}

test "a press on the frame paints nothing, and leaves nothing to undo" {
  tab = open_loom()
  drag(tab, [(31, 79)])
  expect tab.is_disabled("Undo")
}

test "a second finger doesn't disturb a stroke" {
  tab = open_loom()
  ((x, y), (other_x, other_y)) = (pixel_of(tab, 5, 27), pixel_of(tab, 19, 27))
  tab.finger_down(loom(), x, y)
  tab.finger_down(loom(), other_x, other_y, finger: 2)
  tab.finger_move(loom(), other_x + 20.0, other_y, finger: 2)
  tab.finger_up(finger: 2)
  expect tab.is_disabled("Undo")
  tab.finger_up()
  expect (dye_shown(tab, 5, 27), dye_shown(tab, 19, 27)) == (:madder, :weld)
}

test "an interrupted touch is wiped away, and the next stroke works" {
  tab = open_loom()
  (x, y) = pixel_of(tab, 19, 27)
  tab.finger_down(loom(), x, y)
  tab.cancel_touch()
  expect dye_shown(tab, 19, 27) == :weld and tab.is_disabled("Undo")
  drag(tab, [(19, 27)])
  expect dye_shown(tab, 19, 27) == :madder
}
