import test_tabs { BrowserTab, css, role }
import ./gestures {
  drag, dye_shown, is_outlined, loom, open_loom, open_painting, open_red_box, point, saved_painting,
  steps,
}
import ./weaving/sketches { dyed_at, ragged, red_box, sketch }

with test_tabs

test "a box can be painted, undone and redone with the keys alone" {
  tab = open_loom()
  for key in ["x", "space", "shift+right", "shift+down", "space"] { tab.press_in(loom(), key) }
  expect dye_shown(tab, 35, 35) == :madder and dye_shown(tab, 39, 35) != :madder
  expect tab.has_text(css("#crossing"), "Row 32:") and tab.has_text(css("#crossing"), "warp 38")
  tab.press("ctrl+z")
  expect dye_shown(tab, 35, 35) != :madder
  tab.press("ctrl+shift+z")
  expect dye_shown(tab, 35, 35) == :madder
}

test "Escape or Undo in the middle of a stroke drops that stroke, and no other" {
  tab = open_red_box()
  for key in ["escape", "ctrl+z"] {
    point(tab, 31, 31)
    tab.pointer_down()
    tab.press(key)
    point(tab, 41, 41)
    tab.pointer_up()
    expect (dye_shown(tab, 13, 25), dye_shown(tab, 31, 31)) == (:madder, :undyed)
  }
}

test "leaving the loom lifts a tool that the keyboard had put down" {
  tab = open_loom()
  tab.press_in(loom(), "space")
  tab.press("tab")
  point(tab, 19, 27)
  expect tab.is_enabled("Undo") and dye_shown(tab, 19, 27) == :weld
}

test "no key changes a tapestry that has been cut down" {
  tab = open_red_box()
  tab.click("Cut it down")
  for key in ["ctrl+z", "shift+up", "space", "space"] { tab.press_in(loom(), key) }
  expect tab.texts(css(".totals div"))[1] == "Bobbins 3"
}

test "the help lists the shortcuts, and closes" {
  tab = open_loom()
  tab.click("How it works")
  expect tab.has_text(role(:dialog), "Drop a stroke")
  tab.press("escape")
  expect not tab.is_visible(role(:dialog))
}

test "a click keeps a stroke that the keyboard had begun" {
  tab = open_loom()
  point(tab, 19, 27)
  tab.press_in(loom(), "space")
  drag(tab, [(19, 61)])
  expect dye_shown(tab, 19, 27) == :madder
}

test "each tool's key picks that tool" {
  tab = open_loom()
  for (key, tool) in [("l", "Line"), ("x", "Box"), ("o", "Oval"), ("f", "Fill"), ("b", "Brush")] {
    tab.press_in(loom(), key)
    expect tab.attribute(tool, "aria-pressed") == "true"
  }
}

test "each arrow moves its own way, and stops at the edge of the cloth" {
  tab = open_red_box()
  point(tab, 3, 70)
  steps = [
    ("left", 70, 2), ("up", 71, 2), ("shift+left", 71, 1), ("shift+up", 72, 1), ("right", 72, 2),
    ("down", 71, 2),
  ]
  for (key, row, warp) in steps {
    tab.press_in(loom(), key)
    expect tab.has_text(css("#crossing"), "Row {row}:")
    expect tab.has_text(css("#crossing"), "warp {warp}.")
  }
}

test "a mouse that's nudged doesn't drag the keyboard's brush across the painting" {
  tab = open_loom()
  tab.press_in(loom(), "space")
  point(tab, 19, 27)
  tab.press("space")
  expect (dye_shown(tab, 33, 37), dye_shown(tab, 19, 27)) == (:madder, :weld)
}

test "a fill that's being held doesn't flood a box that Redo brings back" {
  tab = open_red_box()
  for button in ["Undo", "Indigo", "Fill"] { tab.click(button) }
  point(tab, 41, 41)
  for key in ["space", "ctrl+shift+z", "space"] { tab.press_in(loom(), key) }
  expect (dye_shown(tab, 31, 31), dye_shown(tab, 13, 25)) == (:indigo, :madder)
}

test "a reload keeps what the keyboard has painted, though its tool is still down" {
  tab = open_loom()
  for key in ["space", "shift+right", "shift+right"] { tab.press_in(loom(), key) }
  tab.reload()
  expect dye_shown(tab, 39, 37) == :madder
}

test "tabbing to the loom moves the loupe to the middle, where Space will paint" {
  tab = open_loom()
  tab.press_in("How it works", "tab")
  expect tab.has_text(css("#crossing"), "Row 37:") and tab.has_text(css("#crossing"), "warp 33.")
}

test "however the keyboard comes to the loom, Space paints where the outline and the loupe are" {
  set_time_limit(120s)
  tab = open_painting(ragged(1))
  if each(false, true) { point(tab, 8, 51) }
  for button in ["Weld yellow", "Fine"] { tab.click(button) }
  (neighbor, key) = each(("How it works", "tab"), ("Weld yellow", "shift+tab"))
  tab.press_in(neighbor, key)

  caption = tab.texts(css("#crossing"))[0].replace(":", "").replace(",", "").replace(".", "")
  [row, _, warp] = caption.words().list().filter_map(word => word.to_int())
    else panic("a caption has a row, a bobbin and a warp")
  expect is_outlined(tab, warp, row, :fine)

  for next in ["space", "space", "tab"] { tab.press(next) }
  expected = dyed_at([(warp, row)], :weld, over: ragged(1))
  expect saved_painting(tab) == expected and not is_outlined(tab, warp, row, :fine)
}

test "a Space that repeats keeps the tool down, and an arrow with Ctrl doesn't move it" {
  tab = open_painting(sketch([]))
  tab.click("Fine")
  tab.focus(loom())
  tab.key_down("space")
  tab.key_repeat("space")
  tab.key_up("space")
  for key in ["shift+right", "ctrl+up", "space"] { tab.press(key) }
  expect saved_painting(tab) == red_box(warps: (33, 38), rows: (37, 37))
}

// Opens the help, and reads which of the page's shortcuts it lists.
fn listed_keys(tab: BrowserTab) -> List<Text> {
  tab.click("How it works")
  listed = tab.texts(css("dialog dt"))
  tab.press("escape")
  listed
}

test "the help lists the keys of Weave along, and then those of the loom once the work is back" {
  set_time_limit(120s)
  painting_keys: List<Text> = [
    "Brush", "Line", "Box", "Oval", "Fill", "Undo", "Redo", "Drop a stroke",
  ]
  tab = open_painting(sketch([]))
  tab.click("Cut it down")
  expect listed_keys(tab) == painting_keys
  tab.click("Weave along")
  expect listed_keys(tab) == ["Next row", "Previous row"]
  tab.click("Back to the loom")
  expect tab.name_of(loom()) == "The back of the tapestry, on the loom"
  expect listed_keys(tab) == painting_keys
}
