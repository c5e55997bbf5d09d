import test_tabs { css }
import ./gestures {
  color_near, drag, dye_shown, is_shadowed_wall, open_loom, open_painting, open_red_box, point,
  save_elsewhere, saved_painting, start_from,
}
import ./weaving/sketches { ragged, sketch }

with test_tabs

test "two tabs share one loom, and neither can undo the other's work" {
  (first, second) = (open_loom(), open_loom())
  drag(first, [(19, 27)])
  point(first, 19, 61)
  first.pointer_down()
  drag(second, [(5, 27)])
  expect first.is_disabled("Undo")
  first.pointer_up()
  for tab in [first, second] {
    expect [(19, 27), (5, 27), (19, 61)].all(((warp, row)) => dye_shown(tab, warp, row) == :madder)
  }
}

test "a tab that slept through another's work catches up before it paints" {
  tab = open_red_box()
  tab.hide()
  save_elsewhere(tab, sketch(["i"]), is_heard: false)
  tab.show()
  drag(tab, [(2, 1)])
  expect saved_painting(tab) == sketch(["ir"])
}

type Change = stroke | fill | press_on_frame | mirror | start_over | undo | redo

// What's saved after a change, and then after an Undo, in a tab that another has just overtaken.
fn saves_after(change: Change, is_heard: Bool) -> (Cartoon, Cartoon) {
  tab = open_painting(sketch(["r"]))
  for button in ["Mirror", "Mirror", "Undo", "Weld yellow"] { tab.click(button) }
  if change == :fill { tab.click("Fill") }
  save_elsewhere(tab, ragged(1), is_heard: is_heard)
  match change {
    :stroke | :fill => drag(tab, [(21, 21)])
    :press_on_frame => drag(tab, [(31, 79)])
    :mirror => tab.click("Mirror")
    :start_over => {
      start_from(tab, "Plain cloth")
      tab.click("Replace it")
    }
    :undo => tab.press("ctrl+z")
    :redo => tab.press("ctrl+shift+z")
  }

  changed = saved_painting(tab)
  tab.press("ctrl+z")
  undone = saved_painting(tab)
  tab.close()
  (changed, undone)
}

test "every change starts from the newest painting, whether or not the tab had heard of it" {
  set_time_limit(5m)
  change = Change.all[each(0..Change.all.size)]
  (changed, undone) = saves_after(change, false)
  expect undone == ragged(1) and (changed, undone) == saves_after(change, true)
}

test "undo goes back 200 changes, and starts afresh after a reload" {
  set_time_limit(5m)
  tab = open_painting(sketch(["rrr", "rrr", "rrr"]))
  for _ in 0..201 { tab.click("Mirror") }
  for _ in 0..199 { tab.press("ctrl+z") }
  tab.click("Undo")
  expect tab.is_disabled("Undo") and tab.is_enabled("Redo")
  expect (dye_shown(tab, 2, 2), dye_shown(tab, 63, 3)) == (:undyed, :madder)

  tab.click("Redo")
  tab.reload()
  expect tab.is_disabled("Undo") and tab.is_disabled("Redo")
}

test "the highest limit, set in one tab, reaches a tapestry that's hanging in another" {
  (hanging, other) = (open_red_box(), open_loom())
  hanging.click("Cut it down")
  expect not is_shadowed_wall(color_near(hanging, 54, 23, right: 6.0))
  other.press_in("Slit limit", "end")
  expect other.is_visible("24 rows")
  expect hanging.texts(css(".totals div"))[2] == "Hooks 0"
  expect is_shadowed_wall(color_near(hanging, 54, 23, right: 6.0))
}
