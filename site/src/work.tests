import test_tabs { BrowserTab, css, wait }
import ./gestures { color_near, drag, dye_shown, is_shadowed_wall, open_loom, open_red_box }
import ./weaving/sketches { dye_at, ragged, sketch }

with test_tabs

test "the painting and the limit are kept after a reload, and so is an undo" {
  tab = open_red_box()
  drag(tab, [(31, 31), (41, 41)])
  tab.click("Undo")
  tab.type("Slit limit", "9")
  tab.reload()
  expect (dye_shown(tab, 13, 25), dye_shown(tab, 36, 36)) == (:madder, :undyed)
  expect tab.value("Slit limit") == "9"
}

test "what an earlier version saved is taken up, and then gives way to newer work" {
  set_time_limit(120s)
  tab = open_loom()
  tab.store(:local, "painting", "\"{"i".repeat(4608)}\"")
  tab.store(:local, "slit_limit", "9")
  tab.reload()
  expect dye_shown(tab, 19, 27) == :indigo and tab.value("Slit limit") == "9"

  drag(tab, [(19, 27)])
  tab.type("Slit limit", "4")
  tab.reload()
  expect (dye_shown(tab, 19, 27), dye_shown(tab, 31, 31)) == (:madder, :indigo)
  expect tab.value("Slit limit") == "4"
}

test "what can't be read is replaced by the lighthouse" {
  tab = open_loom()
  tab.store(:unsent, "painting", `"moth holes"`)
  tab.store(:unsent, "slit_limit", "-3")
  tab.reload()
  expect dye_shown(tab, 19, 27) == :weld and tab.value("Slit limit") == "4"
}

test "a painting that can't be read is set aside, and not painted over" {
  set_time_limit(120s)

  // A later version of the page might have another dye, or a larger loom.
  unreadable = each("\"{"i".repeat(4607)}z\"", "\"{"i".repeat(5120)}\"", `{"rows":72}`)
  tab = open_loom()
  tab.store(:unsent, "painting", unreadable)
  drag(tab, [(19, 27)])
  expect tab.stored(:unsent, "painting.unread") == unreadable
  expect dye_at(gestures.saved_painting(tab), 19, 27) == :madder
}

test "weaving goes on when nothing can be saved" {
  tab = open_loom()
  tab.set_storage_full(true)
  drag(tab, [(19, 27)])
  tab.type("Slit limit", "9")
  expect dye_shown(tab, 19, 27) == :madder and tab.is_visible("9 rows")
}

test "strokes that couldn't be saved can still be undone, and are saved once there's room" {
  tab = gestures.open_painting(sketch(["i"]))
  tab.click("Fine")
  tab.set_storage_full(true)
  for warp in [2, 3, 4] { drag(tab, [(warp, 1)]) }
  expect tab.has_text(css("body"), "couldn't be saved")
  tab.set_storage_full(false)
  tab.click("Undo")
  expect gestures.saved_painting(tab) == sketch(["irr"])
}

test "two tabs share one loom, and neither can undo the other's work" {
  (first, second) = (open_loom(), open_loom())
  drag(first, [(19, 27)])
  gestures.point(first, 19, 61)
  first.pointer_down()
  drag(second, [(5, 27)])
  expect first.is_disabled("Undo")
  first.pointer_up()
  for tab in [first, second] {
    expect [(19, 27), (5, 27), (19, 61)].all(((warp, row)) => dye_shown(tab, warp, row) == :madder)
  }
}

test "a tab that slept through another's work catches up before it paints" {
  tab = open_red_box()
  tab.hide()
  gestures.save_elsewhere(tab, sketch(["i"]), is_heard: false)
  tab.show()
  drag(tab, [(2, 1)])
  expect gestures.saved_painting(tab) == sketch(["ir"])
}

type Change = stroke | fill | press_on_frame | mirror | start_over | undo | redo

// What's saved after a change, and then after an Undo, in a tab that another has just overtaken.
fn saves_after(change: Change, is_heard: Bool) -> (Cartoon, Cartoon) {
  tab = gestures.open_painting(sketch(["r"]))
  for button in ["Mirror", "Mirror", "Undo", "Weld yellow"] { tab.click(button) }
  if change == :fill { tab.click("Fill") }
  gestures.save_elsewhere(tab, ragged(1), is_heard: is_heard)
  match change {
    :stroke | :fill => drag(tab, [(21, 21)])
    :press_on_frame => drag(tab, [(31, 79)])
    :mirror => tab.click("Mirror")
    :start_over => {
      gestures.start_from(tab, "Plain cloth")
      tab.click("Replace it")
    }
    :undo => tab.press("ctrl+z")
    :redo => tab.press("ctrl+shift+z")
  }

  changed = gestures.saved_painting(tab)
  tab.press("ctrl+z")
  undone = gestures.saved_painting(tab)
  tab.close()
  (changed, undone)
}

test "every change starts from the newest painting, whether or not the tab had heard of it" {
  set_time_limit(5m)
  change = Change.all[each(0..Change.all.size)]
  (changed, undone) = saves_after(change, false)
  expect undone == ragged(1) and (changed, undone) == saves_after(change, true)
}

test "undo goes back 200 changes, and starts afresh after a reload" {
  set_time_limit(5m)
  tab = gestures.open_painting(sketch(["rrr", "rrr", "rrr"]))
  for _ in 0..201 { tab.click("Mirror") }
  for _ in 0..199 { tab.press("ctrl+z") }
  tab.click("Undo")
  expect tab.is_disabled("Undo") and tab.is_enabled("Redo")
  expect (dye_shown(tab, 2, 2), dye_shown(tab, 63, 3)) == (:undyed, :madder)

  tab.click("Redo")
  tab.reload()
  expect tab.is_disabled("Undo") and tab.is_disabled("Redo")
}

test "the highest limit, set in one tab, reaches a tapestry that's hanging in another" {
  (hanging, other) = (open_red_box(), open_loom())
  hanging.click("Cut it down")
  expect not is_shadowed_wall(color_near(hanging, 54, 23, right: 6.0))
  other.press_in("Slit limit", "end")
  expect other.is_visible("24 rows")
  expect hanging.texts(css(".totals div"))[2] == "Hooks 0"
  expect is_shadowed_wall(color_near(hanging, 54, 23, right: 6.0))
}

fn says_unreadable(tab: BrowserTab) -> Bool {
  tab.is_visible("Your saved painting couldn't be read.")
}

test "a painting with one unknown letter gets a message, until I paint" {
  set_time_limit(120s)
  tab = open_loom()
  expect not says_unreadable(tab)
  damaged = "\"?{letters.write(sketches.red_box())[1..]}\""
  tab.store(:unsent, "painting", damaged)
  tab.reload()
  expect dye_shown(tab, 19, 27) == :weld and says_unreadable(tab)
  drag(tab, [(19, 27)])
  expect not says_unreadable(tab) and tab.stored(:unsent, "painting.unread") == damaged
  tab.reload()
  expect dye_shown(tab, 19, 27) == :madder and not says_unreadable(tab)
}

// The first three are in place of the painting, and the last is where earlier versions saved it.
type Damage = too_short | wrong_shape | not_json | earlier_version

fn open_damaged(damage: Damage) -> BrowserTab {
  tab = open_loom()
  match damage {
    :too_short => tab.store(:unsent, "painting", `""`)
    :wrong_shape => tab.store(:unsent, "painting", `{"rows":72}`)
    :not_json => tab.store(:unsent, "painting", "\"iii")
    :earlier_version => tab.store(:local, "painting", "\"{"i".repeat(4607)}?\"")
  }

  tab.reload()
  tab
}

test "the message for any unreadable painting outlasts all that leaves the painting as it is" {
  set_time_limit(5m)
  tab = open_damaged(Damage.all[each(0..Damage.all.size)])
  wait(1m)
  expect says_unreadable(tab)

  // These press on the frame, and paint yellow on the sun.
  for button in ["Fine", "Weld yellow"] { tab.click(button) }
  for crossing in [(31, 79), (19, 27)] { drag(tab, [crossing]) }
  for key in ["ctrl+z", "ctrl+shift+z"] { tab.press(key) }
  gestures.start_from(tab, "Lighthouse")
  tab.type("Slit limit", "9")
  for button in ["Cut it down", "Weave along", "Next row", "Back to the loom"] {
    tab.click(button)
    expect says_unreadable(tab)
  }

  tab.reload()
  expect says_unreadable(tab)
}

test "the message goes at any change to the painting, and Undo doesn't bring it back" {
  set_time_limit(5m)
  tab = open_damaged(each(Damage.not_json, Damage.earlier_version))
  expect says_unreadable(tab)
  match each("from the menu", "in another tab", "with no room") {
    "from the menu" => gestures.start_from(tab, "Kilim")
    "in another tab" => open_loom().click("Mirror")
    else => {
      tab.set_storage_full(true)
      drag(tab, [(19, 27)])
    }
  }

  expect not says_unreadable(tab)
  tab.press("ctrl+z")
  expect not says_unreadable(tab)
}
