import test_tabs { BrowserTab, css, wait }
import ./gestures {
  drag, dye_shown, open_loom, open_painting, open_red_box, saved_painting, start_from,
}
import ./weaving/sketches { dye_at, red_box, sketch }

with test_tabs

test "the painting and the limit are kept after a reload, and so is an undo" {
  tab = open_red_box()
  drag(tab, [(31, 31), (41, 41)])
  tab.click("Undo")
  tab.type("Slit limit", "9")
  tab.reload()
  expect (dye_shown(tab, 13, 25), dye_shown(tab, 36, 36)) == (:madder, :undyed)
  expect tab.value("Slit limit") == "9"
}

test "what an earlier version saved is taken up, and then gives way to newer work" {
  set_time_limit(120s)
  tab = open_loom()
  tab.store(:local, "painting", "\"{"i".repeat(4608)}\"")
  tab.store(:local, "slit_limit", "9")
  tab.reload()
  expect dye_shown(tab, 19, 27) == :indigo and tab.value("Slit limit") == "9"

  drag(tab, [(19, 27)])
  tab.type("Slit limit", "4")
  tab.reload()
  expect (dye_shown(tab, 19, 27), dye_shown(tab, 31, 31)) == (:madder, :indigo)
  expect tab.value("Slit limit") == "4"
}

test "what can't be read is replaced by the lighthouse" {
  tab = open_loom()
  tab.store(:unsent, "painting", `"moth holes"`)
  tab.store(:unsent, "slit_limit", "-3")
  tab.reload()
  expect dye_shown(tab, 19, 27) == :weld and tab.value("Slit limit") == "4"
}

test "a painting that can't be read is set aside, and not painted over" {
  set_time_limit(120s)

  // A later version of the page might have another dye, or a larger loom.
  unreadable = each("\"{"i".repeat(4607)}z\"", "\"{"i".repeat(5120)}\"", `{"rows":72}`)
  tab = open_loom()
  tab.store(:unsent, "painting", unreadable)
  drag(tab, [(19, 27)])
  expect tab.stored(:unsent, "painting.unread") == unreadable
  expect dye_at(saved_painting(tab), 19, 27) == :madder
}

test "weaving goes on when nothing can be saved" {
  tab = open_loom()
  tab.set_storage_full(true)
  drag(tab, [(19, 27)])
  tab.type("Slit limit", "9")
  expect dye_shown(tab, 19, 27) == :madder and tab.is_visible("9 rows")
}

test "strokes that couldn't be saved can still be undone, and are saved once there's room" {
  tab = open_painting(sketch(["i"]))
  tab.click("Fine")
  tab.set_storage_full(true)
  for warp in [2, 3, 4] { drag(tab, [(warp, 1)]) }
  expect tab.has_text(css("body"), "couldn't be saved")
  tab.set_storage_full(false)
  tab.click("Undo")
  expect saved_painting(tab) == sketch(["irr"])
}

fn says_unreadable(tab: BrowserTab) -> Bool {
  tab.is_visible("Your saved painting couldn't be read.")
}

test "a painting with one unknown letter gets a message, until I paint" {
  set_time_limit(120s)
  tab = open_loom()
  expect not says_unreadable(tab)
  damaged = "\"?{letters.write(red_box())[1..]}\""
  tab.store(:unsent, "painting", damaged)
  tab.reload()
  expect dye_shown(tab, 19, 27) == :weld and says_unreadable(tab)
  drag(tab, [(19, 27)])
  expect not says_unreadable(tab) and tab.stored(:unsent, "painting.unread") == damaged
  tab.reload()
  expect dye_shown(tab, 19, 27) == :madder and not says_unreadable(tab)
}

// The first three are in place of the painting, and the last is where earlier versions saved it.
type Damage = too_short | wrong_shape | not_json | earlier_version

fn open_damaged(damage: Damage) -> BrowserTab {
  tab = open_loom()
  match damage {
    :too_short => tab.store(:unsent, "painting", `""`)
    :wrong_shape => tab.store(:unsent, "painting", `{"rows":72}`)
    :not_json => tab.store(:unsent, "painting", "\"iii")
    :earlier_version => tab.store(:local, "painting", "\"{"i".repeat(4607)}?\"")
  }

  tab.reload()
  tab
}

test "the message for any unreadable painting outlasts all that leaves the painting as it is" {
  set_time_limit(5m)
  tab = open_damaged(Damage.all[each(0..Damage.all.size)])
  wait(1m)
  expect says_unreadable(tab)

  // These press on the frame, and paint yellow on the sun.
  for button in ["Fine", "Weld yellow"] { tab.click(button) }
  for crossing in [(31, 79), (19, 27)] { drag(tab, [crossing]) }
  for key in ["ctrl+z", "ctrl+shift+z"] { tab.press(key) }
  start_from(tab, "Lighthouse")
  tab.type("Slit limit", "9")
  for button in ["Cut it down", "Weave along", "Next row", "Back to the loom"] {
    tab.click(button)
    expect says_unreadable(tab)
  }

  tab.reload()
  expect says_unreadable(tab)
}

test "the message goes at any change to the painting, and Undo doesn't bring it back" {
  set_time_limit(5m)
  tab = open_damaged(each(Damage.not_json, Damage.earlier_version))
  expect says_unreadable(tab)
  match each("from the menu", "in another tab", "with no room") {
    "from the menu" => start_from(tab, "Kilim")
    "in another tab" => open_loom().click("Mirror")
    else => {
      tab.set_storage_full(true)
      drag(tab, [(19, 27)])
    }
  }

  expect not says_unreadable(tab)
  tab.press("ctrl+z")
  expect not says_unreadable(tab)
}
