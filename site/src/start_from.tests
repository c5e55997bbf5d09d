import test_tabs { BrowserTab, css }
import ./gestures {
  drag, dye_shown, open_loom, open_painting, open_red_box, save_elsewhere, saved_painting,
  start_from,
}
import ./weaving/patterns { Pattern }
import ./weaving/sketches { dyed_at }

with test_tabs

test "starting from another picture can be undone" {
  tab = open_loom()
  start_from(tab, "Plain cloth")
  start_from(tab, "Plain cloth")
  expect dye_shown(tab, 19, 27) == :undyed
  tab.click("Undo")
  expect dye_shown(tab, 19, 27) == :weld and tab.is_disabled("Undo")
}

fn is_asking(tab: BrowserTab) -> Bool { tab.is_visible("Replace it") }

fn boxes_shown(tab: BrowserTab) -> List<Bool> {
  [(13, 25), (36, 36)].map(((warp, row)) => dye_shown(tab, warp, row) == :madder)
}

test "Start from asks before it replaces two boxes, and only Replace it does so" {
  set_time_limit(120s)
  tab = open_red_box()
  drag(tab, [(31, 31), (41, 41)])
  tab.click("Undo")
  start_from(tab, "Kilim")
  expect is_asking(tab)
  expect tab.has_text(css("dialog"), "Kilim") and tab.is_focused("Keep mine")
  if each(false, true) { tab.press("escape") } else { tab.click("Keep mine") }
  expect not is_asking(tab) and boxes_shown(tab) == [true, false]
  tab.click("Redo")
  expect boxes_shown(tab) == [true, true]

  start_from(tab, "Kilim")
  tab.reload()
  expect not is_asking(tab) and boxes_shown(tab) == [true, true]

  start_from(tab, "Kilim")
  tab.click("Replace it")
  expect saved_painting(tab) == Pattern.kilim.painted() and dye_shown(tab, 33, 37) == :weld
  tab.click("Undo")
  expect boxes_shown(tab) == [true, true] and tab.is_disabled("Undo")
}

test "Start from doesn't ask on a first visit, but does once the lighthouse is mirrored" {
  set_time_limit(120s)
  tab = open_loom()
  for label in ["Kilim", "Plain cloth", "Lighthouse"] {
    start_from(tab, label)
    expect not is_asking(tab)
  }

  tab.click("Mirror")
  tab.reload()
  start_from(tab, "Plain cloth")
  expect is_asking(tab)
}

// One crossing makes a painting someone's own. It's saved by another tab while this one shows a
// pattern, so a tab that judged by what it had last heard would see nothing to lose.
test "a painting of one's own stays saved until Replace it is pressed, whatever is chosen" {
  set_time_limit(5m)
  (index, is_heard) = (each(0..Pattern.all.size), each(true, false))
  corner = [(1, 1), (64, 1), (1, 72), (64, 72)][index]
  own = dyed_at([corner], :cochineal, over: Pattern.all[index].painted())
  tab = open_loom()
  for chosen in Pattern.all {
    save_elsewhere(tab, own, is_heard: is_heard)
    start_from(tab, chosen.label)
    expect saved_painting(tab) == own
    expect tab.has_text(css("dialog"), chosen.label)

    // This may be the key that chose from the menu, pressed once too often.
    tab.press("enter")
    expect not is_asking(tab) and saved_painting(tab) == own and tab.is_disabled("Undo")
    start_from(tab, chosen.label)
    tab.click("Replace it")
    expect saved_painting(tab) == chosen.painted()
  }
}

test "a painting that there's no room to save is asked about too" {
  tab = open_painting(Pattern.plain.painted())
  tab.set_storage_full(true)
  drag(tab, [(13, 25)])
  start_from(tab, "Kilim")
  expect is_asking(tab)
}

test "no shortcut works behind the question, and what another tab paints meanwhile isn't lost" {
  tab = open_red_box()
  box = saved_painting(tab)
  start_from(tab, "Plain cloth")
  tab.press("ctrl+z")
  expect saved_painting(tab) == box

  save_elsewhere(tab, box.mirrored(), is_heard: each(true, false))
  for button in ["Replace it", "Undo"] { tab.click(button) }
  expect saved_painting(tab) == box.mirrored()
}
