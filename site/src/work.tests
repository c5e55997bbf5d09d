import test_tabs
import ./gestures { drag, dye_shown, open_loom, open_red_box }

with test_tabs

test "the painting and the limit are kept after a reload, and so is an undo" {
  tab = open_red_box()
  drag(tab, [(30, 30), (40, 40)])
  tab.click("Undo")
  tab.type("Slit limit", "9")
  tab.reload()
  expect (dye_shown(tab, 12, 24), dye_shown(tab, 35, 35)) == (:madder, :undyed)
  expect tab.value("Slit limit") == "9"
}

test "what can't be read is replaced by the lighthouse" {
  tab = open_loom()
  tab.store(:local, "painting", `"moth holes"`)
  tab.store(:local, "slit_limit", "-3")
  tab.reload()
  expect dye_shown(tab, 18, 26) == :weld and tab.value("Slit limit") == "4"
}

test "weaving goes on when nothing can be saved" {
  tab = open_loom()
  tab.set_storage_full(true)
  drag(tab, [(18, 26)])
  tab.type("Slit limit", "9")
  expect dye_shown(tab, 18, 26) == :madder and tab.is_visible("9 rows")
}

test "two tabs share one loom, and neither can undo the other's work" {
  (first, second) = (open_loom(), open_loom())
  drag(first, [(18, 26)])
  gestures.point(first, 18, 60)
  first.pointer_down()
  drag(second, [(4, 26)])
  expect first.is_disabled("Undo")
  first.pointer_up()
  for tab in [first, second] {
    expect [(18, 26), (4, 26), (18, 60)].all(((warp, row)) => dye_shown(tab, warp, row) == :madder)
  }
}
