import test_tabs { BrowserTab, wait }
import ./weaving/dyes { Dye }
import ./gestures { drag, dye_shown, is_bare, open_loom, open_painting, point }
import ./weaving/sketches { sketch }

with test_tabs

test "the page weaves its picture from the bottom up, and a stroke once it's lifted" {
  set_time_limit(120s)
  tab = open_loom(is_still: false)
  wait(3s)
  expect not is_bare(tab, 19, 3) and is_bare(tab, 11, 71)

  point(tab, 19, 27)
  tab.pointer_down()
  wait(5s)
  expect is_bare(tab, 19, 27) and not is_bare(tab, 11, 71)
  tab.pointer_up()
  expect is_bare(tab, 20, 26) and not is_bare(tab, 23, 27)
  wait(1s)
  expect not is_bare(tab, 20, 26) and dye_shown(tab, 19, 27) == :madder
}

fn is_above_box(tab: BrowserTab, dye: Dye) -> Bool {
  [62, 64].any(row => List.filled_by(44, step => dye_shown(tab, 11 + step, row)).has(dye))
}

test "the moving bobbin carries the color that it's weaving" {
  set_time_limit(120s)
  dye = each(Dye.madder, Dye.indigo)
  tab = open_painting(sketch([]), is_still: false)
  wait(8s)
  for button in ["Box", dye.label] { tab.click(button) }
  drag(tab, [(11, 21), (50, 60)])
  tab.hover("Mark")

  // The box takes 4.2 seconds. Near the end, the bobbin's yarn is above it, over undyed cloth.
  wait(3.8s)
  expect not is_bare(tab, 31, 51) and (is_bare(tab, 12, 60) or is_bare(tab, 50, 60))
  expect is_above_box(tab, dye)
  wait(2s)
  expect not is_above_box(tab, dye)
}
