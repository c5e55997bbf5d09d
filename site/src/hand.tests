import test_tabs { BrowserTab }
import ./gestures {
  is_outlined, loom, open_painting, pixel_of, point, save_elsewhere, saved_painting,
}
import ./weaving/sketches { dye_at, ragged, sketch }

with test_tabs

type Device = keyboard | mouse | finger | second_finger

// Takes a device to a crossing of the bottom row, and puts the tool down there.
fn Device.put_down(self, tab: BrowserTab, warp: Int) {
  (x, y) = pixel_of(tab, warp, 1)
  point(tab, warp, 1)
  tab.focus(loom())
  match self {
    :keyboard => tab.press("space")
    :mouse => tab.pointer_down()
    :finger | :second_finger => tab.finger_down(loom(), x, y, finger: Int(self))
  }
}

fn Device.go_five_right(self, tab: BrowserTab, from_warp: Int) {
  (x, y) = pixel_of(tab, from_warp + 5, 1)
  match self {
    :keyboard => tab.press("shift+right")
    :mouse => tab.point_at(loom(), x, y)
    :finger | :second_finger => tab.finger_move(loom(), x, y, finger: Int(self))
  }
}

fn Device.let_go(self, tab: BrowserTab) {
  match self {
    :keyboard => tab.press("space")
    :mouse => tab.pointer_up()
    :finger | :second_finger => tab.finger_up(finger: Int(self))
  }
}

// What a device might do by accident, while another one is painting.
fn Device.wander(self, tab: BrowserTab) {
  (x, y) = pixel_of(tab, 41, 41)
  match self {
    :keyboard => for key in ["shift+up", "space"] { tab.press(key) }
    :mouse => {
      tab.point_at(loom(), x, y)
      tab.hover("Mark")
    }
    :finger | :second_finger => {
      tab.finger_down(loom(), x, y, finger: Int(self))
      tab.finger_move(loom(), x + 40.0, y, finger: Int(self))
      tab.finger_up(finger: Int(self))
    }
  }
}

test "a stroke and its outline follow only the device that began it" {
  set_time_limit(120s)

  // A press takes the tool over from the keyboard, which keys.tests covers.
  (holder, other) = each(
    (Device.keyboard, Device.mouse),
    (Device.mouse, Device.keyboard),
    (Device.mouse, Device.finger),
    (Device.finger, Device.keyboard),
    (Device.finger, Device.mouse),
    (Device.finger, Device.second_finger),
  )
  tab = open_painting(sketch([]))
  tab.click("Fine")
  holder.put_down(tab, 2)
  other.wander(tab)
  expect is_outlined(tab, 2, 1, Width.fine)
  holder.go_five_right(tab, 2)
  holder.let_go(tab)
  expect saved_painting(tab) == sketch([".rrrrrr"]) and not is_outlined(tab, 2, 1, Width.fine)
}

test "each tool gives the same result whether the painting changed before its stroke or during it" {
  set_time_limit(120s)
  tab = open_painting(ragged(1))
  tab.click("Weld yellow")
  tab.click(Tool.all[each(0..Tool.all.size)].label)
  gestures.drag(tab, [(21, 21), (31, 31)])
  expected = saved_painting(tab)
  expect expected != ragged(1)

  save_elsewhere(tab, sketch([]))
  point(tab, 21, 21)
  tab.pointer_down()
  point(tab, 31, 31)
  save_elsewhere(tab, ragged(1))
  for warp in 1..64 by 4 {
    expect gestures.is_bare(tab, warp, 21) == (dye_at(expected, warp, 21) == :weld)
  }

  tab.pointer_up()
  expect saved_painting(tab) == expected
}

// A phone may discard a hidden tab without telling it.
type Leaving = reload | close | hide

test "a stroke that's under way is kept, however the page is left" {
  set_time_limit(120s)
  (holder, leaving) =
    (each(Device.keyboard, Device.mouse), each(Leaving.reload, Leaving.close, Leaving.hide))
  tab = open_painting(sketch([]))
  tab.click("Fine")
  holder.put_down(tab, 2)
  holder.go_five_right(tab, 2)
  match leaving {
    :reload => tab.reload()
    :close => tab.close()
    :hide => tab.hide()
  }

  expect saved_painting(gestures.open_loom()) == sketch([".rrrrrr"])
}
