import random
import test_tabs { TabStorageArea, css }
import ./gestures { loom, open_loom, pixel_of }

with test_tabs

test "both screens fit a phone, and cutting down scrolls to the tapestry" {
  tab = open_loom()
  tab.resize(360, 560)
  expect not tab.overflows_horizontally(css("html"))
  tab.click("Mark")
  expect tab.bounding_box(loom()).y < -10.0
  tab.click("Cut it down")
  expect tab.bounding_box(loom()).y > -1.0
  tab.click("By bobbin")
  expect not tab.overflows_horizontally(css("html, .scroller"))
}

test "on a phone, Cut it down doesn't cover the loupe, or the tools" {
  tab = open_loom()
  tab.resize(390, 800)
  expect not tab.bounding_box("Cut it down").overlaps(tab.bounding_box(css("#loupe")))
  (tools, button) = (tab.bounding_box(css(".tools")), tab.bounding_box("Cut it down"))
  expect tools.y + tools.height <= button.y and button.y + button.height <= 800.0
}

test "on a phone, Undo is on the first screen, and nothing peeks out below Cut it down" {
  tab = open_loom()
  tab.resize(390, 800)
  (undo, bar) = (tab.bounding_box("Undo"), tab.bounding_box(css(".main-steps")))
  expect undo.y + undo.height <= bar.y
  expect (bar.x, bar.width, bar.y + bar.height) == (0.0, 390.0, 800.0)
}

test "on a phone, the loom, the loupe and its caption are in full view together" {
  set_time_limit(120s)
  (width, height) = each((390, 800), (360, 640), (430, 930))
  tab = open_loom()
  tab.resize(width, height)
  if each(false, true) {
    for button in ["Cut it down", "Back to the loom"] { tab.click(button) }
  }

  gestures.drag(tab, [(19, 27)])
  everything = tab.bounding_boxes(css("canvas, figcaption, h1, p, fieldset, button, input, label"))
  for part in [loom(), css("#loupe"), css("#crossing")] {
    box = tab.bounding_box(part)
    expect box.x >= 0.0 and box.x + box.width <= F64(width)

    // Scrolling stops at a whole pixel.
    expect box.y > -1.0 and box.y + box.height <= F64(height)
    expect everything.filter(other => other.overlaps(box)) == [box]
  }
}

test "all the controls fit a small laptop" {
  tab = open_loom()
  tab.resize(1366, 640)
  last = tab.bounding_box("Cut it down")
  expect last.y + last.height <= 640.0
}

test "the front mirrors a painting that's as busy as can be, crossing for crossing" {
  set_time_limit(120s)
  var rng = random.new(1)
  letters = List.filled_by(64 * 72, _ => if rng.below(2) == 0 { "." } else { "i" })
  tab = open_loom()
  tab.store(:unsent, "painting", "\"{letters.join("")}\"")
  tab.click("Cut it down")
  for row in [1, 72] {
    for warp in 1..=64 {
      (x, y) = pixel_of(tab, warp, row)
      expect (tab.color_at(loom(), x, y).r > 120) == (letters[row * 64 - warp] == ".")
    }
  }
}

test "nothing that's done at random makes the page panic" {
  set_time_limit(120s)
  open_loom().run_random_steps(40)
}

test "all that the page saves is in the one area that outlasts a crash" {
  set_time_limit(120s)
  tab = gestures.open_red_box()
  tab.type("Slit limit", "9")
  for button in ["Weave along", "Next row", "Back to the loom"] { tab.click(button) }
  tab.run_random_steps(20)
  other_areas = TabStorageArea.all.filter(area => area != :unsent)
  expect other_areas.flat_map(area => tab.stored_keys(area)) == []
  expect tab.stored_keys(:unsent) == ["painting", "progress", "slit_limit"]
}
