import test_tabs { BrowserTab, css }
import ./weaving/dyes { Dye }
import ./gestures { nearest_dye, open_red_box, point }

with test_tabs

test "the caption says what the yarn under the pointer does" {
  tab = open_red_box()
  point(tab, 12, 20)
  expect tab.texts(css("#crossing")) == ["Row 21: bobbin 2 goes right over warp 13."]
  point(tab, 14, 27)
  expect tab.texts(css("#crossing")) == ["Row 28: bobbin 2 goes left under warp 15, with a hook."]
  point(tab, 15, 27)
  point(tab, 30, 78)
  expect tab.texts(css("#crossing")) == ["Row 28: bobbin 3 goes left over warp 16, with a hook."]
}

// The linen warp is nearest in color to undyed wool.
fn seen_at(tab: BrowserTab, x: F64) -> Dye { nearest_dye(tab.color_at(css("#loupe"), x, 88.0)) }

test "the close-up shows red yarn over one warp, and under the next" {
  tab = open_red_box()
  point(tab, 12, 24)
  expect [172.0, 196.0, 220.0].map(x => seen_at(tab, x)) == [:madder, :madder, :undyed]
  tab.click("Undo")
  expect seen_at(tab, 172.0) == :undyed
}
