import test_tabs { BrowserTab, css }
import ./weaving/dyes { Dye }
import ./gestures { nearest_dye, open_painting, open_red_box, point }
import ./weaving/sketches { red_at, red_box, slant }

with test_tabs

test "the caption says what the yarn under the pointer does" {
  tab = open_red_box()
  point(tab, 13, 21)
  expect tab.texts(css("#crossing")) == ["Row 21: bobbin 2 goes right over warp 13."]
  point(tab, 15, 28)
  expect tab.texts(css("#crossing")) == ["Row 28: bobbin 2 goes left under warp 15, with a hook."]
  point(tab, 16, 28)
  point(tab, 31, 79)
  expect tab.texts(css("#crossing")) == ["Row 28: bobbin 3 goes left over warp 16, with a hook."]
}

// The linen warp is nearest in color to undyed wool.
fn seen_at(tab: BrowserTab, x: F64) -> Dye { nearest_dye(tab.color_at(css("#loupe"), x, 88.0)) }

test "the close-up shows red yarn over one warp, and under the next" {
  tab = open_red_box()
  point(tab, 13, 25)
  expect [172.0, 196.0, 220.0].map(x => seen_at(tab, x)) == [:madder, :madder, :undyed]
  tab.click("Undo")
  expect seen_at(tab, 172.0) == :undyed
}

// The yarn some way right of and above the loupe's middle, or none where nothing is drawn. In here,
// warps are 48 pixels apart, and rows 32.
fn yarn_near(tab: BrowserTab, right: Int, up: Int) -> Dye? {
  seen = tab.color_at(css("#loupe"), F64(172 + right), F64(88 - up))
  if seen.a == 0 { none } else { nearest_dye(seen) }
}

test "the close-up shows all five of its rows, with over and under alternating up a warp" {
  tab = open_red_box()
  point(tab, 13, 25)
  expect [-64, -32, 0, 32, 64].map(up => yarn_near(tab, 0, up))
    == [:madder, :undyed, :madder, :undyed, :madder]
  point(tab, 13, 29)
  expect [-64, -32, 32, 64].map(up => yarn_near(tab, 24, up))
    == [:madder, :madder, :madder, :undyed]
}

test "the close-up shows two yarns turning back from a slit, in alternate rows" {
  tab = open_red_box()
  tab.type("Slit limit", "10")

  // The slit is 72 pixels right of the middle, and the red yarn is heading for it in this row.
  point(tab, 14, 25)
  between_rows = [-80, -48, -16, 16, 48, 80]
  expect between_rows.map(up => yarn_near(tab, 66, up))
    == [none, :madder, none, :madder, none, :madder]
  expect between_rows.map(up => yarn_near(tab, 78, up))
    == [:undyed, none, :undyed, none, :undyed, none]
}

test "the close-up shows each yarn of a hook across the gap, until a higher limit opens it" {
  tab = open_red_box()
  point(tab, 14, 23)
  expect (yarn_near(tab, 82, 8), yarn_near(tab, 62, -8)) == (:madder, :undyed)
  tab.type("Slit limit", "10")
  expect (yarn_near(tab, 82, 8), yarn_near(tab, 62, -8)) == (none, none)
  expect tab.texts(css("#crossing")) == ["Row 23: bobbin 2 goes right under warp 14."]
}

test "the close-up shows a tail where a yarn begins, and none at the other end of that pass" {
  tab = open_red_box()
  point(tab, 13, 21)
  outward = List.filled_by(8, step => 104 + 4 * step)
  expect outward.any(it => yarn_near(tab, -it, -20) == :madder)
  expect not outward.any(it => yarn_near(tab, it, -20) == :madder)
}

test "until something is pointed at, the loupe looks at a hook, or else at the middle" {
  tab = open_red_box()
  tab.hover("Mark")
  tab.reload()
  expect tab.texts(css("#crossing")) == ["Row 23: bobbin 2 goes right over warp 15, with a hook."]
  tab.type("Slit limit", "10")
  expect tab.texts(css("#crossing")) == ["Row 37: bobbin 1 goes right over warp 33."]
}

test "a dot wraps its warp, whether it would have gone over or under" {
  warp = each(11, 22)
  tab = open_painting(red_at([(warp, 21)]))
  point(tab, warp, 21)
  expect tab.texts(css("#crossing")) == ["Row 21: bobbin 2 wraps warp {warp}."]
  tab.type("Slit limit", "0")
  expect tab.texts(css("#crossing")) == ["Row 21: bobbin 2 wraps warp {warp}, with a hook."]
}

test "two crossings of one warp are one bobbin, with no wrap" {
  tab = open_painting(red_box(warps: (11, 11), rows: (21, 22)))
  point(tab, 11, 21)
  expect tab.texts(css("#crossing")) == ["Row 21: bobbin 2 goes right over warp 11."]
  point(tab, 11, 22)
  expect tab.texts(css("#crossing")) == ["Row 22: bobbin 2 goes left under warp 11."]
}

test "the close-up shows a wrap as a ring, which goes over its warp and behind it" {
  set_time_limit(120s)
  (warp, row) = each((11, 21), (22, 21), (11, 22))
  tab = open_painting(red_at([(warp, row)]))
  point(tab, warp, row)
  expect [(0, 0), (15, 12), (0, 18), (-15, 12)].map(((right, up)) => yarn_near(tab, right, up))
    == [:madder, :madder, :undyed, :madder]

  // A second crossing holds the yarn, so the ring goes.
  tab.click("Fine")
  gestures.drag(tab, [(warp + 1, row), (warp, row)])
  expect [15, -15].all(right => yarn_near(tab, right, 12) != :madder)
}

test "a thin slanting line wraps its warps, until one of its crossings goes under" {
  tab = open_painting(red_at(slant))
  point(tab, 12, 22)
  expect tab.texts(css("#crossing")) == ["Row 22: bobbin 2 wraps warp 12."]
  gestures.save_elsewhere(tab, red_at(slant + [(13, 24)]))
  expect tab.texts(css("#crossing")) == ["Row 22: bobbin 2 goes left over warp 12."]
}

test "the caption and the close-up follow a hook out of the hem" {
  tab = open_painting(red_box(rows: (1, 10)))
  point(tab, 15, 3)
  expect tab.texts(css("#crossing")) == ["Row 3: bobbin 2 goes right over warp 15."]
  point(tab, 15, 4)
  expect tab.texts(css("#crossing")) == ["Row 4: bobbin 2 goes left under warp 15, with a hook."]
  expect (yarn_near(tab, 34, 0), yarn_near(tab, 34, -32)) == (:madder, :undyed)
}
