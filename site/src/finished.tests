import test_tabs { BrowserTab, TestFile, becomes_true }
import ./weaving/cartoon { Cartoon }
import ./gestures { is_reddish, is_shadowed_wall, nearest_dye, open_loom, open_painting }
import ./pictures { Picture }
import ./weaving/sketches { dye_at, dyed_at, numbered_where, ragged, ragged_dyes }
import ./weaving/tapestry

fn save_picture_from(tab: BrowserTab) -> TestFile {
  earlier = tab.downloads().size
  tab.click("Save a picture")
  expect becomes_true(10s, () => tab.downloads().size == earlier + 1)
  tab.downloads()[earlier]
}

test "the saved picture is of the whole front, whatever is showing" with test_tabs {
  set_time_limit(120s)
  tab = open_loom()
  tab.click("Cut it down")
  first = save_picture_from(tab)
  tab.click("Turn it over")
  tab.click("Trace Indigo")
  second = save_picture_from(tab)
  expect first.name == "tapestry.png" and first == second

  // This is where a PNG file keeps its width and height.
  expect first.body.be32(16) == 1800 and first.body.be32(20) == 1520
}

test "the saved picture mirrors every crossing and slit, and no tail hides one" with test_tabs {
  set_time_limit(120s)
  dots = [11, 22, 33, 44, 55].map(warp => (warp, 21))
  patch = numbered_where((warp, row) => warp <= 12 and 41 <= row <= 46)
  slants = numbered_where((warp, row) => 42 <= row <= 45 and (warp == row - 40 or warp == row - 35))
  painted = dyed_at(dots + slants, :madder, over: dyed_at(patch, :indigo, over: ragged(1)))
  tab = open_painting(painted)
  tab.click("Cut it down")
  picture = Picture(save_picture_from(tab).body)

  // The middle of the painting's bottom left crossing is at (1656, 1328), on the picture's right.
  wrong_crossings = numbered_where((warp, row) => {
    seen = picture.color_at(1680 - 24 * warp, 1344 - 16 * row)
    nearest_dye(seen, among: ragged_dyes) != dye_at(painted, warp, row)
  })

  expect wrong_crossings == []

  // What went over a warp on the back goes under it here. That shades these dyes to 80% or less,
  // which is darker than any fiber on top. A wrapped yarn is on top on both sides.
  woven = tapestry.weave(painted, 4)
  loose = woven.bobbins.filter(bobbin => {
    levels = bobbin.passes.flat_map(
      pass => List.filled_by(pass.width(), at => (pass.left + at + pass.row) % 2)
    )
    Set.of(levels).size == 1
  })

  wraps = loose.flat_map(it => it.passes)
  expect wraps.size > loose.size
  expect Set.of(wraps.map(pass => (pass.left + pass.row) % 2)).size == 2
  wrong_levels = numbered_where((warp, row) => {
    (seen, dye) = (picture.color_at(1680 - 24 * warp, 1344 - 16 * row), dye_at(painted, warp, row))
    is_under = 100 * max(seen.r, seen.b) < 82 * Int(max(dye.red, dye.blue))
    is_under != ((warp + row) % 2 == 0 and not wraps.any(pass => pass.covers(warp - 1, row - 1)))
  })

  expect wrong_levels == []

  // A slit of one row doesn't gape.
  slits = woven.slits().filter(slit => slit.rows > 1)
  wrong_gaps = numbered_where((gap, row) => {
    gapes = is_shadowed_wall(picture.color_at(1668 - 24 * gap, 1344 - 16 * row))
    gapes != slits.any(slit => slit.gap + 1 == gap and slit.bottom < row <= slit.bottom + slit.rows)
  })

  expect slits.size > 100 and wrong_gaps == []
}

test "slits of every length show the wall, and leave a crossing half its width" with test_tabs {
  set_time_limit(120s)

  // The line that's n rows long is on warp 2n + 1, and starts at the bottom edge.
  lines = numbered_where((warp, row) => warp % 2 == 1 and row <= warp / 2 <= 24)
  tab = open_painting(dyed_at(lines, :madder, over: Cartoon(ground: :gall)))
  tab.type("Slit limit", "24")
  tab.click("Cut it down")
  picture = Picture(save_picture_from(tab).body)

  var gapes = List<Int>()
  for rows in 2..=24 {
    // A crossing is 24 pixels wide.
    left = 1644 - 48 * rows
    for row in 1..=rows {
      across = List.filled_by(24, step => picture.color_at(left + step, 1344 - 16 * row))
      expect across.count(is_reddish) >= 12
    }

    middle = List.filled_by(48, step => picture.color_at(left - 12 + step, 1336 - 8 * rows))
    expect is_shadowed_wall(middle[12]) and is_shadowed_wall(middle[36])
    gapes.push(middle.count(is_shadowed_wall))
  }

  // The longer a slit is, the wider it gapes.
  expect gapes == gapes.sorted() and gapes[0] < gapes[22]
}
