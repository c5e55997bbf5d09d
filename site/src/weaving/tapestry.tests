import ./sketches { Patch, patchwork, ragged, sketch }

test "plain cloth has no slits and no hooks" {
  cloth = weave(Cartoon(), 0)
  expect cloth.slits().is_empty() and cloth.hooks().is_empty() and cloth.longest_slit() == 0
}

test "a tall edge is hooked, and a short one beside it stays open" {
  cloth = weave(sketch(["r", "r", "r", "r", "r", "rr", "rr", "rr"]), 3)
  expect cloth.hooks() == [Hook { gap: 0, row: 5 }]
  expect cloth.slits() == [
    Slit { gap: 0, bottom: 3, rows: 2 },
    Slit { gap: 0, bottom: 6, rows: 2 },
    Slit { gap: 1, bottom: 0, rows: 3 },
  ]
  expect cloth.longest_slit() == 3
}

test "a seam goes on when the colors beside it change" {
  expect weave(sketch(["r", "i", "y"]), 2).hooks() == [Hook { gap: 0, row: 1 }]
}

test "a slit can be in the last gap, and reach the top" {
  var painted = Cartoon()
  painted.paint([Crossing { warp: 63, row: 70 }, Crossing { warp: 63, row: 71 }], :woad)
  expect weave(painted, 2).slits() == [Slit { gap: 62, bottom: 70, rows: 2 }]
}

test "each crossing is traced to its own bobbin" {
  cloth = weave(sketch(["r.r"]), 4)
  expect [0, 1, 2, 3].map(warp => cloth.bobbin_at(Crossing { warp, row: 0 })) == [0, 1, 2, 3]
}

test "each meeting of two colors is one hook or one row of a slit" (
  patches: List<Patch>,
  limit: SlitLimit,
) {
  painted = patchwork(patches)
  cloth = weave(painted, limit)
  meetings = cartoon.crossings_where(
    (warp, row) => warp > 0 and painted.at(warp - 1, row) != painted.at(warp, row)
  )
  expect cloth.hooks().size + cloth.slits().sum(slit => slit.rows) == meetings.size
  expect cloth.longest_slit() <= limit
}

// Each seam of one gap, as its bottom row and the row above its top.
fn seams_of(painted: Cartoon, gap: Int) -> List<(Int, Int)> {
  var found = List<(Int, Int)>()
  for row in 0..72 {
    if painted.at(gap, row) == painted.at(gap + 1, row) { continue }
    if edit found.last() is some(seam) and seam.1 == row {
      seam.1 += 1
    } else {
      found.push((row, row + 1))
    }
  }

  found
}

test "each seam of a painting has the fewest hooks that will do, evenly spaced and centered" (
  seed: u16,
  limit: SlitLimit,
) {
  painted = ragged(seed)
  hooks = weave(painted, limit).hooks()
  for gap in 0..63 {
    for (bottom, end) in seams_of(painted, gap) {
      rows =
        hooks.filter(hook => hook.gap == gap and bottom <= hook.row < end).map(hook => hook.row)
      expect rows.size == (end - bottom) / (limit + 1)
      for index in 1..rows.size { expect rows[index] - rows[index - 1] == limit + 1 }
      if (rows.first(), rows.last()) is (some(first), some(last)) {
        expect ((first - bottom) - (end - 1 - last)).abs() <= 1
      }
    }
  }
}
