import ./patterns { Pattern }
import ./sketches { Patch, patchwork, ragged, red_box, sketch }

test "plain cloth has no slits and no hooks" {
  woven = weave(Cartoon(), 0)
  expect woven.slits().is_empty() and woven.hooks().is_empty() and woven.longest_slit() == 0
}

test "a tall edge is hooked, and a short one beside it stays open" {
  woven = weave(sketch(["r", "r", "r", "r", "r", "rr", "rr", "rr"]), 3)
  expect woven.hooks() == [Hook { gap: 0, row: 5 }]
  expect woven.slits() == [
    Slit { gap: 0, bottom: 3, rows: 2 },
    Slit { gap: 0, bottom: 6, rows: 2 },
    Slit { gap: 1, bottom: 0, rows: 3 },
  ]
  expect woven.longest_slit() == 3
}

test "a seam goes on when the colors beside it change" {
  expect weave(sketch(["r", "i", "y"]), 2).hooks() == [Hook { gap: 0, row: 1 }]
}

test "a slit can be in the last gap, and reach the top" {
  var painted = Cartoon()
  painted.paint([Crossing { warp: 63, row: 70 }, Crossing { warp: 63, row: 71 }], :woad)
  expect weave(painted, 2).slits() == [Slit { gap: 62, bottom: 70, rows: 2 }]
}

test "each crossing is traced to its own bobbin" {
  woven = weave(sketch(["r.r"]), 4)
  expect [0, 1, 2, 3].map(warp => woven.bobbin_at(Crossing { warp, row: 0 })) == [0, 1, 2, 3]
}

test "each meeting of two colors is one hook or one row of a slit" (
  patches: List<Patch>,
  limit: SlitLimit,
) {
  painted = patchwork(patches)
  woven = weave(painted, limit)
  meetings = cartoon.crossings_where(
    (warp, row) => warp > 0 and painted.at(warp - 1, row) != painted.at(warp, row)
  )
  expect woven.hooks().size + woven.slits().sum(slit => slit.rows) == meetings.size
  expect woven.longest_slit() <= limit
}

// Each seam of one gap, as its bottom row and the row above its top.
fn seams_of(painted: Cartoon, gap: Int) -> List<(Int, Int)> {
  var found = List<(Int, Int)>()
  for row in 0..72 {
    if painted.at(gap, row) == painted.at(gap + 1, row) { continue }
    if edit found.last() is some(seam) and seam.1 == row {
      seam.1 += 1
    } else {
      found.push((row, row + 1))
    }
  }

  found
}

// A slow model, which centers a seam's hooks and then tries every slide, from the shortest up.
fn modeled_hooks(bottom: Int, end: Int, limit: Int) -> List<Int> {
  count = (end - bottom) / (limit + 1)
  span = (count - 1) * (limit + 1) + 1
  centered =
    List.filled_by(count, index => bottom + (end - bottom - span) / 2 + index * (limit + 1))
  if count == 0 { return centered }
  for distance in 0..end - bottom {
    for slide in [distance, -distance] {
      rows = centered.map(row => row + slide)
      end_slits = [rows[0] - bottom, end - 1 - rows[count - 1]]
      if rows.all(row => 4 <= row + 1 <= 69) and end_slits.all(it => 0 <= it <= limit) {
        return rows
      }
    }
  }

  centered
}

test "each seam has the fewest hooks that will do, evenly spaced, and centered or just off a hem" (
  seed: u16,
  limit: SlitLimit,
) {
  painted = ragged(seed)
  hooks = weave(painted, limit).hooks()
  for gap in 0..63 {
    for (bottom, end) in seams_of(painted, gap) {
      rows = hooks
        .filter(hook => hook.gap == gap and bottom <= hook.row < end)
        .map(hook => Int(hook.row))
      expect rows.size == (end - bottom) / (limit + 1)
      for index in 1..rows.size { expect rows[index] - rows[index - 1] == limit + 1 }
      expect rows == modeled_hooks(bottom, end, limit)
    }
  }
}

test "every seam that fits on the loom is hooked as the model says, at every limit" {
  limit = each(0..=24)
  rows = List.filled_by(72, row => row)
  for bottom in 0..72 {
    for end in bottom + 1..=72 {
      joins = seams.join(rows.map(row => bottom <= row < end), limit)
      expect rows.filter(row => joins[row] == :hooked) == modeled_hooks(bottom, end, limit)
    }
  }
}

// The rows in which a red box is hooked. Its two sides have to agree.
fn hooks_of_box(from: Int, to: Int, limit: SlitLimit) -> List<Int> {
  hooks = weave(red_box(rows: (from, to)), limit).hooks().map(it => (it.gap + 1, it.row + 1))
  rows = hooks.filter(((gap, _)) => gap == 10).map(((_, row)) => row)
  expect hooks == [10, 15].flat_map(gap => rows.map(row => (gap, row)))
  rows
}

test hooks_of_box {
  1, 10, 4  => [4, 9]
  63, 72, 4 => [64, 69]
  1, 8, 3   => [4, 8]
  2, 9, 3   => [4, 8]
  1, 70, 4  => [4, 9, 14, 19, 24, 29, 34, 39, 44, 49, 54, 59, 64, 69]
  21, 30, 4 => [23, 28]
  1, 12, 4  => [4, 9]
}

test "the lighthouse's 17 hooks are where they were before there were hems" {
  hooks = weave(Pattern.lighthouse.painted(), 4).hooks()
  expect hooks.map(hook => (hook.gap + 1, hook.row + 1)) == [
    (10, 25), (26, 25), (43, 21), (43, 26), (43, 31), (44, 36), (44, 41), (44, 46), (44, 51),
    (45, 59), (50, 59), (51, 36), (51, 41), (51, 46), (51, 51), (52, 25), (52, 30),
  ]
}
