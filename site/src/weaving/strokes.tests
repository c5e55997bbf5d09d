import ./sketches { ragged, sketch }

// Paints a red stroke through some (warp, row) points.
fn drawn(
  tool: Tool,
  path: [(Int, Int)],
  width: Width = :fine,
  take over: Cartoon = Cartoon(),
) -> Cartoon {
  points = path.map(((warp, row)) => Spot { warp, row })
  var stroke = Stroke(tool, width, :madder, points[0])
  for point in points[1..] { stroke.move_to(point) }
  over.paint(stroke.covered(over), stroke.dye)
  over
}

test "a dab of the fine brush covers one crossing, and a wider one is round" {
  expect drawn(:brush, [(1, 0)]) == sketch([".r"])
  expect drawn(:brush, [(0, 0)], width: :broad)
    == sketch(["rr", "rrr", "rrr", "rrrr", "rrrr", "rrrr"])
}

test "a brush follows its path, and a line goes straight to where it ends" {
  path = [(0, 0), (0, 2), (3, 2), (3, 0)]
  expect drawn(:brush, path) == sketch(["rrrr", "r..r", "r..r"])
  expect drawn(:line, path) == sketch(["rrrr"])
}

test "a box can be dragged from any corner, and shrinks again" {
  expect drawn(:box, [(3, 1), (9, 9), (1, 0)]) == sketch([".rrr", ".rrr"])
}

test "an oval touches each side of its box" {
  expect drawn(:oval, [(0, 0), (4, 4)]) == sketch([".rrr.", "rrrrr", "rrrrr", "rrrrr", ".rrr."])
}

test "a fill stays in the area where it began, and stops at a slanting line" {
  fence = sketch(["i..", ".i.", "..i"])
  expect drawn(:fill, [(0, 0), (9, 9)], over: fence) == sketch(["i..", "ri.", "rri"])
  expect drawn(:fill, [(5, 5)]) == Cartoon(ground: :madder)
}

test "a quick stroke skips no row and no warp" (from: Crossing, to: Crossing) {
  covered = shapes.line(from.spot(), to.spot(), Width.fine.radius)
  expect Set.of(covered.map(it => it.row)).size == (to.row - from.row).abs() + 1
  expect Set.of(covered.map(it => it.warp)).size == (to.warp - from.warp).abs() + 1
}

test "a stroke that strays off the cloth leaves no smear along its edge" {
  expect drawn(:brush, [(1, 0), (-5, 0), (-5, 2), (1, 2)]) == sketch(["rr", "..", "rr"])
  expect drawn(:fill, [(-1, 0)]) == Cartoon()
}

// Lets yellow, which a ragged painting lacks, soak from one crossing into the color around it.
fn soaked(painted: Cartoon, start: Crossing) -> Cartoon {
  ground = painted.at(start.warp, start.row)
  var wet = painted, reached: List<Crossing> = [start]
  while not reached.is_empty() {
    wet.paint(reached, :weld)
    reached = cartoon.crossings_where((warp, row) => {
      wet.at(warp, row) == ground
        and ((warp > 0 and wet.at(warp - 1, row) == :weld)
          or (warp < 63 and wet.at(warp + 1, row) == :weld)
          or (row > 0 and wet.at(warp, row - 1) == :weld)
          or (row < 71 and wet.at(warp, row + 1) == :weld))
    })
  }

  wet
}

test "a fill covers just what dye would soak into" (seed: u16, start: Crossing) {
  var painted = ragged(seed)
  expected = soaked(painted, start)
  stroke = Stroke(:fill, :fine, :weld, start.spot())
  painted.paint(stroke.covered(painted), stroke.dye)
  expect painted == expected
}
