import ./cartoon { Cartoon }
import ./sketches { ragged, sketch }

fn red_bobbins(lines: [Str]) -> List<Bobbin> {
  wind(passes.divide(sketch(lines))).filter(bobbin => bobbin.dye == :madder)
}

test "plain cloth is woven from one bobbin" {
  wound = wind(passes.divide(Cartoon()))
  expect wound.map(bobbin => bobbin.millimeters()) == [64 * 72 * 7 + 71 * 4 + 100]
}

test "a yarn's length counts its crossings, turns, floats and tails" {
  // It floats one warp at the first turn, on the right, and two at the second, on the left.
  wound = red_bobbins(["..r..", "rrrr.", "rrrrr"])
  expect wound.map(bobbin => bobbin.millimeters()) == [10 * 7 + 2 * 4 + 3 * 6 + 100]
}

test "an area that forks needs a second bobbin" {
  // The first pass ends on the right, so its yarn goes on up the right arm.
  wound = red_bobbins(["r.r", "r.r", "rrr"])
  expect wound.map(bobbin => (bobbin.passes.size, bobbin.last_pass().left)) == [(3, 2), (2, 0)]
}

test "where two arms join, the nearer yarn goes on" {
  expect red_bobbins(["rrr", "r.r"]).map(bobbin => bobbin.passes.size) == [1, 2]
  expect red_bobbins(["rrr", "r.r", "r.r"]).map(bobbin => bobbin.passes.size) == [3, 2]
}

test "a slanting line is one yarn, but areas that don't touch are two" {
  expect red_bobbins(["..r", ".r.", "r.."]).size == 1
  expect red_bobbins(["r..", ".r.", "..r"]).size == 1
  expect red_bobbins(["..r", "r.."]).size == 2
  expect red_bobbins(["r..", "..r"]).size == 2
  expect red_bobbins(["r", ".", "r"]).size == 2
}

test "a thin line is wrapped at each crossing if it moves one warp in every row" {
  expect wraps(red_bobbins(["..r", ".r.", "r.."])).size == 3
  expect wraps(red_bobbins([".r..", "..r.", "...r"])).size == 3
  expect wraps(red_bobbins([".r", "r.", ".r", "r."])).size == 4
  expect wraps(red_bobbins(["..r", "..r", ".r.", "r.."])) == []
  expect wraps(red_bobbins(["..rr", ".r..", "r..."])) == []
}

test "a yarn floats past six warps, but not seven" {
  expect red_bobbins(["r", "rrrrrrr"]).size == 1
  expect red_bobbins(["r", "rrrrrrrr"]).size == 2
}

// A slow weaver who has only the painting and the README, and shares no code with the real one.
data Yarn { passes: List<Pass>, millimeters: Int }

fn weave_by_hand(painted: Cartoon) -> List<Yarn> {
  var yarns = List<Yarn>()
  for row in 0..72 {
    for pass in row_by_hand(painted, row) {
      choices = List.filled_by(yarns.size, index => (float_by_hand(yarns[index], pass), index))
      crossings = pass.right - pass.left + 1
      if choices.filter_map(((float, index)) => (try float, index)).min() is some((float, index)) {
        yarns[index].passes.push(pass)
        yarns[index].millimeters += 4 + 6 * float + 7 * crossings
      } else {
        yarns.push(Yarn { passes: [pass], millimeters: 50 + 7 * crossings + 50 })
      }
    }
  }

  for edit yarn in yarns {
    overs = yarn.passes.flat_map(
      pass => List.filled_by(pass.right - pass.left + 1, at => (pass.left + at + pass.row) % 2 == 0)
    )
    if not (overs.has(true) and overs.has(false)) { yarn.millimeters += 10 * overs.size }
  }

  yarns
}

fn row_by_hand(painted: Cartoon, row: Int) -> List<Pass> {
  var found = List<Pass>()
  for warp in 0..64 {
    dye = painted.at(warp, row)
    if edit found.last() is some(pass) and pass.dye == dye {
      pass.right = warp
    } else {
      found.push(Pass { dye, row, left: warp, right: warp })
    }
  }

  if row % 2 == 0 { found } else { found.reversed() }
}

// This is none if the yarn can't go on to the pass.
fn float_by_hand(yarn: Yarn, pass: Pass) -> Int? {
  below = try yarn.passes.last()
  if below.row != pass.row - 1 or below.dye != pass.dye { return none }
  if pass.right < below.left - 1 or pass.left > below.right + 1 { return none }
  float = (if pass.row % 2 == 0 { pass.left - below.left } else { pass.right - below.right }).abs()
  if float <= 6 { float } else { none }
}

test "each bobbin has the passes and the length that weaving by hand gives" (seed: u16) {
  painted = ragged(seed)
  wound = wind(passes.divide(painted))
  expect wound.map(bobbin => Yarn { passes: bobbin.passes, millimeters: bobbin.millimeters() })
    == weave_by_hand(painted)
}

test "where two yarns are equally near, the older one goes on" {
  // The top pass starts at the middle warp, and each of the others ends one warp from it.
  expect red_bobbins([".r.", "r.r"]).map(bobbin => bobbin.passes.size) == [2, 1]
}
