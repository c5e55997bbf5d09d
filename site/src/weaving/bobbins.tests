import ./cartoon { Cartoon }
import ./sketches { sketch }

fn red_bobbins(lines: [Str]) -> List<Bobbin> {
  wind(passes.divide(sketch(lines))).filter(bobbin => bobbin.dye == :madder)
}

test "plain cloth is woven from one bobbin" {
  wound = wind(passes.divide(Cartoon()))
  expect wound.map(bobbin => bobbin.millimeters()) == [64 * 72 * 7 + 71 * 4 + 100]
}

test "a yarn's length counts its crossings, turns, floats and tails" {
  // It floats one warp at the first turn, on the right, and two at the second, on the left.
  wound = red_bobbins(["..r..", "rrrr.", "rrrrr"])
  expect wound.map(bobbin => bobbin.millimeters()) == [10 * 7 + 2 * 4 + 3 * 6 + 100]
}

test "an area that forks needs a second bobbin" {
  // The first pass ends on the right, so its yarn goes on up the right arm.
  wound = red_bobbins(["r.r", "r.r", "rrr"])
  expect wound.map(bobbin => (bobbin.passes.size, bobbin.last_pass().left)) == [(3, 2), (2, 0)]
}

test "where two arms join, the nearer yarn goes on" {
  expect red_bobbins(["rrr", "r.r"]).map(bobbin => bobbin.passes.size) == [1, 2]
  expect red_bobbins(["rrr", "r.r", "r.r"]).map(bobbin => bobbin.passes.size) == [3, 2]
}

test "a slanting line is one yarn, but areas that don't touch are two" {
  expect red_bobbins(["..r", ".r.", "r.."]).size == 1
  expect red_bobbins(["r..", ".r.", "..r"]).size == 1
  expect red_bobbins(["..r", "r.."]).size == 2
  expect red_bobbins(["r..", "..r"]).size == 2
  expect red_bobbins(["r", ".", "r"]).size == 2
}

test "a yarn floats past six warps, but not seven" {
  expect red_bobbins(["r", "rrrrrrr"]).size == 1
  expect red_bobbins(["r", "rrrrrrrr"]).size == 2
}
