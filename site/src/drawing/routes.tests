import ../weaving/sketches { sketch }
import ../weaving/tapestry { weave }

// A red bar that's two warps wide, from x = 66 to 90. Its rows are at y = 664, 656 and 648.
fn red_bar(limit: Int) -> Tapestry { weave(sketch(["rr", "rr", "rr"]), limit) }

test "a yarn turns outward at its right edge, and then at its left" {
  woven = red_bar(4)
  [first, second] = turns(woven, woven.bobbins[0]) else panic("three rows have two turns")
  expect (first.from, first.to) == (Point { x: 86.0, y: 664.0 }, Point { x: 86.0, y: 656.0 })
  expect (second.from, second.to) == (Point { x: 70.0, y: 656.0 }, Point { x: 70.0, y: 648.0 })
  expect first.first_pull.x > 86.0 and second.first_pull.x < 70.0
}

test "tails hang from where a yarn begins and ends" {
  woven = red_bar(4)
  hung_from = tails(woven, woven.bobbins[0], 20.0).map(tail => tail.from)
  expect hung_from == [Point { x: 70.0, y: 664.0 }, Point { x: 86.0, y: 648.0 }]
}

test "each yarn of a hook reaches across the gap" {
  woven = red_bar(2)
  [red, undyed, ..] = clasp(woven, woven.hooks()[0]) else panic("a hook has two yarns")
  expect red.dye == :madder and red.from.x < 90.0 < red.to.x
  expect undyed.dye == :undyed and undyed.to.x < 90.0 < undyed.from.x
}
