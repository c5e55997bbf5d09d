import ../weaving/seams { SlitLimit }
import ../weaving/sketches { ragged, sketch }
import ../weaving/tapestry { weave }

// A red bar that's two warps wide, from x = 66 to 90. Its rows are at y = 664, 656 and 648.
fn red_bar(limit: Int) -> Tapestry { weave(sketch(["rr", "rr", "rr"]), limit) }

test "a yarn turns outward at its right edge, and then at its left" {
  woven = red_bar(4)
  [first, second] = turns(woven, woven.bobbins[0], top_row) else panic("three rows have two turns")
  expect (first.from, first.to) == (Point { x: 86.0, y: 664.0 }, Point { x: 86.0, y: 656.0 })
  expect (second.from, second.to) == (Point { x: 70.0, y: 656.0 }, Point { x: 70.0, y: 648.0 })
  expect first.first_pull.x > 86.0 and second.first_pull.x < 70.0
}

test "tails hang from where a yarn begins and ends" {
  woven = red_bar(4)
  hung_from = tails(woven, woven.bobbins[0], 20.0, top_row).map(tail => tail.from)
  expect hung_from == [Point { x: 70.0, y: 664.0 }, Point { x: 86.0, y: 648.0 }]
}

test "each yarn of a hook reaches across the gap" {
  woven = red_bar(2)
  [red, undyed, ..] = clasp(woven, woven.hooks()[0]) else panic("a hook has two yarns")
  expect red.dye == :madder and red.from.x < 90.0 < red.to.x
  expect undyed.dye == :undyed and undyed.to.x < 90.0 < undyed.from.x
}

test "part of the way up, there are only the turns, hooks and tails of the rows so far" {
  // A tail, then a turn and the two halves of a hook's loop, and then a turn and a tail.
  woven = red_bar(2)
  counts = [0, 1, 2].map(
    row => loose_strands(woven, 20.0, through: row).count(strand => strand.dye == :madder)
  )
  expect counts == [1, 4, 6]
}

test "no strand reaches a row that isn't woven yet" (seed: u16, limit: SlitLimit, through: Row) {
  // A hook's loop rises 4.6 units, and the next row's middle is 8 up.
  highest = 664.0 - 8.0 * F64(through) - 5.0
  strands = loose_strands(weave(ragged(seed), limit), 22.0, through: through)
  expect strands.all(strand => min(strand.from.y, strand.to.y) > highest)
}

// A place on a yarn of one color, in tenths of a unit, so that two can be compared exactly.
data Knot { dye: Dye, x: Int, y: Int }

fn knot(dye: Dye, point: Point) -> Knot {
  [x, y] = [point.x, point.y].map(it => (10.0 * it).round().to_int_clamped()) else panic("two")
  Knot { dye, x, y }
}

// Where a yarn comes into a pass or leaves it, and the gap that's just beyond that.
fn end_of(pass: Pass, is_start: Bool) -> (Knot, Int) {
  y = 6640 - 80 * pass.row
  if is_start == (pass.row % 2 == 0) {
    (Knot { dye: pass.dye, x: 700 + 120 * pass.left, y }, pass.left - 1)
  } else {
    (Knot { dye: pass.dye, x: 740 + 120 * pass.right, y }, pass.right)
  }
}

// Takes up the strands that run on from a knot, end to end, and gives the far end of each.
fn unpick(edit neighbors: Map<Knot, List<Knot>>, start: Knot) -> List<Knot> {
  var path = List<Knot>(), here = start
  while neighbors.get_or_insert(here, []).pop() is some(next) {
    neighbors.get_or_insert(next, []).retain(it => it != here)
    path.push(next)

    // Only a tail drops this far, and its tip may happen to touch that of another.
    if next.y - here.y == 220 { break }
    here = next
  }

  path
}

// Whether a yarn that's followed away from the end of a pass goes straight across the gap there.
fn crosses(gap: Int, from: Knot, to: Knot) -> Bool {
  middle = 780 + 120 * gap
  (from.x < middle) != (to.x < middle) and (to.y - from.y).abs() < 20
}

test "each yarn can be followed from tail to tail, through its hooks, with no strand left over" (
  seed: u16,
  limit: SlitLimit,
) {
  woven = weave(ragged(seed), limit)
  var neighbors = Map<Knot, List<Knot>>()
  for strand in loose_strands(woven, 22.0) {
    (from, to) = (knot(strand.dye, strand.from), knot(strand.dye, strand.to))
    neighbors.get_or_insert(from, []).push(to)
    neighbors.get_or_insert(to, []).push(from)
  }

  for bobbin in woven.bobbins {
    for pass in bobbin.passes {
      for (end, gap) in [end_of(pass, true), end_of(pass, false)] {
        leaving = neighbors.get(end) else panic("nothing leaves the end of a pass")
        expect leaving.map(next => crosses(gap, end, next)) == [woven.is_hooked(gap, pass.row)]
      }
    }

    for index in 1..bobbin.passes.size {
      turn = unpick(edit neighbors, end_of(bobbin.passes[index - 1], false).0)
      expect turn.last() == end_of(bobbin.passes[index], true).0
    }

    for (end, _) in [end_of(bobbin.first_pass(), true), end_of(bobbin.last_pass(), false)] {
      tip = unpick(edit neighbors, end).last() else panic("a yarn has no tail")
      expect tip.y - end.y > 160
    }
  }

  expect neighbors.all((_, others) => others.is_empty())
}
