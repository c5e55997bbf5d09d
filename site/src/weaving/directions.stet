// What a weaver does in each row, step by step, as it's seen from the back. wording.stet puts it
// into sentences.
import ./bobbins { Bobbin, goes_over_and_under }
import ./cartoon { Crossing, Row, Warp, opposite, row_count, warp_count }
import ./passes { Pass, runs_right }
import ./sides
import ./tapestry { Tapestry, colors_meet }

// How a yarn comes to a pass: as a new length, by a float from another warp, or by turning around.
pub type Arrival = started | carried(from: Warp) | turned

// How a yarn lies on the first warp of a pass.
pub type Lie = over | under | wrap

// Bobbins are named by their indexes. A step has no length, since that depends on later rows.
pub data Step {
  bobbin: Int,
  pass: Pass,
  arrival: Arrival,
  hooked_to: Int?,
  lie: Lie,
  is_last: Bool,
}

pub type Directions = List<List<Step>> where it.size == row_count

// The bottom row runs right, and the rest go back and forth.
spec fn start_of(pass: Pass) -> Int {
  if pass.row % 2 == 0 { pass.left } else { pass.right }
}

spec fn finish_of(pass: Pass) -> Int {
  if pass.row % 2 == 0 { pass.right } else { pass.left }
}

// How many of its row's crossings are woven before a pass.
spec fn crossings_before(pass: Pass) -> Int {
  if pass.row % 2 == 0 { pass.left } else { warp_count - 1 - pass.right }
}

spec fn gap_before(pass: Pass) -> Int {
  if pass.row % 2 == 0 { pass.left - 1 } else { pass.right }
}

// Whether a step says just what a bobbin does in one of its passes.
spec fn describes(step: Step, bobbin: Bobbin, at: Int) -> Bool {
  start = start_of(step.pass)
  arrives_so = match step.arrival {
    :started => at == 0
    :carried(from) => at > 0 and from == finish_of(bobbin.passes[at - 1]) and from != start
    :turned => at > 0 and start == finish_of(bobbin.passes[at - 1])
  }

  lies_so = match step.lie {
    :over => goes_over_and_under(bobbin) and (start + step.pass.row) % 2 == 0
    :under => goes_over_and_under(bobbin) and (start + step.pass.row) % 2 == 1
    :wrap => not goes_over_and_under(bobbin) and step.pass.left == step.pass.right
  }

  step.pass == bobbin.passes[at]
    and arrives_so
    and lies_so
    and step.is_last == (at == bobbin.passes.size - 1)
}

spec fn is_true_of(step: Step, woven: Tapestry) -> Bool {
  0 <= step.bobbin < woven.bobbins.size and any at in 0..woven.bobbins[step.bobbin].passes.size {
    describes(step, woven.bobbins[step.bobbin], at)
  }
}

// Each step begins where the one before it stopped, and can be hooked only to that one.
spec fn go_in_order(steps: [Step]) -> Bool {
  every index in 0..steps.size {
    step = steps[index]
    if index == 0 {
      crossings_before(step.pass) == 0 and step.hooked_to is none
    } else {
      before = steps[index - 1]
      crossings_before(step.pass) == crossings_before(before.pass) + before.pass.width()
        and (step.hooked_to is none or step.hooked_to == before.bobbin)
    }
  }
}

// The steps make a row's first `done` crossings and the hooks between those, once each, and no
// more.
spec fn make_just(steps: [Step], woven: Tapestry, row: Row, done: Int) -> Bool {
  (from, to) = if row % 2 == 0 { (0, done) } else { (warp_count - done, warp_count) }
  every warp in 0..warp_count {
    steps.count(step => step.pass.covers(warp, row)) == Int(from <= warp < to)
  }
    and every gap in -1..warp_count {
      steps.count(step => step.hooked_to is not none and gap_before(step.pass) == gap)
        == Int(from <= gap < to - 1 and woven.is_hooked(gap, row))
    }
}

pub fn for_weaving(woven: Tapestry) -> Directions {
  // Following the directions makes exactly this tapestry.
  claim every row in 0..row_count { make_just(result[row], woven, row, warp_count) }
  claim every row in 0..row_count { go_in_order(result[row]) }
  claim every row in 0..row_count {
    every step in result[row] { step.pass.row == row and is_true_of(step, woven) }
  }

  List.filled_by(row_count, row => steps_in(woven, row))
}

// No bobbin has two passes in one row.
pub fn most_bobbins(rows: Directions) -> Int {
  rows.map(steps => steps.size).max() else panic("there are rows")
}

fn steps_in(woven: Tapestry, row: Row) -> List<Step> {
  claim make_just(result, woven, row, warp_count)
  claim go_in_order(result)
  claim every step in result { step.pass.row == row and is_true_of(step, woven) }

  var steps = List<Step>(), done = 0
  while done < warp_count {
    invariant 0 <= done <= warp_count and make_just(steps, woven, row, done) and go_in_order(steps)
    invariant done
      == if steps.last() is some(last) {
        crossings_before(last.pass) + last.pass.width()
      } else {
        0
      }

    // Each step stops where the color changes, so the next warp begins a pass.
    invariant if 0 < done < warp_count {
      colors_meet(woven.painted, if row % 2 == 0 { done - 1 } else { warp_count - 1 - done }, row)
    }

    warp = if runs_right(row) { done } else { opposite(done) }
    step = step_at(woven, Crossing { warp, row }, steps.last()?.bobbin)
    done += step.pass.width()
    steps.push(step)
  }

  steps
}

fn step_at(woven: Tapestry, start: Crossing, bobbin_before: Int?) -> Step {
  spec gap = if start.row % 2 == 0 { start.warp - 1 } else { start.warp }
  proved require gap == -1 or gap == warp_count - 1 or colors_meet(woven.painted, gap, start.row)
  claim result.pass.row == start.row and start_of(result.pass) == start.warp
  claim is_true_of(result, woven)

  Crossing { warp, row } = start
  index = woven.bobbin_at(start)
  bobbin = woven.bobbins[index]
  at = bobbin.passes.find_where(pass => pass.covers(warp, row)) else panic("its yarn is there")
  gap_behind = if runs_right(row) { warp - 1 } else { warp }
  Step {
    bobbin: index,
    pass: bobbin.passes[at],
    arrival: arrival_at(bobbin, at),
    hooked_to: if woven.is_hooked(gap_behind, row) { bobbin_before } else { none },
    lie: lie_at(bobbin, start),
    is_last: at == bobbin.passes.size - 1,
  }
}

fn arrival_at(bobbin: Bobbin, at: Int) -> Arrival {
  if at == 0 { return :started }
  left_off = bobbin.passes[at - 1].last_warp()
  if left_off == bobbin.passes[at].first_warp() { :turned } else { :carried(left_off) }
}

fn lie_at(bobbin: Bobbin, crossing: Crossing) -> Lie {
  if bobbin.is_wrapped() { return :wrap }
  if sides.is_over(crossing.warp, crossing.row, :back) { :over } else { :under }
}
