// What a weaver does in each row, step by step, as it's seen from the back. wording.stet puts it
// into sentences.
import ./bobbins { Bobbin }
import ./cartoon { Crossing, Row, Warp, opposite, row_count, warp_count }
import ./passes { Pass, runs_right }
import ./sides
import ./tapestry { Tapestry }

// How a yarn comes to a pass: as a new length, by a float from another warp, or by turning around.
pub type Arrival = started | carried(from: Warp) | turned

// How a yarn lies on the first warp of a pass.
pub type Lie = over | under | wrap

// Bobbins are named by their indexes. A step has no length, since that depends on later rows.
pub data Step {
  bobbin: Int,
  pass: Pass,
  arrival: Arrival,
  hooked_to: Int?,
  lie: Lie,
  is_last: Bool,
}

pub type Directions = List<List<Step>> where it.size == row_count

pub fn for_weaving(woven: Tapestry) -> Directions {
  List.filled_by(row_count, row => steps_in(woven, row))
}

// No bobbin has two passes in one row.
pub fn most_bobbins(rows: Directions) -> Int {
  rows.map(steps => steps.size).max() else panic("there are rows")
}

fn steps_in(woven: Tapestry, row: Row) -> List<Step> {
  var steps = List<Step>(), done = 0
  while done < warp_count {
    warp = if runs_right(row) { done } else { opposite(done) }
    step = step_at(woven, Crossing { warp, row }, steps.last()?.bobbin)
    done += step.pass.width()
    steps.push(step)
  }

  steps
}

fn step_at(woven: Tapestry, start: Crossing, bobbin_before: Int?) -> Step {
  Crossing { warp, row } = start
  index = woven.bobbin_at(start)
  bobbin = woven.bobbins[index]
  at = bobbin.passes.find_where(pass => pass.covers(warp, row)) else panic("its yarn is there")
  gap_behind = if runs_right(row) { warp - 1 } else { warp }
  Step {
    bobbin: index,
    pass: bobbin.passes[at],
    arrival: arrival_at(bobbin, at),
    hooked_to: if woven.is_hooked(gap_behind, row) { bobbin_before } else { none },
    lie: lie_at(bobbin, start),
    is_last: at == bobbin.passes.size - 1,
  }
}

fn arrival_at(bobbin: Bobbin, at: Int) -> Arrival {
  if at == 0 { return :started }
  left_off = bobbin.passes[at - 1].last_warp()
  if left_off == bobbin.passes[at].first_warp() { :turned } else { :carried(left_off) }
}

fn lie_at(bobbin: Bobbin, crossing: Crossing) -> Lie {
  if bobbin.is_wrapped() { return :wrap }
  if sides.is_over(crossing.warp, crossing.row, :back) { :over } else { :under }
}
