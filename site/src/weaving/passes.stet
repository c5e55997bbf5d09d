// Divides the painted grid into passes. A pass is one yarn's trip across its own color in one row.
import ./cartoon { Cartoon, Row, Warp, opposite, row_count, warp_count }
import ./dyes { Dye }

pub data Pass { dye: Dye, row: Row, left: Warp, right: Warp } where left <= right

pub fn Pass.width(self) -> Int { @right - @left + 1 }

pub fn Pass.covers(self, warp: Int, row: Int) -> Bool { @row == row and @left <= warp <= @right }

// All the yarns in a row travel the same way, and they come back in the next.
pub fn runs_right(row: Row) -> Bool { row % 2 == 0 }

// How many crossings are woven before this one.
pub fn weaving_order(warp: Warp, row: Row) -> Int {
  row * warp_count + (if runs_right(row) { warp } else { opposite(warp) })
}

pub fn Pass.first_warp(self) -> Warp {
  if runs_right(@row) { @left } else { @right }
}

pub fn Pass.last_warp(self) -> Warp {
  if runs_right(@row) { @right } else { @left }
}

// Whether a pass has the color that was painted, all the way along.
pub spec fn follows(pass: Pass, painted: Cartoon) -> Bool {
  every warp in pass.left..=pass.right { painted.at(warp, pass.row) == pass.dye }
}

// Whether a pass goes on to the edges of its color, so that no area has a slit inside it.
pub spec fn reaches_edges(pass: Pass, painted: Cartoon) -> Bool {
  (pass.left == 0 or painted.at(pass.left - 1, pass.row) != pass.dye)
    and (pass.right == warp_count - 1 or painted.at(pass.right + 1, pass.row) != pass.dye)
}

pub spec fn goes_upward(listed: [Pass]) -> Bool {
  every later in 0..listed.size {
    every earlier in 0..later { listed[earlier].row <= listed[later].row }
  }
}

spec fn covers_all_before(found: [Pass], next_warp: Int, next_row: Int) -> Bool {
  every row in 0..row_count {
    every warp in 0..warp_count {
      is_done = row < next_row or (row == next_row and warp < next_warp)
      found.count(pass => pass.covers(warp, row)) == if is_done { 1 } else { 0 }
    }
  }
}

// Every pass of a cartoon, in the order that they're woven.
pub fn divide(painted: Cartoon) -> List<Pass> {
  claim every row in 0..row_count {
    every warp in 0..warp_count { result.count(pass => pass.covers(warp, row)) == 1 }
  }

  claim every pass in result { follows(pass, painted) and reaches_edges(pass, painted) }
  claim goes_upward(result)

  var found = List<Pass>()
  for row in 0..row_count {
    invariant every pass in found { follows(pass, painted) and reaches_edges(pass, painted) }

    var left = 0
    for right in 0..warp_count {
      invariant 0 <= left <= right and (right < warp_count or left == right)
      invariant covers_all_before(found, left, row)
      invariant every warp in left..right { painted.at(warp, row) == painted.at(right, row) }
      invariant if 0 < left < warp_count { painted.at(left - 1, row) != painted.at(left, row) }

      dye = painted.at(right, row)
      if right == warp_count - 1 or painted.at(right + 1, row) != dye {
        found.push(Pass { dye, row, left, right })
        left = right + 1
      }
    }
  }

  found.sort_by(pass => weaving_order(pass.left, pass.row))
  found
}
