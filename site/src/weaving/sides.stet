// How a tapestry looks from the back, where it's painted, and from the front.
import ./bobbins { yarns_at }
import ./cartoon { Row, Warp, opposite, row_count, warp_count }
import ./passes { Pass }
import ./tapestry { Tapestry }

pub type Side = back | front

pub fn Side.other(self) -> Side {
  claim result != self

  if self == :back { :front } else { :back }
}

pub fn warp_on_back(warp: Warp, side: Side) -> Warp {
  if side == :back { warp } else { opposite(warp) }
}

// Whether the yarn lies on top of a warp, where warps are counted from the left of that side. A
// wrap is on top on both sides, whatever this says.
pub fn is_over(warp: Warp, row: Row, side: Side) -> Bool {
  match side {
    :back => (warp + row) % 2 == 0
    :front => (opposite(warp) + row) % 2 == 1
  }
}

// Yarn goes over and under by turns, along a row and from one row to the next, or the cloth would
// fall apart. What's over on one side is under on the other.
pub proof fn is_plain_weave(warp: Warp, row: Row, side: Side) {
  claim if warp > 0 { is_over(warp, row, side) != is_over(warp - 1, row, side) }
  claim if row > 0 { is_over(warp, row, side) != is_over(warp, row - 1, side) }
  claim is_over(warp, row, side) != is_over(opposite(warp), row, side.other())
}

pub fn seen_from(side: Side, on_back: [Pass]) -> List<Pass> {
  // A picked yarn is drawn from this, without going through `face`.
  claim result.size == on_back.size
  claim every index in 0..on_back.size {
    (pass, seen) = (on_back[index], result[index])
    if side == :back {
      seen == pass
    } else {
      seen.dye == pass.dye
        and seen.row == pass.row
        and seen.left + pass.right == warp_count - 1
        and seen.right + pass.left == warp_count - 1
    }
  }

  var seen = List<Pass>()
  for pass in on_back {
    seen.push(match side {
      :back => pass
      :front => Pass { ..pass, left: opposite(pass.right), right: opposite(pass.left) }
    })
  }

  seen
}

// The yarn that's drawn for one side.
pub fn face(woven: Tapestry, side: Side) -> List<Pass> {
  claim never panics
  claim every row in 0..row_count {
    every warp in 0..warp_count { result.count(pass => pass.covers(warp, row)) == 1 }
  }

  // The back is the painted grid, and the front is its exact mirror image.
  claim every pass in result {
    every warp in pass.left..=pass.right {
      painted_warp = if side == :back { warp } else { warp_count - 1 - warp }
      pass.dye == woven.painted.at(painted_warp, pass.row)
    }
  }

  var seen = List<Pass>()
  for done, bobbin in woven.bobbins {
    invariant every row in 0..row_count {
      every warp in 0..warp_count {
        seen.count(pass => pass.covers(warp, row))
          == yarns_at(woven.bobbins[..done], warp_on_back(warp, side), row)
      }
    }

    seen.append(seen_from(side, bobbin.passes))
  }

  seen
}
