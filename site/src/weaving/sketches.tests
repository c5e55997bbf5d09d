// Ways for tests to make and read cartoons. A warp or a row that's given as a number counts from 1,
// as it does on the page, and only the code's own types, such as Crossing, count from 0.
import random
import ./cartoon { Cartoon, Crossing }
import ./dyes { Dye }
import ./shapes

// Paints dyes' letters in the bottom left corner of an undyed cartoon. The last line is row 1.
pub fn sketch(lines: [Str]) -> Cartoon {
  var painted = Cartoon()
  for index, line in lines {
    for warp, letter in line.bytes {
      dye = Dye.all.first_where(it => it.letter == Char(letter)) else panic("no such dye")
      painted.paint([Crossing { warp, row: lines.size - 1 - index }], dye)
    }
  }

  painted
}

// The (warp, row) of each crossing that passes a test, from the bottom left.
pub fn numbered_where(is_wanted: fn(Int, Int) -> Bool) -> List<(Int, Int)> {
  cartoon.all_crossings()
    .map(it => (it.warp + 1, it.row + 1))
    .filter(((warp, row)) => is_wanted(warp, row))
}

pub fn dye_at(painted: Cartoon, warp: Int, row: Int) -> Dye { painted.at(warp - 1, row - 1) }

// Paints some (warp, row) crossings.
pub fn dyed_at(crossings: [(Int, Int)], dye: Dye, take over: Cartoon = Cartoon()) -> Cartoon {
  over.paint(crossings.map(((warp, row)) => Crossing { warp: warp - 1, row: row - 1 }), dye)
  over
}

pub fn red_at(crossings: [(Int, Int)]) -> Cartoon { dyed_at(crossings, :madder) }

pub const slant: List<(Int, Int)> = [(11, 21), (12, 22), (13, 23)]

// The first and last warps and rows of the box that most tests use.
pub const box_warps = (11, 15)
pub const box_rows = (21, 30)

pub fn red_box(
  warps: (Int, Int) = box_warps,
  rows: (Int, Int) = box_rows,
  take over: Cartoon = Cartoon(),
) -> Cartoon {
  inside = numbered_where((warp, row) => warps.0 <= warp <= warps.1 and rows.0 <= row <= rows.1)
  dyed_at(inside, :madder, over: over)
}

pub data Patch { from: Crossing, to: Crossing, dye: Dye }

// Overlapping boxes give seams of every length, and areas that split and join.
pub fn patchwork(patches: [Patch]) -> Cartoon {
  var painted = Cartoon()
  for patch in patches {
    painted.paint(shapes.rectangle(patch.from.spot(), patch.to.spot()), patch.dye)
  }

  painted
}

pub const ragged_dyes = [Dye.undyed, :madder, :indigo]

// Each row is the one below with two stretches repainted, in one of just three colors. That covers
// the loom with areas that fork, join and touch at corners, and with floats of every length.
pub fn ragged(seed: u16) -> Cartoon {
  var rng = random.new(seed), painted = Cartoon(), line = [Dye.undyed; 64]
  for row in 0..72 {
    for _ in 0..2 {
      (left, dye) = (rng.below(70) - 6, ragged_dyes[rng.below(3)])
      for warp in max(left, 0)..=min(left + rng.below(10), 63) { line[warp] = dye }
    }

    for warp, dye in line { painted.paint([Crossing { warp, row }], dye) }
  }

  painted
}

// Each crossing has one of three colors, at random.
pub fn speckled() -> Cartoon {
  var rng = random.new(1), painted = Cartoon()
  for crossing in cartoon.all_crossings() { painted.paint([crossing], ragged_dyes[rng.below(3)]) }
  painted
}
