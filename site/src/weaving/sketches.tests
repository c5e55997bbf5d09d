// Ways for tests to make cartoons.
import ./cartoon { Cartoon, Crossing }
import ./dyes { Dye }
import ./shapes

// Paints dyes' letters in the bottom left corner of an undyed cartoon. The last line is row 0.
pub fn sketch(lines: [Str]) -> Cartoon {
  var painted = Cartoon()
  for index, line in lines {
    for warp, letter in line.bytes {
      dye = Dye.all.first_where(it => it.letter == Char(letter)) else panic("no such dye")
      painted.paint([Crossing { warp, row: lines.size - 1 - index }], dye)
    }
  }

  painted
}

pub data Patch { from: Crossing, to: Crossing, dye: Dye }

// Overlapping boxes give seams of every length, and areas that split and join.
pub fn patchwork(patches: [Patch]) -> Cartoon {
  var painted = Cartoon()
  for patch in patches {
    painted.paint(shapes.rectangle(patch.from.spot(), patch.to.spot()), patch.dye)
  }

  painted
}
