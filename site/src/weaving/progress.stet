// How far a weaver has got on a real loom. This keeps the directions that were followed, and not
// the painting, so a woven row is seen to change whatever the cause.
import json { Json }
import ./cartoon { Row, row_count }
import ./directions { Directions, Step }

// `rows_back` is how far the weaver's place is below the highest row that they've reached.
pub type Progress { woven: List<List<Step>> = [], rows_back: Int = 0 }
  claim 0 <= @rows_back <= @woven.size < row_count

pub Progress is Json

pub fn Progress.new() -> Progress { Progress {} }

// The highest row that has been reached. Those below it count as woven.
fn Progress.highest(self) -> Row { @woven.size }

// The row whose directions are showing.
pub fn Progress.place(self) -> Row { @highest() - @rows_back }

spec fn Progress.agrees_with(self, rows: Directions) -> Bool {
  every row in 0..@woven.size { @woven[row] == rows[row] }
}

// The lowest woven row whose directions are no longer those that were followed.
pub fn Progress.changed_row(self, rows: Directions) -> Row? {
  claim (result is none) == @agrees_with(rows)
  claim if result is some(changed) {
    changed < @highest()
      and @woven[changed] != rows[changed]
      and every row in 0..changed { @woven[row] == rows[row] }
  }

  for row in 0..@highest() {
    if @woven[row] != rows[row] { return row }
  }

  none
}

// A move would hide a change, so it's refused until that has been accepted.
pub fn Progress.move_to(edit self, row: Row, rows: Directions) {
  claim if (old self).agrees_with(rows) {
    @place() == row and @highest() == max(row, (old self).highest()) and @agrees_with(rows)
  } else {
    identical(self, old self)
  }

  // No move forgets or rewrites a woven row.
  claim every below, steps in old @woven { @woven.get(below) == steps }

  // Whatever is painted later, the notice that it would have brought still comes.
  claim every later: Directions {
    if (old self).changed_row(later) is some(changed) { @changed_row(later) == changed }
  }

  if @changed_row(rows) is not none { return }
  highest = max(row, @highest())
  (@woven, @rows_back) = (rows[..highest], highest - row)
}

pub fn Progress.accept(edit self, row: Row, rows: Directions) {
  claim @place() == row and @highest() == row and @agrees_with(rows)

  (@woven, @rows_back) = (rows[..row], 0)
}
