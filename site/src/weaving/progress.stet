// How far a weaver has got on a real loom. This keeps the directions that were followed, and not
// the painting, so a woven row is seen to change whatever the cause.
import json { Json }
import ./cartoon { Row, row_count }
import ./directions { Directions, Step }

pub type Progress { woven: List<List<Step>> = [] }
  claim @woven.size < row_count

pub Progress is Json

pub fn Progress.new() -> Progress { Progress {} }

// The row that's being woven. Those below it count as woven.
pub fn Progress.place(self) -> Row { @woven.size }

// The lowest woven row whose directions are no longer those that were followed.
pub fn Progress.changed_row(self, rows: Directions) -> Row? {
  for row in 0..@place() {
    if @woven[row] != rows[row] { return row }
  }

  none
}

// A move would hide a change, so it's refused until that has been accepted.
pub fn Progress.move_to(edit self, row: Row, rows: Directions) {
  if @changed_row(rows) is none { @accept(row, rows) }
}

pub fn Progress.accept(edit self, row: Row, rows: Directions) { @woven = rows[..row] }
