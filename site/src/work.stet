// The work that's on the loom, and the ways to change it.
import extra/undo
import ./cartoon { Cartoon }
import ./patterns { Pattern }
import ./seams { SlitLimit }
import ./strokes { Stroke }
import ./tapestry

pub var painted = Pattern.lighthouse.painted()
pub var limit: SlitLimit = 4
var history = undo.History<Cartoon>.new(max_steps: 200)

pub live woven = tapestry.weave(@painted, @limit)
pub live can_undo = @history.can_undo()
pub live can_redo = @history.can_redo()

pub fn add_stroke(stroke: Stroke) {
  @history.change(edit @painted, it => it.paint(stroke.covered, stroke.dye))
}

pub fn step_back() { @history.undo(edit @painted) }

pub fn step_forward() { @history.redo(edit @painted) }
