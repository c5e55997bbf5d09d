// The work that's on the loom, and the ways to change it.
import extra/undo
import ./weaving/cartoon { Cartoon, crossings_where }
import ./moving_bobbin
import ./saving
import ./weaving/seams { SlitLimit }
import ./weaving/strokes { Stroke }
import ./weaving/tapestry

live saved = saving.saved_work(on.outside_change: follow_other_tab())

pub var painted = @saved.painting()
var history = undo.History<Cartoon>.new(max_steps: 200)

pub live limit = @saved.limit
pub live woven = tapestry.weave(@painted, @limit)
pub live can_undo = @history.can_undo()
pub live can_redo = @history.can_redo()
pub live is_unreadable = @saved.is_unreadable

pub fn add_stroke(stroke: Stroke) {
  reweave(() => @history.change(edit @painted, it => it.paint(stroke.covered(it), stroke.dye)))
}

pub fn replace_with(take picture: Cartoon) {
  reweave(() => @history.change(edit @painted, it => it = copy picture))
}

pub fn mirror() {
  reweave(() => @history.change(edit @painted, it => it = it.mirrored()))
}

pub fn set_limit(rows: SlitLimit) { @saved.set_limit(rows) }

pub fn step_back() { reweave(() => @history.undo(edit @painted)) }

pub fn step_forward() { reweave(() => @history.redo(edit @painted)) }

// The history goes, since Undo would otherwise wipe out what the other tab painted.
fn follow_other_tab() {
  @painted = @saved.painting()
  @history.clear()
}

// A tab that was asleep may not have heard what another one saved.
pub fn catch_up() { @saved.read_again() }

// Changes the painting, saves it, and sends the bobbin to each crossing that has a new color.
fn reweave(change: fn()) {
  catch_up()
  before = copy @painted
  change()
  if @saved.record_edit(before, @painted) {
    changed = crossings_where((warp, row) => @painted.at(warp, row) != before.at(warp, row))
    moving_bobbin.send_to(changed)
  }
}
