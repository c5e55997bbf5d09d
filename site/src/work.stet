// The work that's on the loom, and the ways to change it.
import extra/undo
import widgets/dialog
import ./weaving/backlog { Backlog }
import ./weaving/cartoon { Cartoon, Crossing, crossings_where }
import ./motion
import ./weaving/patterns { Pattern }
import ./saving
import ./weaving/seams { SlitLimit }
import ./weaving/strokes { Stroke }
import ./weaving/tapestry

live saved = saving.saved_work(on.outside_change: follow_other_tab())

pub var painted = @saved.painting()
pub var unwoven = Backlog()
var history = undo.History<Cartoon>.new(max_steps: 200)

pub live limit = @saved.limit
pub live woven = tapestry.weave(@painted, @limit)
pub live can_undo = @history.can_undo()
pub live can_redo = @history.can_redo()
pub live is_unreadable = @saved.is_unreadable

pub fn add_stroke(stroke: Stroke) {
  reweave(() => @history.change(edit @painted, it => it.paint(stroke.covered(it), stroke.dye)))
}

pub action start_from(pattern: Pattern) {
  skip if running

  if is_own_work() {
    is_agreed = await dialog.confirm(
      "Start from {pattern.label}?",
      detail: "This replaces your painting. Undo can bring it back, but not after a reload.",
      accept: "Replace it",
      decline: "Keep mine",
      is_destructive: true,
    )
    if not is_agreed { return }
  }

  replace_with(pattern.painted())
}

fn is_own_work() -> Bool {
  catch_up()
  Pattern.all.all(pattern => pattern.painted() != @painted)
}

fn replace_with(take picture: Cartoon) {
  reweave(() => @history.change(edit @painted, it => it = copy picture))
}

pub fn mirror() {
  reweave(() => @history.change(edit @painted, it => it = it.mirrored()))
}

pub fn set_limit(rows: SlitLimit) { @saved.set_limit(rows) }

pub fn step_back() { reweave(() => @history.undo(edit @painted)) }

pub fn step_forward() { reweave(() => @history.redo(edit @painted)) }

// The history goes, since Undo would otherwise wipe out what the other tab painted.
fn follow_other_tab() {
  @painted = @saved.painting()
  @history.clear()
}

// A tab that was asleep may not have heard what another one saved.
pub fn catch_up() { @saved.read_again() }

// Changes the painting, saves it, and sends the bobbin to each crossing that has a new color.
fn reweave(change: fn()) {
  catch_up()
  before = copy @painted
  change()
  if @saved.record_edit(before, @painted) {
    queue_up(crossings_where((warp, row) => @painted.at(warp, row) != before.at(warp, row)))
  }
}

fn queue_up(crossings: [Crossing]) {
  if not motion.is_reduced() { @unwoven.add(crossings) }
}

pub fn finish_weaving() { @unwoven = Backlog() }

task weave_at_opening { queue_up(cartoon.all_crossings()) }

task run_bobbin {
  run while not @unwoven.waiting.is_empty()

  await motion.animate(seconds => @unwoven.advance(seconds))
}
