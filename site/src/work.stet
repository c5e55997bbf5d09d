// The work that's on the loom, and the ways to change it.
import json
import storage
import extra/undo
import widgets/dialog
import ./weaving/backlog { Backlog }
import ./weaving/cartoon { Cartoon, Crossing, crossings_where }
import ./weaving/letters
import ./motion
import ./weaving/patterns { Pattern }
import ./weaving/seams { SlitLimit }
import ./weaving/strokes { Stroke }
import ./weaving/tapestry

const usual_limit: SlitLimit = 4

// Only this area outlasts a browser that's killed.
live saved_painting = storage.slot<Text>(
  "painting",
  "",
  from_text: readable_letters,
  area: :unsent,
  on.outside_change: follow_other_tab(),
)

live saved_limit = storage.slot<SlitLimit>("slit_limit", usual_limit, area: :unsent)

// Earlier versions of the page saved here. Each of these stands in until the one above has a value.
live earlier_painting = storage.slot<Text>("painting", "", from_text: readable_letters)
live earlier_limit = storage.slot<SlitLimit>("slit_limit", usual_limit)

pub var painted = last_saved()
pub var unwoven = Backlog()
var history = undo.History<Cartoon>.new(max_steps: 200)

pub live limit = @saved_limit.found else @earlier_limit.value
pub live woven = tapestry.weave(@painted, @limit)
pub live can_undo = @history.can_undo()
pub live can_redo = @history.can_redo()

pub live is_unreadable = @saved_painting.found is none
  and (@saved_painting.is_unreadable or @earlier_painting.is_unreadable)

pub fn add_stroke(stroke: Stroke) {
  reweave(() => @history.change(edit @painted, it => it.paint(stroke.covered(it), stroke.dye)))
}

pub action start_from(pattern: Pattern) {
  skip if running

  if is_own_work() {
    is_agreed = await dialog.confirm(
      "Start from {pattern.label}?",
      detail: "This replaces your painting. Undo can bring it back, but not after a reload.",
      accept: "Replace it",
      decline: "Keep mine",
      is_destructive: true,
    )
    if not is_agreed { return }
  }

  replace_with(pattern.painted())
}

fn is_own_work() -> Bool {
  catch_up()
  Pattern.all.all(pattern => pattern.painted() != @painted)
}

fn replace_with(take picture: Cartoon) {
  reweave(() => @history.change(edit @painted, it => it = copy picture))
}

pub fn mirror() {
  reweave(() => @history.change(edit @painted, it => it = it.mirrored()))
}

pub fn set_limit(rows: SlitLimit) { @saved_limit.set(rows) }

pub fn step_back() { reweave(() => @history.undo(edit @painted)) }

pub fn step_forward() { reweave(() => @history.redo(edit @painted)) }

// The slot sets aside what this refuses, as "painting.unread", before it saves over it.
fn readable_letters(saved: Str) -> Text? {
  text = try json.try_decode<Text>(saved)
  if letters.read(text) is none { none } else { text }
}

fn last_saved() -> Cartoon {
  letters.read(@saved_painting.found else @earlier_painting.value) else Pattern.lighthouse.painted()
}

// The history goes, since Undo would otherwise wipe out what the other tab painted.
fn follow_other_tab() {
  @painted = last_saved()
  @history.clear()
}

// A tab that was asleep may not have heard what another one saved.
pub fn catch_up() {
  @saved_painting.read_again()
  @saved_limit.read_again()
}

// Changes the painting, saves it, and sends the bobbin to each crossing that has a new color.
fn reweave(change: fn()) {
  catch_up()
  before = copy @painted
  change()

  // A save would end the message about a painting that can't be read.
  if @is_unreadable and @painted == before { return }
  @saved_painting.set(letters.write(@painted))
  queue_up(crossings_where((warp, row) => @painted.at(warp, row) != before.at(warp, row)))
}

fn queue_up(crossings: [Crossing]) {
  if not motion.is_reduced() { @unwoven.add(crossings) }
}

pub fn finish_weaving() { @unwoven = Backlog() }

task weave_at_opening { queue_up(cartoon.all_crossings()) }

task run_bobbin {
  run while not @unwoven.waiting.is_empty()

  await motion.animate(seconds => @unwoven.advance(seconds))
}
