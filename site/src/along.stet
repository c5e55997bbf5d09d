// Weaving along on a real loom: the directions, the weaver's place in them, and the picked step.
import storage
import ./weaving/cartoon { Row }
import ./weaving/directions { Directions, Step }
import ./weaving/progress { Progress }
import ./screen
import ./work

live saved = storage.slot<Progress>("progress", Progress(), area: :unsent)

pub var picked: Step? = none

pub live rows = directions.for_weaving(work.woven)
pub live place = @saved.value.place()
pub live steps = @rows[@place]
pub live changed_row = @saved.value.changed_row(@rows)

pub fn open() {
  screen.show(:along)
  read_again()
}

pub fn pick(step: Step?) { @picked = step }

task forget_pick {
  restart on screen.showing, @place, work.painted, work.limit

  @picked = none
}

pub fn move_by(count: Int) { move(from => from + count) }

pub fn move_to(row: Row) { move(_ => row) }

// A tab that was asleep may be showing old directions. Those are what the weaver has followed, so
// they're what is kept, and any difference gets a notice.
fn move(destination: fn(Row) -> Int) {
  followed = wake_up() else @rows
  if @changed_row is not none { return }
  row = Row.of(destination(@place)) else return
  @saved.change(it => it.move_to(row, followed))
}

// This accepts only the directions that were showing, and only if no other tab has answered first.
pub fn answer(row: Row) {
  shown = wake_up() else return
  @saved.change(it => it.accept(row, shown))
}

// Reads what other tabs have saved, and gives the directions that this one showed until now. It
// gives none if another tab has moved or answered, since the weaver was then following that tab.
fn wake_up() -> Directions? {
  (shown, known) = (copy @rows, copy @saved.value)
  read_again()
  if @saved.value == known { shown } else { none }
}

fn read_again() {
  work.catch_up()
  @saved.read_again()
}
