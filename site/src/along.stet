// Weaving along on a real loom: whether that screen is showing, and the weaver's place in it.
import storage
import ./weaving/cartoon { Row }
import ./cutting
import ./weaving/directions
import ./hand
import ./weaving/progress { Progress }
import ./work

live saved = storage.slot<Progress>("progress", Progress(), area: :unsent)

pub var is_open = false

pub live is_painting = not @is_open and not cutting.is_down
pub live rows = directions.for_weaving(work.woven)
pub live place = @saved.value.place()
pub live steps = @rows[@place]

pub fn open() {
  hand.lift()
  work.finish_weaving()
  cutting.return_to_loom()
  @is_open = true
}

pub fn close() { @is_open = false }

pub fn move_by(count: Int) { move(from => from + count) }

pub fn move_to(row: Row) { move(_ => row) }

fn move(destination: fn(Row) -> Int) {
  row = Row.of(destination(@place)) else return
  followed = copy @rows
  @saved.change(it => it.move_to(row, followed))
}
