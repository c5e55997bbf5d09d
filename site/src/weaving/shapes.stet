// Which crossings each painting tool covers.
import ./bobbins { row_height, warp_spacing }
import ./cartoon { Cartoon, Crossing, Spot, crossings_where }

// Rows are closer together than warps, so the radius is in millimeters, which keeps a brush round.
pub fn line(from: Spot, to: Spot, radius: F64) -> List<Crossing> {
  (run, rise) = offset(from, to.warp, to.row)
  length_squared = max(run * run + rise * rise, 1.0)
  crossings_where((warp, row) => {
    (x, y) = offset(from, warp, row)
    along = ((x * run + y * rise) / length_squared).clamp(0.0, 1.0)
    (x - along * run).hypot(y - along * rise) <= radius
  })
}

fn offset(from: Spot, warp: Int, row: Int) -> (F64, F64) {
  (F64((warp - from.warp) * warp_spacing), F64((row - from.row) * row_height))
}

pub fn rectangle(from: Spot, to: Spot) -> List<Crossing> {
  crossings_where(
    (warp, row) => is_between(warp, from.warp, to.warp) and is_between(row, from.row, to.row)
  )
}

fn is_between(value: Int, one_end: Int, other_end: Int) -> Bool {
  min(one_end, other_end) <= value <= max(one_end, other_end)
}

// The oval that fits the rectangle with these two corners.
pub fn oval(from: Spot, to: Spot) -> List<Crossing> {
  crossings_where((warp, row) => {
    across = from_middle(warp, from.warp, to.warp)
    across.hypot(from_middle(row, from.row, to.row)) <= 1.0
  })
}

// This is 0 halfway between the ends, and 1 or -1 at their outer edges.
fn from_middle(value: Int, one_end: Int, other_end: Int) -> F64 {
  F64(2 * value - one_end - other_end) / F64((other_end - one_end).abs() + 1)
}

// The area of one color around a crossing. It doesn't leak through a corner.
pub fn area(painted: Cartoon, start: Crossing) -> List<Crossing> {
  dye = painted.at(start.warp, start.row)
  var found = List<Crossing>(), seen = Set.of([start])
  var waiting: List<Crossing> = [start]
  while waiting.pop() is some(crossing) {
    found.push(crossing)
    for (across, up) in [(1, 0), (-1, 0), (0, 1), (0, -1)] {
      next = crossing.moved(across, up) else continue
      if painted.at(next.warp, next.row) == dye and not seen.has(next) {
        seen.add(next)
        waiting.push(next)
      }
    }
  }

  found
}
