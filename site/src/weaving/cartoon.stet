// A cartoon is a weaver's word for the picture that a tapestry follows. Here it's the painted grid,
// as it's seen from the back.
import ./dyes { Dye }

pub const warp_count = 64
pub const row_count = 72

// Warps are the upright threads, counted from the left. Rows are counted from the bottom, where
// weaving starts.
pub type Warp = Int where 0 <= it < warp_count
pub type Row = Int where 0 <= it < row_count
pub data Crossing { warp: Warp, row: Row }

pub const top_row: Row = row_count - 1
pub const middle = Crossing { warp: warp_count / 2, row: row_count / 2 }

// A place that's counted as a crossing is, but may be off the cloth, as a stroke can be.
pub data Spot { warp: Int, row: Int }

pub fn Spot.crossing(self) -> Crossing? {
  Crossing { warp: try Warp.of(@warp), row: try Row.of(@row) }
}

pub fn Crossing.spot(self) -> Spot { Spot { warp: @warp, row: @row } }

pub fn Crossing.moved(self, across: Int, up: Int) -> Crossing? {
  Spot { warp: @warp + across, row: @row + up }.crossing()
}

// Where a warp is when the work is seen from its other side.
pub fn opposite(warp: Warp) -> Warp { warp_count - 1 - warp }

pub type Cartoon { dyes: List<Dye> }
  claim @dyes.size == warp_count * row_count

pub fn Cartoon.new(ground: Dye = :undyed) -> Cartoon {
  claim every row in 0..row_count {
    every warp in 0..warp_count { result.at(warp, row) == ground }
  }

  Cartoon { dyes: List.filled(warp_count * row_count, ground) }
}

pub fn Cartoon.at(self, warp: Warp, row: Row) -> Dye { @dyes[row * warp_count + warp] }

pub fn Cartoon.paint(edit self, crossings: [Crossing], dye: Dye) {
  // Every other rule reads the painting by `at`, so this ties them to what was really painted.
  claim every crossing: Crossing {
    @at(crossing.warp, crossing.row)
      == if crossings.has(crossing) { dye } else { (old self).at(crossing.warp, crossing.row) }
  }

  for crossing in crossings { @dyes[crossing.row * warp_count + crossing.warp] = dye }
}

pub fn Cartoon.mirrored(self) -> Cartoon {
  claim every row in 0..row_count {
    every warp in 0..warp_count { result.at(warp, row) == @at(warp_count - 1 - warp, row) }
  }

  Cartoon {
    dyes: List.filled_by(
      @dyes.size,
      index => @at(opposite(index % warp_count), index / warp_count),
    ),
  }
}

// The crossings that pass a test, from the bottom left.
pub fn crossings_where(is_wanted: fn(Warp, Row) -> Bool) -> List<Crossing> {
  var found = List<Crossing>()
  for row in 0..row_count {
    for warp in 0..warp_count {
      if is_wanted(warp, row) { found.push(Crossing { warp, row }) }
    }
  }

  found
}

pub fn all_crossings() -> List<Crossing> { crossings_where((_, _) => true) }

pub fn union(earlier: [Crossing], added: [Crossing]) -> List<Crossing> {
  known = Set.of(earlier)
  earlier + added.filter(crossing => not known.has(crossing))
}
