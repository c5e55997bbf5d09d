// Where a yarn goes between its passes: its turns, its hooks, any wrap and its two loose tails.
import ../weaving/bobbins { Bobbin }
import ../weaving/cartoon { Row, top_row }
import ../weaving/dyes { Dye }
import ../weaving/passes { Pass, runs_right }
import ../weaving/tapestry { Hook, Tapestry }
import ./layout { row_y, warp_x, wobble }

pub data Point { x: F64, y: F64 }

// A piece of yarn, in the shape of a cubic Bézier curve.
pub data Strand { dye: Dye, from: Point, first_pull: Point, second_pull: Point, to: Point }

// One end of a pass. `outward` and `onward` are each 1 or -1. They point past that end, and toward
// the row that the yarn goes on to or came from.
data End { middle: Point, outward: F64, onward: F64, is_hooked: Bool }

fn End.new(woven: Tapestry, warp: Int, row: Int, is_right: Bool) -> End {
  End {
    middle: Point { x: warp_x(warp), y: row_y(row) },
    outward: if is_right { 1.0 } else { -1.0 },
    onward: if is_right == runs_right(row) { -1.0 } else { 1.0 },
    is_hooked: woven.is_hooked(if is_right { warp } else { warp - 1 }, row),
  }
}

fn start_of(woven: Tapestry, pass: Pass) -> End {
  End(woven, pass.first_warp(), pass.row, not runs_right(pass.row))
}

fn finish_of(woven: Tapestry, pass: Pass) -> End {
  End(woven, pass.last_warp(), pass.row, runs_right(pass.row))
}

fn End.at(self, out: F64, along: F64) -> Point {
  Point { x: @middle.x + out * @outward, y: @middle.y + along * @onward }
}

// Where the yarn comes free, and a point that it's heading for. After a hook, it's on its way back.
fn End.exit(self) -> (Point, Point) {
  if @is_hooked { (@at(6.2, 4.6), @at(5.4, 5.8)) } else { (@at(2.0, 0.0), @at(5.5, 0.0)) }
}

// All that lies on the back of the cloth once it's woven up through a row, in the order to draw it.
// A tail hangs by `tail_drop`, in the stage's units.
pub fn loose_strands(woven: Tapestry, tail_drop: F64, through: Row = top_row) -> List<Strand> {
  begun = woven.bobbins.filter(bobbin => bobbin.first_pass().row <= through)
  begun.flat_map(bobbin => turns(woven, bobbin, through))
    + woven.hooks().filter(hook => hook.row <= through).flat_map(hook => clasp(woven, hook))
    + begun.flat_map(bobbin => tails(woven, bobbin, tail_drop, through))
}

fn turns(woven: Tapestry, bobbin: Bobbin, through: Row) -> List<Strand> {
  List.filled_by(bobbin.passes.count(pass => pass.row <= through) - 1, index => {
    (from, first_pull) = finish_of(woven, bobbin.passes[index]).exit()
    (to, second_pull) = start_of(woven, bobbin.passes[index + 1]).exit()
    Strand { dye: bobbin.dye, from, first_pull, second_pull, to }
  })
}

fn tails(woven: Tapestry, bobbin: Bobbin, drop: F64, through: Row) -> List<Strand> {
  var ends: List<End> = [start_of(woven, bobbin.first_pass())]
  if bobbin.last_pass().row <= through { ends.push(finish_of(woven, bobbin.last_pass())) }
  ends.map(end => {
    (from, first_pull) = end.exit()
    sway = 0.4 * drop * wobble((from.x + 7.0 * from.y).to_int_clamped())
    second_pull = Point { x: first_pull.x - sway / 2.0, y: from.y + drop / 2.0 }
    to = Point { x: first_pull.x + sway, y: from.y + drop }
    Strand { dye: bobbin.dye, from, first_pull, second_pull, to }
  })
}

// A hook is two loops that pass through each other. Drawn in this order, each is on top once.
fn clasp(woven: Tapestry, hook: Hook) -> List<Strand> {
  (left_out, left_back) = loop_from(woven, hook.gap, hook.row, true)
  (right_out, right_back) = loop_from(woven, hook.gap + 1, hook.row, false)
  [left_out, right_out, right_back, left_back]
}

fn loop_from(woven: Tapestry, warp: Int, row: Int, is_right: Bool) -> (Strand, Strand) {
  end = End(woven, warp, row, is_right)
  (dye, tip) = (woven.painted.at(warp, row), end.at(8.6, 0.5))
  (
    Strand {
      dye,
      from: end.at(2.0, 0.0),
      first_pull: end.at(4.0, -2.5),
      second_pull: end.at(8.6, -4.5),
      to: tip,
    },
    Strand {
      dye,
      from: tip,
      first_pull: end.at(8.6, 2.2),
      second_pull: end.at(7.2, 3.2),
      to: end.exit().0,
    },
  )
}

// A wrap is a ring. This gives the half that's behind the warp, and then the two that cross over
// it, to the ends of the pass.
pub fn coil(wrap: Pass) -> (Strand, List<Strand>) {
  (x, y) = (warp_x(wrap.left), row_y(wrap.row))
  over = [-1.0, 1.0].map(way => Strand {
    dye: wrap.dye,
    from: Point { x: x - 3.8 * way, y: y - 3.0 },
    first_pull: Point { x: x - 3.8 * way, y: y - 1.0 },
    second_pull: Point { x: x - way, y },
    to: Point { x: x + 2.0 * way, y },
  })

  (from, to) = (over[0].from, over[1].from)
  (first_pull, second_pull) = (Point { ..from, y: y - 5.2 }, Point { ..to, y: y - 5.2 })
  (Strand { dye: wrap.dye, from, first_pull, second_pull, to }, over)
}
