// The printed chart's lines, as SVG paths. Each crossing is a square, and row 1 is at the bottom.
import ../weaving/bobbins
import ../weaving/cartoon { Cartoon, Crossing, crossings_where, row_count, top_row, warp_count }
import ../weaving/dyes { Dye }
import ../weaving/tapestry { Tapestry }

// Every shape here is drawn from the middle of a square of this size.
const square = 10

pub const width = warp_count * square
pub const height = row_count * square

pub const whole_square = "m-5 -5h10v10h-10z"
pub const hook_symbol = "m0 -4.8l2.5 4.8l-2.5 4.8l-2.5 -4.8z"
pub const wrap_symbol = "m-4.4 0a4.4 4.4 0 1 0 8.8 0a4.4 4.4 0 1 0 -8.8 0z"

// These tell the dyes apart without any color.
pub table symbol(dye: Dye) -> Str {
  :undyed    => ""
  :weld      => "m-0.5 0a0.5 0.5 0 1 0 1 0a0.5 0.5 0 1 0 -1 0z"
  :onion     => "m-2.2 2.2l4.4 -4.4"
  :madder    => "m-2.2 2.2l4.4 -4.4m-4.4 0l4.4 4.4"
  :cochineal => "m-2.5 0h5"
  :logwood   => "m-2.2 -2l2.2 4.2l2.2 -4.2"
  :indigo    => "m-2.7 0h5.4m-2.7 -2.7v5.4"
  :woad      => "m0 -2.5v5"
  :saxon     => "m-2.4 -1.2h4.8m-4.8 2.4h4.8"
  :nettle    => "m-2.2 -2h4.4m-2.2 0v4.6"
  :walnut    => "m0 -2.4l2.4 4.2h-4.8z"
  :gall      => "m-2 -2h4v4h-4z"
}

pub fn middle_x(warp: Int) -> Int { warp * square + square / 2 }

pub fn middle_y(row: Int) -> Int { height - row * square - square / 2 }

fn at_each(crossings: [Crossing], shape: Str) -> Text {
  crossings.map(it => "M{middle_x(it.warp)} {middle_y(it.row)} {shape}").join("")
}

pub fn wherever(dye: Dye, painted: Cartoon, shape: Str) -> Text {
  at_each(crossings_where((warp, row) => painted.at(warp, row) == dye), shape)
}

pub fn wraps(woven: Tapestry) -> Text {
  wrapped = bobbins.wraps(woven.bobbins).map(wrap => Crossing { warp: wrap.left, row: wrap.row })
  at_each(wrapped, wrap_symbol)
}

pub fn hooks(woven: Tapestry) -> Text {
  woven.hooks().map(it => "M{(it.gap + 1) * square} {middle_y(it.row)} {hook_symbol}").join("")
}

// The edges of the areas of color.
pub fn outlines(painted: Cartoon) -> Text {
  beside =
    crossings_where((warp, row) => warp > 0 and painted.at(warp - 1, row) != painted.at(warp, row))
  below = crossings_where(
    (warp, row) => row < top_row and painted.at(warp, row + 1) != painted.at(warp, row)
  )
  "M0 0h{width}v{height}H0z" + at_each(beside, "m-5 -5v10") + at_each(below, "m-5 -5h10")
}

// A line after every so many warps and rows.
pub fn grid(spacing: Int) -> Text {
  var path = ""
  for warp in 0..warp_count by spacing { path.add("M{warp * square} 0V{height}") }
  for row in 0..row_count by spacing { path.add("M0 {height - row * square}H{width}") }
  path
}
