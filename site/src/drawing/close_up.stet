// A few crossings, magnified, with the yarn drawn thin so that its whole path can be followed.
import browser
import ../weaving/cartoon { Crossing, warp_count }
import ../weaving/passes { Pass }
import ../weaving/sides
import ./layers { Pen, sharpness }
import ./layout { row_step, row_y, stage_height, warp_step, warp_x }
import ./routes { Point, Strand }
import ./wool { draw_strand, linen }

pub const width = 344.0
pub const height = 176.0

const zoom = 4.0
const yarn_thickness = 2.6

// How far a tail hangs, in the stage's units. A longer one would hide the weave.
pub const tail_drop = 7.0

// Nothing that's more rows than this from the middle can be seen.
const reach = 4

pub fn draw(pen: Pen, face: [Pass], wraps: [Pass], strands: [Strand], middle: Crossing) {
  (x, y) = (warp_x(middle.warp), row_y(middle.row))
  pen.reset()
  pen.translate(width * sharpness / 2.0, height * sharpness / 2.0)
  pen.scale(zoom * sharpness, zoom * sharpness)
  pen.translate(-x, -y)

  pen.fill_style = "#5a4526"
  pen.fill_rect(x - warp_step / 2.0, y - row_step / 2.0, warp_step, row_step)
  for warp in 0..warp_count { draw_warp(pen, warp, 0.0, stage_height) }
  for pass in face {
    if (pass.row - middle.row).abs() <= reach { draw_pass(pen, pass) }
  }

  for strand in strands {
    if (strand.from.y - y).abs() <= F64(reach) * row_step {
      draw_strand(pen, strand, yarn_thickness)
    }
  }

  // These come last, or a float or a hook could hide them.
  for wrap in wraps {
    if (wrap.row - middle.row).abs() <= reach { draw_wrap(pen, wrap) }
  }
}

fn draw_pass(pen: Pen, pass: Pass) {
  y = row_y(pass.row)
  from = Point { x: warp_x(pass.left) - 2.5, y }
  to = Point { x: warp_x(pass.right) + 2.5, y }
  draw_strand(
    pen,
    Strand { dye: pass.dye, from, first_pull: from, second_pull: to, to },
    yarn_thickness,
  )
  for warp in pass.left..=pass.right {
    if not sides.is_over(warp, pass.row, :back) { draw_warp(pen, warp, y - 2.0, 4.0) }
  }
}

fn draw_wrap(pen: Pen, wrap: Pass) {
  (behind, over) = routes.coil(wrap)
  draw_strand(pen, behind, yarn_thickness)
  draw_warp(pen, wrap.left, row_y(wrap.row) - 6.1, 2.9)
  for strand in over { draw_strand(pen, strand, yarn_thickness) }
}

fn draw_warp(pen: Pen, warp: Int, top: F64, length: F64) {
  pen.fill_style = "#5d5140"
  pen.fill_rect(warp_x(warp) - 1.3, top, 2.6, length)
  pen.fill_style = linen
  pen.fill_rect(warp_x(warp) - 0.9, top - 0.1, 1.6, length + 0.2)
}
