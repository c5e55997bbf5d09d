// What a finished tapestry hangs from, and the tassels that its warp is knotted into.
import browser
import math { tau }
import ../weaving/cartoon { warp_count }
import ./frame
import ./layers { Pen, trace_path }
import ./layout {
  cloth_bottom, cloth_left, cloth_top, cloth_width, gap_x, stage_width, warp_x, wobble,
}
import ./wool { linen }

const rod_top = 48.0
const rod_thickness = 16.0
const warps_per_knot = 4

pub fn draw(pen: Pen) {
  draw_shadow(pen)
  draw_cord(pen)
  frame.draw_beam(pen, cloth_left - 36.0, rod_top, cloth_width + 72.0, rod_thickness)
  for first in 0..warp_count by warps_per_knot {
    knot_x = gap_x(first + 1)
    for warp in first..first + warps_per_knot { draw_warp_ends(pen, warp, knot_x) }
    draw_knot(pen, knot_x, rod_top + rod_thickness + 6.0)
    draw_knot(pen, knot_x, cloth_bottom + 20.0)
  }
}

fn draw_shadow(pen: Pen) {
  pen.save()
  pen.shadow_color = "rgb(0 0 0 / 0.7)"
  pen.shadow_blur = 60
  pen.shadow_offset_y = 24
  pen.fill_rect(cloth_left + 5.0, cloth_top + 5.0, cloth_width - 10.0, layout.cloth_height - 10.0)
  pen.restore()

  // This is the wall in that shadow, which is seen through a slit.
  pen.fill_style = "#918c84"
  pen.fill_rect(cloth_left, cloth_top, cloth_width, layout.cloth_height)
}

fn draw_cord(pen: Pen) {
  pen.begin_path()
  pen.move_to(cloth_left - 14.0, rod_top + 2.0)
  pen.line_to(stage_width / 2.0, 7.0)
  pen.line_to(cloth_left + cloth_width + 14.0, rod_top + 2.0)
  trace_path(pen, "#9c8d6c", 1.6)
  draw_knot(pen, stage_width / 2.0, 7.0)
}

fn draw_warp_ends(pen: Pen, warp: Int, knot_x: F64) {
  x = warp_x(warp)
  spread = x - knot_x
  pen.begin_path()
  pen.move_to(x, cloth_top + 4.0)
  pen.quadratic_curve_to(x, cloth_top - 8.0, knot_x, rod_top + rod_thickness + 6.0)
  pen.line_to(knot_x + spread * 0.25, rod_top)

  pen.move_to(x, cloth_bottom - 4.0)
  pen.quadratic_curve_to(x, cloth_bottom + 8.0, knot_x, cloth_bottom + 20.0)
  (tip_x, tip_y) =
    (knot_x + spread * 0.45 + 3.0 * wobble(warp), cloth_bottom + 76.0 + 6.0 * wobble(-warp))
  pen.quadratic_curve_to(knot_x + spread * 0.4, cloth_bottom + 36.0, tip_x, tip_y)
  trace_path(pen, "#6b5d45", 3.2)
  trace_path(pen, linen, 2.0)
}

fn draw_knot(pen: Pen, x: F64, y: F64) {
  pen.fill_style = linen
  for offset in [-1.8, 1.8] {
    pen.begin_path()
    pen.ellipse(x, y + offset, 5.4, 3.0, -0.4, 0, tau)
    pen.fill()
    trace_path(pen, "#6b5d45", 0.8)
  }
}
