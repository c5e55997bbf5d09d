// The wooden loom, and the warp that's strung on it.
import browser
import ../weaving/cartoon { warp_count }
import ./layers { Pen }
import ./layout { stage_height, stage_width, warp_x, wobble }
import ./wool { linen }

const beam_thickness = 38.0
const post_thickness = 30.0
const top_beam = 18.0
const bottom_beam = stage_height - top_beam - beam_thickness

pub fn draw(pen: Pen) {
  // This is the dark that's seen through a slit.
  pen.fill_style = "#17110e"
  pen.fill_rect(layout.cloth_left, layout.cloth_top, layout.cloth_width, layout.cloth_height)

  for left in [16.0, stage_width - 16.0 - post_thickness] {
    // This swaps x and y, so that a post is a beam stood on end.
    pen.save()
    pen.transform(0, 1, 1, 0, 0, 0)
    draw_beam(pen, 4.0, left, stage_height - 8.0, post_thickness)
    pen.restore()
  }

  for top in [top_beam, bottom_beam] { draw_beam(pen, 4.0, top, stage_width - 8.0, beam_thickness) }
  for warp in 0..warp_count {
    draw_warp(pen, warp, top_beam - 1.0, bottom_beam + beam_thickness + 1.0)
  }
}

pub fn draw_warp(pen: Pen, warp: Int, top: F64, bottom: F64) {
  pen.fill_style = "rgb(40 24 10 / 0.35)"
  pen.fill_rect(warp_x(warp) - 1.0, top, 3.0, bottom - top)
  pen.fill_style = linen
  pen.fill_rect(warp_x(warp) - 1.0, top, 2.0, bottom - top)
}

pub fn draw_beam(pen: Pen, left: F64, top: F64, length: F64, thickness: F64) {
  wood = pen.create_linear_gradient(0, top, 0, top + thickness)
  for (stop, color) in [(0.0, "#9a6a3c"), (0.2, "#b9854f"), (0.75, "#8d5d33"), (1.0, "#5c3a1f")] {
    wood.add_color_stop(stop, color)
  }

  pen.save()
  pen.begin_path()
  pen.round_rect(left, top, length, thickness, 8.0)
  pen.fill_style = wood
  pen.shadow_color = "rgb(0 0 0 / 0.6)"
  pen.shadow_blur = 10
  pen.fill()
  pen.shadow_blur = 0
  pen.clip()
  draw_grain(pen, left, top, length, thickness)
  pen.restore()
}

fn draw_grain(pen: Pen, left: F64, top: F64, length: F64, thickness: F64) {
  pen.stroke_style = "rgb(62 34 12 / 0.2)"
  for streak in 0..14 {
    y = top + thickness * F64(streak) / 14.0
    (rise, fall) = (9.0 * wobble(streak + 40), 9.0 * wobble(streak + 80))
    pen.line_width = 0.8 + 0.5 * wobble(streak)
    pen.begin_path()
    pen.move_to(left, y)
    pen.bezier_curve_to(
      left + length * 0.3,
      y + rise,
      left + length * 0.7,
      y + fall,
      left + length,
      y,
    )
    pen.stroke()
  }
}
