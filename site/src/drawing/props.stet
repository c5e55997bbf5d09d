// The weaver's tools, as they're drawn over the cloth.
import browser
import math { tau }
import ../weaving/cartoon { Crossing }
import ../weaving/dyes { Dye }
import ../weaving/passes { runs_right }
import ./layers { Pen, trace_path }
import ./layout { row_y, warp_x }
import ./wool { shade }

// A pointed wooden bobbin, with its tip at the crossing that's being woven.
pub fn draw_bobbin(pen: Pen, tip: Crossing, dye: Dye) {
  pen.save()
  pen.translate(warp_x(tip.warp), row_y(tip.row))
  pen.rotate(if runs_right(tip.row) { 0.42 } else { 0.3 })
  pen.shadow_color = "rgb(0 0 0 / 0.6)"
  pen.shadow_blur = 12
  pen.shadow_offset_y = 8
  pen.fill_style = "#dcb27c"
  pen.fill(
    Path2D("M 0 0 Q 8 -22 7 -36 L 3 -40 V -74 A 7 7 0 1 0 -3 -74 V -40 L -7 -36 Q -8 -22 0 0")
  )
  pen.shadow_color = "transparent"
  for wrap in 0..8 {
    y = -41.0 - 4.2 * F64(wrap)
    reach = 7.5 - 0.2 * (F64(wrap) - 3.5).powi(2)
    pen.begin_path()
    pen.move_to(-reach, y + 1.0)
    pen.line_to(reach, y - 1.0)
    trace_path(pen, shade(dye, light: -0.45), 5.4)
    trace_path(pen, shade(dye, light: 0.08), 3.6)
  }

  pen.restore()
}

// Scissors that point right, and snip as they go.
pub fn draw_scissors(pen: Pen, x: F64, y: F64) {
  opening = 0.1 + 0.28 * (x / 50.0).sin().abs()
  for flip in [1.0, -1.0] {
    pen.save()
    pen.translate(x - 8.0, y)
    pen.scale(1.0, flip)
    pen.rotate(-opening)
    pen.fill_style = if flip > 0.0 { "#aab2bb" } else { "#e3e8ed" }
    pen.fill(Path2D("M -24 4 L -4 -7 Q 36 -9 66 1 L 4 4 L -22 10 Z"))
    pen.begin_path()
    pen.ellipse(-37, 12, 16, 10, -0.25, 0, tau)
    trace_path(pen, "#3a2a10", 7.0)
    trace_path(pen, "#e0b04e", 4.6)
    pen.restore()
  }
}
