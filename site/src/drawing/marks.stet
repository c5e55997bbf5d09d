// Lines that are drawn over the cloth to point something out.
import browser
import math { tau }
import ../weaving/bobbins { warp_spacing }
import ../weaving/cartoon { Crossing }
import ../weaving/tapestry { Tapestry }
import ./layers { Pen, trace_path }
import ./layout { gap_x, row_y }

// Each slit gets a pale blue line, and each hook a white ring.
pub fn draw_joins(pen: Pen, woven: Tapestry) {
  pen.begin_path()
  for slit in woven.slits() {
    pen.move_to(gap_x(slit.gap), row_y(slit.bottom) + 2.0)
    pen.line_to(gap_x(slit.gap), row_y(slit.bottom + slit.rows - 1) - 2.0)
  }

  highlight(pen, "#8ff0ff")
  pen.begin_path()
  for hook in woven.hooks() { add_ring(pen, gap_x(hook.gap), row_y(hook.row), 9.0) }
  highlight(pen, "white")
}

pub fn draw_cursor(pen: Pen, crossing: Crossing, millimeters: F64) {
  radius = millimeters * layout.warp_step / F64(warp_spacing)
  pen.begin_path()
  add_ring(pen, layout.warp_x(crossing.warp), row_y(crossing.row), radius)
  trace_path(pen, "rgb(0 0 0 / 0.5)", 2.6)
  trace_path(pen, "white", 1.2)
}

fn add_ring(pen: Pen, x: F64, y: F64, radius: F64) {
  pen.move_to(x + radius, y)
  pen.arc(x, y, radius, 0, tau)
}

// The dark edge makes a line show on any wool.
fn highlight(pen: Pen, color: Str) {
  trace_path(pen, "rgb(0 0 0 / 0.6)", 4.4)
  trace_path(pen, color, 2.2)
}
