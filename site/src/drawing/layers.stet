// Small helpers for the browser's canvas.
import browser

pub type Pen = CanvasRenderingContext2D

// How many pixels a canvas has across each unit.
pub const sharpness = 2.0

// A canvas off the screen, to hold what's too slow to draw for every frame.
pub fn layer(width: F64, height: F64, scale: F64 = sharpness) -> Pen {
  canvas = document.create_element("canvas")
  canvas.width = width * scale
  canvas.height = height * scale
  pen = canvas.get_context("2d") else panic("this browser can't draw on a canvas")
  pen.scale(scale, scale)
  pen
}

// Draws a line along the pen's current path.
pub fn trace_path(pen: Pen, color: Str, width: F64, cap: CanvasLineCap = :round) {
  pen.stroke_style = color
  pen.line_width = width
  pen.line_cap = cap
  pen.stroke()
}
