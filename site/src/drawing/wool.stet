// The look of wool. Each dye has a short strip of woven yarn, which is repeated along its passes.
import browser
import math { tau }
import ../weaving/dyes { Dye }
import ../weaving/passes { Pass }
import ../weaving/sides { Side }
import ./layers { Pen, layer, sharpness, trace_path }
import ./layout { cloth_left, row_y, warp_step, wobble }
import ./routes { Strand }

pub const linen = "#d9cba8"

const strip_warps = 22
const strip_height = 16.0

// A dye's color, from black at a `light` of -1 to white at 1.
pub fn shade(dye: Dye, light: F64 = 0.0) -> Text {
  toward = if light < 0.0 { 0.0 } else { 255.0 }
  channels = [dye.red, dye.green, dye.blue].map(
    it => (F64(it) + (toward - F64(it)) * light.abs()).to_fixed(0)
  )
  "rgb({channels.join(" ")})"
}

pub type Wool { side: Side, strips: List<CanvasPattern> }

pub fn Wool.new(side: Side) -> Wool { Wool { side, strips: Dye.all.map(dye => strip(dye, side)) } }

pub fn Wool.draw(self, pen: Pen, pass: Pass) {
  // A strip begins over a warp. Each row slides it by some pairs of warps, to hide that it repeats.
  slide = pass.row * pass.row % 11 * 2 + (if sides.is_over(0, pass.row, @side) { 0 } else { 1 })
  @draw_strip(pen, pass, -slide)
}

// From either side, a wrap shows as yarn that goes over its warp.
pub fn Wool.draw_wrap(self, pen: Pen, wrap: Pass) { @draw_strip(pen, wrap, wrap.left) }

fn Wool.draw_strip(self, pen: Pen, pass: Pass, from_warp: Int) {
  (left, _, width) = layout.box_of(pass)
  top = row_y(pass.row) - strip_height / 2.0
  pen.begin_path()
  pen.round_rect(left, top + 1.0, width, strip_height - 2.0, 6.0)
  pen.save()
  pen.translate(cloth_left + F64(from_warp) * warp_step, top)
  pen.scale(1.0 / sharpness, 1.0 / sharpness)
  pen.fill_style = @strips[Int(pass.dye)]
  pen.fill()
  pen.restore()
}

// The dark edge stops short at each end, so that a strand runs smoothly into the next.
pub fn draw_strand(pen: Pen, strand: Strand, thickness: F64) {
  Strand { dye, from, first_pull, second_pull, to } = strand
  pen.begin_path()
  pen.move_to(from.x, from.y)
  pen.bezier_curve_to(first_pull.x, first_pull.y, second_pull.x, second_pull.y, to.x, to.y)
  trace_path(pen, shade(dye, light: -0.45), thickness, cap: :butt)
  trace_path(pen, shade(dye, light: -0.1), 0.78 * thickness)

  // A broken highlight suggests the twist.
  pen.set_line_dash([1.8, 1.2])
  trace_path(pen, shade(dye, light: 0.08), 0.5 * thickness, cap: :butt)
  pen.set_line_dash(List<F64>())
}

fn strip(dye: Dye, side: Side) -> CanvasPattern {
  width = F64(strip_warps) * warp_step
  pen = layer(width, strip_height)
  pen.translate(warp_step / 2.0, strip_height / 2.0)
  pen.fill_style = shade(dye, light: -0.3)
  pen.fill_rect(-warp_step, -3.2, width + warp_step, 6.4)

  // Off the loom, the wool relaxes and all but hides the warp.
  (plumpness, warp_showing) = if side == :back { (4.4, 0.6) } else { (5.9, 0.14) }
  for warp in 0..=strip_warps by 2 {
    draw_bead(pen, dye, F64(warp) * warp_step, plumpness, warp % strip_warps + 31 * Int(dye))
  }

  pen.global_alpha = warp_showing
  pen.fill_style = linen
  for warp in 1..strip_warps by 2 { pen.fill_rect(F64(warp) * warp_step - 1.0, -3.8, 2.0, 7.6) }
  pen.create_pattern(pen.canvas, "repeat") else panic("a strip is never empty")
}

// A bead is the bump that yarn makes as it goes over one warp.
fn draw_bead(pen: Pen, dye: Dye, x: F64, radius: F64, seed: Int) {
  unevenness = 0.05 * wobble(seed)
  roundness = pen.create_radial_gradient(x - 1.0, -2.0, 0, x, -3.0, warp_step)
  for (stop, light) in [(0.0, 0.1), (0.5, -0.03), (1.0, -0.3)] {
    roundness.add_color_stop(stop, shade(dye, light: light + unevenness))
  }

  pen.save()
  pen.begin_path()
  pen.ellipse(x, 0, warp_step - 1.0, radius, 0.05 * wobble(seed + 1), 0, tau)
  pen.fill_style = roundness
  pen.fill()
  pen.clip()
  draw_fibers(pen, dye, x, seed)
  pen.restore()
}

// The fibers slant with the twist of the yarn.
fn draw_fibers(pen: Pen, dye: Dye, x: F64, seed: Int) {
  pen.line_width = 0.9
  pen.global_alpha = 0.42
  for fiber in -6..=6 {
    middle = x + F64(fiber) * 2.0 + 0.6 * wobble(seed * 17 + fiber)
    pen.stroke_style = shade(dye, light: if fiber % 2 == 0 { 0.22 } else { -0.24 })
    pen.begin_path()
    pen.move_to(middle - 5.0, 6.0)
    pen.quadratic_curve_to(middle - 2.0, -1.0, middle + 5.0, -6.0)
    pen.stroke()
  }
}
