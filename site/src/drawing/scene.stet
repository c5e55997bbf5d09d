// Puts the parts of the picture together.
import browser
import math { pi }
import ../weaving/bobbins { Bobbin }
import ../weaving/cartoon { Crossing, Row }
import ../weaving/directions { Step }
import ../weaving/passes { Pass }
import ../weaving/sides { Side }
import ../weaving/strokes { Stroke }
import ../weaving/tapestry { Tapestry }
import ./cloth { Cloth }
import ./frame
import ./layers { Pen, layer, sharpness }
import ./layout { cloth_bottom, cloth_left, cloth_top, cloth_width, stage_height, stage_width }
import ./paint { Paint }
import ./props
import ./trimmings

// A traced yarn has to be found all over the cloth, so the rest nearly vanishes. A step is woven
// onto the rows below it, so those have to keep their colors.
const thick_veil = "rgb(140 134 126 / 0.82)"
const thin_veil = "rgb(96 90 84 / 0.35)"

pub type Scenery { paint: Paint, loom: Pen, hanger: Pen, back: Cloth, front: Cloth }

pub fn Scenery.new() -> Scenery {
  (loom, hanger) = (layer(stage_width, stage_height), layer(stage_width, stage_height))
  frame.draw(loom)
  trimmings.draw(hanger)
  Scenery { paint: Paint(), loom, hanger, back: Cloth(:back), front: Cloth(:front) }
}

pub fn clear(pen: Pen) {
  pen.set_transform(sharpness, 0, 0, sharpness, 0, 0)
  pen.clear_rect(0, 0, stage_width, stage_height)
}

pub fn Scenery.draw_on_loom(
  edit self,
  pen: Pen,
  woven: Tapestry,
  unwoven: [Crossing],
  stroke: Stroke?,
) {
  lay(pen, @loom)
  lay(pen, @back.picture_of(woven))
  @paint.draw(pen, unwoven, it => woven.painted.at(it.warp, it.row))
  if stroke is some(wet) { @paint.draw(pen, wet.covered(woven.painted), _ => wet.dye) }
  if unwoven.first() is some(tip) {
    props.draw_bobbin(pen, tip, woven.painted.at(tip.warp, tip.row))
  }
}

pub fn Scenery.draw_woven_through(edit self, pen: Pen, woven: Tapestry, row: Row, picked: Step?) {
  paint.draw_faintly_above(pen, sides.face(woven, :back), row)
  lay(pen, @back.picture_of(woven, through: row))
  if picked is some(step) { @light_step(pen, step) }

  // The loom is slid in behind, last of all, so that it doesn't fade with the cloth.
  pen.save()
  pen.global_composite_operation = :destination_over
  lay(pen, @loom)
  pen.restore()
}

// The scissors run along the bottom and then the top. In the last fifth, the loom fades away.
pub fn Scenery.draw_cutting(edit self, pen: Pen, woven: Tapestry, progress: F64) {
  cuts = [(cloth_bottom + 22.0, progress / 0.4), (cloth_top - 22.0, progress / 0.4 - 1.0)]
  faded = max(progress * 5.0 - 4.0, 0.0)
  lay(pen, @loom, opacity: 1.0 - faded)
  for (y, share) in cuts {
    pen.clear_rect(cloth_left, y - 8.0, cloth_width * share.clamp(0.0, 1.0), 16.0)
  }

  lay(pen, @hanger, opacity: faded)
  lay(pen, @back.picture_of(woven))
  for (y, share) in cuts {
    if 0.0 <= share < 1.0 {
      props.draw_scissors(pen, cloth_left + cloth_width * share, y)
    }
  }
}

// A `turn` of 0 shows the back, and 1 the front.
pub fn Scenery.draw_hanging(edit self, pen: Pen, woven: Tapestry, turn: F64) {
  angle = pi * turn * turn * (3.0 - 2.0 * turn)
  (picture, tilt) = if turn < 0.5 {
    (@back.picture_of(woven), angle)
  } else {
    (@front.picture_of(woven), angle - pi)
  }

  for source in [@hanger, picture] {
    if tilt == 0.0 { lay(pen, source) } else { lay_tilted(pen, source, tilt) }
  }
}

pub fn Scenery.single_out(self, pen: Pen, picked: [Bobbin], side: Side) {
  shown = if side == :back { @back } else { @front }
  shown.single_out(pen, picked.flat_map(it => it.passes), bobbins.wraps(picked), thick_veil)
}

fn Scenery.light_step(self, pen: Pen, step: Step) {
  wraps: List<Pass> = if step.lie == :wrap { [step.pass] } else { [] }
  @back.single_out(pen, [step.pass], wraps, thin_veil)
}

// The front, hanging on a wall, on a canvas of its own.
pub fn portrait(woven: Tapestry) -> OffscreenCanvas {
  pen = layer(stage_width, stage_height)
  pen.fill_style = "#ebe3d6"
  pen.fill_rect(0, 0, stage_width, stage_height)
  trimmings.draw(pen)
  var front = Cloth(:front)
  lay(pen, front.picture_of(woven))

  // A page test waits for this kind of canvas to be made into a file, but not for the other.
  picture = OffscreenCanvas(pen.canvas.width, pen.canvas.height)
  picture.get_context("2d")?.draw_image(pen.canvas, 0, 0)
  picture
}

fn lay(pen: Pen, source: Pen, opacity: F64 = 1.0) {
  pen.global_alpha = opacity
  pen.draw_image(source.canvas, 0, 0, stage_width, stage_height)
  pen.global_alpha = 1.0
}

// A 2D canvas has no perspective, so this draws upright slices, each scaled by its own distance.
fn lay_tilted(pen: Pen, source: Pen, tilt: F64) {
  slices = 150
  width = stage_width / F64(slices)
  for slice in 0..slices {
    x = F64(slice) * width
    ((left, scale), (right, _)) = (project(x, tilt), project(x + width, tilt))
    (top, height) = (stage_height * (1.0 - scale) / 2.0, stage_height * scale)
    pen.draw_image(
      source.canvas,
      x * sharpness,
      0,
      width * sharpness,
      stage_height * sharpness,
      left,
      top,
      right - left,
      height,
    )
  }
}

// Gives a point's place on the screen, to a whole pixel, and its scale. The cloth backs away as it
// turns, so that its near edge stays on the canvas.
fn project(x: F64, tilt: F64) -> (F64, F64) {
  (middle, eye) = (stage_width / 2.0, 2400.0)
  scale = eye / (eye + (x - middle) * tilt.sin() + middle * tilt.sin().abs())
  seen_x = middle + (x - middle) * tilt.cos() * scale
  ((seen_x * sharpness).round() / sharpness, scale)
}
