// Puts the parts of the picture together.
import browser
import ../strokes { Stroke }
import ../tapestry { Tapestry }
import ./cloth { Cloth }
import ./frame
import ./layers { Pen, layer, sharpness }
import ./layout { stage_height, stage_width }
import ./paint { Paint }

pub type Scenery { paint: Paint, loom: Pen, back: Cloth }

pub fn Scenery.new() -> Scenery {
  loom = layer(stage_width, stage_height)
  frame.draw(loom)
  Scenery { paint: Paint(), loom, back: Cloth(:back) }
}

pub fn Scenery.draw_on_loom(edit self, pen: Pen, woven: Tapestry, stroke: Stroke?) {
  clear(pen)
  lay(pen, @loom)
  lay(pen, @back.picture_of(woven))
  if stroke is some(wet) { @paint.draw(pen, wet.covered, _ => wet.dye) }
}

fn clear(pen: Pen) {
  pen.set_transform(sharpness, 0, 0, sharpness, 0, 0)
  pen.clear_rect(0, 0, stage_width, stage_height)
}

fn lay(pen: Pen, source: Pen) {
  pen.draw_image(source.canvas, 0, 0, stage_width, stage_height)
}
