// Puts the parts of the picture together.
import browser
import ../tapestry { Tapestry }
import ./cloth
import ./frame
import ./layers { Pen, layer, sharpness }
import ./layout { stage_height, stage_width }
import ./wool { Wool }

pub type Scenery { back_wool: Wool, loom: Pen, back: Pen }

pub fn Scenery.new() -> Scenery {
  loom = layer(stage_width, stage_height)
  frame.draw(loom)
  Scenery { back_wool: Wool(:back), loom, back: layer(stage_width, stage_height) }
}

pub fn Scenery.weave_back(self, woven: Tapestry) {
  clear(@back)
  cloth.draw_back(@back, @back_wool, woven)
}

pub fn Scenery.draw_on_loom(self, pen: Pen) {
  clear(pen)
  lay(pen, @loom)
  lay(pen, @back)
}

fn clear(pen: Pen) {
  pen.set_transform(sharpness, 0, 0, sharpness, 0, 0)
  pen.clear_rect(0, 0, stage_width, stage_height)
}

fn lay(pen: Pen, source: Pen) {
  pen.draw_image(source.canvas, 0, 0, stage_width, stage_height)
}
