// Puts the parts of the picture together.
import browser
import ../cartoon { Crossing }
import ../strokes { Stroke }
import ../tapestry { Tapestry }
import ./cloth { Cloth }
import ./frame
import ./layers { Pen, layer, sharpness }
import ./layout { stage_height, stage_width }
import ./paint { Paint }
import ./props

pub type Scenery { paint: Paint, loom: Pen, back: Cloth }

pub fn Scenery.new() -> Scenery {
  loom = layer(stage_width, stage_height)
  frame.draw(loom)
  Scenery { paint: Paint(), loom, back: Cloth(:back) }
}

pub fn Scenery.draw_on_loom(
  edit self,
  pen: Pen,
  woven: Tapestry,
  unwoven: [Crossing],
  stroke: Stroke?,
) {
  clear(pen)
  lay(pen, @loom)
  lay(pen, @back.picture_of(woven))
  @paint.draw(pen, unwoven, it => woven.painted.at(it.warp, it.row))
  if stroke is some(wet) { @paint.draw(pen, wet.covered, _ => wet.dye) }
  if unwoven.first() is some(tip) {
    props.draw_bobbin(pen, tip, woven.painted.at(tip.warp, tip.row))
  }
}

fn clear(pen: Pen) {
  pen.set_transform(sharpness, 0, 0, sharpness, 0, 0)
  pen.clear_rect(0, 0, stage_width, stage_height)
}

fn lay(pen: Pen, source: Pen) {
  pen.draw_image(source.canvas, 0, 0, stage_width, stage_height)
}
