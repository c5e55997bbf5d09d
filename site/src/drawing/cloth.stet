// Draws one whole side of a tapestry.
import browser
import ../cartoon { Cartoon }
import ../seams { SlitLimit }
import ../sides { Side }
import ../tapestry { Slit, Tapestry }
import ./layers { Pen }
import ./layout { cloth_height, cloth_left, cloth_top, cloth_width, gap_x, row_step, row_y }
import ./routes
import ./wool { Wool }

// A picture of one side, which is drawn again only when the tapestry has changed.
pub type Cloth { yarn: Wool, picture: Pen, drawn_from: (Cartoon, SlitLimit)? = none }

pub fn Cloth.new(side: Side) -> Cloth {
  Cloth { yarn: Wool(side), picture: layers.layer(layout.stage_width, layout.stage_height) }
}

pub fn Cloth.picture_of(edit self, woven: Tapestry) -> Pen {
  source = (woven.painted, woven.limit)
  if @drawn_from != source {
    @drawn_from = source
    @picture.clear_rect(0, 0, layout.stage_width, layout.stage_height)
    draw_back(@picture, @yarn, woven)
  }

  @picture
}

fn draw_back(pen: Pen, yarn: Wool, woven: Tapestry) {
  pen.fill_style = "#4a3c30"
  pen.fill_rect(cloth_left + 4.0, cloth_top + 2.0, cloth_width - 8.0, cloth_height - 4.0)
  for pass in sides.face(woven, :back) { yarn.draw(pen, pass) }
  for slit in woven.slits() { draw_slit(pen, slit) }
  for strand in routes.loose_strands(woven, 22.0) { wool.draw_strand(pen, strand, 4.6) }
}

// The longer a slit is, the wider it gapes.
fn draw_slit(pen: Pen, slit: Slit) {
  (x, bottom) = (gap_x(slit.gap), row_y(slit.bottom) + row_step / 2.0)
  length = F64(slit.rows) * row_step
  bulge = 1.7 * F64(slit.rows - 1).sqrt()
  pen.fill_style = "#17110e"
  pen.begin_path()
  pen.move_to(x, bottom)
  pen.quadratic_curve_to(x - bulge, bottom - length / 2.0, x, bottom - length)
  pen.quadratic_curve_to(x + bulge, bottom - length / 2.0, x, bottom)
  pen.fill()
}
