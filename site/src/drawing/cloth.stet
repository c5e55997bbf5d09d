// Draws one side of a tapestry, either whole or up through some row.
import browser
import ../weaving/bobbins
import ../weaving/cartoon { Cartoon, Row, top_row }
import ../weaving/passes { Pass }
import ../weaving/seams { SlitLimit, max_slit_limit }
import ../weaving/sides { Side }
import ../weaving/tapestry { Slit, Tapestry }
import ./layers { Pen }
import ./layout { gap_x, row_step, row_y }
import ./routes
import ./wool { Wool }

// How far a tail hangs, in the stage's units.
const tail_drop = 22.0

// A picture of one side, which is drawn again only when what it shows has changed.
pub type Cloth {
  side: Side,
  yarn: Wool,
  picture: Pen,
  drawn_from: (Cartoon, SlitLimit, Row)? = none,
}

pub fn Cloth.new(side: Side) -> Cloth {
  Cloth { side, yarn: Wool(side), picture: layers.layer(layout.stage_width, layout.stage_height) }
}

pub fn Cloth.picture_of(edit self, woven: Tapestry, through: Row = top_row) -> Pen {
  source = (woven.painted, woven.limit, through)
  if @drawn_from != source {
    @drawn_from = source
    @picture.clear_rect(0, 0, layout.stage_width, layout.stage_height)
    @draw(woven, through)
  }

  @picture
}

fn Cloth.draw(self, woven: Tapestry, through: Row) {
  face = sides.face(woven, @side).filter(pass => pass.row <= through)
  for pass in face { draw_depth(@picture, pass) }
  for pass in face { @yarn.draw(@picture, pass) }
  @draw_wraps(@picture, bobbins.wraps(woven.bobbins).filter(wrap => wrap.row <= through))
  for slit in woven.slits() { cut_slit(@picture, slit, @side) }

  // This is why weavers work from the back: all the untidy parts stay on their side.
  if @side == :back {
    for strand in routes.loose_strands(woven, tail_drop, through: through) {
      wool.draw_strand(@picture, strand, 4.6)
    }
  }
}

// Lays a veil of color over all that the pen has drawn, and then draws some passes again on top.
pub fn Cloth.single_out(self, pen: Pen, picked: [Pass], wraps: [Pass], veil: Str) {
  pen.save()
  pen.global_composite_operation = :source_atop
  pen.fill_style = veil
  pen.fill_rect(0, 0, layout.stage_width, layout.stage_height)
  pen.restore()
  for pass in sides.seen_from(@side, picked) { @yarn.draw(pen, pass) }
  @draw_wraps(pen, wraps)
}

// A wrap stands out from the rows beside it, so it's drawn after them.
fn Cloth.draw_wraps(self, pen: Pen, wraps: [Pass]) {
  for wrap in sides.seen_from(@side, wraps) { @yarn.draw_wrap(pen, wrap) }
}

// The shadow that's seen between one row and the next.
fn draw_depth(pen: Pen, pass: Pass) {
  (left, top, width) = layout.box_of(pass)
  pen.fill_style = wool.shade(pass.dye, light: -0.55)
  pen.fill_rect(left, top, width, row_step)
}

// A slit is a hole, which shows whatever the cloth is laid on. The longer it is, the wider it
// gapes, but even the longest takes only a fifth of the crossing on each side.
fn cut_slit(pen: Pen, slit: Slit, side: Side) {
  x = if side == :back { gap_x(slit.gap) } else { layout.stage_width - gap_x(slit.gap) }
  bottom = row_y(slit.bottom) + row_step / 2.0
  length = F64(slit.rows) * row_step
  bulge = 0.4 * layout.warp_step * (F64(slit.rows - 1) / F64(max_slit_limit - 1)).pow(0.25)
  pen.save()
  pen.global_composite_operation = :destination_out
  pen.fill_style = "black"
  pen.begin_path()
  pen.move_to(x, bottom)
  pen.quadratic_curve_to(x - bulge, bottom - length / 2.0, x, bottom - length)
  pen.quadratic_curve_to(x + bulge, bottom - length / 2.0, x, bottom)
  pen.fill()
  pen.restore()
}
