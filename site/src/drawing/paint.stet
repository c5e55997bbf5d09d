// Paint that hasn't been woven yet, which is flat color behind the bare warp.
import browser
import ../weaving/cartoon { Crossing, Row }
import ../weaving/dyes { Dye }
import ../weaving/passes { Pass }
import ./frame
import ./layers { Pen, layer }
import ./layout { row_step, row_y, stage_width }
import ./wool { shade }

pub type Paint { bare_row: Pen }

pub fn Paint.new() -> Paint {
  bare_row = layer(stage_width, row_step)
  for warp in 0..cartoon.warp_count { frame.draw_warp(bare_row, warp, 0.0, row_step) }
  Paint { bare_row }
}

pub fn Paint.draw(self, pen: Pen, crossings: [Crossing], dye_at: fn(Crossing) -> Dye) {
  for run in runs(crossings, dye_at) {
    (left, top, width) = layout.box_of(run)
    pen.fill_style = shade(run.dye)
    pen.fill_rect(left, top, width, row_step)

    scale = layers.sharpness
    pen.draw_image(
      @bare_row.canvas,
      left * scale,
      0,
      width * scale,
      row_step * scale,
      left,
      top,
      width,
      row_step,
    )
  }
}

// The rest of the painting, as if it were pinned up in the shade behind the warp.
pub fn draw_faintly_above(pen: Pen, painted: [Pass], row: Row) {
  for pass in painted {
    if pass.row <= row { continue }
    (left, top, width) = layout.box_of(pass)
    pen.fill_style = shade(pass.dye, light: -0.55)
    pen.fill_rect(left, top, width, row_step)
  }

  for warp in 0..cartoon.warp_count {
    frame.draw_warp(pen, warp, layout.cloth_top, row_y(row) - row_step / 2.0)
  }
}

// Joins neighbors in the list, since it's much quicker to draw a run than each of its crossings.
fn runs(crossings: [Crossing], dye_at: fn(Crossing) -> Dye) -> List<Pass> {
  var found = List<Pass>()
  for crossing in crossings {
    Crossing { warp, row } = crossing
    dye = dye_at(crossing)
    if edit found.last() is some(run)
        and run.dye == dye
        and (run.covers(warp - 1, row) or run.covers(warp + 1, row)) {
      run = Pass { dye, row, left: min(run.left, warp), right: max(run.right, warp) }
    } else {
      found.push(Pass { dye, row, left: warp, right: warp })
    }
  }

  found
}
