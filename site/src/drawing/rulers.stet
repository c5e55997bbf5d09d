// The numbers of the warps and rows, and the mark on the row that's being woven.
import browser
import ../weaving/cartoon { Row, row_count, warp_count }
import ../weaving/passes { Pass, runs_right }
import ./layers { Pen }
import ./layout { cloth_bottom, cloth_left, cloth_top, cloth_width, row_step, row_y, warp_x }

const dark = "#241a10"
const pale = "#f3e7cd"
const gold = "#ffc845"
const tape_width = 26.0

// The tapes lie along the middles of the loom's beams and posts.
const beams = [37.0, layout.stage_height - 37.0]
const posts = [31.0, layout.stage_width - 31.0]

// The first is numbered, and then every fifth.
pub fn is_numbered(index: Int) -> Bool { index == 0 or (index + 1) % 5 == 0 }

pub fn draw(pen: Pen, place: Row, picked: Pass?) {
  pen.font = "600 21px sans-serif"
  pen.text_align = :center
  pen.text_baseline = :middle
  for y in beams { number_warps(pen, y) }
  for x in posts { number_rows(pen, x, place) }
  mark_row(pen, place, picked)
}

fn number_warps(pen: Pen, y: F64) {
  pen.fill_style = pale
  pen.fill_rect(cloth_left - 10.0, y - 16.0, cloth_width + 20.0, 32.0)
  pen.fill_style = dark
  inward = if y < cloth_top { 1.0 } else { -1.0 }
  for warp in 0..warp_count {
    has_number = is_numbered(warp) or warp == warp_count - 1
    tick = if has_number { 10.0 } else { 5.0 }
    pen.fill_rect(warp_x(warp) - 1.0, y + 16.0 * inward, 2.0, -tick * inward)
    if has_number {
      pen.fill_text("{warp + 1}", warp_x(warp), y + 1.0 - 4.0 * inward)
    }
  }
}

fn number_rows(pen: Pen, x: F64, place: Row) {
  inward = if x < cloth_left { 1.0 } else { -1.0 }
  pen.fill_style = pale
  pen.fill_rect(x - tape_width / 2.0, cloth_top - 10.0, tape_width, cloth_bottom - cloth_top + 20.0)
  for row in 0..row_count {
    tick = if is_numbered(row) { 12.0 } else { 6.0 }
    pen.fill_style = pale
    pen.fill_rect(x + inward * tape_width / 2.0, row_y(row) - 1.0, tick * inward, 2.0)

    // The marked row's own number would cut into any that's this near.
    pen.fill_style = dark
    if is_numbered(row) and (row - place).abs() > 2 {
      pen.fill_text("{row + 1}", x, row_y(row) + 1.0, tape_width)
    }
  }

  pen.fill_style = gold
  pen.fill_rect(x - 17.0, row_y(place) - 13.0, 34.0, 26.0)
  pen.fill_style = dark
  pen.fill_text("{place + 1}", x, row_y(place) + 1.0, tape_width)
}

// A frame goes around the row or its picked pass, and an arrow at each end shows which way it runs.
fn mark_row(pen: Pen, row: Row, picked: Pass?) {
  (y, way) = (row_y(row), if runs_right(row) { 1.0 } else { -1.0 })
  (left, top, width) = picked.map(layout.box_of) else (cloth_left, y - row_step / 2.0, cloth_width)
  pen.begin_path()
  pen.rect(left - 1.0, top - 1.2, width + 2.0, row_step + 2.4)
  layers.trace_path(pen, dark, 2.6)
  layers.trace_path(pen, gold, 1.4)

  pen.begin_path()
  for x in [cloth_left - 10.0, cloth_left + cloth_width + 10.0] {
    pen.move_to(x - 5.0 * way, y - 8.0)
    pen.line_to(x + 6.0 * way, y)
    pen.line_to(x - 5.0 * way, y + 8.0)
    pen.close_path()
  }

  pen.fill_style = gold
  pen.fill()
}
