// Where things are on the canvas. All drawing is in these units, whatever the size of the screen.
import ../weaving/cartoon { Spot, row_count, warp_count }
import ../weaving/passes { Pass }

pub const stage_width = 900.0
pub const stage_height = 760.0

pub const warp_step = 12.0
pub const row_step = 8.0

pub const cloth_width = F64(warp_count) * warp_step
pub const cloth_height = F64(row_count) * row_step
pub const cloth_left = (stage_width - cloth_width) / 2.0
pub const cloth_top = (stage_height - cloth_height) / 2.0
pub const cloth_bottom = cloth_top + cloth_height

pub fn warp_x(warp: Int) -> F64 { cloth_left + (F64(warp) + 0.5) * warp_step }

pub fn gap_x(gap: Int) -> F64 { warp_x(gap) + warp_step / 2.0 }

pub fn row_y(row: Int) -> F64 { cloth_bottom - (F64(row) + 0.5) * row_step }

// A pass's left edge, top and width.
pub fn box_of(pass: Pass) -> (F64, F64, F64) {
  left = warp_x(pass.left) - warp_step / 2.0
  (left, row_y(pass.row) - row_step / 2.0, F64(pass.width()) * warp_step)
}

pub fn spot_at(x: F64, y: F64) -> Spot {
  Spot {
    warp: ((x - cloth_left) / warp_step).floor().to_int_clamped(),
    row: ((cloth_bottom - y) / row_step).floor().to_int_clamped(),
  }
}

// A number from -1 to 1 that looks random, but keeps a fiber in the same place at every redraw.
pub fn wobble(seed: Int) -> F64 {
  ((F64(seed) * 12.9898).sin() * 43758.5453).floor_mod(2.0) - 1.0
}
