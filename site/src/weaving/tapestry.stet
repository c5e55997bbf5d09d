// The woven cloth. The rules of the whole page are claims on this type, so nothing can make a
// Tapestry that breaks them.
import ./bobbins { Bobbin, yarns_at }
import ./cartoon { Cartoon, Crossing, Row, row_count, warp_count }
import ./passes { follows, reaches_edges }
import ./seams { Join, SlitLimit, has_no_long_slit, leaves_short_slits }

const gap_count = warp_count - 1

// A gap has the number of the warp on its left.
pub type Gap = Int where 0 <= it < gap_count

pub data Slit { gap: Gap, bottom: Row, rows: Int }
pub data Hook { gap: Gap, row: Row }

pub type Tapestry {
  pub readonly painted: Cartoon,
  pub readonly limit: SlitLimit,
  pub readonly bobbins: List<Bobbin>,
  gaps: List<List<Join>>,
}
  // Every crossing in every row holds exactly one yarn, which has the color that was painted there.
  claim every row in 0..row_count {
    every warp in 0..warp_count { yarns_at(@bobbins, warp, row) == 1 }
  }
  claim every bobbin in @bobbins {
    every pass in bobbin.passes { follows(pass, @painted) }
  }
  // A row is divided between yarns only where its color changes.
  claim every bobbin in @bobbins {
    every pass in bobbin.passes { reaches_edges(pass, @painted) }
  }
  // No slit runs for more rows than the limit, and shorter slits are left alone.
  claim @gaps.size == gap_count and every joins in @gaps { joins.size == row_count }
  claim every joins in @gaps {
    has_no_long_slit(joins, @limit) and leaves_short_slits(joins, @limit)
  }
  // No hole escapes that limit, since a gap counts as woven only where a yarn really crosses it.
  claim every bobbin in @bobbins {
    every pass in bobbin.passes {
      every gap in pass.left..=min(pass.right, gap_count - 1) {
        (@gaps[gap][pass.row] == :woven) == (gap < pass.right)
      }
    }
  }
  // So there's a slit or a hook wherever two colors meet, and nowhere else.
  claim every gap in 0..gap_count {
    every row in 0..row_count {
      (@gaps[gap][row] != :woven) == colors_meet(@painted, gap, row)
    }
  }

spec fn colors_meet(painted: Cartoon, gap: Int, row: Int) -> Bool {
  0 <= gap < gap_count and 0 <= row < row_count and painted.at(gap, row) != painted.at(gap + 1, row)
}

pub fn weave(painted: Cartoon, limit: SlitLimit) -> Tapestry {
  claim result.painted == painted and result.limit == limit

  gaps = List.filled_by(gap_count, gap => join_gap(painted, gap, limit))
  Tapestry { painted, limit, bobbins: bobbins.wind(passes.divide(painted)), gaps }
}

fn join_gap(painted: Cartoon, gap: Gap, limit: SlitLimit) -> List<Join> {
  differs = List.filled_by(row_count, row => painted.at(gap, row) != painted.at(gap + 1, row))
  seams.join(differs, limit)
}

// This takes any number, since a pass at the edge of the cloth has no gap beyond it.
pub fn Tapestry.is_hooked(self, gap: Int, row: Row) -> Bool {
  0 <= gap < gap_count and @gaps[gap][row] == :hooked
}

pub fn Tapestry.hooks(self) -> List<Hook> {
  var found = List<Hook>()
  for gap, joins in @gaps {
    for row, join in joins {
      if join == :hooked { found.push(Hook { gap, row }) }
    }
  }

  found
}

pub fn Tapestry.slits(self) -> List<Slit> {
  var found = List<Slit>()
  for gap, joins in @gaps {
    var bottom = 0
    for row, join in joins {
      if join != :open {
        bottom = row + 1
      } else if joins.get(row + 1) != :open {
        found.push(Slit { gap, bottom, rows: row + 1 - bottom })
      }
    }
  }

  found
}

pub fn Tapestry.longest_slit(self) -> Int { @slits().map(slit => slit.rows).max() else 0 }

// The index of the bobbin whose yarn is at a crossing.
pub fn Tapestry.bobbin_at(self, crossing: Crossing) -> Int {
  @bobbins.find_where(bobbin => bobbin.passes.any(pass => pass.covers(crossing.warp, crossing.row)))
    else panic("every crossing holds a yarn")
}
