// The woven cloth. The rules of the whole page are claims on this type, so nothing can make a
// Tapestry that breaks them.
import ./bobbins { Bobbin, goes_on_where_it_can, yarns_at }
import ./cartoon { Cartoon, Crossing, Row, row_count, warp_count }
import ./passes { follows, reaches_edges }
import ./seams {
  Join, SlitLimit, has_no_long_slit, hooks_each_seam_right, keeps_hooks_apart, leaves_short_slits,
  spares_hems,
}

const gap_count = warp_count - 1

// A gap has the number of the warp on its left.
pub type Gap = Int where 0 <= it < gap_count

pub data Slit { gap: Gap, bottom: Row, rows: Int }
pub data Hook { gap: Gap, row: Row }

pub type Tapestry {
  pub readonly painted: Cartoon,
  pub readonly limit: SlitLimit,
  pub readonly bobbins: List<Bobbin>,
  gaps: List<List<Join>>,
}
  // Every crossing in every row holds exactly one yarn, which has the color that was painted there.
  claim every row in 0..row_count {
    every warp in 0..warp_count { yarns_at(@bobbins, warp, row) == 1 }
  }
  claim every bobbin in @bobbins {
    every pass in bobbin.passes { follows(pass, @painted) }
  }
  // A row is divided between yarns only where its color changes.
  claim every bobbin in @bobbins {
    every pass in bobbin.passes { reaches_edges(pass, @painted) }
  }
  // A yarn turns at the edge of its color and goes on, wherever it can.
  claim goes_on_where_it_can(@bobbins)
  // No slit runs for more rows than the limit, and shorter slits are left alone.
  claim @gaps.size == gap_count and every joins in @gaps { joins.size == row_count }
  claim every joins in @gaps {
    has_no_long_slit(joins, @limit) and leaves_short_slits(joins, @limit)
  }
  claim every joins in @gaps { keeps_hooks_apart(joins, @limit) }
  // Hooks slide out of the hems wherever they can, and no slide adds or drops one.
  claim every joins in @gaps {
    hooks_each_seam_right(joins, @limit) and spares_hems(joins, @limit)
  }
  // No hole escapes the limit, since a gap counts as woven only where a yarn really crosses it.
  claim every bobbin in @bobbins {
    every pass in bobbin.passes {
      every gap in pass.left..=min(pass.right, gap_count - 1) {
        (@gaps[gap][pass.row] == :woven) == (gap < pass.right)
      }
    }
  }
  // So there's a slit or a hook wherever two colors meet, and nowhere else.
  claim every gap in 0..gap_count {
    every row in 0..row_count {
      (@gaps[gap][row] != :woven) == colors_meet(@painted, gap, row)
    }
  }

pub spec fn colors_meet(painted: Cartoon, gap: Int, row: Int) -> Bool {
  0 <= gap < gap_count and 0 <= row < row_count and painted.at(gap, row) != painted.at(gap + 1, row)
}

pub fn weave(painted: Cartoon, limit: SlitLimit) -> Tapestry {
  claim result.painted == painted and result.limit == limit
  claim never panics
  claim terminates

  // The painting alone decides which bobbin weaves a crossing, wherever the hooks go.
  claim result.bobbins == bobbins.wind(passes.divide(painted))

  gaps = List.filled_by(gap_count, gap => join_gap(painted, gap, limit))
  Tapestry { painted, limit, bobbins: bobbins.wind(passes.divide(painted)), gaps }
}

fn join_gap(painted: Cartoon, gap: Gap, limit: SlitLimit) -> List<Join> {
  differs = List.filled_by(row_count, row => painted.at(gap, row) != painted.at(gap + 1, row))
  seams.join(differs, limit)
}

spec fn Tapestry.has_hook(self, gap: Int, row: Int) -> Bool {
  colors_meet(@painted, gap, row) and @gaps[gap][row] == :hooked
}

// Nothing holds two warps together here.
spec fn Tapestry.is_open(self, gap: Int, row: Int) -> Bool {
  colors_meet(@painted, gap, row) and not @has_hook(gap, row)
}

spec fn Slit.covers(self, gap: Int, row: Int) -> Bool {
  @gap == gap and @bottom <= row < @bottom + @rows
}

// This takes any number, since a pass at the edge of the cloth has no gap beyond it.
pub fn Tapestry.is_hooked(self, gap: Int, row: Row) -> Bool {
  claim result == @has_hook(gap, row)

  0 <= gap < gap_count and @gaps[gap][row] == :hooked
}

pub fn Tapestry.hooks(self) -> List<Hook> {
  claim never panics

  // Each hook is listed once, and nothing else is.
  claim every gap in 0..gap_count {
    every row in 0..row_count {
      result.count(hook => hook.gap == gap and hook.row == row)
        == if @has_hook(gap, row) { 1 } else { 0 }
    }
  }

  // A hook is where two colors meet, and they go on meeting for more rows than the limit.
  claim every hook in result { colors_meet(@painted, hook.gap, hook.row) }
  claim every hook in result {
    every below in -1..hook.row {
      every above in hook.row + 1..=row_count {
        if not colors_meet(@painted, hook.gap, below)
            and not colors_meet(@painted, hook.gap, above) {
          above - below - 1 > @limit
        }
      }
    }
  }

  // Nor is a long seam crowded with hooks: if two are within the limit, they're in different seams.
  claim every lower in result {
    every upper in result {
      if lower.gap == upper.gap and 0 < upper.row - lower.row <= @limit {
        any row in lower.row..upper.row { not colors_meet(@painted, lower.gap, row) }
      }
    }
  }

  var found = List<Hook>()
  for gap, joins in @gaps {
    for row, join in joins {
      invariant lists_hooks_before(self, found, gap, row)

      if join == :hooked { found.push(Hook { gap, row }) }
    }
  }

  found
}

spec fn lists_hooks_before(woven: Tapestry, found: [Hook], next_gap: Int, next_row: Int) -> Bool {
  every gap in 0..gap_count {
    every row in 0..row_count {
      is_done = gap < next_gap or (gap == next_gap and row < next_row)
      found.count(hook => hook.gap == gap and hook.row == row)
        == if is_done and woven.has_hook(gap, row) { 1 } else { 0 }
    }
  }
}

pub fn Tapestry.slits(self) -> List<Slit> {
  // Each open place is in one slit, and no other place is in any.
  claim every gap in 0..gap_count {
    every row: Int {
      result.count(slit => slit.covers(gap, row)) == if @is_open(gap, row) { 1 } else { 0 }
    }
  }

  // No slit is too long, and a long one can't pass as several short ones.
  claim every slit in result { 1 <= slit.rows <= @limit }
  claim every slit in result {
    not @is_open(slit.gap, slit.bottom - 1) and not @is_open(slit.gap, slit.bottom + slit.rows)
  }

  var found = List<Slit>()
  for gap, joins in @gaps {
    var bottom = 0
    for row, join in joins {
      invariant 0 <= bottom <= row and not @is_open(gap, bottom - 1)
      invariant every below in bottom..row { joins[below] == :open }
      invariant every slit in found { 1 <= slit.rows <= @limit }
      invariant lists_slits_before(self, found, gap, if @is_open(gap, row) { bottom } else { row })

      if join != :open {
        bottom = row + 1
      } else if joins.get(row + 1) != :open {
        prove has_no_long_slit(joins, @limit)
        prove row - bottom < @limit
        found.push(Slit { gap, bottom, rows: row + 1 - bottom })
      }
    }
  }

  found
}

spec fn lists_slits_before(woven: Tapestry, found: [Slit], next_gap: Int, next_row: Int) -> Bool {
  every gap in 0..gap_count {
    every row: Int {
      is_done = gap < next_gap or (gap == next_gap and row < next_row)
      found.count(slit => slit.covers(gap, row))
        == if is_done and woven.is_open(gap, row) { 1 } else { 0 }
    }
  }
}

pub fn Tapestry.longest_slit(self) -> Int {
  claim never panics
  claim 0 <= result <= @limit
  claim every slit in @slits() { slit.rows <= result }
  claim result == 0 or any slit in @slits() { slit.rows == result }

  @slits().map(slit => slit.rows).max() else 0
}

// The index of the bobbin whose yarn is at a crossing.
pub fn Tapestry.bobbin_at(self, crossing: Crossing) -> Int {
  claim 0 <= result < @bobbins.size
  claim any pass in @bobbins[result].passes { pass.covers(crossing.warp, crossing.row) }
  claim never panics

  prove yarns_at(@bobbins, crossing.warp, crossing.row) == 1
  @bobbins.find_where(bobbin => bobbin.passes.any(pass => pass.covers(crossing.warp, crossing.row)))
    else panic("every crossing holds a yarn")
}
