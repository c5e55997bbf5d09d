// Strings passes together into lengths of yarn. A bobbin weaves a pass, turns at the edge of its
// color, and comes back in the row above, for as long as the area goes on.
import ./dyes { Dye }
import ./passes { Pass, goes_upward }

// To reach the start of its next pass, a yarn may lie loose on the back for this many warps. A
// longer float would snag, so a new bobbin starts there.
const max_float = 6

// These measures are in millimeters. A crossing takes more yarn than the space between two warps,
// since the yarn has to bend around the warp.
pub const warp_spacing = 6
pub const row_height = 4
const yarn_per_crossing = 7
const yarn_per_wrap = 10
const yarn_per_tail = 50

// How many warps a yarn passes between the end of one pass and the start of the next.
fn float_between(below: Pass, above: Pass) -> Int { (above.first_warp() - below.last_warp()).abs() }

// Passes that only touch at a corner count as one area, so a slanting line needs just one bobbin.
fn leads_to(below: Pass, above: Pass) -> Bool {
  above.row == below.row + 1
    and above.dye == below.dye
    and above.left <= below.right + 1
    and below.left <= above.right + 1
    and float_between(below, above) <= max_float
}

// This says what touching means without the code's own test, so that a slip there would be caught.
spec fn touches(below: Pass, above: Pass) -> Bool {
  above.row - below.row == 1 and max(below.left, above.left) - min(below.right, above.right) <= 1
}

// These two also stand apart from the code and its constants. The bottom row runs right, so a yarn
// turns at its right end after an even row.
spec fn warps_floated(below: Pass, above: Pass) -> Int {
  if below.row % 2 == 0 {
    (above.right - below.right).abs()
  } else {
    (above.left - below.left).abs()
  }
}

spec fn could_go_on(below: Pass, above: Pass) -> Bool {
  below.dye == above.dye and touches(below, above) and warps_floated(below, above) <= 6
}

pub type Bobbin { pub readonly dye: Dye, pub readonly passes: List<Pass> }
  // A bobbin is one unbroken yarn of one color.
  claim @passes.size > 0
  claim every pass in @passes { pass.dye == @dye }
  claim every index in 1..@passes.size { touches(@passes[index - 1], @passes[index]) }
  claim every index in 1..@passes.size { leads_to(@passes[index - 1], @passes[index]) }
  // No float is long enough to snag.
  claim every index in 1..@passes.size { warps_floated(@passes[index - 1], @passes[index]) <= 6 }

pub fn Bobbin.first_pass(self) -> Pass { @passes[0] }

pub fn Bobbin.last_pass(self) -> Pass { @passes[@passes.size - 1] }

pub spec fn crossing_count(bobbin: Bobbin) -> Int {
  bobbin.passes.sum(pass => pass.right - pass.left + 1)
}

// Whether plain weave would take a yarn over some warp and under another. On the back, it goes over
// where the warp and the row add up to an even number.
pub spec fn goes_over_and_under(bobbin: Bobbin) -> Bool {
  has_crossing(bobbin, 0) and has_crossing(bobbin, 1)
}

spec fn has_crossing(bobbin: Bobbin, parity: Int) -> Bool {
  any pass in bobbin.passes {
    any warp in pass.left..=pass.right { (warp + pass.row) % 2 == parity }
  }
}

proof fn counts_crossing(bobbin: Bobbin, pass: Pass, warp: Int) {
  require bobbin.passes.has(pass), pass.left <= warp <= pass.right
  claim has_crossing(bobbin, (warp + pass.row) % 2)
}

// A yarn that stayed on one side of the warps would fall off, so it goes once around each of them.
pub fn Bobbin.is_wrapped(self) -> Bool {
  claim result == not goes_over_and_under(self)
  claim if result {
    every pass in @passes { pass.left == pass.right }
  }

  first = @first_pass()

  // A wider pass has a second crossing, which goes the other way.
  prove every pass in @passes {
    pass.left == pass.right or has_crossing(self, (pass.left + 1 + pass.row) % 2)
  } by {
    if pass.left < pass.right { counts_crossing(self, pass, pass.left + 1) }
  }

  @passes.all(
    pass => pass.width() == 1 and (pass.left + pass.row) % 2 == (first.left + first.row) % 2
  )
}

// The passes that are drawn as wraps, and not as going over or under.
pub fn wraps(wound: [Bobbin]) -> List<Pass> {
  // Every yarn goes both over and under, or is wrapped at every crossing. No other is wrapped.
  claim every bobbin in wound {
    goes_over_and_under(bobbin) or every pass in bobbin.passes { result.has(pass) }
  }

  claim every pass in result {
    pass.left == pass.right
      and any bobbin in wound { not goes_over_and_under(bobbin) and bobbin.passes.has(pass) }
  }

  wound.flat_map(bobbin => if bobbin.is_wrapped() { bobbin.passes } else { [] })
}

// The README's estimate before hooks, with its own figures: tails, wraps, crossings, turns and
// floats.
pub spec fn estimated_millimeters(bobbin: Bobbin) -> Int {
  own_passes = bobbin.passes
  2 * 50
    + (if goes_over_and_under(bobbin) { 0 } else { 10 * crossing_count(bobbin) })
    + own_passes.sum(pass => 7 * (pass.right - pass.left + 1))
    + range_list(1, own_passes.size)
      .sum(index => 4 + 6 * warps_floated(own_passes[index - 1], own_passes[index]))
}

// The yarn that this bobbin uses, apart from its hooks, which tally.stet adds.
pub fn Bobbin.millimeters(self) -> Int {
  claim result == estimated_millimeters(self)

  var total = 2 * yarn_per_tail + @passes.sum(pass => pass.width() * yarn_per_crossing)
  if @is_wrapped() { total += @passes.size * yarn_per_wrap }
  spec unturned = total
  for index in 1..@passes.size {
    invariant total
      == unturned
        + range_list(1, index).sum(at => 4 + 6 * warps_floated(@passes[at - 1], @passes[at]))

    total += row_height + float_between(@passes[index - 1], @passes[index]) * warp_spacing
  }

  total
}

pub spec fn yarns_at(wound: [Bobbin], warp: Int, row: Int) -> Int {
  wound.sum(bobbin => bobbin.passes.count(pass => pass.covers(warp, row)))
}

// No bobbin starts at a pass that a yarn which has ended could have gone on to.
pub spec fn goes_on_where_it_can(wound: [Bobbin]) -> Bool {
  every ended in wound {
    every started in wound { not could_go_on(ended.last_pass(), started.first_pass()) }
  }
}

// Gives each pass to the nearest bobbin that can reach it, or else to a new one. The passes have to
// come in the order that they're woven.
pub fn wind(all_passes: [Pass]) -> List<Bobbin> {
  proved require goes_upward(all_passes)
  claim goes_on_where_it_can(result)
  claim every warp: Int {
    every row: Int {
      yarns_at(result, warp, row) == all_passes.count(pass => pass.covers(warp, row))
    }
  }

  claim every bobbin in result {
    every pass in bobbin.passes { all_passes.has(pass) }
  }

  var wound = List<Bobbin>()
  for done, pass in all_passes {
    invariant goes_on_where_it_can(wound)
    invariant every bobbin in wound {
      every later in done..all_passes.size { bobbin.first_pass().row <= all_passes[later].row }
    }

    if nearest(wound, pass) is some(index) {
      wound[index].passes.push(pass)
    } else {
      wound.push(Bobbin { dye: pass.dye, passes: [pass] })
    }
  }

  wound
}

fn nearest(wound: [Bobbin], pass: Pass) -> Int? {
  claim if result is some(index) {
    0 <= index < wound.size and leads_to(wound[index].last_pass(), pass)
  }

  claim (result is none) == every bobbin in wound { not could_go_on(bobbin.last_pass(), pass) }
  claim if result is some(index) {
    every other in wound {
      if could_go_on(other.last_pass(), pass) {
        warps_floated(wound[index].last_pass(), pass) <= warps_floated(other.last_pass(), pass)
      }
    }
  }

  var found: Int? = none, shortest = max_float + 1
  for index, bobbin in wound {
    invariant shortest
      == if found is some(best) {
        warps_floated(wound[best].last_pass(), pass)
      } else {
        max_float + 1
      }

    // No yarn that has been tried so far is nearer.
    invariant every other in wound[..index] {
      if could_go_on(other.last_pass(), pass) { shortest <= warps_floated(other.last_pass(), pass) }
    }

    below = bobbin.last_pass()
    if leads_to(below, pass) and float_between(below, pass) < shortest {
      found = index
      shortest = float_between(below, pass)
    }
  }

  found
}
