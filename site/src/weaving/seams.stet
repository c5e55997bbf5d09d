// Decides what happens in the gap between two neighboring warps. Where their colors differ, both
// yarns turn back and nothing crosses the gap. A run of such rows is a seam, and any part of a seam
// that isn't hooked together is a slit.
import ./cartoon { row_count }

pub const max_slit_limit = 24

// This many rows are hemstitched at each end of the work, where a hook would make a lump.
const hem_rows = 3

// The most rows that a slit may run for.
pub type SlitLimit = Int where 0 <= it <= max_slit_limit

pub type Join = woven | open | hooked

// There are never more than `limit` open rows together.
pub spec fn has_no_long_slit(joins: [Join], limit: Int) -> Bool {
  every from in 0..joins.size - limit {
    any row in from..=from + limit { joins[row] != :open }
  }
}

// A stretch of up to `limit` rows has no hook if there's solid cloth, or the end of the work, both
// below it and above it.
pub spec fn leaves_short_slits(joins: [Join], limit: Int) -> Bool {
  every from in 0..joins.size {
    every to in from..=min(from + limit, joins.size) {
      if (from == 0 or joins[from - 1] == :woven) and (to == joins.size or joins[to] == :woven) {
        every row in from..to { joins[row] != :hooked }
      }
    }
  }
}

// Two hooks in one seam are more than `limit` rows apart, so neither of them could be left out.
pub spec fn keeps_hooks_apart(joins: [Join], limit: Int) -> Bool {
  every upper in 0..joins.size {
    every lower in 0..upper {
      if joins[lower] == :hooked and joins[upper] == :hooked and upper - lower <= limit {
        any row in lower..upper { joins[row] == :woven }
      }
    }
  }
}

// The hems are rows 1 to 3 and 70 to 72, as people count them.
spec fn is_in_hem(row: Int) -> Bool { row + 1 <= 3 or row + 1 >= 70 }

// From a seam's first hook to its last, when it has the fewest that will do.
spec fn span(length: Int, limit: Int) -> Int { (length / (limit + 1) - 1) * (limit + 1) }

// With this many rows below its hooks, a seam has no hook in a hem, and neither end is too long.
spec fn fits(bottom: Int, length: Int, limit: Int, below: Int) -> Bool {
  above = length - below - span(length, limit) - 1
  0 <= below <= limit
    and 0 <= above <= limit
    and not is_in_hem(bottom + below)
    and not is_in_hem(bottom + length - 1 - above)
}

// Hooks are as near to centered as will fit. So they're centered if that fits, or if nothing does.
spec fn is_best(bottom: Int, length: Int, limit: Int, below: Int) -> Bool {
  centered = (length - span(length, limit) - 1) / 2
  (below == centered or fits(bottom, length, limit, below)) and every other in 0..=limit {
    if fits(bottom, length, limit, other) {
      fits(bottom, length, limit, below) and (below - centered).abs() <= (other - centered).abs()
    }
  }
}

// A seam's hooks are evenly spaced, start at the best row, and are as many as if they hadn't slid.
spec fn is_hooked_right(seam: [Join], bottom: Int, limit: Int) -> Bool {
  opaque

  seam.count(it => it == :hooked) == seam.size / (limit + 1)
    and (seam.size <= limit or any below in 0..=limit {
      is_best(bottom, seam.size, limit, below)
        and every row in 0..seam.size { (seam[row] == :hooked) == (row % (limit + 1) == below) }
    })
}

pub spec fn hooks_each_seam_right(joins: [Join], limit: Int) -> Bool {
  every bottom in 0..joins.size {
    every end in bottom + 1..=joins.size {
      if (bottom == 0 or joins[bottom - 1] == :woven)
          and (end == joins.size or joins[end] == :woven)
          and every row in bottom..end { joins[row] != :woven } {
        is_hooked_right(joins[bottom..end], bottom, limit)
      }
    }
  }
}

// A hem has a lump only at a limit below 3, or at 3 or 5 in a seam that runs the whole height.
pub spec fn spares_hems(joins: [Join], limit: Int) -> Bool {
  every row in 0..joins.size {
    if joins[row] == :hooked and is_in_hem(row) and limit >= 3 {
      (limit == 3 or limit == 5) and joins.size == row_count and not joins.has(:woven)
    }
  }
}

// Joins one gap from the bottom up, given whether its two colors differ in each row.
pub fn join(differs: [Bool], limit: SlitLimit) -> List<Join> {
  require differs.size <= row_count
  claim result.size == differs.size
  claim every row in 0..result.size { (result[row] != :woven) == differs[row] }
  claim has_no_long_slit(result, limit)
  claim leaves_short_slits(result, limit)
  claim keeps_hooks_apart(result, limit)
  claim hooks_each_seam_right(result, limit)
  claim spares_hems(result, limit)

  var joins = List<Join>()
  while joins.size < differs.size {
    // The rules hold of the rows so far, and those never end partway up a seam.
    invariant has_no_long_slit(joins, limit) and leaves_short_slits(joins, limit)
    invariant keeps_hooks_apart(joins, limit)
    invariant hooks_each_seam_right(joins, limit) and spares_hems(joins, limit)
    invariant if 0 < joins.size < differs.size {
      not (differs[joins.size - 1] and differs[joins.size])
    }

    rest = differs[joins.size..]
    length = rest.find(false) else rest.size
    if length == 0 {
      joins.push(:woven)
    } else {
      joins.append(hook_seam(joins.size, length, limit))
    }
  }

  joins
}

// A seam gets as few hooks as will do, evenly spaced.
fn hook_seam(bottom: Size, length: Size, limit: SlitLimit) -> List<Join> {
  require bottom + length <= row_count
  claim result.size == length
  claim every row in 0..length {
    result[row] == :open or (result[row] == :hooked and length > limit)
  }

  claim has_no_long_slit(result, limit)
  claim keeps_hooks_apart(result, limit)
  claim is_hooked_right(result, bottom, limit)
  claim every row in 0..length {
    if result[row] == :hooked and is_in_hem(bottom + row) and limit >= 3 {
      (limit == 3 or limit == 5) and length == row_count
    }
  }

  var joins = List<Join>()
  var next_hook: Int = if length <= limit {
    length
  } else {
    rows_below_hooks(bottom, length, limit)
  }

  spec first_hook = next_hook
  for row in 0..length {
    invariant next_hook == first_hook + joins.count(it => it == :hooked) * (limit + 1)
    invariant every below in 0..row {
      (joins[below] == :hooked) == (below % (limit + 1) == first_hook)
    }

    invariant has_no_long_slit(joins, limit) and row <= next_hook <= row + limit
    invariant next_hook <= limit or joins[next_hook - limit - 1] == :hooked
    invariant every below in 0..row { joins[below] != :hooked or next_hook - below > limit }

    if row == next_hook {
      joins.push(:hooked)
      next_hook += limit + 1
    } else {
      joins.push(:open)
    }
  }

  joins
}

// Hooks are centered, so that a seam's two ends look alike, and then slide the fewest rows that get
// them out of the hems. If no slide does that without opening too long a slit, they stay centered.
fn rows_below_hooks(bottom: Size, length: Size, limit: SlitLimit) -> Int {
  require limit < length and bottom + length <= row_count
  claim is_best(bottom, length, limit, result)
  claim length % (limit + 1) <= result <= limit

  // These are the open rows that the seam's two ends share, and neither may have more than the
  // limit.
  spare = limit + length % (limit + 1)
  centered = spare / 2
  first_to_last = length - spare - 1
  fewest = max(spare - limit, hem_rows - bottom)
  most = min(limit, row_count - hem_rows - 1 - first_to_last - bottom)
  if fewest <= most { centered.clamp(fewest, most) } else { centered }
}
