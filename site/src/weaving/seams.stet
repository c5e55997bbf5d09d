// Decides what happens in the gap between two neighboring warps. Where their colors differ, both
// yarns turn back and nothing crosses the gap. A run of such rows is a seam, and any part of a seam
// that isn't hooked together is a slit.
import ./cartoon { row_count }

pub const max_slit_limit = 24

// This many rows are hemstitched at each end of the work, where a hook would make a lump.
const hem_rows = 3

// The most rows that a slit may run for.
pub type SlitLimit = Int where 0 <= it <= max_slit_limit

pub type Join = woven | open | hooked

// There are never more than `limit` open rows together.
pub spec fn has_no_long_slit(joins: [Join], limit: Int) -> Bool {
  every from in 0..joins.size - limit {
    any row in from..=from + limit { joins[row] != :open }
  }
}

// A stretch of up to `limit` rows has no hook if there's solid cloth, or the end of the work, both
// below it and above it.
pub spec fn leaves_short_slits(joins: [Join], limit: Int) -> Bool {
  every from in 0..joins.size {
    every to in from..=min(from + limit, joins.size) {
      if (from == 0 or joins[from - 1] == :woven) and (to == joins.size or joins[to] == :woven) {
        every row in from..to { joins[row] != :hooked }
      }
    }
  }
}

// Two hooks in one seam are more than `limit` rows apart, so neither of them could be left out.
pub spec fn keeps_hooks_apart(joins: [Join], limit: Int) -> Bool {
  every upper in 0..joins.size {
    every lower in 0..upper {
      if joins[lower] == :hooked and joins[upper] == :hooked and upper - lower <= limit {
        any row in lower..upper { joins[row] == :woven }
      }
    }
  }
}

// Joins one gap from the bottom up, given whether its two colors differ in each row.
pub fn join(differs: [Bool], limit: SlitLimit) -> List<Join> {
  claim result.size == differs.size
  claim every row in 0..result.size { (result[row] != :woven) == differs[row] }
  claim has_no_long_slit(result, limit)
  claim leaves_short_slits(result, limit)
  claim keeps_hooks_apart(result, limit)

  var joins = List<Join>()
  while joins.size < differs.size {
    // The rules hold of the rows so far, and those never end partway up a seam.
    invariant has_no_long_slit(joins, limit) and leaves_short_slits(joins, limit)
    invariant keeps_hooks_apart(joins, limit)
    invariant if 0 < joins.size < differs.size {
      not (differs[joins.size - 1] and differs[joins.size])
    }

    rest = differs[joins.size..]
    length = rest.find(false) else rest.size
    if length == 0 {
      joins.push(:woven)
    } else {
      joins.append(hook_seam(joins.size, length, limit))
    }
  }

  joins
}

// A seam gets as few hooks as will do, evenly spaced.
fn hook_seam(bottom: Size, length: Size, limit: SlitLimit) -> List<Join> {
  claim result.size == length
  claim every row in 0..length {
    result[row] == :open or (result[row] == :hooked and length > limit)
  }

  claim has_no_long_slit(result, limit)
  claim keeps_hooks_apart(result, limit)

  var joins = List<Join>()
  var next_hook: Int = if length <= limit {
    length
  } else {
    rows_below_hooks(bottom, length, limit)
  }

  for row in 0..length {
    invariant has_no_long_slit(joins, limit) and row <= next_hook <= row + limit
    invariant next_hook <= limit or joins[next_hook - limit - 1] == :hooked
    invariant every below in 0..row { joins[below] != :hooked or next_hook - below > limit }

    if row == next_hook {
      joins.push(:hooked)
      next_hook += limit + 1
    } else {
      joins.push(:open)
    }
  }

  joins
}

// Hooks are centered, so that a seam's two ends look alike, and then slide the fewest rows that get
// them out of the hems. If no slide does that without opening too long a slit, they stay centered.
fn rows_below_hooks(bottom: Size, length: Size, limit: SlitLimit) -> Int {
  // These are the open rows that the seam's two ends share, and neither may have more than the
  // limit.
  spare = limit + length % (limit + 1)
  centered = spare / 2
  first_to_last = length - spare - 1
  fewest = max(spare - limit, hem_rows - bottom)
  most = min(limit, row_count - hem_rows - 1 - first_to_last - bottom)
  if fewest <= most { centered.clamp(fewest, most) } else { centered }
}
