// The crossings that still show as paint, and how fast the bobbin gets through them. This only
// affects what's drawn, since the tapestry itself is always complete.
import ./cartoon { Crossing }
import ./passes { weaving_order }

pub type Backlog {
  pub readonly waiting: List<Crossing> = [],
  per_second: F64 = 0.0,
  owed: F64 = 0.0,
}

pub fn Backlog.new() -> Backlog { Backlog {} }

pub fn Backlog.add(edit self, crossings: [Crossing]) {
  @waiting = cartoon.union(@waiting, crossings).sorted_by(it => weaving_order(it.warp, it.row))

  // A dab is woven slowly enough to follow, and yet the whole cloth takes only seven seconds.
  count = F64(@waiting.size)
  @per_second = count / (0.2 + count.sqrt() / 10.0)
}

pub fn Backlog.advance(edit self, seconds: F64) {
  @owed += seconds * @per_second
  @waiting.remove_range(0, @owed.floor().to_int_clamped(0, @waiting.size))
  @owed -= @owed.floor()
}
