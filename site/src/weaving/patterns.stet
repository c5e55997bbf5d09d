// Pictures to start from.
import ./cartoon { Cartoon, Crossing, Row, Spot, Warp, crossings_where }
import ./dyes { Dye }
import ./shapes { line, oval, rectangle }

pub table Pattern | label: Str {
  plain           | "Plain cloth"
  lighthouse      | "Lighthouse"
  kilim           | "Kilim"
  greeting        | "Mirror writing"
}

pub fn Pattern.painted(self) -> Cartoon {
  match self {
    :plain => Cartoon()
    :lighthouse => lighthouse()
    :kilim => kilim()
    :greeting => greeting().mirrored()
  }
}

fn at(warp: Warp, row: Row) -> Spot { Spot { warp, row } }

const horizon = 22

fn lighthouse() -> Cartoon {
  var picture = Cartoon(ground: :indigo)
  paint_sunset(edit picture)
  paint_sea(edit picture)
  paint_tower(edit picture)
  paint_headland(edit picture)
  picture
}

fn paint_sunset(edit picture: Cartoon) {
  for (dye, top) in [(Dye.logwood, 53.0), (Dye.cochineal, 43.0), (Dye.onion, 33.0)] {
    band = crossings_where((warp, row) => F64(row) < top + 2.4 * (F64(warp) / 6.0 + top).sin())
    picture.paint(band, dye)
  }

  picture.paint(oval(at(10, 12), at(25, 35)), :weld)
  stars = [(6, 68), (17, 69), (31, 67), (56, 68), (60, 60)]
  picture.paint(stars.map(((warp, row)) => Crossing { warp, row }), :undyed)
}

fn paint_sea(edit picture: Cartoon) {
  picture.paint(crossings_where((_, row) => row < horizon), :saxon)
  picture.paint(
    crossings_where((warp, row) => F64(row) < 6.0 + 2.0 * (F64(warp) / 3.0).sin()),
    :indigo,
  )
  for (left, right, row) in [(11, 24, 19), (14, 23, 16), (14, 20, 13), (17, 19, 10)] {
    picture.paint(rectangle(at(left, row), at(right, row)), :weld)
  }

  for (left, right, row) in [(2, 7, 17), (4, 10, 11), (28, 34, 18), (24, 29, 12)] {
    picture.paint(rectangle(at(left, row), at(right, row)), :woad)
  }
}

fn paint_tower(edit picture: Cartoon) {
  beam = crossings_where((warp, row) => warp < 45 and (2 * row - 117).abs() * 4 < 50 - warp)
  picture.paint(beam, :woad)
  for stripe in 0..5 {
    (bottom, reach) = (19 + 7 * stripe, if stripe < 2 { 4 } else { 3 })
    dye: Dye = if stripe % 2 == 0 { :undyed } else { :madder }
    picture.paint(rectangle(at(47 - reach, bottom), at(47 + reach, bottom + 6)), dye)
  }

  picture.paint(rectangle(at(43, 54), at(51, 55)), :gall)
  picture.paint(rectangle(at(45, 56), at(49, 61)), :weld)
  picture.paint(crossings_where((warp, row) => row > 61 and (warp - 47).abs() < 67 - row), :madder)
}

fn paint_headland(edit picture: Cartoon) {
  for (dye, depth) in [(Dye.nettle, 0), (Dye.walnut, 6), (Dye.gall, 15)] {
    hill = crossings_where((warp, row) => row + depth < 22 - (warp - 52).pow(2) / 22)
    picture.paint(hill, dye)
  }
}

// A kilim's edges climb in short steps, which keeps its slits short without any hooks.
fn kilim() -> Cartoon {
  var picture = Cartoon(ground: :madder)
  rings: List<Dye> = [
    :weld, :saxon, :undyed, :madder, :onion, :indigo, :undyed, :madder, :madder, :weld, :saxon,
    :gall,
  ]
  for ring, dye in rings {
    picture.paint(crossings_where((warp, row) => diamond_ring(warp, row) == ring), dye)
  }

  picture
}

fn diamond_ring(warp: Warp, row: Row) -> Int {
  steps_up = ((2 * row - 71).abs() + 4) / 8
  ((2 * warp - 63).abs() / 2 + 3 * steps_up) / 4
}

fn greeting() -> Cartoon {
  var picture = Cartoon(ground: :saxon)
  picture.paint(rectangle(at(3, 4), at(60, 67)), :undyed)
  paint_hello(edit picture)
  for lobe in [at(27, 26), at(37, 26)] { picture.paint(line(lobe, lobe, 34.5), :madder) }
  picture.paint(
    crossings_where((warp, row) => row < 23 and (warp - 32).abs() * 4 < (row - 7) * 3),
    :madder,
  )
  picture
}

fn paint_hello(edit picture: Cartoon) {
  letters = [
    "#  # #### #    #     ## ",
    "#  # #    #    #    #  #",
    "#### ###  #    #    #  #",
    "#  # #    #    #    #  #",
    "#  # #### #### ####  ## ",
  ]
  for down, marks in letters {
    for across, mark in marks.bytes {
      (left, top) = (8 + 2 * across, 60 - 4 * down)
      if mark == '#' {
        picture.paint(rectangle(at(left, top), at(left + 1, top - 3)), :indigo)
      }
    }
  }
}
