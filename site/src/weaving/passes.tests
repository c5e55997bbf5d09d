import ./sketches { sketch }

test "an unpainted cartoon has one undyed pass in each row" {
  found = divide(Cartoon())
  expect found.size == 72
  expect found.all(pass => pass.dye == :undyed and pass.width() == 64)
}

test "a row is divided wherever its color changes" {
  expect divide(sketch(["rrir"])).filter(pass => pass.row == 0) == [
    Pass { dye: :madder, row: 0, left: 0, right: 1 },
    Pass { dye: :indigo, row: 0, left: 2, right: 2 },
    Pass { dye: :madder, row: 0, left: 3, right: 3 },
    Pass { dye: :undyed, row: 0, left: 4, right: 63 },
  ]
}

test "yarn goes right in the first row, and comes back in the second" {
  found = divide(Cartoon())
  expect (found[0].first_warp(), found[0].last_warp()) == (0, 63)
  expect (found[1].first_warp(), found[1].last_warp()) == (63, 0)
}

test "passes are listed in the order that they're woven" {
  expect divide(sketch(["ri", "ri"]))[..6].map(pass => pass.left) == [0, 1, 2, 2, 1, 0]
}
