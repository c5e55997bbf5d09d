import ./sketches { sketch }

test "what's painted at the left of the back is at the right of the front" {
  woven = tapestry.weave(sketch(["rri"]), 4)
  dyed = face(woven, :front).filter(pass => pass.dye != :undyed)
  expect dyed == [
    Pass { dye: :madder, row: 0, left: 62, right: 63 },
    Pass { dye: :indigo, row: 0, left: 61, right: 61 },
  ]
}
