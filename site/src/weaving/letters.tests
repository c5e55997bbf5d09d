import ./sketches { Patch, patchwork }

test "a painting reads back as it was written" (patches: List<Patch>) {
  painted = patchwork(patches)
  expect read(write(painted)) == painted
}

test "what has been saved before keeps its meaning" {
  painted = read(".yorpvibtgwk".pad_end(4608, fill: '.')) else panic("it wasn't read")
  dyes = List.filled_by(12, warp => painted.at(warp, 0).name).join(" ")
  expect dyes == "undyed weld onion madder cochineal logwood indigo woad saxon nettle walnut gall"
}

test "text of the wrong length, or with an unknown letter, is refused" {
  expect read(".".repeat(each(0, 4607, 4609))) is none
  expect read("é" + ".".repeat(4606)) is none
}
