import ./cartoon { Crossing }
import ./seams { SlitLimit }
import ./sketches { Patch, patchwork, ragged }
import ./tapestry

test "the colors add up to the whole" (patches: List<Patch>, limit: SlitLimit) {
  woven = tapestry.weave(patchwork(patches), limit)
  expect by_dye(woven).sum(line => line.centimeters) == total(woven)
  expect by_dye(woven).sum(line => line.bobbins) == woven.bobbins.size
}

test "each hook adds 6 mm to just the two bobbins beside it, before they're rounded" (
  seed: u16,
  limit: SlitLimit,
) {
  woven = tapestry.weave(ragged(seed), limit)
  var lengths = woven.bobbins.map(bobbin => bobbin.millimeters())
  for hook in woven.hooks() {
    for warp in [hook.gap, hook.gap + 1] {
      lengths[woven.bobbin_at(Crossing { warp, row: hook.row })] += 6
    }
  }

  expect by_bobbin(woven).map(line => line.centimeters) == lengths.map(it => (it + 9) / 10)
}

expect [7, 100, 3264].map(in_meters) == ["0.07 m", "1.00 m", "32.64 m"]
