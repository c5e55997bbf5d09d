import ./passes
import ./sketches { Patch, patchwork }

test "the colors add up to the whole" (patches: List<Patch>) {
  wound = bobbins.wind(passes.divide(patchwork(patches)))
  expect by_dye(wound).sum(line => line.centimeters) == total(wound)
  expect by_dye(wound).sum(line => line.bobbins) == wound.size
}

expect [7, 100, 3264].map(in_meters) == ["0.07 m", "1.00 m", "32.64 m"]
