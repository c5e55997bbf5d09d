import ./tapestry

test "the kilim needs no hooks until the limit is less than its steps of four rows" {
  expect tapestry.weave(kilim(), 4).hooks().is_empty()
  expect not tapestry.weave(kilim(), 3).hooks().is_empty()
}

test "the greeting is painted backward, with the H on the right" {
  painted = Pattern.greeting.painted()
  expect (painted.at(55, 60), painted.at(8, 60)) == (:indigo, :undyed)
}

test "the lighthouse shows off every dye" {
  expect Set.of(tapestry.weave(lighthouse(), 4).bobbins.map(it => it.dye)).size == Dye.all.size
}

test "six of the lighthouse's 71 bobbins are wrapped" {
  wound = tapestry.weave(lighthouse(), 4).bobbins
  expect (wound.count(bobbin => bobbin.is_wrapped()), wound.size) == (6, 71)
}
