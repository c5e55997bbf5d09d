fn square(side: Int) -> List<Crossing> {
  cartoon.crossings_where((warp, row) => warp < side and row < side)
}

test "crossings are woven back and forth from the bottom, and each only once" {
  var backlog = Backlog()
  backlog.add([Crossing { warp: 0, row: 1 }])
  backlog.add(square(2))
  expect backlog.waiting.map(it => (it.warp, it.row)) == [(0, 0), (1, 0), (1, 1), (0, 1)]
}

test "weaving keeps its pace, however short the frames are" {
  // A hundred crossings take 1.2 seconds.
  var backlog = Backlog()
  backlog.add(square(10))
  for _ in 0..605 { backlog.advance(0.001) }
  expect backlog.waiting.size == 50
  backlog.advance(60.0)
  expect backlog.waiting.is_empty()
}
