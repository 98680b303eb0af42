import ./samples { radish, seedling }

test "a plot has 8 cans a day, which can't be saved up" {
  var plot = Plot("ann")
  plot.restock()
  for square in 0..8 { plot.do_chore(:water, square, "ann") }
  expect plot.squares[7].water == 22
  expect plot.do_chore(:water, 8, "ann") fails error.Error { status: 409, .. }
  plot.restock()
  expect plot.cans == 8
}

test "the heap makes 2 scoops a day, and holds 16" {
  var plot = Plot("ann")
  for square in 0..4 { plot.do_chore(:compost, square, "ann") }
  expect plot.squares[3].nutrient == 45
  expect plot.do_chore(:compost, 4, "ann") fails error.Error { status: 409, .. }
  plot.restock()
  expect plot.scoops == 2
  for _ in 0..10 { plot.restock() }
  expect plot.scoops == 16
}

test "what a square has no room for is lost" {
  var plot = Plot("ann")
  for _ in 0..3 {
    plot.do_chore(:water, 0, "ann")
    plot.do_chore(:compost, 0, "ann")
  }

  expect plot.squares[0].water == 30 and plot.squares[0].nutrient == 60
}

test "a ripe plant can't be uprooted" {
  var plot = Plot("ann")
  plot.plant(0, Plant { ..seedling("ann", radish), age: 2 })
  expect plot.uproot(0) fails error.Error { status: 409, .. }
  expect plot.squares[0].plant is not none
}
