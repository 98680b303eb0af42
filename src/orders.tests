import ./plants { Plant }
import ./plots { Weeds }
import ./samples { radish, seedling }

// Row 1 has growing plants, a2 and b2 have ripe ones, and the rest have none.
fn mixed_plot() -> Plot {
  var plot = Plot("ann")
  for at in 0..4 { plot.squares[at].plant = seedling("ann", radish) }
  for at in 4..6 {
    plot.squares[at].plant = Plant { ..seedling("ann", radish), age: 2 }
  }

  plot
}

test "ripe plants are due for picking, and empty squares for planting" {
  expect Step.pick.due_in(mixed_plot()) == [:a2, :b2]
  planting = Step.plant(Planting { crop: "radish", squares: [:d4, :a1, :a2, :c2] })
  expect planting.due_in(mixed_plot()) == [:d4, :c2]
}

test "listed squares with weeds are due for weeding, with or without a plant" {
  var plot = mixed_plot()
  for at in [0, 1, 15] { plot.squares[at].weeds = Weeds { height: 1 } }
  expect Step.weed(Weeding { squares: [:d4, :c1, :a1] }).due_in(plot) == [:d4, :a1]
}

test "growing plants that are below the level are due, poorest first and then as listed" {
  var plot = mixed_plot()
  for at, units in [9, 10, 9, 3, 0, 0, 0] {
    plot.squares[at].water = units
    plot.squares[at].nutrient = 20 - units
  }

  squares: Squares = [:c2, :a2, :c1, :b1, :a1, :d1]
  expect Step.water(Watering { squares, below: 10 }).due_in(plot) == [:d1, :c1, :a1]
  expect Step.compost(Composting { squares, below: 17 }).due_in(plot) == [:b1, :c1, :a1]
}
