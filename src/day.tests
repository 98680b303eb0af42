import ./crops { Crop, Reach }
import ./plots { Nutrient, Weeds }
import ./reports { Taking }
import ./samples { pumpkin, radish, seedling }

// With seed 7, days 20 to 24 are sunny.
const dry_spell = 20

// Plots 0, 1 and 2 are side by side, and plot 3 is below plot 0.
fn four_plots() -> List<Plot> { ["ann", "bob", "cat", "dan"].map(owner => Plot(owner)) }

fn sow(edit plot: Plot, crop: Crop, squares: [Int]) {
  for square in squares { plot.plant(square, seedling(plot.owner else "nobody", crop)) }
}

// Every plot is weeded each day.
fn pass_days(edit plots: [Plot], first: Size, count: Size) {
  for day in first..first + count {
    _ = pass(edit plots, Luck { seed: 7, day })
    for edit plot in plots {
      for edit square in plot.squares { square.weeds = none }
    }
  }
}

fn Plot.growth(self) -> Int { @squares.sum(square => square.plant?.growth else 0) }

test "a plant feeds until it's ripe, and then waits" {
  var plots = four_plots()
  sow(edit plots[0], radish, [5])
  pass_days(edit plots, dry_spell, 5)
  expect plots[0].squares[5].nutrient == 28
  expect plots[0].squares[5].plant is some(plant) and plant.is_ripe() and plant.harvest() == 10
}

test "a plant in bone-dry soil doesn't grow" {
  var plots = four_plots()
  for edit plot in plots {
    for edit square in plot.squares { square.water = 0 }
  }

  sow(edit plots[0], each(radish, pumpkin), [5])
  pass_days(edit plots, dry_spell, 2)
  expect plots[0].squares[5].plant is some(plant) and plant.age == 2 and plant.growth == 0
}

test "a neighbor's hungry crop exhausts the soil over the fence" {
  leek = Crop { ..radish, water: 0, nutrient: 2, days_to_ripen: 15 }
  var alone = four_plots()
  sow(edit alone[0], leek, [7])
  var crowded = copy alone
  sow(edit crowded[1], Crop { ..pumpkin, water: 0, nutrient: 10 }, [0, 4, 8])
  pass_days(edit alone, 1, 15)
  pass_days(edit crowded, 1, 15)
  expect alone[0].growth() == 1500 and crowded[0].growth() < 1200
}

test "a thirsty crop uphill leaves less water for the plot below" {
  cress = Crop { ..radish, water: 4, nutrient: 0, days_to_ripen: 20 }
  var alone = four_plots()
  sow(edit alone[3], cress, [0, 1, 2, 3])
  var below_crop = copy alone
  sow(edit below_crop[0], Crop { ..cress, water: 10 }, [12, 13, 14, 15])
  pass_days(edit alone, 5, 20)
  pass_days(edit below_crop, 5, 20)
  expect below_crop[3].growth() < alone[3].growth()
}

test "beans enrich the soil beside them, even over the fence" {
  var plots = four_plots()
  sow(edit plots[0], Crop { ..radish, nutrient: 0, enriches: 2 }, [7])
  pass_days(edit plots, 1, 5)
  expect plots[1].squares[4].nutrient == 34 and plots[0].squares[6].nutrient == 34
  expect plots.sum(plot => plot.squares.count(square => square.nutrient != 30)) == 4
}

test "a bare square recovers a unit a day, up to what it began with" {
  var plots = four_plots()
  plots[0].squares[0].nutrient = 0
  plots[0].squares[1].nutrient = 28
  pass_days(edit plots, 1, 5)
  expect plots[0].squares[0].nutrient == 5 and plots[0].squares[1].nutrient == 30
}

test "tall weeds shade a plant, and feed on its square" {
  var plots = four_plots()
  sow(edit plots[0], Crop { ..radish, light: 10 }, [5])
  plots[0].squares[5].weeds = Weeds { height: 4 }
  pass_days(edit plots, dry_spell, 1)
  expect plots[0].growth() == 60
  expect plots[0].squares[5].nutrient == 30 - 1 - 2
  expect plots[0].squares[5].water == plots[0].squares[6].water - 1 - 2
}

// ## Reports

// Returns the report on the garden's first plant.
fn report_on(edit plots: [Plot], day: Size) -> Report { pass(edit plots, Luck { seed: 7, day })[0] }

test "care is credited only to plants that it reached, and only that day" {
  var plots = four_plots()
  sow(edit plots[0], radish, [1])
  plots[0].squares[1].weeds = Weeds { height: 1 }
  plots[0].do_chore(:weed, 1, "ann")
  plots[0].do_chore(:weed, 1, "bob")  // There's nothing left to pull.
  plots[0].do_chore(:water, 1, "cat")
  plots[0].do_chore(:compost, 2, "dan")
  expect report_on(edit plots, dry_spell).helped == [:weeded("ann"), :watered("cat")]
  expect report_on(edit plots, dry_spell + 1).helped == []
}

test "rain, runoff and a neighbor's beans are credited" {
  var plots = four_plots()
  sow(edit plots[3], radish, [0])
  sow(edit plots[0], Crop { ..radish, enriches: 1 }, [12])
  reports = pass(edit plots, Luck { seed: 7, day: 5 })
  expect reports[0].helped == [:rain]
  expect reports[1].helped == [:rain, :runoff(0), :enriched("ann", "sample")]
}

test "roots over the fence help one plant, and are the other's rival" {
  var plots = four_plots()
  for edit square in plots[1].squares { square.nutrient = 0 }
  for at, edit square in plots[0].squares {
    square.nutrient = if at == 7 { 4 } else { 0 }
  }

  sow(edit plots[0], Crop { ..radish, water: 0, nutrient: 4 }, [7])
  sow(edit plots[1], Crop { ..pumpkin, water: 0, nutrient: 4 }, [4])
  reports = pass(edit plots, Luck { seed: 7, day: dry_spell })
  expect reports[1].helped == [:soil_over_fence(0)]
  expect reports[0].stunted == [:exhausted_soil]
  expect reports[0].met.nutrient == 50
  expect reports[0].taken == [Taking { by: :crop("bob", "sample"), nutrient: 2 }]
}

test "only the least-met need is blamed" {
  var plots = four_plots()
  sow(edit plots[0], Crop { ..radish, nutrient: 10, light: 10 }, [5])
  plots[0].squares[5].weeds = Weeds { height: 1, seeded_from: 1 }
  var starved = copy plots
  starved[0].squares[5].nutrient = 5
  expect report_on(edit plots, 2).stunted == [:clouds, :shade(1)]
  expect report_on(edit starved, 2).stunted == [:exhausted_soil]
}

// ## Any garden

// These all divide 100, so a percentage says exactly how many units a plant got.
const appetites = [1, 2, 4, 5, 10, 20]

type Pick = Int where 0 <= it < 6
data Sown { nutrient: Nutrient, appetite: Pick, reach: Reach }

test "the soil loses just what the plants grow by" (sown: [Sown; 32], seed: Int) {
  var plots: List<Plot> = [Plot("ann"), Plot("bob")]
  for spot, one in sown {
    crop = Crop { ..radish, water: 0, nutrient: appetites[one.appetite], reach: one.reach }
    sow(edit plots[spot / 16], crop, [spot % 16])
    plots[spot / 16].squares[spot % 16].nutrient = one.nutrient
  }

  reports = pass(edit plots, Luck { seed, day: 1 })
  var lost = 0, grown_by = 0
  for spot, square in plots.flat_map(plot => plot.squares) {
    growth = square.plant?.growth else panic("every square was sown")
    lost += sown[spot].nutrient - square.nutrient
    grown_by += growth * appetites[sown[spot].appetite] / 100
    expect reports[spot].stunted == if growth < 100 { [:exhausted_soil] } else { [] }
  }

  expect lost == grown_by
}
