import ./samples { pumpkin, radish, seedling }

fn growth_from(water: Size, nutrient: Size, light: Size) -> Int {
  var plant = seedling("ann", pumpkin)
  _ = plant.grow(Supply { water, nutrient, light })
  plant.growth
}

test "the least-met need sets the day's growth" {
  expect growth_from(6, 4, 5) == 100 and growth_from(60, 40, 10) == 100
  expect growth_from(3, 4, 5) == 50 and growth_from(3, 40, 10) == 50
  expect growth_from(3, 1, 5) == 25
  expect growth_from(3, 1, 1) == 20
  expect growth_from(4, 4, 5) == 66
  expect growth_from(6, 0, 5) == 0
}

test "a need for nothing is always met" {
  var mushroom = seedling("ann", Crop { ..radish, light: 0 })
  expect mushroom.grow(Supply { water: 1, nutrient: 1, light: 0 }).least() == 100
}

test "a stunted plant ripens on time, and yields less" {
  var plant = seedling("ann", radish)
  _ = plant.grow(Supply { water: 1, nutrient: 1, light: 1 })
  expect not plant.is_ripe()
  _ = plant.grow(Supply { water: 0, nutrient: 1, light: 1 })
  expect plant.is_ripe() and plant.harvest() == 5
}
