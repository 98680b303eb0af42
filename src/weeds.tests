import ./hillside { spot_of, squares_per_plot }

fn two_plots() -> List<Square> { List.filled(2 * squares_per_plot, Square {}) }

// Returns how many weeds in plot 1 were seeded from plot 0, over 15 days in which plot 1 is weeded
// daily. Plot 0 starts full of weeds, and is weeded every `interval` days.
fn seeds_over_fence(seed: Int, interval: Int) -> Int {
  var ground = two_plots(), count = 0
  for spot in 0..16 { ground[spot].weeds = Weeds { height: 1 } }
  for day in 1..=15 {
    spread(edit ground, Luck { seed, day })
    for square in 0..16 {
      if ground[spot_of(1, square)].weeds?.seeded_from == 0 {
        expect square % 4 < 2  // No seed flies more than two steps.
        count += 1
      }

      ground[spot_of(1, square)].weeds = none
      if day % interval == 0 { ground[spot_of(0, square)].weeds = none }
    }
  }

  count
}

test "neglected weeds cast seed over the fence" { expect seeds_over_fence(each(0..10), 99) > 0 }

test "a plot that's weeded every third day never seeds its neighbor" (seed: Int) {
  expect seeds_over_fence(seed, 3) == 0
}

test "clean ground that's left alone is overrun within two months" {
  var ground = two_plots()
  for day in 1..=60 { spread(edit ground, Luck { seed: 7, day }) }
  expect ground.all(square => square.weeds is not none)
}

test "a seed doesn't replace the weeds that it lands on" (seed: Int) {
  var ground = List.filled(32, Square { weeds: Weeds { height: seeding_height } })
  before = copy ground
  spread(edit ground, Luck { seed, day: 1 })
  expect ground == before
}
