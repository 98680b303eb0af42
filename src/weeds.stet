// How weeds sprout, grow and cast seed.
import ./hillside { PlotNumber }
import ./luck { Luck }
import ./plots { Square, Weeds, seeding_height }

const seed_range = 2           // in steps
const days_per_wild_seed = 60  // on average, for each square

// Weeds grow about every other day. Once they're tall, they cast a seed each day, which sprouts if
// it lands where there are none yet. A few more blow in from outside.
pub fn spread(edit ground: [Square], luck: Luck) {
  claim plots.has_same_plants(old ground, ground)

  var seeds = List<(Size, PlotNumber?)>()  // where each lands, and the plot that it came from
  for spot in 0..ground.size {
    var dice = luck.dice(:weeds, spot)
    if edit ground[spot].weeds is some(weeds) {
      if weeds.height < seeding_height {
        weeds.height += dice.below(2)
      } else {
        in_range = hillside.within(seed_range, spot, ground.size)
        seeds.push((in_range[dice.below(in_range.size)], hillside.plot_of(spot)))
      }
    } else if dice.below(days_per_wild_seed) == 0 {
      seeds.push((spot, none))
    }
  }

  // Seeds land last, so that none grows on the day that it's cast.
  for (spot, source) in seeds {
    if ground[spot].weeds is none {
      seeded_from = if source == hillside.plot_of(spot) { none } else { source }
      ground[spot].weeds = Weeds { height: 1, seeded_from }
    }
  }
}
