// Rain, and its way down the hill.
import ./hillside
import ./plots { Square, max_water }
import ./weather { Weather }

// Soil holds this much water against the slope.
const held_fast = 10

// Rain falls on every square, and half of what the soil can't hold fast runs one square downhill.
// Then the sun dries the soil, and whatever it has no room for drains away.
pub fn rain_on(edit ground: [Square], weather: Weather) {
  claim plots.has_same_plants(old ground, ground)

  leaving = ground.map(square => max(square.water + weather.rain - held_fast, 0) / 2)
  for spot in 0..ground.size {
    var water = ground[spot].water + weather.rain - leaving[spot] - weather.evaporation
    if hillside.uphill_of(spot, ground.size) is some(above) and leaving[above] > 0 {
      water += leaving[above]
      source = hillside.plot_of(above)
      if source != hillside.plot_of(spot) { ground[spot].helps.push(:runoff(source)) }
    }

    ground[spot].water = water.clamp(0, max_water)
  }
}
