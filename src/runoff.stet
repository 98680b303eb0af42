// Rain, and its way down the hill.
import ./hillside
import ./plots { Square, max_water }
import ./weather { Weather }

// Soil holds this much water against the slope.
const held_fast = 10

// Rain falls on every square, and half of what the soil can't hold fast runs one square downhill.
// Then the sun dries the soil, and whatever it has no room for drains away.
//
// Returns how much ran onto each spot from the one above it.
pub fn rain_on(edit ground: [Square], weather: Weather) -> List<Size> {
  leaving = ground.map(square => max(square.water + weather.rain - held_fast, 0) / 2)
  var arriving = List<Size>.filled(ground.size, 0)
  for spot in 0..ground.size {
    if hillside.uphill_of(spot, ground.size) is some(above) { arriving[spot] = leaving[above] }
    water = ground[spot].water + weather.rain - leaving[spot] + arriving[spot] - weather.evaporation
    ground[spot].water = water.clamp(0, max_water)
  }

  arriving
}
