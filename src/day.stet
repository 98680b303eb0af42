// One day in the whole garden. Fences mean nothing here, so the plots are joined into one stretch
// of ground, in which a square's index is its spot.
import ./hillside { squares_per_plot }
import ./luck { Luck }
import ./plants { Supply }
import ./plots { Plot, Square }
import ./roots
import ./runoff
import ./soil
import ./weather { Weather }
import ./weeds

pub fn pass(edit plots: [Plot], luck: Luck) {
  var ground = plots.flat_map(plot => plot.squares)
  today = weather.on(luck)
  _ = runoff.rain_on(edit ground, today)
  soil.enrich(edit ground)
  grow_plants(edit ground, today, luck)
  soil.rest(edit ground)
  weeds.spread(edit ground, luck)
  for number, squares in ground.chunks(squares_per_plot) {
    plots[number].squares = copy squares
    plots[number].restock()
  }
}

fn grow_plants(edit ground: [Square], today: Weather, luck: Luck) {
  feeding = roots.find(ground)
  water = roots.draw(edit ground, :water, feeding, luck)
  nutrient = roots.draw(edit ground, :nutrient, feeding, luck)
  for at, these in feeding {
    if these.kind is :weeds { continue }
    light = max(today.sunshine - ground[these.spot].weed_height(), 0)
    edit plant = ground[these.spot].plant else panic("these are a plant's roots")
    _ = plant.grow(Supply { water: water.totals[at], nutrient: nutrient.totals[at], light })
  }
}
