// One day in the whole garden. Fences mean nothing here, so the plots are joined into one stretch
// of ground, in which a square's index is its spot.
import ./hillside { squares_per_plot }
import ./luck { Luck }
import ./plants { Supply }
import ./plots { Plot, Square }
import ./reports { Feeding, Report }
import ./roots
import ./runoff
import ./soil
import ./weather { Weather }
import ./weeds

// Returns a report on each plant that was growing.
pub fn pass(edit plots: [Plot], luck: Luck) -> List<Report> {
  claim every number in 0..plots.size { plots[number].owner == (old plots)[number].owner }

  var ground = plots.flat_map(plot => plot.squares)
  today = weather.on(luck)
  runoff.rain_on(edit ground, today)
  soil.enrich(edit ground)
  reports = grow_plants(edit ground, today, luck)
  soil.rest(edit ground)
  weeds.spread(edit ground, luck)
  for edit square in ground { square.helps.clear() }

  for number, squares in ground.chunks(squares_per_plot) {
    plots[number].squares = copy squares
    plots[number].restock()
  }

  reports
}

fn grow_plants(edit ground: [Square], today: Weather, luck: Luck) -> List<Report> {
  all_roots = roots.find(ground)
  water = roots.draw(edit ground, :water, all_roots, luck)
  nutrient = roots.draw(edit ground, :nutrient, all_roots, luck)
  feeding = Feeding { weather: today, roots: all_roots, water, nutrient }

  var reports = List<Report>()
  for at, these in feeding.roots {
    if these.feeder is :weeds(_, _) { continue }
    var plant = ground[these.spot].plant else panic("a crop's roots have a plant")
    met = plant.grow(Supply {
      water: feeding.water.totals[at],
      nutrient: feeding.nutrient.totals[at],
      light: max(today.sunshine - ground[these.spot].weed_height(), 0),
    })

    reports.push(feeding.report(ground, at, plant, met))
    ground[these.spot].plant = plant
  }

  reports
}
