// One day in the whole garden. Fences mean nothing here, so the plots are joined into one stretch
// of ground, in which a square's index is its spot.
import ./hillside { squares_per_plot }
import ./luck { Luck }
import ./plants { Supply }
import ./plots { Plot, Square }
import ./roots { Roots }
import ./runoff
import ./soil
import ./weather { Weather }

pub fn pass(edit plots: [Plot], luck: Luck) {
  var ground = plots.flat_map(plot => plot.squares)
  today = weather.on(luck)
  _ = runoff.rain_on(edit ground, today)
  soil.enrich(edit ground)
  grow_plants(edit ground, today, luck)
  soil.rest(edit ground)
  for number, squares in ground.chunks(squares_per_plot) {
    plots[number].squares = copy squares
    plots[number].restock()
  }
}

fn grow_plants(edit ground: [Square], today: Weather, luck: Luck) {
  feeding = find_roots(ground)
  water = roots.draw(edit ground, :water, feeding, luck)
  nutrient = roots.draw(edit ground, :nutrient, feeding, luck)
  for at, these in feeding {
    edit plant = ground[these.spot].plant else panic("these are a plant's roots")
    supply = Supply {
      water: water.totals[at],
      nutrient: nutrient.totals[at],
      light: today.sunshine,
    }

    _ = plant.grow(supply)
  }
}

fn find_roots(ground: [Square]) -> List<Roots> {
  var found = List<Roots>()
  for spot, square in ground {
    if square.growing_plant() is some(plant) {
      reach = hillside.within(plant.crop.reach, spot, ground.size)
      found.push(Roots { spot, reach, water: plant.crop.water, nutrient: plant.crop.nutrient })
    }
  }

  found
}
