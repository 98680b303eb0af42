// How nutrient comes back to the soil without compost.
import ./causes { Help }
import ./hillside
import ./plots { Square, fresh_nutrient }

// A crop such as beans adds nutrient to the four squares beside it, for as long as it's growing.
pub fn enrich(edit ground: [Square]) {
  claim plots.has_same_plants(old ground, ground)

  for spot in 0..ground.size {
    plant = ground[spot].growing_plant() else continue
    units = plant.crop.enriches
    source = Help.enriched(plant.owner, plant.crop_name)
    for beside in hillside.within(1, spot, ground.size) {
      if beside != spot { ground[beside].gain(:nutrient, units, source) }
    }
  }
}

// A bare square slowly gets back to what it had at the start.
pub fn rest(edit ground: [Square]) {
  claim plots.has_same_plants(old ground, ground)

  for edit square in ground {
    if square.is_bare() and square.nutrient < fresh_nutrient { square.nutrient += 1 }
  }
}
