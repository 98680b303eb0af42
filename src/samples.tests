// Crops and plants for the other tests to use.
import ./crops { Crop }
import ./plants { Plant }

// Its needs are small enough to be met on any day.
pub const radish = Crop {
  water: 1,
  nutrient: 1,
  light: 1,
  reach: 0,
  days_to_ripen: 2,
  full_yield: 10,
}

pub const pumpkin = Crop {
  water: 6,
  nutrient: 4,
  light: 5,
  reach: 2,
  days_to_ripen: 20,
  full_yield: 100,
}

pub fn seedling(owner: Str, crop: Crop) -> Plant {
  Plant { id: "{owner}'s plant", owner, crop_name: "sample", crop }
}
