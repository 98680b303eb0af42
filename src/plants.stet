// A plant, and how it grows.
import ./crops { Crop }

pub type Percent = Int where 0 <= it <= 100

// How well each of a plant's needs was met on one day.
pub data Met { water: Percent, nutrient: Percent, light: Percent }

// What a plant got on one day.
pub data Supply { water: Size, nutrient: Size, light: Size }

pub data Plant {
  id: Text,
  owner: Text,
  crop_name: Text,
  crop: Crop,  // as it was at planting, so that the steward's later edits don't change this plant
  age: Size = 0,  // in days
  growth: Size = 0,  // A day on which every need is met adds 100.
} where age <= crop.days_to_ripen, growth <= 100 * age

pub fn Plant.is_ripe(self) -> Bool { @age == @crop.days_to_ripen }

// What the plant has earned so far, in whole units.
pub fn Plant.harvest(self) -> Size {
  spec perfect = 100 * @crop.days_to_ripen
  claim result * perfect <= @crop.full_yield * @growth < (result + 1) * perfect
  claim result <= @crop.full_yield
  claim (result == @crop.full_yield) == (@growth == perfect)

  @crop.full_yield * @growth / (100 * @crop.days_to_ripen)
}

// Grows the plant by one day, and returns how well its needs were met.
pub fn Plant.grow(edit self, supply: Supply) -> Met {
  require not @is_ripe()

  // The day's growth is the greatest percentage of every need that the plant got.
  claim covers(supply, @crop, @growth - old @growth)
  claim @growth - old @growth == 100 or not covers(supply, @crop, @growth - old @growth + 1)
  claim @growth - old @growth == result.least()
  claim result.measures(supply, @crop)
  claim self == Plant { ..old self, age: old @age + 1, growth: @growth }

  // Plenty of one thing never makes up for having none of another.
  claim if (supply.water == 0 and @crop.water > 0)
      or (supply.nutrient == 0 and @crop.nutrient > 0)
      or (supply.light == 0 and @crop.light > 0) {
    @growth == old @growth
  }

  met = Met {
    water: percent_met(supply.water, @crop.water),
    nutrient: percent_met(supply.nutrient, @crop.nutrient),
    light: percent_met(supply.light, @crop.light),
  }

  @age += 1
  @growth += met.least()
  met
}

// Whether a square's plant is just as one day may leave it. A growing plant is a day older and has
// grown by at most a day's worth, a ripe one is as it was, and none has come or gone.
pub fn has_aged_a_day(before: Plant?, after: Plant?) -> Bool {
  was = before else return after is none
  now = after else return false
  if was.age == was.crop.days_to_ripen { return now == was }
  is_same_plant = now.id == was.id and now.owner == was.owner and now.crop_name == was.crop_name
  is_same_plant
    and now.crop == was.crop
    and now.age == was.age + 1
    and 0 <= now.growth - was.growth <= 100
}

// Whether `supply` is at least `percent` of each of the crop's needs.
spec fn covers(supply: Supply, crop: Crop, percent: Int) -> Bool {
  100 * supply.water >= percent * crop.water
    and 100 * supply.nutrient >= percent * crop.nutrient
    and 100 * supply.light >= percent * crop.light
}

// Whether each figure is the percentage of that need that `supply` meets, rounded down.
pub spec fn Met.measures(self, supply: Supply, crop: Crop) -> Bool {
  is_percent_of(@water, supply.water, crop.water)
    and is_percent_of(@nutrient, supply.nutrient, crop.nutrient)
    and is_percent_of(@light, supply.light, crop.light)
}

spec fn is_percent_of(percent: Int, got: Int, needed: Int) -> Bool {
  percent * needed <= 100 * got and (percent == 100 or 100 * got < (percent + 1) * needed)
}

fn percent_met(got: Size, needed: Size) -> Percent {
  if got >= needed { 100 } else { 100 * got / needed }
}

pub fn Met.least(self) -> Percent {
  claim result <= @water and result <= @nutrient and result <= @light
  claim result == @water or result == @nutrient or result == @light

  min(@water, min(@nutrient, @light))
}

pub type Need = water | nutrient | light

// Whether this need held the plant back. Several do if they tie.
pub fn Met.is_limited_by(self, need: Need) -> Bool {
  claim if result {
    @of(need) < 100 and every other: Need { @of(need) <= @of(other) }
  }

  claim if not result {
    @of(need) == 100 or Need.all.any(other => @of(other) < @of(need))
  }

  @least() < 100 and @of(need) == @least()
}

fn Met.of(self, need: Need) -> Percent {
  claim result
    == if need is :water { @water } else if need is :nutrient { @nutrient } else { @light }

  match need {
    :water => @water
    :nutrient => @nutrient
    :light => @light
  }
}
