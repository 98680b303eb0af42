// The weather, which comes in dry and wet spells.
import json { Json }
import ./crops { Light }
import ./luck { Luck }

pub table Sky | sunshine: Light | evaporation: Size | least_rain: Size | most_rain: Size {
  sunny       | 10              | 2                 | 0                | 0
  cloudy      | 7               | 1                 | 0                | 0
  showers     | 6               | 1                 | 4                | 8
  storm       | 4               | 0                 | 12               | 18
}

// Each number is for one square.
pub data Weather { sky: Sky, rain: Size, sunshine: Light, evaporation: Size }
pub Weather is Json

const days_per_spell = 5

table sky_for(is_wet_spell: Bool, roll: Int) -> Sky {
  false | 0..=5 => :sunny
  false | 6..=8 => :cloudy
  false | _     => :showers
  true  | 0     => :sunny
  true  | 1..=2 => :cloudy
  true  | 3..=7 => :showers
  true  | _     => :storm
}

pub fn on(luck: Luck) -> Weather {
  var spell_dice = Luck { ..luck, day: luck.day / days_per_spell }.dice(:spell)
  var dice = luck.dice(:sky)
  sky = sky_for(spell_dice.below(2) == 0, dice.below(10))
  rain = dice.between(sky.least_rain, sky.most_rain)
  Weather { sky, rain, sunshine: sky.sunshine, evaporation: sky.evaporation }
}
