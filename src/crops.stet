// Crops, as the steward defines them.
import json { Json }

pub type CropName = Text where is_crop_name(it), "must be 1 to 30 of a to z, 0 to 9 and -"

fn is_crop_name(text: Str) -> Bool {
  1 <= text.size <= 30 and text.bytes.all(byte => byte is 'a'..='z' | '0'..='9' | '-')
}

pub type Appetite = Int where 0 <= it <= 20
pub type Light = Int where 0 <= it <= 10
pub type Reach = Int where 0 <= it <= 2
pub type Enrichment = Int where 0 <= it <= 5
pub type Season = Int where 1 <= it <= 120
pub type Yield = Int where 1 <= it <= 10_000

pub data Crop {
  // What a plant needs each day.
  water: Appetite,
  nutrient: Appetite,
  light: Light,
  reach: Reach,  // how many steps its roots go from its own square
  days_to_ripen: Season,
  full_yield: Yield,         // what it gives if every need is met on every day
  enriches: Enrichment = 0,  // the nutrient that it adds each day to each square beside it
}

pub Crop is Json
