// What can help or stunt a plant. Gardeners appear by their ids, and a crop has no name if
// the diary had no room for it.
import ./hillside { PlotNumber }

pub type Help =
  | rain
  | runoff(from: PlotNumber)
  | soil_over_fence(plot: PlotNumber)
  | watered(by: Text)
  | composted(by: Text)
  | weeded(by: Text)
  | enriched(owner: Text, crop_name: Text?)

pub type Harm = dry_soil | exhausted_soil | clouds | shade(seeded_from: PlotNumber?)

// Something that has roots.
pub type Feeder =
  | crop(owner: Text, crop_name: Text?)
  | weeds(plot: PlotNumber, seeded_from: PlotNumber?)

pub fn Help.unnamed(self) -> Help {
  if self is :enriched(owner, _) { :enriched(owner, none) } else { self }
}

pub fn Feeder.unnamed(self) -> Feeder {
  if self is :crop(owner, _) { :crop(owner, none) } else { self }
}
