// What can help or stunt a plant. Gardeners appear by their ids.
import ./hillside { PlotNumber }
import ./plots { Resource }

pub type Help =
  | rain
  | runoff(from: PlotNumber)
  | soil_over_fence(plot: PlotNumber)
  | watered(by: Text)
  | composted(by: Text)
  | weeded(by: Text)
  | enriched(owner: Text, crop_name: Text)

pub type Harm = dry_soil | exhausted_soil | clouds | shade(seeded_from: PlotNumber?)

// Something that has roots.
pub type Feeder =
  | crop(owner: Text, crop_name: Text)
  | weeds(plot: PlotNumber, seeded_from: PlotNumber?)

// Other roots that take a resource from the squares which a plant reaches.
pub data Rival { feeder: Feeder, resource: Resource }
