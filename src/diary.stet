// The life of one plant, as its owner's diary keeps it.
import ./causes { Harm, Help, Rival }
import ./crops { Crop }
import ./hillside { PlotNumber, SquareNumber }
import ./plants { Met, Need }
import ./reports { Report }

pub type Ending = picked(by: Text, day: Size, amount: Size) | uprooted(day: Size)

pub data Entry {
  crop_name: Text,
  crop: Crop,
  plot: PlotNumber,
  square: SquareNumber,
  planted_on: Size,
  days: List<Met> = [],              // from the day of planting until it ripened
  helped: Map<Help, Size> = Map(),   // in days
  stunted: Map<Harm, Size> = Map(),  // in days
  // Soil is exhausted slowly, and on the day that it runs out a rival has nothing left to take. So
  // what rivals take is added up from the start, and is blamed once the plant goes short of it.
  taken: Map<Rival, Size> = Map(),   // in units
  blamed: Map<Rival, Size> = Map(),  // what had been taken by the latest shortage
  ending: Ending? = none,
}

pub fn Entry.record(edit self, report: Report) {
  // Nobody is blamed on a day when the plant had all it needed.
  claim if report.met.least() == 100 { identical(@blamed, old @blamed) }

  @days.push(report.met)
  for help in report.helped { @helped.get_or_insert(help, 0) += 1 }
  for harm in report.stunted { @stunted.get_or_insert(harm, 0) += 1 }
  for rival, units in report.taken { @taken.get_or_insert(rival, 0) += units }
  for rival, units in @taken {
    need: Need = match rival.resource {
      :water => :water
      :nutrient => :nutrient
    }

    if report.met.is_limited_by(need) { @blamed[rival] = units }
  }
}
