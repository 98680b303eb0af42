// The life of one plant, as its owner's diary keeps it.
import ./causes { Feeder, Harm, Help }
import ./crops { Crop }
import ./hillside { PlotNumber, SquareNumber }
import ./plants { Met }
import ./reports { Report }

// Every growing plant's entry is saved each day, so an entry has to stay small. Once one of its
// lists is this long, a further crop is put down to its owner without its name.
const max_named = 16

pub type Ending = picked(by: Text, day: Size, amount: Size) | uprooted(day: Size)

// Soil is exhausted slowly, and on the day that it runs out a rival has nothing left to take. So
// what a rival takes is added up from the start, and is blamed once the plant goes short of it.
pub data Toll { taken: Size = 0, blamed: Size = 0 }

pub data Rivalry { water: Toll = Toll {}, nutrient: Toll = Toll {} }

pub data Entry {
  crop_name: Text,
  crop: Crop,
  plot: PlotNumber,
  square: SquareNumber,
  planted_on: Size,
  days: List<Met> = [],              // from the day of planting until it ripened
  helped: Map<Help, Size> = Map(),   // in days
  stunted: Map<Harm, Size> = Map(),  // in days
  rivals: Map<Feeder, Rivalry> = Map(),
  ending: Ending? = none,
}

pub fn Entry.record(edit self, report: Report) {
  @days.push(report.met)
  @count_helps(report.helped)
  for harm in report.stunted { @stunted.get_or_insert(harm, 0) += 1 }
  for taking in report.taken {
    has_room = @rivals.size < max_named or @rivals.has(taking.by)
    edit rivalry =
      @rivals.get_or_insert(if has_room { taking.by } else { taking.by.unnamed() }, Rivalry {})
    rivalry.water.taken += taking.water
    rivalry.nutrient.taken += taking.nutrient
  }

  for _, edit rivalry in @rivals { rivalry.assign_blame(report.met) }
}

fn Entry.count_helps(edit self, helps: [Help]) {
  var counted = List<Help>()  // Two crops that lose their names still helped on just one day.
  for help in helps {
    key = if @helped.size < max_named or @helped.has(help) { help } else { help.unnamed() }
    if counted.has(key) { continue }
    @helped.get_or_insert(key, 0) += 1
    counted.push(key)
  }
}

fn Rivalry.assign_blame(edit self, met: Met) {
  // A rival is never blamed for taking what the plant had enough of.
  claim if met.water == 100 { @water == old @water }
  claim if met.nutrient == 100 { @nutrient == old @nutrient }

  if met.is_limited_by(:water) { @water.blamed = @water.taken }
  if met.is_limited_by(:nutrient) { @nutrient.blamed = @nutrient.taken }
}
