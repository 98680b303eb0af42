// The life of one plant, as its owner's diary keeps it.
import ./causes { Feeder, Harm, Help }
import ./crops { Crop }
import ./hillside { PlotNumber, SquareNumber }
import ./plants { Met, Need }
import ./plots { Resource }
import ./reports { Report, Taking }

// Every growing plant's entry is saved each day, so an entry has to stay small. Once one of its
// lists is this long, a further crop is put down to its owner without its name. Gardeners are
// always named, so only the cans, scoops and days of a season limit how many there are. Rivals for
// water and rivals for nutrient count as two lists.
const max_named = 16

pub type Ending = picked(by: Text, day: Size, amount: Size) | uprooted(day: Size)

// Soil is exhausted slowly, and on the day that it runs out a rival has nothing left to take. So
// what a rival takes is added up from the start, and is blamed once the plant goes short of it.
pub data Toll { taken: Size = 0, blamed: Size = 0 }

pub data Rivalry { water: Toll = Toll {}, nutrient: Toll = Toll {} }

pub data Entry {
  crop_name: Text,
  crop: Crop,
  plot: PlotNumber,
  square: SquareNumber,
  planted_on: Size,
  days: List<Met> = [],              // from the day of planting until it ripened
  helped: Map<Help, Size> = Map(),   // in days
  stunted: Map<Harm, Size> = Map(),  // in days
  rivals: Map<Feeder, Rivalry> = Map(),
  ending: Ending? = none,
  uphill: Map<Feeder, Toll> = Map(),  // the water that each drank uphill of it, on days with rain
}

// Whether every need that the entry blames, on the soil, the sky, a rival or someone uphill, held
// the plant back on one of its days.
pub fn Entry.is_fair(self) -> Bool {
  (every harm, _ in @stunted { @was_limited_by(reports.need_behind(harm)) })
    and (@was_limited_by(:water) or every _, rival in @rivals { rival.water.blamed == 0 })
    and (@was_limited_by(:nutrient) or every _, rival in @rivals { rival.nutrient.blamed == 0 })
    and (@was_limited_by(:water) or every _, toll in @uphill { toll.blamed == 0 })
}

fn Entry.was_limited_by(self, need: Need) -> Bool { @days.any(met => met.is_limited_by(need)) }

// Whether it's about the same planting as `earlier`, and begins with all of that one's days.
pub fn Entry.continues(self, earlier: Entry) -> Bool {
  @crop_name == earlier.crop_name
    and @crop == earlier.crop
    and (@plot, @square, @planted_on) == (earlier.plot, earlier.square, earlier.planted_on)
    and @ending == earlier.ending
    and @days.size >= earlier.days.size
    and every age in 0..earlier.days.size { @days[age] == earlier.days[age] }
}

pub fn Entry.record(edit self, report: Report) {
  claim @continues(old self)
  claim @days == old @days + [report.met]
  claim if (old self).is_fair() and report.is_fair() { @is_fair() }

  // No rival gets more blame for a need that didn't hold the plant back today.
  claim report.met.is_limited_by(:water) or same_blame(:water, old @rivals, @rivals)
  claim report.met.is_limited_by(:nutrient) or same_blame(:nutrient, old @rivals, @rivals)

  // Those uphill are blamed for all that they've drunk if water held it back today, and otherwise
  // for no more than before.
  claim has_added(report.drunk_uphill, old @uphill, @uphill)
  claim every feeder: Feeder {
    toll_on(@uphill, feeder).blamed
      == if report.met.is_limited_by(:water) {
        toll_on(@uphill, feeder).taken
      } else {
        toll_on(old @uphill, feeder).blamed
      }
  }

  // Each harm is counted for today if the report names it, and not otherwise.
  claim every harm: Harm {
    (@stunted.get(harm) else 0) == ((old @stunted).get(harm) else 0) + report.stunted.count_of(harm)
  }

  @days.push(report.met)
  @count_helps(report.helped)
  count_harms(edit @stunted, report.stunted)
  add_takings(edit @rivals, report.taken)
  blame_rivals(edit @rivals, report.met)
  add_drinks(edit @uphill, report.drunk_uphill)
  if report.met.is_limited_by(:water) { blame_uphill(edit @uphill) }
}

spec fn same_blame(
  resource: Resource,
  was: Map<Feeder, Rivalry>,
  now: Map<Feeder, Rivalry>,
) -> Bool {
  every feeder: Feeder {
    blame_on(now, feeder, resource) == blame_on(was, feeder, resource)
  }
}

spec fn blame_on(rivals: Map<Feeder, Rivalry>, feeder: Feeder, resource: Resource) -> Int {
  rivalry = rivals.get(feeder) else return 0
  if resource is :water { rivalry.water.blamed } else { rivalry.nutrient.blamed }
}

fn count_harms(edit days: Map<Harm, Size>, harms: [Harm]) {
  claim every harm: Harm {
    (days.get(harm) else 0) == ((old days).get(harm) else 0) + harms.count_of(harm)
  }

  claim every harm, _ in days { (old days).has(harm) or harms.has(harm) }

  for harm in harms { days.get_or_insert(harm, 0) += 1 }
}

fn add_takings(edit rivals: Map<Feeder, Rivalry>, takings: [Taking]) {
  claim same_blame(:water, old rivals, rivals) and same_blame(:nutrient, old rivals, rivals)

  for taking in takings {
    invariant same_blame(:water, old rivals, rivals) and same_blame(:nutrient, old rivals, rivals)

    if taking.water > 0 {
      edit rivalry = rivals.get_or_insert(rival_for(:water, taking.by, rivals), Rivalry {})
      rivalry.water.taken += taking.water
    }

    if taking.nutrient > 0 {
      edit rivalry = rivals.get_or_insert(rival_for(:nutrient, taking.by, rivals), Rivalry {})
      rivalry.nutrient.taken += taking.nutrient
    }
  }
}

// Who is put down for what `feeder` takes of one resource. The answer never changes, so a crop's
// figure is all that it took. All who have taken a resource are blamed for it at once, so those
// that are counted here will have lines whenever "other crops" does.
fn rival_for(resource: Resource, feeder: Feeder, rivals: Map<Feeder, Rivalry>) -> Feeder {
  if rivals.get(feeder) is some(rivalry) {
    // The first to be listed are named for both.
    if rivalry.has_taken(resource) or rivals.keys().first_items(max_named).has(feeder) {
      return feeder
    }
  }

  unnamed = feeder.unnamed()
  others = rivals.count((other, rivalry) => rivalry.has_taken(resource) and other != unnamed)
  if others < max_named { feeder } else { unnamed }
}

fn Rivalry.has_taken(self, resource: Resource) -> Bool {
  match resource {
    :water => @water.taken > 0
    :nutrient => @nutrient.taken > 0
  }
}

fn add_drinks(edit uphill: Map<Feeder, Toll>, drinks: [Taking]) {
  claim has_added(drinks, old uphill, uphill)
  claim every feeder: Feeder {
    toll_on(uphill, feeder).blamed == toll_on(old uphill, feeder).blamed
  }

  for drink in drinks {
    uphill.get_or_insert(listed_as(drink.by, uphill), Toll {}).taken += drink.water
  }
}

fn blame_uphill(edit uphill: Map<Feeder, Toll>) {
  claim every feeder: Feeder {
    toll_on(uphill, feeder).taken == toll_on(old uphill, feeder).taken
      and toll_on(uphill, feeder).blamed == toll_on(old uphill, feeder).taken
  }

  for _, edit toll in uphill { toll.blamed = toll.taken }
}

spec fn toll_on(uphill: Map<Feeder, Toll>, feeder: Feeder) -> Toll {
  uphill.get(feeder) else Toll {}
}

// Whether each unit has been counted once, and nobody's total has grown by more than they drank. An
// owner's "other crops" may stand for any crop of theirs.
spec fn has_added(drinks: [Taking], was: Map<Feeder, Toll>, now: Map<Feeder, Toll>) -> Bool {
  added = now.values().sum(toll => toll.taken) - was.values().sum(toll => toll.taken)
  added == drinks.sum(drink => drink.water) and every feeder: Feeder {
    0
      <= toll_on(now, feeder).taken - toll_on(was, feeder).taken
      <= drinks.sum(drink => if drink.by == feeder or drink.by.unnamed() == feeder {
        drink.water
      } else {
        0
      })
  }
}

fn listed_as<V>(feeder: Feeder, listed: Map<Feeder, V>) -> Feeder {
  if listed.size < max_named or listed.has(feeder) { feeder } else { feeder.unnamed() }
}

fn blame_rivals(edit rivals: Map<Feeder, Rivalry>, met: Met) {
  claim met.is_limited_by(:water) or same_blame(:water, old rivals, rivals)
  claim met.is_limited_by(:nutrient) or same_blame(:nutrient, old rivals, rivals)

  for _, edit rivalry in rivals {
    invariant met.is_limited_by(:water) or same_blame(:water, old rivals, rivals)
    invariant met.is_limited_by(:nutrient) or same_blame(:nutrient, old rivals, rivals)

    rivalry.assign_blame(met)
  }
}

fn Entry.count_helps(edit self, helps: [Help]) {
  var counted = List<Help>()  // Two crops that lose their names still helped on just one day.
  for help in helps {
    key = if @helped.size < max_named or @helped.has(help) { help } else { help.unnamed() }
    if counted.has(key) { continue }
    @helped.get_or_insert(key, 0) += 1
    counted.push(key)
  }
}

fn Rivalry.assign_blame(edit self, met: Met) {
  // A rival is blamed for all that it has taken of the least-met need, and for no more of another.
  spec lacks_water = met.water < 100 and met.water <= met.nutrient and met.water <= met.light
  spec lacks_nutrient =
    met.nutrient < 100 and met.nutrient <= met.water and met.nutrient <= met.light
  claim @water.blamed == if lacks_water { @water.taken } else { old @water.blamed }
  claim @nutrient.blamed == if lacks_nutrient { @nutrient.taken } else { old @nutrient.blamed }
  claim @water.taken == old @water.taken and @nutrient.taken == old @nutrient.taken

  // A rival is never blamed for taking what the plant had enough of.
  claim if met.water == 100 { @water == old @water }
  claim if met.nutrient == 100 { @nutrient == old @nutrient }

  if met.is_limited_by(:water) { @water.blamed = @water.taken }
  if met.is_limited_by(:nutrient) { @nutrient.blamed = @nutrient.taken }
}
