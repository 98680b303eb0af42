// The life of one plant, as its owner's diary keeps it.
import ./causes { Feeder, Harm, Help }
import ./crops { Crop }
import ./hillside { PlotNumber, SquareNumber }
import ./plants { Met, Need }
import ./plots { Resource }
import ./reports { Report, Taking }

pub type Ending = picked(by: Text, day: Size, amount: Size) | uprooted(day: Size)

// Soil is exhausted slowly, and on the day that it runs out a rival has nothing left to take. So
// what a rival takes is added up from the start, and is blamed once the plant goes short of it.
pub data Toll { taken: Size = 0, blamed: Size = 0 }

pub data Rivalry { water: Toll = Toll {}, nutrient: Toll = Toll {} }

pub data Entry {
  crop_name: Text,
  crop: Crop,
  plot: PlotNumber,
  square: SquareNumber,
  planted_on: Size,
  days: List<Met> = [],              // from the day of planting until it ripened
  helped: Map<Help, Size> = Map(),   // in days
  stunted: Map<Harm, Size> = Map(),  // in days
  rivals: Map<Feeder, Rivalry> = Map(),
  ending: Ending? = none,
  uphill: Map<Feeder, Toll> = Map(),  // the water that each drank uphill of it, on days with rain
}

// Whether every need that the entry blames, on the soil, the sky, a rival or someone uphill, held
// the plant back on one of its days.
pub fn Entry.is_fair(self) -> Bool {
  (every harm, _ in @stunted { @was_limited_by(reports.need_behind(harm)) })
    and (@was_limited_by(:water) or every _, rival in @rivals { rival.water.blamed == 0 })
    and (@was_limited_by(:nutrient) or every _, rival in @rivals { rival.nutrient.blamed == 0 })
    and (@was_limited_by(:water) or every _, toll in @uphill { toll.blamed == 0 })
}

fn Entry.was_limited_by(self, need: Need) -> Bool { @days.any(met => met.is_limited_by(need)) }

// Whether it's about the same planting as `earlier`, and begins with all of that one's days.
pub fn Entry.continues(self, earlier: Entry) -> Bool {
  @crop_name == earlier.crop_name
    and @crop == earlier.crop
    and (@plot, @square, @planted_on) == (earlier.plot, earlier.square, earlier.planted_on)
    and @ending == earlier.ending
    and @days.size >= earlier.days.size
    and every age in 0..earlier.days.size { @days[age] == earlier.days[age] }
}

pub fn Entry.record(edit self, report: Report) {
  claim @continues(old self)
  claim @days == old @days + [report.met]
  claim if (old self).is_fair() and report.is_fair() { @is_fair() }

  // No rival gets more blame for a need that didn't hold the plant back today.
  claim report.met.is_limited_by(:water) or same_blame(:water, old @rivals, @rivals)
  claim report.met.is_limited_by(:nutrient) or same_blame(:nutrient, old @rivals, @rivals)

  // Those uphill are blamed for all that they've drunk if water held it back today, and otherwise
  // for no more than before.
  claim has_added(report.drunk_uphill, old @uphill, @uphill)
  claim every feeder: Feeder {
    toll_on(@uphill, feeder).blamed
      == if report.met.is_limited_by(:water) {
        toll_on(@uphill, feeder).taken
      } else {
        toll_on(old @uphill, feeder).blamed
      }
  }

  // Each harm is counted for today if the report names it, and not otherwise.
  claim every harm: Harm {
    (@stunted.get(harm) else 0) == ((old @stunted).get(harm) else 0) + report.stunted.count_of(harm)
  }

  @days.push(report.met)
  count_helps(edit @helped, report.helped)
  count_harms(edit @stunted, report.stunted)
  add_takings(edit @rivals, report.taken)
  blame_rivals(edit @rivals, report.met)
  add_drinks(edit @uphill, report.drunk_uphill)
  if report.met.is_limited_by(:water) { blame_uphill(edit @uphill) }
}

// ## When a crop loses its name

// Every growing plant's entry is saved each day, so an entry has to stay small. Once one of its
// lists is this long, a further crop is put down as its owner's "other crops". Gardeners and weeds
// count toward that length, but always get lines of their own. So only the cans, scoops and days of
// a season limit how many gardeners an entry names.
const max_named = 16

// The rule for helps, and for those uphill. Each of those lists is shown whole or not at all, so
// it's enough to count everything in it.
fn keeps_name<K: Key, V>(key: K, list: Map<K, V>) -> Bool { list.size < max_named or list.has(key) }

// The rule for rivals, which differs because only some of them may get lines: those who took what
// the plant went short of. So each resource is counted as a list of its own, and rivals for one
// can't crowd out the only rival for the other. All who have taken a resource are blamed for it at
// once, so those that are counted here will have lines whenever "other crops" does.
//
// As with `keeps_name`, the answer never changes, so a crop's figure is all that it took.
fn rival_keeps_name(feeder: Feeder, resource: Resource, rivals: Map<Feeder, Rivalry>) -> Bool {
  if rivals.get(feeder) is some(rivalry) {
    if rivalry.has_taken(resource) { return true }

    // The first to be listed are named for both resources.
    if rivals.keys().first_items(max_named).has(feeder) { return true }
  }

  // The line that it would otherwise go on doesn't count against it.
  unnamed = feeder.unnamed()
  rivals.count((other, rivalry) => rivalry.has_taken(resource) and other != unnamed) < max_named
}

// ## Helps and harms

fn count_helps(edit days: Map<Help, Size>, helps: [Help]) {
  var counted = List<Help>()  // Two crops that lose their names still helped on just one day.
  for help in helps {
    key = if keeps_name(help, days) { help } else { help.unnamed() }
    if counted.has(key) { continue }
    days.get_or_insert(key, 0) += 1
    counted.push(key)
  }
}

fn count_harms(edit days: Map<Harm, Size>, harms: [Harm]) {
  claim every harm: Harm {
    (days.get(harm) else 0) == ((old days).get(harm) else 0) + harms.count_of(harm)
  }

  claim every harm, _ in days { (old days).has(harm) or harms.has(harm) }

  for harm in harms { days.get_or_insert(harm, 0) += 1 }
}

// ## Rivals

fn add_takings(edit rivals: Map<Feeder, Rivalry>, takings: [Taking]) {
  claim same_blame(:water, old rivals, rivals) and same_blame(:nutrient, old rivals, rivals)

  for taking in takings {
    invariant same_blame(:water, old rivals, rivals) and same_blame(:nutrient, old rivals, rivals)

    add_taken(edit rivals, taking.by, :water, taking.water)
    add_taken(edit rivals, taking.by, :nutrient, taking.nutrient)
  }
}

fn add_taken(edit rivals: Map<Feeder, Rivalry>, by: Feeder, resource: Resource, units: Size) {
  claim same_blame(:water, old rivals, rivals) and same_blame(:nutrient, old rivals, rivals)

  if units == 0 { return }
  key = if rival_keeps_name(by, resource, rivals) { by } else { by.unnamed() }
  rivals.get_or_insert(key, Rivalry {}).toll(resource).taken += units
}

fn Rivalry.toll(self, resource: Resource) -> edit Toll {
  match resource {
    :water => @water
    :nutrient => @nutrient
  }
}

fn Rivalry.has_taken(self, resource: Resource) -> Bool { @toll(resource).taken > 0 }

fn blame_rivals(edit rivals: Map<Feeder, Rivalry>, met: Met) {
  claim met.is_limited_by(:water) or same_blame(:water, old rivals, rivals)
  claim met.is_limited_by(:nutrient) or same_blame(:nutrient, old rivals, rivals)

  for _, edit rivalry in rivals {
    invariant met.is_limited_by(:water) or same_blame(:water, old rivals, rivals)
    invariant met.is_limited_by(:nutrient) or same_blame(:nutrient, old rivals, rivals)

    rivalry.assign_blame(met)
  }
}

fn Rivalry.assign_blame(edit self, met: Met) {
  // A rival is blamed for all that it has taken of the least-met need, and for no more of another.
  spec lacks_water = met.water < 100 and met.water <= met.nutrient and met.water <= met.light
  spec lacks_nutrient =
    met.nutrient < 100 and met.nutrient <= met.water and met.nutrient <= met.light
  claim @water.blamed == if lacks_water { @water.taken } else { old @water.blamed }
  claim @nutrient.blamed == if lacks_nutrient { @nutrient.taken } else { old @nutrient.blamed }
  claim @water.taken == old @water.taken and @nutrient.taken == old @nutrient.taken

  // A rival is never blamed for taking what the plant had enough of.
  claim if met.water == 100 { @water == old @water }
  claim if met.nutrient == 100 { @nutrient == old @nutrient }

  if met.is_limited_by(:water) { @water.blamed = @water.taken }
  if met.is_limited_by(:nutrient) { @nutrient.blamed = @nutrient.taken }
}

spec fn same_blame(
  resource: Resource,
  was: Map<Feeder, Rivalry>,
  now: Map<Feeder, Rivalry>,
) -> Bool {
  every feeder: Feeder {
    blame_on(now, feeder, resource) == blame_on(was, feeder, resource)
  }
}

spec fn blame_on(rivals: Map<Feeder, Rivalry>, feeder: Feeder, resource: Resource) -> Int {
  rivalry = rivals.get(feeder) else return 0
  if resource is :water { rivalry.water.blamed } else { rivalry.nutrient.blamed }
}

// ## Those uphill

fn add_drinks(edit uphill: Map<Feeder, Toll>, drinks: [Taking]) {
  claim has_added(drinks, old uphill, uphill)
  claim every feeder: Feeder {
    toll_on(uphill, feeder).blamed == toll_on(old uphill, feeder).blamed
  }

  for drink in drinks {
    key = if keeps_name(drink.by, uphill) { drink.by } else { drink.by.unnamed() }
    uphill.get_or_insert(key, Toll {}).taken += drink.water
  }
}

fn blame_uphill(edit uphill: Map<Feeder, Toll>) {
  claim every feeder: Feeder {
    toll_on(uphill, feeder).taken == toll_on(old uphill, feeder).taken
      and toll_on(uphill, feeder).blamed == toll_on(old uphill, feeder).taken
  }

  for _, edit toll in uphill { toll.blamed = toll.taken }
}

spec fn toll_on(uphill: Map<Feeder, Toll>, feeder: Feeder) -> Toll {
  uphill.get(feeder) else Toll {}
}

// Whether each unit has been counted once, and nobody's total has grown by more than they drank. An
// owner's "other crops" may stand for any crop of theirs.
spec fn has_added(drinks: [Taking], was: Map<Feeder, Toll>, now: Map<Feeder, Toll>) -> Bool {
  added = now.values().sum(toll => toll.taken) - was.values().sum(toll => toll.taken)
  added == drinks.sum(drink => drink.water) and every feeder: Feeder {
    0
      <= toll_on(now, feeder).taken - toll_on(was, feeder).taken
      <= drinks.sum(drink => if drink.by == feeder or drink.by.unnamed() == feeder {
        drink.water
      } else {
        0
      })
  }
}
