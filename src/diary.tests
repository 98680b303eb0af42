import random
import server/saved_state
import ./samples { radish }
import ./wording

const new_entry = Entry { crop_name: "radish", crop: radish, plot: 0, square: 0, planted_on: 1 }

fn day_with(nutrient: Int, taken: [Taking]) -> Report {
  met = Met { water: 100, nutrient, light: 100 }
  Report {
    owner: "ann",
    plant_id: "1",
    met,
    helped: [:rain],
    stunted: [],
    taken: copy taken,
    drunk_uphill: [],
  }
}

test "a rival is blamed for what it took before a shortage, and for nothing else" {
  kale = Feeder.crop("bob", "kale")
  var entry = new_entry
  for _ in 0..2 {
    entry.record(day_with(100, [Taking { by: kale, water: 1, nutrient: 3 }]))
  }

  expect entry.rivals.get(kale) == Rivalry { water: Toll { taken: 2 }, nutrient: Toll { taken: 6 } }

  entry.record(day_with(0, []))
  entry.record(day_with(100, [Taking { by: kale, nutrient: 5 }]))
  expect entry.rivals.get(kale)
    == Rivalry { water: Toll { taken: 2 }, nutrient: Toll { taken: 11, blamed: 6 } }
  expect entry.helped.get(:rain) == 4 and entry.days.size == 4
}

test "a crowd of crops is put down to its owner, and nothing that it took is left out" {
  names = List.filled_by(40, number => "crop-{number}")
  var entry = new_entry
  for _ in 0..2 {
    report = day_with(0, names.map(name => Taking { by: :crop("bob", name), nutrient: 1 }))
    entry.record(Report { ..report, helped: names.map(name => Help.enriched("bob", name)) })
  }

  expect entry.rivals.size == 17 and entry.helped.size == 17
  expect entry.rivals.get(:crop("bob", "crop-0"))?.nutrient.blamed == 2
  expect entry.rivals.get(:crop("bob", none))?.nutrient.blamed == 2 * 24
  expect entry.helped.get(:enriched("bob", none)) == 2
}

// Has each of Bob's crops in a range take this much.
fn Entry.lose_to(edit self, from: Int, to: Int, water: Size, nutrient: Size) {
  for number in from..to {
    @record(day_with(100, [Taking { by: :crop("bob", "crop-{number}"), water, nutrient }]))
  }
}

test "the first 16 rivals are named for whatever they go on to take" {
  var entry = new_entry
  entry.lose_to(0, 16, water: 0, nutrient: 1)
  entry.lose_to(16, 32, water: 1, nutrient: 0)
  entry.lose_to(0, 33, water: 1, nutrient: 1)
  one = Toll { taken: 1 }
  expect entry.rivals.size == 33
  expect entry.rivals.get(:crop("bob", "crop-15"))
    == Rivalry { water: one, nutrient: Toll { taken: 2 } }
  expect entry.rivals.get(:crop("bob", none))
    == Rivalry { water: one, nutrient: Toll { taken: 17 } }
}

test "a saved entry that lost a name too soon keeps that figure, and has room for 16 more" {
  var entry = new_entry
  entry.lose_to(0, 16, water: 0, nutrient: 1)
  lost = Rivalry { water: Toll { taken: 15, blamed: 15 } }
  entry.rivals[:crop("bob", none)] = lost
  entry.lose_to(16, 32, water: 1, nutrient: 0)
  expect entry.rivals.size == 33 and entry.rivals.get(:crop("bob", none)) == lost
}

// Any of 40 crops and some weeds. A third take only water, and a third only nutrient.
fn any_taking(edit dice: random.Rng) -> Taking {
  number = dice.below(44)
  owner = if number % 2 == 0 { "bob" } else { "cat" }
  Taking {
    by: if number < 40 { :crop(owner, "crop-{number}") } else { :weeds(number, none) },
    water: if number % 3 == 0 { 0 } else { dice.below(3) },
    nutrient: if number % 3 == 1 { 0 } else { dice.below(3) },
  }
}

// What each of the entry's rival lines gives of one resource.
fn Entry.figures(self, resource: Resource) -> Map<Feeder, Int> {
  var figures = Map<Feeder, Int>()
  for feeder, rivalry in @rivals {
    blamed = if resource is :water { rivalry.water.blamed } else { rivalry.nutrient.blamed }
    if blamed > 0 { figures[feeder] = blamed }
  }

  figures
}

// `owed` is what the lines would give if an entry had room for every name.
fn expect_fair_names(shown: Map<Feeder, Int>, owed: Map<Feeder, Int>) {
  var unnamed = Map<Feeder, Int>()
  for feeder, units in owed {
    if shown.has(feeder) {
      expect shown.get(feeder) == units
    } else {
      unnamed.get_or_insert(feeder.unnamed(), 0) += units
    }
  }

  for feeder, units in unnamed {
    expect feeder is :crop(_, none) and shown.get(feeder) == units
    expect shown.size - 1 >= 16
  }

  expect shown.values().sum() == owed.values().sum()
}

test "whoever takes what, a crop is named for all that it took, unless 16 other lines give that" (
  seed: Int,
) {
  var dice = random.new(seed), entry = new_entry
  var taken = [Map<Feeder, Int>(), Map<Feeder, Int>()], owed = copy taken  // by resource
  for _ in 0..30 {
    var takings = List<Taking>()
    for _ in 0..dice.below(8) { takings.push(any_taking(edit dice)) }
    takings.retain(taking => taking.water + taking.nutrient > 0)
    met = Met { water: 50 + 50 * dice.below(2), nutrient: 50 + 50 * dice.below(2), light: 100 }
    entry.record(Report { ..day_with(100, takings), met })

    for at, resource in Resource.all {
      for taking in takings {
        units = if resource is :water { taking.water } else { taking.nutrient }
        if units > 0 { taken[at].get_or_insert(taking.by, 0) += units }
      }

      if [met.water, met.nutrient][at] < 100 { owed[at] = copy taken[at] }
      expect_fair_names(entry.figures(resource), owed[at])
    }

    expect entry.rivals.count((feeder, _) => feeder is :crop(_, some(_))) <= 32
  }
}

// Whether a rival that took some of each is blamed for water, and for nutrient.
fn blame_for(water: Int, nutrient: Int, light: Int) -> (Bool, Bool) {
  report = day_with(100, [Taking { by: :crop("bob", "kale"), water: 1, nutrient: 1 }])
  var entry = new_entry
  entry.record(Report { ..report, met: Met { water, nutrient, light } })
  expect entry.is_fair()
  rivalry = entry.rivals.values()[0]
  (rivalry.water.blamed > 0, rivalry.nutrient.blamed > 0)
}

test blame_for {
  100, 100, 100 => (false, false)
  40, 50, 100   => (true, false)
  50, 40, 100   => (false, true)
  50, 50, 40    => (false, false)
  40, 40, 40    => (true, true)
}

test "an entry is unfair if it blames a need that never held the plant back" {
  shaded = Entry { ..new_entry, days: [Met { water: 50, nutrient: 50, light: 40 }] }
  for harm in [Harm.dry_soil, :exhausted_soil, :clouds, :shade(none)] {
    blaming = Entry { ..shaded, stunted: Map.of_pairs([(harm, Size(1))]) }
    expect blaming.is_fair() == (harm is :clouds | :shade(_))
    expect not Entry { ..blaming, days: [] }.is_fair()
  }

  toll = Toll { taken: 1, blamed: 1 }
  var entry = shaded
  entry.rivals[:crop("bob", "kale")] = each(Rivalry { water: toll }, Rivalry { nutrient: toll })
  expect not entry.is_fair()
}

// ## Those uphill

const dry = Met { water: 50, nutrient: 100, light: 100 }

fn day_below(met: Met, drinks: [Taking]) -> Report {
  Report { ..day_with(100, []), met, drunk_uphill: copy drinks }
}

// Nobody here is a member, so nobody has a name.
fn Entry.lines(self) -> List<Text> {
  nobody = saved_state.fake_tx("", Moment.epoch()).members
  wording.stunted(self, nobody).map(line => "{line.cause}: {line.text}")
}

test "uphill lines come after the rivals, largest first" {
  drinks = [
    Taking { by: :weeds(0, none), water: 6 },
    Taking { by: :crop("bob", "rice"), water: 20 },
    Taking { by: :weeds(0, 1), water: 7 },
  ]

  rivals = [Taking { by: :crop("bob", "rice"), water: 2 }, Taking { by: :weeds(3, 0), water: 1 }]
  var entry = new_entry
  entry.record(Report { ..day_below(dry, drinks), stunted: [:dry_soil], taken: copy rivals })
  expect entry.lines() == [
    "dry_soil: Lack of water held it back on 1 day.",
    "rival_crop: A former gardener's rice took 2 water from its soil.",
    "rival_weeds: Weeds in plot 3 (seeded from plot 0) took 1 water from its soil.",
    "uphill_crop: A former gardener's rice drank 20 water uphill of it.",
    "uphill_weeds: Weeds in plot 0 (seeded from plot 1) drank 7 water uphill of it.",
    "uphill_weeds: Weeds in plot 0 drank 6 water uphill of it.",
  ]
}

test "a crowd uphill is put down to its owner, and takes no room from the rivals" {
  crowd = List.filled_by(20, number => Taking { by: :crop("bob", "crop-{number}"), water: 1 })
  var entry = new_entry
  for _ in 0..2 {
    entry.record(day_below(dry, crowd + [Taking { by: :weeds(0, none), water: 1 }]))
  }

  entry.record(day_with(0, [Taking { by: :crop("bob", "kale"), nutrient: 1 }]))

  expect entry.uphill.size == 18 and entry.rivals.keys() == [:crop("bob", "kale")]
  expect entry.uphill.get(each(Feeder.crop("bob", "crop-15"), :weeds(0, none)))?.blamed == 2
  expect entry.lines()[1]
    == "uphill_crop: A former gardener's other crops drank 8 water uphill of it."
}

test "nobody uphill is blamed if the plant lacked something else more than water" {
  var entry = new_entry
  met = each(Met { ..dry, nutrient: 49 }, Met { ..dry, light: 49 })
  entry.record(day_below(met, [Taking { by: :crop("bob", "rice"), water: 5 }]))
  expect entry.lines().is_empty() and entry.is_fair()

  entry.uphill[:crop("bob", "rice")] = Toll { taken: 5, blamed: 5 }
  expect not entry.is_fair()
}
