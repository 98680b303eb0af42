import ./reports { Taking }
import ./samples { radish }

const new_entry = Entry { crop_name: "radish", crop: radish, plot: 0, square: 0, planted_on: 1 }

fn day_with(nutrient: Int, taken: [Taking]) -> Report {
  met = Met { water: 100, nutrient, light: 100 }
  Report { owner: "ann", plant_id: "1", met, helped: [:rain], stunted: [], taken: copy taken }
}

test "a rival is blamed for what it took before a shortage, and for nothing else" {
  kale = Feeder.crop("bo", "kale")
  var entry = new_entry
  for _ in 0..2 {
    entry.record(day_with(100, [Taking { by: kale, water: 1, nutrient: 3 }]))
  }

  expect entry.rivals.get(kale) == Rivalry { water: Toll { taken: 2 }, nutrient: Toll { taken: 6 } }

  entry.record(day_with(0, []))
  entry.record(day_with(100, [Taking { by: kale, nutrient: 5 }]))
  expect entry.rivals.get(kale)
    == Rivalry { water: Toll { taken: 2 }, nutrient: Toll { taken: 11, blamed: 6 } }
  expect entry.helped.get(:rain) == 4 and entry.days.size == 4
}

test "a crowd of crops is put down to its owner, and nothing that it took is left out" {
  names = List.filled_by(40, number => "crop-{number}")
  var entry = new_entry
  for _ in 0..2 {
    report = day_with(0, names.map(name => Taking { by: :crop("bo", name), nutrient: 1 }))
    entry.record(Report { ..report, helped: names.map(name => Help.enriched("bo", name)) })
  }

  expect entry.rivals.size == 17 and entry.helped.size == 17
  expect entry.rivals.get(:crop("bo", "crop-0"))?.nutrient.blamed == 2
  expect entry.rivals.get(:crop("bo", none))?.nutrient.blamed == 2 * 24
  expect entry.helped.get(:enriched("bo", none)) == 2
}
