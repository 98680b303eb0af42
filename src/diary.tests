import ./samples { radish }

const hungry_kale = Rival { feeder: :crop("bo", "kale"), resource: :nutrient }
const thirsty_kale = Rival { ..hungry_kale, resource: :water }

fn day_with(nutrient: Int, taken: [(Rival, Size)]) -> Report {
  met = Met { water: 100, nutrient, light: 100 }
  Report {
    owner: "ann",
    plant_id: "1",
    met,
    helped: [:rain],
    stunted: [],
    taken: Map.of_pairs(taken),
  }
}

test "a rival is blamed for what it took before a shortage, and for nothing else" {
  var entry = Entry { crop_name: "radish", crop: radish, plot: 0, square: 0, planted_on: 1 }
  for _ in 0..2 {
    entry.record(day_with(100, [(hungry_kale, 3), (thirsty_kale, 1)]))
  }

  expect entry.blamed.is_empty()

  entry.record(day_with(0, []))
  entry.record(day_with(100, [(hungry_kale, 5)]))
  expect entry.blamed == Map.of_pairs([(hungry_kale, 6)])
  expect entry.helped.get(:rain) == 4 and entry.days.size == 4
}
