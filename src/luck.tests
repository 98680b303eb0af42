// A running garden's future mustn't change when the server is upgraded.
expect Purpose.all.map(purpose => Luck { seed: 7, day: 3 }.roll(purpose, 21))
  == [134556925278402, 155392035776791, 154134680820898, 262962728903859, 77204786483808]

test "no two days, purposes or spots share their dice" {
  var rolls = Set<Size>()
  for day in 1..=3 {
    for purpose in Purpose.all {
      for spot in 0..1920 { rolls.add(Luck { seed: 7, day }.roll(purpose, spot)) }
    }
  }

  expect rolls.size == 3 * Purpose.all.size * 1920
}
