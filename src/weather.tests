fn skies(seed: Int, days: Size) -> List<Sky> {
  List.filled_by(days, day => on(Luck { seed, day }).sky)
}

// A running garden's forecast mustn't change when the server is upgraded.
expect skies(7, 8) == [:sunny, :sunny, :cloudy, :cloudy, :sunny, :storm, :storm, :cloudy]

test "another seed brings other weather" { expect skies(1, 30) != skies(2, 30) }

test "a year has every kind of day, and about 3 units of rain a day" (seed: Int) {
  year = skies(seed, 365)
  expect Sky.all.all(sky => year.has(sky))
  rain = List.filled_by(365, day => on(Luck { seed, day }).rain).sum()
  expect 2 * 365 < rain < 5 * 365
}
