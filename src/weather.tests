fn skies(seed: Int, days: Size) -> List<Sky> {
  List.filled_by(days, day => on(Luck { seed, day }).sky)
}

// A running garden's forecast mustn't change when the server is upgraded.
expect skies(7, 8) == [:sunny, :sunny, :cloudy, :cloudy, :sunny, :storm, :storm, :cloudy]

expect List.filled_by(20, day => on(Luck { seed: 7, day }).rain)
  == [0, 0, 0, 0, 0, 17, 15, 0, 18, 4, 0, 0, 7, 7, 0, 0, 5, 6, 5, 0]

// Ten years' weather is long enough to use every row of both tables.
fn decade() -> List<Weather> { List.filled_by(3650, day => on(Luck { seed: 7, day })) }

test "a seed's weather stays the same for years" {
  days = decade()
  expect Sky.all.map(sky => days.count(day => day.sky == sky)) == [1207, 950, 1119, 374]
  expect days.sum(day => day.rain) == 12_321
}

test "each sky has its own sunshine and drying, and every amount of rain in its range" {
  (sky, sunshine, evaporation, least, most) = each(
    (Sky.sunny, 10, 2, 0, 0),
    (Sky.cloudy, 7, 1, 0, 0),
    (Sky.showers, 6, 1, 4, 8),
    (Sky.storm, 4, 0, 12, 18),
  )

  days = decade().filter(day => day.sky == sky)
  expect days.all(day => day.sunshine == sunshine and day.evaporation == evaporation)
  expect Set.of(days.map(day => day.rain))
    == Set.of(List.filled_by(most - least + 1, more => Size(least + more)))
}

test "another seed brings other weather" { expect skies(1, 30) != skies(2, 30) }

test "a year has every kind of day" (seed: Int) {
  year = skies(seed, 365)
  expect Sky.all.all(sky => year.has(sky))
}

// One year is too short, since about one seed in 7,000 begins with a drought or a flood.
fn has_usual_rain(seed: Int) -> Bool {
  rain = List.filled_by(3650, day => on(Luck { seed, day }).rain).sum()
  2 * 3650 < rain < 5 * 3650
}

test "ten years have about 3 units of rain a day" (seed: Int) { expect has_usual_rain(seed) }

test "that's so even after a very dry or a very wet first year" {
  expect has_usual_rain(each(6844, -129656157877035008))
}
