import ./hillside { spot_of, squares_per_plot }
import ./plots { Water }

const still = Weather { sky: :cloudy, rain: 0, sunshine: 7, evaporation: 0 }

fn four_plots(water: Water) -> List<Square> { List.filled(4 * squares_per_plot, Square { water }) }

test "water runs downhill over the fence, one square a day, and nowhere else" {
  var ground = four_plots(10)
  ground[spot_of(0, 13)].water = 26
  rain_on(edit ground, still)
  expect ground[spot_of(0, 13)].water == 18 and ground[spot_of(3, 1)].water == 18
  expect ground.count(square => square.water != 10) == 2
  expect ground[spot_of(3, 1)].helps == [:runoff(0)] and ground.sum(it => it.helps.size) == 1
}

test "runoff is credited only where it crosses a fence" {
  var ground = four_plots(20)
  rain_on(edit ground, still)
  expect ground.count(square => not square.helps.is_empty()) == 4
}

test "rain leaves the top of the hill drier than the rest" {
  var ground = four_plots(10)
  rain_on(edit ground, Weather { ..still, rain: 8, evaporation: 1 })
  expect ground[0].water == 13 and ground[4].water == 17
}

test "soil gets no drier than dry, and no wetter than full" {
  var ground = four_plots(1)
  rain_on(edit ground, Weather { ..still, evaporation: 2 })
  expect ground.all(square => square.water == 0)
  for _ in 0..5 { rain_on(edit ground, Weather { ..still, rain: 18 }) }
  expect ground[15].water == 30
}

test "running downhill makes no water" (levels: [Water; 16]) {
  var ground = levels.map(water => Square { water })
  rain_on(edit ground, still)
  expect ground.sum(square => square.water) <= levels.sum()
}
