// One day in the whole garden. Fences mean nothing here, so the plots are joined into one stretch
// of ground, in which a square's index is its spot.
import ./hillside { squares_per_plot }
import ./luck { Luck }
import ./plots { Plot }
import ./runoff
import ./weather

pub fn pass(edit plots: [Plot], luck: Luck) {
  var ground = plots.flat_map(plot => plot.squares)
  _ = runoff.rain_on(edit ground, weather.on(luck))
  for number, squares in ground.chunks(squares_per_plot) { plots[number].squares = copy squares }
}
