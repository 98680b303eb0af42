// All of the game's chance, which depends only on the garden's seed and the day.
import random
import ./hillside { max_plots, squares_per_plot }

pub data Luck { seed: Int, day: Size }

// A case's position picks its stream, so moving one would change every garden's future.
pub type Purpose = spell | sky | roots | sharing | weeds

// Each purpose has its own dice at each spot, so that what one gardener does never changes the
// rolls for another.
pub fn Luck.dice(self, purpose: Purpose, spot: Size = 0) -> random.Rng {
  rolls_per_purpose = max_plots * squares_per_plot
  random.stream(@seed, (@day * 8 + Int(purpose)) * rolls_per_purpose + spot)
}

// A number that's large enough to be divided among any few choices without favoring one.
pub fn Luck.roll(self, purpose: Purpose, spot: Size) -> Size {
  var dice = @dice(purpose, spot)
  dice.below(1 << 48)
}
