// A plot and its squares.
import ./hillside { squares_per_plot }

pub const max_water = 30
pub const max_nutrient = 60

pub type Water = Int where 0 <= it <= max_water
pub type Nutrient = Int where 0 <= it <= max_nutrient

pub data Square { water: Water = 12, nutrient: Nutrient = 30 }

pub data Plot {
  owner: Text?,  // a member's id, or none once they've left
  squares: List<Square>,
} where squares.size == squares_per_plot

pub fn Plot.new(owner: Str) -> Plot {
  Plot { owner, squares: List.filled(squares_per_plot, Square {}) }
}

// The soil stays as it is, for whoever comes next.
pub fn Plot.vacate(edit self) { @owner = none }
