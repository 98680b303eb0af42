// A plot and its squares.
import error
import ./hillside { SquareNumber, squares_per_plot }
import ./plants { Plant }

pub const max_water = 30
pub const max_nutrient = 60

pub type Water = Int where 0 <= it <= max_water
pub type Nutrient = Int where 0 <= it <= max_nutrient

pub data Square { water: Water = 12, nutrient: Nutrient = 30, plant: Plant? = none }

// What roots take from the soil.
pub type Resource = water | nutrient

pub fn Square.holds(self, resource: Resource) -> Size {
  match resource {
    :water => @water
    :nutrient => @nutrient
  }
}

pub fn Square.lose(edit self, resource: Resource, units: Size) {
  match resource {
    :water => @water -= units
    :nutrient => @nutrient -= units
  }
}

pub data Plot {
  owner: Text?,  // a member's id, or none once they've left
  squares: List<Square>,
} where squares.size == squares_per_plot

pub fn Plot.new(owner: Str) -> Plot {
  Plot { owner, squares: List.filled(squares_per_plot, Square {}) }
}

// The plants go with their owner. The soil stays as it is, for whoever comes next.
pub fn Plot.vacate(edit self) {
  @owner = none
  for edit square in @squares { square.plant = none }
}

// ## Tending

pub fn Plot.plant(edit self, square: SquareNumber, take plant: Plant) {
  if @squares[square].plant is not none {
    fail error.conflict("Square {square} already has a plant.", code: "occupied")
  }

  @squares[square].plant = plant
}

// A ripe plant is refused, so that a slip can't throw a harvest away.
pub fn Plot.uproot(edit self, square: SquareNumber) -> Plant {
  plant = @squares[square].plant
    else fail error.conflict("Square {square} has no plant.", code: "no_plant")
  if plant.is_ripe() {
    fail error.conflict("The plant in square {square} is ripe, so pick it.", code: "ripe")
  }

  @squares[square].plant = none
  plant
}
