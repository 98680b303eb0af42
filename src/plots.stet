// A plot and its squares.
import error
import ./causes { Help }
import ./hillside { PlotNumber, SquareName, SquareNumber, name_of, squares_per_plot }
import ./plants { Plant }

pub const max_water = 30
pub const max_nutrient = 60
pub const fresh_nutrient = 30

const cans_per_day = 8
const water_per_can = 10
const scoops_per_day = 2
const max_scoops = 16
const nutrient_per_scoop = 15

pub type Water = Int where 0 <= it <= max_water
pub type Nutrient = Int where 0 <= it <= max_nutrient

pub const seeding_height = 4  // Weeds grow no taller than this.

pub type Height = Int where 1 <= it <= seeding_height

pub data Weeds {
  height: Height,  // Each unit of height takes a unit of light from the square's plant.
  seeded_from: PlotNumber? = none,  // if the seed came over a fence
}

// How much water and how much nutrient they need each day.
pub fn Weeds.appetite(self) -> Size { @height / 2 }

pub data Square {
  water: Water = 12,
  nutrient: Nutrient = fresh_nutrient,
  plant: Plant? = none,
  weeds: Weeds? = none,
  helps: List<Help> = [],  // what it has been given today
}

pub fn Square.is_bare(self) -> Bool { @plant is none and @weeds is none }
pub fn Square.weed_height(self) -> Size { @weeds?.height else 0 }

// A ripe plant only waits to be picked. It takes nothing from the soil, and gives nothing.
pub fn Square.growing_plant(self) -> read Plant? {
  if @plant is some(plant) and not plant.is_ripe() { plant } else { none }
}

// What picking this square would add to the basket's count of one crop.
pub fn Square.ripe_amount(self, crop_name: Str) -> Size {
  if @plant is some(plant) and plant.is_ripe() and plant.crop_name == crop_name {
    plant.harvest()
  } else {
    0
  }
}

// What roots take from the soil.
pub type Resource = water | nutrient

pub fn Square.holds(self, resource: Resource) -> Size {
  match resource {
    :water => @water
    :nutrient => @nutrient
  }
}

pub fn Square.lose(edit self, resource: Resource, units: Size) {
  match resource {
    :water => @water -= units
    :nutrient => @nutrient -= units
  }
}

// Adds as much as there's room for. If that's anything, `source` gets the credit.
pub fn Square.gain(edit self, resource: Resource, units: Size, source: Help) {
  before = @holds(resource)
  match resource {
    :water => @water = min(@water + units, max_water)
    :nutrient => @nutrient = min(@nutrient + units, max_nutrient)
  }

  if @holds(resource) > before { @helps.push_unique(source) }
}

pub data Plot {
  owner: Text?,  // a member's id, or none once they've left
  squares: List<Square>,
  // These belong to the plot, so having helpers doesn't bring more.
  cans: Size = cans_per_day,  // of water
  scoops: Size = 4,           // of compost
} where squares.size == squares_per_plot

pub fn Plot.new(owner: Str) -> Plot {
  Plot { owner, squares: List.filled(squares_per_plot, Square {}) }
}

// The plants go with their owner. The soil stays as it is, for whoever comes next.
pub fn Plot.vacate(edit self) {
  @owner = none
  for edit square in @squares { square.plant = none }
}

pub fn Plot.is_unplanted(self) -> Bool { @squares.all(square => square.plant is none) }

// The barrel is refilled each day, and the compost heap grows.
pub fn Plot.restock(edit self) {
  @cans = cans_per_day
  @scoops = min(@scoops + scoops_per_day, max_scoops)
}

// Whether it has the owner and the plants that `before` had, as one day leaves them.
pub fn Plot.has_plants_aged_from(self, before: Plot) -> Bool {
  @owner == before.owner and every at in 0..squares_per_plot {
    plants.has_aged_a_day(before.squares[at].plant, @squares[at].plant)
  }
}

// Whether it's just as `before` was, but for weeds that have been pulled.
pub fn Plot.is_only_weeded(self, before: Plot) -> Bool {
  self == Plot { ..before, squares: @squares } and every at in 0..squares_per_plot {
    was = before.squares[at]
    Square { water, nutrient, plant, weeds, helps } = @squares[at]
    (weeds is none or weeds == was.weeds)
      and (water, nutrient) == (was.water, was.nutrient)
      and plant == was.plant
      and helps == was.helps
  }
}

// Whether each square has the plant that it had.
pub spec fn has_same_plants(before: [Square], after: [Square]) -> Bool {
  after.size == before.size
    and every spot in 0..before.size { after[spot].plant == before[spot].plant }
}

// ## Tending

pub fn Plot.tended_for(self) -> Text { @owner else panic("a vacant plot can only be weeded") }

pub fn Plot.plant(edit self, square: SquareNumber, take plant: Plant) {
  if @squares[square].plant is not none {
    fail error.conflict("Square {name_of(square)} already has a plant.", code: "occupied")
  }

  @squares[square].plant = plant
}

// A ripe plant is refused, so that a slip can't throw a harvest away.
pub fn Plot.uproot(edit self, square: SquareNumber) -> Plant {
  plant = @squares[square].plant
    else fail error.conflict("Square {name_of(square)} has no plant.", code: "no_plant")
  if plant.is_ripe() {
    fail error.conflict("The plant in square {name_of(square)} is ripe, so pick it.", code: "ripe")
  }

  @squares[square].plant = none
  plant
}

// Takes out a plant if it's ripe.
pub fn Plot.pick(edit self, square: SquareNumber) -> Plant? {
  if @squares[square].growing_plant() is not none { return none }
  @squares[square].plant.take()
}

pub type Chore = water | compost | weed

// Does a chore on squares until the cans or scoops run out, and returns how many.
pub fn Plot.do_chores(edit self, chore: Chore, squares: [SquareName], by: Str) -> Size {
  for done, square in squares {
    @do_chore(chore, Int(square), by) catch _ { return done }
  }

  squares.size
}

// For claims: the plot as `do_chores` leaves it.
pub fn Plot.after_chores(self, chore: Chore, squares: [SquareName], by: Str) -> Plot {
  var plot = copy self
  _ = plot.do_chores(chore, squares, by)
  plot
}

pub fn Plot.do_chore(edit self, chore: Chore, square: SquareNumber, by: Str) {
  match chore {
    :water => {
      if @cans == 0 {
        fail error.conflict("There aren't enough cans left.", code: "no_water")
      }

      @cans -= 1
      @squares[square].gain(:water, water_per_can, :watered(by))
    }
    :compost => {
      if @scoops == 0 {
        fail error.conflict("There isn't enough compost.", code: "no_compost")
      }

      @scoops -= 1
      @squares[square].gain(:nutrient, nutrient_per_scoop, :composted(by))
    }
    // Weeding a vacant plot earns no credit, even if someone is given it and plants there today.
    :weed => if @squares[square].weeds.take() is not none and @owner is not none {
      @squares[square].helps.push_unique(:weeded(by))
    }
  }
}
