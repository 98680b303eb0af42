// Standing orders: a plot's daily round, written down once.
import json { Json }
import ./crops { CropName }
import ./hillside { SquareName, squares_per_plot }
import ./plots { Plot, Resource, max_nutrient, max_water }

pub type Squares = List<SquareName>
  where 1 <= it.size <= squares_per_plot and Set.of(it).size == it.size,
    "must list 1 to 16 squares, none twice"

pub type WaterLevel = Int where 1 <= it <= max_water
pub type NutrientLevel = Int where 1 <= it <= max_nutrient

pub data Planting { crop: CropName, squares: Squares }
pub data Weeding { squares: Squares }
pub data Watering { squares: Squares, below: WaterLevel }
pub data Composting { squares: Squares, below: NutrientLevel }

pub type Step = pick | plant(Planting) | weed(Weeding) | water(Watering) | compost(Composting)
pub Step is Json { tag = :member("do") }

pub type Steps = List<Step> where 1 <= it.size <= 10, "must list 1 to 10 steps"

// The squares that need this step, in the order that they get it.
pub fn Step.due_in(self, plot: Plot) -> List<SquareName> {
  match self {
    :pick => SquareName.all.filter(name => plot.squares[Int(name)].plant?.is_ripe() else false)
    :plant(wanted) => wanted.squares.filter(name => plot.squares[Int(name)].plant is none)
    :weed(wanted) => wanted.squares.filter(name => plot.squares[Int(name)].weeds is not none)
    :water(wanted) => short_of(:water, wanted.below, wanted.squares, plot)
    :compost(wanted) => short_of(:nutrient, wanted.below, wanted.squares, plot)
  }
}

// Those with a growing plant and less than `level`. The poorest come first, and ties stay as
// listed.
fn short_of(resource: Resource, level: Int, listed: [SquareName], plot: Plot) -> List<SquareName> {
  short = listed.filter(name => {
    square = plot.squares[Int(name)]
    square.growing_plant() is not none and square.holds(resource) < level
  })

  short.sorted_by(name => plot.squares[Int(name)].holds(resource))
}

const days_per_renewal = 7

pub data Orders {
  steps: Steps,
  keeper: Text,  // the id of the member who last renewed them
  renewed_on: Size,
}

// The last day that their renewal covers.
pub fn Orders.kept_until(self) -> Int { @renewed_on + days_per_renewal - 1 }

// ## The log

pub type Job = pick | plant | weed | water | compost
pub type Lack = no_water | no_compost | no_crop | diary_full

// How one step went.
pub data Outcome { job: Job, done: List<SquareName>, missed: List<SquareName>, why: Lack? }
pub Outcome is Json { job as "do" }

// The first `count` of the squares that were due were done, and any others were missed for `lack`.
pub fn Outcome.new(job: Job, due: [SquareName], count: Size, lack: Lack? = none) -> Outcome {
  Outcome {
    job,
    done: due[..count],
    missed: due[count..],
    why: if count < due.size { lack } else { none },
  }
}

pub data Run { keeper: Text, outcomes: List<Outcome> }
