// Looking at the garden. Any member may look over any fence, but not into a diary.
import error
import json { Json }
import server/http { Request, Response, SignedIn }
import server/members { Members }
import server/verbs { Verbs }
import /src/hillside { PlotNumber, SquareName, SquareNumber, name_of, squares_per_plot }
import /src/plants { Plant }
import /src/plots { Plot, Square }
import /src/sketch
import /src/stand_ins { StandIn }
import /src/state { State, database }
import /src/wording { Remark }
import ./diaries { DayView }

pub fn add_routes(edit router: http.Router<Text>) {
  router.read("GET /garden", show_garden)
  router.read("GET /garden/map", show_map)
  router.read("GET /plots/:plot", show_plot)
}

pub data GardenView { your_plot: Int?, plots: List<PlotListing> }
pub GardenView is Json { writes_null = true }

pub data PlotListing { plot: Int, owner: Text? }
pub PlotListing is Json { writes_null = true }

fn show_garden(caller: SignedIn<Text>, request: Request) -> GardenView {
  people = database.members()
  database.read(request, state => garden_for(state, people, caller.id))
}

pub fn garden_for(state: State, people: Members, viewer: Str) -> GardenView {
  GardenView {
    your_plot: state.plot_owned_by(viewer),
    plots: state.plots.all().to_list().map(((number, plot)) => {
      PlotListing { plot: number, owner: owner_name(plot, people) }
    }),
  }
}

fn show_map(_: SignedIn<Text>, request: Request) -> Response {
  people = database.members()
  http.text(200, database.read(request, state => draw_map(state, people)))
}

pub fn draw_map(state: State, people: Members) -> Text {
  plots = state.plots.all().values()
  sketch.draw(plots, plots.map(plot => owner_name(plot, people) else StandIn.vacant.label))
}

fn show_plot(caller: SignedIn<Text>, request: Request, plot: PlotNumber) -> PlotView {
  people = database.members()
  database.read(request, state => find_plot(state, people, caller.id, plot))
}

pub fn find_plot(state: State, people: Members, viewer: Str, number: PlotNumber) -> PlotView {
  view_plot(state, people, viewer, number, error.found(state.plots.get(number)))
}

pub data PlotView { plot: Int, owner: Text?, cans: Int, scoops: Int, squares: List<SquareView> }
pub PlotView is Json { writes_null = true }

pub data SquareView is Json {
  square: SquareName,
  water: Int,
  nutrient: Int,
  weeds: Int,
  plant: PlantView?,
}

pub data PlantView is Json {
  crop: Text,
  days_left: Int,
  harvest_so_far: Int,
  full_yield: Int,
  // These are from its diary entry, so only its owner gets them.
  latest: DayView?,
  stunted: List<Remark>?,
}

pub fn view_plot(
  state: State,
  people: Members,
  viewer: Str,
  number: PlotNumber,
  plot: Plot,
) -> PlotView {
  // Each square shows its own plant, and tells its owner just what their diary does.
  claim result.squares.size == squares_per_plot and every at in 0..squares_per_plot {
    if plot.squares[at].plant is some(plant) {
      result.squares[at].plant is some(shown)
        and agrees_with_diary(shown, state, people, viewer, plant)
    } else {
      result.squares[at].plant is none
    }
  }

  // What anyone may see of a square comes from that square.
  claim every at in 0..squares_per_plot {
    result.squares.get(at) is some(shown) and shows_square(shown, at, plot.squares[at])
  }

  PlotView {
    plot: number,
    owner: owner_name(plot, people),
    cans: plot.cans,
    scoops: plot.scoops,
    squares: List.filled_by(squares_per_plot, at => {
      square = plot.squares[at]
      SquareView {
        square: name_of(at),
        water: square.water,
        nutrient: square.nutrient,
        weeds: square.weed_height(),
        plant: square.plant.map(plant => view_plant(state, people, viewer, plant)),
      }
    }),
  }
}

// This is all that a plot reads of diaries, and it reads only the viewer's own.
fn view_plant(state: State, people: Members, viewer: Str, plant: Plant) -> PlantView {
  over_the_fence = PlantView {
    crop: plant.crop_name,
    days_left: plant.crop.days_to_ripen - plant.age,
    harvest_so_far: plant.harvest(),
    full_yield: plant.crop.full_yield,
    latest: none,
    stunted: none,
  }

  if plant.owner != viewer { return over_the_fence }
  entry = state.diaries.get((viewer, plant.id)) else panic("every plant has an entry")
  PlantView {
    ..over_the_fence,
    latest: diaries.latest_day(entry),
    stunted: wording.stunted(entry, people),
  }
}

spec fn shows_square(shown: SquareView, number: SquareNumber, square: Square) -> Bool {
  Int(shown.square) == number
    and (shown.water, shown.nutrient) == (square.water, square.nutrient)
    and shown.weeds == (square.weeds?.height else 0)
    and if square.plant is some(plant) {
      shown.plant is some(seen)
        and (seen.crop == plant.crop_name and seen.full_yield == plant.crop.full_yield)
        and seen.days_left == plant.crop.days_to_ripen - plant.age
        and seen.harvest_so_far == plant.harvest()
    }
}

// Whether the plant's owner is shown the last day and the lines that `GET /diary/:id` gives them,
// and anyone else is shown neither.
spec fn agrees_with_diary(
  shown: PlantView,
  state: State,
  people: Members,
  viewer: Str,
  plant: Plant,
) -> Bool {
  if plant.owner != viewer { return shown.latest is none and shown.stunted is none }
  state.diaries.row((viewer, plant.id)) is not none
    and if diaries.entry_for(state, people, viewer, plant.id) returns told {
      shown.stunted == told.stunted and told.days is some(days) and shown.latest == days.last()
    }
}

fn owner_name(plot: Plot, people: Members) -> Text? { people.get(try plot.owner)?.name }
