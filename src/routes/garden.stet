// Looking at the garden. Any member may look over any fence, but not into a diary.
import error
import json { Json }
import server/http { Request, Response, SignedIn }
import server/members { Members }
import server/verbs { Verbs }
import /src/hillside { PlotNumber, SquareName, name_of }
import /src/plants { Plant }
import /src/plots { Plot, Square }
import /src/sketch
import /src/stand_ins { StandIn }
import /src/state { State, database }
import /src/wording { Remark }
import ./diaries { DayView }

pub fn add_routes(edit router: http.Router<Text>) {
  router.read("GET /garden", show_garden)
  router.read("GET /garden/map", show_map)
  router.read("GET /plots/:plot", show_plot)
}

pub data GardenView { your_plot: Int?, plots: List<PlotListing> }
pub GardenView is Json { writes_null = true }

pub data PlotListing { plot: Int, owner: Text? }
pub PlotListing is Json { writes_null = true }

fn show_garden(caller: SignedIn<Text>, request: Request) -> GardenView {
  people = database.members()
  database.read(request, state => garden_for(state, people, caller.id))
}

pub fn garden_for(state: State, people: Members, viewer: Str) -> GardenView {
  GardenView {
    your_plot: state.plot_owned_by(viewer),
    plots: state.plots.all().to_list().map(((number, plot)) => {
      PlotListing { plot: number, owner: owner_name(plot, people) }
    }),
  }
}

fn show_map(_: SignedIn<Text>, request: Request) -> Response {
  people = database.members()
  http.text(200, database.read(request, state => draw_map(state, people)))
}

pub fn draw_map(state: State, people: Members) -> Text {
  plots = state.plots.all().values()
  sketch.draw(plots, plots.map(plot => owner_name(plot, people) else StandIn.vacant.label))
}

fn show_plot(caller: SignedIn<Text>, request: Request, plot: PlotNumber) -> PlotView {
  people = database.members()
  database.read(request, state => find_plot(state, people, caller.id, plot))
}

pub fn find_plot(state: State, people: Members, viewer: Str, number: PlotNumber) -> PlotView {
  view_plot(state, people, viewer, number, error.found(state.plots.get(number)))
}

pub data PlotView { plot: Int, owner: Text?, cans: Int, scoops: Int, squares: List<SquareView> }
pub PlotView is Json { writes_null = true }

pub data SquareView is Json {
  square: SquareName,
  water: Int,
  nutrient: Int,
  weeds: Int,
  plant: PlantView?,
}

pub data PlantView is Json {
  crop: Text,
  days_left: Int,
  harvest_so_far: Int,
  full_yield: Int,
  // These are from its diary entry, so only its owner gets them.
  latest: DayView? = none,
  stunted: List<Remark>? = none,
}

pub fn view_plot(
  state: State,
  people: Members,
  viewer: Str,
  number: PlotNumber,
  plot: Plot,
) -> PlotView {
  var squares = List<SquareView>()
  for at, square in plot.squares { squares.push(view_square(state, people, viewer, at, square)) }

  PlotView {
    plot: number,
    owner: owner_name(plot, people),
    cans: plot.cans,
    scoops: plot.scoops,
    squares,
  }
}

fn view_square(
  state: State,
  people: Members,
  viewer: Str,
  number: Int,
  square: Square,
) -> SquareView {
  SquareView {
    square: name_of(number),
    water: square.water,
    nutrient: square.nutrient,
    weeds: square.weed_height(),
    plant: square.plant.map(plant => view_plant(state, people, viewer, plant)),
  }
}

fn view_plant(state: State, people: Members, viewer: Str, plant: Plant) -> PlantView {
  over_the_fence = PlantView {
    crop: plant.crop_name,
    days_left: plant.crop.days_to_ripen - plant.age,
    harvest_so_far: plant.harvest(),
    full_yield: plant.crop.full_yield,
  }

  if plant.owner != viewer { return over_the_fence }
  entry = state.diaries.get((viewer, plant.id)) else panic("every plant has an entry")
  PlantView {
    ..over_the_fence,
    latest: diaries.latest_day(entry),
    stunted: wording.stunted(entry, people),
  }
}

fn owner_name(plot: Plot, people: Members) -> Text? { people.get(try plot.owner)?.name }
