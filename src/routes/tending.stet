// Working on a plot. A request that names several squares is done for all of them or for none.
import error
import json { Json }
import server/http { Request, Response, SignedIn }
import server/saved_state { Tx }
import server/verbs { Verbs }
import /src/access
import /src/crops { CropName }
import /src/hillside { PlotNumber, SquareName, squares_per_plot }
import /src/plants { Plant }
import /src/plots { Chore, Plot }
import /src/state { State, database }
import ./garden

pub fn add_routes(edit router: http.Router<Text>) {
  router.write("POST /plots/:plot/plant", plant)
  router.write("POST /plots/:plot/uproot", uproot)
  router.write("POST /plots/:plot/water", water)
  router.write("POST /plots/:plot/compost", compost)
  router.write("POST /plots/:plot/weed", weed)
}

type Squares = List<SquareName> where 1 <= it.size <= squares_per_plot, "must list 1 to 16 squares"

data Chosen is Json { squares: Squares }
data Planting is Json { crop: CropName, squares: Squares }

fn plant(caller: SignedIn<Text>, request: Request, plot: PlotNumber, wanted: Planting) -> Response {
  database.write(request, caller, (state, tx) => {
    var tended = access.plot_to_tend(state, tx, plot)
    owner = tended.tended_for()
    crop = error.check_field("crop", state.crops.get(wanted.crop), "isn't one of the crops")
    for square in wanted.squares {
      seedling = Plant { id: tx.new_id(), owner, crop_name: wanted.crop, crop }
      tended.plant(Int(square), seedling)
      state.begin_entry(seedling, plot, Int(square))
    }

    save(edit state, tx, plot, tended)
  })
}

// A helper may not do this, since it would throw away what the owner has grown.
fn uproot(caller: SignedIn<Text>, request: Request, plot: PlotNumber, chosen: Chosen) -> Response {
  database.write(request, caller, (state, tx) => {
    var tended = access.own_plot(state, tx, plot)
    for square in chosen.squares {
      uprooted = tended.uproot(Int(square))
      state.end_entry(tx.user_id, uprooted.id, :uprooted(state.day))
    }

    save(edit state, tx, plot, tended)
  })
}

fn water(caller: SignedIn<Text>, request: Request, plot: PlotNumber, chosen: Chosen) -> Response {
  database.write(request, caller, (state, tx) => do_chore(edit state, tx, plot, :water, chosen))
}

fn compost(caller: SignedIn<Text>, request: Request, plot: PlotNumber, chosen: Chosen) -> Response {
  database.write(request, caller, (state, tx) => do_chore(edit state, tx, plot, :compost, chosen))
}

fn weed(caller: SignedIn<Text>, request: Request, plot: PlotNumber, chosen: Chosen) -> Response {
  database.write(request, caller, (state, tx) => do_chore(edit state, tx, plot, :weed, chosen))
}

fn do_chore(edit state: State, tx: Tx, plot: PlotNumber, chore: Chore, chosen: Chosen) -> Response {
  var tended = access.plot_to_tend(state, tx, plot)
  for square in chosen.squares { tended.do_chore(chore, Int(square), tx.user_id) }
  save(edit state, tx, plot, tended)
}

// Saves a plot, and responds with how it looks now.
fn save(edit state: State, tx: Tx, number: PlotNumber, plot: Plot) -> Response {
  state.plots.put(number, plot)
  http.json_of(200, garden.view_plot(number, plot, tx.members))
}
