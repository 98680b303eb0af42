// Working on a plot. A request that names several squares is done for all of them or for none.
import error
import json { Json }
import server/http { Request, Response, SignedIn }
import server/saved_state { Tx }
import server/verbs { Verbs }
import /src/access
import /src/crops { CropName }
import /src/hillside { PlotNumber, SquareName, squares_per_plot }
import /src/plots { Chore, Plot }
import /src/state { State, database, ripe_in }
import ./garden

pub fn add_routes(edit router: http.Router<Text>) {
  router.write("POST /plots/:plot/plant", plant)
  router.write("POST /plots/:plot/uproot", uproot)
  router.write("POST /plots/:plot/water", water)
  router.write("POST /plots/:plot/compost", compost)
  router.write("POST /plots/:plot/weed", weed)
}

type Squares = List<SquareName> where 1 <= it.size <= squares_per_plot, "must list 1 to 16 squares"

data Chosen is Json { squares: Squares }
data Planting is Json { crop: CropName, squares: Squares }

fn plant(caller: SignedIn<Text>, request: Request, plot: PlotNumber, wanted: Planting) -> Response {
  database.write(request, caller, (state, tx) => {
    _ = access.plot_for(state, tx.user_id, plot, :tend)
    crop = error.check_field("crop", state.crops.get(wanted.crop), "isn't one of the crops")
    state.sow(edit tx, plot, wanted.squares, wanted.crop, crop)
    http.json_of(200, garden.find_plot(state, tx.members, tx.user_id, plot))
  })
}

// A helper may not do this, since it would throw away what the owner has grown.
fn uproot(caller: SignedIn<Text>, request: Request, plot: PlotNumber, chosen: Chosen) -> Response {
  database.write(request, caller, (state, tx) => {
    var tended = access.plot_for(state, tx.user_id, plot, :own)
    spec found = tended
    for square in chosen.squares {
      invariant tended.owner == found.owner and every at in 0..squares_per_plot {
        tended.squares[at].plant == found.squares[at].plant
          or (tended.squares[at].plant is none
            and found.squares[at].plant is some(was)
            and not was.is_ripe())
      }

      uprooted = tended.uproot(Int(square))
      state.end_entry(tx.user_id, uprooted.id, :uprooted(state.day))
    }

    save(edit state, tx, plot, tended)
  })
}

fn water(caller: SignedIn<Text>, request: Request, plot: PlotNumber, chosen: Chosen) -> Response {
  database.write(request, caller, (state, tx) => do_chore(edit state, tx, plot, :water, chosen))
}

fn compost(caller: SignedIn<Text>, request: Request, plot: PlotNumber, chosen: Chosen) -> Response {
  database.write(request, caller, (state, tx) => do_chore(edit state, tx, plot, :compost, chosen))
}

fn weed(caller: SignedIn<Text>, request: Request, plot: PlotNumber, chosen: Chosen) -> Response {
  database.write(request, caller, (state, tx) => do_chore(edit state, tx, plot, :weed, chosen))
}

fn do_chore(edit state: State, tx: Tx, plot: PlotNumber, chore: Chore, chosen: Chosen) -> Response {
  var tended = access.plot_for(state, tx.user_id, plot, if chore is :weed { :weed } else { :tend })
  spec found = tended
  for square in chosen.squares {
    invariant if found.owner is none { tended.is_only_weeded(found) }

    tended.do_chore(chore, Int(square), tx.user_id)
  }

  save(edit state, tx, plot, tended)
}

// Saves a plot, and responds with how it looks now. Tending leaves the ripe plants alone.
fn save(edit state: State, tx: Tx, number: PlotNumber, plot: Plot) -> Response {
  proved require state.plots.row(number) is some(was) and has_same_harvest(was, plot)
  claim every crop_name: Text {
    ripe_in(plot, crop_name) == ripe_in((old state.plots).row(number), crop_name)
  }

  state.plots.put(number, plot)
  http.json_of(200, garden.view_plot(state, tx.members, tx.user_id, number, plot))
}

spec fn has_same_harvest(before: Plot, after: Plot) -> Bool {
  after.owner == before.owner and every at in 0..squares_per_plot {
    after.squares[at].plant == before.squares[at].plant
      or (not (before.squares[at].plant?.is_ripe() else false)
        and not (after.squares[at].plant?.is_ripe() else false))
  }
}
