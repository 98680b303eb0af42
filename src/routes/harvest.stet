// Picking, and what a gardener has picked.
import json { Json }
import server/http { Request, Response, SignedIn }
import server/verbs { Verbs }
import /src/access
import /src/hillside { PlotNumber }
import /src/state { State, database }

pub fn add_routes(edit router: http.Router<Text>) {
  router.write("POST /plots/:plot/pick", pick)
  router.read("GET /basket", show_basket)
}

data Picking is Json { basket_of: Text?, picked: Map<Text, Int> }

fn pick(caller: SignedIn<Text>, request: Request, plot: PlotNumber) -> Response {
  database.write(request, caller, (state, tx) => {
    owner = access.plot_for(state, tx.user_id, plot, :tend).tended_for()
    picked = state.pick_plot(plot, by: tx.user_id)
    http.json_of(200, Picking { basket_of: tx.members.get(owner)?.name, picked })
  })
}

pub data Basket is Json { basket: Map<Text, Int> }

fn show_basket(caller: SignedIn<Text>, request: Request) -> Basket {
  database.read(request, state => basket_for(state, caller.id))
}

pub fn basket_for(state: State, viewer: Str) -> Basket {
  // It's the viewer's own basket, and nothing else.
  claim every crop_name: Text {
    result.basket.get(crop_name) == state.baskets.row((viewer, crop_name))
  }

  rows = state.baskets.all().under(viewer).to_list()
  Basket { basket: Map.of(rows, (((_, crop_name), amount)) => (crop_name, amount)) }
}
