// Writing, renewing and reading a plot's standing orders.
import error
import json { Json }
import server/http { Request, Response, SignedIn }
import server/members { Members }
import server/verbs { Verbs }
import /src/access
import /src/hillside { PlotNumber }
import /src/orders { Orders, Outcome, Steps }
import /src/state { State, database }
import /src/wording

pub fn add_routes(edit router: http.Router<Text>) {
  router.read("GET /plots/:plot/orders", show)
  router.write("PUT /plots/:plot/orders", write)
  router.write("DELETE /plots/:plot/orders", remove)
  router.write("POST /plots/:plot/orders/renew", renew)
}

pub data OrdersView is Json { steps: Steps, keeper: Text?, last_day: Int?, log: List<RunView> }
pub data RunView { day: Int, keeper: Text, steps: List<Outcome> }

fn show(caller: SignedIn<Text>, request: Request, plot: PlotNumber) -> OrdersView {
  people = database.members()
  database.read(request, state => orders_for(state, people, caller.id, plot))
}

pub fn orders_for(state: State, people: Members, viewer: Str, plot: PlotNumber) -> OrdersView {
  owner = access.plot_for(state, viewer, plot, :tend).tended_for()
  orders = error.found(state.orders.get(owner))
  last_day = state.last_day_of_orders(owner, people)
  OrdersView {
    steps: orders.steps,
    keeper: last_day.map(_ => wording.name(orders.keeper, people)),
    last_day,
    log: state.runs.all().under(owner).reversed().to_list().map((((_, day), run)) => {
      RunView { day, keeper: wording.name(run.keeper, people), steps: run.outcomes }
    }),
  }
}

data Written is Json { steps: Steps }

fn write(
  caller: SignedIn<Text>,
  request: Request,
  plot: PlotNumber,
  body: http.Later<Written>,
) -> Response {
  database.write(request, caller, (state, tx) => {
    _ = access.plot_for(state, tx.user_id, plot, :own)
    steps = body.read().steps
    for at, step in steps {
      if step is :plant(wanted) {
        _ = error.check_field(
          "steps[{at}].crop",
          state.crops.get(wanted.crop),
          "isn't one of the crops",
        )
      }
    }

    state.orders.put(tx.user_id, Orders { steps, keeper: tx.user_id, renewed_on: state.day })
    http.json_of(200, orders_for(state, tx.members, tx.user_id, plot))
  })
}

fn renew(caller: SignedIn<Text>, request: Request, plot: PlotNumber) -> Response {
  database.write(request, caller, (state, tx) => {
    owner = access.plot_for(state, tx.user_id, plot, :tend).tended_for()
    state.renew_orders(owner, tx.user_id, tx.members)
    http.json_of(200, orders_for(state, tx.members, tx.user_id, plot))
  })
}

fn remove(caller: SignedIn<Text>, request: Request, plot: PlotNumber) -> Response {
  database.write(request, caller, (state, tx) => {
    _ = access.plot_for(state, tx.user_id, plot, :own)
    _ = error.found(state.orders.get(tx.user_id))
    state.remove_orders(tx.user_id)
    http.empty(204)
  })
}
