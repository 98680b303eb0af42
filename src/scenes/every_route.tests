// These tests find each new route by themselves.
import server/access_test { Customer }
import server/request_search
import server/scenarios
import /src/main { with_server }
import ./helpers {
  PlainCrop, define_crop, end_days, leave, lend, log_in, radish, sign_up, sow, steward_with_radish,
  the_round, write_orders,
}

with scenarios

const some_steps: List<Text> = [
  `{"do":"plant","crop":"radish","squares":["c4"]}`,
  `{"do":"weed","squares":ALL}`,
]

// Days end for everyone, and run everyone's orders, so they pass before any gardener's set-up.
fn with_ripe_plots(scene: fn()) {
  with_server(() => {
    steward = steward_with_radish()
    for plot, name in access_test.names {
      owner = sign_up(name)
      _ = sow(owner, "radish", plot, [15])
      _ = write_orders(owner, some_steps, plot)
    }

    end_days(steward, 2)
    scene()
  })
}

fn set_up_gardener(name: Str) -> Customer {
  steward = steward_with_radish()
  (owner, spare) = (log_in(name), log_in(name))
  plot = owner.get("/garden").int_at("your_plot")
  _ = write_orders(owner, the_round[..1] + some_steps, plot)
  _ = owner.post("/plots/{plot}/pick", "")
  define_crop(steward, "leek", PlainCrop { ..radish, days_to_ripen: 120 })
  _ = sow(owner, "leek", plot, [0, 1, 2, 3, 4, 5, 6, 7])
  helper = sign_up("{name}-helper")
  _ = lend(owner, "{name}-helper", 3)
  _ = leave(sign_up("{name}-leaver"), "{name}-leaver")
  Customer {
    people: [owner, helper],
    staff: [steward],
    staff_only: [
      "PUT /crops/:name",
      "DELETE /crops/:name",
      "DELETE /members/:name",
      "POST /day/end",
    ],
    leavers: [(spare, spare.new_request("POST", "/logout", ""))],
  }
}

const open_to_all: List<access_test.Exception> = [
  :shared("GET /crops"),
  :shared("GET /day"),
  :shared("GET /garden"),
  :shared("GET /garden/map"),
  :shared("GET /plots/:plot"),
  :shared_input("PUT /loans/:helper", "helper"),  // A plot can be lent to any member.
  // A plot passes to a newcomer once its owner has left. `State.rules` says who may change one.
  :shared_table("plots"),
]

test "each route keeps gardeners apart" {
  set_time_limit(5m)
  access_test.run(with_ripe_plots, set_up_gardener, open_to_all)
}

test "no sequence of requests breaks a rule" (seed: request_search.Seed) {
  set_time_limit(5m)
  request_search.run(with_ripe_plots, seed, set_up_gardener)
}
