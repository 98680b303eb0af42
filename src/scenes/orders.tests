// Writing and renewing standing orders, and what they do as days end.
import json
import tasks
import server/scenarios { Reply, day, kill, start, wait }
import /src/main { with_server }
import ./helpers {
  PlainCrop, anns_orders, define_crop, end_days, latest_run, lend, lettuce, lettuce_garden, log_in,
  logged, named, radish, renew, runs_in, sign_up, sow, steps_json, steward_with_radish, tend,
  the_round, whole_plot, write_orders,
}

with scenarios

// The orders' keeper and last day, or none if both are left out.
fn keeping(reply: Reply) -> (Text, Int)? {
  expect reply.status() == 200
  orders = json.parse(reply.body)
  if orders.root().get("keeper") is none and orders.root().get("last_day") is none { return none }
  (reply.text_at("keeper"), reply.int_at("last_day"))
}

test "orders are kept as written, and lapse after seven days" {
  with_server(() => {
    (steward, ann, _, _) = lettuce_garden()
    written = write_orders(ann, the_round)
    expect keeping(written) == ("ann", 7) and written.json_at("steps") == steps_json(the_round)
    kill()
    start([])
    expect ann.get(anns_orders).body == written.body
    end_days(steward, 6)
    expect keeping(ann.get(anns_orders)) == ("ann", 7)
    end_days(steward, 1)
    expect keeping(ann.get(anns_orders)) is none

    rewritten = write_orders(ann, the_round[..1])
    expect keeping(rewritten) == ("ann", 14) and rewritten.json_at("steps") == `[{"do":"pick"}]`
  })
}

test "only the owner writes or removes orders, and only tenders read or renew them" {
  with_server(() => {
    (steward, ann, bob, cat) = lettuce_garden()
    for reply in [ann.get(anns_orders), renew(ann), ann.delete(anns_orders)] {
      expect reply.status() == 404
    }

    for has_orders in [false, true] {
      if has_orders { expect write_orders(ann, the_round).status() == 200 }
      _ = lend(ann, "bob", 9)
      expect bob.get(anns_orders).status() == if has_orders { 200 } else { 404 }
      var refusals = List<Reply>()
      for other in [cat, steward] { refusals.extend([other.get(anns_orders), renew(other)]) }
      for other in [bob, cat, steward] {
        refusals.extend([
          write_orders(other, the_round),
          write_orders(other, []),
          other.delete(anns_orders),
        ])
      }

      for reply in refusals {
        expect reply.status() == 403 and reply.text_at("error") == "not_your_plot"
      }
    }

    expect ann.delete(anns_orders).status() == 204
    expect ann.get(anns_orders).status() == 404
    end_days(steward, 1)
    expect not ann.get("/plots/0").contains("lettuce")
  })
}

test "bad orders are refused, and leave the old ones in place" {
  with_server(() => {
    (_, ann, _, _) = lettuce_garden()
    written = write_orders(ann, the_round + the_round)
    expect written.status() == 200
    expect write_orders(ann, []).status() == 400
    expect write_orders(ann, List.filled(11, the_round[0])).status() == 400
    bad_steps: List<Text> = [
      `{"do":"uproot","squares":["a1"]}`,
      `{"do":"pick","squares":["a1"]}`,
      `{"do":"weed","squares":["a1","a1"]}`,
      `{"do":"weed","squares":["e1"]}`,
      `{"do":"weed","squares":[]}`,
      `{"do":"water","squares":ALL}`,
      `{"do":"water","squares":ALL,"below":0}`,
      `{"do":"water","squares":ALL,"below":31}`,
      `{"do":"compost","squares":ALL,"below":0}`,
      `{"do":"compost","squares":ALL,"below":61}`,
      `{"do":"plant","crop":"kale","squares":ALL}`,
    ]

    for bad in bad_steps {
      expect write_orders(ann, [the_round[0], bad]).status() == 400
    }

    expect ann.get(anns_orders).body == written.body
  })
}

test "a helper keeps the orders for as much of the week as their loan covers" {
  with_server(() => {
    (steward, ann, bob, cat) = lettuce_garden()
    _ = write_orders(ann, the_round)
    _ = lend(ann, "bob", 9)
    _ = lend(ann, "cat", 3)
    refusal = renew(cat)
    expect refusal.status() == 409 and refusal.text_at("error") == "would_shorten"
    expect keeping(ann.get(anns_orders)) == ("ann", 7)
    end_days(steward, 4)
    expect keeping(renew(bob)) == ("bob", 9)
    end_days(steward, 2)
    _ = ann.delete("/loans/bob")
    expect keeping(ann.get(anns_orders)) is none
    expect bob.get(anns_orders).status() == 403
    end_days(steward, 2)
    _ = lend(ann, "bob", 30)
    expect keeping(ann.get(anns_orders)) == ("bob", 11)
    end_days(steward, 4)
    expect keeping(ann.get(anns_orders)) is none

    runs = "11 bob, 10 bob, 9 bob, 6 bob, 5 bob, 4 ann, 3 ann, 2 ann, 1 ann"
    expect runs_in(ann.get(anns_orders)).join(", ") == runs
    expect steward.delete("/members/bob").status() == 204
    expect runs_in(ann.get(anns_orders)).join(", ") == runs.replace("bob", "A former gardener")
  })
}

test "a short loan is enough to renew orders that have stopped, or would stop on the same day" {
  with_server(() => {
    (steward, ann, bob, cat) = lettuce_garden()
    _ = write_orders(ann, the_round)
    end_days(steward, 4)
    _ = lend(ann, "bob", 3)
    _ = lend(ann, "cat", 1)
    expect keeping(renew(bob)) == ("bob", 7)
    _ = ann.delete("/loans/bob")
    expect keeping(renew(cat)) == ("cat", 5)
  })
}

test "a loan lasts up to a year, and a shorter one in its place cuts the keeper's week short" {
  with_server(() => {
    (steward, ann, _, _) = lettuce_garden()
    expect lend(ann, "sam", 365).int_at("last_day") == 365
    expect lend(ann, "sam", 366).status() == 400
    expect write_orders(ann, the_round).status() == 200
    expect keeping(renew(steward)) == ("sam", 7)
    expect lend(ann, "sam", 2).status() == 200
    expect keeping(ann.get(anns_orders)) == ("sam", 2)
    end_days(steward, 4)
    expect runs_in(ann.get(anns_orders)) == ["2 sam", "1 sam"]
    expect steward.get("/garden").json_at("your_plot") == "null"
  })
}

test "orders whose crop has been removed can be renewed, but not written again" {
  with_server(() => {
    (steward, ann, _, _) = lettuce_garden()
    steps: List<Text> = [`{"do":"plant","crop":"lettuce","squares":["b1","a1"]}`]
    expect write_orders(ann, steps).status() == 200
    expect steward.delete("/crops/lettuce").status() == 204
    end_days(steward, 1)
    expect write_orders(ann, steps).status() == 400
    expect keeping(renew(ann)) == ("ann", 8)
    expect latest_run(ann) == [logged("plant", "", "b1 a1", "no_crop")]
  })
}

test "orders run each day for a week, and then stop" {
  with_server(() => {
    (steward, ann, _, _) = lettuce_garden()
    all = named(whole_plot).join(" ")
    expect write_orders(ann, the_round).json_at("log") == "[]"
    expect not ann.get("/plots/0").contains("lettuce")
    end_days(steward, 1)
    expect latest_run(ann)
      == [logged("pick"), logged("plant", all), logged("weed"), logged("water"), logged("compost")]
    end_days(steward, 2)
    expect latest_run(ann)[3]
      == logged("water", "a4 b4 c4 d4 a3 b3 c3 d3", "a1 b1 c1 d1 a2 b2 c2 d2", "no_water")
    end_days(steward, 3)
    expect latest_run(ann)[..2] == [logged("pick", all), logged("plant", all)]
    expect ann.get("/basket").int_at("basket.lettuce") == 132

    end_days(steward, 6)
    (lapsed, plot) = (ann.get(anns_orders), ann.get("/plots/0"))
    expect keeping(lapsed) is none and runs_in(lapsed) == List.filled_by(7, at => "{7 - at} ann")
    for at in whole_plot { expect plot.int_at("squares.{at}.plant.days_left") == 0 }
    expect ann.get("/basket").int_at("basket.lettuce") == 132
  })
}

test "a day ends though its orders pick a crop of which more ripens that day" {
  with_server(() => {
    (steward, ann) = (log_in("sam"), sign_up("ann"))
    define_crop(steward, "lettuce", PlainCrop { ..radish, days_to_ripen: 1 })
    _ = write_orders(ann, the_round + the_round)
    end_days(steward, 3)
    expect ann.get("/basket").int_at("basket.lettuce") == 320
  })
}

test "a helper who calls in once a week brings in a month's harvest" {
  with_server(() => {
    (steward, ann, bob, _) = lettuce_garden()
    _ = write_orders(ann, the_round)
    _ = lend(ann, "bob", 28)
    for today in 1..=28 {
      if today is 8 | 15 | 22 { expect keeping(renew(bob)) == ("bob", today + 6) }
      if today == 10 {
        kill()
        start([])
      }

      end_days(steward, 1)
    }

    expect runs_in(ann.get(anns_orders)).size == 28
    expect ann.get("/basket").json_at("basket") == `{"lettuce":700}`
    expect bob.get("/basket").json_at("basket") == `{}`

    // Three plantings have come since, and a1 was the first of its own.
    entry = ann.get("/diary/{ann.get("/diary?limit=100").text_at("plants.63.id")}")
    expect entry.text_at("square") == "a1" and entry.int_at("planted_on") == 11
    expect entry.int_at("ended_on") == 16 and entry.text_at("picked_by") == "bob"
    expect entry.int_at("harvest") == 10 and entry.contains("bob watered it on 4 days.")

    expect keeping(renew(ann)) == ("ann", 35)
    end_days(steward, 4)
    runs = runs_in(ann.get(anns_orders))
    expect runs.size == 30 and runs[0] == "32 ann" and runs[29] == "3 ann"
  })
}

test "writing orders keeps their log, and removing them doesn't" {
  with_server(() => {
    (steward, ann, bob, _) = lettuce_garden()
    for plot, owner in [ann, bob] { _ = write_orders(owner, the_round, plot) }
    end_days(steward, 1)
    log = ann.get(anns_orders).json_at("log")
    expect write_orders(ann, the_round[..1]).json_at("log") == log
    _ = ann.delete(anns_orders)
    expect write_orders(ann, the_round).json_at("log") == "[]"
    expect runs_in(bob.get("/plots/1/orders")) == ["1 bob"]
  })
}

test "orders use the cans and scoops that work by hand has left" {
  with_server(() => {
    (steward, ann, _, _) = lettuce_garden()
    _ = sow(ann, "lettuce", 0, [0, 1, 2, 3])
    _ = tend(ann, "compost", 0, [0])
    _ = tend(ann, "water", 0, [0, 15, 15, 15, 15, 15])
    _ = write_orders(ann, [
      `{"do":"water","squares":["a1","a2","d1","c1","b1"],"below":23}`,
      `{"do":"compost","squares":["a1","b1"],"below":45}`,
    ])

    end_days(steward, 1)
    expect latest_run(ann)
      == [logged("water", "d1 c1", "b1 a1", "no_water"), logged("compost", "b1")]
  })
}

test "orders miss what a full diary or a missing crop rules out, and do the rest" {
  with_server(() => {
    (steward, ann, _, _) = lettuce_garden()
    for planted in 0..1999 by 16 {
      squares = whole_plot.first_items(1999 - planted)
      _ = sow(ann, "lettuce", 0, squares)
      _ = tend(ann, "uproot", 0, squares)
    }

    _ = write_orders(ann, [
      `{"do":"plant","crop":"lettuce","squares":["b1","a1"]}`,
      `{"do":"water","squares":["a1","b1"],"below":30}`,
    ])

    end_days(steward, 1)
    expect latest_run(ann) == [logged("plant", "b1", "a1", "diary_full"), logged("water", "b1")]
    _ = ann.delete("/diary")
    _ = steward.delete("/crops/lettuce")
    end_days(steward, 1)
    expect latest_run(ann) == [logged("plant", "", "a1", "no_crop"), logged("water", "b1")]
    define_crop(steward, "lettuce", PlainCrop { ..lettuce, full_yield: 50 })
    end_days(steward, 1)
    expect latest_run(ann) == [logged("plant", "a1"), logged("water", "a1 b1")]
    plot = ann.get("/plots/0")
    expect [0, 1].map(at => plot.int_at("squares.{at}.plant.full_yield")) == [50, 10]
  })
}

test "whatever fails, orders run once for each day that ends, by the steward or the clock" {
  with_server(() => {
    (steward, ann) = (steward_with_radish(), sign_up("ann"))
    _ = write_orders(ann, [the_round[0], `{"do":"plant","crop":"radish","squares":["b2"]}`])
    end_days(steward, 2)
    retrying = steward.with_header("idempotency-key", "third day")
    _ = simulate(() => retrying.post("/day/end", ""))
    expect runs_in(ann.get(anns_orders)).size == ann.get("/day").int_at("day") - 1
    expect retrying.post("/day/end", "").int_at("day") == 4
    expect runs_in(ann.get(anns_orders)) == ["3 ann", "2 ann", "1 ann"]
    expect ann.get("/basket").int_at("basket.radish") == 10

    // One day passes while the server is down, and another at midnight.
    kill()
    wait(day * 3)
    start([])
    wait(day)
    expect ann.get("/day").int_at("day") == 6 and runs_in(ann.get(anns_orders)).size == 5
    expect ann.get("/basket").int_at("basket.radish") == 20
    expect ann.get("/diary").int_at("plants.size") == 3
  })
}

test "a harvest is picked once if orders, a hand and a renewal race" {
  with_server(() => {
    (steward, ann, bob) = (steward_with_radish(), sign_up("ann"), sign_up("bob"))
    _ = sow(ann, "radish", 0, [5])
    _ = lend(ann, "bob", 30)
    end_days(steward, 2)
    _ = write_orders(ann, the_round[..1])
    calls = [(steward, "/day/end"), (ann, "/plots/0/pick"), (bob, "/plots/0/orders/renew")]
    replies = simulate(only: [], () => tasks.map_index(3, at => calls[at].0.post(calls[at].1, "")))
    expect replies.all(reply => reply.status() == 200)
    expect ann.get("/basket").int_at("basket.radish") == 10
    expect latest_run(ann)
      == [logged("pick", if replies[1].contains("radish") { "" } else { "b2" })]
    keeper = if replies[2].int_at("last_day") == 9 { "bob" } else { "ann" }
    expect runs_in(ann.get(anns_orders)) == ["3 {keeper}"]
  })
}
