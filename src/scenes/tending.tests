// Work by hand, from planting to picking.
import tasks
import server/scenarios { Reply, anonymous }
import /src/main { with_server }
import ./helpers {
  end_days, join, lettuce_garden, log_in, renew, sign_up, sow, steward_with_radish, tend, the_round,
  whole_plot, write_orders,
}

with scenarios

test "a gardener plants and uproots, on their own plot alone" {
  with_server(() => {
    (_, ann, bob) = (steward_with_radish(), sign_up("ann"), sign_up("bob"))
    expect sow(ann, "radish", 0, [3, 5]).text_at("squares.5.plant.crop") == "radish"
    expect ann.get("/plots/0").text_at("squares.6.square") == "c2"
    expect sow(bob, "radish", 0, [4]).status() == 403
    expect tend(bob, "uproot", 0, [3]).status() == 403
    expect tend(ann, "uproot", 0, [3]).status() == 200
    expect tend(ann, "uproot", 0, [3]).text_at("error") == "no_plant"
  })
}

test "a planting that can't be done in full plants nothing" {
  with_server(() => {
    (_, ann) = (steward_with_radish(), sign_up("ann"))
    expect sow(ann, "radish", 0, [1, 2, 1]).text_at("error") == "occupied"
    expect sow(ann, "radish", 0, [1, 16]).status() == 400
    expect sow(ann, "radish", 0, []).status() == 400
    expect sow(ann, "kale", 0, [1]).text_at("field") == "crop"
    expect sow(ann, "radish", 1, [1]).status() == 404
    expect not ann.get("/plots/0").contains("radish")
  })
}

test "watering and composting use up the plot's stores, or else do nothing" {
  with_server(() => {
    ann = sign_up("ann")
    expect tend(ann, "water", 0, [0, 0, 1]).int_at("cans") == 5
    expect tend(ann, "water", 0, [2, 3, 4, 5, 6, 7]).text_at("error") == "no_water"
    expect tend(ann, "compost", 0, [0, 1, 2, 3, 4]).text_at("error") == "no_compost"
    plot = tend(ann, "compost", 0, [1])
    expect plot.int_at("cans") == 5 and plot.int_at("scoops") == 3
    expect plot.int_at("squares.1.water") == 22 and plot.int_at("squares.2.water") == 12
    expect plot.int_at("squares.1.nutrient") == 45 and plot.int_at("squares.2.nutrient") == 30
  })
}

test "weeds take over an untended plot, until they're pulled" {
  with_server(() => {
    (steward, ann) = (log_in("sam"), sign_up("ann"))
    end_days(steward, 50)
    plot = tend(ann, "weed", 0, [5])
    expect plot.int_at("squares.5.weeds") == 0 and plot.int_at("squares.6.weeds") == 4
  })
}

// The access test runs out of cans and scoops before it has tried every square.
test "on every square, the owner's work lands there, and a stranger's is refused" {
  with_server(() => {
    (steward, ann, bob) = (steward_with_radish(), sign_up("ann"), sign_up("bob"))
    for at in 0..16 {
      before = ann.get("/plots/0")
      expect sow(bob, "radish", 0, [at]).status() == 403
      expect sow(ann, "radish", 0, [at]).text_at("squares.{at}.plant.crop") == "radish"
      for job in ["water", "compost", "weed", "uproot"] {
        expect tend(bob, job, 0, [at]).status() == 403
        expect tend(ann, job, 0, [at]).status() == 200
      }

      (after, square) = (ann.get("/plots/0"), "squares.{at}")
      expect after.int_at("{square}.water") == min(before.int_at("{square}.water") + 10, 30)
      expect after.int_at("{square}.nutrient") == before.int_at("{square}.nutrient") + 15
      expect after.int_at("{square}.weeds") == 0 and not after.contains("radish")
      end_days(steward, 1)
    }
  })
}

// ## Harvest

test "only ripe plants are picked, and they wait for as long as it takes" {
  with_server(() => {
    (steward, ann, bob) = (steward_with_radish(), sign_up("ann"), sign_up("bob"))
    _ = sow(ann, "radish", 0, [5, 6])
    end_days(steward, 1)
    expect ann.post("/plots/0/pick", "").json_at("picked") == `{}`
    end_days(steward, 30)
    _ = sow(ann, "radish", 0, [7])
    expect bob.post("/plots/0/pick", "").status() == 403
    expect ann.post("/plots/0/pick", "").json_at("picked") == `{"radish":20}`
    expect ann.get("/basket").json_at("basket") == `{"radish":20}`
    expect bob.get("/basket").json_at("basket") == `{}`
    expect ann.get("/plots/0").int_at("squares.7.plant.days_left") == 2
    expect sow(ann, "radish", 0, [5]).status() == 200
  })
}

test "whatever fails, a harvest is neither lost nor doubled" {
  with_server(() => {
    (steward, ann) = (steward_with_radish(), sign_up("ann"))
    _ = sow(ann, "radish", 0, [5, 6])
    end_days(steward, 2)
    replies = simulate(() => tasks.map_index(2, _ => ann.post("/plots/0/pick", "")))
    if replies.any(reply => reply.end is :status(200)) {
      expect ann.get("/basket").int_at("basket.radish") == 20
    }

    expect ann.post("/plots/0/pick", "").status() == 200
    expect ann.get("/basket").int_at("basket.radish") == 20
  })
}

// ## Vacant plots

test "any member may weed a vacant plot, until someone is given it, and earns no line for that" {
  with_server(() => {
    (steward, _, _, cat) = lettuce_garden()
    expect steward.delete("/members/bob").status() == 204
    end_days(steward, 60)
    overgrown = cat.get("/plots/1")
    for at in whole_plot { expect overgrown.int_at("squares.{at}.weeds") == 4 }
    expect tend(anonymous(), "weed", 1, [0]).status() == 401
    for squares in [List<Int>(), [0, 16]] { expect tend(cat, "weed", 1, squares).status() == 400 }
    expect cat.get("/plots/1").body == overgrown.body

    half = tend(cat, "weed", 1, whole_plot[..8])
    expect half.int_at("squares.7.weeds") == 0 and half.int_at("squares.8.weeds") == 4
    weeded = tend(steward, "weed", 1, whole_plot[8..])
    expect weeded.body == overgrown.body.replace(`"weeds":4`, `"weeds":0`)
    expect weeded.json_at("owner") == "null" and cat.get("/plots/1").body == weeded.body

    var refusals: List<Reply> = [tend(cat, "weed", 0, [0])]
    for member in [cat, steward] {
      for job in ["water", "compost", "uproot"] { refusals.push(tend(member, job, 1, [0])) }
      refusals.extend([
        sow(member, "lettuce", 1, [0]),
        member.post("/plots/1/pick", ""),
        write_orders(member, the_round, 1),
        renew(member, 1),
      ])
    }

    expect tend(cat, "weed", 3, [0]).status() == 404
    dan = sign_up("dan")
    expect dan.get("/garden").int_at("your_plot") == 1
    for member in [cat, steward] { refusals.push(tend(member, "weed", 1, [0])) }
    for reply in refusals {
      expect reply.status() == 403 and reply.text_at("error") == "not_your_plot"
    }

    expect sow(dan, "lettuce", 1, [0]).status() == 200
    end_days(steward, 1)
    expect dan.get("/diary").json_at("plants.0.helped")
      == `[{"cause":"rain","text":"It rained on 1 day."}]`
  })
}

test "weeding that races a join is done while the plot is vacant, or not at all" {
  with_server(() => {
    (steward, _, _, cat) = lettuce_garden()
    _ = steward.delete("/members/bob")
    end_days(steward, 60)
    replies = simulate(only: [], () => tasks.map_index(2, at => {
      if at == 0 { join("dan") } else { tend(cat, "weed", 1, [0]) }
    }))

    expect replies[0].int_at("plot") == 1
    is_weeded = cat.get("/plots/1").int_at("squares.0.weeds") == 0
    expect replies[1].status() == if is_weeded { 200 } else { 403 }
    if is_weeded { expect replies[1].json_at("owner") == "null" }
  })
}
