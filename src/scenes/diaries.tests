// Reading and clearing a diary, and what a plot shows from it.
import server/scenarios { Reply, TestClient, kill, start }
import /src/main { with_server }
import ./helpers {
  PlainCrop, define_crop, end_days, growth_shown, lend, lettuce_garden, log_in, sign_up, sow,
  steward_with_radish, stunted_lines, tend, the_round, whole_plot, write_orders,
}

with scenarios

test "a gardener comes back to a harvest, and a diary that names the helper and the rival" {
  with_server(() => {
    (steward, ann, bob, cat) = (log_in("sam"), sign_up("ann"), sign_up("bob"), sign_up("cat"))
    kale = PlainCrop { water: 1, nutrient: 5, light: 1, days_to_ripen: 5, full_yield: 50 }
    squash = PlainCrop {
      water: 1,
      nutrient: 20,
      light: 1,
      reach: 1,
      days_to_ripen: 5,
      full_yield: 50,
    }

    define_crop(steward, "kale", kale)
    define_crop(steward, "squash", squash)
    _ = sow(ann, "kale", 0, [3])
    _ = lend(ann, "cat", 10)
    _ = sow(bob, "squash", 1, [0])
    _ = tend(cat, "water", 0, [3])
    end_days(steward, 5)
    expect ann.get("/diary").text_at("plants.0.status") == "ripe"
    harvest = cat.post("/plots/0/pick", "").int_at("picked.kale")

    id = ann.get("/diary").text_at("plants.0.id")
    entry = ann.get("/diary/{id}")
    expect entry.int_at("harvest") == harvest and entry.text_at("picked_by") == "cat"
    expect entry.text_at("helped.0.text") == "cat watered it on 1 day."
    expect entry.text_at("stunted.0.text") == "Lack of nutrient held it back on 2 days."
    expect entry.text_at("stunted.1.text").starts_with("bob's squash took ")
    expect entry.int_at("days.0.growth") == 100 and entry.int_at("days.4.day") == 5
    expect entry.json_at("days.4.limited_by") == `["nutrient"]`
    growth = List.filled_by(5, age => entry.int_at("days.{age}.growth")).sum()
    expect harvest == growth / 10 and harvest < 50

    for other in [bob, cat, steward] { expect other.get("/diary/{id}").status() == 404 }
    expect cat.get("/diary").int_at("plants.size") == 0

    _ = bob.delete("/me")
    expect ann.get("/diary/{id}").text_at("stunted.1.text").starts_with("A former gardener's")
  })
}

test "a diary is paged from the latest plant, and clearing it keeps those in the ground" {
  with_server(() => {
    (steward, ann) = (steward_with_radish(), sign_up("ann"))
    _ = sow(ann, "radish", 0, [0, 1, 2])
    _ = tend(ann, "uproot", 0, [0])
    first = ann.get("/diary?limit=2")
    expect first.text_at("plants.0.square") == "c1"
    expect first.text_at("plants.0.status") == "growing"
    expect ann.get("/diary?from={first.text_at("next")}").text_at("plants.0.status") == "uprooted"
    expect ann.delete("/diary").status() == 204
    end_days(steward, 1)
    expect ann.get("/diary").int_at("plants.size") == 2
  })
}

test "a page has 32 plants, unless it's asked for 1 to 100" {
  with_server(() => {
    (steward, ann, _, _) = lettuce_garden()
    for _ in 0..2 {
      expect sow(ann, "lettuce", 0, whole_plot).status() == 200
      expect tend(ann, "uproot", 0, whole_plot).status() == 200
    }

    end_days(steward, 1)
    expect sow(ann, "lettuce", 0, [5]).status() == 200
    first = ann.get("/diary")
    expect first.int_at("plants.size") == 32
    expect first.text_at("plants.0.square") == "b2" and first.int_at("plants.0.planted_on") == 2

    last = ann.get("/diary?from={first.text_at("next")}")
    expect last.int_at("plants.size") == 1 and last.json_at("next") == "null"
    expect last.text_at("plants.0.square") == "a1" and last.text_at("plants.0.status") == "uprooted"
    expect last.int_at("plants.0.ended_on") == 1
    expect not last.contains("harvest") and not last.contains("picked_by")

    for limit in [0, 101] { expect ann.get("/diary?limit={limit}").status() == 400 }
  })
}

test "a ripe plant keeps its entry when the diary is cleared, and can still be picked" {
  with_server(() => {
    (steward, ann) = (steward_with_radish(), sign_up("ann"))
    _ = sow(ann, "radish", 0, [5])
    end_days(steward, 2)
    expect ann.delete("/diary").status() == 204
    expect ann.post("/plots/0/pick", "").json_at("picked") == `{"radish":10}`
    expect ann.get("/diary").int_at("plants.0.harvest") == 10
  })
}

// ## What's holding each plant back

const thirsty_radish = PlainCrop { water: 6, nutrient: 2, light: 8, days_to_ripen: 3 }

fn expect_no_day_yet(plot: Reply, at: Int) {
  (latest, stunted) = growth_shown(plot, at)
  expect latest is none and stunted == "[]"
}

fn expect_growth(plot: Reply, at: Int, latest: Str, lines: [Text]) {
  path = "squares.{at}.plant"
  expect plot.json_at("{path}.latest") == latest
  expect stunted_lines(plot, path) == lines
}

// Ann plants radish on a1 and b1, and waters a1.
fn plant_two_radishes(steward: TestClient, ann: TestClient) {
  define_crop(steward, "radish", thirsty_radish)
  for reply in [sow(ann, "radish", 0, [0, 1]), tend(ann, "water", 0, [0])] {
    for at in 0..2 { expect_no_day_yet(reply, at) }
  }
}

test "a plot shows each plant's latest day, and what has stunted it" {
  with_server(() => {
    (steward, ann, _, _) = lettuce_garden()
    plant_two_radishes(steward, ann)
    end_days(steward, 1)
    perfect = `{"day":1,"water":100,"nutrient":100,"light":100,"growth":100,"limited_by":[]}`
    for at in 0..2 { expect_growth(ann.get("/plots/0"), at, perfect, []) }

    end_days(steward, 1)
    dark = `{"day":2,"water":100,"nutrient":100,"light":87,"growth":87,"limited_by":["light"]}`
    dry = `{"day":2,"water":33,"nutrient":100,"light":87,"growth":33,"limited_by":["water"]}`
    var replies: List<Reply> = [ann.get("/plots/0"), sow(ann, "radish", 0, [15])]
    for job in ["weed", "water", "compost", "uproot"] { replies.push(tend(ann, job, 0, [15])) }
    for reply in replies {
      expect reply.json_at("squares.0.plant.latest") == dark
      expect reply.json_at("squares.0.plant.stunted")
        == `[{"cause":"clouds","text":"The sky was too dark for it on 1 day."}]`
      expect_growth(reply, 1, dry, ["Lack of water held it back on 1 day."])
    }
  })
}

test "a ripe plant keeps its last day, and the next in its square starts afresh" {
  with_server(() => {
    (steward, ann, _, _) = lettuce_garden()
    plant_two_radishes(steward, ann)
    end_days(steward, 6)
    expect ann.delete("/diary").status() == 204
    kill()
    start([])
    plot = ann.get("/plots/0")
    expect plot.int_at("squares.1.plant.days_left") == 0
    dry = `{"day":3,"water":0,"nutrient":100,"light":87,"growth":0,"limited_by":["water"]}`
    expect_growth(plot, 1, dry, ["Lack of water held it back on 2 days."])
    expect ann.post("/plots/0/pick", "").status() == 200
    expect_no_day_yet(sow(ann, "radish", 0, [1]), 1)
  })
}

test "a plot names a plant's rival, until they leave" {
  with_server(() => {
    (steward, ann, bob, _) = lettuce_garden()
    wide_rice = PlainCrop { water: 20, nutrient: 2, light: 6, reach: 1, days_to_ripen: 10 }
    define_crop(steward, "rice", wide_rice)
    _ = sow(ann, "lettuce", 0, [3])
    _ = sow(bob, "rice", 1, [0])
    end_days(steward, 2)
    dry = `{"day":2,"water":0,"nutrient":100,"light":100,"growth":0,"limited_by":["water"]}`
    lack = "Lack of water held it back on 1 day."
    expect_growth(ann.get("/plots/0"), 3, dry, [lack, "bob's rice took 4 water from its soil."])
    expect steward.delete("/members/bob").status() == 204
    former = "A former gardener's rice took 4 water from its soil."
    expect_growth(ann.get("/plots/0"), 3, dry, [lack, former])
  })
}

test "a plot speaks of the plant that orders have just put in a square" {
  with_server(() => {
    (steward, ann, _, _) = lettuce_garden()
    _ = write_orders(ann, the_round)
    end_days(steward, 4)
    for (today, days_left) in [(5, 0), (6, 4)] {
      end_days(steward, 1)
      (plot, plant) = (ann.get("/plots/0"), "squares.0.plant")
      expect plot.int_at("{plant}.days_left") == days_left
      expect ["day", "light", "growth"].map(field => plot.int_at("{plant}.latest.{field}"))
        == [today, 66, 66]
      expect plot.json_at("{plant}.latest.limited_by") == `["light"]`
      expect plot.json_at("{plant}.stunted")
        == `[{"cause":"clouds","text":"The sky was too dark for it on 1 day."}]`
    }
  })
}

test "a plot shows nothing from the diary to a helper, a neighbor or the steward" {
  with_server(() => {
    (steward, ann, bob, cat) = lettuce_garden()
    plant_two_radishes(steward, ann)
    _ = lend(ann, "bob", 9)
    end_days(steward, 2)
    var replies = [bob, cat, steward].map(other => other.get("/plots/0"))
    replies.push(sow(bob, "radish", 0, [15]))
    for job in ["water", "compost", "weed"] { replies.push(tend(bob, job, 0, [15])) }
    for reply in replies {
      expect reply.json_at("squares.1.plant")
        == `{"crop":"radish","days_left":1,"harvest_so_far":4,"full_yield":10}`
      expect not reply.contains("latest") and not reply.contains("stunted")
    }

    expect_no_day_yet(ann.get("/plots/0"), 15)
  })
}
