// The crops that the steward defines.
import server/scenarios { anonymous, kill, start }
import /src/main { with_server }
import ./helpers {
  PlainCrop, define_crop, end_days, lettuce_garden, log_in, put_crop, radish, sign_up, sow,
  steward_with_radish,
}

with scenarios

test "the steward defines and removes crops, and they outlast a crash" {
  with_server(() => {
    (steward, ann) = (steward_with_radish(), sign_up("ann"))
    kill()
    start([])
    expect ann.get("/crops").int_at("crops.radish.days_to_ripen") == 2
    expect put_crop(ann, "kale", radish).status() == 403
    expect ann.delete("/crops/radish").status() == 403
    expect anonymous().get("/crops").status() == 401
    expect steward.delete("/crops/radish").status() == 204
    expect steward.delete("/crops/radish").status() == 404
  })
}

test "a crop's name and numbers are checked" {
  with_server(() => {
    steward = log_in("sam")
    expect put_crop(steward, "Big%20Kale", radish).text_at("field") == "name"
    instant = PlainCrop { ..radish, days_to_ripen: 0 }
    expect put_crop(steward, "kale", instant).text_at("field") == "days_to_ripen"
  })
}

test "a crop enriches the squares beside it until it's ripe, however badly it grows" {
  with_server(() => {
    (steward, ann, _, _) = lettuce_garden()
    define_crop(steward, "bean", PlainCrop { nutrient: 20, days_to_ripen: 4, enriches: 5 })
    expect sow(ann, "bean", 0, [5]).status() == 200
    for days in [4, 2] {
      end_days(steward, days)
      plot = ann.get("/plots/0")
      expect plot.int_at("squares.5.nutrient") == 0
      for beside in [1, 4, 6, 9] { expect plot.int_at("squares.{beside}.nutrient") == 50 }
    }

    entry = ann.get("/diary/{ann.get("/diary").text_at("plants.0.id")}")
    expect List.filled_by(entry.int_at("days.size"), age => entry.int_at("days.{age}.growth"))
      == [100, 50, 0, 0]
    expect ann.post("/plots/0/pick", "").json_at("picked") == `{"bean":3}`
  })
}

test "editing or removing a crop leaves what's planted as it was" {
  with_server(() => {
    (steward, ann) = (steward_with_radish(), sign_up("ann"))
    _ = sow(ann, "radish", 0, [0])
    define_crop(steward, "radish", PlainCrop { ..radish, full_yield: 1 })
    _ = sow(ann, "radish", 0, [1])
    expect steward.delete("/crops/radish").status() == 204
    plot = ann.get("/plots/0")
    expect plot.int_at("squares.0.plant.full_yield") == 10
    expect plot.int_at("squares.1.plant.full_yield") == 1
  })
}
