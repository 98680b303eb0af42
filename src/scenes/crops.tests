// The crops that the steward defines.
import server/scenarios { anonymous, kill, start }
import /src/main { with_server }
import ./helpers {
  PlainCrop, define_crop, log_in, put_crop, radish, sign_up, sow, steward_with_radish,
}

with scenarios

test "the steward defines and removes crops, and they outlast a crash" {
  with_server(() => {
    (steward, ann) = (steward_with_radish(), sign_up("ann"))
    kill()
    start([])
    expect ann.get("/crops").int_at("crops.radish.days_to_ripen") == 2
    expect put_crop(ann, "kale", radish).status() == 403
    expect ann.delete("/crops/radish").status() == 403
    expect anonymous().get("/crops").status() == 401
    expect steward.delete("/crops/radish").status() == 204
    expect steward.delete("/crops/radish").status() == 404
  })
}

test "a crop's name and numbers are checked" {
  with_server(() => {
    steward = log_in("sam")
    expect put_crop(steward, "Big%20Kale", radish).text_at("field") == "name"
    instant = PlainCrop { ..radish, days_to_ripen: 0 }
    expect put_crop(steward, "kale", instant).text_at("field") == "days_to_ripen"
  })
}

test "editing or removing a crop leaves what's planted as it was" {
  with_server(() => {
    (steward, ann) = (steward_with_radish(), sign_up("ann"))
    _ = sow(ann, "radish", 0, [0])
    define_crop(steward, "radish", PlainCrop { ..radish, full_yield: 1 })
    _ = sow(ann, "radish", 0, [1])
    expect steward.delete("/crops/radish").status() == 204
    plot = ann.get("/plots/0")
    expect plot.int_at("squares.0.plant.full_yield") == 10
    expect plot.int_at("squares.1.plant.full_yield") == 1
  })
}
