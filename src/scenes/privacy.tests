// Plays a scene with and without a secret, and compares what others are told.
import server/scenarios { Reply, TestClient, anonymous }
import server/two_worlds
import /src/main { with_server }
import ./helpers {
  PlainCrop, define_crop, end_days, lend, radish, sign_up, sow, steward_with_radish, tend,
}

with scenarios

// Anyone can look over the fence, so each of these secrets leaves the garden itself the same in
// both worlds. Bob is Ann's helper, and Cat is her neighbor.
fn with_outsiders(scene: concurrent fn(edit two_worlds.Worlds, TestClient, [TestClient])) {
  two_worlds.run(with_server, worlds => {
    (steward, ann, bob, cat) =
      (steward_with_radish(), sign_up("ann"), sign_up("bob"), sign_up("cat"))
    _ = lend(ann, "bob", 30)
    for plot, gardener in [ann, bob, cat] { _ = sow(gardener, "radish", plot, [5, 6]) }
    end_days(steward, 2)
    for plot, gardener in [ann, bob, cat] { _ = gardener.post("/plots/{plot}/pick", "") }
    scene(edit worlds, ann, [steward, bob, cat, anonymous()])

    // What the others do afterward mustn't show it either.
    _ = sow(bob, "radish", 0, [5])
    _ = sow(cat, "radish", 2, [5])
    end_days(steward, 2)
    expect bob.post("/plots/0/pick", "").json_at("picked") == `{"radish":10}`
    worlds.also_get(["/diary?limit=1"])
  })
}

test "nobody else can tell that Ann's diary has another entry" {
  set_time_limit(5m)
  with_outsiders((worlds, ann, outsiders) => {
    _ = worlds.secretly(owner: ann, outsiders: outsiders, () => {
      _ = sow(ann, "radish", 0, [0])
      _ = tend(ann, "uproot", 0, [0])
      ann.get("/diary")
    })
  })
}

test "nobody else can tell that Ann has cleared her diary" {
  set_time_limit(5m)
  with_outsiders((worlds, ann, outsiders) => {
    _ = worlds.secretly(owner: ann, outsiders: outsiders, () => ann.delete("/diary"))
  })
}

// Has Ann grow and pick a radish while its full yield is `amount`.
fn harvest_of(amount: Int, steward: TestClient, ann: TestClient) -> Reply {
  define_crop(steward, "radish", PlainCrop { ..radish, full_yield: amount })
  _ = sow(ann, "radish", 0, [6])
  define_crop(steward, "radish", radish)
  end_days(steward, 2)
  ann.post("/plots/0/pick", "")
}

test "nobody else can tell how much is in Ann's basket" {
  set_time_limit(5m)
  with_outsiders((worlds, ann, outsiders) => {
    _ = worlds.secretly_either(
      owner: ann,
      outsiders: outsiders,
      () => harvest_of(20, outsiders[0], ann),
      () => harvest_of(70, outsiders[0], ann),
    )
  })
}
