// These tests run the real server on a simulated network, disk and clock.
import json { Json }
import tasks
import server/access_test { Customer }
import server/request_search
import server/scenarios { Reply, TestClient, anonymous, day, kill, start, wait }
import server/two_worlds
import /src/routes/garden
import ./scenes/helpers {
  PlainCrop, anns_orders, define_crop, end_days, expect_diary_agrees, join, latest_run, leave, lend,
  lettuce, lettuce_garden, log_in, logged, named, put_crop, radish, renew, rice, runs_in, sign_up,
  sow, square_named, steps_json, steward_with_radish, tend, the_round, whole_plot, write_orders,
}

with scenarios

const usual_settings: List<Text> = ["SEED=7", "STEWARD_NAME=sam", "STEWARD_PASSWORD=sam password"]

pub fn with_server(scene: fn()) { scenarios.run(main, settings: usual_settings, scene) }

// ## Names that stand for nobody

// Saves an account, with no plot, as if it had been made as $OLD_NAME before any name was reserved.
fn add_old_member() {
  name = Env.get("OLD_NAME") else panic("the test sets it")
  with saved_state.Store = database.open() {
    password = members.hash_password("{name} password", database)
    database.change(rules.no_caller(), (_, tx) => {
      _ = members.add_account(edit tx, name, password, database)
    })
  }
}

fn main_with_old_member() -> u8 {
  add_old_member() catch e {
    Log.line("couldn't add the old member: {e}")
    return 1
  }

  main()
}

test "a member who already has a reserved name can log in, borrow a plot and be removed" {
  name = each("(vacant)", "A former gardener")
  settings = usual_settings + ["OLD_NAME={name}"]
  scenarios.run(main_with_old_member, settings: settings, () => {
    (steward, old_member, ann) = (log_in("sam"), log_in(name), sign_up("ann"))
    expect join(name).text_at("error") == "bad_name"
    expect lend(ann, name.percent_encode(), 7).text_at("helper") == name
    expect tend(old_member, "water", 0, [0]).text_at("owner") == "ann"
    expect steward.delete("/members/{name.percent_encode()}").status() == 204
    expect old_member.get("/garden").status() == 401
  })
}

// ## Standing orders

// The orders' keeper and last day, or none if both are left out.
fn keeping(reply: Reply) -> (Text, Int)? {
  expect reply.status() == 200
  orders = json.parse(reply.body)
  if orders.root().get("keeper") is none and orders.root().get("last_day") is none { return none }
  (reply.text_at("keeper"), reply.int_at("last_day"))
}

test "orders are kept as written, and lapse after seven days" {
  with_server(() => {
    (steward, ann, _, _) = lettuce_garden()
    written = write_orders(ann, the_round)
    expect keeping(written) == ("ann", 7) and written.json_at("steps") == steps_json(the_round)
    kill()
    start([])
    expect ann.get(anns_orders).body == written.body
    end_days(steward, 6)
    expect keeping(ann.get(anns_orders)) == ("ann", 7)
    end_days(steward, 1)
    expect keeping(ann.get(anns_orders)) is none

    rewritten = write_orders(ann, the_round[..1])
    expect keeping(rewritten) == ("ann", 14) and rewritten.json_at("steps") == `[{"do":"pick"}]`
  })
}

test "only the owner writes or removes orders, and only tenders read or renew them" {
  with_server(() => {
    (steward, ann, bob, cat) = lettuce_garden()
    for reply in [ann.get(anns_orders), renew(ann), ann.delete(anns_orders)] {
      expect reply.status() == 404
    }

    for has_orders in [false, true] {
      if has_orders { expect write_orders(ann, the_round).status() == 200 }
      _ = lend(ann, "bob", 9)
      expect bob.get(anns_orders).status() == if has_orders { 200 } else { 404 }
      var refusals = List<Reply>()
      for other in [cat, steward] { refusals.extend([other.get(anns_orders), renew(other)]) }
      for other in [bob, cat, steward] {
        refusals.extend([
          write_orders(other, the_round),
          write_orders(other, []),
          other.delete(anns_orders),
        ])
      }

      for reply in refusals {
        expect reply.status() == 403 and reply.text_at("error") == "not_your_plot"
      }
    }

    expect ann.delete(anns_orders).status() == 204
    expect ann.get(anns_orders).status() == 404
    end_days(steward, 1)
    expect not ann.get("/plots/0").contains("lettuce")
  })
}

test "bad orders are refused, and leave the old ones in place" {
  with_server(() => {
    (_, ann, _, _) = lettuce_garden()
    written = write_orders(ann, the_round + the_round)
    expect written.status() == 200
    expect write_orders(ann, []).status() == 400
    expect write_orders(ann, List.filled(11, the_round[0])).status() == 400
    bad_steps: List<Text> = [
      `{"do":"uproot","squares":["a1"]}`,
      `{"do":"pick","squares":["a1"]}`,
      `{"do":"weed","squares":["a1","a1"]}`,
      `{"do":"weed","squares":["e1"]}`,
      `{"do":"weed","squares":[]}`,
      `{"do":"water","squares":ALL}`,
      `{"do":"water","squares":ALL,"below":0}`,
      `{"do":"water","squares":ALL,"below":31}`,
      `{"do":"compost","squares":ALL,"below":0}`,
      `{"do":"compost","squares":ALL,"below":61}`,
      `{"do":"plant","crop":"kale","squares":ALL}`,
    ]

    for bad in bad_steps {
      expect write_orders(ann, [the_round[0], bad]).status() == 400
    }

    expect ann.get(anns_orders).body == written.body
  })
}

test "a helper keeps the orders for as much of the week as their loan covers" {
  with_server(() => {
    (steward, ann, bob, cat) = lettuce_garden()
    _ = write_orders(ann, the_round)
    _ = lend(ann, "bob", 9)
    _ = lend(ann, "cat", 3)
    refusal = renew(cat)
    expect refusal.status() == 409 and refusal.text_at("error") == "would_shorten"
    expect keeping(ann.get(anns_orders)) == ("ann", 7)
    end_days(steward, 4)
    expect keeping(renew(bob)) == ("bob", 9)
    end_days(steward, 2)
    _ = ann.delete("/loans/bob")
    expect keeping(ann.get(anns_orders)) is none
    expect bob.get(anns_orders).status() == 403
    end_days(steward, 2)
    _ = lend(ann, "bob", 30)
    expect keeping(ann.get(anns_orders)) == ("bob", 11)
    end_days(steward, 4)
    expect keeping(ann.get(anns_orders)) is none

    runs = "11 bob, 10 bob, 9 bob, 6 bob, 5 bob, 4 ann, 3 ann, 2 ann, 1 ann"
    expect runs_in(ann.get(anns_orders)).join(", ") == runs
    expect steward.delete("/members/bob").status() == 204
    expect runs_in(ann.get(anns_orders)).join(", ") == runs.replace("bob", "A former gardener")
  })
}

test "a short loan is enough to renew orders that have stopped, or would stop on the same day" {
  with_server(() => {
    (steward, ann, bob, cat) = lettuce_garden()
    _ = write_orders(ann, the_round)
    end_days(steward, 4)
    _ = lend(ann, "bob", 3)
    _ = lend(ann, "cat", 1)
    expect keeping(renew(bob)) == ("bob", 7)
    _ = ann.delete("/loans/bob")
    expect keeping(renew(cat)) == ("cat", 5)
  })
}

test "orders run each day for a week, and then stop" {
  with_server(() => {
    (steward, ann, _, _) = lettuce_garden()
    all = named(whole_plot).join(" ")
    expect write_orders(ann, the_round).json_at("log") == "[]"
    expect not ann.get("/plots/0").contains("lettuce")
    end_days(steward, 1)
    expect latest_run(ann)
      == [logged("pick"), logged("plant", all), logged("weed"), logged("water"), logged("compost")]
    end_days(steward, 2)
    expect latest_run(ann)[3]
      == logged("water", "a4 b4 c4 d4 a3 b3 c3 d3", "a1 b1 c1 d1 a2 b2 c2 d2", "no_water")
    end_days(steward, 3)
    expect latest_run(ann)[..2] == [logged("pick", all), logged("plant", all)]
    expect ann.get("/basket").int_at("basket.lettuce") == 132

    end_days(steward, 6)
    (lapsed, plot) = (ann.get(anns_orders), ann.get("/plots/0"))
    expect keeping(lapsed) is none and runs_in(lapsed) == List.filled_by(7, at => "{7 - at} ann")
    for at in whole_plot { expect plot.int_at("squares.{at}.plant.days_left") == 0 }
    expect ann.get("/basket").int_at("basket.lettuce") == 132
  })
}

test "a day ends though its orders pick a crop of which more ripens that day" {
  with_server(() => {
    (steward, ann) = (log_in("sam"), sign_up("ann"))
    define_crop(steward, "lettuce", PlainCrop { ..radish, days_to_ripen: 1 })
    _ = write_orders(ann, the_round + the_round)
    end_days(steward, 3)
    expect ann.get("/basket").int_at("basket.lettuce") == 320
  })
}

test "a helper who calls in once a week brings in a month's harvest" {
  with_server(() => {
    (steward, ann, bob, _) = lettuce_garden()
    _ = write_orders(ann, the_round)
    _ = lend(ann, "bob", 28)
    for today in 1..=28 {
      if today is 8 | 15 | 22 { expect keeping(renew(bob)) == ("bob", today + 6) }
      if today == 10 {
        kill()
        start([])
      }

      end_days(steward, 1)
    }

    expect runs_in(ann.get(anns_orders)).size == 28
    expect ann.get("/basket").json_at("basket") == `{"lettuce":700}`
    expect bob.get("/basket").json_at("basket") == `{}`

    // Three plantings have come since, and a1 was the first of its own.
    entry = ann.get("/diary/{ann.get("/diary?limit=100").text_at("plants.63.id")}")
    expect entry.text_at("square") == "a1" and entry.int_at("planted_on") == 11
    expect entry.int_at("ended_on") == 16 and entry.text_at("picked_by") == "bob"
    expect entry.int_at("harvest") == 10 and entry.contains("bob watered it on 4 days.")

    expect keeping(renew(ann)) == ("ann", 35)
    end_days(steward, 4)
    runs = runs_in(ann.get(anns_orders))
    expect runs.size == 30 and runs[0] == "32 ann" and runs[29] == "3 ann"
  })
}

test "writing orders keeps their log, and removing them doesn't" {
  with_server(() => {
    (steward, ann, bob, _) = lettuce_garden()
    for plot, owner in [ann, bob] { _ = write_orders(owner, the_round, plot) }
    end_days(steward, 1)
    log = ann.get(anns_orders).json_at("log")
    expect write_orders(ann, the_round[..1]).json_at("log") == log
    _ = ann.delete(anns_orders)
    expect write_orders(ann, the_round).json_at("log") == "[]"
    expect runs_in(bob.get("/plots/1/orders")) == ["1 bob"]
  })
}

test "orders use the cans and scoops that work by hand has left" {
  with_server(() => {
    (steward, ann, _, _) = lettuce_garden()
    _ = sow(ann, "lettuce", 0, [0, 1, 2, 3])
    _ = tend(ann, "compost", 0, [0])
    _ = tend(ann, "water", 0, [0, 15, 15, 15, 15, 15])
    _ = write_orders(ann, [
      `{"do":"water","squares":["a1","a2","d1","c1","b1"],"below":23}`,
      `{"do":"compost","squares":["a1","b1"],"below":45}`,
    ])

    end_days(steward, 1)
    expect latest_run(ann)
      == [logged("water", "d1 c1", "b1 a1", "no_water"), logged("compost", "b1")]
  })
}

test "orders miss what a full diary or a missing crop rules out, and do the rest" {
  with_server(() => {
    (steward, ann, _, _) = lettuce_garden()
    for planted in 0..1999 by 16 {
      squares = whole_plot.first_items(1999 - planted)
      _ = sow(ann, "lettuce", 0, squares)
      _ = tend(ann, "uproot", 0, squares)
    }

    _ = write_orders(ann, [
      `{"do":"plant","crop":"lettuce","squares":["b1","a1"]}`,
      `{"do":"water","squares":["a1","b1"],"below":30}`,
    ])

    end_days(steward, 1)
    expect latest_run(ann) == [logged("plant", "b1", "a1", "diary_full"), logged("water", "b1")]
    _ = ann.delete("/diary")
    _ = steward.delete("/crops/lettuce")
    end_days(steward, 1)
    expect latest_run(ann) == [logged("plant", "", "a1", "no_crop"), logged("water", "b1")]
    define_crop(steward, "lettuce", PlainCrop { ..lettuce, full_yield: 50 })
    end_days(steward, 1)
    expect latest_run(ann) == [logged("plant", "a1"), logged("water", "a1 b1")]
    plot = ann.get("/plots/0")
    expect [0, 1].map(at => plot.int_at("squares.{at}.plant.full_yield")) == [50, 10]
  })
}

test "whatever fails, orders run once for each day that ends, by the steward or the clock" {
  with_server(() => {
    (steward, ann) = (steward_with_radish(), sign_up("ann"))
    _ = write_orders(ann, [the_round[0], `{"do":"plant","crop":"radish","squares":["b2"]}`])
    end_days(steward, 2)
    retrying = steward.with_header("idempotency-key", "third day")
    _ = simulate(() => retrying.post("/day/end", ""))
    expect runs_in(ann.get(anns_orders)).size == ann.get("/day").int_at("day") - 1
    expect retrying.post("/day/end", "").int_at("day") == 4
    expect runs_in(ann.get(anns_orders)) == ["3 ann", "2 ann", "1 ann"]
    expect ann.get("/basket").int_at("basket.radish") == 10

    // One day passes while the server is down, and another at midnight.
    kill()
    wait(day * 3)
    start([])
    wait(day)
    expect ann.get("/day").int_at("day") == 6 and runs_in(ann.get(anns_orders)).size == 5
    expect ann.get("/basket").int_at("basket.radish") == 20
    expect ann.get("/diary").int_at("plants.size") == 3
  })
}

test "a harvest is picked once if orders, a hand and a renewal race" {
  with_server(() => {
    (steward, ann, bob) = (steward_with_radish(), sign_up("ann"), sign_up("bob"))
    _ = sow(ann, "radish", 0, [5])
    _ = lend(ann, "bob", 30)
    end_days(steward, 2)
    _ = write_orders(ann, the_round[..1])
    calls = [(steward, "/day/end"), (ann, "/plots/0/pick"), (bob, "/plots/0/orders/renew")]
    replies = simulate(only: [], () => tasks.map_index(3, at => calls[at].0.post(calls[at].1, "")))
    expect replies.all(reply => reply.status() == 200)
    expect ann.get("/basket").int_at("basket.radish") == 10
    expect latest_run(ann)
      == [logged("pick", if replies[1].contains("radish") { "" } else { "b2" })]
    keeper = if replies[2].int_at("last_day") == 9 { "bob" } else { "ann" }
    expect runs_in(ann.get(anns_orders)) == ["3 {keeper}"]
  })
}

// ## Orders against work by hand

type PlainJob = pick | plant | weed | water | compost
type Level = Int where 1 <= it <= 30
type UpToTenDays = Int where 1 <= it <= 10

// A step as it's sent in orders. The tests read it for themselves, so as to do it by hand.
data PlainStep { job: PlainJob, crop: Text = "", squares: List<Text> = [], below: Int = 0 }
PlainStep is Json { job as "do" }

// What a random step is made from. Each number stands for a square, and any repeats are dropped.
data RandomStep { job: PlainJob, numbers: [u8; 16], level: Level }

fn RandomStep.written(self) -> Text {
  squares = Set.of(@numbers.map(number => Int(number) % 16)).keys()
  var step = json.object().put("do", @job.name)
  if @job is not :pick { step = step.put("squares", named(squares)) }
  if @job is :plant { step = step.put("crop", "lettuce") }
  if @job is :water { step = step.put("below", @level) }
  if @job is :compost { step = step.put("below", 2 * @level) }
  step.finish()
}

// Does some steps on Ann's plot by ordinary requests, and returns what a log would say of them.
fn do_by_hand(keeper: TestClient, steps: [Text]) -> List<Text> {
  sent = json.decode<List<PlainStep>>(steps_json(steps)) catch _ { panic("these are steps") }
  sent.map(step => step.do_by_hand(keeper))
}

fn PlainStep.do_by_hand(self, keeper: TestClient) -> Text {
  seen = json.decode<List<garden.SquareView>>(keeper.get("/plots/0").json_at("squares")) catch _ {
    panic("the keeper can see the plot")
  }

  listed = @squares.map(name => square_named(name))
  var due = List<Int>()
  match @job {
    :pick => due = whole_plot.filter(at => seen[at].plant?.days_left == 0)
    :plant => due = listed.filter(at => seen[at].plant is none)
    :weed => due = listed.filter(at => seen[at].weeds > 0)
    :water | :compost => for level in 0..@below {
      for at in listed {
        held = if @job is :water { seen[at].water } else { seen[at].nutrient }
        if held == level and (seen[at].plant?.days_left else 0) > 0 { due.push(at) }
      }
    }
  }

  var done = List<Int>(), missed = List<Int>(), why: Text? = none
  for at in due {
    reply = match @job {
      :pick => keeper.post("/plots/0/pick", "")
      :plant => sow(keeper, @crop, 0, [at])
      else => tend(keeper, @job.name, 0, [at])
    }

    if reply.status() == 200 {
      done.push(at)
    } else {
      missed.push(at)
      why = if reply.status() == 400 { "no_crop" } else { reply.text_at("error") }
    }
  }

  logged(@job.name, named(done).join(" "), named(missed).join(" "), why)
}

type Event =
  | write([RandomStep; 5])
  | renew(by_bob: Bool)
  | lend(UpToTenDays)
  | take_back
  | work(RandomStep)
  | redefine(FewDays)
  | remove_crop
  | end_days(FewDays)

// The plots, baskets and diaries of Ann and Bob, without the diaries' random ids.
fn sights(ann: TestClient, bob: TestClient) -> List<Text> {
  var seen = List<Text>()
  for plot, owner in [ann, bob] {
    seen.extend([owner.get("/plots/{plot}").body, owner.get("/basket").body])
    for entry in owner.get("/diary?limit=100").json_at("plants").split_text(`"id":`) {
      seen.push(entry.cut(',').1 else entry)
    }
  }

  seen
}

// Plays the events on a new server, and returns each day's run and sights. Without orders, Ann's
// steps are only on paper, and whoever would be their keeper does them by hand.
fn play(events: [Event], has_orders: Bool) -> List<Text> {
  var seen = List<Text>()
  with_server(() => {
    (steward, ann, bob, _) = lettuce_garden()
    define_crop(steward, "cress", PlainCrop { ..rice, reach: 1 })
    _ = sow(bob, "cress", 1, [0])
    var steps = List<Text>(), today = 1, is_bobs = false, kept_until = 0, lent_until = 0
    for event in events {
      match event {
        :write(wanted) => {
          written = wanted.map(step => step.written())
          is_good =
            ann.get("/crops").contains("lettuce") or wanted.all(step => step.job is not :plant)
          if has_orders {
            expect write_orders(ann, written).status() == if is_good { 200 } else { 400 }
          }

          if is_good { (steps, is_bobs, kept_until) = (written, false, today + 6) }
        }
        :renew(by_bob) => {
          last_day = if is_bobs { min(kept_until, lent_until) } else { kept_until }
          status = if by_bob and lent_until < today {
            403
          } else if by_bob and lent_until < last_day {
            409
          } else {
            200
          }

          if has_orders {
            expect renew(if by_bob { bob } else { ann }).status() == status
          }

          if status == 200 { (is_bobs, kept_until) = (by_bob, today + 6) }
        }
        :lend(days) => lent_until = lend(ann, "bob", days).int_at("last_day")
        :take_back => {
          _ = ann.delete("/loans/bob")
          lent_until = 0
        }
        :work(step) => _ = do_by_hand(ann, [step.written()])
        :redefine(days) =>
          define_crop(steward, "lettuce", PlainCrop { ..lettuce, days_to_ripen: days })
        :remove_crop => _ = steward.delete("/crops/lettuce")
        :end_days(days) => for _ in 0..days {
          if not has_orders and today <= kept_until and (not is_bobs or today <= lent_until) {
            seen.append(do_by_hand(if is_bobs { bob } else { ann }, steps))
          }

          end_days(steward, 1)
          if has_orders and runs_in(ann.get(anns_orders)).any(run => run.starts_with("{today} ")) {
            seen.append(latest_run(ann))
          }

          seen.append(sights(ann, bob))
          today += 1
        }
      }
    }

    for plot, owner in [ann, bob] { expect_diary_agrees(owner, plot) }
  })

  seen
}

test "orders leave the garden just as their keeper's requests would have" (
  level: Level,
  events: [Event; 12],
) {
  set_time_limit(2m)

  // Random events seldom get this far by themselves: Bob keeps orders that have a step of each
  // kind.
  numbers: [u8; 16] = [3, 2, 1, 0, 7, 6, 5, 4, 8, 9, 10, 11, 12, 13, 14, 15]
  var round = [RandomStep { job: :pick, numbers, level }; 5]
  for at, job in PlainJob.all { round[at].job = job }
  var all: List<Event> = [:redefine(2), :write(round), :lend(9), :renew(true), :end_days(2)]
  all.extend(events)
  all.push(:end_days(1))

  (by_orders, by_hand) = (play(all, has_orders: true), play(all, has_orders: false))
  for at, sight in by_hand { expect by_orders.get(at) == sight }
  expect by_orders.size == by_hand.size
}

test "a day that the clock ends brings nothing of a neighbor's orders to a plot" {
  var seen = List<Text>()
  for has_orders in [true, false] {
    with_server(() => {
      (steward, ann, bob, _) = lettuce_garden()
      if has_orders { expect write_orders(ann, the_round).status() == 200 }
      expect sow(bob, "lettuce", 1, [0]).status() == 200
      for _ in 0..3 {
        if has_orders {
          wait(day)
        } else {
          _ = do_by_hand(ann, the_round)
          end_days(steward, 1)
        }
      }

      expect bob.get("/day").int_at("day") == 4
      if has_orders {
        expect runs_in(ann.get(anns_orders)) == ["3 ann", "2 ann", "1 ann"]
      }

      plot = bob.get("/plots/1")
      expect plot.int_at("cans") == 8 and plot.int_at("scoops") == 10
      seen.extend([plot.body, ann.get("/plots/0").body])
    })
  }

  expect seen[..2] == seen[2..]
}

// ## Against a plain model

type Member = ann | bob | cat
type Corner = Int where 0 <= it <= 1
type FewDays = Int where 1 <= it <= 3

// The second member is the one whose plot it is, or who is lent to.
type Action =
  | sow(Member, Member, Corner)
  | uproot(Member, Member, Corner)
  | weed(Member, Member)
  | pick(Member, Member)
  | lend(Member, Member, FewDays)
  | take_back(Member, Member)
  | clear_diary(Member)
  | rejoin(Member)
  | redefine(FewDays)
  | end_day
  | crash

// Clover needs nothing, so it always gives its full yield, which is ten for each day of its season.
data Clover { days_left: Int, amount: Int }

data Holding {
  plants: [Clover?; 2] = [none, none],
  basket: Int = 0,
  entries: Int = 0,
  loans: [Int?; 3] = [none, none, none],  // the days left, by helper
}

data Model { holdings: [Holding; 3], season: Int }

// Returns the status that the server should give.
fn Model.apply(edit self, action: Action) -> Int {
  if action is :sow(by, owner, _) | :weed(by, owner) | :pick(by, owner) {
    if by != owner and (@holdings[Int(owner)].loans[Int(by)] else 0) <= 0 { return 403 }
  }

  match action {
    :sow(_, owner, at) => {
      edit holding = @holdings[Int(owner)]
      if holding.plants[at] is not none { return 409 }
      holding.plants[at] = Clover { days_left: @season, amount: 10 * @season }
      holding.entries += 1
    }
    :uproot(by, owner, at) => {
      if by != owner { return 403 }
      if (@holdings[Int(owner)].plants[at]?.days_left else 0) == 0 { return 409 }
      @holdings[Int(owner)].plants[at] = none
    }
    :pick(_, owner) => for at in 0..2 {
      edit holding = @holdings[Int(owner)]
      if holding.plants[at] is some(Clover { days_left: 0, amount }) {
        holding.basket += amount
        holding.plants[at] = none
      }
    }
    :lend(owner, helper, days) => {
      if owner == helper { return 400 }
      @holdings[Int(owner)].loans[Int(helper)] = days
    }
    :take_back(owner, helper) => {
      return if @holdings[Int(owner)].loans[Int(helper)].take() is none { 404 } else { 204 }
    }
    :clear_diary(owner) => {
      edit holding = @holdings[Int(owner)]
      holding.entries = holding.plants.count(plant => plant is not none)
      return 204
    }
    :rejoin(member) => {
      @holdings[Int(member)] = Holding {}
      for edit holding in @holdings { holding.loans[Int(member)] = none }
    }
    :redefine(days) => @season = days
    :end_day => for edit holding in @holdings {
      for edit plant in holding.plants {
        if edit plant is some(clover) { clover.days_left = max(clover.days_left - 1, 0) }
      }

      for edit loan in holding.loans { loan = loan.map(days => days - 1) }
    }
    :weed(_, _) | :crash => {}
  }

  200
}

fn send(action: Action, steward: TestClient, edit gardeners: [TestClient]) -> Reply {
  match action {
    :sow(by, owner, at) => sow(gardeners[Int(by)], "clover", Int(owner), [at])
    :uproot(by, owner, at) => tend(gardeners[Int(by)], "uproot", Int(owner), [at])
    :weed(by, owner) => tend(gardeners[Int(by)], "weed", Int(owner), [0])
    :pick(by, owner) => gardeners[Int(by)].post("/plots/{Int(owner)}/pick", "")
    :lend(owner, helper, days) => lend(gardeners[Int(owner)], helper.name, days)
    :take_back(owner, helper) => gardeners[Int(owner)].delete("/loans/{helper.name}")
    :clear_diary(owner) => gardeners[Int(owner)].delete("/diary")
    :rejoin(member) => {
      expect steward.delete("/members/{member.name}").status() == 204
      gardeners[Int(member)] = sign_up(member.name)
      gardeners[Int(member)].get("/garden")
    }
    :redefine(days) =>
      put_crop(steward, "clover", PlainCrop { days_to_ripen: days, full_yield: 10 * days })
    :end_day => steward.post("/day/end", "")
    :crash => {
      kill()
      start([])
      steward.get("/day")
    }
  }
}

fn expect_holding(gardener: TestClient, number: Int, holding: Holding) {
  plot = gardener.get("/plots/{number}")
  for at, plant in holding.plants {
    if plant is some(clover) {
      expect plot.int_at("squares.{at}.plant.days_left") == clover.days_left
      expect plot.int_at("squares.{at}.plant.full_yield") == clover.amount
    } else {
      expect not plot.json_at("squares.{at}").contains("clover")
    }
  }

  basket = if holding.basket == 0 {
    `{}`
  } else {
    json.object().put("clover", holding.basket).finish()
  }

  expect gardener.get("/basket").json_at("basket") == basket
  expect gardener.get("/diary").int_at("plants.size") == holding.entries
  expect gardener.get("/loans").int_at("lent.size")
    == holding.loans.count(days => (days else 0) > 0)
}

// Random steps seldom get this far by themselves: Bob is Ann's helper, and each has a ripe plant.
const opening: List<Action> = [
  :redefine(1),
  :lend(:ann, :bob, 3),
  :sow(:bob, :ann, 0),
  :sow(:bob, :bob, 0),
  :end_day,
]

test "the server allows, refuses and pays out just as a plain model does" (actions: [Action; 24]) {
  set_time_limit(2m)
  with_server(() => {
    steward = log_in("sam")
    var gardeners = Member.all.map(member => sign_up(member.name))
    var model = Model { holdings: [Holding {}; 3], season: 1 }
    for action in opening + actions {
      expect send(action, steward, edit gardeners).status() == model.apply(action)
      for number, gardener in gardeners { expect_holding(gardener, number, model.holdings[number]) }
    }
  })
}

// ## Privacy

// Anyone can look over the fence, so each of these secrets leaves the garden itself the same in
// both worlds. Bob is Ann's helper, and Cat is her neighbor.
fn with_outsiders(scene: concurrent fn(edit two_worlds.Worlds, TestClient, [TestClient])) {
  two_worlds.run(with_server, worlds => {
    (steward, ann, bob, cat) =
      (steward_with_radish(), sign_up("ann"), sign_up("bob"), sign_up("cat"))
    _ = lend(ann, "bob", 30)
    for plot, gardener in [ann, bob, cat] { _ = sow(gardener, "radish", plot, [5, 6]) }
    end_days(steward, 2)
    for plot, gardener in [ann, bob, cat] { _ = gardener.post("/plots/{plot}/pick", "") }
    scene(edit worlds, ann, [steward, bob, cat, anonymous()])

    // What the others do afterward mustn't show it either.
    _ = sow(bob, "radish", 0, [5])
    _ = sow(cat, "radish", 2, [5])
    end_days(steward, 2)
    expect bob.post("/plots/0/pick", "").json_at("picked") == `{"radish":10}`
    worlds.also_get(["/diary?limit=1"])
  })
}

test "nobody else can tell that Ann's diary has another entry" {
  set_time_limit(5m)
  with_outsiders((worlds, ann, outsiders) => {
    _ = worlds.secretly(owner: ann, outsiders: outsiders, () => {
      _ = sow(ann, "radish", 0, [0])
      _ = tend(ann, "uproot", 0, [0])
      ann.get("/diary")
    })
  })
}

test "nobody else can tell that Ann has cleared her diary" {
  set_time_limit(5m)
  with_outsiders((worlds, ann, outsiders) => {
    _ = worlds.secretly(owner: ann, outsiders: outsiders, () => ann.delete("/diary"))
  })
}

// Has Ann grow and pick a radish while its full yield is `amount`.
fn harvest_of(amount: Int, steward: TestClient, ann: TestClient) -> Reply {
  define_crop(steward, "radish", PlainCrop { ..radish, full_yield: amount })
  _ = sow(ann, "radish", 0, [6])
  define_crop(steward, "radish", radish)
  end_days(steward, 2)
  ann.post("/plots/0/pick", "")
}

test "nobody else can tell how much is in Ann's basket" {
  set_time_limit(5m)
  with_outsiders((worlds, ann, outsiders) => {
    _ = worlds.secretly_either(
      owner: ann,
      outsiders: outsiders,
      () => harvest_of(20, outsiders[0], ann),
      () => harvest_of(70, outsiders[0], ann),
    )
  })
}

// ## Every route

const some_steps: List<Text> = [
  `{"do":"plant","crop":"radish","squares":["c4"]}`,
  `{"do":"weed","squares":ALL}`,
]

// Days end for everyone, and run everyone's orders, so they pass before any gardener's set-up.
fn with_ripe_plots(scene: fn()) {
  with_server(() => {
    steward = steward_with_radish()
    for plot, name in access_test.names {
      owner = sign_up(name)
      _ = sow(owner, "radish", plot, [15])
      _ = write_orders(owner, some_steps, plot)
    }

    end_days(steward, 2)
    scene()
  })
}

fn set_up_gardener(name: Str) -> Customer {
  steward = steward_with_radish()
  (owner, spare) = (log_in(name), log_in(name))
  plot = owner.get("/garden").int_at("your_plot")
  _ = write_orders(owner, the_round[..1] + some_steps, plot)
  _ = owner.post("/plots/{plot}/pick", "")
  define_crop(steward, "leek", PlainCrop { ..radish, days_to_ripen: 120 })
  _ = sow(owner, "leek", plot, [0, 1, 2, 3, 4, 5, 6, 7])
  helper = sign_up("{name}-helper")
  _ = lend(owner, "{name}-helper", 3)
  _ = leave(sign_up("{name}-leaver"), "{name}-leaver")
  Customer {
    people: [owner, helper],
    staff: [steward],
    staff_only: [
      "PUT /crops/:name",
      "DELETE /crops/:name",
      "DELETE /members/:name",
      "POST /day/end",
    ],
    leavers: [(spare, spare.new_request("POST", "/logout", ""))],
  }
}

const open_to_all: List<access_test.Exception> = [
  :shared("GET /crops"),
  :shared("GET /day"),
  :shared("GET /garden"),
  :shared("GET /garden/map"),
  :shared("GET /plots/:plot"),
  :shared_input("PUT /loans/:helper", "helper"),  // A plot can be lent to any member.
  // A plot passes to a newcomer once its owner has left. `State.rules` says who may change one.
  :shared_table("plots"),
]

test "each route keeps gardeners apart" {
  set_time_limit(5m)
  access_test.run(with_ripe_plots, set_up_gardener, open_to_all)
}

test "no sequence of requests breaks a rule" (seed: request_search.Seed) {
  set_time_limit(5m)
  request_search.run(with_ripe_plots, seed, set_up_gardener)
}
