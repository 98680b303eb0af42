// Plays the same days twice, with orders and with work by hand, and compares the gardens.
import json { Json }
import server/scenarios { TestClient, day, wait }
import /src/main { with_server }
import /src/routes/garden
import ./helpers {
  FewDays, PlainCrop, anns_orders, define_crop, end_days, expect_diary_agrees, latest_run, lend,
  lettuce, lettuce_garden, logged, named, renew, rice, runs_in, sow, square_named, steps_json, tend,
  the_round, whole_plot, write_orders,
}

with scenarios

type PlainJob = pick | plant | weed | water | compost
type Level = Int where 1 <= it <= 30
type UpToTenDays = Int where 1 <= it <= 10

// A step as it's sent in orders. The tests read it for themselves, so as to do it by hand.
data PlainStep { job: PlainJob, crop: Text = "", squares: List<Text> = [], below: Int = 0 }
PlainStep is Json { job as "do" }

// What a random step is made from. Each number stands for a square, and any repeats are dropped.
data RandomStep { job: PlainJob, numbers: [u8; 16], level: Level }

fn RandomStep.written(self) -> Text {
  squares = Set.of(@numbers.map(number => Int(number) % 16)).keys()
  var step = json.object().put("do", @job.name)
  if @job is not :pick { step = step.put("squares", named(squares)) }
  if @job is :plant { step = step.put("crop", "lettuce") }
  if @job is :water { step = step.put("below", @level) }
  if @job is :compost { step = step.put("below", 2 * @level) }
  step.finish()
}

// Does some steps on Ann's plot by ordinary requests, and returns what a log would say of them.
fn do_by_hand(keeper: TestClient, steps: [Text]) -> List<Text> {
  sent = json.decode<List<PlainStep>>(steps_json(steps)) catch _ { panic("these are steps") }
  sent.map(step => step.do_by_hand(keeper))
}

fn PlainStep.do_by_hand(self, keeper: TestClient) -> Text {
  seen = json.decode<List<garden.SquareView>>(keeper.get("/plots/0").json_at("squares")) catch _ {
    panic("the keeper can see the plot")
  }

  listed = @squares.map(name => square_named(name))
  var due = List<Int>()
  match @job {
    :pick => due = whole_plot.filter(at => seen[at].plant?.days_left == 0)
    :plant => due = listed.filter(at => seen[at].plant is none)
    :weed => due = listed.filter(at => seen[at].weeds > 0)
    :water | :compost => for level in 0..@below {
      for at in listed {
        held = if @job is :water { seen[at].water } else { seen[at].nutrient }
        if held == level and (seen[at].plant?.days_left else 0) > 0 { due.push(at) }
      }
    }
  }

  var done = List<Int>(), missed = List<Int>(), why: Text? = none
  for at in due {
    reply = match @job {
      :pick => keeper.post("/plots/0/pick", "")
      :plant => sow(keeper, @crop, 0, [at])
      else => tend(keeper, @job.name, 0, [at])
    }

    if reply.status() == 200 {
      done.push(at)
    } else {
      missed.push(at)
      why = if reply.status() == 400 { "no_crop" } else { reply.text_at("error") }
    }
  }

  logged(@job.name, named(done).join(" "), named(missed).join(" "), why)
}

type Event =
  | write([RandomStep; 5])
  | renew(by_bob: Bool)
  | lend(UpToTenDays)
  | take_back
  | work(RandomStep)
  | redefine(FewDays)
  | remove_crop
  | end_days(FewDays)

// The plots, baskets and diaries of Ann and Bob, without the diaries' random ids.
fn sights(ann: TestClient, bob: TestClient) -> List<Text> {
  var seen = List<Text>()
  for plot, owner in [ann, bob] {
    seen.extend([owner.get("/plots/{plot}").body, owner.get("/basket").body])
    for entry in owner.get("/diary?limit=100").json_at("plants").split_text(`"id":`) {
      seen.push(entry.cut(',').1 else entry)
    }
  }

  seen
}

// Plays the events on a new server, and returns each day's run and sights. Without orders, Ann's
// steps are only on paper, and whoever would be their keeper does them by hand.
fn play(events: [Event], has_orders: Bool) -> List<Text> {
  var seen = List<Text>()
  with_server(() => {
    (steward, ann, bob, _) = lettuce_garden()
    define_crop(steward, "cress", PlainCrop { ..rice, reach: 1 })
    _ = sow(bob, "cress", 1, [0])
    var steps = List<Text>(), today = 1, is_bobs = false, kept_until = 0, lent_until = 0
    for event in events {
      match event {
        :write(wanted) => {
          written = wanted.map(step => step.written())
          is_good =
            ann.get("/crops").contains("lettuce") or wanted.all(step => step.job is not :plant)
          if has_orders {
            expect write_orders(ann, written).status() == if is_good { 200 } else { 400 }
          }

          if is_good { (steps, is_bobs, kept_until) = (written, false, today + 6) }
        }
        :renew(by_bob) => {
          last_day = if is_bobs { min(kept_until, lent_until) } else { kept_until }
          status = if by_bob and lent_until < today {
            403
          } else if by_bob and lent_until < last_day {
            409
          } else {
            200
          }

          if has_orders {
            expect renew(if by_bob { bob } else { ann }).status() == status
          }

          if status == 200 { (is_bobs, kept_until) = (by_bob, today + 6) }
        }
        :lend(days) => lent_until = lend(ann, "bob", days).int_at("last_day")
        :take_back => {
          _ = ann.delete("/loans/bob")
          lent_until = 0
        }
        :work(step) => _ = do_by_hand(ann, [step.written()])
        :redefine(days) =>
          define_crop(steward, "lettuce", PlainCrop { ..lettuce, days_to_ripen: days })
        :remove_crop => _ = steward.delete("/crops/lettuce")
        :end_days(days) => for _ in 0..days {
          if not has_orders and today <= kept_until and (not is_bobs or today <= lent_until) {
            seen.append(do_by_hand(if is_bobs { bob } else { ann }, steps))
          }

          end_days(steward, 1)
          if has_orders and runs_in(ann.get(anns_orders)).any(run => run.starts_with("{today} ")) {
            seen.append(latest_run(ann))
          }

          seen.append(sights(ann, bob))
          today += 1
        }
      }
    }

    for plot, owner in [ann, bob] { expect_diary_agrees(owner, plot) }
  })

  seen
}

test "orders leave the garden just as their keeper's requests would have" (
  level: Level,
  events: [Event; 12],
) {
  set_time_limit(2m)

  // Random events seldom get this far by themselves: Bob keeps orders that have a step of each
  // kind.
  numbers: [u8; 16] = [3, 2, 1, 0, 7, 6, 5, 4, 8, 9, 10, 11, 12, 13, 14, 15]
  var round = [RandomStep { job: :pick, numbers, level }; 5]
  for at, job in PlainJob.all { round[at].job = job }
  var all: List<Event> = [:redefine(2), :write(round), :lend(9), :renew(true), :end_days(2)]
  all.extend(events)
  all.push(:end_days(1))

  (by_orders, by_hand) = (play(all, has_orders: true), play(all, has_orders: false))
  for at, sight in by_hand { expect by_orders.get(at) == sight }
  expect by_orders.size == by_hand.size
}

test "a day that the clock ends brings nothing of a neighbor's orders to a plot" {
  var seen = List<Text>()
  for has_orders in [true, false] {
    with_server(() => {
      (steward, ann, bob, _) = lettuce_garden()
      if has_orders { expect write_orders(ann, the_round).status() == 200 }
      expect sow(bob, "lettuce", 1, [0]).status() == 200
      for _ in 0..3 {
        if has_orders {
          wait(day)
        } else {
          _ = do_by_hand(ann, the_round)
          end_days(steward, 1)
        }
      }

      expect bob.get("/day").int_at("day") == 4
      if has_orders {
        expect runs_in(ann.get(anns_orders)) == ["3 ann", "2 ann", "1 ann"]
      }

      plot = bob.get("/plots/1")
      expect plot.int_at("cans") == 8 and plot.int_at("scoops") == 10
      seen.extend([plot.body, ann.get("/plots/0").body])
    })
  }

  expect seen[..2] == seen[2..]
}
