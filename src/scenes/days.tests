// When days end, and the weather that they bring.
import server/scenarios { day, kill, start, wait }
import /src/main { with_server }
import ./helpers { end_days, log_in, sign_up, sow, steward_with_radish }

with scenarios

test "a day ends at midnight, or when the steward says" {
  with_server(() => {
    (steward, ann) = (log_in("sam"), sign_up("ann"))
    wait(14h)
    expect ann.get("/day").int_at("day") == 1
    wait(2h)
    expect ann.get("/day").int_at("day") == 2
    expect ann.post("/day/end", "").status() == 403
    end_days(steward, 1)
    expect ann.get("/day").int_at("day") == 3
  })
}

test "only one day passes while the server is down, and a restart repeats none" {
  with_server(() => {
    ann = sign_up("ann")
    kill()
    wait(day * 5)
    for _ in 0..2 {
      start([])
      wait(1m)
      expect ann.get("/day").int_at("day") == 2
      kill()
    }
  })
}

test "whatever fails, a day ends once, for every plot or for none" {
  with_server(() => {
    (steward, both) = (steward_with_radish(), [sign_up("ann"), sign_up("bob")])
    for plot, gardener in both { _ = sow(gardener, "radish", plot, [5]) }
    retrying = steward.with_header("idempotency-key", "first day")
    _ = simulate(() => retrying.post("/day/end", ""))
    days_passed = steward.get("/day").int_at("day") - 1
    for plot in 0..2 {
      expect steward.get("/plots/{plot}").int_at("squares.5.plant.days_left") == 2 - days_passed
    }

    expect retrying.post("/day/end", "").int_at("day") == 2
  })
}

test "the forecast is the weather that falls" {
  with_server(() => {
    (steward, ann) = (log_in("sam"), sign_up("ann"))
    forecast = ann.get("/day")
    end_days(steward, 1)
    change = forecast.int_at("weather.rain") - forecast.int_at("weather.evaporation")
    expect ann.get("/plots/0").int_at("squares.15.water") == 12 + change

    // Day 5 has a storm, of which a square on the top row keeps 10 and half of the rest.
    end_days(steward, 3)
    plot = ann.get("/plots/0")
    expect plot.int_at("squares.1.weeds") == 0
    wet = plot.int_at("squares.1.water") + ann.get("/day").int_at("weather.rain")
    end_days(steward, 1)
    expect wet > 17 and ann.get("/plots/0").int_at("squares.1.water") == wet - (wet - 10) / 2
  })
}

test "the seed brings the same rain, whatever gardeners do and however days end" {
  is_busy = each(false, true)
  with_server(() => {
    (steward, ann) = (steward_with_radish(), sign_up("ann"))
    for at, rain in [0, 0, 0, 0, 17, 15, 0, 18, 4] {
      today = ann.get("/day")
      expect today.int_at("day") == at + 1 and today.int_at("weather.rain") == rain
      if is_busy {
        expect sow(ann, "radish", 0, [at]).status() == 200
        kill()
        start([])
        wait(day)
      } else {
        end_days(steward, 1)
      }
    }
  })
}
