// The terms and lemmas that carry a proof from each step of some orders up to the whole day.
// Nothing here is a rule of the game, or runs. For the rules, see day_rules.stet.
part of state

// ## One plot's orders

// Whether the plots, baskets and diaries are as some steps on `owner`'s plot may leave them.
spec fn has_tended(
  before: State,
  after: State,
  number: PlotNumber,
  owner: Str,
  is_picked: Bool,
) -> Bool {
  was = before.plots.row(number) else return false
  now = after.plots.row(number) else return false
  after.plots.differs_only_at(before.plots, number)
    and after.plots.size() == before.plots.size()
    and was.owner == owner
    and is_left_by_orders(was, now, is_picked, before)
    and (every member: Text, crop_name: Text {
      if is_picked and member == owner {
        basket_gain(before, after, member, crop_name) == ripe_in(was, crop_name)
      } else {
        after.baskets.row((member, crop_name)) == before.baskets.row((member, crop_name))
      }
    })
    and every key: (Text, Text) {
      identical(after.diaries.row(key), before.diaries.row(key))
        or (key.0 == owner and is_begun_or_ended(before.diaries.row(key), after.diaries.row(key)))
    }
}

// Whether a plot has kept its plants, apart from the ripe ones if it was picked, and any new ones
// are its owner's seedlings of crops that `state` defines.
spec fn is_left_by_orders(was: Plot, now: Plot, is_picked: Bool, state: State) -> Bool {
  now.owner == was.owner and every at in 0..squares_per_plot {
    if was.squares[at].plant is some(plant) and not (is_picked and plant.is_ripe()) {
      now.squares[at].plant == plant
    } else {
      now.squares[at].plant is not some(sown)
        or (sown.age == 0
          and was.owner == sown.owner
          and state.crops.row(sown.crop_name) == sown.crop)
    }
  }
}

spec fn is_begun_or_ended(before: Entry?, after: Entry?) -> Bool {
  now = after else return false
  was = before else return now.is_fair()
  identical(now, Entry { ..was, ending: now.ending })
}

spec fn basket_gain(before: State, after: State, owner: Str, crop_name: Str) -> Int {
  (after.baskets.row((owner, crop_name)) else 0) - (before.baskets.row((owner, crop_name)) else 0)
}

// Nothing ripens between steps, so the first pick gets all that was ripe, and a second gets none.
proof fn tending_adds_up(
  start: State,
  middle: State,
  end: State,
  number: PlotNumber,
  owner: Str,
  first_picks: Bool,
  second_picks: Bool,
) {
  require identical(middle.crops, start.crops)
  require has_tended(start, middle, number, owner, first_picks)
  require has_tended(middle, end, number, owner, second_picks)
  claim has_tended(start, end, number, owner, first_picks or second_picks)

  was = start.plots.row(number) else return
  now = middle.plots.row(number) else return
  prove every crop_name: Text {
    ripe_in(now, crop_name) == if first_picks { 0 } else { ripe_in(was, crop_name) }
  }
}

// Whether `owner`'s log has gained a run for today, and at most lost others.
spec fn has_logged(before: State, after: State, owner: Str, keeper: Str) -> Bool {
  before.runs.row((owner, before.day)) is none
    and after.runs.row((owner, before.day))?.keeper == keeper
    and every key: (Text, Int) {
      after.runs.row(key) == before.runs.row(key)
        or (key.0 == owner and (key.1 == before.day or after.runs.row(key) is none))
    }
}

// ## Everyone's orders

// Whether the orders that are due have run on the plots before `end`, and no others have.
spec fn has_run_up_to(before: State, after: State, end: Int, people: Members) -> Bool {
  logs_show_runs(before, after, end, people)
    and plots_show_runs(before, after, end)
    and baskets_show_runs(before, after, end)
    and diaries_show_runs(before, after)
}

spec fn logs_show_runs(before: State, after: State, end: Int, people: Members) -> Bool {
  (every number in 0..end {
    before.plots.row(number)?.owner is not some(owner)
      or orders_ran(before, after, owner) == is_due(before, owner, people)
  })
    and every key: (Text, Int) {
      after.runs.row(key) == before.runs.row(key)
        or (is_due(before, key.0, people)
          and orders_ran(before, after, key.0)
          and (after.runs.row(key) is not some(run)
            or (key.1 == before.day and before.orders.row(key.0)?.keeper == run.keeper)))
    }
}

spec fn plots_show_runs(before: State, after: State, end: Int) -> Bool {
  after.plots.size() == before.plots.size() and every number: Int {
    if 0 <= number < end
        and before.plots.row(number) is some(was)
        and orders_ran(before, after, was.owner) {
      after.plots.row(number) is some(now)
        and is_left_by_orders(was, now, orders_picked(before, after, was.owner), before)
    } else {
      after.plots.row(number) == before.plots.row(number)
    }
  }
}

spec fn baskets_show_runs(before: State, after: State, end: Int) -> Bool {
  opaque
  (every number in 0..end {
    before.plots.row(number)?.owner is not some(owner)
      or not orders_picked(before, after, owner)
      or every crop_name: Text {
        basket_gain(before, after, owner, crop_name) == ripe_in(before.plots.row(number), crop_name)
      }
  })
    and every owner: Text, crop_name: Text {
      after.baskets.row((owner, crop_name)) == before.baskets.row((owner, crop_name))
        or (orders_picked(before, after, owner)
          and any number in 0..end { before.plots.row(number)?.owner == owner })
    }
}

spec fn diaries_show_runs(before: State, after: State) -> Bool {
  every key: (Text, Text) {
    identical(after.diaries.row(key), before.diaries.row(key))
      or (orders_ran(before, after, key.0)
        and is_begun_or_ended(before.diaries.row(key), after.diaries.row(key)))
  }
}

// ## The day itself

spec fn has_same_owners(before: State, after: State) -> Bool {
  every number: Int {
    identical(after.plots.row(number), before.plots.row(number))
      or (before.plots.row(number) is some(was)
        and after.plots.row(number) is some(now)
        and now.owner == was.owner)
  }
}

// Whether the diaries have the same entries, each of which has at most had days added, fairly.
spec fn only_adds_days(before: State, after: State) -> Bool {
  every key: (Text, Text) {
    identical(after.diaries.row(key), before.diaries.row(key))
      or (before.diaries.row(key) is some(was)
        and after.diaries.row(key) is some(now)
        and now.continues(was)
        and (now.is_fair() or not was.is_fair()))
  }
}

proof fn plot_follows_the_rule(before: State, after: State, was: Plot, at_dusk: Plot, now: Plot) {
  require orders_ran(before, after, was.owner)
  require is_left_by_orders(was, at_dusk, orders_picked(before, after, was.owner), before)
  require now.has_plants_aged_from(at_dusk)
  claim is_aged_after_orders(before, after, was, now)
}
