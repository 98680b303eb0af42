// What the change that ends a day may do. Each plot gets its own orders, if they run, and then the
// day itself. rules.stet holds every change to this, and day_proofs.stet shows that days.stet and
// rounds.stet meet it.
part of state

// ## Whose orders run

// Whether `owner`'s orders should run today.
spec fn is_due(state: State, owner: Str, people: Members) -> Bool {
  orders = state.orders.row(owner) else return false
  people.get(owner) is not none
    and people.get(orders.keeper) is not none
    and is_kept_on(state, owner, state.day)
}

// Whether `day` is within both the orders' week and any loan that their keeper needs.
spec fn is_kept_on(state: State, owner: Str, day: Int) -> Bool {
  orders = state.orders.row(owner) else return false
  day < orders.renewed_on + 7
    and (orders.keeper == owner
      or (state.loans.row((owner, orders.keeper)) is some(loan) and day <= loan.last_day))
}

// Whether `owner`'s orders ran in a change.
fn orders_ran(before: State, after: State, owner: Text?) -> Bool {
  key = (owner else return false, before.day)
  after.runs.has(key) and not before.runs.has(key)
}

fn orders_picked(before: State, after: State, owner: Text?) -> Bool {
  orders_ran(before, after, owner)
    and before.orders.read(owner else return false, orders => orders.steps.has(:pick)) == true
}

// ## The exact rule, which is only for proofs

// Whether the plots are what one day makes of those in `before`, once each has had its own orders.
// *Dusk* is the moment between the two.
// A rule can only call code that's known to return, which is why this and `did_chore` say
// `returns`.
spec fn has_passed_day(before: State, after: State) -> Bool {
  opaque
  any dusk: State {
    (dusk.seed, dusk.day) == (before.seed, before.day)
      and only_orders_tended(before, dusk, after, before.plots.size())
      and if dusk.next_plots() returns plots { has_plots(after, plots) }
  }
}

// For claims: the plots as they'll be when this day has ended.
fn State.next_plots(self) -> List<Plot> {
  var plots = @plot_list()
  _ = day.pass(edit plots, @luck())
  plots
}

spec fn has_plots(state: State, plots: [Plot]) -> Bool {
  state.plots.size() == plots.size
    and every number in 0..plots.size { state.plots.row(number) == plots[number] }
}

// Whether each plot before `end` for which `after` logs a run is as its own orders leave it at
// dusk, and every other plot is as it was.
spec fn only_orders_tended(before: State, dusk: State, after: State, end: Int) -> Bool {
  every number: Int {
    if 0 <= number < end
        and before.plots.row(number)?.owner is some(owner)
        and orders_ran(before, after, owner) {
      did_orders(before.plots.row(number), dusk.plots.row(number), before.orders.row(owner))
    } else {
      dusk.plots.row(number) == before.plots.row(number)
    }
  }
}

// Whether a plot has had each step of these orders once, in order, and nothing else.
spec fn did_orders(was: Plot?, now: Plot?, orders: Orders?) -> Bool {
  opaque
  orders is some(found) and did_steps(was, now, found, found.steps.size)
}

// The same for their first `count` steps.
spec fn did_steps(was: Plot?, now: Plot?, orders: Orders, count: Int) -> Bool {
  if count <= 0 { return now == was }
  step = orders.steps.get(count - 1) else return false
  any between: Plot? {
    did_steps(was, between, orders, count - 1) and did_step(between, now, step, orders.keeper)
  }
}

spec fn did_step(before: Plot?, after: Plot?, step: Step, keeper: Str) -> Bool {
  opaque
  was = before else return false
  match step {
    :pick => only_picks(before, after)
    :plant(wanted) => only_sows(before, after, wanted.squares, wanted.crop)
    :weed(_) => did_chore(was, after, step, :weed, keeper)
    :water(_) => did_chore(was, after, step, :water, keeper)
    :compost(_) => did_chore(was, after, step, :compost, keeper)
  }
}

spec fn did_chore(was: Plot, now: Plot?, step: Step, chore: Chore, keeper: Str) -> Bool {
  if step.due_in(was) returns due {
    if was.after_chores(chore, due, keeper) returns tended { now == tended }
  }
}

// Whether a plot has lost its ripe plants, and is otherwise as it was.
spec fn only_picks(before: Plot?, after: Plot?) -> Bool {
  was = before else return false
  now = after else return false
  only_plants_differ(before, after) and every at in 0..squares_per_plot {
    is_ripe = was.squares[at].plant is some(plant) and plant.age == plant.crop.days_to_ripen
    now.squares[at].plant == if is_ripe { none } else { was.squares[at].plant }
  }
}

// Whether a plot is as it was, but for seedlings of this crop in listed squares that were empty.
spec fn only_sows(before: Plot?, after: Plot?, listed: [SquareName], crop_name: Str) -> Bool {
  was = before else return false
  now = after else return false
  only_plants_differ(before, after) and every at in 0..squares_per_plot {
    now.squares[at].plant == was.squares[at].plant
      or (was.squares[at].plant is none
        and (any name in listed { Int(name) == at })
        and now.squares[at].plant is some(sown)
        and sown.age == 0
        and sown.crop_name == crop_name)
  }
}

spec fn only_plants_differ(before: Plot?, after: Plot?) -> Bool {
  opaque
  was = before else return false
  now = after else return false
  now == Plot { ..was, squares: now.squares } and every at in 0..squares_per_plot {
    now.squares[at] == Square { ..was.squares[at], plant: now.squares[at].plant }
  }
}

// ## Rules that are cheap enough to test as the server runs

// Whether a plot has the owner and the plants that it had, as any orders and then a day leave them.
fn is_aged_after_orders(before: State, after: State, was: Plot, now: Plot) -> Bool {
  if not orders_ran(before, after, was.owner) { return now.has_plants_aged_from(was) }
  is_picked = orders_picked(before, after, was.owner)
  now.owner == was.owner and every at in 0..squares_per_plot {
    if was.squares[at].plant is some(plant) and not (is_picked and plant.is_ripe()) {
      plants.has_aged_a_day(plant, now.squares[at].plant)
    } else {
      now.squares[at].plant is not some(sown)
        or (sown.age == 1
          and was.owner == sown.owner
          and before.crops.get(sown.crop_name) == sown.crop)
    }
  }
}

// Whether a day may leave an entry like this. Only if its owner's orders ran may it be new, or end.
fn may_follow(earlier: Entry?, now: Entry, has_run: Bool) -> Bool {
  was = earlier else return has_run
  now.continues(was) or (has_run and now.continues(Entry { ..was, ending: now.ending }))
}

// Whether orders that picked added all of their plot's ripe crop to its owner's basket.
fn orders_lost_none(before: State, after: State) -> Bool {
  claim if baskets_show_runs(before, after, before.plots.size()) { result }

  every number in 0..before.plots.size() {
    before.plots.get(number) is not some(was)
      or was.owner is not some(owner)
      or not orders_picked(before, after, owner)
      or was.squares.all(square => {
        square.plant is not some(plant)
          or gained(before, after, owner, plant.crop_name) == ripe_in(was, plant.crop_name)
      })
  }
}

// Whether a basket has changed only by what its owner's orders picked.
fn orders_made_none(before: State, after: State) -> Bool {
  claim if baskets_show_runs(before, after, before.plots.size()) { result }

  after.baskets.all_changes(before.baskets, ((owner, crop_name), _, _) => {
    orders_picked(before, after, owner)
      and before.plot_owned_by(owner) is some(number)
      and gained(before, after, owner, crop_name) == ripe_in(before.plots.get(number), crop_name)
  })
}
