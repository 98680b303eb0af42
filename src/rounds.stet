// Running standing orders, as a day ends. Each step does what a request by their keeper would do.
part of state

const runs_kept = 30

fn State.run_due_orders(edit self, edit tx: Tx) {
  claim identical(tx.members, old tx.members)
  claim only_orders_tended(old self, self, self, @plots.size())
  claim has_run_up_to(old self, self, @plots.size(), tx.members)

  for number in 0..@plots.size() {
    invariant only_orders_tended(old self, self, self, number)
    invariant has_run_up_to(old self, self, number, old tx.members)

    owner = @plots.get(number)?.owner else continue
    if @last_day_of_orders(owner, tx.members) is not none { @run_orders(edit tx, number, owner) }
  }
}

fn State.run_orders(edit self, edit tx: Tx, number: PlotNumber, owner: Str) {
  proved require @plots.row(number)?.owner == owner
  claim identical(tx.members, old tx.members)
  claim @orders.row(owner) is some(found)
    and has_tended(old self, self, number, owner, found.steps.has(:pick))
    and has_logged(old self, self, owner, found.keeper)
  claim did_orders((old @plots).row(number), @plots.row(number), @orders.row(owner))

  orders = @orders.get(owner) else panic("the caller has found these orders")
  var outcomes = List<Outcome>()
  for at, step in orders.steps {
    // This is what `tending_adds_up` carries from one step to the next.
    invariant has_tended(old self, self, number, owner, orders.steps[..at].has(:pick))
    invariant did_steps((old @plots).row(number), @plots.row(number), orders, at)

    spec so_far = self
    outcomes.push(@do_step(edit tx, number, step, orders.keeper))
    proof tending_adds_up(
      old self,
      so_far,
      self,
      number,
      owner,
      orders.steps[..at].has(:pick),
      step is :pick,
    )
  }

  @log_run(owner, Run { keeper: orders.keeper, outcomes })
}

fn State.log_run(edit self, owner: Str, run: Run) {
  claim has_logged(old self, self, owner, run.keeper)

  if @runs.has((owner, @day)) { panic("nobody has two plots, and a day ends once") }
  earlier = @runs.all().under(owner).keys()
  if earlier.size >= runs_kept { @runs.remove(earlier[0]) }
  @runs.insert((owner, @day), run)
}

fn State.do_step(edit self, edit tx: Tx, number: PlotNumber, step: Step, keeper: Str) -> Outcome {
  claim identical(tx.members, old tx.members)
  claim if (old @plots).row(number)?.owner is some(owner) {
    has_tended(old self, self, number, owner, step is :pick)
  }

  claim did_step((old @plots).row(number), @plots.row(number), step, keeper)

  plot = @plots.get(number) else panic("the caller has found this plot")
  due = step.due_in(plot)
  match step {
    :pick => {
      _ = @pick_plot(number, keeper)
      Outcome(:pick, due, due.size)
    }
    :plant(wanted) => {
      crop = @crops.get(wanted.crop) else return Outcome(:plant, due, 0, :no_crop)
      sown = due.first_items(@room_in_diary(plot.tended_for()))
      @sow(edit tx, number, sown, wanted.crop, crop) catch _ {
        panic("each square is empty, and is listed once")
      }

      Outcome(:plant, due, sown.size, :diary_full)
    }
    :weed(_) => Outcome(:weed, due, @tend_some(number, due, :weed, keeper))
    :water(_) => Outcome(:water, due, @tend_some(number, due, :water, keeper), :no_water)
    :compost(_) => Outcome(:compost, due, @tend_some(number, due, :compost, keeper), :no_compost)
  }
}

// Returns how many of the squares the cans or scoops were enough for.
fn State.tend_some(
  edit self,
  number: PlotNumber,
  squares: [SquareName],
  chore: Chore,
  by: Str,
) -> Size {
  claim if (old @plots).row(number)?.owner is some(owner) {
    has_tended(old self, self, number, owner, false)
  }

  claim (old @plots).row(number) is some(was)
    and @plots.row(number) == was.after_chores(chore, squares, by)

  var plot = @plots.get(number) else panic("the caller has found this plot")
  done = plot.do_chores(chore, squares, by)
  @plots.put(number, plot)
  done
}

// ## For the rules

// Whether `owner`'s orders ran in a change.
fn orders_ran(before: State, after: State, owner: Text?) -> Bool {
  key = (owner else return false, before.day)
  after.runs.has(key) and not before.runs.has(key)
}

fn orders_picked(before: State, after: State, owner: Text?) -> Bool {
  orders_ran(before, after, owner)
    and before.orders.read(owner else return false, orders => orders.steps.has(:pick)) == true
}

// Whether a plot has the owner and the plants that it had, as any orders and then a day leave them.
fn is_aged_after_orders(before: State, after: State, was: Plot, now: Plot) -> Bool {
  if not orders_ran(before, after, was.owner) { return now.has_plants_aged_from(was) }
  is_picked = orders_picked(before, after, was.owner)
  now.owner == was.owner and every at in 0..squares_per_plot {
    if was.squares[at].plant is some(plant) and not (is_picked and plant.is_ripe()) {
      plants.has_aged_a_day(plant, now.squares[at].plant)
    } else {
      now.squares[at].plant is not some(sown)
        or (sown.age == 1
          and was.owner == sown.owner
          and before.crops.get(sown.crop_name) == sown.crop)
    }
  }
}

// Whether a day may leave an entry like this. Only if its owner's orders ran may it be new, or end.
fn may_follow(earlier: Entry?, now: Entry, has_run: Bool) -> Bool {
  was = earlier else return has_run
  now.continues(was) or (has_run and now.continues(Entry { ..was, ending: now.ending }))
}

// Whether orders that picked added all of their plot's ripe crop to its owner's basket.
fn orders_lost_none(before: State, after: State) -> Bool {
  claim if baskets_show_runs(before, after, before.plots.size()) { result }

  every number in 0..before.plots.size() {
    before.plots.get(number) is not some(was)
      or was.owner is not some(owner)
      or not orders_picked(before, after, owner)
      or was.squares.all(square => {
        square.plant is not some(plant)
          or gained(before, after, owner, plant.crop_name) == ripe_in(was, plant.crop_name)
      })
  }
}

// Whether a basket has changed only by what its owner's orders picked.
fn orders_made_none(before: State, after: State) -> Bool {
  claim if baskets_show_runs(before, after, before.plots.size()) { result }

  after.baskets.all_changes(before.baskets, ((owner, crop_name), _, _) => {
    orders_picked(before, after, owner)
      and before.plot_owned_by(owner) is some(number)
      and gained(before, after, owner, crop_name) == ripe_in(before.plots.get(number), crop_name)
  })
}

// ## For claims

// Whether each plot before `end` for which `after` logs a run is as its own orders leave it at
// dusk, and every other plot is as it was.
spec fn only_orders_tended(before: State, dusk: State, after: State, end: Int) -> Bool {
  every number: Int {
    if 0 <= number < end
        and before.plots.row(number)?.owner is some(owner)
        and orders_ran(before, after, owner) {
      did_orders(before.plots.row(number), dusk.plots.row(number), before.orders.row(owner))
    } else {
      dusk.plots.row(number) == before.plots.row(number)
    }
  }
}

// Whether a plot has had each step of these orders once, in order, and nothing else.
spec fn did_orders(was: Plot?, now: Plot?, orders: Orders?) -> Bool {
  opaque
  orders is some(found) and did_steps(was, now, found, found.steps.size)
}

// The same for their first `count` steps.
spec fn did_steps(was: Plot?, now: Plot?, orders: Orders, count: Int) -> Bool {
  if count <= 0 { return now == was }
  step = orders.steps.get(count - 1) else return false
  any between: Plot? {
    did_steps(was, between, orders, count - 1) and did_step(between, now, step, orders.keeper)
  }
}

spec fn did_step(before: Plot?, after: Plot?, step: Step, keeper: Str) -> Bool {
  opaque
  was = before else return false
  match step {
    :pick => only_picks(before, after)
    :plant(wanted) => only_sows(before, after, wanted.squares, wanted.crop)
    :weed(_) => did_chore(was, after, step, :weed, keeper)
    :water(_) => did_chore(was, after, step, :water, keeper)
    :compost(_) => did_chore(was, after, step, :compost, keeper)
  }
}

spec fn did_chore(was: Plot, now: Plot?, step: Step, chore: Chore, keeper: Str) -> Bool {
  if step.due_in(was) returns due {
    if was.after_chores(chore, due, keeper) returns tended { now == tended }
  }
}

// Whether a plot has lost its ripe plants, and is otherwise as it was.
spec fn only_picks(before: Plot?, after: Plot?) -> Bool {
  was = before else return false
  now = after else return false
  only_plants_differ(before, after) and every at in 0..squares_per_plot {
    is_ripe = was.squares[at].plant is some(plant) and plant.age == plant.crop.days_to_ripen
    now.squares[at].plant == if is_ripe { none } else { was.squares[at].plant }
  }
}

// Whether a plot is as it was, but for seedlings of this crop in listed squares that were empty.
spec fn only_sows(before: Plot?, after: Plot?, listed: [SquareName], crop_name: Str) -> Bool {
  was = before else return false
  now = after else return false
  only_plants_differ(before, after) and every at in 0..squares_per_plot {
    now.squares[at].plant == was.squares[at].plant
      or (was.squares[at].plant is none
        and (any name in listed { Int(name) == at })
        and now.squares[at].plant is some(sown)
        and sown.age == 0
        and sown.crop_name == crop_name)
  }
}

spec fn only_plants_differ(before: Plot?, after: Plot?) -> Bool {
  opaque
  was = before else return false
  now = after else return false
  now == Plot { ..was, squares: now.squares } and every at in 0..squares_per_plot {
    now.squares[at] == Square { ..was.squares[at], plant: now.squares[at].plant }
  }
}

spec fn is_due(state: State, owner: Str, people: Members) -> Bool {
  orders = state.orders.row(owner) else return false
  people.get(owner) is not none
    and people.get(orders.keeper) is not none
    and is_kept_on(state, owner, state.day)
}

// Whether `day` is within both the orders' week and any loan that their keeper needs.
spec fn is_kept_on(state: State, owner: Str, day: Int) -> Bool {
  orders = state.orders.row(owner) else return false
  day < orders.renewed_on + 7
    and (orders.keeper == owner
      or (state.loans.row((owner, orders.keeper)) is some(loan) and day <= loan.last_day))
}

// Whether a plot has kept its plants, apart from the ripe ones if it was picked, and any new ones
// are its owner's seedlings of crops that `state` defines.
spec fn is_left_by_orders(was: Plot, now: Plot, is_picked: Bool, state: State) -> Bool {
  now.owner == was.owner and every at in 0..squares_per_plot {
    if was.squares[at].plant is some(plant) and not (is_picked and plant.is_ripe()) {
      now.squares[at].plant == plant
    } else {
      now.squares[at].plant is not some(sown)
        or (sown.age == 0
          and was.owner == sown.owner
          and state.crops.row(sown.crop_name) == sown.crop)
    }
  }
}

spec fn is_begun_or_ended(before: Entry?, after: Entry?) -> Bool {
  now = after else return false
  was = before else return now.is_fair()
  identical(now, Entry { ..was, ending: now.ending })
}

spec fn basket_gain(before: State, after: State, owner: Str, crop_name: Str) -> Int {
  (after.baskets.row((owner, crop_name)) else 0) - (before.baskets.row((owner, crop_name)) else 0)
}

// Whether the plots, baskets and diaries are as some steps on `owner`'s plot may leave them.
spec fn has_tended(
  before: State,
  after: State,
  number: PlotNumber,
  owner: Str,
  is_picked: Bool,
) -> Bool {
  was = before.plots.row(number) else return false
  now = after.plots.row(number) else return false
  after.plots.differs_only_at(before.plots, number)
    and after.plots.size() == before.plots.size()
    and was.owner == owner
    and is_left_by_orders(was, now, is_picked, before)
    and (every member: Text, crop_name: Text {
      if is_picked and member == owner {
        basket_gain(before, after, member, crop_name) == ripe_in(was, crop_name)
      } else {
        after.baskets.row((member, crop_name)) == before.baskets.row((member, crop_name))
      }
    })
    and every key: (Text, Text) {
      identical(after.diaries.row(key), before.diaries.row(key))
        or (key.0 == owner and is_begun_or_ended(before.diaries.row(key), after.diaries.row(key)))
    }
}

// Nothing ripens between steps, so the first pick gets all that was ripe, and a second gets none.
proof fn tending_adds_up(
  start: State,
  middle: State,
  end: State,
  number: PlotNumber,
  owner: Str,
  first_picks: Bool,
  second_picks: Bool,
) {
  require identical(middle.crops, start.crops)
  require has_tended(start, middle, number, owner, first_picks)
  require has_tended(middle, end, number, owner, second_picks)
  claim has_tended(start, end, number, owner, first_picks or second_picks)

  was = start.plots.row(number) else return
  now = middle.plots.row(number) else return
  prove every crop_name: Text {
    ripe_in(now, crop_name) == if first_picks { 0 } else { ripe_in(was, crop_name) }
  }
}

// Whether `owner`'s log has gained a run for today, and at most lost others.
spec fn has_logged(before: State, after: State, owner: Str, keeper: Str) -> Bool {
  before.runs.row((owner, before.day)) is none
    and after.runs.row((owner, before.day))?.keeper == keeper
    and every key: (Text, Int) {
      after.runs.row(key) == before.runs.row(key)
        or (key.0 == owner and (key.1 == before.day or after.runs.row(key) is none))
    }
}

// Whether the orders that are due have run on the plots before `end`, and no others have.
spec fn has_run_up_to(before: State, after: State, end: Int, people: Members) -> Bool {
  logs_show_runs(before, after, end, people)
    and plots_show_runs(before, after, end)
    and baskets_show_runs(before, after, end)
    and diaries_show_runs(before, after)
}

spec fn logs_show_runs(before: State, after: State, end: Int, people: Members) -> Bool {
  (every number in 0..end {
    before.plots.row(number)?.owner is not some(owner)
      or orders_ran(before, after, owner) == is_due(before, owner, people)
  })
    and every key: (Text, Int) {
      after.runs.row(key) == before.runs.row(key)
        or (is_due(before, key.0, people)
          and orders_ran(before, after, key.0)
          and (after.runs.row(key) is not some(run)
            or (key.1 == before.day and before.orders.row(key.0)?.keeper == run.keeper)))
    }
}

spec fn plots_show_runs(before: State, after: State, end: Int) -> Bool {
  after.plots.size() == before.plots.size() and every number: Int {
    if 0 <= number < end
        and before.plots.row(number) is some(was)
        and orders_ran(before, after, was.owner) {
      after.plots.row(number) is some(now)
        and is_left_by_orders(was, now, orders_picked(before, after, was.owner), before)
    } else {
      after.plots.row(number) == before.plots.row(number)
    }
  }
}

spec fn baskets_show_runs(before: State, after: State, end: Int) -> Bool {
  opaque
  (every number in 0..end {
    before.plots.row(number)?.owner is not some(owner)
      or not orders_picked(before, after, owner)
      or every crop_name: Text {
        basket_gain(before, after, owner, crop_name) == ripe_in(before.plots.row(number), crop_name)
      }
  })
    and every owner: Text, crop_name: Text {
      after.baskets.row((owner, crop_name)) == before.baskets.row((owner, crop_name))
        or (orders_picked(before, after, owner)
          and any number in 0..end { before.plots.row(number)?.owner == owner })
    }
}

spec fn diaries_show_runs(before: State, after: State) -> Bool {
  every key: (Text, Text) {
    identical(after.diaries.row(key), before.diaries.row(key))
      or (orders_ran(before, after, key.0)
        and is_begun_or_ended(before.diaries.row(key), after.diaries.row(key)))
  }
}

proof fn plot_follows_the_rule(before: State, after: State, was: Plot, at_dusk: Plot, now: Plot) {
  require orders_ran(before, after, was.owner)
  require is_left_by_orders(was, at_dusk, orders_picked(before, after, was.owner), before)
  require now.has_plants_aged_from(at_dusk)
  claim is_aged_after_orders(before, after, was, now)
}
