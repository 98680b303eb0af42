// Running standing orders, as a day ends. Each step does what a request by their keeper would do.
part of state

const runs_kept = 30

fn State.run_due_orders(edit self, edit tx: Tx) {
  for number in 0..@plots.size() {
    owner = @plots.get(number)?.owner else continue
    if @last_day_of_orders(owner, tx.members) is not none { @run_orders(edit tx, number, owner) }
  }
}

fn State.run_orders(edit self, edit tx: Tx, number: PlotNumber, owner: Str) {
  orders = @orders.get(owner) else panic("the caller has found these orders")
  var outcomes = List<Outcome>()
  for step in orders.steps {
    outcomes.push(@do_step(edit tx, number, step, orders.keeper))
  }

  @log_run(owner, Run { keeper: orders.keeper, outcomes })
}

fn State.log_run(edit self, owner: Str, run: Run) {
  earlier = @runs.all().under(owner).keys()
  if earlier.size >= runs_kept { @runs.remove(earlier[0]) }
  @runs.insert((owner, @day), run)
}

fn State.do_step(edit self, edit tx: Tx, number: PlotNumber, step: Step, keeper: Str) -> Outcome {
  due = step.due_in(@plots.get(number) else panic("the caller has found this plot"))
  match step {
    :pick => {
      _ = @pick_plot(number, keeper)
      Outcome(:pick, due, due.size)
    }
    :plant(wanted) => {
      crop = @crops.get(wanted.crop) else return Outcome(:plant, due, 0, :no_crop)
      Outcome(:plant, due, @plant_some(edit tx, number, due, wanted.crop, crop), :diary_full)
    }
    :weed(_) => Outcome(:weed, due, @tend_some(number, due, :weed, keeper))
    :water(_) => Outcome(:water, due, @tend_some(number, due, :water, keeper), :no_water)
    :compost(_) => Outcome(:compost, due, @tend_some(number, due, :compost, keeper), :no_compost)
  }
}

// Plants squares until the diary is full, and returns how many.
fn State.plant_some(
  edit self,
  edit tx: Tx,
  number: PlotNumber,
  squares: [SquareName],
  crop_name: Str,
  crop: Crop,
) -> Size {
  for done, square in squares {
    var plot = @plots.get(number) else panic("the caller has found this plot")
    owner = plot.tended_for()
    if @diaries.count_under(owner) >= max_entries { return done }
    seedling = Plant { id: tx.new_id(), owner, crop_name, crop }
    plot.plant(Int(square), seedling) catch _ { panic("each square is empty, and is listed once") }
    @plots.put(number, plot)
    @begin_entry(seedling, number, Int(square))
  }

  squares.size
}

// Does a chore on squares until the cans or scoops run out, and returns how many.
fn State.tend_some(
  edit self,
  number: PlotNumber,
  squares: [SquareName],
  chore: Chore,
  by: Str,
) -> Size {
  var plot = @plots.get(number) else panic("the caller has found this plot")
  var done = 0
  for square in squares {
    plot.do_chore(chore, Int(square), by) catch _ { break }
    done += 1
  }

  @plots.put(number, plot)
  done
}

// ## For the rules

// Whether `owner`'s orders ran in a change.
fn orders_ran(before: State, after: State, owner: Text?) -> Bool {
  key = (owner else return false, before.day)
  after.runs.has(key) and not before.runs.has(key)
}

fn orders_picked(before: State, after: State, owner: Text?) -> Bool {
  orders_ran(before, after, owner)
    and before.orders.read(owner else return false, orders => orders.steps.has(:pick)) == true
}

// Whether a plot has the owner and the plants that it had, as any orders and then a day leave them.
fn is_a_day_on(before: State, after: State, was: Plot, now: Plot) -> Bool {
  if not orders_ran(before, after, was.owner) { return now.is_a_day_on(was) }
  is_picked = orders_picked(before, after, was.owner)
  now.owner == was.owner and every at in 0..squares_per_plot {
    if was.squares[at].plant is some(plant) and not (is_picked and plant.is_ripe()) {
      plants.is_a_day_on(plant, now.squares[at].plant)
    } else {
      now.squares[at].plant is not some(sown)
        or (sown.age == 1
          and was.owner == sown.owner
          and before.crops.get(sown.crop_name) == sown.crop)
    }
  }
}

// Whether orders that picked added all of their plot's ripe crop to its owner's basket, and no
// basket changed otherwise.
fn only_orders_picked(before: State, after: State) -> Bool {
  none_lost = every number in 0..before.plots.size() {
    was = before.plots.get(number)
    was?.owner is not some(owner)
      or not orders_picked(before, after, owner)
      or (was?.squares else []).all(square => {
        crop_name = square.plant?.crop_name else return true
        gained(before, after, owner, crop_name) == ripe_in(was, crop_name)
      })
  }

  none_lost and after.baskets.all_changes(before.baskets, ((owner, crop_name), _, _) => {
    orders_picked(before, after, owner) and any number in 0..before.plots.size() {
      before.plots.read(number, plot => plot.owner == owner) == true
        and gained(before, after, owner, crop_name) == ripe_in(before.plots.get(number), crop_name)
    }
  })
}
