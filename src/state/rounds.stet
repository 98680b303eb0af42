// Keeping standing orders, and running them as a day ends. Each step does what a request by their
// keeper would do.
part of state

// ## Keeping them

// The last day that `owner`'s orders will run as loans now stand, or none if they won't run today.
pub fn State.last_day_of_orders(self, owner: Str, people: Members) -> Int? {
  claim (result is not none) == is_due(self, owner, people)
  claim if result is some(last) {
    is_kept_on(self, owner, last) and not is_kept_on(self, owner, last + 1)
  }

  orders = try @orders.get(owner)

  // Orders outlast their keeper, and an earlier release may have left those of a removed owner.
  if people.get(owner) is none or people.get(orders.keeper) is none { return none }

  var last_day = orders.kept_until()
  if orders.keeper != owner {
    last_day = min(last_day, try @loans.get((owner, orders.keeper))?.last_day)
  }

  if @day <= last_day { last_day } else { none }
}

// Makes `keeper` the keeper of `owner`'s orders, for a week from today.
pub fn State.renew_orders(edit self, owner: Str, keeper: Str, people: Members) {
  promised = @last_day_of_orders(owner, people)
  orders = error.found(@orders.get(owner))
  @orders.put(owner, Orders { ..orders, keeper, renewed_on: @day })

  // A failure undoes the renewal.
  if promised is some(was)
      and not (@last_day_of_orders(owner, people) is some(now) and now >= was) {
    fail error.conflict("Your loan ends before the orders would have.", code: "would_shorten")
  }
}

pub fn State.remove_orders(edit self, owner: Str) {
  @orders.remove(owner)
  _ = @runs.remove_range(:under(owner))
}

// ## Running them

const runs_kept = 30

fn State.run_due_orders(edit self, edit tx: Tx) {
  claim identical(tx.members, old tx.members)
  claim only_orders_tended(old self, self, self, @plots.size())
  claim has_run_up_to(old self, self, @plots.size(), tx.members)

  for number in 0..@plots.size() {
    invariant only_orders_tended(old self, self, self, number)
    invariant has_run_up_to(old self, self, number, old tx.members)

    owner = @plots.get(number)?.owner else continue
    if @last_day_of_orders(owner, tx.members) is not none { @run_orders(edit tx, number, owner) }
  }
}

fn State.run_orders(edit self, edit tx: Tx, number: PlotNumber, owner: Str) {
  proved require @plots.row(number)?.owner == owner
  claim identical(tx.members, old tx.members)
  claim @orders.row(owner) is some(found)
    and has_tended(old self, self, number, owner, found.steps.has(:pick))
    and has_logged(old self, self, owner, found.keeper)
  claim did_orders((old @plots).row(number), @plots.row(number), @orders.row(owner))

  orders = @orders.get(owner) else panic("the caller has found these orders")
  var outcomes = List<Outcome>()
  for at, step in orders.steps {
    // This is what `tending_adds_up` carries from one step to the next.
    invariant has_tended(old self, self, number, owner, orders.steps[..at].has(:pick))
    invariant did_steps((old @plots).row(number), @plots.row(number), orders, at)

    spec so_far = self
    outcomes.push(@do_step(edit tx, number, step, orders.keeper))
    proof tending_adds_up(
      old self,
      so_far,
      self,
      number,
      owner,
      orders.steps[..at].has(:pick),
      step is :pick,
    )
  }

  @log_run(owner, Run { keeper: orders.keeper, outcomes })
}

fn State.log_run(edit self, owner: Str, run: Run) {
  claim has_logged(old self, self, owner, run.keeper)

  if @runs.has((owner, @day)) { panic("nobody has two plots, and a day ends once") }
  earlier = @runs.all().under(owner).keys()
  if earlier.size >= runs_kept { @runs.remove(earlier[0]) }
  @runs.insert((owner, @day), run)
}

fn State.do_step(edit self, edit tx: Tx, number: PlotNumber, step: Step, keeper: Str) -> Outcome {
  claim identical(tx.members, old tx.members)
  claim if (old @plots).row(number)?.owner is some(owner) {
    has_tended(old self, self, number, owner, step is :pick)
  }

  claim did_step((old @plots).row(number), @plots.row(number), step, keeper)

  plot = @plots.get(number) else panic("the caller has found this plot")
  due = step.due_in(plot)
  match step {
    :pick => {
      _ = @pick_plot(number, keeper)
      Outcome(:pick, due, due.size)
    }
    :plant(wanted) => {
      crop = @crops.get(wanted.crop) else return Outcome(:plant, due, 0, :no_crop)
      sown = due.first_items(@room_in_diary(plot.tended_for()))
      @sow(edit tx, number, sown, wanted.crop, crop) catch _ {
        panic("each square is empty, and is listed once")
      }

      Outcome(:plant, due, sown.size, :diary_full)
    }
    :weed(_) => Outcome(:weed, due, @tend_some(number, due, :weed, keeper))
    :water(_) => Outcome(:water, due, @tend_some(number, due, :water, keeper), :no_water)
    :compost(_) => Outcome(:compost, due, @tend_some(number, due, :compost, keeper), :no_compost)
  }
}

// Returns how many of the squares the cans or scoops were enough for.
fn State.tend_some(
  edit self,
  number: PlotNumber,
  squares: [SquareName],
  chore: Chore,
  by: Str,
) -> Size {
  claim if (old @plots).row(number)?.owner is some(owner) {
    has_tended(old self, self, number, owner, false)
  }

  claim (old @plots).row(number) is some(was)
    and @plots.row(number) == was.after_chores(chore, squares, by)

  var plot = @plots.get(number) else panic("the caller has found this plot")
  done = plot.do_chores(chore, squares, by)
  @plots.put(number, plot)
  done
}
