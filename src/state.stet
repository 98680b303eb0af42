// The stored data, and the rules that every change to it has to follow.
part state/days, state/day_proofs, state/day_rules, state/rounds

import error
import server/members { Members }
import server/saved_state { Tx }
import server/store
import ./crops { Crop }
import ./day
import ./diary { Ending, Entry }
import ./hillside { PlotNumber, SquareName, SquareNumber, max_plots, squares_per_plot }
import ./luck { Luck }
import ./orders { Orders, Outcome, Run, Step }
import ./plants { Plant }
import ./plots { Chore, Plot, Square }

pub const steward_role = 1

const max_entries = 2000  // in one diary

pub data PlotIndexes { owner: store.Index<Text> }

pub PlotIndexes is store.Indexes<Int, Plot> {
  fn add_keys(edit self, _number: Int, plot: Plot) {
    if plot.owner is some(owner) { @owner.add_unique(owner) }  // Nobody has two plots.
  }
}

// The right to tend someone else's plot.
pub data Loan { last_day: Size }

pub fn Loan.covers(self, today: Size) -> Bool { today <= @last_day }

pub data LoanIndexes { helper: store.Index<Text> }

pub LoanIndexes is store.Indexes<(Text, Text), Loan> {
  fn add_keys(edit self, key: (Text, Text), _loan: Loan) { @helper.add(key.1) }
}

pub type State {
  pub seed: Int? = none,                               // set at the first start
  pub day: Size = 1,                                   // the day that's under way
  pub crops: store.Table<Text, Crop> = store.Table(),  // by name
  // By number, from 0 with no gaps. A plot is laid out when it's first needed, and never removed.
  pub plots: store.Table<Int, Plot, store.InMemory, PlotIndexes> = store.Table(),
  pub baskets: store.Table<(Text, Text), Size> = store.Table(),  // by owner and crop name
  // By owner and helper. A loan goes with its owner, so a plot's next owner doesn't inherit it.
  pub loans: store.Table<(Text, Text), Loan, store.InMemory, LoanIndexes> = store.Table(),
  pub diaries: store.Table<(Text, Text), Entry> = store.Table(),  // by owner and plant id
  pub orders: store.Table<Text, Orders> = store.Table(),          // by owner
  // The orders' logs, by owner and day.
  pub runs: store.Table<(Text, Int), Run> = store.Table(),
}

pub State is store.Tables

pub const database = saved_state.Database<State>.new()

pub State is saved_state.Stored {
  keeps_members = true
  keeps_jobs = true

  fn rules(before: State, after: State, edit tx: Tx) {
    // A new table won't compile until it's listed here.
    State { seed, day: today, crops, plots, baskets, loans, diaries, orders, runs } = after

    is_steward = tx.role >= steward_role
    kept_seed = tx.keeps_rule("the seed never changes", before.seed is none or seed == before.seed)
    proved require kept_seed

    ends_day = today != before.day
    is_clock = tx.user_id == ""
    kept_days = tx.keeps_rule(
      "days pass one at a time, by the clock or the steward",
      not ends_day or (today == before.day + 1 and (is_clock or is_steward)),
    )
    proved require kept_days

    only_steward = crops.all_changes(before.crops, (_, _, _) => is_steward)
    kept_only_steward = tx.keeps_rule("only the steward defines crops", only_steward)
    proved require kept_only_steward

    tx.guard_rule(
      "there are at most 200 crops",
      crops.size() <= 200,
      message: "There are too many crops. Remove one first.",
    )

    stays_with_owner = plots.all_changes(before.plots, (_, old_plot, new_plot) => {
      new_plot is some(plot) and may_hand_over(tx, from: old_plot?.owner, to: plot.owner)
    })

    kept_stays_with_owner = tx.keeps_rule("nobody's plot is taken from them", stays_with_owner)
    proved require kept_stays_with_owner

    none_inherited = plots.all_changes(before.plots, (_, old_plot, new_plot) => {
      new_plot is not some(plot) or plot.owner == old_plot?.owner or plot.is_unplanted()
    })

    kept_none_inherited = tx.keeps_rule("plants go with their owner", none_inherited)
    proved require kept_none_inherited

    only_tenders = plots.all_changes(before.plots, (_, old_plot, new_plot) => {
      match old_plot?.owner {
        some(owner) =>
          before.may_tend(tx.user_id, owner) or (new_plot?.owner is none and may_give_up(tx, owner))
        none => new_plot?.owner == tx.user_id
          or (old_plot is some(was) and new_plot is some(now) and now.is_only_weeded(was))
      }
    })

    kept_only_tenders =
      tx.keeps_rule("only its owner and their helpers tend a plot", ends_day or only_tenders)
    proved require kept_only_tenders

    stands = ends_day
      or all_plant_changes(before, after, (_, was, now) => { was is none or was?.id != now?.id })

    kept_stands = tx.keeps_rule("only a day changes a standing plant", stands)
    proved require kept_stands

    only_owner_uproots = ends_day or all_plant_changes(before, after, (number, was, _) => {
      is_growing = was is some(plant) and plant.age < plant.crop.days_to_ripen
      not is_growing or (before.plots.get(number)?.owner is some(owner) and may_give_up(tx, owner))
    })

    kept_only_owner_uproots = tx.keeps_rule("only its owner uproots a plant", only_owner_uproots)
    proved require kept_only_owner_uproots

    only_seedlings = ends_day or all_plant_changes(before, after, (number, _, now) => {
      plant = now else return true
      plant.age == 0
        and plots.get(number)?.owner == plant.owner
        and crops.get(plant.crop_name) == plant.crop
    })

    kept_only_seedlings =
      tx.keeps_rule("a new plant is the owner's seedling of one of the crops", only_seedlings)
    proved require kept_only_seedlings

    // This looks at every plot, since one that a day skipped wouldn't be among the changes.
    all_aged = not ends_day
      or (plots.size() == before.plots.size() and every number in 0..plots.size() {
        before.plots.get(number) is some(was)
          and plots.get(number) is some(now)
          and is_aged_after_orders(before, after, was, now)
      })

    kept_all_aged =
      tx.keeps_rule("a day ages each growing plant, and only orders pick or plant", all_aged)
    proved require kept_all_aged

    // Nobody slips some tending into the change that ends a day. Testing this as the server runs
    // would mean working the day out twice.
    if not tx.skips_proof {
      proved require if ends_day { has_passed_day(before, after) }
    }

    none_picked =
      not ends_day or (orders_lost_none(before, after) and orders_made_none(before, after))
    kept_none_picked = tx.keeps_rule("a day adds to baskets just what orders pick", none_picked)
    proved require kept_none_picked

    only_lender = loans.all_changes(before.loans, ((owner, helper), _, loan) => {
      owner == tx.user_id or (loan is none and (may_give_up(tx, owner) or may_give_up(tx, helper)))
    })

    kept_only_lender = tx.keeps_rule("only its owner lends a plot", only_lender)
    proved require kept_only_lender

    // Plants ripen as a day ends, which has its own rule above, and go with an owner who leaves.
    // Otherwise a plot's ripe crop and its owner's basket change by opposite amounts.
    none_lost = ends_day or plots.all_changes(before.plots, (_, old_plot, new_plot) => {
      owner = new_plot?.owner else return true
      (old_plot?.squares else []).all(square => {
        crop_name = square.plant?.crop_name else return true
        gained(before, after, owner, crop_name) == picked_from(old_plot, new_plot, crop_name)
      })
    })

    none_made = ends_day or baskets.all_changes(before.baskets, ((owner, crop_name), _, amount) => {
      has_left = may_give_up(tx, owner) and amount is none and after.plot_owned_by(owner) is none
      gain = gained(before, after, owner, crop_name)
      has_left
        or gain == 0
        or (after.plot_owned_by(owner) is some(number)
          and gain == picked_from(before.plots.get(number), plots.get(number), crop_name))
    })

    kept_harvest = tx.keeps_rule("what's picked goes to the plot's owner", none_lost and none_made)
    proved require kept_harvest

    own_diary = diaries.all_changes(before.diaries, ((owner, _), _, entry) => {
      if entry is none { may_give_up(tx, owner) } else { before.may_tend(tx.user_id, owner) }
    })

    kept_own_diary = tx.keeps_rule(
      "only tenders write in a diary, and only its owner erases",
      ends_day or own_diary,
    )
    proved require kept_own_diary

    // Otherwise a helper could erase an entry by writing over it.
    only_ended = ends_day or diaries.all_changes(before.diaries, (_, old_entry, new_entry) => {
      was = old_entry else return true
      new_entry is not some(now) or now == Entry { ..was, ending: now.ending }
    })

    kept_only_ended = tx.keeps_rule("only a day changes an entry, but for its ending", only_ended)
    proved require kept_only_ended

    entries_stay = not ends_day
      or diaries.all_changes(before.diaries, ((owner, _), old_entry, new_entry) => {
        new_entry is some(now) and may_follow(old_entry, now, orders_ran(before, after, owner))
      })

    kept_entries_stay =
      tx.keeps_rule("a day adds to entries, and only orders begin or end one", entries_stay)
    proved require kept_entries_stay

    is_fair = diaries.all_changes(before.diaries, (_, old_entry, new_entry) => {
      new_entry is not some(now) or now.is_fair() or (old_entry is some(was) and not was.is_fair())
    })

    kept_is_fair = tx.keeps_rule("a diary blames only a need that held the plant back", is_fair)
    proved require kept_is_fair

    // A plant without an entry couldn't be picked, and would stop every day from ending.
    has_entry = all_plant_changes(before, after, (_, _, now) => {
      now is not some(plant) or diaries.has((plant.owner, plant.id))
    })

    keeps_entry = diaries.all_changes(before.diaries, ((_, id), old_entry, new_entry) => {
      was = old_entry else return true
      is_open = new_entry is some(now) and now.ending is none
      is_open or plant_in(plots.get(was.plot), was.square)?.id != id
    })

    tx.guard_rule("a plant in the ground has an open entry", has_entry and keeps_entry)

    tx.guard_rule(
      "a diary has at most 2,000 plants",
      diaries.all_changes(
        before.diaries,
        ((owner, _), _, _) => diaries.count_under(owner) <= max_entries,
      ),
      message: "The plot's diary is full. Its owner has to clear it.",
    )

    own_orders = orders.all_changes(before.orders, (owner, was, now) => {
      if now is none {
        may_give_up(tx, owner)
      } else {
        owner == tx.user_id or was?.steps == now?.steps
      }
    })

    kept_own_orders = tx.keeps_rule("only their owner writes or removes orders", own_orders)
    proved require kept_own_orders

    called_in = orders.all_changes(before.orders, (owner, _, now) => {
      renewed = now else return true
      renewed.keeper == tx.user_id
        and renewed.renewed_on == before.day
        and before.may_tend(tx.user_id, owner)
    })

    kept_called_in = tx.keeps_rule("a tender renews orders for themselves, from today", called_in)
    proved require kept_called_in

    only_kept = runs.all_changes(before.runs, ((owner, run_day), was, now) => {
      run = now else return may_give_up(tx, owner) or orders_ran(before, after, owner)
      due = before.orders.get(owner) else return false
      (ends_day and was is none and run_day == before.day)
        and (run.keeper == due.keeper and before.may_tend(run.keeper, owner))
        and before.day <= due.kept_until()
    })

    kept_only_kept = tx.keeps_rule("orders run as a day ends, for a keeper who may tend", only_kept)
    proved require kept_only_kept
  }
}

// Whether `rule` holds for each square whose plant has changed. It's given the plot's number, and
// the plant before and after.
fn all_plant_changes(before: State, after: State, rule: fn(Int, Plant?, Plant?) -> Bool) -> Bool {
  after.plots.all_changes(before.plots, (number, old_plot, new_plot) => {
    every square in 0..squares_per_plot {
      was = plant_in(old_plot, square)
      now = plant_in(new_plot, square)
      was == now or rule(number, was, now)
    }
  })
}

fn plant_in(plot: Plot?, square: SquareNumber) -> Plant? { (try plot).squares[square].plant }

// Whether this change may erase what's `member`'s. They may, and so may a steward, if the change
// leaves them with no account.
fn may_give_up(tx: Tx, member: Str) -> Bool {
  member == tx.user_id or (tx.role >= steward_role and tx.members.get(member) is none)
}

// A member can take a plot that has no owner. Any other has to be given up first.
fn may_hand_over(tx: Tx, from: Text?, to: Text?) -> Bool {
  from == to
    or if from is some(owner) { to is none and may_give_up(tx, owner) } else { to == tx.user_id }
}

pub fn State.may_tend(self, member: Str, owner: Str) -> Bool {
  // The rules and the routes both call this, so only this claim would notice a mistake in it.
  claim result
    == (member == owner or (@loans.row((owner, member)) is some(loan) and @day <= loan.last_day))

  member == owner or (@loans.get((owner, member)) is some(loan) and loan.covers(@day))
}

// How much of a crop `owner`'s basket has gained.
fn gained(before: State, after: State, owner: Str, crop_name: Str) -> Int {
  after.in_basket(owner, crop_name) - before.in_basket(owner, crop_name)
}

// How much less ripe crop a plot has than it had.
fn picked_from(was: Plot?, now: Plot?, crop_name: Str) -> Int {
  ripe_in(was, crop_name) - ripe_in(now, crop_name)
}

pub fn ripe_in(plot: Plot?, crop_name: Str) -> Int {
  if plot is some(found) { found.squares.sum(square => square.ripe_amount(crop_name)) } else { 0 }
}

// ## Planting

// Puts a seedling in each of these squares, and begins its entry. Fails if a square has a plant.
pub fn State.sow(
  edit self,
  edit tx: Tx,
  number: PlotNumber,
  squares: [SquareName],
  crop_name: Str,
  crop: Crop,
) {
  proved require @crops.row(crop_name) == crop
  claim identical(tx.members, old tx.members)
  claim only_begins_entries(old self, self, (old @plots).row(number)?.owner)
  claim if succeeds {
    only_sows((old @plots).row(number), @plots.row(number), squares, crop_name)
  }

  claim if succeeds {
    (old @plots).row(number)?.owner is some(owner)
      and has_tended(old self, self, number, owner, false)
  }

  claim every other: Text {
    ripe_in(@plots.row(number), other) == ripe_in((old @plots).row(number), other)
  }

  var plot = @plots.get(number) else panic("the caller has found this plot")
  owner = plot.tended_for()
  for square in squares {
    invariant only_sows(@plots.row(number), plot, squares, crop_name)

    seedling = Plant { id: tx.new_id(), owner, crop_name, crop }
    plot.plant(Int(square), seedling)
    @begin_entry(seedling, number, Int(square))
  }

  @plots.put(number, plot)
}

// ## Diaries

// How many more plants `owner`'s diary can take.
fn State.room_in_diary(self, owner: Str) -> Size {
  max(max_entries - @diaries.count_under(owner), 0)
}

fn State.begin_entry(edit self, plant: Plant, plot: PlotNumber, square: SquareNumber) {
  entry = Entry { crop_name: plant.crop_name, crop: plant.crop, plot, square, planted_on: @day }
  @diaries.insert((plant.owner, plant.id), entry)
}

pub fn State.end_entry(edit self, owner: Str, plant_id: Str, ending: Ending) {
  is_found = @diaries.update((owner, plant_id), entry => entry.ending = ending)
  if not is_found { panic("every plant has an entry") }
}

// Whether the diaries are as they were, but for some new, fair entries in `owner`'s.
spec fn only_begins_entries(before: State, after: State, owner: Text?) -> Bool {
  every key: (Text, Text) {
    identical(after.diaries.row(key), before.diaries.row(key))
      or (key.0 == owner
        and before.diaries.row(key) is none
        and after.diaries.row(key) is some(entry)
        and entry.is_fair())
  }
}

// Whether the diaries are as they were, but for the endings of some entries in `owner`'s.
spec fn only_ends_entries(before: State, after: State, owner: Text?) -> Bool {
  every key: (Text, Text) {
    identical(after.diaries.row(key), before.diaries.row(key))
      or (key.0 == owner
        and before.diaries.row(key) is some(was)
        and after.diaries.row(key) is some(now)
        and identical(now, Entry { ..was, ending: now.ending }))
  }
}

// ## Harvest

fn State.in_basket(self, owner: Str, crop_name: Str) -> Size {
  @baskets.get((owner, crop_name)) else 0
}

// Picks every ripe plant, and returns how much of each crop that came to.
pub fn State.pick_plot(edit self, number: PlotNumber, by: Str) -> Map<Text, Int> {
  claim is_picked_up_to(old self, self, number, squares_per_plot)
  claim only_plants_differ((old @plots).row(number), @plots.row(number))
  claim only_ends_entries(old self, self, (old @plots).row(number)?.owner)
  claim only_fills_basket(old self, self, (old @plots).row(number)?.owner)

  claim every crop_name: Text {
    ripe_in((old @plots).row(number), crop_name)
        == ripe_up_to(old self, number, squares_per_plot, crop_name)
      and ripe_in(@plots.row(number), crop_name) == 0
  }

  // What it reports is what the owner's basket gained.
  claim every crop_name: Text {
    (result.get(crop_name) else 0) == ripe_up_to(old self, number, squares_per_plot, crop_name)
  }

  if not @plots.has(number) { panic("the caller has found this plot") }
  var picked = Map<Text, Int>()
  for square in 0..squares_per_plot {
    invariant is_picked_up_to(old self, self, number, square)
    invariant only_plants_differ((old @plots).row(number), @plots.row(number))
    invariant only_ends_entries(old self, self, (old @plots).row(number)?.owner)
    invariant only_fills_basket(old self, self, (old @plots).row(number)?.owner)
    invariant every crop_name: Text {
      (picked.get(crop_name) else 0) == ripe_up_to(old self, number, square, crop_name)
    }

    plant = @pick(number, square, by) else continue
    picked.get_or_insert(plant.crop_name, 0) += plant.harvest()
  }

  picked
}

// Whether the ripe plants in a plot's squares before `end` have gone to its owner's basket, and
// every other plant and basket is as it was.
spec fn is_picked_up_to(before: State, after: State, number: PlotNumber, end: Int) -> Bool {
  was = before.plots.row(number) else return false
  now = after.plots.row(number) else return false
  after.plots.differs_only_at(before.plots, number)
    and now.owner == was.owner
    and (every at in 0..squares_per_plot {
      if at < end
          and was.squares[at].plant is some(plant)
          and plant.age == plant.crop.days_to_ripen {
        now.squares[at].plant is none
      } else {
        now.squares[at].plant == was.squares[at].plant
      }
    })
    and every member: Text, crop_name: Text {
      basket_gain(before, after, member, crop_name)
        == if was.owner == member { ripe_up_to(before, number, end, crop_name) } else { 0 }
    }
}

spec fn only_fills_basket(before: State, after: State, owner: Text?) -> Bool {
  every key: (Text, Text) {
    key.0 == owner or after.baskets.row(key) == before.baskets.row(key)
  }
}

spec fn ripe_up_to(state: State, number: PlotNumber, end: Int, crop_name: Str) -> Int {
  plot = state.plots.row(number) else return 0
  if 0 <= end <= squares_per_plot {
    plot.squares[..end].sum(square => square.ripe_amount(crop_name))
  } else {
    0
  }
}

// If this square's plant is ripe, moves it to the basket of the plot's owner, and returns it.
fn State.pick(edit self, number: PlotNumber, square: SquareNumber, by: Str) -> Plant? {
  // A plant is picked just if it's ripe, and isn't left to be picked a second time.
  spec found = plant_at(old self, number, square)
  claim if found is some(plant) and plant.age == plant.crop.days_to_ripen {
    result == found and plant_at(self, number, square) is none
  } else {
    result is none and plant_at(self, number, square) == found
  }

  // The owner's basket gains its whole harvest, whoever picks it, and no other basket changes.
  claim every member: Text, crop_name: Text {
    @in_basket(member, crop_name) - (old self).in_basket(member, crop_name)
      == if result is some(plant)
          and plant.crop_name == crop_name
          and (old @plots).row(number)?.owner == member {
            plant.harvest()
          } else {
            0
          }
  }

  var plot = @plots.get(number) else panic("the caller has found this plot")
  owner = plot.tended_for()
  plant = try plot.pick(square)
  @plots.put(number, plot)
  @baskets.put((owner, plant.crop_name), @in_basket(owner, plant.crop_name) + plant.harvest())
  @end_entry(owner, plant.id, :picked(by, @day, plant.harvest()))
  plant
}

spec fn plant_at(state: State, number: PlotNumber, square: SquareNumber) -> Plant? {
  (try state.plots.row(number)).squares[square].plant
}

// ## Coming and going

pub fn State.plot_owned_by(self, member: Str) -> Int? { @plots.find(it => it.owner, member)?.0 }

// Gives a newcomer the first vacant plot, or else lays out a new one.
pub fn State.assign_plot(edit self, member: Str) -> PlotNumber {
  for number in 0..max_plots {
    var plot = @plots.get(number) else {
      @plots.insert(number, Plot(member))
      return number
    }

    if plot.owner is none {
      if not plot.is_unplanted() { panic("plants go with their owner") }
      plot.owner = member
      @plots.put(number, plot)
      return number
    }
  }

  fail error.conflict("Every plot is taken.", code: "garden_full")
}

// Whether a member has no plot, basket, diary, orders or log, and no loan either way.
pub spec fn State.has_nothing_of(self, member: Str) -> Bool {
  (every number: Int { @plots.row(number)?.owner != member })
    and (every key: (Text, Text) {
      key.0 != member or (@baskets.row(key) is none and @diaries.row(key) is none)
    })
    and @orders.row(member) is none
    and (every key: (Text, Int) { key.0 != member or @runs.row(key) is none })
    and every key: (Text, Text) {
      (key.0 != member and key.1 != member) or @loans.row(key) is none
    }
}

// Whether each plot is as it was, unless it was `member`'s and is now vacant and bare of plants.
spec fn only_vacates(before: State, after: State, member: Str) -> Bool {
  every number: Int {
    identical(after.plots.row(number), before.plots.row(number))
      or (before.plots.row(number)?.owner == member
        and after.plots.row(number) is some(now)
        and now.owner is none
        and every at in 0..squares_per_plot { now.squares[at].plant is none })
  }
}

pub fn State.remove_member(edit self, member: Str) {
  claim @has_nothing_of(member)
  claim only_vacates(old self, self, member)

  // A new table won't compile until it's listed here.
  State {
    seed: _,
    day: _,
    crops: _,
    plots: _,
    baskets: _,
    loans: _,
    diaries: _,
    orders: _,
    runs: _,
  } = self

  if @plot_owned_by(member) is some(number) { _ = @plots.update(number, plot => plot.vacate()) }
  if @plot_owned_by(member) is not none { panic("nobody has two plots") }
  _ = @baskets.remove_range(:under(member))
  _ = @diaries.remove_range(:under(member))
  @remove_orders(member)
  _ = @loans.remove_range(:under(member))
  for key in @loans.all_with_key(it => it.helper, member).keys() { @loans.remove(key) }
}
