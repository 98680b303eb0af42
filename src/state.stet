// The stored data, and the changes that are made to it. Its rules, days and orders are in state/.
part state/days, state/day_proofs, state/day_rules, state/rounds, state/rules

import error
import server/members { Members }
import server/saved_state { Tx }
import server/store
import ./crops { Crop }
import ./day
import ./diary { Ending, Entry }
import ./hillside { PlotNumber, SquareName, SquareNumber, max_plots, squares_per_plot }
import ./luck { Luck }
import ./orders { Orders, Outcome, Run, Step }
import ./plants { Plant }
import ./plots { Chore, Plot, Square }

pub const steward_role = 1

const max_entries = 2000  // in one diary

pub data PlotIndexes { owner: store.Index<Text> }

pub PlotIndexes is store.Indexes<Int, Plot> {
  fn add_keys(edit self, _number: Int, plot: Plot) {
    if plot.owner is some(owner) { @owner.add_unique(owner) }  // Nobody has two plots.
  }
}

// The right to tend someone else's plot.
pub data Loan { last_day: Size }

pub fn Loan.covers(self, today: Size) -> Bool { today <= @last_day }

pub data LoanIndexes { helper: store.Index<Text> }

pub LoanIndexes is store.Indexes<(Text, Text), Loan> {
  fn add_keys(edit self, key: (Text, Text), _loan: Loan) { @helper.add(key.1) }
}

pub type State {
  pub seed: Int? = none,                               // set at the first start
  pub day: Size = 1,                                   // the day that's under way
  pub crops: store.Table<Text, Crop> = store.Table(),  // by name
  // By number, from 0 with no gaps. A plot is laid out when it's first needed, and never removed.
  pub plots: store.Table<Int, Plot, store.InMemory, PlotIndexes> = store.Table(),
  pub baskets: store.Table<(Text, Text), Size> = store.Table(),  // by owner and crop name
  // By owner and helper. A loan goes with its owner, so a plot's next owner doesn't inherit it.
  pub loans: store.Table<(Text, Text), Loan, store.InMemory, LoanIndexes> = store.Table(),
  pub diaries: store.Table<(Text, Text), Entry> = store.Table(),  // by owner and plant id
  pub orders: store.Table<Text, Orders> = store.Table(),          // by owner
  // The orders' logs, by owner and day.
  pub runs: store.Table<(Text, Int), Run> = store.Table(),
}

pub State is store.Tables

pub const database = saved_state.Database<State>.new()

pub State is saved_state.Stored {
  keeps_members = true
  keeps_jobs = true

  fn rules(before: State, after: State, edit tx: Tx) {
    // A new table won't compile until it's listed here. Give it its rules in state/rules.stet.
    State {
      seed: _,
      day: _,
      crops: _,
      plots: _,
      baskets: _,
      loans: _,
      diaries: _,
      orders: _,
      runs: _,
    } = after

    // The proofs depend on this order. With the loans ahead of the tending, the prover doesn't find
    // that removing a member keeps the rules on plants.
    calendar_rules(before, after, edit tx)
    crop_rules(before, after, edit tx)
    ownership_rules(before, after, edit tx)
    if ends_day(before, after) {
      day_end_rules(before, after, edit tx)

      // Nobody slips some tending into the change that ends a day. Testing this as the server runs
      // would mean working the day out twice. It has to stay in this function, since one with no
      // `proved require` of its own doesn't pass those in its calls on to the routes.
      if not tx.skips_proof {
        proved require has_passed_day(before, after)
      }
    } else {
      tending_rules(before, after, edit tx)
      harvest_rules(before, after, edit tx)
      writing_rules(before, after, edit tx)
    }

    loan_rules(before, after, edit tx)
    diary_rules(before, after, edit tx)
    order_rules(before, after, edit tx)
  }
}

pub fn State.may_tend(self, member: Str, owner: Str) -> Bool {
  // The rules and the routes both call this, so only this claim would notice a mistake in it.
  claim result
    == (member == owner or (@loans.row((owner, member)) is some(loan) and @day <= loan.last_day))

  member == owner or (@loans.get((owner, member)) is some(loan) and loan.covers(@day))
}

// ## Planting

// Puts a seedling in each of these squares, and begins its entry. Fails if a square has a plant.
pub fn State.sow(
  edit self,
  edit tx: Tx,
  number: PlotNumber,
  squares: [SquareName],
  crop_name: Str,
  crop: Crop,
) {
  proved require @crops.row(crop_name) == crop
  claim identical(tx.members, old tx.members)
  claim only_begins_entries(old self, self, (old @plots).row(number)?.owner)
  claim if succeeds {
    only_sows((old @plots).row(number), @plots.row(number), squares, crop_name)
  }

  claim if succeeds {
    (old @plots).row(number)?.owner is some(owner)
      and has_tended(old self, self, number, owner, false)
  }

  claim every other: Text {
    ripe_in(@plots.row(number), other) == ripe_in((old @plots).row(number), other)
  }

  var plot = @plots.get(number) else panic("the caller has found this plot")
  owner = plot.tended_for()
  for square in squares {
    invariant only_sows(@plots.row(number), plot, squares, crop_name)

    seedling = Plant { id: tx.new_id(), owner, crop_name, crop }
    plot.plant(Int(square), seedling)
    @begin_entry(seedling, number, Int(square))
  }

  @plots.put(number, plot)
}

// ## Diaries

// How many more plants `owner`'s diary can take.
fn State.room_in_diary(self, owner: Str) -> Size {
  max(max_entries - @diaries.count_under(owner), 0)
}

fn State.begin_entry(edit self, plant: Plant, plot: PlotNumber, square: SquareNumber) {
  entry = Entry { crop_name: plant.crop_name, crop: plant.crop, plot, square, planted_on: @day }
  @diaries.insert((plant.owner, plant.id), entry)
}

pub fn State.end_entry(edit self, owner: Str, plant_id: Str, ending: Ending) {
  is_found = @diaries.update((owner, plant_id), entry => entry.ending = ending)
  if not is_found { panic("every plant has an entry") }
}

// Whether the diaries are as they were, but for some new, fair entries in `owner`'s.
spec fn only_begins_entries(before: State, after: State, owner: Text?) -> Bool {
  every key: (Text, Text) {
    identical(after.diaries.row(key), before.diaries.row(key))
      or (key.0 == owner
        and before.diaries.row(key) is none
        and after.diaries.row(key) is some(entry)
        and entry.is_fair())
  }
}

// Whether the diaries are as they were, but for the endings of some entries in `owner`'s.
spec fn only_ends_entries(before: State, after: State, owner: Text?) -> Bool {
  every key: (Text, Text) {
    identical(after.diaries.row(key), before.diaries.row(key))
      or (key.0 == owner
        and before.diaries.row(key) is some(was)
        and after.diaries.row(key) is some(now)
        and identical(now, Entry { ..was, ending: now.ending }))
  }
}

// ## Harvest

pub fn ripe_in(plot: Plot?, crop_name: Str) -> Int {
  if plot is some(found) { found.squares.sum(square => square.ripe_amount(crop_name)) } else { 0 }
}

fn State.in_basket(self, owner: Str, crop_name: Str) -> Size {
  @baskets.get((owner, crop_name)) else 0
}

// Picks every ripe plant, and returns how much of each crop that came to.
pub fn State.pick_plot(edit self, number: PlotNumber, by: Str) -> Map<Text, Int> {
  claim is_picked_up_to(old self, self, number, squares_per_plot)
  claim only_plants_differ((old @plots).row(number), @plots.row(number))
  claim only_ends_entries(old self, self, (old @plots).row(number)?.owner)
  claim only_fills_basket(old self, self, (old @plots).row(number)?.owner)

  claim every crop_name: Text {
    ripe_in((old @plots).row(number), crop_name)
        == ripe_up_to(old self, number, squares_per_plot, crop_name)
      and ripe_in(@plots.row(number), crop_name) == 0
  }

  // What it reports is what the owner's basket gained.
  claim every crop_name: Text {
    (result.get(crop_name) else 0) == ripe_up_to(old self, number, squares_per_plot, crop_name)
  }

  if not @plots.has(number) { panic("the caller has found this plot") }
  var picked = Map<Text, Int>()
  for square in 0..squares_per_plot {
    invariant is_picked_up_to(old self, self, number, square)
    invariant only_plants_differ((old @plots).row(number), @plots.row(number))
    invariant only_ends_entries(old self, self, (old @plots).row(number)?.owner)
    invariant only_fills_basket(old self, self, (old @plots).row(number)?.owner)
    invariant every crop_name: Text {
      (picked.get(crop_name) else 0) == ripe_up_to(old self, number, square, crop_name)
    }

    plant = @pick(number, square, by) else continue
    picked.get_or_insert(plant.crop_name, 0) += plant.harvest()
  }

  picked
}

// Whether the ripe plants in a plot's squares before `end` have gone to its owner's basket, and
// every other plant and basket is as it was.
spec fn is_picked_up_to(before: State, after: State, number: PlotNumber, end: Int) -> Bool {
  was = before.plots.row(number) else return false
  now = after.plots.row(number) else return false
  after.plots.differs_only_at(before.plots, number)
    and now.owner == was.owner
    and (every at in 0..squares_per_plot {
      if at < end
          and was.squares[at].plant is some(plant)
          and plant.age == plant.crop.days_to_ripen {
        now.squares[at].plant is none
      } else {
        now.squares[at].plant == was.squares[at].plant
      }
    })
    and every member: Text, crop_name: Text {
      basket_gain(before, after, member, crop_name)
        == if was.owner == member { ripe_up_to(before, number, end, crop_name) } else { 0 }
    }
}

spec fn only_fills_basket(before: State, after: State, owner: Text?) -> Bool {
  every key: (Text, Text) {
    key.0 == owner or after.baskets.row(key) == before.baskets.row(key)
  }
}

spec fn ripe_up_to(state: State, number: PlotNumber, end: Int, crop_name: Str) -> Int {
  plot = state.plots.row(number) else return 0
  if 0 <= end <= squares_per_plot {
    plot.squares[..end].sum(square => square.ripe_amount(crop_name))
  } else {
    0
  }
}

// If this square's plant is ripe, moves it to the basket of the plot's owner, and returns it.
fn State.pick(edit self, number: PlotNumber, square: SquareNumber, by: Str) -> Plant? {
  // A plant is picked just if it's ripe, and isn't left to be picked a second time.
  spec found = plant_at(old self, number, square)
  claim if found is some(plant) and plant.age == plant.crop.days_to_ripen {
    result == found and plant_at(self, number, square) is none
  } else {
    result is none and plant_at(self, number, square) == found
  }

  // The owner's basket gains its whole harvest, whoever picks it, and no other basket changes.
  claim every member: Text, crop_name: Text {
    @in_basket(member, crop_name) - (old self).in_basket(member, crop_name)
      == if result is some(plant)
          and plant.crop_name == crop_name
          and (old @plots).row(number)?.owner == member {
            plant.harvest()
          } else {
            0
          }
  }

  var plot = @plots.get(number) else panic("the caller has found this plot")
  owner = plot.tended_for()
  plant = try plot.pick(square)
  @plots.put(number, plot)
  @baskets.put((owner, plant.crop_name), @in_basket(owner, plant.crop_name) + plant.harvest())
  @end_entry(owner, plant.id, :picked(by, @day, plant.harvest()))
  plant
}

spec fn plant_at(state: State, number: PlotNumber, square: SquareNumber) -> Plant? {
  (try state.plots.row(number)).squares[square].plant
}

// ## Coming and going

pub fn State.plot_owned_by(self, member: Str) -> Int? { @plots.find(it => it.owner, member)?.0 }

// Gives a newcomer the first vacant plot, or else lays out a new one.
pub fn State.assign_plot(edit self, member: Str) -> PlotNumber {
  for number in 0..max_plots {
    var plot = @plots.get(number) else {
      @plots.insert(number, Plot(member))
      return number
    }

    if plot.owner is none {
      if not plot.is_unplanted() { panic("plants go with their owner") }
      plot.owner = member
      @plots.put(number, plot)
      return number
    }
  }

  fail error.conflict("Every plot is taken.", code: "garden_full")
}

// Whether a member has no plot, basket, diary, orders or log, and no loan either way.
pub spec fn State.has_nothing_of(self, member: Str) -> Bool {
  (every number: Int { @plots.row(number)?.owner != member })
    and (every key: (Text, Text) {
      key.0 != member or (@baskets.row(key) is none and @diaries.row(key) is none)
    })
    and @orders.row(member) is none
    and (every key: (Text, Int) { key.0 != member or @runs.row(key) is none })
    and every key: (Text, Text) {
      (key.0 != member and key.1 != member) or @loans.row(key) is none
    }
}

// Whether each plot is as it was, unless it was `member`'s and is now vacant and bare of plants.
spec fn only_vacates(before: State, after: State, member: Str) -> Bool {
  every number: Int {
    identical(after.plots.row(number), before.plots.row(number))
      or (before.plots.row(number)?.owner == member
        and after.plots.row(number) is some(now)
        and now.owner is none
        and every at in 0..squares_per_plot { now.squares[at].plant is none })
  }
}

pub fn State.remove_member(edit self, member: Str) {
  claim @has_nothing_of(member)
  claim only_vacates(old self, self, member)

  // A new table won't compile until it's listed here.
  State {
    seed: _,
    day: _,
    crops: _,
    plots: _,
    baskets: _,
    loans: _,
    diaries: _,
    orders: _,
    runs: _,
  } = self

  if @plot_owned_by(member) is some(number) { _ = @plots.update(number, plot => plot.vacate()) }
  if @plot_owned_by(member) is not none { panic("nobody has two plots") }
  _ = @baskets.remove_range(:under(member))
  _ = @diaries.remove_range(:under(member))
  @remove_orders(member)
  _ = @loans.remove_range(:under(member))
  for key in @loans.all_with_key(it => it.helper, member).keys() { @loans.remove(key) }
}
