// The rules that every change to the stored data has to follow, in the order that `State.rules`
// tests them. A *tender* of a plot is its owner, or a helper whose loan covers today.
//
// Most rules end in two lines. `keeps_rule` tests the rule at each change, and saves nothing if
// it's broken. The `proved require` after it never runs, but has `stet prove` show that no route or
// job can break the rule. It can't hold the call itself, so the result gets a `kept_` name in
// between. A rule that's given to `guard_rule` is only tested at each change.
part of state

fn ends_day(before: State, after: State) -> Bool { after.day != before.day }

// Whether this change may erase what's `member`'s. They may, and so may a steward, if the change
// leaves them with no account.
fn may_give_up(tx: Tx, member: Str) -> Bool {
  member == tx.user_id or (tx.role >= steward_role and tx.members.get(member) is none)
}

// Whether `rule` holds for each square whose plant has changed. It's given the plot's number, and
// the plant before and after.
fn all_plant_changes(before: State, after: State, rule: fn(Int, Plant?, Plant?) -> Bool) -> Bool {
  after.plots.all_changes(before.plots, (number, old_plot, new_plot) => {
    every square in 0..squares_per_plot {
      was = plant_in(old_plot, square)
      now = plant_in(new_plot, square)
      was == now or rule(number, was, now)
    }
  })
}

fn plant_in(plot: Plot?, square: SquareNumber) -> Plant? { (try plot).squares[square].plant }

// ## The calendar

fn calendar_rules(before: State, after: State, edit tx: Tx) {
  kept_seed =
    tx.keeps_rule("the seed never changes", before.seed is none or after.seed == before.seed)
  proved require kept_seed

  is_clock = tx.user_id == ""
  kept_order_of_days = tx.keeps_rule(
    "days pass one at a time, by the clock or the steward",
    not ends_day(before, after)
      or (after.day == before.day + 1 and (is_clock or tx.role >= steward_role)),
  )
  proved require kept_order_of_days
}

// ## Crops

fn crop_rules(before: State, after: State, edit tx: Tx) {
  is_by_steward = after.crops.all_changes(before.crops, (_, _, _) => tx.role >= steward_role)
  kept_crops = tx.keeps_rule("only the steward defines crops", is_by_steward)
  proved require kept_crops

  tx.guard_rule(
    "there are at most 200 crops",
    after.crops.size() <= 200,
    message: "There are too many crops. Remove one first.",
  )
}

// ## Who holds a plot

fn ownership_rules(before: State, after: State, edit tx: Tx) {
  stays_with_owner = after.plots.all_changes(before.plots, (_, old_plot, new_plot) => {
    new_plot is some(plot) and may_hand_over(tx, from: old_plot?.owner, to: plot.owner)
  })

  kept_owners = tx.keeps_rule(
    "a member takes only a free plot, and keeps it until they give it up or are removed",
    stays_with_owner,
  )
  proved require kept_owners

  no_plant_is_inherited = after.plots.all_changes(before.plots, (_, old_plot, new_plot) => {
    new_plot is not some(plot) or plot.owner == old_plot?.owner or plot.is_unplanted()
  })

  kept_plants_apart = tx.keeps_rule("plants go with their owner", no_plant_is_inherited)
  proved require kept_plants_apart
}

// A member can take a plot that has no owner. Any other has to be given up first.
fn may_hand_over(tx: Tx, from: Text?, to: Text?) -> Bool {
  from == to
    or if from is some(owner) { to is none and may_give_up(tx, owner) } else { to == tx.user_id }
}

// ## The change that ends a day

// day_rules.stet spells these out.
fn day_end_rules(before: State, after: State, edit tx: Tx) {
  // This looks at every plot, since one that a day skipped wouldn't be among the changes.
  every_plot_has_aged = after.plots.size() == before.plots.size()
    and every number in 0..after.plots.size() {
      before.plots.get(number) is some(was)
        and after.plots.get(number) is some(now)
        and is_aged_after_orders(before, after, was, now)
    }

  kept_ages = tx.keeps_rule(
    "a day ages each growing plant, and only orders pick or plant",
    every_plot_has_aged,
  )
  proved require kept_ages

  baskets_match_picking = orders_lost_none(before, after) and orders_made_none(before, after)
  kept_baskets = tx.keeps_rule("a day adds to baskets just what orders pick", baskets_match_picking)
  proved require kept_baskets

  entries_are_continued = after.diaries.all_changes(
    before.diaries,
    ((owner, _), old_entry, new_entry) => {
      new_entry is some(now) and may_follow(old_entry, now, orders_ran(before, after, owner))
    },
  )

  kept_entries =
    tx.keeps_rule("a day adds to entries, and only orders begin or end one", entries_are_continued)
  proved require kept_entries
}

// ## Every change but that one

fn tending_rules(before: State, after: State, edit tx: Tx) {
  is_by_tender = after.plots.all_changes(before.plots, (_, old_plot, new_plot) => {
    match old_plot?.owner {
      some(owner) =>
        before.may_tend(tx.user_id, owner) or (new_plot?.owner is none and may_give_up(tx, owner))
      none => new_plot?.owner == tx.user_id
        or (old_plot is some(was) and new_plot is some(now) and now.is_only_weeded(was))
    }
  })

  kept_tenders = tx.keeps_rule(
    "only tenders change a plot, except to take or weed a vacant one, or remove its owner",
    is_by_tender,
  )
  proved require kept_tenders

  plants_only_come_or_go =
    all_plant_changes(before, after, (_, was, now) => { was is none or was?.id != now?.id })
  kept_standing = tx.keeps_rule("only a day changes a standing plant", plants_only_come_or_go)
  proved require kept_standing

  is_uprooted_by_owner = all_plant_changes(before, after, (number, was, _) => {
    is_growing = was is some(plant) and plant.age < plant.crop.days_to_ripen
    not is_growing or (before.plots.get(number)?.owner is some(owner) and may_give_up(tx, owner))
  })

  kept_growing =
    tx.keeps_rule("only its owner uproots a plant, unless they're removed", is_uprooted_by_owner)
  proved require kept_growing

  new_plants_are_seedlings = all_plant_changes(before, after, (number, _, now) => {
    plant = now else return true
    plant.age == 0
      and after.plots.get(number)?.owner == plant.owner
      and after.crops.get(plant.crop_name) == plant.crop
  })

  kept_seedlings = tx.keeps_rule(
    "a new plant is the owner's seedling of one of the crops",
    new_plants_are_seedlings,
  )
  proved require kept_seedlings
}

// A plot's ripe crop and its owner's basket change by opposite amounts, unless both go with an
// owner who leaves.
fn harvest_rules(before: State, after: State, edit tx: Tx) {
  no_crop_is_lost = after.plots.all_changes(before.plots, (_, old_plot, new_plot) => {
    owner = new_plot?.owner else return true
    (old_plot?.squares else []).all(square => {
      crop_name = square.plant?.crop_name else return true
      gained(before, after, owner, crop_name) == picked_from(old_plot, new_plot, crop_name)
    })
  })

  no_crop_is_made_up = after.baskets.all_changes(
    before.baskets,
    ((owner, crop_name), _, amount) => {
      has_left = may_give_up(tx, owner) and amount is none and after.plot_owned_by(owner) is none
      gain = gained(before, after, owner, crop_name)
      has_left
        or gain == 0
        or (after.plot_owned_by(owner) is some(number)
          and gain == picked_from(before.plots.get(number), after.plots.get(number), crop_name))
    },
  )

  kept_harvest =
    tx.keeps_rule("what's picked goes to the plot's owner", no_crop_is_lost and no_crop_is_made_up)
  proved require kept_harvest
}

// How much of a crop `owner`'s basket has gained.
fn gained(before: State, after: State, owner: Str, crop_name: Str) -> Int {
  after.in_basket(owner, crop_name) - before.in_basket(owner, crop_name)
}

// How much less ripe crop a plot has than it had.
fn picked_from(was: Plot?, now: Plot?, crop_name: Str) -> Int {
  ripe_in(was, crop_name) - ripe_in(now, crop_name)
}

fn writing_rules(before: State, after: State, edit tx: Tx) {
  is_written_by_tender = after.diaries.all_changes(before.diaries, ((owner, _), _, entry) => {
    if entry is none { may_give_up(tx, owner) } else { before.may_tend(tx.user_id, owner) }
  })

  kept_writers = tx.keeps_rule(
    "only tenders write in a diary, and only its owner erases, unless they're removed",
    is_written_by_tender,
  )
  proved require kept_writers

  // Otherwise a helper could erase an entry by writing over it.
  only_endings_change = after.diaries.all_changes(before.diaries, (_, old_entry, new_entry) => {
    was = old_entry else return true
    new_entry is not some(now) or now == Entry { ..was, ending: now.ending }
  })

  kept_past_days =
    tx.keeps_rule("only a day changes an entry, but for its ending", only_endings_change)
  proved require kept_past_days
}

// ## Loans

fn loan_rules(before: State, after: State, edit tx: Tx) {
  // A loan also ends when its owner or its helper goes.
  is_lent_by_owner = after.loans.all_changes(before.loans, ((owner, helper), _, loan) => {
    owner == tx.user_id or (loan is none and (may_give_up(tx, owner) or may_give_up(tx, helper)))
  })

  kept_loans = tx.keeps_rule("only its owner lends a plot", is_lent_by_owner)
  proved require kept_loans
}

// ## What a diary holds

fn diary_rules(before: State, after: State, edit tx: Tx) {
  entries_stay_fair = after.diaries.all_changes(before.diaries, (_, old_entry, new_entry) => {
    new_entry is not some(now) or now.is_fair() or (old_entry is some(was) and not was.is_fair())
  })

  kept_fairness =
    tx.keeps_rule("a diary blames only a need that held the plant back", entries_stay_fair)
  proved require kept_fairness

  // A plant without an entry couldn't be picked, and would stop every day from ending.
  plants_have_entries = all_plant_changes(before, after, (_, _, now) => {
    now is not some(plant) or after.diaries.has((plant.owner, plant.id))
  })

  entries_stay_open = after.diaries.all_changes(before.diaries, ((_, id), old_entry, new_entry) => {
    was = old_entry else return true
    is_open = new_entry is some(now) and now.ending is none
    is_open or plant_in(after.plots.get(was.plot), was.square)?.id != id
  })

  tx.guard_rule(
    "a plant in the ground has an open entry",
    plants_have_entries and entries_stay_open,
  )

  tx.guard_rule(
    "a diary has at most 2,000 plants",
    after.diaries.all_changes(
      before.diaries,
      ((owner, _), _, _) => after.diaries.count_under(owner) <= max_entries,
    ),
    message: "The plot's diary is full. Its owner has to clear it.",
  )
}

// ## Standing orders

fn order_rules(before: State, after: State, edit tx: Tx) {
  steps_are_the_owners = after.orders.all_changes(before.orders, (owner, was, now) => {
    if now is none {
      may_give_up(tx, owner)
    } else {
      owner == tx.user_id or was?.steps == now?.steps
    }
  })

  kept_steps = tx.keeps_rule(
    "only their owner writes or removes orders, unless the owner is removed",
    steps_are_the_owners,
  )
  proved require kept_steps

  is_renewed_by_keeper = after.orders.all_changes(before.orders, (owner, _, now) => {
    renewed = now else return true
    renewed.keeper == tx.user_id
      and renewed.renewed_on == before.day
      and before.may_tend(tx.user_id, owner)
  })

  kept_renewals =
    tx.keeps_rule("a tender renews orders for themselves, from today", is_renewed_by_keeper)
  proved require kept_renewals

  // A run leaves the log with its orders, or to make room for today's.
  runs_were_due = after.runs.all_changes(before.runs, ((owner, run_day), was, now) => {
    run = now else return may_give_up(tx, owner) or orders_ran(before, after, owner)
    due = before.orders.get(owner) else return false
    (ends_day(before, after) and was is none and run_day == before.day)
      and (run.keeper == due.keeper and before.may_tend(run.keeper, owner))
      and before.day <= due.kept_until()
  })

  kept_runs = tx.keeps_rule("orders run as a day ends, for a keeper who may tend", runs_were_due)
  proved require kept_runs
}
