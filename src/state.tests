// These tests break each rule in state/rules.stet on purpose. The routes never do, so nothing else
// would notice if a rule were weakened or removed.
import ./diary { Rivalry, Toll }
import ./samples { pumpkin, radish, seedling }

// Returns the rule that `user_id` would break by making this edit.
fn broken_by(before: State, user_id: Str, make_edit: fn(edit State)) -> Text? {
  role = if user_id == "steward" { steward_role } else { 0 }
  var after = copy before, tx = saved_state.fake_tx(user_id, Moment.epoch(), role)
  make_edit(edit after)
  saved_state.run_rules(before, after, edit tx)
  tx.broken_rule.map(broken => "{broken.text()}")
}

// ## Gardens to start from, and edits that several tests make

// Ann has plot 0, and Bob has plot 1.
fn two_neighbors() -> State {
  var state = State {}
  for member in ["ann", "bob"] { _ = state.assign_plot(member) }
  state
}

// Ann has a ripe radish, which is worth 10, and Bob is her helper.
fn ripe_garden() -> State {
  var state = State { ..two_neighbors(), seed: 1 }
  _ = state.plots.update(0, plot => {
    plot.squares[0].plant = Plant { ..seedling("ann", radish), age: 2, growth: 200 }
  })

  state.loans.put(("ann", "bob"), Loan { last_day: 1 })
  state
}

// As `ripe_garden`, and Ann has a pumpkin growing in square 5 too.
fn growing_garden() -> State {
  var state = ripe_garden()
  plant = Plant { ..seedling("ann", pumpkin), id: "pumpkin" }
  _ = state.plots.update(0, plot => plot.plant(5, plant))
  state.begin_entry(plant, 0, 5)
  end_day(edit state)
  state.loans.put(("ann", "bob"), Loan { last_day: 9 })
  state
}

// As `growing_garden`, and Bob keeps Ann's orders, which pick her radish and plant another.
fn garden_with_orders() -> State {
  var state = growing_garden()
  state.begin_entry(seedling("ann", radish), 0, 0)
  state.crops.put("sample", radish)
  planting = Step.plant(orders.Planting { crop: "sample", squares: [:a1] })
  state.orders.put("ann", Orders { steps: [:pick, planting], keeper: "bob", renewed_on: 1 })
  state
}

const blank_entry = Entry { crop_name: "radish", crop: radish, plot: 0, square: 0, planted_on: 1 }

const picking = Orders { steps: [:pick], keeper: "ann", renewed_on: 1 }

fn end_day(edit state: State) {
  var tx = saved_state.fake_tx("", Moment.epoch())
  state.end_day(edit tx)
}

type Tampering = remove | rename | give_away | swap_crop | age | overgrow | shrink

// Changes the pumpkin in Ann's plot.
fn tamper(edit state: State, how: Tampering) {
  _ = state.plots.update(0, plot => {
    was = plot.squares[5].plant else panic("the pumpkin is there")
    plot.squares[5].plant = match how {
      :remove => none
      :rename => Plant { ..was, crop_name: "other" }
      :give_away => Plant { ..was, owner: "bob" }
      :swap_crop => Plant { ..was, crop: Crop { ..pumpkin, full_yield: 1 } }
      :age => Plant { ..was, age: was.age + 1 }
      :overgrow => Plant { ..was, age: was.age + 1, growth: was.growth + 100 }
      :shrink => Plant { ..was, growth: 0 }
    }
  })
}

fn sow(edit state: State, square: SquareNumber, plant: Plant) {
  _ = state.plots.update(0, plot => plot.squares[square].plant = plant)
  state.begin_entry(plant, 0, square)
}

fn edit_entry(edit state: State, make_edit: fn(edit Entry)) {
  _ = state.diaries.update(("ann", "pumpkin"), entry => make_edit(edit entry))
}

// A fake `tx` has no members, so `end_day` wouldn't find these due.
fn run_anns_orders(edit state: State) {
  var tx = saved_state.fake_tx("", Moment.epoch())
  state.run_orders(edit tx, 0, "ann")
}

// Returns the rule that's broken by ending a day, and making this edit in the same change.
fn broken_at_dusk(make_edit: fn(edit State)) -> Text? {
  broken_by(growing_garden(), each("", "steward"), state => {
    end_day(edit state)
    make_edit(edit state)
  })
}

// Returns the rule that's broken by running Ann's orders, ending the day and making this edit.
fn broken_by_run(garden: State, make_edit: fn(edit State)) -> Text? {
  broken_by(garden, "", state => {
    run_anns_orders(edit state)
    end_day(edit state)
    make_edit(edit state)
  })
}

// ## The calendar

test "the seed never changes" {
  expect broken_by(State {}, "", state => state.seed = 1) is none
  expect broken_by(State { seed: 1 }, "", state => state.seed = 2) == "the seed never changes"
}

test "days pass one at a time, by the clock or the steward" {
  rule = "days pass one at a time, by the clock or the steward"
  garden = State { ..two_neighbors(), seed: 1 }
  expect broken_by(garden, each("", "steward"), state => end_day(edit state)) is none
  expect broken_by(garden, "ann", state => end_day(edit state)) == rule
  expect broken_by(garden, "", state => state.day = each(0, 3)) == rule
}

// ## Crops

test "only the steward defines crops" {
  expect broken_by(State {}, "steward", state => state.crops.put("radish", radish)) is none
  expect broken_by(State {}, "ann", state => state.crops.put("radish", radish))
    == "only the steward defines crops"
}

test "there are at most 200 crops" {
  var full = State {}
  for number in 0..200 { full.crops.put("crop-{number}", radish) }
  expect broken_by(full, "steward", state => state.crops.remove("crop-0")) is none
  expect broken_by(full, "steward", state => state.crops.put("radish", radish))
    == "There are too many crops. Remove one first."
}

// ## Who holds a plot

test "a member takes only a free plot, and keeps it until they give it up or are removed" {
  rule = "a member takes only a free plot, and keeps it until they give it up or are removed"
  garden = two_neighbors()
  expect broken_by(garden, "cat", state => state.plots.put(2, Plot("cat"))) is none
  expect broken_by(garden, "cat", state => state.plots.put(0, Plot("cat"))) == rule
  expect broken_by(garden, "cat", state => state.plots.put(2, Plot("dan"))) == rule
  expect broken_by(garden, "ann", state => state.plots.remove(0)) == rule
  expect broken_by(garden, "ann", state => _ = state.plots.update(0, plot => plot.vacate())) is none
  expect broken_by(garden, "bob", state => _ = state.plots.update(0, plot => plot.vacate())) == rule
}

test "plants go with their owner" {
  var garden = growing_garden()
  expect broken_by(garden, "ann", state => _ = state.plots.update(0, plot => plot.owner = none))
    == "plants go with their owner"
  _ = garden.plots.update(0, plot => plot.owner = none)
  expect broken_by(garden, "cat", state => _ = state.plots.update(0, plot => plot.owner = "cat"))
    == "plants go with their owner"
}

test "the garden has 120 plots" {
  var state = State {}
  for number in 0..120 { expect state.assign_plot("member {number}") == number }
  expect state.assign_plot("latecomer") fails error.Error { status: 409, .. }
}

test "a member who leaves takes their plants, basket, diary, orders and loans, and nobody else's" {
  var garden = ripe_garden()
  for member in ["ann", "bob"] {
    garden.baskets.put((member, "kale"), 3)
    garden.diaries.put((member, "1"), blank_entry)
    garden.orders.put(member, picking)
    garden.runs.put((member, 1), Run { keeper: "ann", outcomes: [] })
  }

  for helper in ["ann", "cat"] { garden.loans.put(("bob", helper), Loan { last_day: 1 }) }
  expect broken_by(garden, each("ann", "steward"), state => state.remove_member("ann")) is none
  expect broken_by(garden, each("bob", ""), state => state.remove_member("ann")) is not none
  garden.remove_member("ann")
  expect garden.baskets.all().keys() == [("bob", "kale")]
  expect garden.diaries.all().keys() == [("bob", "1")]
  expect garden.orders.all().keys() == ["bob"] and garden.runs.all().keys() == [("bob", 1)]
  expect garden.loans.all().keys() == [("bob", "cat")]
  expect garden.plots.get(0) == Plot { ..Plot("ann"), owner: none }
}

type Holding = plot | basket | diary | orders | log | lent | borrowed

fn State.give(edit self, member: Str, holding: Holding, neighbor: Str) {
  match holding {
    :plot => _ = @assign_plot(member)
    :basket => @baskets.put((member, "kale"), 3)
    :diary => @diaries.put((member, "1"), blank_entry)
    :orders => @orders.put(member, picking)
    :log => @runs.put((member, 1), Run { keeper: member, outcomes: [] })
    :lent => @loans.put((member, neighbor), Loan { last_day: 1 })
    :borrowed => @loans.put((neighbor, member), Loan { last_day: 1 })
  }
}

test "the steward erases nothing of a member's unless their account goes too" {
  var tx = saved_state.fake_tx("steward", Moment.epoch(), steward_role)
  ann = members.add_account(edit tx, "ann", members.no_password(), database).id
  bob = members.add_account(edit tx, "bob", members.no_password(), database).id
  var garden = State {}
  garden.give(ann, each(Holding.all), neighbor: bob)
  var after = copy garden
  after.remove_member(ann)
  saved_state.run_rules(garden, after, edit tx)
  expect tx.broken_rule is not none
}

// ## The change that ends a day

test "a day without orders keeps every plant, and ages each growing one" {
  rule = "a day ages each growing plant, and only orders pick or plant"
  expect broken_at_dusk(_ => {}) is none
  expect broken_at_dusk(state => tamper(edit state, each(Tampering.all))) == rule
}

test "a day skips no plot, and without orders it picks and plants nothing" {
  rule = "a day ages each growing plant, and only orders pick or plant"
  expect broken_by(growing_garden(), "", state => state.day += 1) == rule
  expect broken_at_dusk(state => _ = state.plots.update(0, plot => _ = plot.pick(0))) == rule
  expect broken_at_dusk(state => {
    _ = state.plots.update(1, plot => plot.plant(0, seedling("bob", radish)))
  }) == rule
}

test "a day without orders leaves baskets alone" {
  expect broken_at_dusk(state => state.baskets.put(("ann", "sample"), 1))
    == "a day adds to baskets just what orders pick"
}

test "a day without orders only adds to the entries that there are" {
  rule = "a day adds to entries, and only orders begin or end one"
  expect broken_at_dusk(state => state.diaries.put(("bob", "1"), blank_entry)) == rule
  expect broken_at_dusk(state => state.diaries.remove(("ann", "pumpkin"))) == rule
  expect broken_at_dusk(state => edit_entry(edit state, entry => entry.days.clear())) == rule
  expect broken_at_dusk(state => edit_entry(edit state, entry => entry.days[0].light = 1)) == rule
  expect broken_at_dusk(state => edit_entry(edit state, entry => entry.crop = radish)) == rule
  expect broken_at_dusk(state => edit_entry(edit state, entry => entry.ending = :uprooted(1)))
    == rule
}

test "each day of a plant's life goes in its entry" {
  var garden = State { ..two_neighbors(), seed: 1 }
  plant = seedling("ann", radish)
  _ = garden.plots.update(0, plot => plot.plant(5, plant))
  garden.begin_entry(plant, 0, 5)
  for _ in 0..3 { end_day(edit garden) }
  expect garden.diaries.get(("ann", plant.id))?.days.size == 2
}

test "orders may pick and plant, but a day's other rules still hold on their plot" {
  garden = garden_with_orders()
  expect broken_by_run(garden, _ => {}) is none
  rule = "a day ages each growing plant, and only orders pick or plant"
  expect broken_by_run(garden, state => tamper(edit state, each(Tampering.all))) == rule
  sown = Plant { ..seedling("ann", radish), id: "sown", age: 1 }
  for bad in [
    Plant { ..sown, owner: "bob" },
    Plant { ..sown, age: 2 },
    Plant { ..sown, crop: pumpkin },
  ] {
    expect broken_by_run(garden, state => sow(edit state, 6, bad)) == rule
  }

  expect broken_by_run(garden, state => edit_entry(edit state, entry => entry.days.clear()))
    == "a day adds to entries, and only orders begin or end one"
  expect broken_by_run(garden, state => state.end_entry("ann", "pumpkin", :uprooted(2)))
    == "a plant in the ground has an open entry"
}

test "a day adds to baskets just what orders pick" {
  rule = "a day adds to baskets just what orders pick"
  garden = garden_with_orders()
  expect broken_by_run(garden, state => state.baskets.remove(("ann", "sample"))) == rule
  expect broken_by_run(garden, state => state.baskets.put(("ann", "sample"), each(9, 11))) == rule
  expect broken_by_run(garden, state => state.baskets.put(("ann", "kale"), 10)) == rule
  expect broken_by_run(garden, state => state.baskets.put(("bob", "sample"), 10)) == rule
}

// ## Every change but that one

const tenders_rule =
  "only tenders change a plot, except to take or weed a vacant one, or remove its owner"

fn dry_out(edit state: State, number: Int) {
  _ = state.plots.update(number, plot => plot.squares[0].water = 0)
}

test "only its owner and their helpers tend a plot that has an owner" {
  expect broken_by(two_neighbors(), "ann", state => dry_out(edit state, 0)) is none
  expect broken_by(two_neighbors(), each("bob", "steward", ""), state => dry_out(edit state, 0))
    == tenders_rule
}

type Meddling = weed | water | compost | take_credit | sow_weeds | use_a_can

fn meddle(edit state: State, how: Meddling) {
  _ = state.plots.update(0, plot => {
    plot.squares[0].weeds = none
    match how {
      :weed => {}
      :water => plot.squares[0].water += 1
      :compost => plot.squares[0].nutrient += 1
      :take_credit => plot.squares[0].helps.push(:weeded("bob"))
      :sow_weeds => plot.squares[1].weeds = plots.Weeds { height: 1 }
      :use_a_can => plot.cans -= 1
    }
  })
}

test "others may weed a plot only while it's nobody's, and do nothing else there" {
  var garden = two_neighbors()
  _ = garden.plots.update(0, plot => plot.squares[0].weeds = plots.Weeds { height: 4 })
  (is_vacant, how) = (each(true, false), each(Meddling.all))
  if is_vacant { garden.remove_member("ann") }
  expect broken_by(garden, each("bob", "steward"), state => meddle(edit state, how))
    == if is_vacant and how is :weed { none } else { tenders_rule }
}

test "a helper may tend until the loan's last day is over" {
  var garden = two_neighbors()
  garden.loans.put(("ann", "bob"), Loan { last_day: 1 })
  expect broken_by(garden, "bob", state => dry_out(edit state, 0)) is none
  garden.day = 2
  expect broken_by(garden, "bob", state => dry_out(edit state, 0)) is not none
}

test "only a day changes a standing plant" {
  how = each(Tampering.all.filter(how => how is not :remove))
  expect broken_by(growing_garden(), each("ann", "bob"), state => tamper(edit state, how))
    == "only a day changes a standing plant"
}

test "only its owner uproots a plant, unless they're removed" {
  rule = "only its owner uproots a plant, unless they're removed"
  garden = growing_garden()
  expect broken_by(garden, "ann", state => tamper(edit state, :remove)) is none
  expect broken_by(garden, "bob", state => tamper(edit state, :remove)) == rule
  expect broken_by(garden, "bob", state => sow(edit state, 5, seedling("ann", radish))) == rule
}

test "a new plant is the owner's seedling of one of the crops" {
  var garden = growing_garden()
  garden.crops.put("sample", radish)
  plant = seedling("ann", radish)
  expect broken_by(garden, each("ann", "bob"), state => sow(edit state, 6, plant)) is none
  bad = each(
    Plant { ..plant, owner: "bob" },
    Plant { ..plant, age: 1 },
    Plant { ..plant, crop: pumpkin },
    Plant { ..plant, crop_name: "other" },
  )

  expect broken_by(garden, "bob", state => sow(edit state, 6, bad))
    == "a new plant is the owner's seedling of one of the crops"
}

fn pick_into(edit state: State, member: Str, amount: Size) {
  _ = state.plots.update(0, plot => _ = plot.pick(0))
  state.baskets.put((member, "sample"), amount)
}

test "what's picked goes to the plot's owner" {
  rule = "what's picked goes to the plot's owner"
  garden = ripe_garden()
  expect broken_by(garden, "bob", state => pick_into(edit state, "ann", 10)) is none
  expect broken_by(garden, "bob", state => pick_into(edit state, "bob", 10)) == rule
  expect broken_by(garden, "ann", state => pick_into(edit state, "ann", each(9, 11))) == rule
  expect broken_by(garden, "ann", state => state.baskets.put(("ann", "sample"), 10)) == rule
  expect broken_by(garden, "ann", state => _ = state.plots.update(0, plot => _ = plot.pick(0)))
    == rule
}

test "only tenders write in a diary, and only its owner erases, unless they're removed" {
  rule = "only tenders write in a diary, and only its owner erases, unless they're removed"
  var garden = ripe_garden()
  garden.diaries.put(("ann", "1"), blank_entry)
  expect broken_by(garden, "bob", state => state.diaries.put(("ann", "2"), blank_entry)) is none
  expect broken_by(garden, "cat", state => state.diaries.put(("ann", "2"), blank_entry)) == rule
  expect broken_by(garden, "ann", state => state.diaries.remove(("ann", "1"))) is none
  expect broken_by(garden, "bob", state => state.diaries.remove(("ann", "1"))) == rule
}

test "only a day changes an entry, but for its ending" {
  rule = "only a day changes an entry, but for its ending"
  (garden, tender) = (growing_garden(), each("ann", "bob"))
  expect broken_by(garden, tender, state => state.diaries.put(("ann", "pumpkin"), blank_entry))
    == rule
  expect broken_by(garden, tender, state => edit_entry(edit state, entry => entry.days.clear()))
    == rule
  expect broken_by(garden, tender, state => {
    edit_entry(edit state, entry => entry.helped[:watered("bob")] = 1)
  }) == rule

  expect broken_by(garden, "ann", state => {
    tamper(edit state, :remove)
    state.end_entry("ann", "pumpkin", :uprooted(2))
  }) is none
}

// ## Loans

test "only its owner lends a plot" {
  var garden = two_neighbors()
  garden.loans.put(("ann", "bob"), Loan { last_day: 1 })
  longer = Loan { last_day: 9 }
  expect broken_by(garden, "ann", state => state.loans.put(("ann", "bob"), longer)) is none
  expect broken_by(garden, "bob", state => state.loans.put(("ann", each("bob", "cat")), longer))
    == "only its owner lends a plot"
}

// ## What a diary holds

test "a diary blames only a need that held the plant back" {
  rule = "a diary blames only a need that held the plant back"
  expect broken_at_dusk(state => edit_entry(edit state, entry => entry.stunted[:dry_soil] = 1))
    == rule
  expect broken_at_dusk(state => edit_entry(edit state, entry => {
    entry.rivals[:crop("bob", "kale")] = Rivalry { water: Toll { taken: 1, blamed: 1 } }
  })) == rule

  expect broken_at_dusk(state => edit_entry(edit state, entry => {
    entry.uphill[:crop("bob", "kale")] = Toll { taken: 1, blamed: 1 }
  })) == rule

  unfair = Entry { ..blank_entry, stunted: Map.of_pairs([(:clouds, Size(1))]) }
  expect broken_by(two_neighbors(), "ann", state => state.diaries.put(("ann", "1"), unfair)) == rule
}

test "a plant in the ground has an open entry" {
  rule = "a plant in the ground has an open entry"
  var garden = growing_garden()
  garden.crops.put("sample", radish)
  expect broken_by(garden, "ann", state => state.diaries.remove(("ann", "pumpkin"))) == rule
  expect broken_by(garden, "ann", state => state.end_entry("ann", "pumpkin", :uprooted(2))) == rule
  expect broken_by(garden, "ann", state => {
    _ = state.plots.update(0, plot => plot.plant(6, seedling("ann", radish)))
  }) == rule
}

test "a diary has at most 2,000 plants" {
  var garden = two_neighbors()
  for id in 0..1999 { garden.diaries.put(("ann", "{id}"), blank_entry) }
  expect broken_by(garden, "ann", state => state.diaries.put(("ann", "last"), blank_entry)) is none
  garden.diaries.put(("ann", "last"), blank_entry)
  expect broken_by(garden, "ann", state => state.diaries.put(("ann", "more"), blank_entry))
    == "The plot's diary is full. Its owner has to clear it."
}

// ## Standing orders

test "only their owner writes or removes orders, unless the owner is removed" {
  rule = "only their owner writes or removes orders, unless the owner is removed"
  var garden = ripe_garden()
  by_bob = Orders { ..picking, steps: [:pick, :pick], keeper: "bob" }
  expect broken_by(garden, "ann", state => state.orders.put("ann", picking)) is none
  expect broken_by(garden, "bob", state => state.orders.put("ann", by_bob)) == rule
  garden.orders.put("ann", picking)
  expect broken_by(garden, "bob", state => state.orders.put("ann", by_bob)) == rule
  expect broken_by(garden, "bob", state => state.remove_orders("ann")) == rule
  expect broken_by(garden, "ann", state => state.remove_orders("ann")) is none
}

test "a tender renews orders for themselves, from today" {
  rule = "a tender renews orders for themselves, from today"
  var garden = ripe_garden()
  garden.orders.put("ann", picking)
  (by_bob, by_cat) = (Orders { ..picking, keeper: "bob" }, Orders { ..picking, keeper: "cat" })
  expect broken_by(garden, "bob", state => state.orders.put("ann", by_bob)) is none
  expect broken_by(garden, "ann", state => state.orders.put("ann", by_bob)) == rule
  expect broken_by(garden, "cat", state => state.orders.put("ann", by_cat)) == rule
  postdated = Orders { ..by_bob, renewed_on: 2 }
  expect broken_by(garden, "bob", state => state.orders.put("ann", postdated)) == rule
}

test "orders run as a day ends, for a keeper who may tend" {
  rule = "orders run as a day ends, for a keeper who may tend"
  var garden = garden_with_orders()
  expect broken_by(garden, "bob", state => run_anns_orders(edit state)) == rule
  expect broken_by_run(State { ..copy garden, day: 7 }, _ => {}) is none
  expect broken_by_run(State { ..copy garden, day: 8 }, _ => {}) == rule
  by_ann = Run { keeper: "ann", outcomes: [] }
  expect broken_by_run(garden, state => state.runs.put(("ann", 2), by_ann)) == rule
  garden.loans.remove(("ann", "bob"))
  expect broken_by_run(garden, _ => {}) == rule
}
