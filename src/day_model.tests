// A slow, plain version of a day, from README.md and NOTES.md. It shares only the dice and the
// weather with the real one, and their own tests pin those to the seed.
import random
import server/saved_state
import ./causes { Feeder, Harm, Help }
import ./crops { Crop }
import ./day
import ./diary { Entry }
import ./luck { Luck }
import ./plants { Met, Plant }
import ./plots { Chore, Plot, Square, Weeds }
import ./reports { Report, Taking }
import ./weather { Weather }
import ./wording { Remark }

// A square, with its column and row on the hillside.
data Cell { plot: Size, x: Int, y: Int, square: Square }

fn cells_of(plots: [Plot]) -> List<Cell> {
  var cells = List<Cell>()
  for plot, laid_out in plots {
    for at, square in laid_out.squares {
      cells.push(Cell { plot, x: plot % 3 * 4 + at % 4, y: plot / 3 * 4 + at / 4, square })
    }
  }

  cells
}

// The cells that are at most `steps` from `home`, in reading order.
fn near(cells: [Cell], home: Size, steps: Int) -> List<Size> {
  var found = List<Size>()
  for at, cell in cells {
    if (cell.x - cells[home].x).abs() + (cell.y - cells[home].y).abs() <= steps { found.push(at) }
  }

  found.sorted_by(at => (cells[at].y, cells[at].x))
}

fn growing(cell: Cell) -> Plant? {
  plant = try cell.square.plant
  if plant.age < plant.crop.days_to_ripen { plant } else { none }
}

fn rain(edit cells: [Cell], today: Weather) {
  before = copy cells
  for edit cell in cells {
    wet = cell.square.water + today.rain
    above = before.first_where(other => other.x == cell.x and other.y == cell.y - 1)
    inflow = if above is some(other) { max(other.square.water + today.rain - 10, 0) / 2 } else { 0 }
    cell.square.water = (wet - max(wet - 10, 0) / 2 + inflow - today.evaporation).clamp(0, 30)
    if above is some(other) and inflow > 0 and other.plot != cell.plot {
      cell.square.helps.push(:runoff(other.plot))
    }
  }
}

fn enrich(edit cells: [Cell]) {
  for home in 0..cells.size {
    plant = growing(cells[home]) else continue
    for at in near(cells, home, 1) {
      edit square = cells[at].square
      added = if at == home { 0 } else { min(plant.crop.enriches, 60 - square.nutrient) }
      square.nutrient += added
      if added > 0 { square.helps.push(:enriched(plant.owner, plant.crop_name)) }
    }
  }
}

// Lays the asks end to end, shrinks them to fit, and cuts at whole units.
fn split(available: Int, asks: [Int], roll: Int) -> List<Int> {
  asked = asks.sum()
  if asked <= available { return copy asks }
  cuts = List.filled_by(asks.size + 1, at => (available * asks[..at].sum() + roll % asked) / asked)
  List.filled_by(asks.size, at => cuts[at + 1] - cuts[at])
}

data Eater { name: Feeder, home: Size, reach: List<Size>, water: Int, nutrient: Int }

fn eaters_in(cells: [Cell]) -> List<Eater> {
  var eaters = List<Eater>()
  for home, cell in cells {
    if growing(cell) is some(plant) {
      (name, crop) = (Feeder.crop(plant.owner, plant.crop_name), plant.crop)
      reach = near(cells, home, crop.reach)
      eaters.push(Eater { name, home, reach, water: crop.water, nutrient: crop.nutrient })
    }

    if cell.square.weeds is some(weeds) {
      (name, need) = (Feeder.weeds(cell.plot, weeds.seeded_from), weeds.height / 2)
      eaters.push(Eater { name, home, reach: [home], water: need, nutrient: need })
    }
  }

  eaters
}

// What each eater takes from each cell.
fn meals(soil: [Int], eaters: [Eater], need: fn(Eater) -> Int, luck: Luck) -> List<List<Int>> {
  var units = List.filled(eaters.size, List<Int>.filled(soil.size, 0))
  for who, eater in eaters {
    asks = split(need(eater), eater.reach.map(at => soil[at]), luck.roll(:roots, eater.home))
    for nth, at in eater.reach { units[who][at] = asks[nth] }
  }

  for at, held in soil {
    for who, given in split(held, units.map(row => row[at]), luck.roll(:sharing, at)) {
      units[who][at] = given
    }
  }

  units
}

data Fed { today: Weather, eaters: List<Eater>, water: List<List<Int>>, nutrient: List<List<Int>> }

fn percent(got: Int, needed: Int) -> Int {
  if needed == 0 { 100 } else { min(100 * got / needed, 100) }
}

// Grows the plant whose eater is `who`.
fn grow(edit cells: [Cell], fed: Fed, who: Size) -> Report {
  home = fed.eaters[who].home
  var plant = growing(cells[home]) else panic("only growing plants eat")
  weeds = cells[home].square.weeds
  met = Met {
    water: percent(fed.water[who].sum(), plant.crop.water),
    nutrient: percent(fed.nutrient[who].sum(), plant.crop.nutrient),
    light: percent(max(fed.today.sunshine - (weeds?.height else 0), 0), plant.crop.light),
  }

  least = min(met.water, min(met.nutrient, met.light))
  cells[home].square.plant = Plant { ..plant, age: plant.age + 1, growth: plant.growth + least }

  var stunted = List<Harm>()
  if met.water == least < 100 { stunted.push(:dry_soil) }
  if met.nutrient == least < 100 { stunted.push(:exhausted_soil) }
  if met.light == least < 100 {
    if fed.today.sunshine < plant.crop.light { stunted.push(:clouds) }
    if weeds is some(shading) { stunted.push(:shade(shading.seeded_from)) }
  }

  (helped, taken) = (helps_of(cells, fed, who), rivals_of(fed, who))
  drunk_uphill = uphill_drinks(cells, fed, who)
  Report { owner: plant.owner, plant_id: plant.id, met, helped, stunted, taken, drunk_uphill }
}

fn helps_of(cells: [Cell], fed: Fed, who: Size) -> List<Help> {
  home = fed.eaters[who].home
  var helped = List<Help>()
  for at, cell in cells {
    (drank, ate) = (fed.water[who][at] > 0, fed.nutrient[who][at] > 0)
    if drank and fed.today.rain > 0 { helped.push_unique(:rain) }
    if (drank or ate) and cell.plot != cells[home].plot {
      helped.push_unique(:soil_over_fence(cell.plot))
    }

    for help in cell.square.helps {
      counts = match help {
        :weeded(_) => at == home
        :watered(_) => drank
        :runoff(plot) => drank and plot != cells[home].plot
        :composted(_) | :enriched(_, _) => ate
        :rain | :soil_over_fence(_) => false
      }

      if counts { helped.push_unique(help) }
    }
  }

  helped
}

fn rivals_of(fed: Fed, who: Size) -> List<Taking> {
  var taken = List<Taking>()
  for other, rival in fed.eaters {
    water = fed.eaters[who].reach.sum(at => fed.water[other][at])
    nutrient = fed.eaters[who].reach.sum(at => fed.nutrient[other][at])
    if other != who and water + nutrient > 0 {
      taken.push(Taking { by: rival.name, water, nutrient })
    }
  }

  taken
}

// What each eater drank, on a rainy day, from the squares uphill of `who`.
fn uphill_drinks(cells: [Cell], fed: Fed, who: Size) -> List<Taking> {
  Eater { home, reach, .. } = fed.eaters[who]
  var drinks = List<Taking>()
  for other, eater in fed.eaters {
    var water = 0
    for at, cell in cells {
      if cell.plot == cells[home].plot - 3 and cell.x == cells[home].x and not reach.has(at) {
        water += fed.water[other][at]
      }
    }

    if fed.today.rain > 0 and water > 0 { drinks.push(Taking { by: eater.name, water }) }
  }

  drinks
}

fn spread_weeds(edit cells: [Cell], luck: Luck) {
  before = copy cells
  for at, cell in before {
    var dice = luck.dice(:weeds, at), lands_on = at
    match cell.square.weeds {
      none => if dice.below(60) > 0 { continue }
      some(Weeds { height: 4, .. }) => {
        in_range = near(before, at, 2)
        lands_on = in_range[dice.below(in_range.size)]
      }
      some(weeds) => cells[at].square.weeds = Weeds {
        ..weeds,
        height: weeds.height + dice.below(2),
      }
    }

    if cells[lands_on].square.weeds is none {
      is_over_fence = cells[lands_on].plot != cell.plot
      cells[lands_on].square.weeds = Weeds {
        height: 1,
        seeded_from: if is_over_fence { cell.plot } else { none },
      }
    }
  }
}

fn plain_day(edit plots: [Plot], luck: Luck) -> (List<Report>, Fed) {
  var cells = cells_of(plots)
  today = weather.on(luck)
  rain(edit cells, today)
  enrich(edit cells)

  eaters = eaters_in(cells)
  water = meals(cells.map(cell => Int(cell.square.water)), eaters, eater => eater.water, luck)
  nutrient =
    meals(cells.map(cell => Int(cell.square.nutrient)), eaters, eater => eater.nutrient, luck)
  fed = Fed { today, eaters, water, nutrient }
  var reports = List<Report>()
  for who, eater in fed.eaters {
    if eater.name is :crop(_, _) { reports.push(grow(edit cells, fed, who)) }
  }

  for at, edit cell in cells {
    cell.square.water -= fed.water.sum(row => row[at])
    cell.square.nutrient -= fed.nutrient.sum(row => row[at])
    if cell.square.plant is none and cell.square.weeds is none and cell.square.nutrient < 30 {
      cell.square.nutrient += 1
    }
  }

  spread_weeds(edit cells, luck)
  for at, cell in cells {
    plots[cell.plot].squares[at % 16] = Square { ..cell.square, helps: [] }
  }

  for edit plot in plots {
    plot = Plot { ..plot, cans: 8, scoops: min(plot.scoops + 2, 16) }
  }

  (reports, fed)
}

// ## Comparing the two

fn any_crop(edit dice: random.Rng) -> Crop {
  Crop {
    water: dice.between(0, 20),
    nutrient: dice.between(0, 20),
    light: dice.between(0, 10),
    reach: dice.between(0, 2),
    days_to_ripen: dice.between(1, 4),
    full_yield: 100,
    enriches: max(dice.between(-5, 5), 0),
  }
}

// About half of its squares are planted, and a third have weeds.
fn any_plot(edit dice: random.Rng, owner: Str) -> Plot {
  var plot = Plot(owner)
  for at, edit square in plot.squares {
    square = Square { water: dice.between(0, 30), nutrient: dice.between(0, 60) }
    if dice.below(3) == 0 { square.weeds = Weeds { height: dice.between(1, 4) } }
    if dice.below(2) == 0 {
      square.plant = Plant { id: "{at}", owner, crop_name: "crop-{at}", crop: any_crop(edit dice) }
    }
  }

  plot
}

// The order of a report's helps and takings means nothing.
fn in_order(report: Report) -> Report {
  helped = report.helped.sorted_by(help => "{help}")
  taken = report.taken.sorted_by(taking => "{taking}")
  drunk_uphill = report.drunk_uphill.sorted_by(taking => "{taking}")
  Report { ..report, helped, taken, drunk_uphill }
}

type PlotCount = Int where 1 <= it <= 7

test "any garden's days agree with the plain version" (seed: Int, plot_count: PlotCount) {
  var dice = random.new(seed)
  var plots = List.filled_by(plot_count, number => any_plot(edit dice, "owner {number}"))
  for today in 1..=5 {
    for edit plot in plots {
      for chore in Chore.all {
        plot.do_chore(chore, dice.below(16), "helper {dice.below(2)}")
      }
    }

    var expected = copy plots
    (expected_reports, _) = plain_day(edit expected, Luck { seed, day: today })
    reports = day.pass(edit plots, Luck { seed, day: today })
    expect reports.map(report => in_order(report))
      == expected_reports.map(report => in_order(report))
    expect plots == expected
  }
}

// ## What a diary says of those uphill

// `drinks` has a list for each of the plant's `days`. Nobody here is a member, so nobody has a
// name.
fn uphill_lines(days: [Met], drinks: [List<Taking>]) -> List<Remark> {
  last_short_day = days.find_last_where(
    met => met.water < 100 and met.water <= min(met.nutrient, met.light)
  ) else return []
  var totals = Map<Feeder, Int>()
  for age in 0..=last_short_day {
    for drink in drinks[age] { totals.get_or_insert(drink.by, 0) += drink.water }
  }

  totals.map((feeder, total) => {
    who: Text = match feeder {
      :crop(_, name) => "A former gardener's {name else panic("the model names every crop")}"
      :weeds(plot, none) => "Weeds in plot {plot}"
      :weeds(plot, some(source)) => "Weeds in plot {plot} (seeded from plot {source})"
    }

    Remark {
      cause: if feeder is :crop(_, _) { "uphill_crop" } else { "uphill_weeds" },
      text: "{who} drank {total} water uphill of it.",
    }
  })
}

// Its plants have longer seasons, and all have one name, so that an entry has room for every crop.
fn plot_of_one_crop(edit dice: random.Rng, number: Size) -> Plot {
  var plot = any_plot(edit dice, "owner {number}")
  for edit square in plot.squares {
    plant = square.plant else continue
    crop = Crop { ..plant.crop, days_to_ripen: 2 * plant.crop.days_to_ripen }
    square.plant = Plant { ..plant, crop_name: "crop-{number}", crop }
  }

  plot
}

// A plant's entry, and what the model says was drunk uphill of it on each of its days.
data Life { home: Size, entry: Entry, drinks: List<List<Taking>> = [] }

test "any diary names just those who drank uphill, for just what they drank" (seed: Int) {
  var dice = random.new(seed)
  var plots = List.filled_by(7, number => plot_of_one_crop(edit dice, number))
  cells = cells_of(plots)
  var lives = Map<(Text, Text), Life>()
  for home, cell in cells {
    Plant { owner, id, crop_name, crop, .. } = cell.square.plant else continue
    entry = Entry { crop_name, crop, plot: cell.plot, square: home % 16, planted_on: 1 }
    lives[(owner, id)] = Life { home, entry }
  }

  nobody = saved_state.fake_tx("", Moment.epoch()).members
  for today in 1..=8 {
    var modeled = copy plots
    (_, fed) = plain_day(edit modeled, Luck { seed, day: today })
    for report in day.pass(edit plots, Luck { seed, day: today }) {
      edit life = lives.get((report.owner, report.plant_id)) else panic("every plant has a life")
      who = fed.eaters.find_where(eater => eater.home == life.home and eater.name is :crop(_, _))
        else panic("a growing plant eats")
      life.drinks.push(uphill_drinks(cells, fed, who))
      life.entry.record(report)

      lines = wording.stunted(life.entry, nobody).filter(line => line.cause.starts_with("uphill"))
      expect lines.sorted_by(line => line.text)
        == uphill_lines(life.entry.days, life.drinks).sorted_by(line => line.text)
    }
  }
}
