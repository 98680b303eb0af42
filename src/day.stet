// One day in the whole garden. Fences mean nothing here, so the plots are joined into one stretch
// of ground, in which a square's index is its spot.
import ./hillside { squares_per_plot }
import ./luck { Luck }
import ./plants { Supply, has_aged_a_day }
import ./plots { Plot, Resource, Square }
import ./reports { Feeding, Report }
import ./roots { Roots }
import ./runoff
import ./soil
import ./weather { Weather }
import ./weeds

// Returns a report on each plant that was growing.
pub fn pass(edit plots: [Plot], luck: Luck) -> List<Report> {
  claim every number in 0..plots.size { plots[number].owner == (old plots)[number].owner }
  claim every number in 0..plots.size { plots[number].has_plants_aged_from((old plots)[number]) }
  claim every report in result { report.is_fair() }

  // The plants that it leaves, and the reports, are those of one feeding in today's weather.
  claim any found: List<Square>, left: List<Square>, feeding: Feeding {
    has_plants_of(old plots, found)
      and has_weeds_of(old plots, found)
      and has_plants_of(plots, left)
      and feeding.weather == weather.on(luck)
      and was_fed(found, left, feeding)
      and have_grown(found, left, feeding, result)
  }

  var ground = join(plots)
  today = weather.on(luck)
  runoff.rain_on(edit ground, today)
  soil.enrich(edit ground)
  spec found = ground
  reports = feed_and_grow(edit ground, today, luck)
  spec left = ground
  soil.rest(edit ground)
  weeds.spread(edit ground, luck)
  for edit square in ground { square.helps.clear() }

  for number in 0..plots.size {
    first = number * squares_per_plot
    plots[number].squares = copy ground[first..first + squares_per_plot]
    plots[number].restock()
  }

  prove has_plants_of(old plots, found) and has_plants_of(plots, left)
  reports
}

spec fn has_plants_of(plots: [Plot], ground: [Square]) -> Bool {
  ground.size == plots.size * squares_per_plot and every number in 0..plots.size {
    every at in 0..squares_per_plot {
      ground[number * squares_per_plot + at].plant == plots[number].squares[at].plant
    }
  }
}

spec fn has_weeds_of(plots: [Plot], ground: [Square]) -> Bool {
  ground.size == plots.size * squares_per_plot and every number in 0..plots.size {
    every at in 0..squares_per_plot {
      ground[number * squares_per_plot + at].weeds == plots[number].squares[at].weeds
    }
  }
}

fn join(plots: [Plot]) -> List<Square> {
  claim result.size == plots.size * squares_per_plot
  claim every number in 0..plots.size {
    every at in 0..squares_per_plot {
      result[number * squares_per_plot + at] == plots[number].squares[at]
    }
  }

  plots.flat_map(plot => plot.squares)
}

fn feed_and_grow(edit ground: [Square], today: Weather, luck: Luck) -> List<Report> {
  claim every spot in 0..ground.size {
    has_aged_a_day((old ground)[spot].plant, ground[spot].plant)
  }

  claim every report in result { report.is_fair() }

  // The plants grow by what their own roots took out of the soil.
  claim any feeding: Feeding {
    feeding.weather == today
      and was_fed(old ground, ground, feeding)
      and have_grown(old ground, ground, feeding, result)
  }

  // A plant doesn't grow if the soil within its reach has none of something that it needs.
  claim every spot in 0..ground.size {
    if is_starved(old ground, spot) {
      ground[spot].plant?.growth == (old ground)[spot].plant?.growth
    }
  }

  feeding = feed(edit ground, today, luck)
  reports = grow_plants(edit ground, feeding)

  // Growing leaves the soil as the feeding left it.
  prove was_fed(old ground, ground, feeding)
  prove have_grown(old ground, ground, feeding, reports)
  prove every spot in 0..ground.size {
    if is_starved(old ground, spot) {
      ground[spot].plant?.growth == (old ground)[spot].plant?.growth
    }
  } by {
    if feeding.roots.find_where(these => these.spot == spot and these.are_crop()) is some(at) {
      // It may lack either one.
      starved_roots_get_nothing(old ground, feeding.roots[at], :water)
      starved_roots_get_nothing(old ground, feeding.roots[at], :nutrient)
    }
  }

  reports
}

spec fn is_starved(ground: [Square], spot: Int) -> Bool {
  crop = ground.get(spot)?.plant?.crop else return false
  (crop.water > 0 and has_none_near(ground, spot, crop.reach, :water))
    or (crop.nutrient > 0 and has_none_near(ground, spot, crop.reach, :nutrient))
}

spec fn has_none_near(ground: [Square], spot: Int, steps: Int, resource: Resource) -> Bool {
  every other in 0..ground.size {
    hillside.steps_between(spot, other) > steps or ground[other].holds(resource) == 0
  }
}

proof fn starved_roots_get_nothing(ground: [Square], these: Roots, resource: Resource) {
  require these.are_in(ground) and these.are_crop()
  claim if ground[these.spot].plant is some(plant)
      and has_none_near(ground, these.spot, plant.crop.reach, resource) {
    roots.within_reach(ground, resource, these) == 0
  }
}

fn feed(edit ground: [Square], today: Weather, luck: Luck) -> Feeding {
  claim result.weather == today and was_fed(old ground, ground, result)
  claim every spot in 0..ground.size {
    ground[spot].plant == (old ground)[spot].plant
      and ground[spot].weeds == (old ground)[spot].weeds
  }

  all_roots = roots.find(ground)
  water = roots.draw(edit ground, :water, all_roots, luck)
  nutrient = roots.draw(edit ground, :nutrient, all_roots, luck)
  Feeding { weather: today, roots: all_roots, water, nutrient }
}

// Whether `feeding` has the ground's roots, and what they got is what the ground lost.
spec fn was_fed(before: [Square], after: [Square], feeding: Feeding) -> Bool {
  roots.lists_roots(feeding.roots, before, before.size)
    and feeding.water.was_drawn(before, after, :water, feeding.roots)
    and feeding.nutrient.was_drawn(before, after, :nutrient, feeding.roots)
}

fn grow_plants(edit ground: [Square], feeding: Feeding) -> List<Report> {
  proved require roots.lists_roots(feeding.roots, ground, ground.size)
  claim have_grown(old ground, ground, feeding, result)
  claim every report in result { report.is_fair() }
  claim every spot in 0..ground.size {
    has_aged_a_day((old ground)[spot].plant, ground[spot].plant)
      and ground[spot] == Square { ..(old ground)[spot], plant: ground[spot].plant }
  }

  var reports = List<Report>()
  for at, these in feeding.roots {
    invariant every spot in 0..ground.size {
      ground[spot].plant == (old ground)[spot].plant or any done in 0..at {
        feeding.roots[done].spot == spot and feeding.roots[done].are_crop()
      }
    }

    invariant every done in 0..at {
      not feeding.roots[done].are_crop()
        or any report in reports { has_grown(old ground, ground, feeding, done, report) }
    }

    if these.feeder is :weeds(_, _) { continue }
    var plant = ground[these.spot].plant else panic("a crop's roots have a plant")
    met = plant.grow(Supply {
      water: feeding.water.totals[at],
      nutrient: feeding.nutrient.totals[at],
      light: max(feeding.weather.sunshine - ground[these.spot].weed_height(), 0),
    })

    reports.push(feeding.report(ground, at, plant, met))
    ground[these.spot].plant = plant
  }

  reports
}

spec fn have_grown(before: [Square], after: [Square], feeding: Feeding, reports: [Report]) -> Bool {
  every at in 0..feeding.roots.size {
    not feeding.roots[at].are_crop()
      or any report in reports { has_grown(before, after, feeding, at, report) }
  }
}

// Whether `report` is on the plant whose roots are `at`, and measures what they got and the light
// that its weeds let through, and whether the plant grew by the least of those.
spec fn has_grown(
  before: [Square],
  after: [Square],
  feeding: Feeding,
  at: Int,
  report: Report,
) -> Bool {
  spot = feeding.roots.get(at)?.spot else return false
  was = before.get(spot)?.plant else return false
  now = after.get(spot)?.plant else return false
  water = feeding.water.totals.get(at) else return false
  nutrient = feeding.nutrient.totals.get(at) else return false
  light = max(feeding.weather.sunshine - (before[spot].weeds?.height else 0), 0)
  report.owner == was.owner
    and report.plant_id == was.id
    and report.met.measures(Supply { water, nutrient, light }, was.crop)
    and now.growth == was.growth + report.met.least()
    and has_aged_a_day(was, now)
}
