// How roots draw water and nutrient from the squares that they reach, and share them.
import ./causes { Feeder }
import ./crops { Crop }
import ./hillside
import ./luck { Luck }
import ./plots { Resource, Square }
import ./shares

// The roots of the plant or the weeds at `spot`, with the spots that they reach and their needs.
pub data Roots { feeder: Feeder, spot: Size, reach: List<Size>, water: Size, nutrient: Size }

// Returns all the roots that are feeding.
pub fn find(ground: [Square]) -> List<Roots> {
  var found = List<Roots>()
  for spot, square in ground {
    if square.growing_plant() is some(plant) {
      Crop { reach: steps, water, nutrient, .. } = plant.crop
      reach = hillside.within(steps, spot, ground.size)
      feeder = Feeder.crop(plant.owner, plant.crop_name)
      found.push(Roots { feeder, spot, reach, water, nutrient })
    }

    if square.weeds is some(weeds) {
      need = weeds.appetite()
      feeder = Feeder.weeds(hillside.plot_of(spot), weeds.seeded_from)
      found.push(Roots { feeder, spot, reach: [spot], water: need, nutrient: need })
    }
  }

  found
}

fn Roots.need(self, resource: Resource) -> Size {
  match resource {
    :water => @water
    :nutrient => @nutrient
  }
}

// What some roots ask of a square, or take from it. `by` is their place in the list of roots.
pub data Draw { by: Size, units: Size }

pub data Uptake {
  draws: List<List<Draw>>,  // by spot
  totals: List<Size>,       // by roots
}

// All roots draw at the same moment, so nobody is served first.
pub fn draw(edit ground: [Square], resource: Resource, roots: [Roots], luck: Luck) -> Uptake {
  claim result.draws.size == ground.size and result.totals.size == roots.size

  // The roots in a square never take more than it holds, and it loses just what they take.
  claim every spot in 0..ground.size {
    taken(result.draws[spot]) <= (old ground)[spot].holds(resource)
      and ground[spot].holds(resource)
        == (old ground)[spot].holds(resource) - taken(result.draws[spot])
  }

  // Nobody is fed by anything but what was taken.
  claim result.totals.sum() == result.draws.sum(draws => taken(draws))

  asks = spread_needs(ground, resource, roots, luck)
  var all_draws = List<List<Draw>>(), totals = List<Size>.filled(roots.size, 0)
  for spot in 0..ground.size {
    draws = share_square(edit ground[spot], resource, asks[spot], luck.roll(:sharing, spot))
    for each_draw in draws { totals[each_draw.by] += each_draw.units }
    all_draws.push(draws)
  }

  Uptake { draws: all_draws, totals }
}

spec fn taken(draws: [Draw]) -> Int { draws.sum(each_draw => each_draw.units) }

// Returns what is asked of each spot. Roots go where there's most to be had: they spread their need
// over the squares in reach, in proportion to what those hold.
fn spread_needs(
  ground: [Square],
  resource: Resource,
  roots: [Roots],
  luck: Luck,
) -> List<List<Draw>> {
  var asks = List.filled(ground.size, List<Draw>())
  for by, these in roots {
    holdings = these.reach.map(spot => ground[spot].holds(resource))
    parts = shares.divide(these.need(resource), holdings, luck.roll(:roots, these.spot))
    for at, spot in these.reach {
      if parts[at] > 0 { asks[spot].push(Draw { by, units: parts[at] }) }
    }
  }

  asks
}

fn share_square(edit square: Square, resource: Resource, asks: [Draw], roll: Size) -> List<Draw> {
  claim taken(result) <= (old square).holds(resource)
  claim square.holds(resource) == (old square).holds(resource) - taken(result)

  // Nothing is left in the soil while roots that asked for it go short.
  claim square.holds(resource) == 0 or taken(result) == taken(asks)

  given = shares.divide(square.holds(resource), asks.map(ask => ask.units), roll)
  var draws = List<Draw>()
  for at, units in given { draws.push(Draw { by: asks[at].by, units }) }
  square.lose(resource, given.sum())
  draws
}
