// How roots draw water and nutrient from the squares that they reach, and share them.
import ./causes { Feeder }
import ./crops { Crop }
import ./hillside
import ./luck { Luck }
import ./plots { Resource, Square }
import ./shares

// The roots of the plant or the weeds at `spot`, with the spots that they reach and their needs.
pub data Roots { feeder: Feeder, spot: Size, reach: List<Size>, water: Size, nutrient: Size }

// Returns all the roots that are feeding.
pub fn find(ground: [Square]) -> List<Roots> {
  claim lists_roots(result, ground, ground.size)

  var found = List<Roots>()
  for spot, square in ground {
    if square.growing_plant() is some(plant) {
      Crop { reach: steps, water, nutrient, .. } = plant.crop
      reach = hillside.within(steps, spot, ground.size)
      feeder = Feeder.crop(plant.owner, plant.crop_name)
      found.push(Roots { feeder, spot, reach, water, nutrient })
    }

    if square.weeds is some(weeds) {
      need = weeds.appetite()
      feeder = Feeder.weeds(hillside.plot_of(spot), weeds.seeded_from)
      found.push(Roots { feeder, spot, reach: [spot], water: need, nutrient: need })
    }
  }

  found
}

// Whether all these roots are real, and each growing plant before `end` has just one of them.
pub spec fn lists_roots(all: [Roots], ground: [Square], end: Int) -> Bool {
  (every these in all { these.spot < end and these.are_in(ground) })
    and (every spot in 0..end {
      spot >= ground.size
        or ground[spot].growing_plant() is none
        or any these in all { these.spot == spot and these.are_crop() }
    })
    and every later in 0..all.size {
      every earlier in 0..later {
        not all[later].are_crop() or all[earlier].spot < all[later].spot
      }
    }
}

pub spec fn Roots.are_crop(self) -> Bool { @feeder is :crop(_, _) }

// Whether they have the name, the needs and the reach of what grows at their spot.
pub spec fn Roots.are_in(self, ground: [Square]) -> Bool {
  square = ground.get(@spot) else return false
  match @feeder {
    :crop(owner, crop_name) => square.plant is some(plant)
      and not plant.is_ripe()
      and owner == plant.owner
      and crop_name == plant.crop_name
      and @water == plant.crop.water
      and @nutrient == plant.crop.nutrient
      and every other: Size {
        @reach.has(other)
          == (other < ground.size and hillside.steps_between(@spot, other) <= plant.crop.reach)
      }
    :weeds(_, _) => square.weeds is some(weeds)
      and @water == weeds.height / 2
      and @nutrient == weeds.height / 2
      and @reach == [@spot]
  }
}

fn Roots.need(self, resource: Resource) -> Size {
  // The claims on `draw` call this too, so only this claim would notice a mistake in it.
  claim result == if resource is :water { @water } else { @nutrient }

  match resource {
    :water => @water
    :nutrient => @nutrient
  }
}

// What some roots ask of a square, or take from it. `by` is their place in the list of roots.
pub data Draw { by: Size, units: Size }

pub data Uptake {
  draws: List<List<Draw>>,  // by spot
  totals: List<Size>,       // by roots
}

// All roots draw at the same moment, so nobody is served first.
pub fn draw(edit ground: [Square], resource: Resource, roots: [Roots], luck: Luck) -> Uptake {
  claim result.draws.size == ground.size and result.totals.size == roots.size

  // The roots in a square never take more than it holds, and it loses just what they take.
  claim every spot in 0..ground.size {
    taken(result.draws[spot]) <= (old ground)[spot].holds(resource)
      and ground[spot].holds(resource)
        == (old ground)[spot].holds(resource) - taken(result.draws[spot])
  }

  // Nobody is fed by anything but what was taken.
  claim result.totals.sum() == result.draws.sum(draws => taken(draws))

  // Roots get just their own draws, which are from squares that they reach, and no more than they
  // need.
  claim every by in 0..roots.size { result.totals[by] == all_taken_by(by, result.draws) }
  claim is_within_reach(result.draws, roots)
  claim every by in 0..roots.size { result.totals[by] <= roots[by].need(resource) }

  // Roots get nothing that wasn't within reach, and lose out to others only in a square that's
  // emptied.
  claim every by in 0..roots.size {
    result.totals[by] <= within_reach(old ground, resource, roots[by])
  }

  claim every by in 0..roots.size {
    result.totals[by]
        == min(roots[by].need(resource), within_reach(old ground, resource, roots[by]))
      or any spot in roots[by].reach { ground[spot].holds(resource) == 0 }
  }

  claim every spot in 0..ground.size { only_loses(resource, (old ground)[spot], ground[spot]) }

  asks = spread_needs(ground, resource, roots, luck)
  var all_draws = List<List<Draw>>(), totals = List<Size>.filled(roots.size, 0)
  for spot in 0..ground.size {
    invariant all_draws.size == spot and totals.size == roots.size
    invariant every by in 0..roots.size { totals[by] == all_taken_by(by, all_draws) }
    invariant every done in 0..spot {
      is_share_of(all_draws[done], asks[done])
        and only_loses(resource, (old ground)[done], ground[done])
        and ground[done].holds(resource)
          == (old ground)[done].holds(resource) - taken(all_draws[done])
        and (ground[done].holds(resource) == 0 or all_draws[done] == asks[done])
    }

    draws = share_square(edit ground[spot], resource, asks[spot], luck.roll(:sharing, spot))
    hand_out(edit totals, draws)
    all_draws.push(draws)
  }

  prove every by in 0..roots.size { totals[by] <= all_taken_by(by, asks) } by {
    no_more_than_asked(by, all_draws, asks)
  }

  prove every by in 0..roots.size {
    if every spot in roots[by].reach { ground[spot].holds(resource) > 0 } {
      totals[by] == all_taken_by(by, asks)
    }
  } by {
    as_much_as_asked(by, all_draws, asks, roots)
  }

  Uptake { draws: all_draws, totals }
}

fn hand_out(edit totals: [Size], draws: [Draw]) {
  claim every by in 0..totals.size { totals[by] == (old totals)[by] + taken_by(by, draws) }
  claim totals.sum() == (old totals).sum() + taken(draws)

  for each_draw in draws { totals[each_draw.by] += each_draw.units }
}

// Whether all that the roots got is what they drew from squares in their reach, which lost just
// that.
pub spec fn Uptake.was_drawn(
  self,
  before: [Square],
  after: [Square],
  resource: Resource,
  roots: [Roots],
) -> Bool {
  @draws.size == before.size
    and after.size == before.size
    and @totals.size == roots.size
    and is_within_reach(@draws, roots)
    and (every spot in 0..before.size {
      after[spot].holds(resource) == before[spot].holds(resource) - taken(@draws[spot])
    })
    and every by in 0..roots.size {
      @totals[by] == all_taken_by(by, @draws)
        and @totals[by] <= within_reach(before, resource, roots[by])
    }
}

spec fn taken(draws: [Draw]) -> Int { draws.sum(each_draw => each_draw.units) }

spec fn taken_by(by: Int, draws: [Draw]) -> Int {
  draws.sum(each_draw => if each_draw.by == by { each_draw.units } else { 0 })
}

// `all_draws` has a list for each spot.
pub spec fn all_taken_by(by: Int, all_draws: [List<Draw>]) -> Int {
  all_draws.sum(draws => taken_by(by, draws))
}

pub spec fn is_within_reach(all_draws: [List<Draw>], roots: [Roots]) -> Bool {
  every spot in 0..all_draws.size {
    every each_draw in all_draws[spot] {
      each_draw.by < roots.size and roots[each_draw.by].reach.has(spot)
    }
  }
}

// How much there is in all the squares that some roots reach.
pub spec fn within_reach(ground: [Square], resource: Resource, roots: Roots) -> Int {
  roots.reach.sum(spot => if spot < ground.size { ground[spot].holds(resource) } else { 0 })
}

spec fn only_loses(resource: Resource, before: Square, after: Square) -> Bool {
  match resource {
    :water => after == Square { ..before, water: after.water }
    :nutrient => after == Square { ..before, nutrient: after.nutrient }
  }
}

// Whether each draw is for the roots that asked in its place, and is no more than they asked.
spec fn is_share_of(draws: [Draw], asks: [Draw]) -> Bool {
  draws.size == asks.size and every at in 0..asks.size {
    draws[at].by == asks[at].by and draws[at].units <= asks[at].units
  }
}

proof fn no_more_than_asked(by: Int, all_draws: [List<Draw>], asks: [List<Draw>]) {
  require all_draws.size == asks.size
  require every spot in 0..asks.size { is_share_of(all_draws[spot], asks[spot]) }
  claim all_taken_by(by, all_draws) <= all_taken_by(by, asks)
}

proof fn as_much_as_asked(by: Int, all_draws: [List<Draw>], asks: [List<Draw>], roots: [Roots]) {
  require all_draws.size == asks.size and 0 <= by < roots.size and is_within_reach(asks, roots)
  require every spot in 0..asks.size { is_share_of(all_draws[spot], asks[spot]) }
  claim if every spot in 0..asks.size {
    not roots[by].reach.has(spot) or all_draws[spot] == asks[spot]
  } {
    all_taken_by(by, all_draws) == all_taken_by(by, asks)
  }
}

// Returns what is asked of each spot. Roots go where there's most to be had: they spread their need
// over the squares in reach, in proportion to what those hold.
fn spread_needs(
  ground: [Square],
  resource: Resource,
  roots: [Roots],
  luck: Luck,
) -> List<List<Draw>> {
  claim result.size == ground.size and is_within_reach(result, roots)
  claim every by in 0..roots.size {
    every spot in roots[by].reach { spot < ground.size }
  }

  claim every by in 0..roots.size {
    all_taken_by(by, result)
      == min(roots[by].need(resource), within_reach(ground, resource, roots[by]))
  }

  var asks = List.filled(ground.size, List<Draw>())
  for by, these in roots {
    invariant every other in 0..roots.size {
      all_taken_by(other, asks)
        == if other < by {
          min(roots[other].need(resource), within_reach(ground, resource, roots[other]))
        } else {
          0
        }
    }

    holdings = these.reach.map(spot => ground[spot].holds(resource))
    parts = shares.divide(these.need(resource), holdings, luck.roll(:roots, these.spot))
    spec earlier = asks
    for at, spot in these.reach {
      invariant every other in 0..roots.size {
        all_taken_by(other, asks)
          == all_taken_by(other, earlier) + if other == by { parts[..at].sum() } else { 0 }
      }

      if parts[at] > 0 { asks[spot].push(Draw { by, units: parts[at] }) }
    }
  }

  asks
}

fn share_square(edit square: Square, resource: Resource, asks: [Draw], roll: Size) -> List<Draw> {
  claim taken(result) <= (old square).holds(resource)
  claim square.holds(resource) == (old square).holds(resource) - taken(result)

  // Nothing is left in the soil while roots that asked for it go short.
  claim square.holds(resource) == 0 or result == asks

  // Each share goes to the roots that asked for it, in proportion to what they asked.
  claim is_share_of(result, asks)
  claim if taken(asks) > (old square).holds(resource) {
    every at in 0..asks.size {
      shares.is_near(result[at].units, (old square).holds(resource) * asks[at].units, taken(asks))
    }
  }

  claim only_loses(resource, old square, square)

  given = shares.divide(square.holds(resource), asks.map(ask => ask.units), roll)
  var draws = List<Draw>()
  for at, units in given { draws.push(Draw { by: asks[at].by, units }) }
  square.lose(resource, given.sum())
  draws
}
