// Working out what helped and what stunted a plant on one day.
import ./causes { Feeder, Harm, Help }
import ./hillside { plot_of }
import ./plants { Met, Need, Plant }
import ./plots { Resource, Square }
import ./roots { Draw, Roots, Uptake }
import ./weather { Weather }

// What other roots took from some squares that matter to a plant.
pub data Taking { by: Feeder, water: Size = 0, nutrient: Size = 0 }

pub data Report {
  owner: Text,
  plant_id: Text,
  met: Met,
  helped: List<Help>,
  stunted: List<Harm>,
  // These two are listed whether or not the plant went short today.
  taken: List<Taking>,  // by rivals, from the squares that it reaches
  drunk_uphill: List<Taking>,
}

// Whether it blames only needs that held the plant back.
pub spec fn Report.is_fair(self) -> Bool {
  every harm in @stunted { @met.is_limited_by(need_behind(harm)) }
}

pub table need_behind(harm: Harm) -> Need {
  :dry_soil            => :water
  :exhausted_soil      => :nutrient
  :clouds or :shade(_) => :light
}

// How the whole garden was fed on one day.
pub data Feeding { weather: Weather, roots: List<Roots>, water: Uptake, nutrient: Uptake }

fn Feeding.uptake(self, resource: Resource) -> read Uptake {
  match resource {
    :water => @water
    :nutrient => @nutrient
  }
}

// `at` is the plant's place in the list of roots.
pub fn Feeding.report(self, ground: [Square], at: Size, plant: Plant, met: Met) -> Report {
  claim result.owner == plant.owner and result.plant_id == plant.id and result.met == met
  claim result.is_fair()
  claim is_water_drawn(result.taken, self, at, @roots[at].reach)
  claim if @weather.rain == 0 {
    result.drunk_uphill.is_empty()
  } else {
    is_water_drawn(result.drunk_uphill, self, at, squares_uphill(@roots[at]))
  }

  square = ground[@roots[at].spot]
  Report {
    owner: plant.owner,
    plant_id: plant.id,
    met,
    helped: @helps(ground, at),
    stunted: harms(met, plant.crop.light, @weather.sunshine, square),
    taken: @taken_by_others(at, @roots[at].reach, Resource.all),
    drunk_uphill: @drunk_uphill(at),
  }
}

// Whatever fed a square today helped the plant if it drew the same resource from there.
fn Feeding.helps(self, ground: [Square], at: Size) -> List<Help> {
  home = @roots[at].spot
  var found = ground[home].helps.filter(help => help is :weeded(_))
  if @weather.rain > 0 and @water.totals[at] > 0 { found.push(:rain) }
  for resource in Resource.all {
    for spot in @roots[at].reach {
      if not @uptake(resource).draws[spot].any(draw => draw.by == at and draw.units > 0) {
        continue
      }

      if plot_of(spot) != plot_of(home) { found.push_unique(:soil_over_fence(plot_of(spot))) }
      for help in ground[spot].helps {
        is_own_runoff = help == :runoff(plot_of(home))
        if resource_given(help) == resource and not is_own_runoff { found.push_unique(help) }
      }
    }
  }

  found
}

fn resource_given(help: Help) -> Resource? {
  match help {
    :rain | :runoff(_) | :watered(_) => :water
    :composted(_) | :enriched(_, _) => :nutrient
    :soil_over_fence(_) | :weeded(_) => none
  }
}

// Only the least-met need is blamed, since more of the others would have changed nothing.
fn harms(met: Met, light_needed: Size, sunshine: Size, square: Square) -> List<Harm> {
  claim if met.least() == 100 { result.is_empty() }
  claim result.has(:dry_soil) == met.is_limited_by(:water)
  claim result.has(:exhausted_soil) == met.is_limited_by(:nutrient)
  claim if result.any(harm => harm is :clouds | :shade(_)) { met.is_limited_by(:light) }

  // The sky is blamed just if it was too dark by itself, and weeds just if they're in this square.
  claim result.has(:clouds) == (met.is_limited_by(:light) and sunshine < light_needed)
  claim result.any(harm => harm is :shade(_))
    == (met.is_limited_by(:light) and square.weeds is not none)

  var found = List<Harm>()
  if met.is_limited_by(:water) { found.push(:dry_soil) }
  if met.is_limited_by(:nutrient) { found.push(:exhausted_soil) }
  if met.is_limited_by(:light) {
    if sunshine < light_needed { found.push(:clouds) }
    if square.weeds is some(weeds) { found.push(:shade(weeds.seeded_from)) }
  }

  found
}

// How much of this would have run down to the plant is a guess, so on a day with rain it all
// counts.
fn Feeding.drunk_uphill(self, at: Size) -> List<Taking> {
  if @weather.rain == 0 { return [] }
  @taken_by_others(at, squares_uphill(@roots[at]), [:water])
}

// What's taken within a plant's reach is put down to its rivals, so it mustn't count here too.
fn squares_uphill(these: Roots) -> List<Size> {
  claim every spot: Size {
    result.count_of(spot)
      == if hillside.is_in_column_above(these.spot, spot) and not these.reach.has(spot) {
        1
      } else {
        0
      }
  }

  hillside.column_above(these.spot).filter(spot => not these.reach.has(spot))
}

fn Feeding.taken_by_others(self, at: Size, spots: [Size], resources: [Resource]) -> List<Taking> {
  claim if resources.count_of(:water) == 1 { is_water_drawn(result, self, at, spots) }

  var taken = Map<Size, Taking>()  // by the taker's place in the list of roots
  for nth, resource in resources {
    invariant every feeder: Feeder {
      water_of(feeder, taken.values())
        == resources[..nth].count_of(:water) * @water_drawn(feeder, at, spots)
    }

    spec before_spots = taken.values()
    for done, spot in spots {
      invariant every feeder: Feeder {
        water_of(feeder, taken.values()) - water_of(feeder, before_spots)
          == if resource is :water { @water_drawn(feeder, at, spots[..done]) } else { 0 }
      }

      draws = @uptake(resource).draws[spot]
      spec before_draws = taken.values()
      for seen, draw in draws {
        invariant are_named_right(taken, @roots)
        invariant every feeder: Feeder {
          water_of(feeder, taken.values()) - water_of(feeder, before_draws)
            == if resource is :water { @drawn_by(feeder, at, draws[..seen]) } else { 0 }
        }

        if draw.by == at or draw.units == 0 { continue }
        edit taking = taken.get_or_insert_by(draw.by, () => Taking { by: @roots[draw.by].feeder })
        match resource {
          :water => taking.water += draw.units
          :nutrient => taking.nutrient += draw.units
        }
      }
    }
  }

  taken.values()
}

spec fn are_named_right(taken: Map<Size, Taking>, all_roots: [Roots]) -> Bool {
  every by, taking in taken { all_roots.get(by)?.feeder == taking.by }
}

// Whether each feeder is put down for just the water that it drew from these spots, leaving out the
// roots that are `at`.
spec fn is_water_drawn(takings: [Taking], feeding: Feeding, at: Int, spots: [Size]) -> Bool {
  every feeder: Feeder {
    water_of(feeder, takings) == feeding.water_drawn(feeder, at, spots)
  }
}

spec fn water_of(feeder: Feeder, takings: [Taking]) -> Int {
  takings.sum(taking => if taking.by == feeder { taking.water } else { 0 })
}

spec fn Feeding.water_drawn(self, feeder: Feeder, at: Int, spots: [Size]) -> Int {
  spots.sum(spot => @drawn_by(feeder, at, @water.draws.get(spot) else []))
}

spec fn Feeding.drawn_by(self, feeder: Feeder, at: Int, draws: [Draw]) -> Int {
  draws.sum(draw => if draw.by != at and @roots.get(draw.by)?.feeder == feeder {
    draw.units
  } else {
    0
  })
}
