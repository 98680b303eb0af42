// The diary's sentences.
import json { Json }
import server/members { Members }
import ./causes { Feeder, Harm, Help }
import ./diary { Entry, Rivalry }
import ./hillside { PlotNumber }
import ./stand_ins { StandIn }

// `cause` is for programs, and `text` is for people.
pub data Remark is Json { cause: Text, text: Text }

// What helped most often comes first.
pub fn helped(entry: Entry, people: Members) -> List<Remark> {
  most_first(entry.helped).map(((help, days)) => describe_help(help, days, people))
}

// The shortages come first, and then those who had a hand in them: its rivals, and those uphill.
pub fn stunted(entry: Entry, people: Members) -> List<Remark> {
  var rivals = entry.rivals.map((feeder, rivalry) => (feeder, rivalry))
  rivals.sort_by(((_, rivalry)) => -(rivalry.water.blamed + rivalry.nutrient.blamed))
  var uphill = entry.uphill.map((feeder, toll) => (feeder, toll.blamed))
  uphill.sort_by(((_, water)) => -water)
  most_first(entry.stunted).map(((harm, days)) => describe_harm(harm, days))
    + rivals.filter_map(((feeder, rivalry)) => describe_rival(feeder, rivalry, people))
    + uphill.filter_map(((feeder, water)) => describe_uphill(feeder, water, people))
}

fn most_first<K: Key + Copy>(counts: Map<K, Size>) -> List<(K, Size)> {
  counts.map((key, count) => (key, count)).sorted_by(((_, count)) => -count)
}

fn describe_help(help: Help, days: Size, people: Members) -> Remark {
  match help {
    :rain => on_days("rain", "It rained", days)
    :runoff(plot) => on_days("runoff", "Water ran down from plot {plot}", days)
    :soil_over_fence(plot) => on_days("soil_over_fence", "Its roots fed in plot {plot}", days)
    :watered(by) => on_days("watered", "{name(by, people)} watered it", days)
    :composted(by) => on_days("composted", "{name(by, people)} gave it compost", days)
    :weeded(by) => on_days("weeded", "{name(by, people)} weeded it", days)
    :enriched(owner, crop) => on_days("enriched", "{whose(owner, crop, people)} fed it", days)
  }
}

fn describe_harm(harm: Harm, days: Size) -> Remark {
  match harm {
    :dry_soil => on_days("dry_soil", "Lack of water held it back", days)
    :exhausted_soil => on_days("exhausted_soil", "Lack of nutrient held it back", days)
    :clouds => on_days("clouds", "The sky was too dark for it", days)
    :shade(seeded_from) => on_days("shade", "Weeds{origin(seeded_from)} shaded it", days)
  }
}

fn on_days(cause: Str, what: Str, days: Size) -> Remark {
  Remark { cause, text: "{what} on {days.with_noun("day", "days")}." }
}

fn describe_rival(feeder: Feeder, rivalry: Rivalry, people: Members) -> Remark? {
  var amounts = List<Text>()
  if rivalry.water.blamed > 0 { amounts.push("{rivalry.water.blamed} water") }
  if rivalry.nutrient.blamed > 0 { amounts.push("{rivalry.nutrient.blamed} nutrient") }
  if amounts.is_empty() { return none }

  Remark {
    cause: "rival_{kind_of(feeder)}",
    text: "{describe_feeder(feeder, people)} took {amounts.join(" and ")} from its soil.",
  }
}

fn describe_uphill(feeder: Feeder, water: Size, people: Members) -> Remark? {
  if water == 0 { return none }

  Remark {
    cause: "uphill_{kind_of(feeder)}",
    text: "{describe_feeder(feeder, people)} drank {water} water uphill of it.",
  }
}

table kind_of(feeder: Feeder) -> Str {
  :crop(_, _)  => "crop"
  :weeds(_, _) => "weeds"
}

fn describe_feeder(feeder: Feeder, people: Members) -> Text {
  match feeder {
    :crop(owner, crop) => whose(owner, crop, people)
    :weeds(plot, seeded_from) => "Weeds in plot {plot}{origin(seeded_from)}"
  }
}

fn whose(owner: Str, crop_name: Text?, people: Members) -> Text {
  "{name(owner, people)}'s {crop_name else "other crops"}"
}

fn origin(seeded_from: PlotNumber?) -> Text {
  if seeded_from is some(plot) { " (seeded from plot {plot})" } else { "" }
}

// Names are looked up each time, so that a member who leaves isn't named afterward.
pub fn name(id: Str, people: Members) -> Text {
  people.get(id)?.name else StandIn.former_gardener.label
}
