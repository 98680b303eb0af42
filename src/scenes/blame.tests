// Which neighbors a diary names for a plant's shortages.
import server/scenarios { TestClient, kill, start }
import /src/main { with_server }
import ./helpers {
  PlainCrop, define_crop, end_days, expect_diary_agrees, log_in, rice, sign_up, sow, stunted_lines,
  tend, whole_plot,
}

with scenarios

// ## Water that was drunk uphill

const cress = PlainCrop { ..rice, water: 4 }
const wide_cress = PlainCrop { ..rice, reach: 1 }

// Ann's plot 0 is above Dan's plot 3.
data Slope { steward: TestClient, ann: TestClient, dan: TestClient }

// Ann plants rice, and Dan plants one cress on a1.
fn plant_slope(rice_squares: [Int], dans_crop: PlainCrop) -> Slope {
  steward = log_in("sam")
  (ann, _, _, dan) = (sign_up("ann"), sign_up("bob"), sign_up("cat"), sign_up("dan"))
  define_crop(steward, "rice", rice)
  define_crop(steward, "cress", dans_crop)
  if not rice_squares.is_empty() { expect sow(ann, "rice", 0, rice_squares).status() == 200 }
  expect sow(dan, "cress", 3, [0]).status() == 200
  Slope { steward, ann, dan }
}

// Both weed all their squares before each day ends.
fn Slope.pass_days(self, count: Int) {
  for _ in 0..count {
    expect tend(@ann, "weed", 0, whole_plot).status() == 200
    expect tend(@dan, "weed", 3, whole_plot).status() == 200
    end_days(@steward, 1)
  }
}

// What Dan's diary says stunted his cress.
fn Slope.stunted(self) -> List<Text> { stunted_lines(@dan.get("/diary"), "plants.0") }

fn Slope.pick_cress(self) -> Int { @dan.post("/plots/3/pick", "").int_at("picked.cress") }

test "a diary names the crop that drank the water uphill, up to the last short day" {
  with_server(() => {
    slope = plant_slope(whole_plot, cress)
    slope.pass_days(30)
    lack = "Lack of water held it back on 10 days."
    expect slope.stunted() == [lack, "ann's rice drank 315 water uphill of it."]
    expect slope.pick_cress() == 69

    page = slope.dan.get("/diary")
    expect page.text_at("plants.0.stunted.1.cause") == "uphill_crop"
    kill()
    start([])
    expect slope.dan.get("/diary").body == page.body

    expect slope.steward.delete("/members/ann").status() == 204
    expect slope.stunted() == [lack, "A former gardener's rice drank 315 water uphill of it."]
  })
}

test "nobody uphill is named for a shortage that came before any rain" {
  with_server(() => {
    slope = plant_slope(whole_plot, cress)
    for days in [4, 5] {
      slope.pass_days(days)
      expect slope.stunted() == ["Lack of water held it back on 2 days."]
    }
  })
}

test "a crop in another column costs nothing, and isn't named" {
  has_rice = each(true, false)
  with_server(() => {
    slope = plant_slope(whole_plot.filter(at => has_rice and at % 4 == 1), cress)
    slope.pass_days(30)
    expect slope.stunted() == ["Lack of water held it back on 4 days."]
    expect slope.pick_cress() == 91
  })
}

test "nobody uphill is named if the plant never lacked water" {
  with_server(() => {
    slope = plant_slope(whole_plot, cress)
    for _ in 0..30 {
      expect tend(slope.dan, "water", 3, [0]).status() == 200
      slope.pass_days(1)
    }

    expect slope.stunted().is_empty()
    expect slope.pick_cress() == 100
  })
}

test "a crop within the plant's reach is a rival, and isn't uphill of it" {
  with_server(() => {
    slope = plant_slope([12], wide_cress)
    slope.pass_days(30)
    expect slope.stunted()
      == ["Lack of water held it back on 22 days.", "ann's rice took 222 water from its soil."]
  })
}

test "a crop may have both a rival's line and an uphill line" {
  with_server(() => {
    slope = plant_slope([8, 12], wide_cress)
    slope.pass_days(30)
    expect slope.stunted() == [
      "Lack of water held it back on 23 days.",
      "ann's rice took 101 water from its soil.",
      "ann's rice drank 184 water uphill of it.",
    ]

    expect_diary_agrees(slope.dan, 3)
    expect slope.pick_cress() == 73
  })
}

// ## Rivals that keep their names

// A crop's water and nutrient.
type Needs = (Int, Int)

fn wide_crop(needs: Needs, days_to_ripen: Int) -> PlainCrop {
  PlainCrop { water: needs.0, nutrient: needs.1, reach: 1, days_to_ripen }
}

// Ann does `job` for her cress each day, while Bob grows 16 herbs beside it in turn, and then rice.
// Returns what stunted the cress.
fn stunted_beside_herbs(
  cress_needs: Needs,
  herb_needs: Needs,
  rice_needs: Needs,
  job: Str,
) -> List<Text> {
  var lines = List<Text>()
  with_server(() => {
    (steward, ann, bob) = (log_in("sam"), sign_up("ann"), sign_up("bob"))
    define_crop(steward, "cress", wide_crop(cress_needs, 30))
    define_crop(steward, "rice", wide_crop(rice_needs, 30))
    for number in 0..16 {
      define_crop(steward, "herb{number}", wide_crop(herb_needs, 1))
    }

    expect sow(ann, "cress", 0, [7]).status() == 200
    for today in 1..=25 {
      expect bob.post("/plots/1/pick", "").status() == 200
      expect tend(ann, job, 0, [7]).status() == 200
      for plot, owner in [ann, bob] { expect tend(owner, "weed", plot, whole_plot).status() == 200 }
      if today <= 17 {
        expect sow(bob, if today == 17 { "rice" } else { "herb{today - 1}" }, 1, [4]).status()
          == 200
      }

      end_days(steward, 1)
    }

    lines = stunted_lines(ann.get("/plots/0"), "squares.7.plant")
    expect_diary_agrees(ann, 0)
  })

  lines
}

test "the only rival for water is named, though 16 others took nutrient" {
  expect stunted_beside_herbs((20, 1), (0, 4), (20, 0), "compost")
    == ["Lack of water held it back on 9 days.", "bob's rice took 15 water from its soil."]
}

test "the only rival for nutrient is named, though 16 others took water" {
  expect stunted_beside_herbs((1, 7), (4, 0), (0, 20), "water")
    == ["Lack of nutrient held it back on 1 day.", "bob's rice took 18 nutrient from its soil."]
}

test "a 17th rival for nutrient is put down as other crops" {
  lines = stunted_beside_herbs((0, 20), (0, 20), (0, 20), "compost")
  expect lines.size == 18
    and lines[..2] == [
      "Lack of nutrient held it back on 14 days.",
      "bob's other crops took 69 nutrient from its soil.",
    ]

  for number in 0..16 {
    expect lines.any(line => line.starts_with("bob's herb{number} took "))
  }
}
