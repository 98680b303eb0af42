// Reading one's diary. Every lookup here is under the caller's own id, so not even a helper or the
// steward can read someone else's.
import error
import json { Json }
import server/http { Request, Response, SignedIn }
import server/members { Members }
import server/verbs { Verbs }
import /src/diary { Entry }
import /src/hillside { SquareName, name_of }
import /src/plants { Need }
import /src/state { database }
import /src/wording { Remark }

pub fn add_routes(edit router: http.Router<Text>) {
  router.read("GET /diary", list)
  router.read("GET /diary/:id", show)
  router.write("DELETE /diary", clear)
}

type Status = growing | ripe | picked | uprooted

data EntryView is Json {
  id: Text,
  crop: Text,
  square: SquareName,
  planted_on: Int,
  status: Status,
  full_yield: Int,
  ended_on: Int? = none,
  picked_by: Text? = none,
  harvest: Int? = none,
  helped: List<Remark>,
  stunted: List<Remark>,
  days: List<DayView>? = none,
}

// The three needs and `growth` are percentages.
data DayView {
  day: Int,
  water: Int,
  nutrient: Int,
  light: Int,
  growth: Int,
  limited_by: List<Need>,
}

type PageSize = Int where 1 <= it <= 100
data Wanted is http.Query { from: Text = "", limit: PageSize = 32 }

data DiaryPage { plants: List<EntryView>, next: Text? }
DiaryPage is Json { writes_null = true }

// The latest planting comes first.
fn list(caller: SignedIn<Text>, request: Request, wanted: Wanted) -> DiaryPage {
  people = database.members()
  database.read(request, state => {
    entries = state.diaries.all().under(caller.id).reversed()
    page = entries.page(wanted.from, wanted.limit, ((_, id), entry) => view(id, entry, people))
    DiaryPage { plants: page.items, next: page.next }
  })
}

fn show(caller: SignedIn<Text>, request: Request, id: Str) -> EntryView {
  people = database.members()
  database.read(request, state => {
    entry = error.found(state.diaries.get((caller.id, id)))
    EntryView { ..view(id, entry, people), days: view_days(entry) }
  })
}

// Erases the entries of plants that are no longer in the ground.
fn clear(caller: SignedIn<Text>, request: Request) -> Response {
  database.write(request, caller, (state, tx) => {
    for id in state.diaries.all().under(tx.user_id).keys() {
      if state.diaries.get(id)?.ending is not none { state.diaries.remove(id) }
    }

    http.empty(204)
  })
}

fn view(id: Str, entry: Entry, people: Members) -> EntryView {
  in_ground = EntryView {
    id,
    crop: entry.crop_name,
    square: name_of(entry.square),
    planted_on: entry.planted_on,
    status: if entry.days.size == entry.crop.days_to_ripen { :ripe } else { :growing },
    full_yield: entry.crop.full_yield,
    helped: wording.helped(entry, people),
    stunted: wording.stunted(entry, people),
  }

  match entry.ending {
    none => in_ground
    some(:uprooted(day)) => EntryView { ..in_ground, status: :uprooted, ended_on: day }
    some(:picked(by, day, amount)) => EntryView {
      ..in_ground,
      status: :picked,
      ended_on: day,
      picked_by: wording.name(by, people),
      harvest: amount,
    }
  }
}

fn view_days(entry: Entry) -> List<DayView> {
  List.filled_by(entry.days.size, age => {
    met = entry.days[age]
    DayView {
      day: entry.planted_on + age,
      water: met.water,
      nutrient: met.nutrient,
      light: met.light,
      growth: met.least(),
      limited_by: Need.all.filter(need => met.is_limited_by(need)),
    }
  })
}
