// Reading one's diary. Every lookup here is under the caller's own id, so not even a helper or the
// steward can read someone else's.
import error
import json { Json }
import server/http { Request, Response, SignedIn }
import server/members { Members }
import server/verbs { Verbs }
import /src/diary { Entry }
import /src/hillside { SquareName, name_of }
import /src/plants { Need }
import /src/state { State, database }
import /src/wording { Remark }

pub fn add_routes(edit router: http.Router<Text>) {
  router.read("GET /diary", list)
  router.read("GET /diary/:id", show)
  router.write("DELETE /diary", clear)
}

pub type Status = growing | ripe | picked | uprooted

pub data EntryView is Json {
  id: Text,
  crop: Text,
  square: SquareName,
  planted_on: Int,
  status: Status,
  full_yield: Int,
  ended_on: Int? = none,
  picked_by: Text? = none,
  harvest: Int? = none,
  helped: List<Remark>,
  stunted: List<Remark>,
  days: List<DayView>? = none,
}

// The three needs and `growth` are percentages.
pub data DayView {
  day: Int,
  water: Int,
  nutrient: Int,
  light: Int,
  growth: Int,
  limited_by: List<Need>,
}

pub type PageSize = Int where 1 <= it <= 100
pub data Wanted is http.Query { from: Text = "", limit: PageSize = 32 }

pub data DiaryPage { plants: List<EntryView>, next: Text? }
pub DiaryPage is Json { writes_null = true }

// The latest planting comes first.
fn list(caller: SignedIn<Text>, request: Request, wanted: Wanted) -> DiaryPage {
  people = database.members()
  database.read(request, state => page_for(state, people, caller.id, wanted))
}

pub fn page_for(state: State, people: Members, viewer: Str, wanted: Wanted) -> DiaryPage {
  // Every entry that it shows is one of the viewer's own.
  claim every shown in result.plants {
    state.diaries.row((viewer, shown.id)) is some(entry)
      and identical(shown, view(shown.id, entry, people))
  }

  entries = state.diaries.all().under(viewer).reversed()
  page =
    entries.page<((Text, Text), Entry)>(wanted.from, wanted.limit, (key, entry) => (key, entry))
  prove every (key, entry) in page.items {
    key.0 == viewer and identical(state.diaries.row(key), some(entry))
  }

  DiaryPage {
    plants: page.items.map(((key, entry)) => view(key.1, entry, people)),
    next: page.next,
  }
}

fn show(caller: SignedIn<Text>, request: Request, id: Str) -> EntryView {
  people = database.members()
  database.read(request, state => entry_for(state, people, caller.id, id))
}

pub fn entry_for(state: State, people: Members, viewer: Str, id: Str) -> EntryView {
  entry = error.found(state.diaries.get((viewer, id)))
  EntryView { ..view(id, entry, people), days: view_days(entry) }
}

// Erases the entries of plants that are no longer in the ground.
fn clear(caller: SignedIn<Text>, request: Request) -> Response {
  database.write(request, caller, (state, tx) => {
    for id in state.diaries.all().under(tx.user_id).keys() {
      if state.diaries.get(id)?.ending is not none { state.diaries.remove(id) }
    }

    http.empty(204)
  })
}

fn view(id: Str, entry: Entry, people: Members) -> EntryView {
  in_ground = EntryView {
    id,
    crop: entry.crop_name,
    square: name_of(entry.square),
    planted_on: entry.planted_on,
    status: if entry.days.size == entry.crop.days_to_ripen { :ripe } else { :growing },
    full_yield: entry.crop.full_yield,
    helped: wording.helped(entry, people),
    stunted: wording.stunted(entry, people),
  }

  match entry.ending {
    none => in_ground
    some(:uprooted(day)) => EntryView { ..in_ground, status: :uprooted, ended_on: day }
    some(:picked(by, day, amount)) => EntryView {
      ..in_ground,
      status: :picked,
      ended_on: day,
      picked_by: wording.name(by, people),
      harvest: amount,
    }
  }
}

fn view_days(entry: Entry) -> List<DayView> {
  List.filled_by(entry.days.size, age => view_day(entry, age))
}

// The plant's most recent day of growing, if it has had one.
pub fn latest_day(entry: Entry) -> DayView? {
  if entry.days.is_empty() { none } else { view_day(entry, entry.days.size - 1) }
}

fn view_day(entry: Entry, age: Size) -> DayView {
  met = entry.days[age]
  DayView {
    day: entry.planted_on + age,
    water: met.water,
    nutrient: met.nutrient,
    light: met.light,
    growth: met.least(),
    limited_by: Need.all.filter(need => met.is_limited_by(need)),
  }
}
