// The passing of days, by the clock or at the steward's word.
import json { Json }
import server/http { Request, Response, SignedIn, Staff }
import server/jobs
import server/verbs { Verbs }
import /src/state { State, database }
import /src/weather { Weather }

pub fn add_routes(edit router: http.Router<Text>, day_length: Duration) {
  router.read("GET /day", show)

  // A full garden's day takes about a quarter of a second, so this leaves room for a slow machine.
  router.with(http.Options { cpu: 10s }, group => group.write("POST /day/end", end_day))
  router.background(() => jobs.every(database, "end the day", day_length, (state, tx) => {
    state.end_day(edit tx)
  }))
}

// `weather` is what the garden will get when this day ends, so gardeners can plan for it.
pub data Today is Json { day: Int, weather: Weather }

pub fn today(state: State) -> Today { Today { day: state.day, weather: weather.on(state.luck()) } }

fn show(_: SignedIn<Text>, request: Request) -> Today {
  database.read(request, state => today(state))
}

fn end_day(steward: Staff<Text>, request: Request) -> Response {
  database.write(request, steward, (state, tx) => {
    state.end_day(edit tx)
    http.json_of(200, today(state))
  })
}
