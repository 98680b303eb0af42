// Gardens Over the Fence, a shared garden game. NOTES.md lists the rules that must always hold, and
// README.md says what checks each of them.

import cores
import settings
import system
import server/auth
import server/config
import server/http
import server/members
import server/rules
import server/saved_state
import ./privacy
import ./routes/accounts
import ./routes/catalog
import ./routes/days
import ./routes/diaries
import ./routes/garden
import ./routes/harvest
import ./routes/lending
import ./routes/standing
import ./routes/tending
import ./state { database, steward_role }

fn add_routes(edit router: http.Router<Text>, day_length: Duration) {
  accounts.add_routes(edit router)
  catalog.add_routes(edit router)
  days.add_routes(edit router, day_length)
  diaries.add_routes(edit router)
  garden.add_routes(edit router)
  harvest.add_routes(edit router)
  lending.add_routes(edit router)
  standing.add_routes(edit router)
  tending.add_routes(edit router)
  router.health("/healthz", () => true)
}

fn sign_in(request: http.SignInRequest) -> auth.SignIn<Text> {
  members.identify_caller(request, database.members())
}

// Saves the seed at the first start. A garden keeps it for good.
fn settle_seed(wanted: Int?) {
  seed = wanted else Random.below(Int.max_value())
  database.change(rules.no_caller(), (state, _) => if state.seed is none { state.seed = seed })
  if wanted is not none and wanted != database.state().seed {
    fail settings.invalid("SEED", "this garden was started with another seed")
  }
}

fn main() {
  system.private_file_modes()  // so that this machine's other users can't read what it saves
  host = settings.host("HOST") else "127.0.0.1"
  port = settings.port("PORT") else 8080
  seed = settings.int("SEED", 0)
  day_length = settings.duration("DAY_LENGTH") else 24h
  if day_length < 1s {
    fail settings.invalid("DAY_LENGTH", "it has to be at least 1s")
  }

  http_config = http.Config { max_body: 65_536, staff_role: steward_role }

  // Check the settings first, since opening the data may upgrade it, and that can't be undone.
  http_config.validate(host)
  with saved_state.Store = database.open() {
    settle_seed(seed)
    members.add_admin_from_env("STEWARD_NAME", "STEWARD_PASSWORD", database, steward_role)
    cores.each(config.core_count(port), _ => {
      http.serve(
        host,
        port,
        http_config,
        sign_in,
        http.coded_errors,
        router => add_routes(edit router, day_length),
        store: database.upkeep(),
      )
    })
  }
}
