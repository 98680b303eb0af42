// Starting the real server, on a simulated network, disk and clock. The tests of what it then does
// are in src/scenes/.
import json
import server/scenarios { anonymous, run_command, send_sigterm, start }
import ./scenes/helpers { join, lend, lettuce_garden, log_in, sign_up, tend }

with scenarios

const usual_settings: List<Text> = ["SEED=7", "STEWARD_NAME=sam", "STEWARD_PASSWORD=sam password"]

pub fn with_server(scene: fn()) { scenarios.run(main, settings: usual_settings, scene) }

// ## Settings

fn status_of_login(name: Str, password: Str) -> Int {
  body = json.object().put("name", name).put("password", password).finish()
  anonymous().post("/login", body).status()
}

test "a day can't be under a second, and a restart can't change the steward's password" {
  with_server(() => {
    _ = lettuce_garden()
    send_sigterm()
    refused = run_command("DAY_LENGTH=999ms")
    expect refused.exit_code == 2 and refused.stderr.contains("DAY_LENGTH")

    start(["STEWARD_PASSWORD=another password"])
    expect status_of_login("sam", "another password") == 401
    expect status_of_login("sam", "sam password") == 200
  })
}

// ## Data from an earlier release

// Saves an account, with no plot, as if it had been made as $OLD_NAME before any name was reserved.
fn add_old_member() {
  name = Env.get("OLD_NAME") else panic("the test sets it")
  with saved_state.Store = database.open() {
    password = members.hash_password("{name} password", database)
    database.change(rules.no_caller(), (_, tx) => {
      _ = members.add_account(edit tx, name, password, database)
    })
  }
}

fn main_with_old_member() -> u8 {
  add_old_member() catch e {
    Log.line("couldn't add the old member: {e}")
    return 1
  }

  main()
}

test "a member who already has a reserved name can log in, borrow a plot and be removed" {
  name = each("(vacant)", "A former gardener")
  settings = usual_settings + ["OLD_NAME={name}"]
  scenarios.run(main_with_old_member, settings: settings, () => {
    (steward, old_member, ann) = (log_in("sam"), log_in(name), sign_up("ann"))
    expect join(name).text_at("error") == "bad_name"
    expect lend(ann, name.percent_encode(), 7).text_at("helper") == name
    expect tend(old_member, "water", 0, [0]).text_at("owner") == "ann"
    expect steward.delete("/members/{name.percent_encode()}").status() == 204
    expect old_member.get("/garden").status() == 401
  })
}
