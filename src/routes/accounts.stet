// Signing up, logging in and leaving.
import error
import json { Json }
import server/account
import server/http { Anyone, NoLimit, Request, Response, SignedIn, Staff }
import server/members
import server/verbs { Verbs }
import /src/access
import /src/stand_ins
import /src/state { database }

// Erasing a full diary takes up to a tenth of a second, so this leaves room for a slow machine.
const erasing = http.Options { cpu: 10s }

pub fn add_routes(edit router: http.Router<Text>) {
  router.write("POST /logout", log_out)
  router.with(erasing, group => group.write("DELETE /members/:name", remove))

  // These hash a password, so they get a longer time limit.
  router.with(members.slow, group => {
    group.write("POST /join", join)
    group.write("POST /login", log_in)
    group.with(erasing, inner => inner.write("DELETE /me", leave))
  })

  // The library then erases the replies that it kept for the member's idempotency keys. Their rows
  // have already gone, unless an earlier release was stopped partway through removing them.
  members.on_removed(edit router, database, (state, tx, _) => state.remove_member(tx.user_id))
}

data Joined is Json { name: Text, plot: Int }

// server/members limits how often these two can be called.
fn join(_: Anyone<NoLimit>, request: Request) -> Response {
  login = members.login_in(request, "name")
  error.check(not stand_ins.is_reserved(login.name), "That name is reserved.", code: "bad_name")
  members.sign_up_and_log_in(request, login, database, (draft, member) => {
    plot = draft.state.assign_plot(draft.tx.user_id)
    http.json_of(201, Joined { name: member.name, plot })
  })
}

fn log_in(_: Anyone<NoLimit>, request: Request) -> Response {
  members.log_in_by_name(request, database)
}

fn log_out(caller: SignedIn<Text>, request: Request) -> Response {
  members.log_out(request, caller, database)
}

// For ten minutes after logging in, a member may leave their password out. One that's sent has to
// be right.
fn leave(caller: SignedIn<Text>, request: Request, body: http.Later<json.Doc>) -> Response {
  match sent_password(request, body) {
    some(password) => members.confirm_password(request, caller, password, database)
    none => members.confirm_caller(request, caller, none, database, grace: 600s)
  }

  database.write(request, caller, (state, tx) => {
    access.remove_account(edit state, edit tx, tx.user_id, members.as_self())
    http.empty(204)
  })
}

// Returns the password in a form or in JSON, or none if the body really has none. The library takes
// one that isn't a string, as in {"password":1234}, for none, but that has to count as a wrong one.
fn sent_password(request: Request, body: http.Later<json.Doc>) -> account.Password? {
  if account.password_if_sent(request) is some(password) { return password }
  sent = body.read() catch _ { return none }  // It's empty, or is a form.
  if sent.at("password").has_value() {
    fail error.forbidden("A password has to be a string.", code: "bad_password")
  }

  none
}

// This is how the steward frees a plot whose gardener isn't coming back.
fn remove(steward: Staff<Text>, request: Request, name: Str) -> Response {
  database.write(request, steward, (state, tx) => {
    member = access.member_named(tx, name)
    access.remove_account(edit state, edit tx, member.id, members.as_staff(steward))
    http.empty(204)
  })
}
