// Leaving, and being removed by the steward.
import json
import tasks
import server/scenarios { Reply, TestClient, day, kill, start, wait }
import /src/main { with_server }
import ./helpers {
  anns_orders, end_days, join, leave, lend, lettuce_garden, log_in, put_crop, radish, renew,
  sign_up, sow, tend, the_round, whole_plot, write_orders,
}

with scenarios

test "the steward can remove a member, whose plot goes to the next to join" {
  with_server(() => {
    (steward, ann, bob) = (log_in("sam"), sign_up("ann"), sign_up("bob"))
    expect bob.delete("/members/ann").status() == 403
    expect steward.delete("/members/sam").status() == 403
    expect steward.delete("/members/ann").status() == 204
    expect ann.get("/garden").status() == 401
    expect bob.get("/plots/0").json_at("owner") == "null"
    expect bob.get("/garden/map").contains("0: (vacant)")
    expect sign_up("cat").get("/garden").int_at("your_plot") == 0
  })
}

test "the steward can remove a member whose name looks like an email address" {
  name = each("eve@example.com", "e@x", "eve@")
  with_server(() => {
    (steward, eve) = (log_in("sam"), sign_up(name))
    expect steward.delete("/members/{name}").status() == 204
    expect eve.get("/garden").status() == 401
    expect steward.get("/plots/0").json_at("owner") == "null"
  })
}

// ## Passwords

test "an old session needs the password to delete the account" {
  with_server(() => {
    ann = sign_up("ann")
    wait(day)
    expect ann.delete("/me").status() == 403
    expect ann.call("DELETE", "/me", `{"password":"bob password"}`).text_at("error")
      == "bad_password"
    expect ann.call("DELETE", "/me", `{"password":"ann password"}`).status() == 204
  })
}

test "a wrong password is refused just after joining, though none is needed" {
  with_server(() => {
    (ann, bob) = (sign_up("ann"), sign_up("bob"))
    refusal = ann.call("DELETE", "/me", `{"password":"not my password"}`)
    expect refusal.status() == 403 and refusal.text_at("error") == "bad_password"
    expect ann.get("/garden").int_at("your_plot") == 0
    expect leave(ann, "ann").status() == 204
    expect bob.delete("/me").status() == 204
  })
}

test "a password may come in a form, and a body that can't be read erases nothing" {
  with_server(() => {
    (_, ann, _, _) = lettuce_garden()
    refusal = ann.call("DELETE", "/me", "password=not+my+password", :form)
    expect refusal.status() == 403 and refusal.text_at("error") == "bad_password"
    expect ann.call("DELETE", "/me", `{"password":"not my password"`).status() == 400
    expect ann.get("/plots/0").text_at("owner") == "ann"
    expect ann.call("DELETE", "/me", "password=ann+password", :form).status() == 204
  })
}

// What a request to leave gives as the password.
type Offer = nothing | null | own | anothers | text(Text) | number(Int) | list

// Returns none if the request has no password field.
fn Offer.as_json(self) -> Text? {
  match self {
    :nothing => none
    :null => "null"
    :own => json.quote("ann password")
    :anothers => json.quote("bob password")
    :text(typed) => json.quote(typed)
    :number(typed) => "{typed}"
    :list => `["ann password"]`
  }
}

test "an account is erased just for its own password, or for none in a session's first ten minutes" (
  offer: Offer,
) {
  age = each(0s, 9m, 11m)
  with_server(() => {
    (ann, bob) = (sign_up("ann"), sign_up("bob"))
    wait(age)
    field = offer.as_json().map(value => `"password":` + value) else ""
    reply = ann.call("DELETE", "/me", "\{{field}}")
    is_own = offer is :own or offer == :text("ann password")
    if is_own or (offer is :nothing | :null and age < 10m) {
      expect reply.status() == 204 and ann.get("/garden").status() == 401
    } else {
      expect reply.status() == 403 and reply.text_at("error") == "bad_password"
      expect ann.get("/garden").int_at("your_plot") == 0
      expect bob.get("/plots/0").text_at("owner") == "ann"
    }
  })
}

// ## What goes with a member

// Ann leaves, or the steward removes her.
fn see_off(ann: TestClient, steward: TestClient, is_removed: Bool) -> Reply {
  if is_removed { steward.delete("/members/ann") } else { ann.delete("/me") }
}

test "a member's plot goes to someone who joins at once, even after a crash" {
  (is_removed, crashes) = (each(true, false), each(false, true))
  with_server(() => {
    (steward, ann, _, _) = lettuce_garden()
    simulate(only: [], () => {
      expect see_off(ann, steward, is_removed).status() == 204
      if crashes {
        kill()
        start([])
      }

      expect join("dan").int_at("plot") == 0
    })
  })
}

test "a member's plants and loans have gone as soon as she has" {
  (is_removed, picks_first) = (each(true, false), each(true, false))
  with_server(() => {
    (steward, ann, bob, _) = lettuce_garden()
    _ = sow(ann, "lettuce", 0, [0])
    _ = lend(ann, "bob", 30)
    end_days(steward, 5)
    simulate(only: [], () => {
      expect see_off(ann, steward, is_removed).status() == 204
      if picks_first {
        refusal = bob.post("/plots/0/pick", "")
        expect refusal.status() == 403 and refusal.text_at("error") == "not_your_plot"
      }

      plot = bob.get("/plots/0")
      expect plot.json_at("owner") == "null" and not plot.contains("lettuce")
    })
  })
}

test "a full diary goes at once too" {
  is_removed = each(true, false)
  with_server(() => {
    (steward, ann, _, _) = lettuce_garden()
    for _ in 0..2000 by 16 {
      _ = sow(ann, "lettuce", 0, whole_plot)
      _ = tend(ann, "uproot", 0, whole_plot)
    }

    expect sow(ann, "lettuce", 0, [0]).status() == 409
    expect see_off(ann, steward, is_removed).status() == 204
    expect join("dan").int_at("plot") == 0
  })
}

test "whatever fails, and whoever else is busy, a member goes with all that she holds or stays" {
  is_removed = each(true, false)
  with_server(() => {
    (steward, ann, bob, cat) = lettuce_garden()
    _ = sow(ann, "lettuce", 0, [0])
    _ = lend(ann, "bob", 30)
    replies = simulate(() => tasks.map_index(4, at => match at {
      0 => see_off(ann, steward, is_removed)
      1 => sow(bob, "lettuce", 0, [1])
      2 => lend(cat, "ann", 30)
      else => lend(ann, "cat", 30)
    }))

    has_gone = ann.get("/day").status() == 401
    expect has_gone or replies[0].end is not :status(204)
    expect bob.get("/plots/0").contains("lettuce") == not has_gone
    expect tend(bob, "water", 0, [0]).status() == if has_gone { 403 } else { 200 }
    expect join("dan").int_at("plot") == if has_gone { 0 } else { 3 }
  })
}

test "orders go with their owner, and the plot's next owner doesn't inherit them" {
  with_server(() => {
    (steward, ann, bob, _) = lettuce_garden()
    _ = write_orders(ann, the_round)
    _ = lend(ann, "bob", 9)
    _ = renew(bob)
    end_days(steward, 2)
    _ = steward.delete("/members/ann")
    dan = sign_up("dan")
    expect dan.get("/garden").int_at("your_plot") == 0
    _ = lend(dan, "bob", 9)
    for reader in [dan, bob] { expect reader.get(anns_orders).status() == 404 }
    end_days(steward, 1)
    expect not dan.get("/plots/0").contains("lettuce")
  })
}

test "orders stop the moment that their keeper or their owner is removed" {
  removed = each("ann", "bob")
  with_server(() => {
    (steward, ann, bob, _) = lettuce_garden()
    _ = write_orders(ann, the_round)
    _ = lend(ann, "bob", 9)
    _ = renew(bob)
    simulate(only: [], () => {
      expect steward.delete("/members/{removed}").status() == 204
      end_days(steward, 1)
    })

    // A lettuce would have taken some.
    expect steward.get("/plots/0").int_at("squares.0.nutrient") == 30
  })
}

// ## Stewards

// Restarts the server so that it adds a steward.
fn add_steward(name: Str) -> TestClient {
  start(["STEWARD_NAME={name}", "STEWARD_PASSWORD={name} password"])
  log_in(name)
}

test "the last steward can't leave until there's another" {
  with_server(() => {
    (steward, _) = (log_in("sam"), sign_up("ann"))
    refusal = leave(steward, "sam")
    expect refusal.status() == 409 and refusal.text_at("error") == "last_steward"
    expect refusal.text_at("message").contains("STEWARD_NAME")
    end_days(steward, 1)

    sue = add_steward("sue")
    expect leave(steward, "sam").status() == 204
    expect steward.get("/day").status() == 401
    expect leave(sue, "sue").text_at("error") == "last_steward"
  })
}

test "whatever fails, a steward stays when two try to leave at once" {
  with_server(() => {
    (names, both) = (["sam", "sue"], [log_in("sam"), add_steward("sue")])
    replies = simulate(() => tasks.map_index(2, at => leave(both[at], names[at])))
    expect replies.count(reply => reply.end is :status(204)) <= 1

    for at, steward in both { _ = leave(steward, names[at]) }
    expect both.map(steward => steward.post("/day/end", "").status()).sorted() == [200, 401]
  })
}

// Each number picks one of those who are members at the time.
type Turnover = appoint | join | leave(u8) | remove(by: u8, whom: u8)
data Account { name: Text, client: TestClient, is_steward: Bool }

test "whoever comes and goes, there's a steward, and anyone else may leave" (
  steps: [Turnover; 12],
) {
  with_server(() => {
    var here: List<Account> = [Account { name: "sam", client: log_in("sam"), is_steward: true }]
    for number, step in steps {
      name = "member-{number}"
      match step {
        :appoint => here.push(Account { name, client: add_steward(name), is_steward: true })
        :join => here.push(Account { name, client: sign_up(name), is_steward: false })
        :leave(who) => {
          leaver = here.remove(Int(who) % here.size)
          may_leave = here.any(other => other.is_steward)
          expect leave(leaver.client, leaver.name).status() == if may_leave { 204 } else { 409 }
          if not may_leave { here.push(leaver) }
        }
        :remove(by, whom) => {
          (remover, at) = (here[Int(by) % here.size], Int(whom) % here.size)
          may_remove = remover.is_steward and not here[at].is_steward
          reply = remover.client.delete("/members/{here[at].name}")
          expect reply.status() == if may_remove { 204 } else { 403 }
          if may_remove { _ = here.remove(at) }
        }
      }

      expect here.any(member => put_crop(member.client, "radish", radish).status() == 200)
    }
  })
}
