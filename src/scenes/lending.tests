// Loans, and what a helper may do.
import tasks
import server/scenarios
import /src/main { with_server }
import ./helpers { end_days, lend, log_in, sign_up, sow, steward_with_radish, tend }

with scenarios

test "a helper plants, tends and picks, and the harvest is the owner's" {
  with_server(() => {
    (steward, ann, bob) = (steward_with_radish(), sign_up("ann"), sign_up("bob"))
    expect lend(ann, "bob", 7).int_at("last_day") == 7
    expect bob.get("/loans").json_at("borrowed") == `[{"plot":0,"owner":"ann","last_day":7}]`
    expect sow(bob, "radish", 0, [5]).status() == 200
    for chore in ["water", "compost", "weed"] { expect tend(bob, chore, 0, [5]).status() == 200 }
    expect tend(bob, "uproot", 0, [5]).status() == 403
    end_days(steward, 2)
    expect bob.post("/plots/0/pick", "").text_at("basket_of") == "ann"
    expect ann.get("/basket").json_at("basket") == `{"radish":10}`
    expect bob.get("/basket").json_at("basket") == `{}`
  })
}

test "a loan ends after its last day, or when it's taken back" {
  with_server(() => {
    (steward, ann, bob) = (log_in("sam"), sign_up("ann"), sign_up("bob"))
    _ = lend(ann, "bob", 2)
    end_days(steward, 1)
    expect tend(bob, "water", 0, [0]).status() == 200
    expect ann.get("/loans").json_at("lent") == `[{"helper":"bob","last_day":2}]`
    end_days(steward, 1)
    expect tend(bob, "water", 0, [0]).status() == 403
    expect ann.get("/loans").int_at("lent.size") == 0
    expect bob.get("/loans").int_at("borrowed.size") == 0

    _ = lend(ann, "bob", 2)
    expect tend(bob, "water", 0, [0]).status() == 200
    expect ann.delete("/loans/bob").status() == 204
    expect tend(bob, "water", 0, [0]).status() == 403
  })
}

test "a loan goes one way, and can't be passed on or inherited" {
  with_server(() => {
    (ann, bob, cat) = (sign_up("ann"), sign_up("bob"), sign_up("cat"))
    _ = lend(ann, "bob", 30)
    _ = lend(bob, "cat", 30)
    expect tend(ann, "water", 1, [0]).status() == 403
    expect tend(cat, "water", 0, [0]).status() == 403

    expect ann.delete("/me").status() == 204
    expect tend(bob, "water", 0, [0]).status() == 403
    expect sign_up("ann").get("/garden").int_at("your_plot") == 0
    expect tend(bob, "water", 0, [0]).status() == 403
  })
}

test "a loan needs a plot, another member and some days" {
  with_server(() => {
    (steward, ann) = (log_in("sam"), sign_up("ann"))
    expect lend(steward, "ann", 1).text_at("error") == "no_plot"
    expect lend(ann, "ann", 1).text_at("error") == "own_plot"
    expect lend(ann, "nobody", 1).status() == 404
    expect lend(ann, "sam", 0).status() == 400
  })
}

test "a plot can be lent to a member whose name looks like an email address, and taken back" {
  with_server(() => {
    (ann, bob) = (sign_up("ann"), sign_up("bob@example.com"))
    expect lend(ann, "bob@example.com", 7).status() == 200
    expect tend(bob, "water", 0, [0]).status() == 200
    expect ann.delete("/loans/bob@example.com").status() == 204
    expect tend(bob, "water", 0, [0]).status() == 403
  })
}

test "an owner and a helper who work at once share one barrel and one harvest" {
  with_server(() => {
    (steward, both) = (steward_with_radish(), [sign_up("ann"), sign_up("bob")])
    _ = lend(both[0], "bob", 7)
    _ = sow(both[0], "radish", 0, [5])
    end_days(steward, 2)
    statuses = simulate(only: [], () => tasks.map_index(2, at => {
      expect both[at].post("/plots/0/pick", "").status() == 200
      tend(both[at], "water", 0, [0, 1, 2, 3, 4]).status()
    }))

    expect statuses.sorted() == [200, 409]
    expect both[0].get("/basket").json_at("basket") == `{"radish":10}`
  })
}
