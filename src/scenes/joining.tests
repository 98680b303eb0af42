// Joining, logging in and out, and the names that nobody may take.
import tasks
import server/scenarios { anonymous, as_user }
import /src/main { with_server }
import ./helpers {
  end_days, join, lend, lettuce_garden, log_in, sign_up, sow, steward_with_radish, tend,
}

with scenarios

test "members who join at once each get a plot of their own" {
  with_server(() => {
    names = ["ann", "bob", "cat"]
    gardeners = simulate(only: [], () => tasks.map_index(3, at => sign_up(names[at])))
    plots = gardeners.map(gardener => gardener.get("/garden").int_at("your_plot"))
    expect plots.sorted() == [0, 1, 2]
    expect gardeners[0].get("/plots/{plots[1]}").text_at("owner") == "bob"
    expect gardeners[0].get("/plots/3").status() == 404
  })
}

test "a repeated join is refused, even with the same key, and its sender can log in" {
  with_server(() => {
    (retrying, form) =
      (anonymous().with_header("idempotency-key", "k"), "name=ann&password=ann+password")
    expect retrying.post("/join", form, :form).status() == 201
    repeat = retrying.post("/join", form, :form)
    expect repeat.status() == 409 and repeat.text_at("error") == "taken"
    ann = as_user("ann").with_login(anonymous().post("/login", form, :form))
    expect ann.get("/garden").int_at("plots.size") == 1
  })
}

test "logging out ends one session, and leaves the member's other" {
  with_server(() => {
    (_, first, _, _) = lettuce_garden()
    second = log_in("ann")
    expect first.post("/logout", "").status() == 204
    expect first.get("/garden").status() == 401
    expect second.get("/garden").int_at("your_plot") == 0
  })
}

// ## Names that stand for nobody

test "two names are reserved, and asking for one uses up no plot" {
  with_server(() => {
    for name in ["(vacant)", "(Vacant)", "A former gardener", "a FORMER gardener"] {
      refusal = join(name)
      expect refusal.status() == 400 and refusal.text_at("error") == "bad_name"
    }

    for plot, name in ["José", "vacant", "(vacant)2", "former gardener", "A  former gardener"] {
      expect join(name).int_at("plot") == plot
    }
  })
}

fn with_capitals(text: Str, is_capital: [Bool]) -> Text {
  var mixed = ""
  for at in 0..text.size {
    letter = text[at..at + 1]
    mixed.add(
      if is_capital[at % is_capital.size] { letter.upper_ascii() } else { letter.lower_ascii() }
    )
  }

  mixed
}

test "nobody can join as anything that's shown for a member who has left" (is_capital: [Bool; 20]) {
  with_server(() => {
    (steward, ann, bob) = (steward_with_radish(), sign_up("ann"), sign_up("bob"))
    _ = lend(ann, "bob", 7)
    _ = sow(bob, "radish", 0, [5])
    _ = tend(bob, "water", 0, [5])
    end_days(steward, 2)
    _ = bob.post("/plots/0/pick", "")
    expect bob.delete("/me").status() == 204

    on_map = ann.get("/garden/map").body.cut_text("1: ").1 else panic("the map lists plot 1")
    diary = ann.get("/diary")
    help = diary.text_at("plants.0.helped.0.text")
    stand_ins: List<Text> = [
      on_map.cut('\n').0,
      help.cut_text(" watered").0,
      diary.text_at("plants.0.picked_by"),
    ]
    for shown in stand_ins {
      refusal = join(with_capitals(shown, is_capital))
      expect refusal.status() == 400 and refusal.text_at("error") == "bad_name"
    }
  })
}
