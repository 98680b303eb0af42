// What the scenes share. The steward is sam, and the gardeners are ann, bob, cat and dan, who join
// in that order and so have plots 0 to 3.
import json { Json }
import server/scenarios { Reply, TestClient, anonymous, as_user }

// ## Members

fn credentials(name: Str) -> Text {
  json.object().put("name", name).put("password", "{name} password").finish()
}

pub fn join(name: Str) -> Reply { anonymous().post("/join", credentials(name)) }

// Joins, and returns a client who is logged in.
pub fn sign_up(name: Str) -> TestClient { as_user(name).with_login(join(name)) }

pub fn log_in(name: Str) -> TestClient {
  as_user(name).with_login(anonymous().post("/login", credentials(name)))
}

pub fn leave(member: TestClient, name: Str) -> Reply {
  member.call("DELETE", "/me", json.object().put("password", "{name} password").finish())
}

// ## Crops

// A crop as a client sends it. It's apart from the server's own type, so that it pins the names of
// the fields, and can hold numbers that the server should refuse.
pub data PlainCrop {
  water: Int = 0,
  nutrient: Int = 0,
  light: Int = 0,
  reach: Int = 0,
  days_to_ripen: Int,
  full_yield: Int = 10,
  enriches: Int? = none,
}

pub PlainCrop is Json

// Its needs are small enough to be met on any day.
pub const radish = PlainCrop { water: 1, nutrient: 1, light: 1, days_to_ripen: 2 }
pub const lettuce = PlainCrop { water: 5, nutrient: 2, light: 6, days_to_ripen: 5 }
pub const rice = PlainCrop { water: 20, days_to_ripen: 30, full_yield: 100 }

pub fn put_crop(member: TestClient, name: Str, crop: PlainCrop) -> Reply {
  member.put("/crops/{name}", json.encode(crop))
}

pub fn define_crop(steward: TestClient, name: Str, crop: PlainCrop) {
  expect put_crop(steward, name, crop).status() == 200
}

// Returns the steward, who has defined the radish.
pub fn steward_with_radish() -> TestClient {
  steward = log_in("sam")
  define_crop(steward, "radish", radish)
  steward
}

// Returns the steward, who has defined lettuce, and then Ann, Bob and Cat.
pub fn lettuce_garden() -> (TestClient, TestClient, TestClient, TestClient) {
  steward = log_in("sam")
  define_crop(steward, "lettuce", lettuce)
  (steward, sign_up("ann"), sign_up("bob"), sign_up("cat"))
}

// ## Work

// Tests give a square by its place in a plot's reply, so 0 is a1, 1 is b1 and 15 is d4.
pub const whole_plot = List<Int>.filled_by(16, at => at)

pub fn named(squares: [Int]) -> List<Text> {
  squares.map(at => "{Char("abcd"[at % 4])}{at / 4 + 1}")
}

pub fn square_named(name: Str) -> Int {
  named(whole_plot).find(name) else panic("it names a square")
}

// Has a gardener do a job, such as "water", on some of a plot's squares.
pub fn tend(gardener: TestClient, job: Str, plot: Int, squares: [Int]) -> Reply {
  gardener.post("/plots/{plot}/{job}", json.object().put("squares", named(squares)).finish())
}

pub fn sow(gardener: TestClient, crop: Str, plot: Int, squares: [Int]) -> Reply {
  body = json.object().put("crop", crop).put("squares", named(squares)).finish()
  gardener.post("/plots/{plot}/plant", body)
}

pub fn lend(owner: TestClient, helper: Str, days: Int) -> Reply {
  owner.put("/loans/{helper}", json.object().put("days", days).finish())
}

// For generated steps, which have to overlap.
pub type FewDays = Int where 1 <= it <= 3

pub fn end_days(steward: TestClient, count: Int) {
  for _ in 0..count { expect steward.post("/day/end", "").status() == 200 }
}

// ## Standing orders

// ALL stands for the 16 squares.
pub const the_round: List<Text> = [
  `{"do":"pick"}`,
  `{"do":"plant","crop":"lettuce","squares":ALL}`,
  `{"do":"weed","squares":ALL}`,
  `{"do":"water","squares":ALL,"below":10}`,
  `{"do":"compost","squares":ALL,"below":15}`,
]

pub const anns_orders = "/plots/0/orders"

pub fn steps_json(steps: [Text]) -> Text {
  "[{steps.join(",")}]".replace("ALL", json.encode(named(whole_plot)))
}

pub fn write_orders(gardener: TestClient, steps: [Text], plot: Int = 0) -> Reply {
  gardener.put("/plots/{plot}/orders", `{"steps":` + steps_json(steps) + `}`)
}

pub fn renew(gardener: TestClient, plot: Int = 0) -> Reply {
  gardener.post("/plots/{plot}/orders/renew", "")
}

// The day and the keeper of each run in the log.
pub fn runs_in(reply: Reply) -> List<Text> {
  List.filled_by(reply.int_at("log.size"), at => {
    "{reply.int_at("log.{at}.day")} {reply.text_at("log.{at}.keeper")}"
  })
}

// A step in the log, whose squares are given as in "a1 b1".
pub fn logged(job: Str, done: Str = "", missed: Str = "", why: Str? = none) -> Text {
  step = json.object()
    .put("do", job)
    .put("done", done.words().list())
    .put("missed", missed.words().list())
  if why is some(lack) { step.put("why", lack).finish() } else { step.finish() }
}

pub fn latest_run(gardener: TestClient) -> List<Text> {
  reply = gardener.get(anns_orders)
  List.filled_by(reply.int_at("log.0.steps.size"), at => reply.json_at("log.0.steps.{at}"))
}

// ## What stunted a plant

// The sentences of the plant at `path`, in a diary's reply or a plot's.
pub fn stunted_lines(reply: Reply, path: Str) -> List<Text> {
  count = reply.int_at("{path}.stunted.size")
  List.filled_by(count, at => reply.text_at("{path}.stunted.{at}.text"))
}

// A plant's `latest` and `stunted`, as JSON. Each is none if it's left out.
pub fn growth_shown(plot: Reply, at: Int) -> (Text?, Text?) {
  path = "squares.{at}.plant"
  plant = json.parse(plot.json_at(path))
  (
    plant.root().get("latest").map(_ => plot.json_at("{path}.latest")),
    plant.root().get("stunted").map(_ => plot.json_at("{path}.stunted")),
  )
}

// Compares each plant on a plot with the open entry for its square.
pub fn expect_diary_agrees(owner: TestClient, number: Int) {
  (plot, diary) = (owner.get("/plots/{number}"), owner.get("/diary?limit=100"))
  for listed in 0..diary.int_at("plants.size") {
    if diary.text_at("plants.{listed}.status") is "picked" | "uprooted" { continue }
    entry = owner.get("/diary/{diary.text_at("plants.{listed}.id")}")
    at = square_named(entry.text_at("square"))
    age = entry.int_at("days.size")
    (latest, stunted) = growth_shown(plot, at)
    expect latest == if age == 0 { none } else { entry.json_at("days.{age - 1}") }
    expect stunted == entry.json_at("stunted")
    expect plot.int_at("squares.{at}.plant.full_yield") == entry.int_at("full_yield")
  }
}
