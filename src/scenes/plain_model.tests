// Compares the server with a plain model of planting, lending, picking and leaving.
import json
import server/scenarios { Reply, TestClient, kill, start }
import /src/main { with_server }
import ./helpers { FewDays, PlainCrop, lend, log_in, put_crop, sign_up, sow, tend }

with scenarios

type Member = ann | bob | cat
type Corner = Int where 0 <= it <= 1

// The second member is the one whose plot it is, or who is lent to.
type Action =
  | sow(Member, Member, Corner)
  | uproot(Member, Member, Corner)
  | weed(Member, Member)
  | pick(Member, Member)
  | lend(Member, Member, FewDays)
  | take_back(Member, Member)
  | clear_diary(Member)
  | rejoin(Member)
  | redefine(FewDays)
  | end_day
  | crash

// Clover needs nothing, so it always gives its full yield, which is ten for each day of its season.
data Clover { days_left: Int, amount: Int }

data Holding {
  plants: [Clover?; 2] = [none, none],
  basket: Int = 0,
  entries: Int = 0,
  loans: [Int?; 3] = [none, none, none],  // the days left, by helper
}

data Model { holdings: [Holding; 3], season: Int }

// Returns the status that the server should give.
fn Model.apply(edit self, action: Action) -> Int {
  if action is :sow(by, owner, _) | :weed(by, owner) | :pick(by, owner) {
    if by != owner and (@holdings[Int(owner)].loans[Int(by)] else 0) <= 0 { return 403 }
  }

  match action {
    :sow(_, owner, at) => {
      edit holding = @holdings[Int(owner)]
      if holding.plants[at] is not none { return 409 }
      holding.plants[at] = Clover { days_left: @season, amount: 10 * @season }
      holding.entries += 1
    }
    :uproot(by, owner, at) => {
      if by != owner { return 403 }
      if (@holdings[Int(owner)].plants[at]?.days_left else 0) == 0 { return 409 }
      @holdings[Int(owner)].plants[at] = none
    }
    :pick(_, owner) => for at in 0..2 {
      edit holding = @holdings[Int(owner)]
      if holding.plants[at] is some(Clover { days_left: 0, amount }) {
        holding.basket += amount
        holding.plants[at] = none
      }
    }
    :lend(owner, helper, days) => {
      if owner == helper { return 400 }
      @holdings[Int(owner)].loans[Int(helper)] = days
    }
    :take_back(owner, helper) => {
      return if @holdings[Int(owner)].loans[Int(helper)].take() is none { 404 } else { 204 }
    }
    :clear_diary(owner) => {
      edit holding = @holdings[Int(owner)]
      holding.entries = holding.plants.count(plant => plant is not none)
      return 204
    }
    :rejoin(member) => {
      @holdings[Int(member)] = Holding {}
      for edit holding in @holdings { holding.loans[Int(member)] = none }
    }
    :redefine(days) => @season = days
    :end_day => for edit holding in @holdings {
      for edit plant in holding.plants {
        if edit plant is some(clover) { clover.days_left = max(clover.days_left - 1, 0) }
      }

      for edit loan in holding.loans { loan = loan.map(days => days - 1) }
    }
    :weed(_, _) | :crash => {}
  }

  200
}

fn send(action: Action, steward: TestClient, edit gardeners: [TestClient]) -> Reply {
  match action {
    :sow(by, owner, at) => sow(gardeners[Int(by)], "clover", Int(owner), [at])
    :uproot(by, owner, at) => tend(gardeners[Int(by)], "uproot", Int(owner), [at])
    :weed(by, owner) => tend(gardeners[Int(by)], "weed", Int(owner), [0])
    :pick(by, owner) => gardeners[Int(by)].post("/plots/{Int(owner)}/pick", "")
    :lend(owner, helper, days) => lend(gardeners[Int(owner)], helper.name, days)
    :take_back(owner, helper) => gardeners[Int(owner)].delete("/loans/{helper.name}")
    :clear_diary(owner) => gardeners[Int(owner)].delete("/diary")
    :rejoin(member) => {
      expect steward.delete("/members/{member.name}").status() == 204
      gardeners[Int(member)] = sign_up(member.name)
      gardeners[Int(member)].get("/garden")
    }
    :redefine(days) =>
      put_crop(steward, "clover", PlainCrop { days_to_ripen: days, full_yield: 10 * days })
    :end_day => steward.post("/day/end", "")
    :crash => {
      kill()
      start([])
      steward.get("/day")
    }
  }
}

fn expect_holding(gardener: TestClient, number: Int, holding: Holding) {
  plot = gardener.get("/plots/{number}")
  for at, plant in holding.plants {
    if plant is some(clover) {
      expect plot.int_at("squares.{at}.plant.days_left") == clover.days_left
      expect plot.int_at("squares.{at}.plant.full_yield") == clover.amount
    } else {
      expect not plot.json_at("squares.{at}").contains("clover")
    }
  }

  basket = if holding.basket == 0 {
    `{}`
  } else {
    json.object().put("clover", holding.basket).finish()
  }

  expect gardener.get("/basket").json_at("basket") == basket
  expect gardener.get("/diary").int_at("plants.size") == holding.entries
  expect gardener.get("/loans").int_at("lent.size")
    == holding.loans.count(days => (days else 0) > 0)
}

// Random steps seldom get this far by themselves: Bob is Ann's helper, and each has a ripe plant.
const opening: List<Action> = [
  :redefine(1),
  :lend(:ann, :bob, 3),
  :sow(:bob, :ann, 0),
  :sow(:bob, :bob, 0),
  :end_day,
]

test "the server allows, refuses and pays out just as a plain model does" (actions: [Action; 24]) {
  set_time_limit(2m)
  with_server(() => {
    steward = log_in("sam")
    var gardeners = Member.all.map(member => sign_up(member.name))
    var model = Model { holdings: [Holding {}; 3], season: 1 }
    for action in opening + actions {
      expect send(action, steward, edit gardeners).status() == model.apply(action)
      for number, gardener in gardeners { expect_holding(gardener, number, model.holdings[number]) }
    }
  })
}
