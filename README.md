# Gardens Over the Fence

A shared garden game, served as a JSON API. Each member tends one plot on a hillside, and water,
roots and weeds pay no attention to the fences. Come back after a while, and your diary says who and
what helped or stunted each plant.

## Running it

    stet build
    STEWARD_NAME=sam STEWARD_PASSWORD='a long password' SEED=7 tmp/main

| Setting | Meaning | Default |
|-|-|-|
| `STEWARD_NAME`, `STEWARD_PASSWORD` | Add the steward's account | |
| `SEED` | Decides the weather and all other chance, from the first start on | random |
| `DAY_LENGTH` | How often a day ends, such as `10m` | `24h`, at midnight UTC |
| `HOST`, `PORT`, `DATA` | Where it listens, and the folder for its data | `127.0.0.1`, `8080`, `data` |

## A first harvest

    token() { sed 's/.*"token":"\([^"]*\)".*/\1/'; }
    api=127.0.0.1:8080
    sam=$(curl -s $api/login --json '{"name":"sam","password":"a long password"}' | token)
    ann=$(curl -s $api/join --json '{"name":"ann","password":"a long password"}' | token)

    curl --oauth2-bearer $sam -X PUT $api/crops/radish \
      --json '{"water":6,"nutrient":2,"light":8,"reach":0,"days_to_ripen":3,"full_yield":10}'
    curl --oauth2-bearer $ann $api/plots/0/plant --json '{"crop":"radish","squares":["a1","b1"]}'
    curl --oauth2-bearer $ann $api/plots/0/water --json '{"squares":["a1"]}'
    for day in 1 2 3; do curl --oauth2-bearer $sam -X POST $api/day/end; done
    curl --oauth2-bearer $ann $api/garden/map
    curl --oauth2-bearer $ann $api/plots/0
    curl --oauth2-bearer $ann -X POST $api/plots/0/pick
    curl --oauth2-bearer $ann $api/diary

## Going away for a month

Write down your daily round, and lend your plot to a neighbor:

    bob=$(curl -s $api/join --json '{"name":"bob","password":"a long password"}' | token)
    curl --oauth2-bearer $ann -X PUT $api/plots/0/orders --json '{"steps":[
      {"do":"pick"},
      {"do":"plant","crop":"radish","squares":["a1","b1"]},
      {"do":"weed","squares":["a1","b1"]},
      {"do":"water","squares":["a1","b1"],"below":10},
      {"do":"compost","squares":["a1","b1"],"below":15}]}'
    curl --oauth2-bearer $ann -X PUT $api/loans/bob --json '{"days":31}'

These orders run for seven days, counting today. To keep them going, bob calls in once a week:

    curl --oauth2-bearer $bob -X POST $api/plots/0/orders/renew

When you're back, the log says what was done and missed on each day:

    curl --oauth2-bearer $ann $api/plots/0/orders
    curl --oauth2-bearer $ann $api/basket

## The game

There are up to 120 plots, three to a terrace, numbered across and then downhill. A plot has 16
squares, from `a1` to `d4`, and row 1 is uphill. When a day ends, any orders run, and then:

1. **Rain falls** on every square. Half of a square's water over 10 runs to the square below, and
   the sun dries a little. A square holds up to 30 water and 60 nutrient.
2. **Roots feed.** A plant spreads its needs over the squares within its crop's `reach`, in
   proportion to what they hold. A square that runs short is shared in proportion to what was asked.
3. **Plants grow,** by the percentage of their least-met need: `water`, `nutrient` or `light`. A plant
   is ripe after `days_to_ripen` days, and gives `full_yield` times its average growth, rounded down.
4. **Weeds** grow to a height of 4, feeding on their square and shading its plant. At full height
   they cast seed up to two squares away.

Each day a plot gets 8 cans of 10 water, which can't be saved, and 2 scoops of compost with 15
nutrient each, of which it can keep 16. Bare soil slowly recovers, and a crop that `enriches` adds
that much nutrient to the four squares beside it on each day that it grows.

If lack of water held a plant back, its diary also names the crops and weeds that drank uphill of it,
as in "ann's rice drank 315 water uphill of it." That's what they drew on days with rain, from the
planting to the last day that lack of water held it back, from the four squares of its column in the
plot directly above. Squares within the plant's own reach are left out, since those who drink there
are its rivals. These lines come last in `stunted`, largest first, with the cause `uphill_crop` or
`uphill_weeds`. The figure is what was drunk, which may be more than would have arrived, and plots
further up aren't named.

### What's holding a plant back

When you look at your own plot, or plant, water, compost, weed or uproot on it, each `plant` in the
reply has two fields from its diary entry:

- `latest` is its most recent day of growing. It's left out until the plant has had a day, and a
  ripe plant keeps that of the day it ripened.
- `stunted` has the entry's lines, in the same order, or is an empty list if there are none.

In the first harvest above, this is `b1` after two days:

    {"crop":"radish","days_left":1,"harvest_so_far":4,"full_yield":10,
     "latest":{"day":2,"water":33,"nutrient":100,"light":87,"growth":33,"limited_by":["water"]},
     "stunted":[{"cause":"dry_soil","text":"Lack of water held it back on 1 day."}]}

Only you can read your diary, so anyone else, even a helper or the steward, gets neither field.

### Standing orders

Orders have 1 to 10 steps, and a step lists 1 to 16 `squares`, none twice, unless it picks.

| `do` | Also takes | The squares that are due |
|-|-|-|
| `pick` | | All with a ripe plant, from `a1`, `b1` to `d4` |
| `plant` | `crop` | Those with no plant, as listed |
| `weed` | | Those with weeds, as listed |
| `water` | `below`, 1 to 30 | Those with a growing plant and less water than that. One can each, driest first, ties as listed |
| `compost` | `below`, 1 to 60 | Likewise for nutrient, with one scoop each |

Whoever last wrote or renewed them is their keeper for seven days, counting that one. They run as
each of those days ends, if the keeper may then tend the plot, and count as the keeper's work. A
renewal that would make them stop sooner gets 409 `would_shorten`. Lapsed orders can be renewed.

The steps run in order, with the cans and scoops that are left. Each does as many squares as it can,
and misses the rest for `no_water`, `no_compost`, `no_crop` or `diary_full`.

Reading, writing and renewing all return the `steps`, the `keeper` and `last_day` if they would run
today, and a `log` of the latest 30 runs, latest first. A run has its `day`, `keeper` and `steps`,
such as `{"do":"water","done":["d1","c1"],"missed":["b1"],"why":"no_water"}`.

## Routes

`/join` and `/login` return the bearer token that the others need. A write may have an
`idempotency-key` header, which makes it safe to send again.

| Route | Who | What it does |
|-|-|-|
| `POST /join`, `POST /login` | anyone | Take `name` and `password`. Joining gives you a plot |
| `POST /logout`, `DELETE /me` | member | Leaving takes `password`, ten minutes after logging in |
| `GET /day` | member | The day's number, and the weather that it will end with |
| `GET /garden`, `GET /garden/map` | member | Who has which plot, and a map in plain text |
| `GET /plots/:plot` | member | Each square's water, nutrient, weeds and plant. Its owner also sees what's holding each plant back |
| `GET /crops` | member | The crops and their needs |
| `POST /plots/:plot/plant` | owner, helper | Takes `crop` and `squares` |
| `POST /plots/:plot/water`, `/compost`, `/weed` | owner, helper | Take `squares` |
| `POST /plots/:plot/pick` | owner, helper | Moves every ripe plant to the owner's basket |
| `POST /plots/:plot/uproot` | owner | Takes `squares`, whose plants mustn't be ripe |
| `PUT /plots/:plot/orders` | owner | Takes `steps`, which replace any old ones. Renews them, and keeps the log |
| `POST /plots/:plot/orders/renew` | owner, helper | Makes you their keeper for seven days |
| `GET /plots/:plot/orders` | owner, helper | The orders and their log |
| `DELETE /plots/:plot/orders` | owner | Removes both |
| `PUT /loans/:helper`, `DELETE /loans/:helper` | owner | Lend your plot for `days`, or take it back |
| `GET /loans` | member | What you've lent and borrowed |
| `GET /basket` | member | Your harvest, by crop |
| `GET /diary` | member | Your plants, latest first. Pass a page's `next` as `?from=` |
| `GET /diary/:id` | member | One of them, day by day |
| `DELETE /diary` | member | Erases the plants that were picked or uprooted |
| `PUT /crops/:name`, `DELETE /crops/:name` | steward | Define or remove a crop |
| `POST /day/end` | steward | Ends the day now |
| `DELETE /members/:name` | steward | Removes a member, and frees their plot |

A crop has `water` and `nutrient` (0 to 20), `light` (0 to 10), `reach` (0 to 2), `days_to_ripen`
(1 to 120), `full_yield` (1 to 10,000), and optionally `enriches` (0 to 5).

Joining as "(vacant)" or "A former gardener", in any mix of capitals, gets 400 `bad_name`, since the
map and diaries use those for nobody.

The last steward's `DELETE /me` gets 409 `last_steward`. To add another, restart the server with a
`STEWARD_NAME` that nobody has used, and a `STEWARD_PASSWORD`.

## What's proved, and what isn't

**Proved** for calls that return, taking the store library's word for how tables work:
- **Growth.** A plant grows by exactly the percentage of its least-met need, given the water and
  nutrient that its own roots took from the soil, and the sunshine that its square's weeds let
  through. With none of something within its reach, it doesn't grow. Its harvest is in proportion to
  its growth. The growth that's saved is that growth, in that day's weather. This starts from the
  soil as the roots find it: the rain, runoff and enriching before that, and saving the soil
  afterward, are only tested.
- **Roots.** Those in a square never take more than it holds, and it loses just what they take. Each
  share goes to the roots that asked for it, from a square within their crop's reach, and they get
  no more than they need. They lose out to others only in a square that's emptied, where each share
  is within one unit of the exact proportion. How they spread their need is only tested.
- **Harvest.** Picking takes every ripe plant of a plot and no other, and adds their whole harvest
  to the basket of the plot's owner and to no other. No route adds to a basket except as that much
  ripe crop goes from its owner's plot, or loses ripe crop or a basket unless its owner is leaving.
- **Plots.** No route lets anyone change a plot but its owner and their current helpers, apart from
  ending a day or giving a newcomer a vacant one. Only a change made as its owner, as when they
  leave or are removed, can remove a growing plant or give a plot up, and its plants then go too.
  Only an owner can make or extend a loan. Working out its last day is only tested.
- **Crops.** Only the steward changes crops. A new plant is the plot owner's seedling of a crop as
  it's then defined. It keeps that crop, and nothing but a day changes its age or growth.
- **Days** pass one at a time, and the seed never changes. Apart from what orders do, a day keeps
  every plant in every plot, ages each growing one by exactly one day, and leaves ripe ones and
  baskets alone. When days end is only tested.
- **A day's end brings no other tending,** on any day, whether the steward or the clock ends it, and
  whoever's orders run. Each plot gets the steps of its own orders if they run, once each and in
  order, and then the day itself, and nothing else. A step that picks or plants leaves the soil,
  weeds, cans and scoops alone, and plants only its own crop, in empty squares that it lists. Any
  other step does just its chore, on the squares that are due. The proof takes from the code which
  squares those are, what a chore does and what the day itself does. This is proved for every route
  and for the clock, and isn't checked again as the server runs.
- **Orders.** Only their owner writes or removes them. Only someone who may tend the plot becomes
  their keeper, by their own request. As a day ends, a plot's orders log one run, in the keeper's
  name, just if neither the keeper's week nor any loan that they need is over, and both keeper
  and owner are still members. `last_day` is worked out as the last such day. No run is logged at
  any other time. A run touches no other plot, basket or diary, uproots nothing, and plants only the
  owner's seedlings. If it has a step that picks, the owner's basket gains just the plot's ripe
  crop, and otherwise nothing is picked. Which squares a run plants, weeds, waters or composts, what
  the log says of them, and that they never stop a day from ending, are only tested.
- **Blame.** No route makes an entry blame a need, on the soil, the sky, a rival or someone uphill,
  unless it was the least met and fell short on one of the entry's days. A day's report has the true
  percentage of each need, and a rival gets more blame only for one that held the plant back that
  day. That each report reaches its entry, which rival is named and for how much, and the wording,
  are only tested.
- **Uphill.** Given a day's draws, a plant's report has just the water that each crop or weed drew
  from the squares uphill of it, or none if there was no rain. Its rivals' water is from the squares
  that it reaches, and no square is both. Recording a report counts each unit from uphill once,
  against the one who drank it or their owner's "other crops", and brings the blame up to those
  totals just if lack of water held the plant back that day. Passing the report from the one step to
  the other, which crops keep their names, and the lines' order and wording, are only tested.
- **Diaries.** Only those who tend a plot write in its diary, and only its owner erases an entry.
  A day erases no entry, rewrites none of their earlier days, and begins or ends one only if its
  owner's orders run. Nothing else changes an entry, apart from how it ended. What that says, such
  as who picked it and how much, is only tested.
- **A plot agrees with the diary.** Its owner is shown, for the plant in each square, just the last
  day and the `stunted` lines that `GET /diary/:id` gives for that plant, and anyone else is shown
  neither. That each route passes the real caller, and the plot as it now is, is only tested.
- **Privacy.** Nothing in someone else's diary or basket changes a reply or a refusal from the GET
  routes above. Two cases have a claim of their own instead: `GET /basket` gives just your amounts,
  and each entry on a page of `GET /diary` is yours, though where a page ends is only tested. This
  covers the routes listed in src/privacy.stet, trusts each handler to pass the real caller, and
  says nothing of timing, or of what a full diary has already made orders miss.

**Checked on every change,** which isn't saved otherwise: nobody has two plots, a vacant plot has no
plants when it's handed on, a plant in the ground has an open diary entry, and the limits on crops
and on a diary's size. That a steward is left is checked whenever an account is removed, and that a
renewal doesn't shorten orders is checked at each one.

**Only tested:**
- That a seed always brings the same skies, rain and other luck.
- Runoff, enriching, fallow soil, weeds, and who gets credit or blame. src/day_model.tests compares
  whole days in random gardens with a plain version.
- That fair requests are accepted, and others get the right refusal. src/main.tests compares the
  server with a plain model of planting, lending, picking and leaving.
- That orders leave plots, diaries and baskets just as their keeper's requests would have.
  src/main.tests plays random weeks both ways, and compares them. It also ends days across crashes.
- That the replies to others' writes don't depend on your diary or basket, by playing a scene with
  and without a secret. There's one exception: a helper who tries to plant is told if your diary is
  full, and so is one who reads your orders' log. Anyone can see what they've left unplanted.
- That the reserved names are refused, and that one stays if two stewards try to leave at once.
- Watering and compost, the map, crashes and races. test/full_garden.py runs a full garden through
  the longest season, and slow/month_of_orders.py goes on through a month of the longest orders.
