# Gardens Over the Fence

A shared garden game, served as a JSON API. Each member tends one plot on a hillside, and water,
roots and weeds pay no attention to the fences. Come back after a while, and your diary says who and
what helped or stunted each plant.

## Running it

    stet build
    STEWARD_NAME=sam STEWARD_PASSWORD='a long password' SEED=7 tmp/main

| Setting | Meaning | Default |
|-|-|-|
| `STEWARD_NAME`, `STEWARD_PASSWORD` | Add the steward's account | |
| `SEED` | Decides the weather and all other chance, from the first start on | random |
| `DAY_LENGTH` | How often a day ends, such as `10m` | `24h`, at midnight UTC |
| `HOST`, `PORT`, `DATA` | Where it listens, and the folder for its data | `127.0.0.1`, `8080`, `data` |
| `STET_MEMORY` | The most memory that it may use | All of the machine's or container's |

### Memory

Every diary is kept in memory, and days stop if that runs out. **A full garden with full diaries
needs `STET_MEMORY=1G`** if its crops ripen in a day, and more if they take longer. That's 120
members with 2,000 plants each, which orders can bring about in 125 days.

An entry keeps each day of its plant's life, and each neighbor who helped or stunted it. So crops
make it larger by a longer `days_to_ripen` and a wider `reach`, and so do many different crops side
by side, long names, crops that enrich, and many helpers. These were measured with full diaries:

| Crops | Most memory used | Set `STET_MEMORY` to |
|-|-|-|
| One, with 1 day to ripen and reach 0 | 240 MB | `1G` |
| One, with 1 day and reach 1 | 420 MB | `1G` |
| One, with 1 day and reach 2 | 520 MB | `1G` |
| One, with 5 days and reach 1 | 530 MB | `2G` |
| One, with 30 days and reach 1 | 780 MB | `2G` |
| 200 that enrich, with the longest names, 120 days and reach 2 | About 4 GB, as 24 plots used 760 MB | `8G` |

The server stops adding data at three quarters of its limit, so allow about twice what's used. None
of these gardens had helpers or sent idempotency keys, whose replies stay in memory for a day.

**How to tell.** The log warns "half of memory is used" well beforehand. Once memory has run out,
`POST /day/end` gets 507 `memory`, and other writes may too. If it's the clock that can't end a day,
the log says `"end the day" is stuck`, and that it ran out of memory. Either way the number in
`GET /day` stays as it was, and none of that day's orders have run. `/healthz` still says `ok`.

**What to do.** Restart the server with a larger `STET_MEMORY`, on a machine that has that much.
Nothing is lost, and the days go on from the one that was stuck. If there's no more to give, ask
members to clear their diaries with `DELETE /diary`, which still works. The steward can't do that for
them.

## A first harvest

    token() { sed 's/.*"token":"\([^"]*\)".*/\1/'; }
    api=127.0.0.1:8080
    sam=$(curl -s $api/login --json '{"name":"sam","password":"a long password"}' | token)
    ann=$(curl -s $api/join --json '{"name":"ann","password":"a long password"}' | token)

    curl --oauth2-bearer $sam -X PUT $api/crops/radish \
      --json '{"water":6,"nutrient":2,"light":8,"reach":0,"days_to_ripen":3,"full_yield":10}'
    curl --oauth2-bearer $ann $api/plots/0/plant --json '{"crop":"radish","squares":["a1","b1"]}'
    curl --oauth2-bearer $ann $api/plots/0/water --json '{"squares":["a1"]}'
    for day in 1 2 3; do curl --oauth2-bearer $sam -X POST $api/day/end; done
    curl --oauth2-bearer $ann $api/garden/map
    curl --oauth2-bearer $ann $api/plots/0
    curl --oauth2-bearer $ann -X POST $api/plots/0/pick
    curl --oauth2-bearer $ann $api/diary

## Going away for a month

Write down your daily round, and lend your plot to a neighbor:

    bob=$(curl -s $api/join --json '{"name":"bob","password":"a long password"}' | token)
    curl --oauth2-bearer $ann -X PUT $api/plots/0/orders --json '{"steps":[
      {"do":"pick"},
      {"do":"plant","crop":"radish","squares":["a1","b1"]},
      {"do":"weed","squares":["a1","b1"]},
      {"do":"water","squares":["a1","b1"],"below":10},
      {"do":"compost","squares":["a1","b1"],"below":15}]}'
    curl --oauth2-bearer $ann -X PUT $api/loans/bob --json '{"days":31}'

These orders run for seven days, counting today. To keep them going, bob calls in once a week:

    curl --oauth2-bearer $bob -X POST $api/plots/0/orders/renew

When you're back, the log says what was done and missed on each day:

    curl --oauth2-bearer $ann $api/plots/0/orders
    curl --oauth2-bearer $ann $api/basket

## The game

There are up to 120 plots, three to a terrace, numbered across and then downhill. A plot has 16
squares, from `a1` to `d4`, and row 1 is uphill. When a day ends, any orders run, and then:

1. **Rain falls** on every square. Half of a square's water over 10 runs to the square below, and
   the sun dries a little. A square holds up to 30 water and 60 nutrient.
2. **Roots feed.** A plant spreads its needs over the squares within its crop's `reach`, in
   proportion to what they hold. A square that runs short is shared in proportion to what was asked.
3. **Plants grow,** by the percentage of their least-met need: `water`, `nutrient` or `light`. A plant
   is ripe after `days_to_ripen` days, and gives `full_yield` times its average growth, rounded down.
4. **Weeds** grow to a height of 4, feeding on their square and shading its plant. At full height
   they cast seed up to two squares away.

Each day a plot gets 8 cans of 10 water, which can't be saved, and 2 scoops of compost with 15
nutrient each, of which it can keep 16. Bare soil slowly recovers, and a crop that `enriches` adds
that much nutrient to the four squares beside it on each day until it's ripe, however badly it grows.

If lack of water held a plant back, its diary also names the crops and weeds that drank uphill of it,
as in "ann's rice drank 315 water uphill of it." That's what they drew on days with rain, from the
planting to the last day that lack of water held it back, from the four squares of its column in the
plot directly above. Squares within the plant's own reach are left out, since those who drink there
are its rivals. These lines come last in `stunted`, largest first, with the cause `uphill_crop` or
`uphill_weeds`. The figure is what was drunk, which may be more than would have arrived, and plots
further up aren't named.

### What's holding a plant back

When you look at your own plot, or plant, water, compost, weed or uproot on it, each `plant` in the
reply has two fields from its diary entry:

- `latest` is its most recent day of growing. It's left out until the plant has had a day, and a
  ripe plant keeps that of the day it ripened.
- `stunted` has the entry's lines, in the same order, or is an empty list if there are none.

In the first harvest above, this is `b1` after two days:

    {"crop":"radish","days_left":1,"harvest_so_far":4,"full_yield":10,
     "latest":{"day":2,"water":33,"nutrient":100,"light":87,"growth":33,"limited_by":["water"]},
     "stunted":[{"cause":"dry_soil","text":"Lack of water held it back on 1 day."}]}

Only you can read your diary, so anyone else, even a helper or the steward, gets neither field.

### Standing orders

Orders have 1 to 10 steps, and a step lists 1 to 16 `squares`, none twice, unless it picks.

| `do` | Also takes | The squares that are due |
|-|-|-|
| `pick` | | All with a ripe plant, from `a1`, `b1` to `d4` |
| `plant` | `crop` | Those with no plant, as listed |
| `weed` | | Those with weeds, as listed |
| `water` | `below`, 1 to 30 | Those with a growing plant and less water than that. One can each, driest first, ties as listed |
| `compost` | `below`, 1 to 60 | Likewise for nutrient, with one scoop each |

Whoever last wrote or renewed them is their keeper for seven days, counting that one. They run as
each of those days ends, if the keeper may then tend the plot, and count as the keeper's work. A
renewal that would make them stop sooner gets 409 `would_shorten`. Lapsed orders can be renewed.

The steps run in order, with the cans and scoops that are left. Each does as many squares as it can,
and misses the rest for `no_water`, `no_compost`, `no_crop` or `diary_full`.

Reading, writing and renewing all return the `steps`, the `keeper` and `last_day` if they would run
today, and a `log` of the latest 30 runs, latest first. A run has its `day`, `keeper` and `steps`,
such as `{"do":"water","done":["d1","c1"],"missed":["b1"],"why":"no_water"}`.

## Routes

`/join` and `/login` return the bearer token that the others need. A write may have an
`idempotency-key` header, which makes it safe to send again. Joining is the exception: a repeat gets
409 `taken`, even with the same key, so if you lose the reply, log in.

| Route | Who | What it does |
|-|-|-|
| `POST /join`, `POST /login` | anyone | Take `name` and `password`. Joining gives you a plot |
| `POST /logout`, `DELETE /me` | member | Leaving takes `password`, which you may leave out for ten minutes after logging in. A wrong one gets 403 `bad_password` even then |
| `GET /day` | member | The day's number, and the weather that it will end with |
| `GET /garden`, `GET /garden/map` | member | Who has which plot, and a map in plain text |
| `GET /plots/:plot` | member | Each square's water, nutrient, weeds and plant. Its owner also sees what's holding each plant back |
| `GET /crops` | member | The crops and their needs |
| `POST /plots/:plot/plant` | owner, helper | Takes `crop` and `squares` |
| `POST /plots/:plot/water`, `/compost` | owner, helper | Take `squares` |
| `POST /plots/:plot/weed` | owner, helper, or any member if it's vacant | Takes `squares`. Weeding a vacant plot earns no line in any diary |
| `POST /plots/:plot/pick` | owner, helper | Moves every ripe plant to the owner's basket |
| `POST /plots/:plot/uproot` | owner | Takes `squares`, whose plants mustn't be ripe |
| `PUT /plots/:plot/orders` | owner | Takes `steps`, which replace any old ones. Renews them, and keeps the log |
| `POST /plots/:plot/orders/renew` | owner, helper | Makes you their keeper for seven days |
| `GET /plots/:plot/orders` | owner, helper | The orders and their log |
| `DELETE /plots/:plot/orders` | owner | Removes both |
| `PUT /loans/:helper`, `DELETE /loans/:helper` | owner | Lend your plot for `days`, or take it back |
| `GET /loans` | member | What you've lent and borrowed |
| `GET /basket` | member | Your harvest, by crop |
| `GET /diary` | member | Your plants, latest first. Pass a page's `next` as `?from=` |
| `GET /diary/:id` | member | One of them, day by day |
| `DELETE /diary` | member | Erases the plants that were picked or uprooted |
| `PUT /crops/:name`, `DELETE /crops/:name` | steward | Define or remove a crop |
| `POST /day/end` | steward | Ends the day now |
| `DELETE /members/:name` | steward | Removes a member. Their plot is free by the time of the reply, as it is after `DELETE /me` |

A crop has `water` and `nutrient` (0 to 20), `light` (0 to 10), `reach` (0 to 2), `days_to_ripen`
(1 to 120), `full_yield` (1 to 10,000), and optionally `enriches` (0 to 5).

Joining as "(vacant)" or "A former gardener", in any mix of capitals, gets 400 `bad_name`, since the
map and diaries use those for nobody.

The last steward's `DELETE /me` gets 409 `last_steward`. To add another, restart the server with a
`STEWARD_NAME` that nobody has used, and a `STEWARD_PASSWORD`.

## What's proved, and what isn't

**Proved.** These rules hold for every request that's answered, and every day that ends. The proofs
trust the server library to store the data, and to say who is calling.
- **Growth.** Each day a plant grows by exactly the percentage of its least-met need. What counts is
  the water and nutrient that its own roots took, and the day's sunshine less its square's weeds. If
  the soil in its reach has none of something that it needs, it doesn't grow. Its harvest is in
  proportion to its growth.
- **Roots** draw only from squares within their crop's reach, and get no more than they need. Those
  in a square never take more than it holds, and it loses just what they take. They lose out to
  others only in a square that's emptied, which is shared in proportion to what each asked of it, to
  within one unit. How much they ask of each square is only tested.
- **Harvest.** Picking takes every ripe plant of a plot and no other, and puts their whole harvest in
  the owner's basket, whoever picks. Nothing else adds to a basket. Ripe crop and baskets are lost
  only when their owner leaves or is removed.
- **Plots.** Only you and your current helpers can tend your plot, and only you can uproot a plant,
  or make or extend a loan. Your plot stays yours until you leave or are removed, and your plants
  then go too. All that anyone can do to a vacant plot is take it, or pull its weeds, which leaves
  no credit on its squares. Working out a loan's last day is only tested.
- **Leaving.** Your plot, plants, basket, diary, orders, log and loans, both ways, go in the same
  change as your account, so neither a request nor a crash can come between. The steward can erase
  those only once your account has gone, and that's the one exception to each "only you" here.
- **Crops.** Only the steward changes crops. A new plant belongs to the plot's owner, and keeps its
  crop as it was defined at planting. Nothing but a day changes its age or growth.
- **Days** pass one at a time, and the seed never changes. Apart from what orders do, a day keeps
  every plant, ages each growing one by exactly one day, and leaves ripe ones and baskets alone.
  When days end is only tested.
- **A day's end brings no other tending,** on any day, whether the steward or the clock ends it, and
  whoever's orders run. Your plot gets each step of your own orders, once and in order, if they run.
  Then it gets the day itself, and nothing else. A step that picks or plants changes only plants, and
  plants only its own crop, in empty squares that it lists. Any other step only weeds, waters or
  composts the squares that are due.
- **Orders.** Only you can write or remove your orders. Only you or a current helper can become
  their keeper, and only by asking. They run, and are logged in the keeper's name, once as each day
  ends and at no other time. They stop exactly when the keeper's week or loan is over, or the keeper
  or you leave, and `last_day` is worked out to match. A run touches nobody else's plot, basket or
  diary, and uproots nothing. It picks all your ripe crop into your basket if it has a step that
  picks, and otherwise picks nothing.
- **Blame.** A diary blames the soil, the sky, weeds, a rival or someone uphill only for a need that
  fell short, and was the least met, on one of the days that the entry lists. A rival's blame grows
  only on a day when lack of what it took held the plant back.
- **Uphill.** On a day with rain, just what each crop or weed drew from the squares uphill of a plant
  is put down to that drinker, or to its owner's "other crops". On other days nothing is. No square
  counts both as uphill and as a rival's. A drinker is blamed for its total up to the last day
  that lack of water held the plant back.
- **Diaries.** Only you, your helpers and the passing days write in your diary, and only you erase
  an entry. A day never rewrites an entry's earlier days, and begins or ends one only if your
  orders run. Nothing else changes an entry, apart from how it ended.
- **A plot agrees with the diary.** For the plant in each of your squares, `latest` and `stunted` are
  just what `GET /diary/:id` gives you, and anyone else gets neither. That `days_left` and
  `harvest_so_far` agree with the diary too is only tested.
- **Privacy.** Nothing in your diary or basket changes what the GET routes above tell anyone else,
  and their own diary and basket show only what's theirs. Where their diary's pages end is only
  tested. The proof doesn't cover how long a reply takes, or what a full diary made your orders miss.
  And your plot is no secret: any member who watches `harvest_so_far` can add up your harvest.

**Where those proofs stop.** Several of the rules rest on these, which are only tested:
- **The soil.** Growth and roots are proved from the soil as the roots find it. Rain, runoff,
  enriching, weeds, the daily cans and scoops, and saving the soil afterward aren't proved. So a
  mistake there would count as "the day itself".
- **The steps.** Which squares are due, what weeding, watering and composting do to them, that a
  step plants all that it can, and what the log says was done and missed.
- **The diary's figures and words.** A day's percentages and uphill water are proved as they're
  worked out, and again as they're added to an entry, but not that the one reaches the other. Nor is
  it proved which rival is named and for how much, which crops keep their names, how the lines are
  worded and ordered, or what an entry says of its ending, such as who picked it.
- **Who gets a reply.** That each route builds its reply for the real caller, from the garden as it
  now is.
- **Accounts.** That nobody but you or the steward can remove your account, and that a wrong password
  never does.

**Checked on every change,** which isn't saved otherwise: nobody has two plots, a vacant plot has no
plants when it's handed on, a plant in the ground has an open diary entry, and the limits on crops
and on a diary's size. That a steward is left is checked whenever an account is removed, and that a
renewal doesn't shorten orders is checked at each one.

**Also only tested:**
- That a seed always brings the same skies, rain and other luck.
- Whole days, with fallow soil and who gets credit or blame. src/day_model.tests compares them with
  a plain version, in random gardens.
- That nobody's orders can stop a day from ending, so long as the server has the memory given above.
  slow/full_diaries.py fills the table's second garden within `1G`, and runs it out of `512M`. The
  other rows were measured once.
- That a rival is put down as "other crops" only beside 16 other lines that give the same resource.
  src/diary.tests compares random entries with ones that have room for every name.
- That fair requests are accepted, and others get the right refusal. src/scenes/plain_model.tests compares the
  server with a plain model of planting, lending, picking and leaving.
- That orders leave plots, diaries and baskets just as their keeper's requests would have.
  src/scenes/orders_by_hand.tests plays random weeks both ways, and compares them. It also ends days across crashes.
- That the replies to others' writes don't depend on your diary or basket, by playing a scene with
  and without a secret. There's one exception: a helper who tries to plant is told if your diary is
  full, and so is one who reads your orders' log. Anyone can see what they've left unplanted.
- That the reserved names are refused, and that one stays if two stewards try to leave at once.
- Watering and compost, the map, crashes and races. test/full_garden.py runs a full garden through
  the longest season, and slow/month_of_orders.py goes on through a month of the longest orders.
