# Gardens Over the Fence

This is the server for a garden game that a small online community plays together, through a JSON
API. Each member tends one plot on a hillside, and water, roots and weeds pay no attention to the
fences. A steward defines the crops. When you come back after some days, you pick your harvest, and
your diary says who and what helped or stunted each plant.

## A first harvest

You need `stet`, and curl 7.82 or later. Build the server, which takes a few minutes, and start it
with a steward called sam:

    stet build
    STEWARD_NAME=sam STEWARD_PASSWORD='a long password' SEED=7 tmp/main > garden.log 2>&1 &
    server=$!
    api=127.0.0.1:8080
    curl -s --retry 10 --retry-connrefused $api/healthz

sam logs in and defines a crop. ann joins, and is given plot 0:

    token() { sed 's/.*"token":"\([^"]*\)".*/\1/'; }
    sam=$(curl -s $api/login --json '{"name":"sam","password":"a long password"}' | token)
    ann=$(curl -s $api/join --json '{"name":"ann","password":"a long password"}' | token)
    curl --oauth2-bearer $sam -X PUT $api/crops/radish \
      --json '{"water":6,"nutrient":2,"light":8,"reach":0,"days_to_ripen":3,"full_yield":10}'

She plants two radishes, and waters only one. A day usually ends at midnight UTC, but sam ends three
now, so that she can look at the garden, pick them and read her diary:

    curl --oauth2-bearer $ann $api/plots/0/plant --json '{"crop":"radish","squares":["a1","b1"]}'
    curl --oauth2-bearer $ann $api/plots/0/water --json '{"squares":["a1"]}'
    for day in 1 2 3; do curl --oauth2-bearer $sam -X POST $api/day/end; done
    curl --oauth2-bearer $ann $api/garden/map
    curl --oauth2-bearer $ann $api/plots/0
    curl --oauth2-bearer $ann -X POST $api/plots/0/pick
    curl --oauth2-bearer $ann $api/diary

Picking answers `{"basket_of":"ann","picked":{"radish":10}}`, where two perfect radishes would have
given 20. Of the one on `b1`, the diary says "Lack of water held it back on 2 days."

## Going away for a month

Before ann goes away, she writes down her daily round as standing orders, and lends her plot to a
neighbor. In the same shell as above:

    bob=$(curl -s $api/join --json '{"name":"bob","password":"a long password"}' | token)
    curl --oauth2-bearer $ann -X PUT $api/plots/0/orders --json '{"steps":[
      {"do":"pick"},
      {"do":"plant","crop":"radish","squares":["a1","b1"]},
      {"do":"weed","squares":["a1","b1"]},
      {"do":"water","squares":["a1","b1"],"below":10},
      {"do":"compost","squares":["a1","b1"],"below":15}]}'
    curl --oauth2-bearer $ann -X PUT $api/loans/bob --json '{"days":31}'

These orders run for seven days, counting today. To keep them going, bob calls in once a week:

    for day in 1 2 3 4 5 6 7; do curl --oauth2-bearer $sam -X POST $api/day/end; done
    curl --oauth2-bearer $bob -X POST $api/plots/0/orders/renew

When she's back, the log says what was done and missed on each day:

    curl --oauth2-bearer $ann $api/plots/0/orders
    curl --oauth2-bearer $ann $api/basket

Stop the server with `kill $server`. The garden stays in the folder `data`, so remove that before you
try these examples again.

## The game

There are up to 120 plots, three to a terrace, numbered across and then downhill. A plot has 16
squares, from `a1` to `d4`, and row 1 is uphill. When a day ends, any orders run, and then:

1. **Rain falls** on every square. Half of a square's water over 10 runs to the square below, and
   the sun dries a little. A square holds up to 30 water and 60 nutrient.
2. **Roots feed.** A plant spreads its needs over the squares within its crop's `reach`, in
   proportion to what they hold. A square that runs short is shared in proportion to what was asked.
3. **Plants grow,** by the percentage of their least-met need: `water`, `nutrient` or `light`. A plant
   is ripe after `days_to_ripen` days, and gives `full_yield` times its average growth, rounded down.
4. **Weeds** grow to a height of 4, feeding on their square and shading its plant. At full height
   they cast seed up to two squares away.

Each day a plot gets 8 cans of 10 water, which can't be saved, and 2 scoops of compost with 15
nutrient each, of which it can keep 16. Bare soil slowly recovers, and a crop that `enriches` adds
that much nutrient to the four squares beside it on each day until it's ripe, however badly it grows.

If lack of water held a plant back, its diary also names the crops and weeds that drank uphill of it,
as in "ann's rice drank 315 water uphill of it." That's what they drew on days with rain, from the
planting to the last day that lack of water held it back, from the four squares of its column in the
plot directly above. Squares within the plant's own reach are left out, since those who drink there
are its rivals. These lines come last in `stunted`, largest first, with the cause `uphill_crop` or
`uphill_weeds`. The figure is what was drunk, which may be more than would have arrived, and plots
further up aren't named.

### What's holding a plant back

When you look at your own plot, or plant, water, compost, weed or uproot on it, each `plant` in the
reply has two fields from its diary entry:

- `latest` is its most recent day of growing. It's left out until the plant has had a day, and a
  ripe plant keeps that of the day it ripened.
- `stunted` has the entry's lines, in the same order, or is an empty list if there are none.

In the first harvest above, this is `b1` after two days:

    {"crop":"radish","days_left":1,"harvest_so_far":4,"full_yield":10,
     "latest":{"day":2,"water":33,"nutrient":100,"light":87,"growth":33,"limited_by":["water"]},
     "stunted":[{"cause":"dry_soil","text":"Lack of water held it back on 1 day."}]}

Only you can read your diary, so anyone else, even a helper or the steward, gets neither field.

### Standing orders

Orders have 1 to 10 steps, and a step lists 1 to 16 `squares`, none twice, unless it picks.

| `do` | Also takes | The squares that are due |
|-|-|-|
| `pick` | | All with a ripe plant, from `a1`, `b1` to `d4` |
| `plant` | `crop` | Those with no plant, as listed |
| `weed` | | Those with weeds, as listed |
| `water` | `below`, 1 to 30 | Those with a growing plant and less water than that. One can each, driest first, ties as listed |
| `compost` | `below`, 1 to 60 | Likewise for nutrient, with one scoop each |

Whoever last wrote or renewed them is their keeper for seven days, counting that one. They run as
each of those days ends, if the keeper may then tend the plot, and count as the keeper's work. A
renewal that would make them stop sooner gets 409 `would_shorten`. Lapsed orders can be renewed.

The steps run in order, with the cans and scoops that are left. Each does as many squares as it can,
and misses the rest for `no_water`, `no_compost`, `no_crop` or `diary_full`.

Reading, writing and renewing all return the `steps`, the `keeper` and `last_day` if they would run
today, and a `log` of the latest 30 runs, latest first. A run has its `day`, `keeper` and `steps`,
such as `{"do":"water","done":["d1","c1"],"missed":["b1"],"why":"no_water"}`.

## Routes

`/join` and `/login` return the bearer token that the other routes need. A write may have an
`idempotency-key` header, which makes it safe to send again. Joining is the exception: a repeat gets
409 `taken`, even with the same key, so if you lose the reply, log in.

| Route | Who | What it does |
|-|-|-|
| `POST /join`, `POST /login` | anyone | Take `name` and `password`. Joining gives you a plot |
| `POST /logout`, `DELETE /me` | member | Leaving takes `password`, which you may leave out for ten minutes after logging in. A wrong one gets 403 `bad_password` even then |
| `GET /day` | member | The day's number, and the weather that it will end with |
| `GET /garden`, `GET /garden/map` | member | Who has which plot, and a map in plain text |
| `GET /plots/:plot` | member | Each square's water, nutrient, weeds and plant. Its owner also sees what's holding each plant back |
| `GET /crops` | member | The crops and their needs |
| `POST /plots/:plot/plant` | owner, helper | Takes `crop` and `squares` |
| `POST /plots/:plot/water`, `/compost` | owner, helper | Take `squares` |
| `POST /plots/:plot/weed` | owner, helper, or any member if it's vacant | Takes `squares`. Weeding a vacant plot earns no line in any diary |
| `POST /plots/:plot/pick` | owner, helper | Moves every ripe plant to the owner's basket |
| `POST /plots/:plot/uproot` | owner | Takes `squares`, whose plants mustn't be ripe |
| `PUT /plots/:plot/orders` | owner | Takes `steps`, which replace any old ones. Renews them, and keeps the log |
| `POST /plots/:plot/orders/renew` | owner, helper | Makes you their keeper for seven days |
| `GET /plots/:plot/orders` | owner, helper | The orders and their log |
| `DELETE /plots/:plot/orders` | owner | Removes both |
| `PUT /loans/:helper`, `DELETE /loans/:helper` | owner | Lend your plot for `days`, or take it back |
| `GET /loans` | member | What you've lent and borrowed |
| `GET /basket` | member | Your harvest, by crop |
| `GET /diary` | member | Your plants, latest first. Pass a page's `next` as `?from=` |
| `GET /diary/:id` | member | One of them, day by day |
| `DELETE /diary` | member | Erases the plants that were picked or uprooted |
| `PUT /crops/:name`, `DELETE /crops/:name` | steward | Define or remove a crop |
| `POST /day/end` | steward | Ends the day now |
| `DELETE /members/:name` | steward | Removes a member. Their plot is free by the time of the reply, as it is after `DELETE /me` |

A crop has `water` and `nutrient` (0 to 20), `light` (0 to 10), `reach` (0 to 2), `days_to_ripen`
(1 to 120), `full_yield` (1 to 10,000), and optionally `enriches` (0 to 5).

Joining as "(vacant)" or "A former gardener", in any mix of capitals, gets 400 `bad_name`, since the
map and diaries use those for nobody.

The last steward's `DELETE /me` gets 409 `last_steward`. To add another, restart the server with a
`STEWARD_NAME` that nobody has used, and a `STEWARD_PASSWORD`.

## Running a garden

The server reads these settings from its environment.

| Setting | Meaning | Default |
|-|-|-|
| `STEWARD_NAME`, `STEWARD_PASSWORD` | Add the steward's account | |
| `SEED` | Decides the weather and all other chance, from the first start on | random |
| `DAY_LENGTH` | How often a day ends, such as `10m` | `24h`, at midnight UTC |
| `HOST`, `PORT`, `DATA` | Where it listens, and the folder for its data | `127.0.0.1`, `8080`, `data` |
| `STET_MEMORY` | The most memory that it may use | All of the machine's or container's |

### Memory

Every diary is kept in memory, and days stop if that runs out. **A full garden with full diaries
needs `STET_MEMORY=1G`** if its crops ripen in a day, and more if they take longer. That's 120
members with 2,000 plants each, which orders can bring about in 125 days.

An entry keeps each day of its plant's life, and each neighbor who helped or stunted it. So crops
make it larger by a longer `days_to_ripen` and a wider `reach`, and so do many different crops side
by side, long names, crops that enrich, and many helpers. These were measured with full diaries:

| Crops | Most memory used | Set `STET_MEMORY` to |
|-|-|-|
| One, with 1 day to ripen and reach 0 | 240 MB | `1G` |
| One, with 1 day and reach 1 | 420 MB | `1G` |
| One, with 1 day and reach 2 | 520 MB | `1G` |
| One, with 5 days and reach 1 | 530 MB | `2G` |
| One, with 30 days and reach 1 | 780 MB | `2G` |
| 200 that enrich, with the longest names, 120 days and reach 2 | About 4 GB, as 24 plots used 760 MB | `8G` |

The server stops adding data at three quarters of its limit, so allow about twice what's used. None
of these gardens had helpers or sent idempotency keys, whose replies stay in memory for a day.

**How to tell.** The log warns "half of memory is used" well beforehand. Once memory has run out,
`POST /day/end` gets 507 `memory`, and other writes may too. If it's the clock that can't end a day,
the log says `"end the day" is stuck`, and that it ran out of memory. Either way the number in
`GET /day` stays as it was, and none of that day's orders have run. `/healthz` still says `ok`.

**What to do.** Restart the server with a larger `STET_MEMORY`, on a machine that has that much.
Nothing is lost, and the days go on from the one that was stuck. If there's no more to give, ask
members to clear their diaries with `DELETE /diary`, which still works. The steward can't do that for
them.

## What's proved, and what's only tested

A rule that's **proved** holds for every request that's answered, and every day that ends. The proofs
trust the server library to store the data, and to say who is calling. One that's **checked** is
tested as the server runs, and a change that breaks it isn't saved. One that's only **tested** has
held in the cases that the tests try. Wherever it says "only you" below, the steward can also erase
what's yours, but only along with your account.

### Growth
- **Proved:** Each day a plant grows by exactly the percentage of its least-met need. What counts is
  what its own roots took, and the sunshine less its square's weeds. Its harvest is in proportion to
  its growth.
- **Tested:** The soil that the roots find is right. That covers rain, runoff, enriching, fallow
  soil, weeds, watering, compost, the daily cans and scoops, and saving the soil afterward.

### Roots
- **Proved:** Roots draw only within their crop's reach, and get no more than they need. They never
  take more than a square holds, and it loses just what they take. They lose out to others only in a
  square that's emptied, which is shared in proportion to what each asked, to within one unit.
- **Tested:** They ask the right amount of each square.

### Harvest
- **Proved:** Picking puts all of a plot's ripe crop, and nothing else, in its owner's basket, whoever
  picks. Nothing else adds to a basket. Your ripe crop and basket are lost only along with your plot.

### Plots and loans
- **Proved:** Only you and your current helpers can tend your plot. Only you can uproot a plant, make
  or extend a loan, or give up the plot, and your plants then go too. A vacant plot can only be taken,
  or weeded for no credit.
- **Checked:** Nobody has two plots, and a plot has no plants when it's handed on.
- **Tested:** A loan's last day is worked out correctly.

### Crops
- **Proved:** Only the steward changes crops. A new plant belongs to the plot's owner, and keeps its
  crop as it was at planting. Nothing but a day changes its age or growth.
- **Checked:** There are at most 200 crops.

### Days
- **Proved:** Days pass one at a time, and the seed never changes. As one ends, your plot gets each
  step of your own orders, once and in order, if they run. Then it gets the day itself, and nothing
  else. The day itself keeps every plant, ages each growing one by one day, and leaves ripe ones and
  baskets alone.
- **Tested:** Days end on time, and just once across a crash. A seed always brings the same weather
  and luck. What the day itself does to the soil is tested, as under Growth.

### Standing orders
- **Proved:** Only you can write or remove your orders. Only you or a current helper can become their
  keeper, and only by asking. They run once as each day ends, and are logged in the keeper's name,
  until the keeper's week or loan is over or one of you has gone. `last_day` is worked out to match.
- **Proved:** A run touches nobody else's plot, basket or diary, and uproots nothing. It picks all your
  ripe crop if it has a step that picks, and otherwise none. A step plants only its own crop, in empty
  squares that it lists, and weeds, waters or composts only the squares that are due.
- **Checked:** A renewal never makes orders stop sooner.
- **Tested:** The right squares are due, each step does all that it can, and the log says what was done
  and missed. Orders leave the garden as their keeper's requests would have. They can't stop a day
  from ending, given the memory above.

### Diaries
- **Proved:** Only you, your helpers and the passing days write in your diary, and only you erase an
  entry. A day never rewrites an entry's earlier days, and begins or ends one only if your orders run.
  Nothing else changes an entry, apart from how it ended. Your plot's `latest` and `stunted` are just
  what `GET /diary/:id` gives you, and anyone else gets neither.
- **Checked:** A plant in the ground has an open entry, and a diary has at most 2,000.
- **Tested:** An entry's ending is right, and a plot's `days_left` and `harvest_so_far` agree with it.

### Blame
- **Proved:** A diary blames only a need that fell short, and was the least met, on one of the entry's
  days. A rival's blame grows only on a day when lack of what it took held the plant back.
- **Proved:** On a day with rain, and on no other, just what each crop or weed drew uphill of a plant
  is put down to it, or to its owner's "other crops". It's blamed for its total up to the last day that
  lack of water held the plant back. No square counts both as uphill and as a rival's.
- **Tested:** A day's figures reach the right entry. They're proved as they're worked out and as
  they're added to it, but not in between. The diary credits the right helps, names the right rivals
  for the right amounts, keeps the right crops' names, and words and orders its lines correctly.

### Privacy
- **Proved:** Nothing in your diary or basket changes what the GET routes above tell anyone else, and
  their own diary and basket show only what's theirs.
- **Tested:** Each route builds its reply for the real caller, from the garden as it now is. Neither
  the replies to others' writes nor where their diary's pages end depend on your diary or basket.
- **Not hidden:** A helper who plants, or reads your orders' log, is told if your diary is full, and
  anyone can see what was left unplanted. Any member who watches `harvest_so_far` can add up your
  harvest. Nothing covers how long a reply takes.

### Accounts and leaving
- **Proved:** Your plot, plants, basket, diary, orders, log and loans, both ways, go in the same change
  as your account, so neither a request nor a crash can come between.
- **Checked:** A steward is left whenever an account is removed.
- **Tested:** Only you or the steward can remove your account, and a wrong password never does. The
  reserved names are refused.

### Where the tests are

That fair requests are accepted and others get the right refusal is only tested, and so is the map.
`stet prove --thorough` runs the proofs, and `stet test --thorough --scripts` runs all the tests but
those in slow/.

| Where | What it does |
|-|-|
| src/scenes/ | Runs the real server with crashes and races, against a plain model, and with orders against work by hand |
| src/day_model.tests | Compares whole days with a plain version, in random gardens |
| src/state.tests | Breaks the stored data's rules on purpose |
| test/full_garden.py | Runs the largest garden through the longest season |
| slow/month_of_orders.py | Runs that garden through a month of the longest orders |
| slow/full_diaries.py | Fills the memory table's second garden within `1G`, and runs it out of `512M`. The other rows were measured once |
