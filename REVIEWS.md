# Reviews

Nothing below is still open. Each finding has been fixed, or settled by the owner as README.md and
NOTES.md now have it.

## 2027-01-07, at 7b1d858

Two small bugs. No lost data, wrong harvest, panic or leak was found.

### Bugs, worst first

**1. Someone who joins just after a member is removed doesn't get their plot.**
- Input: ann, bob and cat join. The steward sends `DELETE /members/ann`. As soon as the 204 arrives,
  dan sends `POST /join`. No two requests overlap.
- Right answer: dan gets plot 0. README.md says that the removal "frees their plot", and NOTES.md
  that it "goes to the next to join".
- What it did: in 7 of 10 fresh gardens dan got a new plot 3, for good, and not plot 0. With all 120
  plots taken, the join got 409 `garden_full` in 14 of 20 tries, and in 10 of 20 after `DELETE /me`.
  A helper's `POST /plots/:plot/pick` on the removed member's plot also still got 200, with no
  `basket_of`, though the loan should have gone.
- It lasts about 10 ms, so a script that swaps members meets it, and a person rarely would. With a
  pause of 50 ms it never happened.

**2. A diary says "other crops" for its only rival.**
- Input: `SEED=7`, and ann and bob join. All crops have light 0 and reach 1. Cress has water 20,
  nutrient 1 and 30 days, and rice has water 20, nutrient 0 and 30 days. `herb0` to `herb15` have
  water 0, nutrient 4 and 1 day. On day 1 ann plants cress on d2. Each day bob picks, ann composts
  d2, and both weed every square. bob then plants on a2 of plot 1: a new herb on each of days 1 to
  16, and rice on day 17. After 25 days ann reads `GET /plots/0`.
- Right answer: "bob's rice took 15 water from its soil." NOTES.md allows "other crops" only once an
  entry lists 16 rivals, and this one lists no other.
- What it did: the whole of `stunted` was "Lack of water held it back on 9 days." and "bob's other
  crops took 15 water from its soil." With one herb fewer, it names the rice.

### For the owner to decide

Each of these was seen, and looks deliberate.
- **Helpers don't get `latest` or `stunted`** (first in NOTES.md). The ticket makes no exception, and
  whoever minds a plot for a month can't see that it has run out of nutrient.
- **A helper's renewal can cost the owner the rest of their week.** On day 4 ann wrote orders, good
  to day 10. cat renewed them and then left. They never ran, and the log was empty.
- **A full diary stops all planting until the owner is back.** Orders for 16 one-day crops filled it
  in about 125 days. The helper can't clear it, and the owner can only by erasing every finished entry.
- **One stranger can take every free plot.** 118 joins took a second, and the next got `garden_full`.
  The steward has to remove them one by one, and nothing stops them joining again.
- **Any member can work out another's basket.** cat saw `harvest_so_far` of 6 and 4 on ann's ripe
  radishes, and ann's basket then had 10. Rule 7 may promise more privacy than that.

### What was tried, and held

- 35 odd names, with lending and removal by each that was accepted. Bad plot numbers, bad steps, and
  someone else's page cursor.
- One idempotency key sent eight times at once, after a restart, and by another member.
- About 40,000 random requests from six callers at once, over 650 days, with the clock running and
  eight kills. Every basket matched its diary, every entry its own days, and every plot its entries.
  Nobody but an owner was shown `latest` or `stunted`.
- Restarts with another `DAY_LENGTH`, `SEED` or steward. A second server on the same data, and a data
  file cut short, were both refused. A garden saved by the first release (5679650) opened intact.
- The largest gardens: 120 diaries filled by orders (0.35 s a day, 750 MB, 3 s to restart), a 120-day
  season with everyone helping everyone (0.5 s a day), and one with 960 passing helpers (0.8 s a
  day). Paging through 2,000 entries of 60 days each, and clearing them, took at most 0.1 s a request.

## 2027-01-07, a second look, at 77140fa

No new bug. The code hasn't changed since the review above, so its two are still open.

### For the owner to decide

Each of these was seen, most important first.
- **On a small server, ordinary orders can stop the days.** With `STET_MEMORY=512M`, 120 members had
  orders to pick, replant a one-day crop on all 16 squares, weed, water and compost. Their diaries
  filled memory, and the clock stuck on day 81, even after a restart. `POST /day/end` got 507.
  Members saw only that the day didn't change, and the log said why. Days went on once 30 members
  had cleared their diaries, which the steward can't do for them. Rule 11 says that nobody's orders
  can stop a day, but README.md doesn't say how much memory that takes.
- **A new loan restarts orders that were stopped.** bob renewed ann's orders on day 1. On day 2 she
  took the loan back, and they showed no keeper. On day 4 she lent him the plot for a day. They ran
  that night in his name, and picked and planted, though nobody had renewed them.
- **Nobody may weed a vacant plot,** not even the steward. After 60 days all 16 squares of one were
  casting seed. Its weeds had shaded a plant next door on 22 days, despite weekly weeding there.
- **A crop enriches even on a day when its growth is 0.** A bean with no nutrient left went on giving
  5 a day to the square beside it. README.md says "on each day that it grows".
- **A repeated join doesn't get its first reply.** With the same `idempotency-key`, it gets 409
  `taken`. Logging in works, but someone who lost the reply may choose another name, and a second plot.
- **`DELETE /me` accepts a wrong password** in the ten minutes after logging in, when none is needed.

### What was tried, and held

- A model written from README.md and NOTES.md, against 20 random gardens of 120 days that gained
  plots as they went: 82,000 days of a plant's growth. It checked cans, scoops, light, weeds' height,
  what the soil lost, and the days blamed on each shortage. In the 10 gardens whose crops had no
  reach, it also checked each square's soil, the uphill figures, and every help but enriching,
  exactly. It didn't check rivals' figures.
- The real clock, across kills, a paused process and changes of `DAY_LENGTH`. A full garden's
  120-day season at `DAY_LENGTH=1s` kept time, and no write waited over 0.25 s.
- A kill straight after a removal, and then the same name joining. Reads during 120 joins. A second
  steward in a full garden, a steward as helper, and a gardener who already had `STEWARD_NAME`.
- A data file that couldn't grow (507, and nothing lost), and a data folder behind a link.
- An upgrade from the release before orders (15577ab), with plants in the ground. Going back to it
  was refused, and lost nothing.
- One member sending 100,000 idempotency keys for 41 KB replies, in 512 MB. Others could still play.
- Odd JSON, steps, queries and settings. Paging across a cleared diary, an orders' log after 275
  days, and README.md's two walk-throughs as written.
