# Notes

## Open questions
None.

## Rules that must always hold
1. Each day, my plant grows by exactly as much as its least-met need allows.
2. Roots that share a square never take more whole units than it holds, and what they take is gone
   from the soil.
3. What's picked on my plot goes into my basket, once, whoever picks it.
4. Nobody tends my plot but me and the helpers I've lent it to, and only until the loan ends. Others
   can only weed a plot that's nobody's.
5. Only the steward defines crops, and changing one doesn't change what I've already planted.
6. Days pass one at a time, for the whole garden at once, and the same seed brings the same weather.
7. My diary blames only a need that held my plant back, and only I can read it or my basket.
8. My diary names someone uphill only if lack of water held my plant back, and never for more than
   they drank. No unit of water is in both an uphill line and a rival's line of one entry.
9. A garden that has a steward always has one, even if two try to leave at once.
10. My orders do only what their keeper could have done by hand just before the day ended, and leave
    the garden, diaries and baskets just as that would have.
11. Orders that are due run exactly once for each day that ends, even across a crash. Nobody's orders
    can stop a day from ending, so long as the server has the memory that README.md gives for its
    crops. With less, a day may not end until there's more, and nothing is lost.
12. What a plot says about a plant's growth never disagrees with that plant's diary entry.
13. When a day ends, nothing happens to my plot but my own orders and the day itself, whoever else's
    orders run.
14. A wrong password never erases an account.
15. A member who leaves or is removed loses their plot, plants, basket, diary, orders and loans before
    the 204. No request then finds them still holding any, even after a crash.

## Other rules

### Members
- Anyone who can reach the server may join, until the plots run out. A steward has no plot.
- A name is only a label, which every member can see, and it may look like an email address or like
  another's name. Only joining refuses the two reserved names, so `STEWARD_NAME` or an older account
  may have one, and it then works as any other does.
- Other diaries call a member who has gone "A former gardener". Their plot keeps its soil and weeds,
  and goes to the next to join.
- `DELETE /me` reads `password` from its body alone. A null counts as none, and any other value that
  isn't a string is a wrong one.
- No password can be changed, even by a new `STEWARD_PASSWORD`. One steward can't remove another.

### Days
- The garden stands still while the server is down. However many days were missed, only one passes
  when it's back. Ending a day early doesn't move the clock's next one.
- The server refuses to start if `SEED` isn't the one that its garden began with, or if `DAY_LENGTH`
  is under a second.

### Plots and plants
- There are at most 200 crops. A name has 1 to 30 of a to z, 0 to 9 and -.
- A new plot has 4 scoops, and each of its squares has 12 water and 30 nutrient. Cans and scoops
  belong to the plot, so helpers share them. A plot that hasn't been laid out gets 404.
- A request that names several squares is done for all of them or for none. A square may be named
  twice, to give it two cans or scoops. What a square has no room for is lost.
- Neglect stunts a plant but never kills it. A ripe plant waits until it's picked, and neither takes
  from the soil nor adds to it.
- A square with no plant and no weeds regains 1 nutrient a day, up to 30.
- Weeds need half their height in water and in nutrient, rounded down, and take their height from
  the day's sunshine. Wild seed reaches a square about once in 60 days. Weeding is free.
- Water that runs off the lowest plots is gone, and roots and seeds stay within the plots.
- Where units don't divide evenly, the seed decides who gets the odd one.

### Loans and orders
- A loan is for 1 to 365 garden days, counting the day that it's made. A new loan to the same helper
  replaces the old one.
- Orders stop the moment that their keeper's loan ends, or their keeper or owner has gone. A new loan
  within that keeper's week starts them again.
- A renewal succeeds, and changes the keeper, even if it leaves `last_day` as it is or one of the
  orders' crops has been removed.
- A step with a field that it doesn't take is a bad step. Anyone but the owner gets 403 for writing
  orders, even bad ones.

### Diaries
- A diary holds 2,000 plants, and a helper may fill it. Planting is then refused until its owner
  clears it.
- When needs tie for least met, the diary blames each of them.
- The diary names a rival for the water or nutrient that it took from the squares that a plant
  reaches, between the planting and the last day that a lack of it held the plant back.
- A gardener's own crops get uphill lines too, if their roots reach the squares uphill. A plant from
  before diaries named those uphill is counted from that upgrade on.
- The diary credits water, compost, runoff and an enriching crop on the day that they're given, if
  the plant drew the same thing from that square. Weeding counts only on the plant's own square.
- An entry has room for 16 helps, 16 who drank uphill, 16 rivals for water and 16 for nutrient. Once
  one of those has 16 other lines, a further crop goes there as its owner's "other crops". So a crop
  may be named for water and not for nutrient, though the first 16 rivals to take anything are named
  for both. Weeds and helpers always have lines of their own, even a helper who has left.
