# Notes

## Open questions
SPEC.md is a brief, so these were decided here. The owner may want them otherwise.
- **What happens to the garden while the server is down?** It stands still, because nobody could
  have watered it. However many days were missed, only one passes when the server is back.
- **Who may join?** Anyone who can reach the server, until the plots run out. The steward can remove
  a member.
- **Does the steward garden?** Not from the steward's account, which has no plot.
- **What may a helper do?** Plant, water, compost, weed and pick. Only the owner may uproot a plant
  or lend the plot.
- **Can an absent gardener lose a crop?** No. Neglect stunts a plant but never kills it, and a ripe
  plant waits until it's picked.

## Rules that must always hold
1. Each day, my plant grows by exactly as much as its least-met need allows.
2. Roots that share a square never take more whole units than it holds, and what they take is gone
   from the soil.
3. What's picked on my plot goes into my basket, once, whoever picks it.
4. Nobody tends my plot but me and the helpers I've lent it to, and only until the loan ends.
5. Only the steward defines crops, and changing one doesn't change what I've already planted.
6. Days pass one at a time, for the whole garden at once, and the same seed brings the same weather.
7. My diary blames only what held my plant back, and only I can read it.
