# Notes

## Open questions about the spec
- **What is the median of four readings?** We take the lower of the middle two, and not their mean.
  With the mean, a liar and one warm sensor could earn hold time while two honest sensors read too
  cold. If the faulty controller's entry is empty, it's the middle one of the other three.
- **Should cooling need two honest sensors, as the hold does?** We use the same median for every
  stage, so a cold liar and one cool sensor can end the cooling. With `--faulty D --fault cold
  --noise 3`, the tuna passes its 40.0 while the honest sensors read 42.2, 38.7 and 41.8. The higher
  of the middle two would stop that, but cooling would then have a different median from the hold.
- **Does a dip below the recipe's temperature restart the hold?** We pause it. The recipe's limit on
  the hold stage says how many rounds may be lost before the batch is flagged.
- **Does the round that ends the heating count as hold time?** We say no. Its reading shows that the
  cooker has just got there, and not that it has spent a round there.
- **Does the first hot round after a dip count?** We say yes, since its median meets the recipe's
  temperature. But there too the cooker has only just got there, so each dip can cost a real minute.
  With `--noise 0 --outage 30-37`, the tuna passes with 55 held, after 54 whole minutes at 116.0 or
  more. Leaving that round out would be stricter, and would flag more batches.
- **Should a batch be flagged for getting too hot?** The spec names no ceiling, so there's none. A
  recipe that heats to 60 overshoots to about 69, and passes.
- **How large may a recipe file be?** The spec gives no limit, so the whole file is read. A wrong file
  can take 5 to 60 times its size in memory before it's refused, and an endless one is read until
  memory runs out. A limit such as 1 MB would refuse both at once.

## Rules that must always hold
1. Whatever the faulty controller says, the honest ones end each round with identical lists.
2. Each honest controller's true reading is in that list, in its own place.
3. The faulty controller can't drag the median outside the honest readings, or work the valves.
4. Hold time counts only rounds whose agreed median meets the recipe's temperature, and no batch
   passes without all of its hold time.
5. Every cycle ends, and all honest controllers give the same verdict in the same round.
6. A message between two honest controllers is never lost or changed.

## Other rules
- The faulty controller's entry is empty unless two honest controllers heard the same value from it.
- A message from another round is ignored.
- A stage that reaches its goal in its last allowed round has succeeded. A hold that can no longer
  succeed is still flagged only when its rounds run out.
- A cycle stops at its verdict, with the valves shut. A flagged batch isn't cooled.
- Until the cooling starts, controllers ask for steam while the median is less than 1.5 degrees above
  the recipe's temperature.
- A controller with fewer than three entries in its list flags the batch. That can only happen to the
  faulty one, whose verdict isn't printed.
- Each cycle starts at 20 degrees. The steam is at 135 and the water at 15. A recipe that's beyond
  them is accepted, and its batches are flagged unless the sensors' noise makes up the difference.
- A seed gives the same sensor noise whichever fault is chosen.
- A recipe whose hold is longer than its limit, or that doesn't cool below its heating temperature,
  is refused. So is a repeated option that takes a value, apart from `--outage`. Repeating `--trace`
  or `--healthy` changes nothing.
- `--explain` prints nothing for a round that the cycle doesn't reach.
- In a file or a pipe, `--trace` is buffered until its cycle ends or the buffer fills. So a run that's
  killed may lose the last trace lines of its unfinished cycle.
