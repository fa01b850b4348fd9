# Notes

## Open questions about the spec
None.

## Rules that must always hold
1. Whatever the faulty controller says, the honest ones end each round with identical lists.
2. Each honest controller's true reading is in that list, in its own place.
3. The faulty controller can't drag the median outside the honest readings, or work the valves.
4. Hold time counts only rounds whose agreed median meets the recipe's temperature, and no batch
   passes without all of its hold time.
5. Every cycle ends, and all honest controllers give the same verdict in the same round.
6. A message between two honest controllers is never lost or changed.
7. In a replay, each honest controller's entry is its logged reading for that very round, and no
   batch passes on a round that the log doesn't have.
8. The honest controllers hear from a scripted controller exactly what the script says, and no
   script touches a message between two of them.
9. Once a controller is locked out, no reading of its own reaches the median for the rest of that
   cycle.
10. The honest controllers lock a peer out together, after N quiet rounds in a row, and never
    otherwise. So a controller whose reports all arrive in time is never locked out.
11. If a replay's line doesn't say that readings disagreed, each of its medians was within 10.0
    degrees of three honest readings.
12. A file's kind of line end, and the bytes in its comments, never change a verdict.

Rules 1 to 6 hold for every log, script and lockout too.

## Other rules
### Decided by the owner
- The median of four readings is the lower of the middle two, and not their mean. If the faulty
  controller's entry is empty, it's the middle one of the other three.
- Cooling uses the same median as the hold, so a cold liar and one cool sensor can end it.
- A dip below the recipe's temperature, of any depth, only pauses the hold, and doesn't restart it.
- The round that ends the heating isn't hold time.
- The first hot round after a dip is hold time.
- There's no ceiling, so a batch isn't flagged for getting too hot.
- A recipe's author allows for the noise. Hold time goes by the median, so a round may count while the
  cooker is below the recipe's temperature by as much as the noise.
- A recipe file may be any size, and is read whole.
- Zeros after the tenths change nothing, so a log or a script takes `116.50`, as a recipe does. It
  refuses `116.55`, and also `1e2`, which a recipe takes.
- A file's last line needs no line end, so a log that's cut off inside its last number is believed.
- An empty script is allowed, and tells no lies.
- A spreadsheet's `#N/A` starts a comment, like any other `#`.

### Cooking
- The faulty controller's entry is empty unless two honest controllers heard the same value from it,
  and it isn't locked out.
- A message from another round is ignored.
- A stage that reaches its goal in its last allowed round has succeeded. A hold that can no longer
  succeed is still flagged only when its rounds run out.
- A cycle stops at its verdict, with the valves shut. A flagged batch isn't cooled.
- Until the cooling starts, controllers ask for steam while the median is less than 1.5 degrees above
  the recipe's temperature.
- A controller with fewer than three entries in its list flags the batch. That can only happen to the
  faulty one, whose verdict isn't printed.
- The toy cooker starts at 20 degrees. The steam is at 135 and the water at 15. A recipe that's
  beyond them is accepted, and its batches are flagged unless the sensors' noise makes up the
  difference.
- A seed gives the same sensor noise whichever fault or script is chosen.
- A recipe whose hold is longer than its limit, or that doesn't cool below its heating temperature,
  is refused. So is a repeated option that takes a value, apart from `--outage`. Repeating `--trace`
  or `--healthy` changes nothing.
- `--explain` prints nothing for a round that the cycle doesn't reach.
- In a file or a pipe, `--trace` is buffered until its cycle ends or the buffer fills. So a run that's
  killed may lose the last trace lines of its unfinished cycle.

### Lockouts
- An empty entry in the list doesn't make a round quiet, since conflicting reports can empty it too.
- The verdict's line gives the last of the N quiet rounds.
- N goes up to 2^63 - 1, as a recipe's rounds do. `--lockout` can go with `--healthy`, and changes
  nothing.
- Only the honest controllers' lockouts are shown, or change a verdict. A `lossy` controller may give
  up on honest peers, whose messages it loses, but that only changes its own vote.

### Logs and scripts
- Each file is read whole, once, and may be any size. The recipe is checked first, then the log and
  then the script, and only the first mistake is reported.
- A heading or a first round that's missing is reported on the line after the last one that isn't
  blank or a comment.
- Words such as `round` and `all` may be in either case, as letters may. A comment may follow a
  line's fields.
- A log's row of nothing but commas isn't a blank line, and a field can't be in quotes.
- A verdict that the recipe gives in the log's last round stands, and isn't replaced by `log ended`.
- `--healthy` can go with `--log`, and changes nothing. In a replay, the seed only changes what a
  random fault does.
- A `late` controller with an empty reading sends no report in that round, and has none to deliver
  in the next.
- A script's rounds go up to 2^63 - 1, as a recipe's do.
- The range of degrees is for what's written in the files. The result of `adds`, or of a `hot` or
  `cold` fault, may be outside it.
- `relay A to A` is allowed, and changes no list, since A takes its own reading from its sensor.
- A scripted controller hears everything, and votes on the valves by the rules.
