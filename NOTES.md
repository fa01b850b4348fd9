# Notes

## Rules that must always hold
1. Whatever the faulty controller says, the honest ones end each round with identical lists, which
   have each honest controller's true reading in its own place. In a replay, that's its logged
   reading for that very round.
2. The faulty controller can't drag the median outside the honest readings, or work the valves.
3. Hold time counts only rounds whose agreed median meets the recipe's temperature. No batch passes
   without all of its hold time, or on a round that its log doesn't have.
4. Every cycle ends, and all honest controllers give the same verdict in the same round.
5. No fault or script loses or changes a message between two honest controllers. From a scripted
   controller, they hear exactly what the script says.
6. The honest controllers lock a peer out together, after N quiet rounds in a row, and never
   otherwise. So a controller whose reports all arrive in time is never locked out. Once it's out, no
   reading of its own reaches the median for the rest of that cycle.
7. If a replay's line doesn't say that readings disagreed, each of its medians was within 10.0
   degrees of three honest readings.
8. A file's kind of line end, and the bytes in its comments, never change a verdict.

## Other rules
These are the rules that neither SPEC.md nor README.md gives.

### Cooking
- The median of four readings is the lower of the middle two, and not their mean. If the faulty
  controller's entry is empty, it's the middle one of the other three. Every stage uses that median,
  so a cold liar and one cool sensor can end the cooling.
- The round that ends the heating isn't hold time. A dip below the recipe's temperature, of any depth,
  only pauses the hold, and the first hot round after it is hold time.
- There's no ceiling, so a batch isn't flagged for getting too hot.
- A stage that reaches its goal in its last allowed round has succeeded. A hold that can no longer
  succeed is still flagged only when its rounds run out. A flagged batch isn't cooled.
- The toy cooker starts at 20 degrees. The steam is at 135 and the water at 15. A recipe that's
  beyond them is accepted, and its batches are flagged unless the sensors' noise makes up the
  difference.

### The faulty controller
- Its own view is never shown, and changes only its own vote. It flags the batch if its list has
  fewer than three entries, and a `lossy` one may lock out honest peers whose messages it loses.
- No fault sends a report in a round that has no reading. A `late` controller then has none to deliver
  in the next round either.
- A scripted controller hears everything, and votes on the valves by the rules. An empty script is
  allowed. So is `relay A to A`, which changes no list, since A takes its own reading from its sensor.
- The result of `adds`, or of a `hot` or `cold` fault, may be outside the range of degrees that a
  file allows.
- An empty entry in the list doesn't make a round quiet, since conflicting reports can empty it too.

### Options and output
- An option that takes a value can't be repeated, apart from `--outage`. Repeating `--trace` or
  `--healthy` changes nothing.
- `--healthy` is allowed with `--log`, and `--lockout` with `--healthy`. Neither changes anything there.
- In a replay, the seed only changes what a random fault does.
- `--explain` prints nothing for a round that the cycle doesn't reach.
- In a file or a pipe, `--trace` is buffered until its cycle ends or the buffer fills. So a run that's
  killed may lose the last trace lines of its unfinished cycle.

### Reading files and numbers
- Each file is read whole, once, and may be any size. The recipe is checked first, then the log and
  then the script, and only the first mistake is reported.
- A recipe is refused if its hold is longer than its limit, or it doesn't cool below its heating
  temperature.
- A step, a heading or a first round that's missing is reported on the line after the last one that
  isn't blank or a comment.
- A file's last line needs no line end, so a log that's cut off inside its last number is believed.
- A comment may follow a line's fields, and a spreadsheet's `#N/A` starts one, like any other `#`.
- A log's row of nothing but commas isn't a blank line, and a field can't be in quotes.
- A recipe's words are in lower case. A log's and a script's may be in either case.
- Zeros may follow the tenths in any file. A recipe also takes degrees with an exponent, such as
  `1e2`, which a log and a script refuse.
- Rounds go up to 2^63 - 1. A recipe and the options take a plus sign before them, which a log and a
  script refuse.
