# Four Controllers, One Cook

`cook` simulates four redundant controllers on a cannery's pressure cooker. One of them is faulty,
and may tell each peer a different temperature. The other three still reach the same verdict on
every batch, in the same round.

In each round, every controller:
1. reports its sensor's reading to its peers,
2. relays the readings that it heard by the deadline,
3. takes the majority of three accounts of each peer's reading, to build the common list, and
4. feeds that list's median to the recipe, and votes for steam, water or neither.

A valve opens on three votes. The cooker is a toy model, and says nothing about real food safety.

## Running it
Build it with `stet build -o tmp/cook`. Then:

    $ tmp/cook recipes/tuna.txt --cycles 3
    cycle 1: PASSED by A C D in round 94, held 55 of 55; B was two-faced
    cycle 2: PASSED by A C D in round 94, held 55 of 55; B was lying hot
    cycle 3: PASSED by A C D in round 94, held 55 of 55; B was a round late
    3 passed, 0 flagged

    $ tmp/cook recipes/tuna.txt --faulty C --fault two-faced --outage 30-50
    cycle 1: FLAGGED (too little hold time) by A B D in round 84, held 48 of 55; C was two-faced

| Option | What it does |
|-|-|
| `--cycles N`, `--seed N` | Cooks N batches. The same seed gives the same run. Both are 1 by default. |
| `--faulty LETTER`, `--fault NAME` | Chooses the faulty controller and its fault. One that's left out is drawn for each cycle. |
| `--healthy` | Makes no controller faulty. |
| `--noise DEGREES` | The most that a sensor is off by, from 0 to 100. It's 0.5 by default. |
| `--outage FIRST-LAST` | Cuts the steam for these rounds. It can be repeated. |
| `--log FILE` | Replays a batch's logged readings, in place of the cooker and its sensors. |
| `--script FILE` | Says what the faulty controller sends, in place of a fault. |
| `--lockout N` | Leaves a controller out of the list for the rest of the cycle, after N rounds in a row in which at least two peers had no report from it. N is 1 or more. |
| `--trace` | Prints each round's real temperature, common list, median, hold time, stage and valves. |
| `--explain ROUND` | Prints what each honest controller heard and was relayed in that round. `-` is a missing entry, and `.` is one that has no vote. |

| Fault | The faulty controller |
|-|-|
| `silent` | sends nothing |
| `lossy` | loses a third of its messages, in both directions |
| `late` | delivers each report and relay a round late |
| `hot`, `cold` | adds or subtracts 30 degrees in all that it reports and relays |
| `two-faced` | tells each peer a story that's hot, cold or true, and chooses again in each round |
| `babbling` | sends random numbers, and loses some |

It exits with 0 whatever the verdicts, and with 2 for a bad option, recipe, log or script. Each
verdict is written as its cycle ends. If it can't be, the run stops there, with 141 if the reader has
gone away and otherwise with 101.

## Recipes
A recipe has these three lines, in this order. Degrees are Celsius, with at most one decimal place.
A round stands for a minute, and `#` starts a comment.

    heat to 116.0 within 30 rounds
    hold for 55 rounds within 65 rounds
    cool to 40.0 within 30 rounds

The batch is flagged if a stage isn't done within its rounds. So this hold needs 55 rounds with a
median of 116.0 or more, and can afford 10 below that. NOTES.md has the finer points.

A recipe's author has to allow for the sensors' noise. Hold time goes by the median of the readings, so
a round may count while the cooker is below the recipe's temperature by as much as the noise.

## Replaying a log
A log has this heading, and then rounds 1, 2, 3 and so on. examples/batch.csv is a short one:

    round,A,B,C,D
    1,114.1,113.8,114,114.3
    2,116.4,,116.6,116.5
    3,116.1,115.8,115.9,116.2
    4,117.0,116.9,117.2,117.1

Only the faulty controller's reading may be empty. It then sends no report in that round, unless a
script `says` one, and it still relays.

    $ tmp/cook recipes/tuna.txt --log examples/batch.csv --faulty B --trace
    round actual      A      B      C      D median   held  stage    valves
        1      -  114.1  113.8  114.0  114.3  114.0      0  heating  steam
        2      -  116.4      -  116.6  116.5  116.5      0  holding  steam
        3      -  116.1  115.8  115.9  116.2  115.9      0  holding  steam
        4      -  117.0  116.9  117.2  117.1  117.0      1  done     shut
    cycle 1: FLAGGED (log ended) by A C D in round 4, held 1 of 55; B was as logged

The valves change no reading, and `--noise` and `--outage` are refused. Nobody is faulty unless
`--faulty` says so, and no fault is drawn. `--fault` needs `--faulty`, and acts on the logged
readings. If the last round brings no verdict, it still counts, and the batch is flagged. Rounds after
a verdict are checked, but not cooked.

The controllers can outvote only one fault, so a replay says when its log has more. A round's readings
disagree when no three of its honest logged readings lie within 10.0 degrees of one another. Exactly
10.0 is within, and with `--faulty`, only the other three columns count. If any cooked round disagrees,
as `110,110,0,0` does, the verdict's line ends like `; readings disagreed in round 4`, naming the last
such round. The verdict, the summary and the exit code stay the same, so read the line before you trust
a pass. Probes that fail alike, as in `0,0,0,0` or `110,0,0,0`, go unnoticed.

## Scripting the liar
A script needs `--faulty`, and can't go with `--fault`. This is examples/lies.txt:

    1-74 report to all adds 0.4
    30 report to A says 146.0
    30-31 relay C to D lost

A line is `ROUNDS report to PEER LIE` or `ROUNDS relay SOURCE to PEER LIE`.
- ROUNDS is one round or an inclusive range, from 1 up.
- SOURCE is a letter, and PEER is a letter or `all`. Neither may be the faulty controller. A relay
  line changes only that source's entry.
- LIE is `says DEGREES`, `adds DEGREES` or `lost`. `adds` works on the true value, and adding to an
  empty reading sends nothing.
- Where lines cover the same value to the same peer in the same round, the later line alone applies.
  Whatever no line covers is sent truthfully.

A script works on the toy cooker, with the same noise as any fault, or on a log. In the log, B's extra
0.4 degrees make round 3 count as hold time:

    $ tmp/cook recipes/tuna.txt --faulty B --script examples/lies.txt
    cycle 1: PASSED by A C D in round 94, held 55 of 55; B was scripted

    $ tmp/cook recipes/tuna.txt --faulty B --script examples/lies.txt --log examples/batch.csv
    cycle 1: FLAGGED (log ended) by A C D in round 4, held 2 of 55; B was scripted

In both files, degrees run from -999.9 to 9999.9, with at most one decimal place. Zeros may follow it,
as in `116.50`. Letters may be in either case. Blank lines, `#` comments, spaces around fields and a
byte order mark are allowed. Both files are checked whole before anything is cooked, and every cycle
starts them afresh.

In a recipe, a log and a script, a line ends at a line feed, a carriage return or the pair CR LF. Each
counts once in line numbers, and a file may mix them. A comment needn't be UTF-8, but anywhere else, a
byte that isn't is refused with its line number.

## Locking out a quiet controller
A controller is quiet in a round when at least two of its three peers get no report from it in time.
They needn't be the same two each round. With `--lockout N`, N quiet rounds in a row lock it out. From
the next round to the end of the cycle, its entry is empty, whatever it sends. The verdict's line gives
the last of the N quiet rounds. In the log above, B drops out in round 2 and comes back reading low.
Locked out, it no longer costs the batch round 3:

    $ tmp/cook recipes/tuna.txt --log examples/batch.csv --faulty B --lockout 1 --trace
    round actual      A      B      C      D median   held  stage    valves
        1      -  114.1  113.8  114.0  114.3  114.0      0  heating  steam
        2      -  116.4      -  116.6  116.5  116.5      0  holding  steam
        3      -  116.1      -  115.9  116.2  116.1      1  holding  steam
        4      -  117.0      -  117.2  117.1  117.1      2  done     shut
    cycle 1: FLAGGED (log ended) by A C D in round 4, held 2 of 55; B was as logged, locked out in round 2

Any round that isn't quiet starts the count again. A wrong or conflicting report is still a report, and
a late one counts as none. A locked-out controller's relays and vote count as before, so in `--explain`
only the `list` rows change. Every cycle starts with nobody locked out.

The relays tell each peer who had no report, so all three keep the same count, and lock the controller
out together. One that goes quiet to just one peer at a time stays in.

## What's proved
The proofs cover the cooking, from the files as they were read to each cycle's result. Reading the
files and putting that result into words are only tested.

**In any round,** for every recipe and lockout, any sensor readings, and anything that one faulty
controller sends or fails to send, not just for the faults above:
- The network never loses or changes a message between two honest controllers (src/network.stet).
- The faulty controller's lies and lost messages really reach the others, whether they're reports,
  relays or votes. So the rules below don't hold by ignoring the fault (src/cluster.stet).
- A controller ignores a report or a relay from another round (src/controller.stet).
- The honest controllers' lists are identical, and have each honest controller's true reading in its
  place. They agree on the stage, the hold time, the verdict and any lockout too (src/cluster.stet).
- The faulty controller's entry is the value that two honest controllers heard from it. It's empty if
  no two heard the same, and in every round after a lockout (src/cluster.stet).
- The honest controllers keep the same count of the faulty one's quiet rounds, and none of them ever
  locks out another (src/cluster.stet).
- The list always has a median, so no honest controller flags a batch for too few readings. The faulty
  controller can move the median, but never outside the honest readings (src/cluster.stet).
- Hold time counts just those rounds of the hold whose median meets the recipe's temperature
  (src/cook.stet). It never exceeds the number of rounds in which two honest sensors met that
  temperature (src/cluster.stet).
- A batch passes only with all of its hold time and a cool enough median. It's flagged only when a
  stage has used all of its rounds, or its log ends with no verdict, and the reason says which
  (src/cook.stet).
- A valve opens on three votes and no fewer, and does what the honest controllers ask
  (src/cluster.stet). They ask for water while cooling, for steam before that while the median is
  less than 1.5 degrees above the recipe's temperature, and for neither once there's a verdict
  (src/cook.stet).

**In any cycle,** for every recipe, seed, noise, outage, fault, log, script and lockout (src/cycle.stet):
- The chosen fault, if there is one, acts in every round. No fault sends a report in a round that it
  has no reading for (src/fault.stet). A controller that's `as logged` follows the rules.
- Each report and relayed entry that an honest controller gets from a scripted one is what the last
  line to cover it says, or the truth if no line does (also src/script.stet).
- The honest controllers get one another's reports and relays unchanged.
- Each round's list has the honest controllers' readings for that round. The hold time and the valves
  follow from the median of the whole list, except that the valves also shut when a log ends.
- It starts with nobody locked out. After a lockout, every later median is that of the three honest
  readings alone.
- With `--lockout N`, the faulty controller is locked out in the first round that ends N quiet rounds in
  a row, and never otherwise. So one whose reports all arrive in time stays in. Nobody is locked out
  without `--lockout`.
- A cycle's verdict, last round, hold time and lockout are those of every honest controller. None of
  them had a verdict in an earlier round, and the cycle stops with the valves shut.
- A cycle runs no more rounds than the sum of the recipe's limits. It always ends, though printing
  `--trace` or `--explain` may wait for the output to be read.

**On the toy cooker** (src/cycle.stet):
- In every round, each sensor is within the chosen noise of the cooker's temperature (also
  src/cooker.stet).
- No batch passes unless the cooker met the recipe's temperature, to within the noise, at the start of
  as many rounds as the hold needs. They needn't be in a row.
- The cooker gets each round's valves and any outage, and nothing else from the controllers or the
  fault. It stays between 15 and 135 degrees (also src/cooker.stet).

**In a replay** (src/cycle.stet):
- Each honest controller's entry is its logged reading for that very round.
- No replay starts without at least one round, and a reading for each honest controller in every round
  (src/logbook.stet). That an empty field is refused, and not filled in or skipped, is only tested.
- The verdict comes in a round that the log has. The last round counts like any other, and if it
  brings no verdict, the batch is flagged as `log ended`.
- No batch passes unless two honest readings met the recipe's temperature in as many of the log's
  rounds as the hold needs.
- The result names the last cooked round whose readings disagreed, and names none if there's no such
  round. A cycle on the toy cooker never names one.
- If it names none, every median was within 10.0 degrees of three honest readings, however many probes
  had failed. That the line shows the round is only tested.

**The command** (src/main.stet, src/options.stet):
- It runs as many cycles as were asked for, and stops early only if a write fails.
- Each cycle has the recipe, log and script that were read, and the chosen noise, outages, lockout,
  faulty controller and fault. A replay has no faulty controller or fault unless one was chosen.
- Each cycle's line is made from that cycle's own result, and is written out before the next starts.
- The passes are counted correctly for the summary.

### Where the proofs stop
They assume that at most one controller is faulty, that an honest sensor always gives a reading, that
the four share the same round deadlines, and that a controller knows which link a message came on. They
take the cooker's temperature to be whatever the toy model says, to the nearest tenth of a degree.

They don't rule out a crash. Some arithmetic, such as counting rounds and rounding the cooker's
temperature, is checked at run time, and a failed check stops the program.

## What's only tested
- Reading the options, the recipe, a log's rows and a script's lines, and the messages and exit codes
  for bad ones.
- That a file's line ends, and the bytes in its comments, don't change a run.
- That a cycle's line shows its result truly: the verdict, the reason, the letters and every number.
- That the summary is printed and shows its counts truly, and all of the trace and the explanation.
- That an explanation is written out at once, and the exit codes for lost output.
- What each of the seven faults sends, loses and votes for.
- How the cooker heats and cools, and that an outage stops its steam.
- That the sensors err both ways, each on its own, and that a seed repeats its run and gives the same
  noise for every fault and script.
- That a log of 100,000 rounds, with a script line for each, takes seconds at most.
- That a good batch passes under each fault, with or without a lockout.
- The commands, the recipe, the log and the script on this page, which src/command/readme.tests reads from it.
