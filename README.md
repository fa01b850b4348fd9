# Four Controllers, One Cook

`cook` is for engineers who are studying redundant controllers. It simulates four of them on a
cannery's pressure cooker, and prints whether each batch passed or was flagged. One controller is
faulty, and may tell each peer a different temperature. The other three still reach the same verdict
on every batch, in the same round. The cooker is a toy model, and says nothing about real food safety.

## Running it
Build it with `stet build -o tmp/cook`, and give it a recipe. This cooks three batches, and draws a
faulty controller and a fault for each:

    $ tmp/cook recipes/tuna.txt --cycles 3
    cycle 1: PASSED by A C D in round 94, held 55 of 55; B was two-faced
    cycle 2: PASSED by A C D in round 94, held 55 of 55; B was lying hot
    cycle 3: PASSED by A C D in round 94, held 55 of 55; B was a round late
    3 passed, 0 flagged

Each line has the verdict, the honest controllers that gave it, its round, the rounds of hold time that
the batch got and needed, and the fault. You can also choose the fault, and cut off the steam:

    $ tmp/cook recipes/tuna.txt --faulty C --fault two-faced --outage 30-50
    cycle 1: FLAGGED (too little hold time) by A B D in round 84, held 48 of 55; C was two-faced

| Option | What it does |
|-|-|
| `--cycles N`, `--seed N` | Cooks N batches. The same seed gives the same run, and the same noise for every fault or script. Both are 1 by default. |
| `--faulty LETTER`, `--fault NAME` | Chooses the faulty controller and its fault. One that's left out is drawn for each cycle. |
| `--healthy` | Makes no controller faulty. |
| `--noise DEGREES` | Sets the most that a sensor is off by, from 0 to 100. It's 0.5 by default. |
| `--outage FIRST-LAST` | Cuts the steam for these rounds. It can be repeated. |
| `--log FILE` | Replays a batch's logged readings, in place of the cooker and its sensors. |
| `--script FILE` | Says what the faulty controller sends, in place of a fault. |
| `--lockout N` | Leaves a controller out of the list for the rest of the cycle, after N rounds in a row in which at least two peers had no report from it. N is 1 or more. |
| `--trace` | Prints each round's real temperature, common list, median, hold time, stage and valves. |
| `--explain ROUND` | Prints what each honest controller heard and was relayed in that round. `-` is a missing entry, and `.` is one that has no vote. |

| Fault | The faulty controller |
|-|-|
| `silent` | sends nothing |
| `lossy` | loses a third of its messages, in both directions |
| `late` | delivers each report and relay a round late |
| `hot`, `cold` | adds or subtracts 30 degrees in all that it reports and relays |
| `two-faced` | tells each peer a story that's hot, cold or true, and chooses again in each round |
| `babbling` | sends random numbers, and loses some |

It exits with 0 whatever the verdicts, and with 2 for a bad option, recipe, log or script. Each
verdict is written as its cycle ends. If it can't be, the run stops there, with 141 if the reader has
gone away and otherwise with 101.

## How the controllers agree
In each round, every controller:
1. reports its sensor's reading to its peers,
2. relays the readings that it heard by the deadline,
3. takes the majority of three accounts of each peer's reading, to build the common list, and
4. feeds that list's median to the recipe, and votes for steam, water or neither.

A message from another round is ignored. The faulty controller's entry in the list is the value that
two honest controllers heard from it. It's empty if no two heard the same, or if it's locked out.

A valve opens on three votes and no fewer. The controllers ask for water while cooling, and before that
for steam while the median is less than 1.5 degrees above the recipe's temperature. A cycle stops at its
verdict, with the valves shut.

## Recipes
A recipe has these three lines, in this order. Degrees are Celsius, with at most one decimal place.
A round stands for a minute, and `#` starts a comment.

    heat to 116.0 within 30 rounds
    hold for 55 rounds within 65 rounds
    cool to 40.0 within 30 rounds

The batch is flagged if a stage isn't done within its rounds. So this hold needs 55 rounds with a
median of 116.0 or more, and can afford 10 below that. NOTES.md has the finer points.

A recipe's author has to allow for the sensors' noise. Hold time goes by the median of the readings, so
a round may count while the cooker is below the recipe's temperature by as much as the noise.

## Replaying a log
A log has this heading, and then rounds 1, 2, 3 and so on. examples/batch.csv is a short one:

    round,A,B,C,D
    1,114.1,113.8,114,114.3
    2,116.4,,116.6,116.5
    3,116.1,115.8,115.9,116.2
    4,117.0,116.9,117.2,117.1

Only the faulty controller's reading may be empty. It then sends no report in that round, unless a
script `says` one, and it still relays.

    $ tmp/cook recipes/tuna.txt --log examples/batch.csv --faulty B --trace
    round actual      A      B      C      D median   held  stage    valves
        1      -  114.1  113.8  114.0  114.3  114.0      0  heating  steam
        2      -  116.4      -  116.6  116.5  116.5      0  holding  steam
        3      -  116.1  115.8  115.9  116.2  115.9      0  holding  steam
        4      -  117.0  116.9  117.2  117.1  117.0      1  done     shut
    cycle 1: FLAGGED (log ended) by A C D in round 4, held 1 of 55; B was as logged

The valves change no reading, and `--noise` and `--outage` are refused. Nobody is faulty unless
`--faulty` says so, and no fault is drawn. `--fault` needs `--faulty`, and acts on the logged
readings. If the last round brings no verdict, it still counts, and the batch is flagged. Rounds after
a verdict are checked, but not cooked.

The controllers can outvote only one fault, so a replay says when its log has more. A round's readings
disagree when no three of its honest logged readings lie within 10.0 degrees of one another. Exactly
10.0 is within, and with `--faulty`, only the other three columns count. If any cooked round disagrees,
as `110,110,0,0` does, the verdict's line ends like `; readings disagreed in round 4`, naming the last
such round. The verdict, the summary and the exit code stay the same, so read the line before you trust
a pass. Probes that fail alike, as in `0,0,0,0` or `110,0,0,0`, go unnoticed.

## Scripting the liar
A script needs `--faulty`, and can't go with `--fault`. This is examples/lies.txt:

    1-74 report to all adds 0.4
    30 report to A says 146.0
    30-31 relay C to D lost

A line is `ROUNDS report to PEER LIE` or `ROUNDS relay SOURCE to PEER LIE`.
- ROUNDS is one round or an inclusive range, from 1 up.
- SOURCE is a letter, and PEER is a letter or `all`. Neither may be the faulty controller. A relay
  line changes only that source's entry.
- LIE is `says DEGREES`, `adds DEGREES` or `lost`. `adds` works on the true value, and adding to an
  empty reading sends nothing.
- Where lines cover the same value to the same peer in the same round, the later line alone applies.
  Whatever no line covers is sent truthfully.

A script works on the toy cooker, with the same noise as any fault, or on a log. In the log, B's extra
0.4 degrees make round 3 count as hold time:

    $ tmp/cook recipes/tuna.txt --faulty B --script examples/lies.txt
    cycle 1: PASSED by A C D in round 94, held 55 of 55; B was scripted

    $ tmp/cook recipes/tuna.txt --faulty B --script examples/lies.txt --log examples/batch.csv
    cycle 1: FLAGGED (log ended) by A C D in round 4, held 2 of 55; B was scripted

In both files, degrees run from -999.9 to 9999.9, with at most one decimal place. Zeros may follow it,
as in `116.50`. Letters may be in either case. Blank lines, `#` comments, spaces around fields and a
byte order mark are allowed. Both files are checked whole before anything is cooked, and every cycle
starts them afresh.

In a recipe, a log and a script, a line ends at a line feed, a carriage return or the pair CR LF. Each
counts once in line numbers, and a file may mix them. A comment needn't be UTF-8, but anywhere else, a
byte that isn't is refused with its line number.

## Locking out a quiet controller
A controller is quiet in a round when at least two of its three peers get no report from it in time.
They needn't be the same two each round. With `--lockout N`, N quiet rounds in a row lock it out. From
the next round to the end of the cycle, its entry is empty, whatever it sends. The verdict's line gives
the last of the N quiet rounds. In the log above, B drops out in round 2 and comes back reading low.
Locked out, it no longer costs the batch round 3:

    $ tmp/cook recipes/tuna.txt --log examples/batch.csv --faulty B --lockout 1 --trace
    round actual      A      B      C      D median   held  stage    valves
        1      -  114.1  113.8  114.0  114.3  114.0      0  heating  steam
        2      -  116.4      -  116.6  116.5  116.5      0  holding  steam
        3      -  116.1      -  115.9  116.2  116.1      1  holding  steam
        4      -  117.0      -  117.2  117.1  117.1      2  done     shut
    cycle 1: FLAGGED (log ended) by A C D in round 4, held 2 of 55; B was as logged, locked out in round 2

Any round that isn't quiet starts the count again. A wrong or conflicting report is still a report, and
a late one counts as none. A locked-out controller's relays and vote count as before, so in `--explain`
only the `list` rows change. Every cycle starts with nobody locked out.

The relays tell each peer who had no report, so all three keep the same count, and lock the controller
out together. One that goes quiet to just one peer at a time stays in.

## What's proved
These three promises are proved for every recipe, any sensor readings, and anything that one faulty
controller sends or fails to send, not just for the faults above:
1. **The honest controllers hold identical lists,** which have each one's true reading in its place.
2. **Hold time counts only the rounds whose agreed median meets the recipe's temperature,** and no batch
   passes without all of its hold time.
3. **All honest controllers pass or flag the batch in the same round.**

The proofs cover the cooking, from the files as they were read to each cycle's result. They also show
the following.

**The fault is real, but confined.** The chosen fault acts in every round, and its lies and losses
reach the other controllers. From a scripted controller, they hear exactly what the script says. No
message between two honest controllers is ever lost or changed. The faulty controller can't move the
median outside the honest readings, leave the list without a median, or work the valves. The list's
entries and the valves follow the rules in "How the controllers agree".

**Every cycle ends, with a verdict that it earned.** It runs no more rounds than the sum of the
recipe's limits, though printing may wait for the output to be read. A batch passes only with a cool
enough median. It's flagged only when a stage has used all of its rounds or its log has ended, and
the reason says which.

**A liar can't pass a cold batch.** On the toy cooker, each sensor is within the chosen noise. A
pass means that the cooker met the recipe's temperature, to within that noise, at the start of as
many rounds as the hold needs. In a replay, it means that two honest readings met it in that many of
the log's rounds. The rounds needn't be in a row. The cooker gets only each round's valves and any
outage, and stays between 15 and 135 degrees.

**A replay keeps to its log.** Each honest controller's entry is its logged reading for that very
round, and the verdict comes in a round that the log has. The result names the last cooked round
whose readings disagreed. If it names none, every median was within 10.0 degrees of three honest
readings, however many probes had failed.

**A lockout comes just when it should.** With `--lockout N`, the honest controllers lock the faulty
one out together, in the first round that ends N quiet rounds in a row, and never otherwise. They
never lock out one of their own. After a lockout, every median is that of the three honest readings
alone.

**The command runs what was asked for.** It runs that many cycles, with the files that were read and
the options that were chosen, and stops early only if a write fails. Each cycle's line is made from
its own result, and is written out before the next cycle starts. The passes are counted correctly.

### Where the proofs stop
They assume that at most one controller is faulty, that an honest sensor always gives a reading, that
the four share the same round deadlines, and that a controller knows which link a message came on. They
take the cooker's temperature to be whatever the toy model says, to the nearest tenth of a degree.

They don't rule out a crash. Some arithmetic, such as counting rounds and rounding the cooker's
temperature, is checked at run time, and a failed check stops the program.

## What's only tested
- Reading the options and the files is only tested. That includes the messages and exit codes for bad
  ones, that an honest controller's empty reading is refused, and that a file's line ends and the bytes
  in its comments don't change a run.
- So is putting the results into words: each cycle's line, the summary, the trace and the explanation.
  Tests also check that an explanation is written out at once, and the exit codes for lost output.
- Tests check what each of the seven faults sends, loses and votes for, and that a good batch passes
  under each, with or without a lockout.
- Tests check how the cooker heats and cools, that an outage stops its steam, and that each sensor errs
  both ways on its own. They check that a seed repeats its run, with the same noise for every fault and
  script.
- A test checks that a log of 100,000 rounds, with a script line for each, takes seconds at most.
- A test runs the commands on this page, and compares its recipe, log and script with the example files.

## Working on it
Run `stet prove` for the proofs, and `stet test --scripts` for the tests. `stet prove --list-claims`
prints every claim. NOTES.md has the rules that must always hold.

| To find | Look in |
|-|-|
| One controller's rules | src/controller.stet, agreement.stet, lockout.stet and cook.stet |
| One round of all four, and the claims about it | src/cluster.stet and network.stet |
| A whole cycle, and the claims about it | src/cycle.stet, setup.stet and feed.stet |
| The faults | src/fault.stet and script.stet |
| The readers, and how they differ | src/syntax.stet, options.stet, recipe.stet, logbook.stet and script.stet |
| The tests of the whole command, by subject | src/command/ |
