# Four Controllers, One Cook

`cook` simulates four redundant controllers on a cannery's pressure cooker. One of them is faulty,
and may tell each peer a different temperature. The other three still reach the same verdict on
every batch, in the same round.

In each round, every controller:
1. reports its sensor's reading to its peers,
2. relays the readings that it heard by the deadline,
3. takes the majority of three accounts of each peer's reading, to build the common list, and
4. feeds that list's median to the recipe, and votes for steam, water or neither.

A valve opens on three votes. The cooker is a toy model, and says nothing about real food safety.

## Running it
Build it with `stet build -o tmp/cook`. Then:

    $ tmp/cook recipes/tuna.txt --cycles 3
    cycle 1: PASSED by A C D in round 94, held 55 of 55; B was two-faced
    cycle 2: PASSED by A C D in round 94, held 55 of 55; B was lying hot
    cycle 3: PASSED by A C D in round 94, held 55 of 55; B was a round late
    3 passed, 0 flagged

    $ tmp/cook recipes/tuna.txt --faulty C --fault two-faced --outage 30-50
    cycle 1: FLAGGED (too little hold time) by A B D in round 84, held 48 of 55; C was two-faced

| Option | What it does |
|-|-|
| `--cycles N`, `--seed N` | Cooks N batches. The same seed gives the same run. Both are 1 by default. |
| `--faulty LETTER`, `--fault NAME` | Chooses the faulty controller and its fault. One that's left out is drawn for each cycle. |
| `--healthy` | Makes no controller faulty. |
| `--noise DEGREES` | The most that a sensor is off by, from 0 to 100. It's 0.5 by default. |
| `--outage FIRST-LAST` | Cuts the steam for these rounds. It can be repeated. |
| `--trace` | Prints each round's real temperature, common list, median, hold time, stage and valves. |
| `--explain ROUND` | Prints what each honest controller heard and was relayed in that round. `-` is a missing entry, and `.` is one that has no vote. |

| Fault | The faulty controller |
|-|-|
| `silent` | sends nothing |
| `lossy` | loses a third of its messages, in both directions |
| `late` | delivers each report and relay a round late |
| `hot`, `cold` | adds or subtracts 30 degrees in all that it reports and relays |
| `two-faced` | tells each peer a story that's hot, cold or true, and chooses again in each round |
| `babbling` | sends random numbers, and loses some |

It exits with 0 whatever the verdicts, and with 2 for a bad option or recipe. Each verdict is written
as its cycle ends. If it can't be, the run stops there, with 141 if the reader has gone away and
otherwise with 101.

## Recipes
A recipe has these three lines, in this order. Degrees are Celsius, with at most one decimal place.
A round stands for a minute, and `#` starts a comment.

    heat to 116.0 within 30 rounds
    hold for 55 rounds within 65 rounds
    cool to 40.0 within 30 rounds

The batch is flagged if a stage isn't done within its rounds. So this hold needs 55 rounds with a
median of 116.0 or more, and can afford 10 below that. NOTES.md has the finer points.

## What's proved
**In any round,** for every recipe, any sensor readings, and anything that one faulty controller
sends or fails to send, not just for the faults above:
- The network never loses or changes a message between two honest controllers (src/network.stet).
- The faulty controller's reports, relays and votes are lost or replaced just as the attack says, so
  the rules below aren't met by sparing the others from it (src/cluster.stet).
- A controller ignores a report or a relay from another round (src/controller.stet).
- The honest controllers' lists are identical, and have each honest controller's true reading in its
  place. They agree on the stage, the hold time and the verdict too (src/cluster.stet).
- The faulty controller's entry is the value that two honest controllers heard from it, and is empty
  if no two heard the same (src/cluster.stet).
- The honest controllers always have a median, so none flags a batch for too few readings. It lies
  between the lowest and highest honest readings (src/cluster.stet).
- Hold time counts just those rounds of the hold whose median meets the recipe's temperature
  (src/cook.stet). It never exceeds the number of rounds in which two honest sensors met that
  temperature (src/cluster.stet).
- A batch passes only with all of its hold time and a cool enough median. An honest controller
  flags it only when a stage has used all of its rounds, and gives that stage as the reason
  (src/cook.stet).
- A valve opens on three votes and no fewer, and does what the honest controllers ask
  (src/cluster.stet). They ask for water while cooling, for steam before that while the median is
  less than 1.5 degrees above the recipe's temperature, and for neither once there's a verdict
  (src/cook.stet).

**In a simulated cycle,** for every recipe, seed, noise, outage and fault (src/cycle.stet):
- Every round's sensors are read with the chosen noise, and its attack is made by the chosen fault.
- Each round's lists have the readings that the honest sensors gave in that round. The hold time and
  the valves follow from their median. The cooker gets those valves, and nothing else changes it.
- Each sensor is within the noise of the cooker's temperature (src/cooker.stet). So no batch passes
  unless the cooker met the recipe's temperature, to within the noise, at the start of as many rounds
  as the hold needs. They needn't be in a row.
- The cooker stays between 15 and 135 degrees (src/cooker.stet).
- The verdict, round and hold time that a cycle returns are those of every honest controller. None of
  them had a verdict in an earlier round, and the cycle stops with the valves shut.
- A cycle runs no more rounds than the sum of the recipe's limits. It always ends, leaving aside
  the code that prints `--trace` and `--explain`, which may wait for its output to be read.

**The command** runs as many cycles as were asked for, each with the recipe that was read and the
chosen noise, outages, faulty controller and fault. It stops early only if a write fails. Each
verdict's line is made from that cycle's own outcome, and is written out before the next cycle starts.
The summary is made from the number of cycles that passed (src/main.stet, src/options.stet).

### Where the proofs stop
They start once the recipe and the options have been read, and say nothing of how an outcome is
worded. They assume that at most one controller is faulty, that the four share the same round
deadlines, and that a controller knows which link a message came on. The cooker's temperature is
whatever the toy model says, to the nearest tenth of a degree.

They don't rule out a panic. Arithmetic that the compiler can't prove safe, such as counting rounds,
is checked at run time. So is that the cooker's temperature can be written as a reading.

## What's only tested
- Reading the recipe and the options, and the messages and exit codes for bad ones.
- The wording of the verdicts and the summary, and all of the trace and the explanation.
- That an explanation is written out at once, and the exit codes for lost output.
- What each of the seven faults sends, loses and votes for.
- How the cooker heats and cools, and that an outage stops its steam.
- That the sensors err both ways, each on its own, and that a seed repeats its run and gives the same
  noise for every fault.
- That a good batch passes under each fault.
- The commands and the recipe on this page, which src/main.tests reads from it.
