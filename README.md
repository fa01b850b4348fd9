# Four Controllers, One Cook

`cook` simulates four redundant controllers on a cannery's pressure cooker. One of them is faulty,
and may tell each peer a different temperature. The other three still reach the same verdict on
every batch, in the same round.

In each round, every controller:
1. reports its sensor's reading to its peers,
2. relays the readings that it heard by the deadline,
3. takes the majority of three accounts of each peer's reading, to build the common list, and
4. feeds that list's median to the recipe, and votes for steam, water or neither.

A valve opens on three votes. The cooker is a toy model, and says nothing about real food safety.

## Running it
Build it with `stet build -o tmp/cook`. Then:

    $ tmp/cook recipes/tuna.txt --cycles 3
    cycle 1: PASSED by A C D in round 94, held 55 of 55; B was two-faced
    cycle 2: PASSED by A C D in round 94, held 55 of 55; B was lying hot
    cycle 3: PASSED by A C D in round 94, held 55 of 55; B was a round late
    3 passed, 0 flagged

    $ tmp/cook recipes/tuna.txt --faulty C --fault two-faced --outage 30-50
    cycle 1: FLAGGED (too little hold time) by A B D in round 84, held 48 of 55; C was two-faced

| Option | What it does |
|-|-|
| `--cycles N`, `--seed N` | Cooks N batches. The same seed gives the same run. Both are 1 by default. |
| `--faulty LETTER`, `--fault NAME` | Chooses the faulty controller and its fault. One that's left out is drawn for each cycle. |
| `--healthy` | Makes no controller faulty. |
| `--noise DEGREES` | The most that a sensor is off by, from 0 to 100. It's 0.5 by default. |
| `--outage FIRST-LAST` | Cuts the steam for these rounds. It can be repeated. |
| `--trace` | Prints each round's real temperature, common list, median, hold time, stage and valves. |
| `--explain ROUND` | Prints what each honest controller heard and was relayed in that round. `-` is a missing entry, and `.` is one that has no vote. |

| Fault | The faulty controller |
|-|-|
| `silent` | sends nothing |
| `lossy` | loses a third of its messages, in both directions |
| `late` | delivers each report and relay a round late |
| `hot`, `cold` | adds or subtracts 30 degrees in all that it reports and relays |
| `two-faced` | tells each peer a story that's hot, cold or true, and chooses again in each round |
| `babbling` | sends random numbers, and loses some |

It exits with 0 whatever the verdicts, and with 2 for a bad option or recipe.

## Recipes
A recipe has these three lines, in this order. Degrees are Celsius, with at most one decimal place.
A round stands for a minute, and `#` starts a comment.

    heat to 116.0 within 30 rounds
    hold for 55 rounds within 65 rounds
    cool to 40.0 within 30 rounds

The batch is flagged if a stage isn't done within its rounds. So this hold needs 55 rounds with a
median of 116.0 or more, and can afford 10 below that. NOTES.md has the finer points.

## What's proved
These hold for every recipe, any sensor readings, and anything that one faulty controller sends or
fails to send, not just for the faults above.
- The network never loses or changes a message between two honest controllers (src/network.stet).
- After each round, the honest controllers' lists are identical, and have each honest controller's
  true reading in its place (src/cluster.stet).
- The median lies between the lowest and highest honest readings, and the valves do what the honest
  controllers ask (src/cluster.stet).
- Hold time counts just those rounds of the hold whose median meets the recipe's temperature
  (src/cook.stet). It never exceeds the number of rounds in which two honest sensors met that
  temperature (src/cluster.stet).
- A batch passes only with all of its hold time and a cool enough median. It's flagged only when a
  stage has used all of its rounds (src/cook.stet).
- All honest controllers reach the same verdict in the same round, and no later than the sum of the
  recipe's limits (src/cycle.stet).

## What's only tested
Reading the recipe and the options, what's printed, the seven faults, the model of the cooker and
its sensors, and the controllers' choice of when to ask for steam. Arithmetic and indexes that the
compiler can't prove safe are checked at run time.

The proofs assume that at most one controller is faulty, that the four share the same round
deadlines, and that a controller knows which link a message came on.
