# Reviews
The owner has settled points 1 to 9 below. README.md and NOTES.md have today's rules.

## 2027-01-07, at 50a5a8c (after `--lockout`)
**No bug found.**

### What was tried, on the built tool
- 20,000 random replays against a separate model, written from README.md and NOTES.md. They mixed
  ties, extreme and empty readings, overlapping script lines, four of the faults and lockouts, of which
  5,461 took effect. Every trace, explanation and verdict matched.
- 6,720 cycles on the toy cooker, with each fault in each controller, three noises, overlapping outages
  and lockouts. The sensors, medians, hold times, verdicts and summaries all added up.
- The edges of each option, odd numbers, files that were doubled, cut short, linked, piped or in
  UTF-16, the tool's trace as its own log, a full disk and a closed output.
- A log of 1,000,000 rounds with 1,000,000 script lines, which were falling, random, nested or
  overlapping. Each run took 2 to 8 seconds.

### For the owner to decide
None of these breaks README.md or NOTES.md. The first three use `--faulty B`, this recipe and this log:

    heat to 116.0 within 3 rounds
    hold for 6 rounds within 6 rounds
    cool to 40.0 within 3 rounds

    round,A,B,C,D
    1,115.9,116.2,116.1,116.2     # and the same in rounds 2 to 7
    8,39,39,39,39

1. **A controller can be missing from the list for any number of rounds, and never be locked out.**
   This follows from the open question in NOTES.md. With `--lockout 2`, script `1-6 report to A lost`,
   lose B's report to C in rounds 1, 3 and 5 and to D in rounds 2, 4 and 6, and end with
   `7 report to all says 20`. B's entry is empty for six rounds, but only A's count is complete. Its 20.0
   is believed in round 7, and the batch is `FLAGGED (too little hold time)`, with 5 of 6 held. That's
   the harm that the ticket describes, and by the ticket's words A would have locked B out in round 2.
   Should N empty entries in a row lock a controller out too?
2. **Two unrelated gaps, however far apart, add up to a lockout.** With `--lockout 2` and the script
   `1-2 report to A lost` and `6-7 report to C lost`, B is `locked out in round 7`, though its true
   reading was in every list until then. NOTES.md says so, but the ticket doesn't ask for it.
3. **A log that's cut off inside its last number is believed, and can pass a hot batch.** With
   `8,110,20,110,110.2` as the last row, the batch is `FLAGGED (log ended)`. Cut that row to
   `8,110,20,110,1`, with no line end, and it's `PASSED`, since B's cold reading and D's stump end the
   cooling. It takes both. Should a last row with no line end get a warning?
4. **A script whose lines end in a bare carriage return is ignored if it starts with a comment.** Take
   `# lies`, CR, `1-74 report to all adds 0.4`, CR, with recipes/tuna.txt, `--faulty B` and
   `--log examples/batch.csv`. It's all read as one comment, and gives `held 1 of 55; B was scripted`
   with no warning, where line feeds give `held 2 of 55`. Such files are rare, and aren't promised.
   Should a script with no lines be refused?
5. **A recipe's comment has to be UTF-8, though a log's or a script's needn't be.** `# 116°C` in
   Windows-1252 exits with 2 and `it isn't UTF-8 text`, without a line number.

## 2027-01-07, at fd24e1c (a second look at the same code)
**No bug found.**

### What was tried, on the built tool
- 90,000 damaged recipes, logs and scripts against separate readers, with stray signs, exponents,
  huge numbers, Unicode look-alikes and bad bytes. The same 78,018 were refused, with the same line
  numbers and no output. The rest ran just as their plain spellings did.
- 2,000 replays with `--lockout` and the three random faults, explained in every round. The lists,
  the medians and the 1,140 lockouts followed from what was heard, and only the `list` rows changed.
- The random draws. Faults and controllers came up evenly in 140,000 cycles, losses were a third, and
  no stretch of noise came twice in 144 seeds of 60 cycles. Naming a drawn fault repeated its cycle.
- Readers that stalled for two minutes on a pipe, a socket and a terminal, stopping and resuming the
  tool, and killing it by three signals. Also odd file names, and files replaced during a run.
- A recipe, a log and a script of over 4 GiB each, fields of 100 MB, a log of 10,000,000 rounds (3 s),
  a script of 4,000,000 lines (21 s), and 50,000 outages in a cycle of 500,000 rounds (7 s).

### For the owner to decide
These come from trying the gaps that README.md and NOTES.md name, and break neither. The five points
above still stand, though on the fourth, the ticket for `--script` did ask for empty scripts to be
allowed.

6. **Two probes that drop out for one round pass a batch that's still hot, and the line says `no
   fault`.** Loggers often write 0 or -999.9 for a missing reading. Take `heat to 116.0 within 3
   rounds`, `hold for 2 rounds within 2 rounds` and `cool to 40.0 within 3 rounds`, and a log with 116.2
   throughout rounds 1 to 3, then `4,110,110,0,0` and `5,104,104,104,104`. It gives `PASSED by A B C D
   in round 4, held 2 of 2; no fault`. So does `4,0,0,0,0`. The proofs assume one fault at most, but
   nothing checks a real log against that. Should a replay warn when its honest readings are far
   apart, or jump?
7. **A batch can pass with less real hold time than its recipe asks, even at the default noise.** With
   recipes/tuna.txt and `--healthy --outage 30-40 --cycles 2000 --trace`, cycle 552 is `PASSED` with
   `held 55 of 55`, though `actual` reached 116.0 in only 53 rounds. Of the 1,717 passes, 56 are short.
   With `--faulty B --fault hot` in place of `--healthy`, 237 of 1,488 are. That's README.md's "to within
   the noise". Should it tell a recipe's author to allow for the noise?
8. **A dip may be of any depth.** Change that recipe's hold to `within 1000 rounds`, and use `--healthy
   --outage 30-600`. The batch falls to 25.7 degrees after 18 rounds of its hold, is reheated, and is
   `PASSED`. You decided that a dip pauses the hold. Should a deep one restart it?
9. **A spreadsheet's `#N/A` in a log starts a comment.** So `4,110,#N/A,110,110` with `--faulty B` is
   refused with `expected five fields`, though the user can see five. In D's column, with `--faulty D`,
   it's taken as an empty reading. Neither gives a wrong verdict. Should the message mention the `#`?
