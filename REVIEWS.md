# Reviews

## 2027-01-07, at 50a5a8c (after `--lockout`)
**No bug found.**

### What was tried, on the built tool
- 20,000 random replays against a separate model, written from README.md and NOTES.md. They mixed
  ties, extreme and empty readings, overlapping script lines, four of the faults and lockouts, of which
  5,461 took effect. Every trace, explanation and verdict matched.
- 6,720 cycles on the toy cooker, with each fault in each controller, three noises, overlapping outages
  and lockouts. The sensors, medians, hold times, verdicts and summaries all added up.
- The edges of each option, odd numbers, files that were doubled, cut short, linked, piped or in
  UTF-16, the tool's trace as its own log, a full disk and a closed output.
- A log of 1,000,000 rounds with 1,000,000 script lines, which were falling, random, nested or
  overlapping. Each run took 2 to 8 seconds.

### For the owner to decide
None of these breaks README.md or NOTES.md. The first three use `--faulty B`, this recipe and this log:

    heat to 116.0 within 3 rounds
    hold for 6 rounds within 6 rounds
    cool to 40.0 within 3 rounds

    round,A,B,C,D
    1,115.9,116.2,116.1,116.2     # and the same in rounds 2 to 7
    8,39,39,39,39

1. **A controller can be missing from the list for any number of rounds, and never be locked out.**
   This follows from the open question in NOTES.md. With `--lockout 2`, script `1-6 report to A lost`,
   lose B's report to C in rounds 1, 3 and 5 and to D in rounds 2, 4 and 6, and end with
   `7 report to all says 20`. B's entry is empty for six rounds, but only A's count is complete. Its 20.0
   is believed in round 7, and the batch is `FLAGGED (too little hold time)`, with 5 of 6 held. That's
   the harm that the ticket describes, and by the ticket's words A would have locked B out in round 2.
   Should N empty entries in a row lock a controller out too?
2. **Two unrelated gaps, however far apart, add up to a lockout.** With `--lockout 2` and the script
   `1-2 report to A lost` and `6-7 report to C lost`, B is `locked out in round 7`, though its true
   reading was in every list until then. NOTES.md says so, but the ticket doesn't ask for it.
3. **A log that's cut off inside its last number is believed, and can pass a hot batch.** With
   `8,110,20,110,110.2` as the last row, the batch is `FLAGGED (log ended)`. Cut that row to
   `8,110,20,110,1`, with no line end, and it's `PASSED`, since B's cold reading and D's stump end the
   cooling. It takes both. Should a last row with no line end get a warning?
4. **A script whose lines end in a bare carriage return is ignored if it starts with a comment.** Take
   `# lies`, CR, `1-74 report to all adds 0.4`, CR, with recipes/tuna.txt, `--faulty B` and
   `--log examples/batch.csv`. It's all read as one comment, and gives `held 1 of 55; B was scripted`
   with no warning, where line feeds give `held 2 of 55`. Such files are rare, and aren't promised.
   Should a script with no lines be refused?
5. **A recipe's comment has to be UTF-8, though a log's or a script's needn't be.** `# 116°C` in
   Windows-1252 exits with 2 and `it isn't UTF-8 text`, without a line number.
