# Reviews

## 2027-01-07, of 624e98b
I read all of the code, and tried it from callers that aren't committed:
- README.md's first example, 1,500 seeds of the demo, and the ticket's chattering lane. All were right.
- 4,000 simulated two-player games with 1 to 6 balls, drawn timings and supplies, weak kicks, locks and multiballs, with and without a launcher and an exit switch. Each ended, with no false report and never two balls in the lane. In the 3,993 that had no ball search, I also checked for a doubled award or a lost flash, and found none.
- A design with 65,536 rows, 61 devices and 16,384 rules, which `Controller.new` took in 0.4 s.
- By hand: power-up with a ball in the saucer, the end of the ball save, jams with two balls, and the gaps below.

Unless it says otherwise, each case has four balls, a trough, a saucer, a lock for two and a shooter lane, with default timings and no ball save.

### Bugs
1. **A ball that's kicked out at power-up is reported missing, and can then cost the first player a ball.**
   - Input: the trough's `settle_ms` is 200. Power up with three balls in the trough and one in the saucer, whose switch opens 10 ms after its kick. Press start at 1.66 s, with that ball still rolling. The served ball waits in the lane, and the loose one drains at 3.7 s.
   - Right: 3 held, 1 in play, none missing, no report, and start is ignored until that ball has drained. Every ball was on a switch at power-up, and NOTES.md gives each device its `settle_ms` to show its balls, and ignores start while one is loose.
   - Seen: "1 ball went missing" at 322 ms, and 3 held, 0 in play, 1 missing. The game starts, and the drain ends ball 1, which was never plunged.
   - The count is also wrong with a `settle_ms` of 160 or 500. With default timings it's wrong for six balls: on the simulated table, send one to the saucer, run for 50 ms, and go on with a new `Controller`. It shows 5 held, 0 in play and 1 missing.
2. **A ball that drains just before the ball save ends isn't saved, though the save lamp is lit.**
   - Input: `ball_save_ms` is 8000. The served ball waits in the lane for 3 s and is plunged. It closes the trough's switch 7,900 ms later, without bouncing.
   - Right: it's served again, as ball 1. NOTES.md says that the save "covers every drain until its time is up", and that a ball comes in at the first reading that shows it.
   - Seen: the lamp is lit as the ball lands, and the game goes on to ball 2. A drain at 7,800 ms is saved. If the trough's `settle_ms` is 500, one at 7,600 ms is lost too.
3. **A jam goes on after its ball is out, if another ball is due to leave that device.**
   - Input: `entered("lock")` locks, `filled("lock")` starts a two-ball multiball, and `kicked("lock")` scores 1. Two balls are locked, three kicks move nothing, and "lock is jammed" comes at 7.85 s. At 9.86 s one ball is shaken out, and is reported as having left.
   - Right: the other ball is kicked at once, and that first try scores. NOTES.md says that "the jam ends as soon as its ball is out, by a kick or otherwise".
   - Seen: the lock waits out the jam's pause until 17.85 s, and that kick scores nothing.

### For the owner to decide
I saw each of these, with a launcher. They look deliberate, or the switches can't tell, but each could hurt a player.
- **Should a ball that's hidden by chatter score for the next player?** Player 1's ball enters a saucer that chatters, and is reported missing and replaced. The chatter stops in player 2's turn, and player 2 gets its `entered` and `ejected` points. Rule 7 of NOTES.md rules that out, and README.md's limits don't list it.
- **Should a missing ball that comes back end the turn?** It hits a bumper and drains while its replacement has waited 3 s in the lane. The turn ends, the good lane is reported as stuck, and the next ball is served on top. NOTES.md says both that an arrival is taken for the ball in play, and that the next drain is free once a replaced ball is back.
- **Should a retry earn points through a mode?** `kicked` starts a 300 ms mode whose `timed_out` rule scores 100, and one ball's three kicks earn 300. This is NOTES.md's open question. SPEC.md says that a retry doesn't award its points again.
- **Should every press at a stuck lane score?** With 100 points on `kicked("launcher")`, 20 presses in 5 s earn 2,000.
- **Should these stalls be reported?** Each lasted for the five minutes that I ran it, with no report of its cause.
  - A ball is missing and the lane chatters. The only report is "a missing ball was found", and start is ignored.
  - The ball in play is lost, and a flipper button is stuck or the lane chatters. No search comes.
  - The ball in play is lost, and a bumper chatters. No search comes, and every closing scores. README.md's limits don't list this one.
- **Should a late fall-back score again?** One that lands 1,010 ms after its kick scores a second entry, with no report. README.md lists this.
