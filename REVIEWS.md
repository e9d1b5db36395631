# Reviews

## 2027-01-07, of 624e98b
I read all of the code, and tried it from callers that aren't committed:
- README.md's first example, 1,500 seeds of the demo, and the ticket's chattering lane. All were right.
- 4,000 simulated two-player games with 1 to 6 balls, drawn timings and supplies, weak kicks, locks and multiballs, with and without a launcher and an exit switch. Each ended, with no false report and never two balls in the lane. In the 3,993 that had no ball search, I also checked for a doubled award or a lost flash, and found none.
- A design with 65,536 rows, 61 devices and 16,384 rules, which `Controller.new` took in 0.4 s.
- By hand: power-up with a ball in the saucer, the end of the ball save, jams with two balls, and the gaps below.

Unless it says otherwise, each case has four balls, a trough, a saucer, a lock for two and a shooter lane, with default timings and no ball save.

### Bugs
1. **A ball that's kicked out at power-up is reported missing, and can then cost the first player a ball.**
   - Input: the trough's `settle_ms` is 200. Power up with three balls in the trough and one in the saucer, whose switch opens 10 ms after its kick. Press start at 1.66 s, with that ball still rolling. The served ball waits in the lane, and the loose one drains at 3.7 s.
   - Right: 3 held, 1 in play, none missing, no report, and start is ignored until that ball has drained. Every ball was on a switch at power-up, and NOTES.md gives each device its `settle_ms` to show its balls, and ignores start while one is loose.
   - Seen: "1 ball went missing" at 322 ms, and 3 held, 0 in play, 1 missing. The game starts, and the drain ends ball 1, which was never plunged.
   - The count is also wrong with a `settle_ms` of 160 or 500. With default timings it's wrong for six balls: on the simulated table, send one to the saucer, run for 50 ms, and go on with a new `Controller`. It shows 5 held, 0 in play and 1 missing.
2. **A ball that drains just before the ball save ends isn't saved, though the save lamp is lit.**
   - Input: `ball_save_ms` is 8000. The served ball waits in the lane for 3 s and is plunged. It closes the trough's switch 7,900 ms later, without bouncing.
   - Right: it's served again, as ball 1. NOTES.md says that the save "covers every drain until its time is up", and that a ball comes in at the first reading that shows it.
   - Seen: the lamp is lit as the ball lands, and the game goes on to ball 2. A drain at 7,800 ms is saved. If the trough's `settle_ms` is 500, one at 7,600 ms is lost too.
3. **A jam goes on after its ball is out, if another ball is due to leave that device.**
   - Input: `entered("lock")` locks, `filled("lock")` starts a two-ball multiball, and `kicked("lock")` scores 1. Two balls are locked, three kicks move nothing, and "lock is jammed" comes at 7.85 s. At 9.86 s one ball is shaken out, and is reported as having left.
   - Right: the other ball is kicked at once, and that first try scores. NOTES.md says that "the jam ends as soon as its ball is out, by a kick or otherwise".
   - Seen: the lock waits out the jam's pause until 17.85 s, and that kick scores nothing.

### For the owner to decide
I saw each of these, with a launcher. They look deliberate, or the switches can't tell, but each could hurt a player.
- **Should a ball that's hidden by chatter score for the next player?** Player 1's ball enters a saucer that chatters, and is reported missing and replaced. The chatter stops in player 2's turn, and player 2 gets its `entered` and `ejected` points. Rule 7 of NOTES.md rules that out, and README.md's limits don't list it.
- **Should a missing ball that comes back end the turn?** It hits a bumper and drains while its replacement has waited 3 s in the lane. The turn ends, the good lane is reported as stuck, and the next ball is served on top. NOTES.md says both that an arrival is taken for the ball in play, and that the next drain is free once a replaced ball is back.
- **Should a retry earn points through a mode?** `kicked` starts a 300 ms mode whose `timed_out` rule scores 100, and one ball's three kicks earn 300. This is NOTES.md's open question. SPEC.md says that a retry doesn't award its points again.
- **Should every press at a stuck lane score?** With 100 points on `kicked("launcher")`, 20 presses in 5 s earn 2,000.
- **Should these stalls be reported?** Each lasted for the five minutes that I ran it, with no report of its cause.
  - A ball is missing and the lane chatters. The only report is "a missing ball was found", and start is ignored.
  - The ball in play is lost, and a flipper button is stuck or the lane chatters. No search comes.
  - The ball in play is lost, and a bumper chatters. No search comes, and every closing scores. README.md's limits don't list this one.
- **Should a late fall-back score again?** One that lands 1,010 ms after its kick scores a second entry, with no report. README.md lists this.

## 2027-01-07, of be4c942
The code is the same as above, and so is the table for each case. I read all of it, and tried what that review didn't, from callers that aren't committed:
- 2,000 simulated games for up to four players, with stuck balls, searched and hot kickers, a held magnet and two locks. Each ended, and once the table was at rest, each device's count was right.
- 500 drawn sets of rules, with two games each. Scores, multipliers, `nth`, timeouts and lamps matched a plain model in every millisecond.
- 2,000 drawn sets of coils that were pulsed and held at random. No pulse was lost or cut short.
- By hand: the end of a search, a kick that waits for power, long pulses, switches that are closed at power-up, and more of README.md's limits.

### Bugs
1. **The search reports a ball missing when it's already in a device, which can cost the player a ball.**
   - Input: the ball's last hit is at 3 s, and two searches don't free it. It comes loose, and closes the saucer's switch at 32.9 s. Each kicked ball leaves its switch 10 ms later, and one ball drains at 36 s.
   - Right: it enters the saucer, with nothing missing and no serve, as it does at 32.8 s. NOTES.md says that a ball comes in at the first reading that shows it.
   - Seen: "1 ball went missing" at 33.003 s, and another is served. Two balls are then rolling, but the count is 2 held, 1 in play and 1 missing. The drain ends ball 1 while the other is still rolling.
   - If it lands in the trough at 32.9 s instead, it's reported missing and then found, and the drain is free.
2. **A kick whose ball has just gone still fires, and throws out a locked ball.**
   - Input: the lock keeps one ball, and `ejected("lock")` scores 100. A rule holds an 8 A coil from 6 s, so a 6 A kicker has to wait for the 12 A supply. A second ball enters the lock at 6.1 s, isn't locked, and rolls out by itself at 7 s. The hold is released at 7.1 s.
   - Right: no pulse and no points, and the locked ball stays, as when the hold is released at 7.2 s. NOTES.md calls off a kicker's pulse if its ball has gone, and README.md says that a locked ball is never kicked.
   - Seen: the kicker fires at 7.105 s, when that ball's switch has been open for over 100 ms. The lock is emptied, and 100 points are awarded.
3. **A kick is reported as failed though it never fired, if the last pulse was still on.**
   - Input: the lock has an `exit`, and its kicker has `pulse_ms` 250, `max_on_ms` 250 and `burst_ms` 1000. `entered("lock")` locks, `filled("lock")` starts a two-ball multiball, and `kicked("lock")` scores 1. On the simulated table, send a ball to the lock at 3 s and at 6 s.
   - Right: two kicks, 2 points and no report, as with a `pulse_ms` of 200. Both kicks work.
   - Seen: the lock pulses at 6.161 s, and "lock failed to eject, and will try again" comes at 7.398 s with no pulse in between. The second ball's first kick then scores nothing. With a `max_tries` of 1, it's "lock is jammed", a third ball is served, and the second waits for 10 s.
4. **A slow drop target that's down at power-up is taken for a missing ball, and blocks start for 30 s.**
   - Input: power up with three balls in the trough, and a closed drop target whose `debounce_ms` is 200. No reading ever changes, until start is pressed at 2 s.
   - Right: 3 held and 1 missing, and the game starts, as with a `debounce_ms` of 150. Nothing has been hit.
   - Seen: "1 ball went missing" at 158 ms, "a missing ball was found" at 200 ms, and 1 in play. Start is ignored, and two searches fire their coils before it's missing again at 30.2 s.

### For the owner to decide
I saw each of these too. They follow NOTES.md or README.md, or neither says, but each could hurt a player or a builder.
- **Should one nudge be able to pile every ball into the lane?** With a launcher, the served ball waits for 12 s and a bumper is nudged. The lane is reported as stuck. If the player stays away, another ball is served on top every 31 s, and the game is ended at 135 s with all four in the lane. README.md only mentions replacing the first.
- **Should a flipper wait behind a kick?** On a 12 A supply, an 8 A magnet has a 5 s `pulse_for`, and the saucer's 6 A kick waits for it. A 3 A flipper would fit, but five presses in that time do nothing, with no report. If the magnet is held instead, all five work.
- **Should a full trough be believed first at power-up?** With every ball in the trough and the saucer's switch stuck closed, the saucer is given a ball and jams, and the trough is reported as showing an extra one. On a one-ball table whose trough has a `settle_ms` of 200, start is then ignored.
- **Should an escaped ball's drain end the turn?** The lock's `settle_ms` is 800. A locked ball slips out and drains 600 ms later, and the turn ends while the player's ball is rolling. With the default, that drain is free.
- **Should modes that time out together depend on their order in the design?** One rule starts two 1 s modes. One doubles points, and the other's `timed_out` scores 100. That earns 200 or 100, by which is listed first.
- **Should a searched kicker free a stuck ball on the simulated table?** With a `free_percent` of 100 it doesn't, though the search fires it.
- **Are these three of README.md's limits acceptable?**
  - In a multiball, two good saucer shots 900 ms apart score as one, and a failed eject is reported.
  - With a ball lost and the lane stuck at power-up, a game starts with nothing to plunge, and nothing is reported in five minutes.
  - A drain while a jammed ball's retry is in the air is free.
