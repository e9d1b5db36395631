# Notes

## Open questions about the spec
- **Did a kick work, if chatter hides it?** It's taken to have, once the chatter is reported. If the ball is really still inside, the turn or the start button waits for the search to give up on it, which is 30 s by default. It could be replaced at once, but then a good kick would give the player a free ball.

## Rules that must always hold
1. No coil stays on beyond its limit or gets hotter than it may, whatever the scoring rules ask.
2. The coils that are on never draw more than the power supply gives.
3. Balls held, in play and reported missing always add up to the number installed.
4. A failed eject is retried without awarding its points again, also across turns and through chatter. A kick has failed if its ball stays, or is back within `eject_ms`.
5. A contact that bounces counts as one hit.
6. A millisecond of play never allocates or panics, and always comes to an end.
7. No player is ever awarded an eject from another turn.

## Other rules
### Coils
- A coil's limit is both the longest stretch that it may be on and a heat budget.
- Pulses start oldest first. One that's short of power keeps its turn, unless it's waiting for a held coil. One whose coil is resting or hot lets the others pass.
- A pulse waits until its coil is cool enough for all of it, and never expires. But a kicker's is called off if its ball has gone, or if it's a search's and the device no longer seems empty.
- Asking for a pulse from a coil that's already waiting or on does nothing more.
- A coil that's cut off stays off until a rule asks again. Holds are released when a turn ends.

### Balls
- At power-up, the devices get `settle_ms` and their debounce to show their balls, and the shooter lanes get their debounce. If the count is short and a lane is closed, one ball is waiting there, in play. The rest are reported missing, and balls in locks are ejected.
- A ball found in a lane at power-up waits until a game takes it, every lane is open or stuck, or every ball has turned up in a device. Meanwhile a missing ball that's put in a device is found, and isn't taken for it. Once it has been plunged it has to drain, even if it rolls back.
- An arrival is taken to be a ball in play if there is one, and otherwise a missing one. So a missing ball that rolls unseen into the trough counts as the player's drain. With no ball in play, an arrival isn't counted, and doesn't score, until any ball that's leaving another device has been counted out.
- A ball that comes into a device within `eject_ms` of its kick counts as a failed eject, unless the exit switch has confirmed that kick. It doesn't score, and in the trough it isn't a drain.
- An eject's points are those for entering and those for getting away. A retry repeats neither.
- An exit switch confirms a kick only when every other installed ball is at rest in a device, and no other device is waiting on a kick.
- A ball comes in at the first reading that shows it, whatever the switch's debounce. It then has `settle_ms` to stop bouncing, and so has one that leaves. So any new reading near the end of `eject_ms` puts off the verdict on the kick by up to `settle_ms` and the debounce.
- A jammed device is retried for ever, and the jam ends as soon as its ball is out, by a kick or otherwise. The game serves another ball in place of one that's jammed in a lock or a saucer, and waits for one that's jammed in the trough.
- Once a device other than the trough has been reported as chattering, its unconfirmed eject holds up neither the end of a turn, the start button nor the ball search, and the first count goes on without it. If the chatter hid a kicked ball's leaving, that ball counts as in play from the report. Balls that it has yet to kick are replaced, like jammed ones, and its locked balls aren't called on.
- A missing ball is replaced at no cost to the player. If a replaced ball comes back into play, the next drain is free.
- The ball search waits while a flipper button is closed, or a shooter lane that isn't stuck, however long that is.
- A shooter lane is stuck when it has been closed for `stuck_ms` without a break, exactly one ball is in play, and a contact or a drop target is then hit. It's reported once, and is stuck until it opens. A hit doesn't count while that lane reads open, or while a second ball has been kicked and isn't yet counted out.

### Games
- The start button is ignored until the balls have been counted, none is loose, no eject is waiting to be confirmed, and the trough has a ball. A ball that has waited in a lane since power-up doesn't count as loose, and the trough may then be empty. That ball becomes the first player's, and none is served.
- Whatever its kind, the start button is no sign of a ball: it finds none, restarts no search, confirms no eject, and is neither a shooter lane nor a hit.
- A device's `ejected` rules run only in the turn in which that ball became due to leave: when it came in without being locked, was let go from a lock, or was served. After that turn they run for nobody.
- If a device has balls due from this turn and an earlier one, the earlier ones are taken to be ejected first, and this turn's to be any that escape.
- Locks are shared by all the players, and are emptied when the game ends.
- A lock takes effect at once, so a multiball later in the same entry's rules lets that ball go again. The `filled` rules still run, after all of the `entered` ones.
- If the trough is empty, a locked ball is served. If there's no ball at all, the game ends with a fault.
- A multiball makes do with the balls that there are. A device sends them at least `eject_ms` apart while another ball is loose, even if it has an exit switch.
- The ball save covers every drain until its time is up, and a saved ball doesn't restart it. Its time doesn't run while every ball is in a device, or a shooter lane is closed and isn't stuck.
- A rule's `nth` count belongs to the player, and lasts for the game.
- A score stops at the largest Int.
- Between games no rule runs and no lamp is lit.
