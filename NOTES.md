# Notes

## Open questions about the spec
- **Should a save that starts while a ball is settling in the trough cover it?** The first reading decides that a drain is saved, but may or may not be meant to decide that it's lost. Such a ball is saved, and so are any that settle with it, since one of those may have landed under the save, and rule 12 protects that one.

## Rules that must always hold
1. No coil stays on beyond its limit or gets hotter than it may, whatever the scoring rules ask. That includes the launcher's.
2. The coils that are on never draw more than the power supply gives.
3. Balls held, in play and reported missing always add up to the number installed.
4. A failed eject is retried without awarding its points again, also across turns and through chatter. A kick has failed if its ball stays, or is back within `eject_ms`.
5. A contact that bounces counts as one hit.
6. A millisecond of play never allocates or panics, and always comes to an end.
7. No player is ever awarded an eject from another turn.
8. The trough never begins a kick while the launcher's lane is busy.
9. A failed launch is retried without awarding any points again.
10. A `kicked` rule never runs unless that coil has just begun a pulse, and runs at most once for each pulse.
11. A retry never earns a player anything, directly or through a mode or a count.
12. Unless its device chatters, a ball that has reached a device's switch and stays there isn't reported missing, and a drain while the save is on never costs a ball.
13. A locked ball is never kicked in place of one that has gone.

## Other rules
### Coils
- A coil's limit is both the longest stretch that it may be on and a heat budget.
- Pulses start oldest first. One that's short of power keeps its turn, unless it's waiting for a held coil. One whose coil is resting or hot lets the others pass.
- A pulse waits until its coil is cool enough for all of it, and never expires. But a kicker's is called off if it's a search's and the device no longer seems empty, or if any of the device's balls has been off its switch for the debounce time. In a device that's keeping a ball, one open reading is enough. If the ball only rattled, the kick is asked for again once the switches have settled, and joins the back of the queue. The trough's is called off if the launcher's lane is busy: a serve is asked for again, and a search's kick is dropped. The launcher's is called off if its lane opens, closes or becomes stuck, whoever asked for it.
- Asking for a pulse from a coil that's already waiting or on does nothing more.
- A coil that's cut off stays off until a rule asks again. Holds are released when a turn ends.

### Balls
- At power-up, the devices get `settle_ms` and their debounce to show their balls, and the shooter lanes get their debounce. If the count is short and a lane is closed, one ball is waiting there, in play. The rest are reported missing, and balls in locks are ejected, once the slowest device has had its time. A ball that's ejected is in play, and start waits for it.
- A ball found in a lane at power-up waits until a game takes it, every lane is open or stuck, or every ball has turned up in a device. Meanwhile a missing ball that's put in a device is found, and isn't taken for it. Once it has been plunged it has to drain, even if it rolls back.
- Once a device has made its first count, an arrival is taken to be a ball in play if there is one, and otherwise a missing one. So a missing ball that rolls unseen into the trough counts as the player's drain. With no ball in play, an arrival isn't counted, and doesn't score, until any ball that's leaving another device has been counted out.
- A ball that comes into a device within `eject_ms` of its kick counts as a failed eject, unless the exit switch has confirmed that kick. It doesn't score, and in the trough it isn't a drain.
- An eject's points are those for entering and those for getting away. A retry repeats neither.
- An exit switch confirms a kick only when every other installed ball is at rest in a device, and no other device is waiting on a kick.
- A ball comes in at the first reading that shows it, whatever the switch's debounce. It then has `settle_ms` to stop bouncing, and so has one that leaves. So any new reading near the end of `eject_ms` puts off the verdict on the kick by up to `settle_ms` and the debounce.
- A jammed device is retried for ever, and the jam ends as soon as its ball is out, by a kick or otherwise. The game serves another ball in place of one that's jammed in a lock or a saucer, and waits for one that's jammed in the trough.
- Once a device other than the trough has been reported as chattering, its unconfirmed eject holds up neither the end of a turn, the start button nor the ball search, and the first count goes on without it. A kick that the chatter hid is taken to have worked, and its ball counts as in play from the report. Balls that it has yet to kick are replaced, like jammed ones, and its locked balls aren't called on.
- A missing ball is replaced at no cost to the player. If a replaced ball comes back into play, the next drain is free.
- Neither the search nor the first count reports a ball missing while one may be coming into a device, unless that device has been reported as chattering. It waits until that ball is counted, or hasn't been seen for `settle_ms`. A device that only shows noise or brushes is waited for until it has taken three times `settle_ms` and twice its debounce in all, and has then settled.
- The ball search waits while a flipper button is closed, or a shooter lane that isn't stuck, however long that is.
- A shooter lane is stuck when it has been closed for `stuck_ms` without a break, exactly one ball is in play, and a contact or a drop target is then hit. It's reported once, and is stuck until it opens. A hit doesn't count while that lane reads open, or while a second ball has been kicked and isn't yet counted out.

### The launcher
- Its lane is busy from when it closes until it has been open for `clear_ms` without a break, and is otherwise clear. A serve waits for a clear lane. Its ball is still owed, and the wait isn't a failure.
- A ball is launched if it replaces a saved ball, if a multiball is on at any time while it's owed or in the lane, or if the button is pressed while it closes the lane, even between games. Any other ball waits.
- The first ball to close the lane after a serve's kick is taken to be the one that was served. One that rolls in at another time isn't taken for a ball that's owed.
- A press is the moment that the button closes, so holding it down doesn't launch the next ball. A press doesn't hurry a retry, or cut a jam's pause short.
- Whatever its kind, the launch button is no sign of a ball, like the start button. If it's the lane's own switch, it's still a lane, and each closing is a press.
- The coil is pulsed once the lane has been closed for `launch_after_ms` without a break, and any earlier pulse is over.
- A launch has worked once the lane is clear. It has failed if the lane hasn't opened `clear_ms` after the pulse began, or closes again before it's clear. It's retried, reported and jammed like an eject, but its ball isn't replaced. The jam ends when the lane is clear.
- A plunge by hand that rolls back isn't a failed launch. That ball is then launched only if it was already due to be.
- Each time that the lane is busy, only its first closing and its first opening run rules. A stuck lane's opening runs them unless it had opened already while it was last busy.
- Besides the rule for any lane, it's stuck when it has been closed for `stuck_ms` without a break and no ball is in play. That waits for the first count, and for a kicked ball to be counted out. It then counts as clear until it next closes.
- While it's stuck, nothing is launched automatically, and each press gives one pulse that's never reported as failed. The search still fires the coil, if it's marked for that.
- A lane that isn't stuck is reported as not having cleared when it has been busy for `stuck_ms` without a break, with no ball in play for all of that time. That's reported once until it has been clear, and the trough still waits. Like the stuck rule, the report waits for the first count, and for a kicked ball to be counted out.
- The launcher can't have a device's name.

### Games
- The start button is ignored until the balls have been counted, none is loose, no eject is waiting to be confirmed, and the trough has a ball. A ball that has waited in a lane since power-up doesn't count as loose, and the trough may then be empty. That ball becomes the first player's, and none is served.
- Whatever its kind, the start button is no sign of a ball: it finds none, restarts no search, confirms no eject, and is neither a shooter lane nor a hit.
- A device's `ejected` rules run only in the turn in which that ball became due to leave: when it came in without being locked, was let go from a lock, or was served. After that turn they run for nobody.
- If a device has balls due from this turn and an earlier one, the earlier ones are taken to be ejected first, and this turn's to be any that escape.
- `kicked` rules run first thing in the tick after the pulse begins, for the player who was up when it began. If several parts kick at once, the trough's rules run first, then the other devices' in order, and then the launcher's.
- `kicked` rules only warn on a retry, and on a device's kick for a ball that was due to leave before this turn. They run in full on a search's pulse, and on each press while the lane is stuck, since neither is a retry.
- Locks are shared by all the players, and are emptied when the game ends.
- A lock takes effect at once, so a multiball later in the same entry's rules lets that ball go again. The `filled` rules still run, after all of the `entered` ones.
- If the trough is empty, a locked ball is served. If there's no ball at all, the game ends with a fault.
- A multiball makes do with the balls that there are. A device sends them at least `eject_ms` apart while another ball is loose, even if it has an exit switch.
- A drain is saved if the save was on at the first reading that showed it, however long the trough then takes to settle. Where several balls settle together, the first decides for all. A reading shows a ball if more switches are closed than balls are counted, so a brush up to `settle_ms` before a drain is taken for its first bounce.
- The ball save covers every drain until its time is up, and a saved ball doesn't restart it. Its time doesn't run while every ball is in a device, or a shooter lane is closed and isn't stuck. The launcher's lane only stops it while at most one ball is in play.
- A rule's `nth` count belongs to the player, and lasts for the game.
- A score stops at the largest Int.
- Between games no rule runs and no lamp is lit.
