# Notes

## Rules that must always hold
1. No coil stays on beyond its limit or gets hotter than it may, whatever the scoring rules ask.
2. The coils that are on never draw more than the power supply gives.
3. Balls held, in play and reported missing always add up to the number installed.
4. A failed eject or launch is retried, and the retry never earns a player anything, directly or through a mode or a count. That also holds across turns and through chatter. A device's kick has failed if its ball stays, or is back within `eject_ms`.
5. A contact that bounces counts as one hit.
6. A millisecond of play never allocates or panics, and always comes to an end.
7. No player is ever awarded an eject from another turn.
8. The trough never begins a kick while the launcher's lane is busy.
9. A `kicked` rule never runs unless that coil has just begun a pulse, and runs at most once for each pulse.
10. Unless its device chatters, a ball that has reached a device's switch and stays there isn't reported missing, and a drain while the save is on never costs a ball. The one exception is that after an extra ball is lifted out of the trough, a ball is reported missing and then found.
11. A locked ball is never kicked in place of one that has gone.

## Other rules
### Coils
- Pulses start oldest first. One that's short of power keeps its turn, unless it's waiting for a held coil. One whose coil is resting or hot lets the others pass.
- A pulse waits until its coil is cool enough for all of it, and never expires.
- Asking for a pulse from a coil that's already waiting or on does nothing more.
- A coil that's cut off stays off until a rule asks again. Holds are released when a turn ends.

### Kicks that are called off
- A device's waiting kick is called off if any of its balls has been off its switch for the debounce time. In a device that's keeping a ball, one open reading is enough. If the ball only rattled, the kick is asked for again once the switches have settled, and joins the back of the queue.
- A search's waiting kick is called off if the device no longer seems empty.
- The trough's is called off if the launcher's lane is busy. A serve is asked for again, since its ball is still owed and the wait isn't a failure. A search's kick is dropped.
- The launcher's is called off if its lane opens, closes or becomes stuck, whoever asked for it.

### Power-up
- The devices get `settle_ms` and their debounce to show their balls, and the shooter lanes get their debounce. Once the slowest device has had its time, the balls that haven't shown are reported missing, and those in locks are ejected. A ball that's ejected is in play, and start waits for it.
- A ball found in a lane waits until a game takes it, every lane is open or stuck, or every ball has turned up in a device. Meanwhile a missing ball that's put in a device is found, and isn't taken for it. Once it has been plunged it has to drain, even if it rolls back.

### Devices
- A ball comes in at the first reading that shows it, whatever the switch's debounce. It then has `settle_ms` to stop bouncing, and so has one that leaves. So any new reading near the end of `eject_ms` puts off the verdict on the kick by up to `settle_ms` and the debounce.
- Once a device has counted the balls that it had at power-up, an arrival is taken to be a ball in play if there is one, and otherwise a missing one. With no ball in play, an arrival isn't counted, and doesn't score, until any ball that's leaving another device has been counted out.
- An exit switch doesn't confirm a kick while another device is waiting on a kick of its own.
- If a device has balls due from this turn and an earlier one, the earlier ones are taken to be ejected first, and this turn's to be any that escape.
- A jammed device is retried for ever, and the jam ends as soon as its ball is out, by a kick or otherwise. The game serves another ball in place of one that's jammed in a lock or a saucer, and waits for one that's jammed in the trough.
- Once a device other than the trough has been reported as chattering, its unconfirmed eject holds up neither the end of a turn, the start button nor the ball search, and the first count goes on without it. If the chatter hid a kick, that ball counts as in play from the report. Balls that it has yet to kick are replaced, like jammed ones, and its locked balls aren't called on.

### Missing balls
- A missing ball is replaced at no cost to the player. If a replaced ball comes back into play, the next drain is free.
- Neither the search nor the first count reports a ball missing while one may be coming into a device, unless that device has been reported as chattering. It waits until that ball is counted, or hasn't been seen for `settle_ms`. A device that only shows noise or brushes is waited for until it has taken three times `settle_ms` and twice its debounce in all, and has then settled.
- The ball search waits while a shooter lane that isn't stuck is closed, however long that is.
- A hit doesn't show that a lane is stuck while that lane reads open, or while a second ball has been kicked and isn't yet counted out.

### The launcher
- The first ball to close the lane after a serve's kick is taken to be the one that was served. One that rolls in at another time isn't taken for a ball that's owed.
- A press is the moment that the button closes, so holding it down doesn't launch the next ball. It also works between games. A press doesn't hurry a retry, or cut a jam's pause short.
- Whatever its kind, the launch button is no sign of a ball, like the start button. If it's the lane's own switch, it's still a lane, and each closing is a press.
- A launch waits until any earlier pulse of the coil is over.
- A launch has worked once the lane is clear, which also ends a jam. A ball that's jammed in the launcher isn't replaced.
- A plunge by hand that rolls back isn't a failed launch. That ball is then launched only if it was already due to be.
- A stuck lane's opening runs rules unless it had opened already while it was last busy.
- A press while the lane is stuck is never reported as failed.
- With no ball in play, the lane isn't reported as stuck or as not having cleared until the first count is done, and any kicked ball has been counted out.
- The launcher can't have a device's name.

### Games
- The start button is ignored until the balls have been counted, none is loose, no eject is waiting to be confirmed, and the trough has a ball. A ball that has waited in a lane since power-up doesn't count as loose, and the trough may then be empty.
- Whatever its kind, the start button is no sign of a ball: it finds none, restarts no search, confirms no eject, and is neither a shooter lane nor a hit.
- `kicked` rules run first thing in their tick, for the player who was up when the pulse began. If several parts kick at once, the trough's rules run first, then the other devices' in order, and then the launcher's.
- Locks are shared by all the players, and are emptied when the game ends.
- A lock takes effect at once, so a multiball later in the same entry's rules lets that ball go again. The `filled` rules still run, after all of the `entered` ones.
- If the trough is empty, a locked ball is served. If there's no ball at all, the game ends with a fault.
- A multiball makes do with the balls that there are. A device sends them at least `eject_ms` apart while another ball is loose, even if it has an exit switch.
- A rule's `nth` count belongs to the player, and lasts for the game.
- A score stops at the largest Int.
- Between games no rule runs and no lamp is lit.

### The ball save
- It covers every drain until its time is up, and a saved ball doesn't restart it. Its time doesn't run while every ball is in a device, or a shooter lane is closed and isn't stuck.
- A drain is saved if the save was on at the first reading that showed it, however long the trough then takes to settle. Where several balls settle together, the first decides for all. A reading shows a ball if more switches are closed than balls are counted, so a brush up to `settle_ms` before a drain is taken for its first bounce.
- A save that starts while a ball is settling in the trough covers that ball, and any that settle with it.
