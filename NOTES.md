# Notes

## Open questions about the spec
- **What is a coil's "limit"?** It's taken to be both the longest single stretch that the coil may be on and a heat budget, since a run of short pulses burns a coil as surely as one long one.
- **What are an eject's "points"?** Rules can score when a ball enters a device and when it gets away. Neither is repeated by a retry.
- **Did the ball fall back, or did another one come in?** A device's switches can't tell. A ball that arrives while an eject is unconfirmed is taken to be the same one, so a doubtful award is withheld and not doubled.

## Rules that must always hold
1. No coil stays on beyond its limit or gets hotter than it may, whatever the scoring rules ask.
2. The coils that are on never draw more than the power supply gives.
3. Balls held, in play and reported missing always add up to the number installed.
4. A failed eject is retried without awarding its points again.
5. A contact that bounces counts as one hit.
6. A millisecond of play never allocates, and always comes to an end.
