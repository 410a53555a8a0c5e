# Notes

## Open questions
- **Should a freeze trip outlast a restart?** It doesn't. Nothing is saved, and starting the program begins a new simulated building.
- **What does a whole-number threshold count?** The point's own unit. Every point is a whole number, and temperatures are in tenths of a degree, so a threshold of 5 is half a degree.
- **Who makes up the weather and the occupancy?** The server does, and a caller can override either.
- **May a caller open the outdoor damper when that doesn't help?** Yes. The rule about outdoor air binds the unit's own choice. The rules about the fan and the freeze trip bind callers too.
- **Should other machines be able to call?** They can't. The spec has no sign-in and UDP senders can be forged, so it listens on the loopback address only.

## Rules that must always hold
1. The fan never runs while every room's damper is shut, whatever I command.
2. A freeze trip stops the fan and shuts out the outdoor air, and stays until I reset that trip.
3. The unit chooses outdoor air for cooling only when a room wants cooling and that air is cooler than the air it replaces.
4. A point that I watch reports when it has moved by my threshold since its last report, and never sooner.
5. The rooms share one fan's air: a shut damper passes none, and opening one takes air from the others.
6. The room that's named as driving the unit is the one that asks the most of it.
7. A request that's refused changes nothing.
