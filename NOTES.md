# Notes

## Rules that must always hold
1. The fan never runs while every room's damper is shut, whatever I command.
2. A freeze trip stops the fan and shuts out the outdoor air, and stays until I reset that trip.
3. The unit chooses outdoor air for cooling only when a room that isn't shut off asks for cooling, and that air is cooler than the air it replaces.
4. A point that I watch reports when it has moved by my threshold since its last report, and never sooner.
5. The rooms share one fan's air: a shut damper passes none, and opening one takes air from the others.
6. The room that's named as driving the unit is the one that asks the most of it.
7. A request that's refused changes nothing.
8. A room that's shut off asks nothing of the unit, even past its CO₂ limit. It's shut off while its damper is set to 0 and also reads 0.
9. No room asks for cooling when it reads half a degree or more below its target, or for heat when it reads that much above, whatever put it there.
10. A trial can be repeated. On a server that stays paused from its start, the same requests at the same simulated times give the same readings and reports, however the time between is split into advances, and however long I wait, so long as no watch lapses.
11. While paused, the clock moves only by an advance, never backward, and never past that advance's TIME or the first second that meets its `until`. The one exception is a rewind, which takes it to the marked time.
12. After a rewind, the same requests at the same simulated times give the rooms the same temperatures, stale air and flows as they did after the mark. Rule 2 outranks this, so a reset has to name a new trip by its new number.
13. Marking changes no reading and no report, then or later, until I rewind.
14. Left alone, the unit and its rooms hold steady. While I change nothing and no equipment is overridden, the fan, every damper and valve, every room's demand and `outdoor.free_cooling` each turn at most 20 times in any ten minutes. A point turns when it moves the opposite way to its last move.
15. Neither coil works to undo my override of the other.
16. While any room's damper is open, no air returns from a room whose damper is shut.

## Other rules

### The fan and `why`
- Left to itself, the fan runs at 30% or more, and each room's damper is at least 20% open, day and night. A fan that stopped because every damper was shut starts again once one opens.
- `why` can name a room that wants heat while the cooling coil works for another. A tie goes to the first room in README.md's order, and to cooling, then heating, then fresh air.
- `outdoor.free_cooling` and `why` give the unit's own choice, even while a caller overrides the damper or the running fan. Rule 3 binds only that choice, so a caller may open the outdoor damper when that doesn't help. Rules 1 and 2 bind callers too.

### Freeze trips
- The freeze sensor lags its air, and follows two thirds of a change in half a minute.
- A reset with no trip succeeds and does nothing.
- Overrides are still accepted during a trip, and those that it outranks take effect after the reset.

### Rooms
- A room may go on asking for cooling just below its target, but the most that it may ask for falls smoothly to nothing at half a degree, and so does heat above it. Its call for fresh air doesn't depend on its temperature.
- A room's call for cooling or heat may be a percent either side of what it needs, and its call for fresh air two percent over. It still answers a new target at once, and settles at it. But a thermostat takes some minutes to forget what its room used to need, so after a target changes, a room may ask for nothing for a while.
- A room that's shut off goes on warming, cooling and going stale, and its thermostat goes on running.
- While no air moves, the return air is an even mix of the rooms whose dampers read above 0, or of all five if none does.

### Outdoor air and the coils
- Ventilation takes at least 10% outdoor air, but gives way to keep the mixed air at 7 °C. So a crowded room can pass its CO₂ limit in winter.
- Whether outdoor air would help goes by temperature alone, since there's no humidity.
- Free cooling is phased in as the outdoor air goes from one to three degrees cooler than the return air. On the way out, it may lag by a tenth of a degree.
- Rather than turn back, an outdoor damper that was closing stops one percent short, though not below ventilation's tenth.
- `supply.target` gives way by a tenth of a degree when that saves turning the outdoor damper back, or starting or stopping free cooling.
- A coil that's left alone opens only as far as it takes to bring the mixed air to `supply.target`, to within 0.4 °C, as though the other coil were shut.
- The cooling coil stays shut while outdoor air can do all of the cooling and the damper is within a percent of doing it. So in a hard frost, the supply can be about a degree above `supply.target`.

### Watches
- A watch's first reply counts as its first report, and a new threshold keeps measuring from its last report. While paused, a report that a lower threshold makes due comes straight after the reply.
- While the clock runs, a move that's undone between two checks isn't reported. The request that pauses the clock, and the one that starts it again, both count as made while paused, so their reports follow their replies at once.
- An advance's reports are in order of time for each caller. One caller may hear of a later second before another hears of an earlier one.
- A watcher's place is free as soon as it ends its last watch, or at the next check if that watch lapses.

### The clock and requests
- The clock may move on a little just before a pause is answered. If the server has stalled when a new speed is set, it makes up at most a simulated hour, and drops the rest.
- An advance with several faults is refused for its words first, and then for its TIME, POINT and VALUE in that order. As in other requests, a number that doesn't fit in 64 bits is a `bad_number`.
- A datagram gets no reply if it's blank, too long or not ASCII text, or if its first word after any number is `ok`, `error` or `report`.
