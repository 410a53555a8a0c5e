# Reviews

## 2027-01-06, at f2f4b62

One minor bug. Each input below begins on a new server with `--speed 0`.

### Bug: a room at its target flicks between asking and not asking

    set outdoor.temp 210
    set meeting.target 180
    advance 39000
    watch server.demand 1
    advance 39600

- **The right answer** is a few reports at most. README.md says that a room "settles at its target without flicking", and the weather, the targets and the people don't change in those ten minutes until their last second.
- **The program** switches `server.demand` between 0 and 1, with 487 reports, while `server.temp` reads 220, its target. `server.reheat` opens and shuts with it, 1,126 times from 38287 to 39600.
- With `outdoor.mean` -60, `lobby.target` 240 and `corner.people` 2, it switches 1,533 times in the hour from 53400.

The rooms stay comfortable, but a watcher is flooded, and a control that acts when a room asks for something would cycle.

### For the owner to decide

1. **Should a trial that resets a trip repeat word for word?** Send `mark`, and then this trial: `set outdoor.damper 100`, `set outdoor.temp -250`, `advance 29000`, `release outdoor.damper`, `reset 1`, `advance 36000`. `lobby.temp` is 220. After `rewind`, the same trial's `reset 1` gets `wrong_trip`, `lobby.temp` ends at 152, and the next `rewind` is refused. NOTES.md's two open questions choose this to keep rule 2, but the ticket asks for the same temperatures with no exception.
2. **Is every request still "safe to repeat"?** Not across another caller's request. A sends `advance 32400`, `mark` and `advance 33300`. B rewinds, and A repeats its advance. B sets `meeting.people` to 8 and advances to 33300. Every reply is `ok`, but `meeting.co2` is 468 and not 754, since the time had already gone by. A repeat of A's `mark` then loses the marked morning for good. NOTES.md allows this of a late `set`, `mark` or `rewind`, but README.md doesn't warn of it.
3. **Should the unit's own choices hold steady too?** No rule says so. With `outdoor.temp` 50, `lobby.target` 240 and `office.people` 2, `outdoor.free_cooling` switches 545 times in the ten minutes from 48600. With nothing set, `fan.speed` steps up and down by 1 some 1,500 times in the hour from 79200, and so does `outdoor.damper`.
4. **May a long advance lose reports?** With `watch clock.seconds 1` and `advance 36000`, a caller who began reading 1.5 s late got 2,150 of 7,200 reports, and then `ok`. README.md says to look for a skip in `number`, but there was none yet, since it was the last ones that were lost. Sending the watch again gives the true last number.

### Tried, with nothing wrong

- 361 random trials, 247 of them with a trip, mostly with values at the ends of their ranges. Each second, the readings were checked against the interlocks, free cooling, shut-off rooms and `why`, and a second caller's reports against the threshold rule. Each trial was then rewound and run again in longer advances, resetting whichever trip stood, and gave the same readings.
- Marks before and during a trip, a rewind while the sensor is still cold, a mark kept while the clock runs, a three-second stall at top speed, and a restart.
- Empty, binary and reply-like datagrams, those of 4,096, 4,097 and 65,507 bytes, odd request numbers, and 64-bit extremes for times, values and thresholds.
- 1,000 watchers of every point, and a 1,001st, with their sockets open and then closed. An advance gave way after a second and a rewind took under 10 ms, in 34 MB.
- A watch that lapses after five real minutes while paused, beside one that's renewed.
- Up to four days of the worst weather and crowds, and README.md's three examples as written.

## 2027-01-06, a second review, at a655e14

One more bug. The code is as the first review saw it, so its findings stand. Each input begins on a new server with `--speed 0`.

### Bug: one coil fights an override of the other

    set outdoor.temp 0
    advance 30000
    set cooling.valve 50
    advance 30300
    read heating.valve mixed.temp

- **The right answer** is a heating valve that opens only as far as the mixed air needs. NOTES.md says that "the unit heats or cools by the mixed air's temperature, so one coil doesn't fight an override of the other". Without the override, `heating.valve` is 0 and `mixed.temp` is 194.
- **The program** gives `heating.valve=100 mixed.temp=193`. Tried at noon, it also goes to 100 with `outdoor.temp` at -50, 0 and 50, but stays shut from 100 up.
- It happens the other way round in the usual weather. Send `advance 43200`, `set heating.valve 100` and `advance 43500`. `cooling.valve` is 59, where it's 26 without the override, though `mixed.temp` is 183 and `supply.target` is 155 in both. `supply.temp` is 156 in both too, so the cooling coil has undone all of the heat.

So someone who forces a valve open to try a control may see no change in the supply air or the rooms.

### For the owner to decide

1. **Should rooms that are shut off be able to trip the unit?** Set `outdoor.temp` to -200 and every room's damper but `server`'s to 0, and `advance 115200`. `return.temp` is 220. Now `set fan.speed 0`. At 115303 the unit trips, with `return.temp` at 17, though the outdoor damper is shut and the only open room reads 219. With no room shut off, the fan can stop for two hours without a trip. NOTES.md does say that a stopped fan's return air mixes all five rooms, but not that this can start a trip.
2. **Should a caller that restarts inherit the old one's watches?** Send `watch meeting.co2 1000` and `watch meeting.people 1`, and close the socket. After another caller's `advance 39000`, a new socket on the same port sends `watch meeting.co2 10`. It's told `meeting.co2=500 number=1 at=28800` while the point reads 790, though a report then puts that right. It also gets reports of `meeting.people`, which it never watched. That follows from README.md, but no request lists or clears a caller's watches.
3. **Should README.md still say "advance in shorter steps" when reports are lost?** Very short steps lose more for a second caller that reads afterward. One that watched `clock.seconds` got all 1,000 reports of `advance 29800`, but only 256 when that was done a second at a time. README.md says that a socket holds about 2,000.

### Tried, with nothing wrong

- 400 whole days of everyday weather, targets, crowds and shut-off rooms, read every 20 seconds. None tripped, showed wide hunting, or heated to any extent during free cooling.
- A fan that's off all night in frost and then started, a sudden frost in the afternoon, a reheat valve held shut, and a crowded room in winter.
- Changing every target at noon. A room that was a degree or more from its target asked for nothing for up to ten minutes, as NOTES.md allows.
- A simulated year, and 120,000 callers that each watched and unwatched. Each stayed under 3 MB.
- With 1,000 watchers: keeping time at top speed, six advances at once, a 40-second stall in an advance, and SIGTERM in one.
- Pausing and starting the clock 300 times, a second server on the same port, bad flags, two requests in one datagram, and replies of over 4,096 bytes.
- README.md's `advance` helper under a flood of reports. It lost some, as the first review found, but got its reply in all 20 runs.
