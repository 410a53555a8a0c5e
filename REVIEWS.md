# Reviews

## 2027-01-06, at f2f4b62

One minor bug. Each input below begins on a new server with `--speed 0`.

### Bug: a room at its target flicks between asking and not asking

    set outdoor.temp 210
    set meeting.target 180
    advance 39000
    watch server.demand 1
    advance 39600

- **The right answer** is a few reports at most. README.md says that a room "settles at its target without flicking", and the weather, the targets and the people don't change in those ten minutes until their last second.
- **The program** switches `server.demand` between 0 and 1, with 487 reports, while `server.temp` reads 220, its target. `server.reheat` opens and shuts with it, 1,126 times from 38287 to 39600.
- With `outdoor.mean` -60, `lobby.target` 240 and `corner.people` 2, it switches 1,533 times in the hour from 53400.

The rooms stay comfortable, but a watcher is flooded, and a control that acts when a room asks for something would cycle.

### For the owner to decide

1. **Should a trial that resets a trip repeat word for word?** Send `mark`, and then this trial: `set outdoor.damper 100`, `set outdoor.temp -250`, `advance 29000`, `release outdoor.damper`, `reset 1`, `advance 36000`. `lobby.temp` is 220. After `rewind`, the same trial's `reset 1` gets `wrong_trip`, `lobby.temp` ends at 152, and the next `rewind` is refused. NOTES.md's two open questions choose this to keep rule 2, but the ticket asks for the same temperatures with no exception.
2. **Is every request still "safe to repeat"?** Not across another caller's request. A sends `advance 32400`, `mark` and `advance 33300`. B rewinds, and A repeats its advance. B sets `meeting.people` to 8 and advances to 33300. Every reply is `ok`, but `meeting.co2` is 468 and not 754, since the time had already gone by. A repeat of A's `mark` then loses the marked morning for good. NOTES.md allows this of a late `set`, `mark` or `rewind`, but README.md doesn't warn of it.
3. **Should the unit's own choices hold steady too?** No rule says so. With `outdoor.temp` 50, `lobby.target` 240 and `office.people` 2, `outdoor.free_cooling` switches 545 times in the ten minutes from 48600. With nothing set, `fan.speed` steps up and down by 1 some 1,500 times in the hour from 79200, and so does `outdoor.damper`.
4. **May a long advance lose reports?** With `watch clock.seconds 1` and `advance 36000`, a caller who began reading 1.5 s late got 2,150 of 7,200 reports, and then `ok`. README.md says to look for a skip in `number`, but there was none yet, since it was the last ones that were lost. Sending the watch again gives the true last number.

### Tried, with nothing wrong

- 361 random trials, 247 of them with a trip, mostly with values at the ends of their ranges. Each second, the readings were checked against the interlocks, free cooling, shut-off rooms and `why`, and a second caller's reports against the threshold rule. Each trial was then rewound and run again in longer advances, resetting whichever trip stood, and gave the same readings.
- Marks before and during a trip, a rewind while the sensor is still cold, a mark kept while the clock runs, a three-second stall at top speed, and a restart.
- Empty, binary and reply-like datagrams, those of 4,096, 4,097 and 65,507 bytes, odd request numbers, and 64-bit extremes for times, values and thresholds.
- 1,000 watchers of every point, and a 1,001st, with their sockets open and then closed. An advance gave way after a second and a rewind took under 10 ms, in 34 MB.
- A watch that lapses after five real minutes while paused, beside one that's renewed.
- Up to four days of the worst weather and crowds, and README.md's three examples as written.
