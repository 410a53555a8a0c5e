# Office air handler

A simulated ventilation unit, served over UDP, for trying building controls against. Five rooms compete for one fan's air, through a made-up day of weather and occupancy. The unit runs itself, and you can read its points, change its targets, override its equipment and watch for changes.

    outdoor air ─▶ mixing ─▶ heating ─▶ freeze ─▶ cooling ─▶ fan ─┬▶ damper ─▶ reheat ─▶ lobby ─┐
                     ▲        coil      sensor     coil           └▶ …  and four more rooms    ─┤
                     └─────────────────────────── return air ───────────────────────────────────┘

## Running it

    stet build
    tmp/main --port 4780 --speed 60

It listens on 127.0.0.1, and starts a new building at 08:00 each time, so no override, watch, mark or freeze trip outlasts a restart. `--speed` is the simulated seconds in each real one, from 0 (paused) to 3600, and is 1 by default. In another terminal, with bash:

    exec 3<>/dev/udp/127.0.0.1/4780
    hear() { dd bs=64k count=1 status=none <&3; }
    ask() { echo "$*" >&3; hear; }

    ask set meeting.people 20
    sleep 10
    ask why                       # ok room=meeting reason=fresh_air demand=67, or so

    ask watch freeze.trip 1       # ok freeze.trip=0 number=1 at=29400, or so
    ask set outdoor.damper 100
    ask set outdoor.temp -250
    hear                          # report freeze.trip=1 number=2 at=29420, or so
    ask unwatch freeze.trip
    ask release outdoor.damper
    sleep 1
    ask reset 1                   # ok

## A trial that repeats

Start a new server paused, with `tmp/main --port 4780 --speed 0`, and this gives the same numbers every time. An advance's reports come before its reply, so `advance` here listens until it has that, and asks again if it's `busy`.

    exec 3<>/dev/udp/127.0.0.1/4780
    hear() { dd bs=64k count=1 status=none <&3; }
    ask() { echo "$*" >&3; hear; }
    advance() {
      heard=$(ask advance "$@")
      while [[ $heard == report* ]]; do echo "$heard"; heard=$(hear); done
      if [[ $heard == *stop=busy ]]; then advance "$@"; else echo "$heard"; fi
    }

    ask watch freeze.temp 50                    # ok freeze.temp=220 number=1 at=28800
    ask set outdoor.damper 100                  # ok
    ask set outdoor.temp -250                   # ok
    advance 30000 until freeze.trip above 0     # report freeze.temp=170 number=2 at=28840
                                                # report freeze.temp=120 number=3 at=28869
                                                # report freeze.temp=69 number=4 at=28906
                                                # ok clock.seconds=28940 stop=until
    ask unwatch freeze.temp                     # ok
    advance 30000 until freeze.temp above 69    # ok clock.seconds=28943 stop=until
    ask reset 1                                 # ok
    advance 36000                               # ok clock.seconds=36000 stop=time
    ask read freeze.trip                        # ok freeze.trip=2

## Going back to a marked moment

To compare two settings from the same morning, mark it and rewind. On a new paused server, with `ask` and `advance` as above:

    advance 32400                        # ok clock.seconds=32400 stop=time
    ask mark                             # ok clock.seconds=32400
    ask set meeting.people 20            # ok
    advance 33300                        # ok clock.seconds=33300 stop=time
    ask read meeting.co2 meeting.temp    # ok meeting.co2=917 meeting.temp=229
    ask rewind                           # ok clock.seconds=32400
    ask set meeting.people 8             # ok
    advance 33300                        # ok clock.seconds=33300 stop=time
    ask read meeting.co2 meeting.temp    # ok meeting.co2=753 meeting.temp=225

## Requests

A request is one datagram of ASCII words, of up to 4,096 bytes. The reply is one line, `ok …` or `error NAME explanation` (src/refusal.stet has the names). Begin a request with a number, as in `7 read fan.speed`, and its reply begins with the same digits. If no reply comes, ask again, but see [Repeating a request](#repeating-a-request) for when that can do harm.

| Request | What it does |
|-|-|
| `points` | Lists each point as `name:measure`, with `:low..high` if it can be set |
| `read [POINT…]` | Gives `name=value` for those points, or for all, at one instant |
| `set POINT VALUE` | Overrides a point, for all callers, until it's released |
| `release POINT` | Gives a point back to the simulation, or a target back to its default |
| `overrides` | Lists what has been set |
| `why` | Names the room that asks the most of the unit, its `reason` (`cooling`, `heating` or `fresh_air`) and its `demand`. With `room=none`, the reason is `satisfied`, `fan_stopped` or `freeze_trip` |
| `reset TRIP` | Clears the freeze trip whose number is in `freeze.trip`, once `freeze.temp` reads 7 °C |
| `watch POINT THRESHOLD` | Gives the value, and then sends `report name=value number=N at=T` whenever it has moved by the threshold since its last report. The threshold is in the point's own unit, so for a temperature, 5 is half a degree. T is the `clock.seconds` at which the value was read |
| `unwatch POINT` | Ends a watch |
| `advance TIME` | While the clock is paused, runs the building until `clock.seconds` reads TIME, which can be up to 86,400 ahead |
| `advance TIME until POINT above VALUE` | The same, but stops at the first second that the point reads over the value, or under it with `below` |
| `mark` | While the clock is paused, remembers the building as it is, and gives `clock.seconds` |
| `rewind` | While the clock is paused, takes the clock, rooms, thermostats, equipment and overrides back to the mark, and gives the marked `clock.seconds` |

An advance runs as fast as it can, and no other request is carried out meanwhile. Its reply is `ok clock.seconds=N stop=WHY`, with the first of these that applies: `until`, which is also tried before the first second; `time`, also for a TIME that's past; or `busy`, when it has worked for a real second. Send it again to go on from there. A freeze trip stops it only if `until` says so.

There's one mark, for all callers, and it lasts until the next `mark` or a restart, however often you rewind, and even if the clock runs meanwhile. Watches aren't part of it. They carry on from their last reports, so after a rewind `at` can go back while `number` goes on. Both requests are refused with `clock_running` unless the clock is paused, and a rewind with `cannot_rewind` if nothing is marked.

A rewind never ends a freeze trip. During one it's refused with `cannot_rewind`, unless the mark was made during that same trip, so reset the trip first. A rewind to a mark that was made during a trip brings that trip back, with its number, even if you've reset it since, and you then have to reset it again. A new trip always gets a new number, so a trial that tripped as 1 trips as 2 when it's run again. Read `freeze.trip` before you reset.

A watch belongs to the address and port that asked for it, and lasts five real minutes, so send it again every minute or two. That repeats its last report, with that report's time, which is also how to recover a lost one. A caller that restarts on the same port inherits its watches, and their last reports, so `unwatch` first for a fresh one. At most 1,000 callers can have watches at once, and more get `too_many_watchers`. Reports that are due together share a datagram, a line each. A caller's replies and reports are sent in the order that they're made, so no report is sent before its watch's first reply, or after the reply that ends it.

While the clock runs, points are checked ten times a real second. While it's paused, they're checked after each second of an advance and each request that changes anything, so no move is missed. An advance's reports come before its reply, in datagrams of up to 4,096 bytes, and those of any other request come straight after its reply.

### Lost reports

An advance can make reports faster than you read them, and UDP drops what your socket can't hold. That limit goes by datagrams, and not by reports. With Linux's usual buffer of 208 KB, a socket holds 256 small datagrams or 25 full ones. One long advance fills its datagrams, so about 2,000 reports fit. But each advance ends with a datagram of its own to every watcher that it has news for, so after one-second advances as few as 256 do.

Shorter steps therefore help only if each watcher reads between them.

A skip in `number` shows a loss in the middle. A loss at the end shows no skip, and the advance's `ok` can still arrive. To find one, read all that's waiting, send the watch again, and compare the `number` in its reply with the last that you got. That reply repeats the last report, but those in between are gone.

### Repeating a request

Each request is carried out when it arrives, so of two writes to a point, the later to arrive wins. A repeat is carried out afresh, even if it begins with the same number, and so is a late copy. That's harmless if nothing else has happened since the first, and reading always is. Otherwise it can do harm:

- After another caller's `rewind`, a repeated `advance` runs the clock again, and spoils that caller's trial.
- A repeated `rewind` throws away all that anyone has done since the first.
- A repeated `mark` replaces the mark with the building as it is now, and the marked moment is lost.
- A repeated `set` or `release` undoes a later write to that point, or a rewind's restoring of it.
- A repeated `reset` clears its trip again, if a rewind has brought that trip back.

So callers that share a server should agree on who writes, and who moves the clock. If in doubt, read `clock.seconds` or `overrides` before you repeat a request.

## Points

Every value is a whole number. Temperatures are in tenths of a degree Celsius, so 215 is 21.5 °C. Those in bold can be set. ROOM is `lobby`, `office`, `meeting`, `corner` or `server`.

| Points | Meaning |
|-|-|
| `clock.seconds` | Simulated time since the first midnight |
| **`clock.speed`** | Simulated seconds in each real one, which is `--speed` unless it's set. At 0 the clock is paused, and only `advance` and `rewind` move it. A new speed counts from when it's set, and a pause is never made up |
| **`outdoor.temp`**, **`outdoor.mean`** | The weather swings 6 °C either side of its mean, which is 14 °C unless it's set |
| **`outdoor.damper`** | The percent of the fan's air that comes from outdoors |
| `outdoor.free_cooling` | 1 while the unit chooses outdoor air for cooling |
| `return.temp`, `return.co2`, `mixed.temp`, `supply.temp` | The air along its way, with CO₂ in ppm |
| `supply.target` | The supply temperature that the unit aims for |
| **`heating.valve`**, **`cooling.valve`** | The coils, in percent |
| `freeze.temp`, `freeze.trip` | The freeze sensor, and the trip's number, or 0 |
| **`fan.speed`**, `fan.flow`, `fan.pressure` | In percent, L/s and Pa |
| `ROOM.temp`, **`ROOM.target`** | The target is 22 °C unless it's set |
| `ROOM.co2`, **`ROOM.co2_limit`** | Stale air. A room asks for more fresh air as it nears its limit, which is 1,000 ppm unless it's set |
| **`ROOM.people`** | Follows a working day unless it's set |
| `ROOM.demand` | The most that it asks for cooling, heating or fresh air, in percent |
| **`ROOM.damper`**, **`ROOM.reheat`**, `ROOM.flow` | In percent, percent and L/s |

Reading the fan, a damper or a valve gives where it really is. Dampers and valves take 100 simulated seconds from end to end, and the fan takes 50.

To shut a room off, set its damper to 0. Once the damper reads 0, the room asks for nothing, until the damper is released or set above 0. None of its air returns to the unit, unless every room's damper is shut.

If you override one coil, the other doesn't make up for it, so the change shows in `supply.temp`. The rooms then feel it, and `supply.target` follows them.

Left alone, the equipment, the rooms' demands and `outdoor.free_cooling` hold steady. For that, a demand can lag by up to two percent, the outdoor damper can stop one percent short, and `supply.target` can give way by a tenth of a degree.

## What's proved, and what's tested

These are proved whatever callers send, except where a part is said to be only tested. The numbers are those of the rules in NOTES.md.

1. **The fan.** `fan.speed` is 0 whenever every room's damper reads 0.
2. **Freeze trips.** `freeze.temp` never reads 3 °C or less without a trip. During one, the fan is off, the outdoor damper and cooling valve are shut, and the heating valve is open. While the server runs, a trip ends only by a reset that names it, once the sensor reads 7 °C. Each new trip gets a new number, though a rewind can bring back the trip that was marked. Which air the sensor feels is only tested.
3. **Outdoor air.** `outdoor.free_cooling` is 1 only if a room that isn't shut off asks for cooling and `outdoor.temp` is over a degree below `return.temp`. While it's 1, the unit never asks for so much outdoor air that the mix would be colder than `supply.target`. While it's 0, the unit asks for no more than ventilation needs. Unless it's overridden or there's a trip, the damper moves toward what the unit asks for.
4. **Watches.** A new watch begins from its point's value, with the threshold that was asked for, and `unwatch` ends it. Each time that a watch is checked, it reports to its own caller exactly when its point has moved by the threshold since its last report. The report has the point's value, the time and the next number. While paused, watches are checked after each second of an advance and each set, release, reset or rewind. It's only tested that a check reaches every watcher, when the other checks happen, how long a watch lasts, that it carries on after a rewind, and that reports are sent in order with the replies.
5. **Sharing the air.** A room's flow reads 0 if its damper is shut or the fan is off. At the same fan speed, opening one damper lessens the air of every other room that has any, though its reading may round to the same. How much each room gets is only tested.
6. **`why`.** The room that it names has the greatest `ROOM.demand`, with ties settled as NOTES.md says, and sets the fan speed that the unit asks for. It names no room exactly when there's a trip, the fan is stopped or every demand is 0, and tells those apart.
7. **Refusals.** A refused request changes nothing. A well-formed request is refused only for a read-only point, a value out of range, a reset that's early or names another trip, a watch from a 1,001st watcher, an advance, mark or rewind while the clock runs, an advance to more than 86,400 ahead, or a rewind that has no mark or would end a trip. Only callers who have a watch count as watchers. The ranges themselves are only tested.
8. **A room that's shut off.** While its damper is set to 0 and reads 0, its `ROOM.demand` is 0, `why` doesn't name it, and the unit treats it as asking for nothing.
9. **A room that's past its target.** One that reads half a degree or more below its target asks for no cooling, and one that reads that much above asks for no heat. That a room does ask for the cooling or heat that it needs, and settles at its target, is only tested.
10. **Repeating a trial.** While paused, waiting changes no reading. What the building does in a second of an advance doesn't depend on which advance runs it, the real time, who is watching or the mark.
11. **A paused clock.** Only an advance or a rewind moves it. An advance moves it a second at a time, never past TIME or a second that meets the `until`, and stops for the first reason that applies. It's only tested that an advance keeps going until then, and when it counts as `busy`.
12. **Rewinding.** A rewind puts the clock, rooms, thermostats, equipment and overrides back exactly as they were marked, so every point reads as it did then, and the clock is still paused.
13. **Marking.** A mark remembers the building, changes nothing else and brings no report. No other request changes the mark, and nor does time.
14. **Holding steady.** This is only tested, through whole days and for drawn weather, targets, people and limits.
15. **The coils.** In any one second, where the unit sends one coil's valve doesn't depend on where the other's is. It heats only mixed air that's below `supply.target` and cools only mixed air that's above, and opens a valve further only while that coil alone falls short. It's only tested what each coil alone does to the air, that a valve opens enough, and that it closes again when it's doing too much.
16. **The return air.** While any room's damper is open, just the rooms whose dampers are open have a share in the return air, whether or not the fan runs. How the shares are mixed, and that they're even while no air moves, is only tested.

The proofs of 10, 12 and 13 cover one request or one second. It's only tested that a whole trial repeats, on a new server or after a rewind, and that marking changes none of its readings or reports. After a rewind, a trial that trips and resets repeats only if it resets the new trip's number. With the old number the unit stays tripped, and the rooms' readings differ.

Also proved:
- An override lasts until its own point is set or released, or until a rewind. The fan, a damper or a valve moves toward it every second, unless rule 1 or 2 outranks it, and any other point shows it at once.
- A room at its CO₂ limit asks for all the fresh air that it can, unless it's shut off.
- Unless it's overridden, a room's reheat valve moves toward the heat that the room asks for. So it moves toward shut in a room that's shut off, or half a degree too warm.
- While the fan is stopped without a trip, the outdoor damper and both coils move toward shut, unless they're overridden.

The rest is only tested. That includes the temperatures and stale air, the weather and the people, how fast things move, which sensor each point shows, parsing requests, the text of replies, and keeping time while the clock runs.

Some things are checked as the server runs, and not proved: that the simulation's numbers are finite, that its temperatures are from -100 to 200 °C, and that the mark has seen no more trips than the building has. If a check failed, the server would stop, or leave that request unanswered. Tests run days of the worst weather and crowds without that happening.

## The source

main.stet has the socket and the clock, protocol.stet the text, and state.stet carries out requests, with watches.stet and overrides.stet. pace.stet turns real time into simulated seconds, and outbox.stet gathers an advance's reports into datagrams. unit.stet is the simulation. Each second, thermostat.stet says what each room asks for, control.stet and intake.stet plan, equipment.stet moves within its interlocks, and ducts.stet, air.stet and space.stet do the physics. building.stet and weather.stet are the made-up world. unit_rules.stet and ducts_rules.stet hold only proofs.
