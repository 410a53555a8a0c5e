# Office air handler

A simulated ventilation unit, served over UDP, for trying building controls against. Five rooms compete for one fan's air, through a made-up day of weather and occupancy. The unit runs itself, and you can read its points, change its targets, override its equipment and watch for changes.

    outdoor air ─▶ mixing ─▶ heating ─▶ freeze ─▶ cooling ─▶ fan ─┬▶ damper ─▶ reheat ─▶ lobby ─┐
                     ▲        coil      sensor     coil           └▶ …  and four more rooms    ─┤
                     └─────────────────────────── return air ───────────────────────────────────┘

## Running it

    stet build
    tmp/main --port 4780 --speed 60

It listens on 127.0.0.1, and starts a new building at 08:00 each time. `--speed` is the simulated seconds in each real one, from 0 (paused) to 3600, and is 1 by default. In another terminal, with bash:

    exec 3<>/dev/udp/127.0.0.1/4780
    hear() { dd bs=64k count=1 status=none <&3; }
    ask() { echo "$*" >&3; hear; }

    ask set meeting.people 20
    sleep 10
    ask why                       # ok room=meeting reason=fresh_air demand=67, or so

    ask watch freeze.trip 1       # ok freeze.trip=0 number=1 at=29400, or so
    ask set outdoor.damper 100
    ask set outdoor.temp -250
    hear                          # report freeze.trip=1 number=2 at=29550, or so
    ask unwatch freeze.trip
    ask release outdoor.damper
    sleep 1
    ask reset 1                   # ok

## Requests

A request is one datagram of ASCII words, of up to 4,096 bytes. The reply is one line, `ok …` or `error NAME explanation` (src/refusal.stet has the names). Begin a request with a number, as in `7 read fan.speed`, and its reply begins with the same digits. If no reply comes, ask again, since every request is safe to repeat.

| Request | What it does |
|-|-|
| `points` | Lists each point as `name:measure`, with `:low..high` if it can be set |
| `read [POINT…]` | Gives `name=value` for those points, or for all, at one instant |
| `set POINT VALUE` | Overrides a point, for all callers, until it's released |
| `release POINT` | Gives a point back to the simulation, or a target back to its default |
| `overrides` | Lists what has been set |
| `why` | Names the room that asks the most of the unit, its `reason` (`cooling`, `heating` or `fresh_air`) and its `demand`. With `room=none`, the reason is `satisfied`, `fan_stopped` or `freeze_trip` |
| `reset TRIP` | Clears the freeze trip whose number is in `freeze.trip` |
| `watch POINT THRESHOLD` | Gives the value, and then sends `report name=value number=N at=T` whenever it has moved by the threshold since its last report. T is the `clock.seconds` at which the value was read |
| `unwatch POINT` | Ends a watch |

A watch belongs to the address and port that asked for it, and lasts five real minutes, so send it again every minute or two. That repeats its last report, with that report's time, which is also how to recover a lost one. Points are checked ten times a real second, and reports that are due together share a datagram, a line each. Replies and reports are sent in the order that they're made, so no report is sent before its watch's first reply, or after the reply that ends it.

## Points

Every value is a whole number. Temperatures are in tenths of a degree Celsius, so 215 is 21.5 °C. Those in bold can be set. ROOM is `lobby`, `office`, `meeting`, `corner` or `server`.

| Points | Meaning |
|-|-|
| `clock.seconds` | Simulated time since the first midnight |
| **`clock.speed`** | Simulated seconds in each real one, which is `--speed` unless it's set. At 0 the clock is paused |
| **`outdoor.temp`**, **`outdoor.mean`** | The weather swings 6 °C either side of its mean, which is 14 °C unless it's set |
| **`outdoor.damper`** | The percent of the fan's air that comes from outdoors |
| `outdoor.free_cooling` | 1 while the unit chooses outdoor air for cooling |
| `return.temp`, `return.co2`, `mixed.temp`, `supply.temp` | The air along its way, with CO₂ in ppm |
| `supply.target` | The supply temperature that the unit aims for |
| **`heating.valve`**, **`cooling.valve`** | The coils, in percent |
| `freeze.temp`, `freeze.trip` | The freeze sensor, and the trip's number, or 0 |
| **`fan.speed`**, `fan.flow`, `fan.pressure` | In percent, L/s and Pa |
| `ROOM.temp`, **`ROOM.target`** | The target is 22 °C unless it's set |
| `ROOM.co2`, **`ROOM.co2_limit`** | Stale air. A room asks for more fresh air as it nears its limit, which is 1,000 ppm unless it's set |
| **`ROOM.people`** | Follows a working day unless it's set |
| `ROOM.demand` | The most that it asks for cooling, heating or fresh air, in percent |
| **`ROOM.damper`**, **`ROOM.reheat`**, `ROOM.flow` | In percent, percent and L/s |

Reading the fan, a damper or a valve gives where it really is. Dampers and valves take 100 simulated seconds from end to end, and the fan takes 50.

To shut a room off, set its damper to 0. Once the damper reads 0, the room asks for nothing, until the damper is released or set above 0.

## What's proved, and what's tested

These are proved for any commands, and of the values that a caller reads. The first nine follow the rules in NOTES.md.

1. `fan.speed` is 0 whenever every room's damper reads 0.
2. `freeze.temp` never reads 3 °C or less without a trip. During one, the fan is off, the outdoor damper and cooling valve are shut, and the heating valve is open. Neither time nor any request ends a trip, but a reset that names it once the sensor reads 7 °C. No two trips have the same number, until the server is restarted. Which air the sensor feels is only tested.
3. `outdoor.free_cooling` is 1 only if a room that isn't shut off asks for cooling and `outdoor.temp` is over a degree below `return.temp`. The unit then never asks for so much outdoor air as to undershoot `supply.target`, and otherwise it asks for no more than ventilation needs. Left alone, the damper moves toward what the unit asks for.
4. A new watch begins from its point's value, with the threshold that was asked for, and `unwatch` ends it. Each check makes a report for a caller exactly when one of its own watches, which hasn't lapsed, has moved by the threshold since its last report. The report has the point's value and the next number. This takes it that the library's table lists every watcher. When checks happen, when a watch lapses, and sending the reports in order with the replies are only tested.
5. A room's flow reads 0 if its damper is shut or the fan is off. At the same fan speed, opening one damper lessens the air of every other room that has any, though its reading may round to the same. How much each room gets is only tested.
6. The room that `why` names has the greatest `ROOM.demand`, with ties settled as NOTES.md says, and sets the fan speed that the unit asks for. It names no room exactly when there's a trip, the fan is stopped or every demand is 0, and tells those apart. The reply's words are only tested.
7. A refused request changes nothing, whichever it is. Once it's parsed, a request is refused only for a read-only point, a value out of range, a reset that's early or names another trip, or a 1,001st watcher. Only callers who have a watch count as watchers. The ranges themselves are only tested.
8. While a room's damper is set to 0 and reads 0, its `ROOM.demand` is 0, `why` doesn't name it, and the unit plans as for a room that asks for nothing. That nothing set in it shows outside it while the fan runs is only tested.
9. A room whose `ROOM.temp` is 5 or more below its target asks for no cooling, and one that's 5 or more above asks for no heat. That a room does ask for the cooling or heat that it needs, and settles at its target without flicking, is only tested.

Also proved:
- An override lasts until its own point is set or released. The fan, a damper or a valve moves toward it every second, unless rule 1 or 2 outranks it, and any other point shows it at once. A room at its CO₂ limit asks for all the fresh air that it can, unless it's shut off.
- Unless it's overridden, a room's reheat valve moves toward the heat that the room asks for. So it moves toward shut in a room that's shut off, or half a degree too warm.
- While the fan is stopped without a trip, the outdoor damper and both coils move toward shut, unless they're overridden.

The rest is only tested. That includes the temperatures and stale air, the weather and the people, how fast things move, which sensor each point shows, parsing requests, the text of replies, and keeping time.

It's checked at run time that the simulation's numbers are finite and its temperatures are from -100 to 200 °C, and the proofs say nothing past that. The server would stop if they weren't. Tests run days of the worst weather and crowds without that happening.

## The source

main.stet has the socket and the clock, protocol.stet the text, and state.stet carries out requests, with watches.stet and overrides.stet. unit.stet is the simulation. Each second, thermostat.stet says what each room asks for, control.stet and intake.stet plan, equipment.stet moves within its interlocks, and ducts.stet, air.stet and space.stet do the physics. building.stet and weather.stet are the made-up world. unit_rules.stet and ducts_rules.stet hold only proofs.
