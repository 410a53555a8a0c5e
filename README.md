# Office air handler

A simulated ventilation unit, served over UDP, for trying building controls against. Five rooms compete for one fan's air, through a made-up day of weather and occupancy. The unit runs itself, and you can read its points, change its targets, override its equipment and watch for changes.

    outdoor air ─▶ mixing ─▶ heating ─▶ freeze ─▶ cooling ─▶ fan ─┬▶ damper ─▶ reheat ─▶ lobby ─┐
                     ▲        coil      sensor     coil           └▶ …  and four more rooms    ─┤
                     └─────────────────────────── return air ───────────────────────────────────┘

## Running it

    stet build
    tmp/main --port 4780 --speed 60

It listens on 127.0.0.1, and starts a new building at 08:00 each time. `--speed` is the simulated seconds in each real one, from 1 (the default) to 3600. In another terminal, with bash:

    exec 3<>/dev/udp/127.0.0.1/4780
    hear() { dd bs=64k count=1 status=none <&3; }
    ask() { echo "$*" >&3; hear; }

    ask set meeting.people 20
    sleep 10
    ask why                       # ok room=meeting reason=fresh_air demand=67, or so

    ask watch freeze.trip 1       # ok freeze.trip=0 number=1
    ask set outdoor.damper 100
    ask set outdoor.temp -250
    hear                          # report freeze.trip=1 number=2
    ask unwatch freeze.trip
    ask release outdoor.damper
    sleep 1
    ask reset 1                   # ok

## Requests

A request is one datagram of ASCII words, of up to 4,096 bytes. The reply is one line, `ok …` or `error NAME explanation` (src/refusal.stet has the names). Begin a request with a number, as in `7 read fan.speed`, and its reply begins with the same one. If no reply comes, ask again, since every request is safe to repeat.

| Request | What it does |
|-|-|
| `points` | Lists each point as `name:measure`, with `:low..high` if it can be set |
| `read [POINT…]` | Gives `name=value` for those points, or for all, at one instant |
| `set POINT VALUE` | Overrides a point, for all callers, until it's released |
| `release POINT` | Gives a point back to the simulation, or a target back to its default |
| `overrides` | Lists what has been set |
| `why` | Names the room that asks the most of the unit, its `reason` (`cooling`, `heating` or `fresh_air`) and its `demand`. With `room=none`, the reason is `satisfied`, `fan_stopped` or `freeze_trip` |
| `reset TRIP` | Clears the freeze trip whose number is in `freeze.trip` |
| `watch POINT THRESHOLD` | Gives the value, and then sends `report name=value number=N` whenever it has moved by the threshold since its last report |
| `unwatch POINT` | Ends a watch |

A watch belongs to the address and port that asked for it, and lasts five real minutes, so send it again every minute or two. That repeats its last report, which is also how to recover a lost one. Points are checked ten times a real second, and reports that are due together share a datagram, a line each.

## Points

Every value is a whole number. Temperatures are in tenths of a degree Celsius, so 215 is 21.5 °C. Those in bold can be set. ROOM is `lobby`, `office`, `meeting`, `corner` or `server`.

| Points | Meaning |
|-|-|
| `clock.seconds` | Simulated time since the first midnight |
| **`outdoor.temp`**, **`outdoor.mean`** | The weather swings 6 °C either side of its mean, which is 14 °C unless it's set |
| **`outdoor.damper`** | The percent of the fan's air that comes from outdoors |
| `outdoor.free_cooling` | 1 while the unit chooses outdoor air for cooling |
| `return.temp`, `return.co2`, `mixed.temp`, `supply.temp` | The air along its way, with CO₂ in ppm |
| `supply.target` | The supply temperature that the unit aims for |
| **`heating.valve`**, **`cooling.valve`** | The coils, in percent |
| `freeze.temp`, `freeze.trip` | The freeze sensor, and the trip's number, or 0 |
| **`fan.speed`**, `fan.flow`, `fan.pressure` | In percent, L/s and Pa |
| `ROOM.temp`, **`ROOM.target`** | The target is 22 °C unless it's set |
| `ROOM.co2`, **`ROOM.co2_limit`** | Stale air. A room asks for more fresh air as it nears its limit, which is 1,000 ppm unless it's set |
| **`ROOM.people`** | Follows a working day unless it's set |
| `ROOM.demand` | The most that it asks for cooling, heating or fresh air, in percent |
| **`ROOM.damper`**, **`ROOM.reheat`**, `ROOM.flow` | In percent, percent and L/s |

Reading the fan, a damper or a valve gives where it really is. Dampers and valves take 100 simulated seconds from end to end, and the fan takes 50.

## What's proved, and what's tested

Proved:
- The fan's speed is 0 whenever every room's damper is shut, whatever is commanded.
- Given a freeze reading of 3 °C or less, the unit trips. While it's tripped, the fan is off, the outdoor damper and cooling valve are shut, and the heating valve is open. Neither time nor any request ends a trip, but a reset that names it.
- Given its readings, the unit chooses outdoor air for cooling only if a room wants cooling and that air is over a degree cooler than the return air, and never so much as to undershoot the supply target. Otherwise it asks for no more than ventilation needs.
- Given the rooms' demands, the one that's picked as driving the unit has the greatest, and it sets the fan speed that the unit asks for.
- Given its point's value, a watch makes a report exactly when that has moved by the threshold since its last one.
- An override is accepted exactly when it's in its point's range.

The rest is only tested. That includes dividing the air, the temperatures and stale air, taking the readings and showing them as points, parsing requests, and renewing watches and delivering their reports. The sensors' range is checked at run time.

## The source

main.stet has the socket and the clock, protocol.stet the text, and state.stet carries out requests, with watches.stet and overrides.stet. unit.stet is the simulation. Each second, thermostat.stet says what each room asks for, control.stet and intake.stet plan, equipment.stet moves within its interlocks, and ducts.stet, air.stet and space.stet do the physics. building.stet and weather.stet are the made-up world.
