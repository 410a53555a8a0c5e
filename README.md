# Office air handler

This is a simulated ventilation unit for people who program building controls, and need rooms that respond believably to their commands. Five rooms compete for one fan's air, through a made-up day of weather and occupancy. The unit runs itself, and chooses between outdoor air, cooling and reheating.

You talk to it in lines of text over UDP. Each sensor, target, damper and valve is a named *point*, such as `meeting.temp`. You can read points, override them, watch them for changes, and ask which room is driving the unit.

    outdoor air ─▶ mixing ─▶ heating ─▶ freeze ─▶ cooling ─▶ fan ─┬▶ damper ─▶ reheat ─▶ lobby ─┐
                     ▲        coil      sensor     coil           └▶ …  and four more rooms    ─┤
                     └─────────────────────────── return air ───────────────────────────────────┘

## Running it

Build the server, and start it with its clock paused, so that you get the same numbers as are shown here.

    stet build
    tmp/main --port 4780 --speed 0

It prints `ready`, and listens on 127.0.0.1 only. It starts a new building at 08:00 each time, so no override, watch, mark or freeze trip outlasts a restart. `--speed` is the simulated seconds in each real one, from 0 (paused) to 3600, and is 1 by default.

In another terminal, paste these helpers into bash. `ask` sends a request and prints the reply. `advance` runs the building to a given time, and prints any reports that come before its reply.

    exec 3<>/dev/udp/127.0.0.1/4780
    hear() { dd bs=64k count=1 status=none <&3; }
    ask() { echo "$*" >&3; hear; }
    advance() {
      heard=$(ask advance "$@")
      while [[ $heard == report* ]]; do echo "$heard"; heard=$(hear); done
      if [[ $heard == *stop=busy ]]; then advance "$@"; else echo "$heard"; fi
    }

### Crowding a room

Times are in seconds since midnight, so this runs to 09:00, marks that moment, and puts 20 people in the meeting room for a quarter of an hour. Each comment shows the reply.

    advance 32400                        # ok clock.seconds=32400 stop=time
    ask mark                             # ok clock.seconds=32400
    ask set meeting.people 20            # ok
    advance 33300                        # ok clock.seconds=33300 stop=time
    ask read meeting.co2 meeting.temp    # ok meeting.co2=917 meeting.temp=229
    ask why                              # ok room=meeting reason=fresh_air demand=73

The room has reached 917 ppm of CO₂ and 22.9 °C, and its call for fresh air now drives the unit. To compare a smaller meeting on the same morning, go back to the mark.

    ask rewind                           # ok clock.seconds=32400
    ask set meeting.people 8             # ok
    advance 33300                        # ok clock.seconds=33300 stop=time
    ask read meeting.co2 meeting.temp    # ok meeting.co2=753 meeting.temp=225

### Watching a freeze trip

Stop the server with Ctrl-C, and start it again as before. This forces the outdoor damper open at -25 °C, and watches the freeze sensor fall, five degrees at a time, until the unit trips and shuts down.

    ask watch freeze.temp 50                    # ok freeze.temp=220 number=1 at=28800
    ask set outdoor.damper 100                  # ok
    ask set outdoor.temp -250                   # ok
    advance 30000 until freeze.trip above 0     # report freeze.temp=170 number=2 at=28840
                                                # report freeze.temp=120 number=3 at=28869
                                                # report freeze.temp=69 number=4 at=28906
                                                # ok clock.seconds=28940 stop=until
    ask unwatch freeze.temp                     # ok
    advance 30000 until freeze.temp above 69    # ok clock.seconds=28943 stop=until
    ask reset 1                                 # ok
    advance 36000                               # ok clock.seconds=36000 stop=time
    ask read freeze.trip                        # ok freeze.trip=2

The reset works once the sensor has warmed to 7 °C, but the damper is still forced open, so the unit trips a second time.

To let the building run by itself, at a minute each second, send `ask set clock.speed 60`. Reports then arrive as things change, and `hear` prints the next one.

## Requests

A request is one datagram of ASCII words, of up to 4,096 bytes. The reply is one line, `ok …` or `error NAME explanation` (src/refusal.stet has the names). Begin a request with a number, as in `7 read fan.speed`, and its reply begins with the same digits. If no reply comes, ask again, but see [Repeating a request](#repeating-a-request) for when that can do harm.

| Request | What it does |
|-|-|
| `points` | Lists each point as `name:measure`, with `:low..high` if it can be set |
| `read [POINT…]` | Gives `name=value` for those points, or for all, at one instant |
| `set POINT VALUE` | Overrides a point, for all callers, until it's released |
| `release POINT` | Gives a point back to the simulation, or a target back to its default |
| `overrides` | Lists what has been set |
| `why` | Names the room that asks the most of the unit and so sets the fan, its `reason` (`cooling`, `heating` or `fresh_air`) and its `demand`. With `room=none`, the reason is `satisfied`, `fan_stopped` or `freeze_trip` |
| `reset TRIP` | Clears the freeze trip whose number is in `freeze.trip`, once `freeze.temp` reads 7 °C |
| `watch POINT THRESHOLD` | Gives the value, and then sends `report name=value number=N at=T` whenever it has moved by the threshold since its last report. The threshold is in the point's own unit, so for a temperature, 5 is half a degree. T is the `clock.seconds` at which the value was read |
| `unwatch POINT` | Ends a watch |
| `advance TIME` | While the clock is paused, runs the building until `clock.seconds` reads TIME, which can be up to 86,400 ahead |
| `advance TIME until POINT above VALUE` | The same, but stops at the first second that the point reads over the value, or under it with `below` |
| `mark` | While the clock is paused, remembers the building as it is, and gives `clock.seconds` |
| `rewind` | While the clock is paused, takes the clock, rooms, thermostats, equipment and overrides back to the mark, and gives the marked `clock.seconds` |

### Advancing and rewinding

An advance runs as fast as it can, and no other request is carried out meanwhile. Its reply is `ok clock.seconds=N stop=WHY`, with the first of these that applies: `until`, which is also tried before the first second; `time`, also for a TIME that's past; or `busy`, when it has worked for a real second. Send it again to go on from there. A freeze trip stops it only if `until` says so.

There's one mark, for all callers, and it lasts until the next `mark` or a restart, however often you rewind, and even if the clock runs meanwhile. Watches aren't part of it. They carry on from their last reports, so after a rewind `at` can go back while `number` goes on. Both requests are refused with `clock_running` unless the clock is paused, and a rewind with `cannot_rewind` if nothing is marked.

A rewind never ends a freeze trip. During one it's refused with `cannot_rewind`, unless the mark was made during that same trip, so reset the trip first. A rewind to a mark that was made during a trip brings that trip back, with its number, even if you've reset it since, and you then have to reset it again. A new trip always gets a new number, so a trial that tripped as 1 trips as 2 when it's run again. Read `freeze.trip` before you reset.

### Watches

A watch belongs to the address and port that asked for it, and lasts five real minutes, so send it again every minute or two. That repeats its last report, with that report's time, which is also how to recover a lost one. A caller that restarts on the same port inherits its watches, and their last reports, so `unwatch` first for a fresh one. At most 1,000 callers can have watches at once, and more get `too_many_watchers`. Reports that are due together share a datagram, a line each. A caller's replies and reports are sent in the order that they're made, so no report is sent before its watch's first reply, or after the reply that ends it.

While the clock runs, points are checked ten times a real second. While it's paused, they're checked after each second of an advance and each request that changes anything, so no move is missed. An advance's reports come before its reply, in datagrams of up to 4,096 bytes, and those of any other request come straight after its reply.

### Lost reports

An advance can make reports faster than you read them, and UDP drops what your socket can't hold. That limit goes by datagrams, and not by reports. With Linux's usual buffer of 208 KB, a socket holds 256 small datagrams or 25 full ones. One long advance fills its datagrams, so about 2,000 reports fit. But each advance ends with a datagram of its own to every watcher that it has news for, so after one-second advances as few as 256 do.

Shorter steps therefore help only if each watcher reads between them.

A skip in `number` shows a loss in the middle. A loss at the end shows no skip, and the advance's `ok` can still arrive. To find one, read all that's waiting, send the watch again, and compare the `number` in its reply with the last that you got. That reply repeats the last report, but those in between are gone.

### Repeating a request

Each request is carried out when it arrives, so of two writes to a point, the later to arrive wins. A repeat is carried out afresh, even if it begins with the same number, and so is a late copy. That's harmless if nothing else has happened since the first, and reading always is. Otherwise it can do harm:

- After another caller's `rewind`, a repeated `advance` runs the clock again, and spoils that caller's trial.
- A repeated `rewind` throws away all that anyone has done since the first.
- A repeated `mark` replaces the mark with the building as it is now, and the marked moment is lost.
- A repeated `set` or `release` undoes a later write to that point, or a rewind's restoring of it.
- A repeated `reset` clears its trip again, if a rewind has brought that trip back.

So callers that share a server should agree on who writes, and who moves the clock. If in doubt, read `clock.seconds` or `overrides` before you repeat a request.

## Points

Every value is a whole number. Temperatures are in tenths of a degree Celsius, so 215 is 21.5 °C. Those in bold can be set. ROOM is `lobby`, `office`, `meeting`, `corner` or `server`.

| Points | Meaning |
|-|-|
| `clock.seconds` | Simulated time since the first midnight |
| **`clock.speed`** | Simulated seconds in each real one, which is `--speed` unless it's set. At 0 the clock is paused, and only `advance` and `rewind` move it. A new speed counts from when it's set, and a pause is never made up |
| **`outdoor.temp`**, **`outdoor.mean`** | The weather swings 6 °C either side of its mean, which is 14 °C unless it's set |
| **`outdoor.damper`** | The percent of the fan's air that comes from outdoors |
| `outdoor.free_cooling` | 1 while the unit chooses outdoor air for cooling |
| `return.temp`, `return.co2`, `mixed.temp`, `supply.temp` | The air along its way, with CO₂ in ppm |
| `supply.target` | The supply temperature that the unit aims for |
| **`heating.valve`**, **`cooling.valve`** | The coils, in percent |
| `freeze.temp`, `freeze.trip` | The freeze sensor, and the trip's number, or 0 |
| **`fan.speed`**, `fan.flow`, `fan.pressure` | In percent, L/s and Pa |
| `ROOM.temp`, **`ROOM.target`** | The target is 22 °C unless it's set |
| `ROOM.co2`, **`ROOM.co2_limit`** | Stale air. A room asks for more fresh air as it nears its limit, which is 1,000 ppm unless it's set |
| **`ROOM.people`** | Follows a working day unless it's set |
| `ROOM.demand` | The most that it asks for cooling, heating or fresh air, in percent |
| **`ROOM.damper`**, **`ROOM.reheat`**, `ROOM.flow` | In percent, percent and L/s |

Reading the fan, a damper or a valve gives where it really is. Dampers and valves take 100 simulated seconds from end to end, and the fan takes 50.

To shut a room off, set its damper to 0. Once the damper reads 0, the room asks for nothing, until the damper is released or set above 0. None of its air returns to the unit, unless every room's damper is shut.

If you override one coil, the other doesn't make up for it, so the change shows in `supply.temp`. The rooms then feel it, and `supply.target` follows them.

Left alone, the equipment, the rooms' demands and `outdoor.free_cooling` hold steady. For that, a demand can lag by up to two percent, the outdoor damper can stop one percent short, and `supply.target` can give way by a tenth of a degree.

## What's proved, and what's tested

The compiler proves the statements in the lists below, whatever callers send. Take everything else as only tested, on examples and on generated inputs. That includes how the rooms warm, cool and go stale, the weather and the people, how fast things move, which sensor each point shows, parsing requests, the text of replies, and keeping time while the clock runs. It's also only tested that the unit holds steady.

`stet prove --thorough` checks the proofs, and `stet test --thorough --scripts` runs the tests.

### The fan and freeze trips

- The fan is stopped whenever every room's damper reads 0.
- The freeze sensor never reads 3 °C or less without a trip. During a trip the fan is off, the outdoor damper and the cooling valve are shut, and the heating valve is open.
- While the server runs, a trip ends only by a reset that names it, once the sensor reads 7 °C. Each new trip gets a new number.
- While the fan is stopped without a trip, the outdoor damper and both coils move toward shut, unless you override them.

Which air the freeze sensor feels is only tested.

### Outdoor air and the coils

- The unit chooses outdoor air for cooling only if a room that isn't shut off asks for cooling, and that air is over a degree cooler than the return air. It then never asks for so much that the mix would be colder than `supply.target`. Otherwise it asks for no more than ventilation needs.
- The outdoor damper moves toward what the unit asks for, unless it's overridden or there's a trip.
- The unit heats only mixed air that's below `supply.target`, and cools only mixed air that's above. It opens a valve further only while that coil alone falls short.
- In any one second, where the unit sends one coil's valve doesn't depend on where the other's is.

It's only tested what each coil does to the air, that its valve opens enough, and that it closes again when it's doing too much.

### The rooms

- A room gets no air if its damper is shut or the fan is off. At the same fan speed, opening one damper takes air from every other room that has any, though a reading may round to the same.
- While any room's damper is open, air returns from just the rooms whose dampers are open.
- A room that's shut off asks for nothing. Any other asks for all the fresh air that it can once it's at its CO₂ limit.
- No room asks for cooling when it reads half a degree or more below its target, or for heat when it reads that much above. Its reheat valve moves toward the heat that it asks for, unless that's overridden.
- `why` names the room with the greatest demand, and that room sets the fan speed that the unit asks for. It names no room exactly when there's a trip, the fan is stopped or every demand is 0.

It's only tested how much air each room gets, how the return air is mixed, and that a room does ask for the cooling or heat that it needs, and settles at its target.

### Requests and watches

- A refused request changes nothing.
- A well-formed request is refused only for a read-only point, a value out of range, a reset that's early or names another trip, a 1,001st watcher, a running clock, an advance of over a day, or a rewind that has no mark or would end a trip.
- An override lasts until its own point is set or released, or until a rewind. The fan, a damper or a valve moves toward it every second, unless a trip or shut dampers forbid that, and any other point shows it at once.
- A new watch begins from its point's value, and `unwatch` ends it. Each time that it's checked, it reports to its own caller exactly when the point has moved by the threshold since its last report.
- While the clock is paused, watches are checked after each second of an advance, and after each set, release, reset or rewind.

The points' ranges are only tested. So is the rest of watching: that a check reaches every watcher, when the other checks happen, how long a watch lasts, that it carries on after a rewind, and the order of reports and replies.

### The clock and the mark

- While the clock is paused, waiting changes no reading, and only an advance or a rewind moves it.
- An advance never goes past its TIME, or past a second that meets its `until`. What the building does in each second doesn't depend on which advance runs it, the real time, who is watching or the mark.
- A mark remembers the building and changes nothing else, and only another mark replaces it. A rewind makes every point read just as it did then, and leaves the clock paused.

Those proofs each cover one request or one second. It's only tested that an advance keeps going until it has a reason to stop, when it counts as `busy`, and that a whole trial repeats, on a new server or after a rewind, whether or not you mark along the way.

### Checked as it runs

Three things are checked as the server runs, and not proved: that the simulation's numbers are finite, that its temperatures are from -100 to 200 °C, and that the mark has seen no more trips than the building has. If a check failed, the server would stop, or leave that request unanswered. Tests run days of the worst weather and crowds without that happening.

## The source

The code is in src/. NOTES.md has the rules that must always hold, and the finer ones that this page leaves out.

| Files | What they do |
|-|-|
| main.stet | Has the socket and the real clock |
| protocol.stet, points.stet, refusal.stet | Give the text of requests and replies, the points and the errors |
| state.stet | Holds what callers share. Its parts are state_requests.stet, state_clock.stet and state_watchers.stet |
| watches.stet, overrides.stet | Keep one caller's watches, and the values that have been set |
| pace.stet, outbox.stet | Turn real time into simulated seconds, and gather an advance's reports into datagrams |
| unit.stet | Runs the simulation, a second at a time. Its parts are unit_control.stet and unit_air.stet |
| thermostat.stet, control.stet, intake.stet | Say what each room asks for, plan the unit's answer, and choose its outdoor air and hold that steady |
| equipment.stet | Moves the fan, dampers and valves within their interlocks |
| ducts.stet, air.stet, space.stet, measures.stet | Do the physics, and turn it into readings |
| building.stet, weather.stet | Make up the world |
| state_rules.stet, unit_rules.stet, ducts_rules.stet | Hold proofs and the terms that claims use, none of which runs in the server |

Each .tests file tests the file beside it. main.tests and those in src/scenes/ run the whole server on a simulated network and clock, and test/run.stet tries the built one on real sockets.
