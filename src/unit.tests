// These tests run the whole simulation, and look at it through its points.
import ./thermostat { Need }

fn point_named(label: Str) -> Point { points.find(label) else panic("there's no {label}") }

fn Unit.get(self, label: Str) -> Int { @value(point_named(label)) }

fn Unit.set(edit self, label: Str, value: Int) { @overrides.set(point_named(label), value) }

fn Unit.release(edit self, label: Str) { @overrides.release(point_named(label)) }

fn Unit.set_each(edit self, point: Str, value: Int) {
  for room in Room.all { @set("{room.name}.{point}", value) }
}

fn Unit.get_each(self, point: Str) -> List<Int> {
  Room.all.map(room => @get("{room.name}.{point}"))
}

fn Unit.run_minutes(edit self, minutes: Int) { @run(60 * minutes) }

fn Unit.run_until(edit self, time: Int) { @run(time - @seconds) }

fn unit_with(settings: [(Str, Int)]) -> Unit {
  var unit = Unit.new()
  for (label, value) in settings { unit.set(label, value) }
  unit
}

test "a full room with its damper shut gets warm and stale, and recovers when it opens" {
  var unit = unit_with([("meeting.people", 12), ("meeting.damper", 0), ("outdoor.damper", 100)])
  unit.run_minutes(60)
  expect 240 < unit.get("meeting.temp") < 280
  expect 2500 < unit.get("meeting.co2") < 3000
  expect unit.get("corner.co2") < 600

  unit.set("meeting.damper", 100)
  unit.run_minutes(60)
  expect unit.get("meeting.temp") < 240
  expect unit.get("meeting.co2") < 1000
}

test "air is mixed, then heated, then cooled" {
  var unit = unit_with([("outdoor.temp", 100), ("outdoor.damper", 50)])
  unit.set("heating.valve", 100)
  unit.set("cooling.valve", 0)
  unit.run_minutes(2)
  expect (2 * unit.get("mixed.temp") - unit.get("return.temp") - 100).abs() <= 1
  expect unit.get("supply.temp") > unit.get("mixed.temp") + 50

  unit.set("cooling.valve", 100)
  unit.run_minutes(2)
  expect 60 < unit.get("supply.temp") < unit.get("mixed.temp") - 50
}

test "left alone, the unit keeps every room comfortable through a day of any season" {
  var unit = unit_with([("outdoor.mean", each(-50, 50, 140, 240))])
  for _ in 0..24 * 12 {
    unit.run_minutes(5)
    for temp in unit.get_each("temp") { expect (temp - 220).abs() <= 20 }
    for co2 in unit.get_each("co2") { expect co2 <= 1100 }
  }
}

test "a room follows its target, and the others keep theirs" {
  (moved, target) = (each(Room.all), each(200, 240))
  var unit = unit_with([("{moved.name}.target", target)])
  unit.run_minutes(110)
  for room in Room.all {
    expect (unit.get("{room.name}.temp") - unit.get("{room.name}.target")).abs() <= 6
  }
}

test "air that's chilled for one room is reheated for another" {
  var unit = unit_with([("outdoor.temp", 280), ("server.target", 180), ("corner.target", 250)])
  unit.run_minutes(60)
  expect unit.get("cooling.valve") > 0 and unit.get("heating.valve") == 0
  expect unit.get("corner.reheat") > 0 and unit.get("server.reheat") == 0
  expect (unit.get("supply.temp") - unit.get("supply.target")).abs() <= 5
}

test "a stale room gets more outdoor air, even on a hot day" {
  var unit = unit_with([("outdoor.temp", 320), ("office.people", 0), ("lobby.people", 0)])
  unit.run_minutes(30)
  expect unit.get("outdoor.damper") == 10
  unit.set("meeting.people", 12)
  unit.run_minutes(30)
  expect unit.get("outdoor.damper") > 40 and unit.get("meeting.co2") < 1000
}

fn after_cooling_with(outdoor: Int) -> Unit {
  var unit = unit_with([("outdoor.temp", outdoor), ("server.target", 180)])
  unit.run_minutes(30)
  unit
}

test "cold outdoor air does all of the cooling" {
  unit = after_cooling_with(50)
  expect unit.get("outdoor.free_cooling") == 1 and 30 < unit.get("outdoor.damper") < 70
  expect unit.get("cooling.valve") == 0 and unit.get("heating.valve") == 0
}

test "in a hard frost, the cooling coil stays shut though the damper's steps are coarse" {
  var unit = unit_with([("outdoor.mean", -300), ("server.reheat", 100), ("server.target", 160)])
  unit.run_minutes(30)
  for _ in 0..1800 {
    unit.run(1)
    expect unit.get("outdoor.free_cooling") == 1 and unit.get("cooling.valve") == 0
    expect (unit.get("supply.temp") - unit.get("supply.target")).abs() <= 11
  }
}

test "mild outdoor air does what it can, and the coil does the rest" {
  unit = after_cooling_with(170)
  expect unit.get("outdoor.free_cooling") == 1 and unit.get("outdoor.damper") == 100
  expect unit.get("cooling.valve") > 0
}

test "outdoor air is given up as soon as it's no cooler than the building" {
  var unit = after_cooling_with(170)
  unit.set("outdoor.temp", 260)
  expect unit.get("outdoor.free_cooling") == 0
  unit.run_minutes(2)
  expect unit.get("outdoor.damper") == 10 and unit.get("cooling.valve") > 0
}

test "cool outdoor air isn't chosen when every room wants heat" {
  var unit = unit_with([("outdoor.temp", 100)])
  unit.set_each("target", 280)
  unit.run_minutes(5)
  expect unit.get("outdoor.free_cooling") == 0 and unit.get("outdoor.damper") == 10
}

test "the coil takes over if a caller shuts out the outdoor air" {
  var unit = after_cooling_with(50)
  unit.set("outdoor.damper", 0)
  unit.run_minutes(5)
  expect (unit.get("supply.temp") - unit.get("supply.target")).abs() <= 5
  expect unit.get("cooling.valve") > 0
}

test "left alone, the unit doesn't trip in a hard winter, however stale the rooms get" {
  var unit = unit_with([("outdoor.mean", each(-100, -250)), ("meeting.people", 50)])
  unit.run_minutes(24 * 60)
  expect unit.get("freeze.trip") == 0
}

test "a trip holds through days of warm weather, and the rooms recover after a reset" {
  var unit = unit_with([("outdoor.temp", -250), ("outdoor.damper", 100), ("fan.speed", 100)])
  unit.run_minutes(5)
  expect unit.get("freeze.trip") == 1

  unit.set("outdoor.temp", 150)
  unit.run_minutes(48 * 60)
  expect unit.get("freeze.trip") == 1 and unit.get("fan.flow") == 0
  expect unit.get("server.temp") > 300

  unit.overrides = Overrides.new()
  unit.reset(1)
  unit.run_minutes(5 * 60)
  expect unit.get("freeze.trip") == 0
  for temp in unit.get_each("temp") { expect (temp - 220).abs() <= 10 }
}

test "a starved room drives the fan to full speed, until it gets its air back" {
  var unit = unit_with([("server.damper", 1)])
  unit.run_minutes(30)
  expect unit.effort() == :driven_by(Driver { room: :server, need: :cooling, level: 100 })
  expect unit.get("fan.speed") == 100

  unit.overrides = Overrides.new()
  unit.run_minutes(60)
  expect unit.get("fan.speed") < 80
}

test "no room drives the unit while all are satisfied" {
  var unit = Unit.new()
  unit.run(1)
  expect unit.effort() == :satisfied
}

test "a reset is refused until the heating coil has warmed the sensor" {
  var unit = unit_with([("outdoor.temp", -400), ("outdoor.damper", 100)])
  while unit.trip() is none { unit.run(1) }
  expect unit.reset(1) fails :still_cold
  unit.run(10)
  unit.reset(1)
  expect unit.trip() is none
}

// ## The freeze sensor

fn with_coils(outdoor: Int, heating: Int, cooling: Int) -> Unit {
  unit_with([
    ("outdoor.temp", outdoor),
    ("outdoor.damper", 100),
    ("fan.speed", 100),
    ("heating.valve", heating),
    ("cooling.valve", cooling),
  ])
}

test "the freeze sensor feels the heating coil, and not the cooling coil" {
  var heated = with_coils(outdoor: 150, heating: 100, cooling: 0)
  heated.run_minutes(10)
  expect heated.get("freeze.temp") > 200
  expect (heated.get("freeze.temp") - heated.get("supply.temp")).abs() <= 1

  var cooled = with_coils(outdoor: 150, heating: 0, cooling: 100)
  cooled.run_minutes(10)
  expect cooled.get("freeze.temp") == 150 and cooled.get("supply.temp") < 100
}

test "freezing air trips the unit, even if the cooling coil would warm it" {
  var unit = with_coils(outdoor: 40, heating: 0, cooling: 100)
  unit.run_minutes(10)
  unit.set("outdoor.temp", 0)
  expect unit.get("supply.temp") > 40
  unit.run_minutes(1)
  expect unit.get("freeze.trip") == 1
}

test "the unit trips at 3 °C, and not above it" {
  (outdoor, trip) = each((31, 0), (30, 1))
  var unit = with_coils(outdoor, heating: 0, cooling: 0)
  unit.run_minutes(20)
  expect unit.get("freeze.trip") == trip
}

test "the freeze sensor follows two thirds of a change in half a minute" {
  var unit = with_coils(outdoor: 200, heating: 0, cooling: 0)
  unit.run_minutes(10)
  unit.set("outdoor.temp", 100)
  unit.run(30)
  expect unit.get("freeze.temp") == 136
}

test "each trip has the next number, and a reset goes by what the sensor shows" {
  var unit = with_coils(outdoor: -50, heating: 0, cooling: 0)
  for trip in 1..=20 {
    while unit.get("freeze.trip") == 0 { unit.run(1) }
    expect unit.get("freeze.trip") == trip
    while unit.get("freeze.temp") < 70 {
      expect unit.reset(trip) fails :still_cold
      unit.run(1)
    }

    expect unit.reset(trip - 1) fails :wrong_trip
    unit.reset(trip)
  }
}

// ## Rewinding

// Runs until the unit trips, and then until the trip can be reset. Returns its number.
fn Unit.run_to_warm_trip(edit self) -> Int {
  while @get("freeze.trip") == 0 or @get("freeze.temp") < 70 { @run(1) }
  @get("freeze.trip")
}

test "a rewind waits for a later trip's reset, and doesn't free its number" {
  var unit = with_coils(outdoor: -50, heating: 0, cooling: 0)
  marked = unit
  for trip in 1..=3 {
    expect unit.run_to_warm_trip() == trip
    before = unit.values()
    expect unit.rewind(marked) fails :cannot_rewind
    expect unit.reset(trip - 1) fails :wrong_trip
    expect unit.values() == before

    unit.reset(trip)
    unit.rewind(marked)
    expect unit.values() == marked.values()
  }
}

test "a rewind stays in the marked trip, or brings it back, but doesn't swap another for it" {
  var unit = with_coils(outdoor: -50, heating: 0, cooling: 0)
  expect unit.run_to_warm_trip() == 1
  marked = unit
  unit.run_minutes(1)
  unit.rewind(marked)
  expect unit.values() == marked.values()

  for trip in 2..=3 {
    unit.reset(1)
    expect unit.run_to_warm_trip() == trip
    expect unit.rewind(marked) fails :cannot_rewind
    unit.reset(trip)
    unit.rewind(marked)
    expect unit.values() == marked.values()
  }
}

// ## Overrides

fn settable_points() -> List<Point> { points.all.filter(point => point.range() is not none) }

test "any point that can be set gets to its value, and is given back when it's released" {
  (point, is_low) = (each(settable_points()), each(true, false))
  range = point.range() else panic("it can be set")
  value = if is_low { range.low + 7 } else { range.high - 7 }
  var unit = Unit.new()
  unit.overrides.set(point, value)
  unit.run(100)
  expect unit.value(point) == value

  unit.overrides.release(point)
  unit.run(10)
  expect unit.value(point) != value
}

test "setting or releasing one point leaves the other overrides alone" {
  point = each(settable_points())
  var unit = Unit.new()
  for other in settable_points() { unit.command(other, :lowest) }
  unit.command(point, each(Extreme.highest, Extreme.released))
  for other in settable_points() {
    if other != point { expect unit.overrides.get(other) == other.range()?.low }
  }
}

test "a room's CO₂ limit decides how stale it gets" {
  limit = each(750, 1200, 1600, 2000)
  var unit = unit_with([("outdoor.temp", 300), ("office.people", 40)])
  unit.set_each("co2_limit", 2000)
  unit.set("office.co2_limit", limit)
  unit.run_minutes(120)
  expect limit - 300 < unit.get("office.co2") <= limit
}

test "reheat that's forced on warms its own room" {
  room = each(Room.all)
  var usual = Unit.new(), forced = unit_with([("{room.name}.reheat", 100)])
  usual.run_minutes(15)
  forced.run_minutes(15)
  expect forced.get("{room.name}.temp") > usual.get("{room.name}.temp") + 10
  for other in Room.all {
    if other != room { expect forced.get("{other.name}.reheat") < 50 }
  }
}

test "a room whose reheat is forced off isn't warmed, however much it asks" {
  var unit = unit_with([("corner.target", 280), ("corner.reheat", 0)])
  unit.run_minutes(30)
  expect unit.get("corner.demand") == 100 and unit.get("corner.temp") < 225
}

test "every damper and valve moves one percent a second" {
  label = each("outdoor.damper", "heating.valve", "cooling.valve", "lobby.damper", "lobby.reheat")
  var unit = unit_with([(label, 100)])
  unit.run(40)
  expect unit.get(label) == 40
  unit.set(label, 0)
  unit.run(15)
  expect unit.get(label) == 25
}

test "an override that a trip outranks takes effect after the reset" {
  var unit = with_coils(outdoor: -50, heating: 0, cooling: 0)
  while unit.trip() is none { unit.run(1) }
  unit.set("outdoor.temp", 150)
  unit.set("cooling.valve", 60)
  unit.set("lobby.damper", 77)
  unit.run(100)
  expect unit.get("cooling.valve") == 0 and unit.get("lobby.damper") == 77

  unit.reset(1)
  unit.run(100)
  expect unit.get("cooling.valve") == 60 and unit.get("heating.valve") == 0
}

// ## The unit's own choices

test "a stopped fan shuts the intake and the coil that was working, until it runs again" {
  (outdoor, coil) = each((170, "cooling.valve"), (-300, "heating.valve"))
  var unit = unit_with([("outdoor.temp", outdoor), ("meeting.people", 20)])
  if coil == "cooling.valve" { unit.set("server.target", 180) }
  unit.run_minutes(30)
  expect unit.get("outdoor.damper") > 10 and unit.get(coil) > 0

  unit.set("fan.speed", 0)
  unit.run_minutes(3)
  for _ in 0..60 {
    unit.run(1)
    for label in ["outdoor.damper", "heating.valve", "cooling.valve", "outdoor.free_cooling"] {
      expect unit.get(label) == 0
    }
  }

  unit.release("fan.speed")
  unit.run_minutes(3)
  expect unit.get("freeze.trip") == 0 and unit.get("outdoor.damper") > 10 and unit.get(coil) > 0
}

test "the intake and the coils can still be overridden while the fan is stopped" {
  label = each("outdoor.damper", "heating.valve", "cooling.valve")
  var unit = unit_with([("fan.speed", 0), (label, 40)])
  unit.run_minutes(2)
  expect unit.get(label) == 40
}

test "one coil doesn't fight an override of the other" {
  (forced, other) = each(("heating.valve", "cooling.valve"), ("cooling.valve", "heating.valve"))
  var unit = after_cooling_with(50)
  unit.set(forced, 100)
  for _ in 0..5 * 60 {
    unit.run(1)
    expect unit.get(other) == 0
  }

  expect (unit.get("supply.temp") - unit.get("supply.target")).abs() > 20
}

test "the heating coil doesn't make up for a cooling valve that's forced open" {
  var unit = unit_with([("outdoor.temp", 0)])
  unit.run_until(30_000)
  unit.set("cooling.valve", 50)
  unit.run_until(30_300)
  expect 5 <= unit.get("heating.valve") <= 35 and unit.get("supply.temp") < 160
}

test "the cooling coil doesn't make up for a heating valve that's forced open" {
  var unit = Unit.new()
  unit.run_until(43_200)
  unit.set("heating.valve", 100)
  unit.run_until(43_500)
  expect 20 <= unit.get("cooling.valve") <= 40 and unit.get("supply.temp") > 185

  unit.release("heating.valve")
  unit.run_until(44_100)
  expect unit.get("heating.valve") == 0
  expect (unit.get("supply.temp") - unit.get("supply.target")).abs() <= 10
}

test "outdoor air is chosen once it shows over a degree cooler than the return air" {
  var unit = after_cooling_with(170)
  unit.set("outdoor.temp", unit.get("return.temp") - 10)
  expect unit.get("outdoor.free_cooling") == 0

  // It's phased in, and counts as chosen once that passes the tenth that ventilation takes.
  unit.set("outdoor.temp", unit.get("return.temp") - 12)
  expect unit.get("outdoor.free_cooling") == 0
  unit.set("outdoor.temp", unit.get("return.temp") - 13)
  expect unit.get("outdoor.free_cooling") == 1
}

test "outdoor.free_cooling gives the unit's own choice, even while the damper is overridden" {
  (outdoor, damper, choice) = each((50, 0, 1), (300, 100, 0))
  var unit = after_cooling_with(outdoor)
  unit.set("outdoor.damper", damper)
  unit.run_minutes(2)
  expect unit.get("outdoor.damper") == damper and unit.get("outdoor.free_cooling") == choice
}

test "ventilation gives way to keep the mixed air at 7 °C" {
  var unit = unit_with([("outdoor.temp", -250), ("meeting.people", 50)])
  unit.run_minutes(60)
  expect unit.get("meeting.co2") > 1000 and 70 <= unit.get("mixed.temp") <= 75
}

test "a room's demand is what `why` gives for it, whichever need that's for" {
  (label, value, need) = each(
    ("corner.target", 200, Need.cooling),
    ("corner.target", 240, Need.heating),
    ("corner.people", 14, Need.fresh_air),
  )

  var unit = unit_with([(label, value)])
  unit.run_minutes(10)
  expect unit.effort()
    == :driven_by(Driver { room: :corner, need, level: unit.get("corner.demand") })
}

test "with nothing asked of it, the fan runs at 30% and the dampers are 20% open" {
  var unit = Unit.new()
  for _ in 0..30 {
    unit.set_rooms("target", unit.get_each("temp"))
    unit.run(1)
  }

  expect unit.get("fan.speed") == 30
  expect unit.get_each("damper").min() == 20
}

// ## Rooms that are shut off

test "a hot room that's shut off doesn't drive the unit, until it's released" {
  var unit = unit_with([("outdoor.temp", 50), ("server.damper", 0)])
  unit.run_minutes(120)
  expect unit.get("server.demand") == 0 and unit.get("server.temp") > 250
  expect unit.effort() is not :driven_by(Driver { room: :server, .. })
  expect unit.get("fan.speed") < 70 and unit.get("supply.target") > 180

  unit.release("server.damper")
  expect unit.effort() == :driven_by(Driver { room: :server, need: :cooling, level: 100 })
  unit.run_minutes(60)
  expect 217 <= unit.get("server.temp") <= 223
}

test "a room whose damper is held at 1 still drives the unit" {
  var unit = unit_with([("outdoor.temp", 50), ("server.damper", 1)])
  unit.run_minutes(120)
  expect unit.effort() == :driven_by(Driver { room: :server, need: :cooling, level: 100 })
  expect unit.get("fan.speed") == 100
}

test "a stale room that's shut off asks for no fresh air, until it's released" {
  var unit = unit_with([("meeting.people", 20), ("meeting.damper", 0)])
  unit.run_minutes(60)
  expect unit.get("meeting.co2") > 3000 and unit.get("meeting.demand") == 0
  expect unit.effort() is not :driven_by(Driver { room: :meeting, .. })

  unit.set_each("damper", 0)
  unit.run(100)
  expect unit.get_each("demand") == [0, 0, 0, 0, 0] and unit.effort() == :fan_stopped

  unit.release("meeting.damper")
  expect unit.get("meeting.demand") == 100
  unit.run_minutes(1)
  expect unit.get("fan.speed") == 100
}

test "a room asks for heat until its damper is both set to 0 and reads 0" {
  var unit = unit_with([("corner.target", 280)])
  expect unit.get("corner.damper") == 0 and unit.get("corner.demand") == 100
  unit.run(100)

  unit.set("corner.damper", 0)
  unit.run(99)
  expect unit.get("corner.damper") == 1 and unit.get("corner.demand") == 100
  unit.run(1)
  expect unit.get("corner.demand") == 0 and unit.get("corner.reheat") == 100
  unit.run(100)
  expect unit.get("corner.reheat") == 0

  unit.set("corner.reheat", 40)
  unit.run(100)
  expect unit.get("corner.reheat") == 40

  unit.set("corner.damper", 1)
  expect unit.get("corner.damper") == 0 and unit.get("corner.demand") == 100
}

test "nothing that's set in a room that's shut off shows outside it while the fan runs" {
  (room, extreme) = (each(Room.all), each(Extreme.lowest, Extreme.highest))
  var usual = unit_with([("outdoor.temp", each(-100, 50, 300)), ("{room.name}.damper", 0)])
  var changed = copy usual
  for point in [RoomPoint.target, :co2_limit, :people, :reheat] {
    changed.command(:room(room, point), extreme)
  }

  usual.run_minutes(10)
  changed.run_minutes(10)
  for point in points.all {
    if point is :room(owner, _) and owner == room { continue }
    expect changed.value(point) == usual.value(point)
  }
}

test "cold rooms that are shut off don't trip the unit when the fan stops" {
  var unit = unit_with([("outdoor.temp", -200)])
  for room in ["lobby", "office", "meeting", "corner"] { unit.set("{room}.damper", 0) }
  unit.run_until(115_200)
  unit.set("fan.speed", 0)
  unit.run_until(122_400)
  expect unit.get("freeze.trip") == 0
  expect unit.get("return.temp") == unit.get("server.temp")
  expect unit.get("return.co2") == unit.get("server.co2")

  unit.set("lobby.damper", 50)
  unit.run(1)
  expect (2 * unit.get("return.temp") - unit.get("lobby.temp") - unit.get("server.temp")).abs() <= 2
}

test "with every damper shut, the return air is an even mix of all five rooms" {
  var unit = unit_with([("outdoor.temp", 50)])
  unit.set_each("damper", 0)
  unit.run_until(36_000)
  expect (5 * unit.get("return.temp") - unit.get_each("temp").sum()).abs() <= 5
}

test "while any damper is open, the air in a room whose damper is shut shows nowhere else" (
  conditions: Conditions,
  dampers: PerRoom<Percent>,
  fan: Percent,
  room: Room,
) {
  var unit = Unit.new()
  unit.set_conditions(conditions)
  unit.set_rooms("damper", building.per_room(other => Int(dampers[Int(other)])))
  unit.set("{room.name}.damper", 0)
  unit.set("fan.speed", each(0, fan))
  unit.run_minutes(2)
  if unit.get_each("damper").sum() == 0 { return }

  var changed = copy unit
  changed.spaces[Int(room)].air = Air { temperature: -30.0, co2: 9000.0 }
  for point in points.all {
    if point is :room(owner, _) and owner == room { continue }
    expect changed.value(point) == unit.value(point)
  }
}

// ## Rooms that are past their targets

fn at_noon_with(outdoor: Int, target: Int) -> Unit {
  var unit = unit_with([("outdoor.temp", outdoor)])
  unit.set_each("target", target)
  unit.run_minutes(4 * 60)
  unit
}

test "outdoor air isn't chosen for rooms that are all too cold after their targets are raised" {
  var unit = at_noon_with(outdoor: 50, target: 170)
  unit.set_each("target", 190)
  expect unit.get("outdoor.free_cooling") == 0
  for _ in 0..3600 {
    unit.run(1)
    if unit.get_each("temp").all(temp => temp <= 185) {
      expect unit.get("outdoor.free_cooling") == 0
    }
  }

  for temp in unit.get_each("temp") { expect 186 <= temp <= 194 }
}

test "rooms that are too warm after their targets are lowered aren't heated" {
  var unit = at_noon_with(outdoor: -100, target: 260)
  unit.set_each("target", 245)
  expect unit.effort() is not :driven_by(Driver { need: :heating, .. })
  for _ in 0..3600 {
    (temps, valves) = (unit.get_each("temp"), unit.get_each("reheat"))
    unit.run(1)
    for at, valve in unit.get_each("reheat") {
      if temps[at] >= 250 { expect valve == 0 or valve < valves[at] }
    }
  }

  for temp in unit.get_each("temp") { expect 241 <= temp <= 249 }
}

test "a room that a crowd has left isn't cooled on and on, and settles smoothly" {
  var unit = unit_with([("meeting.people", 30)]), jumps = 0
  unit.run_minutes(4 * 60)
  unit.set("meeting.people", 0)
  for _ in 0..2 * 3600 {
    before = unit.get("meeting.demand")
    unit.run(1)
    if (unit.get("meeting.demand") - before).abs() > 5 { jumps += 1 }
    expect unit.get("meeting.temp") > 215 or unit.demand(:meeting).cooling == 0
  }

  expect jumps <= 10 and 217 <= unit.get("meeting.temp") <= 223
}

test "a room stops asking as soon as a release leaves it past its target" {
  (outdoor, target, need) = each((300, 200, Need.cooling), (-200, 240, Need.heating))
  var unit = at_noon_with(outdoor, target)
  expect unit.demand(:corner).of(need) > 20
  unit.release("corner.target")
  expect unit.demand(:corner).of(need) == 0
}

test "a room that's just past its target goes on asking for what holds it there" {
  (outdoor, past, need) = each((300, -2, Need.cooling), (-200, 2, Need.heating))
  var unit = at_noon_with(outdoor, target: 220)
  before = unit.demand(:corner).of(need)
  unit.set("corner.target", unit.get("corner.temp") - past)
  expect unit.demand(:corner).of(need) > before / 2
}

test "rooms that are left half a degree from their targets settle without flicking" {
  (outdoor, shift) = (each(-100, 50, 300), each(-10, -5, 5, 10))
  var unit = at_noon_with(outdoor, target: 220), flicks = [0; building.room_count]
  unit.set_each("target", 220 + shift)
  need = if shift > 0 { Need.cooling } else { Need.heating }
  for _ in 0..3600 {
    before = building.per_room(room => unit.demand(room).of(need))
    unit.run(1)
    for at, room in Room.all {
      after = unit.demand(room).of(need)
      expect (after - before[at]).abs() <= 5
      is_at_edge = 4 <= (unit.value(:room(room, :temp)) - 220 - shift).abs() <= 6
      if is_at_edge and (after == 0) != (before[at] == 0) { flicks[at] += 1 }
    }
  }

  for count in flicks { expect count <= 3 }
  for temp in unit.get_each("temp") { expect (temp - 220 - shift).abs() <= 4 }
}

test "a room half a degree warm that needs under a percent of heat doesn't flick" {
  var unit = unit_with([("outdoor.temp", -122), ("corner.people", 15)]), starts = 0
  unit.set_rooms("target", [200, 202, 201, 201, 203])
  unit.run_minutes(10 * 60)
  unit.set("corner.people", 0)
  unit.set_each("target", 198)
  for _ in 0..15 * 60 {
    before = unit.demand(:server).heating
    unit.run(1)
    if before == 0 and unit.demand(:server).heating > 0 { starts += 1 }
  }

  expect starts <= 1
}

// ## Holding steady

fn is_meant_to_be_steady(point: Point) -> Bool {
  point is :unit(:fan_speed | :outdoor_damper | :heating_valve | :cooling_valve | :free_cooling)
    or point is :room(_, :demand | :damper | :reheat)
}

// A point turns when it moves the opposite way to its last move. `turns` has the recent times.
data Track { point: Point, value: Int, way: Int = 0, turns: List<Int> = [] }

// Reads the points every second, and names the first to turn over 20 times in ten minutes.
fn Unit.first_flick_before(edit self, time: Int) -> Text? {
  var tracks =
    points.all.filter(is_meant_to_be_steady).map(point => Track { point, value: @value(point) })
  while @seconds < time {
    @run(1)
    for edit track in tracks {
      value = @value(track.point)
      way = (value - track.value).sign()
      if way == 0 { continue }
      if way == -track.way { track.turns.push(@seconds) }
      track.value = value
      track.way = way
      track.turns.retain(at => at >= @seconds - 600)
      if track.turns.size > 20 { return "{track.point.label()} at {@seconds}" }
    }
  }

  none
}

fn Unit.expect_steady_until(edit self, time: Int) {
  flick = @first_flick_before(time)
  expect flick is none
}

test "left alone, the unit holds steady through a day of any season" {
  var unit = unit_with([("outdoor.mean", each(-50, 50, 140, 240))])
  unit.run_until(32_400)
  unit.expect_steady_until(115_200)
}

test "free cooling holds steady when it takes about as much air as ventilation" {
  var unit = unit_with([("outdoor.temp", 50), ("lobby.target", 240), ("office.people", 2)])
  unit.run_until(48_600)
  unit.expect_steady_until(49_200)
}

test "the unit holds steady in a frost, with the rooms at different targets" {
  var unit = unit_with([
    ("outdoor.temp", -82),
    ("lobby.target", 221),
    ("meeting.target", 214),
    ("server.target", 191),
  ])
  unit.run_until(32_400)
  unit.expect_steady_until(50_400)
}

test "a room at its target doesn't flick between asking and not" {
  var unit = unit_with([("outdoor.temp", 210), ("meeting.target", 180)])
  unit.run_until(39_000)
  unit.expect_steady_until(39_600)
  expect 217 <= unit.get("server.temp") <= 223

  unit = unit_with([("outdoor.mean", -60), ("lobby.target", 240), ("corner.people", 2)])
  unit.run_until(53_400)
  unit.expect_steady_until(57_000)
}

// Gives each room its own value, in the rooms' order.
fn Unit.set_rooms(edit self, point: Str, values: [Int]) {
  for at, room in Room.all { @set("{room.name}.{point}", values[at]) }
}

test "the outdoor damper holds steady while the return air and the call for cooling both rise" {
  var unit = unit_with([("outdoor.temp", 204), ("lobby.people", 1), ("office.people", 3)])
  unit.set("meeting.people", 3)
  unit.set_rooms("target", [220, 279, 268, 247, 253])
  unit.expect_steady_until(32_400)
}

test "the outdoor damper holds steady while free cooling is being phased in" {
  var unit = unit_with([
    ("outdoor.temp", 197),
    ("lobby.people", 8),
    ("corner.target", 241),
    ("server.target", 224),
  ])
  unit.expect_steady_until(34_200)
}

test "the outdoor damper holds steady while ventilation gives way to a frost" {
  var unit = unit_with([
    ("outdoor.temp", -386),
    ("lobby.people", 31),
    ("office.people", 44),
    ("server.people", 45),
  ])
  unit.expect_steady_until(34_200)
}

test "the heating coil holds steady while the mixed air is just below the supply target" {
  var unit = unit_with([("outdoor.temp", 169), ("lobby.people", 0), ("meeting.people", 11)])
  unit.set_rooms("target", [236, 237, 225, 226, 234])
  unit.expect_steady_until(32_400)
}

test "the cooling coil doesn't chase the outdoor damper's steps in a hard frost" {
  var unit = unit_with([("outdoor.temp", 229), ("lobby.people", 7)])
  unit.set_each("target", 280)
  unit.run_minutes(60)

  unit.set("outdoor.temp", -360)
  unit.release("lobby.people")
  unit.set_rooms("target", [257, 258, 250, 264, 219])
  unit.expect_steady_until(34_200)
}

test "a room answers a new target at once, even one that's a tenth of a degree away" {
  (outdoor, shift, need) = each((300, -1, Need.cooling), (-200, 1, Need.heating))
  var unit = at_noon_with(outdoor, target: 220)
  for _ in 0..3600 {
    unit.run(1)
    var changed = copy unit
    changed.set("corner.target", 220 + shift)
    expect changed.demand(:corner).of(need) > unit.demand(:corner).of(need)
  }
}

type Weather = Int where -400 <= it <= 500
type Target = Int where 160 <= it <= 280
type People = Int where 0 <= it <= 50
type Co2Limit = Int where 750 <= it <= 2000
type Chill = Int where 0 <= it <= 70
type Hour = Int where 0 <= it <= 23

// Outdoor air that's only a little cooler than the rooms moves the damper the most.
type Outdoors = mean(Weather) | held(Weather) | below_return(Chill)

data RoomSettings { target: Target?, people: People?, co2_limit: Co2Limit? }

// All that a caller can set without overriding any equipment.
data Conditions { outdoors: Outdoors, rooms: PerRoom<RoomSettings> }

fn Unit.set_conditions(edit self, conditions: Conditions) {
  @overrides = Overrides.new()
  match conditions.outdoors {
    :mean(mean) => @set("outdoor.mean", mean)
    :held(temp) => @set("outdoor.temp", temp)
    :below_return(chill) => @set("outdoor.temp", @get("return.temp") - chill)
  }

  for at, room in Room.all {
    settings = conditions.rooms[at]
    if settings.target is some(target) { @set("{room.name}.target", target) }
    if settings.people is some(people) { @set("{room.name}.people", people) }
    if settings.co2_limit is some(limit) { @set("{room.name}.co2_limit", limit) }
  }
}

test "the unit holds steady after any change of weather, targets, people and limits" (
  start: Hour,
  changes: [Conditions; 2],
) {
  var unit = Unit { usual_speed: 1, seconds: start * 3600 }
  for conditions in changes {
    unit.set_conditions(conditions)
    unit.expect_steady_until(unit.seconds + 3600)
  }
}

// ## Overriding a coil

// What supply.temp would read if this valve were shut.
fn Unit.supply_without(self, valve: Str) -> Int {
  var positions = @equipment.positions
  if valve == "heating.valve" { positions.heating_valve = 0 } else { positions.cooling_valve = 0 }
  rooms = building.per_room(room => @spaces[Int(room)].air)
  thermometer(air.through_unit(rooms, @outdoor_air(), positions, @airflow()).supply.temperature)
}

test "a coil that's left alone opens only as far as the mixed air needs, wherever the other is" (
  conditions: Conditions,
  opening: Percent,
) {
  (forced, free, way) =
    each(("heating.valve", "cooling.valve", -1), ("cooling.valve", "heating.valve", 1))
  var unit = Unit.new()
  unit.set_conditions(conditions)
  unit.set(forced, opening)
  for _ in 0..600 {
    before = unit.get(free)
    overshoot = way * (unit.supply_without(forced) - unit.get("supply.target"))
    unit.run(1)
    if unit.trip() is not none { return }
    if overshoot >= 0 { expect unit.get(free) <= before }
    if overshoot > 4 { expect unit.get(free) == max(before - 1, 0) }
  }
}

// ## What the other points show

test "the return air is the rooms' air, by how much of it each one gets" {
  var unit = unit_with([("meeting.people", 30), ("meeting.target", 280), ("lobby.damper", 0)])
  unit.run_minutes(30)
  for reading in ["temp", "co2"] {
    carried = Room.all.sum(room => unit.get("{room.name}.{reading}") * unit.get("{room.name}.flow"))
    expect (unit.get("return.{reading}") - carried / unit.get("fan.flow")).abs() <= 2
  }
}

test "the fan's speed, flow and pressure are a point on its curve" {
  var unit = unit_with([("fan.speed", each(40, 100))])
  unit.run_minutes(5)
  (speed, flow) = (F64(unit.get("fan.speed")) / 100.0, F64(unit.get("fan.flow")) / 1500.0)
  expect (F64(unit.get("fan.pressure")) - 750.0 * (speed * speed - flow * flow)).abs() <= 2.0
}

test "every day has the same weather and people" {
  var unit = Unit.new()
  unit.run_minutes(24 * 60)
  for _ in 0..24 {
    first_day = Unit { usual_speed: 1, seconds: unit.seconds % (24 * 3600) }
    expect unit.hour() == first_day.hour()
    for label in ["outdoor.temp", "lobby.people", "office.people", "meeting.people"] {
      expect unit.get(label) == first_day.get(label)
    }

    unit.run_minutes(60)
  }
}

// ## Any commands at all

type Extreme = lowest | highest | released
type Minutes = Int where 0 <= it <= 5
type Step = command(Point, Extreme) | shut_every_damper | reset | wait(Minutes)

fn Unit.command(edit self, point: Point, extreme: Extreme) {
  range = point.range() else return
  match extreme {
    :lowest => @overrides.set(point, range.low)
    :highest => @overrides.set(point, range.high)
    :released => @overrides.release(point)
  }
}

fn Unit.expect_rules_hold(self) {
  for point in points.all { _ = @value(point) }

  expect @get("fan.flow") == @get_each("flow").sum()
  expect @get("fan.speed") == 0 or @get_each("damper").any(damper => damper > 0)
  expect @get("freeze.temp") > 30 or @get("freeze.trip") > 0
  expect @get("freeze.trip") == 0 or (@get("fan.flow") == 0 and @get("outdoor.damper") == 0)
  expect @get("outdoor.free_cooling") == 0 or @get("outdoor.temp") < @get("return.temp") - 10
  for room in Room.all {
    expect @get("{room.name}.co2") >= 420
    if @effort() is :driven_by(driver) { expect @get("{room.name}.demand") <= driver.level }
  }
}

fn Unit.play(edit self, step: Step) {
  match step {
    :command(point, extreme) => @command(point, extreme)
    :shut_every_damper => @set_each("damper", 0)
    :reset => @reset(@get("freeze.trip")) catch :still_cold {}
    :wait(minutes) => @run_minutes(minutes)
  }
}

test "the points obey the rules, whatever is commanded" (steps: List<Step>) {
  var unit = Unit.new()
  for step in steps {
    unit.play(step)
    unit.expect_rules_hold()
  }
}

// Returns what the points read after each step, with 1 for any trip's number.
fn Unit.record(edit self, steps: [Step]) -> List<Values> {
  var history = List<Values>()
  for step in steps + [Step.wait(5)] {
    @play(step)
    var values = @values()
    values[:unit(:freeze_trip)] = @get("freeze.trip").sign()
    history.push(values)
  }

  history
}

test "after a rewind, the same commands give the same readings, but for a trip's number" (
  setup: [Step; 6],
  trial: [Step; 8],
  is_freezing: Bool,
) {
  var unit = if is_freezing { with_coils(outdoor: -50, heating: 0, cooling: 0) } else { Unit.new() }
  for step in setup { unit.play(step) }
  marked = unit
  first = unit.record(trial)
  if unit.trip() is not none { unit.reset(unit.run_to_warm_trip()) }

  unit.rewind(marked)
  expect unit.values() == marked.values()
  expect unit.record(trial) == first
}

test "days of the worst weather and crowds stay within what the sensors can read" {
  var unit = Unit.new()
  (extreme, fan) = (each(Extreme.lowest, Extreme.highest), each(0, 100))
  for point in points.all { unit.command(point, extreme) }
  unit.command(:unit(:outdoor_temp), :released)
  unit.set("fan.speed", fan)
  unit.set("office.damper", 100)
  for _ in 0..4 * 6 {
    unit.run_minutes(4 * 60)
    unit.expect_rules_hold()
  }
}
