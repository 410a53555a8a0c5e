// What the rooms ask for, and what the unit chooses to do for them. The helpers that aren't here
// are in unit.tests.
import ./thermostat { Need }

fn after_cooling_with(outdoor: Int) -> Unit {
  var unit = unit_with([("outdoor.temp", outdoor), ("server.target", 180)])
  unit.run_minutes(30)
  unit
}

fn at_noon_with(outdoor: Int, target: Int) -> Unit {
  var unit = unit_with([("outdoor.temp", outdoor)])
  unit.set_each("target", target)
  unit.run_minutes(4 * 60)
  unit
}

// ## Keeping the rooms comfortable

test "left alone, the unit keeps every room comfortable through a day of any season" {
  var unit = unit_with([("outdoor.mean", each(-50, 50, 140, 240))])
  for _ in 0..24 * 12 {
    unit.run_minutes(5)
    for temp in unit.get_each("temp") { expect (temp - 220).abs() <= 20 }
    for co2 in unit.get_each("co2") { expect co2 <= 1100 }
  }
}

test "a room follows its target, and the others keep theirs" {
  (moved, target) = (each(Room.all), each(200, 240))
  var unit = unit_with([("{moved.name}.target", target)])
  unit.run_minutes(110)
  for room in Room.all {
    expect (unit.get("{room.name}.temp") - unit.get("{room.name}.target")).abs() <= 6
  }
}

test "a room answers a new target at once, even one that's a tenth of a degree away" {
  (outdoor, shift, need) = each((300, -1, Need.cooling), (-200, 1, Need.heating))
  var unit = at_noon_with(outdoor, target: 220)
  for _ in 0..3600 {
    unit.run(1)
    var changed = copy unit
    changed.set("corner.target", 220 + shift)
    expect changed.demand(:corner).of(need) > unit.demand(:corner).of(need)
  }
}

test "air that's chilled for one room is reheated for another" {
  var unit = unit_with([("outdoor.temp", 280), ("server.target", 180), ("corner.target", 250)])
  unit.run_minutes(60)
  expect unit.get("cooling.valve") > 0 and unit.get("heating.valve") == 0
  expect unit.get("corner.reheat") > 0 and unit.get("server.reheat") == 0
  expect (unit.get("supply.temp") - unit.get("supply.target")).abs() <= 5
}

// ## The fan, and the room that drives it

test "a starved room drives the fan to full speed, until it gets its air back" {
  var unit = unit_with([("server.damper", 1)])
  unit.run_minutes(30)
  expect unit.effort() == :driven_by(Driver { room: :server, need: :cooling, level: 100 })
  expect unit.get("fan.speed") == 100

  unit.overrides = Overrides.new()
  unit.run_minutes(60)
  expect unit.get("fan.speed") < 80
}

test "no room drives the unit while all are satisfied" {
  var unit = Unit.new()
  unit.run(1)
  expect unit.effort() == :satisfied
}

test "a room's demand is what `why` gives for it, whichever need that's for" {
  (label, value, need) = each(
    ("corner.target", 200, Need.cooling),
    ("corner.target", 240, Need.heating),
    ("corner.people", 14, Need.fresh_air),
  )

  var unit = unit_with([(label, value)])
  unit.run_minutes(10)
  expect unit.effort()
    == :driven_by(Driver { room: :corner, need, level: unit.get("corner.demand") })
}

test "with nothing asked of it, the fan runs at 30% and the dampers are 20% open" {
  var unit = Unit.new()
  for _ in 0..30 {
    unit.set_rooms("target", unit.get_each("temp"))
    unit.run(1)
  }

  expect unit.get("fan.speed") == 30
  expect unit.get_each("damper").min() == 20
}

test "a stopped fan shuts the intake and the coil that was working, until it runs again" {
  (outdoor, coil) = each((170, "cooling.valve"), (-300, "heating.valve"))
  var unit = unit_with([("outdoor.temp", outdoor), ("meeting.people", 20)])
  if coil == "cooling.valve" { unit.set("server.target", 180) }
  unit.run_minutes(30)
  expect unit.get("outdoor.damper") > 10 and unit.get(coil) > 0

  unit.set("fan.speed", 0)
  unit.run_minutes(3)
  for _ in 0..60 {
    unit.run(1)
    for label in ["outdoor.damper", "heating.valve", "cooling.valve", "outdoor.free_cooling"] {
      expect unit.get(label) == 0
    }
  }

  unit.release("fan.speed")
  unit.run_minutes(3)
  expect unit.get("freeze.trip") == 0 and unit.get("outdoor.damper") > 10 and unit.get(coil) > 0
}

// ## Rooms that are shut off

test "a hot room that's shut off doesn't drive the unit, until it's released" {
  var unit = unit_with([("outdoor.temp", 50), ("server.damper", 0)])
  unit.run_minutes(120)
  expect unit.get("server.demand") == 0 and unit.get("server.temp") > 250
  expect unit.effort() is not :driven_by(Driver { room: :server, .. })
  expect unit.get("fan.speed") < 70 and unit.get("supply.target") > 180

  unit.release("server.damper")
  expect unit.effort() == :driven_by(Driver { room: :server, need: :cooling, level: 100 })
  unit.run_minutes(60)
  expect 217 <= unit.get("server.temp") <= 223
}

test "a room whose damper is held at 1 still drives the unit" {
  var unit = unit_with([("outdoor.temp", 50), ("server.damper", 1)])
  unit.run_minutes(120)
  expect unit.effort() == :driven_by(Driver { room: :server, need: :cooling, level: 100 })
  expect unit.get("fan.speed") == 100
}

test "a stale room that's shut off asks for no fresh air, until it's released" {
  var unit = unit_with([("meeting.people", 20), ("meeting.damper", 0)])
  unit.run_minutes(60)
  expect unit.get("meeting.co2") > 3000 and unit.get("meeting.demand") == 0
  expect unit.effort() is not :driven_by(Driver { room: :meeting, .. })

  unit.set_each("damper", 0)
  unit.run(100)
  expect unit.get_each("demand") == [0, 0, 0, 0, 0] and unit.effort() == :fan_stopped

  unit.release("meeting.damper")
  expect unit.get("meeting.demand") == 100
  unit.run_minutes(1)
  expect unit.get("fan.speed") == 100
}

test "a room asks for heat until its damper is both set to 0 and reads 0" {
  var unit = unit_with([("corner.target", 280)])
  expect unit.get("corner.damper") == 0 and unit.get("corner.demand") == 100
  unit.run(100)

  unit.set("corner.damper", 0)
  unit.run(99)
  expect unit.get("corner.damper") == 1 and unit.get("corner.demand") == 100
  unit.run(1)
  expect unit.get("corner.demand") == 0 and unit.get("corner.reheat") == 100
  unit.run(100)
  expect unit.get("corner.reheat") == 0

  unit.set("corner.reheat", 40)
  unit.run(100)
  expect unit.get("corner.reheat") == 40

  unit.set("corner.damper", 1)
  expect unit.get("corner.damper") == 0 and unit.get("corner.demand") == 100
}

test "nothing that's set in a room that's shut off shows outside it while the fan runs" {
  (room, extreme) = (each(Room.all), each(Extreme.lowest, Extreme.highest))
  var usual = unit_with([("outdoor.temp", each(-100, 50, 300)), ("{room.name}.damper", 0)])
  var changed = copy usual
  for point in [RoomPoint.target, :co2_limit, :people, :reheat] {
    changed.command(:room(room, point), extreme)
  }

  usual.run_minutes(10)
  changed.run_minutes(10)
  for point in points.all {
    if point is :room(owner, _) and owner == room { continue }
    expect changed.value(point) == usual.value(point)
  }
}

// ## Rooms that are past their targets

test "outdoor air isn't chosen for rooms that are all too cold after their targets are raised" {
  var unit = at_noon_with(outdoor: 50, target: 170)
  unit.set_each("target", 190)
  expect unit.get("outdoor.free_cooling") == 0
  for _ in 0..3600 {
    unit.run(1)
    if unit.get_each("temp").all(temp => temp <= 185) {
      expect unit.get("outdoor.free_cooling") == 0
    }
  }

  for temp in unit.get_each("temp") { expect 186 <= temp <= 194 }
}

test "rooms that are too warm after their targets are lowered aren't heated" {
  var unit = at_noon_with(outdoor: -100, target: 260)
  unit.set_each("target", 245)
  expect unit.effort() is not :driven_by(Driver { need: :heating, .. })
  for _ in 0..3600 {
    (temps, valves) = (unit.get_each("temp"), unit.get_each("reheat"))
    unit.run(1)
    for at, valve in unit.get_each("reheat") {
      if temps[at] >= 250 { expect valve == 0 or valve < valves[at] }
    }
  }

  for temp in unit.get_each("temp") { expect 241 <= temp <= 249 }
}

test "a room that a crowd has left isn't cooled on and on, and settles smoothly" {
  var unit = unit_with([("meeting.people", 30)]), jumps = 0
  unit.run_minutes(4 * 60)
  unit.set("meeting.people", 0)
  for _ in 0..2 * 3600 {
    before = unit.get("meeting.demand")
    unit.run(1)
    if (unit.get("meeting.demand") - before).abs() > 5 { jumps += 1 }
    expect unit.get("meeting.temp") > 215 or unit.demand(:meeting).cooling == 0
  }

  expect jumps <= 10 and 217 <= unit.get("meeting.temp") <= 223
}

test "a room stops asking as soon as a release leaves it past its target" {
  (outdoor, target, need) = each((300, 200, Need.cooling), (-200, 240, Need.heating))
  var unit = at_noon_with(outdoor, target)
  expect unit.demand(:corner).of(need) > 20
  unit.release("corner.target")
  expect unit.demand(:corner).of(need) == 0
}

test "a room that's just past its target goes on asking for what holds it there" {
  (outdoor, past, need) = each((300, -2, Need.cooling), (-200, 2, Need.heating))
  var unit = at_noon_with(outdoor, target: 220)
  before = unit.demand(:corner).of(need)
  unit.set("corner.target", unit.get("corner.temp") - past)
  expect unit.demand(:corner).of(need) > before / 2
}

test "rooms that are left half a degree from their targets settle without flicking" {
  (outdoor, shift) = (each(-100, 50, 300), each(-10, -5, 5, 10))
  var unit = at_noon_with(outdoor, target: 220), flicks = [0; building.room_count]
  unit.set_each("target", 220 + shift)
  need = if shift > 0 { Need.cooling } else { Need.heating }
  for _ in 0..3600 {
    before = building.per_room(room => unit.demand(room).of(need))
    unit.run(1)
    for at, room in Room.all {
      after = unit.demand(room).of(need)
      expect (after - before[at]).abs() <= 5
      is_at_edge = 4 <= (unit.value(:room(room, :temp)) - 220 - shift).abs() <= 6
      if is_at_edge and (after == 0) != (before[at] == 0) { flicks[at] += 1 }
    }
  }

  for count in flicks { expect count <= 3 }
  for temp in unit.get_each("temp") { expect (temp - 220 - shift).abs() <= 4 }
}

test "a room half a degree warm that needs under a percent of heat doesn't flick" {
  var unit = unit_with([("outdoor.temp", -122), ("corner.people", 15)]), starts = 0
  unit.set_rooms("target", [200, 202, 201, 201, 203])
  unit.run_minutes(10 * 60)
  unit.set("corner.people", 0)
  unit.set_each("target", 198)
  for _ in 0..15 * 60 {
    before = unit.demand(:server).heating
    unit.run(1)
    if before == 0 and unit.demand(:server).heating > 0 { starts += 1 }
  }

  expect starts <= 1
}

// ## Ventilation

test "a stale room gets more outdoor air, even on a hot day" {
  var unit = unit_with([("outdoor.temp", 320), ("office.people", 0), ("lobby.people", 0)])
  unit.run_minutes(30)
  expect unit.get("outdoor.damper") == 10
  unit.set("meeting.people", 12)
  unit.run_minutes(30)
  expect unit.get("outdoor.damper") > 40 and unit.get("meeting.co2") < 1000
}

test "a room's CO₂ limit decides how stale it gets" {
  limit = each(750, 1200, 1600, 2000)
  var unit = unit_with([("outdoor.temp", 300), ("office.people", 40)])
  unit.set_each("co2_limit", 2000)
  unit.set("office.co2_limit", limit)
  unit.run_minutes(120)
  expect limit - 300 < unit.get("office.co2") <= limit
}

test "ventilation gives way to keep the mixed air at 7 °C" {
  var unit = unit_with([("outdoor.temp", -250), ("meeting.people", 50)])
  unit.run_minutes(60)
  expect unit.get("meeting.co2") > 1000 and 70 <= unit.get("mixed.temp") <= 75
}

// ## Cooling with outdoor air

test "cold outdoor air does all of the cooling" {
  unit = after_cooling_with(50)
  expect unit.get("outdoor.free_cooling") == 1 and 30 < unit.get("outdoor.damper") < 70
  expect unit.get("cooling.valve") == 0 and unit.get("heating.valve") == 0
}

test "mild outdoor air does what it can, and the coil does the rest" {
  unit = after_cooling_with(170)
  expect unit.get("outdoor.free_cooling") == 1 and unit.get("outdoor.damper") == 100
  expect unit.get("cooling.valve") > 0
}

test "outdoor air is chosen once it shows over a degree cooler than the return air" {
  var unit = after_cooling_with(170)
  unit.set("outdoor.temp", unit.get("return.temp") - 10)
  expect unit.get("outdoor.free_cooling") == 0

  // It's phased in, and counts as chosen once that passes the tenth that ventilation takes.
  unit.set("outdoor.temp", unit.get("return.temp") - 12)
  expect unit.get("outdoor.free_cooling") == 0
  unit.set("outdoor.temp", unit.get("return.temp") - 13)
  expect unit.get("outdoor.free_cooling") == 1
}

test "outdoor air is given up as soon as it's no cooler than the building" {
  var unit = after_cooling_with(170)
  unit.set("outdoor.temp", 260)
  expect unit.get("outdoor.free_cooling") == 0
  unit.run_minutes(2)
  expect unit.get("outdoor.damper") == 10 and unit.get("cooling.valve") > 0
}

test "cool outdoor air isn't chosen when every room wants heat" {
  var unit = unit_with([("outdoor.temp", 100)])
  unit.set_each("target", 280)
  unit.run_minutes(5)
  expect unit.get("outdoor.free_cooling") == 0 and unit.get("outdoor.damper") == 10
}

test "outdoor.free_cooling gives the unit's own choice, even while the damper is overridden" {
  (outdoor, damper, choice) = each((50, 0, 1), (300, 100, 0))
  var unit = after_cooling_with(outdoor)
  unit.set("outdoor.damper", damper)
  unit.run_minutes(2)
  expect unit.get("outdoor.damper") == damper and unit.get("outdoor.free_cooling") == choice
}

// ## The coils

test "the coil takes over if a caller shuts out the outdoor air" {
  var unit = after_cooling_with(50)
  unit.set("outdoor.damper", 0)
  unit.run_minutes(5)
  expect (unit.get("supply.temp") - unit.get("supply.target")).abs() <= 5
  expect unit.get("cooling.valve") > 0
}

test "in a hard frost, the cooling coil stays shut though the damper's steps are coarse" {
  var unit = unit_with([("outdoor.mean", -300), ("server.reheat", 100), ("server.target", 160)])
  unit.run_minutes(30)
  for _ in 0..1800 {
    unit.run(1)
    expect unit.get("outdoor.free_cooling") == 1 and unit.get("cooling.valve") == 0
    expect (unit.get("supply.temp") - unit.get("supply.target")).abs() <= 11
  }
}

test "one coil doesn't fight an override of the other" {
  (forced, other) = each(("heating.valve", "cooling.valve"), ("cooling.valve", "heating.valve"))
  var unit = after_cooling_with(50)
  unit.set(forced, 100)
  for _ in 0..5 * 60 {
    unit.run(1)
    expect unit.get(other) == 0
  }

  expect (unit.get("supply.temp") - unit.get("supply.target")).abs() > 20
}

test "the heating coil doesn't make up for a cooling valve that's forced open" {
  var unit = unit_with([("outdoor.temp", 0)])
  unit.run_until(30_000)
  unit.set("cooling.valve", 50)
  unit.run_until(30_300)
  expect 5 <= unit.get("heating.valve") <= 35 and unit.get("supply.temp") < 160
}

test "the cooling coil doesn't make up for a heating valve that's forced open" {
  var unit = Unit.new()
  unit.run_until(43_200)
  unit.set("heating.valve", 100)
  unit.run_until(43_500)
  expect 20 <= unit.get("cooling.valve") <= 40 and unit.get("supply.temp") > 185

  unit.release("heating.valve")
  unit.run_until(44_100)
  expect unit.get("heating.valve") == 0
  expect (unit.get("supply.temp") - unit.get("supply.target")).abs() <= 10
}

// What supply.temp would read if this valve were shut.
fn Unit.supply_without(self, valve: Str) -> Int {
  var positions = @equipment.positions
  if valve == "heating.valve" { positions.heating_valve = 0 } else { positions.cooling_valve = 0 }
  rooms = building.per_room(room => @spaces[Int(room)].air)
  thermometer(air.through_unit(rooms, @outdoor_air(), positions, @airflow()).supply.temperature)
}

test "a coil that's left alone opens only as far as the mixed air needs, wherever the other is" (
  conditions: Conditions,
  opening: Percent,
) {
  (forced, free, way) =
    each(("heating.valve", "cooling.valve", -1), ("cooling.valve", "heating.valve", 1))
  var unit = Unit.new()
  unit.set_conditions(conditions)
  unit.set(forced, opening)
  for _ in 0..600 {
    before = unit.get(free)
    overshoot = way * (unit.supply_without(forced) - unit.get("supply.target"))
    unit.run(1)
    if unit.trip() is not none { return }
    if overshoot >= 0 { expect unit.get(free) <= before }
    if overshoot > 4 { expect unit.get(free) == max(before - 1, 0) }
  }
}
