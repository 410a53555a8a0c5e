// The air on its way through the unit and the rooms. The helpers are in unit.tests.

// ## The supply air

test "air is mixed, then heated, then cooled" {
  var unit = unit_with([("outdoor.temp", 100), ("outdoor.damper", 50)])
  unit.set("heating.valve", 100)
  unit.set("cooling.valve", 0)
  unit.run_minutes(2)
  expect (2 * unit.get("mixed.temp") - unit.get("return.temp") - 100).abs() <= 1
  expect unit.get("supply.temp") > unit.get("mixed.temp") + 50

  unit.set("cooling.valve", 100)
  unit.run_minutes(2)
  expect 60 < unit.get("supply.temp") < unit.get("mixed.temp") - 50
}

test "the fan's speed, flow and pressure are a point on its curve" {
  var unit = unit_with([("fan.speed", each(40, 100))])
  unit.run_minutes(5)
  (speed, flow) = (F64(unit.get("fan.speed")) / 100.0, F64(unit.get("fan.flow")) / 1500.0)
  expect (F64(unit.get("fan.pressure")) - 750.0 * (speed * speed - flow * flow)).abs() <= 2.0
}

test "a full room with its damper shut gets warm and stale, and recovers when it opens" {
  var unit = unit_with([("meeting.people", 12), ("meeting.damper", 0), ("outdoor.damper", 100)])
  unit.run_minutes(60)
  expect 240 < unit.get("meeting.temp") < 280
  expect 2500 < unit.get("meeting.co2") < 3000
  expect unit.get("corner.co2") < 600

  unit.set("meeting.damper", 100)
  unit.run_minutes(60)
  expect unit.get("meeting.temp") < 240
  expect unit.get("meeting.co2") < 1000
}

// ## The return air

test "the return air is the rooms' air, by how much of it each one gets" {
  var unit = unit_with([("meeting.people", 30), ("meeting.target", 280), ("lobby.damper", 0)])
  unit.run_minutes(30)
  for reading in ["temp", "co2"] {
    carried = Room.all.sum(room => unit.get("{room.name}.{reading}") * unit.get("{room.name}.flow"))
    expect (unit.get("return.{reading}") - carried / unit.get("fan.flow")).abs() <= 2
  }
}

test "with every damper shut, the return air is an even mix of all five rooms" {
  var unit = unit_with([("outdoor.temp", 50)])
  unit.set_each("damper", 0)
  unit.run_until(36_000)
  expect (5 * unit.get("return.temp") - unit.get_each("temp").sum()).abs() <= 5
}

test "cold rooms that are shut off don't trip the unit when the fan stops" {
  var unit = unit_with([("outdoor.temp", -200)])
  for room in ["lobby", "office", "meeting", "corner"] { unit.set("{room}.damper", 0) }
  unit.run_until(115_200)
  unit.set("fan.speed", 0)
  unit.run_until(122_400)
  expect unit.get("freeze.trip") == 0
  expect unit.get("return.temp") == unit.get("server.temp")
  expect unit.get("return.co2") == unit.get("server.co2")

  unit.set("lobby.damper", 50)
  unit.run(1)
  expect (2 * unit.get("return.temp") - unit.get("lobby.temp") - unit.get("server.temp")).abs() <= 2
}

test "while any damper is open, the air in a room whose damper is shut shows nowhere else" (
  conditions: Conditions,
  dampers: PerRoom<Percent>,
  fan: Percent,
  room: Room,
) {
  var unit = Unit.new()
  unit.set_conditions(conditions)
  unit.set_rooms("damper", building.per_room(other => Int(dampers[Int(other)])))
  unit.set("{room.name}.damper", 0)
  unit.set("fan.speed", each(0, fan))
  unit.run_minutes(2)
  if unit.get_each("damper").sum() == 0 { return }

  var changed = copy unit
  changed.spaces[Int(room)].air = Air { temperature: -30.0, co2: 9000.0 }
  for point in points.all {
    if point is :room(owner, _) and owner == room { continue }
    expect changed.value(point) == unit.value(point)
  }
}

// ## Freeze protection

test "the freeze sensor feels the heating coil, and not the cooling coil" {
  var heated = with_coils(outdoor: 150, heating: 100, cooling: 0)
  heated.run_minutes(10)
  expect heated.get("freeze.temp") > 200
  expect (heated.get("freeze.temp") - heated.get("supply.temp")).abs() <= 1

  var cooled = with_coils(outdoor: 150, heating: 0, cooling: 100)
  cooled.run_minutes(10)
  expect cooled.get("freeze.temp") == 150 and cooled.get("supply.temp") < 100
}

test "the freeze sensor follows two thirds of a change in half a minute" {
  var unit = with_coils(outdoor: 200, heating: 0, cooling: 0)
  unit.run_minutes(10)
  unit.set("outdoor.temp", 100)
  unit.run(30)
  expect unit.get("freeze.temp") == 136
}

test "freezing air trips the unit, even if the cooling coil would warm it" {
  var unit = with_coils(outdoor: 40, heating: 0, cooling: 100)
  unit.run_minutes(10)
  unit.set("outdoor.temp", 0)
  expect unit.get("supply.temp") > 40
  unit.run_minutes(1)
  expect unit.get("freeze.trip") == 1
}

test "the unit trips at 3 °C, and not above it" {
  (outdoor, trip) = each((31, 0), (30, 1))
  var unit = with_coils(outdoor, heating: 0, cooling: 0)
  unit.run_minutes(20)
  expect unit.get("freeze.trip") == trip
}

test "left alone, the unit doesn't trip in a hard winter, however stale the rooms get" {
  var unit = unit_with([("outdoor.mean", each(-100, -250)), ("meeting.people", 50)])
  unit.run_minutes(24 * 60)
  expect unit.get("freeze.trip") == 0
}

test "a trip holds through days of warm weather, and the rooms recover after a reset" {
  var unit = unit_with([("outdoor.temp", -250), ("outdoor.damper", 100), ("fan.speed", 100)])
  unit.run_minutes(5)
  expect unit.get("freeze.trip") == 1

  unit.set("outdoor.temp", 150)
  unit.run_minutes(48 * 60)
  expect unit.get("freeze.trip") == 1 and unit.get("fan.flow") == 0
  expect unit.get("server.temp") > 300

  unit.overrides = Overrides.new()
  unit.reset(1)
  unit.run_minutes(5 * 60)
  expect unit.get("freeze.trip") == 0
  for temp in unit.get_each("temp") { expect (temp - 220).abs() <= 10 }
}

test "a reset is refused until the heating coil has warmed the sensor" {
  var unit = unit_with([("outdoor.temp", -400), ("outdoor.damper", 100)])
  while unit.trip() is none { unit.run(1) }
  expect unit.reset(1) fails :still_cold
  unit.run(10)
  unit.reset(1)
  expect unit.trip() is none
}

test "each trip has the next number, and a reset goes by what the sensor shows" {
  var unit = with_coils(outdoor: -50, heating: 0, cooling: 0)
  for trip in 1..=20 {
    while unit.get("freeze.trip") == 0 { unit.run(1) }
    expect unit.get("freeze.trip") == trip
    while unit.get("freeze.temp") < 70 {
      expect unit.reset(trip) fails :still_cold
      unit.run(1)
    }

    expect unit.reset(trip - 1) fails :wrong_trip
    unit.reset(trip)
  }
}
