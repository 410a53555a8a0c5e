// These tests run the whole simulation, and look at it through its points. The tests of unit_air,
// unit_control and unit_rules share the helpers at the top.

// ## Reading and setting points

fn point_named(label: Str) -> Point { points.find(label) else panic("there's no {label}") }

fn Unit.get(self, label: Str) -> Int { @value(point_named(label)) }

fn Unit.set(edit self, label: Str, value: Int) { @overrides.set(point_named(label), value) }

fn Unit.release(edit self, label: Str) { @overrides.release(point_named(label)) }

fn Unit.get_each(self, point: Str) -> List<Int> {
  Room.all.map(room => @get("{room.name}.{point}"))
}

fn Unit.set_each(edit self, point: Str, value: Int) {
  for room in Room.all { @set("{room.name}.{point}", value) }
}

// Gives each room its own value, in the rooms' order.
fn Unit.set_rooms(edit self, point: Str, values: [Int]) {
  for at, room in Room.all { @set("{room.name}.{point}", values[at]) }
}

type Extreme = lowest | highest | released

fn Unit.command(edit self, point: Point, extreme: Extreme) {
  range = point.range() else return
  match extreme {
    :lowest => @overrides.set(point, range.low)
    :highest => @overrides.set(point, range.high)
    :released => @overrides.release(point)
  }
}

// ## Running

fn Unit.run_minutes(edit self, minutes: Int) { @run(60 * minutes) }

fn Unit.run_until(edit self, time: Int) { @run(time - @seconds) }

// Runs until the unit trips, and then until the trip can be reset. Returns its number.
fn Unit.run_to_warm_trip(edit self) -> Int {
  while @get("freeze.trip") == 0 or @get("freeze.temp") < 70 { @run(1) }
  @get("freeze.trip")
}

fn unit_with(settings: [(Str, Int)]) -> Unit {
  var unit = Unit.new()
  for (label, value) in settings { unit.set(label, value) }
  unit
}

fn with_coils(outdoor: Int, heating: Int, cooling: Int) -> Unit {
  unit_with([
    ("outdoor.temp", outdoor),
    ("outdoor.damper", 100),
    ("fan.speed", 100),
    ("heating.valve", heating),
    ("cooling.valve", cooling),
  ])
}

// ## Drawn conditions

type Weather = Int where -400 <= it <= 500
type Target = Int where 160 <= it <= 280
type People = Int where 0 <= it <= 50
type Co2Limit = Int where 750 <= it <= 2000
type Chill = Int where 0 <= it <= 70

// Outdoor air that's only a little cooler than the rooms moves the damper the most.
type Outdoors = mean(Weather) | held(Weather) | below_return(Chill)

data RoomSettings { target: Target?, people: People?, co2_limit: Co2Limit? }

// All that a caller can set without overriding any equipment.
data Conditions { outdoors: Outdoors, rooms: PerRoom<RoomSettings> }

fn Unit.set_conditions(edit self, conditions: Conditions) {
  @overrides = Overrides.new()
  match conditions.outdoors {
    :mean(mean) => @set("outdoor.mean", mean)
    :held(temp) => @set("outdoor.temp", temp)
    :below_return(chill) => @set("outdoor.temp", @get("return.temp") - chill)
  }

  for at, room in Room.all {
    settings = conditions.rooms[at]
    if settings.target is some(target) { @set("{room.name}.target", target) }
    if settings.people is some(people) { @set("{room.name}.people", people) }
    if settings.co2_limit is some(limit) { @set("{room.name}.co2_limit", limit) }
  }
}

// ## Overrides

fn settable_points() -> List<Point> { points.all.filter(point => point.range() is not none) }

test "any point that can be set gets to its value, and is given back when it's released" {
  (point, is_low) = (each(settable_points()), each(true, false))
  range = point.range() else panic("it can be set")
  value = if is_low { range.low + 7 } else { range.high - 7 }
  var unit = Unit.new()
  unit.overrides.set(point, value)
  unit.run(100)
  expect unit.value(point) == value

  unit.overrides.release(point)
  unit.run(10)
  expect unit.value(point) != value
}

test "setting or releasing one point leaves the other overrides alone" {
  point = each(settable_points())
  var unit = Unit.new()
  for other in settable_points() { unit.command(other, :lowest) }
  unit.command(point, each(Extreme.highest, Extreme.released))
  for other in settable_points() {
    if other != point { expect unit.overrides.get(other) == other.range()?.low }
  }
}

test "every damper and valve moves one percent a second" {
  label = each("outdoor.damper", "heating.valve", "cooling.valve", "lobby.damper", "lobby.reheat")
  var unit = unit_with([(label, 100)])
  unit.run(40)
  expect unit.get(label) == 40
  unit.set(label, 0)
  unit.run(15)
  expect unit.get(label) == 25
}

test "reheat that's forced on warms its own room" {
  room = each(Room.all)
  var usual = Unit.new(), forced = unit_with([("{room.name}.reheat", 100)])
  usual.run_minutes(15)
  forced.run_minutes(15)
  expect forced.get("{room.name}.temp") > usual.get("{room.name}.temp") + 10
  for other in Room.all {
    if other != room { expect forced.get("{other.name}.reheat") < 50 }
  }
}

test "a room whose reheat is forced off isn't warmed, however much it asks" {
  var unit = unit_with([("corner.target", 280), ("corner.reheat", 0)])
  unit.run_minutes(30)
  expect unit.get("corner.demand") == 100 and unit.get("corner.temp") < 225
}

test "the intake and the coils can still be overridden while the fan is stopped" {
  label = each("outdoor.damper", "heating.valve", "cooling.valve")
  var unit = unit_with([("fan.speed", 0), (label, 40)])
  unit.run_minutes(2)
  expect unit.get(label) == 40
}

test "an override that a trip outranks takes effect after the reset" {
  var unit = with_coils(outdoor: -50, heating: 0, cooling: 0)
  while unit.trip() is none { unit.run(1) }
  unit.set("outdoor.temp", 150)
  unit.set("cooling.valve", 60)
  unit.set("lobby.damper", 77)
  unit.run(100)
  expect unit.get("cooling.valve") == 0 and unit.get("lobby.damper") == 77

  unit.reset(1)
  unit.run(100)
  expect unit.get("cooling.valve") == 60 and unit.get("heating.valve") == 0
}

// ## Rewinding

test "a rewind waits for a later trip's reset, and doesn't free its number" {
  var unit = with_coils(outdoor: -50, heating: 0, cooling: 0)
  marked = unit
  for trip in 1..=3 {
    expect unit.run_to_warm_trip() == trip
    before = unit.values()
    expect unit.rewind(marked) fails :cannot_rewind
    expect unit.reset(trip - 1) fails :wrong_trip
    expect unit.values() == before

    unit.reset(trip)
    unit.rewind(marked)
    expect unit.values() == marked.values()
  }
}

test "a rewind stays in the marked trip, or brings it back, but doesn't swap another for it" {
  var unit = with_coils(outdoor: -50, heating: 0, cooling: 0)
  expect unit.run_to_warm_trip() == 1
  marked = unit
  unit.run_minutes(1)
  unit.rewind(marked)
  expect unit.values() == marked.values()

  for trip in 2..=3 {
    unit.reset(1)
    expect unit.run_to_warm_trip() == trip
    expect unit.rewind(marked) fails :cannot_rewind
    unit.reset(trip)
    unit.rewind(marked)
    expect unit.values() == marked.values()
  }
}

// ## Weather and people

test "every day has the same weather and people" {
  var unit = Unit.new()
  unit.run_minutes(24 * 60)
  for _ in 0..24 {
    first_day = Unit { usual_speed: 1, seconds: unit.seconds % (24 * 3600) }
    expect unit.hour() == first_day.hour()
    for label in ["outdoor.temp", "lobby.people", "office.people", "meeting.people"] {
      expect unit.get(label) == first_day.get(label)
    }

    unit.run_minutes(60)
  }
}
