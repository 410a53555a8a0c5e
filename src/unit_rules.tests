// Tries the rules in NOTES.md through whole days, and for drawn weather and commands. The helpers
// that aren't here are in unit.tests.

// ## Holding steady

fn is_meant_to_be_steady(point: Point) -> Bool {
  point is :unit(:fan_speed | :outdoor_damper | :heating_valve | :cooling_valve | :free_cooling)
    or point is :room(_, :demand | :damper | :reheat)
}

// A point turns when it moves the opposite way to its last move. `turns` has the recent times.
data Track { point: Point, value: Int, way: Int = 0, turns: List<Int> = [] }

// Reads the points every second, and names the first to turn over 20 times in ten minutes.
fn Unit.first_flick_before(edit self, time: Int) -> Text? {
  var tracks =
    points.all.filter(is_meant_to_be_steady).map(point => Track { point, value: @value(point) })
  while @seconds < time {
    @run(1)
    for edit track in tracks {
      value = @value(track.point)
      way = (value - track.value).sign()
      if way == 0 { continue }
      if way == -track.way { track.turns.push(@seconds) }
      track.value = value
      track.way = way
      track.turns.retain(at => at >= @seconds - 600)
      if track.turns.size > 20 { return "{track.point.label()} at {@seconds}" }
    }
  }

  none
}

fn Unit.expect_steady_until(edit self, time: Int) {
  flick = @first_flick_before(time)
  expect flick is none
}

test "left alone, the unit holds steady through a day of any season" {
  var unit = unit_with([("outdoor.mean", each(-50, 50, 140, 240))])
  unit.run_until(32_400)
  unit.expect_steady_until(115_200)
}

test "free cooling holds steady when it takes about as much air as ventilation" {
  var unit = unit_with([("outdoor.temp", 50), ("lobby.target", 240), ("office.people", 2)])
  unit.run_until(48_600)
  unit.expect_steady_until(49_200)
}

test "the unit holds steady in a frost, with the rooms at different targets" {
  var unit = unit_with([
    ("outdoor.temp", -82),
    ("lobby.target", 221),
    ("meeting.target", 214),
    ("server.target", 191),
  ])
  unit.run_until(32_400)
  unit.expect_steady_until(50_400)
}

test "a room at its target doesn't flick between asking and not" {
  var unit = unit_with([("outdoor.temp", 210), ("meeting.target", 180)])
  unit.run_until(39_000)
  unit.expect_steady_until(39_600)
  expect 217 <= unit.get("server.temp") <= 223

  unit = unit_with([("outdoor.mean", -60), ("lobby.target", 240), ("corner.people", 2)])
  unit.run_until(53_400)
  unit.expect_steady_until(57_000)
}

test "the outdoor damper holds steady while the return air and the call for cooling both rise" {
  var unit = unit_with([("outdoor.temp", 204), ("lobby.people", 1), ("office.people", 3)])
  unit.set("meeting.people", 3)
  unit.set_rooms("target", [220, 279, 268, 247, 253])
  unit.expect_steady_until(32_400)
}

test "the outdoor damper holds steady while free cooling is being phased in" {
  var unit = unit_with([
    ("outdoor.temp", 197),
    ("lobby.people", 8),
    ("corner.target", 241),
    ("server.target", 224),
  ])
  unit.expect_steady_until(34_200)
}

test "the outdoor damper holds steady while ventilation gives way to a frost" {
  var unit = unit_with([
    ("outdoor.temp", -386),
    ("lobby.people", 31),
    ("office.people", 44),
    ("server.people", 45),
  ])
  unit.expect_steady_until(34_200)
}

test "the heating coil holds steady while the mixed air is just below the supply target" {
  var unit = unit_with([("outdoor.temp", 169), ("lobby.people", 0), ("meeting.people", 11)])
  unit.set_rooms("target", [236, 237, 225, 226, 234])
  unit.expect_steady_until(32_400)
}

test "the cooling coil doesn't chase the outdoor damper's steps in a hard frost" {
  var unit = unit_with([("outdoor.temp", 229), ("lobby.people", 7)])
  unit.set_each("target", 280)
  unit.run_minutes(60)

  unit.set("outdoor.temp", -360)
  unit.release("lobby.people")
  unit.set_rooms("target", [257, 258, 250, 264, 219])
  unit.expect_steady_until(34_200)
}

type Hour = Int where 0 <= it <= 23

test "the unit holds steady after any change of weather, targets, people and limits" (
  start: Hour,
  changes: [Conditions; 2],
) {
  var unit = Unit { usual_speed: 1, seconds: start * 3600 }
  for conditions in changes {
    unit.set_conditions(conditions)
    unit.expect_steady_until(unit.seconds + 3600)
  }
}

// ## Any commands at all

type Minutes = Int where 0 <= it <= 5
type Step = command(Point, Extreme) | shut_every_damper | reset | wait(Minutes)

fn Unit.play(edit self, step: Step) {
  match step {
    :command(point, extreme) => @command(point, extreme)
    :shut_every_damper => @set_each("damper", 0)
    :reset => @reset(@get("freeze.trip")) catch :still_cold {}
    :wait(minutes) => @run_minutes(minutes)
  }
}

fn Unit.expect_rules_hold(self) {
  for point in points.all { _ = @value(point) }

  expect @get("fan.flow") == @get_each("flow").sum()
  expect @get("fan.speed") == 0 or @get_each("damper").any(damper => damper > 0)
  expect @get("freeze.temp") > 30 or @get("freeze.trip") > 0
  expect @get("freeze.trip") == 0 or (@get("fan.flow") == 0 and @get("outdoor.damper") == 0)
  expect @get("outdoor.free_cooling") == 0 or @get("outdoor.temp") < @get("return.temp") - 10
  for room in Room.all {
    expect @get("{room.name}.co2") >= 420
    if @effort() is :driven_by(driver) { expect @get("{room.name}.demand") <= driver.level }
  }
}

// Returns what the points read after each step, with 1 for any trip's number.
fn Unit.record(edit self, steps: [Step]) -> List<Values> {
  var history = List<Values>()
  for step in steps + [Step.wait(5)] {
    @play(step)
    var values = @values()
    values[:unit(:freeze_trip)] = @get("freeze.trip").sign()
    history.push(values)
  }

  history
}

test "the points obey the rules, whatever is commanded" (steps: List<Step>) {
  var unit = Unit.new()
  for step in steps {
    unit.play(step)
    unit.expect_rules_hold()
  }
}

test "after a rewind, the same commands give the same readings, but for a trip's number" (
  setup: [Step; 6],
  trial: [Step; 8],
  is_freezing: Bool,
) {
  var unit = if is_freezing { with_coils(outdoor: -50, heating: 0, cooling: 0) } else { Unit.new() }
  for step in setup { unit.play(step) }
  marked = unit
  first = unit.record(trial)
  if unit.trip() is not none { unit.reset(unit.run_to_warm_trip()) }

  unit.rewind(marked)
  expect unit.values() == marked.values()
  expect unit.record(trial) == first
}

test "days of the worst weather and crowds stay within what the sensors can read" {
  var unit = Unit.new()
  (extreme, fan) = (each(Extreme.lowest, Extreme.highest), each(0, 100))
  for point in points.all { unit.command(point, extreme) }
  unit.command(:unit(:outdoor_temp), :released)
  unit.set("fan.speed", fan)
  unit.set("office.damper", 100)
  for _ in 0..4 * 6 {
    unit.run_minutes(4 * 60)
    unit.expect_rules_hold()
  }
}
