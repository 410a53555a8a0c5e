// These tests run the whole simulation, and look at it through its points.
fn point_named(label: Str) -> Point { points.find(label) else panic("there's no {label}") }

fn Unit.get(self, label: Str) -> Int { @value(point_named(label)) }

fn Unit.set(edit self, label: Str, value: Int) { @overrides.set(point_named(label), value) }

fn Unit.run_minutes(edit self, minutes: Int) { @run(60 * minutes) }

fn unit_with(settings: [(Str, Int)]) -> Unit {
  var unit = Unit.new()
  for (label, value) in settings { unit.set(label, value) }
  unit
}

test "a full room with its damper shut gets warm and stale, and recovers when it opens" {
  var unit = unit_with([("meeting.people", 12), ("meeting.damper", 0), ("outdoor.damper", 100)])
  unit.run_minutes(60)
  expect 240 < unit.get("meeting.temp") < 280
  expect 2500 < unit.get("meeting.co2") < 3000
  expect unit.get("corner.co2") < 600

  unit.set("meeting.damper", 100)
  unit.run_minutes(60)
  expect unit.get("meeting.temp") < 240
  expect unit.get("meeting.co2") < 1000
}

test "air is mixed, then heated, then cooled" {
  var unit = unit_with([("outdoor.temp", 100), ("outdoor.damper", 50)])
  unit.set("heating.valve", 100)
  unit.set("cooling.valve", 0)
  unit.run_minutes(2)
  expect (2 * unit.get("mixed.temp") - unit.get("return.temp") - 100).abs() <= 1
  expect unit.get("supply.temp") > unit.get("mixed.temp") + 50

  unit.set("cooling.valve", 100)
  unit.run_minutes(2)
  expect 60 < unit.get("supply.temp") < unit.get("mixed.temp") - 50
}
