test "a room gets air exactly when the fan runs and its damper is open" (
  fan: Percent,
  dampers: PerRoom<Percent>,
) {
  for at, flow in divide(fan, dampers).rooms {
    expect if fan > 0 and dampers[at] > 0 { flow > 0.0 } else { flow == 0.0 }
  }
}

test "opening one damper takes air from the other rooms" (
  fan: Percent,
  dampers: PerRoom<Percent>,
  opened: Room,
) {
  if fan == 0 or dampers[Int(opened)] == 100 { return }
  var wider = dampers
  wider[Int(opened)] += 1
  (before, after) = (divide(fan, dampers), divide(fan, wider))

  expect after.total() > before.total() and after.pressure < before.pressure
  for at, damper in dampers {
    if at == Int(opened) {
      expect after.rooms[at] > before.rooms[at]
    } else if damper > 0 {
      expect after.rooms[at] < before.rooms[at]
    }
  }
}

test "the rooms' air adds up to a point on the fan's curve" (
  fan: Percent,
  dampers: PerRoom<Percent>,
) {
  airflow = divide(fan, dampers)
  on_curve = 750.0 * ((F64(fan) / 100.0).powi(2) - (airflow.total() / 1500.0).powi(2))
  expect (airflow.pressure - on_curve).abs() < 1e-9
}

test "the fan can fill any one duct, but not all of them" {
  room = each(Room.all)
  alone = building.per_room<Percent>(other => if other == room { 100 } else { 0 })
  expect divide(100, alone).rooms[Int(room)] > room.design_flow
  expect divide(100, [100; building.room_count]).rooms[Int(room)] < room.design_flow
}
