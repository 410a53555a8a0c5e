fn Equipment.move_for(edit self, seconds: Int, wanted: Positions) {
  for _ in 0..seconds { @move_toward(wanted) }
}

test "a damper takes 100 seconds to open, and the fan 50 to reach full speed" {
  var equipment = Equipment.new()
  wanted = Positions { fan: 100, room_dampers: [100, 0, 0, 0, 0] }
  equipment.move_for(50, wanted)
  expect equipment.positions == Positions { fan: 100, room_dampers: [50, 0, 0, 0, 0] }
  equipment.move_for(50, wanted)
  expect equipment.positions == wanted
}

test "the fan stops as the last damper shuts, and starts again when one opens" {
  var equipment = Equipment.new()
  equipment.move_for(100, Positions { fan: 100, room_dampers: [3, 10, 0, 0, 0] })
  equipment.move_for(9, Positions { fan: 100 })
  expect equipment.positions.fan == 100
  equipment.move_for(1, Positions { fan: 100 })
  expect equipment.positions.fan == 0
  equipment.move_for(1, Positions { fan: 100, room_dampers: [0, 0, 0, 0, 50] })
  expect equipment.positions.fan == 2
}

test "a trip can't be reset until the coil has warmed, or by an earlier trip's number" {
  var equipment = Equipment.new()
  equipment.sense_freezing(31)
  expect equipment.trip is none
  equipment.sense_freezing(30)
  expect equipment.reset(1, freeze_temp: 69) fails :still_cold
  equipment.reset(1, freeze_temp: 70)
  equipment.sense_freezing(-50)
  expect equipment.reset(1, freeze_temp: 200) fails :wrong_trip
  expect equipment.trip == 2
}
