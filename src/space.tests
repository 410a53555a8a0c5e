const neutral = Air { temperature: 22.0, co2: 420.0 }

const calm = Influences {
  outdoor: neutral,
  sun: 0.0,
  people: 0,
  supply: neutral,
  flow: 0.0,
  reheat_valve: 0,
}

fn after_hours(hours: Int, room: Room, influences: Influences) -> Air {
  var space = Space {}
  for _ in 0..hours * 3600 { space.step(room, influences) }
  space.air
}

test "a room settles where what comes in balances what goes out" {
  supply = Air { temperature: 14.0, co2: 600.0 }
  settled = after_hours(100, :meeting, Influences { ..calm, people: 10, supply, flow: 200.0 })

  // 100 W + 70 W/K × (36 - t) + 40 W/K × (22 - t) + 240 W/K × (14 - t) = 0
  expect (settled.temperature - 19.6).abs() < 0.01

  // 50,000 µL/s + 4.5 L/s × (420 - c) + 200 L/s × (600 - c) = 0
  expect (settled.co2 - 840.5).abs() < 0.1
}

test "reheat warms a room only if air is flowing" {
  room = each(Room.all)
  expect after_hours(1, room, Influences { ..calm, reheat_valve: 100 })
    == after_hours(1, room, calm)

  blowing = Influences { ..calm, flow: room.design_flow / 2.0 }
  reheated = after_hours(1, room, Influences { ..blowing, reheat_valve: 100 })
  expect reheated.temperature > after_hours(1, room, blowing).temperature + 2.0
}
