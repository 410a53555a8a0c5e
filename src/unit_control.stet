// What the rooms ask for, what the unit plans for them, and the overrides that outrank the plan.
part of unit

fn Unit.targets(self, room: Room) -> Targets {
  usual = Targets {}
  Targets {
    temperature: Temperature(@overrides.get(:room(room, :target)) else usual.temperature),
    co2_limit: @overrides.get(:room(room, :co2_limit)) else usual.co2_limit,
  }
}

// No air can reach the room, and none will until a caller says so.
fn Unit.is_shut_off(self, room: Room) -> Bool {
  @equipment.positions.room_dampers[Int(room)] == 0 and @overrides.get(:room(room, :damper)) == 0
}

fn Unit.demand(self, room: Room) -> Demand {
  if @is_shut_off(room) { return Demand {} }
  @thermostats[Int(room)].demand(@spaces[Int(room)].air, @targets(room))
}

fn Unit.readings(self) -> Readings {
  // The unit goes by the values that a caller reads.
  claim result.outdoor == @shows(:outdoor_temp)
  claim result.returning == @shows(:return_temp)
  claim result.mixed == @shows(:mixed_temp)
  claim result.positions.fan == @shows(:fan_speed)
  claim every room: Room { result.demands[Int(room)] == @demand(room) }

  (positions, airflow) = (@equipment.positions, @airflow())
  stages = @stages_at(airflow)
  Readings {
    outdoor: @outdoor_temperature(),
    returning: thermometer(stages.returning.temperature),
    mixed: thermometer(stages.mixed.temperature),
    heated_only: thermometer(air.heat(stages.mixed, positions, airflow).temperature),
    cooled_only: thermometer(air.cool(stages.mixed, positions, airflow).temperature),
    positions,
    course: @course,
    demands: building.per_room(room => @demand(room)),
  }
}

fn Unit.plan(self) -> Plan { control.plan(@readings()) }

pub fn Unit.effort(self) -> Effort {
  claim @explains(result)

  if @trip() is not none { return :freeze_trip }
  if @equipment.positions.fan == 0 { return :fan_stopped }
  :driven_by(control.driver(@readings().demands) else return :satisfied)
}

fn Unit.with_overrides(self, planned: Positions) -> Positions {
  Positions {
    fan: @position(:unit(:fan_speed), planned.fan),
    outdoor_damper: @position(:unit(:outdoor_damper), planned.outdoor_damper),
    heating_valve: @position(:unit(:heating_valve), planned.heating_valve),
    cooling_valve: @position(:unit(:cooling_valve), planned.cooling_valve),
    room_dampers: building.per_room(
      room => @position(:room(room, :damper), planned.room_dampers[Int(room)])
    ),
    reheat_valves: building.per_room(
      room => @position(:room(room, :reheat), planned.reheat_valves[Int(room)])
    ),
  }
}

fn Unit.position(self, point: Point, planned: Percent) -> Percent {
  Percent(@overrides.get(point) else planned)
}
