// Moves the air through the unit and the rooms, and past the freeze sensor.
part of unit

fn Unit.airflow(self) -> Airflow {
  ducts.divide(@equipment.positions.fan, @equipment.positions.room_dampers)
}

fn Unit.stages(self) -> Stages { @stages_at(@airflow()) }

// For a caller that needs the airflow too, so that it's worked out only once.
fn Unit.stages_at(self, airflow: Airflow) -> Stages {
  rooms = building.per_room(room => @spaces[Int(room)].air)
  air.through_unit(rooms, @outdoor_air(), @equipment.positions, airflow)
}

fn Unit.move_air(edit self) {
  // Air moves no equipment, except by tripping the unit.
  claim @trip() is not none or identical(@equipment, old @equipment)
  claim @equipment.positions.room_dampers == old @equipment.positions.room_dampers
  claim @equipment.positions.reheat_valves == old @equipment.positions.reheat_valves

  (outdoor, airflow) = (@outdoor_air(), @airflow())
  stages = @stages_at(airflow)
  for at, room in Room.all {
    influences = Influences {
      outdoor,
      sun: weather.sun(room, @hour()),
      people: @people(room),
      supply: stages.supply,
      flow: airflow.rooms[at],
      reheat_valve: @equipment.positions.reheat_valves[at],
    }

    @spaces[at].step(room, influences)
  }

  @sense_freezing(stages)
}

// ## Freeze protection

pub fn Unit.trip(self) -> Int? { @equipment.trip }

pub fn Unit.reset(edit self, trip: Int) {
  // It takes the number that a caller reads in freeze.trip, once freeze.temp reads 7 °C.
  claim succeeds
    == (old @value(:unit(:freeze_trip)) == 0
      or (old @value(:unit(:freeze_trip)) == trip and old @value(:unit(:freeze_temp)) >= 70))
  claim if succeeds { @value(:unit(:freeze_trip)) == 0 } else { identical(self, old self) }

  @equipment.reset(trip, thermometer(@freeze_sensor))
}

// The sensor comes before the cooling coil, whose water would warm the air that's freezing it.
fn Unit.sense_freezing(edit self, stages: Stages) {
  @freeze_sensor += (stages.heated.temperature - @freeze_sensor) / freeze_sensor_lag
  @equipment.sense_freezing(thermometer(@freeze_sensor))
}
