// The whole simulation, which moves on a second at a time.
part unit_rules

import ./air { Air, Stages }
import ./building { PerRoom, Room }
import ./control { Driver, Plan, Readings }
import ./ducts { Airflow }
import ./equipment { Equipment, Positions, trip_lasts }
import ./intake { Course }
import ./measures { Percent, Temperature, thermometer, whole }
import ./overrides { Overrides }
import ./pace { Speed }
import ./points { Point, RoomPoint, UnitPoint, Values }
import ./space { Influences, Space }
import ./thermostat { Demand, Targets, Thermostat }
import ./weather

const seconds_per_hour = 3600
const seconds_per_day = 24 * seconds_per_hour
const freeze_sensor_lag = 30.0  // seconds

// What the unit is working for, or why it isn't working.
pub type Effort = driven_by(Driver) | satisfied | fan_stopped | freeze_trip

pub type Unit {
  pub overrides: Overrides = Overrides.new(),
  usual_speed: Speed,
  seconds: Int = 8 * seconds_per_hour,  // since the first day's midnight
  equipment: Equipment = Equipment.new(),
  course: Course = Course {},
  spaces: PerRoom<Space> = [Space {}; building.room_count],
  thermostats: PerRoom<Thermostat> = [Thermostat.new(); building.room_count],
  freeze_sensor: F64 = 22.0,  // °C, between the heating coil and the cooling coil
}
  // The sensor never reads 3 °C or less without a trip.
  claim @equipment.trip is not none or thermometer(@freeze_sensor) > 30

  // Only a reset ends a trip.
  claim every method except [reset] { trip_lasts(old @equipment.trip, @equipment.trip) }

pub fn Unit.new(usual_speed: Speed = 1) -> Unit { Unit { usual_speed } }

// ## Time

pub fn Unit.speed(self) -> Speed { Speed(@overrides.get(:unit(:clock_speed)) else @usual_speed) }

pub fn Unit.run(edit self, seconds: Int) {
  claim @seconds == old @seconds + max(seconds, 0)

  // Time ends no override.
  claim identical(@overrides, old @overrides)

  for _ in 0..seconds { @step() }
}

fn Unit.step(edit self) {
  // Whatever a caller has set moves toward that, and stays there, unless an interlock outranks it.
  claim every point: Point {
    if is_actuator(point) and @overrides.get(point) is some(wanted) and not @is_interlocked(point) {
      approaches(wanted, from: old @value(point), to: @value(point))
    }
  }

  // While the fan is stopped without a trip, the intake and the coils shut, unless they're set.
  claim every point: UnitPoint {
    if point is :outdoor_damper | :heating_valve | :cooling_valve
        and (old self).shows(:fan_speed) == 0
        and @is_left_alone(:unit(point)) {
      approaches(0, from: (old self).shows(point), to: @shows(point))
    }
  }

  // Left alone, the outdoor damper and the fan go where the unit has chosen.
  claim if @is_left_alone(:unit(:outdoor_damper)) {
    chosen = (old self).plan().positions.outdoor_damper
    approaches(chosen, from: (old self).shows(:outdoor_damper), to: @shows(:outdoor_damper))
  }

  claim if @is_left_alone(:unit(:fan_speed)) {
    chosen = (old self).plan().positions.fan
    approaches(chosen, from: (old self).shows(:fan_speed), to: @shows(:fan_speed))
  }

  // Left alone, a room's reheat valve goes to the heat that it asks for, and so shuts with none.
  claim every room: Room {
    if @is_left_alone(:room(room, :reheat)) {
      asked = (old self).demand(room).heating
      approaches(asked, from: (old self).room_shows(room, :reheat), to: @room_shows(room, :reheat))
    }
  }

  (plan, damper) = (@plan(), @equipment.positions.outdoor_damper)
  @equipment.move_toward(@with_overrides(plan.positions))
  @course = @course.after(damper, @equipment.positions.outdoor_damper, plan.is_free_cooling)
  @move_air()
  spec moved = @equipment
  for at, room in Room.all {
    invariant identical(@equipment, moved) and identical(@overrides, old @overrides)

    @thermostats[at].step(@spaces[at].air, @targets(room))
  }

  @seconds += 1
}

// Goes back to an earlier copy of itself, unless that would end a freeze trip.
pub fn Unit.rewind(edit self, marked: Unit) {
  claim succeeds == trip_lasts(old @trip(), marked.trip())
  claim if succeeds { @is_back_at(marked) } else { identical(self, old self) }

  var equipment = @equipment
  equipment.rewind(marked.equipment)
  self = Unit { ..marked, equipment }
}

// ## Freeze protection

pub fn Unit.trip(self) -> Int? { @equipment.trip }

pub fn Unit.reset(edit self, trip: Int) {
  // It takes the number that a caller reads in freeze.trip, once freeze.temp reads 7 °C.
  claim succeeds
    == (old @value(:unit(:freeze_trip)) == 0
      or (old @value(:unit(:freeze_trip)) == trip and old @value(:unit(:freeze_temp)) >= 70))
  claim if succeeds { @value(:unit(:freeze_trip)) == 0 } else { identical(self, old self) }

  @equipment.reset(trip, thermometer(@freeze_sensor))
}

// The sensor comes before the cooling coil, whose water would warm the air that's freezing it.
fn Unit.sense_freezing(edit self, stages: Stages) {
  @freeze_sensor += (stages.heated.temperature - @freeze_sensor) / freeze_sensor_lag
  @equipment.sense_freezing(thermometer(@freeze_sensor))
}

// ## Air

fn Unit.airflow(self) -> Airflow {
  ducts.divide(@equipment.positions.fan, @equipment.positions.room_dampers)
}

fn Unit.stages(self) -> Stages { @stages_at(@airflow()) }

// For a caller that needs the airflow too, so that it's worked out only once.
fn Unit.stages_at(self, airflow: Airflow) -> Stages {
  rooms = building.per_room(room => @spaces[Int(room)].air)
  air.through_unit(rooms, @outdoor_air(), @equipment.positions, airflow)
}

fn Unit.move_air(edit self) {
  // Air moves no equipment, except by tripping the unit.
  claim @trip() is not none or identical(@equipment, old @equipment)
  claim @equipment.positions.room_dampers == old @equipment.positions.room_dampers
  claim @equipment.positions.reheat_valves == old @equipment.positions.reheat_valves

  (outdoor, airflow) = (@outdoor_air(), @airflow())
  stages = @stages_at(airflow)
  for at, room in Room.all {
    influences = Influences {
      outdoor,
      sun: weather.sun(room, @hour()),
      people: @people(room),
      supply: stages.supply,
      flow: airflow.rooms[at],
      reheat_valve: @equipment.positions.reheat_valves[at],
    }

    @spaces[at].step(room, influences)
  }

  @sense_freezing(stages)
}

// ## Control

fn Unit.targets(self, room: Room) -> Targets {
  usual = Targets {}
  Targets {
    temperature: Temperature(@overrides.get(:room(room, :target)) else usual.temperature),
    co2_limit: @overrides.get(:room(room, :co2_limit)) else usual.co2_limit,
  }
}

// No air can reach the room, and none will until a caller says so.
fn Unit.is_shut_off(self, room: Room) -> Bool {
  @equipment.positions.room_dampers[Int(room)] == 0 and @overrides.get(:room(room, :damper)) == 0
}

fn Unit.demand(self, room: Room) -> Demand {
  if @is_shut_off(room) { return Demand {} }
  @thermostats[Int(room)].demand(@spaces[Int(room)].air, @targets(room))
}

fn Unit.readings(self) -> Readings {
  // The unit goes by the values that a caller reads.
  claim result.outdoor == @shows(:outdoor_temp)
  claim result.returning == @shows(:return_temp)
  claim result.mixed == @shows(:mixed_temp)
  claim result.positions.fan == @shows(:fan_speed)
  claim every room: Room { result.demands[Int(room)] == @demand(room) }

  (positions, airflow) = (@equipment.positions, @airflow())
  stages = @stages_at(airflow)
  Readings {
    outdoor: @outdoor_temperature(),
    returning: thermometer(stages.returning.temperature),
    mixed: thermometer(stages.mixed.temperature),
    heated_only: thermometer(air.heat(stages.mixed, positions, airflow).temperature),
    cooled_only: thermometer(air.cool(stages.mixed, positions, airflow).temperature),
    positions,
    course: @course,
    demands: building.per_room(room => @demand(room)),
  }
}

fn Unit.plan(self) -> Plan { control.plan(@readings()) }

pub fn Unit.effort(self) -> Effort {
  claim @explains(result)

  if @trip() is not none { return :freeze_trip }
  if @equipment.positions.fan == 0 { return :fan_stopped }
  :driven_by(control.driver(@readings().demands) else return :satisfied)
}

fn Unit.with_overrides(self, planned: Positions) -> Positions {
  Positions {
    fan: @position(:unit(:fan_speed), planned.fan),
    outdoor_damper: @position(:unit(:outdoor_damper), planned.outdoor_damper),
    heating_valve: @position(:unit(:heating_valve), planned.heating_valve),
    cooling_valve: @position(:unit(:cooling_valve), planned.cooling_valve),
    room_dampers: building.per_room(
      room => @position(:room(room, :damper), planned.room_dampers[Int(room)])
    ),
    reheat_valves: building.per_room(
      room => @position(:room(room, :reheat), planned.reheat_valves[Int(room)])
    ),
  }
}

fn Unit.position(self, point: Point, planned: Percent) -> Percent {
  Percent(@overrides.get(point) else planned)
}

// ## Weather and people

fn Unit.hour(self) -> F64 { F64(@seconds % seconds_per_day) / F64(seconds_per_hour) }

fn Unit.outdoor_mean(self) -> Temperature {
  Temperature(@overrides.get(:unit(:outdoor_mean)) else weather.usual_mean)
}

fn Unit.outdoor_temperature(self) -> Temperature {
  usual = weather.outdoor_temperature(@outdoor_mean(), @hour())
  Temperature(@overrides.get(:unit(:outdoor_temp)) else usual)
}

fn Unit.outdoor_air(self) -> Air {
  Air { temperature: measures.celsius(@outdoor_temperature()), co2: air.outdoor_co2 }
}

fn Unit.people(self, room: Room) -> Int {
  usual = building.usual_people(room, @seconds % seconds_per_day / seconds_per_hour)
  @overrides.get(:room(room, :people)) else usual
}

// ## Points

pub fn Unit.value(self, point: Point) -> Int {
  match point {
    :unit(unit_point) => @unit_value(unit_point)
    :room(room, room_point) => @room_value(room, room_point)
  }
}

pub fn Unit.values(self) -> Values {
  claim every point, value in result { value == @value(point) }
  claim every point in points.all { result.has(point) }

  Map.of(points.all, point => (point, @value(point)))
}

fn Unit.unit_value(self, point: UnitPoint) -> Int {
  match point {
    :clock => @seconds
    :clock_speed => @speed()
    :outdoor_mean => @outdoor_mean()
    :outdoor_temp => @outdoor_temperature()
    :outdoor_damper => @equipment.positions.outdoor_damper
    :free_cooling => if @plan().is_free_cooling { 1 } else { 0 }
    :return_temp => thermometer(@stages().returning.temperature)
    :return_co2 => whole(@stages().returning.co2)
    :mixed_temp => thermometer(@stages().mixed.temperature)
    :heating_valve => @equipment.positions.heating_valve
    :freeze_temp => thermometer(@freeze_sensor)
    :freeze_trip => @trip() else 0
    :cooling_valve => @equipment.positions.cooling_valve
    :supply_temp => thermometer(@stages().supply.temperature)
    :supply_target => @plan().supply_target
    :fan_speed => @equipment.positions.fan
    :fan_flow => @airflow().rooms.sum(whole)  // so that the rooms' readings add up to it exactly
    :fan_pressure => whole(@airflow().pressure)
  }
}

fn Unit.room_value(self, room: Room, point: RoomPoint) -> Int {
  match point {
    :temp => thermometer(@spaces[Int(room)].air.temperature)
    :target => @targets(room).temperature
    :co2 => whole(@spaces[Int(room)].air.co2)
    :co2_limit => @targets(room).co2_limit
    :people => @people(room)
    :demand => @demand(room).level()
    :damper => @equipment.positions.room_dampers[Int(room)]
    :reheat => @equipment.positions.reheat_valves[Int(room)]
    :flow => whole(@airflow().rooms[Int(room)])
  }
}
