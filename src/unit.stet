// The whole simulation, which moves on a second at a time.
part unit_air, unit_control, unit_rules

import ./air { Air, Stages }
import ./building { PerRoom, Room }
import ./control { Driver, Plan, Readings }
import ./ducts { Airflow }
import ./equipment { Equipment, Positions, trip_lasts }
import ./intake { Course }
import ./measures { Percent, Temperature, thermometer, whole }
import ./overrides { Overrides }
import ./pace { Speed }
import ./points { Point, RoomPoint, UnitPoint, Values }
import ./space { Influences, Space }
import ./thermostat { Demand, Targets, Thermostat }
import ./weather

const seconds_per_hour = 3600
const seconds_per_day = 24 * seconds_per_hour
const freeze_sensor_lag = 30.0  // seconds

// What the unit is working for, or why it isn't working.
pub type Effort = driven_by(Driver) | satisfied | fan_stopped | freeze_trip

pub type Unit {
  pub overrides: Overrides = Overrides.new(),
  usual_speed: Speed,
  seconds: Int = 8 * seconds_per_hour,  // since the first day's midnight
  equipment: Equipment = Equipment.new(),
  course: Course = Course {},
  spaces: PerRoom<Space> = [Space {}; building.room_count],
  thermostats: PerRoom<Thermostat> = [Thermostat.new(); building.room_count],
  freeze_sensor: F64 = 22.0,  // °C, between the heating coil and the cooling coil
}
  // The sensor never reads 3 °C or less without a trip.
  claim @equipment.trip is not none or thermometer(@freeze_sensor) > 30

  // Only a reset ends a trip.
  claim every method except [reset] { trip_lasts(old @equipment.trip, @equipment.trip) }

pub fn Unit.new(usual_speed: Speed = 1) -> Unit { Unit { usual_speed } }

// ## Time

pub fn Unit.speed(self) -> Speed { Speed(@overrides.get(:unit(:clock_speed)) else @usual_speed) }

pub fn Unit.run(edit self, seconds: Int) {
  claim @seconds == old @seconds + max(seconds, 0)

  // Time ends no override.
  claim identical(@overrides, old @overrides)

  for _ in 0..seconds { @step() }
}

fn Unit.step(edit self) {
  // Whatever a caller has set moves toward that, and stays there, unless an interlock outranks it.
  claim every point: Point {
    if is_actuator(point) and @overrides.get(point) is some(wanted) and not @is_interlocked(point) {
      approaches(wanted, from: old @value(point), to: @value(point))
    }
  }

  // While the fan is stopped without a trip, the intake and the coils shut, unless they're set.
  claim every point: UnitPoint {
    if point is :outdoor_damper | :heating_valve | :cooling_valve
        and (old self).shows(:fan_speed) == 0
        and @is_left_alone(:unit(point)) {
      approaches(0, from: (old self).shows(point), to: @shows(point))
    }
  }

  // Left alone, the outdoor damper and the fan go where the unit has chosen.
  claim if @is_left_alone(:unit(:outdoor_damper)) {
    chosen = (old self).plan().positions.outdoor_damper
    approaches(chosen, from: (old self).shows(:outdoor_damper), to: @shows(:outdoor_damper))
  }

  claim if @is_left_alone(:unit(:fan_speed)) {
    chosen = (old self).plan().positions.fan
    approaches(chosen, from: (old self).shows(:fan_speed), to: @shows(:fan_speed))
  }

  // Left alone, a room's reheat valve goes to the heat that it asks for, and so shuts with none.
  claim every room: Room {
    if @is_left_alone(:room(room, :reheat)) {
      asked = (old self).demand(room).heating
      approaches(asked, from: (old self).room_shows(room, :reheat), to: @room_shows(room, :reheat))
    }
  }

  (plan, damper) = (@plan(), @equipment.positions.outdoor_damper)
  @equipment.move_toward(@with_overrides(plan.positions))
  @course = @course.after(damper, @equipment.positions.outdoor_damper, plan.is_free_cooling)
  @move_air()
  spec moved = @equipment
  for at, room in Room.all {
    invariant identical(@equipment, moved) and identical(@overrides, old @overrides)

    @thermostats[at].step(@spaces[at].air, @targets(room))
  }

  @seconds += 1
}

// Goes back to an earlier copy of itself, unless that would end a freeze trip.
pub fn Unit.rewind(edit self, marked: Unit) {
  claim succeeds == trip_lasts(old @trip(), marked.trip())
  claim if succeeds { @is_back_at(marked) } else { identical(self, old self) }

  var equipment = @equipment
  equipment.rewind(marked.equipment)
  self = Unit { ..marked, equipment }
}

// ## Weather and people

fn Unit.hour(self) -> F64 { F64(@seconds % seconds_per_day) / F64(seconds_per_hour) }

fn Unit.outdoor_mean(self) -> Temperature {
  Temperature(@overrides.get(:unit(:outdoor_mean)) else weather.usual_mean)
}

fn Unit.outdoor_temperature(self) -> Temperature {
  usual = weather.outdoor_temperature(@outdoor_mean(), @hour())
  Temperature(@overrides.get(:unit(:outdoor_temp)) else usual)
}

fn Unit.outdoor_air(self) -> Air {
  Air { temperature: measures.celsius(@outdoor_temperature()), co2: air.outdoor_co2 }
}

fn Unit.people(self, room: Room) -> Int {
  usual = building.usual_people(room, @seconds % seconds_per_day / seconds_per_hour)
  @overrides.get(:room(room, :people)) else usual
}

// ## Points

pub fn Unit.value(self, point: Point) -> Int {
  match point {
    :unit(unit_point) => @unit_value(unit_point)
    :room(room, room_point) => @room_value(room, room_point)
  }
}

pub fn Unit.values(self) -> Values {
  claim every point, value in result { value == @value(point) }
  claim every point in points.all { result.has(point) }

  Map.of(points.all, point => (point, @value(point)))
}

fn Unit.unit_value(self, point: UnitPoint) -> Int {
  match point {
    :clock => @seconds
    :clock_speed => @speed()
    :outdoor_mean => @outdoor_mean()
    :outdoor_temp => @outdoor_temperature()
    :outdoor_damper => @equipment.positions.outdoor_damper
    :free_cooling => if @plan().is_free_cooling { 1 } else { 0 }
    :return_temp => thermometer(@stages().returning.temperature)
    :return_co2 => whole(@stages().returning.co2)
    :mixed_temp => thermometer(@stages().mixed.temperature)
    :heating_valve => @equipment.positions.heating_valve
    :freeze_temp => thermometer(@freeze_sensor)
    :freeze_trip => @trip() else 0
    :cooling_valve => @equipment.positions.cooling_valve
    :supply_temp => thermometer(@stages().supply.temperature)
    :supply_target => @plan().supply_target
    :fan_speed => @equipment.positions.fan
    :fan_flow => @airflow().rooms.sum(whole)  // so that the rooms' readings add up to it exactly
    :fan_pressure => whole(@airflow().pressure)
  }
}

fn Unit.room_value(self, room: Room, point: RoomPoint) -> Int {
  match point {
    :temp => thermometer(@spaces[Int(room)].air.temperature)
    :target => @targets(room).temperature
    :co2 => whole(@spaces[Int(room)].air.co2)
    :co2_limit => @targets(room).co2_limit
    :people => @people(room)
    :demand => @demand(room).level()
    :damper => @equipment.positions.room_dampers[Int(room)]
    :reheat => @equipment.positions.reheat_valves[Int(room)]
    :flow => whole(@airflow().rooms[Int(room)])
  }
}
