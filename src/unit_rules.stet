// The rules in NOTES.md, in terms of the points that a caller reads. Each is proved for every state
// that a Unit can be in.
part of unit

spec fn Unit.shows(self, point: UnitPoint) -> Int { @value(:unit(point)) }

spec fn Unit.room_shows(self, room: Room, point: RoomPoint) -> Int { @value(:room(room, point)) }

pub proof fn fan_has_an_outlet(unit: Unit) {
  claim unit.shows(:fan_speed) == 0 or any room: Room { unit.room_shows(room, :damper) > 0 }
}

pub proof fn freezing_trips_the_unit(unit: Unit) {
  claim unit.shows(:freeze_trip) > 0 or unit.shows(:freeze_temp) > 30
  claim unit.shows(:freeze_trip) == 0
    or (unit.shows(:fan_speed) == 0
      and unit.shows(:outdoor_damper) == 0
      and unit.shows(:heating_valve) == 100
      and unit.shows(:cooling_valve) == 0)
}

pub proof fn a_shut_damper_passes_no_air(unit: Unit, room: Room) {
  claim if unit.room_shows(room, :damper) == 0 or unit.shows(:fan_speed) == 0 {
    unit.room_shows(room, :flow) == 0
  }
}

// While any damper is open, air returns from just the rooms whose dampers are, fan or no fan.
pub proof fn no_air_returns_through_a_shut_damper(unit: Unit, room: Room) {
  claim if any other: Room { unit.room_shows(other, :damper) > 0 } {
    share = air.return_shares(unit.equipment.positions, unit.airflow())[Int(room)]
    if unit.room_shows(room, :damper) > 0 { share > 0.0 } else { share == 0.0 }
  }
}

// ## Rewinding

pub spec fn Unit.trip_count(self) -> Int { @equipment.trip_count }

// All is as it was in `marked`, but for the number that the next trip will get.
pub spec fn Unit.is_back_at(self, marked: Unit) -> Bool {
  identical(@overrides, marked.overrides)
    and @usual_speed == marked.usual_speed
    and @seconds == marked.seconds
    and @equipment.positions == marked.equipment.positions
    and @equipment.trip == marked.equipment.trip
    and @course == marked.course
    and identical(@spaces, marked.spaces)
    and identical(@thermostats, marked.thermostats)
    and identical(@freeze_sensor, marked.freeze_sensor)
}

pub proof fn a_rewind_restores_every_reading(unit: Unit, marked: Unit, point: Point) {
  require unit.is_back_at(marked)
  claim unit.value(point) == marked.value(point)
}

// ## Overrides

// The fan, dampers and valves, which take time to get where they're sent.
spec fn is_actuator(point: Point) -> Bool {
  point is :unit(:fan_speed | :outdoor_damper | :heating_valve | :cooling_valve)
    or point is :room(_, :damper | :reheat)
}

spec fn Unit.is_interlocked(self, point: Point) -> Bool {
  (point is :unit(_) and @shows(:freeze_trip) > 0)
    or (point is :unit(:fan_speed) and every room: Room { @room_shows(room, :damper) == 0 })
}

spec fn Unit.is_left_alone(self, point: Point) -> Bool {
  @overrides.get(point) is none and not @is_interlocked(point)
}

// It has arrived, or has got nearer without going past.
spec fn approaches(wanted: Int, from: Int, to: Int) -> Bool {
  to == wanted or from < to < wanted or wanted < to < from
}

pub proof fn other_overrides_show_at_once(unit: Unit, point: Point) {
  claim if not is_actuator(point) and unit.overrides.get(point) is some(value) {
    if unit.value(point) returns shown { shown == value }
  }
}

// A CO₂ limit isn't only shown. It's the one that the room goes by.
pub proof fn a_room_at_its_limit_asks_for_fresh_air(unit: Unit, room: Room) {
  claim if unit.room_shows(room, :co2_limit) <= unit.room_shows(room, :co2) < 1_000_000 {
    unit.demand(room).fresh_air == 100 or unit.shows_shut_off(room)
  }

  prove 750 <= unit.targets(room).co2_limit <= 2000
}

// ## What a room asks for

spec fn Unit.shows_shut_off(self, room: Room) -> Bool {
  @overrides.get(:room(room, :damper)) == 0 and @room_shows(room, :damper) == 0
}

pub proof fn a_room_that_is_shut_off_asks_for_nothing(unit: Unit, room: Room) {
  claim if unit.shows_shut_off(room) { unit.room_shows(room, :demand) == 0 }
  claim if unit.shows_shut_off(room) and unit.readings() returns readings {
    readings.demands[Int(room)] == Demand {}
  }

  claim if unit.shows_shut_off(room) and unit.effort() returns :driven_by(driver) {
    driver.room != room
  }
}

pub proof fn no_room_asks_to_go_further_from_its_target(unit: Unit, room: Room) {
  claim if unit.value(:room(room, :temp)) returns temp {
    target = unit.room_shows(room, :target)
    (temp > target - 5 or unit.demand(room).cooling == 0)
      and (temp < target + 5 or unit.demand(room).heating == 0)
  }
}

// ## Outdoor air

pub proof fn outdoor_air_is_chosen_only_when_it_helps(unit: Unit) {
  claim if unit.shows(:free_cooling) != 0 {
    unit.shows(:outdoor_temp) < unit.shows(:return_temp) - 10
      and unit.shows(:supply_target) < unit.shows(:return_temp)
      and any room: Room {
        unit.demand(room).cooling > 0
          and unit.room_shows(room, :demand) > 0
          and not unit.shows_shut_off(room)
      }
  }
}

pub proof fn the_points_show_the_plan(unit: Unit) {
  claim if control.plan(unit.readings()) returns plan {
    unit.shows(:supply_target) == plan.supply_target
      and unit.shows(:free_cooling) == if plan.is_free_cooling { 1 } else { 0 }
  }
}

// ## The coils

// All is the same in both, but for how far the two coils' valves are open.
spec fn Unit.differs_only_in_coils(self, other: Unit) -> Bool {
  (ours, theirs) = (@equipment.positions, other.equipment.positions)
  identical(@overrides, other.overrides)
    and @seconds == other.seconds
    and ours.fan == theirs.fan
    and ours.outdoor_damper == theirs.outdoor_damper
    and ours.room_dampers == theirs.room_dampers
    and @course == other.course
    and identical(@spaces, other.spaces)
    and identical(@thermostats, other.thermostats)
}

// Wherever one valve is, the unit sends the other to the same place as if it were shut.
pub proof fn neither_coil_answers_the_other(unit: Unit, other: Unit) {
  require unit.differs_only_in_coils(other)
  claim if unit.plan() returns ours and other.plan() returns theirs {
    (unit.shows(:heating_valve) != other.shows(:heating_valve)
        or ours.positions.heating_valve == theirs.positions.heating_valve)
      and (unit.shows(:cooling_valve) != other.shows(:cooling_valve)
        or ours.positions.cooling_valve == theirs.positions.cooling_valve)
  }

  // The air that each coil goes by is the same in both, and so are the readings of it.
  prove identical(unit.airflow(), other.airflow())
  prove if unit.stages() returns ours and other.stages() returns theirs {
    identical(ours.returning, theirs.returning) and identical(ours.mixed, theirs.mixed)
  }

  prove if unit.readings() returns ours and other.readings() returns theirs {
    ours.outdoor == theirs.outdoor
      and ours.returning == theirs.returning
      and ours.mixed == theirs.mixed
      and ours.demands == theirs.demands
      and ours.course == theirs.course
      and ours.positions == unit.equipment.positions
      and theirs.positions == other.equipment.positions
      and (unit.shows(:heating_valve) != other.shows(:heating_valve)
        or ours.heated_only == theirs.heated_only)
      and (unit.shows(:cooling_valve) != other.shows(:cooling_valve)
        or ours.cooled_only == theirs.cooled_only)
  }
}

// ## The driving room

// Whether this is the answer to `why` that the points bear out.
spec fn Unit.explains(self, effort: Effort) -> Bool {
  is_tripped = @shows(:freeze_trip) > 0
  is_running = not is_tripped and @shows(:fan_speed) > 0
  match effort {
    :freeze_trip => is_tripped
    :fan_stopped => not is_tripped and not is_running
    :satisfied => is_running and every room: Room { @room_shows(room, :demand) == 0 }
    :driven_by(driver) => is_running
      and driver.level > 0
      and driver.level == @room_shows(driver.room, :demand)
      and driver.level == @demand(driver.room).of(driver.need)
      and every room: Room {
        demand = @room_shows(room, :demand)
        demand < driver.level or (demand == driver.level and Int(room) >= Int(driver.room))
      }
  }
}

pub proof fn the_named_room_sets_the_fan(unit: Unit) {
  claim if unit.effort() returns :driven_by(driver) and unit.plan() returns plan {
    plan.positions.fan == 30 + 70 * driver.level / 100
  }
}
