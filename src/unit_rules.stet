// The rules in NOTES.md, in terms of the points that a caller reads. Each is proved for every state
// that a Unit can be in.
part of unit

spec fn Unit.shows(self, point: UnitPoint) -> Int { @value(:unit(point)) }

spec fn Unit.room_shows(self, room: Room, point: RoomPoint) -> Int { @value(:room(room, point)) }

pub proof fn fan_has_an_outlet(unit: Unit) {
  claim unit.shows(:fan_speed) == 0 or any room: Room { unit.room_shows(room, :damper) > 0 }
}

pub proof fn freezing_trips_the_unit(unit: Unit) {
  claim unit.shows(:freeze_trip) > 0 or unit.shows(:freeze_temp) > 30
  claim unit.shows(:freeze_trip) == 0
    or (unit.shows(:fan_speed) == 0
      and unit.shows(:outdoor_damper) == 0
      and unit.shows(:heating_valve) == 100
      and unit.shows(:cooling_valve) == 0)
}
