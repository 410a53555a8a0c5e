// The whole simulation, which moves on a second at a time.
import ./building { Room }
import ./measures { Temperature }
import ./overrides { Overrides }
import ./points { Point, RoomPoint, UnitPoint }
import ./weather

const seconds_per_hour = 3600
const seconds_per_day = 24 * seconds_per_hour

pub type Unit {
  pub overrides: Overrides = Overrides.new(),
  seconds: Int = 8 * seconds_per_hour,  // since the first day's midnight
}

pub fn Unit.new() -> Unit { Unit {} }

// ## Time

pub fn Unit.run(edit self, seconds: Int) {
  for _ in 0..seconds { @step() }
}

fn Unit.step(edit self) { @seconds += 1 }

// ## Weather and people

fn Unit.hour(self) -> F64 { F64(@seconds % seconds_per_day) / F64(seconds_per_hour) }

fn Unit.outdoor_mean(self) -> Temperature {
  Temperature(@overrides.get(:unit(:outdoor_mean)) else weather.usual_mean)
}

fn Unit.outdoor_temperature(self) -> Temperature {
  usual = weather.outdoor_temperature(@outdoor_mean(), @hour())
  Temperature(@overrides.get(:unit(:outdoor_temp)) else usual)
}

fn Unit.people(self, room: Room) -> Int {
  usual = building.usual_people(room, @seconds % seconds_per_day / seconds_per_hour)
  @overrides.get(:room(room, :people)) else usual
}

// ## Points

pub fn Unit.value(self, point: Point) -> Int {
  match point {
    :unit(unit_point) => @unit_value(unit_point)
    :room(room, room_point) => @room_value(room, room_point)
  }
}

fn Unit.unit_value(self, point: UnitPoint) -> Int {
  match point {
    :clock => @seconds
    :outdoor_mean => @outdoor_mean()
    :outdoor_temp => @outdoor_temperature()
  }
}

fn Unit.room_value(self, room: Room, point: RoomPoint) -> Int {
  match point {
    :people => @people(room)
  }
}
