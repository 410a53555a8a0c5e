// The whole simulation, which moves on a second at a time.
import ./building { Room }
import ./measures { Temperature }
import ./points { Point, RoomPoint, UnitPoint }
import ./weather

const seconds_per_hour = 3600
const seconds_per_day = 24 * seconds_per_hour

pub type Unit {
  seconds: Int = 8 * seconds_per_hour,  // since the first day's midnight
}

pub fn Unit.new() -> Unit { Unit {} }

// ## Time

pub fn Unit.run(edit self, seconds: Int) {
  for _ in 0..seconds { @step() }
}

fn Unit.step(edit self) { @seconds += 1 }

// ## Weather and people

fn Unit.hour(self) -> F64 { F64(@seconds % seconds_per_day) / F64(seconds_per_hour) }

fn Unit.outdoor_temperature(self) -> Temperature {
  weather.outdoor_temperature(weather.usual_mean, @hour())
}

fn Unit.people(self, room: Room) -> Int {
  building.usual_people(room, @seconds % seconds_per_day / seconds_per_hour)
}

// ## Points

pub fn Unit.value(self, point: Point) -> Int {
  match point {
    :unit(unit_point) => @unit_value(unit_point)
    :room(room, room_point) => @room_value(room, room_point)
  }
}

fn Unit.unit_value(self, point: UnitPoint) -> Int {
  match point {
    :clock => @seconds
    :outdoor_temp => @outdoor_temperature()
  }
}

fn Unit.room_value(self, room: Room, point: RoomPoint) -> Int {
  match point {
    :people => @people(room)
  }
}
