// The named points that callers see. Every point's value is a whole number.
import ./building { Room }

pub type Measure =
  | seconds
  | tenths_c
  | people
  | percent
  | liters_per_second
  | pascals
  | ppm
  | flag
  | number

// The values that a caller may set a point to. A point without a range is read-only.
pub data Range { low: Int, high: Int }

const percent_range = Range { low: 0, high: 100 }
const weather_range = Range { low: -400, high: 500 }

pub table UnitPoint | label: Str             | measure: Measure   | range: Range? {
  clock             | "clock.seconds"        | :seconds           | none
  clock_speed       | "clock.speed"          | :number            | Range { low: 0, high: 3600 }
  outdoor_mean      | "outdoor.mean"         | :tenths_c          | weather_range
  outdoor_temp      | "outdoor.temp"         | :tenths_c          | weather_range
  outdoor_damper    | "outdoor.damper"       | :percent           | percent_range
  free_cooling      | "outdoor.free_cooling" | :flag              | none
  return_temp       | "return.temp"          | :tenths_c          | none
  return_co2        | "return.co2"           | :ppm               | none
  mixed_temp        | "mixed.temp"           | :tenths_c          | none
  heating_valve     | "heating.valve"        | :percent           | percent_range
  freeze_temp       | "freeze.temp"          | :tenths_c          | none
  freeze_trip       | "freeze.trip"          | :number            | none
  cooling_valve     | "cooling.valve"        | :percent           | percent_range
  supply_temp       | "supply.temp"          | :tenths_c          | none
  supply_target     | "supply.target"        | :tenths_c          | none
  fan_speed         | "fan.speed"            | :percent           | percent_range
  fan_flow          | "fan.flow"             | :liters_per_second | none
  fan_pressure      | "fan.pressure"         | :pascals           | none
}

pub table RoomPoint | measure: Measure   | range: Range? {
  temp              | :tenths_c          | none
  target            | :tenths_c          | Range { low: 160, high: 280 }
  co2               | :ppm               | none
  co2_limit         | :ppm               | Range { low: 750, high: 2000 }
  people            | :people            | Range { low: 0, high: 50 }
  demand            | :percent           | none
  damper            | :percent           | percent_range
  reheat            | :percent           | percent_range
  flow              | :liters_per_second | none
}

pub type Point = unit(UnitPoint) | room(Room, RoomPoint)

pub const clock = Point.unit(:clock)

// What the points read at one instant.
pub type Values = Map<Point, Int>

pub const all: List<Point> = UnitPoint.all.map(point => Point.unit(point))
  + Room.all.flat_map(room => RoomPoint.all.map(point => Point.room(room, point)))

const by_label: Map<Text, Point> = Map.of(all, point => (point.label(), point))

pub fn Point.label(self) -> Text {
  match self {
    :unit(point) => point.label
    :room(room, point) => "{room.name}.{point.name}"
  }
}

pub fn Point.measure(self) -> Measure {
  match self {
    :unit(point) => point.measure
    :room(_, point) => point.measure
  }
}

pub fn Point.range(self) -> Range? {
  match self {
    :unit(point) => point.range
    :room(_, point) => point.range
  }
}

pub fn find(label: Str) -> Point? { by_label.get(label) }

expect all.all(point => find(point.label()) == point)
expect find("attic.people") is none
