// The named points that callers see. Every point's value is a whole number.
import ./building { Room }

pub table UnitPoint | label: Str {
  clock             | "clock.seconds"
  outdoor_temp      | "outdoor.temp"
}

pub type RoomPoint = people

pub type Point = unit(UnitPoint) | room(Room, RoomPoint)

pub const all: List<Point> = UnitPoint.all.map(point => Point.unit(point))
  + Room.all.flat_map(room => RoomPoint.all.map(point => Point.room(room, point)))

const by_label: Map<Text, Point> = Map.of(all, point => (point.label(), point))

pub fn Point.label(self) -> Text {
  match self {
    :unit(point) => point.label
    :room(room, point) => "{room.name}.{point.name}"
  }
}

pub fn find(label: Str) -> Point? { by_label.get(label) }

expect all.all(point => find(point.label()) == point)
expect find("attic.people") is none
