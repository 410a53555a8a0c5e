// The made-up office: its rooms, and who is in them.
import arrays

// `design_flow` is the air that a room's duct was sized for, in L/s.
pub table Room | design_flow: F64 {
  lobby        | 300.0
  office       | 600.0
  meeting      | 260.0
  corner       | 160.0
  server       | 220.0
}

pub const room_count = Room.all.size

// A value for each room, in the table's order.
pub type PerRoom<T> = [T; room_count]

pub fn per_room<T: Plain>(value_for: fn(Room) -> T) -> PerRoom<T> {
  arrays.map(Room.all, value_for)
}

// How many people are in the room at this time of day. Every day is a working day.
pub table usual_people(room: Room, hour: Int) -> Int {
  :lobby   | 8 or 12 or 17     => 5
  :lobby   | 7..=18            => 1
  :office  | 8 or 12 or 17     => 6
  :office  | 9..=16            => 14
  :meeting | 10 or 14 or 15    => 12
  :corner  | 9..=11 or 13..=17 => 2
  _        | _                 => 0
}

expect Room.all.all(room => usual_people(room, 3) == 0)
expect usual_people(:meeting, 10) == 12
