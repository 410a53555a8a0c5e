// The made-up office: its rooms, and who is in them.

// - `volume`: in cubic meters.
// - `design_flow`: the air that its duct was sized for, in L/s.
// - `heat_loss`: through its walls and windows, in W/K.
// - `appliances`: the heat from what's never switched off, in W.
// - `sun` and `sunniest_hour`: the most heat that its windows let in, in W, and when.
pub table Room | volume: F64 | design_flow: F64 | heat_loss: F64 | appliances: F64 | sun: F64
    | sunniest_hour: F64 {
  lobby   | 150.0 | 300.0 | 90.0  | 150.0 | 1200.0 | 9.5
  office  | 400.0 | 600.0 | 160.0 | 700.0 | 2000.0 | 12.5
  meeting | 90.0  | 260.0 | 40.0  | 100.0 | 300.0  | 12.5
  corner  | 50.0  | 160.0 | 45.0  | 80.0  | 1000.0 | 15.5
  server  | 30.0  | 220.0 | 25.0  | 800.0 | 0.0    | 12.0
}

pub const room_count = Room.all.size

// A value for each room, in the table's order.
pub type PerRoom<T> = [T; room_count]

pub fn per_room<T: Plain>(value_for: fn(Room) -> T) -> PerRoom<T> {
  [
    value_for(:lobby),
    value_for(:office),
    value_for(:meeting),
    value_for(:corner),
    value_for(:server),
  ]
}

expect per_room(room => room) == Room.all

// How many people are in the room at this time of day. Every day is a working day.
pub table usual_people(room: Room, hour: Int) -> Int {
  :lobby   | 8 or 12 or 17     => 5
  :lobby   | 7..=18            => 1
  :office  | 8 or 12 or 17     => 6
  :office  | 9..=16            => 14
  :meeting | 10 or 14 or 15    => 12
  :corner  | 9..=11 or 13..=17 => 2
  _        | _                 => 0
}

expect Room.all.all(room => usual_people(room, 3) == 0)
expect usual_people(:meeting, 10) == 12
