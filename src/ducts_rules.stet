// One room's gain is another's loss, however the arithmetic rounds.
part of ducts

pub proof fn opening_takes_air_from_others(
  fan: Percent,
  before: PerRoom<Percent>,
  after: PerRoom<Percent>,
  opened: Room,
  other: Room,
) {
  require before[Int(opened)] < after[Int(opened)]
  require every room: Room { room == opened or before[Int(room)] == after[Int(room)] }
  require fan > 0, other != opened, before[Int(other)] > 0

  claim divide(fan, after).rooms[Int(other)] < divide(fan, before).rooms[Int(other)]

  (narrow, wide) = (conductances_at(before).sum(), conductances_at(after).sum())
  wider_conducts_more(opened, before[Int(opened)], after[Int(opened)])
  prove 0.01 <= narrow <= total_conductance_bound and wide <= total_conductance_bound
  prove every room: Room {
    0.0 <= conductances_at(before)[Int(room)] <= conductances_at(after)[Int(room)] <= 100.0
  } by {
    wider_conducts_more(room, before[Int(room)], after[Int(room)])
  }

  prove conductances_at(before)[Int(opened)] + 0.01 <= conductances_at(after)[Int(opened)]
  total_grows(conductances_at(before), conductances_at(after), opened)
  pressure_falls(fan, narrow, wide)
  flow_falls(
    conductance(other, before[Int(other)]),
    pressure_at(fan, narrow),
    pressure_at(fan, wide),
  )
}

// Each of these leaves a margin, so that rounding can't undo the next.
proof fn wider_conducts_more(room: Room, narrow: Percent, wide: Percent) {
  require narrow <= wide
  claim if narrow < wide { conductance(room, narrow) + 0.01 <= conductance(room, wide) }
  claim 0.0 <= conductance(room, narrow) <= conductance(room, wide) <= 100.0 by {
    cases narrow == wide
  }
}

proof fn total_grows(narrow: PerRoom<F64>, wide: PerRoom<F64>, opened: Room) {
  require every room: Room { 0.0 <= narrow[Int(room)] <= wide[Int(room)] <= 100.0 }
  require narrow[Int(opened)] + 0.01 <= wide[Int(opened)]
  claim narrow.sum() + 0.009 <= wide.sum() by { cases opened }
}

proof fn pressure_falls(fan: Percent, narrow: F64, wide: F64) {
  require fan > 0,
    0.01 <= narrow <= total_conductance_bound,
    narrow + 0.009 <= wide <= total_conductance_bound
  claim pressure_at(fan, wide) <= pressure_at(fan, narrow) * (1.0 - 1e-10)
}

proof fn flow_falls(duct: F64, high: F64, low: F64) {
  require 0.01 <= duct <= 100.0, 1e-4 <= high <= 1000.0, 1e-4 <= low <= high * (1.0 - 1e-10)
  claim duct * low.sqrt() < duct * high.sqrt()
}
