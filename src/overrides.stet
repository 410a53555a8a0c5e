// The values that callers have set. Each replaces the simulation's own until it's released.
import ./points { Point }
import ./refusal { Refusal }

pub type Overrides { values: Map<Point, Int> = Map() }
  claim every point, value in @values {
    point.range() is some(range) and range.low <= value <= range.high
  }

pub fn Overrides.new() -> Overrides { Overrides {} }

pub fn Overrides.get(self, point: Point) -> Int? { @values.get(point) }

pub fn Overrides.set(edit self, point: Point, value: Int) fails Refusal {
  claim succeeds == (point.range() is some(allowed) and allowed.low <= value <= allowed.high)
  claim if succeeds { @get(point) == value } else { identical(self, old self) }
  claim every other: Point { other == point or @get(other) == (old self).get(other) }

  range = point.range() else fail :read_only
  if not (range.low <= value <= range.high) { fail :out_of_range }
  @values[point] = value
}

pub fn Overrides.release(edit self, point: Point) fails Refusal {
  claim succeeds == (point.range() is not none)
  claim @get(point) is none
  claim if fails { identical(self, old self) }
  claim every other: Point { other == point or @get(other) == (old self).get(other) }

  if point.range() is none { fail :read_only }
  @values.swap_remove(point)
}
