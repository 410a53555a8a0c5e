const flow = Point.unit(:fan_flow)

fn Watches.see(edit self, value: Int, at: MonotonicTime? = none) -> List<Int> {
  values = Map.of_pairs([(flow, value), (points.clock, 0)])
  @observe(values, at else Clock.monotonic()).map(report => report.value)
}

test "small moves add up from the last report, and wobbles don't" {
  var watches = Watches.new()
  _ = watches.watch(flow, 100, 0, 5, Clock.monotonic())
  reported = [104, 96, 104, 105, 109, 101, 100, 200, 200].flat_map(value => watches.see(value))
  expect reported == [105, 100, 200]
}

test "a watch lapses five minutes after it was last asked for" {
  var watches = Watches.new()
  start = Clock.monotonic()
  _ = watches.watch(flow, 0, 0, 1, start)
  _ = watches.watch(flow, 0, 0, 1, start + 4m)
  expect watches.see(1, start + 9m - 1ms) == [1]
  expect watches.see(2, start + 9m) == [] and watches.is_empty()
}

type Small = Int where -6 <= it <= 6
type SmallThreshold = Int where 1 <= it <= 4
type Step = move_to(Small) | watch(SmallThreshold) | unwatch

test "watches agree with a caller who keeps every report" (steps: List<Step>) {
  var watches = Watches.new(), value = 0, threshold = 1, heard = List<Int>()
  for step in steps {
    match step {
      :move_to(next) => value = next
      :watch(asked) => {
        threshold = asked
        if heard.is_empty() { heard.push(value) }
        report = watches.watch(flow, value, 0, asked, Clock.monotonic())
        expect report.value == heard.last() and report.number == heard.size
      }
      :unwatch => {
        heard.clear()
        watches.unwatch(flow)
      }
    }

    is_due = heard.last() is some(last) and max(last, value) - min(last, value) >= threshold
    if is_due { heard.push(value) }
    expect watches.see(value) == if is_due { [value] } else { [] }
  }
}
