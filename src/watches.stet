// One caller's watches, and the rule for when each reports.
import ./points { Point, Values }

// A caller that goes away can't say so over UDP, so a watch ends unless it's asked for again.
const lease = 5m

pub type Threshold = Int where it >= 1

// A watch numbers its reports from 1, so that a gap shows that one was lost. `at` is the
// simulated time at which the value was read.
pub data Report { point: Point, value: Int, number: Size, at: Int }

// The reply that begins a watch counts as its first report.
pub type Watch {
  pub readonly last: Report,
  pub readonly threshold: Threshold,
  expires: MonotonicTime,
}
  // Nothing but a report moves the value that a change is measured from.
  claim every method except [observe] { @last == old @last }

pub fn Watch.new(
  point: Point,
  value: Int,
  at: Int,
  threshold: Threshold,
  now: MonotonicTime,
) -> Watch {
  Watch { last: Report { point, value, number: 1, at }, threshold, expires: now + lease }
}

pub fn Watch.renew(edit self, threshold: Threshold, now: MonotonicTime) {
  @threshold = threshold
  @expires = now + lease
}

pub fn Watch.observe(edit self, value: Int, at: Int) -> Report? {
  // It reports exactly when the point has moved by the threshold, either way, since it last did.
  claim (result is not none)
    == (value >= old @last.value + @threshold or value <= old @last.value - @threshold)
  claim @threshold == old @threshold
  claim if result is some(report) {
    report == @last
      and report.point == old @last.point
      and report.value == value
      and report.at == at
      and report.number == old @last.number + 1
  } else {
    @last == old @last
  }

  if (value - @last.value).abs() < @threshold { return none }
  @last = Report { point: @last.point, value, number: @last.number + 1, at }
  @last
}

// A caller has at most one watch on each point.
pub type Watches { by_point: Map<Point, Watch> = Map() }
  claim every point, watch in @by_point { watch.last.point == point }

pub spec fn Watches.on(self, point: Point) -> Watch? { @by_point.get(point) }

pub spec fn Watch.is_live(self, now: MonotonicTime) -> Bool { now < @expires }

// It hasn't lapsed, and its point has moved by the threshold since its last report.
pub spec fn Watch.is_due(self, value: Int, now: MonotonicTime) -> Bool {
  @is_live(now) and (value >= @last.value + @threshold or value <= @last.value - @threshold)
}

// This is the report that's due next from these watches.
pub spec fn Watches.owes(self, report: Report, values: Values, now: MonotonicTime) -> Bool {
  @on(report.point) is some(watch)
    and values.get(report.point) == report.value
    and values.get(points.clock) == report.at
    and watch.is_due(report.value, now)
    and report.number == watch.last.number + 1
}

pub fn Watches.new() -> Watches { Watches {} }

pub fn Watches.is_empty(self) -> Bool { @by_point.is_empty() }

// Begins or renews a watch, and returns its latest report. Renewing doesn't make a new report, so
// it's safe to repeat, and it recovers one that was lost.
pub fn Watches.watch(
  edit self,
  point: Point,
  value: Int,
  at: Int,
  threshold: Threshold,
  now: MonotonicTime,
) -> Report {
  claim result == ((old self).on(point)?.last else Report { point, value, number: 1, at })
  claim @on(point) is some(kept) and kept.last == result and kept.threshold == threshold
  claim every other: Point { other == point or @on(other) == (old self).on(other) }

  edit watch = @by_point.get_or_insert(point, Watch.new(point, value, at, threshold, now))
  watch.renew(threshold, now)
  watch.last
}

pub fn Watches.unwatch(edit self, point: Point) {
  claim @on(point) is none
  claim every other: Point { other == point or @on(other) == (old self).on(other) }

  @by_point.swap_remove(point)
}

// Ends the watches that have lapsed, and returns the reports that are due from the rest.
pub fn Watches.observe(edit self, values: Values, now: MonotonicTime) -> List<Report> {
  claim every report in result { (old self).owes(report, values, now) }

  // A watch that hasn't lapsed goes on. If it's due it reports, and measures from that report.
  claim every point: Point {
    if (old self).on(point) is some(before) and before.is_live(now) {
      values.get(point) is some(value)
        and @on(point) is some(after)
        and after.threshold == before.threshold
        and if before.is_due(value, now) {
          result.has(after.last) and after.last.value == value
        } else {
          after == before
        }
    } else {
      @on(point) is none
    }
  }

  @by_point.retain((_, watch) => now < watch.expires)
  at = values[points.clock]
  var reports = List<Report>()
  for point, edit watch in @by_point {
    if watch.observe(values[point], at) is some(report) { reports.push(report) }
  }

  reports
}
