// One caller's watches, and the rule for when each reports.
import ./points { Point }

// A caller that goes away can't say so over UDP, so a watch ends unless it's asked for again.
const lease = 5m

pub type Threshold = Int where it >= 1

// A watch numbers its reports from 1, so that a gap shows that one was lost.
pub data Report { point: Point, value: Int, number: Size }

// The reply that begins a watch counts as its first report.
pub type Watch {
  pub readonly last: Report,
  pub readonly threshold: Threshold,
  expires: MonotonicTime,
}
  // Nothing but a report moves the value that a change is measured from.
  claim every method except [observe] { @last == old @last }

pub fn Watch.new(point: Point, value: Int, threshold: Threshold, now: MonotonicTime) -> Watch {
  Watch { last: Report { point, value, number: 1 }, threshold, expires: now + lease }
}

pub fn Watch.renew(edit self, threshold: Threshold, now: MonotonicTime) {
  @threshold = threshold
  @expires = now + lease
}

pub fn Watch.observe(edit self, value: Int) -> Report? {
  // It reports exactly when the point has moved by the threshold, either way, since it last did.
  claim (result is not none)
    == (value >= old @last.value + @threshold or value <= old @last.value - @threshold)
  claim @threshold == old @threshold
  claim if result is some(report) {
    report == @last
      and report.point == old @last.point
      and report.value == value
      and report.number == old @last.number + 1
  } else {
    @last == old @last
  }

  if (value - @last.value).abs() < @threshold { return none }
  @last = Report { point: @last.point, value, number: @last.number + 1 }
  @last
}

// A caller has at most one watch on each point.
pub type Watches { by_point: Map<Point, Watch> = Map() }

pub fn Watches.new() -> Watches { Watches {} }

pub fn Watches.is_empty(self) -> Bool { @by_point.is_empty() }

// Begins or renews a watch, and returns its latest report. Renewing doesn't make a new report, so
// it's safe to repeat, and it recovers one that was lost.
pub fn Watches.watch(
  edit self,
  point: Point,
  value: Int,
  threshold: Threshold,
  now: MonotonicTime,
) -> Report {
  edit watch = @by_point.get_or_insert(point, Watch.new(point, value, threshold, now))
  watch.renew(threshold, now)
  watch.last
}

pub fn Watches.unwatch(edit self, point: Point) { @by_point.swap_remove(point) }

// Ends the watches that have lapsed, and returns the reports that are due from the rest.
pub fn Watches.observe(edit self, values: Map<Point, Int>, now: MonotonicTime) -> List<Report> {
  @by_point.retain((_, watch) => now < watch.expires)
  var reports = List<Report>()
  for point, edit watch in @by_point {
    if watch.observe(values[point]) is some(report) { reports.push(report) }
  }

  reports
}
