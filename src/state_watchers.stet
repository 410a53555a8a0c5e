// Who is watching, and the reports that each of them is due.
part of state

const max_watchers = 1000

pub data Delivery { watcher: net.Peer, reports: List<Report> }

fn State.watch(
  edit self,
  caller: net.Peer,
  point: Point,
  threshold: Threshold,
  now: MonotonicTime,
) -> Report {
  // A new watch begins from the value that the caller would read, and a renewed one carries on.
  claim if succeeds {
    if (old self).watch_on(caller, point) is some(before) {
      result == before.last
    } else {
      result.value == (old @unit).value(point)
        and result.at == (old self).time()
        and result.number == 1
    }
  }

  claim if succeeds {
    @watch_on(caller, point) is some(kept) and kept.last == result and kept.threshold == threshold
  }

  if @watchers.size() >= max_watchers and not @watchers.has(caller) {
    fail Refusal.too_many_watchers
  }

  (value, at) = (@unit.value(point), @time())
  @watchers.get_or_insert(caller, Watches.new()).watch(point, value, at, threshold, now)
}

fn State.unwatch(edit self, caller: net.Peer, point: Point) {
  claim @watch_on(caller, point) is none
  claim every other: Point {
    other == point or @watch_on(caller, other) == (old self).watch_on(caller, other)
  }

  edit watches = @watchers.get_to_edit(caller) else return
  watches.unwatch(point)
  if watches.is_empty() { @watchers.remove(caller) }
}

// Returns the reports that are due, and forgets the callers who have no watches left.
pub fn State.take_reports(edit self, now: MonotonicTime) -> List<Delivery> {
  // Watching leaves the simulation and the mark alone.
  claim identical(@unit, old @unit) and identical(@marked, old @marked)

  // Each caller is sent just what its own watches owe it, going by the values that it would read.
  claim (old self).is_paid_by(result, (old @unit).values(), now)

  (values, watchers) = (@unit.values(), @watchers.keys())
  var deliveries = List<Delivery>()
  for at, watcher in watchers {
    invariant every caller: net.Peer {
      every report: Report {
        was_owed = (old self).owes(caller, report, values, now)
        is_done = watchers[..at].has(caller)
        is_sent(deliveries, caller, report) == (was_owed and is_done)
          and @owes(caller, report, values, now) == (was_owed and not is_done)
      }
    }

    reports = @observe(watcher, values, now)
    if not reports.is_empty() { deliveries.push(Delivery { watcher, reports }) }
  }

  deliveries
}

fn State.observe(edit self, watcher: net.Peer, values: Values, now: MonotonicTime) -> List<Report> {
  claim every report: Report {
    result.has(report) == (old self).owes(watcher, report, values, now)
  }

  claim every report: Report { not @owes(watcher, report, values, now) }
  claim every other: net.Peer {
    other == watcher or identical(@watchers.get(other), (old @watchers).get(other))
  }

  // A watch that hasn't lapsed goes on, and measures from its latest report.
  claim every point: Point {
    if (old self).watch_on(watcher, point) is some(before) and before.is_live(now) {
      @watch_on(watcher, point) is some(after) and (after == before or result.has(after.last))
    }
  }

  edit watches = @watchers.at_to_edit(watcher)
  reports = watches.observe(values, now)
  if watches.is_empty() { @watchers.remove(watcher) }
  reports
}
