// The order of replies and reports, when sending them is slow enough for other work to cut in.
import tasks
import server/scenarios { wait }
import ../main { ask, exchange, listen, reading_in, send, tick, with_busy_server }

with scenarios

test "a report from a watch that has ended isn't taken for one from the next" {
  with_busy_server(speed: 1, report_time: 500ms, reply_time: 0ms, () => {
    expect ask("watch server.people 1") == "ok server.people=0 number=1 at=28800\n"
    expect ask("set server.people 1") == "ok\n"
    wait(2 * tick)  // The report is now waiting to go out.

    expect exchange("ann", "unwatch server.people").last() == "ok"
    expect ask("watch server.people 40") == "ok server.people=1 number=1 at=28800\n"
    expect listen("ann") == ""
  })
}

test "an advance gives way after a real second, with its reports sent, and can be sent again" {
  with_busy_server(speed: 0, report_time: 400ms, reply_time: 0ms, () => {
    expect ask("watch clock.seconds 1") == "ok clock.seconds=28800 number=1 at=28800\n"
    var time = 28_800
    for _ in 0..2 {
      // Bo asks in the middle of the advance, and is answered after it.
      (heard, reading) = tasks.all(
        () => exchange("ann", "advance 40000"),
        () => {
          _ = tasks.sleep(500ms)
          send("bo", "read clock.seconds", 5s)
        },
      )

      expect heard.size > 1
      for line in heard[..heard.size - 1] {
        time += 1
        expect line == "report clock.seconds={time} number={time - 28_799} at={time}"
      }

      expect heard.last() == "ok clock.seconds={time} stop=busy"
      expect reading == "ok clock.seconds={time}\n"
    }
  })
}

test "a rewind in the middle of another caller's advance waits for it, and for its reports" {
  with_busy_server(speed: 0, report_time: 400ms, reply_time: 0ms, () => {
    expect ask("mark") == "ok clock.seconds=28800\n"
    expect ask("watch clock.seconds 1") == "ok clock.seconds=28800 number=1 at=28800\n"
    (heard, reply) = tasks.all(
      () => exchange("ann", "advance 28900"),
      () => {
        _ = tasks.sleep(200ms)
        send("bo", "rewind", 5s)
      },
    )

    expect heard.size == 101 and heard.last() == "ok clock.seconds=28900 stop=time"
    expect reply == "ok clock.seconds=28800\n"
    expect listen("ann") == "report clock.seconds=28800 number=102 at=28800\n"
  })
}

// ## Callers that act at once

type Count = Int where 0 <= it <= 4
type SmallThreshold = Int where 1 <= it <= 3
type Lag = Int where 0 <= it <= 3  // in ticks
type Act = set(Count) | watch(SmallThreshold) | unwatch | pause(Lag)

// What a caller knows of its watch on server.people, from the lines that have reached it.
data Known { threshold: Int, value: Int, number: Int, at: Int }

fn hear_report(edit known: Known?, line: Str) {
  before = known else panic("{line} came with no watch")
  (value, number, at) = reading_in(line)
  expect number == before.number + 1 and (value - before.value).abs() >= before.threshold
  expect at >= before.at
  known = Known { ..before, value, number, at }
}

// Takes in the reports that come before the request's reply, and returns the reply.
fn ask_and_hear(client: Str, request: Str, edit known: Known?) -> Text {
  var lines = exchange(client, request)
  reply = lines.pop() else panic("{request} got no reply")
  for line in lines { hear_report(edit known, line) }
  reply
}

fn play(client: Str, acts: [Act]) -> Known? {
  var known: Known? = none
  for act in acts {
    match act {
      :set(count) => expect ask_and_hear(client, "set server.people {count}", edit known) == "ok"
      :watch(threshold) => {
        reply = ask_and_hear(client, "watch server.people {threshold}", edit known)
        (value, number, at) = reading_in(reply)
        expect if known is some(had) {
          (value, number, at) == (had.value, had.number, had.at)
        } else {
          number == 1
        }

        known = Known { threshold, value, number, at }
      }
      :unwatch => {
        expect ask_and_hear(client, "unwatch server.people", edit known) == "ok"
        known = none
      }
      :pause(ticks) => wait(tick * ticks)
    }
  }

  known
}

test "callers that act at once hear just what the threshold rule says, however slow the socket" (
  ann: [Act; 8],
  bo: [Act; 8],
  report_lag: Lag,
  reply_lag: Lag,
) {
  with_busy_server(each(0, 1), tick * report_lag, tick * reply_lag, () => {
    callers = [("ann", ann), ("bo", bo)]
    endings = tasks.map(callers, ((client, acts)) => play(client, acts))

    // Once it's quiet, nobody is left a threshold or more out of date.
    wait(2s)
    for at, (client, _) in callers {
      var known = copy endings[at]
      reply = ask_and_hear(client, "read server.people", edit known)
      people = reply.cut('=').1?.to_int() else panic("the reply is a reading")
      if known is some(last) { expect (people - last.value).abs() < last.threshold }
    }
  })
}
