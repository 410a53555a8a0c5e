// Keeping time, pausing, advancing and rewinding.
import server/scenarios { wait }
import ../main { advance_to, ask, drain, exchange, listen, restart, send, value_of, with_server }

with scenarios

fn let_in_freezing_air() {
  expect ask("watch freeze.temp 50") == "ok freeze.temp=220 number=1 at=28800\n"
  expect ask("set outdoor.damper 100") == "ok\n" and ask("set outdoor.temp -250") == "ok\n"
}

const fall_to_the_trip: List<Text> = [
  "report freeze.temp=170 number=2 at=28840",
  "report freeze.temp=120 number=3 at=28869",
  "report freeze.temp=69 number=4 at=28906",
]

// ## Keeping time

test "simulated time keeps up at top speed" {
  with_server(3600, () => {
    wait(2s)
    expect 7200 <= value_of("clock.seconds") - 28_800 <= 7200 + 720
  })
}

test "simulated time passes at the chosen speed" {
  with_server(60, () => {
    before = value_of("clock.seconds")
    wait(10s)
    expect 600 <= value_of("clock.seconds") - before <= 612  // Asking takes up to 200 ms.
  })
}

// ## Pausing

test "a server that starts paused waits at 08:00, and nothing moves" {
  with_server(0, () => {
    expect ask("set fan.speed 100") == "ok\n"
    wait(2s)
    expect ask("read clock.seconds clock.speed fan.speed")
      == "ok clock.seconds=28800 clock.speed=0 fan.speed=0\n"
  })
}

test "a pause holds from its reply, and isn't made up afterward" {
  with_server(600, () => {
    wait(990ms)  // A scene begins 60 ms after its server, so this is halfway between two ticks.
    expect ask("set clock.speed 0") == "ok\n"
    expect ask("overrides") == "ok clock.speed=0\n"
    expect value_of("clock.seconds") == 28_800 + 630
    wait(3s)
    expect value_of("clock.seconds") == 28_800 + 630

    expect ask("release clock.speed") == "ok\n"
    expect value_of("clock.speed") == 600
    wait(1s)

    // The last tick was up to 100 ms ago, and asking takes a little time.
    expect 540 <= value_of("clock.seconds") - (28_800 + 630) <= 660
  })
}

// ## Advancing

test "an advance runs the building to a time, and a repeat goes no further" {
  with_server(0, () => {
    expect ask("advance 32400") == "ok clock.seconds=32400 stop=time\n"
    expect ask("set meeting.people 20") == "ok\n"
    expect ask("7 advance 33300") == "7 ok clock.seconds=33300 stop=time\n"
    for time in ["33300", "30000", "-9223372036854775808"] {
      expect ask("advance {time}") == "ok clock.seconds=33300 stop=time\n"
    }

    expect ask("read meeting.co2 meeting.temp") == "ok meeting.co2=917 meeting.temp=229\n"
    expect ask("why") == "ok room=meeting reason=fresh_air demand=73\n"
  })
}

test "a watcher hears each move in another caller's advance of a whole day" {
  with_server(0, () => {
    expect send("bo", "watch meeting.people 1") == "ok meeting.people=0 number=1 at=28800\n"
    expect ask("advance 115200") == "ok clock.seconds=115200 stop=time\n"
    expect drain("ann").is_empty()
    expect drain("bo") == [
      "report meeting.people=12 number=2 at=36000",
      "report meeting.people=0 number=3 at=39600",
      "report meeting.people=12 number=4 at=50400",
      "report meeting.people=0 number=5 at=57600",
    ]
  })
}

test "an advance's reports share datagrams, and come before its reply" {
  with_server(0, () => {
    expect ask("watch clock.seconds 1") == "ok clock.seconds=28800 number=1 at=28800\n"
    reports = List
      .filled_by(100, at => 28_801 + at)
      .map(time => "report clock.seconds={time} number={time - 28_799} at={time}\n")
    expect ask("advance 28900") == reports[..89].join("")  // as many as fit in 4,096 bytes
    expect listen("ann") == reports[89..].join("")
    expect listen("ann") == "ok clock.seconds=28900 stop=time\n"
  })
}

test "an advance is refused for its words, then for a running clock, then for going too far" {
  (speed, request, refusal) = each(
    (0, "advance 115201", "too_far"),
    (0, "advance 9223372036854775807", "too_far"),
    (0, "advance soon", "bad_number"),
    (0, "advance", "bad_request"),
    (0, "advance 28900 until", "bad_request"),
    (0, "advance 28900 until attic.temp above 0", "unknown_point"),
    (0, "advance 28900 until lobby.temp near 220", "bad_request"),
    (0, "advance 28900 until lobby.temp above 22.5", "bad_number"),
    (0, "advance soon until attic.temp near warm", "bad_request"),
    (0, "advance soon until attic.temp above 0", "bad_number"),
    (0, "advance 115201 until attic.temp above warm", "unknown_point"),
    (0, "advance 115201 until lobby.temp above 0", "too_far"),
    (1, "advance 28900 until attic.temp above 0", "unknown_point"),
    (0, "set clock.speed 3601", "out_of_range"),
    (600, "advance 40000", "clock_running"),
    (1, "advance 0", "clock_running"),
    (1, "advance 999999", "clock_running"),
    (1, "advance soon", "bad_number"),
  )

  with_server(speed, () => {
    expect ask(request).starts_with("error {refusal} ")
    expect value_of("clock.seconds") == 28_800
  })
}

test "`until` is strict, is tried before the first second, and comes before `time`" {
  (request, ending) = each(
    ("28900 until clock.seconds above 28899", "28900 stop=until"),
    ("28900 until clock.seconds above 28900", "28900 stop=time"),
    ("28900 until clock.seconds below 28800", "28900 stop=time"),
    ("28900 until clock.seconds below 28801", "28800 stop=until"),
    ("0 until clock.speed below 1", "28800 stop=until"),
    ("30000 until freeze.trip above -9223372036854775808", "28800 stop=until"),
    ("28801 until freeze.trip below -9223372036854775808", "28801 stop=time"),
  )

  with_server(0, () => {
    expect ask("advance {request}") == "ok clock.seconds={ending}\n"
  })
}

test "an advance shows the fall that trips the unit, and a trip stops it only if it's asked to" {
  with_server(0, () => {
    let_in_freezing_air()
    (request, reply) =
      ("advance 30000 until freeze.trip above 0", "ok clock.seconds=28940 stop=until")
    expect exchange("ann", request) == fall_to_the_trip + [reply]
    expect exchange("ann", request) == [reply]

    expect ask("reset 1").starts_with("error still_cold ")
    expect exchange("ann", "advance 30000 until freeze.temp above 69").last()
      == "ok clock.seconds=28943 stop=until"
    expect ask("reset 1") == "ok\n"
    expect exchange("ann", "advance 36000").last() == "ok clock.seconds=36000 stop=time"
    expect value_of("freeze.trip") == 2
  })
}

test "140 advances of a second each give the same reports and readings as one" {
  with_server(0, () => {
    let_in_freezing_air()
    _ = exchange("ann", "advance 30000 until freeze.trip above 0")
    readings = ask("read")

    restart()
    let_in_freezing_air()
    var reports = List<Text>()
    for time in 28_801..=28_940 {
      var lines = exchange("ann", "advance {time}")
      expect lines.pop() == "ok clock.seconds={time} stop=time"
      reports.append(lines)
    }

    expect reports == fall_to_the_trip and ask("read") == readings
  })
}

// ## Marking and rewinding

test "a mark gives the time, and changes no reading or report" {
  with_server(0, () => {
    let_in_freezing_air()
    readings = ask("read")
    expect ask("7 mark") == "7 ok clock.seconds=28800\n"
    expect drain("ann").is_empty() and ask("read") == readings

    expect exchange("ann", "advance 30000 until freeze.trip above 0")
      == fall_to_the_trip + ["ok clock.seconds=28940 stop=until"]
    expect ask("mark") == "ok clock.seconds=28940\n"
  })
}

test "a mark or a rewind is refused for its words, then for a running clock, then for no mark" {
  (speed, request, refusal) = each(
    (0, "mark now", "bad_request"),
    (600, "mark now", "bad_request"),
    (600, "mark", "clock_running"),
    (0, "rewind 28800", "bad_request"),
    (600, "rewind 28800", "bad_request"),
    (600, "rewind", "clock_running"),
    (0, "rewind", "cannot_rewind"),
  )

  with_server(speed, () => {
    expect ask(request).starts_with("error {refusal} ")
    expect ask("set clock.speed 0") == "ok\n"
    expect ask("rewind").starts_with("error cannot_rewind ")
  })
}

test "two settings can be compared from the same morning, and the first repeats" {
  with_server(0, () => {
    advance_to(32_400)
    expect ask("mark") == "ok clock.seconds=32400\n"
    at_mark = ask("read")
    var endings = List<Text>()
    for (people, co2, temp) in [(20, 917, 229), (8, 753, 225), (20, 917, 229)] {
      expect ask("set meeting.people {people}") == "ok\n"
      advance_to(33_300)
      expect ask("read meeting.co2 meeting.temp") == "ok meeting.co2={co2} meeting.temp={temp}\n"
      endings.push(ask("read"))

      expect ask("rewind") == "ok clock.seconds=32400\n"
      expect ask("overrides") == "ok\n" and ask("read") == at_mark
    }

    expect endings[2] == endings[0]
  })
}

test "a rewind brings back the overrides, and a damper that was on its way" {
  with_server(0, () => {
    expect ask("set lobby.target 200") == "ok\n" and ask("set outdoor.damper 100") == "ok\n"
    advance_to(28_840)
    expect ask("mark") == "ok clock.seconds=28840\n"
    expect ask("release lobby.target") == "ok\n" and ask("set office.target 240") == "ok\n"
    advance_to(30_000)

    expect ask("rewind") == "ok clock.seconds=28840\n"
    expect ask("overrides") == "ok outdoor.damper=100 lobby.target=200\n"
    expect value_of("outdoor.damper") == 40
    advance_to(28_850)
    expect value_of("outdoor.damper") == 50
  })
}

test "a watch carries on through a rewind, and is checked straight after its reply" {
  with_server(0, () => {
    expect ask("mark") == "ok clock.seconds=28800\n"
    expect ask("watch meeting.people 1") == "ok meeting.people=0 number=1 at=28800\n"
    expect exchange("ann", "advance 36000")
      == ["report meeting.people=12 number=2 at=36000", "ok clock.seconds=36000 stop=time"]

    expect ask("rewind") == "ok clock.seconds=28800\n"
    expect listen("ann", 1ms) == "report meeting.people=0 number=3 at=28800\n"
    expect ask("rewind") == "ok clock.seconds=28800\n" and drain("ann").is_empty()
    expect exchange("ann", "advance 36000")
      == ["report meeting.people=12 number=4 at=36000", "ok clock.seconds=36000 stop=time"]
  })
}

test "an advance that's repeated after another caller's rewind runs the clock again" {
  with_server(0, () => {
    expect ask("mark") == "ok clock.seconds=28800\n"
    expect ask("7 advance 29000") == "7 ok clock.seconds=29000 stop=time\n"
    expect send("bo", "rewind") == "ok clock.seconds=28800\n"
    expect ask("7 advance 29000") == "7 ok clock.seconds=29000 stop=time\n"
    expect value_of("clock.seconds") == 29_000
  })
}

test "all callers share one mark, until a restart" {
  with_server(0, () => {
    expect ask("mark") == "ok clock.seconds=28800\n"
    advance_to(30_000)
    expect send("bo", "mark") == "ok clock.seconds=30000\n"
    advance_to(31_000, "bo")
    expect ask("rewind") == "ok clock.seconds=30000\n"

    restart()
    expect ask("rewind").starts_with("error cannot_rewind ")
  })
}

test "a mark lasts while the clock runs, and a rewind leaves the clock paused" {
  with_server(600, () => {
    expect ask("set clock.speed 0") == "ok\n"
    (reply, time) = (ask("mark"), value_of("clock.seconds"))
    expect reply == "ok clock.seconds={time}\n"
    expect ask("release clock.speed") == "ok\n"
    wait(1s)
    for request in ["mark", "rewind"] { expect ask(request).starts_with("error clock_running ") }

    expect ask("set clock.speed 0") == "ok\n"
    expect value_of("clock.seconds") >= time + 600
    expect ask("rewind") == reply
    wait(1s)
    expect value_of("clock.seconds") == time

    // The real time since the mark isn't made up.
    expect ask("release clock.speed") == "ok\n"
    wait(1s)
    expect 540 <= value_of("clock.seconds") - time <= 660
  })
}

test "a rewind ends no trip, and a late copy of a reset from before it clears none after it" {
  with_server(0, () => {
    expect ask("set outdoor.damper 100") == "ok\n" and ask("set outdoor.temp -250") == "ok\n"
    expect ask("mark") == "ok clock.seconds=28800\n"
    at_mark = ask("read")
    for trip in 1..=2 {
      expect ask("advance 30000 until freeze.trip above 0") == "ok clock.seconds=28940 stop=until\n"
      advance_to(28_943)
      tripped = ask("read")
      expect ask("rewind").starts_with("error cannot_rewind ")
      expect ask("reset {trip - 1}").starts_with("error wrong_trip ")
      expect ask("read") == tripped and value_of("freeze.trip") == trip

      expect ask("reset {trip}") == "ok\n"
      expect ask("rewind") == "ok clock.seconds=28800\n" and ask("read") == at_mark
    }
  })
}

test "a rewind brings back the marked trip after its reset, and a watcher hears of each" {
  with_server(0, () => {
    expect ask("set outdoor.damper 100") == "ok\n" and ask("set outdoor.temp -250") == "ok\n"
    advance_to(28_943)
    expect ask("watch freeze.trip 1") == "ok freeze.trip=1 number=1 at=28943\n"
    expect ask("mark") == "ok clock.seconds=28943\n"

    expect ask("reset 1") == "ok\n"
    expect listen("ann") == "report freeze.trip=0 number=2 at=28943\n"
    expect ask("rewind") == "ok clock.seconds=28943\n"
    expect listen("ann") == "report freeze.trip=1 number=3 at=28943\n"
    expect ask("reset 1") == "ok\n"
    expect listen("ann") == "report freeze.trip=0 number=4 at=28943\n"
    expect ask("reset 1") == "ok\n" and listen("ann") == ""
  })
}
