// These tests run the real main on a simulated network and clock.
import tasks
import server/scenarios { checkpoint, send_sigterm, udp_connect_to, wait, write_bytes }
import ./points
import ./unit { Unit }

with scenarios

// ## Starting the server

fn run_scene(program: concurrent fn() -> u8, speed: Int, scene: fn()) {
  scenarios.run(program, settings: ["--port", "8090", "--speed", "{speed}"], () => {
    for client in ["ann", "bo", "cy"] { udp_connect_to(client, 8090) }
    scene()
  })
}

fn with_server(speed: Int, scene: fn()) { run_scene(main, speed, scene) }

// Each datagram takes a while to go out, and the server's other tasks may run meanwhile. On a real
// socket that happens when there are many reports to send.
type BusyUdp { report_time: Duration, reply_time: Duration }

BusyUdp is Udp {
  fn reply(self, socket: net.Socket, to: net.Peer, bytes: [u8]) -> Udp.reply {
    _ = tasks.sleep(if bytes.starts_with("report ") { @report_time } else { @reply_time })
    Udp.reply(socket, to, bytes)
  }

  forward listen, connect, connect_public, write, write_all, send, send_public
  forward receive, receive_now, reply_all, close
}

fn with_busy_server(speed: Int, report_time: Duration, reply_time: Duration, scene: fn()) {
  run_scene(() => with Udp = BusyUdp { report_time, reply_time } { main() }, speed, scene)
}

// Kills the server, and starts it again with the same flags.
fn restart() {
  scenarios.kill()
  scenarios.start([])
}

// ## Talking to it

// Sends a datagram, unless it's empty, and returns the next one to arrive, or "" if none does.
fn send(client: Str, request: [u8], limit: Duration = 200ms) -> Text {
  write_bytes(client, request, limit).bytes().utf8_lossy()
}

fn ask(request: [u8]) -> Text { send("ann", request) }

fn listen(client: Str, limit: Duration = 1s) -> Text { send(client, "", limit) }

// Returns the lines that have reached a caller, once no more come.
fn drain(client: Str) -> List<Text> {
  var heard = ""
  loop {
    datagram = listen(client)
    if datagram.is_empty() { return heard.lines().map(line => Text(line)) }
    heard.add(datagram)
  }
}

// Sends a request, and returns the lines that arrive, up to and including its reply.
fn exchange(client: Str, request: Str) -> List<Text> {
  var heard = send(client, request, 5s)
  while heard.lines().last() is some(line) and line.starts_with("report ") {
    heard.add(listen(client, 5s))
  }

  heard.lines().map(line => Text(line))
}

fn value_of(label: Str) -> Int {
  reply = ask("read {label}")
  reply.trim().strip_prefix("ok {label}=")?.to_int() else panic("the reply is a reading")
}

fn advance_to(time: Int, client: Str = "ann") {
  expect send(client, "advance {time}") == "ok clock.seconds={time} stop=time\n"
}

// ## Requests

test "points are read by name, and a reply repeats its request's tag" {
  with_server(1, () => {
    expect ask("read office.people lobby.people\n") == "ok office.people=6 lobby.people=5\n"
    expect ask("41 read outdoor.temp") == "41 ok outdoor.temp=124\n"
    expect ask("read").starts_with("ok clock.seconds=28800 ")
  })
}

test "a tag comes back as it was written, with leading zeros or however long" {
  tag = each("007", "18446744073709551616")
  with_server(1, () => {
    expect ask("{tag} read server.people") == "{tag} ok server.people=0\n"
  })
}

test "a bad request is told what's wrong" {
  with_server(1, () => {
    expect ask("7 read attic.temp") == "7 error unknown_point there's no point with that name\n"
    expect ask("dance").starts_with("error bad_request ")
    expect ask("7").starts_with("7 error bad_request ")
  })
}

test "a request with several faults is refused for its point, then its number, then what it asks" {
  (request, start) = each(
    ("set attic.temp warm", "error unknown_point "),
    ("watch attic.temp 0", "error unknown_point "),
    ("set lobby.temp warm", "error bad_number "),
    ("set lobby.temp 9999", "error read_only "),
    ("07 advance 28900 until lobby.temp near 220", "07 error bad_request "),
  )

  with_server(0, () => { expect ask(request).starts_with(start) })
}

test "a request with nothing to end or to list succeeds, and a point can be read twice" {
  with_server(0, () => {
    for request in ["unwatch fan.speed", "release lobby.target", "overrides"] {
      expect ask(request) == "ok\n"
    }

    expect ask("read lobby.people lobby.people") == "ok lobby.people=5 lobby.people=5\n"
  })
}

test "replies, blanks and binary datagrams get no reply" {
  with_server(1, () => {
    for text in ["ok", "7 error bad_request no", "report fan.speed=1 number=2", " \n", "\0read"] {
      expect ask(text) == ""
    }

    expect ask([0xff, 0xfe]) == ""
  })
}

test "a request that's too long or isn't ASCII gets no reply, and isn't carried out" {
  with_server(1, () => {
    expect ask("set lobby.people 1".pad_end(4096)) == "ok\n"
    expect ask("set lobby.people 2".pad_end(4097)) == ""
    expect ask("set lobby.people 3 é") == ""
    expect value_of("lobby.people") == 1
  })
}

test "points lists each point's measure, and the range of those that can be set" {
  with_server(1, () => {
    expect ask("points").starts_with(
      "ok clock.seconds:seconds clock.speed:number:0..3600 outdoor.mean:tenths_c:-400..500 "
    )
  })
}

test "points gives every point that README.md lists" {
  unit_points = """
    clock.seconds:seconds clock.speed:number:0..3600
    outdoor.mean:tenths_c:-400..500 outdoor.temp:tenths_c:-400..500
    outdoor.damper:percent:0..100 outdoor.free_cooling:flag return.temp:tenths_c return.co2:ppm
    mixed.temp:tenths_c heating.valve:percent:0..100 freeze.temp:tenths_c freeze.trip:number
    cooling.valve:percent:0..100 supply.temp:tenths_c supply.target:tenths_c
    fan.speed:percent:0..100 fan.flow:liters_per_second fan.pressure:pascals
    """
  room_points = """
    temp:tenths_c target:tenths_c:160..280 co2:ppm co2_limit:ppm:750..2000 people:people:0..50
    demand:percent damper:percent:0..100 reheat:percent:0..100 flow:liters_per_second
    """
  var expected = "ok {unit_points.replace("\n", " ")}"
  for room in ["lobby", "office", "meeting", "corner", "server"] {
    for point in room_points.words() { expected.add(" {room}.{point}") }
  }

  with_server(1, () => { expect ask("points") == "{expected}\n" })
}

test "a value that's set holds for every caller until it's released" {
  with_server(1, () => {
    expect ask("set meeting.people 30") == "ok\n"
    expect ask("set outdoor.mean -60") == "ok\n"
    expect send("bo", "read meeting.people outdoor.temp")
      == "ok meeting.people=30 outdoor.temp=-76\n"
    expect ask("overrides") == "ok outdoor.mean=-60 meeting.people=30\n"
    expect ask("release meeting.people") == "ok\n"
    expect value_of("meeting.people") == 0
    expect ask("overrides") == "ok outdoor.mean=-60\n"
  })
}

test "a refused write changes nothing" {
  with_server(1, () => {
    expect ask("set lobby.people 50") == "ok\n"
    expect ask("set lobby.people 51").starts_with("error out_of_range ")
    expect ask("set lobby.people -1").starts_with("error out_of_range ")
    expect ask("set lobby.people 2.5").starts_with("error bad_number ")
    expect ask("set lobby.people 99999999999999999999").starts_with("error bad_number ")
    expect ask("set lobby.people").starts_with("error bad_request ")
    expect ask("set clock.seconds 0").starts_with("error read_only ")
    expect ask("release clock.seconds").starts_with("error read_only ")
    expect ask("overrides") == "ok lobby.people=50\n"
  })
}

test "callers that write at once lose none of each other's writes" {
  with_server(3600, () => {
    writes = [("ann", "lobby"), ("bo", "office"), ("cy", "corner")]
    replies = simulate(
      only: [],
      () => tasks.map(writes, ((client, room)) => send(client, "set {room}.people 9")),
    )
    expect replies == ["ok\n", "ok\n", "ok\n"]
    expect ask("overrides") == "ok lobby.people=9 office.people=9 corner.people=9\n"
  })
}

test "a fan that's commanded on stays off while every damper is shut" {
  with_server(60, () => {
    expect ask("set fan.speed 100") == "ok\n"
    for room in ["lobby", "office", "meeting", "corner", "server"] {
      expect ask("set {room}.damper 0") == "ok\n"
    }

    wait(2s)
    expect ask("read fan.speed fan.flow fan.pressure")
      == "ok fan.speed=0 fan.flow=0 fan.pressure=0\n"

    expect ask("set corner.damper 100") == "ok\n"
    wait(2s)
    expect ask("read fan.speed fan.flow corner.flow")
      == "ok fan.speed=100 fan.flow=273 corner.flow=273\n"
  })
}

test "a freeze trip outranks commands until it's reset, and a late copy of a reset does nothing" {
  with_server(60, () => {
    for request in ["set outdoor.temp -250", "set outdoor.damper 100", "set fan.speed 100"] {
      expect ask(request) == "ok\n"
    }

    wait(10s)
    expect ask("set heating.valve 0") == "ok\n"
    wait(10s)
    expect ask("read freeze.trip fan.speed outdoor.damper heating.valve")
      == "ok freeze.trip=1 fan.speed=0 outdoor.damper=0 heating.valve=100\n"
    expect ask("why") == "ok room=none reason=freeze_trip\n"

    // The cause is still there, so it trips again.
    expect ask("reset 1") == "ok\n"
    wait(2 * tick)  // The fan only moves when simulated time does.
    expect value_of("fan.speed") > 0
    wait(10s)
    expect ask("reset 1").starts_with("error wrong_trip ")
    expect value_of("freeze.trip") == 2

    expect ask("release outdoor.damper") == "ok\n"
    expect ask("reset 2") == "ok\n"
    expect ask("reset 2") == "ok\n"
    wait(10s)
    expect ask("read freeze.trip fan.speed") == "ok freeze.trip=0 fan.speed=100\n"
  })
}

// After ten minutes the two small rooms are already being helped, so they ask for less than all.
test "why names the room that asks the most, and what for" {
  (request, reply) = each(
    ("set office.target 160", "ok room=office reason=cooling demand=100\n"),
    ("set corner.target 280", "ok room=corner reason=heating demand=89\n"),
    ("set meeting.people 25", "ok room=meeting reason=fresh_air demand=77\n"),
    ("set fan.speed 0", "ok room=none reason=fan_stopped\n"),
  )

  with_server(60, () => {
    expect ask(request) == "ok\n"
    wait(10s)
    expect ask("why") == reply
  })
}

test "why tells a satisfied building from one whose fan hasn't started" {
  with_server(1, () => {
    expect ask("why") == "ok room=none reason=fan_stopped\n"
    wait(1s)
    expect ask("why") == "ok room=none reason=satisfied\n"
  })
}

test "each watcher hears of a move by its own threshold, from its own last report" {
  with_server(1, () => {
    expect send("bo", "watch meeting.people 3") == "ok meeting.people=0 number=1 at=28800\n"
    expect send("cy", "watch meeting.people 5") == "ok meeting.people=0 number=1 at=28800\n"

    expect ask("set meeting.people 2") == "ok\n"
    expect listen("bo") == "" and listen("cy") == ""
    expect ask("set meeting.people 3") == "ok\n"
    expect listen("bo") == "report meeting.people=3 number=2 at=28802\n" and listen("cy") == ""
    expect ask("set meeting.people 5") == "ok\n"
    expect listen("bo") == "" and listen("cy") == "report meeting.people=5 number=2 at=28803\n"

    // Asking again repeats the last report, and doesn't start measuring afresh.
    expect send("bo", "watch meeting.people 3") == "ok meeting.people=3 number=2 at=28802\n"
    expect send("cy", "unwatch meeting.people") == "ok\n"
    expect ask("set meeting.people 0") == "ok\n"
    expect listen("bo") == "report meeting.people=0 number=3 at=28804\n" and listen("cy") == ""
  })
}

test "points that move together are reported in one datagram" {
  with_server(1, () => {
    expect ask("set outdoor.damper 100") == "ok\n"
    expect ask("set outdoor.temp -400") == "ok\n"
    expect send("bo", "watch freeze.trip 1") == "ok freeze.trip=0 number=1 at=28800\n"
    expect ask("set heating.valve 0") == "ok\n"
    expect send("bo", "watch heating.valve 50") == "ok heating.valve=0 number=1 at=28800\n"
    expect listen("bo", 3m)
      == "report freeze.trip=1 number=2 at=28855\nreport heating.valve=100 number=2 at=28855\n"
  })
}

test "a threshold has to be a whole number from 1 up" {
  with_server(1, () => {
    for threshold in ["0", "-1", "1.5", "x", "9223372036854775808"] {
      expect ask("watch fan.speed {threshold}").starts_with("error bad_threshold ")
    }

    expect ask("watch outdoor.temp 9223372036854775807")
      == "ok outdoor.temp=124 number=1 at=28800\n"
    expect ask("set outdoor.temp -400") == "ok\n"
    expect listen("ann", 5s) == ""
  })
}

test "a request that can't be parsed leaves the watches and the clock as they were" {
  with_server(1, () => {
    expect ask("watch server.people 2") == "ok server.people=0 number=1 at=28800\n"
    for request in ["watch server.people 0", "unwatch server.people 2", "unwatch server.peopl"] {
      expect ask(request).starts_with("error ")
    }

    expect value_of("clock.seconds") == 28_800
    expect ask("set server.people 1") == "ok\n"
    expect listen("ann") == ""
    expect send("bo", "set server.people 2") == "ok\n"
    expect listen("ann") == "report server.people=2 number=2 at=28801\n"
  })
}

test "a watch that isn't renewed ends, paused or not" {
  with_server(each(0, 1), () => {
    expect send("bo", "watch server.people 1") == "ok server.people=0 number=1 at=28800\n"
    wait(5m)
    expect ask("set server.people 1") == "ok\n"
    expect listen("bo") == ""
  })
}

test "points are checked ten times a second" {
  with_server(3600, () => {
    expect ask("watch clock.seconds 1") == "ok clock.seconds=28800 number=1 at=28800\n"
    for checks in 1..=10 {
      time = 28_800 + 360 * checks
      expect listen("ann") == "report clock.seconds={time} number={checks + 1} at={time}\n"
    }
  })
}

test "simulated time keeps up at top speed" {
  with_server(3600, () => {
    wait(2s)
    expect 7200 <= value_of("clock.seconds") - 28_800 <= 7200 + 720
  })
}

test "a speed outside 0 to 3600 is refused" {
  speed = each(-1, 3601)
  scenarios.run(main, autostart: false, () => {
    expect scenarios.run_command("--port 8090 --speed={speed}").exit_code == 2
  })
}

test "simulated time passes at the chosen speed" {
  with_server(60, () => {
    before = value_of("clock.seconds")
    wait(10s)
    expect 600 <= value_of("clock.seconds") - before <= 612  // Asking takes up to 200 ms.
  })
}

test "a shutdown is prompt" {
  with_server(1, () => {
    since = checkpoint()
    send_sigterm()
    expect since.exit_codes() == [0] and checkpoint().at - since.at < 1000
  })
}

// ## Pausing

test "a server that starts paused waits at 08:00, and nothing moves" {
  with_server(0, () => {
    expect ask("set fan.speed 100") == "ok\n"
    wait(2s)
    expect ask("read clock.seconds clock.speed fan.speed")
      == "ok clock.seconds=28800 clock.speed=0 fan.speed=0\n"
  })
}

test "a pause holds from its reply, and isn't made up afterward" {
  with_server(600, () => {
    wait(990ms)  // A scene begins 60 ms after its server, so this is halfway between two ticks.
    expect ask("set clock.speed 0") == "ok\n"
    expect ask("overrides") == "ok clock.speed=0\n"
    expect value_of("clock.seconds") == 28_800 + 630
    wait(3s)
    expect value_of("clock.seconds") == 28_800 + 630

    expect ask("release clock.speed") == "ok\n"
    expect value_of("clock.speed") == 600
    wait(1s)

    // The last tick was up to 100 ms ago, and asking takes a little time.
    expect 540 <= value_of("clock.seconds") - (28_800 + 630) <= 660
  })
}

test "while paused, a move that's undone at once is reported, straight after each reply" {
  with_server(0, () => {
    expect ask("watch lobby.target 10") == "ok lobby.target=220 number=1 at=28800\n"
    expect ask("set lobby.target 200") == "ok\n"
    expect ask("release lobby.target") == "report lobby.target=200 number=2 at=28800\n"
    expect listen("ann", 1ms) == "ok\n"
    expect listen("ann", 1ms) == "report lobby.target=220 number=3 at=28800\n"

    expect ask("advance 28900") == "ok clock.seconds=28900 stop=time\n"
    expect ask("watch lobby.target 10") == "ok lobby.target=220 number=3 at=28800\n"
  })
}

test "while paused, a lower threshold reports at once" {
  with_server(0, () => {
    expect ask("watch server.people 5") == "ok server.people=0 number=1 at=28800\n"
    expect ask("set server.people 3") == "ok\n"
    expect ask("watch server.people 3") == "ok server.people=0 number=1 at=28800\n"
    expect listen("ann", 1ms) == "report server.people=3 number=2 at=28800\n"
  })
}

test "another caller hears at once that the clock has started, and that it has paused" {
  with_server(0, () => {
    expect send("bo", "watch clock.speed 1") == "ok clock.speed=0 number=1 at=28800\n"
    expect ask("set clock.speed 5") == "ok\n" and ask("release clock.speed") == "ok\n"
    expect listen("bo", 1ms) == "report clock.speed=5 number=2 at=28800\n"
    expect listen("bo", 1ms) == "report clock.speed=0 number=3 at=28800\n"
  })
}

test "while the clock runs, a move that's undone between two checks isn't reported" {
  with_server(1, () => {
    expect send("bo", "watch lobby.target 10") == "ok lobby.target=220 number=1 at=28800\n"
    expect ask("set lobby.target 200") == "ok\n" and ask("release lobby.target") == "ok\n"
    expect listen("bo") == ""
  })
}

// ## Advancing

test "an advance runs the building to a time, and a repeat goes no further" {
  with_server(0, () => {
    expect ask("advance 32400") == "ok clock.seconds=32400 stop=time\n"
    expect ask("set meeting.people 20") == "ok\n"
    expect ask("7 advance 33300") == "7 ok clock.seconds=33300 stop=time\n"
    for time in ["33300", "30000", "-9223372036854775808"] {
      expect ask("advance {time}") == "ok clock.seconds=33300 stop=time\n"
    }

    expect ask("read meeting.co2 meeting.temp") == "ok meeting.co2=917 meeting.temp=229\n"
    expect ask("why") == "ok room=meeting reason=fresh_air demand=73\n"
  })
}

test "a watcher hears each move in another caller's advance of a whole day" {
  with_server(0, () => {
    expect send("bo", "watch meeting.people 1") == "ok meeting.people=0 number=1 at=28800\n"
    expect ask("advance 115200") == "ok clock.seconds=115200 stop=time\n"
    expect drain("ann").is_empty()
    expect drain("bo") == [
      "report meeting.people=12 number=2 at=36000",
      "report meeting.people=0 number=3 at=39600",
      "report meeting.people=12 number=4 at=50400",
      "report meeting.people=0 number=5 at=57600",
    ]
  })
}

test "an advance's reports share datagrams, and come before its reply" {
  with_server(0, () => {
    expect ask("watch clock.seconds 1") == "ok clock.seconds=28800 number=1 at=28800\n"
    reports = List
      .filled_by(100, at => 28_801 + at)
      .map(time => "report clock.seconds={time} number={time - 28_799} at={time}\n")
    expect ask("advance 28900") == reports[..89].join("")  // as many as fit in 4,096 bytes
    expect listen("ann") == reports[89..].join("")
    expect listen("ann") == "ok clock.seconds=28900 stop=time\n"
  })
}

test "a watch that's sent again gives its last number, and one that's ended first starts afresh" {
  with_server(0, () => {
    expect send("bo", "watch clock.seconds 30") == "ok clock.seconds=28800 number=1 at=28800\n"
    advance_to(28_900)
    _ = drain("bo")
    expect send("bo", "watch clock.seconds 30") == "ok clock.seconds=28890 number=4 at=28890\n"
    expect send("bo", "unwatch clock.seconds") == "ok\n"
    expect send("bo", "watch clock.seconds 30") == "ok clock.seconds=28900 number=1 at=28900\n"
  })
}

test "an advance is refused for its words, then for a running clock, then for going too far" {
  (speed, request, refusal) = each(
    (0, "advance 115201", "too_far"),
    (0, "advance 9223372036854775807", "too_far"),
    (0, "advance soon", "bad_number"),
    (0, "advance", "bad_request"),
    (0, "advance 28900 until", "bad_request"),
    (0, "advance 28900 until attic.temp above 0", "unknown_point"),
    (0, "advance 28900 until lobby.temp near 220", "bad_request"),
    (0, "advance 28900 until lobby.temp above 22.5", "bad_number"),
    (0, "advance soon until attic.temp near warm", "bad_request"),
    (0, "advance soon until attic.temp above 0", "bad_number"),
    (0, "advance 115201 until attic.temp above warm", "unknown_point"),
    (0, "advance 115201 until lobby.temp above 0", "too_far"),
    (1, "advance 28900 until attic.temp above 0", "unknown_point"),
    (0, "set clock.speed 3601", "out_of_range"),
    (600, "advance 40000", "clock_running"),
    (1, "advance 0", "clock_running"),
    (1, "advance 999999", "clock_running"),
    (1, "advance soon", "bad_number"),
  )

  with_server(speed, () => {
    expect ask(request).starts_with("error {refusal} ")
    expect value_of("clock.seconds") == 28_800
  })
}

test "`until` is strict, is tried before the first second, and comes before `time`" {
  (request, ending) = each(
    ("28900 until clock.seconds above 28899", "28900 stop=until"),
    ("28900 until clock.seconds above 28900", "28900 stop=time"),
    ("28900 until clock.seconds below 28800", "28900 stop=time"),
    ("28900 until clock.seconds below 28801", "28800 stop=until"),
    ("0 until clock.speed below 1", "28800 stop=until"),
    ("30000 until freeze.trip above -9223372036854775808", "28800 stop=until"),
    ("28801 until freeze.trip below -9223372036854775808", "28801 stop=time"),
  )

  with_server(0, () => {
    expect ask("advance {request}") == "ok clock.seconds={ending}\n"
  })
}

fn let_in_freezing_air() {
  expect ask("watch freeze.temp 50") == "ok freeze.temp=220 number=1 at=28800\n"
  expect ask("set outdoor.damper 100") == "ok\n" and ask("set outdoor.temp -250") == "ok\n"
}

const fall_to_the_trip: List<Text> = [
  "report freeze.temp=170 number=2 at=28840",
  "report freeze.temp=120 number=3 at=28869",
  "report freeze.temp=69 number=4 at=28906",
]

test "an advance shows the fall that trips the unit, and a trip stops it only if it's asked to" {
  with_server(0, () => {
    let_in_freezing_air()
    (request, reply) =
      ("advance 30000 until freeze.trip above 0", "ok clock.seconds=28940 stop=until")
    expect exchange("ann", request) == fall_to_the_trip + [reply]
    expect exchange("ann", request) == [reply]

    expect ask("reset 1").starts_with("error still_cold ")
    expect exchange("ann", "advance 30000 until freeze.temp above 69").last()
      == "ok clock.seconds=28943 stop=until"
    expect ask("reset 1") == "ok\n"
    expect exchange("ann", "advance 36000").last() == "ok clock.seconds=36000 stop=time"
    expect value_of("freeze.trip") == 2
  })
}

test "140 advances of a second each give the same reports and readings as one" {
  with_server(0, () => {
    let_in_freezing_air()
    _ = exchange("ann", "advance 30000 until freeze.trip above 0")
    readings = ask("read")

    restart()
    let_in_freezing_air()
    var reports = List<Text>()
    for time in 28_801..=28_940 {
      var lines = exchange("ann", "advance {time}")
      expect lines.pop() == "ok clock.seconds={time} stop=time"
      reports.append(lines)
    }

    expect reports == fall_to_the_trip and ask("read") == readings
  })
}

// ## Marking and rewinding

test "a mark gives the time, and changes no reading or report" {
  with_server(0, () => {
    let_in_freezing_air()
    readings = ask("read")
    expect ask("7 mark") == "7 ok clock.seconds=28800\n"
    expect drain("ann").is_empty() and ask("read") == readings

    expect exchange("ann", "advance 30000 until freeze.trip above 0")
      == fall_to_the_trip + ["ok clock.seconds=28940 stop=until"]
    expect ask("mark") == "ok clock.seconds=28940\n"
  })
}

test "a mark or a rewind is refused for its words, then for a running clock, then for no mark" {
  (speed, request, refusal) = each(
    (0, "mark now", "bad_request"),
    (600, "mark now", "bad_request"),
    (600, "mark", "clock_running"),
    (0, "rewind 28800", "bad_request"),
    (600, "rewind 28800", "bad_request"),
    (600, "rewind", "clock_running"),
    (0, "rewind", "cannot_rewind"),
  )

  with_server(speed, () => {
    expect ask(request).starts_with("error {refusal} ")
    expect ask("set clock.speed 0") == "ok\n"
    expect ask("rewind").starts_with("error cannot_rewind ")
  })
}

test "two settings can be compared from the same morning, and the first repeats" {
  with_server(0, () => {
    advance_to(32_400)
    expect ask("mark") == "ok clock.seconds=32400\n"
    at_mark = ask("read")
    var endings = List<Text>()
    for (people, co2, temp) in [(20, 917, 229), (8, 753, 225), (20, 917, 229)] {
      expect ask("set meeting.people {people}") == "ok\n"
      advance_to(33_300)
      expect ask("read meeting.co2 meeting.temp") == "ok meeting.co2={co2} meeting.temp={temp}\n"
      endings.push(ask("read"))

      expect ask("rewind") == "ok clock.seconds=32400\n"
      expect ask("overrides") == "ok\n" and ask("read") == at_mark
    }

    expect endings[2] == endings[0]
  })
}

test "a rewind brings back the overrides, and a damper that was on its way" {
  with_server(0, () => {
    expect ask("set lobby.target 200") == "ok\n" and ask("set outdoor.damper 100") == "ok\n"
    advance_to(28_840)
    expect ask("mark") == "ok clock.seconds=28840\n"
    expect ask("release lobby.target") == "ok\n" and ask("set office.target 240") == "ok\n"
    advance_to(30_000)

    expect ask("rewind") == "ok clock.seconds=28840\n"
    expect ask("overrides") == "ok outdoor.damper=100 lobby.target=200\n"
    expect value_of("outdoor.damper") == 40
    advance_to(28_850)
    expect value_of("outdoor.damper") == 50
  })
}

test "a watch carries on through a rewind, and is checked straight after its reply" {
  with_server(0, () => {
    expect ask("mark") == "ok clock.seconds=28800\n"
    expect ask("watch meeting.people 1") == "ok meeting.people=0 number=1 at=28800\n"
    expect exchange("ann", "advance 36000")
      == ["report meeting.people=12 number=2 at=36000", "ok clock.seconds=36000 stop=time"]

    expect ask("rewind") == "ok clock.seconds=28800\n"
    expect listen("ann", 1ms) == "report meeting.people=0 number=3 at=28800\n"
    expect ask("rewind") == "ok clock.seconds=28800\n" and drain("ann").is_empty()
    expect exchange("ann", "advance 36000")
      == ["report meeting.people=12 number=4 at=36000", "ok clock.seconds=36000 stop=time"]
  })
}

test "an advance that's repeated after another caller's rewind runs the clock again" {
  with_server(0, () => {
    expect ask("mark") == "ok clock.seconds=28800\n"
    expect ask("7 advance 29000") == "7 ok clock.seconds=29000 stop=time\n"
    expect send("bo", "rewind") == "ok clock.seconds=28800\n"
    expect ask("7 advance 29000") == "7 ok clock.seconds=29000 stop=time\n"
    expect value_of("clock.seconds") == 29_000
  })
}

test "all callers share one mark, until a restart" {
  with_server(0, () => {
    expect ask("mark") == "ok clock.seconds=28800\n"
    advance_to(30_000)
    expect send("bo", "mark") == "ok clock.seconds=30000\n"
    advance_to(31_000, "bo")
    expect ask("rewind") == "ok clock.seconds=30000\n"

    restart()
    expect ask("rewind").starts_with("error cannot_rewind ")
  })
}

test "a mark lasts while the clock runs, and a rewind leaves the clock paused" {
  with_server(600, () => {
    expect ask("set clock.speed 0") == "ok\n"
    (reply, time) = (ask("mark"), value_of("clock.seconds"))
    expect reply == "ok clock.seconds={time}\n"
    expect ask("release clock.speed") == "ok\n"
    wait(1s)
    for request in ["mark", "rewind"] { expect ask(request).starts_with("error clock_running ") }

    expect ask("set clock.speed 0") == "ok\n"
    expect value_of("clock.seconds") >= time + 600
    expect ask("rewind") == reply
    wait(1s)
    expect value_of("clock.seconds") == time

    // The real time since the mark isn't made up.
    expect ask("release clock.speed") == "ok\n"
    wait(1s)
    expect 540 <= value_of("clock.seconds") - time <= 660
  })
}

test "a rewind ends no trip, and a late copy of a reset from before it clears none after it" {
  with_server(0, () => {
    expect ask("set outdoor.damper 100") == "ok\n" and ask("set outdoor.temp -250") == "ok\n"
    expect ask("mark") == "ok clock.seconds=28800\n"
    at_mark = ask("read")
    for trip in 1..=2 {
      expect ask("advance 30000 until freeze.trip above 0") == "ok clock.seconds=28940 stop=until\n"
      advance_to(28_943)
      tripped = ask("read")
      expect ask("rewind").starts_with("error cannot_rewind ")
      expect ask("reset {trip - 1}").starts_with("error wrong_trip ")
      expect ask("read") == tripped and value_of("freeze.trip") == trip

      expect ask("reset {trip}") == "ok\n"
      expect ask("rewind") == "ok clock.seconds=28800\n" and ask("read") == at_mark
    }
  })
}

test "a rewind brings back the marked trip after its reset, and a watcher hears of each" {
  with_server(0, () => {
    expect ask("set outdoor.damper 100") == "ok\n" and ask("set outdoor.temp -250") == "ok\n"
    advance_to(28_943)
    expect ask("watch freeze.trip 1") == "ok freeze.trip=1 number=1 at=28943\n"
    expect ask("mark") == "ok clock.seconds=28943\n"

    expect ask("reset 1") == "ok\n"
    expect listen("ann") == "report freeze.trip=0 number=2 at=28943\n"
    expect ask("rewind") == "ok clock.seconds=28943\n"
    expect listen("ann") == "report freeze.trip=1 number=3 at=28943\n"
    expect ask("reset 1") == "ok\n"
    expect listen("ann") == "report freeze.trip=0 number=4 at=28943\n"
    expect ask("reset 1") == "ok\n" and listen("ann") == ""
  })
}

// ## Holding steady

test "through a usual day, the unit makes just these moves" {
  last_reports = [
    ("fan.speed", "60 number=142 at=106870"),
    ("outdoor.damper", "45 number=306 at=114732"),
    ("outdoor.free_cooling", "1 number=4 at=57629"),
    ("cooling.valve", "0 number=107 at=67460"),
    ("heating.valve", "0 number=9 at=28906"),
    ("supply.target", "176 number=199 at=113332"),
    ("server.demand", "44 number=197 at=112209"),
  ]

  with_server(0, () => {
    for (label, _) in last_reports { expect ask("watch {label} 1").starts_with("ok {label}=") }
    for time in 32_400..=115_200 by 3600 {
      expect exchange("ann", "advance {time}").last() == "ok clock.seconds={time} stop=time"
    }

    for (label, last) in last_reports { expect ask("watch {label} 1") == "ok {label}={last}\n" }
  })
}

// A demand of 52 would by itself make the target 168.
test "the supply target gives way by a tenth of a degree rather than turn the outdoor damper" {
  with_server(0, () => {
    for (time, demand) in [(32_679, 53), (32_680, 52)] {
      advance_to(time)
      expect ask("why") == "ok room=lobby reason=cooling demand={demand}\n"
      expect ask("read supply.target outdoor.damper") == "ok supply.target=167 outdoor.damper=67\n"
    }
  })
}

test "free cooling that has stopped doesn't start again in the same air, but a rewind restores it" {
  with_server(0, () => {
    expect ask("set server.target 180") == "ok\n"
    for (outdoor, time) in [(170, 34_200), (195, 34_320), (197, 34_330)] {
      expect ask("set outdoor.temp {outdoor}") == "ok\n"
      advance_to(time)
    }

    read_intake = "read outdoor.damper outdoor.free_cooling"
    expect value_of("return.temp") == 209
    expect ask(read_intake) == "ok outdoor.damper=11 outdoor.free_cooling=1\n"
    expect ask("mark") == "ok clock.seconds=34330\n"
    for (outdoor, time) in [(198, 34_331), (197, 34_341)] {
      expect ask("set outdoor.temp {outdoor}") == "ok\n"
      advance_to(time)
    }

    expect ask(read_intake) == "ok outdoor.damper=10 outdoor.free_cooling=0\n"
    expect ask("rewind") == "ok clock.seconds=34330\n"
    advance_to(34_341)
    expect ask(read_intake) == "ok outdoor.damper=11 outdoor.free_cooling=1\n"
  })
}

// ## A busy socket

test "a report from a watch that has ended isn't taken for one from the next" {
  with_busy_server(speed: 1, report_time: 500ms, reply_time: 0ms, () => {
    expect ask("watch server.people 1") == "ok server.people=0 number=1 at=28800\n"
    expect ask("set server.people 1") == "ok\n"
    wait(2 * tick)  // The report is now waiting to go out.

    expect exchange("ann", "unwatch server.people").last() == "ok"
    expect ask("watch server.people 40") == "ok server.people=1 number=1 at=28800\n"
    expect listen("ann") == ""
  })
}

test "an advance gives way after a real second, with its reports sent, and can be sent again" {
  with_busy_server(speed: 0, report_time: 400ms, reply_time: 0ms, () => {
    expect ask("watch clock.seconds 1") == "ok clock.seconds=28800 number=1 at=28800\n"
    var time = 28_800
    for _ in 0..2 {
      // Bo asks in the middle of the advance, and is answered after it.
      (heard, reading) = tasks.all(
        () => exchange("ann", "advance 40000"),
        () => {
          _ = tasks.sleep(500ms)
          send("bo", "read clock.seconds", 5s)
        },
      )

      expect heard.size > 1
      for line in heard[..heard.size - 1] {
        time += 1
        expect line == "report clock.seconds={time} number={time - 28_799} at={time}"
      }

      expect heard.last() == "ok clock.seconds={time} stop=busy"
      expect reading == "ok clock.seconds={time}\n"
    }
  })
}

test "a rewind in the middle of another caller's advance waits for it, and for its reports" {
  with_busy_server(speed: 0, report_time: 400ms, reply_time: 0ms, () => {
    expect ask("mark") == "ok clock.seconds=28800\n"
    expect ask("watch clock.seconds 1") == "ok clock.seconds=28800 number=1 at=28800\n"
    (heard, reply) = tasks.all(
      () => exchange("ann", "advance 28900"),
      () => {
        _ = tasks.sleep(200ms)
        send("bo", "rewind", 5s)
      },
    )

    expect heard.size == 101 and heard.last() == "ok clock.seconds=28900 stop=time"
    expect reply == "ok clock.seconds=28800\n"
    expect listen("ann") == "report clock.seconds=28800 number=102 at=28800\n"
  })
}

type Count = Int where 0 <= it <= 4
type SmallThreshold = Int where 1 <= it <= 3
type Lag = Int where 0 <= it <= 3  // in ticks
type Act = set(Count) | watch(SmallThreshold) | unwatch | pause(Lag)

// What a caller knows of its watch on server.people, from the lines that have reached it.
data Known { threshold: Int, value: Int, number: Int, at: Int }

fn reading_in(line: Str) -> (Int, Int, Int) {
  [value, number, at] = line.words().filter_map(word => word.cut('=').1?.to_int())
    else panic("{line} has a value, a number and a time")
  (value, number, at)
}

fn hear_report(edit known: Known?, line: Str) {
  before = known else panic("{line} came with no watch")
  (value, number, at) = reading_in(line)
  expect number == before.number + 1 and (value - before.value).abs() >= before.threshold
  expect at >= before.at
  known = Known { ..before, value, number, at }
}

// Takes in the reports that come before the request's reply, and returns the reply.
fn ask_and_hear(client: Str, request: Str, edit known: Known?) -> Text {
  var lines = exchange(client, request)
  reply = lines.pop() else panic("{request} got no reply")
  for line in lines { hear_report(edit known, line) }
  reply
}

fn play(client: Str, acts: [Act]) -> Known? {
  var known: Known? = none
  for act in acts {
    match act {
      :set(count) => expect ask_and_hear(client, "set server.people {count}", edit known) == "ok"
      :watch(threshold) => {
        reply = ask_and_hear(client, "watch server.people {threshold}", edit known)
        (value, number, at) = reading_in(reply)
        expect if known is some(had) {
          (value, number, at) == (had.value, had.number, had.at)
        } else {
          number == 1
        }

        known = Known { threshold, value, number, at }
      }
      :unwatch => {
        expect ask_and_hear(client, "unwatch server.people", edit known) == "ok"
        known = none
      }
      :pause(ticks) => wait(tick * ticks)
    }
  }

  known
}

test "callers that act at once hear just what the threshold rule says, however slow the socket" (
  ann: [Act; 8],
  bo: [Act; 8],
  report_lag: Lag,
  reply_lag: Lag,
) {
  with_busy_server(each(0, 1), tick * report_lag, tick * reply_lag, () => {
    callers = [("ann", ann), ("bo", bo)]
    endings = tasks.map(callers, ((client, acts)) => play(client, acts))

    // Once it's quiet, nobody is left a threshold or more out of date.
    wait(2s)
    for at, (client, _) in callers {
      var known = copy endings[at]
      reply = ask_and_hear(client, "read server.people", edit known)
      people = reply.cut('=').1?.to_int() else panic("the reply is a reading")
      if known is some(last) { expect (people - last.value).abs() < last.threshold }
    }
  })
}

// ## Trials, against a plain model

type Caller = ann | bo
type Seconds = Int where 0 <= it <= 40
type Offset = Int where -3 <= it <= 3
type Piece = Int where 1 <= it <= 20

table Knob | label: Str       | value: Int {
  crowd    | "meeting.people" | 30
  cold     | "outdoor.temp"   | -400
  intake   | "outdoor.damper" | 100
}

table Dial | label: Str {
  people   | "meeting.people"
  co2      | "meeting.co2"
  sensor   | "freeze.temp"
  clock    | "clock.seconds"
}

// An `until` is offset from what its dial reads as the advance begins.
type Move =
  | set(Knob)
  | release(Knob)
  | watch(Dial, SmallThreshold)
  | unwatch(Dial)
  | advance(Seconds)
  | advance_until(Seconds, Dial, is_above: Bool, Offset)
  | mark
  | rewind

data ModelWatch { caller: Caller, dial: Dial, threshold: Int, last: Int, number: Int, at: Int }

// The bare simulation, its copy at the mark and a list of watches. It knows nothing of real time.
type Model { unit: Unit = Unit.new(0), marked: Unit? = none, watches: List<ModelWatch> = [] }

// A request, its reply, and the reports that it brings each caller.
data Expected { request: Text, reply: Text = "ok", reports: List<(Caller, Text)> = [] }

fn point_named(label: Str) -> points.Point { points.find(label) else panic("there's no {label}") }

fn Model.get(self, dial: Dial) -> Int { @unit.value(point_named(dial.label)) }

fn ModelWatch.line(self) -> Text { "{@dial.label}={@last} number={@number} at={@at}" }

fn Model.check(edit self) -> List<(Caller, Text)> {
  var reports = List<(Caller, Text)>()
  for at in 0..@watches.size {
    (before, value) = (@watches[at], @get(@watches[at].dial))
    if (value - before.last).abs() < before.threshold { continue }
    @watches[at] = ModelWatch { ..before, last: value, number: before.number + 1, at: @get(:clock) }
    reports.push((before.caller, "report {@watches[at].line()}"))
  }

  reports
}

fn Model.advance(edit self, time: Int, until: Str, is_met: fn(Model) -> Bool) -> Expected {
  var reports = List<(Caller, Text)>()
  while not is_met(self) and @get(:clock) < time {
    @unit.run(1)
    reports.append(@check())
  }

  reply = "ok clock.seconds={@get(:clock)} stop={if is_met(self) { "until" } else { "time" }}"
  Expected { request: "advance {time}{until}", reply, reports }
}

fn Model.rewind(edit self) -> Expected {
  refused = Expected {
    request: "rewind",
    reply: "error cannot_rewind nothing is marked, or a freeze trip has to be reset first",
  }

  marked = @marked else return refused
  if @unit.trip() is some(trip) and marked.trip() != trip { return refused }
  @unit = marked
  Expected { request: "rewind", reply: "ok clock.seconds={@get(:clock)}", reports: @check() }
}

fn Model.play(edit self, caller: Caller, move: Move) -> Expected {
  now = @get(:clock)
  match move {
    :set(knob) => {
      @unit.overrides.set(point_named(knob.label), knob.value)
      Expected { request: "set {knob.label} {knob.value}", reports: @check() }
    }
    :release(knob) => {
      @unit.overrides.release(point_named(knob.label))
      Expected { request: "release {knob.label}", reports: @check() }
    }
    :watch(dial, threshold) => {
      fresh = ModelWatch { caller, dial, threshold, last: @get(dial), number: 1, at: now }
      had = copy @watches.first_where(each => each.caller == caller and each.dial == dial)
        else fresh
      @watches.retain(each => each != had)
      @watches.push(ModelWatch { ..had, threshold })
      Expected {
        request: "watch {dial.label} {threshold}",
        reply: "ok {had.line()}",
        reports: @check(),
      }
    }
    :unwatch(dial) => {
      @watches.retain(each => each.caller != caller or each.dial != dial)
      Expected { request: "unwatch {dial.label}" }
    }
    :advance(seconds) => @advance(now + seconds, "", _ => false)
    :advance_until(seconds, dial, is_above, offset) => {
      value = @get(dial) + offset
      @advance(
        now + seconds,
        " until {dial.label} {if is_above { "above" } else { "below" }} {value}",
        model => if is_above { model.get(dial) > value } else { model.get(dial) < value },
      )
    }
    :mark => {
      @marked = @unit
      Expected { request: "mark", reply: "ok clock.seconds={now}" }
    }
    :rewind => @rewind()
  }
}

// Plays a trial on a paused server, checks it against the model, and returns all that was heard.
// Before an advance, it gets part of the way there by advances of `piece` seconds, if that's given.
fn run_trial(moves: [(Caller, Move)], piece: Int?, pause: Duration) -> List<Text> {
  var model = Model {}, transcript = List<Text>()
  for (caller, move) in moves {
    from = model.get(:clock)
    expected = model.play(caller, move)
    var heard = [List<Text>(), List<Text>()]
    if piece is some(seconds) {
      for time in from + seconds..model.get(:clock) by seconds {
        heard[Int(caller)].append(exchange(caller.name, "advance {time}"))
        expect heard[Int(caller)].pop() == "ok clock.seconds={time} stop=time"
      }
    }

    wait(pause)
    heard[Int(caller)].append(exchange(caller.name, expected.request))
    expect heard[Int(caller)].pop() == expected.reply
    for watcher in Caller.all {
      late = drain(watcher.name)
      if watcher == caller and expected.request.starts_with("advance ") { expect late.is_empty() }
      lines = heard[Int(watcher)] + late
      owed = expected.reports.filter(((to, _)) => to == watcher).map(((_, line)) => line)
      expect lines.sorted() == owed.sorted() and lines.map(line => reading_in(line).2).is_sorted()
      transcript.append(lines)
    }

    transcript.push(ask("read"))
  }

  transcript
}

test "a trial goes as the model says, and the same again when it's split up and slowed down" (
  moves: [(Caller, Move); 12],
  piece: Piece,
) {
  with_server(0, () => {
    first = run_trial(moves, piece: none, pause: 0s)
    restart()
    expect run_trial(moves, piece, pause: 3s) == first
  })
}

// Generated moves seldom get as far as a trip.
test "a trial with marks before and during a trip goes as the model says" {
  setup: List<Move> = [:watch(:sensor, 3), :set(:cold), :set(:intake), :advance(20), :mark]
  to_trip: List<Move> = [:advance(40), :rewind, :advance(40), :advance(40), :advance(40)]
  in_trip: List<Move> = [:rewind, :mark, :release(:cold), :advance(40), :rewind]
  with_server(0, () => {
    moves = (setup + to_trip + in_trip).map(move => (Caller.ann, move))
    expect run_trial(moves, piece: none, pause: 0s).last()?.contains(" freeze.trip=1 ") == true
  })
}
