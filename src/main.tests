// These tests run the real main on a simulated network and clock. So do those in scenes/, which
// import the helpers at the top.
import tasks
import server/scenarios { checkpoint, send_sigterm, udp_connect_to, wait, write_bytes }

with scenarios

// ## Setting the scene

fn run_scene(program: concurrent fn() -> u8, speed: Int, scene: fn()) {
  scenarios.run(program, settings: ["--port", "8090", "--speed", "{speed}"], () => {
    for client in ["ann", "bo", "cy"] { udp_connect_to(client, 8090) }
    scene()
  })
}

pub fn with_server(speed: Int, scene: fn()) { run_scene(main, speed, scene) }

// Each datagram takes a while to go out, and the server's other tasks may run meanwhile. On a real
// socket that happens when there are many reports to send.
type BusyUdp { report_time: Duration, reply_time: Duration }

BusyUdp is Udp {
  fn reply(self, socket: net.Socket, to: net.Peer, bytes: [u8]) -> Udp.reply {
    _ = tasks.sleep(if bytes.starts_with("report ") { @report_time } else { @reply_time })
    Udp.reply(socket, to, bytes)
  }

  forward listen, connect, connect_public, write, write_all, send, send_public
  forward receive, receive_now, reply_all, close
}

pub fn with_busy_server(speed: Int, report_time: Duration, reply_time: Duration, scene: fn()) {
  run_scene(() => with Udp = BusyUdp { report_time, reply_time } { main() }, speed, scene)
}

// Kills the server, and starts it again with the same flags.
pub fn restart() {
  scenarios.kill()
  scenarios.start([])
}

// ## Talking to the server

// Sends a datagram, unless it's empty, and returns the next one to arrive, or "" if none does.
pub fn send(client: Str, request: [u8], limit: Duration = 200ms) -> Text {
  write_bytes(client, request, limit).bytes().utf8_lossy()
}

pub fn ask(request: [u8]) -> Text { send("ann", request) }

pub fn listen(client: Str, limit: Duration = 1s) -> Text { send(client, "", limit) }

// Returns the lines that have reached a caller, once no more come.
pub fn drain(client: Str) -> List<Text> {
  var heard = ""
  loop {
    datagram = listen(client)
    if datagram.is_empty() { return heard.lines().map(line => Text(line)) }
    heard.add(datagram)
  }
}

// Sends a request, and returns the lines that arrive, up to and including its reply.
pub fn exchange(client: Str, request: Str) -> List<Text> {
  var heard = send(client, request, 5s)
  while heard.lines().last() is some(line) and line.starts_with("report ") {
    heard.add(listen(client, 5s))
  }

  heard.lines().map(line => Text(line))
}

pub fn value_of(label: Str) -> Int {
  reply = ask("read {label}")
  reply.trim().strip_prefix("ok {label}=")?.to_int() else panic("the reply is a reading")
}

pub fn advance_to(time: Int, client: Str = "ann") {
  expect send(client, "advance {time}") == "ok clock.seconds={time} stop=time\n"
}

// Returns the value, the number and the time in a report.
pub fn reading_in(line: Str) -> (Int, Int, Int) {
  [value, number, at] = line.words().filter_map(word => word.cut('=').1?.to_int())
    else panic("{line} has a value, a number and a time")
  (value, number, at)
}

// ## Starting and stopping

test "a speed outside 0 to 3600 is refused" {
  speed = each(-1, 3601)
  scenarios.run(main, autostart: false, () => {
    expect scenarios.run_command("--port 8090 --speed={speed}").exit_code == 2
  })
}

test "a shutdown is prompt" {
  with_server(1, () => {
    since = checkpoint()
    send_sigterm()
    expect since.exit_codes() == [0] and checkpoint().at - since.at < 1000
  })
}

// ## Requests

test "points are read by name, and a reply repeats its request's tag" {
  with_server(1, () => {
    expect ask("read office.people lobby.people\n") == "ok office.people=6 lobby.people=5\n"
    expect ask("41 read outdoor.temp") == "41 ok outdoor.temp=124\n"
    expect ask("read").starts_with("ok clock.seconds=28800 ")
  })
}

test "a tag comes back as it was written, with leading zeros or however long" {
  tag = each("007", "18446744073709551616")
  with_server(1, () => {
    expect ask("{tag} read server.people") == "{tag} ok server.people=0\n"
  })
}

test "a bad request is told what's wrong" {
  with_server(1, () => {
    expect ask("7 read attic.temp") == "7 error unknown_point there's no point with that name\n"
    expect ask("dance").starts_with("error bad_request ")
    expect ask("7").starts_with("7 error bad_request ")
  })
}

test "a request with several faults is refused for its point, then its number, then what it asks" {
  (request, start) = each(
    ("set attic.temp warm", "error unknown_point "),
    ("watch attic.temp 0", "error unknown_point "),
    ("set lobby.temp warm", "error bad_number "),
    ("set lobby.temp 9999", "error read_only "),
    ("07 advance 28900 until lobby.temp near 220", "07 error bad_request "),
  )

  with_server(0, () => { expect ask(request).starts_with(start) })
}

test "a request with nothing to end or to list succeeds, and a point can be read twice" {
  with_server(0, () => {
    for request in ["unwatch fan.speed", "release lobby.target", "overrides"] {
      expect ask(request) == "ok\n"
    }

    expect ask("read lobby.people lobby.people") == "ok lobby.people=5 lobby.people=5\n"
  })
}

test "replies, blanks and binary datagrams get no reply" {
  with_server(1, () => {
    for text in ["ok", "7 error bad_request no", "report fan.speed=1 number=2", " \n", "\0read"] {
      expect ask(text) == ""
    }

    expect ask([0xff, 0xfe]) == ""
  })
}

test "a request that's too long or isn't ASCII gets no reply, and isn't carried out" {
  with_server(1, () => {
    expect ask("set lobby.people 1".pad_end(4096)) == "ok\n"
    expect ask("set lobby.people 2".pad_end(4097)) == ""
    expect ask("set lobby.people 3 é") == ""
    expect value_of("lobby.people") == 1
  })
}

test "points lists each point's measure, and the range of those that can be set" {
  with_server(1, () => {
    expect ask("points").starts_with(
      "ok clock.seconds:seconds clock.speed:number:0..3600 outdoor.mean:tenths_c:-400..500 "
    )
  })
}

test "points gives every point that README.md lists" {
  unit_points = """
    clock.seconds:seconds clock.speed:number:0..3600
    outdoor.mean:tenths_c:-400..500 outdoor.temp:tenths_c:-400..500
    outdoor.damper:percent:0..100 outdoor.free_cooling:flag return.temp:tenths_c return.co2:ppm
    mixed.temp:tenths_c heating.valve:percent:0..100 freeze.temp:tenths_c freeze.trip:number
    cooling.valve:percent:0..100 supply.temp:tenths_c supply.target:tenths_c
    fan.speed:percent:0..100 fan.flow:liters_per_second fan.pressure:pascals
    """
  room_points = """
    temp:tenths_c target:tenths_c:160..280 co2:ppm co2_limit:ppm:750..2000 people:people:0..50
    demand:percent damper:percent:0..100 reheat:percent:0..100 flow:liters_per_second
    """
  var expected = "ok {unit_points.replace("\n", " ")}"
  for room in ["lobby", "office", "meeting", "corner", "server"] {
    for point in room_points.words() { expected.add(" {room}.{point}") }
  }

  with_server(1, () => { expect ask("points") == "{expected}\n" })
}

// ## Overrides

test "a value that's set holds for every caller until it's released" {
  with_server(1, () => {
    expect ask("set meeting.people 30") == "ok\n"
    expect ask("set outdoor.mean -60") == "ok\n"
    expect send("bo", "read meeting.people outdoor.temp")
      == "ok meeting.people=30 outdoor.temp=-76\n"
    expect ask("overrides") == "ok outdoor.mean=-60 meeting.people=30\n"
    expect ask("release meeting.people") == "ok\n"
    expect value_of("meeting.people") == 0
    expect ask("overrides") == "ok outdoor.mean=-60\n"
  })
}

test "a refused write changes nothing" {
  with_server(1, () => {
    expect ask("set lobby.people 50") == "ok\n"
    expect ask("set lobby.people 51").starts_with("error out_of_range ")
    expect ask("set lobby.people -1").starts_with("error out_of_range ")
    expect ask("set lobby.people 2.5").starts_with("error bad_number ")
    expect ask("set lobby.people 99999999999999999999").starts_with("error bad_number ")
    expect ask("set lobby.people").starts_with("error bad_request ")
    expect ask("set clock.seconds 0").starts_with("error read_only ")
    expect ask("release clock.seconds").starts_with("error read_only ")
    expect ask("overrides") == "ok lobby.people=50\n"
  })
}

test "callers that write at once lose none of each other's writes" {
  with_server(3600, () => {
    writes = [("ann", "lobby"), ("bo", "office"), ("cy", "corner")]
    replies = simulate(
      only: [],
      () => tasks.map(writes, ((client, room)) => send(client, "set {room}.people 9")),
    )
    expect replies == ["ok\n", "ok\n", "ok\n"]
    expect ask("overrides") == "ok lobby.people=9 office.people=9 corner.people=9\n"
  })
}

// ## The interlocks, and `why`

test "a fan that's commanded on stays off while every damper is shut" {
  with_server(60, () => {
    expect ask("set fan.speed 100") == "ok\n"
    for room in ["lobby", "office", "meeting", "corner", "server"] {
      expect ask("set {room}.damper 0") == "ok\n"
    }

    wait(2s)
    expect ask("read fan.speed fan.flow fan.pressure")
      == "ok fan.speed=0 fan.flow=0 fan.pressure=0\n"

    expect ask("set corner.damper 100") == "ok\n"
    wait(2s)
    expect ask("read fan.speed fan.flow corner.flow")
      == "ok fan.speed=100 fan.flow=273 corner.flow=273\n"
  })
}

test "a freeze trip outranks commands until it's reset, and a late copy of a reset does nothing" {
  with_server(60, () => {
    for request in ["set outdoor.temp -250", "set outdoor.damper 100", "set fan.speed 100"] {
      expect ask(request) == "ok\n"
    }

    wait(10s)
    expect ask("set heating.valve 0") == "ok\n"
    wait(10s)
    expect ask("read freeze.trip fan.speed outdoor.damper heating.valve")
      == "ok freeze.trip=1 fan.speed=0 outdoor.damper=0 heating.valve=100\n"
    expect ask("why") == "ok room=none reason=freeze_trip\n"

    // The cause is still there, so it trips again.
    expect ask("reset 1") == "ok\n"
    wait(2 * tick)  // The fan only moves when simulated time does.
    expect value_of("fan.speed") > 0
    wait(10s)
    expect ask("reset 1").starts_with("error wrong_trip ")
    expect value_of("freeze.trip") == 2

    expect ask("release outdoor.damper") == "ok\n"
    expect ask("reset 2") == "ok\n"
    expect ask("reset 2") == "ok\n"
    wait(10s)
    expect ask("read freeze.trip fan.speed") == "ok freeze.trip=0 fan.speed=100\n"
  })
}

// After ten minutes the two small rooms are already being helped, so they ask for less than all.
test "why names the room that asks the most, and what for" {
  (request, reply) = each(
    ("set office.target 160", "ok room=office reason=cooling demand=100\n"),
    ("set corner.target 280", "ok room=corner reason=heating demand=89\n"),
    ("set meeting.people 25", "ok room=meeting reason=fresh_air demand=77\n"),
    ("set fan.speed 0", "ok room=none reason=fan_stopped\n"),
  )

  with_server(60, () => {
    expect ask(request) == "ok\n"
    wait(10s)
    expect ask("why") == reply
  })
}

test "why tells a satisfied building from one whose fan hasn't started" {
  with_server(1, () => {
    expect ask("why") == "ok room=none reason=fan_stopped\n"
    wait(1s)
    expect ask("why") == "ok room=none reason=satisfied\n"
  })
}

// ## Holding steady

test "through a usual day, the unit makes just these moves" {
  last_reports = [
    ("fan.speed", "60 number=142 at=106870"),
    ("outdoor.damper", "45 number=306 at=114732"),
    ("outdoor.free_cooling", "1 number=4 at=57629"),
    ("cooling.valve", "0 number=107 at=67460"),
    ("heating.valve", "0 number=9 at=28906"),
    ("supply.target", "176 number=199 at=113332"),
    ("server.demand", "44 number=197 at=112209"),
  ]

  with_server(0, () => {
    for (label, _) in last_reports { expect ask("watch {label} 1").starts_with("ok {label}=") }
    for time in 32_400..=115_200 by 3600 {
      expect exchange("ann", "advance {time}").last() == "ok clock.seconds={time} stop=time"
    }

    for (label, last) in last_reports { expect ask("watch {label} 1") == "ok {label}={last}\n" }
  })
}

// A demand of 52 would by itself make the target 168.
test "the supply target gives way by a tenth of a degree rather than turn the outdoor damper" {
  with_server(0, () => {
    for (time, demand) in [(32_679, 53), (32_680, 52)] {
      advance_to(time)
      expect ask("why") == "ok room=lobby reason=cooling demand={demand}\n"
      expect ask("read supply.target outdoor.damper") == "ok supply.target=167 outdoor.damper=67\n"
    }
  })
}

test "free cooling that has stopped doesn't start again in the same air, but a rewind restores it" {
  with_server(0, () => {
    expect ask("set server.target 180") == "ok\n"
    for (outdoor, time) in [(170, 34_200), (195, 34_320), (197, 34_330)] {
      expect ask("set outdoor.temp {outdoor}") == "ok\n"
      advance_to(time)
    }

    read_intake = "read outdoor.damper outdoor.free_cooling"
    expect value_of("return.temp") == 209
    expect ask(read_intake) == "ok outdoor.damper=11 outdoor.free_cooling=1\n"
    expect ask("mark") == "ok clock.seconds=34330\n"
    for (outdoor, time) in [(198, 34_331), (197, 34_341)] {
      expect ask("set outdoor.temp {outdoor}") == "ok\n"
      advance_to(time)
    }

    expect ask(read_intake) == "ok outdoor.damper=10 outdoor.free_cooling=0\n"
    expect ask("rewind") == "ok clock.seconds=34330\n"
    advance_to(34_341)
    expect ask(read_intake) == "ok outdoor.damper=11 outdoor.free_cooling=1\n"
  })
}
