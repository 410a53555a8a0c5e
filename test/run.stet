// Tries the built server on real sockets. Its path is in PROGRAM, and a free port is in PORT.
import exec
import net
import settings
import tasks

fn connect(port: net.Port) -> net.Socket {
  :ok(socket) = Udp.connect("127.0.0.1", port) else panic("there's no socket to spare")
  socket
}

fn receive(socket: net.Socket) -> Text {
  var bytes = List<u8>()
  :ok(_, _) = tasks.limit_waits(10s, () => Udp.receive(socket, edit bytes, 65_536))
    else panic("nothing arrived")
  bytes.utf8_lossy()
}

fn send(socket: net.Socket, request: Str) {
  if Udp.write(socket, request) is not :sent { panic("the request wasn't sent") }
}

fn ask(socket: net.Socket, request: Str) -> Text {
  send(socket, request)
  receive(socket)
}

fn expect_reply(socket: net.Socket, request: Str, start: Str) {
  reply = ask(socket, request)
  if not reply.starts_with(start) { panic("{request} got {reply}") }
}

fn every_label(client: net.Socket) -> List<Text> {
  ask(client, "read").words().list()[1..].map(reading => Text(reading.cut('=').0))
}

// Returns 1,000 callers who each watch these points. Only a running clock may put reports among
// the replies.
fn watching(port: net.Port, labels: [Text], is_running: Bool = false) -> List<net.Socket> {
  watchers = List.filled_by(1000, _ => connect(port))
  for watcher in watchers {
    for label in labels { send(watcher, "watch {label} 1") }
    for label in labels {
      var reply = receive(watcher)
      while is_running and reply.starts_with("report ") { reply = receive(watcher) }
      if not reply.starts_with("ok {label}=") { panic("watching {label} got {reply}") }
    }
  }

  watchers
}

// Fills the server with 1,000 callers who each watch every point, while it runs at top speed.
fn try_most_watchers(port: net.Port, client: net.Socket) {
  labels = every_label(client)
  watchers = watching(port, labels, is_running: true)
  expect_reply(client, "watch fan.speed 1", "error too_many_watchers ")
  for watcher in watchers {
    if not receive(watcher).starts_with("report ") { panic("a watcher got no report") }
  }

  // A place is freed when its watcher has no watches left.
  leaver = watchers[0]
  for label in labels { _ = Udp.write(leaver, "unwatch {label}") }
  for _ in 0..100 {
    if ask(client, "watch server.people 1").starts_with("ok ") { return }
    _ = tasks.sleep(100ms)
  }

  panic("no place was freed")
}

// A day's advance with 1,000 watchers has to give way, and leave the server free at once.
fn try_busy_advance(port: net.Port, client: net.Socket, labels: [Text]) {
  watchers = watching(port, labels)
  asked = Clock.monotonic()
  reply = ask(client, "advance 115200")
  answered = Clock.monotonic()
  time = reply.strip_prefix("ok clock.seconds=")?.strip_suffix(" stop=busy\n")?.to_int()
    else panic("the advance got {reply}")
  if time <= 28_800 or answered - asked > 3s { panic("{reply} took {answered - asked}") }

  expect_reply(client, "read clock.seconds", "ok clock.seconds={time}\n")
  if Clock.monotonic() - answered > 1s { panic("the server was still busy after its reply") }
  for watcher in watchers {
    if not receive(watcher).starts_with("report clock.seconds=28801 number=2 at=28801\n") {
      panic("a watcher missed the first second")
    }
  }
}

// A rewind with 1,000 watchers of every point has to tell them all, promptly.
fn try_crowded_rewind(port: net.Port, client: net.Socket) {
  at_mark = ask(client, "read")
  expect_reply(client, "mark", "ok clock.seconds=28800\n")
  while ask(client, "advance 36000").ends_with(" stop=busy\n") {}
  watchers = watching(port, every_label(client))

  asked = Clock.monotonic()
  expect_reply(client, "rewind", "ok clock.seconds=28800\n")
  expect_reply(client, "read", at_mark)
  if Clock.monotonic() - asked > 1s { panic("the rewind took over a second") }
  for watcher in watchers {
    if not receive(watcher).starts_with("report clock.seconds=28800 number=2 at=28800\n") {
      panic("a watcher missed the rewind")
    }
  }
}

fn with_server(speed: Int, trial: fn(net.Port, net.Socket)) {
  program = Env.get("PROGRAM") else panic("PROGRAM isn't set")
  port = settings.port("PORT") else panic("PORT isn't set")
  command = exec.any_program(program, ["--port", "{port}", "--speed", "{speed}"])
  :started(server) = exec.start(command, exec.Start { output: :pipe, error: :inherit })
    else panic("the server didn't start")
  if Exec.stream(server, :output)?.next() is none { panic("the server didn't start") }

  trial(port, connect(port))
  if exec.stop(server, :term, 10s) is not :exited(0) { panic("the server didn't stop cleanly") }
}

fn main() {
  with_server(3600, (port, client) => {
    expect_reply(client, "1 read server.people", "1 ok server.people=0\n")
    expect_reply(client, "read{" lobby.people".repeat(314)}".pad_end(4096), "ok lobby.people=")
    try_most_watchers(port, client)
  })

  with_server(0, (port, client) => try_busy_advance(port, client, ["clock.seconds"]))
  with_server(0, (port, client) => try_busy_advance(port, client, every_label(client)))
  with_server(0, (port, client) => try_crowded_rewind(port, client))
}
