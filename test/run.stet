// Tries the built server on real sockets. Its path is in PROGRAM, and a free port is in PORT.
import exec
import net
import settings
import tasks

fn connect(port: net.Port) -> net.Socket {
  :ok(socket) = Udp.connect("127.0.0.1", port) else panic("there's no socket to spare")
  socket
}

fn receive(socket: net.Socket) -> Text {
  var bytes = List<u8>()
  :ok(_, _) = tasks.limit_waits(10s, () => Udp.receive(socket, edit bytes, 65_536))
    else panic("nothing arrived")
  bytes.utf8_lossy()
}

fn ask(socket: net.Socket, request: Str) -> Text {
  if Udp.write(socket, request) is not :sent { panic("the request wasn't sent") }
  receive(socket)
}

fn expect_reply(socket: net.Socket, request: Str, start: Str) {
  reply = ask(socket, request)
  if not reply.starts_with(start) { panic("{request} got {reply}") }
}

fn main() {
  program = Env.get("PROGRAM") else panic("PROGRAM isn't set")
  port = settings.port("PORT") else panic("PORT isn't set")
  command = exec.any_program(program, ["--port", "{port}", "--speed", "3600"])
  :started(server) = exec.start(command, exec.Start { output: :pipe, error: :inherit })
    else panic("the server didn't start")
  if Exec.stream(server, :output)?.next() is none { panic("the server didn't start") }

  client = connect(port)
  expect_reply(client, "1 read server.people", "1 ok server.people=0\n")
  expect_reply(client, "read{" lobby.people".repeat(314)}".pad_end(4096), "ok lobby.people=")

  if exec.stop(server, :term, 10s) is not :exited(0) { panic("the server didn't stop cleanly") }
}
