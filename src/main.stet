// air-handler --port PORT [--speed N]
//
// A simulated ventilation unit, served over UDP. It listens only on this machine, since nobody
// signs in, and a forged sender could aim its replies at someone else.
import cli
import io
import net
import semaphore
import serving
import shared_state
import tasks
import ./outbox { Outbox }
import ./pace { Speed }
import ./protocol { Advance, Request }
import ./state { Delivery, Shared }

const host: Host = "127.0.0.1"
pub const tick = 100ms

// An advance stops after working for this long, so that other callers get their turn.
const max_advance_work = 1s

// Simulates an office's ventilation unit, and serves its points over UDP.
data Options is cli.Cli {
  port: net.Port,    // where to listen, on this machine
  speed: Speed = 1,  // simulated seconds in each real second, or 0 to start paused
}

data Datagram { sender: net.Peer, bytes: List<u8> }

shared port Turn = semaphore.Semaphore

// Sending can wait, and another task could then change the state and tell of that first. So each
// request, and each tick of the clock, has a turn to itself until its datagrams have gone out.
// Turns are given in order, and are skipped only when the server is stopping.
fn in_turn(work: fn()) {
  semaphore.with_permit(Turn, f: work) catch _ {}
}

// No datagram goes out but in a turn that has read a request or changed the state.
claim before Udp.reply(_, _, _) inside in_turn {
  protocol.parse_request called or shared_state.change called
}

fn next_datagram(socket: net.Socket) -> tasks.Next<Datagram> {
  var bytes = List<u8>()
  match Udp.receive(socket, edit bytes, protocol.max_request_size) {
    :ok(_, sender) => :ok(Datagram { sender, bytes })
    :refused | :timed_out => :not_yet
    :closed | :canceled | :malformed => :done
  }
}

// If a datagram is lost, it's for the caller to ask again.
fn send_to(socket: net.Socket, peer: net.Peer, text: Str) { _ = Udp.reply(socket, peer, text) }

fn answer(socket: net.Socket, datagram: Datagram) {
  // A request that's refused commits nothing, even if the parser is what refuses it.
  claim if protocol.Request.refuse called { shared_state.change never returned _ }

  // An advance runs only once it has been let in.
  claim before state.State.advance(_, stepped, _, _) { state.State.admit(_, stepped) returned _ }

  request = protocol.parse_request(datagram.bytes) else return
  perform(socket, request, datagram.sender) catch refusal {
    send_to(socket, datagram.sender, request.refuse(refusal))
  }
}

// Sends the reply and any reports, or fails with a refusal before it has sent anything.
fn perform(socket: net.Socket, request: Request, caller: net.Peer) {
  match request.action() {
    :command(command) => {
      response =
        shared_state.change(Shared, (state, _) => state.respond(command, caller, Clock.monotonic()))
      send_to(socket, caller, request.accept(response.answer))
      send_reports(socket, response.deliveries)
    }
    :advance(advance) => {
      shared_state.read(Shared, state => state.admit(advance))
      ending = run_advance(socket, advance)
      send_to(socket, caller, request.accept(ending))
    }
  }
}

// Sends the advance's reports as it goes, and returns what follows "ok" in its reply.
fn run_advance(socket: net.Socket, advance: Advance) -> Text {
  deadline = Clock.monotonic() + max_advance_work
  var outbox = Outbox.new(), is_busy = false
  loop {
    now = Clock.monotonic()
    match shared_state.change(Shared, (state, _) => state.advance(advance, is_busy, now)) {
      :moved(deliveries) => for delivery in deliveries {
        full = outbox.add(delivery.watcher, protocol.report_lines(delivery.reports)) else continue
        send_to(socket, delivery.watcher, full)
      }
      :stopped(time, stop) => {
        for watcher, rest in outbox.finish() { send_to(socket, watcher, rest) }
        return protocol.ending(time, stop)
      }
    }

    is_busy = Clock.monotonic() >= deadline
  }
}

// Returns true if it was canceled, and false if the socket failed.
fn answer_requests(socket: net.Socket) -> Bool {
  tasks.workers<Datagram>(
    max_tasks: 1,  // so that a flood waits in the socket, and not in line ahead of the reports
    limits: tasks.request_limits,
    () => next_datagram(socket),
    datagram => in_turn(() => answer(socket, datagram)),
  )
  tasks.is_canceled()
}

// Each watcher gets one datagram, however many of its points have moved.
fn send_reports(socket: net.Socket, deliveries: [Delivery]) {
  for delivery in deliveries {
    send_to(socket, delivery.watcher, protocol.report_lines(delivery.reports))
  }
}

// Keeps the simulation in step with the real clock, and watchers up to date, until it's canceled.
fn keep_time(socket: net.Socket) {
  while tasks.sleep(tick) is :woke {
    in_turn(() => {
      shared_state.change(Shared, (state, _) => state.keep_time(Clock.monotonic()))
      deliveries = shared_state.change(Shared, (state, _) => state.take_reports(Clock.monotonic()))
      send_reports(socket, deliveries)
    })
  }
}

fn serve(socket: net.Socket, speed: Speed) -> Bool {
  with Shared = state.new(speed, Clock.monotonic()), Turn = semaphore.Semaphore.new(1) {
    tasks.cancel_when(() => answer_requests(socket), () => keep_time(socket))
  }
}

fn main() -> u8 {
  Options { port, speed } = cli.read<Options>("air-handler") catch e { return cli.report(e) }
  _serving = serving.begin()
  socket = net.listen_udp(host, port) catch e { return io.report(2, "air-handler: {e}") }
  Console.line("ready")
  was_told_to_stop =
    tasks.cancel_when(() => serve(socket, speed), () => { _ = Signal.wait_for_term() })
  if was_told_to_stop { 0 } else { io.report(1, "air-handler: the socket failed") }
}
