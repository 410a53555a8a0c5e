// These tests call the state directly, so there's no draft to hide what a refused request did.
fn caller(number: Int) -> net.Peer { net.fake_sender([127, 0, 0, 1], u16(number)) }

fn State.ask(edit self, request: Str, from: Int = 1) -> Text {
  parsed = protocol.parse_request(request) else panic("{request} is a request")
  @carry_out(parsed.command(), caller(from), Clock.monotonic())
}

fn State.tell(edit self, request: Str, from: Int = 1) { _ = @ask(request, from) }

// Returns how many callers are due a report.
fn State.check_watches(edit self) -> Int { @take_reports(Clock.monotonic()).size }

fn with_most_watchers() -> State {
  var state = State {}
  for from in 1..=1000 { state.tell("watch server.people 1", from) }
  state
}

test "no refused request changes anything" {
  (request, refusal) = each(
    ("set clock.seconds 0", Refusal.read_only),
    ("set outdoor.temp 501", Refusal.out_of_range),
    ("set lobby.target 159", Refusal.out_of_range),
    ("release freeze.trip", Refusal.read_only),
    ("reset 2", Refusal.wrong_trip),
    ("reset 1", Refusal.still_cold),
    ("watch server.people 1", Refusal.too_many_watchers),
  )

  var state = with_most_watchers()
  for setting in ["outdoor.temp -400", "outdoor.damper 100"] { state.tell("set {setting}") }
  while state.unit.trip() is none { state.run(1) }
  before = (state.ask("read"), state.ask("overrides"))

  expect (state.ask(request, from: 1001) catch e { e.name }) == refusal.name
  expect (state.ask("read"), state.ask("overrides")) == before
  state.tell("set server.people 1")
  expect state.check_watches() == 1000
}

test "a full server still serves its watchers, and has room once one of them leaves" {
  var state = with_most_watchers()
  expect state.ask("watch lobby.people 1", from: 1000) == "lobby.people=5 number=1"
  expect state.ask("read lobby.people", from: 1001) == "lobby.people=5"
  expect state.ask("watch lobby.people 1", from: 1001) fails Refusal.too_many_watchers

  state.tell("unwatch server.people", from: 7)
  expect state.check_watches() == 0
  expect state.ask("watch lobby.people 1", from: 1001) == "lobby.people=5 number=1"
  expect state.ask("watch lobby.people 1", from: 7) fails Refusal.too_many_watchers
}
