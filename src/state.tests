// These tests call the state directly, so there's no draft to hide what a refused request did.
import tasks

fn caller(number: Int) -> net.Peer { net.fake_sender([127, 0, 0, 1], u16(number)) }

fn running() -> State { State.new(1, Clock.monotonic()) }

fn State.ask(edit self, request: Str, from: Int = 1) -> Text {
  parsed = protocol.parse_request(request) else panic("{request} is a request")
  :command(command) = parsed.action() else panic("{request} is a command")
  @respond(command, caller(from), Clock.monotonic()).answer
}

fn State.tell(edit self, request: Str, from: Int = 1) { _ = @ask(request, from) }

// Returns how many callers are due a report.
fn State.check_watches(edit self) -> Int { @take_reports(Clock.monotonic()).size }

fn State.summary(edit self) -> Text { "{@ask("read")} {@ask("overrides")} {@watchers.size()}" }

fn with_most_watchers() -> State {
  var state = running()
  for from in 1..=1000 { state.tell("watch server.people 1", from) }
  state
}

test "no refused request changes anything" {
  (request, refusal) = each(
    ("set clock.seconds 0", Refusal.read_only),
    ("set outdoor.temp 501", Refusal.out_of_range),
    ("set clock.speed 3601", Refusal.out_of_range),
    ("set lobby.target 159", Refusal.out_of_range),
    ("release freeze.trip", Refusal.read_only),
    ("reset 2", Refusal.wrong_trip),
    ("reset 1", Refusal.still_cold),
    ("watch server.people 1", Refusal.too_many_watchers),
    ("mark", Refusal.clock_running),
    ("rewind", Refusal.clock_running),
  )

  var state = with_most_watchers()
  for setting in ["outdoor.temp -400", "outdoor.damper 100"] { state.tell("set {setting}") }
  while state.unit.trip() is none { state.unit.run(1) }
  before = state.summary()

  expect (state.ask(request, from: 1001) catch e { e.name }) == refusal.name
  expect state.summary() == before
  state.tell("set server.people 1")
  expect state.check_watches() == 1000
}

test "a full server still serves its watchers, and has room once one of them leaves" {
  var state = with_most_watchers()
  expect state.ask("watch lobby.people 1", from: 1000) == "lobby.people=5 number=1 at=28800"
  expect state.ask("read lobby.people", from: 1001) == "lobby.people=5"
  expect state.ask("watch lobby.people 1", from: 1001) fails Refusal.too_many_watchers

  state.tell("unwatch server.people", from: 7)
  expect state.check_watches() == 0
  expect state.ask("watch lobby.people 1", from: 1001) == "lobby.people=5 number=1 at=28800"
  expect state.ask("watch lobby.people 1", from: 7) fails Refusal.too_many_watchers
}

test "a caller's place is free as soon as it's told that its last watch has ended" {
  var state = with_most_watchers()
  state.tell("unwatch server.people", from: 7)
  expect state.ask("watch lobby.people 1", from: 1001) == "lobby.people=5 number=1 at=28800"
}

test "a watch on any point begins from what `read` gives, and reports what it gives later" {
  var state = running()
  for setting in ["lobby.reheat 100", "fan.speed 100", "outdoor.mean 0"] {
    state.tell("set {setting}")
  }

  var moved = List<Text>()
  before = points.all.map(point => state.ask("read {point.label()}"))
  for at, point in points.all {
    expect state.ask("watch {point.label()} 1") == "{before[at]} number=1 at=28800"
  }

  state.unit.run(30)
  for at, point in points.all {
    after = state.ask("read {point.label()}")
    if after != before[at] { moved.push("report {after} number=2 at=28830\n") }
  }

  [delivery] = state.take_reports(Clock.monotonic()) else panic("one caller is watching")
  expect moved.size > 20 and protocol.report_lines(delivery.reports) == moved.join("")
}

// ## The clock's speed

fn State.tick_after(edit self, time: Duration) {
  _ = tasks.sleep(time)
  @keep_time(Clock.monotonic())
}

test "a stall is made up an hour at a time, but not after the speed has changed" {
  var state = State.new(3600, Clock.monotonic())
  state.tick_after(10s)
  state.tick_after(0s)
  expect state.time() == 28_800 + 2 * 3600

  state.tell("set clock.speed 1")
  state.tick_after(1s)
  expect state.time() == 28_800 + 3 * 3600 + 1
}

type Milliseconds = Int where 0 <= it <= 400
type SlowSpeed = Int where 0 <= it <= 9
type ClockStep = set(SlowSpeed) | release | refused | tick

test "the clock gains each speed times how long it held" (
  usual: SlowSpeed,
  steps: List<(Milliseconds, ClockStep)>,
) {
  var state = State.new(usual, Clock.monotonic()), speed: Int = usual, gained_ms = 0
  for (waited, step) in steps + [(0, ClockStep.tick)] {
    _ = tasks.sleep(1ms * waited)
    gained_ms += speed * waited
    match step {
      :set(next) => {
        state.tell("set clock.speed {next}")
        speed = next
      }
      :release => {
        state.tell("release clock.speed")
        speed = usual
      }
      :refused => expect state.ask("set clock.speed -1") fails Refusal.out_of_range
      :tick => state.tick_after(0s)
    }

    if step is :tick or speed == 0 { expect state.time() == 28_800 + gained_ms / 1000 }
  }
}

// ## Several callers, against a plain list of their watches

type Caller = Int where 1 <= it <= 2
type Place = meeting | server
type Count = Int where 0 <= it <= 4
type SmallThreshold = Int where 1 <= it <= 3
type Minutes = Int where 0 <= it <= 5

type Step =
  | set(Place, Count)
  | watch(Caller, Place, SmallThreshold)
  | unwatch(Caller, Place)
  | check_after(Minutes)

data Watching {
  from: Caller,
  place: Place,
  threshold: Int,
  last: Int,
  number: Int,
  at: Int,
  age: Int,
}

test "each caller hears just what its own watches owe it" (steps: List<Step>) {
  var state = running(), model = List<Watching>(), people = [0, 0], clock = 28_800
  for step in steps + [Step.check_after(0)] {
    match step {
      :set(place, count) => {
        state.tell("set {place.name}.people {count}")
        people[Int(place)] = count
      }
      :watch(from, place, threshold) => {
        last = people[Int(place)]
        fresh = Watching { from, place, threshold, last, number: 1, at: clock, age: 0 }
        had = copy model.first_where(each => each.from == from and each.place == place) else fresh
        model.retain(each => each != had)
        model.push(Watching { ..had, threshold, age: 0 })
        expect state.ask("watch {place.name}.people {threshold}", from)
          == "{place.name}.people={had.last} number={had.number} at={had.at}"
      }
      :unwatch(from, place) => {
        state.tell("unwatch {place.name}.people", from)
        model.retain(each => each.from != from or each.place != place)
      }
      :check_after(minutes) => {
        _ = tasks.sleep(1m * minutes)
        state.unit.run(minutes)
        clock += minutes
        expect state.heard() == due(edit model, people, clock, minutes)
      }
    }
  }
}

fn due(edit model: List<Watching>, people: [Int], clock: Int, minutes: Int) -> List<Text> {
  var lines = List<Text>()
  for edit each in model {
    each.age += minutes
    value = people[Int(each.place)]
    if each.age < 5 and max(value, each.last) - min(value, each.last) >= each.threshold {
      each.last = value
      each.number += 1
      each.at = clock
      lines.push("{each.from} {each.place.name}.people={value} number={each.number} at={clock}")
    }
  }

  model.retain(each => each.age < 5)
  lines.sorted()
}

fn State.heard(edit self) -> List<Text> {
  @take_reports(Clock.monotonic())
    .flat_map(delivery => {
      from =
        [1, 2].first_where(number => caller(number) == delivery.watcher) else panic("a stranger")
      delivery.reports.map(report => "{from} {protocol.numbered_reading(report)}")
    })
    .sorted()
}
