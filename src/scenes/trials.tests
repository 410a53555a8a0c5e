// Drawn trials on a paused server, checked against a plain model.
import server/scenarios { wait }
import ../main { ask, drain, exchange, reading_in, restart, with_server }
import ../points
import ../unit { Unit }

with scenarios

// ## The model

type Caller = ann | bo
type Seconds = Int where 0 <= it <= 40
type Offset = Int where -3 <= it <= 3
type SmallThreshold = Int where 1 <= it <= 3
type Piece = Int where 1 <= it <= 20

table Knob | label: Str       | value: Int {
  crowd    | "meeting.people" | 30
  cold     | "outdoor.temp"   | -400
  intake   | "outdoor.damper" | 100
}

table Dial | label: Str {
  people   | "meeting.people"
  co2      | "meeting.co2"
  sensor   | "freeze.temp"
  clock    | "clock.seconds"
}

// An `until` is offset from what its dial reads as the advance begins.
type Move =
  | set(Knob)
  | release(Knob)
  | watch(Dial, SmallThreshold)
  | unwatch(Dial)
  | advance(Seconds)
  | advance_until(Seconds, Dial, is_above: Bool, Offset)
  | mark
  | rewind

data ModelWatch { caller: Caller, dial: Dial, threshold: Int, last: Int, number: Int, at: Int }

// The bare simulation, its copy at the mark and a list of watches. It knows nothing of real time.
type Model { unit: Unit = Unit.new(0), marked: Unit? = none, watches: List<ModelWatch> = [] }

// A request, its reply, and the reports that it brings each caller.
data Expected { request: Text, reply: Text = "ok", reports: List<(Caller, Text)> = [] }

fn point_named(label: Str) -> points.Point { points.find(label) else panic("there's no {label}") }

fn Model.get(self, dial: Dial) -> Int { @unit.value(point_named(dial.label)) }

fn ModelWatch.line(self) -> Text { "{@dial.label}={@last} number={@number} at={@at}" }

fn Model.check(edit self) -> List<(Caller, Text)> {
  var reports = List<(Caller, Text)>()
  for at in 0..@watches.size {
    (before, value) = (@watches[at], @get(@watches[at].dial))
    if (value - before.last).abs() < before.threshold { continue }
    @watches[at] = ModelWatch { ..before, last: value, number: before.number + 1, at: @get(:clock) }
    reports.push((before.caller, "report {@watches[at].line()}"))
  }

  reports
}

fn Model.advance(edit self, time: Int, until: Str, is_met: fn(Model) -> Bool) -> Expected {
  var reports = List<(Caller, Text)>()
  while not is_met(self) and @get(:clock) < time {
    @unit.run(1)
    reports.append(@check())
  }

  reply = "ok clock.seconds={@get(:clock)} stop={if is_met(self) { "until" } else { "time" }}"
  Expected { request: "advance {time}{until}", reply, reports }
}

fn Model.rewind(edit self) -> Expected {
  refused = Expected {
    request: "rewind",
    reply: "error cannot_rewind nothing is marked, or a freeze trip has to be reset first",
  }

  marked = @marked else return refused
  if @unit.trip() is some(trip) and marked.trip() != trip { return refused }
  @unit = marked
  Expected { request: "rewind", reply: "ok clock.seconds={@get(:clock)}", reports: @check() }
}

fn Model.play(edit self, caller: Caller, move: Move) -> Expected {
  now = @get(:clock)
  match move {
    :set(knob) => {
      @unit.overrides.set(point_named(knob.label), knob.value)
      Expected { request: "set {knob.label} {knob.value}", reports: @check() }
    }
    :release(knob) => {
      @unit.overrides.release(point_named(knob.label))
      Expected { request: "release {knob.label}", reports: @check() }
    }
    :watch(dial, threshold) => {
      fresh = ModelWatch { caller, dial, threshold, last: @get(dial), number: 1, at: now }
      had = copy @watches.first_where(each => each.caller == caller and each.dial == dial)
        else fresh
      @watches.retain(each => each != had)
      @watches.push(ModelWatch { ..had, threshold })
      Expected {
        request: "watch {dial.label} {threshold}",
        reply: "ok {had.line()}",
        reports: @check(),
      }
    }
    :unwatch(dial) => {
      @watches.retain(each => each.caller != caller or each.dial != dial)
      Expected { request: "unwatch {dial.label}" }
    }
    :advance(seconds) => @advance(now + seconds, "", _ => false)
    :advance_until(seconds, dial, is_above, offset) => {
      value = @get(dial) + offset
      @advance(
        now + seconds,
        " until {dial.label} {if is_above { "above" } else { "below" }} {value}",
        model => if is_above { model.get(dial) > value } else { model.get(dial) < value },
      )
    }
    :mark => {
      @marked = @unit
      Expected { request: "mark", reply: "ok clock.seconds={now}" }
    }
    :rewind => @rewind()
  }
}

// ## The trials

// Plays a trial on a paused server, checks it against the model, and returns all that was heard.
// Before an advance, it gets part of the way there by advances of `piece` seconds, if that's given.
fn run_trial(moves: [(Caller, Move)], piece: Int?, pause: Duration) -> List<Text> {
  var model = Model {}, transcript = List<Text>()
  for (caller, move) in moves {
    from = model.get(:clock)
    expected = model.play(caller, move)
    var heard = [List<Text>(), List<Text>()]
    if piece is some(seconds) {
      for time in from + seconds..model.get(:clock) by seconds {
        heard[Int(caller)].append(exchange(caller.name, "advance {time}"))
        expect heard[Int(caller)].pop() == "ok clock.seconds={time} stop=time"
      }
    }

    wait(pause)
    heard[Int(caller)].append(exchange(caller.name, expected.request))
    expect heard[Int(caller)].pop() == expected.reply
    for watcher in Caller.all {
      late = drain(watcher.name)
      if watcher == caller and expected.request.starts_with("advance ") { expect late.is_empty() }
      lines = heard[Int(watcher)] + late
      owed = expected.reports.filter(((to, _)) => to == watcher).map(((_, line)) => line)
      expect lines.sorted() == owed.sorted() and lines.map(line => reading_in(line).2).is_sorted()
      transcript.append(lines)
    }

    transcript.push(ask("read"))
  }

  transcript
}

test "a trial goes as the model says, and the same again when it's split up and slowed down" (
  moves: [(Caller, Move); 12],
  piece: Piece,
) {
  with_server(0, () => {
    first = run_trial(moves, piece: none, pause: 0s)
    restart()
    expect run_trial(moves, piece, pause: 3s) == first
  })
}

// Generated moves seldom get as far as a trip.
test "a trial with marks before and during a trip goes as the model says" {
  setup: List<Move> = [:watch(:sensor, 3), :set(:cold), :set(:intake), :advance(20), :mark]
  to_trip: List<Move> = [:advance(40), :rewind, :advance(40), :advance(40), :advance(40)]
  in_trip: List<Move> = [:rewind, :mark, :release(:cold), :advance(40), :rewind]
  with_server(0, () => {
    moves = (setup + to_trip + in_trip).map(move => (Caller.ann, move))
    expect run_trial(moves, piece: none, pause: 0s).last()?.contains(" freeze.trip=1 ") == true
  })
}
