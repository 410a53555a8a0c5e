// The text of requests and replies. README.md describes the protocol.
import ./points { Point }
import ./refusal { Refusal }
import ./unit { Effort }
import ./watches { Report, Threshold }

// This has room to read every point by name.
pub const max_request_size = 4096

// The words that the server's own datagrams begin with.
const server_words: List<Text> = ["ok", "error", "report"]

// A caller may put a number first, which the reply repeats as it was written.
pub data Request { tag: Text?, words: List<Text> }

// What a request asks for. A command is carried out at once, and an advance a second at a time.
pub type Action = command(Command) | advance(Advance)

pub type Command =
  | points
  | read(List<Point>)
  | set(Point, value: Int)
  | release(Point)
  | overrides
  | watch(Point, Threshold)
  | unwatch(Point)
  | why
  | reset(trip: Int)
  | mark
  | rewind

// `time` is a reading of clock.seconds.
pub data Advance { time: Int, until: Condition? = none }
pub data Condition { point: Point, side: Side, value: Int }
pub type Side = above | below

// Why an advance stopped.
pub type Stop = until | time | busy

// Returns none for a datagram that gets no reply: one that isn't text, or that is itself a reply.
// Two servers that refused each other's refusals would never stop.
pub fn parse_request(datagram: [u8]) -> Request? {
  if not datagram.all(byte => byte is ' '..='~' or byte.is_space()) { return none }
  var words = (try datagram.utf8()).words().map(word => Text(word))
  is_tagged = (try words.first()).bytes.all(byte => byte.is_digit())
  tag: Text? = if is_tagged { words.remove(0) } else { none }
  if words.first() is some(verb) and server_words.has(verb) { return none }
  Request { tag, words }
}

pub fn Request.action(self) -> Action fails Refusal {
  match @words {
    ["points"] => :command(:points)
    ["read"] => :command(:read(points.all))
    ["read", ..] => :command(:read(@words[1..].map(label => parse_point(label))))
    ["set", label, value] => :command(:set(parse_point(label), parse_number(value)))
    ["release", label] => :command(:release(parse_point(label)))
    ["overrides"] => :command(:overrides)
    ["watch", label, threshold] => :command(:watch(parse_point(label), parse_threshold(threshold)))
    ["unwatch", label] => :command(:unwatch(parse_point(label)))
    ["why"] => :command(:why)
    ["reset", trip] => :command(:reset(parse_number(trip)))
    ["mark"] => :command(:mark)
    ["rewind"] => :command(:rewind)
    ["advance", time] => :advance(Advance { time: parse_number(time) })
    ["advance", time, "until", label, word, value] => {
      // `above` or `below` is one of the request's own words, so it's checked before any argument.
      side = Side.from_name(word) else fail :bad_request
      :advance(Advance {
        time: parse_number(time),
        until: Condition { point: parse_point(label), side, value: parse_number(value) },
      })
    }
    else => fail :bad_request
  }
}

fn parse_point(label: Str) -> Point fails Refusal { points.find(label) else fail :unknown_point }

fn parse_number(word: Str) -> Int fails Refusal { word.to_int() else fail :bad_number }

fn parse_threshold(word: Str) -> Threshold fails Refusal {
  Threshold.of(word.to_int() else fail :bad_threshold) else fail :bad_threshold
}

pub fn Request.accept(self, answer: Str) -> Text {
  @reply(if answer.is_empty() { "ok" } else { "ok {answer}" })
}

pub fn Request.refuse(self, refusal: Refusal) -> Text {
  @reply("error {refusal.name} {refusal.explanation}")
}

fn Request.reply(self, text: Str) -> Text {
  if @tag is some(tag) { "{tag} {text}\n" } else { "{text}\n" }
}

pub fn reading(point: Point, value: Int) -> Text { "{point.label()}={value}" }

pub fn numbered_reading(report: Report) -> Text {
  "{reading(report.point, report.value)} number={report.number} at={report.at}"
}

pub fn report_lines(reports: [Report]) -> Text {
  reports.map(report => "report {numbered_reading(report)}\n").join("")
}

pub fn ending(time: Int, stop: Stop) -> Text { "{reading(points.clock, time)} stop={stop.name}" }

pub fn description(point: Point) -> Text {
  text = "{point.label()}:{point.measure().name}"
  if point.range() is some(range) { "{text}:{range.low}..{range.high}" } else { text }
}

pub fn explanation(effort: Effort) -> Text {
  match effort {
    :driven_by(driver) => "room={driver.room.name} reason={driver.need.name} demand={driver.level}"
    :satisfied => "room=none reason=satisfied"
    :fan_stopped => "room=none reason=fan_stopped"
    :freeze_trip => "room=none reason=freeze_trip"
  }
}
