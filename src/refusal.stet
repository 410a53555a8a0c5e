// Why a request is refused. A reply gives the case's name, and then its explanation.

pub table Refusal   | explanation: Str {
  bad_request       | "that isn't a command, or it has the wrong arguments"
  bad_number        | "that has to be a whole number"
  unknown_point     | "there's no point with that name"
  read_only         | "that point can't be set"
  out_of_range      | "that value is outside the range that `points` lists"
  wrong_trip        | "that isn't the number in freeze.trip"
  still_cold        | "the coil hasn't warmed up yet"
  bad_threshold     | "a threshold is a whole number, from 1 up"
  too_many_watchers | "too many callers are watching points"
  clock_running     | "set clock.speed to 0 first"
  too_far           | "that time is more than a day ahead"
  cannot_rewind     | "nothing is marked, or a freeze trip has to be reset first"
}
