// Why a request is refused. A reply gives the case's name, and then its explanation.

pub table Refusal | explanation: Str {
  bad_request     | "that isn't a command, or it has the wrong arguments"
  unknown_point   | "there's no point with that name"
}
