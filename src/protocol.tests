type Digit = Int where 0 <= it <= 9

fn written(first: Digit, rest: [Digit]) -> Text { "{first}{rest.map(digit => "{digit}").join("")}" }

test "any number before a request is repeated by its reply, and changes nothing else" (
  first: Digit,
  rest: List<Digit>,
) {
  tag = written(first, rest)
  request = parse_request("{tag} reset 12") else panic("that's a request")
  expect request.action() == :command(:reset(12))
  expect request.accept("") == "{tag} ok\n"
  expect request.refuse(:wrong_trip).starts_with("{tag} error wrong_trip ")
}

test "no reply is taken for a request, whatever its number" (first: Digit, rest: List<Digit>) {
  for reply in ["ok", "error bad_request no"] {
    expect parse_request("{written(first, rest)} {reply}\n") is none
  }
}
