type Caller = Int where 0 <= it <= 2
type Length = Int where 1 <= it <= 4096

fn peer(caller: Int) -> net.Peer { net.fake_sender([127, 0, 0, 1], u16(caller + 1)) }

test "each watcher gets all of its own lines, in order, in datagrams that fit" (
  additions: List<(Caller, Length)>,
) {
  var outbox = Outbox.new()
  var added = List.filled(3, Text("")), datagrams = List.filled(3, List<Text>())
  for at, (caller, length) in additions {
    lines = "{at % 10}\n".pad_start(length).last_bytes(length)
    added[caller].add(lines)
    if outbox.add(peer(caller), lines) is some(full) { datagrams[caller].push(full) }
  }

  rest = outbox.finish()
  for caller in 0..3 {
    if rest.get(peer(caller)) is some(last) { datagrams[caller].push(last) }
    expect datagrams[caller].join("") == added[caller]
    expect datagrams[caller].all(datagram => datagram.size <= 4096 and datagram.ends_with("\n"))
  }
}
