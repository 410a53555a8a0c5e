// Gathers an advance's reports into fewer datagrams. A caller's socket holds only a few hundred
// small ones, and an advance can make that many in a millisecond.
import net

const max_datagram_size = 4096

pub type Outbox { waiting: Map<net.Peer, Text> = Map() }

pub fn Outbox.new() -> Outbox { Outbox {} }

// Keeps the lines together. If they don't fit behind the watcher's earlier ones, it returns those,
// which have to be sent now.
pub fn Outbox.add(edit self, watcher: net.Peer, lines: Str) -> Text? {
  edit waiting = @waiting.get_or_insert(watcher, "")
  if waiting.is_empty() or waiting.size + lines.size <= max_datagram_size {
    waiting.add(lines)
    return none
  }

  replace(edit waiting, lines)
}

// Returns each watcher's last datagram.
pub fn Outbox.finish(take self) -> Map<net.Peer, Text> { @waiting }
