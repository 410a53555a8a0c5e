// What a caller who watches a point hears, and when.
import server/scenarios { wait }
import ../main { advance_to, ask, drain, listen, send, value_of, with_server }

with scenarios

// ## Thresholds and renewals

test "each watcher hears of a move by its own threshold, from its own last report" {
  with_server(1, () => {
    expect send("bo", "watch meeting.people 3") == "ok meeting.people=0 number=1 at=28800\n"
    expect send("cy", "watch meeting.people 5") == "ok meeting.people=0 number=1 at=28800\n"

    expect ask("set meeting.people 2") == "ok\n"
    expect listen("bo") == "" and listen("cy") == ""
    expect ask("set meeting.people 3") == "ok\n"
    expect listen("bo") == "report meeting.people=3 number=2 at=28802\n" and listen("cy") == ""
    expect ask("set meeting.people 5") == "ok\n"
    expect listen("bo") == "" and listen("cy") == "report meeting.people=5 number=2 at=28803\n"

    // Asking again repeats the last report, and doesn't start measuring afresh.
    expect send("bo", "watch meeting.people 3") == "ok meeting.people=3 number=2 at=28802\n"
    expect send("cy", "unwatch meeting.people") == "ok\n"
    expect ask("set meeting.people 0") == "ok\n"
    expect listen("bo") == "report meeting.people=0 number=3 at=28804\n" and listen("cy") == ""
  })
}

test "points that move together are reported in one datagram" {
  with_server(1, () => {
    expect ask("set outdoor.damper 100") == "ok\n"
    expect ask("set outdoor.temp -400") == "ok\n"
    expect send("bo", "watch freeze.trip 1") == "ok freeze.trip=0 number=1 at=28800\n"
    expect ask("set heating.valve 0") == "ok\n"
    expect send("bo", "watch heating.valve 50") == "ok heating.valve=0 number=1 at=28800\n"
    expect listen("bo", 3m)
      == "report freeze.trip=1 number=2 at=28855\nreport heating.valve=100 number=2 at=28855\n"
  })
}

test "a threshold has to be a whole number from 1 up" {
  with_server(1, () => {
    for threshold in ["0", "-1", "1.5", "x", "9223372036854775808"] {
      expect ask("watch fan.speed {threshold}").starts_with("error bad_threshold ")
    }

    expect ask("watch outdoor.temp 9223372036854775807")
      == "ok outdoor.temp=124 number=1 at=28800\n"
    expect ask("set outdoor.temp -400") == "ok\n"
    expect listen("ann", 5s) == ""
  })
}

test "a request that can't be parsed leaves the watches and the clock as they were" {
  with_server(1, () => {
    expect ask("watch server.people 2") == "ok server.people=0 number=1 at=28800\n"
    for request in ["watch server.people 0", "unwatch server.people 2", "unwatch server.peopl"] {
      expect ask(request).starts_with("error ")
    }

    expect value_of("clock.seconds") == 28_800
    expect ask("set server.people 1") == "ok\n"
    expect listen("ann") == ""
    expect send("bo", "set server.people 2") == "ok\n"
    expect listen("ann") == "report server.people=2 number=2 at=28801\n"
  })
}

test "a watch that isn't renewed ends, paused or not" {
  with_server(each(0, 1), () => {
    expect send("bo", "watch server.people 1") == "ok server.people=0 number=1 at=28800\n"
    wait(5m)
    expect ask("set server.people 1") == "ok\n"
    expect listen("bo") == ""
  })
}

test "points are checked ten times a second" {
  with_server(3600, () => {
    expect ask("watch clock.seconds 1") == "ok clock.seconds=28800 number=1 at=28800\n"
    for checks in 1..=10 {
      time = 28_800 + 360 * checks
      expect listen("ann") == "report clock.seconds={time} number={checks + 1} at={time}\n"
    }
  })
}

test "a watch that's sent again gives its last number, and one that's ended first starts afresh" {
  with_server(0, () => {
    expect send("bo", "watch clock.seconds 30") == "ok clock.seconds=28800 number=1 at=28800\n"
    advance_to(28_900)
    _ = drain("bo")
    expect send("bo", "watch clock.seconds 30") == "ok clock.seconds=28890 number=4 at=28890\n"
    expect send("bo", "unwatch clock.seconds") == "ok\n"
    expect send("bo", "watch clock.seconds 30") == "ok clock.seconds=28900 number=1 at=28900\n"
  })
}

// ## Paused or running

test "while paused, a move that's undone at once is reported, straight after each reply" {
  with_server(0, () => {
    expect ask("watch lobby.target 10") == "ok lobby.target=220 number=1 at=28800\n"
    expect ask("set lobby.target 200") == "ok\n"
    expect ask("release lobby.target") == "report lobby.target=200 number=2 at=28800\n"
    expect listen("ann", 1ms) == "ok\n"
    expect listen("ann", 1ms) == "report lobby.target=220 number=3 at=28800\n"

    expect ask("advance 28900") == "ok clock.seconds=28900 stop=time\n"
    expect ask("watch lobby.target 10") == "ok lobby.target=220 number=3 at=28800\n"
  })
}

test "while paused, a lower threshold reports at once" {
  with_server(0, () => {
    expect ask("watch server.people 5") == "ok server.people=0 number=1 at=28800\n"
    expect ask("set server.people 3") == "ok\n"
    expect ask("watch server.people 3") == "ok server.people=0 number=1 at=28800\n"
    expect listen("ann", 1ms) == "report server.people=3 number=2 at=28800\n"
  })
}

test "another caller hears at once that the clock has started, and that it has paused" {
  with_server(0, () => {
    expect send("bo", "watch clock.speed 1") == "ok clock.speed=0 number=1 at=28800\n"
    expect ask("set clock.speed 5") == "ok\n" and ask("release clock.speed") == "ok\n"
    expect listen("bo", 1ms) == "report clock.speed=5 number=2 at=28800\n"
    expect listen("bo", 1ms) == "report clock.speed=0 number=3 at=28800\n"
  })
}

test "while the clock runs, a move that's undone between two checks isn't reported" {
  with_server(1, () => {
    expect send("bo", "watch lobby.target 10") == "ok lobby.target=220 number=1 at=28800\n"
    expect ask("set lobby.target 200") == "ok\n" and ask("release lobby.target") == "ok\n"
    expect listen("bo") == ""
  })
}
