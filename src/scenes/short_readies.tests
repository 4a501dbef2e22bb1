// A ready with no call number.
import tasks
import server/scenarios { close, wait }
import ../main { exchange, join, receive, send, with_crew }

with scenarios

test "a short ready counts toward a confirmation, beside one with a call number" {
  with_crew(() => {
    _ = send("manager", "standby 2")
    expect send("sound", "ready 2") == ["STANDBY 2 1 track=gale", "OK"]
    expect send("manager", "go 2") == ["BOARD 2 ready=sound waiting=scenery", "ERR not_ready"]
    expect send("scenery", "ready 2 1") == ["STANDBY 2 1 ship=in", "OK"]
    expect send("manager", "go 2") == ["BOARD 2 ready=sound,scenery waiting=", "GO 2", "OK"]
    expect receive("sound") == ["GO 2 track=gale"]
    expect receive("scenery") == ["GO 2 ship=in"]
  })
}

test "a short ready answers only the cue that it names, and can be repeated or taken back" {
  with_crew(() => {
    _ = send("manager", "standby 1\nstandby 7")
    _ = receive("lights")
    for (line, boards) in [
      ("ready 7", "BOARD 7 ready=lights waiting=scenery"),
      ("ready 7", ""),
      ("ready 7 2", ""),
      ("unready 7", "BOARD 7 ready= waiting=lights,scenery"),
      ("ready 7", "BOARD 7 ready=lights waiting=scenery"),
    ] {
      expect send("lights", line) == ["OK"]
      expect receive("manager").join("\n") == boards
    }
  })
}

test "a short ready answers a follow-on that's counting down" {
  with_crew(() => {
    _ = send("manager", "standby 5\ngo 5")
    expect send("scenery", "ready 6") == ["STANDBY 6 2 ship=out", "FOLLOW 6 4000", "OK"]
    wait(3700ms)
    expect receive("scenery") == []
    wait(200ms)
    expect receive("scenery") == ["GO 6 ship=out"]
  })
}

test "a short ready answers a held cue, which still waits for the manager" {
  with_crew(() => {
    _ = send("manager", "standby 5\ngo 5")
    wait(4s)
    expect receive("scenery") == ["STANDBY 6 2 ship=out", "FOLLOW 6 4000", "HELD 6"]
    expect send("scenery", "ready 6") == ["OK"]
    wait(1s)
    expect receive("manager") == ["HELD 6", "BOARD 6 ready=scenery waiting="]
    expect send("manager", "go 6") == ["GO 6", "OK"]
  })
}

test "a short ready answers a standby that was reported on joining, and only for its sender" {
  with_crew(() => {
    _ = send("manager", "standby 2")
    expect join("spare", "scenery") == ["STANDBY 2 1 ship=in", "OK"]
    expect send("spare", "ready 2") == ["OK"]
    expect receive("manager")
      == ["CREW lights=1 sound=1 scenery=2", "BOARD 2 ready=scenery waiting=sound"]
    expect send("scenery", "unready 2") == ["STANDBY 2 1 ship=in", "OK"]
    expect receive("manager") == []
    close("spare")
    expect receive("manager")
      == ["BOARD 2 ready= waiting=sound,scenery", "CREW lights=1 sound=1 scenery=1"]
  })
}

test "a short ready is refused for the same reasons as one with a call number" {
  with_crew(() => {
    _ = send("manager", "standby 2")
    _ = receive("sound")
    for (sender, line, reason) in [
      ("manager", "ready 2", "not_allowed"),
      ("lights", "ready 99", "no_such_cue"),
      ("lights", "ready 1", "not_on_standby"),
      ("lights", "ready 2", "not_your_cue"),
      ("sound", "ready", "bad_command"),
      ("sound", "ready 2 1 now", "bad_command"),
      ("sound", "ready 2 9", "stale_call"),
    ] {
      expect send(sender, line) == ["ERR {reason}"]
    }

    expect receive("manager") == []
  })
}

test "a short ready that was on its way when its call ended doesn't count for the next one" {
  meanwhile = each(
    "pause\nresume",
    "cancel 6\nstandby 6",
    "go 6\nstandby 6",
    "jump island\nstandby 6",
    "cancel 6\npause\nresume\nstandby 5\ngo 5",
  )
  with_crew(() => {
    _ = send("manager", "standby 6")
    _ = send("scenery", "ready 6")

    // The end of the line is held up until the new standby has been delivered.
    _ = exchange("scenery", "ready 6")
    expect send("manager", meanwhile).all(line => not line.starts_with("ERR"))
    expect receive("scenery").any(line => line.starts_with("STANDBY 6 "))
    expect send("scenery", "\nready 6") == ["ERR stale_call", "ERR stale_call"]
    expect send("scenery", "status\nready 6").last() == "ERR stale_call"
    expect send("manager", "go 6") == ["ERR not_ready"]
  })
}

test "a short ready that races with a pause or a new standby never counts" {
  change = each("pause\nresume", "cancel 6\nstandby 6")
  with_crew(() => {
    _ = send("manager", "standby 6")
    lines = [("manager", change), ("scenery", "ready 6")]
    _ = simulate(only: [], () => tasks.map(lines, ((who, line)) => send(who, line)))
    expect send("manager", "go 6") == ["ERR not_ready"]
  })
}

test "a short ready is accepted from anyone who can't have seen an earlier call of that cue" {
  with_crew(() => {
    _ = send("manager", "standby 6\npause\nstandby 2")
    expect send("scenery", "ready 2").last() == "OK"
    _ = join("spare", "scenery")
    expect send("spare", "ready 6") == ["OK"]
    expect send("scenery", "ready 6") == ["ERR stale_call"]
    expect send("manager", "resume\ngo 6").last_items(2) == ["GO 6", "OK"]
  })
}

test "after one new call number, an operator's short readies count again" {
  change = each("pause\nresume", "jump storm\nstandby 2\nstandby 6")
  with_crew(() => {
    _ = join("spare", "scenery")
    _ = send("manager", "standby 2\nstandby 6\n{change}")
    expect send("scenery", "ready 2 3").last() == "OK"
    expect send("scenery", "unready 2\nready 2\nready 6") == ["OK", "OK", "OK"]
    expect send("spare", "ready 6").last() == "ERR stale_call"
    expect send("manager", "go 6").last_items(2) == ["GO 6", "OK"]
  })
}

test "a ready that may be as old as the short one behind it doesn't make that count" {
  (line, answer) = each(
    ("ready 2 2", "OK"),  // Call 2 was given out before the cancel.
    ("ready 7", "OK"),
    ("ready 6 1", "ERR stale_call"),
    ("ready 6 3", "ERR stale_call"),
    ("ready 6 99", "ERR stale_call"),
  )
  with_crew(() => {
    _ = send("manager", "standby 6\nstandby 2\ncancel 6\nstandby 7\nstandby 6")
    expect send("scenery", "{line}\nready 6").last_items(2) == [answer, "ERR stale_call"]
    expect send("manager", "go 6").last() == "ERR not_ready"
  })
}

test "answering an older call doesn't undo a newer one" {
  with_crew(() => {
    _ = send("manager", "standby 2\nstandby 6\ncancel 6\nstandby 6")
    _ = receive("scenery")
    expect send("scenery", "ready 6 3\nready 2 1\nready 6") == ["OK", "OK", "OK"]
  })
}
