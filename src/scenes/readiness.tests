// Answering a standby, and what withdraws an answer.
import tasks
import server/scenarios { close, wait }
import ../main {
  confirm_cue_2, exchange, join, read_replies, receive, send, with_crew, with_deaf_console,
  with_sheet,
}

with scenarios

test "a cue that needs confirmation waits for each of its departments" {
  with_crew(() => {
    _ = send("manager", "standby 2")
    expect send("manager", "go 2") == ["ERR not_ready"]
    expect send("sound", "ready 2 1") == ["STANDBY 2 1 track=gale", "OK"]
    expect send("manager", "go 2") == ["BOARD 2 ready=sound waiting=scenery", "ERR not_ready"]
    expect send("scenery", "ready 2 1") == ["STANDBY 2 1 ship=in", "OK"]
    expect send("manager", "go 2") == ["BOARD 2 ready=sound,scenery waiting=", "GO 2", "OK"]
    expect receive("scenery") == ["GO 2 ship=in"]
  })
}

test "a department with no settings can confirm a cue, and a jump sends it a bare SETTINGS" {
  source = `{"departments": {"calls": {}}, "scenes": [{"name": "a", "cues": [`
    + `{"name": "1", "set": {"calls": {}}, "confirm": true}]}]}`
  with_sheet(source, () => {
    for role in ["calls", "manager"] { _ = join(role, role) }

    _ = send("manager", "standby 1")
    expect receive("calls") == ["STANDBY 1 1"]
    expect send("manager", "go 1") == ["ERR not_ready"]
    expect send("calls", "ready 1") == ["OK"]
    expect send("manager", "go 1") == ["BOARD 1 ready=calls waiting=", "GO 1", "OK"]
    expect receive("calls") == ["GO 1"]
    _ = send("manager", "jump a")
    expect receive("calls") == ["JUMP a", "SETTINGS"]
  })
}

test "an operator can take a ready back" {
  with_crew(() => {
    confirm_cue_2()
    expect send("scenery", "unready 2") == ["OK"]
    expect send("manager", "go 2") == ["BOARD 2 ready=sound waiting=scenery", "ERR not_ready"]
  })
}

test "disconnecting withdraws a ready, and coming back doesn't restore it" {
  with_crew(() => {
    confirm_cue_2()
    close("scenery")
    expect receive("manager")
      == ["BOARD 2 ready=sound waiting=scenery", "CREW lights=1 sound=1 scenery=0"]
    _ = join("scenery", "scenery")
    expect send("manager", "go 2") == ["CREW lights=1 sound=1 scenery=1", "ERR not_ready"]
  })
}

test "a ready that's taken back doesn't count, even if a write to its operator is stuck" {
  with_deaf_console(1000, console => {
    _ = Net.write(console, "status\n")
    wait(200ms)
    _ = Net.write(console, "unready 2\n")
    wait(2s)
    expect send("manager", "go 2").last() == "ERR not_ready"
  })
}

test "whatever an operator has left unread, their ready ends when they withdraw it or leave" {
  (line_count, requests) = each((10, 1), (10, 40), (10, 200), (1000, 1), (1000, 3), (6000, 1))

  // The withdrawal may arrive with the requests, after them, or partly with them.
  (sooner, later) = each(("unready 2\n", ""), ("", "unready 2\n"), ("unre", "ady 2\n"), ("", ""))
  with_deaf_console(line_count, console => {
    _ = Net.write(console, "status\n".repeat(requests) + sooner)
    wait(1s)
    if sooner + later == "" { Net.shutdown(console) } else { _ = Net.write(console, later) }
    wait(200ms)
    expect send("manager", "go 2").last() == "ERR not_ready"
  })
}

test "an operator who pauses in reading, and says nothing, keeps their ready" {
  with_deaf_console(1000, console => {
    _ = Net.write(console, "status\n")
    wait(2s)
    expect send("manager", "go 2") == ["GO 2", "OK"]
  })
}

test "an operator who isn't ready may send commands behind a stuck write" {
  with_deaf_console(1000, console => {
    _ = Net.write(console, "unready 2\nstatus\nready 2 1\n")
    wait(2s)
    read_replies(console, 3)
    expect send("manager", "go 2").last() == "OK"
  })
}

test "an operator whom the broker disconnects loses their ready too" {
  with_crew(() => {
    confirm_cue_2()
    expect send("scenery", "x".repeat(2000)) == ["BYE line_too_long"]
    expect send("manager", "go 2").last() == "ERR not_ready"
  })
}

test "a line that's nearly a command does nothing" {
  with_crew(() => {
    confirm_cue_2()
    for line in ["", "go", "go 2 later", "GO 2", "go 2,3", "cancel 2 3", "jump cave 7 now"] {
      expect send("manager", line) == ["ERR bad_command"]
    }

    for line in ["ready", "ready 2 one", "ready 2 99999999999999999999", "unready 2 1"] {
      expect send("scenery", line) == ["ERR bad_command"]
    }

    // This may have been the start of "go 21".
    _ = exchange("manager", "go 2")
    close("manager")
    expect receive("scenery") == []
  })
}

test "disconnecting leaves a colleague's ready alone" {
  with_crew(() => {
    confirm_cue_2()
    _ = join("spare", "scenery")
    _ = send("spare", "ready 2 1")
    close("scenery")
    _ = receive("manager")
    expect send("manager", "go 2").has("GO 2")
  })
}

test "a ready for an earlier standby doesn't count for a new one" {
  with_crew(() => {
    confirm_cue_2()
    _ = send("manager", each("cancel 2", "go 2"))
    expect send("manager", "standby 2\ngo 2") == ["STANDBY 2 2", "OK", "ERR not_ready"]
    expect send("scenery", "ready 2 1").last() == "ERR stale_call"
    expect receive("manager") == []
  })
}

test "nobody answers early, or for another department" {
  with_crew(() => {
    expect send("sound", "ready 2 1") == ["ERR not_on_standby"]
    _ = send("manager", "standby 2")
    expect send("lights", "ready 2 1") == ["ERR not_your_cue"]
    expect send("manager", "ready 2 1") == ["ERR not_allowed"]
  })
}

test "when a go races with an unready, only one of them succeeds" {
  with_crew(() => {
    confirm_cue_2()
    lines = [("manager", "go 2"), ("scenery", "unready 2")]
    replies = simulate(only: [], () => tasks.map(lines, ((who, line)) => send(who, line)))
    expect replies.count(reply => reply.has("OK")) == 1
    expect replies[0].has("GO 2") == replies[1].has("GO 2 ship=in")
  })
}
