// Consoles that promise to keep sending lines.
import net
import tasks
import server/scenarios { wait, write_bytes }
import ../main {
  connect_as, join, lines_until_closed, lines_within, read_replies, receive, send, with_broker,
  with_crew, with_deaf_console,
}

with scenarios

// Scenery, the only operator, sends `first_lines` and is ready for cue 6. The scenario is given
// its connection, and the time when it sent them.
fn with_ready_console(first_lines: [Str], scenario: fn(net.Conn, MonotonicTime)) {
  with_broker(() => {
    _ = join("manager", "manager")
    _ = send("manager", "standby 6")
    console = connect_as("scenery")
    read_replies(console, 1)

    sent_at = Clock.monotonic()
    _ = Net.write(console, first_lines.map(line => "{line}\n").join("") + "ready 6 1\n")
    read_replies(console, first_lines.size + 1)
    scenario(console, sent_at)
  })
}

test "a console that's silent for its heartbeat's time is disconnected, and loses its ready" {
  meanwhile = each("nothing", "part of a line", "signals")
  with_ready_console(["heartbeat 1000"], (console, sent_at) => {
    expect receive("manager")
      == ["CREW lights=0 sound=0 scenery=1", "BOARD 6 ready=scenery waiting="]
    heard = tasks.cancel_when(
      () => lines_until_closed(console, sent_at + 1s),
      () => {
        for _ in 0..3 {
          wait(150ms)
          if meanwhile == "part of a line" { _ = Net.write(console, "h") }
          if meanwhile == "signals" { _ = send("manager", "standby 7\ncancel 7") }
        }

        _ = tasks.sleep(1h)
      },
    )

    expect heard.last() == "BYE silent" and heard.size == if meanwhile == "signals" { 7 } else { 1 }
    expect receive("manager")
      == ["BOARD 6 ready= waiting=scenery", "CREW lights=0 sound=0 scenery=0"]
    expect send("manager", "go 6") == ["ERR not_ready"]
  })
}

test "any whole line starts a heartbeat's time again, even a refused one" {
  (line, answer) = each(
    ("heartbeat 1000", "OK"),
    ("ready 6 1", "OK"),
    ("hello", "ERR bad_command"),
    ("", "ERR bad_command"),
    ("go 6", "ERR not_allowed"),
  )
  with_ready_console(["heartbeat 1000"], (console, _) => {
    for _ in 0..10 {
      wait(300ms)
      _ = Net.write(console, "{line}\n")
      expect lines_within(console, 10ms) == [answer]
    }

    expect send("manager", "go 6")
      == ["CREW lights=0 sound=0 scenery=1", "BOARD 6 ready=scenery waiting=", "GO 6", "OK"]
    expect lines_within(console, 10ms) == ["GO 6 ship=out"]
  })
}

test "a console with a long heartbeat, or none, keeps its ready through a silence" {
  first_lines: List<Str> = each([], ["heartbeat 60000"], ["heartbeat 1000", "heartbeat 60000"])
  with_ready_console(first_lines, (console, _) => {
    wait(3s)
    expect send("manager", "go 6").last() == "OK"
    expect lines_within(console, 10ms) == ["GO 6 ship=out"]
  })
}

test "a later heartbeat replaces the limit, and a bad one leaves it as it was" {
  (ms, answer, limit) = each(
    ("500", "OK", 500ms),
    ("60000", "OK", 60s),
    ("0", "ERR bad_command", 1s),
    ("499", "ERR bad_command", 1s),
    ("60001", "ERR bad_command", 1s),
  )
  with_ready_console(["heartbeat 1000"], (console, _) => {
    wait(990ms)
    _ = Net.write(console, "heartbeat {ms}\n")
    expect lines_until_closed(console, Clock.monotonic() + limit) == [answer, "BYE silent"]
  })
}

test "a follow-on is held if its console has fallen silent, and the heartbeat ends there" {
  with_ready_console(["heartbeat 1000"], (_, _) => {
    _ = send("manager", "standby 5\ngo 5")
    wait(4s)
    expect receive("manager")
      == ["BOARD 6 ready= waiting=scenery", "CREW lights=0 sound=0 scenery=0", "HELD 6"]

    expect join("scenery", "scenery") == ["STANDBY 6 1 ship=out", "HELD 6", "OK"]
    wait(2s)
    expect send("manager", "go 6") == ["CREW lights=0 sound=0 scenery=1", "ERR not_ready"]
    expect send("scenery", "ready 6 1") == ["OK"]
  })
}

test "a heartbeat that's refused sets no limit" {
  with_broker(() => {
    _ = join("scenery", "scenery")
    expect send("scenery", "heartbeat") == ["ERR bad_command"]
    for ms in ["0", "499", "60001", "1000.5", "-1000", "+1000", "1000 1", "18446744073709552616"] {
      expect send("scenery", "heartbeat {ms}") == ["ERR bad_command"]
    }

    wait(2m)
    expect send("scenery", "status") == ["OK"]
  })
}

test "a manager can fall silent too, and their standbys remain" {
  with_crew(() => {
    expect send("manager", "standby 6\nheartbeat 500") == ["STANDBY 6 1", "OK", "OK"]
    wait(300ms)
    expect receive("manager") == []
    reply = write_bytes("manager", "", 200ms)
    expect reply.bytes() == "BYE silent\n" and reply.is_closed()

    expect receive("scenery") == ["STANDBY 6 1 ship=out"]
    expect send("scenery", "status") == ["STANDBY 6 1 ship=out", "OK"]
  })
}

test "a silent console loses its ready on time, even if a write to it is stuck" {
  with_deaf_console(1000, console => {
    _ = Net.write(console, "heartbeat 1000\nstatus\n")
    wait(940ms)
    expect receive("manager") == []
    expect receive("manager")
      == ["BOARD 2 ready=sound waiting=scenery", "CREW lights=0 sound=1 scenery=0"]

    // If it thaws, what it sends is too late.
    _ = Net.write(console, "heartbeat 60000\nready 2 1\n")
    expect lines_until_closed(console, Clock.monotonic()) == []
    expect send("manager", "go 2") == ["ERR not_ready"]
  })
}
