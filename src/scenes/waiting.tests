// What a cue waits for.
import tasks
import server/scenarios { send_sigterm, wait }
import ../main {
  confirm_cue_2, exchange, join, ms_until, post, receive, send, stall, with_broker, with_crew,
  with_deaf_console, with_sheet,
}

with scenarios

// ## Follow-ons that are due

// Cues 1 to 4 each set x to their own number. Cue 1 starts 2 after `delay_ms`, and 2 starts 3 at
// once.
fn with_chain(delay_ms: Int, confirms_2: Bool, scenario: fn()) {
  source = `{"departments": {"lx": {"x": "0"}}, "scenes": [{"name": "a", "cues": [`
    + `{"name": "1", "set": {"lx": {"x": "1"}}, "starts": {"2": DELAY}},`
    + `{"name": "2", "set": {"lx": {"x": "2"}}, "starts": {"3": 0}, "confirm": CONFIRM},`
    + `{"name": "3", "set": {"lx": {"x": "3"}}},`
    + `{"name": "4", "set": {"lx": {"x": "4"}}}]}, {"name": "b", "cues": []}]}`
  with_sheet(source.replace("DELAY", "{delay_ms}").replace("CONFIRM", "{confirms_2}"), () => {
    for role in ["lx", "manager"] { _ = join(role, role) }

    scenario()
  })
}

// Sends both goes in one write, and returns what lx gets after the two standbys.
fn go_1_and_4() -> List<Text> {
  expect send("manager", "standby 1\nstandby 4") == ["STANDBY 1 1", "OK", "STANDBY 4 2", "OK"]
  expect receive("lx") == ["STANDBY 1 1 x=1", "STANDBY 4 2 x=4"]
  expect send("manager", "go 1\ngo 4").count(line => line == "OK") == 2
  receive("lx")
}

test "a go doesn't overtake follow-ons that are already due" {
  with_chain(0, false, () => {
    expect go_1_and_4() == [
      "GO 1 x=1",
      "STANDBY 2 3 x=2", "FOLLOW 2 0", "GO 2 x=2",
      "STANDBY 3 4 x=3", "FOLLOW 3 0", "GO 3 x=3",
      "GO 4 x=4",
    ]
    expect send("lx", "status") == ["SETTINGS x=4", "OK"]
    _ = send("manager", "jump b")
    expect receive("lx") == ["JUMP b", "SETTINGS x=4"]
  })
}

test "a follow-on that's due but not confirmed is held before the next go" {
  with_chain(0, true, () => {
    expect go_1_and_4() == ["GO 1 x=1", "STANDBY 2 3 x=2", "FOLLOW 2 0", "HELD 2", "GO 4 x=4"]
  })
}

test "a go doesn't wait for a countdown that has time left" {
  with_chain(2000, false, () => {
    expect go_1_and_4() == ["GO 1 x=1", "STANDBY 2 3 x=2", "FOLLOW 2 2000", "GO 4 x=4"]
    wait(1700ms)
    expect receive("lx") == []
    wait(300ms)
    expect receive("lx") == ["GO 2 x=2", "STANDBY 3 4 x=3", "FOLLOW 3 0", "GO 3 x=3"]
  })
}

test "a go for a follow-on that's already due finds that it has gone" {
  with_chain(0, false, () => {
    _ = send("manager", "standby 1")
    expect send("manager", "go 1\ngo 2") == [
      "GO 1", "STANDBY 2 2", "FOLLOW 2 0", "OK",
      "GO 2", "STANDBY 3 3", "FOLLOW 3 0", "GO 3", "ERR not_on_standby",
    ]
    expect receive("lx").filter(line => line.starts_with("GO "))
      == ["GO 1 x=1", "GO 2 x=2", "GO 3 x=3"]
  })
}

test "another manager's go doesn't come between follow-ons with no delay either" {
  with_chain(0, false, () => {
    _ = join("deputy", "manager")
    _ = send("manager", "standby 1\nstandby 4")
    lines = [("manager", "go 1\ngo 4"), ("deputy", "go 4")]
    _ = simulate(only: [], () => tasks.map(lines, ((who, line)) => send(who, line)))
    goes = receive("lx").filter_map(line => copy (try line.strip_prefix("GO ")).cut(' ').0)
    expect goes.join(" ") is "1 2 3 4" | "4 1 2 3"
  })
}

// ## Lines that have arrived

test "a go doesn't overtake an unready that's behind heartbeats" {
  heartbeats = "heartbeat 5000\n".repeat(each(1, 100))
  with_crew(() => {
    _ = send("manager", "standby 6")
    _ = send("scenery", "ready 6 1")
    _ = receive("manager")
    stall(500ms)
    post("scenery", "{heartbeats}unready 6\n")
    wait(200ms)
    post("manager", "go 6\n")
    wait(400ms)
    expect receive("manager") == ["BOARD 6 ready= waiting=scenery", "ERR not_ready"]
    expect receive("scenery").all(line => line == "OK")
  })
}

test "a go is refused if its standby ends or there's a pause while it waits for the crew" {
  (meanwhile, answer) = each(
    ("cancel 1\nstandby 1\n", "CANCEL 1, STANDBY 1 2, ERR not_on_standby"),
    ("pause\nresume\n", "PAUSED, STANDBY 1 2, BOARD 1 ready= waiting=lights, RESUMED, ERR paused"),
  )
  with_broker(() => {
    for role in ["lights", "manager"] { _ = join(role, role) }

    _ = join("deputy", "manager")
    _ = send("manager", "standby 1")
    _ = receive("deputy")
    stall(500ms)
    post("deputy", "heartbeat 5000\n".repeat(100) + meanwhile)
    post("manager", "go 1\n")
    wait(600ms)
    expect receive("manager").join(", ") == answer
    expect not receive("lights").any(line => line.starts_with("GO "))
    expect send("manager", "go 1") == ["GO 1", "OK"]
  })
}

test "a follow-on doesn't overtake an unready or a pause that's behind a heartbeat" {
  (sender, line, signals) = each(
    ("scenery", "unready 6", "OK, OK, HELD 6"),
    ("manager", "pause", "PAUSED, STANDBY 6 3 ship=out, FOLLOW 6 0"),
  )
  with_crew(() => {
    _ = send("manager", "standby 5")
    went_at = Clock.monotonic()
    _ = send("manager", "go 5")
    _ = send("scenery", "ready 6 2")
    _ = receive("manager")
    wait(went_at + 3600ms - Clock.monotonic())
    stall(600ms)
    wait(100ms)
    post(sender, "heartbeat 5000\n{line}\n")
    wait(600ms)
    expect receive("scenery").join(", ") == signals
  })
}

// Whoever sends these, they do nothing to cue 6.
table Chatter | line: Str {
  heartbeat   | "heartbeat 60000\n"
  status      | "status\n"
  typo        | "raedy 6\n"
  refused     | "unready 7\n"
}

table Objection  | sender: Str | lines: Str {
  unready        | "scenery"   | "unready 6\n"
  second_thought | "scenery"   | "unready 6\nready 6 1\nunready 6\n"
  pause          | "deputy"    | "pause\n"
  cancel         | "deputy"    | "cancel 6\n"
}

type Repeats = Int where 0 <= it <= 50
type Trigger = go | countdown | countdown_before_a_go

test "no cue goes past an objection that has arrived, whatever is ahead of it" (
  objection: Objection,
  trigger: Trigger,
  ahead: [(Chatter, Repeats); 4],
  is_sent_first: Bool,
) {
  with_crew(() => {
    _ = join("deputy", "manager")
    _ = send("manager", "standby 6\nstandby 5\nstandby 1")
    _ = send("scenery", "ready 6 1")
    if trigger is not :go { _ = send("manager", "go 5") }
    for role in ["manager", "deputy", "scenery"] { _ = receive(role) }

    backlog = ahead.map(((chatter, count)) => chatter.line.repeat(count)).join("")
    var posts: List<(Str, Text)> = [(objection.sender, backlog + objection.lines)]
    match trigger {
      :go => posts.push(("manager", "go 6\n"))
      :countdown => {}
      :countdown_before_a_go => posts.push(("manager", "go 1\n"))
    }

    if not is_sent_first { posts.reverse() }
    stall(5s)
    for (sender, lines) in posts { post(sender, lines) }

    wait(6s)
    expect not receive("scenery").has("GO 6 ship=out")
    expect receive("manager").any(line => line is "BOARD 6 ready= waiting=scenery" | "CANCEL 6")
  })
}

test "a go waits for 250 lines from one console" {
  (count, answer) = each((249, "ERR not_ready"), (2000, "OK"))
  with_crew(() => {
    confirm_cue_2()
    stall(500ms)
    post("scenery", "heartbeat 5000\n".repeat(count) + "unready 2\n")
    post("manager", "go 2\n")
    wait(600ms)
    expect receive("manager").last() == answer
  })
}

test "a console that flooded earlier is waited for again once it has caught up" {
  with_crew(() => {
    confirm_cue_2()
    _ = exchange("scenery", "status\n".repeat(1000))
    stall(500ms)
    post("scenery", "heartbeat 5000\n".repeat(100) + "unready 2\nsta")
    post("manager", "go 2\n")
    wait(600ms)
    expect receive("manager").last() == "ERR not_ready"
  })
}

test "a ready operator's unfinished line doesn't hold up a go" {
  (piece, answer) = each((Text("unready 2"), "OK"), ("x".repeat(5000), "ERR not_ready"))
  with_crew(() => {
    confirm_cue_2()
    stall(500ms)
    post("manager", "go 2\n")
    post("scenery", piece)
    wait(500ms)
    expect receive("manager").last() == answer
  })
}

test "a go waits a tenth of a second for a stuck write, but only if lines are behind it" {
  (behind, answer, delay) = each(("", "OK", 0), ("unready 2\n", "ERR not_ready", 95))
  with_deaf_console(1000, console => {
    at_once = ms_until("OK", "status")
    _ = Net.write(console, "status\n{behind}")
    wait(5ms)
    expect delay - 3 <= ms_until(answer, "go 2") - at_once <= delay + 3
  })
}

// Scenery is ready for cue 2, and has a line behind a stuck write. So the manager's `go 6`, which a
// spare operator has confirmed, is left waiting for nearly a tenth of a second.
fn with_waiting_go(scenario: fn()) {
  with_deaf_console(1000, console => {
    _ = join("spare", "scenery")
    _ = send("manager", "standby 6")
    _ = send("spare", "ready 6 2")
    _ = receive("manager")
    _ = Net.write(console, "status\nstatus\n")
    wait(5ms)
    post("manager", "go 6\n")
    wait(20ms)
    scenario()
  })
}

test "an unready counts if it arrives during a stall in the middle of a go's wait" {
  with_waiting_go(() => {
    stall(500ms)
    post("spare", "heartbeat 5000\n".repeat(100) + "unready 6\n")
    wait(600ms)
    expect receive("manager").last() == "ERR not_ready"
  })
}

test "a go that's waiting for a console doesn't go if a shutdown begins" {
  with_waiting_go(() => {
    send_sigterm()
    expect receive("spare") == ["BYE shutting_down"]
    expect receive("manager").all(line => line is not "GO 6" | "OK")
  })
}

test "a manager's pause waits behind their own go, and comes before its follow-on" {
  with_chain(0, false, () => {
    _ = send("manager", "standby 1")
    _ = send("manager", "go 1\nheartbeat 5000\npause")
    expect receive("lx").filter(line => line.cut(' ').0 is "GO" | "PAUSED")
      == ["GO 1 x=1", "PAUSED"]
  })
}
