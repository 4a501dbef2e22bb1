// Stopping the show, and letting it run on.
import tasks
import server/scenarios { close, wait }
import ../main { confirm_cue_2, join, ms_until, receive, send, with_broker, with_crew }

with scenarios

test "a pause freezes a countdown, which runs on from there after a resume" {
  with_crew(() => {
    _ = send("manager", "standby 3")
    started = Clock.monotonic()
    _ = send("manager", "go 3")
    for role in ["lights", "sound"] { _ = receive(role) }

    wait(started + 500ms - Clock.monotonic())
    _ = send("manager", "pause")
    for role in ["lights", "scenery"] { expect receive(role) == ["PAUSED"] }

    report = receive("sound")
    left = report[2].trim_prefix("FOLLOW 4 ").to_int() else panic("it's a number")
    expect report == ["PAUSED", "STANDBY 4 3 track=thunder", "FOLLOW 4 {left}"]
    expect 998 <= left <= 1001

    wait(3s)
    expect send("sound", "status") == report + ["OK"]
    expect send("manager", "go 4\ngo 99") == ["ERR paused", "ERR paused"]
    expect send("sound", "go 4\nresume") == ["ERR not_allowed", "ERR not_allowed"]

    at_once = ms_until("OK", "status")
    expect left - 1 <= ms_until("GO 4", "resume") - at_once <= left + 2  // Each is in whole ms.
    expect receive("sound") == ["RESUMED", "FOLLOW 4 {left}", "GO 4 track=thunder"]
  })
}

test "a pause withdraws every ready, and pausing again changes nothing" {
  with_crew(() => {
    confirm_cue_2()
    expect send("manager", "pause")
      == ["PAUSED", "STANDBY 2 2", "BOARD 2 ready= waiting=sound,scenery", "OK"]
    expect send("scenery", "ready 2 1") == ["PAUSED", "STANDBY 2 2 ship=in", "ERR stale_call"]
    expect send("scenery", "ready 2 2") == ["OK"]
    expect receive("manager") == ["BOARD 2 ready=scenery waiting=sound"]
    expect send("manager", "pause") == ["OK"]
    expect send("manager", "resume\ngo 2") == ["RESUMED", "OK", "ERR not_ready"]
    expect send("sound", "ready 2 2") == ["PAUSED", "STANDBY 2 2 track=gale", "RESUMED", "OK"]
    expect send("manager", "go 2") == ["BOARD 2 ready=sound,scenery waiting=", "GO 2", "OK"]
  })
}

test "a ready that races with a pause never counts" {
  with_crew(() => {
    _ = send("manager", "standby 6")
    lines = [("manager", "pause\nresume"), ("scenery", "ready 6 1")]
    _ = simulate(only: [], () => tasks.map(lines, ((who, line)) => send(who, line)))
    expect send("manager", "go 6") == ["ERR not_ready"]
  })
}

// Scenery was ready for cue 6, which has just been paused as call 3, with about 4 seconds left.
fn pause_cue_6() {
  _ = send("manager", "standby 6\nstandby 5")
  _ = send("scenery", "ready 6 1")
  _ = send("manager", "go 5\npause")
  expect receive("scenery").has("STANDBY 6 3 ship=out")
}

// Resumes the show, and returns what the manager hears when cue 6's countdown ends.
fn resume_cue_6() -> List<Text> {
  expect send("manager", "resume").last() == "OK"
  wait(3800ms)
  expect receive("manager") == []
  wait(200ms)
  receive("manager")
}

test "a follow-on whose ready came before a pause is held, and stays held through another" {
  with_crew(() => {
    pause_cue_6()
    wait(1s)
    expect resume_cue_6() == ["HELD 6"]
    expect receive("scenery").last() == "HELD 6"

    _ = send("manager", "pause")
    expect receive("scenery") == ["PAUSED", "STANDBY 6 4 ship=out", "HELD 6"]
    expect send("scenery", "ready 6 4") == ["OK"]
    _ = send("manager", "resume")
    wait(1m)
    expect receive("scenery") == ["RESUMED"]
    expect send("manager", "go 6") == ["GO 6", "OK"]
  })
}

test "a ready that's given during a pause stands" {
  with_crew(() => {
    pause_cue_6()
    expect send("scenery", "ready 6 3") == ["OK"]
    wait(1s)
    expect resume_cue_6() == ["GO 6"]
  })
}

test "a console can fall silent during a pause" {
  with_crew(() => {
    pause_cue_6()
    expect send("scenery", "heartbeat 500\nready 6 3") == ["OK", "OK"]
    wait(1s)
    expect receive("scenery") == ["BYE silent"]
    expect resume_cue_6() == ["HELD 6"]
  })
}

test "a pause lasts through a jump, and after its manager has left" {
  with_crew(() => {
    _ = send("manager", "standby 3\ngo 3\npause")
    _ = receive("sound")
    _ = send("manager", "jump storm 3")
    expect receive("sound") == ["CANCEL 4", "JUMP storm 3", "SETTINGS track=gale"]
    _ = send("manager", "standby 3")
    close("manager")

    expect join("deputy", "manager") == [
      "PAUSED",
      "CREW lights=1 sound=1 scenery=1",
      "STANDBY 3 4",
      "BOARD 3 ready= waiting=lights",
      "OK",
    ]
    expect send("deputy", "resume") == ["RESUMED", "OK"]
    wait(2s)
    expect receive("deputy") == []
  })
}

test "a jump during a pause sends a confirmed cue's changes, with nobody ready" {
  with_crew(() => {
    _ = send("manager", "pause\njump island")
    expect receive("scenery") == ["PAUSED", "JUMP island", "SETTINGS ship=in trap=shut"]
  })
}

test "a pause lasts with nobody connected" {
  with_broker(() => {
    _ = join("manager", "manager")
    _ = send("manager", "standby 3\ngo 3\npause")
    close("manager")
    wait(1h, jumps: 10)
    expect join("sound", "sound").first_items(2) == ["PAUSED", "STANDBY 4 3 track=thunder"]
  })
}
