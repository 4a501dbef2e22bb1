// Standby, go and cancel.
import tasks
import server/scenarios
import ../main { join, receive, send, with_crew }

with scenarios

test "standby and go reach the departments in the cue, each with its own changes" {
  with_crew(() => {
    _ = join("spare", "lights")
    _ = join("touring", "lights", production: "tour")
    _ = receive("manager")
    expect send("manager", "standby 5") == ["STANDBY 5 1", "OK"]
    expect send("manager", "go 5") == ["GO 5", "STANDBY 6 2", "FOLLOW 6 4000", "OK"]

    expect receive("lights") == ["STANDBY 5 1 wash=amber", "GO 5 wash=amber"]
    expect receive("spare") == ["STANDBY 5 1 wash=amber", "GO 5 wash=amber"]
    expect receive("sound") == ["STANDBY 5 1 track=surf", "GO 5 track=surf"]
    expect receive("scenery") == ["STANDBY 6 2 ship=out", "FOLLOW 6 4000"]
    expect receive("touring") == []
  })
}

test "a cue goes once for each standby" {
  with_crew(() => {
    expect send("manager", "go 1") == ["ERR not_on_standby"]
    expect send("manager", "go 99") == ["ERR no_such_cue"]
    expect send("manager", "standby 99") == ["ERR no_such_cue"]
    expect send("manager", "standby 1\nstandby 1")
      == ["STANDBY 1 1", "OK", "ERR already_on_standby"]
    expect send("manager", "go 1\ngo 1") == ["GO 1", "OK", "ERR not_on_standby"]
    expect send("manager", "standby 1\ngo 1") == ["STANDBY 1 2", "OK", "GO 1", "OK"]
  })
}

test "a canceled cue can't go" {
  with_crew(() => {
    _ = send("manager", "standby 6")
    expect send("manager", "cancel 6") == ["CANCEL 6", "OK"]
    expect send("manager", "go 6") == ["ERR not_on_standby"]
    expect receive("scenery") == ["STANDBY 6 1 ship=out", "CANCEL 6"]
  })
}

test "only the manager calls cues" {
  with_crew(() => {
    _ = send("manager", "standby 6")
    expect send("lights", each("standby 1", "go 6", "cancel 6")) == ["ERR not_allowed"]
    expect receive("manager") == []
  })
}

test "a cue goes once when several managers call it together" {
  with_crew(() => {
    for i in 0..3 { _ = join("deputy-{i}", "manager") }

    _ = send("manager", "standby 4")
    replies = simulate(only: [], () => tasks.map_index(3, i => send("deputy-{i}", "go 4")))
    expect replies.count(lines => lines.has("OK")) == 1
    expect receive("sound") == ["STANDBY 4 1 track=thunder", "GO 4 track=thunder"]
  })
}
