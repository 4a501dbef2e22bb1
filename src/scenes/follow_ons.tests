// Cues that follow others.
import server/scenarios { close, wait }
import ../main { join, ms_until, receive, send, tempest, with_crew, with_sheet }

with scenarios

test "a follow-on goes exactly after its delay" {
  with_crew(() => {
    at_once = ms_until("OK", "standby 3")
    expect 1499 <= ms_until("GO 4", "go 3") - at_once <= 1501  // Each time is in whole ms.
  })
}

test "the longest delay that a sheet can have just waits" {
  source = tempest.utf8_lossy().replace("1500", "{(1 << 60) / 1000}")
  with_sheet(source, () => {
    _ = join("manager", "manager")
    expect send("manager", "standby 3\ngo 3").last() == "OK"
    wait(24h, jumps: 10)
    expect send("manager", "pause").last() == "OK"
    wait(24h, jumps: 10)
    expect send("manager", "resume").last() == "OK"
    expect send("manager", "cancel 4") == ["CANCEL 4", "OK"]
  })
}

test "a follow-on goes even if the manager has left" {
  with_crew(() => {
    _ = send("manager", "standby 3")
    expect send("manager", "go 3") == ["GO 3", "STANDBY 4 2", "FOLLOW 4 1500", "OK"]
    close("manager")
    wait(2s)
    expect receive("sound") == ["STANDBY 4 2 track=thunder", "FOLLOW 4 1500", "GO 4 track=thunder"]
  })
}

test "a follow-on that's canceled or called early doesn't go at its time" {
  (command, signal) = each(("cancel 4", "CANCEL 4"), ("go 4", "GO 4 track=thunder"))
  with_crew(() => {
    _ = send("manager", "standby 3\ngo 3\n{command}")
    wait(5s)
    expect receive("sound") == ["STANDBY 4 2 track=thunder", "FOLLOW 4 1500", signal]
  })
}

test "a follow-on keeps the readiness that was gathered before its countdown" {
  with_crew(() => {
    _ = send("manager", "standby 5\nstandby 6")
    _ = send("scenery", "ready 6 2")
    _ = send("manager", "go 5")
    wait(5s)
    expect receive("scenery") == ["FOLLOW 6 4000", "GO 6 ship=out"]
  })
}

test "a follow-on that lacks its confirmation is held until the manager calls it" {
  with_crew(() => {
    _ = send("manager", "standby 5\ngo 5")
    _ = send("scenery", "ready 6 2")
    close("scenery")
    wait(5s)
    expect receive("manager").last() == "HELD 6"

    _ = join("scenery", "scenery")
    expect send("scenery", "ready 6 2") == ["OK"]
    wait(1m)
    expect receive("scenery") == []
    expect send("manager", "go 6").has("GO 6")
  })
}
