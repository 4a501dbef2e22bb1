// What a client is told when it joins, or asks for the status.
import server/scenarios { close, send_sigterm, wait }
import ../main { crew, join, receive, send, tempest, with_crew }

with scenarios

test "an operator who comes back is told what's in place and what's pending, and no old go" {
  with_crew(() => {
    close("sound")
    _ = send("manager", "jump island\nstandby 4\ngo 4\nstandby 5\ngo 5\nstandby 2")
    expect join("sound", "sound") == ["SETTINGS track=surf", "STANDBY 2 4 track=gale", "OK"]
  })
}

test "before any jump, only the settings that cues have changed are reported" {
  with_crew(() => {
    expect send("lights", "status") == ["OK"]
    _ = send("manager", "standby 3\ngo 3")
    expect join("spare", "lights") == ["SETTINGS wash=lightning", "OK"]
  })
}

test "the status gives what's left of a countdown" {
  with_crew(() => {
    _ = send("manager", "standby 5\ngo 5")
    wait(2s)
    lines = join("spare", "scenery")
    expect lines.size == 3 and lines[0] == "STANDBY 6 2 ship=out"
    expect lines[1].trim_prefix("FOLLOW 6 ").to_int() is some(left) and 1700 <= left <= 2000
  })
}

test "the manager's status shows each standby and who is ready" {
  with_crew(() => {
    _ = send("manager", "standby 2\nstandby 5\ngo 5")
    _ = send("sound", "ready 2 1")
    wait(5s)
    _ = receive("manager")
    expect send("manager", "status") == [
      "CREW lights=1 sound=1 scenery=1",
      "STANDBY 2 1",
      "BOARD 2 ready=sound waiting=scenery",
      "STANDBY 6 3",
      "HELD 6",
      "BOARD 6 ready= waiting=scenery",
      "OK",
    ]
  })
}

test "a sheet is only read at startup, and nothing of a show outlasts a restart" {
  with_crew(() => {
    _ = send("manager", "jump island\nstandby 4\npause")
    _ = receive("sound")
    scenarios.write_file("sheets/tempest.json", tempest.replace("thunder", "rain"))
    expect send("sound", "status")
      == ["PAUSED", "SETTINGS track=thunder", "STANDBY 4 2 track=thunder", "OK"]

    send_sigterm()
    for role in crew { close(role) }

    scenarios.start([])
    expect join("sound", "sound") == ["OK"]
    _ = join("manager", "manager")
    _ = send("manager", "standby 4")
    expect receive("sound") == ["STANDBY 4 1 track=rain"]
  })
}
