// Moving the show to another scene or cue.
import tasks
import server/scenarios { wait }
import ../main { confirm_cue_2, crew, join, receive, send, with_crew }

with scenarios

test "a jump sends each department what the earlier cues would have left" {
  with_crew(() => {
    expect send("manager", "jump cave") == ["JUMP cave", "OK"]
    expect receive("lights") == ["JUMP cave", "SETTINGS house=off wash=amber"]
    expect receive("sound") == ["JUMP cave", "SETTINGS track=surf"]
    expect receive("scenery") == ["JUMP cave", "SETTINGS ship=out trap=shut"]
  })
}

test "a jump back undoes what only later cues have set" {
  with_crew(() => {
    _ = send("manager", "standby 1\ngo 1\njump storm")
    expect receive("lights").last() == "SETTINGS house=full wash=off"
  })
}

test "a jump cancels standbys, their readiness and countdowns" {
  with_crew(() => {
    confirm_cue_2()
    _ = send("manager", "standby 3\ngo 3")
    _ = receive("sound")
    expect send("manager", "jump island") == ["CANCEL 2", "CANCEL 4", "JUMP island", "OK"]
    wait(1m)
    expect receive("sound") == ["CANCEL 2", "CANCEL 4", "JUMP island", "SETTINGS track=thunder"]
    expect send("manager", "go 2") == ["ERR not_on_standby"]
    expect send("manager", "standby 2\ngo 2").last() == "ERR not_ready"
  })
}

test "a jump that's refused cancels nothing" {
  with_crew(() => {
    _ = send("manager", "standby 1")
    expect send("manager", "jump interval") == ["ERR no_such_scene"]
    expect send("sound", "jump cave") == ["ERR not_allowed"]
    expect send("manager", "go 1") == ["GO 1", "OK"]
  })
}

test "a jump to a cue sends what the cues before it would have left, and starts nothing" {
  with_crew(() => {
    for (place, lights, sound, scenery) in [
      ("storm 4", "house=off wash=lightning", "track=gale", "ship=in trap=shut"),
      ("island 6", "house=off wash=amber", "track=surf", "ship=in trap=shut"),
      ("storm 1", "house=full wash=off", "track=none", "ship=out trap=shut"),
      ("storm", "house=full wash=off", "track=none", "ship=out trap=shut"),
    ] {
      expect send("manager", "jump {place}") == ["JUMP {place}", "OK"]
      wait(5s)
      expect receive("lights") == ["JUMP {place}", "SETTINGS {lights}"]
      expect receive("sound") == ["JUMP {place}", "SETTINGS {sound}"]
      expect receive("scenery") == ["JUMP {place}", "SETTINGS {scenery}"]
      expect receive("manager") == []
    }
  })
}

test "a jump to a cue that's counting down leaves it for the manager to call" {
  with_crew(() => {
    _ = send("manager", "standby 3\ngo 3")
    expect send("manager", "jump storm 4") == ["CANCEL 4", "JUMP storm 4", "OK"]
    wait(2s)
    expect join("spare", "sound") == ["SETTINGS track=gale", "OK"]
    _ = receive("manager")
    expect send("manager", "go 4") == ["ERR not_on_standby"]
    expect send("manager", "standby 4\ngo 4") == ["STANDBY 4 3", "OK", "GO 4", "OK"]
  })
}

test "a command that's refused is heard by nobody else, and changes nothing" {
  with_crew(() => {
    _ = send("manager", "standby 1")
    _ = receive("lights")
    for (sender, line, reason) in [
      ("manager", "jump nowhere 4", "no_such_scene"),
      ("manager", "jump nowhere 99", "no_such_scene"),
      ("manager", "jump storm 5", "no_such_cue"),
      ("manager", "jump storm 99", "no_such_cue"),
      ("manager", "jump cave now", "no_such_cue"),
      ("manager", "jump storm 1 2", "bad_command"),
      ("manager", "pause now", "bad_command"),
      ("manager", "resume now", "bad_command"),
      ("manager", "resume", "not_paused"),
      ("lights", "pause", "not_allowed"),
      ("lights", "resume", "not_allowed"),
      ("lights", "jump storm 2", "not_allowed"),
    ] {
      expect send(sender, line) == ["ERR {reason}"]
    }

    for role in crew { expect receive(role) == [] }

    expect send("manager", "go 1") == ["GO 1", "OK"]
  })
}

test "when a jump races with a go, the settings come last" {
  with_crew(() => {
    _ = join("deputy", "manager")
    _ = send("manager", "standby 3")
    lines = [("manager", "go 3"), ("deputy", "jump storm")]
    _ = simulate(only: [], () => tasks.map(lines, ((who, line)) => send(who, line)))
    wait(5s)
    expect receive("lights").last() == "SETTINGS house=full wash=off"
    expect receive("sound").last() == "SETTINGS track=none"
  })
}
