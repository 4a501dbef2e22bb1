// Two productions on one broker.
import tasks
import server/scenarios { wait }
import ../main {
  confirm_cue_2, connect_as, join, lines_within, receive, send, with_crew, with_sheet,
}

with scenarios

// The second production's connections are "tour-manager", "tour-sound" and "tour-scenery".
fn with_two_crews(scenario: fn()) {
  with_crew(() => {
    for role in ["sound", "scenery", "manager"] {
      _ = join("tour-{role}", role, production: "tour")
    }

    scenario()
  })
}

test "each production runs its own follow-ons" {
  with_two_crews(() => {
    _ = send("tour-manager", "standby 3\ngo 3")
    wait(1s)
    _ = send("manager", "standby 3\ngo 3")
    wait(500ms)
    expect receive("tour-sound")
      == ["STANDBY 4 2 track=thunder", "FOLLOW 4 1500", "GO 4 track=thunder"]
    expect receive("sound") == ["STANDBY 4 2 track=thunder", "FOLLOW 4 1500"]

    wait(1s)
    expect receive("sound") == ["GO 4 track=thunder"]
    expect receive("tour-sound") == []
  })
}

test "a jump leaves another production's readiness, countdowns and settings alone" {
  with_two_crews(() => {
    confirm_cue_2()
    _ = send("manager", "standby 3\ngo 3")
    expect send("tour-manager", "jump cave") == ["JUMP cave", "OK"]
    wait(2s)
    expect receive("sound") == ["STANDBY 4 3 track=thunder", "FOLLOW 4 1500", "GO 4 track=thunder"]
    expect send("manager", "go 2") == ["GO 4", "GO 2", "OK"]
    expect join("spare", "lights") == ["SETTINGS wash=lightning", "OK"]
    expect receive("tour-sound") == ["JUMP cave", "SETTINGS track=surf"]
  })
}

test "pauses hold up their own production's follow-ons, in order, and no other's" {
  source = `{"departments": {"lights": {"x": "0"}}, "scenes": [{"name": "a", "cues": [`
    + `{"name": "1", "set": {"lights": {"x": "1"}}, "starts": {"2": 300, "4": 600}},`
    + `{"name": "2", "set": {"lights": {"x": "2"}}, "starts": {"3": 300}},`
    + `{"name": "3", "set": {"lights": {"x": "3"}}},`
    + `{"name": "4", "set": {"lights": {"x": "4"}}}]}]}`
  with_sheet(source, () => {
    _ = join("lights", "lights")
    manager = connect_as("manager", "standby 1\ngo 1\n")
    tour_manager = connect_as("manager", "standby 1\ngo 1\n", production: "tour")
    tasks.all(
      () => for _ in 0..10 {
        _ = Net.write(manager, "pause\n")
        wait(100ms)
        _ = Net.write(manager, "resume\n")
        wait(70ms)
      },
      () => {
        sooner = lines_within(tour_manager, 595ms)
        expect sooner.filter(line => line.starts_with("GO ")) == ["GO 1", "GO 2"]
        expect not sooner.has("PAUSED")
        expect lines_within(tour_manager, 15ms) == ["GO 3", "GO 4"]
      },
    )

    // The show runs for 70 ms after each resume, so 300 ms are up in the fifth, and 600 in the
    // ninth.
    signals = receive("lights").filter(line => line.cut(' ').0 is "GO" | "PAUSED" | "RESUMED")
    stop = "PAUSED RESUMED "
    expect signals.join(" ")
      == "GO 1 x=1 {stop.repeat(5)}GO 2 x=2 {stop.repeat(4)}GO 3 x=3 GO 4 x=4 PAUSED RESUMED"
    expect send("lights", "status") == ["SETTINGS x=4", "OK"]
  })
}

test "a ready doesn't count in another production, even with the same call number" {
  with_two_crews(() => {
    expect send("tour-manager", "standby 2") == ["STANDBY 2 1", "OK"]
    confirm_cue_2()
    expect send("tour-manager", "go 2") == ["ERR not_ready"]
  })
}

test "a go isn't disturbed by another production's jump at the same moment" {
  with_two_crews(() => {
    confirm_cue_2()
    _ = send("tour-manager", "standby 2")
    lines = [("manager", "go 2"), ("tour-manager", "jump storm")]
    replies = simulate(only: [], () => tasks.map(lines, ((who, line)) => send(who, line)))
    expect replies[0] == ["GO 2", "OK"] and replies[1] == ["CANCEL 2", "JUMP storm", "OK"]
    expect receive("scenery") == ["GO 2 ship=in"]
    expect receive("tour-scenery")
      == ["STANDBY 2 1 ship=in", "CANCEL 2", "JUMP storm", "SETTINGS ship=out trap=shut"]
  })
}
