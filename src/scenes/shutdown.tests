// Shutting down.
import tasks
import server/scenarios { checkpoint, send_sigterm, wait }
import ../main { crew, exchange, join, receive, send, with_broker, with_crew }

with scenarios

test "a shutdown tells the crew, and doesn't wait for them" {
  with_broker(() => {
    _ = join("lights", "lights")
    since = checkpoint()
    send_sigterm()
    expect since.exit_codes() == [0]
    expect checkpoint().at - since.at < 3000
    expect receive("lights") == ["BYE shutting_down"]
  })
}

// Sends SIGTERM, and runs `meanwhile` until the broker has exited. Returns what each of the crew
// has been sent since they last read.
fn shut_down(meanwhile: fn()) -> List<List<Text>> {
  tasks.all(meanwhile, send_sigterm)
  crew.map(role => receive(role))
}

test "a follow-on doesn't go during a shutdown, even for a console that's partway through a line" {
  with_crew(() => {
    _ = send("manager", "standby 3\ngo 3")
    _ = exchange("sound", "sta")
    _ = receive("lights")
    for lines in shut_down(() => {}) { expect lines == ["BYE shutting_down"] }
  })
}

test "a go that's completed during a shutdown gets no OK" {
  with_crew(() => {
    _ = send("manager", "standby 5")
    _ = exchange("manager", "go 5")
    for role in crew { _ = receive(role) }

    heard = shut_down(() => {
      wait(300ms)
      expect exchange("manager", "\n") == ["BYE shutting_down"]
    })

    for lines in heard[..3] { expect lines == ["BYE shutting_down"] }
  })
}

test "a status that's completed during a shutdown is still answered" {
  with_crew(() => {
    _ = send("manager", "standby 4")
    expect exchange("sound", "sta") == ["STANDBY 4 1 track=thunder"]
    heard = shut_down(() => {
      wait(300ms)
      expect send("sound", "tus") == ["STANDBY 4 1 track=thunder", "OK", "BYE shutting_down"]
    })

    expect heard[3] == ["BYE shutting_down"]
  })
}

test "a console can still fall silent during a shutdown" {
  with_crew(() => {
    _ = send("manager", "standby 3\ngo 3")
    _ = exchange("sound", "heartbeat 2000\nsta")
    expect shut_down(() => {})[1] == ["BYE silent"]
  })
}
