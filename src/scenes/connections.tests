// How long a connection lasts, and what ends it.
import server/scenarios { close, wait, write_bytes }
import ../main {
  connect_as, exchange, join, lines_until_closed, receive, send, tempest, with_broker, with_sheet,
}

with scenarios

test "a client has 60 seconds to join" {
  with_broker(() => {
    _ = receive("prompt")
    _ = receive("late")
    wait(59s)
    expect join("prompt", "lights") == ["OK"]

    wait(1s)
    reply = write_bytes("late", "", 50ms)
    expect reply.bytes() == "" and reply.is_closed()
    expect send("prompt", "status") == ["OK"]
  })
}

test "sending a byte now and then doesn't add to the time to join" {
  with_broker(() => {
    for piece in ["j", "o", "i"] {
      expect not write_bytes("stranger", piece, 50ms).is_closed()
      wait(20s)
    }

    reply = write_bytes("stranger", "", 50ms)
    expect reply.bytes() == "" and reply.is_closed()
  })
}

test "once a client has joined, it may pause in the middle of a line" {
  with_broker(() => {
    _ = join("lights", "lights")
    expect exchange("lights", "sta") == []
    wait(1h, jumps: 10)
    expect send("lights", "tus") == ["OK"]
  })
}

test "the manager sees how many operators each department has" {
  with_broker(() => {
    expect join("manager", "manager") == ["CREW lights=0 sound=0 scenery=0", "OK"]
    _ = join("sound", "sound")
    _ = join("spare", "sound")
    _ = join("touring", "lights", production: "tour")
    close("sound")
    expect receive("manager") == [1, 2, 1].map(n => "CREW lights=0 sound={n} scenery=0")
    expect receive("spare") == []
  })
}

test "neither a long silence nor a typing mistake disconnects the crew" {
  with_broker(() => {
    expect join("lights", "lights") == ["OK"]
    wait(3h, jumps: 10)
    expect send("lights", "raedy") == ["ERR bad_command"]
    expect send("lights", "raedy") == ["ERR bad_command"]
  })
}

test "a client that closes its sending side has its commands carried out and answered" {
  with_broker(() => {
    _ = join("sound", "sound")
    manager = connect_as("manager", "standby 4\ngo 4\n")
    Net.shutdown(manager)
    expect lines_until_closed(manager, Clock.monotonic())
      == ["CREW lights=0 sound=1 scenery=0", "OK", "STANDBY 4 1", "OK", "GO 4", "OK"]
    expect receive("sound") == ["STANDBY 4 1 track=thunder", "GO 4 track=thunder"]
  })
}

test "a line that's too long ends the connection" {
  with_broker(() => {
    _ = join("lights", "lights")
    reply = write_bytes("lights", "x".repeat(2000), 1s)
    expect reply.bytes() == "BYE line_too_long\n" and reply.is_closed()
  })
}

test "a client that falls far behind is disconnected, and loses what was waiting for it" {
  channels = List.filled_by(200, i => "\"channel-{i}\": \"{"x".repeat(200)}\", ").join("")
  with_sheet(tempest.utf8_lossy().replace(`"house": "full"`, channels + `"house": "full"`), () => {
    _ = join("lights", "lights")
    _ = join("manager", "manager")
    expect exchange("manager", "jump storm\n".repeat(60)).has("CREW lights=0 sound=0 scenery=0")

    reply = write_bytes("lights", "", 1s)
    expect reply.bytes() == "" and reply.is_closed()
  })
}
