// These tests run the real main on a simulated network and clock.
import fake_net
import json
import net
import shlex
import tasks
import server/scenarios {
  checkpoint, close, run_command, send_sigterm, wait, write_bytes, write_bytes_until,
}

with scenarios

const tempest: [u8] = embed "../sheets/tempest.json"

const token_names = [
  "tempest/manager", "tempest/lights", "tempest/sound", "tempest/scenery",
  "tour/manager", "tour/lights", "tour/sound", "tour/scenery",
  "tempest/lx", "tempest/calls", "tempest/pyro", "hamlet/lights",
]

fn token_for(name: Str) -> Text { "the-secret-of-{name}" }

fn with_broker(scenario: fn()) { with_sheet(tempest, scenario) }

// Both productions have the same sheet, so a signal that went to the wrong one would be noticed.
fn with_sheet(source: [u8], scenario: fn()) {
  tokens = token_names.map(name => "{name}:{token_for(name)}").join(",")
  scenarios.run(
    main,
    settings: ["--listen", "127.0.0.1:8090", "--sheets", "sheets", "CUE_TOKENS={tokens}"],
    files: [("sheets/tempest.json", source), ("sheets/tour.json", source)],
    scenario,
  )
}

// Sends a line on the named connection, which stays open, and returns the lines that arrive.
fn send(connection: Str, line: Str) -> List<Text> { exchange(connection, "{line}\n") }

fn receive(connection: Str) -> List<Text> { exchange(connection, "") }

fn exchange(connection: Str, text: Str) -> List<Text> {
  write_bytes(connection, text, 50ms).bytes().utf8_lossy().lines().map(line => copy line)
}

fn join(connection: Str, role: Str, production: Str = "tempest") -> List<Text> {
  token = token_for("{production}/{role}")
  send(connection, "join {production} {role} {token}")
}

// Joins the manager and each department, on connections of those names.
fn with_crew(scenario: fn()) {
  with_broker(() => {
    for role in ["lights", "sound", "scenery", "manager"] { _ = join(role, role) }

    scenario()
  })
}

// ## Starting, joining and stopping

test "the broker doesn't start without good cue sheets and tokens" {
  files: [(Str, [u8])] = [
    ("bad/hamlet.json", `{"departments": {"manager": {}}, "scenes": []}`),
    ("bad/tempest.json", tempest),
    ("good/tempest.json", tempest),
    ("none/notes.txt", ""),
    ("none/.tempest.json", tempest),
  ]
  scenarios.run(main, autostart: false, files: files, () => {
    bad = run_command("--listen 127.0.0.1:8090 --sheets bad")
    expect bad.exit_code == 2
    expect bad.stderr.contains("hamlet.json") and bad.stderr.contains("can't be called manager")

    empty = run_command("--listen 127.0.0.1:8090 --sheets none")
    expect empty.exit_code == 2 and empty.stderr.contains("has no cue sheets")

    no_tokens = run_command("--listen 127.0.0.1:8090 --sheets good")
    expect no_tokens.exit_code == 2 and no_tokens.stderr.contains("CUE_TOKENS")
  })
}

test "a connection is closed unless its first line joins a production" {
  (line, answer) = each(
    ("go 1", "ERR join_first"),
    ("join tempest manager", "ERR join_first"),
    ("join tempest manager guess", "ERR bad_token"),
    ("join hamlet lights guess", "ERR bad_token"),  // A stranger can't learn which names exist.
    ("join tempest pyro guess", "ERR bad_token"),
    ("join tempest manager the-secret-of-tempest/manage", "ERR bad_token"),
    ("join tempest manager the-secret-of-tour/manager", "ERR bad_token"),
    ("join tempest sound the-secret-of-tempest/lights", "ERR bad_token"),
    ("join tempest manager the-secret-of-tempest/lights", "ERR bad_token"),
    ("join tempest lights the-secret-of-tour/lights", "ERR bad_token"),
    ("join hamlet lights the-secret-of-hamlet/lights", "ERR no_such_production"),
    ("join tempest pyro the-secret-of-tempest/pyro", "ERR no_such_department"),
  )
  with_broker(() => {
    reply = write_bytes("stranger", "{line}\n", 1s)
    expect reply.bytes() == "{answer}\n" and reply.is_closed()
  })
}

// Lists a token as README.md says to. The broker has to refuse to start, or else admit the token to
// its own role, and not as the manager. Returns whether it started.
fn starts_with_role(production: Str, department: Text) -> Bool {
  source = `{"scenes": [], "departments": {` + json.encode(department) + `: {}}}`
  token = token_for("the-deputy")
  tokens = shlex.join(["{production}/{department}:{token}"])
  var has_started = false
  scenarios.run(main, autostart: false, files: [("sheets/{production}.json", source)], () => {
    broker = scenarios.start_command("CUE_TOKENS={tokens} --listen 127.0.0.1:8090 --sheets sheets")
    if broker.wait_for_exit(1s) is some(code) {
      expect code == 2
      return
    }

    has_started = true
    expect send("intruder", "join {production} manager deputy:{token}") == ["ERR bad_token"]
    expect send("deputy", "join {production} {department} {token}") == ["OK"]
  })

  has_started
}

test "a colon in a department's name doesn't make its token the manager's" {
  expect starts_with_role("tempest", "deputy")
  expect not starts_with_role("tempest", "manager:deputy")
}

test "whatever names the broker starts with, their tokens work" {
  mark = each("!\"#$%&'()*+,-./:;<=>?@[\\]^_`\{|}~é".char_list())
  name = each("{mark}a", "a{mark}b", "a{mark}")
  (production, department) = each((name, Text("lights")), (Text("tempest"), name))
  if production.has('/') { return }  // It's the name of a file.

  has_started = starts_with_role(production, department)

  // These are too common in names to be refused.
  if name is "a-b" | "a_b" | "a.b" | "a'b" | "a&b" | "aéb" { expect has_started }
}

fn with_managers_token(token: Text, scenario: fn()) {
  tokens = "\{{json.encode(token).replace("}", `\u007d`)}: \"tempest/manager\"}"
  scenarios.run(
    main,
    settings: ["--listen", "127.0.0.1:8090", "--sheets", "sheets", "CUE_TOKENS={tokens}"],
    files: [("sheets/tempest.json", tempest)],
    scenario,
  )
}

test "a passphrase is admitted, but only if it matches exactly" {
  (rest, answer) = each(
    (" correct horse battery", "OK"),
    (" correct horse battery\r", "OK"),
    (" correct horse", "ERR bad_token"),
    (" correct horse battery now", "ERR bad_token"),
    (" correct  horse battery", "ERR bad_token"),
    ("", "ERR join_first"),
    (" \t ", "ERR join_first"),
  )
  with_managers_token("correct horse battery", () => {
    expect send("manager", "join tempest manager{rest}").last() == answer
  })
}

const blanks = [" ", "  ", "\t", "\r", "\u{c}"]
const token_pieces = [" ", "  ", "\u{a0}", "a", "join", "manager", ":", ",", "\"", "}", "é"]

type Blank = Int where 0 <= it < blanks.size
type Piece = Int where 0 <= it < token_pieces.size

test "any token is admitted, however the join is spaced, and no near miss is" (
  pieces: [Piece; 6],
  gaps: [Blank; 5],
) {
  middle = pieces.map(at => token_pieces[at]).join("")
  token = "<{middle}>"
  gap = gaps.map(at => blanks[at])
  start = "{gap[0]}join{gap[1]}tempest{gap[2]}manager{gap[3]}"
  with_managers_token(token, () => {
    expect send("manager", "{start}{token}{gap[4]}").last() == "OK"
    for miss in ["{token}{gap[4]}x", "x{gap[4]}{token}", "<{gap[4]}{middle}>", "<{middle}"] {
      expect send("stranger", "{start}{miss}") == ["ERR bad_token"]
      close("stranger")
    }
  })
}

test "the broker doesn't start with a control character in a token" {
  tokens = shlex.join(["tempest/manager:correct{each("\t", "\r", "\u{b}", "\u{c}")}horse battery"])
  scenarios.run(main, autostart: false, files: [("sheets/tempest.json", tempest)], () => {
    broker = run_command("CUE_TOKENS={tokens} --listen 127.0.0.1:8090 --sheets sheets")
    expect broker.exit_code == 2 and broker.stderr.contains("CUE_TOKENS")
  })
}

test "a token under 16 bytes works, and gets a warning that doesn't repeat it" {
  (size, is_warned) = each((15, true), (16, false))
  token = "open-sesame-now!".first_bytes(size)
  scenarios.run(main, autostart: false, files: [("sheets/tempest.json", tempest)], () => {
    broker = scenarios.start_command(
      "CUE_TOKENS=tempest/manager:{token} --listen 127.0.0.1:8090 --sheets sheets"
    )
    expect broker.wait_for_exit(1s) is none
    expect send("manager", "join tempest manager {token}").last() == "OK"
    expect broker.stderr().contains("a token under 16 bytes") == is_warned
    expect not broker.stderr().contains(token)
  })
}

test "a join may have 1,024 bytes" {
  (size, answer) = each((1024, "OK"), (1025, "BYE line_too_long"))
  start = "join tempest manager "
  token = "a b".pad_end(size - start.size, 'c')
  with_managers_token(token, () => { expect send("manager", start + token).last() == answer })
}

test "a token is never repeated or logged, wherever it's typed" {
  with_crew(() => {
    since = checkpoint()
    token = token_for("tempest/lights")
    expect send("early", token) == ["ERR join_first"]
    expect send("muddled", "join tempest {token} lights") == ["ERR bad_token"]
    expect send("wrong", "join tempest sound {token}") == ["ERR bad_token"]
    expect join("spare", "lights") == ["OK"]
    expect join("spare", "lights") == ["ERR bad_command"]
    expect send("spare", "unready {token}") == ["ERR no_such_cue"]
    expect receive("manager") == ["CREW lights=2 sound=1 scenery=1"]
    expect since.places_reached(token) == []
  })
}

test "a client has 60 seconds to join" {
  with_broker(() => {
    _ = receive("prompt")
    _ = receive("late")
    wait(59s)
    expect join("prompt", "lights") == ["OK"]

    wait(1s)
    reply = write_bytes("late", "", 50ms)
    expect reply.bytes() == "" and reply.is_closed()
    expect send("prompt", "status") == ["OK"]
  })
}

test "sending a byte now and then doesn't add to the time to join" {
  with_broker(() => {
    for piece in ["j", "o", "i"] {
      expect not write_bytes("stranger", piece, 50ms).is_closed()
      wait(20s)
    }

    reply = write_bytes("stranger", "", 50ms)
    expect reply.bytes() == "" and reply.is_closed()
  })
}

test "once a client has joined, it may pause in the middle of a line" {
  with_broker(() => {
    _ = join("lights", "lights")
    expect exchange("lights", "sta") == []
    wait(1h, jumps: 10)
    expect send("lights", "tus") == ["OK"]
  })
}

// Unlike a named connection, this one can write without reading.
fn connect() -> net.Conn {
  :ok(socket) = Net.connect("127.0.0.1", scenarios.port) else panic("the broker is listening")
  socket
}

// Sends one line from this address, on a connection of its own, and returns the first reply.
fn send_from(address: Str, line: Str) -> Text {
  fake_net.at(address)
  socket = connect()
  _ = Net.write(socket, "{line}\n")
  var reply = List<u8>()
  _ = Net.read(socket, edit reply, 1024)
  reply.utf8_lossy()
}

test "an address that keeps guessing has to wait, but can't lock out the crew" {
  with_broker(() => {
    // Both are public addresses, since private ones aren't limited.
    (guesser, neighbor) = (fake_net.nth_address(1), fake_net.nth_address(3))
    guess = "join tempest manager guess"
    for _ in 0..30 { expect send_from(guesser, guess) == "ERR bad_token\n" }

    expect send_from(guesser, guess) == "ERR try_later\n"
    expect send_from(neighbor, guess) == "ERR bad_token\n"
    expect send_from(guesser, "join tempest lights {token_for("tempest/lights")}") == "OK\n"

    wait(2s)
    expect send_from(guesser, guess) == "ERR bad_token\n"
  })
}

test "the manager sees how many operators each department has" {
  with_broker(() => {
    expect join("manager", "manager") == ["CREW lights=0 sound=0 scenery=0", "OK"]
    _ = join("sound", "sound")
    _ = join("spare", "sound")
    _ = join("touring", "lights", production: "tour")
    close("sound")
    expect receive("manager") == [1, 2, 1].map(n => "CREW lights=0 sound={n} scenery=0")
    expect receive("spare") == []
  })
}

test "neither a long silence nor a typing mistake disconnects the crew" {
  with_broker(() => {
    expect join("lights", "lights") == ["OK"]
    wait(3h, jumps: 10)
    expect send("lights", "raedy") == ["ERR bad_command"]
    expect send("lights", "raedy") == ["ERR bad_command"]
  })
}

test "a client that closes its sending side has its commands carried out and answered" {
  with_broker(() => {
    _ = join("sound", "sound")
    manager = connect()
    _ = Net.write(manager, "join tempest manager {token_for("tempest/manager")}\nstandby 4\ngo 4\n")
    Net.shutdown(manager)
    expect lines_until_closed(manager, Clock.monotonic())
      == ["CREW lights=0 sound=1 scenery=0", "OK", "STANDBY 4 1", "OK", "GO 4", "OK"]
    expect receive("sound") == ["STANDBY 4 1 track=thunder", "GO 4 track=thunder"]
  })
}

test "a line that's too long ends the connection" {
  with_broker(() => {
    _ = join("lights", "lights")
    reply = write_bytes("lights", "x".repeat(2000), 1s)
    expect reply.bytes() == "BYE line_too_long\n" and reply.is_closed()
  })
}

test "a client that falls far behind is disconnected, and loses what was waiting for it" {
  channels = List.filled_by(200, i => "\"channel-{i}\": \"{"x".repeat(200)}\", ").join("")
  with_sheet(tempest.utf8_lossy().replace(`"house": "full"`, channels + `"house": "full"`), () => {
    _ = join("lights", "lights")
    _ = join("manager", "manager")
    expect exchange("manager", "jump storm\n".repeat(60)).has("CREW lights=0 sound=0 scenery=0")

    reply = write_bytes("lights", "", 1s)
    expect reply.bytes() == "" and reply.is_closed()
  })
}

test "a shutdown tells the crew, and doesn't wait for them" {
  with_broker(() => {
    _ = join("lights", "lights")
    since = checkpoint()
    send_sigterm()
    expect since.exit_codes() == [0]
    expect checkpoint().at - since.at < 3000
    expect receive("lights") == ["BYE shutting_down"]
  })
}

// ## Standby and go

test "standby and go reach the departments in the cue, each with its own changes" {
  with_crew(() => {
    _ = join("spare", "lights")
    _ = join("touring", "lights", production: "tour")
    _ = receive("manager")
    expect send("manager", "standby 5") == ["STANDBY 5 1", "OK"]
    expect send("manager", "go 5") == ["GO 5", "STANDBY 6 2", "FOLLOW 6 4000", "OK"]

    expect receive("lights") == ["STANDBY 5 1 wash=amber", "GO 5 wash=amber"]
    expect receive("spare") == ["STANDBY 5 1 wash=amber", "GO 5 wash=amber"]
    expect receive("sound") == ["STANDBY 5 1 track=surf", "GO 5 track=surf"]
    expect receive("scenery") == ["STANDBY 6 2 ship=out", "FOLLOW 6 4000"]
    expect receive("touring") == []
  })
}

test "a cue goes once for each standby" {
  with_crew(() => {
    expect send("manager", "go 1") == ["ERR not_on_standby"]
    expect send("manager", "go 99") == ["ERR no_such_cue"]
    expect send("manager", "standby 99") == ["ERR no_such_cue"]
    expect send("manager", "standby 1\nstandby 1")
      == ["STANDBY 1 1", "OK", "ERR already_on_standby"]
    expect send("manager", "go 1\ngo 1") == ["GO 1", "OK", "ERR not_on_standby"]
    expect send("manager", "standby 1\ngo 1") == ["STANDBY 1 2", "OK", "GO 1", "OK"]
  })
}

test "a canceled cue can't go" {
  with_crew(() => {
    _ = send("manager", "standby 6")
    expect send("manager", "cancel 6") == ["CANCEL 6", "OK"]
    expect send("manager", "go 6") == ["ERR not_on_standby"]
    expect receive("scenery") == ["STANDBY 6 1 ship=out", "CANCEL 6"]
  })
}

test "only the manager calls cues" {
  with_crew(() => {
    _ = send("manager", "standby 6")
    expect send("lights", each("standby 1", "go 6", "cancel 6")) == ["ERR not_allowed"]
    expect receive("manager") == []
  })
}

test "a cue goes once when several managers call it together" {
  with_crew(() => {
    for i in 0..3 { _ = join("deputy-{i}", "manager") }

    _ = send("manager", "standby 4")
    replies = simulate(only: [], () => tasks.map_index(3, i => send("deputy-{i}", "go 4")))
    expect replies.count(lines => lines.has("OK")) == 1
    expect receive("sound") == ["STANDBY 4 1 track=thunder", "GO 4 track=thunder"]
  })
}

// ## Readiness

test "a cue that needs confirmation waits for each of its departments" {
  with_crew(() => {
    _ = send("manager", "standby 2")
    expect send("manager", "go 2") == ["ERR not_ready"]
    expect send("sound", "ready 2 1") == ["STANDBY 2 1 track=gale", "OK"]
    expect send("manager", "go 2") == ["BOARD 2 ready=sound waiting=scenery", "ERR not_ready"]
    expect send("scenery", "ready 2 1") == ["STANDBY 2 1 ship=in", "OK"]
    expect send("manager", "go 2") == ["BOARD 2 ready=sound,scenery waiting=", "GO 2", "OK"]
    expect receive("scenery") == ["GO 2 ship=in"]
  })
}

test "a department with no settings can confirm a cue, and a jump sends it a bare SETTINGS" {
  source = `{"departments": {"calls": {}}, "scenes": [{"name": "a", "cues": [`
    + `{"name": "1", "set": {"calls": {}}, "confirm": true}]}]}`
  with_sheet(source, () => {
    for role in ["calls", "manager"] { _ = join(role, role) }

    _ = send("manager", "standby 1")
    expect receive("calls") == ["STANDBY 1 1"]
    expect send("manager", "go 1") == ["ERR not_ready"]
    expect send("calls", "ready 1") == ["OK"]
    expect send("manager", "go 1") == ["BOARD 1 ready=calls waiting=", "GO 1", "OK"]
    expect receive("calls") == ["GO 1"]
    _ = send("manager", "jump a")
    expect receive("calls") == ["JUMP a", "SETTINGS"]
  })
}

// Puts cue 2 on standby as call 1, with both of its departments ready and nothing left to read.
fn confirm_cue_2() {
  _ = send("manager", "standby 2")
  _ = send("sound", "ready 2 1")
  _ = send("scenery", "ready 2 1")
  _ = receive("manager")
}

test "an operator can take a ready back" {
  with_crew(() => {
    confirm_cue_2()
    expect send("scenery", "unready 2") == ["OK"]
    expect send("manager", "go 2") == ["BOARD 2 ready=sound waiting=scenery", "ERR not_ready"]
  })
}

test "disconnecting withdraws a ready, and coming back doesn't restore it" {
  with_crew(() => {
    confirm_cue_2()
    close("scenery")
    expect receive("manager")
      == ["BOARD 2 ready=sound waiting=scenery", "CREW lights=1 sound=1 scenery=0"]
    _ = join("scenery", "scenery")
    expect send("manager", "go 2") == ["CREW lights=1 sound=1 scenery=1", "ERR not_ready"]
  })
}

fn read_replies(socket: net.Conn, count: Int) {
  var heard = List<u8>()
  while heard.utf8_lossy().count("OK\n") < count {
    expect Net.read(socket, edit heard, 1 << 20) is :ok(_)
  }
}

// Scenery is ready for cue 2, and its console has stopped reading. Each `status` that it sends
// is answered with about 210 bytes for each of its `line_count` fly lines.
fn with_deaf_console(line_count: Size, scenario: fn(net.Conn)) {
  lines = List.filled_by(line_count, i => "\"line-{i}\": \"{"x".repeat(200)}\", ").join("")
  with_sheet(tempest.utf8_lossy().replace(`"trap": "shut"`, lines + `"trap": "shut"`), () => {
    _ = join("sound", "sound")
    _ = join("manager", "manager")
    _ = send("manager", "jump storm\nstandby 2")
    _ = send("sound", "ready 2 1")

    console = connect()
    _ = Net.write(console, "join tempest scenery {token_for("tempest/scenery")}\nready 2 1\n")
    read_replies(console, 2)
    expect receive("manager").last() == "BOARD 2 ready=sound,scenery waiting="
    scenario(console)
  })
}

test "a ready that's taken back doesn't count, even if a write to its operator is stuck" {
  with_deaf_console(1000, console => {
    _ = Net.write(console, "status\n")
    wait(200ms)
    _ = Net.write(console, "unready 2\n")
    wait(2s)
    expect send("manager", "go 2").last() == "ERR not_ready"
  })
}

test "whatever an operator has left unread, their ready ends when they withdraw it or leave" {
  (line_count, requests) = each((10, 1), (10, 40), (10, 200), (1000, 1), (1000, 3), (6000, 1))

  // The withdrawal may arrive with the requests, after them, or partly with them.
  (sooner, later) = each(("unready 2\n", ""), ("", "unready 2\n"), ("unre", "ady 2\n"), ("", ""))
  with_deaf_console(line_count, console => {
    _ = Net.write(console, "status\n".repeat(requests) + sooner)
    wait(1s)
    if sooner + later == "" { Net.shutdown(console) } else { _ = Net.write(console, later) }
    wait(200ms)
    expect send("manager", "go 2").last() == "ERR not_ready"
  })
}

test "an operator who pauses in reading, and says nothing, keeps their ready" {
  with_deaf_console(1000, console => {
    _ = Net.write(console, "status\n")
    wait(2s)
    expect send("manager", "go 2") == ["GO 2", "OK"]
  })
}

test "an operator who isn't ready may send commands behind a stuck write" {
  with_deaf_console(1000, console => {
    _ = Net.write(console, "unready 2\nstatus\nready 2 1\n")
    wait(2s)
    read_replies(console, 3)
    expect send("manager", "go 2").last() == "OK"
  })
}

test "an operator whom the broker disconnects loses their ready too" {
  with_crew(() => {
    confirm_cue_2()
    expect send("scenery", "x".repeat(2000)) == ["BYE line_too_long"]
    expect send("manager", "go 2").last() == "ERR not_ready"
  })
}

test "a line that's nearly a command does nothing" {
  with_crew(() => {
    confirm_cue_2()
    for line in ["", "go", "go 2 later", "GO 2", "go 2,3", "cancel 2 3", "jump cave 7 now"] {
      expect send("manager", line) == ["ERR bad_command"]
    }

    for line in ["ready", "ready 2 one", "ready 2 99999999999999999999", "unready 2 1"] {
      expect send("scenery", line) == ["ERR bad_command"]
    }

    // This may have been the start of "go 21".
    _ = exchange("manager", "go 2")
    close("manager")
    expect receive("scenery") == []
  })
}

test "disconnecting leaves a colleague's ready alone" {
  with_crew(() => {
    confirm_cue_2()
    _ = join("spare", "scenery")
    _ = send("spare", "ready 2 1")
    close("scenery")
    _ = receive("manager")
    expect send("manager", "go 2").has("GO 2")
  })
}

test "a ready for an earlier standby doesn't count for a new one" {
  with_crew(() => {
    confirm_cue_2()
    _ = send("manager", each("cancel 2", "go 2"))
    expect send("manager", "standby 2\ngo 2") == ["STANDBY 2 2", "OK", "ERR not_ready"]
    expect send("scenery", "ready 2 1").last() == "ERR stale_call"
    expect receive("manager") == []
  })
}

test "nobody answers early, or for another department" {
  with_crew(() => {
    expect send("sound", "ready 2 1") == ["ERR not_on_standby"]
    _ = send("manager", "standby 2")
    expect send("lights", "ready 2 1") == ["ERR not_your_cue"]
    expect send("manager", "ready 2 1") == ["ERR not_allowed"]
  })
}

test "when a go races with an unready, only one of them succeeds" {
  with_crew(() => {
    confirm_cue_2()
    lines = [("manager", "go 2"), ("scenery", "unready 2")]
    replies = simulate(only: [], () => tasks.map(lines, ((who, line)) => send(who, line)))
    expect replies.count(reply => reply.has("OK")) == 1
    expect replies[0].has("GO 2") == replies[1].has("GO 2 ship=in")
  })
}

// ## A ready with no call number

test "a short ready counts toward a confirmation, beside one with a call number" {
  with_crew(() => {
    _ = send("manager", "standby 2")
    expect send("sound", "ready 2") == ["STANDBY 2 1 track=gale", "OK"]
    expect send("manager", "go 2") == ["BOARD 2 ready=sound waiting=scenery", "ERR not_ready"]
    expect send("scenery", "ready 2 1") == ["STANDBY 2 1 ship=in", "OK"]
    expect send("manager", "go 2") == ["BOARD 2 ready=sound,scenery waiting=", "GO 2", "OK"]
    expect receive("sound") == ["GO 2 track=gale"]
    expect receive("scenery") == ["GO 2 ship=in"]
  })
}

test "a short ready answers only the cue that it names, and can be repeated or taken back" {
  with_crew(() => {
    _ = send("manager", "standby 1\nstandby 7")
    _ = receive("lights")
    for (line, boards) in [
      ("ready 7", "BOARD 7 ready=lights waiting=scenery"),
      ("ready 7", ""),
      ("ready 7 2", ""),
      ("unready 7", "BOARD 7 ready= waiting=lights,scenery"),
      ("ready 7", "BOARD 7 ready=lights waiting=scenery"),
    ] {
      expect send("lights", line) == ["OK"]
      expect receive("manager").join("\n") == boards
    }
  })
}

test "a short ready answers a follow-on that's counting down" {
  with_crew(() => {
    _ = send("manager", "standby 5\ngo 5")
    expect send("scenery", "ready 6") == ["STANDBY 6 2 ship=out", "FOLLOW 6 4000", "OK"]
    wait(3700ms)
    expect receive("scenery") == []
    wait(200ms)
    expect receive("scenery") == ["GO 6 ship=out"]
  })
}

test "a short ready answers a held cue, which still waits for the manager" {
  with_crew(() => {
    _ = send("manager", "standby 5\ngo 5")
    wait(4s)
    expect receive("scenery") == ["STANDBY 6 2 ship=out", "FOLLOW 6 4000", "HELD 6"]
    expect send("scenery", "ready 6") == ["OK"]
    wait(1s)
    expect receive("manager") == ["HELD 6", "BOARD 6 ready=scenery waiting="]
    expect send("manager", "go 6") == ["GO 6", "OK"]
  })
}

test "a short ready answers a standby that was reported on joining, and only for its sender" {
  with_crew(() => {
    _ = send("manager", "standby 2")
    expect join("spare", "scenery") == ["STANDBY 2 1 ship=in", "OK"]
    expect send("spare", "ready 2") == ["OK"]
    expect receive("manager")
      == ["CREW lights=1 sound=1 scenery=2", "BOARD 2 ready=scenery waiting=sound"]
    expect send("scenery", "unready 2") == ["STANDBY 2 1 ship=in", "OK"]
    expect receive("manager") == []
    close("spare")
    expect receive("manager")
      == ["BOARD 2 ready= waiting=sound,scenery", "CREW lights=1 sound=1 scenery=1"]
  })
}

test "a short ready is refused for the same reasons as one with a call number" {
  with_crew(() => {
    _ = send("manager", "standby 2")
    _ = receive("sound")
    for (sender, line, reason) in [
      ("manager", "ready 2", "not_allowed"),
      ("lights", "ready 99", "no_such_cue"),
      ("lights", "ready 1", "not_on_standby"),
      ("lights", "ready 2", "not_your_cue"),
      ("sound", "ready", "bad_command"),
      ("sound", "ready 2 1 now", "bad_command"),
      ("sound", "ready 2 9", "stale_call"),
    ] {
      expect send(sender, line) == ["ERR {reason}"]
    }

    expect receive("manager") == []
  })
}

test "a short ready that was on its way when its call ended doesn't count for the next one" {
  meanwhile = each(
    "pause\nresume",
    "cancel 6\nstandby 6",
    "go 6\nstandby 6",
    "jump island\nstandby 6",
    "cancel 6\npause\nresume\nstandby 5\ngo 5",
  )
  with_crew(() => {
    _ = send("manager", "standby 6")
    _ = send("scenery", "ready 6")

    // The end of the line is held up until the new standby has been delivered.
    _ = exchange("scenery", "ready 6")
    expect send("manager", meanwhile).all(line => not line.starts_with("ERR"))
    expect receive("scenery").any(line => line.starts_with("STANDBY 6 "))
    expect send("scenery", "\nready 6") == ["ERR stale_call", "ERR stale_call"]
    expect send("scenery", "status\nready 6").last() == "ERR stale_call"
    expect send("manager", "go 6") == ["ERR not_ready"]
  })
}

test "a short ready that races with a pause or a new standby never counts" {
  change = each("pause\nresume", "cancel 6\nstandby 6")
  with_crew(() => {
    _ = send("manager", "standby 6")
    lines = [("manager", change), ("scenery", "ready 6")]
    _ = simulate(only: [], () => tasks.map(lines, ((who, line)) => send(who, line)))
    expect send("manager", "go 6") == ["ERR not_ready"]
  })
}

test "a short ready is accepted from anyone who can't have seen an earlier call of that cue" {
  with_crew(() => {
    _ = send("manager", "standby 6\npause\nstandby 2")
    expect send("scenery", "ready 2").last() == "OK"
    _ = join("spare", "scenery")
    expect send("spare", "ready 6") == ["OK"]
    expect send("scenery", "ready 6") == ["ERR stale_call"]
    expect send("manager", "resume\ngo 6").last_items(2) == ["GO 6", "OK"]
  })
}

test "after one new call number, an operator's short readies count again" {
  change = each("pause\nresume", "jump storm\nstandby 2\nstandby 6")
  with_crew(() => {
    _ = join("spare", "scenery")
    _ = send("manager", "standby 2\nstandby 6\n{change}")
    expect send("scenery", "ready 2 3").last() == "OK"
    expect send("scenery", "unready 2\nready 2\nready 6") == ["OK", "OK", "OK"]
    expect send("spare", "ready 6").last() == "ERR stale_call"
    expect send("manager", "go 6").last_items(2) == ["GO 6", "OK"]
  })
}

test "a ready that may be as old as the short one behind it doesn't make that count" {
  (line, answer) = each(
    ("ready 2 2", "OK"),  // Call 2 was given out before the cancel.
    ("ready 7", "OK"),
    ("ready 6 1", "ERR stale_call"),
    ("ready 6 3", "ERR stale_call"),
    ("ready 6 99", "ERR stale_call"),
  )
  with_crew(() => {
    _ = send("manager", "standby 6\nstandby 2\ncancel 6\nstandby 7\nstandby 6")
    expect send("scenery", "{line}\nready 6").last_items(2) == [answer, "ERR stale_call"]
    expect send("manager", "go 6").last() == "ERR not_ready"
  })
}

test "answering an older call doesn't undo a newer one" {
  with_crew(() => {
    _ = send("manager", "standby 2\nstandby 6\ncancel 6\nstandby 6")
    _ = receive("scenery")
    expect send("scenery", "ready 6 3\nready 2 1\nready 6") == ["OK", "OK", "OK"]
  })
}

// ## Cues that follow others

// The time until the manager hears `signal`, which includes the test's own wait for more to arrive.
fn ms_until(signal: Str, command: Str) -> Int {
  started = checkpoint().at
  _ = write_bytes_until("manager", "{command}\n", 5s, reply => reply.bytes().contains(signal))
  checkpoint().at - started
}

test "a follow-on goes exactly after its delay" {
  with_crew(() => {
    at_once = ms_until("OK", "standby 3")
    expect 1499 <= ms_until("GO 4", "go 3") - at_once <= 1501  // Each time is in whole ms.
  })
}

test "the longest delay that a sheet can have just waits" {
  source = tempest.utf8_lossy().replace("1500", "{(1 << 60) / 1000}")
  with_sheet(source, () => {
    _ = join("manager", "manager")
    expect send("manager", "standby 3\ngo 3").last() == "OK"
    wait(24h, jumps: 10)
    expect send("manager", "pause").last() == "OK"
    wait(24h, jumps: 10)
    expect send("manager", "resume").last() == "OK"
    expect send("manager", "cancel 4") == ["CANCEL 4", "OK"]
  })
}

test "a follow-on goes even if the manager has left" {
  with_crew(() => {
    _ = send("manager", "standby 3")
    expect send("manager", "go 3") == ["GO 3", "STANDBY 4 2", "FOLLOW 4 1500", "OK"]
    close("manager")
    wait(2s)
    expect receive("sound") == ["STANDBY 4 2 track=thunder", "FOLLOW 4 1500", "GO 4 track=thunder"]
  })
}

test "a follow-on that's canceled or called early doesn't go at its time" {
  (command, signal) = each(("cancel 4", "CANCEL 4"), ("go 4", "GO 4 track=thunder"))
  with_crew(() => {
    _ = send("manager", "standby 3\ngo 3\n{command}")
    wait(5s)
    expect receive("sound") == ["STANDBY 4 2 track=thunder", "FOLLOW 4 1500", signal]
  })
}

test "a follow-on keeps the readiness that was gathered before its countdown" {
  with_crew(() => {
    _ = send("manager", "standby 5\nstandby 6")
    _ = send("scenery", "ready 6 2")
    _ = send("manager", "go 5")
    wait(5s)
    expect receive("scenery") == ["FOLLOW 6 4000", "GO 6 ship=out"]
  })
}

test "a follow-on that lacks its confirmation is held until the manager calls it" {
  with_crew(() => {
    _ = send("manager", "standby 5\ngo 5")
    _ = send("scenery", "ready 6 2")
    close("scenery")
    wait(5s)
    expect receive("manager").last() == "HELD 6"

    _ = join("scenery", "scenery")
    expect send("scenery", "ready 6 2") == ["OK"]
    wait(1m)
    expect receive("scenery") == []
    expect send("manager", "go 6").has("GO 6")
  })
}

// ## A go that comes after follow-ons

// Cues 1 to 4 each set x to their own number. Cue 1 starts 2 after `delay_ms`, and 2 starts 3 at
// once.
fn with_chain(delay_ms: Int, confirms_2: Bool, scenario: fn()) {
  source = `{"departments": {"lx": {"x": "0"}}, "scenes": [{"name": "a", "cues": [`
    + `{"name": "1", "set": {"lx": {"x": "1"}}, "starts": {"2": DELAY}},`
    + `{"name": "2", "set": {"lx": {"x": "2"}}, "starts": {"3": 0}, "confirm": CONFIRM},`
    + `{"name": "3", "set": {"lx": {"x": "3"}}},`
    + `{"name": "4", "set": {"lx": {"x": "4"}}}]}, {"name": "b", "cues": []}]}`
  with_sheet(source.replace("DELAY", "{delay_ms}").replace("CONFIRM", "{confirms_2}"), () => {
    for role in ["lx", "manager"] { _ = join(role, role) }

    scenario()
  })
}

// Sends both goes in one write, and returns what lx gets after the two standbys.
fn go_1_and_4() -> List<Text> {
  expect send("manager", "standby 1\nstandby 4") == ["STANDBY 1 1", "OK", "STANDBY 4 2", "OK"]
  expect receive("lx") == ["STANDBY 1 1 x=1", "STANDBY 4 2 x=4"]
  expect send("manager", "go 1\ngo 4").count(line => line == "OK") == 2
  receive("lx")
}

test "a go doesn't overtake follow-ons that are already due" {
  with_chain(0, false, () => {
    expect go_1_and_4() == [
      "GO 1 x=1",
      "STANDBY 2 3 x=2", "FOLLOW 2 0", "GO 2 x=2",
      "STANDBY 3 4 x=3", "FOLLOW 3 0", "GO 3 x=3",
      "GO 4 x=4",
    ]
    expect send("lx", "status") == ["SETTINGS x=4", "OK"]
    _ = send("manager", "jump b")
    expect receive("lx") == ["JUMP b", "SETTINGS x=4"]
  })
}

test "a follow-on that's due but not confirmed is held before the next go" {
  with_chain(0, true, () => {
    expect go_1_and_4() == ["GO 1 x=1", "STANDBY 2 3 x=2", "FOLLOW 2 0", "HELD 2", "GO 4 x=4"]
  })
}

test "a go doesn't wait for a countdown that has time left" {
  with_chain(2000, false, () => {
    expect go_1_and_4() == ["GO 1 x=1", "STANDBY 2 3 x=2", "FOLLOW 2 2000", "GO 4 x=4"]
    wait(1700ms)
    expect receive("lx") == []
    wait(300ms)
    expect receive("lx") == ["GO 2 x=2", "STANDBY 3 4 x=3", "FOLLOW 3 0", "GO 3 x=3"]
  })
}

test "a go for a follow-on that's already due finds that it has gone" {
  with_chain(0, false, () => {
    _ = send("manager", "standby 1")
    expect send("manager", "go 1\ngo 2") == [
      "GO 1", "STANDBY 2 2", "FOLLOW 2 0", "OK",
      "GO 2", "STANDBY 3 3", "FOLLOW 3 0", "GO 3", "ERR not_on_standby",
    ]
    expect receive("lx").filter(line => line.starts_with("GO "))
      == ["GO 1 x=1", "GO 2 x=2", "GO 3 x=3"]
  })
}

test "another manager's go doesn't come between follow-ons with no delay either" {
  with_chain(0, false, () => {
    _ = join("deputy", "manager")
    _ = send("manager", "standby 1\nstandby 4")
    lines = [("manager", "go 1\ngo 4"), ("deputy", "go 4")]
    _ = simulate(only: [], () => tasks.map(lines, ((who, line)) => send(who, line)))
    goes = receive("lx").filter_map(line => copy (try line.strip_prefix("GO ")).cut(' ').0)
    expect goes.join(" ") is "1 2 3 4" | "4 1 2 3"
  })
}

// ## Heartbeats

// Scenery, the only operator, sends `first_lines` and is ready for cue 6. The scenario is given
// its connection, and the time when it sent them.
fn with_ready_console(first_lines: [Str], scenario: fn(net.Conn, MonotonicTime)) {
  with_broker(() => {
    _ = join("manager", "manager")
    _ = send("manager", "standby 6")
    console = connect()
    _ = Net.write(console, "join tempest scenery {token_for("tempest/scenery")}\n")
    read_replies(console, 1)

    sent_at = Clock.monotonic()
    _ = Net.write(console, first_lines.map(line => "{line}\n").join("") + "ready 6 1\n")
    read_replies(console, first_lines.size + 1)
    scenario(console, sent_at)
  })
}

// Reads until the broker closes the connection, which has to be at `due`, plus the
// network's delay.
fn lines_until_closed(socket: net.Conn, due: MonotonicTime) -> List<Text> {
  lines = lines_within(socket, 2m)
  expect due <= Clock.monotonic() <= due + 5ms
  lines
}

fn lines_within(socket: net.Conn, time: Duration) -> List<Text> {
  var heard = List<u8>()
  tasks.limit_waits(time, () => while Net.read(socket, edit heard, 1 << 20) is :ok(_) {})
  heard.utf8_lossy().lines().map(line => copy line)
}

test "a console that's silent for its heartbeat's time is disconnected, and loses its ready" {
  meanwhile = each("nothing", "part of a line", "signals")
  with_ready_console(["heartbeat 1000"], (console, sent_at) => {
    expect receive("manager")
      == ["CREW lights=0 sound=0 scenery=1", "BOARD 6 ready=scenery waiting="]
    heard = tasks.cancel_when(
      () => lines_until_closed(console, sent_at + 1s),
      () => {
        for _ in 0..3 {
          wait(150ms)
          if meanwhile == "part of a line" { _ = Net.write(console, "h") }
          if meanwhile == "signals" { _ = send("manager", "standby 7\ncancel 7") }
        }

        _ = tasks.sleep(1h)
      },
    )

    expect heard.last() == "BYE silent" and heard.size == if meanwhile == "signals" { 7 } else { 1 }
    expect receive("manager")
      == ["BOARD 6 ready= waiting=scenery", "CREW lights=0 sound=0 scenery=0"]
    expect send("manager", "go 6") == ["ERR not_ready"]
  })
}

test "any whole line starts a heartbeat's time again, even a refused one" {
  (line, answer) = each(
    ("heartbeat 1000", "OK"),
    ("ready 6 1", "OK"),
    ("hello", "ERR bad_command"),
    ("", "ERR bad_command"),
    ("go 6", "ERR not_allowed"),
  )
  with_ready_console(["heartbeat 1000"], (console, _) => {
    for _ in 0..10 {
      wait(300ms)
      _ = Net.write(console, "{line}\n")
      expect lines_within(console, 10ms) == [answer]
    }

    expect send("manager", "go 6")
      == ["CREW lights=0 sound=0 scenery=1", "BOARD 6 ready=scenery waiting=", "GO 6", "OK"]
    expect lines_within(console, 10ms) == ["GO 6 ship=out"]
  })
}

test "a console with a long heartbeat, or none, keeps its ready through a silence" {
  first_lines: List<Str> = each([], ["heartbeat 60000"], ["heartbeat 1000", "heartbeat 60000"])
  with_ready_console(first_lines, (console, _) => {
    wait(3s)
    expect send("manager", "go 6").last() == "OK"
    expect lines_within(console, 10ms) == ["GO 6 ship=out"]
  })
}

test "a later heartbeat replaces the limit, and a bad one leaves it as it was" {
  (ms, answer, limit) = each(
    ("500", "OK", 500ms),
    ("60000", "OK", 60s),
    ("0", "ERR bad_command", 1s),
    ("499", "ERR bad_command", 1s),
    ("60001", "ERR bad_command", 1s),
  )
  with_ready_console(["heartbeat 1000"], (console, _) => {
    wait(990ms)
    _ = Net.write(console, "heartbeat {ms}\n")
    expect lines_until_closed(console, Clock.monotonic() + limit) == [answer, "BYE silent"]
  })
}

test "a follow-on is held if its console has fallen silent, and the heartbeat ends there" {
  with_ready_console(["heartbeat 1000"], (_, _) => {
    _ = send("manager", "standby 5\ngo 5")
    wait(4s)
    expect receive("manager")
      == ["BOARD 6 ready= waiting=scenery", "CREW lights=0 sound=0 scenery=0", "HELD 6"]

    expect join("scenery", "scenery") == ["STANDBY 6 1 ship=out", "HELD 6", "OK"]
    wait(2s)
    expect send("manager", "go 6") == ["CREW lights=0 sound=0 scenery=1", "ERR not_ready"]
    expect send("scenery", "ready 6 1") == ["OK"]
  })
}

test "a heartbeat that's refused sets no limit" {
  with_broker(() => {
    _ = join("scenery", "scenery")
    expect send("scenery", "heartbeat") == ["ERR bad_command"]
    for ms in ["0", "499", "60001", "1000.5", "-1000", "+1000", "1000 1", "18446744073709552616"] {
      expect send("scenery", "heartbeat {ms}") == ["ERR bad_command"]
    }

    wait(2m)
    expect send("scenery", "status") == ["OK"]
  })
}

test "a manager can fall silent too, and their standbys remain" {
  with_crew(() => {
    expect send("manager", "standby 6\nheartbeat 500") == ["STANDBY 6 1", "OK", "OK"]
    wait(300ms)
    expect receive("manager") == []
    reply = write_bytes("manager", "", 200ms)
    expect reply.bytes() == "BYE silent\n" and reply.is_closed()

    expect receive("scenery") == ["STANDBY 6 1 ship=out"]
    expect send("scenery", "status") == ["STANDBY 6 1 ship=out", "OK"]
  })
}

test "a silent console loses its ready on time, even if a write to it is stuck" {
  with_deaf_console(1000, console => {
    _ = Net.write(console, "heartbeat 1000\nstatus\n")
    wait(940ms)
    expect receive("manager") == []
    expect receive("manager")
      == ["BOARD 2 ready=sound waiting=scenery", "CREW lights=0 sound=1 scenery=0"]

    // If it thaws, what it sends is too late.
    _ = Net.write(console, "heartbeat 60000\nready 2 1\n")
    expect lines_until_closed(console, Clock.monotonic()) == []
    expect send("manager", "go 2") == ["ERR not_ready"]
  })
}

// ## Jumping

test "a jump sends each department what the earlier cues would have left" {
  with_crew(() => {
    expect send("manager", "jump cave") == ["JUMP cave", "OK"]
    expect receive("lights") == ["JUMP cave", "SETTINGS house=off wash=amber"]
    expect receive("sound") == ["JUMP cave", "SETTINGS track=surf"]
    expect receive("scenery") == ["JUMP cave", "SETTINGS ship=out trap=shut"]
  })
}

test "a jump back undoes what only later cues have set" {
  with_crew(() => {
    _ = send("manager", "standby 1\ngo 1\njump storm")
    expect receive("lights").last() == "SETTINGS house=full wash=off"
  })
}

test "a jump cancels standbys, their readiness and countdowns" {
  with_crew(() => {
    confirm_cue_2()
    _ = send("manager", "standby 3\ngo 3")
    _ = receive("sound")
    expect send("manager", "jump island") == ["CANCEL 2", "CANCEL 4", "JUMP island", "OK"]
    wait(1m)
    expect receive("sound") == ["CANCEL 2", "CANCEL 4", "JUMP island", "SETTINGS track=thunder"]
    expect send("manager", "go 2") == ["ERR not_on_standby"]
    expect send("manager", "standby 2\ngo 2").last() == "ERR not_ready"
  })
}

test "a jump that's refused cancels nothing" {
  with_crew(() => {
    _ = send("manager", "standby 1")
    expect send("manager", "jump interval") == ["ERR no_such_scene"]
    expect send("sound", "jump cave") == ["ERR not_allowed"]
    expect send("manager", "go 1") == ["GO 1", "OK"]
  })
}

test "a jump to a cue sends what the cues before it would have left, and starts nothing" {
  with_crew(() => {
    for (place, lights, sound, scenery) in [
      ("storm 4", "house=off wash=lightning", "track=gale", "ship=in trap=shut"),
      ("island 6", "house=off wash=amber", "track=surf", "ship=in trap=shut"),
      ("storm 1", "house=full wash=off", "track=none", "ship=out trap=shut"),
      ("storm", "house=full wash=off", "track=none", "ship=out trap=shut"),
    ] {
      expect send("manager", "jump {place}") == ["JUMP {place}", "OK"]
      wait(5s)
      expect receive("lights") == ["JUMP {place}", "SETTINGS {lights}"]
      expect receive("sound") == ["JUMP {place}", "SETTINGS {sound}"]
      expect receive("scenery") == ["JUMP {place}", "SETTINGS {scenery}"]
      expect receive("manager") == []
    }
  })
}

test "a jump to a cue that's counting down leaves it for the manager to call" {
  with_crew(() => {
    _ = send("manager", "standby 3\ngo 3")
    expect send("manager", "jump storm 4") == ["CANCEL 4", "JUMP storm 4", "OK"]
    wait(2s)
    expect join("spare", "sound") == ["SETTINGS track=gale", "OK"]
    _ = receive("manager")
    expect send("manager", "go 4") == ["ERR not_on_standby"]
    expect send("manager", "standby 4\ngo 4") == ["STANDBY 4 3", "OK", "GO 4", "OK"]
  })
}

test "a command that's refused is heard by nobody else, and changes nothing" {
  with_crew(() => {
    _ = send("manager", "standby 1")
    _ = receive("lights")
    for (sender, line, reason) in [
      ("manager", "jump nowhere 4", "no_such_scene"),
      ("manager", "jump nowhere 99", "no_such_scene"),
      ("manager", "jump storm 5", "no_such_cue"),
      ("manager", "jump storm 99", "no_such_cue"),
      ("manager", "jump cave now", "no_such_cue"),
      ("manager", "jump storm 1 2", "bad_command"),
      ("manager", "pause now", "bad_command"),
      ("manager", "resume now", "bad_command"),
      ("manager", "resume", "not_paused"),
      ("lights", "pause", "not_allowed"),
      ("lights", "resume", "not_allowed"),
      ("lights", "jump storm 2", "not_allowed"),
    ] {
      expect send(sender, line) == ["ERR {reason}"]
    }

    for role in ["lights", "sound", "scenery", "manager"] { expect receive(role) == [] }

    expect send("manager", "go 1") == ["GO 1", "OK"]
  })
}

test "when a jump races with a go, the settings come last" {
  with_crew(() => {
    _ = join("deputy", "manager")
    _ = send("manager", "standby 3")
    lines = [("manager", "go 3"), ("deputy", "jump storm")]
    _ = simulate(only: [], () => tasks.map(lines, ((who, line)) => send(who, line)))
    wait(5s)
    expect receive("lights").last() == "SETTINGS house=full wash=off"
    expect receive("sound").last() == "SETTINGS track=none"
  })
}

// ## Pausing

test "a pause freezes a countdown, which runs on from there after a resume" {
  with_crew(() => {
    _ = send("manager", "standby 3")
    started = Clock.monotonic()
    _ = send("manager", "go 3")
    for role in ["lights", "sound"] { _ = receive(role) }

    wait(started + 500ms - Clock.monotonic())
    _ = send("manager", "pause")
    for role in ["lights", "scenery"] { expect receive(role) == ["PAUSED"] }

    report = receive("sound")
    left = report[2].trim_prefix("FOLLOW 4 ").to_int() else panic("it's a number")
    expect report == ["PAUSED", "STANDBY 4 3 track=thunder", "FOLLOW 4 {left}"]
    expect 998 <= left <= 1001

    wait(3s)
    expect send("sound", "status") == report + ["OK"]
    expect send("manager", "go 4\ngo 99") == ["ERR paused", "ERR paused"]
    expect send("sound", "go 4\nresume") == ["ERR not_allowed", "ERR not_allowed"]

    at_once = ms_until("OK", "status")
    expect left - 1 <= ms_until("GO 4", "resume") - at_once <= left + 2  // Each is in whole ms.
    expect receive("sound") == ["RESUMED", "FOLLOW 4 {left}", "GO 4 track=thunder"]
  })
}

test "a pause withdraws every ready, and pausing again changes nothing" {
  with_crew(() => {
    confirm_cue_2()
    expect send("manager", "pause")
      == ["PAUSED", "STANDBY 2 2", "BOARD 2 ready= waiting=sound,scenery", "OK"]
    expect send("scenery", "ready 2 1") == ["PAUSED", "STANDBY 2 2 ship=in", "ERR stale_call"]
    expect send("scenery", "ready 2 2") == ["OK"]
    expect receive("manager") == ["BOARD 2 ready=scenery waiting=sound"]
    expect send("manager", "pause") == ["OK"]
    expect send("manager", "resume\ngo 2") == ["RESUMED", "OK", "ERR not_ready"]
    expect send("sound", "ready 2 2") == ["PAUSED", "STANDBY 2 2 track=gale", "RESUMED", "OK"]
    expect send("manager", "go 2") == ["BOARD 2 ready=sound,scenery waiting=", "GO 2", "OK"]
  })
}

test "a ready that races with a pause never counts" {
  with_crew(() => {
    _ = send("manager", "standby 6")
    lines = [("manager", "pause\nresume"), ("scenery", "ready 6 1")]
    _ = simulate(only: [], () => tasks.map(lines, ((who, line)) => send(who, line)))
    expect send("manager", "go 6") == ["ERR not_ready"]
  })
}

// Scenery was ready for cue 6, which has just been paused as call 3, with about 4 seconds left.
fn pause_cue_6() {
  _ = send("manager", "standby 6\nstandby 5")
  _ = send("scenery", "ready 6 1")
  _ = send("manager", "go 5\npause")
  expect receive("scenery").has("STANDBY 6 3 ship=out")
}

// Resumes the show, and returns what the manager hears when cue 6's countdown ends.
fn resume_cue_6() -> List<Text> {
  expect send("manager", "resume").last() == "OK"
  wait(3800ms)
  expect receive("manager") == []
  wait(200ms)
  receive("manager")
}

test "a follow-on whose ready came before a pause is held, and stays held through another" {
  with_crew(() => {
    pause_cue_6()
    wait(1s)
    expect resume_cue_6() == ["HELD 6"]
    expect receive("scenery").last() == "HELD 6"

    _ = send("manager", "pause")
    expect receive("scenery") == ["PAUSED", "STANDBY 6 4 ship=out", "HELD 6"]
    expect send("scenery", "ready 6 4") == ["OK"]
    _ = send("manager", "resume")
    wait(1m)
    expect receive("scenery") == ["RESUMED"]
    expect send("manager", "go 6") == ["GO 6", "OK"]
  })
}

test "a ready that's given during a pause stands" {
  with_crew(() => {
    pause_cue_6()
    expect send("scenery", "ready 6 3") == ["OK"]
    wait(1s)
    expect resume_cue_6() == ["GO 6"]
  })
}

test "a console can fall silent during a pause" {
  with_crew(() => {
    pause_cue_6()
    expect send("scenery", "heartbeat 500\nready 6 3") == ["OK", "OK"]
    wait(1s)
    expect receive("scenery") == ["BYE silent"]
    expect resume_cue_6() == ["HELD 6"]
  })
}

test "a pause lasts through a jump, and after its manager has left" {
  with_crew(() => {
    _ = send("manager", "standby 3\ngo 3\npause")
    _ = receive("sound")
    _ = send("manager", "jump storm 3")
    expect receive("sound") == ["CANCEL 4", "JUMP storm 3", "SETTINGS track=gale"]
    _ = send("manager", "standby 3")
    close("manager")

    expect join("deputy", "manager") == [
      "PAUSED",
      "CREW lights=1 sound=1 scenery=1",
      "STANDBY 3 4",
      "BOARD 3 ready= waiting=lights",
      "OK",
    ]
    expect send("deputy", "resume") == ["RESUMED", "OK"]
    wait(2s)
    expect receive("deputy") == []
  })
}

test "a jump during a pause sends a confirmed cue's changes, with nobody ready" {
  with_crew(() => {
    _ = send("manager", "pause\njump island")
    expect receive("scenery") == ["PAUSED", "JUMP island", "SETTINGS ship=in trap=shut"]
  })
}

test "a pause lasts with nobody connected" {
  with_broker(() => {
    _ = join("manager", "manager")
    _ = send("manager", "standby 3\ngo 3\npause")
    close("manager")
    wait(1h, jumps: 10)
    expect join("sound", "sound").first_items(2) == ["PAUSED", "STANDBY 4 3 track=thunder"]
  })
}

// ## Lines that have arrived when a cue is due

// Stops the broker for this long, and returns at once.
fn stall(time: Duration) { scenarios.main_host().pause(time) }

// Sends the lines, and doesn't wait for a reply.
fn post(connection: Str, lines: Str) { expect write_bytes(connection, lines, 1ms).bytes() == "" }

test "a go doesn't overtake an unready that's behind heartbeats" {
  heartbeats = "heartbeat 5000\n".repeat(each(1, 100))
  with_crew(() => {
    _ = send("manager", "standby 6")
    _ = send("scenery", "ready 6 1")
    _ = receive("manager")
    stall(500ms)
    post("scenery", "{heartbeats}unready 6\n")
    wait(200ms)
    post("manager", "go 6\n")
    wait(400ms)
    expect receive("manager") == ["BOARD 6 ready= waiting=scenery", "ERR not_ready"]
    expect receive("scenery").all(line => line == "OK")
  })
}

test "a go is refused if its standby ends or there's a pause while it waits for the crew" {
  (meanwhile, answer) = each(
    ("cancel 1\nstandby 1\n", "CANCEL 1, STANDBY 1 2, ERR not_on_standby"),
    ("pause\nresume\n", "PAUSED, STANDBY 1 2, BOARD 1 ready= waiting=lights, RESUMED, ERR paused"),
  )
  with_broker(() => {
    for role in ["lights", "manager"] { _ = join(role, role) }

    _ = join("deputy", "manager")
    _ = send("manager", "standby 1")
    _ = receive("deputy")
    stall(500ms)
    post("deputy", "heartbeat 5000\n".repeat(100) + meanwhile)
    post("manager", "go 1\n")
    wait(600ms)
    expect receive("manager").join(", ") == answer
    expect not receive("lights").any(line => line.starts_with("GO "))
    expect send("manager", "go 1") == ["GO 1", "OK"]
  })
}

test "a follow-on doesn't overtake an unready or a pause that's behind a heartbeat" {
  (sender, line, signals) = each(
    ("scenery", "unready 6", "OK, OK, HELD 6"),
    ("manager", "pause", "PAUSED, STANDBY 6 3 ship=out, FOLLOW 6 0"),
  )
  with_crew(() => {
    _ = send("manager", "standby 5")
    went_at = Clock.monotonic()
    _ = send("manager", "go 5")
    _ = send("scenery", "ready 6 2")
    _ = receive("manager")
    wait(went_at + 3600ms - Clock.monotonic())
    stall(600ms)
    wait(100ms)
    post(sender, "heartbeat 5000\n{line}\n")
    wait(600ms)
    expect receive("scenery").join(", ") == signals
  })
}

// Whoever sends these, they do nothing to cue 6.
table Chatter | line: Str {
  heartbeat   | "heartbeat 60000\n"
  status      | "status\n"
  typo        | "raedy 6\n"
  refused     | "unready 7\n"
}

table Objection  | sender: Str | lines: Str {
  unready        | "scenery"   | "unready 6\n"
  second_thought | "scenery"   | "unready 6\nready 6 1\nunready 6\n"
  pause          | "deputy"    | "pause\n"
  cancel         | "deputy"    | "cancel 6\n"
}

type Repeats = Int where 0 <= it <= 50
type Trigger = go | countdown | countdown_before_a_go

test "no cue goes past an objection that has arrived, whatever is ahead of it" (
  objection: Objection,
  trigger: Trigger,
  ahead: [(Chatter, Repeats); 4],
  is_sent_first: Bool,
) {
  with_crew(() => {
    _ = join("deputy", "manager")
    _ = send("manager", "standby 6\nstandby 5\nstandby 1")
    _ = send("scenery", "ready 6 1")
    if trigger is not :go { _ = send("manager", "go 5") }
    for role in ["manager", "deputy", "scenery"] { _ = receive(role) }

    backlog = ahead.map(((chatter, count)) => chatter.line.repeat(count)).join("")
    var posts: List<(Str, Text)> = [(objection.sender, backlog + objection.lines)]
    match trigger {
      :go => posts.push(("manager", "go 6\n"))
      :countdown => {}
      :countdown_before_a_go => posts.push(("manager", "go 1\n"))
    }

    if not is_sent_first { posts.reverse() }
    stall(5s)
    for (sender, lines) in posts { post(sender, lines) }

    wait(6s)
    expect not receive("scenery").has("GO 6 ship=out")
    expect receive("manager").any(line => line is "BOARD 6 ready= waiting=scenery" | "CANCEL 6")
  })
}

test "a go waits for 250 lines from one console" {
  (count, answer) = each((249, "ERR not_ready"), (2000, "OK"))
  with_crew(() => {
    confirm_cue_2()
    stall(500ms)
    post("scenery", "heartbeat 5000\n".repeat(count) + "unready 2\n")
    post("manager", "go 2\n")
    wait(600ms)
    expect receive("manager").last() == answer
  })
}

test "a console that flooded earlier is waited for again once it has caught up" {
  with_crew(() => {
    confirm_cue_2()
    _ = exchange("scenery", "status\n".repeat(1000))
    stall(500ms)
    post("scenery", "heartbeat 5000\n".repeat(100) + "unready 2\nsta")
    post("manager", "go 2\n")
    wait(600ms)
    expect receive("manager").last() == "ERR not_ready"
  })
}

test "a ready operator's unfinished line doesn't hold up a go" {
  (piece, answer) = each((Text("unready 2"), "OK"), ("x".repeat(5000), "ERR not_ready"))
  with_crew(() => {
    confirm_cue_2()
    stall(500ms)
    post("manager", "go 2\n")
    post("scenery", piece)
    wait(500ms)
    expect receive("manager").last() == answer
  })
}

test "a go waits a tenth of a second for a stuck write, but only if lines are behind it" {
  (behind, answer, delay) = each(("", "OK", 0), ("unready 2\n", "ERR not_ready", 95))
  with_deaf_console(1000, console => {
    at_once = ms_until("OK", "status")
    _ = Net.write(console, "status\n{behind}")
    wait(5ms)
    expect delay - 3 <= ms_until(answer, "go 2") - at_once <= delay + 3
  })
}

// Scenery is ready for cue 2, and has a line behind a stuck write. So the manager's `go 6`, which a
// spare operator has confirmed, is left waiting for nearly a tenth of a second.
fn with_waiting_go(scenario: fn()) {
  with_deaf_console(1000, console => {
    _ = join("spare", "scenery")
    _ = send("manager", "standby 6")
    _ = send("spare", "ready 6 2")
    _ = receive("manager")
    _ = Net.write(console, "status\nstatus\n")
    wait(5ms)
    post("manager", "go 6\n")
    wait(20ms)
    scenario()
  })
}

test "an unready counts if it arrives during a stall in the middle of a go's wait" {
  with_waiting_go(() => {
    stall(500ms)
    post("spare", "heartbeat 5000\n".repeat(100) + "unready 6\n")
    wait(600ms)
    expect receive("manager").last() == "ERR not_ready"
  })
}

test "a go that's waiting for a console doesn't go if a shutdown begins" {
  with_waiting_go(() => {
    send_sigterm()
    expect receive("spare") == ["BYE shutting_down"]
    expect receive("manager").all(line => line is not "GO 6" | "OK")
  })
}

test "a manager's pause waits behind their own go, and comes before its follow-on" {
  with_chain(0, false, () => {
    _ = send("manager", "standby 1")
    _ = send("manager", "go 1\nheartbeat 5000\npause")
    expect receive("lx").filter(line => line.cut(' ').0 is "GO" | "PAUSED")
      == ["GO 1 x=1", "PAUSED"]
  })
}

// ## Catching up

test "an operator who comes back is told what's in place and what's pending, and no old go" {
  with_crew(() => {
    close("sound")
    _ = send("manager", "jump island\nstandby 4\ngo 4\nstandby 5\ngo 5\nstandby 2")
    expect join("sound", "sound") == ["SETTINGS track=surf", "STANDBY 2 4 track=gale", "OK"]
  })
}

test "before any jump, only the settings that cues have changed are reported" {
  with_crew(() => {
    expect send("lights", "status") == ["OK"]
    _ = send("manager", "standby 3\ngo 3")
    expect join("spare", "lights") == ["SETTINGS wash=lightning", "OK"]
  })
}

test "the status gives what's left of a countdown" {
  with_crew(() => {
    _ = send("manager", "standby 5\ngo 5")
    wait(2s)
    lines = join("spare", "scenery")
    expect lines.size == 3 and lines[0] == "STANDBY 6 2 ship=out"
    expect lines[1].trim_prefix("FOLLOW 6 ").to_int() is some(left) and 1700 <= left <= 2000
  })
}

test "the manager's status shows each standby and who is ready" {
  with_crew(() => {
    _ = send("manager", "standby 2\nstandby 5\ngo 5")
    _ = send("sound", "ready 2 1")
    wait(5s)
    _ = receive("manager")
    expect send("manager", "status") == [
      "CREW lights=1 sound=1 scenery=1",
      "STANDBY 2 1",
      "BOARD 2 ready=sound waiting=scenery",
      "STANDBY 6 3",
      "HELD 6",
      "BOARD 6 ready= waiting=scenery",
      "OK",
    ]
  })
}

test "a sheet is only read at startup, and nothing of a show outlasts a restart" {
  with_crew(() => {
    _ = send("manager", "jump island\nstandby 4\npause")
    _ = receive("sound")
    scenarios.write_file("sheets/tempest.json", tempest.replace("thunder", "rain"))
    expect send("sound", "status")
      == ["PAUSED", "SETTINGS track=thunder", "STANDBY 4 2 track=thunder", "OK"]

    send_sigterm()
    for role in crew { close(role) }

    scenarios.start([])
    expect join("sound", "sound") == ["OK"]
    _ = join("manager", "manager")
    _ = send("manager", "standby 4")
    expect receive("sound") == ["STANDBY 4 1 track=rain"]
  })
}

// ## Two productions

// The second production's connections are "tour-manager", "tour-sound" and "tour-scenery".
fn with_two_crews(scenario: fn()) {
  with_crew(() => {
    for role in ["sound", "scenery", "manager"] {
      _ = join("tour-{role}", role, production: "tour")
    }

    scenario()
  })
}

test "each production runs its own follow-ons" {
  with_two_crews(() => {
    _ = send("tour-manager", "standby 3\ngo 3")
    wait(1s)
    _ = send("manager", "standby 3\ngo 3")
    wait(500ms)
    expect receive("tour-sound")
      == ["STANDBY 4 2 track=thunder", "FOLLOW 4 1500", "GO 4 track=thunder"]
    expect receive("sound") == ["STANDBY 4 2 track=thunder", "FOLLOW 4 1500"]

    wait(1s)
    expect receive("sound") == ["GO 4 track=thunder"]
    expect receive("tour-sound") == []
  })
}

test "a jump leaves another production's readiness, countdowns and settings alone" {
  with_two_crews(() => {
    confirm_cue_2()
    _ = send("manager", "standby 3\ngo 3")
    expect send("tour-manager", "jump cave") == ["JUMP cave", "OK"]
    wait(2s)
    expect receive("sound") == ["STANDBY 4 3 track=thunder", "FOLLOW 4 1500", "GO 4 track=thunder"]
    expect send("manager", "go 2") == ["GO 4", "GO 2", "OK"]
    expect join("spare", "lights") == ["SETTINGS wash=lightning", "OK"]
    expect receive("tour-sound") == ["JUMP cave", "SETTINGS track=surf"]
  })
}

// Returns the connection of a new manager, who has sent the lines but read nothing.
fn start_cue_1(production: Str) -> net.Conn {
  socket = connect()
  token = token_for("{production}/manager")
  _ = Net.write(socket, "join {production} manager {token}\nstandby 1\ngo 1\n")
  socket
}

test "pauses hold up their own production's follow-ons, in order, and no other's" {
  source = `{"departments": {"lights": {"x": "0"}}, "scenes": [{"name": "a", "cues": [`
    + `{"name": "1", "set": {"lights": {"x": "1"}}, "starts": {"2": 300, "4": 600}},`
    + `{"name": "2", "set": {"lights": {"x": "2"}}, "starts": {"3": 300}},`
    + `{"name": "3", "set": {"lights": {"x": "3"}}},`
    + `{"name": "4", "set": {"lights": {"x": "4"}}}]}]}`
  with_sheet(source, () => {
    _ = join("lights", "lights")
    manager = start_cue_1("tempest")
    tour_manager = start_cue_1("tour")
    tasks.all(
      () => for _ in 0..10 {
        _ = Net.write(manager, "pause\n")
        wait(100ms)
        _ = Net.write(manager, "resume\n")
        wait(70ms)
      },
      () => {
        sooner = lines_within(tour_manager, 595ms)
        expect sooner.filter(line => line.starts_with("GO ")) == ["GO 1", "GO 2"]
        expect not sooner.has("PAUSED")
        expect lines_within(tour_manager, 15ms) == ["GO 3", "GO 4"]
      },
    )

    // The show runs for 70 ms after each resume, so 300 ms are up in the fifth, and 600 in the
    // ninth.
    signals = receive("lights").filter(line => line.cut(' ').0 is "GO" | "PAUSED" | "RESUMED")
    stop = "PAUSED RESUMED "
    expect signals.join(" ")
      == "GO 1 x=1 {stop.repeat(5)}GO 2 x=2 {stop.repeat(4)}GO 3 x=3 GO 4 x=4 PAUSED RESUMED"
    expect send("lights", "status") == ["SETTINGS x=4", "OK"]
  })
}

test "a ready doesn't count in another production, even with the same call number" {
  with_two_crews(() => {
    expect send("tour-manager", "standby 2") == ["STANDBY 2 1", "OK"]
    confirm_cue_2()
    expect send("tour-manager", "go 2") == ["ERR not_ready"]
  })
}

test "a go isn't disturbed by another production's jump at the same moment" {
  with_two_crews(() => {
    confirm_cue_2()
    _ = send("tour-manager", "standby 2")
    lines = [("manager", "go 2"), ("tour-manager", "jump storm")]
    replies = simulate(only: [], () => tasks.map(lines, ((who, line)) => send(who, line)))
    expect replies[0] == ["GO 2", "OK"] and replies[1] == ["CANCEL 2", "JUMP storm", "OK"]
    expect receive("scenery") == ["GO 2 ship=in"]
    expect receive("tour-scenery")
      == ["STANDBY 2 1 ship=in", "CANCEL 2", "JUMP storm", "SETTINGS ship=out trap=shut"]
  })
}

// ## Shutting down

const crew = ["lights", "sound", "scenery", "manager"]

// Sends SIGTERM, and runs `meanwhile` until the broker has exited. Returns what each of the crew
// has been sent since they last read.
fn shut_down(meanwhile: fn()) -> List<List<Text>> {
  tasks.all(meanwhile, send_sigterm)
  crew.map(role => receive(role))
}

test "a follow-on doesn't go during a shutdown, even for a console that's partway through a line" {
  with_crew(() => {
    _ = send("manager", "standby 3\ngo 3")
    _ = exchange("sound", "sta")
    _ = receive("lights")
    for lines in shut_down(() => {}) { expect lines == ["BYE shutting_down"] }
  })
}

test "a go that's completed during a shutdown gets no OK" {
  with_crew(() => {
    _ = send("manager", "standby 5")
    _ = exchange("manager", "go 5")
    for role in crew { _ = receive(role) }

    heard = shut_down(() => {
      wait(300ms)
      expect exchange("manager", "\n") == ["BYE shutting_down"]
    })

    for lines in heard[..3] { expect lines == ["BYE shutting_down"] }
  })
}

test "a status that's completed during a shutdown is still answered" {
  with_crew(() => {
    _ = send("manager", "standby 4")
    expect exchange("sound", "sta") == ["STANDBY 4 1 track=thunder"]
    heard = shut_down(() => {
      wait(300ms)
      expect send("sound", "tus") == ["STANDBY 4 1 track=thunder", "OK", "BYE shutting_down"]
    })

    expect heard[3] == ["BYE shutting_down"]
  })
}

test "a console can still fall silent during a shutdown" {
  with_crew(() => {
    _ = send("manager", "standby 3\ngo 3")
    _ = exchange("sound", "heartbeat 2000\nsta")
    expect shut_down(() => {})[1] == ["BYE silent"]
  })
}
