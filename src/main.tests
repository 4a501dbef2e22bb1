// The helpers for the tests in src/scenes/, which run the real main on a simulated network and
// clock.
import net
import tasks
import server/scenarios { checkpoint, write_bytes, write_bytes_until }

pub const tempest: [u8] = embed "../sheets/tempest.json"

pub const crew = ["lights", "sound", "scenery", "manager"]

const token_names = [
  "tempest/manager", "tempest/lights", "tempest/sound", "tempest/scenery",
  "tour/manager", "tour/lights", "tour/sound", "tour/scenery",
  "tempest/lx", "tempest/calls", "tempest/pyro", "hamlet/lights",
]

pub fn token_for(name: Str) -> Text { "the-secret-of-{name}" }

pub fn join_line(role: Str, production: Str = "tempest") -> Text {
  "join {production} {role} {token_for("{production}/{role}")}"
}

// ## Starting the broker

pub fn with_broker(scenario: fn()) { with_sheet(tempest, scenario) }

pub fn with_sheet(source: [u8], scenario: fn()) {
  with_tokens(token_names.map(name => "{name}:{token_for(name)}").join(","), source, scenario)
}

// `tokens` is CUE_TOKENS. Both productions have the same sheet, so a signal that went to the wrong
// one would be noticed.
pub fn with_tokens(tokens: Str, source: [u8], scenario: fn()) {
  scenarios.run(
    main,
    settings: ["--listen", "127.0.0.1:8090", "--sheets", "sheets", "CUE_TOKENS={tokens}"],
    files: [("sheets/tempest.json", source), ("sheets/tour.json", source)],
    scenario,
  )
}

// Joins the manager and each department, on connections of those names.
pub fn with_crew(scenario: fn()) {
  with_broker(() => {
    for role in crew { _ = join(role, role) }

    scenario()
  })
}

// The scenario starts the broker itself, with these files on the disk.
pub fn with_files(files: [(Str, [u8])], scenario: fn()) {
  scenarios.run(main, autostart: false, files: files, scenario)
}

// ## Named connections, which read whatever arrives

// Sends a line on the named connection, which stays open, and returns the lines that arrive.
pub fn send(connection: Str, line: Str) -> List<Text> { exchange(connection, "{line}\n") }

pub fn receive(connection: Str) -> List<Text> { exchange(connection, "") }

pub fn exchange(connection: Str, text: Str) -> List<Text> {
  write_bytes(connection, text, 50ms).bytes().utf8_lossy().lines().map(line => copy line)
}

pub fn join(connection: Str, role: Str, production: Str = "tempest") -> List<Text> {
  send(connection, join_line(role, production))
}

// Sends the lines, and doesn't wait for a reply.
pub fn post(connection: Str, lines: Str) {
  expect write_bytes(connection, lines, 1ms).bytes() == ""
}

// The time until the manager hears `signal`, which includes the test's own wait for more to arrive.
pub fn ms_until(signal: Str, command: Str) -> Int {
  started = checkpoint().at
  _ = write_bytes_until("manager", "{command}\n", 5s, reply => reply.bytes().contains(signal))
  checkpoint().at - started
}

// ## Plain sockets

// Unlike a named connection, this one can write without reading.
pub fn connect() -> net.Conn {
  :ok(socket) = Net.connect("127.0.0.1", scenarios.port) else panic("the broker is listening")
  socket
}

// Sends a join and then the lines, in one write, and reads nothing.
pub fn connect_as(role: Str, lines: Str = "", production: Str = "tempest") -> net.Conn {
  socket = connect()
  _ = Net.write(socket, "{join_line(role, production)}\n{lines}")
  socket
}

// Reads until this many commands have got OK.
pub fn read_replies(socket: net.Conn, count: Int) {
  var heard = List<u8>()
  while heard.utf8_lossy().count("OK\n") < count {
    expect Net.read(socket, edit heard, 1 << 20) is :ok(_)
  }
}

// Reads until the broker closes the connection, which has to be at `due`, plus the
// network's delay.
pub fn lines_until_closed(socket: net.Conn, due: MonotonicTime) -> List<Text> {
  lines = lines_within(socket, 2m)
  expect due <= Clock.monotonic() <= due + 5ms
  lines
}

pub fn lines_within(socket: net.Conn, time: Duration) -> List<Text> {
  var heard = List<u8>()
  tasks.limit_waits(time, () => while Net.read(socket, edit heard, 1 << 20) is :ok(_) {})
  heard.utf8_lossy().lines().map(line => copy line)
}

// ## Situations that several subjects share

// Stops the broker for this long, and returns at once.
pub fn stall(time: Duration) { scenarios.main_host().pause(time) }

// Puts cue 2 on standby as call 1, with both of its departments ready and nothing left to read.
pub fn confirm_cue_2() {
  _ = send("manager", "standby 2")
  _ = send("sound", "ready 2 1")
  _ = send("scenery", "ready 2 1")
  _ = receive("manager")
}

// Scenery is ready for cue 2, and its console has stopped reading. Each `status` that it sends
// is answered with about 210 bytes for each of its `line_count` fly lines.
pub fn with_deaf_console(line_count: Size, scenario: fn(net.Conn)) {
  lines = List.filled_by(line_count, i => "\"line-{i}\": \"{"x".repeat(200)}\", ").join("")
  with_sheet(tempest.utf8_lossy().replace(`"trap": "shut"`, lines + `"trap": "shut"`), () => {
    _ = join("sound", "sound")
    _ = join("manager", "manager")
    _ = send("manager", "jump storm\nstandby 2")
    _ = send("sound", "ready 2 1")

    console = connect_as("scenery", "ready 2 1\n")
    read_replies(console, 2)
    expect receive("manager").last() == "BOARD 2 ready=sound,scenery waiting="
    scenario(console)
  })
}
