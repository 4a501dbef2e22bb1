// Handles one connection, whose first line says who it is.
import net
import shared_state
import sockets { Sockets }
import tasks
import server/auth_throttle
import server/config
import server/listener
import ./broker { Shared, ShuttingDown }
import ./clients { ClientId }
import ./protocol
import ./roll_call { Burst, RollCall }
import ./show { Show }

const max_line_size = 1024
const time_to_join = 60s

// How long a client's machine may acknowledge nothing, or a write to it be stuck, before it counts
// as disconnected. This applies with a heartbeat or without.
const max_unresponsive = 5s

// How long a write may keep a ready operator from being heard.
const max_unheard = 100ms

pub const options: listener.Options = listener.Options {
  files_per_connection: 0,
  write_timeout: max_unresponsive,
  shutdown_timeout: 4s,
}

// However the connection ends, even in a panic, its Member is dropped and so leaves the show.
unique type Member { production: Text, client: ClientId } cleanup leave(production, client)

fn leave(production: Str, client: ClientId) {
  RollCall.leave(client)
  shared_state.change(Shared, (broker, tx) => broker.leave(edit tx, production, client))
}

pub fn handle_connection(edit connection: listener.Connection, tokens: config.Tokens) {
  // A client only joins with the token for that very production and role.
  claim before broker.Broker.join(_, _, production, role) {
    any auth_throttle.verify_token_text(_, _, _) returned :valid(name) {
      match role {
        :manager => name == "{production}/manager"
        :operator(department) => name == "{production}/{department}" and department != "manager"
      }
    }
  }

  // Its commands and goes are only run as the client that it joined as, and in that production.
  claim before broker.Broker.run(_, _, production, client, _) {
    any broker.Broker.join(_, _, joined, _) returned member {
      joined == production and member == client
    }
  }

  claim before broker.Broker.try_go(_, _, production, client, _) {
    any broker.Broker.join(_, _, joined, _) returned member {
      joined == production and member == client
    }
  }

  // Its heartbeat's time only starts again when a whole line has been read.
  claim before Show.hear_from(_, _, _) { last listener.Connection.read_line_or returned some(_) }

  connection.mark_idle()

  // The listener's own timeout starts again with each byte.
  first_line = tasks.limit_waits(time_to_join, () => connection.read_line(max_line_size))
  join = protocol.parse_join(first_line) else return connection.send("ERR join_first\n")

  match auth_throttle.verify_token_text(connection.socket, join.token, tokens) {
    :valid(name) if name == join.token_name() => {}
    :valid(_) | :invalid => return connection.send("ERR bad_token\n")
    :try_later => return connection.send("ERR try_later\n")
  }

  detect_dead_peer(connection.socket)
  client = shared_state.change(
    Shared,
    (broker, tx) => broker.join(edit tx, join.production, join.role),
  ) catch refusal {
    return connection.send(protocol.refusal_line(refusal))
  }

  member = Member { production: join.production, client }
  serve_member(edit connection, member) catch Dropped(dropped) {
    hang_up(connection.socket, dropped.goodbye)
  }
}

// A pulled cable doesn't close a connection. With the usual settings, its operator's ready would
// stand for minutes.
fn detect_dead_peer(socket: net.Conn) fails listener.EndReason {
  for (option, time) in [
    (sockets.SocketOption.keepalive_idle, 1s),
    (sockets.SocketOption.keepalive_interval, 1s),
    (sockets.SocketOption.user_timeout, max_unresponsive),
  ] {
    if Sockets.set_option(socket, option, :time(time)) is :failed(why) {
      Log.line("can't set {option.name} on a connection: {why}")
      fail :aborted
    }
  }
}

// ## Serving a member

// The broker has dropped the member, whose connection has to end.
data Dropped { goodbye: Text }

// Replies go through the outbox too, which keeps them in order with the signals.
fn serve_member(edit connection: listener.Connection, member: Member) {
  connection.idle_timeout = forever  // An operator may have nothing to say for a whole act.
  RollCall.enter(member.client)
  var burst = Burst()
  loop {
    empty_outbox(edit connection, member, edit burst)
    line = next_line(edit connection, member.client) else continue
    carry_out(member, line, edit burst) catch ShuttingDown(_) {
      // The go gets no answer, but the follow-ons that it has waited for are yet to be sent.
      empty_outbox(edit connection, member, edit burst)
      fail listener.EndReason.draining
    }
  }
}

fn carry_out(member: Member, line: [u8], edit burst: Burst) {
  read_at = Clock.monotonic()
  command = protocol.parse_command(line)
  broker.handle_line(member.production, member.client, command)
  burst.add_line(command, Clock.monotonic() - read_at)
}

fn has_output(client: ClientId) -> Bool {
  shared_state.read(Shared, broker => broker.has_output(client))
}

fn is_dropped(client: ClientId) -> Bool {
  shared_state.read(Shared, broker => broker.is_dropped(client))
}

// ## Reading

// What the connection's buffer holds of the next line. A whole line of any length has arrived, so a
// cue waits for it. But only a short one is sure to be read and answered, so only then may the
// listener hold a reply back to send with the next.
type BufferedLine =
  | unfinished
  | short
  | long  // It's at the limit or over it, so reading it may end the connection.

// What a client has sent that hasn't been read. It's apart from the connection so that it can be
// checked during a write.
data Input { socket: net.ConnId, line: BufferedLine }

fn Input.of(connection: listener.Connection) -> Input {
  line: BufferedLine = match connection.buffered().find('\n') {
    none => :unfinished
    some(size) if size < max_line_size => :short
    some(_) => :long
  }

  Input { socket: connection.socket, line }
}

// Whether a line may have arrived that hasn't been read.
fn Input.is_waiting(self) -> Bool { @line is not :unfinished or @may_be_in_socket() }

// The socket can't say whether it holds the end of the line, just more of it, or a close.
fn Input.may_be_in_socket(self) -> Bool { @line is :unfinished and Net.peek(@socket) is not :quiet }

// Returns none if there's something to send, or a roll call to answer.
fn next_line(edit connection: listener.Connection, client: ClientId) -> List<u8>? {
  // During a roll call the read returns at once, so what has arrived has to be in the buffer.
  if RollCall.is_asked(client) and Input.of(connection).may_be_in_socket() {
    connection.fill_buffer()
  }

  connection.read_line_or(
    max_line_size,
    broker.client_notify(client),
    () => has_output(client) or RollCall.is_asked(client),
  )
}

// ## Writing

// Sends what's waiting for the member, or fails if they've been dropped. The write may take a
// while, so any roll call is answered first.
fn empty_outbox(edit connection: listener.Connection, member: Member, edit burst: Burst) {
  client = member.client
  loop {
    outbox = shared_state.change(Shared, (broker, _) => broker.take_outbox(client))
    if outbox.is_dropped { fail Dropped { goodbye: outbox.text } }

    input = Input.of(connection)
    burst.report(client, is_behind: input.is_waiting())
    write_time = send_to_member(edit connection, member, input, outbox.text) catch reason {
      if is_dropped(client) { continue }
      fail reason
    }

    burst.add_write(write_time)

    // A cue that went before a shutdown has to reach all of its departments, and the next read
    // would end the connection first.
    if not (listener.is_stopping() and has_output(client)) { return connection.mark_idle() }
  }
}

// Returns how long the write took. It's given up if the member is dropped meanwhile.
fn send_to_member(
  edit connection: listener.Connection,
  member: Member,
  input: Input,
  text: Str,
) -> Duration {
  tasks.cancel_when(
    () => {
      started = Clock.monotonic()
      connection.send(text)

      // Otherwise the listener would flush it later, with nobody watching the write.
      if input.line is not :short { connection.flush() }
      Clock.monotonic() - started
    },
    () => watch_write(member, input),
  )
}

// Answers roll calls while a write waits, and returns once the member has been dropped. Nothing is
// read meanwhile, and what an operator sends may be an unready. So one who is ready is dropped, and
// the cue doesn't go on their word.
fn watch_write(member: Member, input: Input) {
  client = member.client
  var next_check = Clock.monotonic() + max_unheard
  loop {
    is_woken_early = broker.client_notify(client).wait_until(
      next_check - Clock.monotonic(),
      () => is_dropped(client) or (RollCall.is_asked(client) and not input.is_waiting()),
    )

    if tasks.is_canceled() or is_dropped(client) { return }
    if not is_woken_early { next_check = Clock.monotonic() + max_unheard }
    if not input.is_waiting() {
      RollCall.report(client, :caught_up)
    } else if not is_woken_early {
      shared_state.change(
        Shared,
        (broker, tx) => broker.drop_if_ready(edit tx, member.production, client),
      )

      RollCall.report(client, :excused)
    }
  }
}

// ## Saying goodbye

// Ends a dropped client's connection, without waiting. After an ordinary close, the system would
// keep trying to deliver what was written earlier, and a late go is worse than none. A reset can
// lose the goodbye, so it's only used if there's something to discard.
fn hang_up(socket: net.Conn, goodbye: Str) {
  has_unsent_output = Net.unacked_bytes(socket) > 0
  _ = Net.write_some(socket, goodbye)

  // The shutdown keeps the listener from sending any output that it has held back.
  if has_unsent_output { net.reset(socket) } else { Net.shutdown(socket) }
}

pub fn send_goodbye(socket: net.Conn, reason: listener.EndReason) {
  match reason {
    :full => _ = Net.write(socket, "BYE full\n")
    :draining => _ = Net.write(socket, "BYE shutting_down\n")
    :too_long => hang_up(socket, "BYE line_too_long\n")
    :idle | :stopped(_) | :closed | :aborted => {}
  }
}
