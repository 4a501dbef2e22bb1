// Handles one connection, whose first line says who it is.
import net
import shared_state
import sockets { Sockets }
import tasks
import server/auth_throttle
import server/config
import server/listener
import ./broker { Shared }
import ./protocol
import ./show { ClientId, Show }

const max_line_size = 1024
const time_to_join = 60s

// How long a client's machine may be unresponsive before it counts as disconnected.
const max_silence = 5s

// How long a write may keep a ready operator from being heard.
const max_unheard = 100ms

pub const options: listener.Options = listener.Options {
  files_per_connection: 0,
  write_timeout: max_silence,
  shutdown_timeout: 4s,
}

// However the connection ends, even in a panic, its Member is dropped and so leaves the show.
unique type Member { production: Text, client: ClientId } cleanup leave(production, client)

fn leave(production: Str, client: ClientId) {
  shared_state.change(Shared, (broker, tx) => broker.leave(edit tx, production, client))
}

pub fn handle_connection(edit connection: listener.Connection, tokens: config.Tokens) {
  // A client only joins with the token for that very production and role.
  claim before broker.Broker.join(_, _, production, role) {
    any auth_throttle.verify_token_text(_, _, _) returned :valid(name) {
      match role {
        :manager => name == "{production}/manager"
        :operator(department) => name == "{production}/{department}" and department != "manager"
      }
    }
  }

  // Its commands are only run as the client that it joined as, and in that production.
  claim before broker.Broker.run(_, _, production, client, _) {
    any broker.Broker.join(_, _, joined, _) returned member {
      joined == production and member == client
    }
  }

  // Its heartbeat's time only starts again when a whole line has been read.
  claim before Show.hear_from(_, _, _) { last listener.Connection.read_line_or returned some(_) }

  connection.mark_idle()

  // The listener's own timeout starts again with each byte.
  first_line = tasks.limit_waits(time_to_join, () => connection.read_line(max_line_size))
  join = protocol.parse_join(first_line) else return connection.send("ERR join_first\n")

  match auth_throttle.verify_token_text(connection.socket, join.token, tokens) {
    :valid(name) if name == join.token_name() => {}
    :valid(_) | :invalid => return connection.send("ERR bad_token\n")
    :try_later => return connection.send("ERR try_later\n")
  }

  detect_dead_peer(connection.socket)
  client = shared_state.change(
    Shared,
    (broker, tx) => broker.join(edit tx, join.production, join.role),
  ) catch refusal {
    return connection.send(protocol.refusal_line(refusal))
  }

  serve_member(edit connection, Member { production: join.production, client })
}

// A pulled cable doesn't close a connection. With the usual settings, its operator's ready would
// stand for minutes.
fn detect_dead_peer(socket: net.Conn) fails listener.EndReason {
  for (option, time) in [
    (sockets.SocketOption.keepalive_idle, 1s),
    (sockets.SocketOption.keepalive_interval, 1s),
    (sockets.SocketOption.user_timeout, max_silence),
  ] {
    if Sockets.set_option(socket, option, :time(time)) is :failed(why) {
      Log.line("can't set {option.name} on a connection: {why}")
      fail :aborted
    }
  }
}

// Replies go through the outbox too, which keeps them in order with the signals.
fn serve_member(edit connection: listener.Connection, member: Member) {
  client = member.client
  connection.idle_timeout = forever  // An operator may have nothing to say for a whole act.
  loop {
    outbox = shared_state.change(Shared, (broker, _) => broker.take_outbox(client))
    send_to_member(edit connection, member, outbox.text)
    if outbox.is_last { return }

    connection.mark_idle()
    line = connection.read_line_or(
      max_line_size,
      broker.outbox_notify(client),
      () => shared_state.read(Shared, broker => broker.has_output(client)),
    ) else continue

    broker.handle_line(member.production, client, line)
  }
}

// Nothing is read while a write waits, and what an operator sends meanwhile may be an unready. So
// one who is ready is dropped, and the cue doesn't go on their word.
fn send_to_member(edit connection: listener.Connection, member: Member, text: Str) {
  socket = connection.socket
  has_next_line = connection.buffered().has('\n')
  tasks.cancel_when(
    () => {
      connection.send(text)
      if not has_next_line { connection.flush() }  // Or the next read would, with nobody watching.
    },
    () => while tasks.sleep(max_unheard) is :woke {
      if not has_next_line and Net.peek(socket) is :quiet { continue }
      shared_state.change(
        Shared,
        (broker, tx) => broker.drop_if_ready(edit tx, member.production, member.client),
      )
    },
  )
}

pub fn send_goodbye(socket: net.Conn, reason: listener.EndReason) {
  match reason {
    :full => _ = Net.write(socket, "BYE full\n")
    :draining => _ = Net.write(socket, "BYE shutting_down\n")
    :too_long => _ = Net.write(socket, "BYE line_too_long\n")
    :idle | :stopped(_) | :closed | :aborted => {}
  }
}
