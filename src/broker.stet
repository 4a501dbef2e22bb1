// The state that all connections share: each production's show, and each client's outbox. A change
// to a show fills the outboxes in the same step, so everyone hears of events in the same order.
import shared_state { SharedState, Table, Tx, Visitor }
import tasks
import ./commands { Command }
import ./events { Role }
import ./protocol
import ./sheet { Sheet, Word }
import ./show { ClientId, Refusal, Show }
import ./status

const max_backlog = 1 << 20  // A client that falls more bytes behind than this is disconnected.
const outbox_filled = tasks.Notify.new()
const show_changed = tasks.Notify.new()

pub shared port Shared = SharedState<Broker>

// What a client has yet to be sent. If `is_last` is set, its connection ends after that.
pub data Outbox { text: Text = "", is_last: Bool = false }

pub type Broker {
  shows: Table<Text, Show> = Table(),  // by production
  outboxes: Table<ClientId, Outbox> = Table(),
  clients_joined: Int = 0,
}

fn Broker.visit_tables(edit self, edit visitor: Visitor) {
  @shows.visit(edit visitor)
  @outboxes.visit(edit visitor)
}

pub fn new(sheets: Map<Word, Sheet>) -> SharedState<Broker> {
  var broker = Broker {}
  for production, sheet in sheets { broker.shows.put(production, Show(sheet)) }

  shared_state.new(broker, Broker.visit_tables)
}

// ## Changing a show

// Returns an id that no other connection has had.
pub fn Broker.join(edit self, edit tx: Tx, production: Str, role: Role) -> ClientId fails Refusal {
  edit show = @shows.get_to_edit(production) else fail Refusal.no_such_production
  @clients_joined += 1
  client = ClientId(@clients_joined)
  show.join(client, role)
  text = protocol.reply_lines(status.of(show, Clock.monotonic()), role)
  @outboxes.put(client, Outbox { text })
  @announce(edit tx, production)
  client
}

pub fn Broker.leave(edit self, edit tx: Tx, production: Str, client: ClientId) {
  @shows.at_to_edit(production).leave(client)
  @outboxes.remove(client)
  @announce(edit tx, production)
}

pub fn Broker.run(edit self, edit tx: Tx, production: Str, client: ClientId, command: Command) {
  claim before commands.run(_, sender, sent, _) { sender == client and sent == command }

  if command is :go(_) { @drop_slow_clients(edit tx, production) }
  edit show = @shows.at_to_edit(production)
  role = show.crew.get(client) else return  // It has just been dropped for being slow.
  report = commands.run(edit show, client, command, Clock.monotonic()) catch refusal {
    return @tell(edit tx, client, protocol.refusal_line(refusal))
  }

  @announce(edit tx, production)
  @tell(edit tx, client, protocol.reply_lines(report, role))
}

// Tells a production's crew what has happened since the last call.
fn Broker.announce(edit self, edit tx: Tx, production: Str) {
  tx.wake_all(show_changed.derive_from_text(production))

  // Dropping a client makes events of its own, hence the loop.
  loop {
    events = @shows.at_to_edit(production).take_events()
    if events.is_empty() { return }
    for client, role in copy @shows.at(production).crew {
      if @is_slow(client) {
        @drop_slow_client(edit tx, production, client)
      } else {
        @tell(edit tx, client, protocol.event_lines(events, role))
      }
    }
  }
}

fn Broker.is_slow(self, client: ClientId) -> Bool { @outboxes.at(client).text.size > max_backlog }

// This comes before a go, which mustn't count the ready of an operator who won't be sent it.
fn Broker.drop_slow_clients(edit self, edit tx: Tx, production: Str) {
  slow_clients = @shows.at(production).crew.keys().filter(client => @is_slow(client))
  if slow_clients.is_empty() { return }
  for client in slow_clients { @drop_slow_client(edit tx, production, client) }

  @announce(edit tx, production)
}

// The client leaves the show now, and not when its task next runs, since that task may be stuck in
// a write. Its backlog is discarded, because a late go is worse than none.
fn Broker.drop_slow_client(edit self, edit tx: Tx, production: Str, client: ClientId) {
  @shows.at_to_edit(production).leave(client)
  @outboxes.put(client, Outbox { text: "BYE too_slow\n", is_last: true })
  tx.wake_all(outbox_notify(client))
}

// ## Timers

// Starts a production's delayed cues as they fall due, until it's canceled.
pub fn run_timer(production: Str) {
  changed = show_changed.derive_from_text(production)

  // The pause lets clients be served between the cues of a chain that has no delays.
  while tasks.sleep(0ms) is :woke {
    due = next_due(production)
    timeout = if due is some(time) { time - Clock.monotonic() } else { forever }
    if changed.wait_until(timeout, () => next_due(production) != due) { continue }
    shared_state.change(Shared, (broker, tx) => broker.end_countdown(edit tx, production))
  }
}

pub fn Broker.end_countdown(edit self, edit tx: Tx, production: Str) {
  @drop_slow_clients(edit tx, production)
  @shows.at_to_edit(production).end_countdown(Clock.monotonic())
  @announce(edit tx, production)
}

fn next_due(production: Str) -> MonotonicTime? {
  shared_state.read(Shared, broker => broker.shows.at(production).next_countdown()?.due)
}

// ## Outboxes

pub fn Broker.tell(edit self, edit tx: Tx, client: ClientId, lines: Str) {
  if lines.is_empty() or @outboxes.at(client).is_last { return }
  @outboxes.at_to_edit(client).text.add(lines)
  tx.wake_all(outbox_notify(client))
}

pub fn outbox_notify(client: ClientId) -> tasks.Notify { outbox_filled.derive(Int(client)) }

pub fn Broker.has_output(self, client: ClientId) -> Bool { @outboxes.at(client).text != "" }

pub fn Broker.take_outbox(edit self, client: ClientId) -> Outbox {
  replace(edit @outboxes.at_to_edit(client), Outbox {})
}
