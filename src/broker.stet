// The state that all connections share: each production's show, and each client's outbox. A change
// to a show fills the outboxes in the same step, so everyone hears of events in the same order.
import shared_state { SharedState, Table, Tx, Visitor }
import tasks
import server/listener
import ./clients { ClientId, has_nobody_silent, is_silent }
import ./commands { Command }
import ./events { Call, Event, Role }
import ./protocol
import ./roll_call { RollCall }
import ./sheet { Sheet, Word }
import ./show { Refusal, Show, has_nothing_due }
import ./status

part broker/waiting

const max_backlog = 1 << 20  // A client that falls more bytes behind than this is disconnected.
const client_needed = tasks.Notify.new()
const show_changed = tasks.Notify.new()

pub shared port Shared = SharedState<Broker>

// What a client has yet to be sent.
pub data Outbox {
  text: Text = "",
  longest_message: Size = 0,  // The size of the longest one in `text`.
  is_dropped: Bool = false,   // If so, `text` is just the goodbye, and nothing is added to it.
}

// One message doesn't make a client slow, however long it is.
fn Outbox.backlog(self) -> Int { @text.size - @longest_message }

fn Outbox.count_as_one_message(edit self) { @longest_message = @text.size }

pub type Broker {
  shows: Table<Text, Show> = Table(),  // by production
  outboxes: Table<ClientId, Outbox> = Table(),
  clients_joined: Int = 0,
}

fn Broker.visit_tables(edit self, edit visitor: Visitor) {
  @shows.visit(edit visitor)
  @outboxes.visit(edit visitor)
}

pub fn new(sheets: Map<Word, Sheet>) -> SharedState<Broker> {
  var broker = Broker {}
  for production, sheet in sheets { broker.shows.put(production, Show(sheet)) }

  shared_state.new(broker, Broker.visit_tables)
}

// ## Keeping productions apart

// No other production has changed, and nobody outside this one has been told anything or let in.
spec fn stays_within(before: Broker, after: Broker, production: Str) -> Bool {
  stays_within_except(before, after, production, none)
}

// The same, apart from a client that's joining or leaving.
spec fn stays_within_except(
  before: Broker,
  after: Broker,
  production: Str,
  exempt: ClientId?,
) -> Bool {
  leaves_other_shows = every other: Text {
    other == production or identical(after.shows.get(other), before.shows.get(other))
  }

  leaves_outsiders = every client: ClientId {
    if role_in(before, production, client) is none and exempt != client {
      role_in(after, production, client) is none
        and identical(after.outboxes.get(client), before.outboxes.get(client))
    }
  }

  leaves_other_shows and leaves_outsiders
}

spec fn role_in(broker: Broker, production: Str, client: ClientId) -> Role? {
  broker.shows.get(production)?.crew.get(client)?.role
}

// ## Changing a show

// Some of the production's heartbeats may have ended, and the rest are as they were.
spec fn renews_no_heartbeat(before: Broker, after: Broker, production: Str) -> Bool {
  every client: ClientId {
    if after.shows.get(production)?.crew.get(client)?.heartbeat is some(heartbeat) {
      before.shows.get(production)?.crew.get(client)?.heartbeat == heartbeat
    }
  }
}

// Returns an id that no other connection has had.
pub fn Broker.join(edit self, edit tx: Tx, production: Str, role: Role) -> ClientId fails Refusal {
  claim before Show.join(_, _, given) { given == role }
  claim if succeeds { stays_within_except(old self, self, production, result) }

  edit show = @shows.get_to_edit(production) else fail Refusal.no_such_production
  @clients_joined += 1
  client = ClientId(@clients_joined)
  show.join(client, role)
  @outboxes.put(client, Outbox {})
  @announce(edit tx, production)
  report = status.of(@shows.at(production), Clock.monotonic())
  @tell(edit tx, client, protocol.reply_lines(report, role))
  client
}

pub fn Broker.leave(edit self, edit tx: Tx, production: Str, client: ClientId) {
  claim role_in(self, production, client) is none
  claim stays_within_except(old self, self, production, client)

  @shows.at_to_edit(production).leave(client)
  @outboxes.remove(client)
  @announce(edit tx, production)
}

// Any whole line is a sign of life, even one that's refused. `parsed` is none for a bad command.
pub fn handle_line(production: Str, client: ClientId, parsed: Command?) {
  shared_state.change(Shared, (broker, tx) => broker.hear_from(edit tx, production, client))
  if parsed is some(command) {
    handle_command(production, client, command)
  } else {
    shared_state.change(Shared, (broker, tx) => broker.tell(edit tx, client, "ERR bad_command\n"))
  }
}

// Only a go has anything to wait for.
fn handle_command(production: Str, client: ClientId, command: Command) {
  if command is :go(cue) { return wait_and_go(production, client, cue) }
  shared_state.change(Shared, (broker, tx) => broker.run_now(edit tx, production, client, command))
}

// Starts a heartbeat's time again, unless it's already up.
pub fn Broker.hear_from(edit self, edit tx: Tx, production: Str, client: ClientId) {
  claim stays_within(old self, self, production)

  // With no heartbeat there's nothing to do, and an edit would copy the show.
  if @shows.at(production).crew.get(client)?.heartbeat is none { return }
  now = Clock.monotonic()
  @drop_silent_clients(edit tx, production, now)
  @shows.at_to_edit(production).hear_from(client, now)
}

// Runs any command but a go.
fn Broker.run_now(edit self, edit tx: Tx, production: Str, client: ClientId, command: Command) {
  proved require command is not :go(_)
  claim stays_within(old self, self, production)
  claim before Broker.run(_, _, _, sender, sent, _) { sender == client and sent == command }

  now = Clock.monotonic()
  @drop_silent_clients(edit tx, production, now)
  @run(edit tx, production, client, command, now)
}

// Carries out a command and answers it.
fn Broker.run(
  edit self,
  edit tx: Tx,
  production: Str,
  client: ClientId,
  command: Command,
  now: MonotonicTime,
) {
  proved require @shows.get(production) is some(show)
    and has_nobody_silent(show.crew, now)
    and if command is :go(_) and show.crew.get(client)?.role == :manager {
      has_nothing_due(show, now)
    }

  claim stays_within(old self, self, production)
  claim before commands.run(_, sender, sent, _) { sender == client and sent == command }

  edit show = @shows.at_to_edit(production)
  role = show.crew.get(client)?.role else return  // It has just been dropped.
  report = commands.run(edit show, client, command, now) catch refusal {
    return @tell(edit tx, client, protocol.refusal_line(refusal))
  }

  @announce(edit tx, production)
  @tell(edit tx, client, protocol.reply_lines(report, role))
}

// Tells a production's crew what has happened since the last call.
fn Broker.announce(edit self, edit tx: Tx, production: Str) {
  claim stays_within(old self, self, production)
  claim renews_no_heartbeat(old self, self, production)

  tx.wake_all(show_changed.derive_from_text(production))

  // Dropping a client makes events of its own, hence the loop.
  loop {
    invariant stays_within(old self, self, production)

    events = @shows.at_to_edit(production).take_events()
    if events.is_empty() { return }
    @deliver(edit tx, production, events)
  }
}

fn Broker.deliver(edit self, edit tx: Tx, production: Str, events: [Event]) {
  claim stays_within(old self, self, production)
  claim renews_no_heartbeat(old self, self, production)

  // Each member gets exactly the lines for their role, unless they're too far behind.
  claim every client: ClientId {
    if role_in(old self, production, client) is some(role)
        and protocol.event_lines(events, role) returns lines {
      has_been_told(old self, self, client, lines)
    }
  }

  crew = copy @shows.at(production).crew
  for client, member in crew {
    invariant stays_within(old self, self, production)
    invariant every other: ClientId {
      if _rest.has(other) {
        identical(@outboxes.get(other), (old @outboxes).get(other))
      } else if role_in(old self, production, other) is some(its_role)
          and protocol.event_lines(events, its_role) returns lines {
        has_been_told(old self, self, other, lines)
      }
    }

    if @is_slow(client) {
      @drop_client(edit tx, production, client, :too_slow)
    } else {
      @tell(edit tx, client, protocol.event_lines(events, member.role))
    }
  }
}

spec fn has_been_told(before: Broker, after: Broker, client: ClientId, lines: Str) -> Bool {
  was = before.outboxes.get(client) else return true
  was.is_dropped
    or was.text.size - was.longest_message > max_backlog
    or (after.outboxes.get(client) is some(now) and now.text.bytes == was.text.bytes + lines.bytes)
}

fn Broker.is_slow(self, client: ClientId) -> Bool { @outboxes.at(client).backlog() > max_backlog }

// This comes before each cue, which mustn't count the ready of an operator who won't be sent it.
fn Broker.drop_slow_clients(edit self, edit tx: Tx, production: Str) {
  claim stays_within(old self, self, production)
  claim renews_no_heartbeat(old self, self, production)

  slow_clients = @shows.at(production).crew.keys().filter(client => @is_slow(client))
  if slow_clients.is_empty() { return }
  for client in slow_clients {
    invariant stays_within(old self, self, production)

    @drop_client(edit tx, production, client, :too_slow)
  }

  @announce(edit tx, production)
}

// Drops a client whose lines are stuck behind a write to it, if it's ready for any cue.
pub fn Broker.drop_if_ready(edit self, edit tx: Tx, production: Str, client: ClientId) {
  claim stays_within(old self, self, production)

  if not @shows.at(production).standbys.any((_, standby) => standby.ready.has(client)) { return }
  @drop_client(edit tx, production, client, :too_slow)
  @announce(edit tx, production)
}

// The timer may be late, so this comes before each command and each cue too.
fn Broker.drop_silent_clients(edit self, edit tx: Tx, production: Str, now: MonotonicTime) {
  claim stays_within(old self, self, production)
  claim @shows.get(production) is some(show) and has_nobody_silent(show.crew, now)

  while clients.first_silent(@shows.at(production).crew, now) is some(client) {
    @drop_client(edit tx, production, client, :silent(now))
    @announce(edit tx, production)
  }
}

type DropReason = too_slow | silent(now: MonotonicTime)

// The client leaves the show now, and not when its task next runs, since that task may be stuck in
// a write. Its backlog is discarded, because a late go is worse than none.
fn Broker.drop_client(edit self, edit tx: Tx, production: Str, client: ClientId, why: DropReason) {
  // Nobody is dropped as silent before their time is up, or without a heartbeat.
  proved require if why is :silent(now) {
    @shows.get(production) is some(show) and is_silent(show.crew, client, now)
  }

  claim renews_no_heartbeat(old self, self, production)
  claim if role_in(old self, production, client) is not none {
    stays_within(old self, self, production)
  }

  claim every other: ClientId {
    other == client or identical(@outboxes.get(other), (old @outboxes).get(other))
  }

  @shows.at_to_edit(production).leave(client)
  text = match why {
    :too_slow => "BYE too_slow\n"
    :silent(_) => "BYE silent\n"
  }

  @outboxes.put(client, Outbox { text, is_dropped: true })
  tx.wake_all(client_notify(client))
}

// ## Timers

pub fn run_timers(production: Str) {
  tasks.all(() => run_countdowns(production), () => watch_heartbeats(production))
}

// Drops a production's clients as they fall silent, until it's canceled.
fn watch_heartbeats(production: Str) {
  while wait_for_deadline(production, show => clients.next_heartbeat_deadline(show.crew)) {
    shared_state.change(
      Shared,
      (broker, tx) => broker.drop_silent_clients(edit tx, production, Clock.monotonic()),
    )
  }
}

// Waits for a time that moves as the show changes. Returns false if the task is canceled.
fn wait_for_deadline(production: Str, deadline_in: pure fn(Show) -> MonotonicTime?) -> Bool {
  changed = show_changed.derive_from_text(production)

  // The sleep lets clients be served between the cues of a chain that has no delays.
  while tasks.sleep(0ms) is :woke {
    due = shared_state.read(Shared, broker => deadline_in(broker.shows.at(production)))
    timeout = if due is some(time) { time - Clock.monotonic() } else { forever }
    has_moved = changed.wait_until(
      timeout,
      () => shared_state.read(Shared, broker => deadline_in(broker.shows.at(production))) != due,
    )

    if not has_moved { return not tasks.is_canceled() }
  }

  false
}

// ## Outboxes

pub fn Broker.tell(edit self, edit tx: Tx, client: ClientId, lines: Str) {
  claim every other: ClientId {
    other == client or identical(@outboxes.get(other), (old @outboxes).get(other))
  }

  claim if (old @outboxes).get(client) is some(before) and not before.is_dropped {
    @outboxes.get(client) is some(after)
      and after.text.bytes == before.text.bytes + lines.bytes
      and not after.is_dropped
  }

  if lines.is_empty() or @outboxes.at(client).is_dropped { return }
  edit outbox = @outboxes.at_to_edit(client)
  outbox.text.add(lines)
  outbox.longest_message = max(outbox.longest_message, lines.size)
  tx.wake_all(client_notify(client))
}

// Wakes a client's task, when it has something to send or a roll call to answer, or is dropped.
pub fn client_notify(client: ClientId) -> tasks.Notify { client_needed.derive(Int(client)) }

pub fn Broker.has_output(self, client: ClientId) -> Bool { @outboxes.at(client).text != "" }

pub fn Broker.is_dropped(self, client: ClientId) -> Bool { @outboxes.at(client).is_dropped }

pub fn Broker.take_outbox(edit self, client: ClientId) -> Outbox {
  replace(edit @outboxes.at_to_edit(client), Outbox {})
}
