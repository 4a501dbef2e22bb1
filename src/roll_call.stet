// Connections take turns a line at a time, so a cue could overtake an unready or a pause that has
// arrived on another one. A roll call makes the cue wait until they've caught up. Only a
// connection's own task can tell when it has, and it never takes long to answer or be excused.
import tasks
import ./broker
import ./clients { ClientId }
import ./commands { Command }

// How much of one client's burst a cue waits for.
const max_burst_lines = 250
const max_burst_time = 100ms

const max_delay_before_repeat = 10ms
const answered = tasks.Notify.new()

pub type Standing =
  | caught_up  // Every whole line that has arrived has been carried out.
  | behind
  | excused  // No cue may wait for it, as it's flooding, stuck in a write or in a go of its own.

// Roll calls are numbered from 1.
data Entry { last_answered: Int = 0, is_asked: Bool = false, is_excused: Bool = false }

pub type Roll { calls_made: Int = 0, entries: Map<ClientId, Entry> = Map() }

pub shared port RollCall = Roll { enter, leave, report, is_asked, begin, ask }

default RollCall = Roll {}

pub fn Roll.enter(edit self, client: ClientId) { @entries[client] = Entry {} }

pub fn Roll.leave(edit self, client: ClientId) {
  @entries.swap_remove(client)
  answered.wake_all()
}

// An excuse lasts until the client's next report.
pub fn Roll.report(edit self, client: ClientId, standing: Standing) {
  edit entry = @entries.get(client) else return
  entry.is_excused = standing is :excused
  if standing is :behind { return }
  if standing is :caught_up { entry.last_answered = @calls_made }
  if replace(edit entry.is_asked, false) { answered.wake_all() }
}

pub fn Roll.is_asked(self, client: ClientId) -> Bool { @entries.get(client)?.is_asked == true }

pub fn Roll.begin(edit self) -> Int {
  @calls_made += 1
  @calls_made
}

// Wakes those of the clients who have yet to answer this roll call, and returns whether there are
// any. One who is excused isn't asked.
pub fn Roll.ask(edit self, clients: [ClientId], number: Int) -> Bool {
  var is_waiting = false
  for client in clients {
    edit entry = @entries.get(client) else continue
    if entry.is_excused or entry.last_answered >= number { continue }
    is_waiting = true
    if not replace(edit entry.is_asked, true) { broker.client_notify(client).wake_all() }
  }

  is_waiting
}

// Waits until everyone who could stop one of the production's cues has caught up or is excused.
// Returns false if the task is canceled.
pub fn wait_for_crew(production: Str) -> Bool {
  started = Clock.monotonic()
  if not call_roll(production) { return false }

  // If that was slow, as when the broker stalled partway, the first answers are out of date.
  Clock.monotonic() - started <= max_delay_before_repeat or call_roll(production)
}

fn call_roll(production: Str) -> Bool {
  number = RollCall.begin()

  // The list is made afresh, since an operator may become ready meanwhile, with an unready to come.
  while RollCall.ask(broker.possible_objectors(production), number) {
    if answered.wait() is not :woke { return false }
  }

  true
}

// ## Floods

// What a client has sent since it was last caught up. `time` is what its own commands and the
// writes to it have taken, so a broker that's stalled or busy with others doesn't use it up.
pub type Burst { is_behind: Bool = false, lines: Int = 0, time: Duration = 0ms }

pub fn Burst.new() -> Burst { Burst {} }

// Tells the roll call how the client stands. Catching up ends the burst, and a flood is excused.
pub fn Burst.report(edit self, client: ClientId, is_behind: Bool) {
  if is_behind {
    @is_behind = true
    RollCall.report(client, if @is_flood() { :excused } else { :behind })
  } else {
    self = Burst {}
    RollCall.report(client, :caught_up)
  }
}

fn Burst.is_flood(self) -> Bool { @lines >= max_burst_lines or @time >= max_burst_time }

// Every line counts, but not the time of a go or a heartbeat. A go's is spent waiting for others,
// and in the largest show, heartbeats alone would use it up ahead of an unready.
pub fn Burst.add_line(edit self, command: Command?, time: Duration) {
  @lines += 1
  if command is not some(:go(_) | :heartbeat(_)) { @time += time }
}

// A write only counts if it kept a line waiting from its start.
pub fn Burst.add_write(edit self, time: Duration) {
  if @is_behind { @time += time }
}
