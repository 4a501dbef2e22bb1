// One production as it runs, and its rules. Nothing here waits or knows about the network.
import ./events { Call, Event, Role }
import ./sheet { Cue, Sheet, Word }

pub type ClientId = distinct Int

pub type Refusal =
  | no_such_production
  | no_such_department
  | no_such_cue
  | not_allowed
  | already_on_standby
  | not_on_standby

// A cue that's pending: its departments have been warned, and it has yet to go.
pub data Standby { cue: Frozen<Cue>, call: Call }

pub type Show {
  pub readonly sheet: Frozen<Sheet>,
  pub readonly crew: Map<ClientId, Role> = Map(),     // Everyone who is connected now.
  pub readonly standbys: Map<Word, Standby> = Map(),  // By cue, and oldest first.
  calls_made: Int = 0,
  events: List<Event> = [],  // What the crew has yet to be told.
}

pub fn Show.new(take sheet: Sheet) -> Show { Show { sheet: Frozen.of(sheet) } }

pub fn Show.take_events(edit self) -> List<Event> { replace(edit @events, []) }

// ## The crew

pub fn Show.join(edit self, client: ClientId, role: Role) fails Refusal {
  require not @crew.has(client)

  if role is :operator(department) and not @sheet.departments.has(department) {
    fail Refusal.no_such_department
  }

  @crew[client] = role
}

pub fn Show.leave(edit self, client: ClientId) { @crew.swap_remove(client) }

// ## Calling cues

pub fn Show.stand_by(edit self, name: Word) fails Refusal {
  cue = @sheet.cues.get(name) else fail Refusal.no_such_cue
  if @standbys.has(name) { fail Refusal.already_on_standby }
  @calls_made += 1
  call = Call(@calls_made)
  @standbys[name] = Standby { cue, call }
  @events.push(:standby(cue, call))
}

pub fn Show.go(edit self, name: Word) fails Refusal {
  cue = @pending(name).cue
  @standbys.retain((other, _) => other != name)
  @events.push(:go(cue))
}

pub fn Show.cancel(edit self, name: Word) fails Refusal {
  cue = @pending(name).cue
  @standbys.retain((other, _) => other != name)
  @events.push(:cancel(cue))
}

fn Show.pending(self, name: Word) -> read Standby fails Refusal {
  @standbys.get(name)
    else fail if @sheet.cues.has(name) { Refusal.not_on_standby } else { Refusal.no_such_cue }
}
