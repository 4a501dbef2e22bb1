// One production as it runs, and its rules. Nothing here waits or knows about the network. This
// file has the rules that every change keeps, and the crew and the calling of cues. The rest of the
// changes are in src/show/.
import ./clients { Client, ClientId, Crew, Heartbeat, has_nobody_silent, heartbeat_of, is_silent }
import ./endings { Endings }
import ./events { Call, Event, Role }
import ./in_place { InPlace, has_played, put_in_place }
import ./pending { Standby, Timing, Turn, time_left }
import ./sheet { Cue, Sheet, Word, has_place, is_right_before }

part show/countdowns, show/jumps, show/pauses, show/readiness

pub type Refusal =
  | no_such_production
  | no_such_department
  | no_such_scene
  | no_such_cue
  | not_allowed
  | already_on_standby
  | not_on_standby
  | not_your_cue
  | stale_call
  | not_ready
  | paused
  | not_paused

pub type Show {
  pub readonly sheet: Frozen<Sheet>,
  pub readonly crew: Crew = Map(),                    // Everyone who is connected now.
  pub readonly standbys: Map<Word, Standby> = Map(),  // By cue, and oldest first.

  // What each department has been told to put in place. It starts empty, because a broker that's
  // restarted in the middle of a show mustn't pass off the opening settings as current.
  pub readonly settings: InPlace = Map(),

  pub readonly pauses: Pauses = Pauses {},
  calls_made: Int = 0,
  endings: Endings,

  pub readonly events: List<Event> = [],  // What the crew has yet to be told.
}
  // A pending cue is the sheet's own, so it can't lose a department or its need for confirmation.
  claim every name, standby in @standbys {
    standby.cue.name == name and @sheet.cues.get(name) is some(cue) and identical(cue, standby.cue)
  }

  // So is the cue in a signal, whose departments decide who hears it.
  claim every event in @events {
    if event is :standby(cue, _) | :go(cue) | :cancel(cue) | :follow(cue, _) | :held(cue) {
      identical(@sheet.cues.get(cue.name), some(cue))
    }
  }

  // The sheet never changes, and an event is never lost or altered while it waits to be sent.
  claim every method { identical(@sheet, old @sheet) }
  claim every method except [take_events] {
    (old @events).size <= @events.size
      and every at, event in old @events { identical(@events[at], event) }
  }

  // **Confirmation.** Whatever makes a cue go, it was on standby, with any confirmation it needs.
  claim every method {
    every at in (old @events).size..@events.size {
      if @events[at] is :go(cue) { is_cleared(old self, cue) }
    }
  }

  // Only the manager or a countdown makes a cue go, so a late ready or a jump never does.
  claim every method except [go, end_countdown] {
    every at in (old @events).size..@events.size { @events[at] is not :go(_) }
  }

  // **Once for each standby.** A go or a cancel uses the standby up, and one change has one go at
  // most.
  claim every method {
    every at in (old @events).size..@events.size {
      if @events[at] is :go(cue) | :cancel(cue) { not @standbys.has(cue.name) }
    }
  }

  claim every method {
    every at in (old @events).size + 1..@events.size { @events[at] is not :go(_) }
  }

  // **Call numbers.** Each standby's number is higher than that of any before it.
  claim every _, standby in @standbys { Int(standby.call) <= @calls_made }
  claim every method { has_only_new_calls(old self, self) }

  // A cue only gets on standby, or gets another number, by a signal that gives that number.
  claim every method {
    every name, standby in @standbys {
      has_call(old self, name, standby.call) or any at in (old @events).size..@events.size {
        @events[at] is :standby(cue, call) and cue.name == name and call == standby.call
      }
    }
  }

  // And a standby only ends with a go or a cancel, so nobody is left waiting for a forgotten cue.
  claim every method {
    every name, _ in old @standbys {
      @standbys.has(name) or any at in (old @events).size..@events.size {
        @events[at] is :go(cue) | :cancel(cue) and cue.name == name
      }
    }
  }

  // **Countdowns.** Only a go starts a countdown, and only that or a resume moves its end.
  claim every method except [go, end_countdown, start_follow_ons, start_countdown, resume] {
    every name, _ in @standbys { due_time(self, name) == due_time(old self, name) }
  }

  // **Pausing.** While the show is paused, no cue goes, and none becomes held.
  claim every method {
    if (old @pauses).since is not none {
      every at in (old @events).size..@events.size { @events[at] is not :go(_) }
        and every name, standby in @standbys {
          if standby.timing is :held { (old @standbys).get(name)?.timing == :held }
        }
    }
  }

  // Nothing but a pause or a resume starts one or ends it, or tells the crew so.
  claim every method except [pause, resume] {
    @pauses == old @pauses
      and every at in (old @events).size..@events.size { @events[at] is not :paused | :resumed }
  }

  // **Settings.** Only a go or a jump changes what's in place.
  claim every method except [go, end_countdown, jump] { identical(@settings, old @settings) }

  // **Disconnecting.** Only someone who's connected can be ready.
  claim every _, standby in @standbys {
    every client in standby.ready { @crew.has(client) }
  }

  // **Answering.** Only an operator of one of the cue's own departments can be ready for it.
  claim every _, standby in @standbys {
    every client in standby.ready {
      @crew.get(client)?.role is some(:operator(department)) and standby.cue.changes.has(department)
    }
  }

  // Nobody's role changes while they're connected.
  claim every method except [join, leave] {
    every client: ClientId { @crew.get(client)?.role == (old @crew).get(client)?.role }
  }

  // Only answering makes someone ready, so a ready never comes back, or carries over to a new call.
  claim every method except [mark_ready] {
    every name, standby in @standbys {
      every client in standby.ready { is_ready(old self, name, standby.call, client) }
    }
  }

  // **Short readies.** Every cue, client and standby has a place in the count of endings.
  claim @endings.latest.size == @sheet.cues.size
  claim every ending in @endings.latest { ending <= @endings.count }
  claim every _, client in @crew { client.endings_passed <= @endings.count }
  claim every name, standby in @standbys {
    latest_ending(self, name) <= standby.endings_before <= @endings.count
  }

  // However a call ends, everyone who's connected may still be answering it, and no number that
  // they could have read by then shows otherwise.
  claim every method {
    every name, standby in old @standbys {
      has_call(self, name, standby.call)
        or every client, _ in @crew { needs_newer_call(self, client, name, old @calls_made) }
    }
  }

  // That lasts until they leave, or answer with a newer number.
  claim every method except [mark_ready] {
    every client, _ in @crew { still_needs_newer_calls(old self, self, client, none) }
  }

  // Nothing else stands in the way of a short ready.
  claim every method {
    every client, _ in @crew {
      every name: Word {
        if may_mean_ended_call(self, client, name) {
          (old @crew).has(client)
            and (may_mean_ended_call(old self, client, name)
              or ((old @standbys).get(name) is some(standby)
                and not has_call(self, name, standby.call)))
        }
      }
    }
  }

  // **Heartbeats.** Only a client's own lines change its heartbeat, until it leaves.
  claim every method except [set_heartbeat, hear_from, leave] {
    every client: ClientId {
      heartbeat_of(@crew, client) == heartbeat_of(old @crew, client)
    }
  }

// The cue is on standby, with any confirmation that it needs.
pub spec fn is_cleared(show: Show, cue: Cue) -> Bool {
  standby = show.standbys.get(cue.name) else return false
  if not identical(standby.cue, Frozen.of(cue)) { return false }
  not cue.needs_confirmation or every department, _ in cue.changes {
    any client in standby.ready { show.crew.get(client)?.role == :operator(department) }
  }
}

spec fn has_only_new_calls(before: Show, after: Show) -> Bool {
  before.calls_made <= after.calls_made and every at in before.events.size..after.events.size {
    if after.events[at] is :standby(_, call) {
      before.calls_made < Int(call) <= after.calls_made
        and every earlier in before.events.size..at {
          if after.events[earlier] is :standby(_, other) { Int(other) < Int(call) }
        }
    }
  }
}

spec fn has_call(show: Show, name: Word, call: Call) -> Bool {
  show.standbys.get(name) is some(standby) and standby.call == call
}

pub spec fn is_ready(show: Show, name: Word, call: Call, client: ClientId) -> Bool {
  show.standbys.get(name) is some(standby) and standby.call == call and standby.ready.has(client)
}

// Everyone but this client is in the crew just as before, and is ready for the same standbys.
pub spec fn leaves_others_alone(before: Show, after: Show, client: ClientId) -> Bool {
  every other: ClientId {
    if other != client {
      after.crew.get(other) == before.crew.get(other) and every name: Word {
        after.standbys.get(name)?.ready.has(other) == before.standbys.get(name)?.ready.has(other)
      }
    }
  }
}

pub fn Show.new(take sheet: Sheet) -> Show {
  claim identical(result.sheet, Frozen.of(sheet))
  claim result.standbys.is_empty() and result.settings.is_empty() and result.events.is_empty()

  Show { endings: Endings(sheet), sheet: Frozen.of(sheet) }
}

pub fn Show.take_events(edit self) -> List<Event> {
  claim identical(result, old @events) and @events.is_empty()

  replace(edit @events, [])
}

// ## The crew

pub fn Show.join(edit self, client: ClientId, role: Role) fails Refusal {
  require not @crew.has(client)
  claim if succeeds { @crew.get(client)?.role == role }
  claim leaves_others_alone(old self, self, client)

  if role is :operator(department) and not @sheet.departments.has(department) {
    fail Refusal.no_such_department
  }

  @crew[client] = Frozen.of(Client { role, endings_passed: @endings.count })
  if role is :operator(_) { @events.push(clients.headcount(@crew, @sheet)) }
}

pub fn Show.leave(edit self, client: ClientId) {
  claim not @crew.has(client)
  claim leaves_others_alone(old self, self, client)

  for _, edit standby in @standbys {
    if standby.ready.swap_remove(client) { @events.push(standby.readiness(@crew)) }
  }

  if @crew.swap_remove(client) is some(Client { role: :operator(_), .. }) {
    @events.push(clients.headcount(@crew, @sheet))
  }
}

pub fn Show.set_heartbeat(edit self, client: ClientId, limit: Duration, now: MonotonicTime) {
  proved require @crew.has(client), not is_silent(@crew, client, now)

  @crew[client].edit_value(sender => sender.heartbeat = Heartbeat { limit, last_heard: now })
}

// Starts the client's time again, if it has a heartbeat.
pub fn Show.hear_from(edit self, client: ClientId, now: MonotonicTime) {
  proved require not is_silent(@crew, client, now)
  claim leaves_others_alone(old self, self, client)
  claim match heartbeat_of(old @crew, client) {
    some(before) => heartbeat_of(@crew, client)
      == Heartbeat { limit: before.limit, last_heard: now }
    none => heartbeat_of(@crew, client) is none
  }

  Heartbeat { limit, .. } = @crew.get(client)?.heartbeat else return
  @crew[client].edit_value(sender => sender.heartbeat = Heartbeat { limit, last_heard: now })
}

// ## Calling cues

pub fn Show.stand_by(edit self, name: Word) fails Refusal {
  claim succeeds == (@sheet.cues.has(name) and not (old @standbys).has(name))
  claim if succeeds { @standbys.has(name) }

  if not @sheet.cues.has(name) { fail Refusal.no_such_cue }
  if @standbys.has(name) { fail Refusal.already_on_standby }
  @warn(name)
}

fn Show.warn(edit self, name: Word) {
  proved require not @standbys.has(name)

  cue = @sheet.cues[name]
  @calls_made += 1
  call = Call(@calls_made)
  @standbys[name] = Standby { cue, call, endings_before: @endings.count }
  @events.push(:standby(cue, call))
}

pub fn Show.go(edit self, name: Word, now: MonotonicTime) fails Refusal {
  // No cue goes on the ready of a console that has fallen silent.
  proved require has_nobody_silent(@crew, now)

  // A cue that's cleared to go is never refused, unless the show is paused.
  claim succeeds
    == ((old @pauses).since is none
      and (old @standbys).get(name) is some(standby)
      and is_cleared(old self, standby.cue))
  claim if fails { identical(self, old self) }
  claim every at in (old @events).size..@events.size {
    if @events[at] is :go(cue) { cue.name == name }
  }

  claim if succeeds {
    @events.get((old @events).size) is some(:go(cue)) and cue.name == name
  }

  claim if succeeds {
    has_started_countdowns(old self, self, @sheet.cues[name], now)
  }

  claim if succeeds { has_played(old @settings, @settings, @sheet.cues[name]) }

  if @is_paused() { fail Refusal.paused }
  standby = @pending(name)
  if not standby.may_go(@crew) { fail Refusal.not_ready }
  cue = standby.cue
  turn = standby.turn_at(now)
  end_standby(edit self, name, :go(cue))
  put_in_place(edit @settings, cue)
  @start_follow_ons(cue, turn, now)
}

pub fn Show.cancel(edit self, name: Word) fails Refusal {
  claim succeeds == (old @standbys).has(name)
  claim if fails { identical(self, old self) }
  claim if succeeds {
    @events.get((old @events).size) is some(:cancel(cue)) and cue.name == name
  }

  cue = @pending(name).cue
  end_standby(edit self, name, :cancel(cue))
}

// The step that a go and a cancel share. It isn't a method, so that the claim about which methods
// may signal a go needs no exception for it.
fn end_standby(edit show: Show, name: Word, take signal: Event) {
  proved require signal is :go(cue) | :cancel(cue)
    and show.standbys.get(name) is some(standby)
    and identical(standby.cue, cue)

  show.standbys.retain((other, _) => other != name)
  show.endings.record(show.sheet.position_of(name))
  show.events.push(signal)
}

pub fn Show.call_of(self, name: Word) -> Call? { @standbys.get(name)?.call }

fn Show.pending(self, name: Word) -> read Standby fails Refusal {
  @standbys.get(name)
    else fail if @sheet.cues.has(name) { Refusal.not_on_standby } else { Refusal.no_such_cue }
}
