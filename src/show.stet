// One production as it runs, and its rules. Nothing here waits or knows about the network.
import ./clients { Client, ClientId, Crew, Heartbeat, has_nobody_silent, heartbeat_of, is_silent }
import ./endings { Endings }
import ./events { Call, Event, Role }
import ./in_place { InPlace, has_played, put_in_place }
import ./pending { Standby, Timing, Turn, time_left }
import ./sheet { Cue, Sheet, Word, has_place, is_right_before }

pub type Refusal =
  | no_such_production
  | no_such_department
  | no_such_scene
  | no_such_cue
  | not_allowed
  | already_on_standby
  | not_on_standby
  | not_your_cue
  | stale_call
  | not_ready
  | paused
  | not_paused

pub data Pauses {
  // When the current one began, if the show is paused. Its countdowns stand as they did then.
  since: MonotonicTime? = none,

  // How many have begun. This shows a waiting go that there's been one, even after it has ended.
  count: Int = 0,
}

pub type Show {
  pub readonly sheet: Frozen<Sheet>,
  pub readonly crew: Crew = Map(),                    // Everyone who is connected now.
  pub readonly standbys: Map<Word, Standby> = Map(),  // By cue, and oldest first.

  // What each department has been told to put in place. It starts empty, because a broker that's
  // restarted in the middle of a show mustn't pass off the opening settings as current.
  pub readonly settings: InPlace = Map(),

  pub readonly pauses: Pauses = Pauses {},
  calls_made: Int = 0,
  endings: Endings,

  pub readonly events: List<Event> = [],  // What the crew has yet to be told.
}
  // A pending cue is the sheet's own, so it can't lose a department or its need for confirmation.
  claim every name, standby in @standbys {
    standby.cue.name == name and @sheet.cues.get(name) is some(cue) and identical(cue, standby.cue)
  }

  // So is the cue in a signal, whose departments decide who hears it.
  claim every event in @events {
    if event is :standby(cue, _) | :go(cue) | :cancel(cue) | :follow(cue, _) | :held(cue) {
      identical(@sheet.cues.get(cue.name), some(cue))
    }
  }

  // The sheet never changes, and an event is never lost or altered while it waits to be sent.
  claim every method { identical(@sheet, old @sheet) }
  claim every method except [take_events] {
    (old @events).size <= @events.size
      and every at, event in old @events { identical(@events[at], event) }
  }

  // **Confirmation.** Whatever makes a cue go, it was on standby, with any confirmation it needs.
  claim every method {
    every at in (old @events).size..@events.size {
      if @events[at] is :go(cue) { is_cleared(old self, cue) }
    }
  }

  // Only the manager or a countdown makes a cue go, so a late ready or a jump never does.
  claim every method except [go, end_countdown] {
    every at in (old @events).size..@events.size { @events[at] is not :go(_) }
  }

  // **Once for each standby.** A go or a cancel uses the standby up, and one change has one go at
  // most.
  claim every method {
    every at in (old @events).size..@events.size {
      if @events[at] is :go(cue) | :cancel(cue) { not @standbys.has(cue.name) }
    }
  }

  claim every method {
    every at in (old @events).size + 1..@events.size { @events[at] is not :go(_) }
  }

  // **Call numbers.** Each standby's number is higher than that of any before it.
  claim every _, standby in @standbys { Int(standby.call) <= @calls_made }
  claim every method { has_only_new_calls(old self, self) }

  // A cue only gets on standby, or gets another number, by a signal that gives that number.
  claim every method {
    every name, standby in @standbys {
      has_call(old self, name, standby.call) or any at in (old @events).size..@events.size {
        @events[at] is :standby(cue, call) and cue.name == name and call == standby.call
      }
    }
  }

  // And a standby only ends with a go or a cancel, so nobody is left waiting for a forgotten cue.
  claim every method {
    every name, _ in old @standbys {
      @standbys.has(name) or any at in (old @events).size..@events.size {
        @events[at] is :go(cue) | :cancel(cue) and cue.name == name
      }
    }
  }

  // **Countdowns.** Only a go starts a countdown, and only that or a resume moves its end.
  claim every method except [go, end_countdown, start_follow_ons, start_countdown, resume] {
    every name, _ in @standbys { due_time(self, name) == due_time(old self, name) }
  }

  // **Pausing.** While the show is paused, no cue goes, and none becomes held.
  claim every method {
    if (old @pauses).since is not none {
      every at in (old @events).size..@events.size { @events[at] is not :go(_) }
        and every name, standby in @standbys {
          if standby.timing is :held { (old @standbys).get(name)?.timing == :held }
        }
    }
  }

  // Nothing but a pause or a resume starts one or ends it, or tells the crew so.
  claim every method except [pause, resume] {
    @pauses == old @pauses
      and every at in (old @events).size..@events.size { @events[at] is not :paused | :resumed }
  }

  // **Settings.** Only a go or a jump changes what's in place.
  claim every method except [go, end_countdown, jump] { identical(@settings, old @settings) }

  // **Disconnecting.** Only someone who's connected can be ready.
  claim every _, standby in @standbys {
    every client in standby.ready { @crew.has(client) }
  }

  // **Answering.** Only an operator of one of the cue's own departments can be ready for it.
  claim every _, standby in @standbys {
    every client in standby.ready {
      @crew.get(client)?.role is some(:operator(department)) and standby.cue.changes.has(department)
    }
  }

  // Nobody's role changes while they're connected.
  claim every method except [join, leave] {
    every client: ClientId { @crew.get(client)?.role == (old @crew).get(client)?.role }
  }

  // Only answering makes someone ready, so a ready never comes back, or carries over to a new call.
  claim every method except [mark_ready] {
    every name, standby in @standbys {
      every client in standby.ready { is_ready(old self, name, standby.call, client) }
    }
  }

  // **Short readies.** Every cue and every client has a place in the count of endings.
  claim @endings.latest.size == @sheet.cues.size
  claim every ending in @endings.latest { ending <= @endings.count }
  claim every _, client in @crew { client.endings_passed <= @endings.count }
  claim every name, standby in @standbys {
    latest_ending(self, name) <= standby.endings_before <= @endings.count
  }

  // However a call ends, everyone who's connected may still be answering it, and no number that
  // they could have read by then shows otherwise.
  claim every method {
    every name, standby in old @standbys {
      has_call(self, name, standby.call)
        or every client, _ in @crew { needs_newer_call(self, client, name, old @calls_made) }
    }
  }

  // That lasts until they leave, or answer with a newer number.
  claim every method except [mark_ready] {
    every client, _ in @crew { still_needs_newer_calls(old self, self, client, none) }
  }

  // Nothing else stands in the way of a short ready.
  claim every method {
    every client, _ in @crew {
      every name: Word {
        if may_mean_ended_call(self, client, name) {
          (old @crew).has(client)
            and (may_mean_ended_call(old self, client, name)
              or ((old @standbys).get(name) is some(standby)
                and not has_call(self, name, standby.call)))
        }
      }
    }
  }

  // **Heartbeats.** Only a client's own lines change its heartbeat, until it leaves.
  claim every method except [set_heartbeat, hear_from, leave] {
    every client: ClientId {
      heartbeat_of(@crew, client) == heartbeat_of(old @crew, client)
    }
  }

pub spec fn is_cleared(show: Show, cue: Cue) -> Bool {
  standby = show.standbys.get(cue.name) else return false
  if not identical(standby.cue, Frozen.of(cue)) { return false }
  not cue.needs_confirmation or every department, _ in cue.changes {
    any client in standby.ready { show.crew.get(client)?.role == :operator(department) }
  }
}

spec fn has_only_new_calls(before: Show, after: Show) -> Bool {
  before.calls_made <= after.calls_made and every at in before.events.size..after.events.size {
    if after.events[at] is :standby(_, call) {
      before.calls_made < Int(call) <= after.calls_made
        and every earlier in before.events.size..at {
          if after.events[earlier] is :standby(_, other) { Int(other) < Int(call) }
        }
    }
  }
}

spec fn has_call(show: Show, name: Word, call: Call) -> Bool {
  show.standbys.get(name) is some(standby) and standby.call == call
}

pub spec fn is_ready(show: Show, name: Word, call: Call, client: ClientId) -> Bool {
  show.standbys.get(name) is some(standby) and standby.call == call and standby.ready.has(client)
}

spec fn latest_ending(show: Show, name: Word) -> Int {
  position = show.sheet.cues.position(name) else return 0
  show.endings.latest.get(position) else 0
}

// A short ready from this client could be for a call of this cue that has ended.
pub spec fn may_mean_ended_call(show: Show, client: ClientId, name: Word) -> Bool {
  show.sheet.cues.has(name)
    and show.crew.get(client)?.endings_passed is some(passed)
    and passed < latest_ending(show, name)
}

// So it could, and still would after the client had answered any call up to `last_call`.
spec fn needs_newer_call(show: Show, client: ClientId, name: Word, last_call: Int) -> Bool {
  may_mean_ended_call(show, client, name)
    and last_call <= show.calls_made
    and every _, standby in show.standbys {
      if Int(standby.call) <= last_call { standby.endings_before < latest_ending(show, name) }
    }
}

// The client needs each newer call that they did before, unless `typed` is one.
spec fn still_needs_newer_calls(before: Show, after: Show, client: ClientId, typed: Call?) -> Bool {
  every name: Word {
    every last_call: Int {
      if before.crew.has(client) and needs_newer_call(before, client, name, last_call) {
        needs_newer_call(after, client, name, last_call)
          or (typed is some(call) and Int(call) > last_call)
      }
    }
  }
}

// Everyone but this client is in the crew just as before, and is ready for the same standbys.
pub spec fn leaves_others_alone(before: Show, after: Show, client: ClientId) -> Bool {
  every other: ClientId {
    if other != client {
      after.crew.get(other) == before.crew.get(other) and every name: Word {
        after.standbys.get(name)?.ready.has(other) == before.standbys.get(name)?.ready.has(other)
      }
    }
  }
}

pub fn Show.new(take sheet: Sheet) -> Show {
  claim identical(result.sheet, Frozen.of(sheet))
  claim result.standbys.is_empty() and result.settings.is_empty() and result.events.is_empty()

  Show { endings: Endings(sheet), sheet: Frozen.of(sheet) }
}

pub fn Show.take_events(edit self) -> List<Event> {
  claim identical(result, old @events) and @events.is_empty()

  replace(edit @events, [])
}

// ## The crew

pub fn Show.join(edit self, client: ClientId, role: Role) fails Refusal {
  require not @crew.has(client)
  claim if succeeds { @crew.get(client)?.role == role }
  claim leaves_others_alone(old self, self, client)

  if role is :operator(department) and not @sheet.departments.has(department) {
    fail Refusal.no_such_department
  }

  @crew[client] = Client { role, endings_passed: @endings.count }
  if role is :operator(_) { @events.push(clients.headcount(@crew, @sheet)) }
}

pub fn Show.leave(edit self, client: ClientId) {
  claim not @crew.has(client)
  claim leaves_others_alone(old self, self, client)

  for _, edit standby in @standbys {
    if standby.ready.swap_remove(client) { @events.push(standby.readiness(@crew)) }
  }

  if @crew.swap_remove(client) is some(Client { role: :operator(_), .. }) {
    @events.push(clients.headcount(@crew, @sheet))
  }
}

pub fn Show.set_heartbeat(edit self, client: ClientId, limit: Duration, now: MonotonicTime) {
  proved require @crew.has(client), not is_silent(@crew, client, now)

  @crew[client].heartbeat = Heartbeat { limit, last_heard: now }
}

// Starts the client's time again, if it has a heartbeat.
pub fn Show.hear_from(edit self, client: ClientId, now: MonotonicTime) {
  proved require not is_silent(@crew, client, now)
  claim leaves_others_alone(old self, self, client)
  claim match heartbeat_of(old @crew, client) {
    some(before) => heartbeat_of(@crew, client)
      == Heartbeat { limit: before.limit, last_heard: now }
    none => heartbeat_of(@crew, client) is none
  }

  edit sender = @crew.get(client) else return
  if edit sender.heartbeat is some(heartbeat) { heartbeat.last_heard = now }
}

// ## Readiness

pub fn Show.mark_ready(edit self, client: ClientId, name: Word, call: Call?) fails Refusal {
  // Only this client becomes ready, and only for the cue and any call that it names.
  claim every other_name, standby in @standbys {
    every other in standby.ready {
      is_ready(old self, other_name, standby.call, other)
        or (other == client and other_name == name and (call is none or call == standby.call))
    }
  }

  claim if succeeds {
    @standbys.get(name) is some(standby) and is_ready(self, name, call else standby.call, client)
  }

  // A short ready never counts if it could be for a call that has ended.
  claim if call is none and may_mean_ended_call(old self, client, name) { fails }
  claim if succeeds { not may_mean_ended_call(self, client, name) }
  claim every other, _ in @crew {
    still_needs_newer_calls(old self, self, other, if other == client { call } else { none })
  }

  current = @pending_for(client, name).call
  is_stale = match call {
    some(named) => named != current

    // It may have been sent before that ending, and been on its way ever since.
    none => @endings.latest[@sheet.position_of(name)] > @crew[client].endings_passed
  }

  if is_stale { fail Refusal.stale_call }
  edit standby = @standbys[name]

  // Signals arrive in order, so whoever has read this number has been told of the earlier endings.
  if call is not none {
    @crew[client].endings_passed = max(@crew[client].endings_passed, standby.endings_before)
  }

  if standby.ready.add(client) { @events.push(standby.readiness(@crew)) }
}

// This takes no call number, since withdrawing is always safe.
pub fn Show.withdraw_ready(edit self, client: ClientId, name: Word) fails Refusal {
  claim if succeeds {
    @standbys.has(name) and not @standbys[name].ready.has(client)
  }

  _ = @pending_for(client, name)
  edit standby = @standbys[name]
  if standby.ready.swap_remove(client) { @events.push(standby.readiness(@crew)) }
}

// The clients whose next line could stop a cue, who are the managers and whoever is ready for one.
pub fn Show.possible_objectors(self) -> List<ClientId> {
  claim every id, client in @crew {
    if client.role is :manager { result.has(id) }
  }

  claim every _, standby in @standbys {
    every client in standby.ready { result.has(client) }
  }

  var ready = Set<ClientId>()
  for _, standby in @standbys {
    invariant every name, seen in @standbys {
      _rest.has(name) or every client in seen.ready { ready.has(client) }
    }

    ready.add_all(standby.ready)
  }

  @crew.keys().filter(client => @crew[client].role is :manager or ready.has(client))
}

// Finds a standby that this client may answer.
fn Show.pending_for(self, client: ClientId, name: Word) -> read Standby fails Refusal {
  standby = @pending(name)
  some(:operator(department)) = @crew.get(client)?.role else fail Refusal.not_allowed
  if not standby.cue.changes.has(department) { fail Refusal.not_your_cue }
  standby
}

// ## Calling cues

pub fn Show.stand_by(edit self, name: Word) fails Refusal {
  claim succeeds == (@sheet.cues.has(name) and not (old @standbys).has(name))
  claim if succeeds { @standbys.has(name) }

  if not @sheet.cues.has(name) { fail Refusal.no_such_cue }
  if @standbys.has(name) { fail Refusal.already_on_standby }
  @warn(name)
}

fn Show.warn(edit self, name: Word) {
  proved require not @standbys.has(name)

  cue = @sheet.cues[name]
  @calls_made += 1
  call = Call(@calls_made)
  @standbys[name] = Standby { cue, call, endings_before: @endings.count }
  @events.push(:standby(cue, call))
}

pub fn Show.go(edit self, name: Word, now: MonotonicTime) fails Refusal {
  // No cue goes on the ready of a console that has fallen silent.
  proved require has_nobody_silent(@crew, now)

  // A cue that's cleared to go is never refused, unless the show is paused.
  claim succeeds
    == ((old @pauses).since is none
      and (old @standbys).get(name) is some(standby)
      and is_cleared(old self, standby.cue))
  claim if fails { identical(self, old self) }
  claim every at in (old @events).size..@events.size {
    if @events[at] is :go(cue) { cue.name == name }
  }

  claim if succeeds {
    @events.get((old @events).size) is some(:go(cue)) and cue.name == name
  }

  claim if succeeds {
    has_started_countdowns(old self, self, @sheet.cues[name], now)
  }

  claim if succeeds { has_played(old @settings, @settings, @sheet.cues[name]) }

  if @is_paused() { fail Refusal.paused }
  standby = @pending(name)
  if not standby.may_go(@crew) { fail Refusal.not_ready }
  cue = standby.cue
  turn = standby.turn_at(now)
  end_standby(edit self, name, :go(cue))
  put_in_place(edit @settings, cue)
  @start_follow_ons(cue, turn, now)
}

pub fn Show.cancel(edit self, name: Word) fails Refusal {
  claim succeeds == (old @standbys).has(name)
  claim if fails { identical(self, old self) }
  claim if succeeds {
    @events.get((old @events).size) is some(:cancel(cue)) and cue.name == name
  }

  cue = @pending(name).cue
  end_standby(edit self, name, :cancel(cue))
}

// This is only a step of a go or a cancel, which answer for the claims on every method.
fn end_standby(edit show: Show, name: Word, take signal: Event) {
  proved require signal is :go(cue) | :cancel(cue)
    and show.standbys.get(name) is some(standby)
    and identical(standby.cue, cue)

  show.standbys.retain((other, _) => other != name)
  show.endings.record(show.sheet.position_of(name))
  show.events.push(signal)
}

pub fn Show.call_of(self, name: Word) -> Call? { @standbys.get(name)?.call }

fn Show.pending(self, name: Word) -> read Standby fails Refusal {
  @standbys.get(name)
    else fail if @sheet.cues.has(name) { Refusal.not_on_standby } else { Refusal.no_such_cue }
}

// ## Jumping

// Moves to just before one of a scene's cues, or if none is named, to the top of the scene.
pub fn Show.jump(edit self, scene: Word, cue: Word? = none) fails Refusal {
  claim succeeds == has_place(@sheet, scene, cue)
  claim if fails { identical(self, old self) }

  // **Pending cues.** Only a cue on standby can go, and none is left there.
  claim if succeeds { @standbys.is_empty() }

  // Each one gets a cancel.
  claim if succeeds {
    every name, _ in old @standbys {
      any at in (old @events).size..@events.size {
        @events[at] is :cancel(canceled) and canceled.name == name
      }
    }
  }

  // **Settings.** Every department gets settings, and all that are sent are right.
  claim if succeeds {
    every department, _ in @sheet.departments {
      any at in (old @events).size..@events.size {
        @events[at] is :settings(to, _) and to == department
      }
    }
  }

  claim every at in (old @events).size..@events.size {
    if @events[at] is :settings(to, settings) { is_right_before(@sheet, scene, cue, to, settings) }
  }

  // The show keeps the same settings, for those who join later.
  claim if succeeds {
    every department, _ in @sheet.departments {
      @settings.get(department) is some(kept)
        and is_right_before(@sheet, scene, cue, department, kept)
    }
  }

  earlier_scenes =
    @sheet.scenes.find_where(other => other.name == scene) else fail Refusal.no_such_scene
  earlier_cues = match cue {
    some(name) => @sheet.scenes[earlier_scenes].cues.find_where(other => other.name == name)
      else fail Refusal.no_such_cue
    none => 0
  }

  for _, standby in @standbys { @events.push(:cancel(standby.cue)) }

  @endings.record_all(@sheet, @standbys)
  @standbys.clear()
  @events.push(:jump(scene, cue))
  for department, _ in @sheet.departments {
    settings = Frozen.of(@sheet.settings_after(earlier_scenes, earlier_cues, department))
    @settings[department] = settings
    @events.push(:settings(department, settings))
  }
}

// ## Cues that follow others

spec fn due_time(show: Show, name: Word) -> MonotonicTime? {
  if show.standbys.get(name) is some(standby) and standby.timing is :due(due, _) {
    due
  } else {
    none
  }
}

// Each of the lead's followers is due after its delay, and no other countdown has started or moved.
spec fn has_started_countdowns(before: Show, after: Show, lead: Cue, now: MonotonicTime) -> Bool {
  every follower, delay in lead.follow_ons { due_time(after, follower) == now + delay }
    and every name, _ in after.standbys {
      lead.follow_ons.has(name) or due_time(after, name) == due_time(before, name)
    }
}

fn Show.start_follow_ons(edit self, lead: Cue, lead_turn: Turn, now: MonotonicTime) {
  claim has_started_countdowns(old self, self, lead, now)
  claim every at in (old @events).size..@events.size {
    @events[at] is :standby(_, _) | :follow(_, _)
  }

  claim every name: Word {
    @standbys.has(name) == ((old @standbys).has(name) or lead.follow_ons.has(name))
  }

  for follower, delay in lead.follow_ons {
    invariant every name: Word {
      if lead.follow_ons.get(name) is some(wait) and not _rest.has(name) {
        due_time(self, name) == now + wait
      } else {
        identical(@standbys.get(name), (old @standbys).get(name))
      }
    }

    @start_countdown(follower, delay, lead_turn, now)
  }
}

// A follower that's already on standby keeps its readiness, so the manager can gather that first.
fn Show.start_countdown(
  edit self,
  name: Word,
  delay: Duration,
  lead_turn: Turn,
  now: MonotonicTime,
) {
  claim due_time(self, name) == now + delay
  claim every other: Word {
    other == name or identical(@standbys.get(other), (old @standbys).get(other))
  }

  if not @standbys.has(name) { @warn(name) }
  edit standby = @standbys[name]
  standby.timing = :due(now + delay, Turn { ..lead_turn, offset: lead_turn.offset + delay })
  @events.push(:follow(standby.cue, delay))
}

// The cue is counting down, and the sheet puts it ahead of the rest of its sequence's countdowns.
spec fn has_its_turn(show: Show, name: Word) -> Bool {
  some(:due(_, turn)) = show.standbys.get(name)?.timing else return false
  every other, standby in show.standbys {
    if standby.timing is :due(_, its) and its.sequence == turn.sequence {
      turn.offset < its.offset
        or (turn.offset == its.offset
          and show.sheet.cues.position(name) is some(at)
          and show.sheet.cues.position(other) is some(other_at)
          and at <= other_at)
    }
  }
}

// No follow-on is waiting just for the timer: each has time left, or is behind one that has, or
// the show is paused.
pub spec fn has_nothing_due(show: Show, now: MonotonicTime) -> Bool {
  show.pauses.since is not none or every name, standby in show.standbys {
    if standby.timing is :due(due, _) { now < due or not has_its_turn(show, name) }
  }
}

// `offset` is that of its turn, and `position` is the cue's place on the sheet.
pub data Countdown { cue: Word, due: MonotonicTime, offset: Duration, position: Int }

fn Countdown.is_ahead_of(self, other: Countdown) -> Bool {
  (@offset, @position) < (other.offset, other.position)
}

// Of the countdowns whose turn it is, the one that ends first. Of two that end together, it's the
// one that's higher on the sheet. None of them ends during a pause.
pub fn Show.next_countdown(self) -> Countdown? {
  claim if result is some(next) {
    @pauses.since is none and due_time(self, next.cue) == next.due and has_its_turn(self, next.cue)
  }

  claim every name, standby in @standbys {
    if @pauses.since is none and standby.timing is :due(due, _) {
      result is some(next) and (next.due <= due or not has_its_turn(self, name))
    }
  }

  if @is_paused() { return none }
  var firsts = Map<Call, Countdown>()  // by sequence
  for cue, standby in @standbys {
    // Each is one of its sequence's countdowns, and none that has been seen is ahead of it.
    invariant every sequence, first in firsts {
      @standbys.get(first.cue)?.timing == :due(first.due, Turn { sequence, offset: first.offset })
        and @sheet.cues.position(first.cue) == first.position
    }

    invariant every name, seen in @standbys {
      if not _rest.has(name) and seen.timing is :due(_, turn) {
        firsts.get(turn.sequence) is some(first)
          and @sheet.cues.position(name) is some(at)
          and (first.offset, first.position) <= (turn.offset, at)
      }
    }

    :due(due, turn) = standby.timing else continue
    countdown = Countdown { cue, due, offset: turn.offset, position: @sheet.position_of(cue) }
    if firsts.get(turn.sequence) is some(first) and first.is_ahead_of(countdown) { continue }
    firsts[turn.sequence] = countdown
  }

  try firsts.values().min_by(countdown => (countdown.due, countdown.position))
}

// Ends the next countdown, if it's due. A cue that can't go stays on standby for the manager.
pub fn Show.end_countdown(edit self, now: MonotonicTime) {
  proved require has_nobody_silent(@crew, now)

  // A cue goes by itself only if it was counting down, and never early. So a held one never does.
  claim every at in (old @events).size..@events.size {
    if @events[at] is :go(cue) {
      (old @standbys).get(cue.name) is some(standby)
        and standby.timing is :due(due, _)
        and due <= now
    }
  }

  // It doesn't overtake a cue that the sheet puts before it.
  claim every at in (old @events).size..@events.size {
    if @events[at] is :go(cue) | :held(cue) { has_its_turn(old self, cue.name) }
  }

  // It's never left waiting either. If a countdown whose turn it is has ended, a cue goes or is
  // held, unless the show is paused.
  claim if (old @pauses).since is not none { identical(self, old self) }
  claim every name, standby in old @standbys {
    if (old @pauses).since is none
        and standby.timing is :due(due, _)
        and due <= now
        and has_its_turn(old self, name) {
      @events.get((old @events).size) is some(:go(_) | :held(_))
    }
  }

  claim match @events.get((old @events).size) {
    some(:go(cue)) =>
      has_started_countdowns(old self, self, cue, now) and has_played(old @settings, @settings, cue)
    some(:held(cue)) => not is_cleared(old self, cue)
      and identical(@settings, old @settings)
      and every name: Word {
        due_time(self, name) == if name == cue.name { none } else { due_time(old self, name) }
      }
    else => identical(self, old self)
  }

  Countdown { cue: name, due, .. } = @next_countdown() else return
  if now < due { return }
  prove has_its_turn(self, name)
  @go(name, now) catch _ {
    edit standby = @standbys[name]
    standby.timing = :held
    @events.push(:held(standby.cue))
  }
}

// ## Pausing

pub fn Show.is_paused(self) -> Bool { @pauses.since is not none }

// Nobody is ready, and each pending cue has a call number that hadn't been given out before.
pub spec fn has_no_earlier_ready(before: Show, after: Show) -> Bool {
  every _, standby in after.standbys {
    standby.ready.is_empty() and Int(standby.call) > before.calls_made
  }
}

pub fn Show.pause(edit self, now: MonotonicTime) {
  claim if (old @pauses).since is none {
    @pauses.since == now
      and @events.get((old @events).size) is some(:paused)
      and has_no_earlier_ready(old self, self)
  } else {
    identical(self, old self)
  }

  claim every at in (old @events).size..@events.size { @events[at] is not :resumed | :cancel(_) }

  // The same cues are pending, and each still waits, counts down or is held.
  claim every name: Word {
    @standbys.get(name)?.timing == (old @standbys).get(name)?.timing
  }

  if @is_paused() { return }
  @pauses = Pauses { since: now, count: @pauses.count + 1 }
  @events.push(:paused)

  // The endings and the new call numbers rule out any ready that's still on its way.
  @endings.record_all(@sheet, @standbys)
  prove every name, _ in @standbys {
    old @endings.count < latest_ending(self, name) <= @endings.count
  }

  for _, edit standby in @standbys {
    invariant old @calls_made <= @calls_made
    invariant every name, other in @standbys {
      _rest.has(name)
        or (other.endings_before == @endings.count and Int(other.call) > old @calls_made)
    }

    @calls_made += 1
    standby.call = Call(@calls_made)
    standby.endings_before = @endings.count
    standby.ready.clear()
    standby.report(edit @events, @crew, now)
  }
}

// A countdown has as long left `now` as it had at `paused_at`, and the same turn.
spec fn runs_on(
  before: Timing,
  after: Timing,
  paused_at: MonotonicTime,
  now: MonotonicTime,
) -> Bool {
  :due(due, turn) = before else return after == before
  after == :due(now + (due - paused_at), turn)
}

pub fn Show.resume(edit self, now: MonotonicTime) fails Refusal {
  claim succeeds == ((old @pauses).since is not none)
  claim if fails { identical(self, old self) }
  claim if succeeds {
    @pauses.since is none and @events.get((old @events).size) is some(:resumed)
  }

  claim every at in (old @events).size + 1..@events.size { @events[at] is :follow(_, _) }

  // Each standby keeps its call number and its readies, and none of the pause counts toward a
  // delay.
  claim if (old @pauses).since is some(since) {
    every name, before in old @standbys {
      @standbys.get(name) is some(after)
        and after.call == before.call
        and identical(after.ready, before.ready)
        and runs_on(before.timing, after.timing, since, now)
    }
  }

  // So no countdown loses or gains any time, short of the ends of the clock's range.
  claim every name: Word {
    if (old @pauses).since is some(since)
        and due_time(old self, name) is some(before)
        and due_time(self, name) is some(after)
        and MonotonicTime.distant_past() < after < MonotonicTime.distant_future() {
      after - now == before - since
    }
  }

  paused_at = @pauses.since else fail Refusal.not_paused
  @pauses.since = none
  @events.push(:resumed)
  for _, edit standby in @standbys {
    :due(due, turn) = standby.timing else continue

    // One that was overdue stays overdue by as much, which keeps those of several sequences in
    // order.
    standby.timing = :due(now + (due - paused_at), turn)
    @events.push(:follow(standby.cue, time_left(due, paused_at)))
  }
}
