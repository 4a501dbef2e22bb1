// The operators' answers to a standby.
part of show

pub fn Show.mark_ready(edit self, client: ClientId, name: Word, call: Call?) fails Refusal {
  // Only this client becomes ready, and only for the cue and any call that it names.
  claim every other_name, standby in @standbys {
    every other in standby.ready {
      is_ready(old self, other_name, standby.call, other)
        or (other == client and other_name == name and (call is none or call == standby.call))
    }
  }

  claim if succeeds {
    @standbys.get(name) is some(standby) and is_ready(self, name, call else standby.call, client)
  }

  // A short ready never counts if it could be for a call that has ended.
  claim if call is none and may_mean_ended_call(old self, client, name) { fails }
  claim if succeeds { not may_mean_ended_call(self, client, name) }
  claim every other, _ in @crew {
    still_needs_newer_calls(old self, self, other, if other == client { call } else { none })
  }

  current = @pending_for(client, name).call
  is_stale = match call {
    some(named) => named != current

    // It may have been sent before that ending, and been on its way ever since.
    none => @endings.latest[@sheet.position_of(name)] > @crew[client].endings_passed
  }

  if is_stale { fail Refusal.stale_call }
  edit standby = @standbys[name]

  // Signals arrive in order, so whoever has read this number has been told of the earlier endings.
  if call is not none {
    passed = max(@crew[client].endings_passed, standby.endings_before)
    @crew[client].edit_value(sender => sender.endings_passed = passed)
  }

  if standby.ready.add(client) { @events.push(standby.readiness(@crew)) }
}

// This takes no call number, since withdrawing is always safe.
pub fn Show.withdraw_ready(edit self, client: ClientId, name: Word) fails Refusal {
  claim if succeeds {
    @standbys.has(name) and not @standbys[name].ready.has(client)
  }

  _ = @pending_for(client, name)
  edit standby = @standbys[name]
  if standby.ready.swap_remove(client) { @events.push(standby.readiness(@crew)) }
}

// The clients whose next line could stop a cue: the managers, and whoever is ready for any cue.
pub fn Show.possible_objectors(self) -> List<ClientId> {
  claim every id, client in @crew {
    if client.role is :manager { result.has(id) }
  }

  claim every _, standby in @standbys {
    every client in standby.ready { result.has(client) }
  }

  var ready = Set<ClientId>()
  for _, standby in @standbys {
    invariant every name, seen in @standbys {
      _rest.has(name) or every client in seen.ready { ready.has(client) }
    }

    ready.add_all(standby.ready)
  }

  @crew.keys().filter(client => @crew[client].role is :manager or ready.has(client))
}

// Finds a standby that this client may answer.
fn Show.pending_for(self, client: ClientId, name: Word) -> read Standby fails Refusal {
  standby = @pending(name)
  some(:operator(department)) = @crew.get(client)?.role else fail Refusal.not_allowed
  if not standby.cue.changes.has(department) { fail Refusal.not_your_cue }
  standby
}

// ## Short readies

spec fn latest_ending(show: Show, name: Word) -> Int {
  position = show.sheet.cues.position(name) else return 0
  show.endings.latest.get(position) else 0
}

// A short ready from this client could be for a call of this cue that has ended.
pub spec fn may_mean_ended_call(show: Show, client: ClientId, name: Word) -> Bool {
  show.sheet.cues.has(name)
    and show.crew.get(client)?.endings_passed is some(passed)
    and passed < latest_ending(show, name)
}

// The client's short ready could be for an ended call of this cue, and still could after they had
// answered any call up to `last_call`.
spec fn needs_newer_call(show: Show, client: ClientId, name: Word, last_call: Int) -> Bool {
  may_mean_ended_call(show, client, name)
    and last_call <= show.calls_made
    and every _, standby in show.standbys {
      if Int(standby.call) <= last_call { standby.endings_before < latest_ending(show, name) }
    }
}

// The client needs each newer call that they did before, unless `typed` is one.
spec fn still_needs_newer_calls(before: Show, after: Show, client: ClientId, typed: Call?) -> Bool {
  every name: Word {
    every last_call: Int {
      if before.crew.has(client) and needs_newer_call(before, client, name, last_call) {
        needs_newer_call(after, client, name, last_call)
          or (typed is some(call) and Int(call) > last_call)
      }
    }
  }
}
