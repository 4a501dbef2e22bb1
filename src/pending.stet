// A cue that's on standby: its call number, who has answered, and what it's waiting for.
import ./clients { ClientId, Crew }
import ./events { Call, Event }
import ./sheet { Cue, Word }

// A follow-on's place in its sequence, which is all that one go of the manager's leads to, and is
// known by that cue's call number. `offset` adds up the sheet's delays since that go. Real times
// can't put a sequence in order, because each of its cues goes a little late, and that adds up
// along a chain.
pub data Turn { sequence: Call, offset: Duration }

pub type Timing =
  | on_call  // It waits for the manager.
  | due(MonotonicTime, Turn)  // Another cue has started it, and it goes by itself then.
  | held  // It lacked its confirmation when it was due, and now waits for the manager.

// A cue that's pending: its departments have been warned, and it has yet to go.
pub data Standby {
  cue: Frozen<Cue>,
  call: Call,
  endings_before: Int,           // How many calls had ended when this one was given out.
  ready: Set<ClientId> = Set(),  // The operators who are ready for this call now.
  timing: Timing = :on_call,
}

fn Standby.has_ready(self, department: Word, crew: Crew) -> Bool {
  @ready.any(client => crew.get(client)?.role == :operator(department))
}

pub fn Standby.may_go(self, crew: Crew) -> Bool {
  not @cue.needs_confirmation or @cue.changes.all((department, _) => @has_ready(department, crew))
}

pub fn Standby.readiness(self, crew: Crew) -> Event {
  // The board shows a department as ready just when one of its connected operators is.
  claim result is :readiness(cue, ready)
    and identical(cue, @cue)
    and every department, _ in @cue.changes {
      ready.has(department)
        == any client in @ready { crew.get(client)?.role == :operator(department) }
    }

  :readiness(@cue, @cue.changes.keys().filter(department => @has_ready(department, crew)))
}

// Adds the events that say how this standby stands at `now`.
pub fn Standby.report(self, edit events: List<Event>, crew: Crew, now: MonotonicTime) {
  events.push(:standby(@cue, @call))
  match @timing {
    :on_call => {}
    :due(due, _) => events.push(:follow(@cue, time_left(due, now)))
    :held => events.push(:held(@cue))
  }

  events.push(@readiness(crew))
}

pub fn time_left(due: MonotonicTime, now: MonotonicTime) -> Duration { max(due - now, 0ms) }

// A cue that goes when it's due carries on its sequence, and any other begins one.
pub fn Standby.turn_at(self, now: MonotonicTime) -> Turn {
  match @timing {
    :due(due, turn) if due <= now => turn
    else => Turn { sequence: @call, offset: 0ms }
  }
}
