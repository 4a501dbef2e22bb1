// What a client can ask of its show, and who may ask it.
import ./clients { ClientId, Heartbeat, has_nobody_silent, heartbeat_of }
import ./events { Call, Event }
import ./sheet { Word, has_place }
import ./show {
  Refusal, Show, has_no_earlier_ready, has_nothing_due, is_cleared, is_ready, leaves_others_alone,
  may_mean_ended_call,
}
import ./status

pub type Command =
  | standby(cue: Word)
  | go(cue: Word)
  | cancel(cue: Word)
  | jump(scene: Word, cue: Word?)
  | pause
  | resume
  | ready(cue: Word, call: Call?)  // A short ready has no call number.
  | unready(cue: Word)
  | status
  | heartbeat(limit: Duration)

// No cue, setting or pause has changed, and the only signals are boards.
spec fn has_called_nothing(before: Show, after: Show) -> Bool {
  identical(after.settings, before.settings)
    and after.pauses.since == before.pauses.since
    and every at in before.events.size..after.events.size { after.events[at] is :readiness(_, _) }
    and every name: Word {
      after.standbys.get(name)?.call == before.standbys.get(name)?.call
        and after.standbys.get(name)?.timing == before.standbys.get(name)?.timing
    }
}

// Returns any events that are for this client alone.
pub fn run(edit show: Show, client: ClientId, command: Command, now: MonotonicTime) -> List<Event>
    fails Refusal {
  proved require has_nobody_silent(show.crew, now)

  // A manager's go never overtakes a follow-on that's already due.
  proved require if command is :go(_) and show.crew.get(client)?.role == :manager {
    has_nothing_due(show, now)
  }

  spec role = (old show).crew.get(client)?.role
  claim if fails { identical(show, old show) }

  // Only the manager calls cues, only an operator answers, and nobody else is told `not_allowed`.
  claim (fails :not_allowed) == match command {
    :standby(_) | :go(_) | :cancel(_) | :jump(_, _) | :pause | :resume => role != :manager
    :ready(_, _) | :unready(_) => role is not some(:operator(_))
    :status | :heartbeat(_) => false
  }

  // Whatever an operator sends, nothing moves on stage, and nobody else's answer changes.
  claim if role != :manager {
    has_called_nothing(old show, show) and leaves_others_alone(old show, show, client)
  }

  // Whatever a manager sends, nobody becomes ready.
  claim if role == :manager {
    every name, standby in show.standbys {
      every other in standby.ready { is_ready(old show, name, standby.call, other) }
    }
  }

  // No command makes a cue go, except a go that names it.
  claim every at in (old show).events.size..show.events.size {
    if show.events[at] is :go(cue) { command == :go(cue.name) }
  }

  // A manager's pause always leaves the show paused, and only a manager's resume ends that.
  claim if role == :manager and command is :pause and (old show).pauses.since is none {
    show.pauses.since == now and has_no_earlier_ready(old show, show)
  } else if role == :manager and command is :resume {
    show.pauses.since is none
  } else {
    show.pauses.since == (old show).pauses.since
  }

  claim (fails :paused)
    == (role == :manager and command is :go(_) and (old show).pauses.since is not none)

  // Outside a pause, a manager's go for a cleared cue is accepted. So is the ready of an operator
  // who's in the cue, even during a pause.
  claim if role == :manager
      and command is :go(name)
      and (old show).pauses.since is none
      and (old show).standbys.get(name) is some(standby) {
    succeeds == is_cleared(old show, standby.cue)
  }

  claim if role is some(:operator(department)) and command is :ready(name, some(call)) {
    succeeds
      == ((old show).standbys.get(name) is some(standby)
        and standby.call == call
        and standby.cue.changes.has(department))
  }

  // So is their short ready, unless it could be for a call that has ended.
  claim if role is some(:operator(department)) and command is :ready(name, none) {
    succeeds
      == ((old show).standbys.get(name) is some(standby)
        and standby.cue.changes.has(department)
        and not may_mean_ended_call(old show, client, name))
  }

  // Either form makes its sender ready for the cue that it names, and changes no other answer.
  claim if succeeds and command is :ready(name, _) {
    show.standbys.get(name) is some(standby) and standby.ready.has(client) and every other: Word {
      other == name or identical(show.standbys.get(other), (old show).standbys.get(other))
    }
  }

  // An unready can't be refused or ignored while its sender stays ready.
  claim if command is :unready(name) and show.standbys.get(name) is some(standby) {
    not standby.ready.has(client)
  }

  // Nor can a manager's cancel or jump leave a cue pending.
  claim if role == :manager and command is :cancel(name) { not show.standbys.has(name) }
  claim if role == :manager and command is :jump(scene, cue) and has_place(show.sheet, scene, cue) {
    show.standbys.is_empty()
  }

  // Only a client's own heartbeat sets its limit, and that's never refused.
  claim every other: ClientId {
    if other == client and command is :heartbeat(limit) {
      succeeds and heartbeat_of(show.crew, other) == Heartbeat { limit, last_heard: now }
    } else {
      heartbeat_of(show.crew, other) == heartbeat_of((old show).crew, other)
    }
  }

  match (show.crew[client].role, command) {
    (:manager, :standby(cue)) => show.stand_by(cue)
    (:manager, :go(cue)) => show.go(cue, now)
    (:manager, :cancel(cue)) => show.cancel(cue)
    (:manager, :jump(scene, cue)) => show.jump(scene, cue)
    (:manager, :pause) => show.pause(now)
    (:manager, :resume) => show.resume(now)
    (:operator(_), :ready(cue, call)) => show.mark_ready(client, cue, call)
    (:operator(_), :unready(cue)) => show.withdraw_ready(client, cue)
    (_, :status) => return status.of(show, now)
    (_, :heartbeat(limit)) => show.set_heartbeat(client, limit, now)
    else => fail Refusal.not_allowed
  }

  []
}
