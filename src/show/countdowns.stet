// Cues that follow others after a delay, and the order that they go in.
part of show

spec fn due_time(show: Show, name: Word) -> MonotonicTime? {
  if show.standbys.get(name) is some(standby) and standby.timing is :due(due, _) {
    due
  } else {
    none
  }
}

// Each of the lead's followers is due after its delay, and no other countdown has started or moved.
spec fn has_started_countdowns(before: Show, after: Show, lead: Cue, now: MonotonicTime) -> Bool {
  every follower, delay in lead.follow_ons { due_time(after, follower) == now + delay }
    and every name, _ in after.standbys {
      lead.follow_ons.has(name) or due_time(after, name) == due_time(before, name)
    }
}

fn Show.start_follow_ons(edit self, lead: Cue, lead_turn: Turn, now: MonotonicTime) {
  claim has_started_countdowns(old self, self, lead, now)
  claim every at in (old @events).size..@events.size {
    @events[at] is :standby(_, _) | :follow(_, _)
  }

  claim every name: Word {
    @standbys.has(name) == ((old @standbys).has(name) or lead.follow_ons.has(name))
  }

  for follower, delay in lead.follow_ons {
    invariant every name: Word {
      if lead.follow_ons.get(name) is some(wait) and not _rest.has(name) {
        due_time(self, name) == now + wait
      } else {
        identical(@standbys.get(name), (old @standbys).get(name))
      }
    }

    @start_countdown(follower, delay, lead_turn, now)
  }
}

// A follower that's already on standby keeps its readiness, so the manager can gather that first.
fn Show.start_countdown(
  edit self,
  name: Word,
  delay: Duration,
  lead_turn: Turn,
  now: MonotonicTime,
) {
  claim due_time(self, name) == now + delay
  claim every other: Word {
    other == name or identical(@standbys.get(other), (old @standbys).get(other))
  }

  if not @standbys.has(name) { @warn(name) }
  edit standby = @standbys[name]
  standby.timing = :due(now + delay, Turn { ..lead_turn, offset: lead_turn.offset + delay })
  @events.push(:follow(standby.cue, delay))
}

// The cue is counting down, and the sheet puts it ahead of the rest of its sequence's countdowns.
spec fn has_its_turn(show: Show, name: Word) -> Bool {
  some(:due(_, turn)) = show.standbys.get(name)?.timing else return false
  every other, standby in show.standbys {
    if standby.timing is :due(_, its) and its.sequence == turn.sequence {
      turn.offset < its.offset
        or (turn.offset == its.offset
          and show.sheet.cues.position(name) is some(at)
          and show.sheet.cues.position(other) is some(other_at)
          and at <= other_at)
    }
  }
}

// No follow-on is waiting just for the timer: each has time left, or is behind one that has, or
// the show is paused.
pub spec fn has_nothing_due(show: Show, now: MonotonicTime) -> Bool {
  show.pauses.since is not none or every name, standby in show.standbys {
    if standby.timing is :due(due, _) { now < due or not has_its_turn(show, name) }
  }
}

// `offset` is that of its turn, and `position` is the cue's place on the sheet.
pub data Countdown { cue: Word, due: MonotonicTime, offset: Duration, position: Int }

fn Countdown.is_ahead_of(self, other: Countdown) -> Bool {
  (@offset, @position) < (other.offset, other.position)
}

// Of the countdowns whose turn it is, the one that ends first. Of two that end together, it's the
// one that's higher on the sheet. None of them ends during a pause.
pub fn Show.next_countdown(self) -> Countdown? {
  claim if result is some(next) {
    @pauses.since is none and due_time(self, next.cue) == next.due and has_its_turn(self, next.cue)
  }

  claim every name, standby in @standbys {
    if @pauses.since is none and standby.timing is :due(due, _) {
      result is some(next) and (next.due <= due or not has_its_turn(self, name))
    }
  }

  if @is_paused() { return none }
  var firsts = Map<Call, Countdown>()  // by sequence
  for cue, standby in @standbys {
    // Each is one of its sequence's countdowns, and none that has been seen is ahead of it.
    invariant every sequence, first in firsts {
      @standbys.get(first.cue)?.timing == :due(first.due, Turn { sequence, offset: first.offset })
        and @sheet.cues.position(first.cue) == first.position
    }

    invariant every name, seen in @standbys {
      if not _rest.has(name) and seen.timing is :due(_, turn) {
        firsts.get(turn.sequence) is some(first)
          and @sheet.cues.position(name) is some(at)
          and (first.offset, first.position) <= (turn.offset, at)
      }
    }

    :due(due, turn) = standby.timing else continue
    countdown = Countdown { cue, due, offset: turn.offset, position: @sheet.position_of(cue) }
    if firsts.get(turn.sequence) is some(first) and first.is_ahead_of(countdown) { continue }
    firsts[turn.sequence] = countdown
  }

  try firsts.values().min_by(countdown => (countdown.due, countdown.position))
}

// Ends the next countdown, if it's due. A cue that lacks its confirmation is held for the manager.
pub fn Show.end_countdown(edit self, now: MonotonicTime) {
  proved require has_nobody_silent(@crew, now)

  // A cue goes by itself only if it was counting down, and never early. So a held one never does.
  claim every at in (old @events).size..@events.size {
    if @events[at] is :go(cue) {
      (old @standbys).get(cue.name) is some(standby)
        and standby.timing is :due(due, _)
        and due <= now
    }
  }

  // It doesn't overtake a cue that the sheet puts before it.
  claim every at in (old @events).size..@events.size {
    if @events[at] is :go(cue) | :held(cue) { has_its_turn(old self, cue.name) }
  }

  // It's never left waiting either. If a countdown whose turn it is has ended, a cue goes or is
  // held, unless the show is paused.
  claim if (old @pauses).since is not none { identical(self, old self) }
  claim every name, standby in old @standbys {
    if (old @pauses).since is none
        and standby.timing is :due(due, _)
        and due <= now
        and has_its_turn(old self, name) {
      @events.get((old @events).size) is some(:go(_) | :held(_))
    }
  }

  claim match @events.get((old @events).size) {
    some(:go(cue)) =>
      has_started_countdowns(old self, self, cue, now) and has_played(old @settings, @settings, cue)
    some(:held(cue)) => not is_cleared(old self, cue)
      and identical(@settings, old @settings)
      and every name: Word {
        due_time(self, name) == if name == cue.name { none } else { due_time(old self, name) }
      }
    else => identical(self, old self)
  }

  Countdown { cue: name, due, .. } = @next_countdown() else return
  if now < due { return }
  prove has_its_turn(self, name)
  @go(name, now) catch _ {
    edit standby = @standbys[name]
    standby.timing = :held
    @events.push(:held(standby.cue))
  }
}
