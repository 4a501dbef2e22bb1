// Stopping the show, and letting it run on.
part of show

pub data Pauses {
  // When the current one began, if the show is paused. Its countdowns stand as they did then.
  since: MonotonicTime? = none,

  // How many have begun. This shows a waiting go that there's been one, even after it has ended.
  count: Int = 0,
}

pub fn Show.is_paused(self) -> Bool { @pauses.since is not none }

// Nobody is ready, and each pending cue has a call number that hadn't been given out before.
pub spec fn has_no_earlier_ready(before: Show, after: Show) -> Bool {
  every _, standby in after.standbys {
    standby.ready.is_empty() and Int(standby.call) > before.calls_made
  }
}

pub fn Show.pause(edit self, now: MonotonicTime) {
  claim if (old @pauses).since is none {
    @pauses.since == now
      and @events.get((old @events).size) is some(:paused)
      and has_no_earlier_ready(old self, self)
  } else {
    identical(self, old self)
  }

  claim every at in (old @events).size..@events.size { @events[at] is not :resumed | :cancel(_) }

  // The same cues are pending, and each still waits, counts down or is held.
  claim every name: Word {
    @standbys.get(name)?.timing == (old @standbys).get(name)?.timing
  }

  if @is_paused() { return }
  @pauses = Pauses { since: now, count: @pauses.count + 1 }
  @events.push(:paused)

  // The endings and the new call numbers rule out any ready that's still on its way.
  @endings.record_all(@sheet, @standbys)
  prove every name, _ in @standbys {
    old @endings.count < latest_ending(self, name) <= @endings.count
  }

  for _, edit standby in @standbys {
    invariant old @calls_made <= @calls_made
    invariant every name, other in @standbys {
      _rest.has(name)
        or (other.endings_before == @endings.count and Int(other.call) > old @calls_made)
    }

    @calls_made += 1
    standby.call = Call(@calls_made)
    standby.endings_before = @endings.count
    standby.ready.clear()
    standby.report(edit @events, @crew, now)
  }
}

// A countdown has as long left `now` as it had at `paused_at`, and the same turn.
spec fn runs_on(
  before: Timing,
  after: Timing,
  paused_at: MonotonicTime,
  now: MonotonicTime,
) -> Bool {
  :due(due, turn) = before else return after == before
  after == :due(now + (due - paused_at), turn)
}

pub fn Show.resume(edit self, now: MonotonicTime) fails Refusal {
  claim succeeds == ((old @pauses).since is not none)
  claim if fails { identical(self, old self) }
  claim if succeeds {
    @pauses.since is none and @events.get((old @events).size) is some(:resumed)
  }

  claim every at in (old @events).size + 1..@events.size { @events[at] is :follow(_, _) }

  // Each standby keeps its call number and its readies, and none of the pause counts toward a
  // delay.
  claim if (old @pauses).since is some(since) {
    every name, before in old @standbys {
      @standbys.get(name) is some(after)
        and after.call == before.call
        and identical(after.ready, before.ready)
        and runs_on(before.timing, after.timing, since, now)
    }
  }

  // So no countdown loses or gains any time, short of the ends of the clock's range.
  claim every name: Word {
    if (old @pauses).since is some(since)
        and due_time(old self, name) is some(before)
        and due_time(self, name) is some(after)
        and MonotonicTime.distant_past() < after < MonotonicTime.distant_future() {
      after - now == before - since
    }
  }

  paused_at = @pauses.since else fail Refusal.not_paused
  @pauses.since = none
  @events.push(:resumed)
  for _, edit standby in @standbys {
    :due(due, turn) = standby.timing else continue

    // One that was overdue stays overdue by as much, which keeps those of several sequences in
    // order.
    standby.timing = :due(now + (due - paused_at), turn)
    @events.push(:follow(standby.cue, time_left(due, paused_at)))
  }
}
