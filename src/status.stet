// How a show stands now, for a client that has just joined or that asks.
import ./events { Event }
import ./show { Show }

// The events that would bring someone who had heard nothing up to date. They never include a go.
pub fn of(show: Show, now: MonotonicTime) -> List<Event> {
  var events: List<Event> = [show.roll_call()]
  for department, settings in show.settings { events.push(:settings(department, settings)) }

  for _, standby in show.standbys {
    events.push(:standby(standby.cue, standby.call))
    match standby.timing {
      :on_call => {}
      :due(time) => events.push(:follow(standby.cue, max(time - now, 0ms)))
      :held => events.push(:held(standby.cue))
    }

    events.push(standby.readiness(show.crew))
  }

  events
}
