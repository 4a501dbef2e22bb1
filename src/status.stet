// How a show stands now, for a client that has just joined or that asks.
import ./clients { ClientId }
import ./events { Event }
import ./sheet { Word, is_right_before }
import ./show { Show }

// The events that would bring someone who had heard nothing up to date.
pub fn of(show: Show, now: MonotonicTime) -> List<Event> {
  claim every event in result { event is not :go(_) }
  claim (result.first() is some(:paused)) == (show.pauses.since is not none)

  // They give all of the settings that the show keeps, and no others.
  claim every department, _ in show.settings {
    any event in result { event is :settings(to, _) and to == department }
  }

  claim every event in result {
    if event is :settings(to, settings) { identical(show.settings.get(to), some(settings)) }
  }

  var events = List<Event>()
  if show.is_paused() { events.push(:paused) }
  events.push(clients.headcount(show.crew, show.sheet))
  for department, settings in show.settings { events.push(:settings(department, settings)) }

  for _, standby in show.standbys {
    standby.report(edit events, show.crew, show.pauses.since else now)
  }

  events
}

// An operator who joins after a jump is given settings, and they're right for that place. Nothing
// calls this, and it's only here to be proved.
pub fn latecomer_gets_the_jump(
  edit show: Show,
  scene: Word,
  cue: Word?,
  client: ClientId,
  department: Word,
  now: MonotonicTime,
) -> ProofOnly<Bool> {
  require not show.crew.has(client)
  claim if succeeds { result }

  show.jump(scene, cue)
  _ = show.take_events()
  show.join(client, :operator(department))
  report = of(show, now)
  proof_only(
    any event in report { event is :settings(to, _) and to == department }
      and every event in report {
        if event is :settings(to, settings) and to == department {
          is_right_before(show.sheet, scene, cue, department, settings)
        }
      }
  )
}
