// What a client can ask of its show, and who may ask it.
import ./events { Call, Event }
import ./sheet { Word }
import ./show { ClientId, Refusal, Show }
import ./status

pub type Command =
  | standby(cue: Word)
  | go(cue: Word)
  | cancel(cue: Word)
  | jump(scene: Word)
  | ready(cue: Word, call: Call)
  | unready(cue: Word)
  | status

// Returns any events that are for this client alone.
pub fn run(edit show: Show, client: ClientId, command: Command, now: MonotonicTime) -> List<Event>
    fails Refusal {
  match (show.crew[client], command) {
    (:manager, :standby(cue)) => show.stand_by(cue)
    (:manager, :go(cue)) => show.go(cue, now)
    (:manager, :cancel(cue)) => show.cancel(cue)
    (:manager, :jump(scene)) => show.jump(scene)
    (:operator(_), :ready(cue, call)) => show.mark_ready(client, cue, call)
    (:operator(_), :unready(cue)) => show.withdraw_ready(client, cue)
    (_, :status) => return status.of(show, now)
    else => fail Refusal.not_allowed
  }

  []
}
