// What a client can ask of its show, and who may ask it.
import ./sheet { Word }
import ./show { ClientId, Refusal, Show }

pub type Command = standby(cue: Word) | go(cue: Word) | cancel(cue: Word)

pub fn run(edit show: Show, client: ClientId, command: Command) fails Refusal {
  if show.crew.get(client) != :manager { fail Refusal.not_allowed }
  match command {
    :standby(cue) => show.stand_by(cue)
    :go(cue) => show.go(cue)
    :cancel(cue) => show.cancel(cue)
  }
}
