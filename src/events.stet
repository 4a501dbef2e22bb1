// What can happen in a show, and who is told of it.
import ./sheet { Cue, Word }

pub type Role = manager | operator(department: Word)

// Each standby gets a new call number.
pub type Call = distinct Int

pub type Event =
  | standby(cue: Frozen<Cue>, call: Call)
  | go(cue: Frozen<Cue>)
  | cancel(cue: Frozen<Cue>)

pub fn Event.is_for(self, role: Role) -> Bool {
  :operator(department) = role else return true
  match self {
    :standby(cue, _) | :go(cue) | :cancel(cue) => cue.changes.has(department)
  }
}
