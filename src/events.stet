// What can happen in a show, and who is told of it.
import ./sheet { Cue, Settings, Word }

pub type Role = manager | operator(department: Word)

// Each standby gets a new call number, and gets another at each pause. A ready has to repeat it if
// it could be meant for an earlier call, so one that's still on its way when a call ends can't
// count for the next.
pub type Call = distinct Int

pub type Event =
  | standby(cue: Frozen<Cue>, call: Call)
  | go(cue: Frozen<Cue>)
  | cancel(cue: Frozen<Cue>)
  | follow(cue: Frozen<Cue>, delay: Duration)       // It's due to go by itself after this long.
  | held(cue: Frozen<Cue>)                          // It was due, but lacked its confirmation.
  | readiness(cue: Frozen<Cue>, ready: List<Word>)  // Those of its departments that are ready.
  | crew(operators: Map<Word, Int>)                 // How many are connected, for each department.
  | jump(scene: Word, cue: Word?)
  | settings(department: Word, settings: Frozen<Settings>)  // What should be in place now.
  | paused
  | resumed

// An operator hears every jump, pause and resume, and their own department's cues and settings. A
// manager hears everything but settings.
pub spec fn should_hear(role: Role, event: Event) -> Bool {
  :operator(department) = role else return event is not :settings(_, _)
  match event {
    :standby(cue, _) | :go(cue) | :cancel(cue) | :follow(cue, _) | :held(cue) =>
      cue.changes.has(department)
    :settings(to, _) => to == department
    :jump(_, _) | :paused | :resumed => true
    :readiness(_, _) | :crew(_) => false
  }
}

pub fn Event.is_for(self, role: Role) -> Bool {
  claim result == should_hear(role, self)

  match self {
    :standby(cue, _) | :go(cue) | :cancel(cue) | :follow(cue, _) | :held(cue) => role.is_in(cue)
    :readiness(_, _) | :crew(_) => role is :manager
    :jump(_, _) | :paused | :resumed => true
    :settings(department, _) => role == :operator(department)
  }
}

fn Role.is_in(self, cue: Cue) -> Bool {
  match self {
    :manager => true
    :operator(department) => cue.changes.has(department)
  }
}
