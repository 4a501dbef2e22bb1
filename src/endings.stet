// A call ends with a go, a cancel, a jump or a pause. These endings are numbered from 1, in the
// order that the crew is told of them, which shows whether a short ready could be for an old call.
import ./pending { Standby }
import ./sheet { Sheet, Word }

pub type Endings {
  pub readonly count: Int = 0,

  // Each cue's latest, or 0, by its place on the sheet. It's frozen so only an ending copies it.
  pub readonly latest: Frozen<List<Int>>,
}

pub fn Endings.new(plan: Sheet) -> Endings {
  Endings { latest: Frozen.of(List.filled(plan.cues.size, 0)) }
}

pub fn Endings.record(edit self, position: Int) {
  @count += 1
  number = @count
  @latest.edit_value(latest => latest[position] = number)
}

// Ends the call of each of these standbys.
pub fn Endings.record_all(edit self, plan: Sheet, standbys: Map<Word, Standby>) {
  proved require @latest.size == plan.cues.size
  claim @latest.size == plan.cues.size and old @count <= @count
  claim every at, ending in @latest {
    if standbys.has(plan.cues.entry_list()[at].key) {
      old @count < ending <= @count
    } else {
      ending == (old @latest)[at]
    }
  }

  for name, _ in standbys {
    invariant @latest.size == plan.cues.size and old @count <= @count
    invariant every at, ending in @latest {
      if standbys.has(plan.cues.entry_list()[at].key)
          and not _rest.has(plan.cues.entry_list()[at].key) {
        old @count < ending <= @count
      } else {
        ending == (old @latest)[at]
      }
    }

    @record(plan.position_of(name))
  }
}
