// What the departments have been told to put in place, and how a go changes that.
import ./sheet { Cue, Settings, Word }

// Settings, by department.
pub type InPlace = Map<Word, Frozen<Settings>>

spec fn value_in(in_place: InPlace, department: Word, setting: Word) -> Word? {
  (try in_place.get(department)).get(setting)
}

spec fn value_once_played(before: InPlace, cue: Cue, department: Word, setting: Word) -> Word? {
  cue.changes.get(department)?.get(setting) else value_in(before, department, setting)
}

// The cue's changes have been made, and no others.
pub spec fn has_played(before: InPlace, after: InPlace, cue: Cue) -> Bool {
  every department: Word {
    every setting: Word {
      value_in(after, department, setting) == value_once_played(before, cue, department, setting)
    }
  }
}

pub fn put_in_place(edit in_place: InPlace, cue: Cue) {
  claim has_played(old in_place, in_place, cue)

  for department, changes in cue.changes {
    invariant every other: Word {
      every setting: Word {
        value_in(in_place, other, setting)
          == if _rest.has(other) {
            value_in(old in_place, other, setting)
          } else {
            value_once_played(old in_place, cue, other, setting)
          }
      }
    }

    edit current = in_place.get_or_insert(department, Frozen.of(Map()))
    current.edit_value(settings => sheet.apply(edit settings, changes))
  }
}
