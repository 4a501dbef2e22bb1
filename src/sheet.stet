// A production's cue sheet: its departments, and its scenes with their cues.
import json { Json }
import time

const max_word_size = 200  // in bytes, so that any command fits on one line

// The stage manager joins under this name, so no department can have it.
pub const manager_name = "manager"

// A name or a value. The protocol separates these with spaces, `=` and `,`.
pub type Word = Text
  where is_word(it), "must be 1 to 200 bytes, with no space, control character, = or ,"

fn is_word(text: Str) -> Bool {
  1 <= text.size <= max_word_size
    and text.chars.all(c => not (c.is_space() or c.is_unsafe_to_print() or c is '=' | ','))
}

// Values for some of one department's settings, by name.
pub type Settings = Map<Word, Word>

pub data Cue {
  name: Word,
  changes: Map<Word, Settings>,  // by department
  needs_confirmation: Bool = false,
  follow_ons: Map<Word, time.Milliseconds> = Map(),  // The cues that it starts, and their delays.
}

pub Cue is Json {
  changes as "set"
  needs_confirmation as "confirm"
  follow_ons as "starts"
}

pub data Scene is Json { name: Word, cues: List<Cue> }

data SheetFile is Json { departments: Map<Word, Settings>, scenes: List<Scene> }

pub type Sheet {
  // Each department, with all of its settings as they are before the first cue.
  pub readonly departments: Map<Word, Settings>,
  pub readonly scenes: List<Scene>,
  pub readonly cues: Map<Word, Frozen<Cue>>,  // The scenes' cues again, by name and in order.
}
  claim every name, cue in @cues { cue.name == name }

  // A go reads `cues` and a jump reads `scenes`. They hold the very same cues, in the same order.
  claim holds_exactly(@cues, cues_of(@scenes))

  // A cue only starts later ones, so it can never put itself back on standby.
  claim starts_only_later_cues(@cues)

spec fn holds_exactly(by_name: Map<Word, Frozen<Cue>>, cues: [Cue]) -> Bool {
  by_name.size == cues.size
    and every at, cue in cues { identical(by_name.entry_list()[at].value, Frozen.of(cue)) }
}

spec fn starts_only_later_cues(cues: Map<Word, Frozen<Cue>>) -> Bool {
  every name, cue in cues {
    every follower, delay in cue.follow_ons {
      cues.position(name) is some(lead)
        and cues.position(follower) is some(at)
        and lead < at
        and delay >= 0ms
    }
  }
}

pub fn Sheet.position_of(self, cue: Word) -> Int {
  @cues.position(cue) else panic("the cue is on this sheet")
}

// ## Playing cues

// The value of one of a department's settings, after these cues have been played in order.
spec fn value_after(opening: Settings, cues: [Cue], department: Word, setting: Word) -> Word? {
  last = cues.last() else return opening.get(setting)
  if last.changes.get(department) is some(changes) and changes.has(setting) {
    changes.get(setting)
  } else {
    value_after(opening, cues[..cues.size - 1], department, setting)
  }
}

spec fn cues_of(scenes: [Scene]) -> [Cue] { scenes.flat_map(scene => scene.cues) }

// Whether `settings` is exactly what these cues leave: nothing is wrong, missing or extra.
spec fn is_left_by(settings: Settings, opening: Settings, cues: [Cue], department: Word) -> Bool {
  every setting: Word {
    settings.get(setting) == value_after(opening, cues, department, setting)
  }
}

// The sheet has this scene, and if a cue is named, it's in that scene.
pub spec fn has_place(plan: Sheet, scene: Word, cue: Word?) -> Bool {
  position = plan.scenes.find_where(other => other.name == scene) else return false
  name = cue else return true
  plan.scenes[position].cues.any(other => other.name == name)
}

// These are the department's settings just before that place.
pub spec fn is_right_before(
  plan: Sheet,
  scene: Word,
  cue: Word?,
  department: Word,
  settings: Settings,
) -> Bool {
  position = plan.scenes.find_where(other => other.name == scene) else return false
  opening = plan.departments.get(department) else return false
  earlier_scenes = cues_of(plan.scenes[..position])
  name = cue else return is_left_by(settings, opening, earlier_scenes, department)
  own_scene = plan.scenes[position].cues
  at = own_scene.find_where(other => other.name == name) else return false
  is_left_by(settings, opening, earlier_scenes + own_scene[..at], department)
}

// A department's settings once every cue of the first `scene_count` scenes has been played, and
// then the first `cue_count` cues of the next.
pub fn Sheet.settings_after(
  self,
  scene_count: Size,
  cue_count: Size,
  department: Word,
) -> Settings {
  require scene_count < @scenes.size, cue_count <= @scenes[scene_count].cues.size
  require @departments.has(department)
  claim is_left_by(
    result,
    @departments[department],
    cues_of(@scenes[..scene_count]) + @scenes[scene_count].cues[..cue_count],
    department,
  )

  opening = @departments[department]
  var settings = copy opening
  for done, scene in @scenes[..scene_count] {
    invariant is_left_by(settings, opening, cues_of(@scenes[..done]), department)

    for at, cue in scene.cues {
      invariant is_left_by(
        settings,
        opening,
        cues_of(@scenes[..done]) + scene.cues[..at],
        department,
      )

      if cue.changes.get(department) is some(changes) { apply(edit settings, changes) }
    }
  }

  for at, cue in @scenes[scene_count].cues[..cue_count] {
    invariant is_left_by(
      settings,
      opening,
      cues_of(@scenes[..scene_count]) + @scenes[scene_count].cues[..at],
      department,
    )

    if cue.changes.get(department) is some(changes) { apply(edit settings, changes) }
  }

  settings
}

pub fn apply(edit settings: Settings, changes: Settings) {
  claim every name: Word {
    settings.get(name)
      == if changes.has(name) { changes.get(name) } else { (old settings).get(name) }
  }

  for name, value in changes { settings[name] = value }
}

// ## Reading a sheet

pub data BadSheet { problem: Text }

pub fn parse(source: [u8]) -> Sheet fails BadSheet {
  file = json.decode_strict<SheetFile>(source) catch e {
    fail BadSheet { problem: "{e}".replace("\"", "") }  // The log would print a quote as \x22.
  }

  Sheet.new(file.departments, file.scenes)
}

pub fn Sheet.new(take departments: Map<Word, Settings>, take scenes: List<Scene>) -> Sheet
    fails BadSheet {
  claim if succeeds {
    identical(result.departments, departments) and identical(result.scenes, scenes)
  }

  if departments.has(Word(manager_name)) {
    fail BadSheet { problem: "a department can't be called {manager_name}" }
  }

  var scene_names = Set<Word>(), cues = Map<Word, Frozen<Cue>>()
  for done, scene in scenes {
    // `cues` has those of the scenes that have been read so far.
    invariant holds_exactly(cues, cues_of(scenes[..done]))

    if not scene_names.add(scene.name) {
      fail BadSheet { problem: "two scenes are called {scene.name}" }
    }

    for at, cue in scene.cues {
      invariant holds_exactly(cues, cues_of(scenes[..done]) + scene.cues[..at])

      if cues.has(cue.name) { fail BadSheet { problem: "two cues are called {cue.name}" } }
      check_changes(cue, departments)
      cues[cue.name] = Frozen.of(cue)
    }
  }

  check_follow_ons(cues)
  Sheet { departments, scenes, cues }
}

// Every setting needs an opening value, or a jump back couldn't undo a later cue.
fn check_changes(cue: Cue, departments: Map<Word, Settings>) fails BadSheet {
  if cue.changes.is_empty() {
    fail BadSheet { problem: "cue {cue.name} has no departments" }
  }

  for department, changes in cue.changes {
    opening = departments.get(department)
      else fail BadSheet { problem: "cue {cue.name} has the unknown department {department}" }

    for setting, _ in changes {
      if not opening.has(setting) {
        fail BadSheet { problem: "cue {cue.name} sets {setting}, which {department} doesn't have" }
      }
    }
  }
}

// A cue starts only later ones, so a chain always ends. And only one cue starts it, so that how
// often it goes doesn't depend on timing.
fn check_follow_ons(cues: Map<Word, Frozen<Cue>>) fails BadSheet {
  claim if succeeds { starts_only_later_cues(cues) }

  var earlier = Set<Word>(), started = Set<Word>()
  for name, cue in cues {
    earlier.add(name)
    for follower, delay in cue.follow_ons {
      if not cues.has(follower) or earlier.has(follower) {
        fail BadSheet { problem: "cue {name} starts {follower}, which isn't a later cue" }
      }

      if delay < 0ms { fail BadSheet { problem: "cue {name} has a negative delay" } }
      if not started.add(follower) { fail BadSheet { problem: "two cues start {follower}" } }
    }
  }
}
