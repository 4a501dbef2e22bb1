// Moving the show to another scene or cue.
part of show

// Moves to just before one of a scene's cues, or if none is named, to the top of the scene.
pub fn Show.jump(edit self, scene: Word, cue: Word? = none) fails Refusal {
  claim succeeds == has_place(@sheet, scene, cue)
  claim if fails { identical(self, old self) }

  // **Pending cues.** Only a cue on standby can go, and none is left there.
  claim if succeeds { @standbys.is_empty() }

  // Each one gets a cancel.
  claim if succeeds {
    every name, _ in old @standbys {
      any at in (old @events).size..@events.size {
        @events[at] is :cancel(canceled) and canceled.name == name
      }
    }
  }

  // **Settings.** Every department gets settings, and all that are sent are right.
  claim if succeeds {
    every department, _ in @sheet.departments {
      any at in (old @events).size..@events.size {
        @events[at] is :settings(to, _) and to == department
      }
    }
  }

  claim every at in (old @events).size..@events.size {
    if @events[at] is :settings(to, settings) { is_right_before(@sheet, scene, cue, to, settings) }
  }

  // The show keeps the same settings, for those who join later.
  claim if succeeds {
    every department, _ in @sheet.departments {
      @settings.get(department) is some(kept)
        and is_right_before(@sheet, scene, cue, department, kept)
    }
  }

  earlier_scenes =
    @sheet.scenes.find_where(other => other.name == scene) else fail Refusal.no_such_scene
  earlier_cues = match cue {
    some(name) => @sheet.scenes[earlier_scenes].cues.find_where(other => other.name == name)
      else fail Refusal.no_such_cue
    none => 0
  }

  for _, standby in @standbys { @events.push(:cancel(standby.cue)) }

  @endings.record_all(@sheet, @standbys)
  @standbys.clear()
  @events.push(:jump(scene, cue))
  for department, _ in @sheet.departments {
    settings = Frozen.of(@sheet.settings_after(earlier_scenes, earlier_cues, department))
    @settings[department] = settings
    @events.push(:settings(department, settings))
  }
}
