const tempest: [u8] = embed "../sheets/tempest.json"

fn problem_in(source: Str) -> Text {
  _ = parse(source) catch e { return e.problem }
  "no problem"
}

fn problem_with_cues(cues: Str) -> Text {
  problem_in(
    `{"departments": {"lights": {"wash": "off"}}, "scenes": [{"name": "a", "cues": [`
      + cues
      + "]}]}"
  )
}

test "cues keep the order of the sheet" {
  sheet = parse(tempest)
  expect sheet.departments.keys() == ["lights", "sound", "scenery"]
  expect sheet.scenes.map(scene => scene.name) == ["storm", "island", "cave"]
  expect sheet.cues.keys() == ["1", "2", "3", "4", "5", "6", "7"]
}

test "a cue can only change what the sheet declares" {
  expect problem_with_cues(`{"name": "1", "set": {"lights": {"wash": "on"}}}`) == "no problem"
  expect problem_with_cues(`{"name": "1", "set": {"lights": {}}}`) == "no problem"
  expect problem_with_cues(`{"name": "1", "set": {}}`) == "cue 1 has no departments"
  expect problem_with_cues(`{"name": "1", "set": {"pyro": {}}}`)
    == "cue 1 has the unknown department pyro"
  expect problem_with_cues(`{"name": "1", "set": {"lights": {"spot": "on"}}}`)
    == "cue 1 sets spot, which lights doesn't have"
}

test "a name can only mean one thing" {
  cue = `{"name": "1", "set": {"lights": {}}}`
  expect problem_with_cues("{cue}, {cue}") == "two cues are called 1"

  scene = `{"name": "a", "cues": []}`
  expect problem_in(`{"departments": {}, "scenes": [` + "{scene}, {scene}]}")
    == "two scenes are called a"
  expect problem_in(`{"departments": {"manager": {}}, "scenes": []}`)
    == "a department can't be called manager"
}

test "a value can't pass for more of the protocol" {
  value = each("", "a b", "a=b", "a,b", `a\nGO`, `a\u001b`, "a".repeat(201))
  expect problem_with_cues(`{"name": "1", "set": {"lights": {"wash": "` + value + `"}}}`)
    .contains("must be 1 to 200 bytes")
}

test "a misspelled field isn't ignored" {
  expect problem_with_cues(`{"name": "1", "confrim": true, "set": {"lights": {}}}`)
    == `scenes[0].cues[0]: line 1: confrim isn't allowed here. Did you mean confirm?`
}

// Cues 1, 2 and 3, where the first two start what they're given.
fn problem_with_starts(first: Str, second: Str) -> Text {
  cues = [("1", first), ("2", second), ("3", "")].map(
    ((name, starts)) => `{"name": "`
      + name
      + `", "set": {"lights": {}}, "starts": {`
      + starts
      + "}}"
  )
  problem_with_cues(cues.join(", "))
}

test "a cue is started by one earlier cue at most" {
  expect problem_with_starts(`"2": 0, "3": 500`, "") == "no problem"
  expect problem_with_starts(`"1": 0`, "") == "cue 1 starts 1, which isn't a later cue"
  expect problem_with_starts("", `"1": 0`) == "cue 2 starts 1, which isn't a later cue"
  expect problem_with_starts(`"9": 0`, "") == "cue 1 starts 9, which isn't a later cue"
  expect problem_with_starts(`"3": 0`, `"3": 0`) == "two cues start 3"
  expect problem_with_starts(`"2": -1`, "") == "cue 1 has a negative delay"
  expect problem_with_starts(`"2": ` + "{Int.max_value()}", "").ends_with("is out of range")
}
