// The lines that clients send and receive. README.md describes them.
import ./commands { Command }
import ./events { Call, Event, Role, should_hear }
import ./sheet { Cue, Word }
import ./show { Refusal }

// ## From clients

pub data Join { production: Text, role: Role, token: Text }

// The name that this join's token has to be listed under, as in "tempest/lights".
pub fn Join.token_name(self) -> Text {
  match @role {
    :manager => "{@production}/{sheet.manager_name}"
    :operator(department) => "{@production}/{department}"
  }
}

// The token is everything after the role, so it can have white space inside it.
pub fn parse_join(line: [u8]) -> Join? {
  text = try line.utf8()
  ["join", production, role, _, ..] = text.words().list() else return none
  var rest = text
  for word in ["join", production, role] { rest = rest.trim_start()[word.size..] }

  Join { production, role: try parse_role(role), token: rest.trim() }
}

fn parse_role(name: Str) -> Role? {
  if name == sheet.manager_name { :manager } else { :operator(try Word.of(name)) }
}

pub fn parse_command(line: [u8]) -> Command? {
  match (try line.utf8()).words().list() {
    ["standby", cue] => :standby(try Word.of(cue))
    ["go", cue] => :go(try Word.of(cue))
    ["cancel", cue] => :cancel(try Word.of(cue))
    ["jump", scene] => :jump(try Word.of(scene), none)
    ["jump", scene, cue] => :jump(try Word.of(scene), try Word.of(cue))
    ["pause"] => :pause
    ["resume"] => :resume
    ["ready", cue] => :ready(try Word.of(cue), none)
    ["ready", cue, call] => :ready(try Word.of(cue), Call(try call.to_int()))
    ["unready", cue] => :unready(try Word.of(cue))
    ["status"] => :status
    ["heartbeat", ms] => :heartbeat(try parse_heartbeat_limit(ms))
    else => none
  }
}

fn parse_heartbeat_limit(word: Str) -> Duration? {
  ms = try word.to_u64()
  if 500 <= ms <= 60_000 { Duration.from_ms(Int(ms)) } else { none }
}

// ## To clients

pub fn refusal_line(refusal: Refusal) -> Text { "ERR {refusal.name}\n" }

pub fn reply_lines(events: [Event], role: Role) -> Text { "{event_lines(events, role)}OK\n" }

// The lines that tell someone in this role of the events that are for them.
pub fn event_lines(events: [Event], role: Role) -> Text {
  claim result.bytes == events.flat_map(event => if should_hear(role, event) {
    "{event_line(event, role)}\n".bytes
  } else {
    []
  })

  var lines = ""
  for event in events {
    if event.is_for(role) { lines.add("{event_line(event, role)}\n") }
  }

  lines
}

fn event_line(event: Event, role: Role) -> Text {
  match event {
    :standby(cue, call) => "STANDBY {cue.name} {Int(call)}{own_changes(cue, role)}"
    :go(cue) => "GO {cue.name}{own_changes(cue, role)}"
    :cancel(cue) => "CANCEL {cue.name}"
    :follow(cue, delay) => "FOLLOW {cue.name} {delay.ms()}"
    :held(cue) => "HELD {cue.name}"
    :readiness(cue, ready) => {
      waiting = cue.changes.keys().filter(department => not ready.has(department))
      "BOARD {cue.name} ready={ready.join(",")} waiting={waiting.join(",")}"
    }
    :crew(operators) => "CREW{assignments(operators)}"
    :jump(scene, none) => "JUMP {scene}"
    :jump(scene, some(cue)) => "JUMP {scene} {cue}"
    :settings(_, settings) => "SETTINGS{assignments(settings)}"
    :paused => "PAUSED"
    :resumed => "RESUMED"
  }
}

fn own_changes(cue: Cue, role: Role) -> Text {
  match role {
    :manager => ""
    :operator(department) => assignments(cue.changes[department])
  }
}

fn assignments<T: Shown>(values: Map<Word, T>) -> Text {
  values.map((name, value) => " {name}={value}").join("")
}
