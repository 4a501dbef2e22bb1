// Plays random sheets and random steps through the protocol, and compares every signal that each
// client gets with a plain model. The model calls none of the broker's code.
import ./commands
import ./events { Role }
import ./protocol
import ./sheet
import ./show { ClientId, Show }

const cue_count = 4
const departments = ["lights", "sound"]
const seat_roles = ["manager", "lights", "lights", "sound"]

type CueNumber = Int where 0 <= it < cue_count
type Seat = Int where 0 <= it < 4
type Small = Int where 0 <= it <= 2

// ## Sheets

type Involves = lights | sound | both

// A cue sets `setting` to the cue's own number. `lead` counts back to the cue that starts it.
data Plan { involves: Involves, setting: Small, confirm: Bool, lead: Small, delay: Small }

fn Plan.has(self, department: Str) -> Bool { @involves is :both or @involves.name == department }

fn starts(plans: [Plan], lead: Int) -> List<Int> {
  List.filled_by(cue_count, i => i).filter(cue => cue > lead and cue - plans[cue].lead == lead)
}

// Each scene has two cues, and there's an empty one at the end.
fn sheet_json(plans: [Plan]) -> Text {
  cues = List.filled_by(cue_count, number => {
    plan = plans[number]
    changes = departments
      .filter(department => plan.has(department))
      .map(department => "\"{department}\": \{\"s{plan.setting}\": \"{number}\"}")
    follow_ons = starts(plans, number).map(cue => "\"{cue}\": {plans[cue].delay}")
    "\{\"name\": \"{number}\", \"confirm\": {plan.confirm}, "
      + "\"set\": \{{changes.join(",")}}, \"starts\": \{{follow_ons.join(",")}}}"
  })

  scenes = [cues[..2], cues[2..], cues[4..]]
  scene_texts = List.filled_by(3, i => "\{\"name\": \"{i}\", \"cues\": [{scenes[i].join(",")}]}")
  opening = `{"s0": "off", "s1": "off", "s2": "off"}`
  "\{\"departments\": \{\"lights\": {opening}, \"sound\": {opening}}, "
    + "\"scenes\": [{scene_texts.join(",")}]}"
}

// ## The model

data Pending { cue: Int, call: Int, ready_seats: List<Int> = [], due: Int? = none }

data Model {
  plans: List<Plan>,
  pending: List<Pending> = [],
  calls: Int = 0,
  now: Int = 0,
  heard: List<Text> = ["", "", "", ""],  // by seat
}

fn Model.signal(edit self, cue: Int, line: Str, shows_changes: Bool = false) {
  plan = @plans[cue]
  @heard[0].add("{line}\n")
  for seat in 1..4 {
    if not plan.has(seat_roles[seat]) { continue }
    @heard[seat].add(if shows_changes { "{line} s{plan.setting}={cue}\n" } else { "{line}\n" })
  }
}

fn Model.find(self, cue: Int) -> Int? { @pending.find_where(pending => pending.cue == cue) }

fn Model.stand_by(edit self, cue: Int) -> Bool {
  if @find(cue) is not none { return false }
  @calls += 1
  @pending.push(Pending { cue, call: @calls })
  @signal(cue, "STANDBY {cue} {@calls}", shows_changes: true)
  true
}

fn Model.go(edit self, cue: Int) -> Bool {
  at = @find(cue) else return false
  for department in departments {
    is_ready = @pending[at].ready_seats.any(seat => seat_roles[seat] == department)
    if @plans[cue].confirm and @plans[cue].has(department) and not is_ready { return false }
  }

  _ = @pending.remove(at)
  @signal(cue, "GO {cue}", shows_changes: true)
  for follower in starts(@plans, cue) {
    _ = @stand_by(follower)
    @pending[@find(follower) else panic("it's on standby")].due = @now + @plans[follower].delay
    @signal(follower, "FOLLOW {follower} {@plans[follower].delay}")
  }

  true
}

fn Model.cancel(edit self, cue: Int) -> Bool {
  _ = @pending.remove(@find(cue) else return false)
  @signal(cue, "CANCEL {cue}")
  true
}

fn Model.jump(edit self, scene: Int) -> Bool {
  while @pending.first() is some(pending) { _ = @cancel(pending.cue) }

  for seat in 0..4 { @heard[seat].add("JUMP {scene}\n") }

  for seat in 1..4 {
    var values: List<Text> = ["off", "off", "off"]
    for cue in 0..2 * scene {
      if @plans[cue].has(seat_roles[seat]) { values[@plans[cue].setting] = "{cue}" }
    }

    @heard[seat].add("SETTINGS s0={values[0]} s1={values[1]} s2={values[2]}\n")
  }

  true
}

fn Model.answer(edit self, seat: Int, cue: Int, is_ready: Bool) -> Bool {
  at = @find(cue) else return false
  if seat == 0 or not @plans[cue].has(seat_roles[seat]) { return false }
  @pending[at].ready_seats.retain(other => other != seat)
  if is_ready { @pending[at].ready_seats.push(seat) }
  true
}

// Ends the countdowns that are due. Followers are later on the sheet, so one pass is enough.
fn Model.run_timers(edit self) {
  for cue in 0..cue_count {
    at = @find(cue) else continue
    if @pending[at].due != @now or @go(cue) { continue }
    @pending[at].due = none
    @signal(cue, "HELD {cue}")
  }
}

// ## The real show

type Stage { show: Show, clients: List<ClientId>, joins: Int, heard: List<Text> = ["", "", "", ""] }

fn role_of(seat: Int) -> Role {
  if seat == 0 { :manager } else { :operator(sheet.Word(seat_roles[seat])) }
}

fn time_at(ms: Int) -> MonotonicTime { MonotonicTime.distant_past() + Duration.from_ms(ms) }

fn Stage.reconnect(edit self, seat: Int) {
  @show.leave(@clients[seat])
  @joins += 1
  @clients[seat] = ClientId(@joins)
  @show.join(@clients[seat], role_of(seat))
}

fn Stage.run(edit self, seat: Int, line: Str, now: Int) -> Bool {
  command = protocol.parse_command(line) else panic("it's a command")
  _ = commands.run(edit @show, @clients[seat], command, time_at(now)) catch _ { return false }
  true
}

// The manager's BOARD and CREW lines are left to main.tests.
fn Stage.run_timers_and_listen(edit self, now: Int) {
  for _ in 0..cue_count { @show.end_countdown(time_at(now)) }

  signals = @show.take_events().filter(event => event is not :readiness(_, _) | :crew(_))
  for seat in 0..4 {
    @heard[seat].add(protocol.event_lines(signals, role_of(seat)))
  }
}

// ## Comparing them

type Step =
  | standby(CueNumber)
  | go(CueNumber)
  | standby_and_go(CueNumber)
  | cancel(CueNumber)
  | jump(Small)
  | ready(Seat, CueNumber)
  | everyone_ready(CueNumber)
  | stale_ready(Seat, CueNumber)
  | unready(Seat, CueNumber)
  | reconnect(Seat)
  | tick

fn take_step(edit stage: Stage, edit model: Model, step: Step) {
  now = model.now
  match step {
    :standby(cue) => expect stage.run(0, "standby {cue}", now) == model.stand_by(cue)
    :go(cue) => expect stage.run(0, "go {cue}", now) == model.go(cue)
    :standby_and_go(cue) => {
      for part in [Step.standby(cue), Step.go(cue)] { take_step(edit stage, edit model, part) }
    }
    :cancel(cue) => expect stage.run(0, "cancel {cue}", now) == model.cancel(cue)
    :jump(scene) => expect stage.run(0, "jump {scene}", now) == model.jump(scene)
    :ready(seat, cue) => {
      line = "ready {cue} {model.call_of(cue)}"
      expect stage.run(seat, line, now) == model.answer(seat, cue, true)
    }
    :everyone_ready(cue) => for seat in 1..4 {
      take_step(edit stage, edit model, :ready(seat, cue))
    }
    :stale_ready(seat, cue) =>
      expect not stage.run(seat, "ready {cue} {model.call_of(cue) - 1}", now)
    :unready(seat, cue) => {
      expect stage.run(seat, "unready {cue}", now) == model.answer(seat, cue, false)
    }
    :reconnect(seat) => {
      stage.reconnect(seat)
      for cue in 0..cue_count { _ = model.answer(seat, cue, false) }
    }
    :tick => model.now += 1
  }
}

fn Model.call_of(self, cue: Int) -> Int {
  @pending.first_where(each => each.cue == cue)?.call else 0
}

test "everyone hears what the model says" (plans: [Plan; 4], steps: List<Step>) {
  var model = Model { plans: copy plans[..] }
  var stage = Stage {
    show: Show(sheet.parse(sheet_json(plans))),
    clients: List.filled(4, ClientId(0)),
    joins: 0,
  }

  for seat in 0..4 { stage.reconnect(seat) }

  for step in steps {
    take_step(edit stage, edit model, step)
    stage.run_timers_and_listen(model.now)
    model.run_timers()
    expect stage.heard == model.heard
  }
}
